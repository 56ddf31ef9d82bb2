// How far along the route the rules for following a layer look, in columns.

pub const stride = 8          // A faded layer is steered once in this many columns.
pub const span = 48           // A course is judged over this many,
pub const longest_span = 256  // or up to this many in a long gap, which tells a tilt to a 256th.

// A layer that fades by the drill site has too little past of its own. Until it has this many
// columns, it goes by its opening: the strand that shows it nearest to its mark.
pub const opening_columns = 32

// No rule looks further than this from the drill site, a layer's column or the start of its gap.
pub const sight = longest_span + stride + span
