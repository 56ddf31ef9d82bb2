// Finds the bright bands in a profile, by smoothing it along its local tilt.
//
// 1. Each pixel gets a contrast: how much brighter it is than the pixels above and below it.
// 2. For each tilt, the contrasts are added up along the line that runs through the pixel.
// 3. Along a layer they reinforce each other, and across one they cancel. A tilt's consistency is
//    the share that survives the adding, on the pixel's line and the two on either side of it.
// 4. The most consistent tilt is kept, and its sum is the smoothed pixel.
// 5. A band is a smoothed pixel that is consistent enough, and a peak in its column.
part definitions
part plain
part fast
part vectors
part window
part moves
part peaks
part proofs/window
part proofs/moves
part proofs/lines
part proofs/sweep
part proofs/peaks

import masks
import parallel
import ./profile { Profile }

pub const tilt_unit = 8  // A tilt of this much is one row deeper in each column.
pub const brightness_unit = 16  // A brightness of this much is one level above the background.
const background_rows = 8  // The background is this many rows above a pixel, and as many below.
const side_lines = 2  // Consistency takes in this many lines on either side.

// A band has to outshine this many rows on either side. Otherwise a line that only grazes a bright
// layer would make a ghost beside it.
pub const peak_rows = 4

// These ranges keep every sum within 16 bits.
pub type Reach = Int where 1 <= it <= 24
pub type MaxTilt = Int where 0 <= it <= 16
pub type Percent = Int where 0 <= it <= 100

pub data Smoothing {
  reach: Reach = 12,  // how many columns a line runs on each side of its pixel
  max_tilt: MaxTilt = 8,
  min_consistency: Percent = 55,
}

// A route has millions of bands, so each is packed into one word. That leaves 40 bits for its row,
// and no machine has the memory to trace a profile that's taller.
pub type Band { bits: u64 }

pub fn Band.new(row: Size, brightness: u16, tilt: i8) -> Band {
  claim result == packed(row, brightness, tilt)
  claim result.row() == row and result.brightness() == brightness and result.tilt() == tilt

  Band { bits: (u64(row) << 24) | (u64(u8.wrap(tilt)) << 16) | u64(brightness) }
}

pub fn Band.row(self) -> Size { Size(@bits >> 24) }

pub fn Band.brightness(self) -> Size { u16.wrap(@bits) }

pub fn Band.tilt(self) -> Int { i8.wrap(@bits >> 16) }

// Whether a column's bands are listed from the top down.
pub spec fn are_sorted(column_bands: [Band]) -> Bool {
  every lower in 0..column_bands.size {
    every upper in 0..lower { column_bands[upper].row() <= column_bands[lower].row() }
  }
}

// Returns each column's bands, from the top down. The command takes the strips one at a time, and
// this joins them so that tests can compare them with the plain version.
pub fn find(profile: Profile, smoothing: Smoothing) -> List<List<Band>> {
  find_in_strips(profile, smoothing, strip_columns)
}
