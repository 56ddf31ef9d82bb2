# How icetrace works
This page is for whoever changes the program or tunes its options. README.md says how to use it, and has all of its limits.

## How it finds the bands
Each pixel's contrast with the rows around it is added up along lines of 17 tilts (`--max-tilt`), which run 12 columns each way (`--reach`). Along a layer the contrasts reinforce each other, and across one they cancel. The tilt where the largest share survives is kept. A band is a peak of that smoothed picture where at least 55% survives (`--min-consistency`).

This runs in SIMD on every core, and `--plain` uses the plain version. A fade and its edges are judged on the smoothed picture, which is why a `--max-gap` that isn't over the reach is refused.

## How it treats black padding
Where a column is black from the profile's top or bottom as far as its record, that's padding. Its edge may move from column to column. The smoothing sees the record's second row carried on over the first and through the padding, and no band is kept in the padding or within 3 rows of it.

Layers on a wholly black background aren't padded. They're told by the first 11 pixels past the black, in which a layer falls back to an eighth of its brightest, for two rows on average. A column is only left alone if that's so in every column within 24 that starts black.

## How it follows a layer
It goes out from the drill site a column at a time, in each direction.
1. A layer is expected where its recent tilt leads.
2. Its echo is the nearest band within `--search` rows that is at least half its usual brightness, and less than halfway to the next layer on either side. In a gap the search grows by a row every 16 columns, to at most double. A band is passed over if it carries on a real layer, marked or not, that was already running beside this one at its last echo. So is a neighbor's ghost or return, as below.
3. With no echo, it looks ahead every 8 columns for where it comes out: the first echo that lasts for 16 columns, or to the end of the route. If its depths on both sides lie on one straight line, to within a row on average, it takes that line. Otherwise it keeps the course that its depths had over the last 48 columns, or over as many as `--max-gap` (up to 256) if those are straight. On a curve, that's the tilt at which the curve ended.
4. Real layers within 64 rows, marked or not, steer it every 8 columns if it was curving, or if they bend and weren't already doing so while it ran straight. If it has found a line, one of them has to bend in any case, and by over 1¾ rows if that one is fading too. A real layer is a chain of bands that lasts for 24 columns, leaving out the dim ghosts at the edge of a fade.
5. It's ended if the gap goes on for more than `--max-gap` columns, leaves the profile, or brings it within `--search` rows of another layer.
6. When an echo returns, the course across the gap is labeled as bridged. Unless it's still that line, it's bent to meet the echo. If the bridge would touch another layer or leave the profile, the layer is ended instead.

For its first 32 columns, a layer takes its course and brightness from the nearest real layer that points at its mark, on either side of the drill site. So the mark itself may be in a fade. If none points at it, it starts with the average tilt of the nearest real layers.

**A neighbor's bands aren't a layer's echoes, even where both fade.** A faded layer's rivals are the straight real layers that ran within 20 rows of it, up to about `--max-gap` columns before its gap. Unless a band just carries on a run of 32 echoes or more, it's passed over in these cases:
- **It's a ghost.** Within `--reach`, the line that it was smoothed along comes within 2 rows of a band that's a quarter brighter, 2 eighths or more from its tilt, and over 4 rows off the layer's course.
- **It's a rival's return.** It's within 4 rows of where a rival leads, and starts a chain of 24 to 48 bands that ends within 3.
- **It's in a brighter rival's glare.** Its line meets a band within 4 rows of where a rival leads, and both that band and the rival are a quarter brighter than the layer.

## How often it goes wrong
These figures are from drawn pictures, and go with the limits in README.md.

**Measuring a fade,** in clean pictures with 40 columns allowed:
- **Close neighbors.** Between layers 7 rows away that don't fade, a fade measures 16 columns too long, so one of 28 ends the layer. From 9 rows away it's within 2 columns.
- **A brighter return.** If a layer comes back three times as bright, its fade measures 10 columns too short. At nine times, one of 50 was bridged.
- **A bright spot inside a fade.** One that's 3 columns wide, in the path of a dim layer, shows as 23 traced columns. It split a fade of 85 into two bridges.

**A clean, straight layer that's ended, or bridged over 2 rows off.** These are for the longest reach, and at the default there are about a tenth as many or fewer:
- The fade is over 250 columns long, so that its far side is out of sight: 1 picture in 60.
- Layers 10 to 18 rows apart drop out together for 40 to 110 columns, and come back at different places: 1 picture in 80, and 1 in 3,000 on a neighbor.
- The layer is one pixel thick, or the fade is within about a reach of another fade or an end of the route: under 1 in 1,000.

**A layer that comes out on a neighbor:**
- With only one of two layers marked, and a fade in two pictures of three, about 3 layers in 10 did at 5 rows apart, 1 in 20 at 6, 1 in 100 at 7 and none at 9.
- Beside neighbors up to four times as bright, none of 2,100 did at 8 rows apart, but 2 did at 7 and 5 at 6.
- Beside neighbors 6, 9 or 18 times as bright, none did, but about 1 in 7, 1 in 4 and 1 in 2 were lost.
- In noise or on a curve, about 1 in 2,000 did, at 10 to 20 rows apart.

## Speed and memory
These times are for a traverse of 300,000 columns by 2,000 rows with 59 layers, from a cached file to synced results, on four shared cores with AVX-512:

| Profile | Tables | With `--picture` | Memory |
|-|-|-|-|
| 8-bit | 1.8 s | 2.6 s | under 40 MB |
| 16-bit | 2.1 s | 2.5 s | under 40 MB |

With only AVX2, the tables take about 3 seconds. `--every 50` cuts them from 470 MB to under 10, but saves little time, since all the smoothing is still done. Padding is read twice, which added up to a fifth where a quarter of the profile was black, or some columns were all black.

Each core reads and smooths a strip of 2,048 columns. They take turns at following the layers through the strips and writing the lines that have settled, so only the depths are kept, at two or three bits each. The picture is made from a second reading of the file.

With 1,000 ties, the tables take about 2¼ times as long, in about 50 MB, or up to three times if nearly every layer is followed back along most of the route. The stretch that has holes in it is read and smoothed a second time, and the tables are only written after that. That's beside a run that fills its tables. One that loses every layer early is about a third quicker still.

## Where things are
| For | See, in src/ |
|-|-|
| The command line, and a whole run | main.stet, pipeline.stet |
| Reading the inputs | input.stet, profile.stet, sources.stet, marks.stet, ties.stet |
| Finding the bands | bands.stet and its parts, padding.stet |
| Following the layers | tracing.stet, follow.stet and its parts |
| Where a faded layer goes, and whose a band is | course.stet, neighbors.stet, strands.stet |
| Keeping the depths in order | tracks.stet, track.stet |
| The results | tables.stet, thinning.stet, report.stet, picture.stet, outputs.stet |

The lemmas are in src/proofs/, and `stet doc FILE --code` prints a module without its proofs.

A module's tests are beside it. Those that run the whole command are in src/command/, by subject, with their helpers in src/main.tests. src/model.tests is the plain version of the follower. The scripts in test/ try the built program, at full size and on drawn pictures, and those that don't start with `#!` are their helpers.
