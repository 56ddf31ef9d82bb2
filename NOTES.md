# Notes

## Rules that must always hold
A fade's length is the one that's measured on the smoothed picture. I accept the limits to these rules that README.md gives.

1. My layers never cross, touch or swap order, so every thickness is above zero.
2. A layer that fades for longer than the gap I allow is ended. Only a tie picks up an ended layer: it never comes back by itself, even on a neighbor that I didn't mark. An allowed gap that is too short for the smoothing to see is refused.
3. A gap of up to exactly that length is bridged, and every depth in it is labeled: a guess never looks like an echo.
4. A layer has at most one depth in each column.
5. The fast smoothing and the tracing give exactly what a plain version gives, with ties or without, however the profile is read.
6. Every disagreement, bridge and empty stretch is on my list of places to look at.
7. Where no real layer nearby shows otherwise, a faded layer keeps the course that it really had. So at every reach that's accepted, a straight layer in a clean picture comes back as itself from a fade that measures within the gap I allow, and its bridge is within 2 rows of the truth.
8. In a clean picture, a straight layer never comes out of a dropout on a neighbor that's 9 or more rows away and up to four times as bright, marked or not. Where it can't be told, it's ended.
9. The edge of black padding is never taken for an echo.
10. Tracing with `--black` and `--white` gives exactly the results, picture included, of tracing an 8-bit profile that was scaled that way beforehand.
11. Every tie is in depths.csv just where I put it. Following a layer back from one changes no depth that was found going outward, and never bridges to one.
12. Thinning only leaves lines out of the two long tables. It never changes a depth, a thickness, a source or my list of places to look at.
13. Results replace those of an earlier run, each file whole, but never an input, even through a link, nor each other. A run that's refused for that may leave a new, empty folder.
14. A sample only replaces an earlier sample, and is refused if its folder has any other profile.pgm or marks.csv. Its header names its seed in a comment, and both files have to be exactly what that seed gives. So one from a version without the comment is refused, and replacing a sample takes as long again as making it did.

## Other rules
### Marks and ties
- A mark is trusted. It goes to the nearest row, and is never moved onto a band. It counts as a sure depth, so a fade across the drill site is two gaps. A real layer that passes it by more than both `--search` and 4 rows is taken for another layer.
- Marks may come in any order. Two with the same name or in the same row are refused, as is one outside the profile.
- A ties file may be empty, without even a header.
- At a tie, a layer forgets its course and its brightness, even if the tie agrees. The other layers' depths in that column stand in for the other marks.
- A tie that's within its layer's search doesn't disagree on arrival, even if it's over halfway to a neighbor.
- A bridge to a tie is always bent to meet it, even if the tie disagrees. If that would touch another layer or leave the profile, the layer counts as lost in the gap, and is followed back through it.
- A layer that's faded in a tie's column is ended if it's within `--search` rows of the tie, as it is beside any depth.
- Layers are followed back together, a column at a time. Each keeps less than halfway to the next one, and to the depths that were found going outward.

### Bands and layers
- Only black that reaches the profile's top or bottom is padding. A black patch inside the record isn't, and nor is a column that's all black. The picture shows padding as it is.
- Bands within 4 rows of each other count as one, the brighter.
- A layer's usual brightness is averaged over about 64 echoes, so it may dim slowly, but a sudden drop to under half is a fade.
- With layers 50 levels bright in noise of 15, at most about 1 straight layer in 50 is lost in a short dropout.
- A neighbor has to be over a quarter as bright as a faded layer to steer it.

### Results
- A lost layer's depths stop at its last echo, and its line in the review runs from there to the end of the route, or to the stretch around its next tie.
- A thickness is only given between layers that were marked next to each other, so losing a layer empties both of its thicknesses.
- A `disagrees` line has the depth of the layer's previous mark or tie, and no red cross. A tie's cross is drawn over any other.
- The summary's `lost` has a word for each of the layer's lines in the review, other than bridges.
- A layer's name that a spreadsheet would run as a formula gets a ' before it in the tables.

### Options and files
- Any option but `--ties` may be repeated, and its last value counts.
- Meters have at most four decimal places, and a row's height or a column's width is at most 10,000.
- A profile that changes while it's being traced is read again, whole, and traced afresh, with `--black` and `--white` judged by its new header. A change is told by the file's size and times, even if its modified time is put back. A profile that keeps changing through three whole readings is refused.
- A `trace` waits for any other that's writing to the same folder. An earlier run's files are kept until the tracing is done, and then emptied, so a run that fails or is stopped after that leaves empty files.
- A sample has 70 to 4,000 rows, and at most a million columns. A real profile is only limited by memory.
