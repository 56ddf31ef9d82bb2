# Notes

## Open questions about the spec
- **What does the radar write?** The spec names no format. The profile is taken as a binary PGM picture that is already converted to depth, so that every row is the same thickness of snow.
- **When has a layer faded?** The spec doesn't say. A fade is judged on the smoothed picture, so a dropout that is shorter than the smoothing's reach is usually smoothed over and isn't a gap.
- **Is a gap of exactly the allowed length bridged?** Taken as yes, since only a "longer" one ends a layer.

## Rules that must always hold
1. My layers never cross, touch or swap order, so every thickness is above zero.
2. A layer that fades for longer than the gap I allow is ended, and never picked up again further out.
3. A shorter gap is bridged, and every depth in it is labeled: a guess never looks like an echo.
4. A layer has at most one depth in each column.
5. The fast smoothing and the tracing give exactly what a plain version gives.
6. Every bridge, and every place where a layer is lost, is on my list of places to look at.
