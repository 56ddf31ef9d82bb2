# Reviews

## 2027-01-08, of commit 000729b
Three bugs, all about files. None was found in the tracing, the ties or the thinning. Below, `SITE` stands for `--drill-column 300 --row-height 0.05 --column-width 2`.

### Bugs, worst first
**1. `sample` destroys a profile that isn't a sample.** It takes a profile of about the sample's size, beside the sample's own marks.csv.

    icetrace sample --out demo
    (printf 'P5\n1200 400\n65535\n'; head -c 960000 /dev/urandom) > demo/profile.pgm
    icetrace sample --out demo

- Right: exit code 2, with the profile untouched. NOTES.md says that a sample "is refused if its folder has any other profile.pgm or marks.csv", and no sample has 16 bits.
- Seen: exit code 0, no warning, and the 16-bit profile is gone.

**2. An input can't be read through a link that's under `--out`, if it leads out of that folder.** That's README.md's own layout, with a large profile kept on another disk.

    icetrace sample --out store
    mkdir survey && cp store/marks.csv survey && ln -s ../store/profile.pgm survey/profile.pgm
    icetrace trace survey/profile.pgm survey/marks.csv --out survey SITE

- Right: the same results as with `--out elsewhere`, which works. The file is readable, no result would overwrite it, and no page gives this refusal.
- Seen: exit code 2 and `"survey/profile.pgm": access is denied`, after a `Limits:` message that tells the user to edit package.stet.
- The same happens to marks and ties, and to any input in a linked folder, as in `data/profile.pgm --out .`. A `--picture` in such a folder, or a depths.csv that's a link to another disk, gives exit code 3.

**3. One table overwrites another, if it's a link to one that doesn't exist yet.** This is unlikely to happen by accident.

    mkdir out && ln -s thickness.csv out/depths.csv
    icetrace trace store/profile.pgm store/marks.csv --out out SITE

- Right: a refusal with exit code 2. NOTES.md says that results never replace "an input or each other".
- Seen: exit code 0, and thickness.csv holds the depths. With a link to review.csv, the depths are lost instead.

### For the owner to decide
These could be deliberate, or can't be wholly avoided, but each could hurt. No page names the first three.
- **A sudden step in depth can swap every layer, with an empty review.** Draw clean, flat layers 15 rows apart, and move them all down 10 rows from column 200, as where two recordings are joined. Each comes out on the layer above it, as `traced`, though that's 5 rows away and `--search` is 3. Steps of 9 to 14 rows did this. Should such a step be listed?
- **At a short reach, noise passes for a layer.** A layer 30 levels bright, in noise of 15 and between two others 20 rows away, stops for good at column 300 of 2,500. At `--reach 1`, about 960 later columns were `traced` and it was never `faded`. One that dims away slowly got up to 254 such columns at `--reach 3`. The review has many bridges there. It didn't happen at 6 or 12.
- **`--search 0` is accepted, but loses every layer** of the sample within 40 columns, as `faded`.
- **A wrong tie after a dropout isn't noticed.** Tied to its neighbor's depth, a layer had 300 columns `traced` in the wrong year, and no `disagrees`. If that neighbor is marked, it's left lost.
- **A layer can come out on a neighbor,** with only a bridge in the review. That happened when all the layers sank by their spacing in a dropout of 30 columns, and when an unmarked layer merged with it and left again, where the bridge was 2 columns long.
- **A fade that's longer than `--max-gap` can be bridged.** One of 50 was, when the layer came back nine times as bright. So was one of 85 with a bright spot in it, which showed as 24 `traced` columns.
- **An earlier run's picture stays** beside new tables, if the new run has no `--picture`. README.md's examples, run in order, leave L4 mended in the picture and lost in the tables.
- **A profile that's changed through a memory mapping** during a run gave tables that mix both versions, with exit code 0.
- **`--every` also keeps each tie's column,** which its ticket doesn't list. That's the open question in NOTES.md.

### What was tried, and held
- 5,000 random surveys, with right and wrong ties and extreme options. Each was checked for order, labels, ties, thicknesses, the review and the picture's checksums, and against a thinned run. The small ones, and a tenth of the rest, were compared with `--plain`.
- 7,500 clean pictures of straight layers with a fade, against the truth: with ties in and around the fade, tilts of up to 2 rows a column, and searches of 1 to 4. None swapped or was bridged over 2 rows off. With a changed search, 40 of 1,500 had empty columns. The six that were looked at were `unconfirmed` at an end of the route, at `--search 1`.
- Layers that are thick, dim slowly, or leave the top or the bottom.
- Marks and ties with a BOM, CRLF, extra or reordered columns, decimal commas, odd names and huge depths, and odd values of `--every`.
- Profiles that were piped, doubled, cut short, or truncated or replaced during a run. Two runs in one folder, and stopped runs, whose hidden drafts the next run removed.
- 1,000,000 by 4,000 with a picture (12 s), 20 million columns, 10,000 layers, and 327,000 ties (4 s). The slowest was `--search 0 --max-gap 1000000` on 300,000 by 2,000, at 45 s.
