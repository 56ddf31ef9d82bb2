# Reviews
Each is about the commit that it names. The bugs below have since been fixed, or accepted as limits that README.md gives.

## 2027-01-08, of commit 000729b
Three bugs, all about files. None was found in the tracing, the ties or the thinning. Below, `SITE` stands for `--drill-column 300 --row-height 0.05 --column-width 2`.

### Bugs, worst first
**1. `sample` destroys a profile that isn't a sample.** It takes a profile of about the sample's size, beside the sample's own marks.csv.

    icetrace sample --out demo
    (printf 'P5\n1200 400\n65535\n'; head -c 960000 /dev/urandom) > demo/profile.pgm
    icetrace sample --out demo

- Right: exit code 2, with the profile untouched. NOTES.md says that a sample "is refused if its folder has any other profile.pgm or marks.csv", and no sample has 16 bits.
- Seen: exit code 0, no warning, and the 16-bit profile is gone.

**2. An input can't be read through a link that's under `--out`, if it leads out of that folder.** That's README.md's own layout, with a large profile kept on another disk.

    icetrace sample --out store
    mkdir survey && cp store/marks.csv survey && ln -s ../store/profile.pgm survey/profile.pgm
    icetrace trace survey/profile.pgm survey/marks.csv --out survey SITE

- Right: the same results as with `--out elsewhere`, which works. The file is readable, no result would overwrite it, and no page gives this refusal.
- Seen: exit code 2 and `"survey/profile.pgm": access is denied`, after a `Limits:` message that tells the user to edit package.stet.
- The same happens to marks and ties, and to any input in a linked folder, as in `data/profile.pgm --out .`. A `--picture` in such a folder, or a depths.csv that's a link to another disk, gives exit code 3.

**3. One table overwrites another, if it's a link to one that doesn't exist yet.** This is unlikely to happen by accident.

    mkdir out && ln -s thickness.csv out/depths.csv
    icetrace trace store/profile.pgm store/marks.csv --out out SITE

- Right: a refusal with exit code 2. NOTES.md says that results never replace "an input or each other".
- Seen: exit code 0, and thickness.csv holds the depths. With a link to review.csv, the depths are lost instead.

### For the owner to decide
These could be deliberate, or can't be wholly avoided, but each could hurt. No page names the first three.
- **A sudden step in depth can swap every layer, with an empty review.** Draw clean, flat layers 15 rows apart, and move them all down 10 rows from column 200, as where two recordings are joined. Each comes out on the layer above it, as `traced`, though that's 5 rows away and `--search` is 3. Steps of 9 to 14 rows did this. Should such a step be listed?
- **At a short reach, noise passes for a layer.** A layer 30 levels bright, in noise of 15 and between two others 20 rows away, stops for good at column 300 of 2,500. At `--reach 1`, about 960 later columns were `traced` and it was never `faded`. One that dims away slowly got up to 254 such columns at `--reach 3`. The review has many bridges there. It didn't happen at 6 or 12.
- **`--search 0` is accepted, but loses every layer** of the sample within 40 columns, as `faded`.
- **A wrong tie after a dropout isn't noticed.** Tied to its neighbor's depth, a layer had 300 columns `traced` in the wrong year, and no `disagrees`. If that neighbor is marked, it's left lost.
- **A layer can come out on a neighbor,** with only a bridge in the review. That happened when all the layers sank by their spacing in a dropout of 30 columns, and when an unmarked layer merged with it and left again, where the bridge was 2 columns long.
- **A fade that's longer than `--max-gap` can be bridged.** One of 50 was, when the layer came back nine times as bright. So was one of 85 with a bright spot in it, which showed as 24 `traced` columns.
- **An earlier run's picture stays** beside new tables, if the new run has no `--picture`. README.md's examples, run in order, leave L4 mended in the picture and lost in the tables.
- **A profile that's changed through a memory mapping** during a run gave tables that mix both versions, with exit code 0.
- **`--every` also keeps each tie's column,** which its ticket doesn't list. That's the open question in NOTES.md.

### What was tried, and held
- 5,000 random surveys, with right and wrong ties and extreme options. Each was checked for order, labels, ties, thicknesses, the review and the picture's checksums, and against a thinned run. The small ones, and a tenth of the rest, were compared with `--plain`.
- 7,500 clean pictures of straight layers with a fade, against the truth: with ties in and around the fade, tilts of up to 2 rows a column, and searches of 1 to 4. None swapped or was bridged over 2 rows off. With a changed search, 40 of 1,500 had empty columns. The six that were looked at were `unconfirmed` at an end of the route, at `--search 1`.
- Layers that are thick, dim slowly, or leave the top or the bottom.
- Marks and ties with a BOM, CRLF, extra or reordered columns, decimal commas, odd names and huge depths, and odd values of `--every`.
- Profiles that were piped, doubled, cut short, or truncated or replaced during a run. Two runs in one folder, and stopped runs, whose hidden drafts the next run removed.
- 1,000,000 by 4,000 with a picture (12 s), 20 million columns, 10,000 layers, and 327,000 ties (4 s). The slowest was `--search 0 --max-gap 1000000` on 300,000 by 2,000, at 45 s.

## 2027-01-08, a second review, of commit 456f3d6
Three more bugs, of which two give wrong depths. The code hasn't changed, so those above are still open. The first two below use these shell functions, which draw a clean profile and trace it:

    draw() { python3 -c "import math, sys
    band = lambda rows: math.exp(-rows * rows / 4)
    sys.stdout.buffer.write(b'P5 500 110 255\n' + bytes(round($1) for r in range(110) for c in range(500)))" > profile.pgm; }
    trace() { icetrace trace profile.pgm marks.csv --out out --drill-column 20 --row-height 1 --column-width 1; }

### Bugs, worst first
**1. A layer that sinks into black padding is traced along the padding's edge, with an empty review.** A profile may well be filled with zeros below the end of its record. Here that's from row 55, and the layer gets there at column 250.

    draw '0 if r >= 55 else 60 + 50 * band(r - 30 - c / 10)'
    printf 'layer,depth_m\nA,32\n' > marks.csv
    trace

- Right: A is ended near column 250, and listed. There's no echo for the next 250 columns, and rule 2 in NOTES.md ends a layer after 40. It's `left_profile` if those rows are cut off instead, and `faded` if they have the background's gray.
- Seen: A is `traced` at 53 m to the end of the route, where it's really at 80 m. The summary has no bridge or loss, and review.csv has only its header.
- With a layer 50 levels bright on a background of 60 or 100, all 200 such pictures went wrong, clean or in noise of 15, and 199 had an empty review. On a background of 40, 90 of 100 went wrong, and on one of 20, none.

**2. After a short dropout, a dim layer carries on as its brighter neighbor.** These three are straight and 10 rows apart, and are all missing for 28 columns, with 40 allowed. A and C are four times as bright as B.

    draw '60 + (not 100 <= c < 128) * sum(s * band(r - y - c / 20) for y, s in [(20, 120), (30, 30), (40, 120)])'
    printf 'layer,depth_m\nA,21\nB,31\nC,41\n' > marks.csv
    trace

- Right: three bridges, and depths of 40, 50 and 60 m in column 400, by rule 7. README.md's limits don't cover it, since they're for layers within 7 rows, or dropouts of 40 columns or more.
- Seen: B is at 60 m there, as `traced`, and C is ended as `too_close` from column 101. B is also `traced` in columns 110 and 117 to 127, where the profile is blank. If only B is marked, it's just as wrong, and the review has only two bridges, of 10 and 6 columns. `--plain` gives the same summary.
- With neighbors four times as bright and dropouts of 20 to 34 columns, B swapped in 53 of 200 pictures at 9 rows apart, 16 at 10, 6 at 11, 1 at 12 and none at 14. At three times as bright it only did at 9 rows (6 of 200), and at twice, never. One brighter neighbor can be enough.
- A layer that's gone for good comes back too, against rule 2. With only `B,30` marked in the profile below, B should be `faded` at about column 100, but it's `traced` at 40 m to the end.

      draw '60 + (not 100 <= c < 124) * sum(s * band(r - y) for y, s in [(20, 120), (30, 30 * (c < 100)), (40, 120)])'

**3. `sample` doesn't wait for another run in its folder.** This only spoils made-up data.

    icetrace sample --out demo
    icetrace sample --out demo --columns 1300 & icetrace sample --out demo --columns 1000 --rows 520; wait

- Right: one whole sample or the other. NOTES.md says that "a run waits for any other that's writing to the same folder".
- Seen: in 37 of 60 tries, both had exit code 0 and left one's profile beside the other's marks. The next `sample` in that folder is then refused.

### For the owner to decide
No page names these.
- **A level stripe can carry off a layer that crosses it,** as an antenna's ringing might. With tilts of 0.03 to 0.15 rows a column, 29 of 200 layers went on along the stripe as `traced`, one of them with an empty review. Another 67 were ended.
- **A much brighter neighbor can hide a layer that never fades.** It may be broken into many bridges, or ended. That was seen between layers 10 rows away and five times as bright, and 16 rows away and 18 times as bright. The review lists it.
- **A second `--ties` silently replaces the first,** as with `--out`. With a file for each core, the first one's ties aren't in depths.csv, and the exit code is 0. Should it be refused?

### What was tried, and held
- 5,200 clean pictures of equally bright layers, 18 to 30 rows apart, against the truth. They had allowed gaps from just over the reach to 100,000, reaches from 1, other values of `--max-tilt`, `--min-consistency` and `--search`, fades at the drill site or on the way back from a tie, black or white dropouts, and layers in the top rows. Leaving out 10 columns at each end of the route, none was lost, swapped or bridged over 2 rows off.
- 200 layers that meet a bright arc, as from a crevasse. Each was ended and listed.
- Profiles from 1 by 1 to 40 by 300,000 and 65,535 by 9, with the drill site at one end and a tie at the other. Each matched `--plain`.
- Ties with thousands separators, exponents, stray quotes, a repeated header or column, bare CRs and Latin-1 text. Each was refused, and none was misread.
- Options spelled as `--ties=FILE` or `-oFOLDER`, folders with odd names, `--out` as a link, all three inputs through pipes at once, and the largest `--search`.
