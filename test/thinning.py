#!/usr/bin/env python3
"""Thins a full traverse, whose lines are written a strip at a time, and compares it with a whole one.
At this size it needs the optimized build of `stet test --thorough --scripts`."""
from pathlib import Path
from program import IN_METERS, icetrace

COLUMNS, DRILL = 300_000, 75_000


def trace(out, options):
    site = f"--drill-column {DRILL} {IN_METERS}"
    return icetrace(f"trace profile.pgm marks.csv --out {out} --picture {out}/layers.png {site} {options}")


def check(spacings, options="", tied=()):
    printed = trace("whole", options)
    for spacing in spacings:
        kept = {*range(DRILL, -1, -spacing), *range(DRILL, COLUMNS, spacing), 0, COLUMNS - 1, *tied}
        last_line = f"tables: {len(kept)} of {COLUMNS} columns\n"
        assert trace("thin", f"{options} --every {spacing}") == printed + last_line

        for name in ["depths.csv", "thickness.csv"]:
            with open(Path("whole", name), "rb") as whole:
                lines = [line for column, line in enumerate(whole, -1) if column < 0 or column in kept]

            assert Path("thin", name).read_bytes() == b"".join(lines), f"{name}, every {spacing}"

        for name in ["review.csv", "layers.png"]:
            assert Path("thin", name).read_bytes() == Path("whole", name).read_bytes()


icetrace(f"sample --out . --columns {COLUMNS} --rows 2000")
check([7, 4999, 10**20])

Path("ties.csv").write_text("layer,column,depth_m\nL4,200001,6.2\nL9,1234,13.5\n")
check([50], "--ties ties.csv", tied=[200_001, 1234])
