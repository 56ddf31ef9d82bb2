#!/usr/bin/env python3
"""Traces a 200 km route, and checks the rules on the tables as they were written."""
from program import IN_METERS, icetrace, table

COLUMNS, DRILL, MAX_GAP = 100_000, 25_000, 40


def units(meters):
    return int(meters.replace(".", "")) if meters else None


icetrace(f"sample --out . --columns {COLUMNS} --rows 2000")
icetrace(f"trace profile.pgm marks.csv --out . --drill-column {DRILL} {IN_METERS}")

names = [name for name, _ in table("marks.csv")]
listed = {name: bytearray(b"." * COLUMNS) for name in names}
for name, issue, first, last, *_ in table("review.csv"):
    count = int(last) + 1 - int(first)
    assert issue != "bridged" or count <= MAX_GAP
    listed[name][int(first):int(last) + 1] = (b"b" if issue == "bridged" else b"x") * count

letters = {"marked": ord("."), "traced": ord("."), "bridged": ord("b"), "": ord("x")}
labeled = {name: bytearray() for name in names}
for column, (line, between) in enumerate(zip(table("depths.csv"), table("thickness.csv"))):
    assert int(line[0]) == int(between[0]) == column
    depths = [units(cell) for cell in line[2::2]]
    present = [depth for depth in depths if depth is not None]
    assert present == sorted(set(present)), f"layers cross in column {column}"
    expected = [None if None in pair else pair[1] - pair[0] for pair in zip(depths, depths[1:])]
    assert [units(cell) for cell in between[2::2]] == expected
    for name, source in zip(names, line[3::2]):
        labeled[name].append(letters[source])

assert labeled == listed, "the review has to list exactly the guessed and missing depths"
for layer, name in enumerate(names):
    assert b"x" not in labeled[name].strip(b"x"), f"{name} was picked up again"
    if layer % 5 == 3:
        assert labeled[name].endswith(b"x"), f"{name} was followed through its long fade"
    elif layer % 3 != 1:
        assert b"x" not in labeled[name][MAX_GAP:-MAX_GAP], f"{name} never fades, but was lost"
