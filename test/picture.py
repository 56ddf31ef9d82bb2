#!/usr/bin/env python3
"""Reads the picture back with Python's zlib, and checks that it shows what depths.csv says."""
import struct, zlib
from program import IN_METERS, icetrace, records

COLUMNS, ROWS = 40_000, 300  # enough for several batches of pieces

icetrace(f"sample --out . --columns {COLUMNS} --rows {ROWS}")
icetrace(f"trace profile.pgm marks.csv --out . --picture layers.png --drill-column 175 {IN_METERS}")

png = open("layers.png", "rb").read()
assert png.startswith(b"\x89PNG\r\n\x1a\n")
chunks, at = {}, 8
while at < len(png):
    size, kind = struct.unpack_from(">I4s", png, at)
    end = at + 8 + size
    assert struct.unpack_from(">I", png, end) == (zlib.crc32(png[at + 4:end]),)
    chunks[kind] = chunks.get(kind, b"") + png[at + 8:end]
    at = end + 4

assert chunks[b"IHDR"] == struct.pack(">II5B", COLUMNS, ROWS, 8, 3, 0, 0, 0)
lines = zlib.decompress(chunks[b"IDAT"])
assert len(lines) == (COLUMNS + 1) * ROWS

ends = [[] for _ in range(9)]
for place in records("review.csv"):
    if place["issue"] != "bridged":
        ends[int(place["layer"][1:])].append(int(place["first_column"]) or int(place["last_column"]))

colors = {"traced": (0, 230, 255), "marked": (120, 255, 60), "bridged": (255, 170, 0)}
sources, inked = set(), set()
for line in records("depths.csv"):
    column = int(line["column"])
    for layer in range(1, 9):
        source = line[f"L{layer}_source"]
        if source:
            at = round(float(line[f"L{layer}_depth_m"]) / 0.05) * (COLUMNS + 1) + 1 + column
            color = tuple(chunks[b"PLTE"][3 * lines[at]:3 * lines[at] + 3])
            under_cross = 0 < abs(column - 175) <= 6 or any(abs(column - end) <= 6 for end in ends[layer])
            assert under_cross or color == colors[source]
            sources.add(source)
            inked.add(at)

assert sources == set(colors)

# Away from the crosses, every other pixel is the profile's own gray.
crossed = {column + along for column in [175, *sum(ends, [])] for along in range(-5, 7)}
grays = open("profile.pgm", "rb").read()[-COLUMNS * ROWS:].translate(bytes(i * 251 // 255 for i in range(256)))
expected = bytearray().join(b"\0" + grays[row * COLUMNS:(row + 1) * COLUMNS] for row in range(ROWS))
for at in inked | {row * (COLUMNS + 1) + 1 + x for row in range(ROWS) for x in crossed if 0 <= x < COLUMNS}:
    expected[at] = lines[at]

assert lines == expected
