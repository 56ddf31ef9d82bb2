#!/usr/bin/env python3
"""Reads the picture back with Python's zlib, and checks that it shows what depths.csv says."""
import csv, os, struct, subprocess, zlib


def icetrace(arguments):
    subprocess.run([os.environ["PROGRAM"], *arguments.split()], check=True, stdout=subprocess.DEVNULL)


icetrace("sample --out . --columns 700 --rows 200")
icetrace("trace profile.pgm marks.csv --out . --picture layers.png"
         " --drill-column 175 --row-height 0.05 --column-width 2")

png = open("layers.png", "rb").read()
assert png.startswith(b"\x89PNG\r\n\x1a\n")
chunks, at = {}, 8
while at < len(png):
    size, kind = struct.unpack_from(">I4s", png, at)
    end = at + 8 + size
    assert struct.unpack_from(">I", png, end) == (zlib.crc32(png[at + 4:end]),)
    chunks[kind] = chunks.get(kind, b"") + png[at + 8:end]
    at = end + 4

assert chunks[b"IHDR"] == struct.pack(">II5B", 700, 200, 8, 3, 0, 0, 0)
lines = zlib.decompress(chunks[b"IDAT"])
assert len(lines) == 701 * 200

colors = {"traced": (0, 230, 255), "marked": (120, 255, 60), "bridged": (255, 170, 0)}
sources = set()
for line in csv.DictReader(open("depths.csv")):
    column, row = int(line["column"]), round(float(line["L2_depth_m"]) / 0.05)
    ink = lines[row * 701 + 1 + column]
    under_cross = 0 < abs(column - 175) <= 6
    assert under_cross or tuple(chunks[b"PLTE"][3 * ink:3 * ink + 3]) == colors[line["L2_source"]]
    sources.add(line["L2_source"])

assert sources == set(colors)
