#!/usr/bin/env python3
"""A profile that's read in pieces has to give what one that's read whole gives."""
import os, pathlib, struct
from program import IN_METERS, files, icetrace, start

SIZE = b"9000 130"  # over the megabyte that is read whole
RANGE = "--black 2500 --white 3520"


def start_trace(profile, out, counts="", **how):
    site = f"--drill-column 2250 {IN_METERS}"
    return start(f"trace {profile} marks.csv --out {out} --picture {out}/layers.png {site} {counts}", **how)


def results(process, out):
    printed = process.communicate(timeout=120)
    return process.returncode, printed, files(out)


def traced(name, contents, **options):
    pathlib.Path(f"{name}.pgm").write_bytes(contents)
    return results(start_trace(f"{name}.pgm", name, **options), name)


def wide(white, count=None):
    pairs = [struct.pack(">H", count(level) if count else level * white // 255) for level in range(256)]
    return b"P5 %s %d\n" % (SIZE, white) + b"".join(pairs[level] for level in levels)


def faint(white):
    """The levels as the counts of RANGE, with the darkest and the brightest far outside it."""
    return wide(white, lambda level: {0: 7, 255: white}.get(level, 2500 + 4 * level))


icetrace("sample --out . --columns 9000 --rows 130")
original = pathlib.Path("profile.pgm").read_bytes()
levels = original[-9000 * 130:]

os.mkfifo("pipe")
reader = start_trace("pipe", "whole")
pathlib.Path("pipe").write_bytes(original)
expected = results(reader, "whole")
assert expected[0] == 0 and len(expected[2]) == 4

assert traced("pieces", original) == expected
assert traced("one_core", original, env={**os.environ, "STET_CORES": "1"}) == expected
assert traced("comment", b"P5 #%s\n%s 255\n" % (b"x" * 5000, SIZE) + levels) == expected
assert traced("full_range", wide(65535)) == expected
assert traced("twelve_bits", wide(4095)) == expected

assert traced("faint", faint(65535), counts=RANGE) == expected
assert traced("faint_twelve_bits", faint(4095), counts=RANGE) == expected
reader = start_trace("pipe", "faint_whole", RANGE)
pathlib.Path("pipe").write_bytes(faint(65535))
assert results(reader, "faint_whole") == expected

stretch = bytes(min(max(3 * (level - 90), 0), 255) for level in range(256))
assert (traced("eight_bits", original, counts="--black 90 --white 175")
        == traced("stretched", original[:-len(levels)] + levels.translate(stretch)))

message = b"icetrace: bright.pgm: a pixel is brighter than the header's white level\n"
assert traced("bright", wide(4095)[:-2] + b"\x10\x00") == (2, (b"", message), {})
assert not os.path.exists("bright")

# The marks are read after the profile is opened, so a pipe can hold the program up at that point.
# src/command/changing.tests tries a change at every later point.
marks = pathlib.Path("marks.csv").read_bytes()
os.replace("pipe", "marks.csv")


def changed(name, before, after, put_time_back=False, counts=""):
    profile = pathlib.Path(f"{name}.pgm")
    profile.write_bytes(before)
    times = profile.stat()
    reader = start_trace(profile, name, counts)
    with open("marks.csv", "wb") as pipe:
        profile.write_bytes(after)
        if put_time_back:
            os.utime(profile, ns=(times.st_atime_ns, times.st_mtime_ns))
        pipe.write(marks)

    return results(reader, name)


# Each earlier header would misread the pixels that replace it.
turned = original.replace(SIZE, b"4500 260", 1)
assert changed("resized", original, wide(65535)) == expected
assert changed("same_size", turned, original) == expected
assert changed("time_put_back", turned, original, put_time_back=True) == expected
assert changed("whiter", wide(1023), wide(4095)) == expected

# The range outlasts a second reading, and is judged by the new header.
assert changed("faint_again", wide(4095), faint(65535), counts=RANGE) == expected
assert changed("white_again", wide(1023), wide(4095, lambda level: 15 + 16 * level), counts="--black 15") == expected
message = b"icetrace: --white must be from 1 to 255, the profile's white level\n"
assert changed("darker", faint(4095), original, counts="--white 3520") == (2, (b"", message), {})
