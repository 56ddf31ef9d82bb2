#!/usr/bin/env python3
"""A profile that's read in pieces has to give what one that's read whole gives."""
import os, pathlib, struct, subprocess

PROGRAM = os.environ["PROGRAM"]
SIZE = b"9000 130"  # over the megabyte that is read whole


def start(profile, out, **options):
    arguments = (f"trace {profile} marks.csv --out {out} --picture {out}/layers.png"
                 " --drill-column 2250 --row-height 0.05 --column-width 2")
    return subprocess.Popen([PROGRAM, *arguments.split()], stdin=subprocess.PIPE,
                            stdout=subprocess.PIPE, stderr=subprocess.PIPE, **options)


def results(process, out):
    printed = process.communicate(timeout=120)
    return process.returncode, printed, {file.name: file.read_bytes() for file in pathlib.Path(out).glob("*")}


def traced(name, contents, **options):
    pathlib.Path(f"{name}.pgm").write_bytes(contents)
    return results(start(f"{name}.pgm", name, **options), name)


def wide(white):
    pairs = [struct.pack(">H", level * white // 255) for level in range(256)]
    return b"P5 %s %d\n" % (SIZE, white) + b"".join(pairs[level] for level in levels)


subprocess.run([PROGRAM, *"sample --out . --columns 9000 --rows 130".split()], check=True,
               stdout=subprocess.DEVNULL)
original = pathlib.Path("profile.pgm").read_bytes()
levels = original[-9000 * 130:]

os.mkfifo("pipe")
reader = start("pipe", "whole")
pathlib.Path("pipe").write_bytes(original)
expected = results(reader, "whole")
assert expected[0] == 0 and len(expected[2]) == 4

assert traced("pieces", original) == expected
assert traced("one_core", original, env={**os.environ, "STET_CORES": "1"}) == expected
assert traced("comment", b"P5 #%s\n%s 255\n" % (b"x" * 5000, SIZE) + levels) == expected
assert traced("full_range", wide(65535)) == expected
assert traced("twelve_bits", wide(4095)) == expected

message = b"icetrace: bright.pgm: a pixel is brighter than the header's white level\n"
assert traced("bright", wide(4095)[:-2] + b"\x10\x00") == (2, (b"", message), {})
assert not os.path.exists("bright")

# The marks are read after the profile is opened, so a pipe can hold the program up at that point.
# src/main.tests tries a change at every later point.
marks = pathlib.Path("marks.csv").read_bytes()
os.replace("pipe", "marks.csv")


def changed(name, before, after, put_time_back=False):
    profile = pathlib.Path(f"{name}.pgm")
    profile.write_bytes(before)
    times = profile.stat()
    reader = start(profile, name)
    with open("marks.csv", "wb") as pipe:
        profile.write_bytes(after)
        if put_time_back:
            os.utime(profile, ns=(times.st_atime_ns, times.st_mtime_ns))
        pipe.write(marks)

    return results(reader, name)


# Each earlier header would misread the pixels that replace it.
turned = original.replace(SIZE, b"4500 260", 1)
assert changed("resized", original, wide(65535)) == expected
assert changed("same_size", turned, original) == expected
assert changed("time_put_back", turned, original, put_time_back=True) == expected
assert changed("whiter", wide(1023), wide(4095)) == expected
