#!/usr/bin/env python3
"""However the picture's path is spelled, a run destroys neither an input nor another result."""
import itertools, os, pathlib, subprocess, sys, tempfile

INPUTS = {"in.pgm": b"P5 3 5 255\n      zzz      ", "marks.csv": b"layer,depth_m\nmelt,2\n"}
TABLES = ["out/depths.csv", "out/thickness.csv", "out/review.csv"]
FREE = ["layers.png", "out/layers.png", "depths.csv", "out/in.pgm"]


def link(target):
    os.symlink(target, "link")
    return "link"


SPELLINGS = {
    "plainly": lambda path: path,
    "from the root": os.path.abspath,
    "through the results' folder": lambda path: f"out/../{path}",
    "as a link": link,
    "as a link through the results' folder": lambda path: link(f"out/../{path}"),
    "in a linked folder": lambda path: link(os.path.dirname(path) or ".") + "/" + os.path.basename(path),
}


def trace(*options):
    arguments = "trace in.pgm marks.csv --out out --drill-column 0 --row-height 1 --column-width 1"
    return subprocess.run([os.environ["PROGRAM"], *arguments.split(), *options], capture_output=True).returncode


def files():
    return {name: pathlib.Path(name).read_bytes() for name in [*INPUTS, *TABLES, *FREE] if os.path.exists(name)}


def is_right(target, spelling, is_first_run):
    for name, contents in INPUTS.items():
        pathlib.Path(name).write_bytes(contents)

    assert is_first_run or trace() == 0
    before = files()
    code = trace("--picture", SPELLINGS[spelling](target))
    if target not in FREE:
        return (code, files()) == (2, before)

    return code == 0 and set(files()) == {*INPUTS, *TABLES, target} and files()[target].startswith(b"\x89PNG")


top, wrong = os.getcwd(), []
for case in itertools.product([*INPUTS, *TABLES, *FREE], SPELLINGS, [True, False]):
    os.chdir(tempfile.mkdtemp(dir=top))
    if not is_right(*case):
        wrong.append(case)

sys.exit(f"{len(wrong)} are wrong: {wrong}" if wrong else 0)
