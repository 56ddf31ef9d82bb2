#!/usr/bin/env python3
"""However the picture's path is spelled, a run destroys neither an input nor another result."""
import os
from program import files
from tiny_survey import INPUTS, TABLES, check_cases, link, start_afresh, trace

USED = ["profile.pgm", "marks.csv"]
SAVED = [f"out/{name}" for name in TABLES]
FREE = ["layers.png", "out/layers.png", "depths.csv", "out/profile.pgm"]

SPELLINGS = {
    "plainly": lambda path: path,
    "from the root": os.path.abspath,
    "through the results' folder": lambda path: f"out/../{path}",
    "as a link": lambda path: link("link", path),
    "as a link through the results' folder": lambda path: link("link", f"out/../{path}"),
    "in a linked folder": lambda path: link("link", os.path.dirname(path) or ".") + "/" + os.path.basename(path),
}


def all_but_the_link():
    return {path: contents for path, contents in files(".").items() if path != "link"}


def destroys_nothing(target, spelling, is_first_run):
    assert is_first_run or trace("out", *USED)[0] == 0
    before = all_but_the_link()
    code, _, _ = trace("out", *USED, picture=SPELLINGS[spelling](target))
    after = all_but_the_link()
    if target not in FREE:
        return (code, after) == (2, before)

    return code == 0 and set(after) == {*INPUTS, *SAVED, target} and after[target].startswith(b"\x89PNG")


check_cases(lambda: start_afresh("."), (destroys_nothing, [*USED, *SAVED, *FREE], SPELLINGS, [True, False]))
