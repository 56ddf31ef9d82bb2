#!/usr/bin/env python3
"""However an input is linked, it gives the same results wherever they go, and is never overwritten.
No link lets a result out of its folder."""
import os, pathlib
from program import files
from tiny_survey import INPUTS, TABLES, check_cases, link, start_afresh, trace

RESULTS = [*TABLES, "layers.png"]

# Each gives a path in survey/ to a file in disk/.
LINKS = {
    "relative": lambda name: link(f"survey/{name}", f"../disk/{name}"),
    "absolute": lambda name: link(f"survey/{name}", os.path.abspath(f"disk/{name}")),
    "in a linked folder": lambda name: link("survey/data", "../disk") + f"/{name}",
    "by way of another": lambda name: link(f"survey/{name}", "../" + link("hop", f"disk/{name}")),
}

FOLDERS = {
    "its own": lambda: "survey",
    "the one above": lambda: ".",
    "its target's": lambda: "disk",
    "a link to its own": lambda: link("alias", "survey"),
    "another": lambda: "elsewhere",
}


def set_up():
    start_afresh("disk")
    os.mkdir("survey")


def trace_into(out, paths={}):
    """`paths` has the inputs that aren't named by their place in disk/."""
    return trace(out, *(paths.get(name, f"disk/{name}") for name in INPUTS), picture=f"{out}/layers.png")


def results(out, paths={}):
    return trace_into(out, paths), [files(out).get(name) for name in RESULTS]


def reads_the_same(name, way, folder):
    path = LINKS[way](name)
    return results(FOLDERS[folder](), {name: path}) == expected


def keeps_the_input(name, result, way):
    """The input and the result are one file, which is in either folder."""
    path, clash = f"disk/{name}", f"survey/{result}"
    if way == "the input is a link":
        os.rename(path, clash)
        link(path, f"../{clash}")
    elif way == "hard":
        os.link(path, clash)
    else:
        link(clash, f"../{path}")
        path = LINKS["relative"](name) if way == "both are links" else path

    # A picture's link that leaves the folder is denied before it's compared with anything.
    is_denied = result == "layers.png" and os.path.islink(clash)
    refusal, words = (3, b"is denied") if is_denied else (2, b"would overwrite")
    before = files("survey")
    code, _, message = trace_into("survey", {name: path})
    return code == refusal and words in message and (files("disk"), files("survey")) == (INPUTS, before)


def stays_in_its_folder(result, target):
    pathlib.Path("disk/notes").write_bytes(b"mine")
    link(f"survey/{result}", f"../disk/{target}")
    return trace_into("survey")[0] == 3 and files("disk") == {**INPUTS, "notes": b"mine"}


set_up()
expected = results("elsewhere")
assert expected[0][0] == 0 and all(expected[1])
check_cases(
    set_up,
    (reads_the_same, INPUTS, LINKS, FOLDERS),
    (keeps_the_input, INPUTS, RESULTS, ["the input is a link", "the result is a link", "both are links", "hard"]),
    (stays_in_its_folder, RESULTS, ["notes", "new"]),
)
