"""A survey of a few pixels, for the scripts that try many ways to name its files."""
import itertools, os, sys, tempfile
from pathlib import Path
from program import IN_ROWS, attempt

INPUTS = {
    "profile.pgm": b"P5 3 5 255\n      zzz      ",
    "marks.csv": b"layer,depth_m\nmelt,2\n",
    "ties.csv": b"layer,column,depth_m\nmelt,2,2\n",
}

TABLES = ["depths.csv", "thickness.csv", "review.csv"]
TOP = os.getcwd()


def start_afresh(inputs_folder):
    """Moves to a new folder, which has nothing but the inputs."""
    os.chdir(tempfile.mkdtemp(dir=TOP))
    os.makedirs(inputs_folder, exist_ok=True)
    for name, contents in INPUTS.items():
        Path(inputs_folder, name).write_bytes(contents)


def link(path, target):
    os.symlink(target, path)
    return path


def trace(out, profile, marks, ties=None, picture=None):
    """Returns the exit code, what it printed and its message."""
    options = (f" --ties {ties}" if ties else "") + (f" --picture {picture}" if picture else "")
    return attempt(f"trace {profile} {marks} --out {out} --drill-column 0 {IN_ROWS}{options}")


def check_cases(set_up, *rules):
    """Each rule is a function, and the choices for each of its arguments. Tries every combination."""
    wrong = []
    for rule, *choices in rules:
        for case in itertools.product(*choices):
            set_up()
            if not rule(*case):
                wrong.append((rule.__name__, *case))

    sys.exit(f"{len(wrong)} are wrong: {wrong}" if wrong else 0)
