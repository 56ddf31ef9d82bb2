"""Runs the built program for the other scripts, and reads what it writes."""
import csv, os, subprocess
from dataclasses import dataclass
from pathlib import Path

IN_ROWS = "--row-height 1 --column-width 1"
IN_METERS = "--row-height 0.05 --column-width 2"  # as a sample's marks are


@dataclass
class Failed(Exception):
    arguments: str
    code: int
    message: bytes


def command(arguments):
    return [os.environ["PROGRAM"], *arguments.split()]


def start(arguments, **how):
    """For a run that the script has to feed or watch."""
    return subprocess.Popen(command(arguments), stdout=subprocess.PIPE, stderr=subprocess.PIPE, **how)


def attempt(arguments, **how):
    """Returns the exit code, what it printed and its message."""
    run = subprocess.run(command(arguments), capture_output=True, timeout=120, **how)
    return run.returncode, run.stdout, run.stderr


def icetrace(arguments, **how):
    """For a run that has to succeed. Returns what it printed."""
    code, printed, message = attempt(arguments, **how)
    if code != 0:
        raise Failed(arguments, code, message)

    return printed.decode()


def records(path):
    """A table's lines, with their cells by name."""
    return csv.DictReader(open(path))


def table(path):
    """The lines under a table's header, with their cells in order."""
    lines = csv.reader(open(path))
    next(lines)
    return lines


def files(folder):
    """The contents of each file in a folder or below it, by its path from there."""
    return {str(file.relative_to(folder)): file.read_bytes() for file in Path(folder).rglob("*") if file.is_file()}
