#!/usr/bin/env python3
"""Mends routes that have long dropouts with ties, and checks the rules on what was written."""
import math, os, random
from pathlib import Path
from program import IN_ROWS, files, icetrace, records, start, table

rng = random.Random(1)


def true_row(layer, column, rows):
    """As src/sample.stet draws it."""
    x, level = math.tau * column, (layer + 1) * 30 + layer * layer * 7 % 11
    fold = 0.7 * math.sin(x / 610) + 0.3 * math.sin(x / 230 + 1)
    return level + fold * min(rows / 10, 36) * level / rows + 1.5 * math.sin(x / 350 + layer)


def survey(columns, rows, dropouts, tie_count, wrong_share):
    """Draws a sample with dropouts of 150 columns, and returns its ties' rows by column and layer."""
    for name in ["profile.pgm", "marks.csv"]:
        Path(name).unlink(missing_ok=True)  # The last one was drawn on, so no sample replaces it.

    icetrace(f"sample --out . --columns {columns} --rows {rows}")
    with open("profile.pgm", "r+b") as file:
        pixels = file.seek(0, os.SEEK_END) - columns * rows
        for first in dropouts:
            for row in range(rows):
                file.seek(pixels + row * columns + first)
                file.write(b"d" * 150)

    layers = len(Path("marks.csv").read_text().splitlines()) - 1
    ties = {}
    for column in rng.sample([c for c in range(columns) if c != columns // 4], tie_count):
        layer = rng.randrange(layers)
        miss = rng.choice([-30, -6, 6, 30]) if rng.random() < wrong_share else 0
        ties[column] = layer, min(max(round(true_row(layer, column, rows)) + miss, 0), rows - 1)

    lines = [f"L{layer + 1},{column},{row}\n" for column, (layer, row) in ties.items()]
    Path("ties.csv").write_text("layer,column,depth_m\n" + "".join(lines))
    marks = [f"L{layer + 1},{round(true_row(layer, columns // 4, rows))}\n" for layer in range(layers)]
    Path("rows.csv").write_text("layer,depth_m\n" + "".join(marks))
    return ties


def trace_arguments(columns, out, options="", profile="profile.pgm"):
    return f"trace {profile} rows.csv --ties ties.csv --out {out} --drill-column {columns // 4} {IN_ROWS} {options}"


def measured(arguments):
    """Returns what a run prints, and the most memory that it used."""
    with start(arguments) as run:
        printed = run.stdout.read().decode()
        _, status, usage = os.wait4(run.pid, 0)
        assert status == 0, run.stderr.read()
        return printed, usage.ru_maxrss * 1024


def check_rules(columns, ties, printed):
    review = list(records("out/review.csv"))
    summary = [line.split() for line in printed.splitlines()[1:]]
    listed = {line[0]: ["" for _ in range(columns)] for line in summary}
    for place in review:
        if place["issue"] != "disagrees":
            for column in range(int(place["first_column"]), int(place["last_column"]) + 1):
                listed[place["layer"]][column] += "bridged" if place["issue"] == "bridged" else "empty"

    tables = zip(table("out/depths.csv"), table("out/thickness.csv"))
    for column, (line, between) in enumerate(tables):
        rows, sources = [float(cell) for cell in line[2::2] if cell], line[3::2]
        assert rows == sorted(set(rows)), f"layers cross in column {column}"
        assert [own[column] for own in listed.values()] == [
            {"bridged": "bridged", "": "empty"}.get(source, "") for source in sources
        ]

        if column != columns // 4:
            marked = [(i, float(line[2 + 2 * i])) for i, source in enumerate(sources) if source == "marked"]
            assert marked == ([ties[column]] if column in ties else [])
            assert "marked" not in between

    assert [int(line[5]) for line in summary] == [own.count("empty") for own in listed.values()]
    assert {"bridged", "faded", "too_close", "disagrees"} <= {place["issue"] for place in review}


# It's too large to be held, and has holes across the strips' seams on both sides of the drill site.
ties = survey(12_000, 170, [300, 2500, 3400, 7400, 11_000], 40, wrong_share=0.5)
printed = icetrace(trace_arguments(12_000, "out", "--max-tilt 3"))
check_rules(12_000, ties, printed)
assert icetrace(trace_arguments(12_000, "plain", "--max-tilt 3 --plain")) == printed
piped = trace_arguments(12_000, "piped", "--max-tilt 3", profile="/dev/stdin")
assert icetrace(piped, input=Path("profile.pgm").read_bytes()) == printed
assert files("out") == files("plain") == files("piped")

# A whole traverse, as README.md times it. Each dropout ends every layer, and true ties mend most.
ties = survey(300_000, 2000, [40_000, 200_000], 1000, wrong_share=0)
printed, memory = measured(trace_arguments(300_000, "out"))
assert memory < 300_000 * 2000 / 3, "the profile mustn't be held in memory"
missing = sorted(int(line.split()[5]) for line in printed.splitlines()[1:])
assert missing[len(missing) // 2] < 1000
with open("out/depths.csv") as file:
    for column, line in enumerate(file, -1):
        if column in ties:
            layer, row = ties[column]
            assert line.rstrip().split(",")[2 + 2 * layer:][:2] == [f"{row}.0000", "marked"]
