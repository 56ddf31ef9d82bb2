"""Draws layers, traces them, and compares what is traced with what was drawn."""
import math, random
from dataclasses import dataclass
from program import IN_ROWS, icetrace, records

rng = random.Random(1)
BLUR = 5  # In a clean picture, a fade may measure this many columns off.


@dataclass
class Layer:
    rows: list  # its true row in each column
    fade: range = range(0)
    strength: int = 50
    is_marked: bool = True
    spacing: float = 18  # how far it is below the layer above, where that's least


def straight(tilt, columns=200):
    return [tilt * column for column in range(columns)]


def wave(period, steepest):
    phase = rng.uniform(0, math.tau)
    return [steepest * period / math.tau * math.sin(math.tau * column / period + phase) for column in range(200)]


def some_tilt():
    return rng.choice([0, rng.uniform(-0.1, 0.1), rng.uniform(-1, 1)])


def some_fade(earliest=50, latest=130, max_gap=40):
    first = rng.randint(earliest, latest)
    return range(first, first + rng.randint(max_gap - 20, max_gap - BLUR))


def soft(row, center):
    return math.exp(-(row - center) ** 2 / 4)


def stepped(row, center):
    return {0: 1, 1: 0.7}.get(abs(row - round(center)), 0)


def painted(columns, rows, background, layers, shape):
    """The levels of a clean picture, row by row. A layer may run off its bottom."""
    levels = [[background] * columns for _ in range(rows)]
    for layer in layers:
        for column, center in enumerate(layer.rows):
            if column not in layer.fade:
                for row in range(round(center) - 4, min(round(center) + 5, rows)):
                    levels[row][column] += round(layer.strength * shape(row, center))

    return levels


def trace(layers, noise, drill=10, options=""):
    """Stacks the layers, and traces them from one end of the route or the other.
    Returns each marked layer with its source, and how many rows it's off, in each column."""
    columns = len(layers[0].rows)
    above = [0] * columns
    for layer in layers:
        shift = layer.spacing + rng.random() + max(upper - row for upper, row in zip(above, layer.rows))
        above = layer.rows = [row + shift for row in layer.rows]

    shape = soft if noise else rng.choice([soft, stepped])
    levels = painted(columns, int(max(above)) + 18, 65, layers, shape)
    if noise:
        levels = [[max(round(rng.gauss(level, noise)), 0) for level in line] for line in levels]

    marked = [layer for layer in layers if layer.is_marked]
    traced = trace_picture(levels, [round(layer.rows[drill]) for layer in marked], drill, options)
    return [
        (layer, [(source, abs(found - row)) for (source, found), row in zip(depths, layer.rows)])
        for layer, depths in zip(marked, traced)
    ]


def trace_picture(levels, marks, drill, options=""):
    """Returns each marked row's layer, as its source and its row in each column."""
    columns, marks, way = len(levels[0]), list(marks), rng.choice([1, -1])
    profile = b"P5 %d %d 255\n" % (columns, len(levels)) + b"".join(bytes(line[::way]) for line in levels)
    with open("marks.csv", "w") as file:
        file.write("layer,depth_m\n")
        file.writelines(f"L{i},{row}\n" for i, row in enumerate(marks))

    # The profile is piped, since the program would wait for a new file's times to settle.
    site = f"--drill-column {range(columns)[::way][drill]} {IN_ROWS}"
    icetrace(f"trace /dev/stdin marks.csv --out . {site} {options}", input=profile)
    lines = list(records("depths.csv"))[::way]
    return [
        [(line[f"L{i}_source"], float(line[f"L{i}_depth_m"] or "nan")) for line in lines]
        for i in range(len(marks))
    ]


def verdicts(layers, noise=0, clean_within=2, reach=None, **how):
    bridged_within, blur = (4, 2 * BLUR) if noise else (clean_within, BLUR)
    if reach:
        how["options"] = f"--reach {reach} {how.get('options', '')}"
        blur = max(blur, reach)  # A fade of up to about the reach is smoothed over.

    for layer, depths in trace(layers, noise, **how):
        if any(source == "traced" and off > 9 for source, off in depths):
            yield "swapped"
        elif not all(source for source, _ in depths):
            yield "lost"
        elif any(source == "bridged" and off > bridged_within for source, off in depths):
            yield "astray"
        elif any(depths[column][0] == "traced" for column in layer.fade[blur:-blur]):
            yield "unlabeled"
        else:
            yield "right"


def check(kind, pictures, allowed_losses=0, **choices):
    found = [verdict for _ in range(pictures) for verdict in kind(**choices)]
    print(kind.__name__, {verdict: found.count(verdict) for verdict in sorted(set(found))})
    return set(found) <= {"right", "lost"} and found.count("lost") <= allowed_losses * len(found)
