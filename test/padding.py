#!/usr/bin/env python3
"""Draws records in black padding of many shapes. Only a layer that was drawn may give an echo."""
import math, pathlib, sys
from drawing import Layer, check, painted, rng, soft, stepped, trace_picture

COLUMNS, ROWS, DRILL = 300, 90, 60


def some_edge():
    """The record's last row in each column, from 52 to 68."""
    phase, period, run = rng.uniform(0, math.tau), rng.uniform(40, 400), rng.randint(5, 60)
    steps = [rng.randint(-8, 8) for _ in range(COLUMNS)]
    shape = rng.choice([
        lambda column: 0,
        lambda column: 16 * column / COLUMNS - 8,
        lambda column: 8 * math.sin(phase + math.tau * column / period),
        lambda column: steps[column // run],
        lambda column: steps[column] / 4,
        lambda column: steps[column],
    ])
    return [60 + round(shape(column)) for column in range(COLUMNS)]


def trace_padded(edge, layers, marks, background, noise, shape=soft):
    """The padding may be thin, and may end up on top."""
    rows = rng.choice([ROWS, max(edge) + 2]) if max(edge) < ROWS else ROWS
    levels = painted(COLUMNS, rows, background, layers, shape)
    blend = rng.choice([1, 1, rng.uniform(0.2, 1)])  # Resampling leaves the last row partly black.
    for row, line in enumerate(levels):
        for column, last in enumerate(edge):
            level = rng.gauss(line[column], noise) * (blend if row == last else 1)
            line[column] = 0 if row > last else min(max(round(level), 0), 255)

    turned = (lambda row: rows - 1 - row) if rng.random() < 0.5 else (lambda row: row)
    traced = trace_picture([levels[turned(row)] for row in range(rows)], map(turned, marks), DRILL)
    return [[(source, turned(row)) for source, row in depths] for depths in traced]


def some_record():
    return rng.choice([20, 40, 60, 100, 180]), rng.choice([0, 15])


def mark_on_the_edge():
    edge, (background, noise) = some_edge(), some_record()
    [depths] = trace_padded(edge, [], [edge[DRILL] - rng.randint(0, 2)], background, noise)

    # With no layer to go by, a mark may take a speck of noise further in, as it would anywhere.
    echoes = [last - row for (source, row), last in zip(depths, edge) if source == "traced"]
    return ["echo" if any(not noise or rows_in < 3 for rows_in in echoes) else "right"]


def sinking_layer():
    edge, tilt = some_edge(), rng.uniform(0.15, 0.3)
    centers = [20 + tilt * column for column in range(COLUMNS)]
    layer = Layer(centers, strength=rng.choice([40, 50, 70]))
    [depths] = trace_padded(edge, [layer], [round(centers[DRILL])], *some_record())
    for column, ((source, row), center, last) in enumerate(zip(depths, centers, edge)):
        if source == "traced" and (abs(row - center) > 4 or row > last):
            return ["echo"]
        if not source and column > 10 and center < min(edge) - 6:
            return ["lost"]

    return ["right"]


def whole(depths, centers):
    is_found = (source and abs(row - center) <= 3 for (source, row), center in zip(depths[10:-10], centers[10:]))
    return "right" if all(is_found) else "lost"


def layer_clear_of_the_edge():
    edge = some_edge()
    centers = [min(edge) + 1 - 10] * COLUMNS
    [depths] = trace_padded(edge, [Layer(centers)], [centers[0]], *some_record())
    return [whole(depths, centers)]


def layers_on_black():
    tilt, spacing, noise = rng.uniform(-0.04, 0.1), rng.uniform(9, 16), rng.choice([0, 0, 15])
    shape = soft if noise else rng.choice([soft, stepped, lambda row, center: row == round(center)])
    strengths = [50, 80] if noise else [20, 40]
    layers = [
        Layer([20 + i * spacing + tilt * column for column in range(COLUMNS)], strength=rng.choice(strengths))
        for i in range(rng.randint(1, 3))
    ]

    traced = trace_padded([ROWS] * COLUMNS, layers, [round(layer.rows[DRILL]) for layer in layers], 0, noise, shape)
    return [whole(depths, layer.rows) for depths, layer in zip(traced, layers)]


def across_seams():
    """The route is three strips long, and the record is dark enough for each column's witnesses to matter."""
    edges = [(rng.randint(0, 6), rng.randint(26, 33)) for _ in range(4500)]
    levels = [
        [max(round(rng.gauss(5 + 50 * soft(row, 16 + 14 * math.sin(column / 300)), 15)), 0) * (top <= row <= last)
         for column, (top, last) in enumerate(edges)]
        for row in range(34)
    ]

    def tables(options):
        state = rng.getstate()  # Both runs go the same way along the route.
        trace_picture(levels, [3, 16, 30], 1885, f"--max-gap 5000 --min-consistency 30 {options}")
        rng.setstate(state)
        return pathlib.Path("depths.csv").read_text()

    return ["right" if tables("") == tables("--plain") else "different"]


sys.exit(not all([
    check(mark_on_the_edge, 200),
    check(sinking_layer, 200),
    check(layer_clear_of_the_edge, 100),
    check(layers_on_black, 100),
    check(across_seams, 3),
]))
