#!/usr/bin/env python3
"""Draws a layer beside others that are up to four times as bright, in clean pictures.
It may be hidden by them, or ended, but every depth that it's given has to be its own."""
import sys
from drawing import BLUR, Layer, check, rng, some_fade, straight, trace, verdicts

COLUMNS = 260
NEAREST = 9


def stack(own_fade, other_fade, nearest=NEAREST, ratio=None):
    """`other_fade` gives each neighbor's."""
    rows = straight(rng.choice([0, rng.uniform(-0.1, 0.1), rng.uniform(-0.4, 0.4)]), COLUMNS)
    strength, ratio = rng.choice([15, 30, 45]), ratio or rng.choice([4, 4, rng.uniform(1, 4)])
    spacing, are_marked = nearest + rng.choice([0, 0, rng.uniform(0, 5)]), rng.random() < 0.5
    above, below = (Layer(rows, other_fade(), round(strength * ratio), are_marked, spacing) for _ in range(2))
    own = Layer(rows, own_fade, strength, spacing=spacing)
    layers = rng.choice([[above, own, below], [above, own, below], [above, own], [own, below]])
    layers[0].spacing = 18
    return layers


def own_depths(layers, reach=12, options="", drill=20):
    for layer, depths in trace(layers, 0, drill, f"--reach {reach} {options}"):
        is_gone = layer.fade.stop == COLUMNS
        if any(off > NEAREST / 2 for _, off in depths):
            yield "swapped"
        elif is_gone and any(source for source, _ in depths[layer.fade.start + reach + BLUR:]):
            yield "picked up"
        else:
            yield "right"


def some_reach():
    return rng.choice([12, rng.randint(1, 24)])


def nearby(fade):
    return lambda: some_fade(fade.start - 25, fade.start + 30)


def dropout():
    fade = some_fade()
    return own_depths(stack(fade, lambda: fade), some_reach())


def staggered_dropouts():
    fade = some_fade(earliest=60)
    return own_depths(stack(fade, nearby(fade)), some_reach())


def gone_for_good():
    fade = some_fade(earliest=60)
    return own_depths(stack(range(fade.start, COLUMNS), rng.choice([lambda: fade, nearby(fade)])), some_reach())


def long_allowed_gap():
    first = rng.randint(60, 110)
    fade = range(first, first + rng.randint(20, 90))
    own = rng.choice([fade, range(first, COLUMNS)])
    return own_depths(stack(own, lambda: fade), options="--max-gap 100")


def gone_beside_equals():
    """Brightness can't tell these apart. One line may join the layer's end to a neighbor's return."""
    fade = some_fade(earliest=60)
    layers = stack(range(fade.start, COLUMNS), nearby(fade), ratio=rng.uniform(0.7, 1.5))
    return own_depths(layers, some_reach(), f"--search {rng.randint(3, 6)} --max-gap {rng.choice([40, 100])}")


def marked_in_the_dropout():
    fade = some_fade()
    return own_depths(stack(fade, lambda: fade), drill=rng.choice(fade))


def dropout_in_plain_sight():
    """These are far enough apart not to hide each other, so each has to be bridged."""
    fade = some_fade()
    return verdicts(stack(fade, lambda: fade, nearest=12), drill=20)


sys.exit(not all([
    check(dropout, 400),
    check(staggered_dropouts, 200),
    check(gone_for_good, 400),
    check(long_allowed_gap, 400),
    check(marked_in_the_dropout, 400),
    check(dropout_in_plain_sight, 200),
    check(gone_beside_equals, 400),
]))
