#!/usr/bin/env python3
"""However far the smoothing reaches, a layer has to come back from a short fade."""
import sys
from drawing import Layer, check, rng, some_fade, some_tilt, straight, verdicts, wave


def some_reach():
    return rng.choice([rng.randint(1, 24), rng.randint(18, 24), 24])


def awkward_tilt():
    """The smoothing's tilts are eighths, so it misplaces the layers that are between them most."""
    return rng.choice([some_tilt(), (rng.randint(-8, 7) + rng.uniform(0.3, 0.7)) / 8])


def lone_layer():
    layer = Layer(straight(awkward_tilt()), some_fade(), strength=rng.choice([30, 50, 150]))
    return verdicts([layer], reach=some_reach())


def long_allowed_gap():
    layer = Layer(straight(awkward_tilt(), 320), some_fade(100, 170, max_gap=120))
    return verdicts([layer], reach=some_reach(), options="--max-gap 120")


def dropout():
    rows, fade = straight(awkward_tilt()), some_fade()
    drill = rng.choice([10, rng.randint(fade.start - 30, fade.stop + 30)])
    return verdicts([Layer(rows, fade) for _ in range(3)], drill=drill, reach=some_reach())


def other_tilts():
    layers = [Layer(straight(rng.uniform(-0.2, 0.2)), some_fade()) for _ in range(3)]
    return verdicts(layers, reach=some_reach())


def noisy_dropout():
    rows, fade = straight(rng.choice([0, 0.1, 0.3])), some_fade()
    return verdicts([Layer(rows, fade) for _ in range(5)], noise=15, reach=rng.randint(18, 24))


def curving():
    # The smoothing flattens a curve, and more so at a long reach.
    rows = wave(rng.uniform(150, 500), rng.uniform(0.1, 0.5))
    layers = [Layer(rows), Layer(rows, some_fade())]
    return verdicts(layers, noise=rng.choice([0, 15]), clean_within=4, reach=rng.randint(18, 24))


sys.exit(not all([
    check(lone_layer, 600),
    check(long_allowed_gap, 150),
    check(dropout, 200),
    check(other_tilts, 150),
    check(noisy_dropout, 60, allowed_losses=1 / 50),
    check(curving, 40),
]))
