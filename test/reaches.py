#!/usr/bin/env python3
"""However far the smoothing reaches, a layer has to come back from a short fade."""
import sys
from drawing import Layer, check, rng, some_fade, some_tilt, straight, verdicts, wave
from straight_fades import dropout, in_or_near, lone_layer, long_allowed_gap, noisy_dropout


def some_reach():
    return rng.choice([rng.randint(1, 24), rng.randint(18, 24), 24])


def long_reach():
    return rng.randint(18, 24)


def awkward_tilt():
    """The smoothing's tilts are eighths, so it misplaces the layers that are between them most."""
    return rng.choice([some_tilt(), (rng.randint(-8, 7) + rng.uniform(0.3, 0.7)) / 8])


def some_strength():
    return rng.choice([30, 50, 150])


def some_drill_site(faded):
    return rng.choice([10, in_or_near(faded)])


def other_tilts():
    layers = [Layer(straight(rng.uniform(-0.2, 0.2)), some_fade()) for _ in range(3)]
    return verdicts(layers, reach=some_reach())


def curving():
    # The smoothing flattens a curve, and more so at a long reach.
    rows = wave(rng.uniform(150, 500), rng.uniform(0.1, 0.5))
    layers = [Layer(rows), Layer(rows, some_fade())]
    return verdicts(layers, noise=rng.choice([0, 15]), clean_within=4, reach=long_reach())


sys.exit(not all([
    check(lone_layer, 600, tilt=awkward_tilt, strength=some_strength, reach=some_reach),
    check(long_allowed_gap, 150, tilt=awkward_tilt, reach=some_reach),
    check(dropout, 200, count=3, tilt=awkward_tilt, drill=some_drill_site, reach=some_reach),
    check(other_tilts, 150),
    check(noisy_dropout, 60, allowed_losses=1 / 50, reach=long_reach),
    check(curving, 40),
]))
