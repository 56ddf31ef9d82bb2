#!/usr/bin/env python3
"""Draws layers with fades of many kinds, and compares what is traced with what was drawn."""
import math, sys
from drawing import BLUR, Layer, check, rng, some_fade, some_tilt, straight, trace, verdicts, wave
from program import Failed, records
from straight_fades import dropout, in_or_near, lone_layer, long_allowed_gap, noisy_dropout


def short_reach():
    return verdicts([Layer(straight(some_tilt()), some_fade())], options="--reach 4")


def dropout_by_the_drill_site():
    return dropout(3, fade=lambda: some_fade(earliest=12, latest=60), drill=in_or_near)


def nearly_too_long():
    first = rng.randint(50, 130)
    return range(first, first + rng.choice([30, 36]))


def neighbors_at_other_tilts():
    fades = [some_fade(), some_fade(), range(0)]
    rng.shuffle(fades)
    return verdicts([Layer(straight(rng.uniform(-0.2, 0.2)), fade) for fade in fades])


def neighbor_that_always_wavered():
    return verdicts([Layer(straight(0), some_fade(earliest=110)), Layer(wave(120, 0.4))])


def curving_with_neighbors(noise=0):
    rows = wave(rng.uniform(150, 500), rng.uniform(0.1, 0.5))
    neighbors = [Layer(rows, strength=rng.choice([30, 80]), is_marked=rng.random() < 0.5) for _ in range(2)]
    layers = [Layer(rows, some_fade()), *neighbors[rng.randint(0, 1):]]
    rng.shuffle(layers)
    return verdicts(layers, noise=noise)


def curving_in_noise():
    return curving_with_neighbors(noise=15)


def hump_within_the_fade():
    # Smoothing flattens the hump by over a row, even in the layers that show it.
    height = rng.choice([-5, 5])
    rows = [height * math.exp(-((column - 100) / 18) ** 2) for column in range(200)]
    return verdicts([Layer(rows), Layer(rows, range(83, 118)), Layer(rows)], clean_within=3)


def fade_that_is_too_long():
    reach, max_gap = rng.randint(1, 24), rng.randint(0, 45)
    fade = range(70, 70 + max_gap + 2 + reach * 2 // 3)  # A longer reach blurs the edges more.
    try:
        [(_, depths)] = trace([Layer(straight(0), fade)], noise=0, options=f"--reach {reach} --max-gap {max_gap}")
    except Failed as refusal:
        return ["right" if refusal.code == 2 and max_gap <= reach else "refused"]

    issues = [line["issue"] for line in records("review.csv")]
    is_ended = issues == ["faded"] and not any(source for source, _ in depths[fade.stop:])
    return ["right" if is_ended else "not ended"]


def stranger(rows, spacing):
    """A neighbor that isn't being followed: it has no mark, or was lost by the drill site."""
    is_marked = rng.random() < 0.3
    return Layer(rows, range(12, 100) if is_marked else range(0), is_marked=is_marked, spacing=spacing)


def stays_gone(gone, neighbor, noise, options):
    _, depths = trace([gone, neighbor], noise, options=options)[0]
    is_ended = not any(source for source, _ in depths[gone.fade.start + 2 * BLUR:])
    return ["right" if is_ended else "picked up"]


def gone_beside_a_stranger():
    rows, search = straight(some_tilt(), 260), rng.randint(3, 9)
    neighbor = stranger(rows, spacing=rng.randint(6, 2 * search))
    return stays_gone(Layer(rows, range(160, 260)), neighbor, 0, f"--search {search} --max-gap 70")


def gone_as_a_stranger_closes_in():
    tilt, closing = some_tilt() / 2, rng.uniform(0.3, 0.5)
    neighbor = stranger(straight(tilt - closing), spacing=0)
    return stays_gone(Layer(straight(tilt), range(165, 200)), neighbor, rng.choice([0, 15]), "")


def short_fade_beside_a_stranger():
    rows, search = straight(some_tilt(), 320), rng.randint(8, 14)
    neighbor = Layer(rows, is_marked=False, spacing=rng.randint(11, 13))
    layers = [Layer(rows, some_fade(100, 170, max_gap=100)), neighbor]
    return verdicts(layers, options=f"--search {search} --max-gap 100")


sys.exit(not all([
    check(lone_layer, 150),
    check(short_reach, 30),
    check(long_allowed_gap, 30),
    check(dropout, 40, count=5),
    check(dropout_by_the_drill_site, 100),
    check(noisy_dropout, 120, allowed_losses=1 / 50, fade=nearly_too_long),
    check(neighbors_at_other_tilts, 60),
    check(neighbor_that_always_wavered, 20),
    check(curving_with_neighbors, 60),
    check(curving_in_noise, 40),
    check(hump_within_the_fade, 10),
    check(fade_that_is_too_long, 200),
    check(gone_beside_a_stranger, 100),
    check(gone_as_a_stranger_closes_in, 100),
    check(short_fade_beside_a_stranger, 50),
]))
