"""The kinds of picture that fades.py and reaches.py both try: straight layers that fade together.
Each argument but a count is a function, which draws that value afresh for each picture."""
from drawing import Layer, rng, some_fade, some_tilt, straight, verdicts


def default_reach():
    return None


def lone_layer(tilt=some_tilt, strength=lambda: Layer.strength, reach=default_reach):
    return verdicts([Layer(straight(tilt()), some_fade(), strength())], reach=reach())


def long_allowed_gap(tilt=some_tilt, reach=default_reach):
    layer = Layer(straight(tilt(), 320), some_fade(100, 170, max_gap=120))
    return verdicts([layer], reach=reach(), options="--max-gap 120")


def dropout(count, tilt=some_tilt, fade=some_fade, drill=lambda faded: 10, reach=default_reach):
    rows, faded = straight(tilt()), fade()
    return verdicts([Layer(rows, faded) for _ in range(count)], drill=drill(faded), reach=reach())


def noisy_dropout(fade=some_fade, reach=default_reach):
    rows, faded = straight(rng.choice([0, 0.1, 0.3])), fade()
    return verdicts([Layer(rows, faded) for _ in range(5)], noise=15, reach=reach())


def in_or_near(faded):
    """A column for the drill site."""
    return rng.randint(max(faded.start - 30, 0), faded.stop + 30)
