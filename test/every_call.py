#!/usr/bin/env python3
# Runs every call on real threads and vectors, on values that take each way into the limbs. Every
# bit of each answer is compared with Python's integers, which share no code with the package.
import math

from helpers.comparing import COUNT, bits_of, compare, divided, drawn, rng, units_in

WIDTHS = [1, 3, 7, 8, 9, 17, 75, 79, 80, 81, 129, 1023, 1024, 1025, 4095, 4096, 5000]


def inputs():
    cells = range(COUNT)
    ocean = [drawn(1000, 1040) if at // 30 % 3 else 0.0 for at in cells]
    scattered = [drawn(0, 2020) for _ in cells]
    halves = [drawn(0, 2046) for _ in range(COUNT // 2)]
    cancelling = halves + [-value for value in halves] + [5e-324]
    rng.shuffle(cancelling)

    yield "ocean", ocean
    yield "scattered", scattered
    yield "cancelling", cancelling
    yield "tiny", [drawn(0, 2) for _ in cells]
    yield "drifting", [drawn(500 + at // 300, 506 + at // 300) for at in cells]
    yield "windows and bins", [(ocean if at // 50_000 % 2 else scattered)[at] for at in cells]
    yield "full windows", [-math.nextafter(2, 0)] * COUNT
    yield "full bins", [1e-300 if at % 15 == 0 else math.nextafter(2, 0) for at in cells]
    yield "too large", [abs(drawn(2040, 2046)) for _ in cells]
    for name, values in [("ocean", ocean), ("scattered", scattered)]:
        yield f"{name} with an infinity", values[:50_001] + [-math.inf] + values[50_001:]
        yield f"{name} with both infinities", [math.inf] + values + [-math.inf]
        yield f"{name} with a NaN", [math.inf] + values[:200_000] + [math.nan] + values[200_000:]


def totals_of(values):
    """Yields the total, then the total of what that rounded off, and so on."""
    odd = [value for value in values if not math.isfinite(value)]
    if odd:
        yield sum(odd)
        return

    units = sum(map(units_in, values))
    while True:
        total = divided(units, 2**1074)
        yield total
        if total == 0 or math.isinf(total):
            return
        units -= units_in(total)


def text_of(totals):
    return " ".join(str(bits_of(total)) for total in totals)


def expected_lines(values):
    every_bit = list(totals_of(values))
    calls = ["accumulate", "accumulate_by", "add", *(f"add_all {n}" for n in WIDTHS), "subtract"]
    lines = [f"sum: {text_of(every_bit[:1])}"] + [f"{call}: {text_of(every_bit)}" for call in calls]
    for width in WIDTHS:
        totals = text_of(next(totals_of(values[at * width:(at + 1) * width])) for at in range(20))
        lines += [f"columns by {call} {width}: {totals}" for call in ["sum", "accumulate_by"]]
    return lines


compare(
    "check/every_call.stet",
    builds=[([], [1, 2, 4, 7]), (["--no-avx512"], [3])],
    cases=((name, values, expected_lines(values)) for name, values in inputs()),
)
