#!/usr/bin/env python3
# Runs every call that adds products on real threads, and compares totals, signs, quotients and
# multiples with those of Python's integers, which share no code with the package.
import math
import sys

from helpers.comparing import COUNT, bits_of, compare, divided, drawn, rng, units_in

CALLS = ["accumulate_products", "accumulate_products_by", "add_product", "add_products"]
FACTORS = [-1.0, 4.1e6, 0.1, -1e-300, 1e300]


def pairs_of(low, high, count=COUNT):
    return [(drawn(low, high), drawn(low, high)) for _ in range(count)]


def inputs():
    halves = pairs_of(0, 2046, COUNT // 2)
    cancelling = halves + [(b, -a) for a, b in halves] + [(-5e-324, 5e-324)]
    rng.shuffle(cancelling)

    yield "ocean", [(abs(a), b) for a, b in pairs_of(1000, 1040)]
    yield "scattered", pairs_of(0, 1500)
    yield "cancelling", cancelling
    yield "near the subnormals", pairs_of(470, 490)
    yield "too small", pairs_of(0, 2)
    yield "too large", pairs_of(2040, 2046)
    yield "full limbs", [(sys.float_info.max, -math.nextafter(2**30, 0))] * COUNT


def bits_of_quotient(above, below):
    return bits_of(divided(above, below))


def multiples_line(heat, weight, factor):
    multiple, lost = divmod(heat * units_in(factor), 2**1074)
    if lost:
        described = "too_fine"
    elif abs(multiple) > units_in(sys.float_info.max) ** 2 * 2**89:
        described = "too_large"
    else:
        described = f"{bits_of_quotient(multiple, 2**2148)} {bits_of_quotient(multiple, heat)}"
    return f"multiplied_by: {bits_of_quotient(weight * units_in(factor), 2**3222)} {described}"


def expected_lines(pairs):
    heat = sum(units_in(a) * units_in(b) for a, b in pairs)
    weight = sum(units_in(a) for a, _ in pairs) << 1074
    total = bits_of_quotient(heat, 2**2148)
    sign = "positive" if heat > 0 else "negative"
    quotients = f"{bits_of_quotient(heat, weight)} {bits_of_quotient(weight, heat)}"
    sums = [f"{call}: {total} {sign} {quotients} zero" for call in CALLS]
    multiples = [multiples_line(heat, weight, factor) for factor in FACTORS]
    return [f"sum_products: {total}"] + sums + multiples


def factors_of(pairs):
    return [a for a, _ in pairs] + [b for _, b in pairs]


compare(
    "check/every_product.stet",
    builds=[([], [1, 2, 4, 7])],
    cases=((name, factors_of(pairs), expected_lines(pairs)) for name, pairs in inputs()),
)
