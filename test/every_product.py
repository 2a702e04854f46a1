#!/usr/bin/env python3
# Runs every call that adds products on real threads, and compares totals, signs, quotients and
# multiples with those of Python's integers, which share no code with the package.
import math
import os
import random
import struct
import subprocess
import sys
import tempfile

COUNT = 3 * 2**17 + 1237  # Three shares, of unequal sizes.
CALLS = ["accumulate_products", "accumulate_products_by", "add_product", "add_products"]
FACTORS = [-1.0, 4.1e6, 0.1, -1e-300, 1e300]
rng = random.Random(1)


def drawn(low, high):
    """Returns a double of either sign, whose biased exponent is from low to high."""
    bits = rng.getrandbits(64) & 0x800F_FFFF_FFFF_FFFF | rng.randint(low, high) << 52
    return struct.unpack("<d", struct.pack("<Q", bits))[0]


def pairs_of(low, high, count=COUNT):
    return [(drawn(low, high), drawn(low, high)) for _ in range(count)]


def inputs():
    halves = pairs_of(0, 2046, COUNT // 2)
    cancelling = halves + [(b, -a) for a, b in halves] + [(-5e-324, 5e-324)]
    rng.shuffle(cancelling)

    yield "ocean", [(abs(a), b) for a, b in pairs_of(1000, 1040)]
    yield "scattered", pairs_of(0, 1500)
    yield "cancelling", cancelling
    yield "near the subnormals", pairs_of(470, 490)
    yield "too small", pairs_of(0, 2)
    yield "too large", pairs_of(2040, 2046)
    yield "full limbs", [(sys.float_info.max, -math.nextafter(2**30, 0))] * COUNT


def units_in(value):
    numerator, denominator = value.as_integer_ratio()
    return numerator << (1075 - denominator.bit_length())


def bits_of_quotient(above, below):
    try:
        quotient = above / below  # Python rounds this once, with ties to even.
    except OverflowError:
        quotient = math.inf if (above > 0) == (below > 0) else -math.inf
    return struct.unpack("<Q", struct.pack("<d", quotient))[0]


def multiples_line(heat, weight, factor):
    multiple, lost = divmod(heat * units_in(factor), 2**1074)
    if lost:
        described = "too_fine"
    elif abs(multiple) > units_in(sys.float_info.max) ** 2 * 2**89:
        described = "too_large"
    else:
        described = f"{bits_of_quotient(multiple, 2**2148)} {bits_of_quotient(multiple, heat)}"
    return f"multiplied_by: {bits_of_quotient(weight * units_in(factor), 2**3222)} {described}"


def expected_lines(pairs):
    heat = sum(units_in(a) * units_in(b) for a, b in pairs)
    weight = sum(units_in(a) for a, _ in pairs) << 1074
    total = bits_of_quotient(heat, 2**2148)
    sign = "positive" if heat > 0 else "negative"
    quotients = f"{bits_of_quotient(heat, weight)} {bits_of_quotient(weight, heat)}"
    held = [f"{call}: {total} {sign} {quotients} zero" for call in CALLS]
    multiples = [multiples_line(heat, weight, factor) for factor in FACTORS]
    return [f"sum_products: {total}"] + held + multiples


with tempfile.TemporaryDirectory() as folder:
    program = f"{folder}/every_product"
    subprocess.run(["stet", "build", "check/every_product.stet", "-o", program], check=True)

    for name, pairs in inputs():
        expected = expected_lines(pairs)
        packed = b"".join(struct.pack(f"<{len(pairs)}d", *factors) for factors in zip(*pairs))
        for cores in [1, 2, 4, 7]:
            env = {**os.environ, "STET_CORES": str(cores)}
            printed = subprocess.check_output(program, input=packed, env=env)
            for line, right in zip(printed.decode().splitlines(), expected, strict=True):
                if line != right:
                    sys.exit(f"{name}, {cores} cores:\n     got {line}\nexpected {right}")
        print(f"{name}: agrees")
