# What the scripts that compare the package with Python's integers have in common.
import math
import os
import random
import struct
import subprocess
import sys
import tempfile

COUNT = 3 * 2**17 + 1237  # Three shares of unequal sizes, which strips and blocks don't divide.
rng = random.Random(1)


def drawn(low, high):
    """Returns a double of either sign, whose biased exponent is from low to high."""
    bits = rng.getrandbits(64) & 0x800F_FFFF_FFFF_FFFF | rng.randint(low, high) << 52
    return struct.unpack("<d", struct.pack("<Q", bits))[0]


def units_in(value):
    """Returns a finite double times 2^1074."""
    numerator, denominator = value.as_integer_ratio()
    return numerator << (1075 - denominator.bit_length())


def divided(above, below):
    try:
        return above / below  # Python rounds this once, with ties to even.
    except OverflowError:
        return math.inf if (above > 0) == (below > 0) else -math.inf


def bits_of(value):
    """Returns a double's bits, or for any NaN, those of the standard one."""
    return struct.unpack("<Q", struct.pack("<d", math.nan if math.isnan(value) else value))[0]


def compare(source, builds, cases):
    """Runs each case through a program, and exits at the first line that isn't as expected.

    A build is a list of flags and the numbers of threads to run it on. A case is a name, the
    doubles for standard input and the lines that they should give.
    """
    with tempfile.TemporaryDirectory() as folder:
        runs = []
        for at, (flags, core_counts) in enumerate(builds):
            program = f"{folder}/build_{at}"
            subprocess.run(["stet", "build", source, *flags, "-o", program], check=True)
            runs += [(program, flags, cores) for cores in core_counts]

        for name, values, expected in cases:
            packed = struct.pack(f"<{len(values)}d", *values)
            for program, flags, cores in runs:
                env = {**os.environ, "STET_CORES": str(cores)}
                printed = subprocess.check_output(program, input=packed, env=env)
                for line, right in zip(printed.decode().splitlines(), expected, strict=True):
                    if line != right:
                        where = ", ".join([name, *flags, f"{cores} cores"])
                        sys.exit(f"{where}:\n     got {line}\nexpected {right}")
            print(f"{name}: agrees")
