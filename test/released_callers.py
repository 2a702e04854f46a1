#!/usr/bin/env python3
# Runs and releases separate programs that import the package. A caller's release proves the
# package's generic code again, so it can fail even though the package's own release passes.
import os
import subprocess
import sys
import tempfile

PACKAGE = os.getcwd()
PLAIN = "exact_sum.accumulate([1.0, 0.25])"
WIDE = "exact_sum.accumulate_products([2.0], [3.0])"


def shown(*expressions):
    return [f'Console.print("{{{expression}}}")' for expression in expressions]


def edited(start, *calls):
    """Returns statements that make these calls on a sum, and then print its total."""
    return [f"var held = {start}", *(f"held.{call}" for call in calls), *shown("held.total()")]


def program(statements):
    body = "".join(f"  {statement}\n" for statement in statements)
    return f"import ocean/exact_sum\n\nfn main() {{\n{body}}}\n"


def budgets():
    """Yields each program's name, its source, what it prints, and any panic that stops it."""
    one = "exact_sum.accumulate_products([1.0], [1.0])"
    yield "merging products", program(edited(WIDE, f"merge({one})")), ["7"]
    yield "subtracting products", program(edited(WIDE, f"subtract({one})")), ["5"]
    yield "merging plain values", program(edited(WIDE, f"merge({PLAIN})")), ["7.25"]
    yield "subtracting plain values", program(edited(WIDE, f"subtract({PLAIN})")), ["4.75"]

    leak = edited(
        "exact_sum.accumulate_products([1e300, 1e-300], [1e300, 1e-300])",
        "subtract(exact_sum.accumulate_products([1e300], [1e300]))",
    )
    leak += shown("held.total().bits()", "held.sign()")
    yield "a leak that's too small for any double", program(leak), ["0", "0", "positive"]

    huge = edited(
        "exact_sum.accumulate_products([1.0.ldexp(1000)], [1.0.ldexp(1000)])"
        ".multiplied_by(1.0.ldexp(136))",
        "merge(copy held)",
        "merge(copy held)",
    )
    panic = "an exact sum is over 2^89 times the largest product"
    yield "a sum that's past its room", program(huge), [], panic


def run(*command):
    return subprocess.run(command, capture_output=True, text=True)


def problem_with(source, printed, panic=""):
    with open("src/main.stet", "w") as main:
        main.write(source)

    release = run("stet", "release")
    if release.returncode != 0:
        return f"it can't be released\n{release.stdout}{release.stderr}"

    for command in [["stet", "run"], ["out/main"]]:
        ran = run(*command)
        has_right_end = ran.returncode == (101 if panic else 0) and panic in ran.stderr
        if not has_right_end or ran.stdout.splitlines() != printed:
            return f"expected {printed}, but got {ran}"


# With nothing cached, `stet add` keeps every core busy, and the scripts beside this one are timed.
os.nice(19)

with tempfile.TemporaryDirectory() as folder:
    subprocess.run(["stet", "new", f"{folder}/caller", "tool", "empty"], check=True)
    os.chdir(f"{folder}/caller")
    subprocess.run(["stet", "add", PACKAGE, "ocean/exact_sum"], check=True)

    failed = []
    for name, *case in budgets():
        problem = problem_with(*case)
        print(f"{name}: {problem or 'agrees'}")
        if problem:
            failed.append(name)

if failed:
    sys.exit(f"These callers failed: {', '.join(failed)}")
