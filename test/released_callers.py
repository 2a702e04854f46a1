#!/usr/bin/env python3
# Runs and releases separate programs that import the package. A caller's release proves the
# package's generic code again, so it can fail even though the package's own release passes.
import os
import re
import subprocess
import sys

from helpers.callers import PACKAGE, new_caller, readme_examples, write_main

PLAIN = "exact_sum.accumulate([1.0, 0.25])"
WIDE = "exact_sum.accumulate_products([2.0], [3.0])"


def shown(*expressions):
    return [f'Console.print("{{{expression}}}")' for expression in expressions]


def edited(start, *calls):
    """Returns statements that make these calls on a sum, and then print its total."""
    edits = [f"budget.{call}" for call in calls]
    return [f"var budget = {start}", *edits, *shown("budget.total()")]


def program(statements):
    body = "".join(f"  {statement}\n" for statement in statements)
    return f"import ocean/exact_sum\n\nfn main() {{\n{body}}}\n"


def budgets():
    """Yields each program's name, its source, what it prints, and any panic that stops it."""
    one = "exact_sum.accumulate_products([1.0], [1.0])"
    yield "merging products", program(edited(WIDE, f"merge({one})")), ["7"]
    yield "subtracting products", program(edited(WIDE, f"subtract({one})")), ["5"]
    yield "merging plain values", program(edited(WIDE, f"merge({PLAIN})")), ["7.25"]
    yield "subtracting plain values", program(edited(WIDE, f"subtract({PLAIN})")), ["4.75"]

    leak = edited(
        "exact_sum.accumulate_products([1e300, 1e-300], [1e300, 1e-300])",
        "subtract(exact_sum.accumulate_products([1e300], [1e300]))",
    )
    leak += shown("budget.total().bits()", "budget.sign()")
    yield "a leak that's too small for any double", program(leak), ["0", "0", "positive"]

    huge = edited(
        "exact_sum.accumulate_products([1.0.ldexp(1000)], [1.0.ldexp(1000)])"
        ".multiplied_by(1.0.ldexp(136))",
        "merge(copy budget)",
        "merge(copy budget)",
    )
    panic = "an exact sum is over 2^89 times the largest product"
    yield "a sum that's past its room", program(huge), [], panic


# A use of each public call, and what it prints. A call that takes either kind of sum has one for
# each kind. One that takes a function is given both a short run and one that threads share.
CALLS = {
    "sum": (shown("exact_sum.sum([1e100, 1.0, -1e100])"), ["1"]),
    "accumulate": (shown(f"{PLAIN}.total()"), ["1.25"]),
    "accumulate_by": (
        shown(*(f"exact_sum.accumulate_by({n}, i => F64(i)).total()" for n in [4, 300_000])),
        ["6", "44999850000"],
    ),
    "Accumulator.new": (edited("exact_sum.Accumulator.new()", "add(2.0)"), ["2"]),
    "Accumulator.add": (edited(PLAIN, "add(2.0)"), ["3.25"]),
    "Accumulator.add_all": (edited(PLAIN, "add_all([2.0, 3.0])"), ["6.25"]),
    "Accumulator.merge": (edited(PLAIN, f"merge({PLAIN})"), ["2.5"]),
    "Accumulator.subtract": (edited(PLAIN, f"subtract({PLAIN})"), ["0"]),
    "Accumulator.total": (shown("exact_sum.Accumulator.new().total()"), ["0"]),
    "Accumulator.sign": (shown(f"{PLAIN}.sign()"), ["positive"]),
    "Accumulator.divided_by<Accumulator>": (shown(f"{PLAIN}.divided_by({PLAIN})"), ["1"]),
    "Accumulator.divided_by<WideAccumulator>": (
        shown(f"{PLAIN}.divided_by({WIDE})"),
        ["0.20833333333333334"],
    ),
    "Accumulator.multiplied_by": (shown(f"{PLAIN}.multiplied_by(3.0).total()"), ["3.75"]),
    "sum_products": (shown("exact_sum.sum_products([2.0, 1.0], [3.0, 0.5])"), ["6.5"]),
    "accumulate_products": (shown(f"{WIDE}.total()"), ["6"]),
    "accumulate_products_by": (
        shown(
            "exact_sum.accumulate_products_by(4, i => (F64(i), 2.0)).total()",
            "exact_sum.accumulate_products_by(300_000, i => (F64(i), 2.0)).total()",
        ),
        ["12", "89999700000"],
    ),
    "WideAccumulator.new": (edited("exact_sum.WideAccumulator.new()", "add(2.0)"), ["2"]),
    "WideAccumulator.add_product": (edited(WIDE, "add_product(3.0, 0.5)"), ["7.5"]),
    "WideAccumulator.add_products": (edited(WIDE, "add_products([3.0], [0.5])"), ["7.5"]),
    "WideAccumulator.add": (edited(WIDE, "add(2.0)"), ["8"]),
    "WideAccumulator.add_all": (edited(WIDE, "add_all([2.0, 3.0])"), ["11"]),
    "WideAccumulator.merge<Accumulator>": (edited(WIDE, f"merge({PLAIN})"), ["7.25"]),
    "WideAccumulator.merge<WideAccumulator>": (edited(WIDE, f"merge({WIDE})"), ["12"]),
    "WideAccumulator.subtract<Accumulator>": (edited(WIDE, f"subtract({PLAIN})"), ["4.75"]),
    "WideAccumulator.subtract<WideAccumulator>": (edited(WIDE, f"subtract({WIDE})"), ["0"]),
    "WideAccumulator.total": (shown("exact_sum.WideAccumulator.new().total()"), ["0"]),
    "WideAccumulator.sign": (shown(f"{WIDE}.sign()"), ["positive"]),
    "WideAccumulator.divided_by<Accumulator>": (shown(f"{WIDE}.divided_by({PLAIN})"), ["4.8"]),
    "WideAccumulator.divided_by<WideAccumulator>": (shown(f"{WIDE}.divided_by({WIDE})"), ["1"]),
    "WideAccumulator.multiplied_by": (shown(f"{WIDE}.multiplied_by(0.5).total()"), ["3"]),
}


def public_calls():
    """Yields the name that each call which the package offers today should have in CALLS."""
    listing = subprocess.check_output(
        ["stet", "doc", "exact_sum.stet", "--quiet"], cwd=PACKAGE, text=True
    )
    kinds = re.findall(r"^pub (\w+) is ExactSum", listing, re.M)
    for name, mark in re.findall(r"^pub fn ([\w.]+)([(<])", listing, re.M):
        yield from [f"{name}<{kind}>" for kind in kinds] if mark == "<" else [name]


def every_call():
    """Yields a program for each public call alone, and one for all of them together."""
    if unmatched := set(public_calls()) ^ set(CALLS):
        sys.exit(f"CALLS and the package's public calls differ in: {', '.join(sorted(unmatched))}")

    together, all_printed = [], []
    for at, (name, (statements, printed)) in enumerate(CALLS.items()):
        yield name, program(statements), printed
        together += [statement.replace("budget", f"budget_{at}") for statement in statements]
        all_printed += printed

    yield "every call together", program(together), all_printed


def run(*command):
    return subprocess.run(command, capture_output=True, text=True)


def problem_with(source, printed, panic=""):
    # A release would prove the caller's own claims, which is left to slow/as_a_caller.py.
    write_main(re.sub(r"^ *(claim|spec) .*\n", "", source, flags=re.M))
    release = run("stet", "release")
    if release.returncode != 0:
        return f"it can't be released\n{release.stdout}{release.stderr}"

    write_main(source)
    for command in [["stet", "run"], ["out/main"]]:
        ran = run(*command)
        has_right_end = ran.returncode == (101 if panic else 0) and panic in ran.stderr
        if not has_right_end or ran.stdout.splitlines() != printed:
            return f"expected {printed}, but got {ran}"


# With nothing cached, `stet add` keeps every core busy, and the scripts beside this one are timed.
os.nice(19)

with new_caller():
    failed = []
    for name, *case in [*readme_examples(), *budgets(), *every_call()]:
        problem = problem_with(*case)
        print(f"{name}: {problem or 'agrees'}")
        if problem:
            failed.append(name)

if failed:
    sys.exit(f"These callers failed: {', '.join(failed)}")
