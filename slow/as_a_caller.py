#!/usr/bin/env python3
# Proves, releases and runs each example in README.md, claims and all, from another program that
# sees only what's public. test/released_callers.py does the quick part of this for every change.
import re
import subprocess
import sys

sys.path.append("test")
from helpers.callers import new_caller, readme_examples, write_main

with new_caller():
    examples = list(readme_examples())
    for name, source, printed in examples:
        write_main(source)
        subprocess.run(["stet", "prove"], check=True)
        subprocess.run(["stet", "release"], check=True)
        got = subprocess.check_output("out/main", text=True).splitlines()
        if got != printed:
            sys.exit(f"{name}: expected {printed}, but got {got}")

    # A caller's claim has to say enough that a wrong total can't meet it.
    [claims] = [source for _, source, _ in examples if "is_sum_of" in source]
    for call in ["accumulate_by", "accumulate_products_by"]:
        write_main(re.sub(rf"({call}\(.*\.total\(\))$", r"\1 + 1.0", claims, flags=re.M))
        subprocess.run(["stet", "check"], check=True)
        if subprocess.run(["stet", "prove"]).returncode == 0:
            sys.exit(f"A wrong total from {call} was proved")
