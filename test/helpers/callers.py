# What the scripts that use the package from a separate program have in common.
import contextlib
import os
import re
import subprocess
import sys
import tempfile

PACKAGE = os.getcwd()


@contextlib.contextmanager
def new_caller():
    """Works in the folder of a new program, which has added the package as README.md says."""
    with tempfile.TemporaryDirectory() as folder:
        subprocess.run(["stet", "new", f"{folder}/caller", "tool", "empty"], check=True)
        os.chdir(f"{folder}/caller")
        subprocess.run(["stet", "add", PACKAGE, "ocean/exact_sum"], check=True)
        yield


def write_main(source):
    with open("src/main.stet", "w") as main:
        main.write(source)


def readme_examples():
    """Yields each README.md example's name, its source, and what its comments say it prints."""
    with open(f"{PACKAGE}/README.md") as readme:
        examples = re.findall(r"^```stet\n(.*?)^```$", readme.read(), re.M | re.S)
    if not examples:
        sys.exit("README.md has no examples")

    for number, source in enumerate(examples, 1):
        printed = re.findall(r"This prints ([^\s,]*[^\s,.])", source)
        yield f"README.md's example {number}", source, printed
