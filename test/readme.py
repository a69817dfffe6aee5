#!/usr/bin/env python3
"""Runs each command in README.md that follows a $, and checks that it prints the lines below it."""
import os
import pathlib
import re
import shutil
import subprocess
import textwrap

PROJECT = pathlib.Path(__file__).resolve().parent.parent

# A command goes on after a backslash, and its output ends at a blank line or the next command.
EXAMPLE = re.compile(r"^    \$ ((?:.*\\\n)*.*)\n((?:    (?!\$ ).*\n)*)", re.MULTILINE)

# The first example compiles the program, which has been done already.
first, *examples = EXAMPLE.findall((PROJECT / "README.md").read_text(encoding="utf-8"))
assert first == ("stet build -o tmp/prayer-offsets", "") and examples
os.mkdir("tmp")
os.symlink(os.environ["PROGRAM"], "tmp/prayer-offsets")
shutil.copytree(PROJECT / "sample", "sample")

for command, shown in examples:
    printed = subprocess.check_output(command, shell=True, stderr=subprocess.STDOUT, text=True)
    assert printed == textwrap.dedent(shown), (command, printed)
