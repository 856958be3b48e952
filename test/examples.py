#!/usr/bin/env python3
"""Runs README.md's examples in order, with the built program, $PROGRAM."""
import re
import subprocess
import textwrap

from common import README, put_on_path

EXAMPLES = re.findall(r"^    \$ (.*)\n((?:    [^$].*\n)*)", README.read_text(), re.M)
assert EXAMPLES, "README.md has no examples"

put_on_path()
for command, shown in EXAMPLES:
    output = subprocess.check_output(command, shell=True, text=True, stderr=subprocess.STDOUT)
    assert output == textwrap.dedent(shown), f"{command} printed {output!r}"
