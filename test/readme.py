#!/usr/bin/env python3
# Runs each example in README.md, and checks that it prints what's shown there.
import os
import pathlib
import re
import subprocess

top = pathlib.Path(__file__).resolve().parent.parent
examples = re.findall(r"```console\n\$ tmp/main (.*?)\n(.*?)```", (top / "README.md").read_text(), re.S)
assert examples, "README.md has no examples"
for arguments, shown in examples:
    command = [os.environ["PROGRAM"], *arguments.split()]
    printed = subprocess.run(command, cwd=top, check=True, stdout=subprocess.PIPE, text=True).stdout
    assert printed == shown, f"`{arguments}` printed:\n{printed}"
