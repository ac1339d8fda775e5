#!/usr/bin/env python3
"""Runs each command that README.md shows, and checks the part of its report that's shown after it."""
import os
import pathlib
import re
import subprocess

project = pathlib.Path(__file__).resolve().parent.parent
readme = (project / "README.md").read_text()
examples = re.findall(r"^tmp/main ([^\n]*)\n```\n.*?^```text\n(.*?)^```", readme, re.MULTILINE | re.DOTALL)
assert len(examples) == readme.count("tmp/main") > 0

for arguments, shown in examples:
    command = [os.environ["PROGRAM"], *arguments.split()]
    report = subprocess.run(command, cwd=project, stdout=subprocess.PIPE, text=True, check=True).stdout
    assert report.startswith(shown) or report.endswith(shown), f"tmp/main {arguments} printed:\n{report}"
