#!/usr/bin/env python3
"""Runs each command that README.md shows, and expects the output that's shown below it."""
import os
import re
import subprocess
from pathlib import Path
from textwrap import dedent

project = Path(__file__).resolve().parent.parent
readme = (project / "README.md").read_text(encoding="utf-8")
examples = re.findall(r"^    \$ tmp/main (.*)\n((?:    .*\n|\n)*)", readme, re.MULTILINE)
assert any("--record" in arguments for arguments, _ in examples)

for arguments, shown in examples:
    command = [os.environ["PROGRAM"], *arguments.split()]
    result = subprocess.run(command, cwd=project, capture_output=True, text=True, timeout=120)
    assert result.returncode == 0 and result.stderr == "", result
    assert result.stdout == dedent(shown).rstrip() + "\n", result.stdout
