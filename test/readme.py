#!/usr/bin/env python3
"""Runs README.md's example on the built server, and compares its output with what's shown there."""
import os
import re
import subprocess
from pathlib import Path

readme = (Path(__file__).resolve().parent.parent / "README.md").read_text(encoding="utf-8")


def blocks(language):
    return "".join(re.findall(rf"^```{language}\n(.*?)^```$", readme, re.MULTILINE | re.DOTALL))


# The program is built already, so `stet build` has nothing to do. The server stops even if a command fails.
os.mkdir("tmp")
os.symlink(os.environ["PROGRAM"], "tmp/main")
prelude = """
stet() { :; }
trap 'kill $(jobs -p) 2> /dev/null || true; wait' EXIT
"""

printed = subprocess.run(
    ["bash", "-e", "-o", "pipefail", "-c", prelude + blocks("sh")],
    env={**os.environ, "TMPDIR": os.getcwd()},
    stdout=subprocess.PIPE,
    text=True,
    check=True,
).stdout
assert printed and printed == blocks("text"), f"the example printed:\n{printed}"
