#!/usr/bin/env python3
"""Checks that README.md shows the example's files as they are, and what its commands print."""
import os
import re
import subprocess
from pathlib import Path

blocks = re.findall(r"^```(\w+)\n(.*?)^```$", Path("README.md").read_text("utf-8"), re.M | re.S)
for name in ("study", "volunteers"):
    assert ("json", Path(f"examples/{name}.json").read_text("utf-8")) in blocks, name

# The last line of each block of shell runs the command, and a block of text after it is the output.
compared = 0
for (kind, lines), (next_kind, shown) in zip(blocks, blocks[1:]):
    if kind != "sh":
        continue

    program, *arguments = lines.splitlines()[-1].split()
    assert program == "tmp/speakers", lines
    printed = subprocess.run([os.environ["PROGRAM"], *arguments], check=True, capture_output=True,
                             encoding="utf-8", timeout=120).stdout
    if next_kind == "text":
        assert printed == shown, lines
        compared += 1

assert compared == 2
