#!/usr/bin/env python3
"""Gives the built program single faces of 16,000 corners, which should take about a second each."""
import os
import subprocess
from pathlib import Path

STEPS = range(8000)


def band(edge):
    """A strip that's 20 cm wide, as the top of a long wall is."""
    return edge + [(x, y + 0.2) for x, y in reversed(edge)]


def check(name, outline):
    vertices = "".join(f"v {x:.6f} {y:.6f} 3\n" for x, y in outline)
    numbers = " ".join(str(i + 1) for i in range(len(outline)))
    Path(name).write_text(f"{vertices}f {numbers}\n")
    options = "--eye 0,-9,9 --look-at 0,0,0 --sun 0,90 --width 9 --height 9 --out pictures"
    subprocess.run([os.environ["PROGRAM"], name, name, *options.split()], check=True, timeout=30)


check("zigzag", band([(i / 2, i % 2 / 2) for i in STEPS]))
