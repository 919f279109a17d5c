#!/usr/bin/env python3
"""Gives the built program single faces of 16,000 corners, which should take about a second each."""
import os
import subprocess
from math import cos, pi, sin
from pathlib import Path

STEPS = range(8000)


def band(edge):
    """A strip that's 20 cm wide, as the top of a long wall is."""
    return edge + [(x, y + 0.2) for x, y in reversed(edge)]


def write(name, outline, faces):
    vertices = "".join(f"v {x:.6f} {y:.6f} 3\n" for x, y in outline)
    lines = ["f " + " ".join(str(i % len(outline) + 1) for i in face) + "\n" for face in faces]
    Path(name).write_text(vertices + "".join(lines))


def run(before, after):
    options = "--eye 0,-9,9 --look-at 0,0,0 --sun 0,90 --width 9 --height 9 --out pictures"
    subprocess.run([os.environ["PROGRAM"], before, after, *options.split()], check=True, timeout=30)


def check(name, outline):
    write(name, outline, [range(len(outline))])
    run(name, name)


def coil(radius, growth, angle):
    polar = [(radius + growth * i, angle * i) for i in STEPS]
    return [(r * cos(a), r * sin(a)) for r, a in polar]


# These can only be cut at their ends.
check("spiral", coil(9, 0.1, pi / 6) + coil(9.1, 0.1, pi / 6)[::-1])
check("wave", band([(2 * i, 5 * sin(0.3 * i)) for i in STEPS]))
check("zigzag", band([(i / 2, i % 2 / 2) for i in STEPS]))

# These can be cut in many places at once.
check("ring", coil(500, 0, 0.00078) + coil(499, 0, 0.00078)[::-1])
check("comb", [(8000, -1), (0, -1)] + [(i + side, i % 2 * 5) for i in STEPS for side in (0, 1)])

# A disk that's only cut anew is quick too, though each sliver crosses thousands of the other file's.
disk = [(40 * cos(pi * i / 8000), 40 * sin(pi * i / 8000)) for i in range(16000)]
for name, apex in [("fan", 0), ("other-fan", 5333)]:
    write(name, disk, [(apex, apex + i, apex + i + 1) for i in range(1, 15999)])
run("fan", "other-fan")
