#!/usr/bin/env python3
"""Runs the built program on a million triangles, and reads its pictures with Python's zlib."""
import os
import struct
import subprocess
import sys
import zlib
from pathlib import Path

MAKER = Path(__file__).resolve().parent.parent / "example" / "neighborhood.py"
SUNS = ["210,40", "150,42", "240,2"]


def run(before, after, out, shift=0):
    """Returns always lit, always shaded, newly shaded and newly lit, by balcony and sun."""
    command = [os.environ["PROGRAM"], before, after, "--balconies", "balconies.txt", "--out", out]
    command += ["--eye", f"35,{shift - 24},9", "--look-at", f"-15,{shift + 6},15"]
    command += [f"--sun={sun}" for sun in SUNS]
    lines = subprocess.run(command, check=True, stdout=subprocess.PIPE, text=True).stdout
    counts = {}
    for name, sun, samples, *kinds, _ in map(str.split, lines.splitlines()[1:]):
        counts[name, sun] = list(map(int, kinds))
        assert sum(counts[name, sun]) == int(samples) == 38 * 14 * (3 if sun == "all" else 1)
    assert len(counts) == 6 * 4
    return counts


def run_day(before, after, out, *options):
    """Returns the minutes before, after, lost and gained, by balcony."""
    command = [os.environ["PROGRAM"], before, after, "--balconies", "balconies.txt", "--out", out]
    command += "--eye 35,-24,9 --look-at -15,6,15 --site 19.08,72.88 --utc-offset +05:30".split()
    command += "--date 2027-12-21 --step 30".split() + list(options)
    lines = subprocess.run(command, check=True, stdout=subprocess.PIPE, text=True).stdout
    return {row[0]: list(map(int, row[2:6])) for row in map(str.split, lines.splitlines()[1:])}


def view_pixels(path, key_rows):
    """Checks the PNG file, and yields the color of each pixel that's above the key."""
    file, at, chunks = Path(path).read_bytes(), 8, {}
    assert file[:8] == b"\x89PNG\r\n\x1a\n"
    while at < len(file):
        size, kind = struct.unpack_from(">I4s", file, at)
        end = at + 8 + size
        assert struct.unpack_from(">I", file, end)[0] == zlib.crc32(file[at + 4 : end])
        chunks[kind], at = file[at + 8 : end], end + 4
    assert struct.unpack(">II5B", chunks[b"IHDR"]) == (1600, 1000 + key_rows, 8, 2, 0, 0, 0)
    rows, stride = zlib.decompress(chunks[b"IDAT"]), 1 + 3 * 1600
    assert len(rows) == (1000 + key_rows) * stride and set(rows[::stride]) == {1}

    for start in range(0, 1000 * stride, stride):
        red = green = blue = 0
        row = rows[start + 1 : start + stride]
        for r, g, b in zip(row[0::3], row[1::3], row[2::3]):
            red, green, blue = (red + r) % 256, (green + g) % 256, (blue + b) % 256
            yield red, green, blue


def changed_pixels(path, key_rows=0):
    """Counts the view's red pixels and its gold ones."""
    reds = golds = 0
    for red, green, blue in view_pixels(path, key_rows):
        reds += red > 2 * green
        golds += green > 2 * blue
    return reds, golds


def green_pixels(folder, key_rows):
    pixels = view_pixels(f"{folder}/day-2027-12-21.png", key_rows)
    return [green > max(red, blue) for red, green, blue in pixels]


def export_anew(name, copy):
    """Cuts each quad along its other diagonal, and moves each vertex by 3 mm."""
    with open(copy, "w") as out:
        for kind, a, b, c, *rest in map(str.split, Path(name).read_text().splitlines()):
            if kind == "v":
                out.write(f"v {float(a) + 0.003:.3f} {b} {c}\n")
            else:
                out.write(f"f {a} {b} {rest[0]}\nf {b} {c} {rest[0]}\n")


def move_north(name, meters):
    lines = Path(name).read_text().splitlines()
    for i, words in enumerate(map(str.split, lines)):
        if words[0] == "v":
            lines[i] = f"v {words[1]} {float(words[2]) + meters} {words[3]}"
        elif "," in words[-1] and words[0] != "#":
            corners = [word.split(",") for word in words[1:]]
            lines[i] = " ".join(words[:1] + [f"{x},{float(y) + meters},{z}" for x, y, z in corners])
    Path(name).write_text("\n".join(lines))


subprocess.run([sys.executable, MAKER, ".", "18"], check=True)

# In the afternoon the tower takes all of B-502's sun, and C-102 is out of the chawl's shadow.
counts = run("before.obj", "after.obj", "change")
lit, _, lost, gained = counts["B-502", "210,40"]
assert lit == gained == 0 and lost > 200
lit, _, lost, gained = counts["C-102", "210,40"]
assert lit == lost == 0 and gained > 200
assert min(changed_pixels("change/sun-210-40.png")) > 10_000

assert all(kinds[2:] == [0, 0] for kinds in run("after.obj", "after.obj", "same").values())
assert changed_pixels("same/sun-210-40.png") == (0, 0)

# Over a winter's day, the upper floors lose sun to the tower, and C-102 gains it from the chawl.
minutes = run_day("before.obj", "after.obj", "change")
assert len(minutes) == 6
assert all(after == before - lost + gained for before, after, lost, gained in minutes.values())
assert minutes["B-502"][2] > 120 and minutes["B-502"][3] == 0
assert minutes["C-102"][3] > 120 and minutes["C-102"][2] == 0
assert min(changed_pixels("change/day-2027-12-21.png", key_rows=296)) > 10_000

assert all(kinds[2:] == [0, 0] for kinds in run_day("after.obj", "after.obj", "same").values())
assert changed_pixels("same/day-2027-12-21.png", key_rows=296) == (0, 0)

# Marking changes no row, and the only pixels that it changes are the ones that turn green.
assert run_day("before.obj", "after.obj", "marked", "--mark-new") == minutes
tower = green_pixels("marked", key_rows=340)
plain = view_pixels("change/day-2027-12-21.png", key_rows=296)
marked = view_pixels("marked/day-2027-12-21.png", key_rows=340)
assert sum(tower) > 100_000 and tower == [old != new for old, new in zip(plain, marked)]

# The tower is still all that's green when no triangle is the same in both files.
export_anew("before.obj", "exported.obj")
run_day("exported.obj", "after.obj", "exported", "--mark-new")
assert green_pixels("exported", key_rows=340) == tower

# Exporting the street anew changes no sample and no pixel.
assert all(kinds[2:] == [0, 0] for kinds in run("exported.obj", "before.obj", "anew").values())
assert changed_pixels("anew/sun-210-40.png") == changed_pixels("anew/sun-240-2.png") == (0, 0)

# On a map grid, Mumbai is some 2,100 km north of the origin.
for name in ["before.obj", "after.obj", "balconies.txt"]:
    move_north(name, 2_100_000)
assert run("before.obj", "after.obj", "moved", 2_100_000) == counts
