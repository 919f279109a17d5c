"""Makes up a Mumbai street, where a long chawl is to be replaced by a tower.

    python3 neighborhood.py FOLDER [BLOCKS]

Writes before.obj, after.obj and balconies.txt. The street runs east and west through the origin.
BLOCKS is how many buildings there are each way from it, so 18 makes about a million triangles.
"""
import random
import sys
from pathlib import Path

STOREY = 3
BOX_FACES = """\
f -8 -6 -5 -7
f -4 -3 -1 -2
f -8 -7 -3 -4
f -6 -2 -1 -5
f -8 -4 -2 -6
f -7 -5 -1 -3
"""


def box(x, y, z, width, depth, height):
    corners = [
        f"v {x + dx:.2f} {y + dy:.2f} {z + dz:.2f}\n"
        for dz in (0, height)
        for dy in (0, depth)
        for dx in (0, width)
    ]
    return "".join(corners) + BOX_FACES


def balcony(x, wall, z):
    """A slab of 4 by 1.5 m on a south wall, with a low parapet."""
    return (
        box(x, wall - 1.5, z - 0.15, 4, 1.5, 0.15)
        + box(x, wall - 1.5, z, 4, 0.1, 0.6)
        + box(x, wall - 1.4, z, 0.1, 1.4, 0.6)
        + box(x + 3.9, wall - 1.4, z, 0.1, 1.4, 0.6)
    )


def apartments(x, y, storeys):
    """A building of 22 by 16 m, with a water tank and three balconies on each upper floor."""
    top = storeys * STOREY
    parts = [box(x, y, 0, 22, 16, top), box(x + 3, y + 2, top, 4, 4, 3)]
    for floor in range(1, storeys):
        parts += [balcony(x + 2 + 7 * bay, y, floor * STOREY) for bay in range(3)]
    return "".join(parts)


def tower(x, y, storeys):
    parts = [box(x, y, 0, 24, 22, storeys * STOREY)]
    for floor in range(2, storeys + 1):
        parts.append(box(x - 0.8, y - 0.8, floor * STOREY - 0.2, 25.6, 23.6, 0.3))
    return "".join(parts)


def main(folder, blocks="4"):
    reach = int(blocks)
    rng = random.Random(1)
    parts = []
    for row in range(-reach, reach):
        for column in range(-reach, reach):
            is_plot = row == -1 and -2 <= column <= 1
            if not is_plot:
                storeys = rng.randint(7, 10) if row >= 0 else rng.randint(3, 6)
                parts.append(apartments(28 * column, 10 + 44 * row, storeys))

    marks = ["# name, then three corners in order around the floor\n"]
    for wing, column in (("A", -2), ("B", -1), ("C", 0)):
        for floor in (1, 5):
            west, east, z = 28 * column + 9.1, 28 * column + 12.9, floor * STOREY
            marks.append(f"{wing}-{floor}02 {west:g},10,{z} {west:g},8.6,{z} {east:g},8.6,{z}\n")

    neighbors = "".join(parts)
    out = Path(folder)
    out.mkdir(parents=True, exist_ok=True)
    (out / "before.obj").write_text(neighbors + box(-56, -22, 0, 90, 14, 7 * STOREY))
    (out / "after.obj").write_text(neighbors + tower(-50, -34, 36))
    (out / "balconies.txt").write_text("".join(marks))


main(*sys.argv[1:])
