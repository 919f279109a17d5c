# Reviews

## 2027-01-09, of a498c31
Tried on the built program, with nothing wrong but what's below:
- 600 balcony rows against exact rays, in random streets out to 8e7 m, under suns from 1 to 90 degrees.
- README.md's day, a leap day, both poles, the first and last dates, the extreme offsets and bad options.
- A mesh that's empty, cut short, linked or piped in. A million triangles at the largest picture and maps.
- `--mark-new` on towers flush with what they replace, on 40 concave buildings that were turned and
  rounded, on a wall recut into 180,000 triangles, on terrain, and on faces of up to 16,000 corners.

Below, a box is six quads, and VIEW is
`--eye 0,-60,10 --look-at 0,0,20 --sun 150,40 --width 640 --height 400 --mark-new --out out`.

### Bug 1: part of a tower isn't green when it's built on the old building line
**Input.** BEFORE is an 80 m chawl with a box for each room: x from -40 to 40 in steps of 4, y from 0
to 10, and four storeys of 3.2 m. AFTER is just a tower with a box for each room: x from -10 to 10 in
steps of 5, y from 0 to 25, and 14 storeys of 3 m. Run with VIEW.

**Right answer.** All of the tower is green. The chawl is pulled down, and the two files have no face
in common. The ticket and NOTES.md's rule 12 say that every part of a new building that I can see is
green.

**What it did.** The tower's front has a cream patch, 10 m wide and 12 m tall. Pixel 320,300 is
224,217,202, so the patch reads as an old building that's kept.

The same happens if BEFORE is the one box from -10,0,0 to 10,10,12, and the tower runs from x = -20 to
20. That patch is 20 m wide, and is in a day's picture too. With that tower 3 cm further south, all of
it is green. NOTES.md's line on faces that "still stand whole" describes this, but rule 12 must always
hold.

### Bug 2: rounding a face that isn't flat turns it green, and changes the counts
**Input.** BEFORE is this warped roof. AFTER is the same, but its first line is `v 0.000001 0 5`.

    v 0 0 5
    v 10 0 6
    v 10 5 5
    v 0 5 6
    f 1 2 3 4

The balcony is `A 20,12,3 22,12,3 22,14,3`. Run with
`--eye 5,-10,15 --look-at 5,3,5 --ground 0 --sun 237,8`, with or without `--mark-new`.

**Right answer.** No green, and all 400 samples always shaded, as when BEFORE is given twice. One
corner moved by a thousandth of a millimeter. Rule 2 says that nothing changes if nothing is built,
NOTES.md says that a mesh that's only rounded anew has no green, and README.md allows 2 cm of rounding.

**What it did.** 104 of the 400 samples are newly lit, and with `--mark-new` the whole roof is green.

It also hits terrain. Take a grid of 16 by 16 quads of 5 m, at heights `2 + 2 sin(0.9 i) cos(1.1 j)`,
with up to 0.000004 of noise in x. Write it to six decimals for BEFORE and three for AFTER. About half
of its cells are green, and some of the rest have gold patches.

### Bug 3: `--mark-new` takes over a minute on 8,000 triangles that are only cut anew
**Input.** Both files have one level disk, with a radius of 40 m and 8,000 corners, at z = 5, as a fan
of triangles. BEFORE's fan is from corner 0, and AFTER's from corner 2,666. Run with VIEW. So large an
outline is rare, but README.md speaks of faces with 16,000 corners, and lets the files cut them differently.

**Right answer.** No green, within seconds. README.md gives 2 s for a million triangles of which none
is the same in both files. Without `--mark-new`, this takes 0.07 s.

**What it did.** No green, after 84 s on four cores. 4,000 corners take 18 s, and 2,000 take 4 s.

### For the owner to decide
- **A millimeter can turn the street green.** Both meshes have a street at z = 0, cut around the
  footprint of a building that has no bottom face, and a neighbor that reaches down to z = -0.001.
  Without `--ground`, the street around the new tower is green. `--ground 0` mends it, but README.md
  only asks for that if there's a basement or foundations.
- **A mesh that's cut short at a line's end gives wrong counts with no warning.** With the first 3,000
  lines of the example's after.obj, C-502 has 253 newly lit samples under `--sun 210,40`, and not 0.
  OBJ has no end mark, so the program can't be sure.
