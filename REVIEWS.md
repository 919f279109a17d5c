# Reviews

## 2027-01-09, of a498c31
Tried on the built program, with nothing wrong but what's below:
- 600 balcony rows against exact rays, in random streets out to 8e7 m, under suns from 1 to 90 degrees.
- README.md's day, a leap day, both poles, the first and last dates, the extreme offsets and bad options.
- A mesh that's empty, cut short, linked or piped in. A million triangles at the largest picture and maps.
- `--mark-new` on towers flush with what they replace, on 40 concave buildings that were turned and
  rounded, on a wall recut into 180,000 triangles, on terrain, and on faces of up to 16,000 corners.

Below, a box is six quads, and VIEW is
`--eye 0,-60,10 --look-at 0,0,20 --sun 150,40 --width 640 --height 400 --mark-new --out out`.

### Bug 1: part of a tower isn't green when it's built on the old building line
**Input.** BEFORE is an 80 m chawl with a box for each room: x from -40 to 40 in steps of 4, y from 0
to 10, and four storeys of 3.2 m. AFTER is just a tower with a box for each room: x from -10 to 10 in
steps of 5, y from 0 to 25, and 14 storeys of 3 m. Run with VIEW.

**Right answer.** All of the tower is green. The chawl is pulled down, and the two files have no face
in common. The ticket and NOTES.md's rule 12 say that every part of a new building that I can see is
green.

**What it did.** The tower's front has a cream patch, 10 m wide and 12 m tall. Pixel 320,300 is
224,217,202, so the patch reads as an old building that's kept.

The same happens if BEFORE is the one box from -10,0,0 to 10,10,12, and the tower runs from x = -20 to
20. That patch is 20 m wide, and is in a day's picture too. With that tower 3 cm further south, all of
it is green. NOTES.md's line on faces that "still stand whole" describes this, but rule 12 must always
hold.

### Bug 2: rounding a face that isn't flat turns it green, and changes the counts
**Input.** BEFORE is this warped roof. AFTER is the same, but its first line is `v 0.000001 0 5`.

    v 0 0 5
    v 10 0 6
    v 10 5 5
    v 0 5 6
    f 1 2 3 4

The balcony is `A 20,12,3 22,12,3 22,14,3`. Run with
`--eye 5,-10,15 --look-at 5,3,5 --ground 0 --sun 237,8`, with or without `--mark-new`.

**Right answer.** No green, and all 400 samples always shaded, as when BEFORE is given twice. One
corner moved by a thousandth of a millimeter. Rule 2 says that nothing changes if nothing is built,
NOTES.md says that a mesh that's only rounded anew has no green, and README.md allows 2 cm of rounding.

**What it did.** 104 of the 400 samples are newly lit, and with `--mark-new` the whole roof is green.

It also hits terrain. Take a grid of 16 by 16 quads of 5 m, at heights `2 + 2 sin(0.9 i) cos(1.1 j)`,
with up to 0.000004 of noise in x. Write it to six decimals for BEFORE and three for AFTER. About half
of its cells are green, and some of the rest have gold patches.

### Bug 3: `--mark-new` takes over a minute on 8,000 triangles that are only cut anew
**Input.** Both files have one level disk, with a radius of 40 m and 8,000 corners, at z = 5, as a fan
of triangles. BEFORE's fan is from corner 0, and AFTER's from corner 2,666. Run with VIEW. So large an
outline is rare, but README.md speaks of faces with 16,000 corners, and lets the files cut them differently.

**Right answer.** No green, within seconds. README.md gives 2 s for a million triangles of which none
is the same in both files. Without `--mark-new`, this takes 0.07 s.

**What it did.** No green, after 84 s on four cores. 4,000 corners take 18 s, and 2,000 take 4 s.

### For the owner to decide
- **A millimeter can turn the street green.** Both meshes have a street at z = 0, cut around the
  footprint of a building that has no bottom face, and a neighbor that reaches down to z = -0.001.
  Without `--ground`, the street around the new tower is green. `--ground 0` mends it, but README.md
  only asks for that if there's a basement or foundations.
- **A mesh that's cut short at a line's end gives wrong counts with no warning.** With the first 3,000
  lines of the example's after.obj, C-502 has 253 newly lit samples under `--sun 210,40`, and not 0.
  OBJ has no end mark, so the program can't be sure.

## 2027-01-09, of b168764
A second look at the same code, where the review above didn't look. Its three bugs are still open.
Tried on the built program, with nothing wrong but what's below:
- 25 random days, sites and streets against another formula for the sun and exact rays. Of 9,465
  pixels and 150 rows, 5 pixels and 2 rows differed, each as one step more or less of sun would.
- 300 faces with up to 30 holes joined by slits, which were tilted, turned and rounded.
- 1,500 random scenes from 1e-9 to 1e8 m across, with extreme views and maps. None crashed or hung.
- 100,000 balconies, all 365 dates in one run, a tower of 20,000 fins, and a million triangles that
  were turned, recut and rounded on a map grid. A mesh that's listed twice, and a name in Devanagari.
- `--out` through a link, onto a file and from eight runs at once. A full disk for the counts.

Below, a box is six quads, and each run also has `--width 640 --height 400 --out out`.

### Bug 4: a flat wall that's only rounded anew is shown as gaining hours of sun
**Input.** BEFORE is the box from -10,9.996,0 to 10,20,15. AFTER is the same box written to two
decimals, as example/neighborhood.py writes, so its front is at y = 10.00. Run with
`--eye 0,0,1.6 --look-at 0,10,6 --sun 180,40`.

**Right answer.** The wall is cream, as when either file is given twice. It's in full sun both before
and after. Rule 2 says that nothing changes in the picture if nothing is built or pulled down, and
README.md lets the files round a building differently, by 2 cm. This is 4 mm. Unlike bug 2, every face
is flat.

**What it did.** Half of the picture is gold, for newly lit. Pixel 320,200 is 234,191,27, and not
226,219,204. With `--date 2027-12-21 --site 19.08,72.88 --utc-offset +05:30` in place of the sun, over
99% of the view is the deepest gold, "more sun by 3 hours or more". `--mark-new` shows no green there,
so the picture has no hint that the files differ.

It takes a viewer who's near the wall, which README.md advises for finer counts. With a box turned 30
random ways, and written to six decimals and to two, 11 pictures were from 2% to 51% gold.

### Bug 5: a street with a slight fall is all green, and its shade is hidden
**Input.** The street is the plane `z = (y + 80) / 200`, for x and y from -80 to 80. In each file it's
four quads, which run from the square's sides to the sides of the building's footprint. BEFORE's
building is the box from -20,0,0 to 20,10,12, and AFTER's is from -8,2,0 to 8,20,50. Run with
`--eye 0,-60,10 --look-at 0,0,20 --sun 150,40 --mark-new`, with or without `--ground 0`.

**Right answer.** Just the tower is green. The ticket says that the street's ground is never green,
and rule 11 that marking changes no pixel but the new building's own. README.md makes an exception for
terrain that's reshaped, but this street has the same shape in both files. Only its hole has moved.

**What it did.** All of the street's mesh is green, as at pixel 320,380, which is 239,231,215 without
the option. The picture has 1,371 red pixels and 11,994 gold ones without it, and none of either with
it. Unlike the level street in the review above, `--ground 0` doesn't mend it.

### Bug 6: an old building is partly green if one file has it in blocks, and the other in one piece
**Input.** BEFORE is an L of two boxes, from -20,0,0 to 0,10,12 and from 0,-15,0 to 10,10,12. AFTER is
the same L as one solid, 12 m tall, with the outline -20,0 0,0 0,-15 10,-15 10,10 -20,10. That's what
a modeler's "union" makes. Run with `--eye -30,-40,20 --look-at 0,0,6 --sun 210,40 --mark-new`.

**Right answer.** No green, since nothing is built or pulled down (rules 2 and 11). README.md says
that a building may be "cut into other faces", so long as its surface is the same, and here the
outside is exactly the same. Its line on a face that's made smaller doesn't cover the files swapped.

**What it did.** The wing's whole west wall, 15 by 12 m, is green. That's 9,897 pixels, such as
370,215. The same pixels are green with the two files swapped.

### For the owner to decide
These are in the example's street, on README.md's day. As marked, A-502 loses 190 of its 440 minutes.
- **A floor that's marked a little too low has no sun to lose, with no warning.** With its corners at
  z = 14.95 and not 15, A-502 has 0 minutes before and after. With `--eye -45,5,17`, which is near it,
  14.98 is enough. The samples are then inside the slab.
- **Corners that are out of order are taken for another floor, with no warning.** With its first two
  corners swapped, A-502 has 590 minutes before, and gains 50. Half of that floor is off the balcony.
  README.md asks for the order, and a skewed floor is allowed, so the program can't be sure.
- **A balcony named `#102` gets no row, and no warning.** README.md says that `#` begins a comment, but
  flats are often numbered that way.
