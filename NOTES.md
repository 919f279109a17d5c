# Notes

## Open questions
None.

## Rules that must always hold
1. Every sample on my balcony is counted exactly once, as always lit, always shaded, newly shaded or
   newly lit.
2. If nothing is built or pulled down, nothing changes, in the picture or in the counts. If the files
   round things differently, that changes nothing but a shadow's very edge.
3. Each point is looked up in the finest map that covers it, and no point is left without a map.
4. A building shades me even if it's behind the viewer, out of the picture or far away.
5. Putting up a building never gives me sun, and pulling one down never takes it away.
6. The shade is where the sun would really put it, to within 1.5 texels as the sun sees it. Along the
   light, the bound is the same, plus 2 mm of rounding for each kilometer from the viewer. Light
   doesn't leak between a wall's triangles, and a flat surface doesn't shade itself. Where the files
   have a surface within about 2 cm of the same place, either position may stand for both.
7. Once I give the street's height, a basement doesn't move the street or the shadows on it.
8. `--ground` never changes a balcony's row.
9. Each minute counts once: my minutes after are my minutes before, less those lost, plus those
   gained. `lost-at` covers just the lost ones.
10. My day's row agrees with the counts that its suns give one at a time, whatever other dates or
    balconies are asked for.
11. Marking the new building changes no count, and no pixel of the view but its own.
12. With `--mark-new`, every part of a new building that I can see is green, in sun or in shade, and
    the street isn't. The limits are those of README.md's rules for telling a street from a roof,
    and a kept wall from one that's rebuilt in its place.
13. A warning changes no count.

## Other rules
- "Always" means both before and after, under one sun. Each sample is counted once for each sun, and
  a balcony's `all` row adds those counts up.
- The view shows the scene after the work. Each point that's seen there is tested against the shadows
  of both scenes.
- Where the files share only part of a wall, to about 2 cm, that part is taken for one surface. A face
  that's added or removed beside one that's exactly the same in both files is real, however close.
- A balcony is marked by three corners of its floor, in a file of its own, so that both scenes are
  asked about the very same points.
- A surface that faces away from the sun, or is edge-on to it, is always shaded. So the tower's own
  dark side isn't red, though the shade that it casts on its own ledges is.
- A point is looked up three quarters of a texel off its surface. So within that distance of a map's
  rim, it may get the `texel-cm` of the next coarser map.
- The part of a mesh that's less than 1 cm in front of the eye isn't shown, but it still casts
  shadows.
- The ground ends 20 km from the eye, and hides nothing that's seen past its rim. A level face at just
  its height is seen whole.
- Without `--ground`, the ground is at the lowest corner of any face in the scene after. An eye that's
  at or below that isn't refused, and sees no ground.
- Every face is opaque from both sides. A face that crosses itself or is too twisted is refused, with
  advice to export the mesh as triangles. A mesh with no faces, with curved surfaces or with an
  unknown statement is refused too.
- A face may touch itself, and its edges may cross by about 2 cm, which is taken for rounding. It's
  cut the same way from whichever corner it's listed, unless the other file gives it its shape.
- A line of either kind of file ends with LF, CR LF or CR.
- A `--sun` or an `--at` that's at or below the horizon is refused. In a day, such a sun lights
  nothing, even a slope that faces it. A `--sun` that's given twice is counted twice, but a repeated
  date or time is refused.
- A date's sun is its center, without refraction, right to 0.05 degrees. Rule 6 is about the shade of
  the sun as it's worked out.
- `--utc-offset` needs its sign, and hours and minutes need two digits each. One offset serves all of
  the dates, and it isn't checked against the longitude.
- A day runs from 00:00 to 24:00 on the local clock, and the sun at a step's middle stands for the
  whole step. `lost-at` joins steps that touch, but not across midnight.
- A balcony has sun in a scene when at least `--lit-share` percent of its samples are lit there. A
  pixel goes by its own point, so `--lit-share` doesn't change a picture.
- A day's picture compares totals, so a point that loses an hour and gains another is cream.
- A day's picture has its key below the view if it's at least 640 pixels wide. The key grows with the
  width.
- In a day's picture, an outline on any red is black. On other colors it's a darker tone of its own.
- For `--mark-new`, a face isn't new if it lies on old faces that it replaces, and those still stand
  whole, both to within about 2 cm. So by rule 2, a mesh that's only cut or rounded anew has no green.
  A tower is green where it's flush with a face that's pulled down, even in part, or where README.md's
  rule for the old building line says so. Walls within 8 degrees are in the same plane for that.
- Where a new face and an old one lie in the same place, the green is seen.
- An eye that's at or below the ground sees no street, so any new face is green to it.
- The green is the same in sun and in shade, and its outlines are dark green. A day's key has a line
  for it whenever `--mark-new` is given, even if nothing new is in view.
- A balcony's floor is a parallelogram that slopes by 45 degrees at most, and its name is unique. It's
  cut into equal cells, and a sample is 1 cm above the center of each.
- Warnings of low floors come in the file's order, before any picture is saved. A face at just 1 or
  30 cm counts, and so does its very edge, but an upright face is above nothing.
- The `all` row is printed only if there are several suns, and never for days. Without `--balconies`,
  nothing is printed.
- A picture replaces any of the same name in `--out`. The counts are printed once all are saved.
- Coordinates are within 1e8 m of the origin. To fit in memory, a view's sides are at most 8,192
  pixels, and the balconies have at most 50 million samples in all.
