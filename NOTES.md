# Notes

## Open questions
None.

## Rules that must always hold
1. Every sample on my balcony is counted exactly once, as always lit, always shaded, newly shaded or
   newly lit.
2. If nothing is built or pulled down, nothing changes, in the picture or in the counts. If the files
   round things differently, that changes nothing but a shadow's very edge.
3. Each point is looked up in the finest map that covers it, and no point is left without a map.
4. A building shades me even if it's behind the viewer, out of the picture or far away.
5. Putting up a building never gives me sun, and pulling one down never takes it away.
6. The shade is where the sun, as it's given or worked out, would really put it, to within 1.5 texels
   as the sun sees it. Along the light, the bound is the same, plus 2 mm of rounding for each
   kilometer from the viewer. Light doesn't leak between a wall's triangles, and a flat surface
   doesn't shade itself. Where the files have a surface within about 2 cm of the same place, either
   position may stand for both.
7. Once I give the street's height, a basement doesn't move the street or the shadows on it.
8. My balcony's row is the same with or without `--ground`, `--mark-new` or a warning.
9. Each minute counts once: my minutes after are my minutes before, less those lost, plus those
   gained. `lost-at` covers just the lost ones.
10. My day's row agrees with the counts that its suns give one at a time, whatever other dates or
    balconies are asked for.
11. With `--mark-new`, every part of a new building that I can see is green, in sun or in shade, and
    no other pixel of the view changes, so the street isn't green. The limits are README.md's, for
    telling a street from a roof, and a kept wall from one that's rebuilt in its place.

## Other rules
### Input
- A line of either kind of file ends with LF, CR LF or CR.
- Coordinates are within 1e8 m of the origin. To fit in memory, a view's sides are at most 8,192
  pixels, and the balconies have at most 50 million samples in all.
- A mesh with no faces, with curved surfaces or with an unknown statement is refused.
- Every face is opaque from both sides. It may touch itself, and its edges may cross by about 2 cm,
  which is taken for rounding. It's cut the same way from whichever corner it's listed, unless the
  other file gives it its shape.
- Where the files share only part of a wall, to about 2 cm, that part is taken for one surface. A face
  that's added or removed beside one that's exactly the same in both files is real, however close.
- A balcony's floor is a parallelogram that slopes by 45 degrees at most, and its name is unique. It's
  cut into equal cells, and each has a sample over its center.
- Warnings of low floors come in the file's order, before any picture is saved. A face at just 1 or
  30 cm counts, and so does its very edge, but an upright face is above nothing.

### Suns and days
- A `--sun` that's given twice is counted twice, but a repeated date or time is refused.
- `--utc-offset` needs its sign, and hours and minutes need two digits each. One offset serves all of
  the dates, and it isn't checked against the longitude.
- A day runs from 00:00 to 24:00 on the local clock, so `lost-at` doesn't join periods across midnight.
- A surface that faces away from the sun, or is edge-on to it, is always shaded. So the tower's own
  dark side isn't red, though the shade that it casts on its own ledges is. In a day, a sun that's at
  or below the horizon doesn't light even a slope that faces it.
- A point is looked up three quarters of a texel off its surface. So within that distance of a map's
  rim, it may get the `texel-cm` of the next coarser map.

### Pictures and tables
- The view shows the scene after the work. What's less than 1 cm in front of the eye isn't shown, but
  it still casts shadows.
- The ground hides nothing that's seen past its rim. Without `--ground`, an eye that's at or below it
  isn't refused. It sees no ground and no street, so any new face is green to it.
- A day's pixel compares its own point's totals. So `--lit-share` doesn't change a picture, and a point
  that loses an hour and gains another is cream.
- In a day's picture, an outline on any red is black. In any picture, an outline on the green is dark
  green, and the green is the same in sun and in shade.
- A day's key grows with the width. It has a line for the green whenever `--mark-new` is given, even if
  nothing new is in view.
- A face isn't new if it lies on old faces that it replaces, and those still stand whole, both to
  within about 2 cm. So a tower is green where it's flush with a face that's pulled down, even in part.
  Where a new face and an old one lie in the same place, the green is seen.
- For README.md's rule on the old building line, walls within 8 degrees are in the same plane.
- A day's table has no `all` row. Without `--balconies`, nothing is printed.
- A picture replaces any of the same name in `--out`. The counts are printed once all are saved.
