# Whose Shadow Is That

This command tells the neighbors of a proposed tower how much sun they will lose. You give it the
buildings before and after the work, your balconies and a date. It says how many minutes of sun each
balcony loses, and when. It also saves a street view that's colored where the sun changes.

## A whole day
These commands build the program, make up a street in Mumbai and study its shortest day. Run them
from this folder.

    stet build
    python3 example/neighborhood.py tmp/site
    tmp/main tmp/site/before.obj tmp/site/after.obj --balconies tmp/site/balconies.txt \
      --date 2027-12-21 --site 19.08,72.88 --utc-offset +05:30 \
      --eye 35,-24,9 --look-at -15,6,15 --mark-new --out tmp/pictures

`--site` is in degrees north and east, and `--utc-offset` is the local clock's. `--date` may be
repeated. `--eye` is where the viewer stands, and `--look-at` is what's in the middle of the
picture. `tmp/main --help` lists all of the options. The run prints this table:

    balcony  date        min-before  min-after  min-lost  min-gained  texel-cm  lost-at
    A-502    2027-12-21         440        250       190           0       3.1  10:10-13:20
    B-502    2027-12-21         440        250       190           0       1.6  13:10-16:20
    C-502    2027-12-21         440        360        80           0       1.6  15:00-16:20
    A-102    2027-12-21         320        250       140          70       3.1  11:00-13:20
    B-102    2027-12-21         190        250        60         120       1.6  13:10-14:10
    C-102    2027-12-21         190        360         0         170       1.6  -

So A-502 had 440 minutes of sun, and loses 190 of them, from 10:10 to 13:20. Minutes are lost when a
balcony has sun only before the work, and gained when it has sun only after. Within a date, the
largest net loss comes first, and ties keep the file's order.

The program tests a grid of points on each balcony's floor, which are its *samples*. A balcony has
sun when at least `--lit-share` percent of them are lit, which is 25 by default. The day is cut into
steps of `--step` minutes, which divides 60 and is 10 by default. The sun at a step's middle stands
for all of it.

Shadows are worked out on grids too, and a cell of one is a *texel*. `texel-cm` is the width of the
coarsest texel that a row rests on, or 0.0 if the sun never rises. A smaller figure means a finer
answer, as [Limits](#limits) explains.

The picture is tmp/pictures/day-2027-12-21.png, and a key below the view gives its date and its
colors:
- A point is **red** if it has fewer minutes of sun after the work, and **gold** if it has more.
  Each goes from pale to deep, for a difference of under 1 hour, under 2, under 3, and 3 or more.
- With equal minutes it's cream, or slate if they're zero.
- With `--mark-new`, the new building is **green**.

## One moment or one sun
To look into one moment of that day, add `--at 15:00`, which may be repeated. That gives the counts
and the picture that `--sun` would, and names the picture sun-2027-12-21-1500.png.

`--sun AZIMUTH,ALTITUDE` takes the place of the date, the site and the offset. It's in degrees
clockwise from north and up from the horizon. Either way, the sun has to be above the horizon.

    tmp/main tmp/site/before.obj tmp/site/after.obj --balconies tmp/site/balconies.txt \
      --sun 210,40 --sun 150,42 --eye 35,-24,9 --look-at -15,6,15 --out tmp/pictures

The table counts each balcony's samples, and begins like this:

    balcony  sun     samples  always-lit  always-shaded  newly-shaded  newly-lit  texel-cm
    A-102    210,40      532          59            254             0        219       3.1
    A-102    150,42      532           0            287           245          0       1.6
    A-102    all        1064          59            541           245        219       3.1

"Always" means both before and after the work, under that row's sun. If there are several suns, the
`all` row adds them up. In tmp/pictures/sun-210-40.png, **red** is newly shaded and **gold** is
newly lit. Cream is always lit, and slate is always shaded.

## Your own street
Lengths are in meters. x is east, y is north and **z is up**, which you may have to choose on
export.

- **The two meshes,** BEFORE and AFTER, are Wavefront OBJ files, each with the whole neighborhood.
  Faces may be concave.
- **A balcony** is a line with a one-word name and three corners in order around its floor, as in
  `A-102 -46.9,10,3 -46.9,8.6,3 -43.1,8.6,3`. `#` begins a comment. Samples are at most `--spacing`
  apart, which is 10 cm by default, and 1 cm above the floor.
- **A floor that's marked too low** is inside its slab, and has no sun to lose. So if a face of
  either scene is from 1 to 30 cm straight above a floor's middle, a line on standard error names
  the balcony and gives the highest such face's z. The table, the pictures and the exit code are the
  same.
- **The ground** is level, at the height `--ground Z`, and `--eye` has to be above that. Without the
  option it's at AFTER's lowest face. It hides what lies beyond it. It takes shadows and casts none,
  so a sunken yard keeps its sun.

The command exits with 2 for a bad option or input, and with 3 if it can't write a picture or the
counts.

### When the files differ, and the building doesn't
The two files needn't list a building in the same way. It may be in another order, cut into other
faces or rounded differently, so long as its surface is the same to about 2 cm. Whichever of its two
positions is outermost then stands for both, in the shade and in the view. A larger difference is
real.

A face that isn't flat, such as a warped roof or a cell of terrain, gets its shape from how it's cut
into triangles. If both files have it on the same corners, to about 2 cm, BEFORE's shape stands for
both. If one has it with four corners and the other as two triangles, the triangles' shape does.

### What turns green
`--mark-new` draws the faces that AFTER has and BEFORE doesn't in green, in place of their shade. It
works for a sun, a moment or a day, and changes no table.

- **A building that's only listed in another way isn't green.**
- **The street is never green.** It's any surface that slopes by at most 1 in 15, and comes down to
  within 2 cm of the ground's height with no step. Its faces have to share corners.
- **A wall on the old building line is new if it's cut at other corners than the old one, and runs
  on into a new wall.** That's one that shares a corner with it, in about the same plane, and the
  same goes for roofs. So a tower is green all over, though its rooms cover the old ones.

Each of these rules has exceptions, which are under "The green" below.

## Limits
### Accuracy
- **The shade is right to within 1.5 texels as the sun sees it.** A low sun stretches that, to 4.4
  texels along a level floor at 20 degrees. For finer counts, put `--eye` near the balcony, or raise
  `--map-size`.
- Something thinner than a texel can be missed. So can something that all but touches the point:
  within 1.5 texels along the light, plus 2 mm of rounding for each kilometer from the viewer.
- **Each start or end of sun can be half a step out, and shade that's shorter than a step can be
  missed.**
- Dates run from 1950 to 2100. A date's sun is its center, without refraction, and is right to 0.05
  degrees. That can move a shadow by 9 cm for each 100 m from what casts it, as the sun sees it, on
  top of the 1.5 texels.
- Where the files round a surface differently, a thin line of color can remain along a shadow's
  edge, as where rounding takes away a wire's width.

### Mistakes that get no warning
- **A mesh that's cut short at a line's end is read as it is.** The buildings that it lost cast no
  shade.
- **Balcony corners that are out of order are taken for another floor.**
- **A balcony named `#102` is a comment, and gets no row.**
- **A face that crosses itself is nearly always refused, but not always.** In one trial, 3 of 1,500
  were accepted. One is level, with the corners 43,12 32,20 76,89 25,9 22,99 89,87 73,82.

### Meshes, the ground and the key
- A face that isn't flat has no one shape, and is cut into triangles as seen along x, y or z. It's
  refused if it crosses itself from there, which a steep cell of terrain can. **Export such a mesh
  as triangles,** which are never too twisted.
- Where a face isn't flat, **triangles on different diagonals in the two files are different
  surfaces.** So are a face of five or more corners and triangles that cut it in another way than
  this program does.
- **A mesh with a basement or foundations needs `--ground`,** or the ground is drawn at the bottom
  of those. Its height has to be within 1e8 of zero, and the ground is only drawn out to 20 km.
- A day's key is left off if `--width` is under 640.

### The green
Each face is marked whole or not at all:
- **A wall that's made taller is green from the bottom if it's one face.** If the added part has
  faces of its own, just those are green.
- A face that's made smaller is green too, since BEFORE doesn't have it.

The street is told by its shape alone:
- A new deck or roof that carries on from the street with no step isn't green.
- Ground that's steeper than 1 in 15, or is cut off by a kerb, is green where it's reshaped or cut
  around a new footprint. So is a street that's all above the ground, as when foundations reach
  lower. For that, give `--ground` the street's lowest height.

A rebuilt wall is told by its corners alone:
- A face that's rebuilt on just its old corners isn't green. Nor is a wall that's rebuilt to just
  its old outline.
- A kept wall turns green if a new one runs on from it, and AFTER also cuts it at other corners.
  Rounding it, or cutting its faces into triangles, doesn't do that.

There's also one known bug. If one file has an old building as touching blocks and the other has it
as one solid, a wall that's partly inside it can be green.

### Time and memory
These were measured on four cores.
- Two scenes of a million triangles take 0.3 s and about 200 MB, and 0.1 s for each further sun.
  With the largest picture and maps, and 49 million samples, they take 6 s and 4.7 GB.
- A day costs as much as its suns. For a million triangles, December's 65 take 5 s, or 40 s with
  `--step 1`. At the largest sizes, the 11 of `--step 60` take 33 s and 5.6 GB.
- `--mark-new` adds 0.3 s to a million triangles, or 1 s if none of them is the same in both files.
- A million triangles that the files list in another order take 0.15 s more. If all are rounded
  differently, matching them adds 1.2 s and 400 MB, and each sun has twice as many to draw. Terrain
  of that size that's reshaped by a few centimeters all over takes 5 s and 2 GB.
- **Long slivers that are both rounded and cut anew are slow to match.** A disk that's a fan of
  8,000 from another corner takes 25 s. With `--mark-new`, so does one that's only cut anew.
- A face's time grows with the square of its corners, and is about 2 s for 16,000.

## How it works
A shadow map is a grid of the depths that are nearest to the sun. The maps are squares that face the
sun and are centered on the viewer. The finest is 16 m wide, and each of the others is twice as wide
as the last. Only the parts that some pixel or sample reads are drawn, a strip at a time, on all
cores.

`run` in src/main.stet takes these steps, and each name here is a module in src/:
1. It reads the files (obj, balcony), and cuts their faces into triangles (cutting). A face that
   isn't flat is cut alike in both scenes (warping).
2. It warns of floors that are too low (headroom), and finds what turns green (marking, addition,
   street).
3. It allows for rounding (rounding), and finds the surface that's seen at each pixel (view).
4. For each sun (almanac, day), it looks up every pixel and sample in both scenes' maps (study,
   shadow, cascade).
5. It saves the pictures (picture, key), and prints the table (report).

A module's tests are beside it. The tests of the whole command are in src/command/, with a file for
each subject, and the scripts in test/ run the built program. `stet prove --thorough` checks the
proofs, and `stet test --thorough --scripts` runs all of the tests.

## What's proved
What's proved holds for every input, while what's only tested has been tried on chosen and random
ones. The proofs don't cover reading the files, cutting faces into triangles, printing the tables or
saving the pictures. Those are only tested, and so is whether the shade falls in the right place.

Under one sun:
- A balcony's four counts add up to its number of samples, and each count in the `all` row is the
  sum of its suns'. Placing the samples and matching them with their answers are only tested.
- Each point, lifted a little off its surface, is given the texel that holds it in the finest map
  that covers it. The lift is never sized for a finer texel than that one. Working out where the sun
  sees the point, and drawing and reading that texel, are only tested.
- A balcony's `texel-cm` is the coarsest of its samples', and in the `all` row, of its suns'. Each
  sample's own figure is only tested.
- Drawing part of a triangle into a map never uncovers what was drawn before. That's one step of
  "building never gives sun", and the whole rule is only tested.

In a day:
- A balcony's minutes and `lost-at` agree with its counts under each of the day's suns, and a step
  with no sun lights nothing. Working out those suns, the day's `texel-cm` and the order of the rows
  are only tested.
- Its minutes after are its minutes before, less those lost, plus those gained. `lost-at` lists just
  the lost minutes, in order, and joins periods that touch.
- A point's minutes before and after put it under the right entry of the key, such as "less sun by
  under 1 hour". Adding up its minutes, and coloring it, are only tested.

If nothing is built:
- If the two meshes have exactly the same vertices and faces in the same order, no pixel or sample
  is newly shaded or newly lit, and no balcony loses or gains a minute. Listing them in another
  order, rounding or cutting them differently, and coloring the pixels, are only tested.
- Allowing for rounding and for faces that aren't flat leaves two such meshes just as they are.
- If each of AFTER's triangles is also in BEFORE, no face counts as new, whatever is pulled down or
  reordered. That's once the faces that aren't flat have been cut alike. Doing that, and telling
  that two triangles have the same corners, are only tested.

If the files round a surface differently:
- Allowing for it only adds triangles to each scene, and moves or removes none. Which ones it adds
  is only tested.

With `--mark-new`:
- The pixels that were found to show the new building turn green, in sun or in shade. No other pixel
  of the view changes, and no table depends on which were found. **Finding them is only tested,** so
  it isn't proved that all of the new building is green. "The green" gives the limits.

If the options are wrong:
- If `--eye` is at or below `--ground`, the run is refused and no picture is saved. Its message and
  exit code, and that a higher eye is accepted, are only tested.
- No picture is saved until the choice of suns, days or moments has been accepted. Which choices are
  refused is only tested.

## What's only tested
- The shade is within 1.5 texels of where exact rays put it (src/tracer.tests). The tracer works out
  its own texel sizes. It judges surfaces at any tilt around shadows' edges, at every map size, at
  coordinates up to 8e7 m and up to 10,000 km along the light. It also judges whole views and
  sloping balconies.
- A date's sun is within 0.02 degrees of NREL's worked example, and of a model that solves Kepler's
  equation, at any site, date and offset (src/almanac.tests).
- A day's row is the same whatever other dates or balconies are asked for, and agrees with `--at`.
- A day's shades are far apart, and a wall has just the key's color whichever way it faces. An
  outline on red is far from every color in the key. Any other is darker, but still nearest to its
  own. The key's words and colors are read back.
- The green pixels are just those where a ray meets the new building first. It's green where it's
  flush with an old wall, and a neighbor that's only cut or rounded anew isn't. The green is far
  from every other color, and keeps its outlines. A gentle street isn't green, however it's cut
  around a building. A tower on the old line is all green whatever the size of its rooms, and its
  kept neighbor isn't.
- Each pixel shows what a ray finds there, or the ground if that's nearer, out to 20 km. A level
  face at just the ground's height is seen whole.
- With `--ground`, basements change no pixel, apart from the lowest 1.5 texels of a wall.
- `--ground` doesn't change a balcony's row, even for samples at the very limit of a shadow.
- Buildings cast shadows from outside the view, on any side, from 30 m to 30,000 km away, and at the
  very rim of a map.
- Adding buildings never gives sun, and removing them never takes it. That holds if the files cut
  and round the rest differently, even under a sun that grazes a wall, and with no work nothing
  changes.
- A face that isn't flat shows no change and no green when it's rounded anew, or is two triangles.
- Just the floors with a face from 1 to 30 cm above their middle are warned of, once in a run.
- Triangles that share an edge leave no gap, and nor do seams that round numbers line up with a map
  or the picture. A flat surface doesn't shade itself.
- The inputs are read as they're written, a face's triangles cover just that face, each of the four
  counts has its own color, and the PNG files read back.

## What's checked as it runs
Every lookup checks that its point has a map, and the run would stop if one had none. That's also
tested from one corner of the allowed coordinates to the other.
