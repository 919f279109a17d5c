# Whose Shadow Is That

Shows the shade that a proposed tower adds or removes. Give it the buildings before and after, a
viewpoint and some suns. It saves a street view for each sun, and counts what changes on each balcony
that you mark.

    stet build
    python3 example/neighborhood.py tmp/site    # makes up a street
    tmp/main tmp/site/before.obj tmp/site/after.obj --balconies tmp/site/balconies.txt \
      --eye 35,-24,9 --look-at -15,6,15 --sun 210,40 --sun 150,42 --out tmp/pictures

In tmp/pictures/sun-210-40.png, **red** is newly shaded and **gold** is newly lit. Cream is lit both
before and after, and slate is shaded in both. The counts begin:

    balcony  sun     samples  always-lit  always-shaded  newly-shaded  newly-lit  texel-cm
    A-102    210,40      532          59            254             0        219       3.1
    A-102    150,42      532           0            287           245          0       1.6
    A-102    all        1064          59            541           245        219       3.1

`texel-cm` is the coarsest grid that a row rests on. **The shade is right to within 1.5 texels as the
sun sees it.** A low sun stretches that, to 4.4 texels along a level floor at 20 degrees. Something
thinner than a texel can be missed, and so can something that all but touches the point: within 1.5
texels along the light, plus 2 mm of rounding for each kilometer from the viewer. For finer counts,
put `--eye` near the balcony, or raise `--map-size`. `--help` lists the options.

## Input
Lengths are in meters. x is east, y is north and **z is up**, which you may have to choose on export.

- **Meshes** are Wavefront OBJ files, each with the whole neighborhood. Faces may be concave.
  A face's time grows with the square of its corners, and is about 2 s for 16,000.
- **A face that isn't flat** has no one shape, and is cut into triangles as seen along x, y or z. It's
  refused if it crosses itself from there, which a steep cell of terrain can. **Export such a mesh as
  triangles,** which are never too twisted.
- **The street** is level ground at the height `--ground Z`, out to 20 km. Without the option it's at
  the lowest face, so **a mesh with a basement or foundations needs `--ground`.** Z is within 1e8 of
  zero, and `--eye` has to be above it. The ground hides what lies beyond it. It takes shadows and
  casts none, so a sunken yard keeps its sun.
- **A sun** is `AZIMUTH,ALTITUDE`, in degrees clockwise from north and up from the horizon.
- **A balcony** is a line with a one-word name and three corners in order around its floor, as in
  `A-102 -46.9,10,3 -46.9,8.6,3 -43.1,8.6,3`. `#` begins a comment. Samples are at most `--spacing`
  apart, which is 10 cm by default, and 1 cm above the floor.

It exits with 2 for a bad option or input, and with 3 if it can't write a picture or the counts.

## How it works
The shadow maps are squares that face the sun and are centered on the viewer. The finest is 16 m
wide, and each of the others is twice as wide as the last (src/cascade.stet). Only the parts that some
pixel or sample reads are drawn, a strip at a time, on all cores (src/shadow.stet).

On four cores, two scenes of a million triangles take 0.3 s and 170 MB, and 0.1 s for each further
sun. With the largest picture and maps, and 49 million samples, they take 6 s and 4.7 GB.

## What's proved
- Under each sun, a balcony's four counts add up to its number of samples, so none is lost or counted
  twice. Each count in the `all` row is the sum of its suns'. Placing the samples, matching them with
  their answers and printing the table are only tested.
- If the two meshes have the same vertices and triangles in the same order, no pixel or sample is
  newly shaded or newly lit. Listing buildings or a face's corners in another order, and coloring
  the pixels, are only tested.
- Each lookup reads the texel that holds it, in the finest map that covers it, and is given a strip
  of that map. A lookup is for a point that's lifted a little off its surface, and its texel is never
  coarser than the one that the lift was sized for. Working out the point's place on the sun's grid,
  sorting the lookups into their strips, and drawing and reading a strip are only tested.
- A balcony's `texel-cm` is the coarsest of its samples', and in the `all` row, of its suns'. Each
  sample's own width in centimeters is only tested.
- Drawing part of a triangle into a map never uncovers what was drawn before. That's one step of
  "building never gives sun", and the whole rule is only tested.
- If `--eye` is at or below `--ground`, the run is refused and no picture is saved. Its message and
  exit code, and that a higher eye is accepted, are only tested.

## What's only tested
- The bound of 1.5 texels, against exact rays (src/tracer.tests). The tracer works out its own texel
  sizes. It judges surfaces at any tilt around shadows' edges, at every map size, at coordinates up
  to 8e7 m and up to 10,000 km along the light. It also judges whole views and sloping balconies.
- Each pixel shows what a ray finds there, or the ground if that's nearer, out to 20 km. A level face
  at just the ground's height is seen whole.
- With `--ground`, basements change no pixel, apart from the lowest 1.5 texels of a wall.
- `--ground` doesn't change a balcony's row, even for samples at the very limit of a shadow.
- Buildings cast shadows from outside the view, on any side, from 30 m to 30,000 km away, and at the
  very rim of a map.
- Adding buildings never gives sun, and removing them never takes it.
- Triangles that share an edge leave no gap, and nor do seams that round numbers line up with a map
  or the picture. A flat surface doesn't shade itself.
- Reading the inputs, cutting faces into triangles, the four colors and the PNG files.

## What's checked as it runs
That a point has a map is checked on every lookup, and the run would stop if one had none. It's
tested from one corner of the allowed coordinates to the other.
