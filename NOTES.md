# Notes

## Open questions
- **What does "always" mean with several suns?** Here it means "both before and after, under one
  sun". Each sample is counted once for each sun, and a balcony's total adds those counts up.
- **Which scene does the street view show?** Here it's the one after the work, so the tower is in the
  picture. Each point that's seen there is tested against the shadows of both scenes.
- **How is a balcony marked?** Here it's by three corners of its floor, in a file of its own, so that
  both scenes are asked about the very same points.

## Rules that must always hold
1. Every sample on my balcony is counted exactly once, as always lit, always shaded, newly shaded or
   newly lit.
2. If nothing is built or pulled down, nothing changes, in the picture or in the counts.
3. Each point is looked up in the finest map that covers it, and no point is left without a map.
4. A building shades me even if it's behind the viewer, out of the picture or far away.
5. Putting up a building never gives me sun, and pulling one down never takes it away.
6. The shade is where the sun would really put it, to within a texel. Light doesn't leak between a
   wall's triangles, and a flat surface doesn't shade itself.
