#!/bin/sh
# Runs the built program with the largest picture and maps, and the most samples that it allows.
set -eu

# Each balcony has 25 million samples. The roof is over the first before, and the second after.
printf 'a 0,0,0 5,0,0 5,5,0\nb 10,0,0 15,0,0 15,5,0\n' > balconies.txt
printf 'v -1 -1 3\nv 6 -1 3\nv 6 6 3\nv -1 6 3\nf 1 2 3 4\n' > before.obj
printf 'v 9 -1 3\nv 16 -1 3\nv 16 6 3\nv 9 6 3\nf 1 2 3 4\n' > after.obj
largest="--eye 7,-5,9 --look-at 9,2,0 --out pictures --balconies balconies.txt --spacing 0.001
  --width 8192 --height 8192 --map-size 16384"
set -- before.obj after.obj $largest --sun 180,85

"$PROGRAM" "$@" > out
cat > expected <<END
balcony sun samples always-lit always-shaded newly-shaded newly-lit texel-cm
a 180,85 25000000 0 0 0 25000000 0.2
b 180,85 25000000 0 0 25000000 0 0.2
END
tr -s ' ' < out | diff expected -
test -s pictures/sun-180-85.png

# This street hides the roof and both balconies, and changes no row.
"$PROGRAM" "$@" --ground 4 | diff out -

# Marking the new roof changes no row either. It's above this street, so it changes the picture.
"$PROGRAM" "$@" --ground 0 --out plain > /dev/null
"$PROGRAM" "$@" --ground 0 --mark-new | diff out -
if cmp -s plain/sun-180-85.png pictures/sun-180-85.png; then exit 1; fi

# A day costs as much as its suns, so this one is near the Arctic Circle, and has two. A wall to the
# south takes both of them from the first balcony.
printf 'v -2 -2 0\nv 7 -2 0\nv 7 -2 3\nv -2 -2 3\nf 1 2 3 4\n' > wall.obj
"$PROGRAM" before.obj wall.obj $largest --date 2027-12-21 --site 66,0 --utc-offset +00:00 \
  --step 60 > out
cat > expected <<END
balcony date min-before min-after min-lost min-gained texel-cm lost-at
a 2027-12-21 120 0 120 0 0.2 11:00-13:00
b 2027-12-21 120 120 0 0 0.2 -
END
tr -s ' ' < out | diff expected -
test -s pictures/day-2027-12-21.png

# The limit is on all of the balconies together, so one more sample is refused.
echo 'c 0,9,0 0.001,9,0 0.001,9.001,0' >> balconies.txt
code=0
"$PROGRAM" "$@" 2> err || code=$?
test "$code" = 2
grep -qF 'over 50,000,000 samples' err
