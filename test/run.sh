#!/bin/sh
# Runs the built program, $PROGRAM, in an empty folder.
set -eu

"$PROGRAM" --help | grep -q WEEKS
"$PROGRAM" --help | grep -q -e "--ink N"

"$PROGRAM" Ann "fell off a ladder" 6 > /dev/null
test "$(ls leg | wc -l)" = 4

# A century in plaster.
"$PROGRAM" Ann "fell off a ladder" 5200 --out long > /dev/null
test -s long/sheet-0001-of-1303.svg
test -s long/sheet-1303-of-1303.svg

# The longest recovery there is, all folded away, is as small a picture as any other.
timeout 10 "$PROGRAM" Ann ladders 1000000000 --preview 1000000000 --out longest > /dev/null
test -s longest/preview-1000000000.svg

# The largest previews are saved whole. With one more week unfolded, nothing is made.
for weeks in 5201 1000000000; do
  folds=$((weeks - 5200))
  said=$("$PROGRAM" Ann "fell off a ladder" $weeks --preview $folds)
  test "$said" = "Saved leg/preview-$folds.svg.
It will read \"Avoid ladders\". To change that, use --avoid."
  grep -q "id='sock'" leg/preview-$folds.svg
  test "$(tail -n 1 leg/preview-$folds.svg)" = "</svg>"

  code=0
  "$PROGRAM" Ann ladders $weeks --preview $((folds - 1)) --out huge > stdout 2> stderr || code=$?
  test $code = 2
  test ! -s stdout
  test ! -e huge
  grep -q -e "--preview can show at most 5200 unfolded weeks" stderr
done

# The largest preview of a spliced leg, which has a billion weeks and four extensions.
timeout 20 "$PROGRAM" Ann ladders 6 --extend 1:1000 --extend 500:1000000 --extend 500000:999999000 \
  --extend 999998000:1000000000 --preview 999994800 --out spliced > /dev/null
test "$(tail -n 1 spliced/preview-999994800.svg)" = "</svg>"

# The largest preview can be paler too.
timeout 20 "$PROGRAM" Ann ladders 5200 --preview 0 --ink 1 --out pale > /dev/null
test "$(tail -n 1 pale/preview-0.svg)" = "</svg>"

# The same leg again, from another folder, with another time zone, language and user.
mkdir elsewhere
(
  cd elsewhere
  TZ=Asia/Tokyo LC_ALL=tr_TR.UTF-8 USER=other HOME=$PWD \
    "$PROGRAM" Ann "fell off a ladder" 5200 > /dev/null
)
diff -rq long elsewhere/leg
