#!/bin/sh
# Runs the built program, $PROGRAM, on a real file and a real pipe.
set -eu

cat > photo.json <<'END'
{"width": 400, "height": 300,
 "marks": [{"name": "bus", "kind": "required", "x": 20, "y": 100, "width": 340, "height": 50}],
 "shapes": [{"name": "square", "ratio": "1:1", "caption_percent": 10}]}
END

cat > expected <<'END'
square: 340x340 at (20, -28), score 0
  padding: left 0, top 28, right 0, bottom 12
  forced by: bus
  caption: 340x34 at (20, 278)
  kept: bus
END

"$PROGRAM" photo.json > out
diff expected out

cat photo.json | "$PROGRAM" > out
diff expected out

code=0
echo '{}' | "$PROGRAM" > out 2> err || code=$?
test "$code" = 1
test ! -s out
grep -q 'width: is needed' err

# Output that can't be written is reported, even if it's only the help.
"$PROGRAM" --help > out
grep -q '^usage: safecrop' out
if test -w /dev/full; then
  for argument in photo.json --help; do
    code=0
    "$PROGRAM" "$argument" > /dev/full 2> err || code=$?
    test "$code" = 3
    grep -q 'output was lost' err
  done
fi
