#!/bin/sh
# Runs the built program, $PROGRAM, on the example, a file that's missing and a full disk.
set -eu
examples="$(dirname "$0")/../examples"

"$PROGRAM" "$examples/alps.json" > out
diff "$examples/alps.out" out
"$PROGRAM" - < "$examples/alps.json" > out
diff "$examples/alps.out" out

code=0
"$PROGRAM" missing 2> err || code=$?
[ "$code" = 2 ]
grep -q 'no such file or folder' err

# A timetable that was lost mustn't look like one that was found.
if [ -w /dev/full ]; then
  code=0
  "$PROGRAM" "$examples/alps.json" > /dev/full 2> err || code=$?
  [ "$code" = 4 ]
  grep -q 'the output is incomplete' err
fi
