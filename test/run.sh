#!/bin/sh
# Runs the built program, $PROGRAM, on the example and on a file that's missing.
set -eu
examples="$(dirname "$0")/../examples"

"$PROGRAM" "$examples/alps.json" > out
diff "$examples/alps.out" out
"$PROGRAM" - < "$examples/alps.json" > out
diff "$examples/alps.out" out

code=0
"$PROGRAM" missing 2> err || code=$?
[ "$code" = 2 ]
grep -q 'no such file or folder' err
