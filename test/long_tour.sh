#!/bin/sh
# Plans a tour of 1,000 legs with the default effort, and checks the totals that are printed.
set -eu

sed '/"stops"/,$d' "$(dirname "$0")/../examples/alps.json" > tour.json
awk 'BEGIN {
  print "\"stops\": [{\"place\": \"Depot\", \"zone\": \"UK\"}"
  for (leg = 1; leg <= 1000; leg++)
    printf ",{\"drive\": 100, \"place\": \"Town\", \"zone\": \"CET\", \"allows\": \"weekly\"}\n"
  print "]}"
}' >> tour.json

"$PROGRAM" tour.json > out
awk '
  function minutes(text) { split(text, part, ":"); return part[1] * 60 + part[2] }
  $15 == "drive" {
    driven += minutes($9)
    if (minutes($10) > 270 || minutes($11) > 540 || minutes($12) > 3360 || minutes($13) > 5400) over++
  }
  END { if (driven != 100000 || over) { print driven " driven, " over + 0 " over a limit"; exit 1 } }
' out
