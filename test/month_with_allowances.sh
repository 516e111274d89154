#!/bin/sh
# Plans a month's tour with both allowances and the default effort. Six of its days have to be
# extended, and six others end too late for a full night. No other allowance may be spent.
set -eu

sed -e '/"stops"/,$d' \
  -e 's/"daily": 540/&, "extend": {"to": 600, "times": 2}/' \
  -e 's/"minimum": 660/&, "reduce": {"to": 540, "times": 3}/' \
  "$(dirname "$0")/../examples/alps.json" > tour.json
awk '
  function leg(drive, allows, work) {
    printf ",{\"drive\": %d, \"place\": \"Town\", \"zone\": \"CET\", ", drive
    printf "\"allows\": \"%s\", \"work_on_arrival\": %d}\n", allows, work
  }
  BEGIN {
    print "\"stops\": [{\"place\": \"Depot\", \"zone\": \"UK\"}"
    for (round = 1; round <= 6; round++) {
      leg(270, "break", 0); leg(270, "break", 0); leg(30, "weekly", 0)
      leg(200, "weekly", 640)
      for (short = 1; short <= 12; short++) leg(95, "weekly", 0)
    }
    print "]}"
  }
' >> tour.json

"$PROGRAM" tour.json > out
[ "$(grep -c '(extended day)' out)" = 6 ]
[ "$(grep -c '(reduced)' out)" = 6 ]
[ "$(grep -c '(shortened' out)" = 0 ]

# With four days less, it's ruled out, and most of the default effort is to spare.
sed '$d' tour.json > hurried.json
echo ',{"drive": 1, "place": "End", "zone": "CET", "arrive_by": "2027-04-22 12:00"}]}' >> hurried.json
code=0
"$PROGRAM" hurried.json --effort 600 > out || code=$?
[ "$code" = 1 ]
