#!/bin/sh
# Plans a tour of 1,000 legs with the default effort, and checks the totals that are printed. Then
# does the same with quiet hours.
set -eu

sed '/"stops"/,$d' "$(dirname "$0")/../examples/alps.json" > tour.json
awk 'BEGIN {
  print "\"stops\": [{\"place\": \"Depot\", \"zone\": \"UK\"}"
  for (leg = 1; leg <= 1000; leg++)
    printf ",{\"drive\": 100, \"place\": \"Town\", \"zone\": \"CET\", \"allows\": \"weekly\"}\n"
  print "]}"
}' >> tour.json

check_totals() {
  awk '
    function minutes(text) { split(text, part, ":"); return part[1] * 60 + part[2] }
    $15 == "drive" {
      driven += minutes($9)
      if (minutes($10) > 270 || minutes($11) > 540 || minutes($12) > 3360 || minutes($13) > 5400) over++
    }
    END { if (driven != 100000 || over) { print driven " driven, " over + 0 " over a limit"; exit 1 } }
  ' out
}

"$PROGRAM" tour.json > out
check_totals

# The plan uses the weekly limits to the minute, so many nights can't be held. Each has its line.
sed 's/"start":/"quiet_hours": {"from": "22:00", "until": "07:00"}, &/' tour.json > quiet.json
"$PROGRAM" quiet.json > out
check_totals
awk '
  $15 == "drive" && slept && ($3 >= "22:00" || $3 < "07:00") { print $1, $2, $3, $4 "." }
  { slept = $16 == "rest" && !/part 1 of/ }
' out > early
[ -s early ]
sed -n 's/^The coach leaves .* in quiet hours, //p' out | diff early -

# With no weekly limit in the way, each night is held. Five legs make a day.
sed -e 's/"weekly": 3360, "two_weeks": 5400/"weekly": 9999, "two_weeks": 19999/' \
  -e 's/"start_within": 8640/"start_within": 1000000/' quiet.json > roomy.json
"$PROGRAM" roomy.json > out
[ "$(awk '$16 == "rest" && $7 == "07:00"' out | wc -l)" -eq 200 ]
[ "$(grep -c 'in quiet hours' out)" = 0 ]
