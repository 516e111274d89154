# Reviews

## 2027-01-07, after quiet hours

### What I tried
- About 50,000 random tours of up to 24 legs, half under EU-like rules and half under odd ones, with
  histories, debts, borders and clock changes. I planned each of the 27,000 that had a plan again,
  with other departures of that plan fixed and its arrival required, and again with quiet hours.
  Then 90,000 small tours, looking at the holds. There was no panic, no "No plan exists" for a tour
  whose plan I knew, no hold of the wrong length, and no wrong or missing line on quiet hours.
- Malformed `quiet_hours`, skipped and repeated times, the years 0 and 9999, a file that's empty, cut
  short or doubled, control characters in a place, and rules at 0 and at their largest. All were
  handled. A tour of 1,000 legs with quiet hours took 1.4 s.

### Bugs, worst first
Every timetable below is legal. They all start from this input.

```json
{"zones": [{"name": "UK", "offset": "+01:00"}],
 "rules": {
   "driving": {"continuous": 270, "daily": 540, "weekly": 3360, "two_weeks": 5400},
   "week_starts": {"day": "monday", "time": "00:00", "zone": "UK"},
   "breaks": {"minimum": 45},
   "daily_rest": {"minimum": 660, "finish_within": 1440},
   "weekly_rest": {"minimum": 2700, "start_within": 8640,
     "shorten": {"to": 1440, "repay_by": {"weeks_after": 3}}}},
 "start": "2027-05-03 08:00",
 "stops": [
   {"place": "York", "zone": "UK", "depart": "2027-05-03 08:00"},
   {"place": "Leeds", "zone": "UK", "drive": 60, "allows": "daily", "depart": "2027-05-08 21:00"},
   {"place": "Perth", "zone": "UK", "drive": 270, "allows": "weekly"},
   {"place": "Oban", "zone": "UK", "drive": 180, "allows": "daily", "depart": "2027-05-11 11:00"},
   {"place": "Ayr", "zone": "UK", "drive": 270, "allows": "break"},
   {"place": "Hull", "zone": "UK", "drive": 270}]}
```

**1. A weekly rest is cut to the least allowed, while the hours go spare at the next night.**
- Input: the tour above.
- Right answer: 43:30 at Perth, 11:00 at Oban, and 1:30 owed. README.md says that the least shortening
  comes first, and that a shortened rest is lengthened "as far as the rest of the plan allows". The
  stops, the kinds of rest, the fixed times and the tour's end are all the same. The program prints
  this timetable itself if Perth is given `"depart": "2027-05-10 21:00"`.
- What it did: `weekly rest (shortened to 24:00) at Perth`, 30:30 at Oban, and 21:00 still owed after
  the tour. `--effort 1000000` changes nothing.

**2. A shortened rest that's held for quiet hours still owes the hours that it gained.**
- Input: the tour above, with `"quiet_hours": {"from": "22:00", "until": "07:00"}`.
- Right answer: a rest of 29:30 toward a minimum of 45:00 leaves 15:30 owed. The ticket says "The rest
  grows by the wait" and "Everything printed follows the new times", and SPEC.md has only "the
  missing time" repaid. The program prints 15:30 if Perth is given `"depart": "2027-05-10 07:00"`.
- What it did: the row at Perth has a length of 29:30, but says `shortened to 24:00`, and 21:00 is
  owed. NOTES.md's "each rest counts as it did" describes this, but the ticket rules it out. Mending
  bug 1 may hide this example. It turned up on random tours too.

**3. The coach is held at a stop where the timetable then shows only a break.** It's rare, and I only
saw it with a very short last part.
- Input: the tour above, with the same quiet hours, `"split": [30, 30]` in `daily_rest`, and these
  stops:
  ```json
  [{"place": "A", "zone": "UK", "depart": "2027-05-03 20:00"},
   {"place": "B", "zone": "UK", "drive": 120, "allows": "daily"},
   {"place": "C", "zone": "UK", "drive": 240, "allows": "daily"},
   {"place": "D", "zone": "UK", "drive": 180, "allows": "daily", "depart": "2027-05-04 20:00"},
   {"place": "E", "zone": "UK", "drive": 180}]
  ```
- Right answer: either C is held and is an overnight stop, or it's left at 03:30, as it is without
  quiet hours. The ticket says "Other stops are never held, so a night drive carries on after a
  break", and README.md says so too.
- What it did: the coach stands at C from 02:45 to 07:00, in a row that says `break at C`.

### For the owner to decide
1. **Should a long night count as overnight whatever it's called?** Ten hours at a hotel, before a
   fixed 05:00 departure, can be shown as `daily rest (part 1 of 2)`, and then gets no line.
2. **Should the first stop be held if the driver hasn't worked in the history?** Time off there is
   `off duty`, even 48 hours marked `weekly`, so the coach leaves at a `start` of 03:00 with no line.
   With no history and a `start` of 08:00, one plan chose to set off at 00:30, also with no line.
3. **How much may a hold cost?** NOTES.md asks this about the stay before a fixed departure, but it
   happens with no fixed time too. On a tour of 14 legs that owed nothing, the holds led to a
   shortened weekly rest, with 17:45 owed. On a few others a hold spent an extended day. Nothing in
   the output says that quiet hours were the cause.
4. **May the coach wait on duty at a stop that allows no rest?** Today it only waits for a `depart`.
   Take a driver who gets to such a stop at 23:00 on Sunday, with the week's driving used up, after a
   fixed departure. The answer is "No plan exists". With a `depart` of 00:00 there, a plan is found.
5. **Is giving up on a week's tour acceptable?** It happened on 56 of the 50,000 tours, nearly all
   under odd rules. Under EU-like ones that also let daily rests be shortened, it gave up on two tours
   of about 20 legs that I knew had a plan. That took 15 to 20 s, where README.md says "a few
   seconds", and four times the effort didn't help the one that I tried. It does say that it gave up.
