# Reviews

## 2027-01-07, after quiet hours

### What I tried
- About 50,000 random tours of up to 24 legs, half under EU-like rules and half under odd ones, with
  histories, debts, borders and clock changes. I planned each of the 27,000 that had a plan again,
  with other departures of that plan fixed and its arrival required, and again with quiet hours.
  Then 90,000 small tours, looking at the holds. There was no panic, no "No plan exists" for a tour
  whose plan I knew, no hold of the wrong length, and no wrong or missing line on quiet hours.
- Malformed `quiet_hours`, skipped and repeated times, the years 0 and 9999, a file that's empty, cut
  short or doubled, control characters in a place, and rules at 0 and at their largest. All were
  handled. A tour of 1,000 legs with quiet hours took 1.4 s.

### Bugs, worst first
Every timetable below is legal. They all start from this input.

```json
{"zones": [{"name": "UK", "offset": "+01:00"}],
 "rules": {
   "driving": {"continuous": 270, "daily": 540, "weekly": 3360, "two_weeks": 5400},
   "week_starts": {"day": "monday", "time": "00:00", "zone": "UK"},
   "breaks": {"minimum": 45},
   "daily_rest": {"minimum": 660, "finish_within": 1440},
   "weekly_rest": {"minimum": 2700, "start_within": 8640,
     "shorten": {"to": 1440, "repay_by": {"weeks_after": 3}}}},
 "start": "2027-05-03 08:00",
 "stops": [
   {"place": "York", "zone": "UK", "depart": "2027-05-03 08:00"},
   {"place": "Leeds", "zone": "UK", "drive": 60, "allows": "daily", "depart": "2027-05-08 21:00"},
   {"place": "Perth", "zone": "UK", "drive": 270, "allows": "weekly"},
   {"place": "Oban", "zone": "UK", "drive": 180, "allows": "daily", "depart": "2027-05-11 11:00"},
   {"place": "Ayr", "zone": "UK", "drive": 270, "allows": "break"},
   {"place": "Hull", "zone": "UK", "drive": 270}]}
```

**1. A weekly rest is cut to the least allowed, while the hours go spare at the next night.**
- Input: the tour above.
- Right answer: 43:30 at Perth, 11:00 at Oban, and 1:30 owed. README.md says that the least shortening
  comes first, and that a shortened rest is lengthened "as far as the rest of the plan allows". The
  stops, the kinds of rest, the fixed times and the tour's end are all the same. The program prints
  this timetable itself if Perth is given `"depart": "2027-05-10 21:00"`.
- What it did: `weekly rest (shortened to 24:00) at Perth`, 30:30 at Oban, and 21:00 still owed after
  the tour. `--effort 1000000` changes nothing.

**2. A shortened rest that's held for quiet hours still owes the hours that it gained.**
- Input: the tour above, with `"quiet_hours": {"from": "22:00", "until": "07:00"}`.
- Right answer: a rest of 29:30 toward a minimum of 45:00 leaves 15:30 owed. The ticket says "The rest
  grows by the wait" and "Everything printed follows the new times", and SPEC.md has only "the
  missing time" repaid. The program prints 15:30 if Perth is given `"depart": "2027-05-10 07:00"`.
- What it did: the row at Perth has a length of 29:30, but says `shortened to 24:00`, and 21:00 is
  owed. NOTES.md's "each rest counts as it did" describes this, but the ticket rules it out. Mending
  bug 1 may hide this example. It turned up on random tours too.

**3. The coach is held at a stop where the timetable then shows only a break.** It's rare, and I only
saw it with a very short last part.
- Input: the tour above, with the same quiet hours, `"split": [30, 30]` in `daily_rest`, and these
  stops:
  ```json
  [{"place": "A", "zone": "UK", "depart": "2027-05-03 20:00"},
   {"place": "B", "zone": "UK", "drive": 120, "allows": "daily"},
   {"place": "C", "zone": "UK", "drive": 240, "allows": "daily"},
   {"place": "D", "zone": "UK", "drive": 180, "allows": "daily", "depart": "2027-05-04 20:00"},
   {"place": "E", "zone": "UK", "drive": 180}]
  ```
- Right answer: either C is held and is an overnight stop, or it's left at 03:30, as it is without
  quiet hours. The ticket says "Other stops are never held, so a night drive carries on after a
  break", and README.md says so too.
- What it did: the coach stands at C from 02:45 to 07:00, in a row that says `break at C`.

### For the owner to decide
1. **Should a long night count as overnight whatever it's called?** Ten hours at a hotel, before a
   fixed 05:00 departure, can be shown as `daily rest (part 1 of 2)`, and then gets no line.
2. **Should the first stop be held if the driver hasn't worked in the history?** Time off there is
   `off duty`, even 48 hours marked `weekly`, so the coach leaves at a `start` of 03:00 with no line.
   With no history and a `start` of 08:00, one plan chose to set off at 00:30, also with no line.
3. **How much may a hold cost?** NOTES.md asks this about the stay before a fixed departure, but it
   happens with no fixed time too. On a tour of 14 legs that owed nothing, the holds led to a
   shortened weekly rest, with 17:45 owed. On a few others a hold spent an extended day. Nothing in
   the output says that quiet hours were the cause.
4. **May the coach wait on duty at a stop that allows no rest?** Today it only waits for a `depart`.
   Take a driver who gets to such a stop at 23:00 on Sunday, with the week's driving used up, after a
   fixed departure. The answer is "No plan exists". With a `depart` of 00:00 there, a plan is found.
5. **Is giving up on a week's tour acceptable?** It happened on 56 of the 50,000 tours, nearly all
   under odd rules. Under EU-like ones that also let daily rests be shortened, it gave up on two tours
   of about 20 legs that I knew had a plan. That took 15 to 20 s, where README.md says "a few
   seconds", and four times the effort didn't help the one that I tried. It does say that it gave up.

## 2027-01-07, a second look: histories, warnings and tours with time to spare

The program hasn't changed since the review above, so its bugs and questions stand.

### What I tried
- About 18,000 tours of 4 to 100 legs, each built around a plan by a model of my own, with
  allowances, splits and debts. A plan was found for every one. For 10,000 of them I then entered
  the first days of the printed timetable as the history, and planned the remainder (question 1).
- 12,000 short tours with time to spare, planned again with less permitted, or with a night's
  departure fixed later, to see if a better plan turned up. On 30 it did (bugs 1 and 2).
- Histories with overdue rests and late repayments, by hand (bugs 3 and 4, and question 2).
- 450 tours of a week to a month, under EU-like rules with both allowances. The search never gave up
  or took over 5 s. A departure mistyped as the year 2207 took 9 s.
- A byte order mark, CRLF, UTF-16, a link, a folder, a full disk, the output piped back in, repeated
  and misspelled fields, fractions and malformed times. All were handled.

### Bugs, worst first
I saw no illegal timetable and no panic. Every input has these zones and rules, and all its stops
have `"zone": "UK"`, which is left out below.

```json
{"zones": [{"name": "UK", "offset": "+01:00"}],
 "rules": {
   "driving": {"continuous": 270, "daily": 540, "weekly": 3360, "two_weeks": 5400,
     "extend": {"to": 600, "times": 2}},
   "week_starts": {"day": "monday", "time": "00:00", "zone": "UK"},
   "breaks": {"minimum": 45, "split": [15, 30]},
   "daily_rest": {"minimum": 660, "finish_within": 1440, "split": [180, 540],
     "reduce": {"to": 540, "times": 3}},
   "weekly_rest": {"minimum": 2700, "start_within": 8640,
     "shorten": {"to": 1440, "repay_by": {"weeks_after": 3}}}}}
```

**1. A short tour with days to spare shortens or reduces a rest that needs neither.**
- Input (a), of seven legs:
  ```json
  "start": "2027-05-06 08:00",
  "stops": [{"place": "A"},
    {"place": "B", "drive": 150, "allows": "break"},
    {"place": "C", "drive": 210, "allows": "daily"},
    {"place": "D", "drive": 150, "allows": "weekly"},
    {"place": "E", "drive": 120, "allows": "daily"},
    {"place": "F", "drive": 90, "allows": "break"},
    {"place": "G", "drive": 150, "allows": "daily", "depart": "2027-05-16 08:00"},
    {"place": "H", "drive": 120}]
  ```
- Input (b), of five legs:
  ```json
  "start": "2027-05-08 08:00",
  "stops": [{"place": "A", "depart": "2027-05-08 08:00"},
    {"place": "B", "drive": 210, "allows": "daily"},
    {"place": "C", "drive": 90, "allows": "weekly"},
    {"place": "D", "drive": 60, "allows": "daily"},
    {"place": "E", "drive": 120, "allows": "break", "depart": "2027-05-18 10:00"},
    {"place": "F", "drive": 120}]
  ```
- Right answer: no shortened rest and no allowance. The program prints such a plan, ending at the
  same minute, for (a) without `shorten` and for (b) with `reduce.times` at 0. README.md puts the
  least shortening first and the fewest allowances next, and only drops choices "on a large tour".
- What it did: (a) has `weekly rest (shortened to 24:00) at D` and a debt of 21:00, between stays of
  78:45 and 121:15. (b) has `daily rest (reduced) at D`, an hour after a rest of 189:15 at C.
  `--effort 1000000` changes neither. A tour of 16 legs spent four needless reduced rests. In the
  first review's bug 1 some shortening was needed, and here none is.

**2. From Sunday to Monday, the coach leaves the hotel and spends the night at a stop with no bed.**
- Input:
  ```json
  "start": "2027-05-09 08:00",
  "stops": [{"place": "A", "depart": "2027-05-09 08:00"},
    {"place": "B", "drive": 210, "allows": "weekly"},
    {"place": "C", "drive": 90, "allows": "break", "depart": "2027-05-10 09:00"},
    {"place": "D", "drive": 60, "allows": "daily", "depart": "2027-05-11 08:00"},
    {"place": "E", "drive": 120}]
  ```
- Right answer: stay at B until Monday 06:45, and take 0:45 at C. The program does just that if the
  tour is moved to any other day of the week. No weekly limit is near, with 8:00 of driving in all.
  NOTES.md lets a stay at a `break` stop be long, but nothing here calls for it, and the owner said
  of a timetable that parked the coach for 11 hours at services that it couldn't be used (b37ad86).
- What it did: it leaves B on Sunday at 22:30, and has a `break at C` from 00:00 to 09:00.

**3. When there's no plan, a rest that was already overdue isn't reported.**
- Input:
  ```json
  "history": {"zone": "UK", "from": "2027-05-03 08:00", "periods": [
    {"activity": "work", "until": "2027-05-03 23:30"},
    {"activity": "rest", "until": "2027-05-04 06:00"}]},
  "start": "2027-05-04 06:00",
  "stops": [{"place": "A", "depart": "2027-05-04 06:00"}, {"place": "B", "drive": 60}]
  ```
- Right answer: "No plan exists", and the warning that the daily rest was late before the tour.
  NOTES.md says that such a rest "is reported as a past breach", and it is if `depart` is removed.
- What it did: "No plan exists", with no warning. So the hint to mark a shortened rest with
  `counts_as`, which comes with the warning, is missing too.

**4. A warning says that a debt's deadline was broken by a time that's before the deadline.**
- Input: `"repay_by": {"minutes_after": 2880}` in the rules, and
  ```json
  "history": {"zone": "UK", "from": "2027-05-03 08:00", "periods": [
    {"activity": "drive", "until": "2027-05-03 12:00"},
    {"activity": "rest", "until": "2027-05-04 12:00", "counts_as": "weekly"},
    {"activity": "drive", "until": "2027-05-04 16:00"},
    {"activity": "rest", "until": "2027-05-05 08:00"},
    {"activity": "drive", "until": "2027-05-05 12:00"},
    {"activity": "rest", "until": "2027-05-07 08:00"},
    {"activity": "work", "until": "2027-05-07 09:00"}]},
  "start": "2027-05-07 09:00",
  "stops": [{"place": "A"}, {"place": "B", "drive": 60}]
  ```
- Right answer: a time no earlier than the deadline, which is Thursday 6 May at 12:00.
- What it did: it says that the driver had already broken `the deadline for the debt from the weekly
  rest in history.periods[1], by Wed 2027-05-05 12:00 +01:00`. The deadline itself isn't shown.

### For the owner to decide
Both follow rules in NOTES.md, and both can end in "No plan exists".
1. **Should a history be able to say what a timetable said?** A driver who follows a timetable to the
   minute can be in breach once it's entered as the history. Take bug 4's rules and its first three
   periods, and leave A on 5 May at 22:00. The plan has 30:00 of `daily rest (reduced) at A, repays
   debt 1`. Now add that rest and the hour's drive to the history. The rest is taken as a full one,
   the debt is still owed, and no plan exists for any tour. No `counts_as` says "reduced", and `break`
   gives a false warning. A history also can't say that a 9:00 rest was a first part and not a reduced
   one, or which of two debts a rest repaid. Under EU-like rules, 7 of 600 tours of 50 or 100 legs
   got a false warning or no plan this way.
2. **Should a debt that's past its deadline rule out every tour?** Drop the last period of bug 4's
   history, and start at 08:00. The driver has rested 44 hours, enough to repay the debt late, and
   the answer is "No plan exists". With the hour of work after that rest, it's a plan and a warning.
