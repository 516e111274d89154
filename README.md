# restplan

restplan is a command for people who plan coach tours. It tells you whether one driver can cover a
tour within the limits on driving time, and where the breaks and rests should go.

You give it the stops, the driver's recent history, the time zones and every rule, since no law is
built in. It prints a timetable in local times, or says why there can't be one. It counts in elapsed
minutes, so a clock change or a border never adds rest or hides driving.

## Planning a tour
Describe the tour in a JSON file, with every length in minutes. This one is
[examples/oban.json](examples/oban.json). The driver may drive for four and a half hours before a
break of 45 minutes, and for nine hours before a daily rest of eleven. Lancaster allows a break, and
Stirling has a bed.

```json
{
  "zones": [{"name": "UK", "offset": "+01:00"}],
  "rules": {
    "driving": {"continuous": 270, "daily": 540, "weekly": 3360, "two_weeks": 5400},
    "week_starts": {"day": "monday", "time": "00:00", "zone": "UK"},
    "breaks": {"minimum": 45},
    "daily_rest": {"minimum": 660, "finish_within": 1440},
    "weekly_rest": {"minimum": 2700, "start_within": 8640}
  },
  "start": "2027-05-04 08:00",
  "stops": [
    {"place": "London", "zone": "UK", "depart": "2027-05-04 08:00"},
    {"place": "Lancaster", "zone": "UK", "drive": 260, "allows": "break"},
    {"place": "Stirling", "zone": "UK", "drive": 200, "allows": "daily",
     "depart": "2027-05-05 09:00"},
    {"place": "Oban", "zone": "UK", "drive": 140}
  ]
}
```

Build the program once, and then run it on the file.

```sh
stet build
tmp/main examples/oban.json
```

It prints this timetable, and then says when the driver's next rests are due.

```text
Plan found. The tour ends Wed 2027-05-05 11:20 +01:00.

From                         To                           Length  Cont.   Day   Week  2 weeks  Owed  Activity
Tue 2027-05-04 08:00 +01:00  Tue 2027-05-04 12:20 +01:00    4:20   4:20  4:20   4:20     4:20  0:00  drive London to Lancaster
Tue 2027-05-04 12:20 +01:00  Tue 2027-05-04 13:05 +01:00    0:45   0:00  4:20   4:20     4:20  0:00  break at Lancaster
Tue 2027-05-04 13:05 +01:00  Tue 2027-05-04 16:25 +01:00    3:20   3:20  7:40   7:40     7:40  0:00  drive Lancaster to Stirling
Tue 2027-05-04 16:25 +01:00  Wed 2027-05-05 09:00 +01:00   16:35   0:00  0:00   7:40     7:40  0:00  daily rest at Stirling
Wed 2027-05-05 09:00 +01:00  Wed 2027-05-05 11:20 +01:00    2:20   2:20  2:20  10:00    10:00  0:00  drive Stirling to Oban

The next daily rest, of 11:00, has to begin by Wed 2027-05-05 22:00 +01:00.
The next weekly rest, of 45:00, has to begin by Mon 2027-05-10 08:00 +01:00.
```

Each row is one stretch of driving, work, waiting or rest, though a leg has a row for each week that
it's in. Times are local, and lengths are in hours and minutes. The five totals are as they stand at
the end of the row, and they count the driver's history too.

| Column | Meaning |
|-|-|
| `Cont.` | This is continuous driving, which is the driving since the last whole break. |
| `Day` | This is the driving since the last whole daily rest. It doesn't start again at midnight. |
| `Week` | This is the driving in the current week, which begins when `week_starts` says. |
| `2 weeks` | This is the driving in the current week and the one before it. |
| `Owed` | This is the rest that the driver still has to make up. |

If your rules let a rest be shortened, the missing time is a *debt*, which a later rest has to repay
by a deadline. A second table then lists each debt, with its times in the zone of `week_starts`.
[examples/alps.json](examples/alps.json) is a longer tour with a history, a border, a clock change and
two debts, and [examples/alps.out](examples/alps.out) is its timetable.

Give `-` in place of the file to read standard input. `--effort N` lets each search take N million
steps, and the default is 2000.

| Exit code | Meaning |
|-|-|
| 0 | A plan was found. |
| 1 | No plan exists. The output says where the driver gets stuck, and on what. |
| 2 | There's a mistake in the input or the command line. |
| 3 | The search gave up, and a plan may still exist. |
| 4 | The output couldn't be written. |

## The input
Lengths are whole elapsed minutes. Times are local, as in `2027-03-28 08:00`. A time that the clocks
skip is refused, and one that they show twice needs its offset, as in `2027-10-31 02:30 +01:00`. A
field that's marked with ? below may be left out.

**`zones`** each have a `name`, an `offset` and `changes`?, in order. A change has the instant `at`
which it happens, with an offset or `Z`, and the new `offset`.

**`rules`**

| Field | Meaning |
|-|-|
| `driving` | The most minutes of `continuous`, `daily`, `weekly` and `two_weeks` driving. A break ends continuous driving, and a daily rest ends daily driving. `two_weeks` is for any two weeks in a row. |
| its `extend`? | Extended days, as in `{"to": 600, "times": 2}`. `to` is above `daily`. |
| `week_starts` | The `day`, `time` and `zone` at which a week begins. |
| `breaks` | The `minimum`, and a `split`?: the least length of each part, in order. |
| `daily_rest`, `weekly_rest` | The same, and `start_within`, `finish_within` or both, counted from the end of the previous rest of that kind. |
| their `shorten`? | The least length that it may be shortened `to`, and `repay_by`. That's `{"minutes_after": N}`, from the rest's end, or `{"weeks_after": N}`, the end of the Nth week after the one in which it began. |
| `reduce`?, in `daily_rest` only | Reduced rests, as in `{"to": 540, "times": 3}`. `to` is above 0 and below `minimum`. |
| `repayment_after`? | How long a rest lasts before it can begin to repay a debt. |

A debt is repaid in one block, from minutes of a later rest that count as nothing else. In the tour,
that's only at a stop that allows `daily` or `weekly`, where even time off that counts only as a
break may repay. Rests in the history and after the tour have no place, so any of them may.

`extend` and `reduce` are allowances, for which nothing is owed. `times` is a whole number, 0 or more.
The history uses them up too, and the output says how many are left at the end of its last row.
- **An extended day** passes `daily`, up to `to`, between two whole daily rests. It uses one of the
  `times` of the week in which its first minute over `daily` is driven, so a plan may wait for a new
  week. Unused ones don't carry over, and the other three limits still apply. Its rows of driving
  above `daily` end with `(extended day)`.
- **A reduced rest** is a whole daily rest that needs only `to` minutes, at a stop that allows a daily
  rest. Only those have to be inside `finish_within`, so a long rest that starts late can be one, and
  its later minutes may repay debts. Split and shortened rests use none. The count starts again when
  a whole weekly rest ends, even a shortened or split one. If that's also a reduced daily rest, it
  needs one left from before. The rest on arrival may be reduced, but the lines on the next rests
  assume no reduction.

**`history`**? has a `zone`, a time `from` which it runs, `periods`? and `debts`?. The driver is taken
to be fully rested at `from`, with no earlier driving, so go back to the end of a weekly rest, no
later than the start of last week.
- A period has an `activity` (`drive`, `work` or `rest`), the time `until` which it lasted, and its
  own `zone`? if that differs.
- A rest is judged by its length, unless `counts_as`? says `break`, `reduced`, `daily` or `weekly`.
  **Mark a shortened rest as `daily` or `weekly`.** Its debt is then worked out, and later rests'
  spare minutes repay it. A history can't begin with one, since the driver starts it fully rested.
- A rest that's too short or too late to be a full daily rest or its last part is taken as reduced,
  if it can be, one is left and it isn't marked `break`.
- A rest marked `reduced` is a reduced daily rest and uses one, however long it is. It's no weekly
  rest, its spare minutes repay debts, and it gets a warning if it was late. The mark is refused if
  the rules have no `reduce`, or no work comes before it. Unless the rest ends the history, it's also
  refused if the rest is shorter than `to`, or none is left.
- `debts` lists anything else that was still owed when the driver last worked, each with `minutes`
  and the time it's `due`.

**`start`** is the earliest that work may begin, in the first stop's zone. The history ends then.

**`quiet_hours`**?, as in `{"from": "22:00", "until": "07:00"}`, lets the passengers sleep until
morning. Both times are needed, and have to differ. They go by each stop's own clocks, include `from`
but not `until`, and may run over midnight.
- An overnight stop has a whole daily or weekly rest, even a reduced or shortened one, or the last
  part of one. It can be the first stop. No other is held, so a night drive carries on after a break.
- The plan is first chosen without quiet hours. If the coach would then leave an overnight stop in
  them, and the stop has no `depart`, it's held until they end. The rest grows by the wait, and
  `work_before_leaving` still comes just before leaving.
- What follows moves later, up to the next stop with a `depart`, where the stay is that much shorter.
  If there's none, the tour ends later. Where the rules allow it, a rest may then become a reduced or
  shortened one, or a debt may be repaid elsewhere.
- **The rules and the fixed times come first.** The coach isn't held if that would break a rule, or
  miss a `depart` or an `arrive_by`. That's common on a tour with little time to spare before a
  weekly rest or limit. Give the stop a morning `depart`, and the search will plan around it.
- Each overnight stop that's still left in quiet hours gets a line, after those on the next rests and
  allowances: `The coach leaves Oban in quiet hours, Thu 2027-05-06 06:30 +01:00.`

**`stops`**

| Field | Meaning |
|-|-|
| `place`, `zone` | Its name, and the zone of its times. |
| `drive` | The leg from the stop before. The first stop has none. |
| `allows`? | The longest time off that counts there: `none` (the default), `break`, `daily` or `weekly`. The first and last stops allow all. Debts are only repaid at `daily` and `weekly` stops. |
| `work_on_arrival`?, `work_before_leaving`? | Duty other than driving. |
| `depart`? | A fixed departure. Where no rest is allowed, waiting for it is duty. |
| `arrive_by`? | The latest arrival. |

## The search
The search goes along the tour stop by stop, choosing what each rest counts as. It leaves the rests'
lengths open until the end, so every minute is considered without being tried. It prefers the least
shortening, then the fewest allowances of both kinds together, then the earliest end, then the least
stopping. It drops unpromising choices, and first tries only a few lengths for a shortened rest, so
its plan is legal but may not be the best. It only says "No plan exists" after going along the tour
without dropping a choice that could have led to a plan.

These hold of every plan, before any hold for quiet hours.
- **Nothing is shortened or spent without need.** If the search finds a plan when it may shorten
  nothing, no rest is shortened. If it finds one when it may also spend no allowance, none is spent.
  So a plan that does either takes up to two more searches, each with the whole `--effort`. There's
  no limit on the size of tour, but if one of those gives up, the plan already found is printed, and
  nothing is said.
- **A shortened rest gets what other stays can spare.** It couldn't be a minute longer by taking that
  minute from another stay, with every other rest counting as it does.
- **Spare time is spent at the hotel.** No stay at a `break` stop is longer than a whole break, and
  there's no wait on duty, if the extra time could legally be spent at the overnight stop before it.
  If there's none, it's spent before setting off.

A month's tour usually takes under a second. The default effort covers a few thousand stops, or
about 600 if the tour needs an allowance. Ruling out a month's tour that has few fixed times and
misses its end by a day or two takes far longer, and with allowances the search may give up on it.

## Limits
- A history can't mark a first part, or say which debt a rest repaid. So a driver who followed a
  timetable that relied on either may later get a warning, or be told that no plan exists.
- A debt that's past its deadline rules out every tour, even if the rest that ends the history is long
  enough to repay it late.
- A warning's time is when the rule could no longer be kept, which may be before its deadline.
- Rarely, a stop that was held for quiet hours is shown as only a break.
- Rarely, a timetable shows a rest on arrival that the plan could end without.
- Giving up usually takes 10 to 25 seconds with the default effort, and longer in step with `--effort`.
  It can happen even on a week's tour. Each of the two searches under stricter rules can take as long
  again, and a plan is then still printed.

## What's proved, and what's tested
Every timetable goes through a separate check before it's printed, and that check is proved, which
means that it holds for all tours and not only for those that were tried. So a timetable drives every
leg, keeps your fixed times and driving limits, and has rests that are long enough. Each rest is in
time, unless it was already overdue before the tour. Each debt is repaid in time or is still owed
with its deadline.

The proof starts once your file has been read and the driver's history has been added up, and it
ends before the timetable is written out. Those three jobs are only tested, mostly on thousands of
random tours. So is the search: tests show that it finds good plans, and that it's right when it says
"No plan exists", but neither is proved. The rest of this section gives the detail.

**Every plan is checked on every run.** The search isn't proved. A separate check follows each
plan from start to finish and makes the timetable, and does so again after a hold for quiet hours.
Only a timetable that passes is printed.

**These are proved of every timetable that passes the check.** They say that it's legal, not that
it's the best. They take the input as it was read, and the history as it was judged, both of which
are only tested. The terms are in [src/legality.stet](src/legality.stet).
- Its rows follow one another without a gap, drive every leg, have each stop's work on the right
  side of its rest, and keep every fixed departure and latest arrival.
- Each row has the true driving totals, and no driving goes past any of the four limits. A total
  starts again only after a whole break, after a whole daily rest, or when the week turns.
- Only an extended day passes `daily`, and it never passes `extend.to`. No week in which the tour
  extends a day has more of them than are allowed, counting the history.
- No rest is reduced if the allowance has been used up since the last whole weekly rest, counting the
  history. A reduced rest leaves no debt.
- Each rest is at a place that allows it, is long enough for what it counts as, and has its parts
  in order. Each daily and weekly rest is in time, unless it was already overdue before the tour.
  When the timetable ends, the next one of each kind, taken by itself, can still be in time.
- A shortened rest leaves one debt, with the rule's deadline. The debt is the minimum less the length
  that the rest is "shortened to". The stay may last longer than that, so the debt is never too
  small, but it may be larger than it need be.
- Each debt is either still owed, or repaid in full by its deadline from minutes of rest that count
  as nothing else. No minute repays two debts. Each that's owed at the end can still be repaid in
  time by a later rest, taken by itself.
- Each repayment in the tour is at a stop that allows a daily rest, and no row at any other stop has
  one.

**These are proved too.**
- A local time that's accepted becomes an instant at which that zone's clocks show it. That's the
  only such instant, or the one with the offset that was given.
- A week begins when its zone's clocks first reach the time for it, and every minute is in a week.
- "No plan exists" is never said because the effort ran out, or after a search that knows it skipped
  a legal choice. That there really is no plan is only tested.
- Every departure from an overnight stop in quiet hours is found, in order, and no other is. Printing
  the lines is only tested. "Overnight" goes by what the rest counts as, not by its length: a long
  stay that's shown as a break, an earlier part of a rest or `off duty` gets no line.
- Without `quiet_hours`, that list is empty, and no stop is held.

**These are only tested.** The random tours cross borders and clock changes.

| Job | Test |
|-|-|
| Reading the input, including the day and time at which weeks begin | Random tours are written in local times and read back. Refusals have examples. |
| Accepting every valid local time | It's compared with reading the clock every minute. |
| Judging the history: the totals, rests, debts and used allowances that it leaves | It's compared with a model, on long random histories with marked, short and late rests. Random timetables with at most one debt and no split daily rest are entered as histories, and have to leave the same windows and reduced rests, and no warning. |
| That the check accepts every legal plan | It's compared with a minute-by-minute model, on small random tours. |
| That the next rests and the debts left at the end can all be in time together, which is checked on every run | The check and the search are compared with trying every set of debts in every later rest. |
| Finding plans, and that "No plan exists" is true | They're compared with brute force, on tours of up to five stops, including ones where a debt could be repaid but for the lack of a bed, and of up to ten stops with barely enough allowances. Tours of 30 legs, without allowances, are built around a known plan. A search that skips choices has to own up to it. |
| Ranking plans | A search that skips no choice is compared with brute force. So is the plan that's printed, on small tours with allowances and no shortening. A few large tours are tested to spend no needless allowance. |
| That nothing is shortened or spent without need | Random tours with days to spare are planned again without `shorten`, and without allowances. |
| That shortened rests and hotels get the spare time | On random tours of up to ten legs, the model has to refuse every move of a minute to a shortened rest, and of any time from a long break or a wait to the hotel. |
| Which stops are held for quiet hours, and for how long | It's compared with a model on small random tours, as far as the first hold that changes what a rest counts as or repays. Clashes with fixed times, needed rests and the weekly limit have examples. |
| All that's printed for a plan, including the Owed column, the debts that each row names, the next rests, the allowances left, the lines on quiet hours and the warnings | Every cell and line is compared with the model's, on random tours. |
| The reasons given when there's no plan | On random tours, the driver is still stuck without the later fixed times that aren't named. The rules that are named have only examples. The warnings after them are compared with the model's. |
| The exit codes | They have examples. |

## Finding your way in the code
Start at [src/planner.stet](src/planner.stet), which has the steps of planning in their order. Each
file's first comment says what it's for. A module's tests are in the `.tests` file beside it, and the
tests of the whole command are in [src/cases](src/cases), with a file for each subject. Run
`stet prove` for the proofs, and `stet test --scripts` for the tests.
