# Notes

## Open questions
None.

## Rules that must always hold
1. A timetable never has me drive past the continuous, daily, weekly or two-week limit, counting
   what I drove before the tour. Only an extended day passes `daily`, and it never passes `extend.to`.
2. Every rest that a timetable counts is long enough, in time, at a place that allows it, and has
   its parts in order.
3. A timetable drives every leg, and keeps every fixed departure to the minute.
4. A clock change or a border never gives me rest that I didn't have, or hides driving that I did.
5. All that's cut from a rest is either repaid by its deadline or shown as owed with that deadline,
   and no minute repays two debts. A debt that a stop can't repay is never lost.
6. I'm told that no plan exists only when none does under the rules on this page, however the
   allowances are spent. A search that stopped early says so.
7. No timetable repays a debt at a stop that doesn't allow a daily rest.
8. No timetable takes more extended days in a week, or reduced rests between weekly rests, than I
   allow, counting the history.
9. Without `quiet_hours`, no stop is held and nothing is said about them.
10. The coach never leaves an overnight stop in quiet hours without my being told.
11. Before any hold for quiet hours, no shortened rest could be a minute longer by taking that minute
    from another stay, with every other rest counting as it does.
12. Before any hold for quiet hours, no stay at a `break` stop is longer than a whole break, if the
    extra time could legally be spent at the overnight stop before it.

## Other rules
- A break counts by its length alone. One that's long enough is a whole break, even if it would have
  been more useful as a first part. A break can be split, but not shortened.
- A plan may count a long rest as less than it could be, so as to leave minutes to repay a debt.
- The same minutes count toward a break, a daily rest and a weekly rest at once.
- A shortened rest takes first from the stay with the most to spare. It may use up a break that isn't
  needed, but not minutes that repay another debt.
- In rule 12, a whole break is `breaks.minimum`, even after a first part.
- A first rest that's only in time if it's shortened or reduced is cut, though rules without that
  would call it overdue and give a plan with a warning.
- A debt is repaid in one block, added to a later rest.
- In the tour, any debt is repaid only at a stop that allows `daily` or `weekly`. The place decides,
  so time off there may repay even if it counts only as a break. A stay at a `break` stop may be
  long, as for a fixed departure, but repays nothing.
- Rests in the history and after the tour have no place, so any of them may repay.
- Repayment begins after the longest of `repayment_after`, a whole break and what the rest counts as.
  It has to end by the deadline. A rest can't repay the debt that it creates.
- With `finish_within`, only the minutes inside the window count, so a long rest that starts late can
  be a shortened one, in the history too. Of a split rest, it's the last part that has to be in time.
- Rests that touch in the history are one, and the last `counts_as` among them applies. A marked
  rest counts as no longer kind than its mark. A `reduced` mark with no `reduce`, or before any work,
  is refused even if a later mark would have applied.
- A past rest's spare minutes repay each earlier debt that fits, the most urgent first. They never
  repay one that's listed in `debts`.
- A rest that ends the history runs on into the tour. The plan decides what it counts as, whatever
  its `counts_as` says, and its spare minutes may repay debts, even listed ones and with minutes
  before `start`. So `debts` has to list all that was owed when the driver last worked.
- A past breach that's over is a warning, and its minutes still count. A debt that can no longer be
  repaid in time rules the tour out.
- A rest that was overdue before the tour has to be taken before setting off, and is reported as a
  past breach, with a plan or with "No plan exists". It's overdue if no whole rest, however shortened,
  was in time when the history's last work ended, nor a reduced one if one was left. That's so even if
  parts that add up to less than the minimum could still have been. An overdue rest may itself be
  reduced, if one is left.
- At a stop that allows no rest, the coach only waits for a `depart`, and never for a new week.
- A tour may end only where the next daily and weekly rests and the repayment of all that's owed fit
  together. The rest on arrival may be of any kind. Those after it aren't shortened, reduced or
  newly split, each counts as all that the one before it did and more, and a minute of work parts
  them.
- The rest on arrival is only in the timetable if the plan can't end without it, as when it has to
  be shortened or reduced. It's shown with the debts that it repays and leaves.
- When there's no plan, the reasons are what's in the way at one stop, for a driver who keeps every
  other rule. A fixed time there or beyond is named unless it's shown to make no difference.
- A past day that passed `daily` with no extended day left uses none, and doesn't become extended
  when the week turns. One that passed `extend.to` with one left still uses it.
- A past rest that isn't marked `reduced` or `break` is reduced if it's no full rest or last part that
  was in time, but is long enough and in time as a reduced one, and one is left. That comes before
  counting it as an earlier part or as shortened.
- Time off before the history's first work is never a reduced rest. Marked `daily`, it's refused if
  it's less than the minimum.
- A reduced rest is a whole one, so any parts taken before it are used up.
- A day with no extended day left is held to `daily`, and that's the limit named, even if the day
  passes `extend.to` too.
- If the last row ends just as a week begins, the extended days left are the new week's.
- If the clocks skip the time at which weeks begin, the week begins when they jump. If they show it
  twice, it begins the first time.
- Quiet hours never change whether a plan is found. `"quiet_hours": null` is the same as none.
- A hold is made even if the stay that it cuts is then only legal as a reduced or shortened rest, or
  it costs a later shortened rest or an allowance. Nothing says that quiet hours were the cause.
- Time off at the first stop, before the driver has worked, is `off duty` however long it is. So that
  stop isn't held, and gets no line on quiet hours.
- If the holds aren't legal all together, each is made in its turn if the timetable is legal with it
  and those before it. A stop that can't be held until the quiet hours end isn't held at all.
- After a hold, each rest counts as it did and repays what it did, if that's still legal. If it isn't,
  that's all chosen again for the new times, with what's left of `--effort`. If that search gives up,
  the stop isn't held.
- A leg has a row for each week that it's in. Debts' times are shown in the zone of `week_starts`.
- A length is at most a billion minutes, and a leg is at least one.
