# Notes

## Rules that must always hold
1. A timetable never has me drive past the continuous, daily, weekly or two-week limit, counting
   what I drove before the tour. Only an extended day passes `daily`, and it never passes `extend.to`.
2. Every rest that a timetable counts is long enough, in time, at a place that allows it, and has
   its parts in order.
3. A timetable drives every leg, and keeps every fixed departure to the minute.
4. A clock change or a border never gives me rest that I didn't have, or hides driving that I did.
5. All that a rest is shortened by is either repaid by its deadline or shown as owed with that
   deadline, and no minute repays two debts. A debt that a stop can't repay is never lost.
6. I'm told that no plan exists only when none does under the rules here and in README.md, however
   the allowances are spent. A search that stopped early says so.
7. No timetable repays a debt at a stop that doesn't allow a daily rest, however long the stay is.
8. No timetable takes more extended days in a week, or reduced rests between weekly rests, than I
   allow, counting the history.
9. The coach never leaves an overnight stop in quiet hours without my being told.
10. Before any hold for quiet hours, no shortened rest could be a minute longer by taking that minute
    from another stay, with every other rest counting as it does.
11. Before any hold for quiet hours, no stay at a `break` stop is longer than `breaks.minimum`, even
    after a first part, if the extra time could legally be spent at the overnight stop before it.

## Other rules
These are the ones that neither SPEC.md nor README.md gives.

### Breaks and rests
- A break counts by its length alone. One that's long enough is a whole break, even if it would have
  been more useful as a first part. A break can be split, but not shortened.
- The same minutes count toward a break, a daily rest and a weekly rest at once.
- With `finish_within`, only the minutes inside the window count, so a long rest that starts late can
  be a shortened one, in the history too. Of a split rest, it's the last part that has to be in time.
- A reduced rest uses up any parts that were taken before it.
- A shortened rest takes first from the stay with the most to spare. It may use up a break that isn't
  needed, but not minutes that repay another debt.
- At a stop that allows no rest, the coach only waits for a `depart`, and never for a new week.
- Time off before the driver's first work is never a reduced rest. At the first stop it's `off duty`
  however long it is, so that stop isn't an overnight one. In the history, it's refused if it's
  marked `daily` and is less than the minimum.

### Debts
- Repayment begins after the longest of `repayment_after`, a whole break and what the rest counts as.
  A plan may count a long rest as less than it could be, so as to leave minutes for that.
- A repayment has to end by the deadline, and a debt that can no longer be repaid in time rules the
  tour out. A rest can't repay the debt that it creates.

### Weeks and extended days
- If the clocks skip the time at which weeks begin, the week begins when they jump. If they show it
  twice, it begins the first time.
- A day with no extended day left is held to `daily`, and that's the limit named, even if the day
  passes `extend.to` too. A past day that passed `daily` with none left uses none, and doesn't become
  extended when the week turns. One that passed `extend.to` with one left still uses it.
- If the last row ends just as a week begins, the extended days left are the new week's.

### The history
- Rests that touch are one, and the last `counts_as` among them applies. A marked rest counts as no
  longer kind than its mark. A `reduced` mark with no `reduce`, or before any work, is refused even
  if a later mark would have applied.
- A rest that's long enough and in time to be taken as reduced is taken so, rather than as an earlier
  part or as shortened.
- A rest's spare minutes repay each earlier debt that fits, the most urgent first. They never repay
  one that's listed in `debts`.
- A rest that ends the history runs on into the tour. The plan decides what it counts as, whatever
  its `counts_as` says, and its spare minutes may repay debts, even listed ones and with minutes
  before `start`.
- A past breach that's over is a warning, and its minutes still count.
- A rest that was overdue before the tour has to be taken before setting off, and may be reduced if
  one is left. It's reported as a past breach, with a plan or with "No plan exists". It's overdue if
  no whole rest, however shortened, was in time when the history's last work ended, nor a reduced one
  if one was left. That's so even if parts that add up to less than the minimum could still have
  been. So a first rest that's only in time if it's shortened or reduced is shortened or reduced,
  though rules without that would call it overdue and give a plan with a warning.

### The end of the tour
- A tour may end only where the next daily and weekly rests and the repayment of all that's owed fit
  together. The rest on arrival may be of any kind. Those after it aren't shortened, reduced or
  newly split, each counts as all that the one before it did and more, and a minute of work parts
  them.
- The rest on arrival is in the timetable if the plan can't end without it, as when it has to be
  shortened or reduced. It's shown with the debts that it repays and leaves. Otherwise it's usually
  left out, though not always (see the limits in README.md).

### Quiet hours
- Quiet hours never change whether a plan is found. `"quiet_hours": null` is the same as none.
- A hold is made even if it costs a shortened rest or an allowance, at the stay that it takes time
  from or later. Nothing says that quiet hours were the cause.
- If the holds aren't legal all together, each is made in its turn if the timetable is legal with it
  and those before it. A stop that can't be held until the quiet hours end isn't held at all.
- After a hold, each rest counts as it did and repays what it did, if that's still legal. If it isn't,
  that's all chosen again for the new times, with what's left of `--effort`. If that search gives up,
  the stop isn't held.

### Input and output
- A length is at most a billion minutes, and a leg is at least one.
- When there's no plan, the reasons are what's in the way at one stop, for a driver who keeps every
  other rule. A fixed time there or beyond is named unless it's shown to make no difference.
