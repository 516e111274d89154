# Notes

## Open questions
SPEC.md is silent on these. Each has the answer that the program follows today.
- **May a debt be repaid in pieces?** No. Each is repaid in one block, added to a later rest, as in
  the European rules. "No plan exists" means that none exists with debts repaid that way.
- **Does a breach in the history rule out the tour?** Not if it's over. It's reported, and its
  minutes still count. A debt that can no longer be repaid in time does rule the tour out.
- **May a tour end with a rest or a debt that can't be met in time?** No. On arrival, the next daily
  and weekly rests must still be possible, and so must the repayment of all that's owed.

## Rules that must always hold
1. A timetable never has me drive past the continuous, daily, weekly or two-week limit, counting
   what I drove before the tour.
2. Every rest that a timetable counts is long enough, in time, at a place that allows it, and has
   its parts in order.
3. A timetable drives every leg, and keeps every fixed departure to the minute.
4. A clock change or a border never gives me rest that I didn't have, or hides driving that I did.
5. All that's cut from a rest is either repaid by its deadline or shown as owed with that deadline,
   and no minute repays two debts.
6. I'm told that no plan exists only when none does. A search that stopped early says so.
