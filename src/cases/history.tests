// The history's marks, and the warnings about what the driver had already broken.
import server/scenarios { CommandResult }
import ../main { run_changed, with_tool }
import ./given {
  repaid_in_three_weeks, run_tour, three_reduced_nights, two_extended_days, uk_in_summer,
}

test "a long rest that's marked as reduced repays a debt" with scenarios {
  itinerary = """
    "history": \{"zone": "UK", "from": "2027-05-03 08:00",
      "periods": [
        \{"activity": "drive", "until": "2027-05-03 12:00"},
        \{"activity": "rest", "until": "2027-05-04 12:00", "counts_as": "weekly"},
        \{"activity": "drive", "until": "2027-05-04 16:00"},
        \{"activity": "rest", "until": "2027-05-05 22:00", "counts_as": "reduced"},
        \{"activity": "drive", "until": "2027-05-05 23:00"}]},
    "start": "2027-05-05 23:00",
    "stops": [
      \{"place": "York", "zone": "UK"},
      \{"place": "Leeds", "zone": "UK", "drive": 60}]
    """
  stdout = """
    Plan found. The tour ends Thu 2027-05-06 00:00 +01:00.

    From                         To                           Length  Cont.   Day   Week  2 weeks  Owed  Activity
    Wed 2027-05-05 23:00 +01:00  Thu 2027-05-06 00:00 +01:00    1:00   2:00  2:00  10:00    10:00  0:00  drive York to Leeds

    The next daily rest, of 11:00, has to begin by Thu 2027-05-06 11:00 +01:00.
    The next weekly rest, of 45:00, has to begin by Mon 2027-05-10 12:00 +01:00.
    Extended days left this week: 2 of 2.
    Reduced daily rests left: 2 of 3.

    """
  with_tool(() => {
    result = run_tour(
      itinerary,
      zones: uk_in_summer,
      driving: two_extended_days,
      daily_rest: three_reduced_nights,
      weekly_rest: repaid_in_three_weeks.replace(`"weeks_after": 3`, `"minutes_after": 2880`),
      repayment_after: none,
    )
    expect result == CommandResult { stdout }
  })
}

test "a rest that's marked as reduced has to be long enough" with scenarios {
  itinerary = """
    "history": \{"zone": "UK", "from": "2027-05-03 16:00",
      "periods": [
        \{"activity": "drive", "until": "2027-05-03 20:00"},
        \{"activity": "rest", "until": "2027-05-04 04:59", "counts_as": "reduced"},
        \{"activity": "work", "until": "2027-05-04 06:00"}]},
    "start": "2027-05-04 06:00",
    "stops": [
      \{"place": "York", "zone": "UK"},
      \{"place": "Leeds", "zone": "UK", "drive": 60}]
    """
  stderr = "restplan: history.periods[1].counts_as: the rest is too short to count as that under these rules\n"
  with_tool(() => {
    result = run_tour(
      itinerary,
      zones: uk_in_summer,
      driving: two_extended_days,
      daily_rest: three_reduced_nights,
      repayment_after: none,
    )
    expect result == CommandResult { exit_code: 2, stderr }
  })
}

test "a rest before any work can't be marked as reduced, even if a later mark applies"
    with scenarios {
  itinerary = """
    "history": \{"zone": "UK", "from": "2027-05-03 08:00",
      "periods": [
        \{"activity": "rest", "until": "2027-05-03 18:00", "counts_as": "reduced"},
        \{"activity": "rest", "until": "2027-05-04 08:00", "counts_as": "daily"},
        \{"activity": "work", "until": "2027-05-04 09:00"}]},
    "start": "2027-05-04 09:00",
    "stops": [
      \{"place": "York", "zone": "UK"},
      \{"place": "Leeds", "zone": "UK", "drive": 60}]
    """
  stderr = "restplan: history.periods[0].counts_as: a reduced rest can't come first, since the "
    + "driver is taken to be fully rested. Begin the history earlier\n"
  with_tool(() => {
    result = run_tour(
      itinerary,
      zones: uk_in_summer,
      driving: two_extended_days,
      daily_rest: three_reduced_nights,
    )
    expect result == CommandResult { exit_code: 2, stderr }
  })
}

test "a rest can't be marked as reduced if none is left" with scenarios {
  itinerary = """
    "history": \{"zone": "UK", "from": "2027-05-03 16:00",
      "periods": [
        \{"activity": "drive", "until": "2027-05-03 20:00"},
        \{"activity": "rest", "until": "2027-05-04 05:00"},
        \{"activity": "work", "until": "2027-05-04 18:00"},
        \{"activity": "rest", "until": "2027-05-05 08:00", "counts_as": "reduced"},
        \{"activity": "work", "until": "2027-05-05 09:00"}]},
    "start": "2027-05-05 09:00",
    "stops": [
      \{"place": "York", "zone": "UK"},
      \{"place": "Leeds", "zone": "UK", "drive": 60}]
    """
  stderr = "restplan: history.periods[3].counts_as: no reduced rest was left by then\n"
  with_tool(() => {
    result = run_tour(
      itinerary,
      zones: uk_in_summer,
      driving: two_extended_days,
      daily_rest: three_reduced_nights.replace(`"times": 3`, `"times": 1`),
    )
    expect result == CommandResult { exit_code: 2, stderr }
  })
}

test "not even the last rest can be marked as reduced if the rules have no reduce" with scenarios {
  itinerary = """
    "history": \{"zone": "UK", "from": "2027-05-03 16:00",
      "periods": [
        \{"activity": "drive", "until": "2027-05-03 20:00"},
        \{"activity": "rest", "until": "2027-05-04 08:00", "counts_as": "reduced"}]},
    "start": "2027-05-04 08:00",
    "stops": [
      \{"place": "York", "zone": "UK"},
      \{"place": "Leeds", "zone": "UK", "drive": 60}]
    """
  stderr = "restplan: history.periods[1].counts_as: can't be reduced, since rules.daily_rest "
    + "has no reduce\n"
  with_tool(() => {
    result = run_tour(itinerary, zones: uk_in_summer)
    expect result == CommandResult { exit_code: 2, stderr }
  })
}

test "a breach in the history is reported with the plan" with scenarios {
  with_tool(() => {
    result = run_changed("03-24 12:30", "03-24 12:31")
    expect result.exit_code == 0
    expect result.stdout.contains(
      "- the limit of 4:30 on continuous driving, by Wed 2027-03-24 12:31"
    )
  })
}

test "the history leaves a debt and a warning" with scenarios {
  itinerary = """
    "history": \{"zone": "UK", "from": "2027-05-03 08:00",
      "periods": [
        \{"activity": "drive", "until": "2027-05-03 12:31"},
        \{"activity": "rest", "until": "2027-05-04 08:00", "counts_as": "break"},
        \{"activity": "rest", "until": "2027-05-05 04:31", "counts_as": "weekly"},
        \{"activity": "work", "until": "2027-05-05 15:00"}]},
    "start": "2027-05-05 15:00",
    "stops": [
      \{"place": "York", "zone": "UK", "depart": "2027-05-05 15:00"},
      \{"place": "Leeds", "zone": "UK", "drive": 60}]
    """
  stdout = """
    Plan found. The tour ends Wed 2027-05-05 16:00 +01:00.

    From                         To                           Length  Cont.   Day  Week  2 weeks  Owed  Activity
    Wed 2027-05-05 15:00 +01:00  Wed 2027-05-05 16:00 +01:00    1:00   1:00  1:00  5:31     5:31  5:00  drive York to Leeds

    Debt  Length  Cause                                  Deadline                     Status
    1       5:00  the weekly rest in history.periods[2]  Mon 2027-05-31 00:00 +01:00  still owed after the tour

    The next daily rest, of 11:00, has to begin by Wed 2027-05-05 17:31 +01:00.
    The next weekly rest, of 45:00, has to begin by Tue 2027-05-11 04:31 +01:00.

    Warning: before the tour, the driver had already broken these.
    - the limit of 4:30 on continuous driving, by Mon 2027-05-03 12:31 +01:00
    If a rest in the history was a shortened one, say so with counts_as.

    """
  with_tool(() => {
    result = run_tour(itinerary, zones: uk_in_summer)
    expect result == CommandResult { stdout }
  })
}

test "an overdue rest is reported when there's no plan" with scenarios {
  itinerary = """
    "history": \{"zone": "UK", "from": "2027-05-03 08:00",
      "periods": [
        \{"activity": "drive", "until": "2027-05-03 12:00"},
        \{"activity": "rest", "until": "2027-05-04 08:00"},
        \{"activity": "drive", "until": "2027-05-04 12:00"},
        \{"activity": "rest", "until": "2027-05-05 08:00"},
        \{"activity": "drive", "until": "2027-05-05 12:00"},
        \{"activity": "rest", "until": "2027-05-06 08:00"},
        \{"activity": "drive", "until": "2027-05-06 12:00"},
        \{"activity": "rest", "until": "2027-05-07 08:00"},
        \{"activity": "drive", "until": "2027-05-07 12:00"},
        \{"activity": "rest", "until": "2027-05-08 08:00"},
        \{"activity": "drive", "until": "2027-05-08 12:00"},
        \{"activity": "rest", "until": "2027-05-09 18:00"},
        \{"activity": "drive", "until": "2027-05-09 20:00"},
        \{"activity": "rest", "until": "2027-05-10 08:00"}]},
    "start": "2027-05-10 08:00",
    "stops": [
      \{"place": "York", "zone": "UK", "depart": "2027-05-10 08:00"},
      \{"place": "Leeds", "zone": "UK", "drive": 120}]
    """
  stdout = """
    No plan exists. However the rests are placed, the driver can't go on from York (stops[0]) to Leeds without breaking one of these:
    - the fixed departure from York, Mon 2027-05-10 08:00 +01:00
    - the time by which a daily rest is due
    - the time by which a weekly rest is due

    Warning: before the tour, the driver had already broken these.
    - the time by which a weekly rest is due, by Sun 2027-05-09 20:00 +01:00
    If a rest in the history was a shortened one, say so with counts_as.

    """
  with_tool(() => {
    result = run_tour(
      itinerary,
      zones: uk_in_summer,
      driving: two_extended_days,
      daily_rest: three_reduced_nights,
      repayment_after: none,
    )
    expect result == CommandResult { exit_code: 1, stdout }
  })
}
