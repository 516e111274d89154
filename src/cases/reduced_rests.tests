// Daily rests that are reduced, for which nothing is owed.
import server/scenarios { CommandResult }
import ../main { with_tool }
import ./given { run_tour, three_reduced_nights, two_extended_days }

test "a night is reduced for a fixed departure, but not to finish sooner" with scenarios {
  itinerary = """
    "history": \{"zone": "UK", "from": "2027-03-26 06:00",
      "periods": [
        \{"activity": "drive", "until": "2027-03-26 10:00"},
        \{"activity": "rest", "until": "2027-03-26 11:00"},
        \{"activity": "work", "until": "2027-03-26 17:00"},
        \{"activity": "drive", "until": "2027-03-26 20:30"},
        \{"activity": "rest", "until": "2027-03-27 06:00"},
        \{"activity": "drive", "until": "2027-03-27 08:00"},
        \{"activity": "rest", "until": "2027-03-27 09:00"}]},
    "start": "2027-03-27 09:00",
    "stops": [
      \{"place": "York", "zone": "UK", "depart": "2027-03-27 09:00"},
      \{"place": "Edinburgh", "zone": "UK", "drive": 260, "allows": "break",
       "depart": "2027-03-27 20:00"},
      \{"place": "Stirling", "zone": "UK", "drive": 60, "allows": "daily",
       "depart": "2027-03-28 07:00"},
      \{"place": "Portree", "zone": "UK", "drive": 270, "allows": "break",
       "depart": "2027-03-28 13:00"},
      \{"place": "Inverness", "zone": "UK", "drive": 180, "allows": "daily"},
      \{"place": "Aberdeen", "zone": "UK", "drive": 170}]
    """
  stdout = """
    Plan found. The tour ends Mon 2027-03-29 05:50 +01:00.

    From                         To                           Length  Cont.   Day   Week  2 weeks  Owed  Activity
    Sat 2027-03-27 08:00 +00:00  Sat 2027-03-27 09:00 +00:00    1:00   0:00  2:00   9:30     9:30  0:00  break at York
    Sat 2027-03-27 09:00 +00:00  Sat 2027-03-27 13:20 +00:00    4:20   4:20  6:20  13:50    13:50  0:00  drive York to Edinburgh
    Sat 2027-03-27 13:20 +00:00  Sat 2027-03-27 20:00 +00:00    6:40   0:00  6:20  13:50    13:50  0:00  break at Edinburgh
    Sat 2027-03-27 20:00 +00:00  Sat 2027-03-27 21:00 +00:00    1:00   1:00  7:20  14:50    14:50  0:00  drive Edinburgh to Stirling
    Sat 2027-03-27 21:00 +00:00  Sun 2027-03-28 07:00 +01:00    9:00   0:00  0:00  14:50    14:50  0:00  daily rest (reduced) at Stirling
    Sun 2027-03-28 07:00 +01:00  Sun 2027-03-28 11:30 +01:00    4:30   4:30  4:30  19:20    19:20  0:00  drive Stirling to Portree
    Sun 2027-03-28 11:30 +01:00  Sun 2027-03-28 13:00 +01:00    1:30   0:00  4:30  19:20    19:20  0:00  break at Portree
    Sun 2027-03-28 13:00 +01:00  Sun 2027-03-28 16:00 +01:00    3:00   3:00  7:30  22:20    22:20  0:00  drive Portree to Inverness
    Sun 2027-03-28 16:00 +01:00  Mon 2027-03-29 03:00 +01:00   11:00   0:00  0:00   0:00    22:20  0:00  daily rest at Inverness
    Mon 2027-03-29 03:00 +01:00  Mon 2027-03-29 05:50 +01:00    2:50   2:50  2:50   2:50    25:10  0:00  drive Inverness to Aberdeen

    The next daily rest, of 11:00, has to begin by Mon 2027-03-29 16:00 +01:00.
    The next weekly rest, of 45:00, has to begin by Thu 2027-04-01 07:00 +01:00.
    Extended days left this week: 2 of 2.
    Reduced daily rests left: 1 of 3.

    """
  with_tool(() => {
    result = run_tour(itinerary, driving: two_extended_days, daily_rest: three_reduced_nights)
    expect result == CommandResult { stdout }
  })
}

test "no plan exists if the history has used the reduced rests" with scenarios {
  itinerary = """
    "history": \{"zone": "UK", "from": "2027-03-24 06:00",
      "periods": [
        \{"activity": "drive", "until": "2027-03-24 10:00"},
        \{"activity": "rest", "until": "2027-03-24 11:00"},
        \{"activity": "work", "until": "2027-03-24 17:00"},
        \{"activity": "drive", "until": "2027-03-24 20:30"},
        \{"activity": "rest", "until": "2027-03-25 06:00"},
        \{"activity": "drive", "until": "2027-03-25 10:00"},
        \{"activity": "rest", "until": "2027-03-25 11:00"},
        \{"activity": "work", "until": "2027-03-25 17:00"},
        \{"activity": "drive", "until": "2027-03-25 20:30"},
        \{"activity": "rest", "until": "2027-03-26 06:00"},
        \{"activity": "drive", "until": "2027-03-26 10:00"},
        \{"activity": "rest", "until": "2027-03-26 11:00"},
        \{"activity": "work", "until": "2027-03-26 17:00"},
        \{"activity": "drive", "until": "2027-03-26 20:30"},
        \{"activity": "rest", "until": "2027-03-27 06:00"},
        \{"activity": "drive", "until": "2027-03-27 08:00"},
        \{"activity": "rest", "until": "2027-03-27 09:00"}]},
    "start": "2027-03-27 09:00",
    "stops": [
      \{"place": "York", "zone": "UK", "depart": "2027-03-27 09:00"},
      \{"place": "Edinburgh", "zone": "UK", "drive": 260, "allows": "break",
       "depart": "2027-03-27 20:00"},
      \{"place": "Stirling", "zone": "UK", "drive": 60, "allows": "daily",
       "depart": "2027-03-28 07:00"},
      \{"place": "Portree", "zone": "UK", "drive": 270, "allows": "break",
       "depart": "2027-03-28 13:00"},
      \{"place": "Inverness", "zone": "UK", "drive": 180, "allows": "daily"},
      \{"place": "Aberdeen", "zone": "UK", "drive": 170}]
    """
  stdout = """
    No plan exists. However the rests are placed, the driver can't go on from Stirling (stops[2]) to Portree without breaking one of these:
    - the fixed departure from Stirling, Sun 2027-03-28 07:00 +01:00
    - the limit of 10:00 on daily driving

    """
  with_tool(() => {
    result = run_tour(itinerary, driving: two_extended_days, daily_rest: three_reduced_nights)
    expect result == CommandResult { exit_code: 1, stdout }
  })
}

test "a late weekly rest is a reduced daily one, and so is the rest on arrival" with scenarios {
  itinerary = """
    "history": \{"zone": "UK", "from": "2027-05-03 06:00",
      "periods": [
        \{"activity": "drive", "until": "2027-05-03 10:00"},
        \{"activity": "rest", "until": "2027-05-03 11:00"},
        \{"activity": "work", "until": "2027-05-03 17:00"},
        \{"activity": "drive", "until": "2027-05-03 20:30"},
        \{"activity": "rest", "until": "2027-05-04 06:00"},
        \{"activity": "drive", "until": "2027-05-04 10:00"},
        \{"activity": "rest", "until": "2027-05-04 11:00"},
        \{"activity": "work", "until": "2027-05-04 17:00"},
        \{"activity": "drive", "until": "2027-05-04 20:30"},
        \{"activity": "rest", "until": "2027-05-05 06:00"},
        \{"activity": "work", "until": "2027-05-05 07:00"}]},
    "start": "2027-05-05 07:00",
    "stops": [
      \{"place": "London", "zone": "UK", "depart": "2027-05-05 07:00"},
      \{"place": "Bruges", "zone": "CET", "drive": 260, "allows": "break",
       "depart": "2027-05-05 20:00"},
      \{"place": "Brussels", "zone": "CET", "drive": 90, "allows": "weekly",
       "depart": "2027-05-08 07:00"},
      \{"place": "Canterbury", "zone": "UK", "drive": 220, "allows": "break",
       "depart": "2027-05-08 19:00"},
      \{"place": "Victoria", "zone": "UK", "drive": 100}]
    """
  stdout = """
    Plan found. The tour ends Sat 2027-05-08 20:40 +01:00.

    From                         To                           Length  Cont.   Day   Week  2 weeks  Owed  Activity
    Wed 2027-05-05 07:00 +01:00  Wed 2027-05-05 12:20 +02:00    4:20   4:20  4:20  19:20    19:20  0:00  drive London to Bruges
    Wed 2027-05-05 12:20 +02:00  Wed 2027-05-05 20:00 +02:00    7:40   0:00  4:20  19:20    19:20  0:00  break at Bruges
    Wed 2027-05-05 20:00 +02:00  Wed 2027-05-05 21:30 +02:00    1:30   1:30  5:50  20:50    20:50  0:00  drive Bruges to Brussels
    Wed 2027-05-05 21:30 +02:00  Sat 2027-05-08 07:00 +02:00   57:30   0:00  0:00  20:50    20:50  0:00  weekly rest and daily rest (reduced) at Brussels
    Sat 2027-05-08 07:00 +02:00  Sat 2027-05-08 09:40 +01:00    3:40   3:40  3:40  24:30    24:30  0:00  drive Brussels to Canterbury
    Sat 2027-05-08 09:40 +01:00  Sat 2027-05-08 19:00 +01:00    9:20   0:00  3:40  24:30    24:30  0:00  break at Canterbury
    Sat 2027-05-08 19:00 +01:00  Sat 2027-05-08 20:40 +01:00    1:40   1:40  5:20  26:10    26:10  0:00  drive Canterbury to Victoria
    Sat 2027-05-08 20:40 +01:00  Sun 2027-05-09 05:40 +01:00    9:00   0:00  0:00  26:10    26:10  0:00  daily rest (reduced) at Victoria

    The next daily rest, of 11:00, has to begin by Sun 2027-05-09 18:40 +01:00.
    The next weekly rest, of 45:00, has to begin by Fri 2027-05-14 06:00 +01:00.
    Reduced daily rests left: 2 of 3.

    """
  with_tool(() => {
    result = run_tour(itinerary, daily_rest: three_reduced_nights)
    expect result == CommandResult { stdout }
  })
}

test "a night counts as reduced, so that its later minutes repay a debt" with scenarios {
  itinerary = """
    "history": \{"zone": "UK", "from": "2027-05-03 08:00",
      "debts": [\{"minutes": 120, "due": "2027-05-04 12:00"}],
      "periods": [
        \{"activity": "drive", "until": "2027-05-03 11:00"},
        \{"activity": "rest", "until": "2027-05-03 12:00"}]},
    "start": "2027-05-03 12:00",
    "stops": [
      \{"place": "London", "zone": "UK", "depart": "2027-05-03 13:00"},
      \{"place": "York", "zone": "UK", "drive": 270, "allows": "daily",
       "depart": "2027-05-04 04:30"},
      \{"place": "Edinburgh", "zone": "UK", "drive": 260}]
    """
  stdout = """
    Plan found. The tour ends Tue 2027-05-04 08:50 +01:00.

    From                         To                           Length  Cont.   Day   Week  2 weeks  Owed  Activity
    Mon 2027-05-03 11:00 +01:00  Mon 2027-05-03 13:00 +01:00    2:00   0:00  3:00   3:00     3:00  2:00  break at London
    Mon 2027-05-03 13:00 +01:00  Mon 2027-05-03 17:30 +01:00    4:30   4:30  7:30   7:30     7:30  2:00  drive London to York
    Mon 2027-05-03 17:30 +01:00  Tue 2027-05-04 04:30 +01:00   11:00   0:00  0:00   7:30     7:30  0:00  daily rest (reduced) at York, repays debt 1
    Tue 2027-05-04 04:30 +01:00  Tue 2027-05-04 08:50 +01:00    4:20   4:20  4:20  11:50    11:50  0:00  drive York to Edinburgh

    Debt  Length  Cause             Deadline                     Status
    1       2:00  history.debts[0]  Tue 2027-05-04 12:00 +01:00  repaid from Tue 2027-05-04 02:30 +01:00 to Tue 2027-05-04 04:30 +01:00

    The next daily rest, of 11:00, has to begin by Tue 2027-05-04 17:30 +01:00.
    The next weekly rest, of 45:00, has to begin by Sun 2027-05-09 08:00 +01:00.
    Extended days left this week: 2 of 2.
    Reduced daily rests left: 2 of 3.

    """
  with_tool(() => {
    result = run_tour(itinerary, driving: two_extended_days, daily_rest: three_reduced_nights)
    expect result == CommandResult { stdout }
  })
}

test "a rest can't be reduced to its own minimum" with scenarios {
  itinerary = """
    "start": "2027-05-04 09:00",
    "stops": [\{"place": "York", "zone": "UK"}, \{"place": "Leeds", "zone": "UK", "drive": 60}]
    """
  stderr = "restplan: rules.daily_rest: reduce.to must be less than the minimum\n"
  with_tool(() => {
    result = run_tour(
      itinerary,
      driving: two_extended_days,
      daily_rest: three_reduced_nights.replace(`"to": 540`, `"to": 660`),
    )
    expect result == CommandResult { exit_code: 2, stderr }
  })
}
