// Holding the coach until quiet hours end, and saying when it still leaves in them.
import server/scenarios { CommandResult }
import ../main { with_tool }
import ./given { run_tour, three_reduced_nights, two_extended_days }

test "the coach is held until morning, and the tour ends later" with scenarios {
  itinerary = """
    "history": \{"zone": "UK", "from": "2027-03-26 06:00",
      "periods": [
        \{"activity": "drive", "until": "2027-03-26 10:00"},
        \{"activity": "rest", "until": "2027-03-26 11:00"},
        \{"activity": "work", "until": "2027-03-26 17:00"},
        \{"activity": "drive", "until": "2027-03-26 20:30"},
        \{"activity": "rest", "until": "2027-03-27 06:00"},
        \{"activity": "drive", "until": "2027-03-27 08:00"},
        \{"activity": "rest", "until": "2027-03-27 09:00"}]},
    "start": "2027-03-27 09:00",
    "quiet_hours": \{"from": "22:00", "until": "07:00"},
    "stops": [
      \{"place": "York", "zone": "UK", "depart": "2027-03-27 09:00"},
      \{"place": "Edinburgh", "zone": "UK", "drive": 260, "allows": "break",
       "depart": "2027-03-27 20:00"},
      \{"place": "Stirling", "zone": "UK", "drive": 60, "allows": "daily",
       "depart": "2027-03-28 07:00"},
      \{"place": "Portree", "zone": "UK", "drive": 270, "allows": "break",
       "depart": "2027-03-28 13:00"},
      \{"place": "Inverness", "zone": "UK", "drive": 180, "allows": "daily"},
      \{"place": "Aberdeen", "zone": "UK", "drive": 170}]
    """
  stdout = """
    Plan found. The tour ends Mon 2027-03-29 09:50 +01:00.

    From                         To                           Length  Cont.   Day   Week  2 weeks  Owed  Activity
    Sat 2027-03-27 08:00 +00:00  Sat 2027-03-27 09:00 +00:00    1:00   0:00  2:00   9:30     9:30  0:00  break at York
    Sat 2027-03-27 09:00 +00:00  Sat 2027-03-27 13:20 +00:00    4:20   4:20  6:20  13:50    13:50  0:00  drive York to Edinburgh
    Sat 2027-03-27 13:20 +00:00  Sat 2027-03-27 20:00 +00:00    6:40   0:00  6:20  13:50    13:50  0:00  break at Edinburgh
    Sat 2027-03-27 20:00 +00:00  Sat 2027-03-27 21:00 +00:00    1:00   1:00  7:20  14:50    14:50  0:00  drive Edinburgh to Stirling
    Sat 2027-03-27 21:00 +00:00  Sun 2027-03-28 07:00 +01:00    9:00   0:00  0:00  14:50    14:50  0:00  daily rest (reduced) at Stirling
    Sun 2027-03-28 07:00 +01:00  Sun 2027-03-28 11:30 +01:00    4:30   4:30  4:30  19:20    19:20  0:00  drive Stirling to Portree
    Sun 2027-03-28 11:30 +01:00  Sun 2027-03-28 13:00 +01:00    1:30   0:00  4:30  19:20    19:20  0:00  break at Portree
    Sun 2027-03-28 13:00 +01:00  Sun 2027-03-28 16:00 +01:00    3:00   3:00  7:30  22:20    22:20  0:00  drive Portree to Inverness
    Sun 2027-03-28 16:00 +01:00  Mon 2027-03-29 07:00 +01:00   15:00   0:00  0:00   0:00    22:20  0:00  daily rest at Inverness
    Mon 2027-03-29 07:00 +01:00  Mon 2027-03-29 09:50 +01:00    2:50   2:50  2:50   2:50    25:10  0:00  drive Inverness to Aberdeen

    The next daily rest, of 11:00, has to begin by Mon 2027-03-29 20:00 +01:00.
    The next weekly rest, of 45:00, has to begin by Thu 2027-04-01 07:00 +01:00.
    Extended days left this week: 2 of 2.
    Reduced daily rests left: 1 of 3.

    """
  with_tool(() => {
    result = run_tour(itinerary, driving: two_extended_days, daily_rest: three_reduced_nights)
    expect result == CommandResult { stdout }
  })
}

test "each night is held by its own clocks, with its work just before leaving" with scenarios {
  itinerary = """
    "start": "2027-10-29 08:00",
    "quiet_hours": \{"from": "22:00", "until": "07:00"},
    "stops": [
      \{"place": "London", "zone": "UK", "depart": "2027-10-29 08:00"},
      \{"place": "Lille", "zone": "CET", "drive": 240, "allows": "daily",
       "work_before_leaving": 20},
      \{"place": "Luxembourg", "zone": "CET", "drive": 220, "allows": "daily",
       "work_before_leaving": 20},
      \{"place": "Basel", "zone": "CET", "drive": 230}]
    """
  stdout = """
    Plan found. The tour ends Sun 2027-10-31 10:50 +01:00.

    From                         To                           Length  Cont.   Day   Week  2 weeks  Owed  Activity
    Fri 2027-10-29 08:00 +01:00  Fri 2027-10-29 13:00 +02:00    4:00   4:00  4:00   4:00     4:00  0:00  drive London to Lille
    Fri 2027-10-29 13:00 +02:00  Sat 2027-10-30 06:40 +02:00   17:40   0:00  0:00   4:00     4:00  0:00  daily rest at Lille
    Sat 2027-10-30 06:40 +02:00  Sat 2027-10-30 07:00 +02:00    0:20   0:00  0:00   4:00     4:00  0:00  work at Lille
    Sat 2027-10-30 07:00 +02:00  Sat 2027-10-30 10:40 +02:00    3:40   3:40  3:40   7:40     7:40  0:00  drive Lille to Luxembourg
    Sat 2027-10-30 10:40 +02:00  Sun 2027-10-31 06:40 +01:00   21:00   0:00  0:00   7:40     7:40  0:00  daily rest at Luxembourg
    Sun 2027-10-31 06:40 +01:00  Sun 2027-10-31 07:00 +01:00    0:20   0:00  0:00   7:40     7:40  0:00  work at Luxembourg
    Sun 2027-10-31 07:00 +01:00  Sun 2027-10-31 10:50 +01:00    3:50   3:50  3:50  11:30    11:30  0:00  drive Luxembourg to Basel

    The next daily rest, of 11:00, has to begin by Sun 2027-10-31 19:40 +01:00.
    The next weekly rest, of 45:00, has to begin by Thu 2027-11-04 08:00 +01:00.

    """
  with_tool(() => {
    result = run_tour(
      itinerary,
      driving: `{"continuous": 270, "daily": 300, "weekly": 3360, "two_weeks": 5400}`,
    )
    expect result == CommandResult { stdout }
  })
}

test "a hold shortens the stay before a fixed departure, which is named if it's early"
    with scenarios {
  itinerary = """
    "start": "2027-05-04 08:00",
    "quiet_hours": \{"from": "22:00", "until": "07:00"},
    "stops": [
      \{"place": "London", "zone": "UK", "depart": "2027-05-04 08:00"},
      \{"place": "Lancaster", "zone": "UK", "drive": 260, "allows": "break"},
      \{"place": "Stirling", "zone": "UK", "drive": 200, "allows": "daily"},
      \{"place": "Oban", "zone": "UK", "drive": 140, "allows": "daily",
       "depart": "2027-05-06 06:30"},
      \{"place": "Glasgow", "zone": "UK", "drive": 150}]
    """
  stdout = """
    Plan found. The tour ends Thu 2027-05-06 09:00 +01:00.

    From                         To                           Length  Cont.   Day   Week  2 weeks  Owed  Activity
    Tue 2027-05-04 08:00 +01:00  Tue 2027-05-04 12:20 +01:00    4:20   4:20  4:20   4:20     4:20  0:00  drive London to Lancaster
    Tue 2027-05-04 12:20 +01:00  Tue 2027-05-04 13:05 +01:00    0:45   0:00  4:20   4:20     4:20  0:00  break at Lancaster
    Tue 2027-05-04 13:05 +01:00  Tue 2027-05-04 16:25 +01:00    3:20   3:20  7:40   7:40     7:40  0:00  drive Lancaster to Stirling
    Tue 2027-05-04 16:25 +01:00  Wed 2027-05-05 07:00 +01:00   14:35   0:00  0:00   7:40     7:40  0:00  daily rest at Stirling
    Wed 2027-05-05 07:00 +01:00  Wed 2027-05-05 09:20 +01:00    2:20   2:20  2:20  10:00    10:00  0:00  drive Stirling to Oban
    Wed 2027-05-05 09:20 +01:00  Thu 2027-05-06 06:30 +01:00   21:10   0:00  0:00  10:00    10:00  0:00  daily rest at Oban
    Thu 2027-05-06 06:30 +01:00  Thu 2027-05-06 09:00 +01:00    2:30   2:30  2:30  12:30    12:30  0:00  drive Oban to Glasgow

    The next daily rest, of 11:00, has to begin by Thu 2027-05-06 19:30 +01:00.
    The next weekly rest, of 45:00, has to begin by Mon 2027-05-10 08:00 +01:00.
    The coach leaves Oban in quiet hours, Thu 2027-05-06 06:30 +01:00.

    """
  with_tool(() => expect run_tour(itinerary) == CommandResult { stdout })
}

test "the first stop is held until the clocks jump out of quiet hours" with scenarios {
  itinerary = """
    "history": \{"zone": "CET", "from": "2027-03-27 04:00",
      "periods": [
        \{"activity": "drive", "until": "2027-03-27 08:30"},
        \{"activity": "rest", "until": "2027-03-27 09:15"},
        \{"activity": "drive", "until": "2027-03-27 13:45"},
        \{"activity": "rest", "until": "2027-03-27 20:00"}]},
    "start": "2027-03-27 20:00",
    "quiet_hours": \{"from": "00:00", "until": "02:30"},
    "stops": [
      \{"place": "Munich", "zone": "CET"},
      \{"place": "Salzburg", "zone": "CET", "drive": 110}]
    """
  stdout = """
    Plan found. The tour ends Sun 2027-03-28 04:50 +02:00.

    From                         To                           Length  Cont.   Day   Week  2 weeks  Owed  Activity
    Sat 2027-03-27 13:45 +01:00  Sun 2027-03-28 03:00 +02:00   12:15   0:00  0:00   9:00     9:00  0:00  daily rest at Munich
    Sun 2027-03-28 03:00 +02:00  Sun 2027-03-28 04:50 +02:00    1:50   1:50  1:50  10:50    10:50  0:00  drive Munich to Salzburg

    The next daily rest, of 11:00, has to begin by Sun 2027-03-28 16:00 +02:00.
    The next weekly rest, of 45:00, has to begin by Fri 2027-04-02 05:00 +02:00.

    """
  with_tool(() => expect run_tour(itinerary) == CommandResult { stdout })
}

test "a night drive sets off, and carries on after a break, in quiet hours" with scenarios {
  itinerary = """
    "start": "2027-05-04 22:30",
    "quiet_hours": \{"from": "22:00", "until": "07:00"},
    "stops": [
      \{"place": "London", "zone": "UK"},
      \{"place": "Lancaster", "zone": "UK", "drive": 260, "allows": "break"},
      \{"place": "Glasgow", "zone": "UK", "drive": 180}]
    """
  stdout = """
    Plan found. The tour ends Wed 2027-05-05 06:35 +01:00.

    From                         To                           Length  Cont.   Day  Week  2 weeks  Owed  Activity
    Tue 2027-05-04 22:30 +01:00  Wed 2027-05-05 02:50 +01:00    4:20   4:20  4:20  4:20     4:20  0:00  drive London to Lancaster
    Wed 2027-05-05 02:50 +01:00  Wed 2027-05-05 03:35 +01:00    0:45   0:00  4:20  4:20     4:20  0:00  break at Lancaster
    Wed 2027-05-05 03:35 +01:00  Wed 2027-05-05 06:35 +01:00    3:00   3:00  7:20  7:20     7:20  0:00  drive Lancaster to Glasgow

    The next daily rest, of 11:00, has to begin by Wed 2027-05-05 11:30 +01:00.
    The next weekly rest, of 45:00, has to begin by Mon 2027-05-10 22:30 +01:00.

    """
  with_tool(() => expect run_tour(itinerary) == CommandResult { stdout })
}

test "quiet hours can't end as they begin" with scenarios {
  itinerary = """
    "start": "2027-05-04 09:00",
    "quiet_hours": \{"from": "07:00", "until": "07:00"},
    "stops": [
      \{"place": "York", "zone": "UK"},
      \{"place": "Leeds", "zone": "UK", "drive": 60}]
    """
  stderr = "restplan: quiet_hours: from and until must differ\n"
  with_tool(() => expect run_tour(itinerary) == CommandResult { exit_code: 2, stderr })
}

test "quiet hours need an end" with scenarios {
  itinerary = """
    "start": "2027-05-04 09:00",
    "quiet_hours": \{"from": "22:00"},
    "stops": [
      \{"place": "York", "zone": "UK"},
      \{"place": "Leeds", "zone": "UK", "drive": 60}]
    """
  stderr = "restplan: quiet_hours.until: is needed\n"
  with_tool(() => expect run_tour(itinerary) == CommandResult { exit_code: 2, stderr })
}
