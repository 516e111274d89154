// What a plan does with the time that a tour can spare.
import server/scenarios { CommandResult }
import ../main { with_tool }
import ./given {
  run_tour, three_reduced_nights, two_extended_days, uk_in_summer, unsplit_breaks, unsplit_nights,
}

test "a shortened rest gets the hours that the next night can spare" with scenarios {
  itinerary = """
    "start": "2027-05-03 08:00",
    "stops": [
      \{"place": "York", "zone": "UK", "depart": "2027-05-03 08:00"},
      \{"place": "Leeds", "zone": "UK", "drive": 60, "allows": "daily",
       "depart": "2027-05-08 21:00"},
      \{"place": "Perth", "zone": "UK", "drive": 270, "allows": "weekly"},
      \{"place": "Oban", "zone": "UK", "drive": 180, "allows": "daily",
       "depart": "2027-05-11 11:00"},
      \{"place": "Ayr", "zone": "UK", "drive": 270, "allows": "break"},
      \{"place": "Hull", "zone": "UK", "drive": 270}]
    """
  stdout = """
    Plan found. The tour ends Tue 2027-05-11 20:45 +01:00.

    From                         To                           Length  Cont.   Day   Week  2 weeks  Owed  Activity
    Mon 2027-05-03 08:00 +01:00  Mon 2027-05-03 09:00 +01:00    1:00   1:00  1:00   1:00     1:00  0:00  drive York to Leeds
    Mon 2027-05-03 09:00 +01:00  Sat 2027-05-08 21:00 +01:00  132:00   0:00  0:00   1:00     1:00  0:00  daily rest at Leeds
    Sat 2027-05-08 21:00 +01:00  Sun 2027-05-09 01:30 +01:00    4:30   4:30  4:30   5:30     5:30  0:00  drive Leeds to Perth
    Sun 2027-05-09 01:30 +01:00  Mon 2027-05-10 21:00 +01:00   43:30   0:00  0:00   0:00     5:30  1:30  weekly rest (shortened to 43:30) at Perth, leaves debt 1
    Mon 2027-05-10 21:00 +01:00  Tue 2027-05-11 00:00 +01:00    3:00   3:00  3:00   3:00     8:30  1:30  drive Perth to Oban
    Tue 2027-05-11 00:00 +01:00  Tue 2027-05-11 11:00 +01:00   11:00   0:00  0:00   3:00     8:30  1:30  daily rest at Oban
    Tue 2027-05-11 11:00 +01:00  Tue 2027-05-11 15:30 +01:00    4:30   4:30  4:30   7:30    13:00  1:30  drive Oban to Ayr
    Tue 2027-05-11 15:30 +01:00  Tue 2027-05-11 16:15 +01:00    0:45   0:00  4:30   7:30    13:00  1:30  break at Ayr
    Tue 2027-05-11 16:15 +01:00  Tue 2027-05-11 20:45 +01:00    4:30   4:30  9:00  12:00    17:30  1:30  drive Ayr to Hull

    Debt  Length  Cause                     Deadline                     Status
    1       1:30  the weekly rest at Perth  Mon 2027-05-31 00:00 +01:00  still owed after the tour

    The next daily rest, of 11:00, has to begin by Wed 2027-05-12 00:00 +01:00.
    The next weekly rest, of 45:00, has to begin by Sun 2027-05-16 21:00 +01:00.

    """
  with_tool(() => {
    result = run_tour(
      itinerary,
      zones: uk_in_summer,
      breaks: unsplit_breaks,
      daily_rest: unsplit_nights,
      repayment_after: none,
    )
    expect result == CommandResult { stdout }
  })
}

test "a shortened rest that ends the history gets spare hours too" with scenarios {
  itinerary = """
    "history": \{"zone": "UK", "from": "2027-05-03 08:00",
      "periods": [
        \{"activity": "drive", "until": "2027-05-03 12:00"},
        \{"activity": "rest", "until": "2027-05-04 08:00"},
        \{"activity": "drive", "until": "2027-05-04 12:00"},
        \{"activity": "rest", "until": "2027-05-05 08:00"},
        \{"activity": "drive", "until": "2027-05-05 12:00"},
        \{"activity": "rest", "until": "2027-05-06 08:00"},
        \{"activity": "drive", "until": "2027-05-06 12:00"},
        \{"activity": "rest", "until": "2027-05-07 08:00"},
        \{"activity": "drive", "until": "2027-05-07 12:00"},
        \{"activity": "rest", "until": "2027-05-08 08:00"},
        \{"activity": "drive", "until": "2027-05-08 12:00"},
        \{"activity": "rest", "until": "2027-05-08 18:00"}]},
    "start": "2027-05-08 18:00",
    "stops": [
      \{"place": "York", "zone": "UK"},
      \{"place": "Perth", "zone": "UK", "drive": 270, "allows": "daily",
       "depart": "2027-05-10 20:00"},
      \{"place": "Oban", "zone": "UK", "drive": 180, "allows": "break"},
      \{"place": "Ayr", "zone": "UK", "drive": 180}]
    """
  stdout = """
    Plan found. The tour ends Tue 2027-05-11 02:45 +01:00.

    From                         To                           Length  Cont.   Day   Week  2 weeks  Owed  Activity
    Sat 2027-05-08 12:00 +01:00  Mon 2027-05-10 04:30 +01:00   40:30   0:00  0:00   0:00    24:00  4:30  weekly rest (shortened to 40:30) at York, leaves debt 1
    Mon 2027-05-10 04:30 +01:00  Mon 2027-05-10 09:00 +01:00    4:30   4:30  4:30   4:30    28:30  4:30  drive York to Perth
    Mon 2027-05-10 09:00 +01:00  Mon 2027-05-10 20:00 +01:00   11:00   0:00  0:00   4:30    28:30  4:30  daily rest at Perth
    Mon 2027-05-10 20:00 +01:00  Mon 2027-05-10 23:00 +01:00    3:00   3:00  3:00   7:30    31:30  4:30  drive Perth to Oban
    Mon 2027-05-10 23:00 +01:00  Mon 2027-05-10 23:45 +01:00    0:45   0:00  3:00   7:30    31:30  4:30  break at Oban
    Mon 2027-05-10 23:45 +01:00  Tue 2027-05-11 02:45 +01:00    3:00   3:00  6:00  10:30    34:30  4:30  drive Oban to Ayr

    Debt  Length  Cause                    Deadline                     Status
    1       4:30  the weekly rest at York  Mon 2027-05-31 00:00 +01:00  still owed after the tour

    The next daily rest, of 11:00, has to begin by Tue 2027-05-11 09:00 +01:00.
    The next weekly rest, of 45:00, has to begin by Sun 2027-05-16 04:30 +01:00.

    """
  with_tool(() => {
    result = run_tour(
      itinerary,
      zones: uk_in_summer,
      breaks: unsplit_breaks,
      daily_rest: unsplit_nights,
      repayment_after: none,
    )
    expect result == CommandResult { stdout }
  })
}

test "Sunday night is spent at the hotel, and not at the services" with scenarios {
  itinerary = """
    "start": "2027-05-09 08:00",
    "stops": [
      \{"place": "London", "zone": "UK", "depart": "2027-05-09 08:00"},
      \{"place": "Chester", "zone": "UK", "drive": 210, "allows": "weekly"},
      \{"place": "Tebay Services", "zone": "UK", "drive": 90, "allows": "break",
       "depart": "2027-05-10 09:00"},
      \{"place": "Perth", "zone": "UK", "drive": 210, "allows": "daily",
       "depart": "2027-05-11 08:00"},
      \{"place": "Inverness", "zone": "UK", "drive": 120}]
    """
  stdout = """
    Plan found. The tour ends Tue 2027-05-11 10:00 +01:00.

    From                         To                           Length  Cont.   Day  Week  2 weeks  Owed  Activity
    Sun 2027-05-09 08:00 +01:00  Sun 2027-05-09 11:30 +01:00    3:30   3:30  3:30  3:30     3:30  0:00  drive London to Chester
    Sun 2027-05-09 11:30 +01:00  Mon 2027-05-10 06:45 +01:00   19:15   0:00  0:00  0:00     3:30  0:00  daily rest at Chester
    Mon 2027-05-10 06:45 +01:00  Mon 2027-05-10 08:15 +01:00    1:30   1:30  1:30  1:30     5:00  0:00  drive Chester to Tebay Services
    Mon 2027-05-10 08:15 +01:00  Mon 2027-05-10 09:00 +01:00    0:45   0:00  1:30  1:30     5:00  0:00  break at Tebay Services
    Mon 2027-05-10 09:00 +01:00  Mon 2027-05-10 12:30 +01:00    3:30   3:30  5:00  5:00     8:30  0:00  drive Tebay Services to Perth
    Mon 2027-05-10 12:30 +01:00  Tue 2027-05-11 08:00 +01:00   19:30   0:00  0:00  5:00     8:30  0:00  daily rest at Perth
    Tue 2027-05-11 08:00 +01:00  Tue 2027-05-11 10:00 +01:00    2:00   2:00  2:00  7:00    10:30  0:00  drive Perth to Inverness

    The next daily rest, of 11:00, has to begin by Tue 2027-05-11 21:00 +01:00.
    The next weekly rest, of 45:00, has to begin by Sat 2027-05-15 08:00 +01:00.
    Extended days left this week: 2 of 2.
    Reduced daily rests left: 3 of 3.

    """
  with_tool(() => {
    result = run_tour(
      itinerary,
      zones: uk_in_summer,
      driving: two_extended_days,
      daily_rest: three_reduced_nights,
      repayment_after: none,
    )
    expect result == CommandResult { stdout }
  })
}

test "a tour with days to spare shortens no rest" with scenarios {
  itinerary = """
    "start": "2027-05-06 08:00",
    "stops": [
      \{"place": "London", "zone": "UK"},
      \{"place": "Warwick", "zone": "UK", "drive": 150, "allows": "break"},
      \{"place": "Kendal", "zone": "UK", "drive": 210, "allows": "daily"},
      \{"place": "Stirling", "zone": "UK", "drive": 150, "allows": "weekly"},
      \{"place": "Inverness", "zone": "UK", "drive": 120, "allows": "daily"},
      \{"place": "Lairg", "zone": "UK", "drive": 90, "allows": "break"},
      \{"place": "Thurso", "zone": "UK", "drive": 150, "allows": "daily",
       "depart": "2027-05-16 08:00"},
      \{"place": "Wick", "zone": "UK", "drive": 120}]
    """
  stdout = """
    Plan found. The tour ends Sun 2027-05-16 10:00 +01:00.

    From                         To                           Length  Cont.   Day  Week  2 weeks  Owed  Activity
    Thu 2027-05-06 08:00 +01:00  Thu 2027-05-06 10:30 +01:00    2:30   2:30  2:30  2:30     2:30  0:00  drive London to Warwick
    Thu 2027-05-06 10:30 +01:00  Thu 2027-05-06 11:15 +01:00    0:45   0:00  2:30  2:30     2:30  0:00  break at Warwick
    Thu 2027-05-06 11:15 +01:00  Thu 2027-05-06 14:45 +01:00    3:30   3:30  6:00  6:00     6:00  0:00  drive Warwick to Kendal
    Thu 2027-05-06 14:45 +01:00  Thu 2027-05-06 15:30 +01:00    0:45   0:00  6:00  6:00     6:00  0:00  break at Kendal
    Thu 2027-05-06 15:30 +01:00  Thu 2027-05-06 18:00 +01:00    2:30   2:30  8:30  8:30     8:30  0:00  drive Kendal to Stirling
    Thu 2027-05-06 18:00 +01:00  Mon 2027-05-10 10:00 +01:00   88:00   0:00  0:00  0:00     8:30  0:00  weekly rest at Stirling
    Mon 2027-05-10 10:00 +01:00  Mon 2027-05-10 12:00 +01:00    2:00   2:00  2:00  2:00    10:30  0:00  drive Stirling to Inverness
    Mon 2027-05-10 12:00 +01:00  Mon 2027-05-10 13:30 +01:00    1:30   3:30  3:30  3:30    12:00  0:00  drive Inverness to Lairg
    Mon 2027-05-10 13:30 +01:00  Mon 2027-05-10 14:15 +01:00    0:45   0:00  3:30  3:30    12:00  0:00  break at Lairg
    Mon 2027-05-10 14:15 +01:00  Mon 2027-05-10 16:45 +01:00    2:30   2:30  6:00  6:00    14:30  0:00  drive Lairg to Thurso
    Mon 2027-05-10 16:45 +01:00  Sun 2027-05-16 08:00 +01:00  135:15   0:00  0:00  6:00    14:30  0:00  daily rest at Thurso
    Sun 2027-05-16 08:00 +01:00  Sun 2027-05-16 10:00 +01:00    2:00   2:00  2:00  8:00    16:30  0:00  drive Thurso to Wick

    The next daily rest, of 11:00, has to begin by Sun 2027-05-16 21:00 +01:00.
    The next weekly rest, of 45:00, has to begin by Sun 2027-05-16 10:00 +01:00.
    Extended days left this week: 2 of 2.
    Reduced daily rests left: 3 of 3.

    """
  with_tool(() => {
    result = run_tour(
      itinerary,
      zones: uk_in_summer,
      driving: two_extended_days,
      daily_rest: three_reduced_nights,
      repayment_after: none,
    )
    expect result == CommandResult { stdout }
  })
}

test "a tour with days to spare reduces no rest" with scenarios {
  itinerary = """
    "start": "2027-05-08 08:00",
    "stops": [
      \{"place": "London", "zone": "UK", "depart": "2027-05-08 08:00"},
      \{"place": "Chester", "zone": "UK", "drive": 210, "allows": "daily"},
      \{"place": "Kendal", "zone": "UK", "drive": 90, "allows": "weekly"},
      \{"place": "Carlisle", "zone": "UK", "drive": 60, "allows": "daily"},
      \{"place": "Stirling", "zone": "UK", "drive": 120, "allows": "break",
       "depart": "2027-05-18 10:00"},
      \{"place": "Oban", "zone": "UK", "drive": 120}]
    """
  stdout = """
    Plan found. The tour ends Tue 2027-05-18 12:00 +01:00.

    From                         To                           Length  Cont.   Day  Week  2 weeks  Owed  Activity
    Sat 2027-05-08 08:00 +01:00  Sat 2027-05-08 11:30 +01:00    3:30   3:30  3:30  3:30     3:30  0:00  drive London to Chester
    Sat 2027-05-08 11:30 +01:00  Sat 2027-05-08 12:15 +01:00    0:45   0:00  3:30  3:30     3:30  0:00  break at Chester
    Sat 2027-05-08 12:15 +01:00  Sat 2027-05-08 13:45 +01:00    1:30   1:30  5:00  5:00     5:00  0:00  drive Chester to Kendal
    Sat 2027-05-08 13:45 +01:00  Tue 2027-05-18 06:15 +01:00  232:30   0:00  0:00  0:00     0:00  0:00  weekly rest at Kendal
    Tue 2027-05-18 06:15 +01:00  Tue 2027-05-18 07:15 +01:00    1:00   1:00  1:00  1:00     1:00  0:00  drive Kendal to Carlisle
    Tue 2027-05-18 07:15 +01:00  Tue 2027-05-18 09:15 +01:00    2:00   3:00  3:00  3:00     3:00  0:00  drive Carlisle to Stirling
    Tue 2027-05-18 09:15 +01:00  Tue 2027-05-18 10:00 +01:00    0:45   0:00  3:00  3:00     3:00  0:00  break at Stirling
    Tue 2027-05-18 10:00 +01:00  Tue 2027-05-18 12:00 +01:00    2:00   2:00  5:00  5:00     5:00  0:00  drive Stirling to Oban

    The next daily rest, of 11:00, has to begin by Tue 2027-05-18 19:15 +01:00.
    The next weekly rest, of 45:00, has to begin by Mon 2027-05-24 06:15 +01:00.
    Extended days left this week: 2 of 2.
    Reduced daily rests left: 3 of 3.

    """
  with_tool(() => {
    result = run_tour(
      itinerary,
      zones: uk_in_summer,
      driving: two_extended_days,
      daily_rest: three_reduced_nights,
      repayment_after: none,
    )
    expect result == CommandResult { stdout }
  })
}
