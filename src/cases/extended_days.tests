// Days that pass `daily`, and the weeks that they are charged to.
import server/scenarios { CommandResult }
import ../main { with_tool }
import ./given { run_tour, three_reduced_nights, two_extended_days }

test "a day is extended, and the history's long day counts too" with scenarios {
  itinerary = """
    "history": \{"zone": "UK", "from": "2027-05-04 06:00",
      "periods": [
        \{"activity": "drive", "until": "2027-05-04 10:30"},
        \{"activity": "rest", "until": "2027-05-04 11:15"},
        \{"activity": "drive", "until": "2027-05-04 15:45"},
        \{"activity": "rest", "until": "2027-05-04 16:30"},
        \{"activity": "drive", "until": "2027-05-04 17:00"},
        \{"activity": "rest", "until": "2027-05-05 07:00"}]},
    "start": "2027-05-05 07:00",
    "stops": [
      \{"place": "London", "zone": "UK", "depart": "2027-05-05 07:00"},
      \{"place": "Lancaster", "zone": "UK", "drive": 260, "allows": "break",
       "depart": "2027-05-05 12:05"},
      \{"place": "Stirling", "zone": "UK", "drive": 190, "allows": "break",
       "depart": "2027-05-05 16:00"},
      \{"place": "Pitlochry", "zone": "UK", "drive": 80},
      \{"place": "Newtonmore", "zone": "UK", "drive": 50},
      \{"place": "Aviemore", "zone": "UK", "drive": 20}]
    """
  stdout = """
    Plan found. The tour ends Wed 2027-05-05 18:30 +01:00.

    From                         To                           Length  Cont.    Day   Week  2 weeks  Owed  Activity
    Tue 2027-05-04 17:00 +01:00  Wed 2027-05-05 07:00 +01:00   14:00   0:00   0:00   9:30     9:30  0:00  daily rest at London
    Wed 2027-05-05 07:00 +01:00  Wed 2027-05-05 11:20 +01:00    4:20   4:20   4:20  13:50    13:50  0:00  drive London to Lancaster
    Wed 2027-05-05 11:20 +01:00  Wed 2027-05-05 12:05 +01:00    0:45   0:00   4:20  13:50    13:50  0:00  break at Lancaster
    Wed 2027-05-05 12:05 +01:00  Wed 2027-05-05 15:15 +01:00    3:10   3:10   7:30  17:00    17:00  0:00  drive Lancaster to Stirling
    Wed 2027-05-05 15:15 +01:00  Wed 2027-05-05 16:00 +01:00    0:45   0:00   7:30  17:00    17:00  0:00  break at Stirling
    Wed 2027-05-05 16:00 +01:00  Wed 2027-05-05 17:20 +01:00    1:20   1:20   8:50  18:20    18:20  0:00  drive Stirling to Pitlochry
    Wed 2027-05-05 17:20 +01:00  Wed 2027-05-05 18:10 +01:00    0:50   2:10   9:40  19:10    19:10  0:00  drive Pitlochry to Newtonmore (extended day)
    Wed 2027-05-05 18:10 +01:00  Wed 2027-05-05 18:30 +01:00    0:20   2:30  10:00  19:30    19:30  0:00  drive Newtonmore to Aviemore (extended day)

    The next daily rest, of 11:00, has to begin by Wed 2027-05-05 20:00 +01:00.
    The next weekly rest, of 45:00, has to begin by Mon 2027-05-10 06:00 +01:00.
    Extended days left this week: 0 of 2.

    """
  with_tool(() => {
    result = run_tour(itinerary, driving: two_extended_days)
    expect result == CommandResult { stdout }
  })
}

test "no plan exists if the history has used the week's extended days" with scenarios {
  itinerary = """
    "history": \{"zone": "UK", "from": "2027-05-03 06:00",
      "periods": [
        \{"activity": "drive", "until": "2027-05-03 10:30"},
        \{"activity": "rest", "until": "2027-05-03 11:15"},
        \{"activity": "drive", "until": "2027-05-03 15:45"},
        \{"activity": "rest", "until": "2027-05-03 16:30"},
        \{"activity": "drive", "until": "2027-05-03 17:00"},
        \{"activity": "rest", "until": "2027-05-04 06:00"},
        \{"activity": "drive", "until": "2027-05-04 10:30"},
        \{"activity": "rest", "until": "2027-05-04 11:15"},
        \{"activity": "drive", "until": "2027-05-04 15:45"},
        \{"activity": "rest", "until": "2027-05-04 16:30"},
        \{"activity": "drive", "until": "2027-05-04 17:00"},
        \{"activity": "rest", "until": "2027-05-05 07:00"}]},
    "start": "2027-05-05 07:00",
    "stops": [
      \{"place": "London", "zone": "UK", "depart": "2027-05-05 07:00"},
      \{"place": "Lancaster", "zone": "UK", "drive": 260, "allows": "break",
       "depart": "2027-05-05 12:05"},
      \{"place": "Stirling", "zone": "UK", "drive": 190, "allows": "break",
       "depart": "2027-05-05 16:00"},
      \{"place": "Pitlochry", "zone": "UK", "drive": 80},
      \{"place": "Newtonmore", "zone": "UK", "drive": 50},
      \{"place": "Aviemore", "zone": "UK", "drive": 20}]
    """
  stdout = """
    No plan exists. However the rests are placed, the driver can't go on from Pitlochry (stops[3]) to Newtonmore without breaking:
    - the limit of 9:00 on daily driving, with no extended day left

    """
  with_tool(() => {
    result = run_tour(itinerary, driving: two_extended_days)
    expect result == CommandResult { exit_code: 1, stdout }
  })
}

test "a plan waits, so that its extended day is charged to the new week" with scenarios {
  itinerary = """
    "history": \{"zone": "UK", "from": "2027-05-07 06:00",
      "periods": [
        \{"activity": "drive", "until": "2027-05-07 10:30"},
        \{"activity": "rest", "until": "2027-05-07 11:15"},
        \{"activity": "drive", "until": "2027-05-07 15:45"},
        \{"activity": "rest", "until": "2027-05-07 16:30"},
        \{"activity": "drive", "until": "2027-05-07 17:00"},
        \{"activity": "rest", "until": "2027-05-08 06:00"},
        \{"activity": "drive", "until": "2027-05-08 10:30"},
        \{"activity": "rest", "until": "2027-05-08 11:15"},
        \{"activity": "drive", "until": "2027-05-08 15:45"},
        \{"activity": "rest", "until": "2027-05-08 16:30"},
        \{"activity": "drive", "until": "2027-05-08 17:00"},
        \{"activity": "rest", "until": "2027-05-09 13:00"}]},
    "start": "2027-05-09 13:00",
    "stops": [
      \{"place": "Perth", "zone": "UK", "depart": "2027-05-09 13:00"},
      \{"place": "Charnock Richard", "zone": "UK", "drive": 270, "allows": "break",
       "depart": "2027-05-09 18:15"},
      \{"place": "Toddington", "zone": "UK", "drive": 240, "allows": "break"},
      \{"place": "London", "zone": "UK", "drive": 60}]
    """
  stdout = """
    Plan found. The tour ends Mon 2027-05-10 00:30 +01:00.

    From                         To                           Length  Cont.   Day   Week  2 weeks  Owed  Activity
    Sat 2027-05-08 17:00 +01:00  Sun 2027-05-09 13:00 +01:00   20:00   0:00  0:00  19:00    19:00  0:00  daily rest at Perth
    Sun 2027-05-09 13:00 +01:00  Sun 2027-05-09 17:30 +01:00    4:30   4:30  4:30  23:30    23:30  0:00  drive Perth to Charnock Richard
    Sun 2027-05-09 17:30 +01:00  Sun 2027-05-09 18:15 +01:00    0:45   0:00  4:30  23:30    23:30  0:00  break at Charnock Richard
    Sun 2027-05-09 18:15 +01:00  Sun 2027-05-09 22:15 +01:00    4:00   4:00  8:30  27:30    27:30  0:00  drive Charnock Richard to Toddington
    Sun 2027-05-09 22:15 +01:00  Sun 2027-05-09 23:30 +01:00    1:15   0:00  8:30  27:30    27:30  0:00  break at Toddington
    Sun 2027-05-09 23:30 +01:00  Mon 2027-05-10 00:00 +01:00    0:30   0:30  9:00  28:00    28:00  0:00  drive Toddington to London
    Mon 2027-05-10 00:00 +01:00  Mon 2027-05-10 00:30 +01:00    0:30   1:00  9:30   0:30    28:30  0:00  drive Toddington to London (extended day)

    The next daily rest, of 11:00, has to begin by Mon 2027-05-10 02:00 +01:00.
    The next weekly rest, of 45:00, has to begin by Thu 2027-05-13 06:00 +01:00.
    Extended days left this week: 1 of 2.
    Reduced daily rests left: 3 of 3.

    """
  with_tool(() => {
    result = run_tour(itinerary, driving: two_extended_days, daily_rest: three_reduced_nights)
    expect result == CommandResult { stdout }
  })
}
