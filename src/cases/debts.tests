// Where and when debts are repaid.
import server/scenarios { CommandResult }
import ../main { run_changed, with_tool }
import ./given { run_tour, shortened_nights, uk_in_winter, unsplit_breaks }

test "a debt is repaid at the hotel, and not at the services after it" with scenarios {
  itinerary = """
    "history": \{"zone": "UK", "from": "2027-01-10 08:00",
      "debts": [\{"minutes": 120, "due": "2027-01-11 00:00"}]},
    "start": "2027-01-10 08:00",
    "stops": [
      \{"zone": "UK", "place": "London", "depart": "2027-01-10 08:00"},
      \{"zone": "UK", "place": "Warwick", "drive": 100, "allows": "daily"},
      \{"zone": "UK", "place": "Keele Services", "drive": 80, "allows": "break"},
      \{"zone": "UK", "place": "Carlisle", "drive": 200}]
    """
  stdout = """
    Plan found. The tour ends Mon 2027-01-11 02:05 +00:00.

    From                         To                           Length  Cont.   Day  Week  2 weeks  Owed  Activity
    Sun 2027-01-10 08:00 +00:00  Sun 2027-01-10 09:40 +00:00    1:40   1:40  1:40  1:40     1:40  2:00  drive London to Warwick
    Sun 2027-01-10 09:40 +00:00  Sun 2027-01-10 20:40 +00:00   11:00   0:00  1:40  1:40     1:40  0:00  break at Warwick, repays debt 1
    Sun 2027-01-10 20:40 +00:00  Sun 2027-01-10 22:00 +00:00    1:20   1:20  3:00  3:00     3:00  0:00  drive Warwick to Keele Services
    Sun 2027-01-10 22:00 +00:00  Sun 2027-01-10 22:45 +00:00    0:45   0:00  3:00  3:00     3:00  0:00  break at Keele Services
    Sun 2027-01-10 22:45 +00:00  Mon 2027-01-11 00:00 +00:00    1:15   1:15  4:15  4:15     4:15  0:00  drive Keele Services to Carlisle
    Mon 2027-01-11 00:00 +00:00  Mon 2027-01-11 02:05 +00:00    2:05   3:20  6:20  2:05     6:20  0:00  drive Keele Services to Carlisle

    Debt  Length  Cause             Deadline                     Status
    1       2:00  history.debts[0]  Mon 2027-01-11 00:00 +00:00  repaid from Sun 2027-01-10 18:40 +00:00 to Sun 2027-01-10 20:40 +00:00

    The next daily rest, of 11:00, has to begin by Mon 2027-01-11 08:00 +00:00.
    The next weekly rest, of 45:00, has to begin by Sat 2027-01-16 08:00 +00:00.

    """
  with_tool(() => {
    result = run_tour(
      itinerary,
      zones: uk_in_winter,
      breaks: unsplit_breaks,
      daily_rest: `{"minimum": 660, "start_within": 1440}`,
    )
    expect result == CommandResult { stdout }
  })
}

test "no plan exists if only a stop for breaks could repay a debt in time" with scenarios {
  itinerary = """
    "history": \{"zone": "UK", "from": "2027-01-10 08:00",
      "debts": [\{"minutes": 120, "due": "2027-01-10 22:00"}]},
    "start": "2027-01-10 08:00",
    "stops": [
      \{"zone": "UK", "place": "London", "depart": "2027-01-10 08:00"},
      \{"zone": "UK", "place": "Keele Services", "drive": 180, "allows": "break"},
      \{"zone": "UK", "place": "Preston", "drive": 80}]
    """
  stdout = """
    No plan exists. However the rests are placed, the driver can't go on from Keele Services (stops[1]) to Preston without breaking:
    - the deadline for the debt from history.debts[0]

    """
  with_tool(() => {
    result = run_tour(
      itinerary,
      zones: uk_in_winter,
      breaks: unsplit_breaks,
      daily_rest: `{"minimum": 660, "start_within": 1440}`,
    )
    expect result == CommandResult { exit_code: 1, stdout }
  })
}

test "a long stay at a stop for breaks leaves a debt owed" with scenarios {
  itinerary = """
    "history": \{"zone": "UK", "from": "2027-01-10 08:00",
      "debts": [\{"minutes": 30, "due": "2027-01-25 00:00"}]},
    "start": "2027-01-10 08:00",
    "stops": [
      \{"zone": "UK", "place": "London", "depart": "2027-01-10 08:00"},
      \{"zone": "UK", "place": "Keele Services", "drive": 180, "allows": "break",
       "depart": "2027-01-10 12:30"},
      \{"zone": "UK", "place": "Carlisle", "drive": 150}]
    """
  stdout = """
    Plan found. The tour ends Sun 2027-01-10 15:00 +00:00.

    From                         To                           Length  Cont.   Day  Week  2 weeks  Owed  Activity
    Sun 2027-01-10 08:00 +00:00  Sun 2027-01-10 11:00 +00:00    3:00   3:00  3:00  3:00     3:00  0:30  drive London to Keele Services
    Sun 2027-01-10 11:00 +00:00  Sun 2027-01-10 12:30 +00:00    1:30   0:00  3:00  3:00     3:00  0:30  break at Keele Services
    Sun 2027-01-10 12:30 +00:00  Sun 2027-01-10 15:00 +00:00    2:30   2:30  5:30  5:30     5:30  0:30  drive Keele Services to Carlisle

    Debt  Length  Cause             Deadline                     Status
    1       0:30  history.debts[0]  Mon 2027-01-25 00:00 +00:00  still owed after the tour

    The next daily rest, of 11:00, has to begin by Sun 2027-01-10 21:00 +00:00.
    The next weekly rest, of 45:00, has to begin by Sat 2027-01-16 08:00 +00:00.

    """
  with_tool(() => {
    result = run_tour(itinerary, zones: uk_in_winter, repayment_after: none)
    expect result == CommandResult { stdout }
  })
}

test "a break repays a debt at a stop that allows a daily rest" with scenarios {
  itinerary = """
    "history": \{"zone": "UK", "from": "2027-01-10 08:00",
      "debts": [\{"minutes": 30, "due": "2027-01-25 00:00"}]},
    "start": "2027-01-10 08:00",
    "stops": [
      \{"zone": "UK", "place": "London", "depart": "2027-01-10 08:00"},
      \{"zone": "UK", "place": "Keele Services", "drive": 180, "allows": "daily",
       "depart": "2027-01-10 12:30"},
      \{"zone": "UK", "place": "Carlisle", "drive": 150}]
    """
  stdout = """
    Plan found. The tour ends Sun 2027-01-10 15:00 +00:00.

    From                         To                           Length  Cont.   Day  Week  2 weeks  Owed  Activity
    Sun 2027-01-10 08:00 +00:00  Sun 2027-01-10 11:00 +00:00    3:00   3:00  3:00  3:00     3:00  0:30  drive London to Keele Services
    Sun 2027-01-10 11:00 +00:00  Sun 2027-01-10 12:30 +00:00    1:30   0:00  3:00  3:00     3:00  0:00  break at Keele Services, repays debt 1
    Sun 2027-01-10 12:30 +00:00  Sun 2027-01-10 15:00 +00:00    2:30   2:30  5:30  5:30     5:30  0:00  drive Keele Services to Carlisle

    Debt  Length  Cause             Deadline                     Status
    1       0:30  history.debts[0]  Mon 2027-01-25 00:00 +00:00  repaid from Sun 2027-01-10 11:45 +00:00 to Sun 2027-01-10 12:15 +00:00

    The next daily rest, of 11:00, has to begin by Sun 2027-01-10 21:00 +00:00.
    The next weekly rest, of 45:00, has to begin by Sat 2027-01-16 08:00 +00:00.

    """
  with_tool(() => {
    result = run_tour(itinerary, zones: uk_in_winter, repayment_after: none)
    expect result == CommandResult { stdout }
  })
}

test "a short night is repaid the next night, and not during lunch" with scenarios {
  itinerary = """
    "history": \{"zone": "UK", "from": "2027-01-12 17:00", "debts": []},
    "start": "2027-01-12 17:00",
    "stops": [
      \{"zone": "UK", "place": "London", "depart": "2027-01-12 17:00"},
      \{"zone": "UK", "place": "Leeds", "drive": 240, "allows": "daily",
       "depart": "2027-01-13 07:00"},
      \{"zone": "UK", "place": "Alnwick", "drive": 150, "allows": "break",
       "depart": "2027-01-13 12:30"},
      \{"zone": "UK", "place": "Edinburgh", "drive": 120, "allows": "weekly",
       "depart": "2027-01-14 08:00"},
      \{"zone": "UK", "place": "Perth", "drive": 60}]
    """
  stdout = """
    Plan found. The tour ends Thu 2027-01-14 09:00 +00:00.

    From                         To                           Length  Cont.   Day  Week  2 weeks  Owed  Activity
    Tue 2027-01-12 17:00 +00:00  Tue 2027-01-12 21:00 +00:00    4:00   4:00  4:00  4:00     4:00  0:00  drive London to Leeds
    Tue 2027-01-12 21:00 +00:00  Wed 2027-01-13 07:00 +00:00   10:00   0:00  0:00  4:00     4:00  1:00  daily rest (shortened to 10:00) at Leeds, leaves debt 1
    Wed 2027-01-13 07:00 +00:00  Wed 2027-01-13 09:30 +00:00    2:30   2:30  2:30  6:30     6:30  1:00  drive Leeds to Alnwick
    Wed 2027-01-13 09:30 +00:00  Wed 2027-01-13 12:30 +00:00    3:00   0:00  2:30  6:30     6:30  1:00  break at Alnwick
    Wed 2027-01-13 12:30 +00:00  Wed 2027-01-13 14:30 +00:00    2:00   2:00  4:30  8:30     8:30  1:00  drive Alnwick to Edinburgh
    Wed 2027-01-13 14:30 +00:00  Thu 2027-01-14 08:00 +00:00   17:30   0:00  0:00  8:30     8:30  0:00  daily rest at Edinburgh, repays debt 1
    Thu 2027-01-14 08:00 +00:00  Thu 2027-01-14 09:00 +00:00    1:00   1:00  1:00  9:30     9:30  0:00  drive Edinburgh to Perth

    Debt  Length  Cause                    Deadline                     Status
    1       1:00  the daily rest at Leeds  Mon 2027-01-25 00:00 +00:00  repaid from Thu 2027-01-14 01:30 +00:00 to Thu 2027-01-14 02:30 +00:00

    The next daily rest, of 11:00, has to begin by Thu 2027-01-14 21:00 +00:00.
    The next weekly rest, of 45:00, has to begin by Mon 2027-01-18 17:00 +00:00.

    """
  with_tool(() => {
    result =
      run_tour(itinerary, zones: uk_in_winter, daily_rest: shortened_nights, repayment_after: none)
    expect result == CommandResult { stdout }
  })
}

test "the history's last rest repays a listed debt with minutes before the start" with scenarios {
  itinerary = """
    "history": \{"zone": "UK", "from": "2027-01-09 14:00",
      "debts": [
        \{"minutes": 120, "due": "2027-01-11 00:00"},
        \{"minutes": 120, "due": "2027-01-18 00:00"}],
      "periods": [
        \{"activity": "drive", "until": "2027-01-09 18:00"},
        \{"activity": "rest", "until": "2027-01-10 08:00"}]},
    "start": "2027-01-10 08:00",
    "stops": [
      \{"zone": "UK", "place": "London", "depart": "2027-01-10 08:00"},
      \{"zone": "UK", "place": "Oxford", "drive": 90}]
    """
  stdout = """
    Plan found. The tour ends Sun 2027-01-10 09:30 +00:00.

    From                         To                           Length  Cont.   Day  Week  2 weeks  Owed  Activity
    Sat 2027-01-09 18:00 +00:00  Sun 2027-01-10 08:00 +00:00   14:00   0:00  0:00  4:00     4:00  2:00  daily rest at London, repays debt 1
    Sun 2027-01-10 08:00 +00:00  Sun 2027-01-10 09:30 +00:00    1:30   1:30  1:30  5:30     5:30  2:00  drive London to Oxford

    Debt  Length  Cause             Deadline                     Status
    1       2:00  history.debts[0]  Mon 2027-01-11 00:00 +00:00  repaid from Sun 2027-01-10 05:00 +00:00 to Sun 2027-01-10 07:00 +00:00
    2       2:00  history.debts[1]  Mon 2027-01-18 00:00 +00:00  still owed after the tour

    The next daily rest, of 11:00, has to begin by Sun 2027-01-10 21:00 +00:00.
    The next weekly rest, of 45:00, has to begin by Fri 2027-01-15 14:00 +00:00.

    """
  with_tool(() => {
    result = run_tour(itinerary, zones: uk_in_winter)
    expect result == CommandResult { stdout }
  })
}

test "a break in the history repays a debt, since it has no place" with scenarios {
  itinerary = """
    "history": \{"zone": "UK", "from": "2027-01-12 17:00",
      "periods": [
        \{"activity": "drive", "until": "2027-01-12 21:00"},
        \{"activity": "rest", "until": "2027-01-13 07:00", "counts_as": "daily"},
        \{"activity": "drive", "until": "2027-01-13 09:30"},
        \{"activity": "rest", "until": "2027-01-13 12:30", "counts_as": "break"},
        \{"activity": "drive", "until": "2027-01-13 14:30"},
        \{"activity": "rest", "until": "2027-01-14 08:00"}]},
    "start": "2027-01-14 08:00",
    "stops": [
      \{"zone": "UK", "place": "London", "depart": "2027-01-14 08:00"},
      \{"zone": "UK", "place": "Oxford", "drive": 90}]
    """
  stdout = """
    Plan found. The tour ends Thu 2027-01-14 09:30 +00:00.

    From                         To                           Length  Cont.   Day   Week  2 weeks  Owed  Activity
    Wed 2027-01-13 14:30 +00:00  Thu 2027-01-14 08:00 +00:00   17:30   0:00  0:00   8:30     8:30  0:00  daily rest at London
    Thu 2027-01-14 08:00 +00:00  Thu 2027-01-14 09:30 +00:00    1:30   1:30  1:30  10:00    10:00  0:00  drive London to Oxford

    The next daily rest, of 11:00, has to begin by Thu 2027-01-14 21:00 +00:00.
    The next weekly rest, of 45:00, has to begin by Mon 2027-01-18 17:00 +00:00.

    """
  with_tool(() => {
    result =
      run_tour(itinerary, zones: uk_in_winter, daily_rest: shortened_nights, repayment_after: none)
    expect result == CommandResult { stdout }
  })
}

test "a debt that's past its deadline rules the tour out" with scenarios {
  with_tool(() => {
    result = run_changed("03-29 00:00", "03-26 00:00")
    expect result.exit_code == 1
    expect result.stdout.contains("- the deadline for the debt from history.debts[0]\n")
  })
}
