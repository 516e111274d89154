// The limits on driving, and the breaks and rests that keep the driver within them.
import server/scenarios { CommandResult }
import ../main { run_changed, with_tool }
import ./given { run_tour, uk_in_summer }

test "a tour can't end too late for the next daily rest" with scenarios {
  with_tool(() => {
    stdout = """
      No plan exists. However the rests are placed, the driver can't end the tour at Milan (stops[8]) without breaking:
      - the time by which a daily rest is due

      """
    expect run_changed(`"work_on_arrival": 20}`, `"work_on_arrival": 580}`).exit_code == 0
    expect run_changed(`"work_on_arrival": 20}`, `"work_on_arrival": 581}`)
      == CommandResult { exit_code: 1, stdout }
  })
}

test "the hour that the clocks skip isn't rest" with scenarios {
  with_tool(() => {
    // Troyes is reached at 15:15, and has to be left 2:20 before this, after 11 hours of rest.
    expect run_changed("03-28 08:00", "03-28 05:35").exit_code == 0
    late = run_changed("03-28 08:00", "03-28 05:34")
    expect late.exit_code == 1 and late.stdout.contains("the fixed departure from Dijon")
  })
}

test "a break and a daily rest are each split in two" with scenarios {
  itinerary = """
    "start": "2027-05-04 08:00",
    "stops": [
      \{"place": "London", "zone": "UK", "depart": "2027-05-04 08:00"},
      \{"place": "Oxford", "zone": "UK", "drive": 100, "allows": "break",
       "depart": "2027-05-04 09:55"},
      \{"place": "Warwick", "zone": "UK", "drive": 60, "allows": "break",
       "depart": "2027-05-04 11:25"},
      \{"place": "Chester", "zone": "UK", "drive": 150, "allows": "daily",
       "depart": "2027-05-04 16:55"},
      \{"place": "Carlisle", "zone": "UK", "drive": 200, "allows": "daily",
       "depart": "2027-05-05 05:15"},
      \{"place": "Oban", "zone": "UK", "drive": 240}]
    """
  stdout = """
    Plan found. The tour ends Wed 2027-05-05 09:15 +01:00.

    From                         To                           Length  Cont.   Day   Week  2 weeks  Owed  Activity
    Tue 2027-05-04 08:00 +01:00  Tue 2027-05-04 09:40 +01:00    1:40   1:40  1:40   1:40     1:40  0:00  drive London to Oxford
    Tue 2027-05-04 09:40 +01:00  Tue 2027-05-04 09:55 +01:00    0:15   1:40  1:40   1:40     1:40  0:00  break (part 1 of 2) at Oxford
    Tue 2027-05-04 09:55 +01:00  Tue 2027-05-04 10:55 +01:00    1:00   2:40  2:40   2:40     2:40  0:00  drive Oxford to Warwick
    Tue 2027-05-04 10:55 +01:00  Tue 2027-05-04 11:25 +01:00    0:30   0:00  2:40   2:40     2:40  0:00  break (part 2 of 2) at Warwick
    Tue 2027-05-04 11:25 +01:00  Tue 2027-05-04 13:55 +01:00    2:30   2:30  5:10   5:10     5:10  0:00  drive Warwick to Chester
    Tue 2027-05-04 13:55 +01:00  Tue 2027-05-04 16:55 +01:00    3:00   0:00  5:10   5:10     5:10  0:00  daily rest (part 1 of 2) at Chester
    Tue 2027-05-04 16:55 +01:00  Tue 2027-05-04 20:15 +01:00    3:20   3:20  8:30   8:30     8:30  0:00  drive Chester to Carlisle
    Tue 2027-05-04 20:15 +01:00  Wed 2027-05-05 05:15 +01:00    9:00   0:00  0:00   8:30     8:30  0:00  daily rest (part 2 of 2) at Carlisle
    Wed 2027-05-05 05:15 +01:00  Wed 2027-05-05 09:15 +01:00    4:00   4:00  4:00  12:30    12:30  0:00  drive Carlisle to Oban

    The next daily rest, of 11:00, has to begin by Wed 2027-05-05 18:15 +01:00.
    The next weekly rest, of 45:00, has to begin by Mon 2027-05-10 08:00 +01:00.

    """
  with_tool(() => {
    result = run_tour(itinerary, zones: uk_in_summer)
    expect result == CommandResult { stdout }
  })
}

test "a plan waits for the two-week total to fall, counting the history" with scenarios {
  itinerary = """
    "history": \{"zone": "UK", "from": "2027-05-08 08:00",
      "periods": [
        \{"activity": "drive", "until": "2027-05-08 12:00"},
        \{"activity": "rest", "until": "2027-05-09 08:00"},
        \{"activity": "drive", "until": "2027-05-09 12:00"},
        \{"activity": "rest", "until": "2027-05-10 08:00"}]},
    "start": "2027-05-10 08:00",
    "stops": [
      \{"place": "York", "zone": "UK"},
      \{"place": "Perth", "zone": "UK", "drive": 221}]
    """
  stdout = """
    Plan found. The tour ends Mon 2027-05-17 00:01 +01:00.

    From                         To                           Length  Cont.   Day  Week  2 weeks  Owed  Activity
    Sun 2027-05-09 12:00 +01:00  Sun 2027-05-16 20:20 +01:00  176:20   0:00  0:00  0:00     8:00  0:00  weekly rest at York
    Sun 2027-05-16 20:20 +01:00  Mon 2027-05-17 00:00 +01:00    3:40   3:40  3:40  3:40    11:40  0:00  drive York to Perth
    Mon 2027-05-17 00:00 +01:00  Mon 2027-05-17 00:01 +01:00    0:01   3:41  3:41  0:01     3:41  0:00  drive York to Perth

    The next daily rest, of 11:00, has to begin by Mon 2027-05-17 09:20 +01:00.
    The next weekly rest, of 45:00, has to begin by Sat 2027-05-22 20:20 +01:00.

    """
  with_tool(() => {
    result = run_tour(
      itinerary,
      zones: uk_in_summer,
      driving: `{"continuous": 270, "daily": 540, "weekly": 600, "two_weeks": 700}`,
    )
    expect result == CommandResult { stdout }
  })
}
