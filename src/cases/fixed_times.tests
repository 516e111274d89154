// Fixed departures and latest arrivals.
import server/scenarios { CommandResult }
import ../main { run_changed, with_tool }
import ./given { run_tour, uk_in_summer }

test "a fixed time that's too early even with no rests is named" with scenarios {
  with_tool(() => {
    departure = """
      No plan exists. However the rests are placed, the driver can't go on from London (stops[0]) to Folkestone without breaking:
      - the fixed departure from London, Sat 2027-03-27 06:29 +00:00

      """
    expect run_changed("03-27 07:00", "03-27 06:30").exit_code == 0
    expect run_changed("03-27 07:00", "03-27 06:29")
      == CommandResult { exit_code: 1, stdout: departure }

    arrival = """
      No plan exists. However the rests are placed, the driver can't go on from Folkestone (stops[1]) to Calais without breaking one of these:
      - the latest arrival at Calais, Sat 2027-03-27 10:34 +01:00
      - the fixed departure from Folkestone, Sat 2027-03-27 09:00 +00:00

      """
    expect run_changed(`"Calais",`, `"Calais", "arrive_by": "2027-03-27 10:35",`).exit_code == 0
    expect run_changed(`"Calais",`, `"Calais", "arrive_by": "2027-03-27 10:34",`)
      == CommandResult { exit_code: 1, stdout: arrival }
  })
}

test "the driver waits on duty for a departure where no rest is allowed" with scenarios {
  itinerary = """
    "start": "2027-05-04 07:00",
    "stops": [
      \{"place": "York", "zone": "UK", "depart": "2027-05-04 08:00"},
      \{"place": "Leeds", "zone": "UK", "drive": 60, "depart": "2027-05-04 10:00"},
      \{"place": "Hull", "zone": "UK", "drive": 90, "arrive_by": "2027-05-04 11:30"}]
    """
  stdout = """
    Plan found. The tour ends Tue 2027-05-04 11:30 +01:00.

    From                         To                           Length  Cont.   Day  Week  2 weeks  Owed  Activity
    Tue 2027-05-04 07:00 +01:00  Tue 2027-05-04 08:00 +01:00    1:00   0:00  0:00  0:00     0:00  0:00  off duty at York
    Tue 2027-05-04 08:00 +01:00  Tue 2027-05-04 09:00 +01:00    1:00   1:00  1:00  1:00     1:00  0:00  drive York to Leeds
    Tue 2027-05-04 09:00 +01:00  Tue 2027-05-04 10:00 +01:00    1:00   1:00  1:00  1:00     1:00  0:00  wait on duty at Leeds
    Tue 2027-05-04 10:00 +01:00  Tue 2027-05-04 11:30 +01:00    1:30   2:30  2:30  2:30     2:30  0:00  drive Leeds to Hull

    The next daily rest, of 11:00, has to begin by Tue 2027-05-04 21:00 +01:00.
    The next weekly rest, of 45:00, has to begin by Mon 2027-05-10 08:00 +01:00.

    """
  with_tool(() => {
    result = run_tour(itinerary, zones: uk_in_summer)
    expect result == CommandResult { stdout }
  })
}

test "no plan exists if a break would miss the latest arrival" with scenarios {
  itinerary = """
    "start": "2027-05-04 08:00",
    "stops": [
      \{"place": "London", "zone": "UK", "depart": "2027-05-04 08:00"},
      \{"place": "Keele", "zone": "UK", "drive": 180, "allows": "break"},
      \{"place": "Carlisle", "zone": "UK", "drive": 150, "arrive_by": "2027-05-04 14:14"}]
    """
  stdout = """
    No plan exists. However the rests are placed, the driver can't go on from Keele (stops[1]) to Carlisle without breaking one of these:
    - the latest arrival at Carlisle, Tue 2027-05-04 14:14 +01:00
    - the limit of 4:30 on continuous driving

    """
  with_tool(() => {
    result = run_tour(itinerary, zones: uk_in_summer)
    expect result == CommandResult { exit_code: 1, stdout }
  })
}
