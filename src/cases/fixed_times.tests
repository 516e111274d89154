// Fixed departures and latest arrivals.
import server/scenarios { CommandResult }
import ../main { run_changed, with_tool }

test "a fixed time that's too early even with no rests is named" with scenarios {
  with_tool(() => {
    departure = """
      No plan exists. However the rests are placed, the driver can't go on from London (stops[0]) to Folkestone without breaking:
      - the fixed departure from London, Sat 2027-03-27 06:29 +00:00

      """
    expect run_changed("03-27 07:00", "03-27 06:30").exit_code == 0
    expect run_changed("03-27 07:00", "03-27 06:29")
      == CommandResult { exit_code: 1, stdout: departure }

    arrival = """
      No plan exists. However the rests are placed, the driver can't go on from Folkestone (stops[1]) to Calais without breaking one of these:
      - the latest arrival at Calais, Sat 2027-03-27 10:34 +01:00
      - the fixed departure from Folkestone, Sat 2027-03-27 09:00 +00:00

      """
    expect run_changed(`"Calais",`, `"Calais", "arrive_by": "2027-03-27 10:35",`).exit_code == 0
    expect run_changed(`"Calais",`, `"Calais", "arrive_by": "2027-03-27 10:34",`)
      == CommandResult { exit_code: 1, stdout: arrival }
  })
}
