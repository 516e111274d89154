// These tests run the real main on a simulated machine.
import server/scenarios { CommandResult, run_command }
import ./cases/given {
  repaid_in_three_weeks, run_tour, three_reduced_nights, two_extended_days, uk_in_summer,
}

const alps: [u8] = embed "../examples/alps.json"
const alps_timetable: [u8] = embed "../examples/alps.out"

// Runs the example, once some of its text has been replaced.
pub fn run_changed(from: Str, to: Str, options: Str = "") -> CommandResult {
  run_command("{options} -".trim(), input: alps.replace(from, to).utf8_lossy())
}

pub fn with_tool(scene: fn()) {
  scenarios.run(main, autostart: false, files: [("alps.json", alps.utf8_lossy())], scene)
}

test "the example's timetable" with scenarios {
  with_tool(
    () => expect run_command("alps.json") == CommandResult { stdout: alps_timetable.utf8_lossy() }
  )
}

test "no plan exists" with scenarios {
  with_tool(() => {
    stdout = """
      No plan exists. However the rests are placed, the driver can't go on from Calais (stops[2]) to Saint-Quentin without breaking:
      - the limit of 4:30 on continuous driving

      """
    expect run_changed(`"drive": 110`, `"drive": 136`) == CommandResult { exit_code: 1, stdout }
  })
}

test "a fixed time that's too early even with no rests is named" with scenarios {
  with_tool(() => {
    departure = """
      No plan exists. However the rests are placed, the driver can't go on from London (stops[0]) to Folkestone without breaking:
      - the fixed departure from London, Sat 2027-03-27 06:29 +00:00

      """
    expect run_changed("03-27 07:00", "03-27 06:30").exit_code == 0
    expect run_changed("03-27 07:00", "03-27 06:29")
      == CommandResult { exit_code: 1, stdout: departure }

    arrival = """
      No plan exists. However the rests are placed, the driver can't go on from Folkestone (stops[1]) to Calais without breaking one of these:
      - the latest arrival at Calais, Sat 2027-03-27 10:34 +01:00
      - the fixed departure from Folkestone, Sat 2027-03-27 09:00 +00:00

      """
    expect run_changed(`"Calais",`, `"Calais", "arrive_by": "2027-03-27 10:35",`).exit_code == 0
    expect run_changed(`"Calais",`, `"Calais", "arrive_by": "2027-03-27 10:34",`)
      == CommandResult { exit_code: 1, stdout: arrival }
  })
}

test "a tour can't end too late for the next daily rest" with scenarios {
  with_tool(() => {
    stdout = """
      No plan exists. However the rests are placed, the driver can't end the tour at Milan (stops[8]) without breaking:
      - the time by which a daily rest is due

      """
    expect run_changed(`"work_on_arrival": 20}`, `"work_on_arrival": 580}`).exit_code == 0
    expect run_changed(`"work_on_arrival": 20}`, `"work_on_arrival": 581}`)
      == CommandResult { exit_code: 1, stdout }
  })
}

test "the hour that the clocks skip isn't rest" with scenarios {
  with_tool(() => {
    // Troyes is reached at 15:15, and has to be left 2:20 before this, after 11 hours of rest.
    expect run_changed("03-28 08:00", "03-28 05:35").exit_code == 0
    late = run_changed("03-28 08:00", "03-28 05:34")
    expect late.exit_code == 1 and late.stdout.contains("the fixed departure from Dijon")
  })
}

test "a breach in the history is reported with the plan" with scenarios {
  with_tool(() => {
    result = run_changed("03-24 12:30", "03-24 12:31")
    expect result.exit_code == 0
    expect result.stdout.contains(
      "- the limit of 4:30 on continuous driving, by Wed 2027-03-24 12:31"
    )
  })
}

test "a search that runs out of effort says so" with scenarios {
  with_tool(() => {
    stop = `{"drive": 60, "place": "Inn", "zone": "CET", "allows": "weekly"}, `
    expect run_changed(`{"drive": 200`, stop.repeat(300) + `{"drive": 200`, "--effort 1")
      == CommandResult {
        exit_code: 3,
        stdout: "The search gave up. A plan may still exist: try a larger --effort.\n",
      }
  })
}

test "mistakes in the input exit with 2" with scenarios {
  with_tool(() => {
    expect run_command("x")
      == CommandResult { exit_code: 2, stderr: "restplan: \"x\": no such file or folder\n" }
    expect run_changed(`"drive": 35, `, "")
      == CommandResult { exit_code: 2, stderr: "restplan: stops[2].drive: is needed\n" }
    expect run_command("alps.json --effort 0").exit_code == 2
  })
}

test "a long rest that's marked as reduced repays a debt" with scenarios {
  itinerary = """
    "history": \{"zone": "UK", "from": "2027-05-03 08:00",
      "periods": [
        \{"activity": "drive", "until": "2027-05-03 12:00"},
        \{"activity": "rest", "until": "2027-05-04 12:00", "counts_as": "weekly"},
        \{"activity": "drive", "until": "2027-05-04 16:00"},
        \{"activity": "rest", "until": "2027-05-05 22:00", "counts_as": "reduced"},
        \{"activity": "drive", "until": "2027-05-05 23:00"}]},
    "start": "2027-05-05 23:00",
    "stops": [
      \{"place": "York", "zone": "UK"},
      \{"place": "Leeds", "zone": "UK", "drive": 60}]
    """
  stdout = """
    Plan found. The tour ends Thu 2027-05-06 00:00 +01:00.

    From                         To                           Length  Cont.   Day   Week  2 weeks  Owed  Activity
    Wed 2027-05-05 23:00 +01:00  Thu 2027-05-06 00:00 +01:00    1:00   2:00  2:00  10:00    10:00  0:00  drive York to Leeds

    The next daily rest, of 11:00, has to begin by Thu 2027-05-06 11:00 +01:00.
    The next weekly rest, of 45:00, has to begin by Mon 2027-05-10 12:00 +01:00.
    Extended days left this week: 2 of 2.
    Reduced daily rests left: 2 of 3.

    """
  with_tool(() => {
    result = run_tour(
      itinerary,
      zones: uk_in_summer,
      driving: two_extended_days,
      daily_rest: three_reduced_nights,
      weekly_rest: repaid_in_three_weeks.replace(`"weeks_after": 3`, `"minutes_after": 2880`),
      repayment_after: none,
    )
    expect result == CommandResult { stdout }
  })
}

test "a rest that's marked as reduced has to be long enough" with scenarios {
  itinerary = """
    "history": \{"zone": "UK", "from": "2027-05-03 16:00",
      "periods": [
        \{"activity": "drive", "until": "2027-05-03 20:00"},
        \{"activity": "rest", "until": "2027-05-04 04:59", "counts_as": "reduced"},
        \{"activity": "work", "until": "2027-05-04 06:00"}]},
    "start": "2027-05-04 06:00",
    "stops": [
      \{"place": "York", "zone": "UK"},
      \{"place": "Leeds", "zone": "UK", "drive": 60}]
    """
  stderr = "restplan: history.periods[1].counts_as: the rest is too short to count as that under these rules\n"
  with_tool(() => {
    result = run_tour(
      itinerary,
      zones: uk_in_summer,
      driving: two_extended_days,
      daily_rest: three_reduced_nights,
      repayment_after: none,
    )
    expect result == CommandResult { exit_code: 2, stderr }
  })
}

test "an overdue rest is reported when there's no plan" with scenarios {
  itinerary = """
    "history": \{"zone": "UK", "from": "2027-05-03 08:00",
      "periods": [
        \{"activity": "drive", "until": "2027-05-03 12:00"},
        \{"activity": "rest", "until": "2027-05-04 08:00"},
        \{"activity": "drive", "until": "2027-05-04 12:00"},
        \{"activity": "rest", "until": "2027-05-05 08:00"},
        \{"activity": "drive", "until": "2027-05-05 12:00"},
        \{"activity": "rest", "until": "2027-05-06 08:00"},
        \{"activity": "drive", "until": "2027-05-06 12:00"},
        \{"activity": "rest", "until": "2027-05-07 08:00"},
        \{"activity": "drive", "until": "2027-05-07 12:00"},
        \{"activity": "rest", "until": "2027-05-08 08:00"},
        \{"activity": "drive", "until": "2027-05-08 12:00"},
        \{"activity": "rest", "until": "2027-05-09 18:00"},
        \{"activity": "drive", "until": "2027-05-09 20:00"},
        \{"activity": "rest", "until": "2027-05-10 08:00"}]},
    "start": "2027-05-10 08:00",
    "stops": [
      \{"place": "York", "zone": "UK", "depart": "2027-05-10 08:00"},
      \{"place": "Leeds", "zone": "UK", "drive": 120}]
    """
  stdout = """
    No plan exists. However the rests are placed, the driver can't go on from York (stops[0]) to Leeds without breaking one of these:
    - the fixed departure from York, Mon 2027-05-10 08:00 +01:00
    - the time by which a daily rest is due
    - the time by which a weekly rest is due

    Warning: before the tour, the driver had already broken these.
    - the time by which a weekly rest is due, by Sun 2027-05-09 20:00 +01:00
    If a rest in the history was a shortened one, say so with counts_as.

    """
  with_tool(() => {
    result = run_tour(
      itinerary,
      zones: uk_in_summer,
      driving: two_extended_days,
      daily_rest: three_reduced_nights,
      repayment_after: none,
    )
    expect result == CommandResult { exit_code: 1, stdout }
  })
}
