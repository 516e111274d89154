// The limits on driving, and the breaks and rests that keep the driver within them.
import server/scenarios { CommandResult }
import ../main { run_changed, with_tool }

test "a tour can't end too late for the next daily rest" with scenarios {
  with_tool(() => {
    stdout = """
      No plan exists. However the rests are placed, the driver can't end the tour at Milan (stops[8]) without breaking:
      - the time by which a daily rest is due

      """
    expect run_changed(`"work_on_arrival": 20}`, `"work_on_arrival": 580}`).exit_code == 0
    expect run_changed(`"work_on_arrival": 20}`, `"work_on_arrival": 581}`)
      == CommandResult { exit_code: 1, stdout }
  })
}

test "the hour that the clocks skip isn't rest" with scenarios {
  with_tool(() => {
    // Troyes is reached at 15:15, and has to be left 2:20 before this, after 11 hours of rest.
    expect run_changed("03-28 08:00", "03-28 05:35").exit_code == 0
    late = run_changed("03-28 08:00", "03-28 05:34")
    expect late.exit_code == 1 and late.stdout.contains("the fixed departure from Dijon")
  })
}
