// These tests run the real main on a simulated machine, and try the example and the exit codes.
// Those in cases/ do the same for each subject.
import server/scenarios { CommandResult, run_command }

const alps: [u8] = embed "../examples/alps.json"
const alps_timetable: [u8] = embed "../examples/alps.out"

// Runs the example, once some of its text has been replaced.
pub fn run_changed(from: Str, to: Str, options: Str = "") -> CommandResult {
  run_command("{options} -".trim(), input: alps.replace(from, to).utf8_lossy())
}

// Runs the scene on a machine that has the command and the example.
pub fn with_tool(scene: fn()) {
  scenarios.run(main, autostart: false, files: [("alps.json", alps.utf8_lossy())], scene)
}

test "the example's timetable" with scenarios {
  with_tool(
    () => expect run_command("alps.json") == CommandResult { stdout: alps_timetable.utf8_lossy() }
  )
}

test "no plan exists" with scenarios {
  with_tool(() => {
    stdout = """
      No plan exists. However the rests are placed, the driver can't go on from Calais (stops[2]) to Saint-Quentin without breaking:
      - the limit of 4:30 on continuous driving

      """
    expect run_changed(`"drive": 110`, `"drive": 136`) == CommandResult { exit_code: 1, stdout }
  })
}

test "a search that runs out of effort says so" with scenarios {
  with_tool(() => {
    stop = `{"drive": 60, "place": "Inn", "zone": "CET", "allows": "weekly"}, `
    expect run_changed(`{"drive": 200`, stop.repeat(300) + `{"drive": 200`, "--effort 1")
      == CommandResult {
        exit_code: 3,
        stdout: "The search gave up. A plan may still exist: try a larger --effort.\n",
      }
  })
}

test "mistakes in the input exit with 2" with scenarios {
  with_tool(() => {
    expect run_command("x")
      == CommandResult { exit_code: 2, stderr: "restplan: \"x\": no such file or folder\n" }
    expect run_changed(`"drive": 35, `, "")
      == CommandResult { exit_code: 2, stderr: "restplan: stops[2].drive: is needed\n" }
    expect run_command("alps.json --effort 0").exit_code == 2
  })
}
