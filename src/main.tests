// These tests run the real main on a simulated machine.
import server/scenarios { CommandResult, run_command }

const short = """
  name Short
  slope 16 30
  carve 8
  skid 0.6
  gate 10 10 right
  gate 6.5 21 left
  heights 8 8
  heights 0 0
  """

fn with_course(text: Str, scene: fn()) {
  scenarios.run(main, autostart: false, files: [("course", text)], scene)
}

test "a course is read" with scenarios {
  with_course(short, () => {
    expect run_command("course") == CommandResult { stdout: "Short: 2 gates\n" }
  })
}

test "a missing file or a mistake in the course exits with 2" with scenarios {
  with_course(short.replace("left", "up"), () => {
    expect run_command("x")
      == CommandResult { exit_code: 2, stderr: "gateline: \"x\": no such file or folder\n" }
    expect run_command("course") == CommandResult {
      exit_code: 2,
      stderr: "gateline: line 6: a gate needs two distances and a side, as in: gate 12 30 left\n",
    }
  })
}
