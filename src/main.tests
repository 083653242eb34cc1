// These tests run the real main on a simulated machine.
import server/scenarios { CommandResult, read_file, run_command }

const short = """
  name Short
  slope 16 30
  carve 8
  skid 0.6
  gate 10 10 right
  gate 6.5 21 left
  heights 8 8
  heights 0 0
  """

fn with_course(text: Str, scene: fn()) {
  scenarios.run(main, autostart: false, files: [("course", text)], scene)
}

const short_results = """
  Short
  2 gates. The skis carve down to 8 m, and a degree of skid wastes 0.6% of the speed.

                             Planner                    Aimer
               section    time  km/h    section    time  km/h      gap
  Gate 1          2.48    2.48    23       2.52    2.52    23    +0.04
  Gate 2          1.59    4.07    32       1.77    4.29    29    +0.22
  Finish          0.98    5.05    37       1.12    5.41    33    +0.36

  The planner finished in 5.05 s, and skidded through 0 degrees.
  The aimer finished in 5.41 s, and skidded through 40 degrees.
  The planner wins by 0.36 s.

  """

test "both runs are timed" with scenarios {
  with_course(short, () => {
    expect run_command("course") == CommandResult { stdout: short_results }
  })
}

test "the picture is saved as race.svg, or where the coach asks" with scenarios {
  with_course(short, () => {
    expect run_command("course -o short.svg").exit_code == 0
    expect read_file("short.svg") is some(svg) and svg.contains("The planner wins by 0.36 s.")
    expect read_file("race.svg") is none
    expect run_command("course").exit_code == 0
    expect read_file("race.svg") == read_file("short.svg")
  })
}

test "the picture never replaces the course, and a failed save exits with 3" with scenarios {
  with_course(short, () => {
    expect run_command("course -o ./course")
      == CommandResult { exit_code: 2, stderr: "gateline: the picture would replace the course\n" }
    expect read_file("course") == short
    expect run_command("course -o nowhere/race.svg").exit_code == 3
  })
}

test "options take the place of the course's skis" with scenarios {
  with_course(short.replace("carve 8", "carve 30").replace("skid 0.6", "skid 2"), () => {
    expect run_command("course --carve 8 --skid 0.6") == CommandResult { stdout: short_results }
    expect run_command("course --skid 0") == CommandResult {
      exit_code: 2,
      stderr: "gateline: --skid: the skid's waste must be one number, from 0.001 to 100 percent\n",
    }

    expect run_command("course --carve wide").exit_code == 2
  })
}

test "if no line is found, the miss is named and the exit code is 1" with scenarios {
  with_course(short.replace("gate 6.5 21", "gate 1 11"), () => {
    result = run_command("course")
    expect result.exit_code == 1
    expect result.stdout.contains("The planner missed gate 2: wrong side of the pole.\n")
    expect result.stdout.ends_with("No line through this course was found.\n")
    expect read_file("race.svg") is not none
  })
}

test "a missing file or a mistake in the course exits with 2" with scenarios {
  with_course(short.replace("left", "up"), () => {
    expect run_command("x")
      == CommandResult { exit_code: 2, stderr: "gateline: \"x\": no such file or folder\n" }
    expect run_command("course") == CommandResult {
      exit_code: 2,
      stderr: "gateline: line 6: a gate needs two distances and a side, as in: gate 12 30 left\n",
    }
  })
}
