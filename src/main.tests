// These tests run the real main on a simulated machine, and check its options, the files that it
// saves and its exit codes. Those in end_to_end/ use the same helpers to check whole races, with a
// file each for the aimer, the planner, skating and lessons.
import server/scenarios { CommandResult, read_file, run_command }
import ./end_to_end/courses { short, short_results }

pub fn with_course(text: Str, scene: fn()) {
  scenarios.run(main, autostart: false, files: [("course", text)], scene)
}

// The command prints just these results, and saves a sheet only if the options ask for one.
pub fn expect_results(course: Str, results: Str, options: Str = "", exit_code: u8 = 0) {
  with_course(course, () => {
    expect run_command("course {options}") == CommandResult { exit_code, stdout: results }
    expect (read_file("sheet.svg") is not none) == options.contains("--lesson sheet.svg")
  })
}

// The command only complains. It saves nothing, and leaves the course as it was.
fn expect_refusal(arguments: Str, message: Str) {
  before = read_file("course")
  expect run_command("course {arguments}")
    == CommandResult { exit_code: 2, stderr: "gateline: {message}\n" }
  expect read_file("course") == before
  expect read_file("race.svg") is none and read_file("sheet.svg") is none
}

// The results and the options

test "both runs are timed" with scenarios {
  with_course(short, () => {
    expect run_command("course") == CommandResult { stdout: short_results }
  })
}

test "a course may have CR LF, comments, and no name or start" with scenarios {
  course = """
    # No name or start is given.
    slope 12 24
    carve 8   # junior skis
    skid 0.6

    gate 11 8 right
    gate 8 18 left
    heights 8 8
    heights 0 0
    """

  results = """
    Slalom
    2 gates. The skis carve down to 8 m, and a degree of skid wastes 0.6% of the speed.

                               Planner                    Aimer
                 section    time  km/h    section    time  km/h      gap
    Gate 1          2.38    2.38    22       2.44    2.44    23    +0.06
    Gate 2          1.51    3.89    32     missed       -     -
    Finish          0.68    4.57    37          -       -     -

    The planner finished in 4.57 s, and skidded through 20 degrees.
    The aimer missed gate 2: left the slope.
    Only the planner finishes.

    """

  with_course(course.replace("\n", "\r\n") + "\r\n", () => {
    expect run_command("course -o edge.svg") == CommandResult { stdout: results }
    expect read_file("edge.svg") is not none and read_file("race.svg") is none
  })
}

test "options take the place of the course's skis" with scenarios {
  with_course(short.replace("carve 8", "carve 30").replace("skid 0.6", "skid 2"), () => {
    expect run_command("course --carve 8 --skid 0.6") == CommandResult { stdout: short_results }
    expect run_command("course --skid 0") == CommandResult {
      exit_code: 2,
      stderr: "gateline: --skid: the skid's waste must be one number, from 0.001 to 100 percent\n",
    }

    expect run_command("course --carve wide").exit_code == 2
  })
}

test "--skate takes no value, and is told in the table and both pictures" with scenarios {
  with_course(short, () => {
    line = "0.6% of the speed. Both skiers may skate."
    results = short_results.replace("0.6% of the speed.", line)
    expect run_command("--skate course") == CommandResult { stdout: results }
    expect run_command("course --skate --lesson sheet.svg").exit_code == 0
    for name in ["race.svg", "sheet.svg"] {
      expect read_file(name) is some(svg) and svg.contains("{line}</text>")
    }

    expect run_command("course --skate=yes").exit_code == 2
  })
}

test "if no line is found, the miss is named and the exit code is 1" with scenarios {
  with_course(short.replace("gate 6.5 21", "gate 1 11"), () => {
    result = run_command("course")
    expect result.exit_code == 1
    expect result.stdout.contains("The planner missed gate 2: wrong side of the pole.\n")
    expect result.stdout.ends_with("No line through this course was found.\n")
    expect read_file("race.svg") is not none
  })
}

// Mistakes in the input

test "a missing file or a mistake in the course exits with 2" with scenarios {
  with_course(short.replace("left", "up"), () => {
    expect run_command("x")
      == CommandResult { exit_code: 2, stderr: "gateline: \"x\": no such file or folder\n" }
    expect run_command("course") == CommandResult {
      exit_code: 2,
      stderr: "gateline: line 6: a gate needs two distances and a side, as in: gate 12 30 left\n",
    }
  })
}

test "two gates can't be at one level, and a line's number counts comments" with scenarios {
  course = """
    # Two gates at one level.

    slope 16 30
    carve 8
    skid 0.6
    gate 10 10 right
    gate 6.5 10 left
    heights 8 8
    heights 0 0
    """

  with_course(course, () => {
    expect_refusal("", "line 7: a gate must be further down than the one before it")
  })
}

test "a gate needs half a metre of slope, though the aimer needs less" with scenarios {
  course = """
    name By the fence
    slope 20 30
    start 10
    carve 10
    skid 0.4
    gate 19.6 15 right
    heights 8 8
    heights 0 0
    """

  with_course(course, () => {
    expect run_command("course") == CommandResult {
      exit_code: 2,
      stderr: "gateline: line 6: a gate needs half a metre of slope on the side to pass on\n",
    }
  })
}

test "a lesson needs gates, and --gates needs a lesson and a good list" with scenarios {
  with_course(short, () => {
    expect_refusal("--gates 1", "--gates needs --lesson")
    for list in ["1,3", "1,1", "0", "first"] {
      expect_refusal(
        "--lesson sheet.svg --gates {list}",
        "--gates: list one to six different gates from 1 to 2, with commas between",
      )
    }

    scenarios.write_file("course", short.replace("gate", "# gate"))
    expect_refusal("--lesson sheet.svg", "a lesson needs a course with gates")
  })
}

// The files that are saved

test "the picture is saved as race.svg, or where the coach asks" with scenarios {
  with_course(short, () => {
    expect run_command("course -o short.svg").exit_code == 0
    expect read_file("short.svg") is some(svg) and svg.contains("The planner wins by 0.36 s.")
    expect read_file("race.svg") is none
    expect run_command("course").exit_code == 0
    expect read_file("race.svg") == read_file("short.svg")
  })
}

test "the picture never replaces the course, and a failed save exits with 3" with scenarios {
  with_course(short, () => {
    expect_refusal("-o ./course", "the picture would replace the course")
    expect run_command("course -o nowhere/race.svg").exit_code == 3
  })
}

test "the sheet never replaces the course or the animation" with scenarios {
  with_course(short, () => {
    expect_refusal("--lesson ./course", "the sheet would replace the course")
    expect_refusal("--lesson ./race.svg", "the sheet would replace the animation")
    expect_refusal("--lesson sheet.svg -o ./sheet.svg", "the sheet would replace the animation")
  })
}

test "the sheet doesn't replace the animation on a disk that ignores case" with scenarios {
  with_course(short, () => {
    scenarios.main_host().edit_disk(disk => { disk.ignores_case = true })
    expect run_command("course --lesson Race.svg")
      == CommandResult { exit_code: 2, stderr: "gateline: the sheet would replace the animation\n" }
    expect read_file("race.svg") is some(svg) and svg.contains("<animate")
  })
}

test "if the sheet can't be saved, no tables are printed and the exit code is 3" with scenarios {
  with_course(short, () => {
    expect run_command("course --lesson nowhere/sheet.svg") == CommandResult {
      exit_code: 3,
      stderr: "gateline: the sheet wasn't saved: \"nowhere/sheet.svg\": no such file or folder\n",
    }
  })
}
