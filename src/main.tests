// These tests run the real main on a simulated machine.
import server/scenarios { CommandResult, read_file, run_command }

const short = """
  name Short
  slope 16 30
  carve 8
  skid 0.6
  gate 10 10 right
  gate 6.5 21 left
  heights 8 8
  heights 0 0
  """

fn with_course(text: Str, scene: fn()) {
  scenarios.run(main, autostart: false, files: [("course", text)], scene)
}

const short_results = """
  Short
  2 gates. The skis carve down to 8 m, and a degree of skid wastes 0.6% of the speed.

                             Planner                    Aimer
               section    time  km/h    section    time  km/h      gap
  Gate 1          2.48    2.48    23       2.52    2.52    23    +0.04
  Gate 2          1.59    4.07    32       1.77    4.29    29    +0.22
  Finish          0.98    5.05    37       1.12    5.41    33    +0.36

  The planner finished in 5.05 s, and skidded through 0 degrees.
  The aimer finished in 5.41 s, and skidded through 40 degrees.
  The planner wins by 0.36 s.

  """

test "both runs are timed" with scenarios {
  with_course(short, () => {
    expect run_command("course") == CommandResult { stdout: short_results }
  })
}

test "the picture is saved as race.svg, or where the coach asks" with scenarios {
  with_course(short, () => {
    expect run_command("course -o short.svg").exit_code == 0
    expect read_file("short.svg") is some(svg) and svg.contains("The planner wins by 0.36 s.")
    expect read_file("race.svg") is none
    expect run_command("course").exit_code == 0
    expect read_file("race.svg") == read_file("short.svg")
  })
}

test "the picture never replaces the course, and a failed save exits with 3" with scenarios {
  with_course(short, () => {
    expect run_command("course -o ./course")
      == CommandResult { exit_code: 2, stderr: "gateline: the picture would replace the course\n" }
    expect read_file("course") == short
    expect run_command("course -o nowhere/race.svg").exit_code == 3
  })
}

test "options take the place of the course's skis" with scenarios {
  with_course(short.replace("carve 8", "carve 30").replace("skid 0.6", "skid 2"), () => {
    expect run_command("course --carve 8 --skid 0.6") == CommandResult { stdout: short_results }
    expect run_command("course --skid 0") == CommandResult {
      exit_code: 2,
      stderr: "gateline: --skid: the skid's waste must be one number, from 0.001 to 100 percent\n",
    }

    expect run_command("course --carve wide").exit_code == 2
  })
}

test "if no line is found, the miss is named and the exit code is 1" with scenarios {
  with_course(short.replace("gate 6.5 21", "gate 1 11"), () => {
    result = run_command("course")
    expect result.exit_code == 1
    expect result.stdout.contains("The planner missed gate 2: wrong side of the pole.\n")
    expect result.stdout.ends_with("No line through this course was found.\n")
    expect read_file("race.svg") is not none
  })
}

test "a missing file or a mistake in the course exits with 2" with scenarios {
  with_course(short.replace("left", "up"), () => {
    expect run_command("x")
      == CommandResult { exit_code: 2, stderr: "gateline: \"x\": no such file or folder\n" }
    expect run_command("course") == CommandResult {
      exit_code: 2,
      stderr: "gateline: line 6: a gate needs two distances and a side, as in: gate 12 30 left\n",
    }
  })
}

// The command prints just these results, and saves a sheet only if the options ask for one.
fn expect_results(course: Str, results: Str, options: Str = "", exit_code: u8 = 0) {
  with_course(course, () => {
    expect run_command("course {options}") == CommandResult { exit_code, stdout: results }
    expect (read_file("sheet.svg") is not none) == options.contains("--lesson sheet.svg")
  })
}

test "the aimer gets through gates that he meets steeply" with scenarios {
  course = """
    name Offset gates
    slope 20 42
    start 10
    carve 10
    skid 0.4
    gate 12.5 10 right
    gate 7.5 18 left
    gate 12.5 26 right
    gate 7.5 34 left
    heights 10.5 10.5
    heights 0 0
    """

  results = """
    Offset gates
    4 gates. The skis carve down to 10 m, and a degree of skid wastes 0.4% of the speed.

                               Planner                    Aimer
                 section    time  km/h    section    time  km/h      gap
    Gate 1          2.63    2.63    21       2.62    2.62    22    -0.01
    Gate 2          1.60    4.23    24       1.71    4.33    24    +0.10
    Gate 3          1.46    5.69    26       1.96    6.29    23    +0.60
    Gate 4          1.45    7.14    27       2.41    8.70    20    +1.56
    Finish          1.05    8.19    32       1.62   10.32    24    +2.13

    The planner finished in 8.19 s, and skidded through 107 degrees.
    The aimer finished in 10.32 s, and skidded through 250 degrees.
    The planner wins by 2.13 s.

    """

  expect_results(course, results)
}

const left_first = """
  name Left first
  slope 30 62
  start 15
  carve 12
  skid 0.4
  gate 13 12 left
  gate 17 25 right
  gate 13.5 38 left
  gate 16.5 50 right
  heights 15 15
  heights 0 0
  """

const left_first_results = """
  Left first
  4 gates. The skis carve down to 12 m, and a degree of skid wastes 0.4% of the speed.

                             Planner                    Aimer
               section    time  km/h    section    time  km/h      gap
  Gate 1          2.90    2.90    24       2.92    2.92    24    +0.02
  Gate 2          1.85    4.75    32       1.97    4.89    30    +0.14
  Gate 3          1.46    6.21    37       1.69    6.58    34    +0.37
  Gate 4          1.19    7.40    41       1.45    8.03    35    +0.63
  Finish          1.04    8.44    45       1.26    9.29    38    +0.85

  The planner finished in 8.44 s, and skidded through 0 degrees.
  The aimer finished in 9.29 s, and skidded through 102 degrees.
  The planner wins by 0.85 s.

  """

test "the aimer passes close to gentle gates" with scenarios {
  expect_results(left_first, left_first_results)
}

test "an aimer who can't come round in time misses" with scenarios {
  course = """
    name No time to turn
    slope 20 38
    start 10
    carve 10
    skid 0.4
    gate 12.5 10 right
    gate 7.5 17 left
    gate 12.5 24 right
    gate 7.5 31 left
    heights 9.5 9.5
    heights 0 0
    """

  results = """
    No time to turn
    4 gates. The skis carve down to 10 m, and a degree of skid wastes 0.4% of the speed.

                               Planner                    Aimer
                 section    time  km/h    section    time  km/h      gap
    Gate 1          2.65    2.65    21       2.62    2.62    22    -0.03
    Gate 2          1.55    4.20    22       1.64    4.26    23    +0.06
    Gate 3          1.49    5.69    23     missed       -     -
    Gate 4          1.52    7.21    24          -       -     -
    Finish          1.05    8.26    28          -       -     -

    The planner finished in 8.26 s, and skidded through 150 degrees.
    The aimer missed gate 3: straddled the pole.
    Only the planner finishes.

    """

  expect_results(course, results)
}

test "the aimer gets round a pole that's within 0.3 m of the start" with scenarios {
  course = """
    name Pole by the start
    slope 20 30
    start 10
    carve 10
    skid 0.4
    gate 9.76 0.15 right
    gate 8 12 left
    gate 11 22 right
    heights 8 8
    heights 0 0
    """

  results = """
    Pole by the start
    3 gates. The skis carve down to 10 m, and a degree of skid wastes 0.4% of the speed.

                               Planner                    Aimer
                 section    time  km/h    section    time  km/h      gap
    Gate 1          0.07    0.07     8       0.07    0.07     8     0.00
    Gate 2          2.70    2.77    25       2.75    2.82    25    +0.05
    Gate 3          1.38    4.15    32       1.49    4.31    30    +0.16
    Finish          0.87    5.02    37       0.97    5.28    34    +0.26

    The planner finished in 5.02 s, and skidded through 0 degrees.
    The aimer finished in 5.28 s, and skidded through 46 degrees.
    The planner wins by 0.26 s.

    """

  expect_results(course, results)
}

test "a very wasteful skid stops the aimer dead" with scenarios {
  course = """
    name Hockey stop
    slope 20 30
    start 10
    carve 10
    skid 10
    gate 12 10 right
    gate 8 20 left
    heights 8 8
    heights 0 0
    """

  results = """
    Hockey stop
    2 gates. The skis carve down to 10 m, and a degree of skid wastes 10% of the speed.

                               Planner                    Aimer
                 section    time  km/h    section    time  km/h      gap
    Gate 1          2.50    2.50    23       3.57    3.57    21    +1.07
    Gate 2          1.51    4.01    31     missed       -     -
    Finish          1.11    5.12    37          -       -     -

    The planner finished in 5.12 s, and skidded through 0 degrees.
    The aimer missed gate 2: ran out of speed.
    Only the planner finishes.

    """

  expect_results(course, results)
}

test "the aimer cuts back to a gate that he could have passed wide" with scenarios {
  course = """
    name Passing wide
    slope 20 36
    start 10
    carve 10
    skid 0.4
    gate 6 12 right
    gate 13 25 left
    heights 9 9
    heights 0 0
    """

  results = """
    Passing wide
    2 gates. The skis carve down to 10 m, and a degree of skid wastes 0.4% of the speed.

                               Planner                    Aimer
                 section    time  km/h    section    time  km/h      gap
    Gate 1          2.80    2.80    24       2.99    2.99    24    +0.19
    Gate 2          1.67    4.47    33       2.10    5.09    30    +0.62
    Finish          1.14    5.61    39       1.33    6.42    34    +0.81

    The planner finished in 5.61 s, and skidded through 0 degrees.
    The aimer finished in 6.42 s, and skidded through 59 degrees.
    The planner wins by 0.81 s.

    """

  expect_results(course, results)
}

test "a gate needs half a metre of slope, though the aimer needs less" with scenarios {
  course = """
    name By the fence
    slope 20 30
    start 10
    carve 10
    skid 0.4
    gate 19.6 15 right
    heights 8 8
    heights 0 0
    """

  with_course(course, () => {
    expect run_command("course") == CommandResult {
      exit_code: 2,
      stderr: "gateline: line 6: a gate needs half a metre of slope on the side to pass on\n",
    }
  })
}

test "a lesson follows the results, and changes no time and nothing in the animation"
    with scenarios {
  with_course(short, () => {
    expect run_command("course -o plain.svg").exit_code == 0
    result = run_command("course --lesson sheet.svg --gates 2")
    expect result.exit_code == 0 and result.stdout.starts_with(short_results + "\n")
    expect result.stdout.ends_with("\n\nGates on the sheet: 2\n")
    expect read_file("race.svg") == read_file("plain.svg")
    expect read_file("sheet.svg") is some(svg) and svg.contains(">Gate 2<")
  })
}

fn expect_refusal(arguments: Str, message: Str) {
  before = read_file("course")
  expect run_command("course {arguments}")
    == CommandResult { exit_code: 2, stderr: "gateline: {message}\n" }
  expect read_file("course") == before
  expect read_file("race.svg") is none and read_file("sheet.svg") is none
}

test "a lesson needs gates, and --gates needs a lesson and a good list" with scenarios {
  with_course(short, () => {
    expect_refusal("--gates 1", "--gates needs --lesson")
    for list in ["1,3", "1,1", "0", "first"] {
      expect_refusal(
        "--lesson sheet.svg --gates {list}",
        "--gates: list one to six different gates from 1 to 2, with commas between",
      )
    }

    scenarios.write_file("course", short.replace("gate", "# gate"))
    expect_refusal("--lesson sheet.svg", "a lesson needs a course with gates")
  })
}

test "the sheet never replaces the course or the animation" with scenarios {
  with_course(short, () => {
    expect_refusal("--lesson ./course", "the sheet would replace the course")
    expect_refusal("--lesson ./race.svg", "the sheet would replace the animation")
    expect_refusal("--lesson sheet.svg -o ./sheet.svg", "the sheet would replace the animation")
  })
}

test "the sheet doesn't replace the animation on a disk that ignores case" with scenarios {
  with_course(short, () => {
    scenarios.main_host().edit_disk(disk => { disk.ignores_case = true })
    expect run_command("course --lesson Race.svg")
      == CommandResult { exit_code: 2, stderr: "gateline: the sheet would replace the animation\n" }
    expect read_file("race.svg") is some(svg) and svg.contains("<animate")
  })
}

test "if the sheet can't be saved, no tables are printed and the exit code is 3" with scenarios {
  with_course(short, () => {
    expect run_command("course --lesson nowhere/sheet.svg") == CommandResult {
      exit_code: 3,
      stderr: "gateline: the sheet wasn't saved: \"nowhere/sheet.svg\": no such file or folder\n",
    }
  })
}

test "the planner starts his turns above the poles, and the aimer beside them" with scenarios {
  turns = """

                                        Planner                             Aimer
                above    out  early  skid  lost   above    out  early  skid  lost
    Gate 1        6.0   -0.7    49%     0   0.0     0.0    0.3     0%    29   2.4
    Gate 2        6.0   -1.5    52%     0   0.0     0.0    0.3     0%    29   3.5
    Gate 3        5.0   -1.3    42%     0   0.0     0.0    0.3     0%    29   3.8
    Gate 4        2.0   -0.5    40%     0   0.0     0.0    0.3     0%    15   2.0

    Gates on the sheet: 1, 2, 3, 4

    """

  expect_results(left_first, left_first_results + turns, "--lesson sheet.svg")
}

test "of seven gates, the sheet leaves out the one that cost the aimer least" with scenarios {
  course = """
    name Seven gates
    slope 24 87
    start 12
    carve 10
    skid 0.4
    gate 13.5 11 right
    gate 10.5 21.5 left
    gate 14 33 right
    gate 11 44 left
    gate 13 55 right
    gate 10 66.5 left
    gate 13.2 77 right
    heights 20.5 20.5
    heights 0 0
    """

  results = """
    Seven gates
    7 gates. The skis carve down to 10 m, and a degree of skid wastes 0.4% of the speed.

                               Planner                    Aimer
                 section    time  km/h    section    time  km/h      gap
    Gate 1          2.76    2.76    22       2.76    2.76    22     0.00
    Gate 2          1.59    4.35    29       1.68    4.44    28    +0.09
    Gate 3          1.41    5.76    34       1.62    6.06    31    +0.30
    Gate 4          1.19    6.95    38       1.45    7.51    33    +0.56
    Gate 5          1.06    8.01    41       1.34    8.85    34    +0.84
    Gate 6          1.05    9.06    43       1.37   10.22    35    +1.16
    Gate 7          0.94   10.00    45       1.26   11.48    35    +1.48
    Finish          0.81   10.81    47       1.06   12.54    37    +1.73

    The planner finished in 10.81 s, and skidded through 0 degrees.
    The aimer finished in 12.54 s, and skidded through 176 degrees.
    The planner wins by 1.73 s.

                                        Planner                             Aimer
                above    out  early  skid  lost   above    out  early  skid  lost
    Gate 1        4.0    0.0    51%     0   0.0     0.0    0.3     0%    23   1.9
    Gate 2        5.7   -1.3    52%     0   0.0     0.0    0.3     0%    28   3.2
    Gate 3        5.8   -1.7    50%     0   0.0     0.0    0.3     0%    30   3.6
    Gate 4        4.0   -1.0    47%     0   0.0     0.0    0.3     0%    27   3.5
    Gate 5        4.0   -0.6    46%     0   0.0     0.0    0.3     0%    26   3.4
    Gate 6        3.8   -0.8    40%     0   0.0     0.0    0.3     0%    28   3.8
    Gate 7        1.9   -0.6    40%     0   0.0     0.0    0.3     0%    14   1.9

    Gates on the sheet: 1, 2, 3, 4, 5, 6

    """

  expect_results(course, results, "--lesson sheet.svg")
}

test "a missed gate is on the sheet, though it has no figures" with scenarios {
  course = """
    name Late miss
    slope 24 86
    start 12
    carve 10
    skid 0.4
    gate 13 10 right
    gate 11 20 left
    gate 13 30 right
    gate 11 40 left
    gate 13.2 50 right
    gate 10.5 60 left
    gate 14.5 68 right
    gate 9.5 74 left
    heights 20.5 20.5
    heights 0 0
    """

  results = """
    Late miss
    8 gates. The skis carve down to 10 m, and a degree of skid wastes 0.4% of the speed.

                               Planner                    Aimer
                 section    time  km/h    section    time  km/h      gap
    Gate 1          2.55    2.55    22       2.56    2.56    22    +0.01
    Gate 2          1.51    4.06    29       1.57    4.13    28    +0.07
    Gate 3          1.22    5.28    34       1.35    5.48    31    +0.20
    Gate 4          1.08    6.36    37       1.25    6.73    33    +0.37
    Gate 5          0.99    7.35    40       1.20    7.93    34    +0.58
    Gate 6          0.95    8.30    40       1.22    9.15    35    +0.85
    Gate 7          0.89    9.19    36       1.17   10.32    31    +1.13
    Gate 8          0.92   10.11    33     missed       -     -
    Finish          1.33   11.44    38          -       -     -

    The planner finished in 11.44 s, and skidded through 64 degrees.
    The aimer missed gate 8: straddled the pole.
    Only the planner finishes.

                                        Planner                             Aimer
                above    out  early  skid  lost   above    out  early  skid  lost
    Gate 1        4.0   -0.1    51%     0   0.0     0.0    0.3     0%    15   1.3
    Gate 2        5.0   -0.7    56%     0   0.0     0.0    0.3     0%    22   2.4
    Gate 3        5.0   -0.7    58%     0   0.0     0.0    0.3     0%    23   2.9
    Gate 4        6.0   -1.1    58%     0   0.0     0.0    0.3     0%    25   3.2
    Gate 5        5.0   -0.8    53%     0   0.0     0.0    0.3     0%    27   3.6
    Gate 6        5.0   -1.2    50%    20   3.3     0.0    0.3     0%    43   5.5
    Gate 7        4.0   -1.9    43%    44   6.4     0.0    0.4     0%    78   8.8
    Gate 8        2.0   -2.2    24%     0   0.0  missed      -      -     -     -

    Gates on the sheet: 3, 4, 5, 6, 7, 8

    """

  expect_results(course, results, "--lesson sheet.svg")
}

test "slight turns have no start, and gates in a row share a turn" with scenarios {
  course = """
    name Flush and delay
    slope 24 76
    start 12
    carve 10
    skid 0.4
    gate 11.7 7 right
    gate 12.3 13 left
    gate 11.7 19 right
    gate 9 31 left
    gate 14.5 44 right
    gate 14.5 52 right
    gate 9.8 65 left
    heights 18 18
    heights 0 0
    """

  results = """
    Flush and delay
    7 gates. The skis carve down to 14 m, and a degree of skid wastes 0.4% of the speed.

                               Planner                    Aimer
                 section    time  km/h    section    time  km/h      gap
    Gate 1          1.98    1.98    19       1.98    1.98    19     0.00
    Gate 2          1.03    3.01    24       1.03    3.01    24     0.00
    Gate 3          0.85    3.86    28       0.84    3.85    29    -0.01
    Gate 4          1.47    5.33    34       1.51    5.36    34    +0.03
    Gate 5          1.45    6.78    39       1.67    7.03    35    +0.25
    Gate 6          0.75    7.53    41       0.91    7.94    35    +0.41
    Gate 7          1.20    8.73    44       1.47    9.41    38    +0.68
    Finish          0.90    9.63    47       1.10   10.51    39    +0.88

    The planner finished in 9.63 s, and skidded through 0 degrees.
    The aimer finished in 10.51 s, and skidded through 96 degrees.
    The planner wins by 0.88 s.

                                        Planner                             Aimer
                above    out  early  skid  lost   above    out  early  skid  lost
    Gate 1          -      -      -     0   0.0       -      -      -     0   0.0
    Gate 2          -      -      -     0   0.0       -      -      -     0   0.0
    Gate 3        4.0    0.5    57%     0   0.0     0.0    0.3     0%    11   1.3
    Gate 4        8.0   -1.4    51%     0   0.0     0.0    0.3     0%    32   4.2
    Gate 5        5.0   -2.4    32%     0   0.0     0.0    0.3     0%    38   5.1
    Gate 6       same      -      -     -     -    same      -      -     -     -
    Gate 7        3.0   -0.9    38%     0   0.0     0.0    0.3     0%    15   2.3

    Gates on the sheet: 1, 5, 6

    """

  expect_results(course, results, "--lesson sheet.svg --carve 14 --gates 6,1,5")
}

test "if no line is found, the lesson is on the attempt that's shown" with scenarios {
  course = """
    name Out of reach
    slope 20 36
    start 10
    carve 10
    skid 0.4
    gate 12 10 right
    gate 8 20 left
    gate 19 22 right
    gate 10 30 left
    heights 9 9
    heights 0 0
    """

  results = """
    Out of reach
    4 gates. The skis carve down to 10 m, and a degree of skid wastes 0.4% of the speed.

                               Planner                    Aimer
                 section    time  km/h    section    time  km/h      gap
    Gate 1          2.63    2.63    20       2.58    2.58    22    -0.05
    Gate 2          2.84    5.47    18       1.73    4.31    28    -1.16
    Gate 3        missed       -     -     missed       -     -
    Gate 4             -       -     -          -       -     -
    Finish             -       -     -          -       -     -

    The planner missed gate 3: wrong side of the pole.
    The aimer missed gate 3: wrong side of the pole.
    No line through this course was found.

                                        Planner                             Aimer
                above    out  early  skid  lost   above    out  early  skid  lost
    Gate 1        5.0   -0.5    52%    46   3.7     0.0    0.3     0%    35   2.8
    Gate 2        7.0    0.0   100%    89   7.4     0.0    0.3     0%    27   3.0
    Gate 3     missed      -      -     -     -  missed      -      -     -     -
    Gate 4          -      -      -     -     -       -      -      -     -     -

    Gates on the sheet: 1, 2, 3, 4

    """

  expect_results(course, results, "--lesson sheet.svg", exit_code: 1)
}

test "--skate takes no value, and is told in the table and both pictures" with scenarios {
  with_course(short, () => {
    line = "0.6% of the speed. Both skiers may skate."
    results = short_results.replace("0.6% of the speed.", line)
    expect run_command("--skate course") == CommandResult { stdout: results }
    expect run_command("course --skate --lesson sheet.svg").exit_code == 0
    for name in ["race.svg", "sheet.svg"] {
      expect read_file(name) is some(svg) and svg.contains("{line}</text>")
    }

    expect run_command("course --skate=yes").exit_code == 2
  })
}

const flat_start = """
  name Flat start
  slope 20 40
  start 10
  carve 7
  skid 0.4
  gate 9.2 14.64 right
  gate 10.5 26.53 left
  heights 7.5 7.5
  heights 7.5 7.5
  heights 5 5
  heights 2.5 2.5
  heights 0 0
  """

test "a flat start stops both skiers unless they may skate" with scenarios {
  results = """
    Flat start
    2 gates. The skis carve down to 7 m, and a degree of skid wastes 0.4% of the speed.

                               Planner                    Aimer
                 section    time  km/h    section    time  km/h      gap
    Gate 1        missed       -     -     missed       -     -
    Gate 2             -       -     -          -       -     -
    Finish             -       -     -          -       -     -

    The planner missed gate 1: ran out of speed.
    The aimer missed gate 1: ran out of speed.
    No line through this course was found.

    """

  expect_results(flat_start, results, exit_code: 1)
}

test "skaters cross a flat start" with scenarios {
  results = """
    Flat start
    2 gates. The skis carve down to 7 m, and a degree of skid wastes 0.4% of the speed. Both skiers may skate.

                               Planner                    Aimer
                 section    time  km/h    section    time  km/h      gap
    Gate 1          6.48    6.48    16       6.48    6.48    16     0.00
    Gate 2          1.99    8.47    28       2.00    8.48    28    +0.01
    Finish          1.57   10.04    36       1.57   10.05    36    +0.01

    The planner finished in 10.04 s, and skidded through 0 degrees.
    The aimer finished in 10.05 s, and skidded through 0 degrees.
    The planner wins by 0.01 s.

    """

  expect_results(flat_start, results, "--skate")
}

test "skaters cross a level field that's high up" with scenarios {
  course = """
    name Level field
    slope 21 30.71
    start 10
    carve 5
    skid 0.4
    gate 8.7 11.21 right
    gate 10.4 23.19 left
    heights 1850.7 1850.7 1850.7 1850.7 1850.7 1850.7 1850.7 1850.7
    heights 1850.7 1850.7 1850.7 1850.7 1850.7 1850.7 1850.7 1850.7
    heights 1850.7 1850.7 1850.7 1850.7 1850.7 1850.7 1850.7 1850.7
    """

  results = """
    Level field
    2 gates. The skis carve down to 5 m, and a degree of skid wastes 0.4% of the speed. Both skiers may skate.

                               Planner                    Aimer
                 section    time  km/h    section    time  km/h      gap
    Gate 1          5.60    5.60     7       5.62    5.62     7    +0.02
    Gate 2          5.99   11.59     7       6.02   11.64     7    +0.05
    Finish          3.76   15.35     7       3.76   15.40     7    +0.05

    The planner finished in 15.35 s, and skidded through 0 degrees.
    The aimer finished in 15.40 s, and skidded through 0 degrees.
    The planner wins by 0.05 s.

    """

  expect_results(course, results, "--skate")
}

test "skaters keep up 2 m/s on a slope that's too gentle to glide down" with scenarios {
  course = """
    name Nursery slope
    slope 20 50.13
    carve 8
    skid 0.4
    heights 2 2
    heights 0 0
    """

  results = """
    Nursery slope
    0 gates. The skis carve down to 8 m, and a degree of skid wastes 0.4% of the speed. Both skiers may skate.

                               Planner                    Aimer
                 section    time  km/h    section    time  km/h      gap
    Finish         25.08   25.08     7      25.08   25.08     7     0.00

    The planner finished in 25.08 s, and skidded through 0 degrees.
    The aimer finished in 25.08 s, and skidded through 0 degrees.
    It's a tie.

    """

  expect_results(course, results, "--skate")
}

test "skaters slow to 2 m/s on a long run-out, and no further" with scenarios {
  course = """
    name Long run-out
    slope 20 80
    start 10
    carve 8
    skid 0.4
    gate 9.7 19.59 right
    gate 10.3 43.29 left
    gate 9.7 67.94 right
    heights 4 4
    heights 0 0
    heights 0 0
    heights 0 0
    heights 0 0
    """

  results = """
    Long run-out
    3 gates. The skis carve down to 8 m, and a degree of skid wastes 0.4% of the speed. Both skiers may skate.

                               Planner                    Aimer
                 section    time  km/h    section    time  km/h      gap
    Gate 1          4.26    4.26    26       4.26    4.26    26     0.00
    Gate 2          4.17    8.43    15       4.17    8.43    15     0.00
    Gate 3         10.48   18.91     7      10.48   18.91     7     0.00
    Finish          6.03   24.94     7       6.03   24.94     7     0.00

    The planner finished in 24.94 s, and skidded through 0 degrees.
    The aimer finished in 24.94 s, and skidded through 0 degrees.
    It's a tie.

    """

  expect_results(course, results, "--skate")
}

test "skaters glide over a low lip, and get back to 2 m/s" with scenarios {
  course = """
    name Low lip
    slope 10 8
    carve 8
    skid 0.4
    gate 4.7 4.25 right
    heights 1 1
    heights 1 1
    heights 1 1
    heights 1.055 1.055
    heights 1.055 1.055
    heights 1.055 1.055
    heights 1.055 1.055
    heights 1.055 1.055
    heights 1.055 1.055
    """

  results = """
    Low lip
    1 gate. The skis carve down to 8 m, and a degree of skid wastes 0.4% of the speed. Both skiers may skate.

                               Planner                    Aimer
                 section    time  km/h    section    time  km/h      gap
    Gate 1          2.61    2.61     7       2.61    2.61     7     0.00
    Finish          1.87    4.48     7       1.87    4.48     7     0.00

    The planner finished in 4.48 s, and skidded through 0 degrees.
    The aimer finished in 4.48 s, and skidded through 0 degrees.
    It's a tie.

    """

  expect_results(course, results, "--skate")
}

test "nobody skates up a bank" with scenarios {
  course = """
    name Bank
    slope 200 30
    start 100
    carve 8
    skid 0.4
    gate 99.7 25 right
    heights 5 5
    heights 5 5
    heights 5.5 5.5
    heights 0 0
    """

  results = """
    Bank
    1 gate. The skis carve down to 8 m, and a degree of skid wastes 0.4% of the speed. Both skiers may skate.

                               Planner                    Aimer
                 section    time  km/h    section    time  km/h      gap
    Gate 1        missed       -     -     missed       -     -
    Finish             -       -     -          -       -     -

    The planner missed gate 1: ran out of speed.
    The aimer missed gate 1: ran out of speed.
    No line through this course was found.

    """

  expect_results(course, results, "--skate", exit_code: 1)
}

test "a lesson can be given on the flat" with scenarios {
  course = """
    name Lesson on the flat
    slope 20 40
    start 10
    carve 5
    skid 0.4
    gate 11.4 11.09 left
    gate 9.5 25.77 right
    heights 2.5 2.5
    heights 2.5 2.5
    heights 2.5 2.5
    heights 2.5 2.5
    heights 0 0
    """

  results = """
    Lesson on the flat
    2 gates. The skis carve down to 5 m, and a degree of skid wastes 0.4% of the speed. Both skiers may skate.

                               Planner                    Aimer
                 section    time  km/h    section    time  km/h      gap
    Gate 1          5.54    5.54     7       5.57    5.57     7    +0.03
    Gate 2          7.34   12.88     7       7.37   12.94     7    +0.06
    Finish          4.66   17.54    22       4.66   17.60    22    +0.06

    The planner finished in 17.54 s, and skidded through 0 degrees.
    The aimer finished in 17.60 s, and skidded through 0 degrees.
    The planner wins by 0.06 s.

                                        Planner                             Aimer
                above    out  early  skid  lost   above    out  early  skid  lost
    Gate 1          -      -      -     0   0.0    11.1    1.4   100%     0   0.0
    Gate 2          -      -      -     0   0.0    14.7    1.6   100%     0   0.0

    Gates on the sheet: 1, 2

    """

  expect_results(course, results, "--lesson sheet.svg --skate")
}

test "the planner keeps to the high road, and has the speed for the last rise" with scenarios {
  set_time_limit(120s)
  course = """
    name High road
    slope 30 60
    start 26
    carve 10
    skid 0.4
    gate 16 10 right
    heights 5 5 5 5 5 5 5
    heights 0 0 0 0 5 5 5
    heights 0 0 0 0 5 5 5
    heights 0 0 0 0 0 0 0
    heights 0 0 0 0 0 0 0
    heights 0 0 0 0 0 0 0
    heights 1.53 1.53 1.53 1.53 1.53 1.53 1.53
    """

  results = """
    High road
    1 gate. The skis carve down to 10 m, and a degree of skid wastes 0.4% of the speed. Both skiers may skate.

                               Planner                    Aimer
                 section    time  km/h    section    time  km/h      gap
    Gate 1          5.00    5.00     7       6.10    6.10    29    +1.10
    Finish         11.73   16.73     7     missed       -     -

    The planner finished in 16.73 s, and skidded through 0 degrees.
    The aimer missed the finish: ran out of speed.
    Only the planner finishes.

    """

  expect_results(course, results, "--skate")
}

// The planner finishes, in no more hundredths than a line that's known to.
fn expect_finish_by(course: Str, hundredths: Int, options: Str = "") {
  with_course(course, () => {
    result = run_command("course {options}")
    expect result.exit_code == 0
    (_, some(rest)) = result.stdout.cut_text("The planner finished in ") else panic("he didn't")
    expect rest.cut(' ').0.replace(".", "").to_int() is some(time) and time <= hundredths
  })
}

const guided_run_out = """
  name Long run-out with a guide
  slope 45 121
  carve 10
  skid 0.4
  gate 29 30 right
  gate 22 70 right
  heights 10 10 10 10
  heights 6.5 6.5 9.2 9.2
  heights 4 4 8.4 8.4
  heights 3 3 7.6 7.6
  heights 2 2 6.8 6.8
  heights 1 1 3.5 3.5
  heights 0 0 0 0
  heights 0 0 0 0
  heights 0 0 0 0
  heights 0 0 0 0
  heights 0 0 0 0
  heights 0 0 0 0
  heights 0 0 0 0
  """

test "a gate leads both skiers to the side that has the speed for the run-out" with scenarios {
  results = """
    Long run-out with a guide
    2 gates. The skis carve down to 10 m, and a degree of skid wastes 0.4% of the speed.

                               Planner                    Aimer
                 section    time  km/h    section    time  km/h      gap
    Gate 1          6.98    6.98    12       7.38    7.38    13    +0.40
    Gate 2          6.18   13.16    33       6.43   13.81    33    +0.65
    Finish          9.99   23.15     6      11.27   25.08     3    +1.93

    The planner finished in 23.15 s, and skidded through 3 degrees.
    The aimer finished in 25.08 s, and skidded through 25 degrees.
    The planner wins by 1.93 s.

    """

  expect_results(guided_run_out, results)
}

test "the planner finds that side without the gate" with scenarios {
  set_time_limit(120s)
  expect_finish_by(guided_run_out.replace("gate 29 30 right\n", ""), 2315)
}

test "a skater who keeps his height gets up the rise at the finish" with scenarios {
  set_time_limit(120s)
  course = """
    slope 30 60
    start 22
    carve 10
    skid 0.4
    gate 15 20 right
    heights 4 4 4 4
    heights 0 0 4 4
    heights 0 0 4 4
    heights 0 0 4 4
    heights 0 0 0 0
    heights 0 0 0 0
    heights 0.5 0.5 0.5 0.5
    """

  expect_finish_by(course, 2010, "--skate")
}

const wasteful_skis = """
  name Wasteful skis
  slope 30 26
  carve 25
  skid 6
  gate 19 10 right
  gate 13 18 left
  heights 9 9
  heights 0 0
  """

test "the planner gets down on skis whose hardest skid all but stops him" with scenarios {
  results = """
    Wasteful skis
    2 gates. The skis carve down to 25 m, and a degree of skid wastes 5.9% of the speed.

                               Planner                    Aimer
                 section    time  km/h    section    time  km/h      gap
    Gate 1          4.46    4.46     7     missed       -     -
    Gate 2          5.81   10.27    15          -       -     -
    Finish          1.88   12.15    27          -       -     -

    The planner finished in 12.15 s, and skidded through 79 degrees.
    The aimer missed gate 1: ran out of speed.
    Only the planner finishes.

    """

  expect_results(wasteful_skis, results, "--skid 5.9")
}

// Each time is that of a line in REVIEWS.md.
test "he also gets down on skis whose hardest skid would stop him" with scenarios {
  (options, hundredths) = each(("", 1643), ("--skid 7", 1668), ("--skid 8", 2060))
  expect_finish_by(wasteful_skis, hundredths, options)
}

test "in the hairpin, the planner's shared turns start well above their outer poles"
    with scenarios {
  course = """
    # Gates 4 and 5 come close together, and catch out a skier who doesn't look past gate 4.
    name The hairpin

    slope 36 90
    carve 8
    skid 0.5

    gate 20 12 right
    gate 15 25 left
    gate 17 37 right
    gate 25 50 right
    gate 24 53 left
    gate 15 66 left
    gate 19 79 right

    heights 25.0 24.5 24.4 24.8 25.5
    heights 21.5 21.4 20.6 21.0 21.8
    heights 17.6 16.6 16.9 17.9 17.7
    heights 13.9 13.2 12.4 12.6 13.6
    heights  8.4  8.9  8.0  7.2  7.9
    heights  4.3  3.7  3.9  4.4  4.2
    heights  0.6  0.1  0.0  0.2  0.7
    """

  results = """
    The hairpin
    7 gates. The skis carve down to 8 m, and a degree of skid wastes 0.5% of the speed.

                               Planner                    Aimer
                 section    time  km/h    section    time  km/h      gap
    Gate 1          2.87    2.87    24       2.89    2.89    24    +0.02
    Gate 2          1.86    4.73    32       2.02    4.91    31    +0.18
    Gate 3          1.39    6.12    38       1.51    6.42    35    +0.30
    Gate 4          1.33    7.45    44       1.56    7.98    41    +0.53
    Gate 5          0.28    7.73    45     missed       -     -
    Gate 6          1.28    9.01    47          -       -     -
    Gate 7          1.08   10.09    49          -       -     -
    Finish          0.82   10.91    51          -       -     -

    The planner finished in 10.91 s, and skidded through 0 degrees.
    The aimer missed gate 5: wrong side of the pole.
    Only the planner finishes.

                                        Planner                             Aimer
                above    out  early  skid  lost   above    out  early  skid  lost
    Gate 1        4.0   -0.4    47%     0   0.0     0.0    0.3     0%    26   2.8
    Gate 2        4.0   -1.1    43%     0   0.0     0.0    0.3     0%    32   5.0
    Gate 3       same      -      -     -     -    same      -      -     -     -
    Gate 4        7.0   -1.2    71%     0   0.0     0.0    0.4     0%    37   7.2
    Gate 5       same      -      -     -     -  missed      -      -     -     -
    Gate 6        5.0   -2.3    47%     0   0.0       -      -      -     -     -
    Gate 7        2.0   -0.6    43%     0   0.0       -      -      -     -     -

    Gates on the sheet: 1, 2, 3, 4, 5, 6

    """

  expect_results(course, results, "--lesson sheet.svg")
}

test "each skier's shared turn is at the outermost of the poles that he passed" with scenarios {
  course = """
    name Rows of gates
    slope 30 78
    start 15
    carve 10
    skid 0.4
    gate 13.5 10 left
    gate 10.5 20 left
    gate 11.5 28 left
    gate 16 40 right
    gate 12 52 left
    gate 14.5 62 right
    gate 18.5 64.5 right
    heights 19 19
    heights 0 0
    """

  results = """
    Rows of gates
    7 gates. The skis carve down to 10 m, and a degree of skid wastes 0.4% of the speed.

                               Planner                    Aimer
                 section    time  km/h    section    time  km/h      gap
    Gate 1          2.55    2.55    22       2.57    2.57    22    +0.02
    Gate 2          1.49    4.04    29       1.50    4.07    29    +0.03
    Gate 3          0.95    4.99    34       1.00    5.07    32    +0.08
    Gate 4          1.35    6.34    38       1.42    6.49    37    +0.15
    Gate 5          1.20    7.54    41       1.42    7.91    36    +0.37
    Gate 6          1.02    8.56    43       1.17    9.08    36    +0.52
    Gate 7          0.26    8.82    43     missed       -     -
    Finish          1.13    9.95    47          -       -     -

    The planner finished in 9.95 s, and skidded through 0 degrees.
    The aimer missed gate 7: straddled the pole.
    Only the planner finishes.

                                        Planner                             Aimer
                above    out  early  skid  lost   above    out  early  skid  lost
    Gate 1       same      -      -     -     -    same      -      -     -     -
    Gate 2        3.0   -0.5    22%     0   0.0     0.0    0.3     0%    27   2.9
    Gate 3       same      -      -     -     -    same      -      -     -     -
    Gate 4        6.0   -1.4    55%     0   0.0     0.0    0.3     0%    31   4.4
    Gate 5        5.0   -1.3    40%     0   0.0     0.0    0.3     0%    32   4.4
    Gate 6       same      -      -     -     -       -      -      -    29   3.9
    Gate 7        3.5   -2.3    42%     0   0.0  missed      -      -     -     -

    Gates on the sheet: 1, 2, 4, 5, 6, 7

    """

  expect_results(course, results, "--lesson sheet.svg")
}

test "skaters cross a start that rises by a centimetre" with scenarios {
  course = """
    name Measured start
    slope 20 40.04
    carve 8
    skid 0.4
    gate 9.7 20 right
    heights 4 4
    heights 4.01 4.01
    heights 2.5 2.5
    heights 1 1
    heights 0 0
    """

  results = """
    Measured start
    1 gate. The skis carve down to 8 m, and a degree of skid wastes 0.4% of the speed. Both skiers may skate.

                               Planner                    Aimer
                 section    time  km/h    section    time  km/h      gap
    Gate 1          8.08    8.08    16       8.08    8.08    16     0.00
    Finish          3.58   11.66    23       3.58   11.66    23     0.00

    The planner finished in 11.66 s, and skidded through 0 degrees.
    The aimer finished in 11.66 s, and skidded through 0 degrees.
    It's a tie.

    """

  expect_results(course, results, "--skate")
}

test "a rise of exactly 2 in 100 is level enough to skate" with scenarios {
  course = """
    name Just level
    slope 200 20.05
    carve 8
    skid 0.4
    heights 0 0
    heights 0.401 0.401
    """

  results = """
    Just level
    0 gates. The skis carve down to 8 m, and a degree of skid wastes 0.4% of the speed. Both skiers may skate.

                               Planner                    Aimer
                 section    time  km/h    section    time  km/h      gap
    Finish         10.02   10.02     7      10.02   10.02     7     0.00

    The planner finished in 10.02 s, and skidded through 0 degrees.
    The aimer finished in 10.02 s, and skidded through 0 degrees.
    It's a tie.

    """

  expect_results(course, results, "--skate")
}

test "a rise of a millimetre more is too steep to skate" with scenarios {
  course = """
    name Just too steep
    slope 200 20.05
    carve 8
    skid 0.4
    heights 0 0
    heights 0.402 0.402
    """

  results = """
    Just too steep
    0 gates. The skis carve down to 8 m, and a degree of skid wastes 0.4% of the speed. Both skiers may skate.

                               Planner                    Aimer
                 section    time  km/h    section    time  km/h      gap
    Finish        missed       -     -     missed       -     -

    The planner missed the finish: ran out of speed.
    The aimer missed the finish: ran out of speed.
    No line through this course was found.

    """

  expect_results(course, results, "--skate", exit_code: 1)
}

test "the aimer skates across a flat that tilts by a centimetre" with scenarios {
  course = """
    slope 20 30
    carve 10
    skid 0.4
    gate 12 15 right
    heights 0 0.01
    heights 0 0.01
    """

  with_course(course, () => {
    expect run_command("course --skate").stdout.contains("The aimer finished in ")
  })
}
