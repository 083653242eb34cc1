// The search finds lines that are easy to overlook, and shows its best attempt if there's none.
import server/scenarios { run_command }
import ../course_file
import ../main { expect_results, with_course }
import ../referee
import ../track

// The planner finishes, in no more hundredths than a line that's known to.
fn expect_finish_by(course: Str, hundredths: Int, options: Str = "") {
  with_course(course, () => {
    result = run_command("course {options}")
    expect result.exit_code == 0
    (_, some(rest)) = result.stdout.cut_text("The planner finished in ") else panic("he didn't")
    expect rest.cut(' ').0.replace(".", "").to_int() is some(time) and time <= hundredths
  })
}

// Hills where only one side has the speed to finish

test "the planner keeps to the high road, and has the speed for the last rise" with scenarios {
  set_time_limit(120s)
  course = """
    name High road
    slope 30 60
    start 26
    carve 10
    skid 0.4
    gate 16 10 right
    heights 5 5 5 5 5 5 5
    heights 0 0 0 0 5 5 5
    heights 0 0 0 0 5 5 5
    heights 0 0 0 0 0 0 0
    heights 0 0 0 0 0 0 0
    heights 0 0 0 0 0 0 0
    heights 1.53 1.53 1.53 1.53 1.53 1.53 1.53
    """

  results = """
    High road
    1 gate. The skis carve down to 10 m, and a degree of skid wastes 0.4% of the speed. Both skiers may skate.

                               Planner                    Aimer
                 section    time  km/h    section    time  km/h      gap
    Gate 1          5.00    5.00     7       6.10    6.10    29    +1.10
    Finish         11.73   16.73     7     missed       -     -

    The planner finished in 16.73 s, and skidded through 0 degrees.
    The aimer missed the finish: ran out of speed.
    Only the planner finishes.

    """

  expect_results(course, results, "--skate")
}

const guided_run_out = """
  name Long run-out with a guide
  slope 45 121
  carve 10
  skid 0.4
  gate 29 30 right
  gate 22 70 right
  heights 10 10 10 10
  heights 6.5 6.5 9.2 9.2
  heights 4 4 8.4 8.4
  heights 3 3 7.6 7.6
  heights 2 2 6.8 6.8
  heights 1 1 3.5 3.5
  heights 0 0 0 0
  heights 0 0 0 0
  heights 0 0 0 0
  heights 0 0 0 0
  heights 0 0 0 0
  heights 0 0 0 0
  heights 0 0 0 0
  """

test "a gate leads both skiers to the side that has the speed for the run-out" with scenarios {
  results = """
    Long run-out with a guide
    2 gates. The skis carve down to 10 m, and a degree of skid wastes 0.4% of the speed.

                               Planner                    Aimer
                 section    time  km/h    section    time  km/h      gap
    Gate 1          6.98    6.98    12       7.38    7.38    13    +0.40
    Gate 2          6.18   13.16    33       6.43   13.81    33    +0.65
    Finish          9.99   23.15     6      11.27   25.08     3    +1.93

    The planner finished in 23.15 s, and skidded through 3 degrees.
    The aimer finished in 25.08 s, and skidded through 25 degrees.
    The planner wins by 1.93 s.

    """

  expect_results(guided_run_out, results)
}

// His line through both gates, above, is still a line without the first.
test "the planner finds that side without the gate" with scenarios {
  set_time_limit(120s)
  expect_finish_by(guided_run_out.replace("gate 29 30 right\n", ""), 2315)
}

// One who never turns finishes in 20.10 s.
test "a skater who keeps his height gets up the rise at the finish" with scenarios {
  set_time_limit(120s)
  course = """
    slope 30 60
    start 22
    carve 10
    skid 0.4
    gate 15 20 right
    heights 4 4 4 4
    heights 0 0 4 4
    heights 0 0 4 4
    heights 0 0 4 4
    heights 0 0 0 0
    heights 0 0 0 0
    heights 0.5 0.5 0.5 0.5
    """

  expect_finish_by(course, 2010, "--skate")
}

// Wasteful skis

const wasteful_skis = """
  name Wasteful skis
  slope 30 26
  carve 25
  skid 6
  gate 19 10 right
  gate 13 18 left
  heights 9 9
  heights 0 0
  """

test "the planner gets down on skis whose hardest skid all but stops him" with scenarios {
  results = """
    Wasteful skis
    2 gates. The skis carve down to 25 m, and a degree of skid wastes 5.9% of the speed.

                               Planner                    Aimer
                 section    time  km/h    section    time  km/h      gap
    Gate 1          4.46    4.46     7     missed       -     -
    Gate 2          5.81   10.27    15          -       -     -
    Finish          1.88   12.15    27          -       -     -

    The planner finished in 12.15 s, and skidded through 79 degrees.
    The aimer missed gate 1: ran out of speed.
    Only the planner finishes.

    """

  expect_results(wasteful_skis, results, "--skid 5.9")
}

// Each time is that of a line which was found outside the program, and which its referee passed on
// those skis. The next test has the first of them.
test "he also gets down on skis whose hardest skid would stop him" with scenarios {
  (options, hundredths) = each(("", 1643), ("--skid 7", 1668), ("--skid 8", 2060))
  expect_finish_by(wasteful_skis, hundredths, options)
}

// There's a heading for each step, in hundredths.
test "the line that's known on those skis takes 16.43 s" {
  headings = [
    19, 38, 57, 76, 76, 57, 38, 19, 0, -19, -38, -57, -66, -73, -77, -80, -80, -76, -72, -68, -64,
    -60, -56, -52, -48, -44,
  ]
  course = course_file.parse(wasteful_skis)
  known = track.ski(course, (number, _, _) => headings[number] * 10_000)
  expect referee.judge(course, known).outcome == :finished(1643)
}

test "a lesson shows what his skids cost on those skis" with scenarios {
  results = """
    Wasteful skis
    2 gates. The skis carve down to 25 m, and a degree of skid wastes 6% of the speed.

                               Planner                    Aimer
                 section    time  km/h    section    time  km/h      gap
    Gate 1          6.62    6.62     5     missed       -     -
    Gate 2          4.31   10.93    19          -       -     -
    Finish          1.59   12.52    29          -       -     -

    The planner finished in 12.52 s, and skidded through 79 degrees.
    The aimer missed gate 1: ran out of speed.
    Only the planner finishes.

                                        Planner                             Aimer
                above    out  early  skid  lost   above    out  early  skid  lost
    Gate 1        5.0   -1.5    52%    79  54.0  missed      -      -     -     -
    Gate 2        1.0   -0.9    13%     0   0.0       -      -      -     -     -

    Gates on the sheet: 1, 2

    """

  expect_results(wasteful_skis, results, "--lesson sheet.svg")
}

// Courses with no line

test "where no line is found, the attempt that got furthest is shown" with scenarios {
  course = """
    name Too tight
    slope 40 40
    start 18
    carve 17
    skid 0.05
    gate 23.25 4.94 right
    gate 17.82 12.18 left
    gate 21.85 17.55 right
    gate 17.07 23.59 left
    gate 20.77 31.85 right
    gate 16.55 36.03 left
    heights 13.7 13.7
    heights 0 0
    """

  results = """
    Too tight
    6 gates. The skis carve down to 17 m, and a degree of skid wastes 0.05% of the speed.

                               Planner                    Aimer
                 section    time  km/h    section    time  km/h      gap
    Gate 1          2.15    2.15    18       2.13    2.13    18    -0.02
    Gate 2          1.89    4.04    24     missed       -     -
    Gate 3          1.17    5.21    26          -       -     -
    Gate 4          1.49    6.70    27          -       -     -
    Gate 5          1.83    8.53    29          -       -     -
    Gate 6        missed       -     -          -       -     -
    Finish             -       -     -          -       -     -

    The planner missed gate 6: wrong side of the pole.
    The aimer missed gate 2: straddled the pole.
    No line through this course was found.

    """

  expect_results(course, results, exit_code: 1)
}
