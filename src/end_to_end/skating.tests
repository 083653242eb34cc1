// Where --skate helps a skier, and where it doesn't.
import server/scenarios { run_command }
import ../main { expect_results, with_course }

// Flats and gentle slopes

const flat_start = """
  name Flat start
  slope 20 40
  start 10
  carve 7
  skid 0.4
  gate 9.2 14.64 right
  gate 10.5 26.53 left
  heights 7.5 7.5
  heights 7.5 7.5
  heights 5 5
  heights 2.5 2.5
  heights 0 0
  """

test "a flat start stops both skiers unless they may skate" with scenarios {
  results = """
    Flat start
    2 gates. The skis carve down to 7 m, and a degree of skid wastes 0.4% of the speed.

                               Planner                    Aimer
                 section    time  km/h    section    time  km/h      gap
    Gate 1        missed       -     -     missed       -     -
    Gate 2             -       -     -          -       -     -
    Finish             -       -     -          -       -     -

    The planner missed gate 1: ran out of speed.
    The aimer missed gate 1: ran out of speed.
    No line through this course was found.

    """

  expect_results(flat_start, results, exit_code: 1)
}

test "skaters cross a flat start" with scenarios {
  results = """
    Flat start
    2 gates. The skis carve down to 7 m, and a degree of skid wastes 0.4% of the speed. Both skiers may skate.

                               Planner                    Aimer
                 section    time  km/h    section    time  km/h      gap
    Gate 1          6.48    6.48    16       6.48    6.48    16     0.00
    Gate 2          1.99    8.47    28       2.00    8.48    28    +0.01
    Finish          1.57   10.04    36       1.57   10.05    36    +0.01

    The planner finished in 10.04 s, and skidded through 0 degrees.
    The aimer finished in 10.05 s, and skidded through 0 degrees.
    The planner wins by 0.01 s.

    """

  expect_results(flat_start, results, "--skate")
}

test "skaters cross a level field that's high up" with scenarios {
  course = """
    name Level field
    slope 21 30.71
    start 10
    carve 5
    skid 0.4
    gate 8.7 11.21 right
    gate 10.4 23.19 left
    heights 1850.7 1850.7 1850.7 1850.7 1850.7 1850.7 1850.7 1850.7
    heights 1850.7 1850.7 1850.7 1850.7 1850.7 1850.7 1850.7 1850.7
    heights 1850.7 1850.7 1850.7 1850.7 1850.7 1850.7 1850.7 1850.7
    """

  results = """
    Level field
    2 gates. The skis carve down to 5 m, and a degree of skid wastes 0.4% of the speed. Both skiers may skate.

                               Planner                    Aimer
                 section    time  km/h    section    time  km/h      gap
    Gate 1          5.60    5.60     7       5.62    5.62     7    +0.02
    Gate 2          5.99   11.59     7       6.02   11.64     7    +0.05
    Finish          3.76   15.35     7       3.76   15.40     7    +0.05

    The planner finished in 15.35 s, and skidded through 0 degrees.
    The aimer finished in 15.40 s, and skidded through 0 degrees.
    The planner wins by 0.05 s.

    """

  expect_results(course, results, "--skate")
}

test "skaters keep up 2 m/s on a slope that's too gentle to glide down" with scenarios {
  course = """
    name Nursery slope
    slope 20 50.13
    carve 8
    skid 0.4
    heights 2 2
    heights 0 0
    """

  results = """
    Nursery slope
    0 gates. The skis carve down to 8 m, and a degree of skid wastes 0.4% of the speed. Both skiers may skate.

                               Planner                    Aimer
                 section    time  km/h    section    time  km/h      gap
    Finish         25.08   25.08     7      25.08   25.08     7     0.00

    The planner finished in 25.08 s, and skidded through 0 degrees.
    The aimer finished in 25.08 s, and skidded through 0 degrees.
    It's a tie.

    """

  expect_results(course, results, "--skate")
}

test "skaters slow to 2 m/s on a long run-out, and no further" with scenarios {
  course = """
    name Long run-out
    slope 20 80
    start 10
    carve 8
    skid 0.4
    gate 9.7 19.59 right
    gate 10.3 43.29 left
    gate 9.7 67.94 right
    heights 4 4
    heights 0 0
    heights 0 0
    heights 0 0
    heights 0 0
    """

  results = """
    Long run-out
    3 gates. The skis carve down to 8 m, and a degree of skid wastes 0.4% of the speed. Both skiers may skate.

                               Planner                    Aimer
                 section    time  km/h    section    time  km/h      gap
    Gate 1          4.26    4.26    26       4.26    4.26    26     0.00
    Gate 2          4.17    8.43    15       4.17    8.43    15     0.00
    Gate 3         10.48   18.91     7      10.48   18.91     7     0.00
    Finish          6.03   24.94     7       6.03   24.94     7     0.00

    The planner finished in 24.94 s, and skidded through 0 degrees.
    The aimer finished in 24.94 s, and skidded through 0 degrees.
    It's a tie.

    """

  expect_results(course, results, "--skate")
}

test "skaters who skid on the flat pay for it" with scenarios {
  course = """
    name Skidding on the flat
    slope 20 30
    carve 10
    skid 2
    gate 13.4 10 right
    gate 8 20 left
    heights 0 0
    heights 0 0
    """

  results = """
    Skidding on the flat
    2 gates. The skis carve down to 10 m, and a degree of skid wastes 2% of the speed. Both skiers may skate.

                               Planner                    Aimer
                 section    time  km/h    section    time  km/h      gap
    Gate 1          5.43    5.43     7       5.51    5.51     7    +0.08
    Gate 2          6.06   11.49     7       6.68   12.19     7    +0.70
    Finish          5.04   16.53     7       5.43   17.62     7    +1.09

    The planner finished in 16.53 s, and skidded through 19 degrees.
    The aimer finished in 17.62 s, and skidded through 82 degrees.
    The planner wins by 1.09 s.

    """

  expect_results(course, results, "--skate")
}

// Rises within level squares

test "skaters cross a start that rises by a centimetre" with scenarios {
  course = """
    name Measured start
    slope 20 40.04
    carve 8
    skid 0.4
    gate 9.7 20 right
    heights 4 4
    heights 4.01 4.01
    heights 2.5 2.5
    heights 1 1
    heights 0 0
    """

  results = """
    Measured start
    1 gate. The skis carve down to 8 m, and a degree of skid wastes 0.4% of the speed. Both skiers may skate.

                               Planner                    Aimer
                 section    time  km/h    section    time  km/h      gap
    Gate 1          8.08    8.08    16       8.08    8.08    16     0.00
    Finish          3.58   11.66    23       3.58   11.66    23     0.00

    The planner finished in 11.66 s, and skidded through 0 degrees.
    The aimer finished in 11.66 s, and skidded through 0 degrees.
    It's a tie.

    """

  expect_results(course, results, "--skate")
}

test "the aimer skates across a flat that tilts by a centimetre" with scenarios {
  course = """
    slope 20 30
    carve 10
    skid 0.4
    gate 12 15 right
    heights 0 0.01
    heights 0 0.01
    """

  with_course(course, () => {
    expect run_command("course --skate").stdout.contains("The aimer finished in ")
  })
}

test "a rise of exactly 2 in 100 is level enough to skate" with scenarios {
  course = """
    name Just level
    slope 200 20.05
    carve 8
    skid 0.4
    heights 0 0
    heights 0.401 0.401
    """

  results = """
    Just level
    0 gates. The skis carve down to 8 m, and a degree of skid wastes 0.4% of the speed. Both skiers may skate.

                               Planner                    Aimer
                 section    time  km/h    section    time  km/h      gap
    Finish         10.02   10.02     7      10.02   10.02     7     0.00

    The planner finished in 10.02 s, and skidded through 0 degrees.
    The aimer finished in 10.02 s, and skidded through 0 degrees.
    It's a tie.

    """

  expect_results(course, results, "--skate")
}

// Rises outside level squares

test "a rise of a millimetre more is too steep to skate" with scenarios {
  course = """
    name Just too steep
    slope 200 20.05
    carve 8
    skid 0.4
    heights 0 0
    heights 0.402 0.402
    """

  results = """
    Just too steep
    0 gates. The skis carve down to 8 m, and a degree of skid wastes 0.4% of the speed. Both skiers may skate.

                               Planner                    Aimer
                 section    time  km/h    section    time  km/h      gap
    Finish        missed       -     -     missed       -     -

    The planner missed the finish: ran out of speed.
    The aimer missed the finish: ran out of speed.
    No line through this course was found.

    """

  expect_results(course, results, "--skate", exit_code: 1)
}

test "skaters glide over a low lip, and get back to 2 m/s" with scenarios {
  course = """
    name Low lip
    slope 10 8
    carve 8
    skid 0.4
    gate 4.7 4.25 right
    heights 1 1
    heights 1 1
    heights 1 1
    heights 1.055 1.055
    heights 1.055 1.055
    heights 1.055 1.055
    heights 1.055 1.055
    heights 1.055 1.055
    heights 1.055 1.055
    """

  results = """
    Low lip
    1 gate. The skis carve down to 8 m, and a degree of skid wastes 0.4% of the speed. Both skiers may skate.

                               Planner                    Aimer
                 section    time  km/h    section    time  km/h      gap
    Gate 1          2.61    2.61     7       2.61    2.61     7     0.00
    Finish          1.87    4.48     7       1.87    4.48     7     0.00

    The planner finished in 4.48 s, and skidded through 0 degrees.
    The aimer finished in 4.48 s, and skidded through 0 degrees.
    It's a tie.

    """

  expect_results(course, results, "--skate")
}

test "nobody skates up a bank" with scenarios {
  course = """
    name Bank
    slope 200 30
    start 100
    carve 8
    skid 0.4
    gate 99.7 25 right
    heights 5 5
    heights 5 5
    heights 5.5 5.5
    heights 0 0
    """

  results = """
    Bank
    1 gate. The skis carve down to 8 m, and a degree of skid wastes 0.4% of the speed. Both skiers may skate.

                               Planner                    Aimer
                 section    time  km/h    section    time  km/h      gap
    Gate 1        missed       -     -     missed       -     -
    Finish             -       -     -          -       -     -

    The planner missed gate 1: ran out of speed.
    The aimer missed gate 1: ran out of speed.
    No line through this course was found.

    """

  expect_results(course, results, "--skate", exit_code: 1)
}
