// How the aimer steers, and each way that he can miss.
import server/scenarios
import ../main { expect_results }
import ./courses { left_first, left_first_results }

// His line

test "the aimer passes close to gentle gates" with scenarios {
  expect_results(left_first, left_first_results)
}

test "the aimer gets through gates that he meets steeply" with scenarios {
  course = """
    name Offset gates
    slope 20 42
    start 10
    carve 10
    skid 0.4
    gate 12.5 10 right
    gate 7.5 18 left
    gate 12.5 26 right
    gate 7.5 34 left
    heights 10.5 10.5
    heights 0 0
    """

  results = """
    Offset gates
    4 gates. The skis carve down to 10 m, and a degree of skid wastes 0.4% of the speed.

                               Planner                    Aimer
                 section    time  km/h    section    time  km/h      gap
    Gate 1          2.63    2.63    21       2.62    2.62    22    -0.01
    Gate 2          1.60    4.23    24       1.71    4.33    24    +0.10
    Gate 3          1.46    5.69    26       1.96    6.29    23    +0.60
    Gate 4          1.45    7.14    27       2.41    8.70    20    +1.56
    Finish          1.05    8.19    32       1.62   10.32    24    +2.13

    The planner finished in 8.19 s, and skidded through 107 degrees.
    The aimer finished in 10.32 s, and skidded through 250 degrees.
    The planner wins by 2.13 s.

    """

  expect_results(course, results)
}

test "the aimer gets round a pole that's within 0.3 m of the start" with scenarios {
  course = """
    name Pole by the start
    slope 20 30
    start 10
    carve 10
    skid 0.4
    gate 9.76 0.15 right
    gate 8 12 left
    gate 11 22 right
    heights 8 8
    heights 0 0
    """

  results = """
    Pole by the start
    3 gates. The skis carve down to 10 m, and a degree of skid wastes 0.4% of the speed.

                               Planner                    Aimer
                 section    time  km/h    section    time  km/h      gap
    Gate 1          0.07    0.07     8       0.07    0.07     8     0.00
    Gate 2          2.70    2.77    25       2.75    2.82    25    +0.05
    Gate 3          1.38    4.15    32       1.49    4.31    30    +0.16
    Finish          0.87    5.02    37       0.97    5.28    34    +0.26

    The planner finished in 5.02 s, and skidded through 0 degrees.
    The aimer finished in 5.28 s, and skidded through 46 degrees.
    The planner wins by 0.26 s.

    """

  expect_results(course, results)
}

test "the aimer cuts back to a gate that he could have passed wide" with scenarios {
  course = """
    name Passing wide
    slope 20 36
    start 10
    carve 10
    skid 0.4
    gate 6 12 right
    gate 13 25 left
    heights 9 9
    heights 0 0
    """

  results = """
    Passing wide
    2 gates. The skis carve down to 10 m, and a degree of skid wastes 0.4% of the speed.

                               Planner                    Aimer
                 section    time  km/h    section    time  km/h      gap
    Gate 1          2.80    2.80    24       2.99    2.99    24    +0.19
    Gate 2          1.67    4.47    33       2.10    5.09    30    +0.62
    Finish          1.14    5.61    39       1.33    6.42    34    +0.81

    The planner finished in 5.61 s, and skidded through 0 degrees.
    The aimer finished in 6.42 s, and skidded through 59 degrees.
    The planner wins by 0.81 s.

    """

  expect_results(course, results)
}

// His misses

test "an aimer who can't come round in time misses" with scenarios {
  course = """
    name No time to turn
    slope 20 38
    start 10
    carve 10
    skid 0.4
    gate 12.5 10 right
    gate 7.5 17 left
    gate 12.5 24 right
    gate 7.5 31 left
    heights 9.5 9.5
    heights 0 0
    """

  results = """
    No time to turn
    4 gates. The skis carve down to 10 m, and a degree of skid wastes 0.4% of the speed.

                               Planner                    Aimer
                 section    time  km/h    section    time  km/h      gap
    Gate 1          2.65    2.65    21       2.62    2.62    22    -0.03
    Gate 2          1.55    4.20    22       1.64    4.26    23    +0.06
    Gate 3          1.49    5.69    23     missed       -     -
    Gate 4          1.52    7.21    24          -       -     -
    Finish          1.05    8.26    28          -       -     -

    The planner finished in 8.26 s, and skidded through 150 degrees.
    The aimer missed gate 3: straddled the pole.
    Only the planner finishes.

    """

  expect_results(course, results)
}

test "a very wasteful skid stops the aimer dead" with scenarios {
  course = """
    name Hockey stop
    slope 20 30
    start 10
    carve 10
    skid 10
    gate 12 10 right
    gate 8 20 left
    heights 8 8
    heights 0 0
    """

  results = """
    Hockey stop
    2 gates. The skis carve down to 10 m, and a degree of skid wastes 10% of the speed.

                               Planner                    Aimer
                 section    time  km/h    section    time  km/h      gap
    Gate 1          2.50    2.50    23       3.57    3.57    21    +1.07
    Gate 2          1.51    4.01    31     missed       -     -
    Finish          1.11    5.12    37          -       -     -

    The planner finished in 5.12 s, and skidded through 0 degrees.
    The aimer missed gate 2: ran out of speed.
    Only the planner finishes.

    """

  expect_results(course, results)
}

test "a skid of 4 can stop him too, even on a steep slope" with scenarios {
  course = """
    name Stopped on a steep slope
    slope 40 50
    carve 10
    skid 4
    gate 30 10 right
    gate 12 20 left
    gate 24 34 right
    heights 20 20
    heights 0 0
    """

  results = """
    Stopped on a steep slope
    3 gates. The skis carve down to 10 m, and a degree of skid wastes 4% of the speed.

                               Planner                    Aimer
                 section    time  km/h    section    time  km/h      gap
    Gate 1          6.43    6.43     5       4.82    4.82    24    -1.61
    Gate 2          5.19   11.62    18      12.25   17.07    13    +5.45
    Gate 3          4.43   16.05    27     missed       -     -
    Finish          2.00   18.05    43          -       -     -

    The planner finished in 18.05 s, and skidded through 116 degrees.
    The aimer missed gate 3: ran out of speed.
    Only the planner finishes.

    """

  expect_results(course, results)
}
