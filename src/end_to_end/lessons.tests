// The table of turns that --lesson prints, and the gates that it puts on the sheet.
import server/scenarios { read_file, run_command }
import ../main { expect_results, with_course }
import ./courses { left_first, left_first_results, short, short_results }

// The runs that a lesson is on

test "a lesson follows the results, and changes no time and nothing in the animation"
    with scenarios {
  with_course(short, () => {
    expect run_command("course -o plain.svg").exit_code == 0
    result = run_command("course --lesson sheet.svg --gates 2")
    expect result.exit_code == 0 and result.stdout.starts_with(short_results + "\n")
    expect result.stdout.ends_with("\n\nGates on the sheet: 2\n")
    expect read_file("race.svg") == read_file("plain.svg")
    expect read_file("sheet.svg") is some(svg) and svg.contains(">Gate 2<")
  })
}

test "if no line is found, the lesson is on the attempt that's shown" with scenarios {
  course = """
    name Out of reach
    slope 20 36
    start 10
    carve 10
    skid 0.4
    gate 12 10 right
    gate 8 20 left
    gate 19 22 right
    gate 10 30 left
    heights 9 9
    heights 0 0
    """

  results = """
    Out of reach
    4 gates. The skis carve down to 10 m, and a degree of skid wastes 0.4% of the speed.

                               Planner                    Aimer
                 section    time  km/h    section    time  km/h      gap
    Gate 1          2.63    2.63    20       2.58    2.58    22    -0.05
    Gate 2          2.84    5.47    18       1.73    4.31    28    -1.16
    Gate 3        missed       -     -     missed       -     -
    Gate 4             -       -     -          -       -     -
    Finish             -       -     -          -       -     -

    The planner missed gate 3: wrong side of the pole.
    The aimer missed gate 3: wrong side of the pole.
    No line through this course was found.

                                        Planner                             Aimer
                above    out  early  skid  lost   above    out  early  skid  lost
    Gate 1        5.0   -0.5    52%    46   3.7     0.0    0.3     0%    35   2.8
    Gate 2        7.0    0.0   100%    89   7.4     0.0    0.3     0%    27   3.0
    Gate 3     missed      -      -     -     -  missed      -      -     -     -
    Gate 4          -      -      -     -     -       -      -      -     -     -

    Gates on the sheet: 1, 2, 3, 4

    """

  expect_results(course, results, "--lesson sheet.svg", exit_code: 1)
}

test "a lesson can be given on the flat" with scenarios {
  course = """
    name Lesson on the flat
    slope 20 40
    start 10
    carve 5
    skid 0.4
    gate 11.4 11.09 left
    gate 9.5 25.77 right
    heights 2.5 2.5
    heights 2.5 2.5
    heights 2.5 2.5
    heights 2.5 2.5
    heights 0 0
    """

  results = """
    Lesson on the flat
    2 gates. The skis carve down to 5 m, and a degree of skid wastes 0.4% of the speed. Both skiers may skate.

                               Planner                    Aimer
                 section    time  km/h    section    time  km/h      gap
    Gate 1          5.54    5.54     7       5.57    5.57     7    +0.03
    Gate 2          7.34   12.88     7       7.37   12.94     7    +0.06
    Finish          4.66   17.54    22       4.66   17.60    22    +0.06

    The planner finished in 17.54 s, and skidded through 0 degrees.
    The aimer finished in 17.60 s, and skidded through 0 degrees.
    The planner wins by 0.06 s.

                                        Planner                             Aimer
                above    out  early  skid  lost   above    out  early  skid  lost
    Gate 1          -      -      -     0   0.0    11.1    1.4   100%     0   0.0
    Gate 2          -      -      -     0   0.0    14.7    1.6   100%     0   0.0

    Gates on the sheet: 1, 2

    """

  expect_results(course, results, "--lesson sheet.svg --skate")
}

// Where turns start, and which gates share one

test "the planner starts his turns above the poles, and the aimer beside them" with scenarios {
  turns = """

                                        Planner                             Aimer
                above    out  early  skid  lost   above    out  early  skid  lost
    Gate 1        6.0   -0.7    49%     0   0.0     0.0    0.3     0%    29   2.4
    Gate 2        6.0   -1.5    52%     0   0.0     0.0    0.3     0%    29   3.5
    Gate 3        5.0   -1.3    42%     0   0.0     0.0    0.3     0%    29   3.8
    Gate 4        2.0   -0.5    40%     0   0.0     0.0    0.3     0%    15   2.0

    Gates on the sheet: 1, 2, 3, 4

    """

  expect_results(left_first, left_first_results + turns, "--lesson sheet.svg")
}

test "slight turns have no start, and gates in a row share a turn" with scenarios {
  course = """
    name Flush and delay
    slope 24 76
    start 12
    carve 10
    skid 0.4
    gate 11.7 7 right
    gate 12.3 13 left
    gate 11.7 19 right
    gate 9 31 left
    gate 14.5 44 right
    gate 14.5 52 right
    gate 9.8 65 left
    heights 18 18
    heights 0 0
    """

  results = """
    Flush and delay
    7 gates. The skis carve down to 14 m, and a degree of skid wastes 0.4% of the speed.

                               Planner                    Aimer
                 section    time  km/h    section    time  km/h      gap
    Gate 1          1.98    1.98    19       1.98    1.98    19     0.00
    Gate 2          1.03    3.01    24       1.03    3.01    24     0.00
    Gate 3          0.85    3.86    28       0.84    3.85    29    -0.01
    Gate 4          1.47    5.33    34       1.51    5.36    34    +0.03
    Gate 5          1.45    6.78    39       1.67    7.03    35    +0.25
    Gate 6          0.75    7.53    41       0.91    7.94    35    +0.41
    Gate 7          1.20    8.73    44       1.47    9.41    38    +0.68
    Finish          0.90    9.63    47       1.10   10.51    39    +0.88

    The planner finished in 9.63 s, and skidded through 0 degrees.
    The aimer finished in 10.51 s, and skidded through 96 degrees.
    The planner wins by 0.88 s.

                                        Planner                             Aimer
                above    out  early  skid  lost   above    out  early  skid  lost
    Gate 1          -      -      -     0   0.0       -      -      -     0   0.0
    Gate 2          -      -      -     0   0.0       -      -      -     0   0.0
    Gate 3        4.0    0.5    57%     0   0.0     0.0    0.3     0%    11   1.3
    Gate 4        8.0   -1.4    51%     0   0.0     0.0    0.3     0%    32   4.2
    Gate 5        5.0   -2.4    32%     0   0.0     0.0    0.3     0%    38   5.1
    Gate 6       same      -      -     -     -    same      -      -     -     -
    Gate 7        3.0   -0.9    38%     0   0.0     0.0    0.3     0%    15   2.3

    Gates on the sheet: 1, 5, 6

    """

  expect_results(course, results, "--lesson sheet.svg --carve 14 --gates 6,1,5")
}

test "in the hairpin, the planner's shared turns start well above their outer poles"
    with scenarios {
  course = """
    # Gates 4 and 5 come close together, and catch out a skier who doesn't look past gate 4.
    name The hairpin

    slope 36 90
    carve 8
    skid 0.5

    gate 20 12 right
    gate 15 25 left
    gate 17 37 right
    gate 25 50 right
    gate 24 53 left
    gate 15 66 left
    gate 19 79 right

    heights 25.0 24.5 24.4 24.8 25.5
    heights 21.5 21.4 20.6 21.0 21.8
    heights 17.6 16.6 16.9 17.9 17.7
    heights 13.9 13.2 12.4 12.6 13.6
    heights  8.4  8.9  8.0  7.2  7.9
    heights  4.3  3.7  3.9  4.4  4.2
    heights  0.6  0.1  0.0  0.2  0.7
    """

  results = """
    The hairpin
    7 gates. The skis carve down to 8 m, and a degree of skid wastes 0.5% of the speed.

                               Planner                    Aimer
                 section    time  km/h    section    time  km/h      gap
    Gate 1          2.87    2.87    24       2.89    2.89    24    +0.02
    Gate 2          1.86    4.73    32       2.02    4.91    31    +0.18
    Gate 3          1.39    6.12    38       1.51    6.42    35    +0.30
    Gate 4          1.33    7.45    44       1.56    7.98    41    +0.53
    Gate 5          0.28    7.73    45     missed       -     -
    Gate 6          1.28    9.01    47          -       -     -
    Gate 7          1.08   10.09    49          -       -     -
    Finish          0.82   10.91    51          -       -     -

    The planner finished in 10.91 s, and skidded through 0 degrees.
    The aimer missed gate 5: wrong side of the pole.
    Only the planner finishes.

                                        Planner                             Aimer
                above    out  early  skid  lost   above    out  early  skid  lost
    Gate 1        4.0   -0.4    47%     0   0.0     0.0    0.3     0%    26   2.8
    Gate 2        4.0   -1.1    43%     0   0.0     0.0    0.3     0%    32   5.0
    Gate 3       same      -      -     -     -    same      -      -     -     -
    Gate 4        7.0   -1.2    71%     0   0.0     0.0    0.4     0%    37   7.2
    Gate 5       same      -      -     -     -  missed      -      -     -     -
    Gate 6        5.0   -2.3    47%     0   0.0       -      -      -     -     -
    Gate 7        2.0   -0.6    43%     0   0.0       -      -      -     -     -

    Gates on the sheet: 1, 2, 3, 4, 5, 6

    """

  expect_results(course, results, "--lesson sheet.svg")
}

test "each skier's shared turn is at the outermost of the poles that he passed" with scenarios {
  course = """
    name Rows of gates
    slope 30 78
    start 15
    carve 10
    skid 0.4
    gate 13.5 10 left
    gate 10.5 20 left
    gate 11.5 28 left
    gate 16 40 right
    gate 12 52 left
    gate 14.5 62 right
    gate 18.5 64.5 right
    heights 19 19
    heights 0 0
    """

  results = """
    Rows of gates
    7 gates. The skis carve down to 10 m, and a degree of skid wastes 0.4% of the speed.

                               Planner                    Aimer
                 section    time  km/h    section    time  km/h      gap
    Gate 1          2.55    2.55    22       2.57    2.57    22    +0.02
    Gate 2          1.49    4.04    29       1.50    4.07    29    +0.03
    Gate 3          0.95    4.99    34       1.00    5.07    32    +0.08
    Gate 4          1.35    6.34    38       1.42    6.49    37    +0.15
    Gate 5          1.20    7.54    41       1.42    7.91    36    +0.37
    Gate 6          1.02    8.56    43       1.17    9.08    36    +0.52
    Gate 7          0.26    8.82    43     missed       -     -
    Finish          1.13    9.95    47          -       -     -

    The planner finished in 9.95 s, and skidded through 0 degrees.
    The aimer missed gate 7: straddled the pole.
    Only the planner finishes.

                                        Planner                             Aimer
                above    out  early  skid  lost   above    out  early  skid  lost
    Gate 1       same      -      -     -     -    same      -      -     -     -
    Gate 2        3.0   -0.5    22%     0   0.0     0.0    0.3     0%    27   2.9
    Gate 3       same      -      -     -     -    same      -      -     -     -
    Gate 4        6.0   -1.4    55%     0   0.0     0.0    0.3     0%    31   4.4
    Gate 5        5.0   -1.3    40%     0   0.0     0.0    0.3     0%    32   4.4
    Gate 6       same      -      -     -     -       -      -      -    29   3.9
    Gate 7        3.5   -2.3    42%     0   0.0  missed      -      -     -     -

    Gates on the sheet: 1, 2, 4, 5, 6, 7

    """

  expect_results(course, results, "--lesson sheet.svg")
}

// The gates on the sheet

test "of seven gates, the sheet leaves out the one that cost the aimer least" with scenarios {
  course = """
    name Seven gates
    slope 24 87
    start 12
    carve 10
    skid 0.4
    gate 13.5 11 right
    gate 10.5 21.5 left
    gate 14 33 right
    gate 11 44 left
    gate 13 55 right
    gate 10 66.5 left
    gate 13.2 77 right
    heights 20.5 20.5
    heights 0 0
    """

  results = """
    Seven gates
    7 gates. The skis carve down to 10 m, and a degree of skid wastes 0.4% of the speed.

                               Planner                    Aimer
                 section    time  km/h    section    time  km/h      gap
    Gate 1          2.76    2.76    22       2.76    2.76    22     0.00
    Gate 2          1.59    4.35    29       1.68    4.44    28    +0.09
    Gate 3          1.41    5.76    34       1.62    6.06    31    +0.30
    Gate 4          1.19    6.95    38       1.45    7.51    33    +0.56
    Gate 5          1.06    8.01    41       1.34    8.85    34    +0.84
    Gate 6          1.05    9.06    43       1.37   10.22    35    +1.16
    Gate 7          0.94   10.00    45       1.26   11.48    35    +1.48
    Finish          0.81   10.81    47       1.06   12.54    37    +1.73

    The planner finished in 10.81 s, and skidded through 0 degrees.
    The aimer finished in 12.54 s, and skidded through 176 degrees.
    The planner wins by 1.73 s.

                                        Planner                             Aimer
                above    out  early  skid  lost   above    out  early  skid  lost
    Gate 1        4.0    0.0    51%     0   0.0     0.0    0.3     0%    23   1.9
    Gate 2        5.7   -1.3    52%     0   0.0     0.0    0.3     0%    28   3.2
    Gate 3        5.8   -1.7    50%     0   0.0     0.0    0.3     0%    30   3.6
    Gate 4        4.0   -1.0    47%     0   0.0     0.0    0.3     0%    27   3.5
    Gate 5        4.0   -0.6    46%     0   0.0     0.0    0.3     0%    26   3.4
    Gate 6        3.8   -0.8    40%     0   0.0     0.0    0.3     0%    28   3.8
    Gate 7        1.9   -0.6    40%     0   0.0     0.0    0.3     0%    14   1.9

    Gates on the sheet: 1, 2, 3, 4, 5, 6

    """

  expect_results(course, results, "--lesson sheet.svg")
}

test "a missed gate is on the sheet, though it has no figures" with scenarios {
  course = """
    name Late miss
    slope 24 86
    start 12
    carve 10
    skid 0.4
    gate 13 10 right
    gate 11 20 left
    gate 13 30 right
    gate 11 40 left
    gate 13.2 50 right
    gate 10.5 60 left
    gate 14.5 68 right
    gate 9.5 74 left
    heights 20.5 20.5
    heights 0 0
    """

  results = """
    Late miss
    8 gates. The skis carve down to 10 m, and a degree of skid wastes 0.4% of the speed.

                               Planner                    Aimer
                 section    time  km/h    section    time  km/h      gap
    Gate 1          2.55    2.55    22       2.56    2.56    22    +0.01
    Gate 2          1.51    4.06    29       1.57    4.13    28    +0.07
    Gate 3          1.22    5.28    34       1.35    5.48    31    +0.20
    Gate 4          1.08    6.36    37       1.25    6.73    33    +0.37
    Gate 5          0.99    7.35    40       1.20    7.93    34    +0.58
    Gate 6          0.95    8.30    40       1.22    9.15    35    +0.85
    Gate 7          0.89    9.19    36       1.17   10.32    31    +1.13
    Gate 8          0.92   10.11    33     missed       -     -
    Finish          1.33   11.44    38          -       -     -

    The planner finished in 11.44 s, and skidded through 64 degrees.
    The aimer missed gate 8: straddled the pole.
    Only the planner finishes.

                                        Planner                             Aimer
                above    out  early  skid  lost   above    out  early  skid  lost
    Gate 1        4.0   -0.1    51%     0   0.0     0.0    0.3     0%    15   1.3
    Gate 2        5.0   -0.7    56%     0   0.0     0.0    0.3     0%    22   2.4
    Gate 3        5.0   -0.7    58%     0   0.0     0.0    0.3     0%    23   2.9
    Gate 4        6.0   -1.1    58%     0   0.0     0.0    0.3     0%    25   3.2
    Gate 5        5.0   -0.8    53%     0   0.0     0.0    0.3     0%    27   3.6
    Gate 6        5.0   -1.2    50%    20   3.3     0.0    0.3     0%    43   5.5
    Gate 7        4.0   -1.9    43%    44   6.4     0.0    0.4     0%    78   8.8
    Gate 8        2.0   -2.2    24%     0   0.0  missed      -      -     -     -

    Gates on the sheet: 3, 4, 5, 6, 7, 8

    """

  expect_results(course, results, "--lesson sheet.svg")
}
