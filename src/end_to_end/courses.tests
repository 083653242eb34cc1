// Courses that more than one file of tests runs the command on, with what it prints.

pub const short = """
  name Short
  slope 16 30
  carve 8
  skid 0.6
  gate 10 10 right
  gate 6.5 21 left
  heights 8 8
  heights 0 0
  """

pub const short_results = """
  Short
  2 gates. The skis carve down to 8 m, and a degree of skid wastes 0.6% of the speed.

                             Planner                    Aimer
               section    time  km/h    section    time  km/h      gap
  Gate 1          2.48    2.48    23       2.52    2.52    23    +0.04
  Gate 2          1.59    4.07    32       1.77    4.29    29    +0.22
  Finish          0.98    5.05    37       1.12    5.41    33    +0.36

  The planner finished in 5.05 s, and skidded through 0 degrees.
  The aimer finished in 5.41 s, and skidded through 40 degrees.
  The planner wins by 0.36 s.

  """

pub const left_first = """
  name Left first
  slope 30 62
  start 15
  carve 12
  skid 0.4
  gate 13 12 left
  gate 17 25 right
  gate 13.5 38 left
  gate 16.5 50 right
  heights 15 15
  heights 0 0
  """

pub const left_first_results = """
  Left first
  4 gates. The skis carve down to 12 m, and a degree of skid wastes 0.4% of the speed.

                             Planner                    Aimer
               section    time  km/h    section    time  km/h      gap
  Gate 1          2.90    2.90    24       2.92    2.92    24    +0.02
  Gate 2          1.85    4.75    32       1.97    4.89    30    +0.14
  Gate 3          1.46    6.21    37       1.69    6.58    34    +0.37
  Gate 4          1.19    7.40    41       1.45    8.03    35    +0.63
  Finish          1.04    8.44    45       1.26    9.29    38    +0.85

  The planner finished in 8.44 s, and skidded through 0 degrees.
  The aimer finished in 9.29 s, and skidded through 102 degrees.
  The planner wins by 0.85 s.

  """
