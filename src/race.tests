import random
import ./course { Gate, Skis }
import ./course_file
import ./physics
import ./samples { aimer_trap, course_on, even_course, gate, ground, uneven_course }

fn time_of(run: Run) -> Int {
  :finished(time) = run.verdict.outcome else panic("the run didn't finish")
  time
}

test "the planner turns before the gate, and wins" {
  gates = [gate(23, 14, :right), gate(18, 28, :left), gate(23, 42, :right), gate(18, 56, :left)]
  race = hold(even_course(66, 15.0, gates), 16)
  expect time_of(race.planner) + 50 < time_of(race.aimer)

  // At the second gate he's already heading for the third, while the aimer still heads away.
  expect race.planner.track.at_level(28 * metre) is some(early) and early.heading > 0
  expect race.aimer.track.at_level(28 * metre) is some(late) and late.heading < -300_000
}

test "with no gates on an even slope, nothing beats going straight" {
  race = hold(even_course(40, 10.0), 8)
  expect time_of(race.planner) == time_of(race.aimer)
}

test "the planner gets through a pair of gates that catches the aimer out" {
  race = hold(aimer_trap(), 16)
  expect race.aimer.verdict.outcome == :missed(referee.Miss { gate: 1, fault: :wrong_side })
  expect race.planner.verdict.outcome is :finished(_)
}

test "nobody finishes on the flat" {
  race = hold(even_course(30, 0.0, [gate(22, 15, :right)]), 8)
  expect race.planner.verdict.outcome == :missed(referee.Miss { gate: 0, fault: :halted(:stopped) })
  expect race.aimer.verdict.outcome == race.planner.verdict.outcome
}

fn bumpy_course(edit rng: random.Rng) -> Course {
  drop = 3.0 + 2.0 * rng.float()
  heights = List.filled_by(9 * 5, i => F64(4 - i / 9) * drop + rng.float())
  skis = Skis { carving_radius: 4 * metre + rng.below(25 * metre), waste: 100 + rng.below(900) }
  Course { ..course_on(ground(80 * metre, 40 * metre, 9, heights)), skis }
}

// Someone swerves down at random, and a pole is set just inside each of his turns.
test "where a line is known to exist, the planner finds one that's as quick" {
  var rng = random.new(u64(each(0..12)))
  open = bumpy_course(edit rng)
  swerves = List.filled_by(8, i => (200_000 + rng.below(600_000)) * if i % 2 == 0 { 1 } else { -1 })
  steps = 5 + rng.below(6)
  known = track.ski(open, (number, _, _) => swerves[number / steps])

  var gates = List<Gate>()
  for i in 1..known.points.size - 1 {
    physics.Skier { x, y, heading, .. } = known.points[i]
    next = known.points[i + 1].heading
    if heading > 0 and next <= 0 { gates.push(Gate { x: x - 300, y, side: :right }) }
    if heading < 0 and next >= 0 { gates.push(Gate { x: x + 300, y, side: :left }) }
  }

  course = Course { ..open, gates }
  expect gates.size >= 3
  expect time_of(hold(course, 16).planner) <= time_of(judged(course, known))
}

// He swings right and then left, and each step's skid takes a quarter of his speed or more. A pole
// is set half a metre inside each of those turns.
test "where a line is known to exist on wasteful skis, the planner finds one that's as quick" {
  var rng = random.new(u64(each(0..12)))
  waste = 6000 + rng.below(each(6000, 94_000))
  skis = Skis { carving_radius: 25 * metre + rng.below(75 * metre), waste }
  open = Course { ..even_course(26, 9.0 + 4.0 * rng.float()), skis }
  turn = physics.carving_limit(skis, metre) + (400 + rng.below(400)) * 1_000_000 / waste
  known = track.ski(open, (number, _, skier) => {
    if number < 4 { skier.heading + turn } else { max(skier.heading - turn, -500_000) }
  })

  course = Course {
    ..open,
    gates: [
      Gate { x: known.points[8].x - 500, y: 8 * metre, side: :right },
      Gate { x: known.points[18].x + 500, y: 18 * metre, side: :left },
    ],
  }

  expect time_of(hold(course).planner) <= time_of(judged(course, known))
}

// A few columns of the grid keep their height, and the rest drop early. Then all run out level,
// with a rise of `rise` metres in the last 8 m. Gliders get just enough fall to keep going.
fn high_road(seed: Int, may_skate: Bool, rise: F64) -> (Course, Track) {
  var rng = random.new(u64(seed))
  (columns, first, top) = (7, rng.below(6), 4.0 + 2.0 * rng.float())
  (early, late) = (1 + rng.below(2), 3 + rng.below(2))
  heights = List.filled_by(columns * 7, i => {
    (column, row) = (i % columns, i / columns)
    is_high = row < early or row <= late and first <= column <= first + 1
    fall = if may_skate { 0.0 } else { 0.55 * F64(6 - row) }
    fall + if is_high { top } else if row == 6 { rise } else { 0.0 }
  })

  // The start is near the road, and the pole is well to one side of it.
  spacing = 4 * metre + rng.below(8 * metre)
  road = first * spacing + spacing / 2
  pole = if first < 3 {
    Gate { x: road + 2 * spacing, y: 12 * metre, side: :left }
  } else {
    Gate { x: road - 2 * spacing, y: 12 * metre, side: :right }
  }

  course = Course {
    ..course_on(ground(6 * spacing, 48 * metre, columns, heights), [pole]),
    start: road + rng.below(2 * metre) - metre,
    skis: Skis { carving_radius: 6 * metre + rng.below(15 * metre), waste: 100 + rng.below(900) },
    may_skate,
  }

  (course, track.ski(course, (_, _, _) => 0))
}

// The rise is 10 cm lower than the highest that the known line gets up.
test "where a line is known that saves its height for a climb, the planner finds one as quick" {
  set_time_limit(120s)
  (seed, may_skate) = (each(0..6), each(false, true))
  var rise = 0.0
  while high_road(seed, may_skate, rise + 0.1).1.halt is none { rise += 0.02 }
  (course, known) = high_road(seed, may_skate, rise)
  expect time_of(hold(course).planner) <= time_of(judged(course, known))
}

test "of two runs that miss, the later miss is kept, and of two that stop, the lower" {
  course = even_course(30, 8.0, [gate(22, 10, :right), gate(2, 11, :left)])
  early = judged(course, track.ski(course, (_, _, _) => 0))
  late = judged(course, aimer.ski(course))
  expect early.verdict.splits.size == 0 and late.verdict.splits.size == 1
  tie = each(Contender.all)
  expect better_of(course, early, late, tie) == late and better_of(course, late, early, tie) == late

  flat = even_course(30, 0.0)
  swerved = judged(flat, track.ski(flat, (_, _, _) => 900_000))
  straight = judged(flat, aimer.ski(flat))
  expect swerved.track.end().y < straight.track.end().y
  expect better_of(flat, swerved, straight, tie) == straight
  expect better_of(flat, straight, swerved, tie) == straight
}

test "of two runs that miss the same gate, the one that's given ties is kept" {
  course = even_course(30, 8.0, [gate(30, 10, :right)])
  straight = judged(course, track.ski(course, (_, _, _) => 0))
  slanted = judged(course, track.ski(course, (_, _, _) => 100_000))
  expect better_of(course, straight, slanted, tie_goes_to: :holder) == straight
  expect better_of(course, straight, slanted, tie_goes_to: :challenger) == slanted
}

// One of the brisk sweeps stops a metre short of the aimer here, and mustn't be the one shown.
test "when everyone stops on the last climb, the run that's shown got furthest up it" {
  tenths = [
    64, 42, 47, 62, 56, 46, 20, 41, 49, 28, 15, 16, 19, 11, 38, 3, 29, 10, 12, 28, 45, 42, 40, 41,
    37,
  ]
  heights = tenths[..].map(height => F64(height) / 10.0)
  race = hold(uneven_course(20, 5, heights, [gate(22, 18, :right)]))
  expect race.planner.verdict.outcome == :missed(referee.Miss { gate: 1, fault: :halted(:stopped) })
  expect race.aimer.track.end().y == 19 * metre and race.planner.track.end().y == 19 * metre
}

// The push-off is worth 20 cm of height, and friction takes 9 cm of that on the way to the crest.
test "nobody gets over a rise that he hasn't the speed for" {
  levels = [2.0, 2.18, 1.6, 1.0, 0.5, 0.0]
  heights = List.filled_by(12, i => levels[i / 2])
  race = hold(course_on(ground(40 * metre, 7500, 2, heights)), 8)
  expect race.aimer.verdict.outcome == :missed(referee.Miss { gate: 0, fault: :halted(:stopped) })
  expect race.planner.verdict.outcome == race.aimer.verdict.outcome
}

test "no line leads through a bank whose top is higher than the start" {
  heights =
    List.filled_by(2 * 41, i => F64(1 - i / 41) * 6.0 + if i % 41 == 24 { 4.0 } else { 0.0 })
  race = hold(uneven_course(30, 41, heights, [gate(28, 12, :right)]), 16)
  expect race.planner.verdict.outcome is :missed(referee.Miss { gate: 0, .. })
}

test "skaters cross the flat, and the planner still takes the shorter way" {
  flat = even_course(30, 0.0, [gate(22, 10, :right), gate(18, 20, :left)])
  race = hold(Course { ..flat, may_skate: true }, 8)
  expect 1500 < time_of(race.planner) < time_of(race.aimer)
  for run in [race.planner, race.aimer] {
    expect run.track.points.all(skier => skier.speed <= 2_000_000)
  }
}

test "the planner skates round a low mound that stops the aimer" {
  heights = List.filled_by(21 * 11, i => if i == 5 * 21 + 10 { 0.3 } else { 0.0 })
  race = hold(Course { ..uneven_course(20, 21, heights), may_skate: true }, 8)
  expect race.aimer.verdict.outcome == :missed(referee.Miss { gate: 0, fault: :halted(:stopped) })
  expect time_of(race.planner) < 1050
}

test "skating changes nothing on a hill that rises by over 2 in 100, or one that's steep enough" {
  course = even_course(30, each(-0.601, 8.0), [gate(22, 10, :right), gate(19, 20, :left)])
  expect hold(Course { ..course, may_skate: true }, 8) == hold(course, 8)
}

// A search that took a slow skater to stay slow found nothing quicker than 15.56 s here.
test "the planner gives up speed that skating will soon bring back" {
  course = course_file.parse("""
    slope 20 30
    carve 20
    skid 3
    gate 10.76 10.81 right
    gate 8.07 18.76 left
    gate 10.86 25.35 right
    heights 10 10 10 10
    heights 8.8 8.87 8.8 8.8
    heights 8.8 8.8 8.899 8.8
    heights 8.8 8.8 8.8 8.8
    heights 8.8 8.8 8.8 8.835
    """)
  expect time_of(hold(Course { ..course, may_skate: true }).planner) < 1440
}
