import random
import ./course { Side, Skis }
import ./physics { cosine, sine }
import ./referee { Miss }
import ./samples { course_on, even_course, gate, ground }

// How far a skier's straight line passes from a pole, which is negative on the wrong side.
fn room_on_line(pole: Gate, skier: Skier) -> F64 {
  right =
    F64(skier.x - pole.x) * cosine(skier.heading) + F64(pole.y - skier.y) * sine(skier.heading)
  if pole.side == :right { right } else { -right }
}

// A skier at the start, and a pole that's `across` millimetres from him toward its open side.
fn facing(side: Side, across: Int, down: Int) -> (Gate, Skier) {
  skier = physics.at_start(even_course(60, 14.0))
  (Gate { x: skier.x + across * toward(side), y: down, side }, skier)
}

fn toward(side: Side) -> Int {
  if side == :right { 1 } else { -1 }
}

test "he passes 0.3 m from the pole of each gate that he can reach" {
  course = even_course(60, 14.0, [gate(23, 15, :right), gate(17, 30, :left), gate(22, 45, :right)])
  run = ski(course)
  expect run.halt is none and run.end().heading == 0
  for target in course.gates {
    expect run.at_level(target.y) is some(skier) and room_on_line(target, skier).is_near(300.0, 2.0)
  }
}

test "he wants the line that's 0.3 m from the pole, or else the limit that's nearest to it" {
  across = each(-20_000, -3000, -1500, -301, -100, 0, 100, 301, 1500, 3000, 20_000)
  (pole, skier) = facing(each(Side.all), across, each(1, 150, 290, 301, 1000, 9000, 60_000))
  if across * across + pole.y * pole.y <= 300 * 300 { return }

  heading = heading_past(pole, skier)
  room = room_on_line(pole, Skier { ..skier, heading })
  match heading * toward(pole.side) {
    980_000 => expect across > -300 and room < 300.0
    -980_000 => expect across < 0 and room > 300.0
    else => expect room.is_near(300.0, 0.1)
  }
}

// The poles are at corners of 3-4-5 triangles.
test "within 0.3 m of the pole, he turns his bearing by a right angle" {
  (across, down, wanted) = each((-160, 120, 600_000), (-120, 160, 800_000), (-240, 180, 600_000))
  (pole, skier) = facing(each(Side.all), across, down)
  expect heading_past(pole, skier) == wanted * toward(pole.side)
}

test "where his line would go straight across or up the hill, he wants the limit on that side" {
  (across, down) = each((0, 200), (200, 10), (160, 120), (400, 100), (5000, 1))
  (pole, skier) = facing(each(Side.all), across, down)
  expect heading_past(pole, skier) == 980_000 * toward(pole.side)
}

test "he takes no notice of the gate after next" {
  one = ski(even_course(60, 14.0, [gate(23, 15, :right), gate(12, 30, :left)]))
  other = ski(even_course(60, 14.0, [gate(23, 15, :right), gate(30, 30, :right)]))
  expect one.points[..16] == other.points[..16] and one.points[16] != other.points[16]
}

// It's so wide and steep that he can cross it at the limit on heading. The start is 100 m across.
fn wide_course(gates: [Gate], carving_radius: Int) -> Course {
  slope = ground(200 * metre, 24 * metre, 2, [24.0, 24.0, 0.0, 0.0])
  Course { ..course_on(slope, gates), skis: Skis { carving_radius, waste: 1 } }
}

// Whether he was on his line at the end of a step, while this gate was his next and lay ahead.
fn has_come_round(course: Course, run: Track, number: Size) -> Bool {
  pole = course.gates[number]
  top = if number == 0 { 0 } else { course.gates[number - 1].y }
  run.points.any(skier => {
    ahead =
      F64(pole.x - skier.x) * sine(skier.heading) + F64(pole.y - skier.y) * cosine(skier.heading)
    top <= skier.y < pole.y and ahead > 0.0 and room_on_line(pole, skier).is_near(300.0, 2.0)
  })
}

test "once he has come round to his line, he doesn't straddle, whatever gates follow" (seed: u64) {
  var rng = random.new(seed)
  for _ in 0..50 {
    var gates = List<Gate>(), y = 10 * metre
    for _ in 0..4 {
      gates.push(Gate { x: 60 * metre + rng.below(80 * metre), y, side: Side.all[rng.below(2)] })
      y += 1 + rng.below([100, 300, 4000][rng.below(3)])
    }

    course = wide_course(gates, metre + rng.below([300, 3000, 30_000][rng.below(3)]))
    run = ski(course)
    if referee.judge(course, run).outcome is :missed(Miss { gate: number, fault: :straddled }) {
      expect not has_come_round(course, run, number)
    }
  }
}

test "he comes round to his line and finishes, at any angle up to the limit" {
  pole = Gate { x: 100 * metre + each(-44..=44) * metre, y: 12 * metre, side: each(Side.all) }
  course = wide_course([pole], 10 * metre)
  run = ski(course)
  expect has_come_round(course, run, 0) and referee.judge(course, run).outcome is :finished(_)
}

// He's level with the first pole at 63 degrees, and 66 cm from it. A hard turn toward the second
// would take him within 17 cm of the first.
test "he doesn't swerve onto a pole that he's level with but not yet past" {
  side = each(Side.all)
  gates = [(19, 10_000), (25, 10_100), (40, 14_000)].map(((across, y)) => {
    Gate { x: (100 - across * toward(side)) * metre, y, side }
  })

  course = wide_course(gates, metre)
  run = ski(course)
  expect has_come_round(course, run, 0) and referee.judge(course, run).outcome is :finished(_)
}

test "he only holds back from steepening past 50 degrees, in a step under 20 cm, on skis under 3 m" {
  (radius, descent, heading, wanted) = each(
    (2999, 199, 766_001, 766_001),
    (3000, 199, 766_001, 980_000),
    (2999, 200, 766_001, 980_000),
    (2999, 199, 766_000, 980_000),
    (2999, 199, -900_000, 980_000),
  )

  side = each(Side.all)
  course = wide_course([Gate { x: (100 + 20 * toward(side)) * metre, y: descent, side }], radius)
  skier = Skier { ..physics.at_start(course), heading: heading * toward(side) }
  expect aim(course, Stretch { descent, gate: 0 }, skier) == wanted * toward(side)
}

// He skis over the last pole on his way to the gate before it, and only then points 0.3 m from it.
test "it's still a straddle if he comes round to his line after he has got to the pole" {
  gates = [
    Gate { x: 92_174, y: 10_000, side: :left },
    Gate { x: 126_453, y: 12_940, side: :left },
    Gate { x: 73_723, y: 13_045, side: :right },
    Gate { x: 97_099, y: 13_052, side: :right },
  ]

  course = wide_course(gates, 1058)
  run = ski(course)
  expect not has_come_round(course, run, 3)
  expect referee.judge(course, run).outcome == :missed(Miss { gate: 3, fault: :straddled })
}
