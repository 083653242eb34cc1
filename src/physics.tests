import random
import ./plain_physics { plain_height, plain_step }
import ./samples { course_on, even_course, ground, uneven_course }
import ./track

fn moved(outcome: Step) -> Skier {
  :moved(skier) = outcome else panic("the skier halted")
  skier
}

fn on_skis(course: Course, skis: Skis) -> Course { Course { ..course, skis } }

test "a straight run agrees with the exact solution for gravity, friction and drag" {
  course = even_course(100, 25.0)
  var skier = at_start(course)
  for _ in 0..100 { skier = moved(step(course, skier, 0, metre)) }

  distance = F64.hypot(100.0, 25.0)
  top_speed = (9.81 * (25.0 - 0.06 * 100.0) / distance / 0.005).sqrt()
  speed = (top_speed.powi(2) + (4.0 - top_speed.powi(2)) * (-0.01 * distance).exp()).sqrt()
  seconds = ((speed / top_speed).atanh() - (2.0 / top_speed).atanh()) / (0.005 * top_speed)
  expect skier.x == course.start
  expect skier.metres_a_second().is_near(speed, 0.1)
  expect (F64(skier.time) / 1e6).is_near(seconds, 0.06)
}

test "carving at the limit follows a circle of that radius" {
  course = even_course(100, 25.0)
  var skier = at_start(course), length = 0.0
  for _ in 0..8 {
    next = moved(step(course, skier, skier.heading + carving_limit(course.skis, metre), metre))
    length += turn_between(skier, next).length()
    skier = next
  }

  expect (skier.x - 24_000).abs() <= 2  // 8 m down and 6 m from the centre, which is at 30 m.
  expect length.is_near(10.0 * F64.asin(0.8), 0.005)
}

test "a skid wastes the coach's share for each degree that wasn't carved" {
  skis = Skis { carving_radius: 10 * metre, waste: 600 }
  turn = Turn { from: 0, to: each(300_000, -300_000), descent: metre }
  expect turn.skidded_degrees(skis).is_near(17.4576 * 2.0 / 3.0, 0.001)
  expect (after_skidding(skis, turn, 10_000_000) - 9_301_696).abs() < 10
}

// README.md gives these. No step turns further than the hardest one from the limit on heading.
test "a skid stops a skier dead from just under 4 on 10 m skis, and just over 2.6 on any" {
  (carving_radius, gets_through, stops) = each((10 * metre, 3700, 3800), (1000 * metre, 2600, 2700))
  turn = Turn { from: max_heading, to: max_heading - 333_333, descent: metre }
  expect after_skidding(Skis { carving_radius, waste: gets_through }, turn, 10_000_000) > 0
  expect after_skidding(Skis { carving_radius, waste: stops }, turn, 10_000_000) == 0
}

test "the slightest skid costs speed, and a turn right at the limit doesn't" {
  skis = Skis { carving_radius: 10 * metre, waste: 1 }
  expect after_skidding(skis, Turn { from: 0, to: 100_000, descent: metre }, 5000) == 5000
  expect after_skidding(skis, Turn { from: 0, to: 100_001, descent: metre }, 5000) == 4999
}

test "skis that can't carve a turn never leave it faster than skis that can" (
  skis: Skis,
  turn: Turn,
) {
  course = even_course(100, 25.0)
  skier = Skier { ..at_start(course), heading: turn.from, speed: 9_000_000 }
  heading = turn_toward(skis, turn.from, turn.to, turn.descent)
  nimble = on_skis(course, Skis { ..skis, carving_radius: metre })
  carved = moved(step(nimble, skier, heading, turn.descent))
  if step(on_skis(course, skis), skier, heading, turn.descent) is :moved(next) {
    expect next.x == carved.x and next.speed <= carved.speed and next.time >= carved.time
    expect (next.speed < carved.speed) == turn_between(skier, next).is_skidded(skis)
  }
}

test "a skier stops on a climb, and can't go over the edge" {
  uphill = even_course(100, -30.0)
  expect step(uphill, at_start(uphill), 0, metre) == :halted(:stopped)

  course = even_course(100, 25.0)
  expect step(course, Skier { ..at_start(course), x: 0 }, -100_000, metre) == :halted(:left_slope)
}

type Bump = Int where 0 <= it <= 100
type Wish = Int where -700_000 <= it <= 700_000
type UsualWaste = Int where 1 <= it <= 1000

test "on bumpy ground, each step of any line agrees with a plain model" (
  bumps: [Bump; 20],
  wishes: [Wish; 16],
  carving_radius: course.Radius,
  waste: UsualWaste,
) {
  heights = List.filled_by(20, i => F64(3 - i / 5) * 2.5 + F64(bumps[i]) / 100.0 + F64(i % 5) * 0.5)
  bumpy = on_skis(uneven_course(16, 5, heights), Skis { carving_radius, waste })
  points = track.ski(bumpy, (number, _, _) => wishes[number]).points
  expect points.size == 17
  var seconds = 0.0, lost_in_skids = 0.0
  for i in 1..points.size {
    (before, after) = (points[i - 1], points[i])
    plain = plain_step(bumpy, before, after.heading, after.y - before.y)
    expect (F64(after.x) / 1000.0).is_near(plain.x, 0.001)

    // A step takes the turn's force at the speed that it starts with. That leaves out at most half
    // of the turn's friction, when nearly all of the speed is gained during the step.
    expect (after.metres_a_second() / plain.speed).is_near(1.0, 0.003 + 0.06 * plain.turned / 2.0)
    seconds += plain.seconds
    lost_in_skids += plain.seconds * plain.wasted
  }

  // The clock spreads a skid's loss over its step, which takes a little longer than losing it at
  // the end.
  expect 0.99 * seconds < F64(points[16].time) / 1e6 < 1.01 * seconds + lost_in_skids
}

// Bumps of up to 60 cm, on a grid whose squares may be much smaller than a step.
fn rough_course(edit rng: random.Rng) -> Course {
  (columns, rows) = (2 + rng.below(16), 2 + rng.below(8))
  heights = List.filled_by(columns * rows, _ => 0.6 * rng.float())
  course_on(ground(12 * metre, 2 * metre, columns, heights))
}

test "on rough ground, a skier has to climb all that lies between the ends of a step" (seed: u64) {
  var rng = random.new(seed)
  rough = rough_course(edit rng)
  for _ in 0..20 {
    skier = Skier {
      x: 5 * metre + rng.below(2 * metre),
      y: rng.below(metre),
      heading: rng.below(2 * max_heading) - max_heading,
      speed: 1 + rng.below(5_000_000),
      time: 0,
    }

    (x, y, angle) = (F64(skier.x) / 1000.0, F64(skier.y) / 1000.0, sine(skier.heading).asin())
    way = List.filled_by(201, i => {
      plain_height(rough.slope, x + F64(i) / 200.0 * angle.tan(), y + F64(i) / 200.0)
    })

    // Both are in metres of height. Places are whole millimetres, so a rise is good to a few.
    rise = (way.max() else panic("a way has heights")) - way[0]
    reach = skier.metres_a_second().powi(2) / (2.0 * 9.81)
    outcome = step(rough, skier, skier.heading, metre)
    if rise > reach + 0.003 { expect outcome == :halted(:stopped) }

    // With speed to spare he gets over, and the climb takes its time.
    if rise + 0.06 / angle.cos() < reach / 2.0 {
      plain = plain_step(rough, skier, skier.heading, metre, 200)
      expect (moved(outcome).metres_a_second() / plain.speed).is_near(1.0, 0.01)
      expect (F64(moved(outcome).time) / 1e6 / plain.seconds).is_near(1.0, 0.03)
    }
  }
}

test "what a skid lost is how much faster skis that can carve the turn leave it" {
  course = even_course(100, 25.0)
  skier = Skier { ..at_start(course), speed: 9_000_000 }
  heading = each(0, 100_000, 100_001, -300_000)
  nimble = on_skis(course, Skis { ..course.skis, carving_radius: metre })
  own = moved(step(course, skier, heading, metre))
  carved = moved(step(nimble, skier, heading, metre))
  expect lost_to_skid(course, skier, own) == carved.speed - own.speed
  expect (lost_to_skid(course, skier, own) > 0) == (heading.abs() > 100_000)
}

fn skating(course: Course) -> Course { Course { ..course, may_skate: true } }

// Ground that's level across the hill, with a height for every half metre down it.
fn profile(levels: [F64]) -> Course {
  uneven_course(levels.size / 2, 2, List.filled_by(2 * levels.size, i => levels[i / 2]))
}

test "on the flat, a skater ends a slow step at 2 m/s, in its length over his mean speed" {
  flat = skating(even_course(10, 0.0))
  (speed, time) = each((2_000_000, 500_000), (500_000, 800_000), (2_200_000, 476_190))
  skier = Skier { ..at_start(flat), speed }
  expect moved(step(flat, skier, 0, metre)) == Skier { ..skier, y: metre, speed: 2_000_000, time }
}

test "a skater who'd stop before a drop ends at 2 m/s, and is timed over all of the snow" {
  ledge = profile([1.2, 1.2, 0.0])
  skier = Skier { ..at_start(ledge), speed: 400_000 }
  expect step(ledge, skier, 0, metre) == :halted(:stopped)
  expect moved(step(skating(ledge), skier, 0, metre))
    == Skier { ..skier, y: metre, speed: 2_000_000, time: 1_500_000 }  // 1.8 m at 1.2 m/s
}

test "a skater glides the whole of a step with a rise, and gets back to 2 m/s on the next" {
  lip = profile([1.0, 1.011, 0.99, 0.99, 0.99])
  over = moved(step(skating(lip), at_start(lip), 0, metre))
  expect over == moved(step(lip, at_start(lip), 0, metre)) and over.speed < 1_800_000
  expect moved(step(skating(lip), over, 0, metre)).speed == 2_000_000
  expect step(skating(lip), Skier { ..at_start(lip), speed: 500_000 }, 0, metre)
    == :halted(:stopped)
}

test "a skid costs a skater its share of 2 m/s, where carving would leave him no faster" {
  flat = skating(even_course(10, 0.0))
  skier = Skier { ..at_start(flat), speed: each(100_000, 2_000_000, 2_200_000) }
  expect moved(step(flat, skier, 100_000, metre)).speed == 2_000_000
  expect moved(step(flat, skier, 100_001, metre)).speed < 2_000_000

  skidded = moved(step(flat, skier, 300_000, metre))
  expect skidded.speed == 1_860_339 and lost_to_skid(flat, skier, skidded) == 139_661
  expect step(on_skis(flat, Skis { ..flat.skis, waste: 10_000 }), skier, 300_000, metre)
    == :halted(:stopped)
}

test "where carving would leave him above 2 m/s, even a hockey stop leaves a skater at 2" {
  flat = skating(even_course(10, 0.0))
  wasteful = on_skis(flat, Skis { ..flat.skis, waste: each(4000, 100_000) })
  skier = Skier { ..at_start(flat), speed: 3_000_000 }
  skidded = moved(step(wasteful, skier, 300_000, metre))
  expect skidded.speed == 2_000_000
  expect lost_to_skid(wasteful, skier, skidded) > 700_000
}

// Terraces with a few low bumps, on a grid whose squares may be much smaller than a step.
fn terraced_course(edit rng: random.Rng) -> Course {
  (columns, rows) = (2 + rng.below(8), 2 + rng.below(8))
  var heights = List<F64>(), level = 1_850_700
  for _ in 0..rows {
    for _ in 0..columns {
      heights.push(in_metres(level + if rng.below(8) == 0 { 30 } else { 0 }))
    }

    level -= [0, 0, 10, 60][rng.below(4)]
  }

  skis = Skis { carving_radius: 3 * metre + rng.below(10 * metre), waste: 1 + rng.below(3000) }
  on_skis(course_on(ground(12 * metre, 2 * metre, columns, heights)), skis)
}

// Whether a step rises outside the level squares has a model of its own, in slope.tests.
test "on terraces, skating changes just the steps that the rules say, and as they say" {
  var rng = random.new(1), skated = 0, charged = 0, refused = 0
  for _ in 0..3000 {
    gliding = terraced_course(edit rng)
    skier = Skier {
      x: 5 * metre + rng.below(2 * metre),
      y: rng.below(metre),
      heading: rng.below(1_200_000) - 600_000,
      speed: 1 + rng.below(3_000_000),
      time: 0,
    }

    descent = 100 + rng.below(901)
    wanted = skier.heading + rng.below(400_000) - 200_000
    heading = turn_toward(gliding.skis, skier.heading, wanted, descent)
    unaided = step(gliding, skier, heading, descent)
    outcome = step(skating(gliding), skier, heading, descent)
    end = moved(step(gliding, Skier { ..skier, speed: 9_000_000 }, heading, descent)).place()
    is_slow = speed_after(unaided) < 2.0
    if not is_slow or gliding.slope.rises_outside_level_squares(skier.place(), end) {
      expect outcome == unaided
      if is_slow { refused += 1 }
      continue
    }

    nimble = on_skis(gliding, Skis { ..gliding.skis, carving_radius: metre })
    plain = plain_step(gliding, skier, heading, descent)
    wasted = if speed_after(step(nimble, skier, heading, descent)) > 2.0 {
      0.0
    } else {
      plain.wasted
    }

    next = moved(outcome)
    expect next.place() == end and speed_after(unaided) <= next.metres_a_second() <= 2.0
    expect next.metres_a_second().is_near(2.0 * (1.0 - wasted), 0.001)

    mean = (skier.metres_a_second() + next.metres_a_second()) / 2.0
    expect (F64(next.time) / 1e6 * mean).is_near(plain.metres, 0.002)
    skated += 1
    if wasted > 0.0 { charged += 1 }
  }

  expect skated > 1000 and charged > 300 and refused > 300
}

fn speed_after(outcome: Step) -> F64 {
  if outcome is :moved(skier) { skier.metres_a_second() } else { 0.0 }
}
