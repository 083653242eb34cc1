import ./samples { even_course }

fn moved(outcome: Step) -> Skier {
  :moved(skier) = outcome else panic("the skier halted")
  skier
}

fn on_skis(course: Course, skis: Skis) -> Course { Course { ..course, skis } }

test "a straight run agrees with the exact solution for gravity, friction and drag" {
  course = even_course(100, 25.0)
  var skier = at_start(course)
  for _ in 0..100 { skier = moved(step(course, skier, 0, metre)) }

  distance = F64.hypot(100.0, 25.0)
  top_speed = (9.81 * (25.0 - 0.06 * 100.0) / distance / 0.005).sqrt()
  speed = (top_speed.powi(2) + (4.0 - top_speed.powi(2)) * (-0.01 * distance).exp()).sqrt()
  seconds = ((speed / top_speed).atanh() - (2.0 / top_speed).atanh()) / (0.005 * top_speed)
  expect skier.x == course.start
  expect skier.metres_a_second().is_near(speed, 0.1)
  expect (F64(skier.time) / 1e6).is_near(seconds, 0.06)
}

test "carving at the limit follows a circle of that radius" {
  course = even_course(100, 25.0)
  var skier = at_start(course), length = 0.0
  for _ in 0..8 {
    next = moved(step(course, skier, skier.heading + carving_limit(course.skis, metre), metre))
    length += turn_between(skier, next).length()
    skier = next
  }

  expect (skier.x - 24_000).abs() <= 2  // 8 m down and 6 m from the centre, which is at 30 m.
  expect length.is_near(10.0 * F64.asin(0.8), 0.005)
}

test "a skid wastes the coach's share for each degree that wasn't carved" {
  skis = Skis { carving_radius: 10 * metre, waste: 600 }
  turn = Turn { from: 0, to: each(300_000, -300_000), descent: metre }
  expect turn.skidded_degrees(skis).is_near(17.4576 * 2.0 / 3.0, 0.001)
  expect (after_skidding(skis, turn, 10_000_000) - 9_301_696).abs() < 10
}

test "the slightest skid costs speed, and a turn right at the limit doesn't" {
  skis = Skis { carving_radius: 10 * metre, waste: 1 }
  expect after_skidding(skis, Turn { from: 0, to: 100_000, descent: metre }, 5000) == 5000
  expect after_skidding(skis, Turn { from: 0, to: 100_001, descent: metre }, 5000) == 4999
}

test "skis that can't carve a turn never leave it faster than skis that can" (
  skis: Skis,
  turn: Turn,
) {
  course = even_course(100, 25.0)
  skier = Skier { ..at_start(course), heading: turn.from, speed: 9_000_000 }
  heading = turn_toward(skis, turn.from, turn.to, turn.descent)
  nimble = on_skis(course, Skis { ..skis, carving_radius: metre })
  carved = moved(step(nimble, skier, heading, turn.descent))
  if step(on_skis(course, skis), skier, heading, turn.descent) is :moved(next) {
    expect next.x == carved.x and next.speed <= carved.speed and next.time >= carved.time
    expect (next.speed < carved.speed) == turn_between(skier, next).is_skidded(skis)
  }
}

test "a skier stops on a climb, and can't go over the edge" {
  climb = even_course(100, -30.0)
  expect step(climb, at_start(climb), 0, metre) == :halted(:stopped)

  course = even_course(100, 25.0)
  expect step(course, Skier { ..at_start(course), x: 0 }, -100_000, metre) == :halted(:left_slope)
}
