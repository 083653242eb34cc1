import ./course { Gate }
import ./samples { even_course, uneven_course }

test "a step ends level with every gate, however they're spaced" {
  gates = [1, 2, 1003, 7777, 9999].map(y => Gate { x: 1000, y, side: :right })
  course = even_course(10, 3.0, gates)
  run = ski(course, (_, _, _) => 0)
  expect run.halt is none
  for y in course.checkpoints() { expect run.at_level(y) is not none }
}

test "no steering turns more tightly than a radius of 3 m" (wishes: [Int; 12]) {
  points = ski(even_course(12, 6.0), (number, _, _) => wishes[number]).points
  for i in 1..points.size {
    expect physics.turn_between(points[i - 1], points[i]).curvature().abs() <= 1.0 / 3.0
  }
}

test "a track ends where the skier halts" {
  flat = ski(even_course(50, 0.0), (_, _, _) => 0)
  expect flat.halt == :stopped and flat.points.size == 4  // The push-off carries him 3.3 m.
  expect ski(even_course(50, 40.0), (_, _, _) => 800_000).halt == :left_slope
}

test "however he steers, a skier is never faster than a free fall from the start" (
  wishes: [physics.Heading; 12],
  bumps: [u8; 9],
) {
  heights = List.filled_by(9, i => F64(2 - i / 3) * 4.0 + F64(bumps[i]) / 100.0)
  course = uneven_course(12, 3, heights)
  for skier in ski(course, (number, _, _) => wishes[number]).points {
    drop = course.slope.height(course.start, 0) - course.slope.height(skier.x, skier.y)
    expect skier.metres_a_second().powi(2) <= 2.0 * 2.0 + 2.0 * 9.81 * drop
  }
}

// Each of these swerves skids through 11.64 degrees, which by itself would round to 12.
test "skids are added up before they're rounded" {
  course = even_course(5, 3.0)
  swerving = ski(course, (number, _, _) => if number % 2 == 1 { 300_000 } else { 0 })
  expect swerving.skid_totals(course.skis) == [0, 0, 12, 23, 35, 47]
  expect swerving.skidded_degrees(course.skis) == 47
}
