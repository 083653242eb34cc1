import ./samples { even_course, gate }
import ./track

fn map_of(course: Course, gate: Size) -> Text {
  runs = race.hold(course, 8)
  taught = lesson.prepare(course, runs, none)
  frame(course, runs, taught, gate).draw(course, runs, taught, gate).text()
}

test "a start is marked only for a turn that has one, and a miss only at its gate" {
  course = even_course(30, 9.0, [gate(26, 12, :right), gate(25, 15, :left), gate(25, 24, :left)])
  (position, marks) =
    each((0, "planner-start aimer-start"), (1, "planner-start aimer-miss"), (2, ""))
  map = map_of(course, position)
  kinds = ["planner-start", "planner-miss", "aimer-start", "aimer-miss"]
  expect kinds[..].filter(kind => map.contains(kind)).join(" ") == marks
}

test "grid lines are a metre apart, unless they'd run together" {
  scales = [6.0, 1.0, 0.99, 0.1, 0.0025]
  expect scales.map(scale => View { centre: Point { x: 0.0, y: 0.0 }, scale }.grid_metres())
    == [1, 1, 10, 10, 1000]
  expect grid_lines(12.0, 5.0, 20.0) == [2.0, 7.0, 12.0, 17.0]
}

test "a track is cut where it leaves the map, and isn't joined up when it comes back" {
  swerve = track.ski(even_course(8, 4.0), (step, _, _) => if step < 2 { 900_000 } else { -900_000 })
  path = View { centre: Point { x: 16.0, y: 4.0 }, scale: 5.0 }.trace(swerve.points)
  expect path.starts_with("M42.5 15.5 ") and path.count("M") == 2
}

test "other poles don't change a panel's view or scale" {
  course = even_course(30, 9.0, [gate(22, 12, :right), gate(21, 15, :left)])
  runs = race.hold(course, 8)
  taught = lesson.prepare(course, runs, none)
  moved = Course { ..course, gates: [course.gates[0], gate(each(1, 39), each(13, 29), :left)] }
  expect frame(moved, runs, taught, 0) == frame(course, runs, taught, 0)
}
