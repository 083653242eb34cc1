import ./samples { even_course, gate }

fn map_of(course: Course, gate: Size) -> Text {
  runs = race.hold(course, 8)
  taught = lesson.prepare(course, runs, none)
  draw(frame(course, runs, taught, gate), course, runs, taught, gate).text()
}

test "a start is marked only for a turn that has one, and a miss only at its gate" {
  course = even_course(30, 9.0, [gate(26, 12, :right), gate(25, 15, :left), gate(25, 24, :left)])
  (position, marks) =
    each((0, "planner-start aimer-start"), (1, "planner-start aimer-miss"), (2, ""))
  map = map_of(course, position)
  kinds = ["planner-start", "planner-miss", "aimer-start", "aimer-miss"]
  expect kinds[..].filter(kind => map.contains(kind)).join(" ") == marks
}

test "other poles don't change a panel's view or scale" {
  course = even_course(30, 9.0, [gate(22, 12, :right), gate(21, 15, :left)])
  runs = race.hold(course, 8)
  taught = lesson.prepare(course, runs, none)
  moved = Course { ..course, gates: [course.gates[0], gate(each(1, 39), each(13, 29), :left)] }
  expect frame(moved, runs, taught, 0) == frame(course, runs, taught, 0)
}
