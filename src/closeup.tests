import ./samples { aimer_trap, even_course, gate }

fn map_of(course: Course, index: Size) -> Text {
  runs = race.hold(course, 8)
  taught = lesson.prepare(course, runs, none)
  map = Closeup { course, race: runs, lesson: taught, index }
  map.draw(map.frame()).text()
}

test "a start is marked only for a turn that has one, and a miss only at its gate" {
  course = aimer_trap([gate(25, 24, :left)])
  (index, expected) =
    each((0, "planner-start aimer-start"), (1, "planner-start aimer-miss"), (2, ""))
  map = map_of(course, index)
  kinds = ["planner-start", "planner-miss", "aimer-start", "aimer-miss"]
  expect kinds[..].filter(kind => map.contains(kind)).join(" ") == expected
}

test "other poles don't change a panel's view or scale" {
  course = even_course(30, 9.0, [gate(22, 12, :right), gate(21, 15, :left)])
  runs = race.hold(course, 8)
  taught = lesson.prepare(course, runs, none)
  moved = Course { ..course, gates: [course.gates[0], gate(each(1, 39), each(13, 29), :left)] }
  map = Closeup { course, race: runs, lesson: taught, index: 0 }
  expect Closeup { ..map, course: moved }.frame() == map.frame()
}
