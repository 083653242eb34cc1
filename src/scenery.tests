import ./samples { aimer_trap, even_course }

test "only skidded steps leave a smear" {
  course = even_course(6, 3.0)
  headings = [100_000, 200_000, 0, -100_000, 200_000, 200_000]
  expect skid_marks(course, track.ski(course, (number, _, _) => headings[number])).size == 2
}

test "a miss is marked level with its gate, or where the skier stopped" {
  course = aimer_trap()
  runs = race.hold(course, 8)
  expect scene_of_miss(course, runs.planner) is none
  expect scene_of_miss(course, runs.aimer)?.y == 15_000

  flat = even_course(30, 0.0)
  expect scene_of_miss(flat, race.hold(flat, 4).aimer)?.y == 3000
}
