import ./samples { aimer_trap, even_course, gate }

test "each kind of miss is named, with gates counted from 1" {
  course = even_course(30, 8.0, [gate(21, 10, :right), gate(19, 20, :left)])
  expect describe_miss(course, Miss { gate: 0, fault: :straddled })
    == "missed gate 1: straddled the pole"
  expect describe_miss(course, Miss { gate: 1, fault: :halted(:left_slope) })
    == "missed gate 2: left the slope"
  expect describe_miss(course, Miss { gate: 2, fault: :halted(:stopped) })
    == "missed the finish: ran out of speed"
}

test "a skier who misses has no later times, and there's no gap" {
  course = aimer_trap()
  lines = write(course, race.hold(course, 8)).lines().map(line => "{line}")
  expect lines[5].words().count() == 9
  expect lines[6].ends_with("missed       -     -")
  expect lines[7].ends_with("     -       -     -")
  expect lines[10..]
    == ["The aimer missed gate 2: wrong side of the pole.", "Only the planner finishes."]
}

test "a speed is given to the nearest km/h" {
  skier = physics.at_start(even_course(10, 3.0))
  expect kilometres_an_hour(Skier { ..skier, speed: 20_138_000 }) == "72"
  expect kilometres_an_hour(Skier { ..skier, speed: 20_139_000 }) == "73"
}

test "equal times are a tie" {
  course = even_course(10, 3.0)
  expect conclusion(race.hold(course, 4)) == "It's a tie."
}
