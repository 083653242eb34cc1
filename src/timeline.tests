import ./samples { even_course }

test "something is shown between its two times, after the opening pause" {
  timeline = Timeline { end: 5_000_000 }
  passing = timeline.shown(1_000_000, 2_500_000, "")
  expect passing.text().starts_with(`<g opacity="0">`)
  expect passing.text()
    .contains(`dur="10s" repeatCount="indefinite" keyTimes="0;0.2;0.35" values="0;1;0"`)
  expect timeline.shown(1_000_000, none, "").text().starts_with(`<g opacity="1">`)
}

test "a mover is at each point of the track at the time that the skier was, and rests at the last" {
  run = track.ski(even_course(2, 1.0), (_, _, _) => 0)
  places = run.points.map(skier => svg.Point { x: 7.0, y: F64(skier.y / 1000) })
  moved = Timeline { end: 5_000_000 }.moved(run, places, "")
  times = run.points.map(skier => number(F64(skier.time) / 1e7 + 0.1, 7)).join(";")
  expect moved.text().starts_with(`<g transform="translate(7 2)">`)
  expect moved.text().contains("keyTimes=\"0;{times};1\" values=\"7 0;7 0;7 1;7 2;7 2\"")
}
