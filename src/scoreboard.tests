import ./samples { aimer_trap, even_course, gate }

test "the captions give the referee's times, and the aimer's give the gap" {
  course = even_course(30, 8.0, [gate(23, 10, :right), gate(19, 20, :left)])
  runs = race.hold(course, 8)
  (:finished(quick), :finished(simple)) =
    (runs.planner.verdict.outcome, runs.aimer.verdict.outcome) else panic("both finish")
  planner = captions(course, runs, :planner)
  aimer = captions(course, runs, :aimer)
  expect planner.size == 4 and planner[3].headline == "Finish: {in_seconds(quick)}"
  expect planner[3].from == runs.planner.track.end().time
  expect aimer[3].headline == "Finish: {in_seconds(simple)}"
  expect aimer[3].gap == "+{in_seconds(simple - quick)}"
  expect gap_chart(course, runs, Timeline { end: aimer[3].from }).text().contains(aimer[3].gap)
}

test "the last caption of a run that misses names the miss" {
  course = aimer_trap()
  aimer = captions(course, race.hold(course, 8), :aimer)
  expect aimer.size == 3 and aimer[2].headline == "Did not finish"
  expect aimer[2].detail == "missed gate 2: wrong side of the pole"
}

test "the chart always fits, and always has the finish" {
  gates = each(0..300)
  expect charted(gates).size <= max_rows and charted(gates).last() == gates
  if gates < max_rows { expect charted(gates).size == gates + 1 }
}

test "a bar has the color of whoever leads" {
  expect gap_bar(-5, 10).text().contains(`width="88" height="7" fill="#f2740d"`)
  expect gap_bar(10, 10).text().contains(`width="176" height="7" fill="#0a9a84"`)
}
