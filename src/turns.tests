import ./referee
import ./samples { even_course, gate }

// Skis a course with these headings in degrees, one for each step, and keeps to the last.
fn steered(course: Course, headings: [F64]) -> Run {
  line = track.ski(course, (number, _, _) => {
    sine = headings[min(number, headings.size - 1)].to_radians().sin()
    (sine * 1e6).round().to_int() else panic("it's a sine")
  })

  Run { verdict: referee.judge(course, line), track: line }
}

fn turn_of(entry: Entry) -> GateTurn {
  :turn(turn) = entry else panic("there's no turn at this gate")
  turn
}

fn onset_of(entry: Entry) -> Onset { turn_of(entry).onset else panic("the turn is too slight") }

test "a turn starts at the last point within 2 degrees of the widest, on either side" {
  (sign, pole) = each((1.0, gate(19, 6, :right)), (-1.0, gate(21, 6, :left)))
  course = even_course(10, 3.0, [pole])
  run = steered(course, [5.0, 10.0, 7.0, 8.1, 7.9, 5.0, 0.0, -5.0, -10.0, -6.0].map(h => h * sign))
  expect onset_of(measure(course, run)[0])
    == Onset { start: run.track.points[4], above: 20, out: 15, early: 25 }
}

test "a turn of under 5 degrees has no start to show" {
  course = even_course(6, 3.0, [gate(19, 3, :right)])
  expect turn_of(measure(course, steered(course, [2.0, 2.0, 0.0, -2.9]))[0]).onset is none
  expect onset_of(measure(course, steered(course, [2.0, 2.0, 0.0, -3.1]))[0]).early == 39
}

test "a slight turn's start still divides the skids" {
  course = even_course(8, 3.0, [gate(19, 3, :right), gate(23, 5, :left)])
  [first, second] = measure(course, steered(course, [15.0, 0.0])) else panic("there are two gates")
  expect turn_of(first).skid == 18 and turn_of(first).to == 5
  expect turn_of(second) == GateTurn { onset: none, from: 5, to: 8, skid: 0, lost: 0 }
}

test "gates in a row with the same side share a turn, which reaches past them all" {
  course = even_course(9, 3.0, [gate(15, 2, :right), gate(15, 4, :right), gate(15, 6, :right)])
  entries = measure(course, steered(course, [5.0, 0.0, 0.0, 0.0, -5.0, -5.0, -10.0, -15.0]))
  expect onset_of(entries[0]).early == 25
  expect entries[1..] == [:same(0), :same(0)]
}

test "a miss ends the reach, even in a row of gates with the same side" {
  course = even_course(9, 3.0, [gate(15, 2, :right), gate(25, 4, :right), gate(25, 6, :left)])
  entries = measure(course, steered(course, [5.0, 0.0, 0.0, -15.0, -30.0]))
  expect onset_of(entries[0]).early == 25 and turn_of(entries[0]).skid == 9
  expect entries[1..] == [:missed, :after_miss]
}

test "the reach of a skier who halts ends where he does" {
  course = even_course(30, 0.0, [gate(15, 1, :right), gate(25, 20, :left)][..each(1, 2)])
  run = steered(course, [0.0, -15.0])
  entries = measure(course, run)
  expect run.track.halt == :stopped and turn_of(entries[0]).to == run.track.points.size - 1
  expect turn_of(entries[0]).skid == 9 and entries[1..].all(entry => entry == :missed)
}
