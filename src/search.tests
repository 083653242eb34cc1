import ./physics { Heading }
import ./race
import ./samples { even_course, gate, uneven_course }

fn wide_sweep(course: Course) -> Track {
  sweep(course, around_gates(course, 3 * metre), 16, each(Manner.all))
}

// Tries every sequence of full turns, full carves and straight steps.
fn quickest_by_trying_all(course: Course, skier: Skier) -> Int? {
  if course.gates.any(pole => pole.y == skier.y and pole.room(skier.x) < 200) { return none }
  if skier.y == course.slope.length { return skier.time }
  [-333_333, -100_000, 0, 100_000, 333_333]
    .filter_map(turn => {
      heading = try Heading.of(skier.heading + turn)
      :moved(next) = physics.step(course, skier, heading, metre) else return none
      if course.gates.any(each => physics.comes_within(skier, next, each.pole(), 200)) {
        return none
      }

      quickest_by_trying_all(course, next)
    })
    .min()
}

// A coarser sweep can drop the quickest line for one in the same cell that's briefly ahead.
test "on a tiny course, the search is as quick as trying every sequence of turns" {
  course = even_course(8, 3.0, [gate(each(20, 21), 3, :right), gate(each(20, 21, 22), 7, :left)])
  line = sweep(course, around_gates(course, metre), 64, :brisk)
  planned = race.hold(course).planner.verdict.outcome
  if quickest_by_trying_all(course, physics.at_start(course)) is some(quickest) {
    expect referee.judge(course, line).outcome is :finished(_) and line.end().time <= quickest
    expect planned is :finished(time) and time <= quickest / 10_000
  } else {
    // Every sequence that gets round both of these poles straddles one of them. The search has
    // finer turns, and still gets through.
    expect course.gates == [gate(21, 3, :right), gate(20, 7, :left)] and planned is :finished(_)
  }
}

test "a sweep goes round a mound that stops a straight run" {
  heights = List.filled_by(25, i => F64(4 - i / 5) * 2.5 + if i == 12 { 6.0 } else { 0.0 })
  course = uneven_course(40, 5, heights)
  expect aimer.ski(course).halt == :stopped
  expect wide_sweep(course).halt is none
}

test "a gate that's out of reach is the one that's missed" {
  course = even_course(30, 8.0, [gate(21, 10, :right), gate(35, 20, :right), gate(2, 21, :left)])
  expect referee.judge(course, wide_sweep(course)).outcome
    == :missed(referee.Miss { gate: 2, fault: :wrong_side })
}

test "if nobody gets through a gate, the line is the one that came closest to it" {
  course = even_course(8, 4.0, [gate(35, 3, :right), gate(2, 7, :left)])
  hardest_turn = track.ski(course, (_, _, _) => sideways)
  expect wide_sweep(course).at_level(3 * metre)?.x == hardest_turn.points[3].x
}
