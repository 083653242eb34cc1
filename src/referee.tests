import ./course { Side }
import ./samples { even_course, gate }

// Judges a skier who goes straight down the middle, which is 20 m from the left edge.
fn judge_straight_run(course: Course) -> Verdict {
  judge(course, track.ski(course, (_, _, _) => 0))
}

fn missed(gate: Size, fault: Fault) -> Outcome { :missed(Miss { gate, fault }) }

test "a clean run has a section for each gate and one to the finish" {
  result = judge_straight_run(even_course(30, 8.0, [gate(19, 10, :right), gate(21, 20, :left)]))
  expect result.sections.size == 3 and result.sections.all(time => time > 0)
  expect result.outcome == :finished(result.sections.sum())
}

test "the first miss is named, and the times stop there" {
  gates = [gate(19, 10, :right), gate(19, 15, :left), gate(25, 20, :right)]
  result = judge_straight_run(even_course(30, 8.0, gates))
  expect result.outcome == missed(1, :wrong_side) and result.splits.size == 1
}

test "within 20 cm of a pole is a straddle" {
  side = each(Side.all)
  (room, fault) = each((199, Fault.straddled), (-199, Fault.straddled), (-200, Fault.wrong_side))
  toward = if side == :left { 1 } else { -1 }
  close = even_course(30, 8.0, [Gate { x: 20_000 + toward * room, y: 9000, side }])
  clear = even_course(30, 8.0, [Gate { x: 20_000 + toward * 200, y: 9000, side }])
  expect judge_straight_run(close).outcome == missed(0, fault)
  expect judge_straight_run(clear).outcome is :finished(_)
}

// He's 30 cm from the pole when he's level with it, and 13 cm from it a moment before or after.
test "a skier who cuts across the hill can straddle a pole that he's clear of when level with it" {
  open = even_course(8, 4.0)
  traverse = track.ski(open, (_, _, _) => 900_000)
  (side, offset) = each((Side.right, -300), (Side.left, 300))
  pole = Gate { x: traverse.points[6].x + offset, y: 6000, side }
  expect judge(Course { ..open, gates: [pole] }, traverse).outcome == missed(0, :straddled)
}

test "a skier who halts misses the next gate, or else the finish" {
  gates = [gate(19, 2, :right), gate(19, 20, :right)]
  expect judge_straight_run(even_course(30, 0.0, gates)).outcome == missed(1, :halted(:stopped))
  expect judge_straight_run(even_course(30, 0.0, gates[..1])).outcome
    == missed(1, :halted(:stopped))

  steep = even_course(50, 40.0)
  expect judge(steep, track.ski(steep, (_, _, _) => 800_000)).outcome
    == missed(0, :halted(:left_slope))
}
