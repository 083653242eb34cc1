import random
import ./course { Side }
import ./samples { even_course, gate }

// Judges a skier who goes straight down the middle, which is 20 m from the left edge.
fn judge_straight_run(course: Course) -> Verdict {
  judge(course, track.ski(course, (_, _, _) => 0))
}

fn missed(gate: Size, fault: Fault) -> Outcome { :missed(Miss { gate, fault }) }

test "a clean run has a section for each gate and one to the finish" {
  result = judge_straight_run(even_course(30, 8.0, [gate(19, 10, :right), gate(21, 20, :left)]))
  expect result.sections.size == 3 and result.sections.all(time => time > 0)
  expect result.outcome == :finished(result.sections.sum())
}

test "the first miss is named, and the times stop there" {
  gates = [gate(19, 10, :right), gate(19, 15, :left), gate(25, 20, :right)]
  result = judge_straight_run(even_course(30, 8.0, gates))
  expect result.outcome == missed(1, :wrong_side) and result.splits.size == 1
}

test "within 20 cm of a pole is a straddle" {
  side = each(Side.all)
  (room, fault) = each((199, Fault.straddled), (-199, Fault.straddled), (-200, Fault.wrong_side))
  toward = if side == :left { 1 } else { -1 }
  close = even_course(30, 8.0, [Gate { x: 20_000 + toward * room, y: 9000, side }])
  clear = even_course(30, 8.0, [Gate { x: 20_000 + toward * 200, y: 9000, side }])
  expect judge_straight_run(close).outcome == missed(0, fault)
  expect judge_straight_run(clear).outcome is :finished(_)
}

// He's 30 cm from the pole when he's level with it, and 13 cm from it a moment before or after.
test "a skier who cuts across the hill can straddle a pole that he's clear of when level with it" {
  open = even_course(8, 4.0)
  traverse = track.ski(open, (_, _, _) => 900_000)
  (side, offset) = each((Side.right, -300), (Side.left, 300))
  pole = Gate { x: traverse.points[6].x + offset, y: 6000, side }
  expect judge(Course { ..open, gates: [pole] }, traverse).outcome == missed(0, :straddled)
}

test "a skier who halts misses the next gate, or else the finish" {
  gates = [gate(19, 2, :right), gate(19, 20, :right)]
  expect judge_straight_run(even_course(30, 0.0, gates)).outcome == missed(1, :halted(:stopped))
  expect judge_straight_run(even_course(30, 0.0, gates[..1])).outcome
    == missed(1, :halted(:stopped))

  steep = even_course(50, 40.0)
  expect judge(steep, track.ski(steep, (_, _, _) => 800_000)).outcome
    == missed(0, :halted(:left_slope))
}

// Walks each arc of a track in short, straight pieces, and returns how many millimetres from the
// pole it comes. It shares no code with the physics or the referee.
fn closest_approach(line: Track, pole: Gate) -> F64 {
  pieces = 1000
  var closest = F64.infinity()
  for i in 1..line.points.size {
    (before, after) = (line.points[i - 1], line.points[i])
    down = F64(after.y - before.y) / F64(pieces)
    var x = F64(before.x - pole.x), y = F64(before.y - pole.y)
    for piece in 0..pieces {
      turned = F64(after.heading - before.heading) * (F64(piece) + 0.5) / F64(pieces)
      sine = (F64(before.heading) + turned) / 1e6
      x += down * sine / (1.0 - sine * sine).sqrt()
      y += down
      closest = min(closest, F64.hypot(x, y))
    }
  }

  closest
}

test "however he skis, it's a straddle just when his track comes within 20 cm of the pole" (
  seed: u64,
) {
  var rng = random.new(seed)
  skis = course.Skis { carving_radius: 1000 + rng.below(3000), waste: 1 }
  wishes = List.filled_by(6, _ => rng.below(2_400_000) - 1_200_000)

  // A gate at any level makes a step end there, which may be very near the start or the finish.
  level = Gate { x: 0, y: 1 + rng.below(3999), side: :right }
  open = Course { ..even_course(4, 4.0, [level]), skis }
  line = track.ski(open, (number, _, _) => wishes[number])
  skier = line.at_level(level.y) else panic("he can't halt on so short and steep a slope")
  for _ in 0..8 {
    pole = Gate { ..level, x: skier.x + rng.below(1600) - 800 }
    outcome = judge(Course { ..open, gates: [pole] }, line).outcome

    // Places are whole millimetres, so what's within one of the limit could go either way.
    closest = closest_approach(line, pole)
    if closest < 199.0 {
      expect outcome == missed(0, :straddled)
    } else if closest > 201.0 and skier.x < pole.x {
      expect outcome == missed(0, :wrong_side)
    } else if closest > 201.0 {
      expect outcome is :finished(_)
    }
  }
}
