// Judges and times a track, knowing nothing of how it was steered.
import ./course { Course, Gate, clearance }
import ./physics { Halt, Skier }
import ./timing { Hundredths, clock_reading }
import ./track { Track }

pub type Fault = wrong_side | straddled | halted(Halt)

// `gate` counts from 0. It's one past the last gate if only the finish was missed.
pub data Miss { gate: Size, fault: Fault }
pub type Outcome = finished(Hundredths) | missed(Miss)

// There's a split and a section for each gate before the first miss, and for the finish.
pub type Verdict {
  pub readonly outcome: Outcome,
  pub readonly splits: List<Hundredths>,
  pub readonly sections: List<Int>,
}
  claim @sections.size == @splits.size
  claim if @outcome is :finished(time) { @sections.sum() == time }
  claim every i in 0..@splits.size { @sections[..i + 1].sum() == @splits[i] }

fn verdict(outcome: Outcome, take splits: List<Hundredths>) -> Verdict {
  proved require if outcome is :finished(time) { splits.last() == time }

  Verdict { outcome, sections: timing.sections(splits), splits }
}

// Level with the pole, and at least 20 cm from it on the correct side.
spec fn is_through(skier: Skier, gate: Gate) -> Bool {
  skier.y == gate.y and match gate.side {
    :left => skier.x <= gate.x - 200
    :right => skier.x >= gate.x + 200
  }
}

// No step comes within 20 cm of the pole, whether above it, beside it or below it.
spec fn keeps_clear(track: Track, gate: Gate) -> Bool {
  every i in 1..track.points.size {
    not physics.comes_within(track.points[i - 1], track.points[i], gate.pole(), 200)
  }
}

spec fn passes(track: Track, gate: Gate) -> Bool {
  keeps_clear(track, gate) and any skier in track.points { is_through(skier, gate) }
}

// A straddle and a wrong side are seen at the pole. A halt is the track's own.
spec fn is_true_reason(course: Course, track: Track, miss: Miss) -> Bool {
  gate = course.gates.get(miss.gate) else return miss.fault is :halted(halt) and track.halt == halt
  match miss.fault {
    :straddled => not keeps_clear(track, gate)
      or any skier in track.points { skier.y == gate.y and (skier.x - gate.x).abs() < 200 }
    :wrong_side =>
      passes(track, Gate { ..gate, side: if gate.side == :left { :right } else { :left } })
    :halted(halt) => track.halt == halt and every skier in track.points { skier.y != gate.y }
  }
}

spec fn is_timed_at(track: Track, y: Int, time: Int) -> Bool {
  any skier in track.points { skier.y == y and time == skier.time / 10_000 }
}

pub fn judge(course: Course, track: Track) -> Verdict {
  // A run is timed only if it passes every gate, and its time is the clock's at the finish.
  claim if result.outcome is :finished(time) {
    (every gate in course.gates { passes(track, gate) })
      and is_timed_at(track, course.slope.length, time)
  }

  // The miss that's named is real, and is the first.
  claim if result.outcome is :missed(miss) {
    miss.gate <= course.gates.size
      and (every i in 0..miss.gate { passes(track, course.gates[i]) })
      and if miss.gate < course.gates.size {
        not passes(track, course.gates[miss.gate])
      } else {
        every skier in track.points { skier.y != course.slope.length }
      }
  }

  claim if result.outcome is :missed(miss) { is_true_reason(course, track, miss) }

  // No section takes less than no time.
  claim every section in result.sections { section >= 0 }

  // Each gate that was passed has a split, which is the clock's reading there.
  claim result.splits.size == match result.outcome {
    :finished(_) => course.gates.size + 1
    :missed(miss) => miss.gate
  }

  claim every i in 0..min(result.splits.size, course.gates.size) {
    is_timed_at(track, course.gates[i].y, result.splits[i])
  }

  var splits = List<Hundredths>()
  for number, gate in course.gates {
    // The clock never runs back. Saying so spares the proof a long search.
    invariant every i in 1..splits.size { splits[i - 1] <= splits[i] }

    skier = track.at_level(gate.y) else return verdict(never_reached(track, number), splits)
    found: Fault? = if ever_touches(track, gate) { :straddled } else { fault_at(gate, skier) }
    if found is some(fault) {
      return verdict(:missed(Miss { gate: number, fault }), splits)
    }

    splits.push(clock_reading(skier.time))
  }

  finisher = track.at_level(course.slope.length)
    else return verdict(never_reached(track, course.gates.size), splits)
  time = clock_reading(finisher.time)
  splits.push(time)
  verdict(:finished(time), splits)
}

// Whether a step spoils a run at this gate, as `judge` would find.
pub fn is_spoiled_by(gate: Gate, before: Skier, after: Skier) -> Bool {
  after.y == gate.y and fault_at(gate, after) is not none or touches(gate, before, after)
}

// A skier who crosses the hill is closest to a pole before or after he's level with it.
fn touches(gate: Gate, before: Skier, after: Skier) -> Bool {
  physics.comes_within(before, after, gate.pole(), clearance)
}

fn ever_touches(track: Track, gate: Gate) -> Bool {
  for i in 1..track.points.size {
    if touches(gate, track.points[i - 1], track.points[i]) { return true }
  }

  false
}

// Judges a skier who's level with the gate.
fn fault_at(gate: Gate, skier: Skier) -> Fault? {
  room = gate.room(skier.x)
  if room >= clearance { none } else if room > -clearance { :straddled } else { :wrong_side }
}

fn never_reached(track: Track, gate: Size) -> Outcome {
  halt = track.halt else panic("a track that doesn't halt crosses every checkpoint")
  :missed(Miss { gate, fault: :halted(halt) })
}

// The gates that a track passes are passed in the course's order, and the clock never runs back.
pub proof fn gates_are_passed_in_order(course: Course, track: Track, gate: Size, a: Size, b: Size) {
  require gate + 1 < course.gates.size, a < track.points.size, b < track.points.size
  require is_through(track.points[a], course.gates[gate])
  require is_through(track.points[b], course.gates[gate + 1])
  claim a < b and track.points[a].time <= track.points[b].time
}

// A skier who was never at fault beside a pole, and whom the physics never halted, gets a time.
pub proof fn clean_run_is_timed(course: Course, line: Track) {
  require track.is_skied_on(course, line), line.halt is none
  require every gate in course.gates { keeps_clear(line, gate) }
  require every gate in course.gates, skier in line.points {
    if skier.y == gate.y { is_through(skier, gate) }
  }

  claim if judge(course, line) returns ruling { ruling.outcome is :finished(_) }
}
