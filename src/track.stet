// A skier's way down the hill. Only the physics can make one, whoever does the steering.
import ./course { Course, Skis }
import ./physics { Descent, Halt, Skier, Turn }
import ./slope { Distance, metre }

// One step down the map. `gate` is the position of the next gate, or one past the last.
pub data Stretch { descent: Descent, gate: Size }

// Cuts the course into steps, so that one ends level with each gate and one on the finish line.
pub fn stretches(course: Course) -> List<Stretch> {
  claim depth(result) == course.slope.length
  claim every gate in course.gates { has_step_to(result, gate.y) }

  var all = List<Stretch>(), top = 0
  for gate, bottom in course.checkpoints() {
    invariant depth(all) == top
    invariant top == if gate == 0 { 0 } else { course.checkpoints()[gate - 1] }

    span = bottom - top
    count = span.ceil_div(metre)
    for i in 0..count {
      invariant depth(all) == top + span * i / count

      all.push(Stretch { descent: span * (i + 1) / count - span * i / count, gate })
    }

    top = bottom
  }

  all
}

spec fn depth(steps: [Stretch]) -> Int { steps.sum(stretch => stretch.descent) }

spec fn has_step_to(steps: [Stretch], y: Int) -> Bool {
  any count in 0..=steps.size { depth(steps[..count]) == y }
}

// `halt` is why the track ends above the finish, if it does.
pub type Track { pub readonly points: List<Skier>, pub readonly halt: Halt? }
  claim @points.size > 0 and is_in_order(@points)

pub spec fn is_in_order(points: [Skier]) -> Bool {
  every i in 0..points.size, j in 0..i {
    points[j].y < points[i].y and points[j].time <= points[i].time
  }
}

// The whole track is the work of this course's start, snow and skis.
pub spec fn is_skied_on(course: Course, track: Track) -> Bool {
  follows_physics(course, track.points)
    and is_level_with_each_gate(course, track)
    and ends_fairly(course, track)
}

spec fn follows_physics(course: Course, points: [Skier]) -> Bool {
  points.size > 0
    and points[0] == physics.at_start(course)
    and every i in 1..points.size { physics.is_step(course, points[i - 1], points[i]) }
}

// No step jumps over a gate, where the referee couldn't see which side the skier was on.
spec fn is_level_with_each_gate(course: Course, track: Track) -> Bool {
  every gate in course.gates {
    if gate.y <= track.end().y {
      any skier in track.points { skier.y == gate.y }
    }
  }
}

// A track ends on the finish line, unless the physics halted the skier for the reason that it
// gives.
spec fn ends_fairly(course: Course, track: Track) -> Bool {
  halt = track.halt else return track.end().y == course.slope.length
  track.end().y < course.slope.length
    and any turn: Turn { physics.is_halt(course, track.end(), turn, halt) }
}

// Skis from the start. Before each step, `steer` is given the step's number and says which heading
// it wants. The skier turns toward that as far as the skis allow.
pub fn ski(course: Course, steer: fn(Size, Stretch, Skier) -> Int) -> Track {
  claim is_skied_on(course, result)

  var skier = physics.at_start(course)
  var points: List<Skier> = [skier]
  steps = stretches(course)
  for number, stretch in steps {
    invariant follows_physics(course, points) and points.last() == skier
    invariant points.size == number + 1
    invariant every i in 0..points.size { points[i].y == depth(steps[..i]) }

    wanted = steer(number, stretch, skier)
    heading = physics.turn_toward(course.skis, skier.heading, wanted, stretch.descent)
    match physics.step(course, skier, heading, stretch.descent) {
      :moved(next) => skier = next
      :halted(halt) => {
        spec turn = Turn { from: skier.heading, to: heading, descent: stretch.descent }
        prove physics.is_halt(course, skier, turn, halt)
        prove every count in number + 1..=steps.size { depth(steps[..count]) > skier.y }
        return Track { points, halt }
      }
    }

    points.push(skier)
  }

  Track { points, halt: none }
}

// Returns the skier as he crosses a level of the map, if a step ends there.
pub fn Track.at_level(self, y: Distance) -> Skier? {
  claim if result is some(found) { found.y == y and @points.has(found) }
  claim every point in @points {
    if point.y == y { result == point }
  }

  @points.first_where(point => point.y == y)
}

// The turn of each step, from one point to the next.
pub fn Track.turns(self) -> List<Turn> {
  List.filled_by(@points.size - 1, i => physics.turn_between(@points[i], @points[i + 1]))
}

// The degrees that he has skidded so far at each point, each rounded to a whole one.
pub fn Track.skid_totals(self, skis: Skis) -> List<Int> {
  var totals: List<Int> = [0], degrees = 0.0
  for turn in @turns() {
    degrees += turn.skidded_degrees(skis)
    totals.push(degrees.round().to_int() else panic("a step turns by less than 180 degrees"))
  }

  totals
}

// The whole degrees that a result gives.
pub fn Track.skidded_degrees(self, skis: Skis) -> Int { @skid_totals(skis)[@points.size - 1] }

pub fn Track.end(self) -> Skier { @points[@points.size - 1] }
