// A skier's way down the hill. Only the physics can make one, whoever does the steering.
import ./course { Course }
import ./physics { Descent, Halt, Skier, Turn }
import ./slope { Distance, metre }

// One step down the map. `gate` is the position of the next gate, or one past the last.
pub data Stretch { descent: Descent, gate: Size }

// Cuts the course into steps, so that one ends level with each gate and one on the finish line.
pub fn stretches(course: Course) -> List<Stretch> {
  var all = List<Stretch>(), top = 0
  for gate, bottom in course.checkpoints() {
    span = bottom - top
    count = span.ceil_div(metre)
    for i in 0..count {
      all.push(Stretch { descent: span * (i + 1) / count - span * i / count, gate })
    }

    top = bottom
  }

  all
}

// `halt` is why the track ends above the finish, if it does.
pub type Track { pub readonly points: List<Skier>, pub readonly halt: Halt? }
  claim @points.size > 0 and is_in_order(@points)

pub spec fn is_in_order(points: [Skier]) -> Bool {
  every i in 0..points.size, j in 0..i {
    points[j].y < points[i].y and points[j].time <= points[i].time
  }
}

// The points begin at the course's start, and each is one step of its physics from the one before.
pub spec fn is_skied_on(course: Course, points: [Skier]) -> Bool {
  points.size > 0
    and points[0] == physics.at_start(course)
    and every i in 1..points.size { physics.is_step(course, points[i - 1], points[i]) }
}

// Skis from the start. Before each step, `steer` is given the step's number and says which heading
// it wants. The skier turns toward that as far as the skis allow.
pub fn ski(course: Course, steer: fn(Size, Stretch, Skier) -> Int) -> Track {
  claim is_skied_on(course, result.points)

  var skier = physics.at_start(course)
  var points: List<Skier> = [skier]
  for number, stretch in stretches(course) {
    invariant every point in points { point.y <= skier.y and point.time <= skier.time }
    invariant is_skied_on(course, points) and points.last() == skier

    wanted = steer(number, stretch, skier)
    heading = physics.turn_toward(course.skis, skier.heading, wanted, stretch.descent)
    match physics.step(course, skier, heading, stretch.descent) {
      :moved(next) => skier = next
      :halted(halt) => return Track { points, halt }
    }

    points.push(skier)
  }

  Track { points, halt: none }
}

// Returns the skier as he crosses a level of the map, if a step ends there.
pub fn Track.at_level(self, y: Distance) -> Skier? {
  claim if result is some(found) { found.y == y and @points.has(found) }
  claim every point in @points {
    if point.y == y { result == point }
  }

  @points.first_where(point => point.y == y)
}

// The turn of each step, from one point to the next.
pub fn Track.turns(self) -> List<Turn> {
  List.filled_by(@points.size - 1, i => physics.turn_between(@points[i], @points[i + 1]))
}

pub fn Track.end(self) -> Skier { @points[@points.size - 1] }
