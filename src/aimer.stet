// The simple skier, who looks one gate ahead and points his skis straight at it.
import ./course { Course }
import ./physics { Skier, sideways }
import ./track { Stretch, Track }

pub fn ski(course: Course) -> Track {
  track.ski(course, (_, stretch, skier) => aim(course, stretch, skier))
}

// Returns the heading that points just beside the next pole, or straight down after the last.
pub fn aim(course: Course, stretch: Stretch, skier: Skier) -> Int {
  gate = course.gates.get(stretch.gate) else return 0
  across = gate.aiming_point() - skier.x
  down = gate.y - skier.y
  across * sideways / (across * across + down * down).isqrt()
}
