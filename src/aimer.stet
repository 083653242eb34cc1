// The simple skier, who looks one gate ahead and points his skis straight past its pole.
import math { pi }
import ./course { Course, Gate }
import ./physics { Heading, Skier, max_heading, sideways }
import ./track { Stretch, Track }

// His line passes this many millimetres from the pole, measured square to the line.
const berth = 300.0

pub fn ski(course: Course) -> Track {
  track.ski(course, (_, stretch, skier) => aim(course, stretch, skier))
}

// Returns the heading that just clears the next pole, or straight down after the last.
pub fn aim(course: Course, stretch: Stretch, skier: Skier) -> Heading {
  gate = course.gates.get(stretch.gate) else return 0
  heading_past(gate, skier)
}

// His bearing to the pole, turned toward the open side. Within his berth, that's by a right angle.
fn heading_past(gate: Gate, skier: Skier) -> Heading {
  (across, down) = (F64(gate.x - skier.x), F64(gate.y - skier.y))
  allowance = min(berth / F64.hypot(across, down), 1.0).asin()
  angle = across.atan2(down) + if gate.side == :right { allowance } else { -allowance }

  // Up the hill the sine falls again, so the angle is limited before the heading is.
  sine = angle.clamp(-pi / 2.0, pi / 2.0).sin()
  (sine * F64(sideways)).round().to_int_clamped(-max_heading, max_heading)
}
