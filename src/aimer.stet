// The simple skier, who looks one gate ahead and points his skis straight past its pole.
import math { pi }
import ./course { Course, Gate, Skis, clearance }
import ./physics { Descent, Heading, Skier, max_heading, sideways }
import ./slope { metre }
import ./track { Stretch, Track }

// His line passes this many millimetres from the pole, measured square to the line.
const berth = 300.0

const steep_heading = 766_000  // 50 degrees

pub fn ski(course: Course) -> Track {
  track.ski(course, (_, stretch, skier) => aim(course, stretch, skier))
}

// Returns the heading that just clears the next pole, or straight down after the last.
pub fn aim(course: Course, stretch: Stretch, skier: Skier) -> Heading {
  gate = course.gates.get(stretch.gate) else return 0
  wanted = heading_past(gate, skier)
  if is_rash(course.skis, stretch.descent, skier.heading, wanted) { skier.heading } else { wanted }
}

// His bearing to the pole, turned toward the open side. Within his berth, that's by a right angle.
fn heading_past(gate: Gate, skier: Skier) -> Heading {
  (across, down) = (F64(gate.x - skier.x), F64(gate.y - skier.y))
  allowance = min(berth / F64.hypot(across, down), 1.0).asin()
  angle = across.atan2(down) + F64(gate.side.sign) * allowance

  // Up the hill the sine falls again, so the angle is limited before the heading is.
  sine = angle.clamp(-pi / 2.0, pi / 2.0).sin()
  (sine * F64(sideways)).round().to_int_clamped(-max_heading, max_heading)
}

// On a steep line he can be level with a pole well before he's past it, and a sharp turn further
// across the hill would then take him over it. That needs a very short step and very tight skis.
fn is_rash(skis: Skis, descent: Descent, from: Heading, to: Heading) -> Bool {
  is_steeper = from > steep_heading and to > from or from < -steep_heading and to < from
  is_steeper and descent < clearance and skis.carving_radius < 3 * metre
}

// Moving, adding or removing any gate but the next makes no difference to the heading he wants.
pub proof fn minds_only_the_next_gate(one: Course, other: Course, stretch: Stretch, skier: Skier) {
  require one.skis == other.skis, one.gates.get(stretch.gate) == other.gates.get(stretch.gate)

  claim if aim(one, stretch, skier) returns wanted and aim(other, stretch, skier) returns same {
    wanted == same
  }
}
