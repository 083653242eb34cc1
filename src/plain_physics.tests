// A plain model of a glided step, from the rules in README.md and NOTES.md, for physics.tests. It
// shares no code with the physics. Its units are metres, seconds and radians.
import ./course { Course }
import ./physics { Descent, Heading, Skier }
import ./slope { Slope }

// Each grid point counts for less with distance, and for nothing from a square away.
pub fn plain_height(ground: Slope, x: F64, y: F64) -> F64 {
  column = x * 1000.0 / F64(ground.width) * F64(ground.columns - 1)
  row = y * 1000.0 / F64(ground.length) * F64(ground.rows - 1)
  var height = 0.0
  for i, corner in ground.heights {
    across = (F64(i % ground.columns) - column).abs()
    down = (F64(i / ground.columns) - row).abs()
    height += corner * max(1.0 - across, 0.0) * max(1.0 - down, 0.0)
  }

  height
}

pub data PlainStep { x: F64, speed: F64, seconds: F64, metres: F64, turned: F64, wasted: F64 }

// Follows the arc in many short, straight pieces, and takes off the skid's waste at the end.
pub fn plain_step(
  course: Course,
  skier: Skier,
  heading: Heading,
  descent: Descent,
  pieces: Int = 40,
) -> PlainStep {
  (from, to) = (F64(skier.heading) / 1e6, F64(heading) / 1e6)
  down = F64(descent) / 1000.0 / F64(pieces)
  curvature = (to - from) / (F64(descent) / 1000.0)
  var x = F64(skier.x) / 1000.0, y = F64(skier.y) / 1000.0, speed = F64(skier.speed) / 1e6
  var seconds = 0.0, arc = 0.0, metres = 0.0
  for piece in 0..pieces {
    angle = (from + (to - from) * (F64(piece) + 0.5) / F64(pieces)).asin()
    (across, on_map) = (down * angle.tan(), down / angle.cos())
    drop = plain_height(course.slope, x, y) - plain_height(course.slope, x + across, y + down)
    along = F64.hypot(on_map, drop)
    load = F64.hypot(9.81 * on_map / along, speed * speed * curvature)
    work = 9.81 * drop - (0.06 * load + 0.005 * speed * speed) * along
    next = (speed * speed + 2.0 * work).sqrt()
    seconds += 2.0 * along / (speed + next)
    speed = next
    x += across
    y += down
    arc += on_map
    metres += along
  }

  turned = (to.asin() - from.asin()).abs()
  skidded = turned - arc * 1000.0 / F64(course.skis.carving_radius)
  wasted = max(skidded, 0.0).to_degrees() * F64(course.skis.waste) / 1000.0 / 100.0
  PlainStep { x, speed: speed * (1.0 - wasted), seconds, metres, turned, wasted }
}
