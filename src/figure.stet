// Draws a skier as the coach sees him from below, larger than life. The units are metres.
import markup
import ./course { Course }
import ./physics { Turn, gravity }
import ./scenery
import ./timeline { Timeline }
import ./track { Track }

// The suit takes the color that's current where the figure is used.
const body: Html = """
  <g fill="none" stroke-linecap="round" stroke-linejoin="round">
  <path d="M-.82 -1.22L-1.15 -.3M.82 -1.22L1.15 -.3" stroke="#475467" stroke-width=".06"/>
  <path d="M-.22 -.1L-.3 -.62 -.13 -1.08M.22 -.1L.3 -.62 .13 -1.08" stroke="#1d2939" stroke-width=".27"/>
  <path d="M-.82 -1.22L-.6 -1.42 -.2 -1.7H.2L.6 -1.42 .82 -1.22" stroke="currentColor" stroke-width=".21"/>
  <path d="M0 -1.2V-1.58" stroke="currentColor" stroke-width=".6"/>
  <rect x="-.17" y="-1.62" width=".34" height=".38" rx=".05" fill="#fff"/>
  <circle cy="-2.08" r=".29" fill="currentColor"/>
  <circle cy="-1.99" r=".19" fill="#f6c9a0"/>
  <path d="M-.14 -2.07h.28" stroke="#1d2939" stroke-width=".15"/>
  </g>
  """

const skis: Html = """
  <ellipse rx=".6" ry=".9" fill="#1d2939" fill-opacity=".1"/>
  <path d="M-.22 -1v2.3M.22 -1v2.3" stroke="#1d2939" stroke-width=".2" stroke-linecap="round"/>
  <path d="M-.22 .4v.9M.22 .4v.9" stroke="currentColor" stroke-width=".12" stroke-linecap="round"/>
  """

// Snow that's thrown to the left. It's mirrored for a turn the other way.
const spray: Html = """
  <g fill="#fff" stroke="#9db4d3" stroke-width=".04">
  <circle cx="-.8" r=".5"/><circle cx="-1.4" cy=".4" r=".42"/><circle cx="-1.4" cy="-.45" r=".45"/>
  <circle cx="-2.1" r=".3"/><circle cx="-2.2" cy=".75" r=".17"/><circle cx="-2.2" cy="-.8" r=".2"/>
  <circle cx="-2.7" cy=".3" r=".12"/><circle cx="-2.8" cy="-.35" r=".1"/>
  </g>
  """

// A skid swings the skis up to this many degrees further into the turn than the skier's heading.
const max_swing = 35.0

pub fn draw(course: Course, track: Track, timeline: Timeline) -> Html {
  skids = at_points(track, turn => scenery.skid_strength(course, turn) * turn.curvature().sign())
  ski_angles = List.filled_by(track.points.size, i => {
    -(physics.sine(track.points[i].heading).asin().to_degrees() + max_swing * skids[i])
  })

  parts: Html = """
    {timeline.scaled(track, skids, spray)}
    {timeline.rotated(track, ski_angles, skis)}
    {timeline.rotated(track, leans(track), body)}
    """
  timeline.moved(track, track.points.map(skier => scenery.place(skier)), parts)
}

// The lean at each point, in degrees toward the right. It's the angle that balances the turn's
// force against the skier's weight, as far as he can go without his hip touching the snow.
fn leans(track: Track) -> List<F64> {
  max_lean = 62.0
  curvatures = at_points(track, turn => turn.curvature())
  List.filled_by(track.points.size, i => {
    speed = track.points[i].metres_a_second()
    (speed * speed * curvatures[i] / gravity).atan().to_degrees().clamp(-max_lean, max_lean)
  })
}

// For each point, the mean of a measure over the steps on each side of it. It's 0 at both ends,
// where the skier stands still.
fn at_points(track: Track, measure: fn(Turn) -> F64) -> List<F64> {
  steps = track.turns().map(turn => measure(turn))
  List.filled_by(steps.size + 1, i => {
    if 0 < i < steps.size { (steps[i - 1] + steps[i]) / 2.0 } else { 0.0 }
  })
}
