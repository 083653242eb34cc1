// Draws what's on the snow: the gates, and the marks that a run leaves. The units are metres.
import markup
import ./course { Course, Gate }
import ./physics { Skier, Turn, cosine, sine }
import ./race { Run }
import ./slope { in_metres }
import ./svg { Point, line_through }
import ./track { Track }

pub fn place(skier: Skier) -> Point { Point { x: in_metres(skier.x), y: in_metres(skier.y) } }

// The start, the finish line and the gates.
pub fn course_markers(course: Course) -> Html {
  (width, length) = (in_metres(course.slope.width), in_metres(course.slope.length))
  var gates = List<Html>()
  for number, gate in course.gates { gates.push(pole(number, gate)) }
  """
    <path transform="translate({in_metres(course.start)})" d="M-1.6 0v-2.6L0 -3.8 1.6 -2.6V0z" fill="#a9743f"/>
    <path d="M0 {length}h{width}" stroke="#fff" stroke-width="1"/>
    <path d="M0 {length - 0.25}h{width}M{width} {length + 0.25}H0" stroke="#1d2939" stroke-width=".5" stroke-dasharray=".5"/>
    <g font-size=".9" font-weight="700" text-anchor="middle">{gates}</g>
    """
}

// The flag hangs on the side that's closed, so the skier passes the bare side of the pole.
fn pole(number: Size, gate: Gate) -> Html {
  color = if number % 2 == 0 { "#d92d20" } else { "#1d4ed8" }
  away = F64(-gate.side.sign)
  """
    <g transform="translate({in_metres(gate.x)} {in_metres(gate.y)})" fill="{color}">
    <path d="M0 0l1.3 .9" stroke="#1d2939" stroke-opacity=".15" stroke-width=".14"/>
    <path d="M0 0v-2.4" stroke="{color}" stroke-width=".14"/><circle r=".14"/>
    <path d="M0 -2.4h{1.4 * away}v1.1H0z"/><text x="{0.7 * away}" y="-1.52" fill="#fff">{number + 1}</text>
    </g>
    """
}

// Path data for a whole track. Each step is a curve that has the skier's heading at both ends.
pub fn track_path(track: Track) -> Text {
  var path = "M{place(track.points[0]).written()}"
  for i, turn in track.turns() {
    corner = control_point(place(track.points[i]), turn)
    path += "Q{corner.written()} {place(track.points[i + 1]).written()}"
  }

  path
}

// Where the headings at the two ends of a step cross.
pub fn control_point(from: Point, turn: Turn) -> Point {
  reach = in_metres(turn.descent) / (cosine(turn.from) + cosine(turn.to))
  Point { x: from.x + reach * sine(turn.from), y: from.y + reach * cosine(turn.from) }
}

// How hard a step is skidded, from 0 for a carved one toward 1.
pub fn skid_strength(course: Course, turn: Turn) -> F64 {
  (turn.skidded_degrees(course.skis) / turn.length() / 10.0).tanh()
}

// A smear for each step that was skidded, which is wider for a harder skid.
pub fn skid_marks(course: Course, track: Track) -> List<Html> {
  var marks = List<Html>()
  for i, turn in track.turns() {
    if not turn.is_skidded(course.skis) { continue }
    path = line_through([place(track.points[i]), place(track.points[i + 1])])
    width = svg.number(0.3 + 1.5 * skid_strength(course, turn))
    marks.push("<path d=\"{path}\" stroke-width=\"{width}\"/>")
  }

  marks
}

// Where a run went wrong: level with the gate that it missed, or else where it halted.
pub fn scene_of_miss(course: Course, run: Run) -> Skier? {
  :missed(miss) = run.verdict.outcome else return none
  if miss.fault is :halted(_) { run.track.end() } else { run.at_checkpoint(course, miss.gate) }
}

// A ringed cross, which is `size` across.
pub fn cross(skier: Skier, size: F64) -> Html {
  """
    <g transform="translate({place(skier).written()}) scale({svg.number(size)})" fill="none" stroke="#d92d20" stroke-width=".12">
    <circle r=".5" fill="#fff" fill-opacity=".7"/><path d="M-.22 -.22l.44 .44m0 -.44l-.44 .44"/>
    </g>
    """
}
