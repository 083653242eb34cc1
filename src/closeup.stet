// Draws the map in a panel of the sheet: one pole, both runs around it, and any other poles in
// view.
import markup
import ./course { Course, Gate }
import ./lesson { Lesson }
import ./physics { Skier }
import ./race { Race }
import ./role { Role }
import ./scenery { place }
import ./slope { in_metres, metre }
import ./svg { Point, line_through, number }

// These are millimetres on the paper.
const width = 45.0
const height = 71.0
const padding = 4.0
const closest_grid = 1.0
const longest_piece = 0.5  // A curve is drawn as straight pieces of up to about this length.
const pole_radius = 0.75
const other_pole_radius = 0.5
const other_number_size = 2.8
const mark_reach = 1.9  // No mark of a start or a miss goes further from its place.

// A map takes in at least this many metres above and below its pole.
const least_above = 4.0
const least_below = 6.0

// It widens for a turn's skids only if they're this near the pole's level.
const skid_range = 15 * metre

// `centre` is in metres on the slope, and `scale` is millimetres to a metre.
pub type View { centre: Point, scale: F64 }

// Returns the closest view that has all that the panel tells of.
pub fn frame(course: Course, race: Race, lesson: Lesson, gate: Size) -> View {
  pole = place_of(course.gates[gate])
  var wanted: List<Point> = [
    Point { x: pole.x, y: pole.y - least_above },
    Point { x: pole.x, y: pole.y + least_below },
  ]

  for role in Role.all {
    for skier in landmarks(course, race, lesson, role, gate) { wanted.push(place(skier)) }
  }

  var low = pole, high = pole
  for point in wanted {
    low = Point { x: min(low.x, point.x), y: min(low.y, point.y) }
    high = Point { x: max(high.x, point.x), y: max(high.y, point.y) }
  }

  across = (width - 2.0 * (flag_length(gate) + 1.0)) / (high.x - low.x)
  down = (height - 2.0 * padding) / (high.y - low.y)
  View { centre: between(low, high, 0.5), scale: min(across, down) }
}

// The points of one run that have to be in view.
fn landmarks(course: Course, race: Race, lesson: Lesson, role: Role, gate: Size) -> List<Skier> {
  run = role.run(race)
  level = course.gates[gate].y
  var points = List<Skier>()
  if run.track.at_level(level) is some(skier) { points.push(skier) }
  match lesson.entry(role, gate) {
    :turn(turn) => {
      if turn.onset is some(onset) { points.push(onset.start) }
      for step in skidded_steps(course, run.track.points[turn.from..turn.to + 1]) {
        points.extend(step[..].filter(skier => (skier.y - level).abs() <= skid_range))
      }
    }
    :missed => points.push(scenery.scene_of_miss(course, run) else panic("he missed this gate"))
    :same(_) | :after_miss => {}
  }

  points
}

fn skidded_steps(course: Course, points: [Skier]) -> List<[Skier; 2]> {
  steps = List.filled_by(points.size - 1, i => [points[i], points[i + 1]])
  steps.filter(step => physics.turn_between(step[0], step[1]).is_skidded(course.skis))
}

fn place_of(gate: Gate) -> Point { Point { x: in_metres(gate.x), y: in_metres(gate.y) } }

fn between(from: Point, to: Point, share: F64) -> Point {
  Point { x: from.x + (to.x - from.x) * share, y: from.y + (to.y - from.y) * share }
}

fn View.on_paper(self, point: Point) -> Point {
  Point {
    x: width / 2.0 + (point.x - @centre.x) * @scale,
    y: height / 2.0 + (point.y - @centre.y) * @scale,
  }
}

pub fn View.draw(self, course: Course, race: Race, lesson: Lesson, gate: Size) -> Html {
  pole = @on_paper(place_of(course.gates[gate]))
  var skids = List<Html>(), tracks = List<Html>(), marks = List<Html>()
  var taken: List<Area> = [flag_area(course.gates[gate], gate, pole)]
  for role in Role.all {
    run = role.run(race)
    skidded = skidded_steps(course, run.track.points).map(step => @trace(step))
    skids.push(skid_band(role, skidded.join("")))
    tracks.push(track_line(role, @trace(run.track.points)))
    entry = lesson.entry(role, gate)
    if entry is :turn(turn) and turn.onset is some(onset) {
      at = @on_paper(place(onset.start))
      marks.push(start_mark(role, at))
      taken.push(around(at, mark_reach))
    } else if entry is :missed and scenery.scene_of_miss(course, run) is some(skier) {
      at = @on_paper(place(skier))
      marks.push(miss_mark(role, at))
      taken.push(around(at, mark_reach))
    }
  }

  """
    {@grid(pole)}{skids}{flag(course.gates[gate], gate, pole)}{tracks}{marks}
    {@other_poles(course, gate, taken)}
    <circle class="pole" transform="translate({pole.written()})" r="{pole_radius}"/>
    """
}

// A small grey dot for each other pole in view, with its number where there's room.
fn View.other_poles(self, course: Course, own: Size, take taken: List<Area>) -> Html {
  places = course.gates.map(gate => @on_paper(place_of(gate)))
  shown = List
    .filled_by(places.size, gate => gate)
    .filter(gate => gate != own and is_on_map(places[gate]))
  taken.extend(shown.map(gate => around(places[gate], other_pole_radius)))

  var parts = List<Html>()
  for gate in shown {
    parts.push("""
      <circle class="other-pole" transform="translate({places[gate].written()})" r="{other_pole_radius}" fill="#666"/>
      """)
    area = number_area(course.gates[gate], gate, places[gate])
    if not (is_on_map(area.low) and is_on_map(area.high))
        or taken.any(other => other.overlaps(area)) {
      continue
    }

    taken.push(area)
    centre = between(area.low, area.high, 0.5)
    parts.push("""
      <text class="other-number" x="{number(centre.x)}" y="{number(centre.y + 0.33 * other_number_size)}" font-size="{other_number_size}" text-anchor="middle">{gate + 1}</text>
      """)
  }

  "{parts}"
}

// A rectangle on the paper, from its top left corner to its bottom right.
data Area { low: Point, high: Point }

fn Area.overlaps(self, other: Area) -> Bool {
  @low.x < other.high.x
    and other.low.x < @high.x
    and @low.y < other.high.y
    and other.low.y < @high.y
}

fn around(at: Point, reach: F64) -> Area {
  Area {
    low: Point { x: at.x - reach, y: at.y - reach },
    high: Point { x: at.x + reach, y: at.y + reach },
  }
}

// What lies from `near` to `far` on a pole's closed side, and within `reach` of its level.
fn beside(gate: Gate, pole: Point, near: F64, far: F64, reach: F64) -> Area {
  away = F64(-gate.side.sign)
  (one, other) = (pole.x + near * away, pole.x + far * away)
  Area {
    low: Point { x: min(one, other), y: pole.y - reach },
    high: Point { x: max(one, other), y: pole.y + reach },
  }
}

// This takes in the flag's outline, and its pole.
fn flag_area(gate: Gate, position: Size, pole: Point) -> Area {
  beside(gate, pole, -pole_radius, flag_length(position) + 0.1, 2.1)
}

// It's large enough for any usual font.
fn number_area(gate: Gate, position: Size, pole: Point) -> Area {
  length = 0.63 * other_number_size * F64("{position + 1}".size)
  beside(gate, pole, 0.9, 0.9 + length, 0.59 * other_number_size)
}

fn is_on_map(point: Point) -> Bool { 0.0 <= point.x <= width and 0.0 <= point.y <= height }

// The side of a grid square. It's one metre, unless the lines would then run together.
pub fn View.grid_metres(self) -> Int {
  var metres = 1
  while F64(metres) * @scale < closest_grid { metres *= 10 }
  metres
}

// The grid runs through the pole, so that a coach can count from there.
fn View.grid(self, pole: Point) -> Html {
  spacing = F64(@grid_metres()) * @scale
  columns = grid_lines(pole.x, spacing, width).map(x => "M{number(x)} 0V{height}")
  rows = grid_lines(pole.y, spacing, height).map(y => "M0 {number(y)}H{width}")
  """
    <g fill="none" stroke="#aaa" stroke-width=".1">
    <rect width="{width}" height="{height}"/><path class="grid" d="{(columns + rows).join("")}"/>
    </g>
    """
}

fn grid_lines(through: F64, spacing: F64, extent: F64) -> List<F64> {
  var lines = List<F64>(), at = through - (through / spacing).floor() * spacing
  while at <= extent {
    lines.push(at)
    at += spacing
  }

  lines
}

// Path data for those parts of a chain of steps that are in view. Each is the animation's curve.
fn View.trace(self, points: [Skier]) -> Text {
  var line: List<Point> = [@on_paper(place(points[0]))]
  for i in 1..points.size {
    turn = physics.turn_between(points[i - 1], points[i])
    (from, to) = (place(points[i - 1]), place(points[i]))
    corner = scenery.control_point(from, turn)
    pieces = (turn.length() * @scale / longest_piece).ceil().to_int() else panic("a step is short")
    for piece in 1..=pieces {
      share = F64(piece) / F64(pieces)
      line.push(@on_paper(between(between(from, corner, share), between(corner, to, share), share)))
    }
  }

  parts = line.split_where(point => not is_on_map(point))
  parts.filter(part => part.size > 1).map(part => line_through(part)).join("")
}

// How far a flag reaches from its pole.
fn flag_length(gate: Size) -> F64 { 4.2 + 1.9 * F64("{gate + 1}".size) }

// As in the animation, the flag hangs on the closed side.
fn flag(gate: Gate, position: Size, pole: Point) -> Html {
  away = F64(-gate.side.sign)
  (near, far) = (3.0 * away, flag_length(position) * away)
  """
    <g transform="translate({pole.written()})">
    <path d="M0 0 {near} -2 {number(far)} -2 {number(far)} 2 {near} 2z" fill="#fff" stroke="#000" stroke-width=".2"/>
    <text x="{number((near + far) / 2.0)}" y="1.1" font-size="3" font-weight="700" text-anchor="middle">{position + 1}</text>
    </g>
    """
}

// The skiers' own colors print as the same grey, so the aimer's is darkened.
fn ink(role: Role) -> Literal {
  if role == :planner { role.color } else { "#6b2800" }
}

// For black and white, the planner has a solid line and a ring, and the aimer dashes and a diamond.
pub fn track_line(role: Role, path: Str) -> Html {
  dashes = if role == :planner { "none" } else { "1.4 .8" }
  """
    <path class="{role}-track" d="{path}" fill="none" stroke="{ink(role)}" stroke-width=".55" stroke-dasharray="{dashes}"/>
    """
}

pub fn start_mark(role: Role, at: Point) -> Html {
  shape: Html = match role {
    :planner => "<circle r=\"1.3\"/>"
    :aimer => "<path d=\"M0 -1.5 1.1 0 0 1.5 -1.1 0z\"/>"
  }

  """
    <g class="{role}-start" transform="translate({at.written()})" fill="none" stroke="#000" stroke-width=".35">{shape}</g>
    """
}

pub fn skid_band(role: Role, path: Str) -> Html {
  """
    <path class="{role}-skids" d="{path}" fill="none" stroke="{role.color}" stroke-opacity=".35" stroke-width="2.4" stroke-linecap="round" stroke-linejoin="round"/>
    """
}

pub fn miss_mark(role: Role, at: Point) -> Html {
  """
    <path class="{role}-miss" transform="translate({at.written()})" d="M-1.6 -1.6 1.6 1.6M-1.6 1.6 1.6 -1.6" stroke="{ink(role)}" stroke-width=".6"/>
    """
}
