// Draws the map in a panel of the sheet: one pole, both runs around it, and any other poles in
// view.
import markup
import ./closeup/marks
import ./closeup/view { View, is_on_map }
import ./course { Course, Gate }
import ./lesson { Lesson }
import ./physics { Skier }
import ./race { Race }
import ./role { Role }
import ./scenery { place }
import ./slope { in_metres, metre }
import ./svg { Point, between, number }

// These are millimetres on the paper.
const padding = 4.0
const pole_radius = 0.75
const other_pole_radius = 0.5
const other_number_size = 2.8

// A map takes in at least this many metres above and below its pole.
const least_above = 4.0
const least_below = 6.0

// It widens for a turn's skids only if they're this near the pole's level.
const skid_range = 15 * metre

// Returns the closest view that has all that the panel tells of.
pub fn frame(course: Course, race: Race, lesson: Lesson, gate: Size) -> View {
  pole = place_of(course.gates[gate])
  var wanted: List<Point> = [
    Point { x: pole.x, y: pole.y - least_above },
    Point { x: pole.x, y: pole.y + least_below },
  ]

  for role in Role.all {
    for skier in landmarks(course, race, lesson, role, gate) { wanted.push(place(skier)) }
  }

  View.around(wanted, Point { x: flag_length(gate) + 1.0, y: padding })
}

// The points of one run that have to be in view.
fn landmarks(course: Course, race: Race, lesson: Lesson, role: Role, gate: Size) -> List<Skier> {
  run = role.run(race)
  level = course.gates[gate].y
  var points = List<Skier>()
  if run.track.at_level(level) is some(skier) { points.push(skier) }
  match lesson.entry(role, gate) {
    :turn(turn) => {
      if turn.onset is some(onset) { points.push(onset.start) }
      for step in skidded_steps(course, run.track.points[turn.from..turn.to + 1]) {
        points.extend(step[..].filter(skier => (skier.y - level).abs() <= skid_range))
      }
    }
    :missed => points.push(scenery.scene_of_miss(course, run) else panic("he missed this gate"))
    :same(_) | :after_miss => {}
  }

  points
}

fn skidded_steps(course: Course, points: [Skier]) -> List<[Skier; 2]> {
  steps = List.filled_by(points.size - 1, i => [points[i], points[i + 1]])
  steps.filter(step => physics.turn_between(step[0], step[1]).is_skidded(course.skis))
}

fn place_of(gate: Gate) -> Point { Point { x: in_metres(gate.x), y: in_metres(gate.y) } }

pub fn draw(view: View, course: Course, race: Race, lesson: Lesson, gate: Size) -> Html {
  pole = view.on_paper(place_of(course.gates[gate]))
  var skids = List<Html>(), tracks = List<Html>(), spots = List<Html>()
  var taken: List<Area> = [flag_area(course.gates[gate], gate, pole)]
  for role in Role.all {
    run = role.run(race)
    skidded = skidded_steps(course, run.track.points).map(step => view.trace(step))
    skids.push(marks.skid_band(role, skidded.join("")))
    tracks.push(marks.track_line(role, view.trace(run.track.points)))
    entry = lesson.entry(role, gate)
    if entry is :turn(turn) and turn.onset is some(onset) {
      at = view.on_paper(place(onset.start))
      spots.push(marks.start_mark(role, at))
      taken.push(around(at, marks.reach))
    } else if entry is :missed and scenery.scene_of_miss(course, run) is some(skier) {
      at = view.on_paper(place(skier))
      spots.push(marks.miss_mark(role, at))
      taken.push(around(at, marks.reach))
    }
  }

  """
    {view.grid(pole)}{skids}{flag(course.gates[gate], gate, pole)}{tracks}{spots}
    {other_poles(view, course, gate, taken)}
    <circle class="pole" transform="translate({pole.written()})" r="{pole_radius}"/>
    """
}

// A small grey dot for each other pole in view, with its number where there's room.
fn other_poles(view: View, course: Course, own: Size, take taken: List<Area>) -> Html {
  places = course.gates.map(gate => view.on_paper(place_of(gate)))
  shown = List
    .filled_by(places.size, gate => gate)
    .filter(gate => gate != own and is_on_map(places[gate]))
  taken.extend(shown.map(gate => around(places[gate], other_pole_radius)))

  var parts = List<Html>()
  for gate in shown {
    parts.push("""
      <circle class="other-pole" transform="translate({places[gate].written()})" r="{other_pole_radius}" fill="#666"/>
      """)
    area = number_area(course.gates[gate], gate, places[gate])
    if not (is_on_map(area.low) and is_on_map(area.high))
        or taken.any(other => other.overlaps(area)) {
      continue
    }

    taken.push(area)
    centre = between(area.low, area.high, 0.5)
    parts.push("""
      <text class="other-number" x="{number(centre.x)}" y="{number(centre.y + 0.33 * other_number_size)}" font-size="{other_number_size}" text-anchor="middle">{gate + 1}</text>
      """)
  }

  "{parts}"
}

// A rectangle on the paper, from its top left corner to its bottom right.
data Area { low: Point, high: Point }

fn Area.overlaps(self, other: Area) -> Bool {
  @low.x < other.high.x
    and other.low.x < @high.x
    and @low.y < other.high.y
    and other.low.y < @high.y
}

fn around(at: Point, reach: F64) -> Area {
  Area {
    low: Point { x: at.x - reach, y: at.y - reach },
    high: Point { x: at.x + reach, y: at.y + reach },
  }
}

// What lies from `near` to `far` on a pole's closed side, and within `reach` of its level.
fn beside(gate: Gate, pole: Point, near: F64, far: F64, reach: F64) -> Area {
  away = F64(-gate.side.sign)
  (one, other) = (pole.x + near * away, pole.x + far * away)
  Area {
    low: Point { x: min(one, other), y: pole.y - reach },
    high: Point { x: max(one, other), y: pole.y + reach },
  }
}

// This takes in the flag's outline, and its pole.
fn flag_area(gate: Gate, position: Size, pole: Point) -> Area {
  beside(gate, pole, -pole_radius, flag_length(position) + 0.1, 2.1)
}

// It's large enough for any usual font.
fn number_area(gate: Gate, position: Size, pole: Point) -> Area {
  length = 0.63 * other_number_size * F64("{position + 1}".size)
  beside(gate, pole, 0.9, 0.9 + length, 0.59 * other_number_size)
}

// How far a flag reaches from its pole.
fn flag_length(gate: Size) -> F64 { 4.2 + 1.9 * F64("{gate + 1}".size) }

// As in the animation, the flag hangs on the closed side.
fn flag(gate: Gate, position: Size, pole: Point) -> Html {
  away = F64(-gate.side.sign)
  (near, far) = (3.0 * away, flag_length(position) * away)
  """
    <g transform="translate({pole.written()})">
    <path d="M0 0 {near} -2 {number(far)} -2 {number(far)} 2 {near} 2z" fill="#fff" stroke="#000" stroke-width=".2"/>
    <text x="{number((near + far) / 2.0)}" y="1.1" font-size="3" font-weight="700" text-anchor="middle">{position + 1}</text>
    </g>
    """
}
