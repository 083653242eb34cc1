// Decides what the map in a panel of the sheet shows: one gate, both runs around it, and any other
// poles in view. The modules in closeup/ draw those.
import markup
import ./closeup/marks
import ./closeup/poles { Pole }
import ./closeup/view { View, is_on_map }
import ./course { Course, Gate }
import ./lesson { Lesson }
import ./physics { Skier }
import ./race { Race }
import ./role { Role }
import ./scenery { place }
import ./slope { in_metres, metre }
import ./svg { Point }

// These are millimetres on the paper. The margin at each side also has room for a flag.
const side_padding = 1.0
const end_padding = 4.0

// A map takes in at least this many metres above and below its pole.
const least_above = 4.0
const least_below = 6.0

// It widens for a turn's skids only if they're this near the pole's level.
const skid_range = 15 * metre

// `index` is that of the panel's gate in the course, counting from 0.
pub data Closeup { course: read Course, race: read Race, lesson: read Lesson, index: Size }

fn Closeup.gate(self) -> Gate { @course.gates[@index] }

// Returns the closest view that has all that the panel tells of.
pub fn Closeup.frame(self) -> View {
  pole = place_of(@gate())
  var wanted: List<Point> = [
    Point { x: pole.x, y: pole.y - least_above },
    Point { x: pole.x, y: pole.y + least_below },
  ]

  for role in Role.all { wanted.extend(@landmarks(role).map(skier => place(skier))) }
  View.around(wanted, Point { x: poles.flag_length(label(@index)) + side_padding, y: end_padding })
}

// The points of one run that have to be in view.
fn Closeup.landmarks(self, role: Role) -> List<Skier> {
  track = role.run(@race).track
  level = @gate().y
  var points = List<Skier>()
  if track.at_level(level) is some(skier) { points.push(skier) }
  if @mark(role) is some(mark) { points.push(mark.skier) }
  if @lesson.entry(role, @index) is :turn(turn) {
    for step in @skidded_steps(track.points[turn.from..turn.to + 1]) {
      points.extend(step[..].filter(skier => (skier.y - level).abs() <= skid_range))
    }
  }

  points
}

// A point of a run that's marked on the map, and the function that draws its mark.
data Mark { skier: Skier, draw: fn(Role, Point) -> Html }

// Where a skier's turn at this gate starts, or where he missed it.
fn Closeup.mark(self, role: Role) -> Mark? {
  match @lesson.entry(role, @index) {
    :turn(turn) => turn.onset.map(onset => Mark { skier: onset.start, draw: marks.start_mark })
    :missed => {
      skier = scenery.scene_of_miss(@course, role.run(@race)) else panic("he missed this gate")
      Mark { skier, draw: marks.miss_mark }
    }
    :same(_) | :after_miss => none
  }
}

fn Closeup.skidded_steps(self, points: [Skier]) -> List<[Skier; 2]> {
  steps = List.filled_by(points.size - 1, i => [points[i], points[i + 1]])
  steps.filter(step => physics.turn_between(step[0], step[1]).is_skidded(@course.skis))
}

pub fn Closeup.draw(self, view: View) -> Html {
  var skids = List<Html>(), tracks = List<Html>(), drawn = List<Html>(), marked = List<Point>()
  for role in Role.all {
    points = role.run(@race).track.points
    skidded = @skidded_steps(points).map(step => view.trace(step))
    skids.push(marks.skid_band(role, skidded.join("")))
    tracks.push(marks.track_line(role, view.trace(points)))
    if @mark(role) is some(mark) {
      at = view.on_paper(place(mark.skier))
      drawn.push(mark.draw(role, at))
      marked.push(at)
    }
  }

  own = pole_in(view, @gate(), @index)
  """
    {view.grid(own.at)}{skids}{own.flag()}{tracks}{drawn}
    {poles.draw_others(@other_poles(view), own, marked)}
    {own.black_dot()}
    """
}

fn Closeup.other_poles(self, view: View) -> List<Pole> {
  var shown = List<Pole>()
  for index, gate in @course.gates {
    pole = pole_in(view, gate, index)
    if index != @index and is_on_map(pole.at) { shown.push(pole) }
  }

  shown
}

fn pole_in(view: View, gate: Gate, index: Size) -> Pole {
  Pole { at: view.on_paper(place_of(gate)), side: gate.side, label: label(index) }
}

fn place_of(gate: Gate) -> Point { Point { x: in_metres(gate.x), y: in_metres(gate.y) } }

// A coach counts the gates from 1.
fn label(index: Size) -> Text { "{index + 1}" }
