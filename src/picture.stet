// Lays out the SVG. The units here are pixels, except inside a view of the slope.
import markup
import ./course { Course }
import ./race { Race, Run }
import ./relief
import ./report
import ./scenery
import ./slope { in_metres }
import ./svg { number }

table Role | color: Str {
  planner  | "#0a9a84"
  aimer    | "#f2740d"
}

fn Role.run(self, race: Race) -> read Run {
  match self {
    :planner => race.planner
    :aimer => race.aimer
  }
}

// The aimer is drawn first, so that the planner is on top.
const back_to_front: [Role; 2] = [:aimer, :planner]

// The map's box, without its margin.
const map_width = 220.0
const map_top = 128.0
const map_height = 624.0

pub fn draw(course: Course, race: Race) -> Text {
  page: Html = """
    <svg xmlns="http://www.w3.org/2000/svg" viewBox="0 0 1200 800" font-family="Helvetica, Arial, sans-serif" fill="#f2f4f7">
    <title>{course.name}</title>
    <desc>{report.conclusion(race)}</desc>
    <defs>
    <g id="ground">{relief.draw(course.slope)}</g>
    <g id="gates">{scenery.course_markers(course)}</g>
    {back_to_front.map(role => track_shape(role, race))}
    </defs>
    <rect width="1200" height="800" fill="#101c2c"/>
    <text x="24" y="40" font-size="24" font-weight="700">{course.name}</text>
    <text x="24" y="64" font-size="14" fill="#a9b8cc">{report.describe_course(course)}</text>
    <rect x="24" y="84" width="440" height="692" rx="10" fill="#1b2b41"/>
    {overview(course, race)}
    </svg>
    """
  page.xml() + "\n"
}

// Each view gives the track a width of its own.
fn track_shape(role: Role, race: Race) -> Html {
  "<path id=\"{role}-track\" d=\"{scenery.track_path(role.run(race).track)}\" fill=\"none\"/>"
}

// Pixels to a metre.
fn map_scale(course: Course) -> F64 {
  min(map_width / in_metres(course.slope.width), map_height / in_metres(course.slope.length))
}

// The whole slope, with both lines.
fn overview(course: Course, race: Race) -> Html {
  scale = map_scale(course)
  left = 36.0 + (map_width - scale * in_metres(course.slope.width)) / 2.0
  """
    <g transform="translate({number(left)} {map_top}) scale({number(scale, 6)})">
    <use href="#ground"/>
    {back_to_front.map(role => line_on_map(course, race, role))}
    <use href="#gates"/>
    </g>
    """
}

fn line_on_map(course: Course, race: Race, role: Role) -> Html {
  pixel = 1.0 / map_scale(course)
  run = role.run(race)
  miss: Html = if scenery.scene_of_miss(course, run) is some(skier) {
    scenery.cross(skier, 16.0 * pixel)
  } else {
    ""
  }

  """
    <g stroke="{role.color}">
    <g opacity=".25" stroke-linecap="round">{scenery.skid_marks(course, run.track)}</g>
    <use href="#{role}-track" stroke-width="{number(2.0 * pixel, 4)}"/>
    </g>
    {miss}
    """
}
