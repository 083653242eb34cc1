// Lays out the SVG. The units here are pixels, except inside a view of the slope.
import markup
import ./course { Course }
import ./figure
import ./race { Race }
import ./relief
import ./report
import ./role { Role }
import ./scenery
import ./scoreboard
import ./slope { in_metres }
import ./svg { Point, number }
import ./timeline { Timeline }
import ./track { Track }

// The aimer is drawn first, so that the planner is on top.
const back_to_front: [Role; 2] = [:aimer, :planner]

// The map's box, without its margin.
const map_width = 220.0
const map_top = 128.0
const map_height = 624.0

const camera_width = 340
const camera_scale = 22.0  // pixels to a metre

// What all the views show.
data Scene { course: read Course, race: read Race, timeline: Timeline }

pub fn draw(course: Course, race: Race) -> Text {
  timeline = Timeline { end: max(race.planner.track.end().time, race.aimer.track.end().time) }
  scene = Scene { course, race, timeline }
  page: Html = """
    <svg xmlns="http://www.w3.org/2000/svg" viewBox="0 0 1200 800" font-family="Helvetica, Arial, sans-serif" fill="#f2f4f7">
    <title>{course.name}</title>
    <desc>{report.conclusion(race)}</desc>
    <defs>
    <g id="ground">{relief.draw(course.slope)}</g>
    <g id="gates">{scenery.course_markers(course)}</g>
    {back_to_front.map(role => scene.shapes(role))}
    <clipPath id="camera"><rect width="{camera_width}" height="692" rx="10"/></clipPath>
    </defs>
    <rect width="1200" height="800" fill="#101c2c"/>
    <text x="24" y="40" font-size="24" font-weight="700">{course.name}</text>
    <text x="24" y="64" font-size="14" fill="#a9b8cc">{report.describe_course(course)}</text>
    <rect x="24" y="84" width="440" height="692" rx="10" fill="#1b2b41"/>
    {scene.overview()}
    <g transform="translate(272 {map_top})">{scoreboard.gap_chart(course, race, timeline)}</g>
    {Role.all.map(role => scene.camera(role))}
    </svg>
    """
  page.xml() + "\n"
}

// The shapes of one run that several views use. Each view gives the track a width of its own.
fn Scene.shapes(self, role: Role) -> Html {
  track = role.run(@race).track
  """
    <path id="{role}-track" d="{scenery.track_path(track)}" fill="none"/>
    <g id="{role}-skids" opacity=".25" stroke-linecap="round">{scenery.skid_marks(@course, track)}</g>
    <clipPath id="{role}-covered">{@timeline.ground_covered(track, in_metres(@course.slope.width))}</clipPath>
    <g id="{role}-figure" color="{role.color}">{figure.draw(@course, track, @timeline)}</g>
    """
}

// Pixels to a metre. Any larger, and the start hut would stick out of the map's panel.
fn Scene.map_scale(self) -> F64 {
  (width, length) = (in_metres(@course.slope.width), in_metres(@course.slope.length))
  min(min(map_width / width, map_height / length), 10.0)
}

// The whole slope, with a dot for each skier.
fn Scene.overview(self) -> Html {
  scale = @map_scale()
  left = 36.0 + (map_width - scale * in_metres(@course.slope.width)) / 2.0
  """
    <g transform="translate({number(left)} {map_top}) scale({number(scale, 6)})">
    <use href="#ground"/>
    {back_to_front.map(role => @tracks(role, 2.0 / scale, 0.0))}
    <use href="#gates"/>
    {back_to_front.map(role => @miss_marker(role, 16.0 / scale))}
    {back_to_front.map(role => @dot(role, 5.0 / scale))}
    </g>
    """
}

// What a skier has left behind him so far. A pale line down the middle splits it into two skis'.
fn Scene.tracks(self, role: Role, width: F64, between_skis: F64) -> Html {
  """
    <g stroke="{role.color}" clip-path="url(#{role}-covered)">
    <use href="#{role}-skids"/>
    <use href="#{role}-track" stroke-width="{number(width, 4)}"/>
    <use href="#{role}-track" stroke-width="{between_skis}" stroke="#eef4fa"/>
    </g>
    """
}

fn Scene.miss_marker(self, role: Role, size: F64) -> Html {
  skier = scenery.scene_of_miss(@course, role.run(@race)) else return ""
  @timeline.shown(skier.time, none, scenery.cross(skier, size))
}

fn Scene.dot(self, role: Role, radius: F64) -> Html {
  track = role.run(@race).track
  circle: Html = """
    <circle r="{number(radius, 4)}" fill="{role.color}" stroke="#fff" stroke-width="{number(radius / 3.0, 4)}"/>
    """
  @timeline.moved(track, track.points.map(skier => scenery.place(skier)), circle)
}

// A close view that follows one skier, whose rival shows faintly.
fn Scene.camera(self, role: Role) -> Html {
  rival: Role = if role == :planner { :aimer } else { :planner }
  view: Html = """
    <use href="#ground"/>
    <g opacity=".45">{@tracks(rival, 0.12, 0.0)}</g>
    {@tracks(role, 0.38, 0.2)}
    <use href="#gates"/>
    {@miss_marker(role, 2.0)}
    <use href="#{rival}-figure" opacity=".4"/>
    <use href="#{role}-figure"/>
    """
  track = role.run(@race).track
  """
    <g transform="translate({480 + Int(role) * (camera_width + 16)} 84)" clip-path="url(#camera)">
    <rect width="{camera_width}" height="692" fill="#c3d3e3"/>
    <g transform="translate({camera_width / 2} 370) scale({camera_scale})">{@timeline.moved(track, panning(track), view)}</g>
    <rect width="{camera_width}" height="40" fill="{role.color}"/>
    <text x="14" y="26" font-size="14" fill="#fff"><tspan font-size="18" font-weight="700">{role.title}</tspan> {role.habit}</text>
    <g transform="translate(0 626)">{scoreboard.ticker(@course, @race, role, @timeline, camera_width)}</g>
    </g>
    """
}

// How the slope shifts under a camera. It follows the skier's mean position across the hill, so
// that he's seen to swing from side to side, but it never lets him out of view.
fn panning(track: Track) -> List<Point> {
  (steps_each_way, max_offset) = (12, 4.0)
  places = track.points.map(skier => scenery.place(skier))
  List.filled_by(places.size, i => {
    nearby = places[max(i - steps_each_way, 0)..min(i + steps_each_way + 1, places.size)]
    mean = nearby.sum(place => place.x) / F64(nearby.size)
    Point { x: -mean.clamp(places[i].x - max_offset, places[i].x + max_offset), y: -places[i].y }
  })
}
