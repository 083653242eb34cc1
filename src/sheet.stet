// Lays out the lesson on one upright A4 page. The units are millimetres on the paper.
import markup
import ./closeup { Closeup }
import ./closeup/marks
import ./course { Course }
import ./lesson { Column, Lesson }
import ./race { Race }
import ./report
import ./role { Role }
import ./svg { Point, number }

const margin = 10.0
const text_width = 190.0
const max_name_chars = 100

const panels_top = 37.0
const panel_width = 93.5
const panel_height = 77.0
const gutter = 3.0

// A panel's words are between these, to the right of its map.
const words_left = 50.5
const words_right = 91.5

// Without this, a browser adds its own margins and prints two pages. It's plain text because Html,
// which may end up inside a web page, takes no style in an SVG.
const paper_style = `<style>@page { size: A4 portrait; margin: 0 }</style>`

data Sheet { course: read Course, race: read Race, lesson: read Lesson }

pub fn draw(course: Course, race: Race, lesson: Lesson) -> Text {
  sheet = Sheet { course, race, lesson }
  skis_size = if course.may_skate { 2.8 } else { 3.2 }  // Skating makes that line a quarter longer.
  page: Html = """
    <svg xmlns="http://www.w3.org/2000/svg" width="210mm" height="297mm" viewBox="0 0 210 297" font-family="Helvetica, Arial, sans-serif" font-size="2.8">
    <title>{course.name}</title>
    <rect width="210" height="297" fill="#fff"/>
    {heading(course.name)}
    <text x="{margin}" y="22.5" font-size="{skis_size}">{report.describe_course(course)}</text>
    {Role.all.map(role => sheet.result(role))}
    {List.filled_by(lesson.gates.size, slot => sheet.panel(slot))}
    <g transform="translate({margin} 278.5)">{key()}</g>
    <text x="{margin}" y="284">A turn starts "above" metres up the map from the pole, and "out" metres across it toward the open side.</text>
    <text x="{margin}" y="288">"Early" is how much of it is done at the pole, and "lost" is the speed that its skids cost.</text>
    </svg>
    """
  page.xml().trim_suffix("</svg>") + paper_style + "\n</svg>\n"
}

// The course's name, set small enough to fit in any usual font.
fn heading(name: Str) -> Html {
  var shown = "", ems = 0.0
  for position, letter in name.char_list() {
    shown.push_char(if position < max_name_chars { letter } else { '…' })
    ems += if letter is 'a'..='l' | 'n'..='v' | 'x'..='z' | '0'..='9' | ' ' { 0.72 } else { 1.25 }
    if position == max_name_chars { break }
  }

  size = min(text_width / ems, 7.0)
  "<text x=\"{margin}\" y=\"16\" font-size=\"{number(size)}\" font-weight=\"700\">{shown}</text>"
}

fn Sheet.result(self, role: Role) -> Html {
  """
    <g transform="translate({margin} {27.5 + 5.0 * F64(Int(role))})">
    {marks.track_line(role, "M0 0 14 0")}{marks.start_mark(role, Point { x: 7.0, y: 0.0 })}
    <text x="16" y="1" font-size="3.2">The {role.name} {report.describe_run(@course, role.run(@race))}.</text>
    </g>
    """
}

fn key() -> Html {
  """
    {Role.all.map(role => marks.start_mark(role, Point { x: 1.5 + 4.5 * F64(Int(role)), y: 0.0 }))}
    <text x="9" y="1">a turn starts</text>
    {marks.skid_band(:planner, "M34 0 37 0")}{marks.skid_band(:aimer, "M41 0 44 0")}
    <text x="47" y="1">a skid</text>
    {Role.all.map(role => marks.miss_mark(role, Point { x: 64.0 + 4.5 * F64(Int(role)), y: 0.0 }))}
    <text x="72" y="1">a miss</text>
    <text x="90" y="1">Uphill is at the top. A pole's number is on its closed side.</text>
    """
}

fn Sheet.panel(self, slot: Size) -> Html {
  gate = @lesson.gates[slot]
  left = margin + F64(slot % 2) * (panel_width + gutter)
  top = panels_top + F64(slot / 2) * (panel_height + gutter)
  map = Closeup { course: @course, race: @race, lesson: @lesson, index: gate }
  view = map.frame()
  """
    <g id="gate-{gate + 1}" transform="translate({left} {top})">
    <rect width="{panel_width}" height="{panel_height}" rx="2" fill="none" stroke="#000" stroke-width=".25"/>
    <g class="map" transform="translate(3 3)">{map.draw(view)}</g>
    <text x="{words_left}" y="8" font-size="5" font-weight="700">{report.checkpoint_name(@course, gate)}</text>
    {Column.all.map(column => label(column))}
    {Role.all.map(role => @figures(role, gate))}
    {Role.all.map(role => @remarks(role, gate))}
    <text x="{words_left}" y="73.5">Grid squares are {view.grid_metres()} m.</text>
    </g>
    """
}

fn baseline(column: Column) -> F64 { 21.0 + 5.0 * F64(Int(column)) }

fn label(column: Column) -> Html {
  "<text x=\"{words_left}\" y=\"{baseline(column)}\">{column.name}{column.unit}</text>"
}

fn Sheet.figures(self, role: Role, gate: Size) -> Html {
  right = if role == :planner { words_right - 13.5 } else { words_right }
  var cells = List<Html>()
  for column in Column.all {
    figure = lesson.cell(@lesson.entry(role, gate), column)
    cells.push("<text x=\"{right}\" y=\"{baseline(column)}\">{figure}</text>")
  }

  """
    <g class="{role}-figures" text-anchor="end">
    <text x="{right}" y="16" font-weight="700">{role.title}</text>{cells}
    </g>
    """
}

// Says why a skier has no turn's start at this gate.
fn Sheet.remarks(self, role: Role, gate: Size) -> Html {
  lines: (Text, Text) = match @lesson.entry(role, gate) {
    :turn(turn) if turn.onset is none => ("turns by less", "than 5 degrees.")
    :same(leader) => ("shares the turn", "that's given at gate {leader + 1}.")
    :missed => {
      :missed(miss) = role.run(@race).verdict.outcome else panic("he missed this gate")
      ("missed {report.target_of(@course, miss)}:", "{report.reason_for(miss)}.")
    }
    :after_miss => ("has no turn here,", "after his earlier miss.")
    :turn(_) => return ""
  }

  top = 50.0 + 10.0 * F64(Int(role))
  """
    <text x="{words_left}" y="{top}">{role.title} {lines.0}</text>
    <text x="{words_left}" y="{top + 4.0}">{lines.1}</text>
    """
}
