// Both skiers' turns, the table of them, and the choice of gates for the sheet.
import ./course { Course }
import ./race { Race }
import ./report { checkpoint_name }
import ./role { Role }
import ./turns { Entry }

pub const max_panels = 6

// `gates` are those on the sheet, in course order and counting from 0.
pub data Lesson { planner: List<Entry>, aimer: List<Entry>, gates: List<Size> }

pub fn Lesson.entry(self, role: Role, gate: Size) -> Entry {
  match role {
    :planner => @planner[gate]
    :aimer => @aimer[gate]
  }
}

// `picked` is the coach's own choice of gates, if he made one.
pub fn prepare(course: Course, race: Race, picked: List<Size>?) -> Lesson {
  // Each skier's figures are measured on his own run.
  claim result.planner == turns.measure(course, race.planner)
  claim result.aimer == turns.measure(course, race.aimer)

  planner = turns.measure(course, race.planner)
  aimer = turns.measure(course, race.aimer)
  gates = picked else most_telling(planner, aimer)
  Lesson { planner, aimer, gates: gates.sorted() }
}

// Gates that were missed, and then those that cost the aimer most. The sort keeps ties in order.
fn most_telling(planner: [Entry], aimer: [Entry]) -> List<Size> {
  var gates: List<Size> = List.filled_by(aimer.size, gate => gate)
  gates.sort_by(gate => {
    is_missed = planner[gate] is :missed or aimer[gate] is :missed
    (not is_missed, if aimer[gate] is :turn(turn) { -turn.lost } else { 0 })
  })

  gates.truncate(max_panels)
  gates
}

// Reads a list such as 9,3,4. Returns none unless it's one to six of the course's gates, each once.
pub fn parse_gates(course: Course, list: Str) -> List<Size>? {
  var gates = List<Size>()
  for word in list.split(',') {
    number = try word.parse_digits(10)
    if number < 1 or number > course.gates.size or gates.has(number - 1) { return none }
    if gates.size == max_panels { return none }
    gates.push(number - 1)
  }

  gates
}

// `width` includes the space before a cell.
pub table Column | width: Int | unit: Str {
  above          | 8          | " (m)"
  out            | 7          | " (m)"
  early          | 7          | ""
  skid           | 6          | " (°)"
  lost           | 6          | " (km/h)"
}

// A figure, as both the table and the sheet give it.
pub fn cell(entry: Entry, column: Column) -> Text {
  match (entry, column) {
    (:turn(turn), :above) => turn.onset.map(onset => in_tenths(onset.above)) else "-"
    (:turn(turn), :out) => turn.onset.map(onset => in_tenths(onset.out)) else "-"
    (:turn(turn), :early) => if turn.onset is some(onset) { "{onset.early}%" } else { "-" }
    (:turn(turn), :skid) => "{turn.skid}"
    (:turn(turn), :lost) => in_tenths(turn.lost)
    (:same(_), :above) => "same"
    (:missed, :above) => "missed"
    else => "-"
  }
}

fn in_tenths(tenths: Int) -> Text {
  sign = if tenths < 0 { "-" } else { "" }
  "{sign}{tenths.abs() / 10}.{tenths.abs() % 10}"
}

// The table that follows the results, with a blank line before it.
pub fn write(course: Course, lesson: Lesson) -> Text {
  width = Column.all.sum(column => column.width)
  var lines: List<Text> = [
    "",
    " ".repeat(9) + Role.all.map(role => role.title.pad_start(width)).join(""),
    row("", (_, column) => "{column.name}"),
  ]

  for gate in 0..course.gates.size {
    lines.push(
      row(checkpoint_name(course, gate), (role, column) => cell(lesson.entry(role, gate), column))
    )
  }

  lines.push("")
  lines.push("Gates on the sheet: {lesson.gates.map(gate => "{gate + 1}").join(", ")}")
  lines.join("\n") + "\n"
}

fn row(label: Str, text: fn(Role, Column) -> Text) -> Text {
  var line = label.pad_end(9)
  for role in Role.all {
    for column in Column.all { line += " {text(role, column).pad_start(column.width - 1)}" }
  }

  line
}
