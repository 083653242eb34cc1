// Reads a course from the text that the coach writes. README.md describes the format.
import ./course { Course, Gate, Radius, Side, Skis, Waste }
import ./slope { Distance, Extent, Slope, in_metres, max_distance }

// `line` counts from 1, and is none if the mistake is something that's missing.
pub data Mistake { line: Int?, message: Text }

pub fn Mistake.describe(self) -> Text {
  if @line is some(number) { "line {number}: {@message}" } else { @message }
}

type Keyword = name | slope | start | carve | skid | gate | heights

// A line that isn't blank, without its comment.
type Line { number: Int, keyword: Keyword, values: List<Text> }

pub fn parse(text: Str) -> Course {
  lines = split_lines(text)
  slope = read_slope(lines)
  name = if at_most_one(lines, :name) is some(line) { line.values.join(" ") } else { "Slalom" }
  start = read_start(lines, slope)
  Course { name, slope, start, gates: read_gates(lines, slope), skis: read_skis(lines) }
}

pub const radius_rule = "the carving radius must be one number, from 1 to 1000 metres"
pub const waste_rule = "the skid's waste must be one number, from 0.001 to 100 percent"

pub fn parse_radius(word: Str) -> Radius? { Radius.of(try thousandths(word)) }
pub fn parse_waste(word: Str) -> Waste? { Waste.of(try thousandths(word)) }
fn parse_extent(word: Str) -> Extent? { Extent.of(try thousandths(word)) }
fn parse_distance(word: Str) -> Distance? { Distance.of(try thousandths(word)) }

fn parse_height(word: Str) -> F64? {
  height = try thousandths(word)
  if -max_distance <= height <= max_distance { in_metres(height) } else { none }
}

fn thousandths(word: Str) -> Int? {
  number = try word.to_float()
  (number * 1000.0).round().to_int()
}

fn split_lines(text: Str) -> List<Line> {
  var lines = List<Line>()
  for index, line in text.trim_prefix("\u{feff}").lines() {
    (content, _) = line.cut('#')
    words = content.words().list()
    first = words.first() else continue
    keyword = Keyword.from_name(first) else fail Mistake {
      line: index + 1,
      message: "a line must begin with one of: {Keyword.all.map(known => known.name).join(", ")}",
    }

    lines.push(Line { number: index + 1, keyword, values: words[1..].map(word => "{word}") })
  }

  lines
}

fn Line.mistake(self, message: Str) -> Mistake { Mistake { line: @number, message } }

fn at_most_one(lines: [Line], keyword: Keyword) -> Line? {
  found = lines.filter(line => line.keyword == keyword)
  if found.get(1) is some(second) { fail second.mistake("there's already a {keyword.name} line") }
  found.first()
}

fn exactly_one(lines: [Line], keyword: Keyword) -> Line {
  at_most_one(lines, keyword)
    else fail Mistake { line: none, message: "there's no {keyword.name} line" }
}

fn read_slope(lines: [Line]) -> Slope {
  line = exactly_one(lines, :slope)
  rule = "a slope needs a width and a length, each from 1 to 10000 metres"
  [across, down] = line.values else fail line.mistake(rule)
  width = parse_extent(across) else fail line.mistake(rule)
  length = parse_extent(down) else fail line.mistake(rule)

  rows = lines.filter(row => row.keyword == :heights)
  if rows.size < 2 {
    fail Mistake { line: none, message: "a slope needs at least two heights lines" }
  }

  columns = rows[0].values.size
  if columns < 2 { fail rows[0].mistake("a row needs at least two heights") }
  var heights = List<F64>()
  for row in rows {
    if row.values.size != columns {
      fail row.mistake("the first row has {columns} heights, but this one has {row.values.size}")
    }

    for word in row.values {
      height = parse_height(word)
        else fail row.mistake("a height must be a number from -10000 to 10000 metres")
      heights.push(height)
    }
  }

  Slope { width, length, columns, rows: rows.size, heights }
}

fn read_start(lines: [Line], slope: Slope) -> Distance {
  line = at_most_one(lines, :start) else return slope.width / 2
  if line.values is [word] and parse_distance(word) is some(x) and x <= slope.width { return x }
  fail line.mistake("the start must be one number, from 0 to the slope's width")
}

fn read_skis(lines: [Line]) -> Skis {
  carve = exactly_one(lines, :carve)
  skid = exactly_one(lines, :skid)
  carving_radius = parse_radius(carve.values.join(" ")) else fail carve.mistake(radius_rule)
  waste = parse_waste(skid.values.join(" ")) else fail skid.mistake(waste_rule)
  Skis { carving_radius, waste }
}

fn read_gates(lines: [Line], slope: Slope) -> List<Gate> {
  var gates = List<Gate>()
  for line in lines {
    if line.keyword != :gate { continue }
    gate = read_gate(line, slope)
    if gates.last() is some(previous) and gate.y <= previous.y {
      fail line.mistake("a gate must be further down than the one before it")
    }

    gates.push(gate)
  }

  gates
}

fn read_gate(line: Line, slope: Slope) -> Gate {
  form = "a gate needs two distances and a side, as in: gate 12 30 left"
  [across, down, side_name] = line.values else fail line.mistake(form)
  side = Side.from_name(side_name) else fail line.mistake(form)
  place = "a gate must be on the slope, below the start and above the finish"
  x = parse_distance(across) else fail line.mistake(place)
  y = parse_distance(down) else fail line.mistake(place)
  if x > slope.width or y == 0 or y >= slope.length { fail line.mistake(place) }

  gate = Gate { x, y, side }
  if not (0 <= gate.opening() <= slope.width) {
    fail line.mistake("a gate needs half a metre of slope on the side to pass on")
  }

  gate
}
