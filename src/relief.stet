// Draws the shape of the ground, with shading and contours. The units are metres.
import markup
import ./slope { Distance, Slope, blend, in_metres, metre }
import ./svg { Point, line_through }

// These keep the drawing small, however large the slope is.
const max_cells = 6000
const max_contours = 50
const shades = 14

pub fn draw(slope: Slope) -> Html {
  """
    <rect width="{in_metres(slope.width)}" height="{in_metres(slope.length)}" fill="#fff"/>
    <g fill="#3d6cae" fill-opacity=".024">{shading(slope)}</g>
    <g fill="none" stroke="#8ba6cb" stroke-opacity=".6" stroke-width=".06">{contours(slope)}</g>
    """
}

// Layers of faint blue, of which the darker ground gets more.
fn shading(slope: Slope) -> List<Html> {
  field = sample(slope, (x, y) => darkness(slope, x, y))
  (low, high) = field.range()
  interval = max((high - low) / F64(shades), 0.01)
  List.filled_by(shades, i => "<path d=\"{field.area_above(low + interval * (F64(i) - 0.5))}\"/>")
}

// The light comes from the top left, so ground is dark where it falls steeply or to the right.
fn darkness(slope: Slope, x: Distance, y: Distance) -> F64 {
  // Looking half of a square each way smooths over the creases between squares.
  across = slope.width.ceil_div(2 * (slope.columns - 1))
  down = slope.length.ceil_div(2 * (slope.rows - 1))
  (left, right) = (max(x - across, 0), min(x + across, slope.width))
  (top, bottom) = (max(y - down, 0), min(y + down, slope.length))
  tilt = (slope.height(left, y) - slope.height(right, y)) / in_metres(right - left)
  steepness = (slope.height(x, top) - slope.height(x, bottom)) / in_metres(bottom - top)
  0.6 * tilt.atan() + steepness.atan()
}

fn contours(slope: Slope) -> List<Html> {
  field = sample(slope, (x, y) => slope.height(x, y))
  (low, high) = field.range()
  interval = max(((high - low) / F64(max_contours)).ceil(), 1.0)
  var lines = List<Html>(), level = ((low / interval).floor() + 1.0) * interval
  while level < high {
    lines.push("<path d=\"{field.contour(level)}\"/>")
    level += interval
  }

  lines
}

// A quantity's values on a grid, as rows from the top.
type Field { rows: List<List<Sample>> }
data Sample { at: Point, value: F64 }

fn sample(slope: Slope, value_at: fn(Distance, Distance) -> F64) -> Field {
  cell = max((slope.width * slope.length / max_cells).isqrt(), 2 * metre)
  (columns, rows) = (slope.width.ceil_div(cell), slope.length.ceil_div(cell))
  Field {
    rows: List.filled_by(rows + 1, row => List.filled_by(columns + 1, column => {
      (x, y) = (slope.width * column / columns, slope.length * row / rows)
      Sample { at: Point { x: in_metres(x), y: in_metres(y) }, value: value_at(x, y) }
    })),
  }
}

fn Field.range(self) -> (F64, F64) {
  var low = F64.infinity(), high = -F64.infinity()
  for row in @rows {
    for each in row {
      low = min(low, each.value)
      high = max(high, each.value)
    }
  }

  (low, high)
}

// The corners of the cells `from..to` of a row, clockwise.
fn Field.corners(self, row: Size, from: Size, to: Size) -> [Sample; 4] {
  [@rows[row][from], @rows[row][to], @rows[row + 1][to], @rows[row + 1][from]]
}

// Where the value passes `level` on the way from one sample to another, if it does.
fn crossing(from: Sample, to: Sample, level: F64) -> Point? {
  if (from.value > level) == (to.value > level) { return none }
  share = (level - from.value) / (to.value - from.value)
  Point { x: blend(from.at.x, to.at.x, share), y: blend(from.at.y, to.at.y, share) }
}

fn Field.contour(self, level: F64) -> Text {
  var path = ""
  for row in 0..@rows.size - 1 {
    for column in 0..@rows[row].size - 1 {
      corners = @corners(row, column, column + 1)
      ends = [0, 1, 2, 3].filter_map(i => crossing(corners[i], corners[(i + 1) % 4], level))
      for pair in ends.chunks(2) { path += line_through(pair) }
    }
  }

  path
}

fn Field.area_above(self, level: F64) -> Text {
  var path = ""
  for row in 0..@rows.size - 1 {
    var from = 0
    cells = @rows[row].size - 1
    while from < cells {
      // Neighbours that are wholly above the level become one rectangle.
      var to = from + 1
      while to < cells and @is_above(row, from, level) and @is_above(row, to, level) { to += 1 }
      path += part_above(@corners(row, from, to), level)
      from = to
    }
  }

  path
}

fn Field.is_above(self, row: Size, column: Size, level: F64) -> Bool {
  @corners(row, column, column + 1).all(corner => corner.value > level)
}

fn part_above(corners: [Sample; 4], level: F64) -> Text {
  var outline = List<Point>()
  for i, corner in corners {
    if corner.value > level { outline.push(corner.at) }
    if crossing(corner, corners[(i + 1) % 4], level) is some(point) { outline.push(point) }
  }

  if outline.is_empty() { "" } else { line_through(outline) + "Z" }
}
