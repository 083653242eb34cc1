// The part of the slope that a panel's map shows: where a place is on the paper, the grid, and what
// can be seen of a track.
import markup
import ../physics { Skier }
import ../scenery { place }
import ../svg { Point, between, line_through, number }

// These are millimetres on the paper.
const width = 45.0
const height = 71.0
const closest_grid = 1.0
const longest_piece = 0.5  // A curve is drawn as straight pieces of up to about this length.

// `centre` is in metres on the slope, and `scale` is millimetres to a metre.
pub type View { centre: Point, scale: F64 }

// Returns the closest view that has all of these places, and a margin on the paper around them.
pub fn View.around(places: [Point], margin: Point) -> View {
  var low = places[0], high = places[0]
  for point in places {
    low = Point { x: min(low.x, point.x), y: min(low.y, point.y) }
    high = Point { x: max(high.x, point.x), y: max(high.y, point.y) }
  }

  across = (width - 2.0 * margin.x) / (high.x - low.x)
  down = (height - 2.0 * margin.y) / (high.y - low.y)
  View { centre: between(low, high, 0.5), scale: min(across, down) }
}

pub fn View.on_paper(self, point: Point) -> Point {
  Point {
    x: width / 2.0 + (point.x - @centre.x) * @scale,
    y: height / 2.0 + (point.y - @centre.y) * @scale,
  }
}

pub fn is_on_map(point: Point) -> Bool { 0.0 <= point.x <= width and 0.0 <= point.y <= height }

// The side of a grid square. It's one metre, unless the lines would then run together.
pub fn View.grid_metres(self) -> Int {
  var metres = 1
  while F64(metres) * @scale < closest_grid { metres *= 10 }
  metres
}

// The grid runs through the pole, so that a coach can count from there.
pub fn View.grid(self, pole: Point) -> Html {
  spacing = F64(@grid_metres()) * @scale
  columns = grid_lines(pole.x, spacing, width).map(x => "M{number(x)} 0V{height}")
  rows = grid_lines(pole.y, spacing, height).map(y => "M0 {number(y)}H{width}")
  """
    <g fill="none" stroke="#aaa" stroke-width=".1">
    <rect width="{width}" height="{height}"/><path class="grid" d="{(columns + rows).join("")}"/>
    </g>
    """
}

fn grid_lines(through: F64, spacing: F64, extent: F64) -> List<F64> {
  var lines = List<F64>(), at = through - (through / spacing).floor() * spacing
  while at <= extent {
    lines.push(at)
    at += spacing
  }

  lines
}

// Path data for those parts of a chain of steps that are in view. Each is the animation's curve.
pub fn View.trace(self, points: [Skier]) -> Text {
  var line: List<Point> = [@on_paper(place(points[0]))]
  for i in 1..points.size {
    turn = physics.turn_between(points[i - 1], points[i])
    (from, to) = (place(points[i - 1]), place(points[i]))
    corner = scenery.control_point(from, turn)
    pieces = (turn.length() * @scale / longest_piece).ceil().to_int() else panic("a step is short")
    for piece in 1..=pieces {
      share = F64(piece) / F64(pieces)
      line.push(@on_paper(between(between(from, corner, share), between(corner, to, share), share)))
    }
  }

  parts = line.split_where(point => not is_on_map(point))
  parts.filter(part => part.size > 1).map(part => line_through(part)).join("")
}
