// The ground: a rectangle on the map, with heights on an even grid.
//
// x runs from the left edge, as seen from the finish, and y runs down from the start. Four
// neighbouring grid points make a square, whatever its shape. A way rises wherever the ground goes
// up along it, even within a square that counts as level.

// Lengths are whole millimetres, so that the side of a pole that a skier is on is never in doubt.
pub const metre = 1000
pub const max_distance = 10_000 * metre

pub type Distance = Int where 0 <= it <= max_distance
pub type Extent = Int where metre <= it <= max_distance

pub fn in_metres(millimetres: Int) -> F64 { F64(millimetres) / 1000.0 }

// `heights` is in metres, row after row from the start down to the finish.
pub data Slope { width: Extent, length: Extent, columns: Size, rows: Size, heights: List<F64> }
  where columns >= 2 and rows >= 2 and heights.size == columns * rows

// Returns the height in metres, blended from the four grid points around the place.
pub fn Slope.height(self, x: Distance, y: Distance) -> F64 {
  require x <= @width, y <= @length

  @height_on_grid(in_squares(x, @width, @columns), in_squares(y, @length, @rows))
}

// Returns a position in squares, so that it's whole on each grid line.
fn in_squares(position: Distance, extent: Extent, points: Size) -> F64 {
  F64(position * (points - 1)) / F64(extent)
}

fn Slope.height_on_grid(self, x: F64, y: F64) -> F64 {
  // The far edges belong to the last squares.
  (column, row) = (x.to_int_clamped(0, @columns - 2), y.to_int_clamped(0, @rows - 2))
  (across, down) = (x - F64(column), y - F64(row))
  above = row * @columns + column
  below = above + @columns
  blend(
    blend(@heights[above], @heights[above + 1], across),
    blend(@heights[below], @heights[below + 1], across),
    down,
  )
}

pub data Place { x: Distance, y: Distance }

// A part of a way over which the ground is as good as straight: its share of the whole way, and
// how many metres it drops.
pub data Piece { share: F64, drop: F64 }

// Visits the ground along the straight way between two places, piece by piece.
pub fn Slope.follow(self, from: Place, to: Place, visit: fn(Piece)) {
  require from.x <= @width, to.x <= @width, from.y <= @length, to.y <= @length

  var across = Axis.new(in_squares(from.x, @width, @columns), in_squares(to.x, @width, @columns))
  var down = Axis.new(in_squares(from.y, @length, @rows), in_squares(to.y, @length, @rows))
  var done = 0.0, height = @height_on_grid(across.from, down.from)
  while done < 1.0 {
    end = min(min(across.next_line, down.next_line), 1.0)
    middle = (done + end) / 2.0
    middle_height = @height_on_grid(across.at(middle), down.at(middle))
    end_height = @height_on_grid(across.at(end), down.at(end))
    cut_arch(end - done, height - end_height, middle_height - (height + end_height) / 2.0, visit)

    across.pass(end)
    down.pass(end)
    done = end
    height = end_height
  }
}

// Within a square, the ground along a straight way is a parabola, whose middle is `bulge` above the
// line between its ends. The pieces follow it to a millimetre, unless it bulges by over a metre.
fn cut_arch(share: F64, drop: F64, bulge: F64, visit: fn(Piece)) {
  count = 1 + (bulge.abs() * 1000.0).sqrt().to_int_clamped(0, 31)
  each = 1.0 / F64(count)
  for i in 0..count {
    rise = 4.0 * bulge * each * (1.0 - each * F64(2 * i + 1))
    visit(Piece { share: share * each, drop: drop * each - rise })
  }
}

// A way's progress across or down the grid, in squares. `next_line` is the share of the way at
// which it next meets a grid line, and is infinite if it runs along them.
data Axis { from: F64, to: F64, next_line: F64 }

fn Axis.new(from: F64, to: F64) -> Axis {
  line = if to > from { from.floor() + 1.0 } else { from.ceil() - 1.0 }
  Axis { from, to, next_line: ((line - from) / (to - from)).abs() }
}

fn Axis.at(self, share: F64) -> F64 { blend(@from, @to, share) }

fn Axis.pass(edit self, share: F64) {
  if @next_line <= share { @next_line += 1.0 / (@to - @from).abs() }
}

// Whether the straight way to a place further down the map rises anywhere outside the level
// squares. This works in whole numbers and not with `follow`, whose pieces can hide a slight rise,
// and whose rounding can make one out of level ground.
pub fn Slope.rises_outside_level_squares(self, from: Place, to: Place) -> Bool {
  require from.x <= @width, to.x <= @width, from.y < to.y <= @length

  way = @way_between(from, to)
  @has_crossing(way, crossing => {
    square = @square(crossing.column, crossing.row)
    @rises_on(way, crossing, square) and not @is_on_the_level(way, crossing, square)
  })
}

// A straight way down the map, from (x, y). It's scaled so that each square is as wide and as long
// as the whole slope.
data Way { x: Int, y: Int, across: Int, down: Int }

fn Slope.way_between(self, from: Place, to: Place) -> Way {
  (x, y) = (from.x * (@columns - 1), from.y * (@rows - 1))
  Way { x, y, across: to.x * (@columns - 1) - x, down: to.y * (@rows - 1) - y }
}

// The part of a way that's in one square. `x` and `y` are where the whole way begins, from that
// square's top left corner. A way is counted in ticks, which are so short that it meets each grid
// line at a whole one.
data Crossing { column: Int, row: Int, x: Int, y: Int, first_tick: Int, last_tick: Int }

// Walks a way square by square, until a crossing passes the test.
fn Slope.has_crossing(self, way: Way, passes: fn(Crossing) -> Bool) -> Bool {
  var column = if way.across < 0 { (way.x - 1) / @width } else { min(way.x / @width, @columns - 2) }
  var row = way.y / @length, done = 0
  ticks = max(way.across.abs(), 1) * way.down
  while done < ticks {
    (x, y) = (way.x - column * @width, way.y - row * @length)
    to_side = if way.across < 0 { x } else { @width - x }
    at_side = if way.across == 0 { ticks } else { to_side * way.down }
    at_bottom = (@length - y) * max(way.across.abs(), 1)
    end = min(min(at_side, at_bottom), ticks)
    if passes(Crossing { column, row, x, y, first_tick: done, last_tick: end }) { return true }

    if end == at_side { column += way.across.sign() }
    if end == at_bottom { row += 1 }
    done = end
  }

  false
}

// Within a square the gradient changes evenly, so it's greatest at one end of a crossing.
fn Slope.rises_on(self, way: Way, crossing: Crossing, square: Square) -> Bool {
  at_tick_zero = way.across * (square.across * @length + square.twist * crossing.y)
    + way.down * (square.down * @width + square.twist * crossing.x)
  each_tick = 2 * square.twist * way.across.sign()
  at_tick_zero + max(each_tick * crossing.first_tick, each_tick * crossing.last_tick) > 0
}

// Whether a crossing is inside a level square or along its edge. One that runs down a grid line is
// on the left edge of its own square, and on the right edge of the one beside it.
fn Slope.is_on_the_level(self, way: Way, crossing: Crossing, square: Square) -> Bool {
  if @is_level(square) { return true }
  is_between_two = way.across == 0 and crossing.x == 0 and crossing.column > 0
  is_between_two and @is_level(@square(crossing.column - 1, crossing.row))
}

// How many millimetres a square rises along its top edge and down its left one, and how much more
// it rises along its bottom edge than along its top.
data Square { across: i128, down: i128, twist: i128 }

fn Slope.square(self, column: Size, row: Size) -> Square {
  above = row * @columns + column
  below = above + @columns
  (across, down) = (@rise(above, above + 1), @rise(above, below))
  Square { across, down, twist: @rise(below, below + 1) - across }
}

// A square counts as level if none of its four sides is steeper than 2 in 100.
fn Slope.is_level(self, square: Square) -> Bool {
  across = max(square.across.abs(), (square.across + square.twist).abs())
  down = max(square.down.abs(), (square.down + square.twist).abs())
  100 * across * (@columns - 1) <= 2 * @width and 100 * down * (@rows - 1) <= 2 * @length
}

// From one grid point to another. It's exact, since a course's heights are whole millimetres.
fn Slope.rise(self, from: Size, to: Size) -> i128 {
  millimetres = (@heights[to] - @heights[from]) * F64(metre)
  millimetres.round().to_int() else panic("a course's heights are limited")
}

pub fn blend(from: F64, to: F64, share: F64) -> F64 { from + (to - from) * share }
