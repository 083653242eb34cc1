// The ground: a rectangle on the map, with heights on an even grid.
//
// x runs from the left edge, as seen from the finish, and y runs down from the start.

// Lengths are whole millimetres, so that the side of a pole that a skier is on is never in doubt.
pub const metre = 1000
pub const max_distance = 10_000 * metre

pub type Distance = Int where 0 <= it <= max_distance
pub type Extent = Int where metre <= it <= max_distance

pub fn in_metres(millimetres: Int) -> F64 { F64(millimetres) / 1000.0 }

// `heights` is in metres, row after row from the start down to the finish.
pub data Slope { width: Extent, length: Extent, columns: Size, rows: Size, heights: List<F64> }
  where columns >= 2 and rows >= 2 and heights.size == columns * rows

// Returns the height in metres, blended from the four grid points around the place.
pub fn Slope.height(self, x: Distance, y: Distance) -> F64 {
  require x <= @width, y <= @length

  (column, across) = locate(x, @width, @columns)
  (row, down) = locate(y, @length, @rows)
  above = row * @columns + column
  below = above + @columns
  blend(
    blend(@heights[above], @heights[above + 1], across),
    blend(@heights[below], @heights[below + 1], across),
    down,
  )
}

// Returns the grid cell that holds a position, and how far through the cell it is, from 0 to 1.
fn locate(position: Distance, extent: Extent, points: Size) -> (Int, F64) {
  scaled = position * (points - 1)
  cell = min(scaled / extent, points - 2)  // The far edge belongs to the last cell.
  (cell, F64(scaled - cell * extent) / F64(extent))
}

pub fn blend(from: F64, to: F64, share: F64) -> F64 { from + (to - from) * share }

test "heights are exact at the grid's points, and blended between them" {
  heights: List<F64> = [8.0, 10.0, 8.0, 0.0, 4.0, 2.0]
  slope = Slope { width: 20 * metre, length: 40 * metre, columns: 3, rows: 2, heights }
  expect slope.height(0, 0) == 8.0
  expect slope.height(10 * metre, 0) == 10.0
  expect slope.height(20 * metre, 40 * metre) == 2.0
  expect slope.height(5 * metre, 0) == 9.0
  expect slope.height(15 * metre, 20 * metre) == 6.0
}
