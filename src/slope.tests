import random
import ./samples { ground }

fn ground_in_mm(width: Extent, length: Extent, columns: Size, heights: [Int]) -> Slope {
  ground(width, length, columns, heights.map(height => in_metres(height)))
}

fn at(x: Distance, y: Distance) -> Place { Place { x, y } }

test "heights are exact at the grid's points, and blended between them" {
  slope = ground(20 * metre, 40 * metre, 3, [8.0, 10.0, 8.0, 0.0, 4.0, 2.0])
  expect slope.height(0, 0) == 8.0
  expect slope.height(10 * metre, 0) == 10.0
  expect slope.height(20 * metre, 40 * metre) == 2.0
  expect slope.height(5 * metre, 0) == 9.0
  expect slope.height(15 * metre, 20 * metre) == 6.0
}

test "a way is cut at each grid line, and goes over a crest in the middle of a square" {
  slope = ground(2 * metre, metre, 3, [0.0, 4.0, 0.0, 4.0, 0.0, 0.0])
  var pieces = List<Piece>(), risen = 0.0
  slope.follow(at(2 * metre, 0), at(0, 0), piece => pieces.push(piece))
  expect pieces == [Piece { share: 0.5, drop: -4.0 }, Piece { share: 0.5, drop: 4.0 }]

  slope.follow(at(0, 0), at(metre, metre), piece => { risen += max(-piece.drop, 0.0) })

  expect risen == 2.0
}

test "level ground doesn't rise, at any height or heading, and nor does a contour" {
  base = each(0, 1_850_700, -9_999_999, 9_990_001)
  level = ground_in_mm(21_000, 30_710, 8, List.filled(24, base))
  for x in 0..=21_000 by 700 {
    expect not level.rises_outside_level_squares(at(x, 15_000), at(10_001, 15_999))
  }

  // This plane falls as much down the map as it rises toward the right.
  tilted = ground_in_mm(7000, 7000, 8, List.filled_by(64, i => base + 333 * (i % 8 - i / 8)))
  for y in 0..6000 by 37 {
    expect not tilted.rises_outside_level_squares(at(y + 1, y), at(y + 1000, y + 999))
    expect tilted.rises_outside_level_squares(at(y, y), at(y + 1000, y + 999))
  }
}

test "a way that only touches the foot of a bank doesn't rise" {
  heights = List.filled_by(16, i => if i % 4 == 3 or i >= 12 { 500 } else { 0 })
  bank = ground_in_mm(3000, 3000, 4, heights)
  (from, to) = (at(each(1000, 2000), 1000), at(each(1000, 2000), 2000))
  expect not bank.rises_outside_level_squares(from, to)
  expect bank.rises_outside_level_squares(at(2000, 1000), at(2001, 2000))
  expect bank.rises_outside_level_squares(at(2000, 1001), at(2000, 2001))
}

test "on a steep square the slightest rise counts, even if the way ends lower than it began" {
  longest = ground_in_mm(metre, max_distance, 2, [9_999_999, 9_999_978, 10_000_000, 9_999_979])
  expect longest.rises_outside_level_squares(at(0, 0), at(0, 1))

  // A lip that's 1 mm high and 2 mm long, in the middle of a step.
  heights = List.filled_by(2002, i => if i / 2 == 501 { 501 } else { 1000 - i / 2 })
  lip = ground_in_mm(metre, metre, 2, heights)
  expect lip.rises_outside_level_squares(at(0, 0), at(0, metre))
  expect not lip.rises_outside_level_squares(at(0, 501), at(0, metre))

  // Within one square, the ground rises for the first 2 mm of a diagonal and then falls.
  crest = ground_in_mm(metre, metre, 2, [0, 1, 1, -498])
  expect crest.rises_outside_level_squares(at(0, 0), at(metre, metre))
  expect not crest.rises_outside_level_squares(at(2, 2), at(metre, metre))
}

const parts = 2000

// The exact height, times a constant, after so many equal parts of a way. Each grid point counts
// for less with distance, and for nothing from a square away.
fn plain_height(slope: Slope, heights: [Int], from: Place, to: Place, part: Int) -> i128 {
  x = (from.x * parts + (to.x - from.x) * part) * (slope.columns - 1)
  y = (from.y * parts + (to.y - from.y) * part) * (slope.rows - 1)
  (width, length) = (slope.width * parts, slope.length * parts)
  var total: i128 = 0
  for i, height in heights {
    across = max(width - (x - i % slope.columns * width).abs(), 0)
    down = max(length - (y - i / slope.columns * length).abs(), 0)
    total += i128(height) * across * down
  }

  total
}

// Whether a way is in a level square or on its edge, after so many equal parts of it.
fn is_on_the_level(slope: Slope, heights: [Int], from: Place, to: Place, part: Int) -> Bool {
  x = (from.x * parts + (to.x - from.x) * part) * (slope.columns - 1)
  y = (from.y * parts + (to.y - from.y) * part) * (slope.rows - 1)
  (width, length) = (slope.width * parts, slope.length * parts)
  for row in 0..slope.rows - 1 {
    for column in 0..slope.columns - 1 {
      if not (0 <= x - column * width <= width and 0 <= y - row * length <= length) { continue }
      (a, c) = (row * slope.columns + column, (row + 1) * slope.columns + column)
      across = [heights[a] - heights[a + 1], heights[c] - heights[c + 1]]
      down = [heights[a] - heights[c], heights[a + 1] - heights[c + 1]]
      if across.all(side => 100 * side.abs() * (slope.columns - 1) <= 2 * slope.width)
          and down.all(side => 100 * side.abs() * (slope.rows - 1) <= 2 * slope.length) {
        return true
      }
    }
  }

  false
}

// Places are on a coarse lattice, so that ways often follow grid lines and go through corners. With
// heights in centimetres, many sides are just 2 in 100. In metres, only flat squares are level.
test "on random ground, a way rises outside the level squares just if walking it says so" {
  unit = each(10, 1000)
  var rng = random.new(1), outside = 0, inside = 0
  for _ in 0..2000 {
    (columns, rows, fall) = (2 + rng.below(4), 2 + rng.below(4), rng.below(4))
    heights =
      List.filled_by(columns * rows, i => 1_850_700 + unit * (rng.below(4) - fall * (i / columns)))
    slope = ground_in_mm(3000, 2000, columns, heights)
    from = at(250 * rng.below(13), 250 * rng.below(5))
    to = at(250 * rng.below(13), from.y + 250 + 250 * rng.below(4))
    way = List.filled_by(parts + 1, part => plain_height(slope, heights, from, to, part))
    rises = List.filled_by(parts, part => part).filter(part => way[part] < way[part + 1])
    is_outside = rises.any(rise => {
      not [rise, rise + 1].any(part => is_on_the_level(slope, heights, from, to, part))
    })

    expect slope.rises_outside_level_squares(from, to) == is_outside
    if is_outside { outside += 1 } else if not rises.is_empty() { inside += 1 }
  }

  expect 500 < outside < 1500 and (unit == 1000 or inside > 150)
}

test "a rise along a grid line doesn't count if the square on either side of it is level" {
  (heights, is_level) = each(
    ([0, 0, 0, 20, 20, 21], true),
    ([0, 0, 0, 21, 20, 20], true),
    ([0, 0, 0, 21, 20, 21], false),
  )

  slope = ground_in_mm(2000, 1000, 3, heights)
  expect slope.rises_outside_level_squares(at(1000, 0), at(1000, 1000)) == not is_level
}
