import random

// The sizes and the heights are in millimetres.
fn ground(width: Extent, length: Extent, columns: Size, heights: [Int]) -> Slope {
  rows = heights.size / columns
  Slope { width, length, columns, rows, heights: heights.map(height => in_metres(height)) }
}

fn at(x: Distance, y: Distance) -> Place { Place { x, y } }

test "level ground doesn't rise, at any height or heading, and nor does a contour" {
  base = each(0, 1_850_700, -9_999_999, 9_990_001)
  level = ground(21_000, 30_710, 8, List.filled(24, base))
  for x in 0..=21_000 by 700 {
    expect not level.rises_outside_level_squares(at(x, 15_000), at(10_001, 15_999))
  }

  // This plane falls as much down the map as it rises toward the right.
  tilted = ground(7000, 7000, 8, List.filled_by(64, i => base + 333 * (i % 8 - i / 8)))
  for y in 0..6000 by 37 {
    expect not tilted.rises_outside_level_squares(at(y + 1, y), at(y + 1000, y + 999))
    expect tilted.rises_outside_level_squares(at(y, y), at(y + 1000, y + 999))
  }
}

test "a way that only touches the foot of a bank doesn't rise" {
  bank = ground(3000, 3000, 4, List.filled_by(16, i => if i % 4 == 3 or i >= 12 { 500 } else { 0 }))
  expect not bank.rises_outside_level_squares(
    at(each(1000, 2000), 1000),
    at(each(1000, 2000), 2000),
  )
  expect bank.rises_outside_level_squares(at(2000, 1000), at(2001, 2000))
  expect bank.rises_outside_level_squares(at(2000, 1001), at(2000, 2001))
}

test "on a steep square the slightest rise counts, even if the way ends lower than it began" {
  longest = ground(metre, max_distance, 2, [9_999_999, 9_999_978, 10_000_000, 9_999_979])
  expect longest.rises_outside_level_squares(at(0, 0), at(0, 1))

  // A lip that's 1 mm high and 2 mm long, in the middle of a step.
  lip = ground(metre, metre, 2, List.filled_by(2002, i => if i / 2 == 501 {
    501
  } else {
    1000 - i / 2
  }))

  expect lip.rises_outside_level_squares(at(0, 0), at(0, metre))
  expect not lip.rises_outside_level_squares(at(0, 501), at(0, metre))

  // Within one square, the ground rises for the first 2 mm of a diagonal and then falls.
  crest = ground(metre, metre, 2, [0, 1, 1, -498])
  expect crest.rises_outside_level_squares(at(0, 0), at(metre, metre))
  expect not crest.rises_outside_level_squares(at(2, 2), at(metre, metre))
}

const samples = 2000

// The exact height, times a constant, after `sample` equal parts of a way. Each grid point counts
// for less with distance, and for nothing from a square away.
fn plain_height(slope: Slope, heights: [Int], from: Place, to: Place, sample: Int) -> i128 {
  x = (from.x * samples + (to.x - from.x) * sample) * (slope.columns - 1)
  y = (from.y * samples + (to.y - from.y) * sample) * (slope.rows - 1)
  (width, length) = (slope.width * samples, slope.length * samples)
  var total: i128 = 0
  for i, height in heights {
    across = max(width - (x - i % slope.columns * width).abs(), 0)
    down = max(length - (y - i / slope.columns * length).abs(), 0)
    total += i128(height) * across * down
  }

  total
}

// Whether a way is in a level square or on its edge, after `sample` equal parts of it.
fn is_on_the_level(slope: Slope, heights: [Int], from: Place, to: Place, sample: Int) -> Bool {
  x = (from.x * samples + (to.x - from.x) * sample) * (slope.columns - 1)
  y = (from.y * samples + (to.y - from.y) * sample) * (slope.rows - 1)
  (width, length) = (slope.width * samples, slope.length * samples)
  for row in 0..slope.rows - 1 {
    for column in 0..slope.columns - 1 {
      if not (0 <= x - column * width <= width and 0 <= y - row * length <= length) { continue }
      (a, c) = (row * slope.columns + column, (row + 1) * slope.columns + column)
      across = [heights[a] - heights[a + 1], heights[c] - heights[c + 1]]
      down = [heights[a] - heights[c], heights[a + 1] - heights[c + 1]]
      if across.all(side => 100 * side.abs() * (slope.columns - 1) <= 2 * slope.width)
          and down.all(side => 100 * side.abs() * (slope.rows - 1) <= 2 * slope.length) {
        return true
      }
    }
  }

  false
}

// Places are on a coarse lattice, so that ways often follow grid lines and go through corners. With
// heights in centimetres, many sides are just 2 in 100. In metres, only flat squares are level.
test "on random ground, a rise outside the level squares is found just if walking the way finds one" {
  unit = each(10, 1000)
  var rng = random.new(1), outside = 0, inside = 0
  for _ in 0..2000 {
    (columns, rows, fall) = (2 + rng.below(4), 2 + rng.below(4), rng.below(4))
    heights =
      List.filled_by(columns * rows, i => 1_850_700 + unit * (rng.below(4) - fall * (i / columns)))
    slope = ground(3000, 2000, columns, heights)
    from = at(250 * rng.below(13), 250 * rng.below(5))
    to = at(250 * rng.below(13), from.y + 250 + 250 * rng.below(4))
    way = List.filled_by(samples + 1, sample => plain_height(slope, heights, from, to, sample))
    rises =
      List.filled_by(samples, sample => sample).filter(sample => way[sample] < way[sample + 1])
    is_outside = rises.any(rise => {
      not [rise, rise + 1].any(sample => is_on_the_level(slope, heights, from, to, sample))
    })

    expect slope.rises_outside_level_squares(from, to) == is_outside
    if is_outside { outside += 1 } else if not rises.is_empty() { inside += 1 }
  }

  expect 500 < outside < 1500 and (unit == 1000 or inside > 150)
}

test "a rise along a grid line doesn't count if the square on either side of it is level" {
  (heights, is_level) = each(
    ([0, 0, 0, 20, 20, 21], true),
    ([0, 0, 0, 21, 20, 20], true),
    ([0, 0, 0, 21, 20, 21], false),
  )

  slope = ground(2000, 1000, 3, heights)
  expect slope.rises_outside_level_squares(at(1000, 0), at(1000, 1000)) == not is_level
}
