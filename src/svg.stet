// Numbers and paths, as SVG writes them.
pub data Point { x: F64, y: F64 }

pub fn number(value: F64, places: Int = 2) -> Text {
  (value.round_to(places) + 0.0).without_exponent()  // Adding 0 turns -0 into 0.
}

pub fn Point.written(self) -> Text { "{number(@x)} {number(@y)}" }

pub fn between(from: Point, to: Point, share: F64) -> Point {
  Point { x: from.x + (to.x - from.x) * share, y: from.y + (to.y - from.y) * share }
}

// Path data for a line through the points.
pub fn line_through(points: [Point]) -> Text {
  "M" + points.map(point => point.written()).join(" ")
}

expect [1.0, -0.001, 12.346, 1e7].map(value => number(value)) == ["1", "0", "12.35", "10000000"]
expect line_through([Point { x: 0.0, y: 1.5 }, Point { x: 2.0, y: 3.0 }]) == "M0 1.5 2 3"
