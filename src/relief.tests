fn ramp(drop: F64) -> Slope {
  Slope {
    width: 4 * metre,
    length: 4 * metre,
    columns: 2,
    rows: 2,
    heights: [drop, drop, 0.0, 0.0],
  }
}

test "on an even slope, a contour runs straight across, with the higher ground above it" {
  field = sample(ramp(4.0), (x, y) => ramp(4.0).height(x, y))
  expect field.contour(1.0) == "M2 3 0 3M4 3 2 3"
  expect field.area_above(1.0) == "M0 0 4 0 4 2 0 2ZM0 2 2 2 2 3 0 3ZM2 2 4 2 4 3 2 3Z"
}

test "contours are a metre apart, unless that would make too many" {
  expect contours(ramp(0.0)).size == 0
  expect contours(ramp(4.5)).size == 4
  expect contours(ramp(10_000.0)).size == 49
}

test "steeper ground is darker" { expect darkness(ramp(2.0), 0, 0) > darkness(ramp(1.0), 0, 0) }
