import ./samples { ground }

fn ramp(drop: F64) -> Slope { ground(4 * metre, 4 * metre, 2, [drop, drop, 0.0, 0.0]) }

test "on an even slope, a contour runs straight across, with the higher ground above it" {
  field = sample(ramp(4.0), (x, y) => ramp(4.0).height(x, y))
  expect field.contour(1.0) == "M2 3 0 3M4 3 2 3"
  expect field.area_above(1.0) == "M0 0 4 0 4 2 0 2ZM0 2 2 2 2 3 0 3ZM2 2 4 2 4 3 2 3Z"
}

test "contours are a metre apart, unless that would make too many" {
  expect contours(ramp(0.0)).size == 0
  expect contours(ramp(4.5)).size == 4
  expect contours(ramp(10_000.0)).size == 49
}

test "steeper ground is darker" { expect darkness(ramp(2.0), 0, 0) > darkness(ramp(1.0), 0, 0) }

test "on ground that tilts to one side, the contours are drawn where the heights say" {
  tilted = ground(4 * metre, 4 * metre, 2, [3.5, 1.5, 2.5, 0.5])
  lines = contours(tilted)
  expect lines.size == 3
  for i, line in lines {
    (_, path) = line.text().cut('M')
    words = (path else "").trim_suffix(`"/>`).replace("M", " ")
    parts = words.words().map(word => word.to_float() else panic("a path has only numbers"))
    expect parts.size >= 4
    for point in parts.chunks(2) {
      expect (3.5 - point[0] / 2.0 - point[1] / 4.0).is_near(F64(i + 1), 0.005)
    }
  }
}
