import ./samples { even_course }

test "a skier leans into the turn, and further as he speeds up" {
  side = each(1, -1)
  arc = track.ski(even_course(8, 3.0), (_, _, skier) => skier.heading + side * 50_000)
  angles = leans(arc).map(angle => angle * F64(side))
  expect arc.points[8].x * side > arc.points[0].x * side
  expect angles[1] > 0.0 and angles[..8].is_sorted()

  // The turn's radius is 20 m.
  expect angles[5].to_radians().tan().is_near(arc.points[5].metres_a_second().powi(2) / 196.2, 1e-9)
}

test "a skier who goes straight stays upright" {
  expect leans(track.ski(even_course(8, 3.0), (_, _, _) => 0)).all(angle => angle == 0.0)
}
