import ../samples { even_course }
import ../track

test "grid lines are a metre apart, unless they'd run together" {
  scales = [6.0, 1.0, 0.99, 0.1, 0.0025]
  expect scales.map(scale => View { centre: Point { x: 0.0, y: 0.0 }, scale }.grid_metres())
    == [1, 1, 10, 10, 1000]
  expect grid_lines(12.0, 5.0, 20.0) == [2.0, 7.0, 12.0, 17.0]
}

test "a track is cut where it leaves the map, and isn't joined up when it comes back" {
  swerve = track.ski(even_course(8, 4.0), (step, _, _) => if step < 2 { 900_000 } else { -900_000 })
  path = View { centre: Point { x: 16.0, y: 4.0 }, scale: 5.0 }.trace(swerve.points)
  expect path.starts_with("M42.5 15.5 ") and path.count("M") == 2
}
