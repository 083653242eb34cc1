import ./samples { even_course, gate }

test "he gets to the aiming point of each gate that he can reach" {
  course = even_course(60, 14.0, [gate(23, 15, :right), gate(17, 30, :left), gate(22, 45, :right)])
  run = ski(course)
  expect run.halt is none
  for target in course.gates {
    expect run.at_level(target.y) is some(skier) and (skier.x - target.aiming_point()).abs() < 20
  }
}

test "he takes no notice of the gate after next" {
  one = ski(even_course(60, 14.0, [gate(23, 15, :right), gate(12, 30, :left)]))
  other = ski(even_course(60, 14.0, [gate(23, 15, :right), gate(30, 30, :right)]))
  expect one.points[..16] == other.points[..16] and one.points[16] != other.points[16]
}
