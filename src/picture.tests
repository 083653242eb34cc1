import ./samples { even_course, gate }

fn picture_of(course: Course) -> Text { draw(course, race.hold(course, 8)) }

test "each track is drawn from the start to where its run was timed" {
  course = even_course(30, 8.0, [gate(22, 10, :right), gate(19, 20, :left)])
  runs = race.hold(course, 8)
  role = each(Role.all)
  (_, rest) = draw(course, runs).cut_text("id=\"{role.name}-track\" d=\"")
  (path, _) = (rest else "").cut('"')
  expect path.starts_with("M20 0Q") and path.count("Q") == 30
  for checkpoint in 0..3 {
    expect path.contains(scenery.place(role.run(runs).at_checkpoint(course, checkpoint)).written())
  }
}

test "a course's name can't become markup" {
  picture = picture_of(Course { ..even_course(10, 3.0), name: "<script>A & B\u{1}" })
  expect picture.contains("&lt;script&gt;A &amp; B\u{fffd}") and not picture.contains("<script")
}

test "a camera keeps its skier in view on a long traverse" {
  traverse = track.ski(even_course(12, 9.0), (number, _, _) => if number < 6 { 980_000 } else { 0 })
  for i, shift in panning(traverse) {
    place = scenery.place(traverse.points[i])
    expect (place.x + shift.x).abs() * camera_scale < F64(camera_width) / 2.0 - 50.0
    expect place.y + shift.y == 0.0
  }
}
