import ./course_file
import ./lesson
import ./samples { even_course, gate }
import ./sheet

fn picture_of(course: Course) -> Text { draw(course, race.hold(course, 8)) }

test "each track is drawn from the start to where its run was timed" {
  course = even_course(30, 8.0, [gate(22, 10, :right), gate(19, 20, :left)])
  runs = race.hold(course, 8)
  role = each(Role.all)
  (_, rest) = draw(course, runs).cut_text("id=\"{role.name}-track\" d=\"")
  (path, _) = (rest else "").cut('"')
  expect path.starts_with("M20 0Q") and path.count("Q") == 30
  for checkpoint in 0..3 {
    expect path.contains(scenery.place(role.run(runs).at_checkpoint(course, checkpoint)).written())
  }
}

test "a course's name can't become markup" {
  picture = picture_of(Course { ..even_course(10, 3.0), name: "<script>A & B\u{1}" })
  expect picture.contains("&lt;script&gt;A &amp; B\u{fffd}") and not picture.contains("<script")
}

test "a camera keeps its skier in view on a long traverse" {
  traverse = track.ski(even_course(12, 9.0), (number, _, _) => if number < 6 { 980_000 } else { 0 })
  for i, shift in panning(traverse) {
    place = scenery.place(traverse.points[i])
    expect (place.x + shift.x).abs() * camera_scale < F64(camera_width) / 2.0 - 50.0
    expect place.y + shift.y == 0.0
  }
}

type Extreme = low | middle | high

fn Extreme.pick<T: Copy>(self, choices: [T; 3]) -> T { choices[Int(self)] }

// Cliffs and walls, poles at the edge and a millimetre apart, and the oddest skis that are allowed.
test "any course that's accepted is raced, reported and drawn" (
  sizes: [Extreme; 5],
  heights: [Extreme; 6],
  poles: [(Extreme, Extreme, Bool); 3],
  may_skate: Bool,
) {
  width = sizes[0].pick([1.0, 12.0, 10_000.0])
  length = sizes[1].pick([3.0, 4.001, 9.0])
  var text = "slope {width} {length}\nstart {sizes[2].pick([0.0, width / 2.0, width])}\n"
  text += "carve {sizes[3].pick([1, 10, 1000])}\nskid {sizes[4].pick([0.001, 0.5, 100.0])}\n"
  for row, pair in heights.chunks(2).list() {
    usual = F64(2 - row) * 1.5
    text += "heights {pair.map(height => "{height.pick([-10_000.0, usual, 10_000.0])}").join(" ")}\n"
  }

  var y = 0.0
  for (across, down, is_left) in poles {
    y += down.pick([0.001, 0.4, 0.999])
    text += "gate {across.pick([0.5, width / 2.0, width - 0.5])} {y} "
    text += if is_left { "left\n" } else { "right\n" }
  }

  course = Course { ..course_file.parse(text), may_skate }
  runs = race.hold(course, 4)
  taught = lesson.prepare(course, runs, none)
  var output = report.write(course, runs) + draw(course, runs).replace("indefinite", "")
  output += lesson.write(course, taught) + sheet.draw(course, runs, taught)
  expect not output.contains("NaN") and not output.contains("inf")
}
