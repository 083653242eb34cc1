const small = """
  slope 20 50
  carve 9.5
  skid 0.6  # a comment
  gate 12 15 right
  gate 7.25 30 left
  heights 10 11
  heights 0 -1
  """

fn complaint(text: Str) -> Text {
  _ = parse(text) catch mistake { return mistake.describe() }
  "accepted"
}

// Checks that the small course is refused once `good` is replaced, and how the message begins.
fn expect_refusal(good: Str, bad: Str, message: Str) {
  expect complaint(small.replace(good, bad)).starts_with(message)
}

test "a course is read in millimetres, with a default name and start" {
  course = parse(small)
  expect course.name == "Slalom" and course.start == 10_000
  expect course.skis == Skis { carving_radius: 9500, waste: 600 }
  expect course.gates
    == [Gate { x: 12_000, y: 15_000, side: :right }, Gate { x: 7250, y: 30_000, side: :left }]
  expect course.slope == Slope {
    width: 20_000,
    length: 50_000,
    columns: 2,
    rows: 2,
    heights: [10.0, 11.0, 0.0, -1.0],
  }
}

test "a file from a Windows editor is read" {
  course = parse("\u{feff}name Big  hill\r\n\r\nstart\t3\r\n" + small.replace("\n", "\r\n"))
  expect course.name == "Big hill" and course.start == 3000 and course.gates.size == 2
}

test "a missing, repeated or unknown line is named" {
  expect complaint("") == "there's no slope line"
  expect_refusal("carve 9.5", "", "there's no carve line")
  expect_refusal("carve 9.5", "skid 1\ncarve 9", "line 4: there's already a skid line")
  expect_refusal("carve", "curve", "line 2: a line must begin with one of: name, slope,")
}

test "numbers are checked" {
  expect_refusal("20 50", each("20", "0 50", "20 10001", "20 1e300"), "line 1: a slope needs")
  expect_refusal("9.5", each("0.9", "nan", "9 5", ""), "line 2: the carving radius must")
}

test "skidding can't be free" {
  expect_refusal("0.6", each("0", "0.0001", "-1", "101"), "line 3: the skid's waste must")
}

test "the start and the gates have to be on the slope, in order" {
  expect_refusal("carve", "start 21\ncarve", "line 2: the start must")
  expect_refusal("12 15", each("21 15", "-1 15", "12 0", "12 50"), "line 4: a gate must be on")
  expect_refusal("right", "up", "line 4: a gate needs two distances and a side")
  expect_refusal("12 15", "19.6 15", "line 4: a gate needs half a metre")
  expect_refusal("7.25 30", "7 15", "line 5: a gate must be further down")
}

test "the heights have to make a grid" {
  expect_refusal("heights 0 -1", "", "a slope needs at least two heights lines")
  expect_refusal("10 11", "10", "line 6: a row needs at least two heights")
  expect_refusal("0 -1", "0 1 2", "line 7: the first row has 2 heights, but this one has 3")
  expect_refusal("0 -1", "0 x", "line 7: a height must be")
}

test "a larger grid is read row by row, each from the left" {
  slope = parse(small.replace("10 11", "9 8 7.5\nheights 6 5 4").replace("0 -1", "3 2 1")).slope
  expect slope.columns == 3 and slope.rows == 3
  expect slope.heights == [9.0, 8.0, 7.5, 6.0, 5.0, 4.0, 3.0, 2.0, 1.0]
  expect slope.height(20_000, 0) == 7.5 and slope.height(0, 25_000) == 6.0
}

test "numbers are rounded to three places, and heights go to 10000 m each way" {
  expect parse(small.replace("7.25", each("7.2496", "7.2504"))).gates[1].x == 7250
  expect parse(small.replace("0 -1", "10000 -10000")).slope.heights[2..] == [10_000.0, -10_000.0]
  expect_refusal("0 -1", each("0 10000.001", "0 -10000.001"), "line 7: a height must be")
}

test "a damaged file is read or refused, and never panics" (position: u16, new_byte: u8?) {
  var bytes = copy small.bytes
  index = Int(position) % bytes.size
  if new_byte is some(byte) { bytes[index] = byte } else { bytes.truncate(index) }
  _ = complaint(bytes.utf8_lossy())
}
