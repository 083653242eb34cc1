import ./samples { aimer_trap, even_course, gate }

fn sheet_of(course: Course, picked: List<Size>? = none) -> Text {
  runs = race.hold(course, 8)
  draw(course, runs, lesson.prepare(course, runs, picked))
}

// All the words in some markup, with a space between each element's.
fn words_of(markup: Str) -> Text {
  parts = markup.split('<').filter_map(part => part.cut('>').1)
  parts.filter(part => not part.is_blank()).join(" ")
}

fn panels_of(sheet: Str) -> List<Text> {
  sheet.split_text("<g id=\"gate-").list()[1..].map(panel => words_of(panel))
}

test "the sheet has the name, the skis, and the chosen gates in course order" {
  gates = [gate(22, 10, :right), gate(19, 20, :left), gate(22, 30, :right)]
  course = even_course(36, 9.0, gates)
  sheet = sheet_of(course, [2, 0])
  expect sheet.contains(">Test</text>") and sheet.contains(report.describe_course(course))
  [first, second] = panels_of(sheet) else panic("two gates were picked")
  expect first.contains("Gate 1 ") and second.contains("Gate 3 ")
}

test "a panel has the table's figures, and tells of a miss only at its own gate" {
  course = aimer_trap([gate(25, 24, :left)])
  panels = panels_of(sheet_of(course))
  expect panels[0].contains("Aimer 0.0 0.3 0% ") and not panels[0].contains("missed")
  expect panels[1].contains("Aimer missed - - - - Aimer missed gate 2: wrong side of the pole.")
  expect panels[2].contains("Planner same - - - - Aimer - - - - - ")
  expect panels[2].contains("Planner shares the turn that&#39;s given at gate 2.")
  expect not panels[2].contains("missed")
}

test "a missed finish is told at the top of the page" {
  sheet = sheet_of(even_course(30, 0.0, [gate(19, 1, :right)]))
  expect sheet.contains("The planner missed the finish: ran out of speed.")
  expect not panels_of(sheet)[0].contains("missed")
}

test "a course's name can't become markup" {
  sheet = sheet_of(Course { ..even_course(10, 3.0, [gate(19, 5, :right)]), name: "<script>A & B" })
  expect sheet.contains("&lt;script&gt;A &amp; B") and not sheet.contains("<script")
}

test "a long name is set smaller, and then cut" {
  expect heading(each("", "The hairpin")).text().contains("font-size=\"7\"")
  expect heading("W".repeat(76)).text().contains("font-size=\"2\"")
  expect words_of(heading("é".repeat(100)).text()) == "é".repeat(100)
  expect words_of(heading("é".repeat(101)).text()) == "é".repeat(100) + "…"
}

test "a panel shows the pole that made the aimer miss its own" {
  course = aimer_trap([gate(25, 28, :left)])
  expect panels_of(sheet_of(course))[1].contains("2 1 Gate 2 ")
}
