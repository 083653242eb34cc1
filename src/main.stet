// gateline COURSE [-o FILE] [--carve METRES] [--skid PERCENT] [--skate]
//   [--lesson FILE [--gates LIST]]
import cli
import file_details
import io
import system
import ./course { Course }
import ./course_file
import ./lesson
import ./picture
import ./race { Race }
import ./report
import ./sheet

// Finds a quick line through a slalom course, and races it against a skier who aims at each gate.
data Options {
  course: cli.File,   // the slope, the gates and the skis
  out: cli.File?,     // where to save the animation, in place of race.svg
  carve: Text?,       // the radius of the tightest carved turn, in place of the course's
  skid: Text?,        // the speed lost for each degree of skid, in place of the course's
  skate: Bool,        // let both skiers skate at 2 m/s where it's level or downhill
  lesson: cli.File?,  // show where each turn starts, and save a sheet of it here
  gates: Text?,       // one to six gates for the sheet, as in 9,3,4
}

Options is cli.Cli {
  course as "COURSE",
  out as "-o --out FILE",
  carve as "--carve METRES",
  skid as "--skid PERCENT",
  lesson as "--lesson FILE",
  gates as "--gates LIST"
}

// The picture and the table show one race, which was held on the course that was read.
claim before race.hold(course, _) {
  race.hold never called and last read_course returned given and identical(given, course)
}

claim before picture.draw(course, runs) { race.hold(course, _) returned runs }
claim before report.write(course, runs) { race.hold(course, _) returned runs }

// The sheet and the table of turns show a lesson on that same race.
claim before sheet.draw(course, runs, taught) {
  race.hold(course, _) returned runs and lesson.prepare(course, runs, _) returned taught
}

claim before lesson.prepare(course, runs, _) { race.hold(course, _) returned runs }
claim before lesson.write(course, taught) { lesson.prepare(course, _, _) returned taught }

type Failure = bad_input(Text) | write_failed(Text)

fn read_course(options: Options) -> Course {
  text = io.read_text(options.course.path()) catch e { fail Failure.bad_input("{e}") }
  var course = course_file.parse(text) catch mistake { fail Failure.bad_input(mistake.describe()) }
  if options.carve is some(word) {
    course.skis.carving_radius = course_file.parse_radius(word)
      else fail Failure.bad_input("--carve: {course_file.radius_rule}")
  }

  if options.skid is some(word) {
    course.skis.waste =
      course_file.parse_waste(word) else fail Failure.bad_input("--skid: {course_file.waste_rule}")
  }

  course.may_skate = options.skate
  course
}

// Where to save the sheet, and the gates that the coach picked for it, if any.
data LessonRequest { path: Path, picked: List<Size>? }

fn read_lesson_request(options: Options, course: Course, animation: Path) -> LessonRequest? {
  file = options.lesson else {
    if options.gates is not none { fail Failure.bad_input("--gates needs --lesson") }
    return none
  }

  if course.gates.is_empty() { fail Failure.bad_input("a lesson needs a course with gates") }
  var picked: List<Size>? = none
  if options.gates is some(list) {
    picked = lesson.parse_gates(course, list) else fail Failure.bad_input(
      "--gates: list one to six different gates from 1 to {course.gates.size}, with commas between"
    )
  }

  protect(options.course.path(), "course", file.path())
  protect(animation, "animation", file.path())
  LessonRequest { path: file.path(), picked }
}

// Refuses a sheet that would be saved over another file of this run.
fn protect(file: Path, name: Str, sheet_path: Path) {
  clashes = is_same_target(sheet_path, file) catch e { fail unsaved_sheet(e) }
  if clashes { fail Failure.bad_input("the sheet would replace the {name}") }
}

// Whether two paths name one file, even through a link to a file that isn't there yet.
fn is_same_target(first: Path, second: Path) -> Bool {
  if io.is_same_file(first, second) { return true }
  (one, other) = (file_details.resolve_link(first), file_details.resolve_link(second))
  io.is_within(one, other) and io.is_within(other, one)
}

fn unsaved_sheet(error: io.Error) -> Failure { :write_failed("the sheet wasn't saved: {error}") }

// Saves the sheet, and returns the table of turns.
fn give_lesson(course: Course, runs: Race, request: LessonRequest, animation: Path) -> Text {
  // On a disk that ignores case, a clash may only show now that the animation is there.
  protect(animation, "animation", request.path)

  taught = lesson.prepare(course, runs, request.picked)
  io.save_or_print(request.path, add => add(sheet.draw(course, runs, taught))) catch e {
    fail unsaved_sheet(e)
  }

  lesson.write(course, taught)
}

// Returns whether a line was found.
fn run(options: Options) -> Bool {
  course = read_course(options)
  out: Path = if options.out is some(file) { file.path() } else { "race.svg" }
  is_input = io.is_same_file(out, options.course.path()) catch e {
    fail Failure.write_failed("{e}")
  }

  if is_input {
    fail Failure.bad_input("the picture would replace the course")
  }

  request = read_lesson_request(options, course, out)
  runs = race.hold(course)
  io.save_or_print(out, add => add(picture.draw(course, runs))) catch e {
    fail Failure.write_failed("the picture wasn't saved: {e}")
  }

  turn_table = if request is some(asked) { give_lesson(course, runs, asked, out) } else { "" }
  io.with_stdout(add => add(report.write(course, runs) + turn_table)) catch e {
    fail Failure.write_failed("the results are incomplete: {e}")
  }

  runs.planner.verdict.outcome is :finished(_)
}

fn complain(exit_code: u8, message: Str) -> u8 {
  io.report(exit_code, "gateline: {system.unquoted_line(message)}")
}

fn main() -> u8 {
  options = cli.read<Options>("gateline") catch e { return cli.report(e) }
  found_line = run(options) catch failure {
    return match failure {
      :bad_input(message) => complain(2, message)
      :write_failed(message) => complain(3, message)
    }
  }

  if found_line { 0 } else { 1 }
}
