// gateline COURSE [-o FILE] [--carve METRES] [--skid PERCENT]
import cli
import io
import system
import ./course { Course }
import ./course_file
import ./picture
import ./race
import ./report

// Finds a quick line through a slalom course, and races it against a skier who aims at each gate.
data Options {
  course: cli.File,  // the slope, the gates and the skis
  out: cli.File?,    // where to save the animation, in place of race.svg
  carve: Text?,      // the radius of the tightest carved turn, in place of the course's
  skid: Text?,       // the speed lost for each degree of skid, in place of the course's
}

Options is cli.Cli {
  course as "COURSE", out as "-o --out FILE", carve as "--carve METRES", skid as "--skid PERCENT"
}

// The picture and the table show one race, which was held on the course that was read.
claim before race.hold(course, _) {
  race.hold never called and last read_course returned given and identical(given, course)
}

claim before picture.draw(course, runs) { race.hold(course, _) returned runs }
claim before report.write(course, runs) { race.hold(course, _) returned runs }

type Failure = bad_input(Text) | write_failed(Text)

fn read_course(options: Options) -> Course {
  text = io.read_text(options.course.path()) catch e { fail Failure.bad_input("{e}") }
  var course = course_file.parse(text) catch mistake { fail Failure.bad_input(mistake.describe()) }
  if options.carve is some(word) {
    course.skis.carving_radius = course_file.parse_radius(word)
      else fail Failure.bad_input("--carve: {course_file.radius_rule}")
  }

  if options.skid is some(word) {
    course.skis.waste =
      course_file.parse_waste(word) else fail Failure.bad_input("--skid: {course_file.waste_rule}")
  }

  course
}

// Returns whether a line was found.
fn run(options: Options) -> Bool {
  course = read_course(options)
  out: Path = if options.out is some(file) { file.path() } else { "race.svg" }
  is_input = io.is_same_file(out, options.course.path()) catch e {
    fail Failure.write_failed("{e}")
  }

  if is_input {
    fail Failure.bad_input("the picture would replace the course")
  }

  runs = race.hold(course)
  io.save_or_print(out, add => add(picture.draw(course, runs))) catch e {
    fail Failure.write_failed("the picture wasn't saved: {e}")
  }

  io.with_stdout(add => add(report.write(course, runs))) catch e {
    fail Failure.write_failed("the results are incomplete: {e}")
  }

  runs.planner.verdict.outcome is :finished(_)
}

fn complain(exit_code: u8, message: Str) -> u8 {
  io.report(exit_code, "gateline: {system.unquoted_line(message)}")
}

fn main() -> u8 {
  options = cli.read<Options>("gateline") catch e { return cli.report(e) }
  found_line = run(options) catch failure {
    return match failure {
      :bad_input(message) => complain(2, message)
      :write_failed(message) => complain(3, message)
    }
  }

  if found_line { 0 } else { 1 }
}
