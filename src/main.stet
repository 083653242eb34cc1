// gateline COURSE
import cli
import io
import system
import ./course_file

// Finds a quick line through a slalom course, and races it against a skier who aims at each gate.
data Options {
  course: cli.File,  // the slope, the gates and the skis
}

Options is cli.Cli { course as "COURSE" }

fn complain(exit_code: u8, message: Str) -> u8 {
  io.report(exit_code, "gateline: {system.unquoted_line(message)}")
}

fn main() -> u8 {
  options = cli.read<Options>("gateline") catch e { return cli.report(e) }
  text = io.read_text(options.course.path()) catch e { return complain(2, "{e}") }
  course = course_file.parse(text) catch mistake { return complain(2, mistake.describe()) }
  Console.print("{course.name}: {course.gates.size.with_noun("gate", "gates")}")
  0
}
