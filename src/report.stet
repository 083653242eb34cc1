// The results in words: a table of times, and how each run ended.
import printf
import ./course { Course }
import ./physics { Skier }
import ./race { Race, Run }
import ./referee { Miss }
import ./timing { as_gap, in_seconds }

pub fn write(course: Course, race: Race) -> Text {
  var lines: List<Text> = [
    printf.replace_control_chars(course.name),
    describe_course(course),
    "",
    "{" ".repeat(9)}{"Planner".pad_start(25)}{"Aimer".pad_start(25)}",
    "{" ".repeat(9)}{columns("section", "time", "km/h").repeat(2)}{"gap".pad_start(9)}",
  ]

  for number in 0..=course.gates.size {
    label = checkpoint_name(course, number)
    gap = race.gap(number).map(behind => as_gap(behind)) else ""
    times = "{cells(course, race.planner, number)}{cells(course, race.aimer, number)}"
    lines.push("{label.pad_end(9)}{times} {gap.pad_start(8)}".trim_end())
  }

  lines.push("")
  lines.push("The planner {describe_run(course, race.planner)}.")
  lines.push("The aimer {describe_run(course, race.aimer)}.")
  lines.push(conclusion(race))
  lines.join("\n") + "\n"
}

pub fn describe_course(course: Course) -> Text {
  radius = F64(course.skis.carving_radius) / 1000.0
  waste = F64(course.skis.waste) / 1000.0
  gates = course.gates.size.with_noun("gate", "gates")
  line =
    "{gates}. The skis carve down to {radius} m, and a degree of skid wastes {waste}% of the speed."
  if course.may_skate { line + " Both skiers may skate." } else { line }
}

pub fn checkpoint_name(course: Course, number: Size) -> Text {
  if number < course.gates.size { "Gate {number + 1}" } else { "Finish" }
}

pub fn kilometres_an_hour(skier: Skier) -> Text { (skier.metres_a_second() * 3.6).to_fixed(0) }

fn columns(section: Str, time: Str, speed: Str) -> Text {
  " {section.pad_start(10)} {time.pad_start(7)} {speed.pad_start(5)}"
}

fn cells(course: Course, run: Run, number: Size) -> Text {
  if number >= run.verdict.splits.size {
    return columns(if number == run.verdict.splits.size { "missed" } else { "-" }, "-", "-")
  }

  skier = run.at_checkpoint(course, number)
  columns(
    in_seconds(run.verdict.sections[number]),
    in_seconds(run.verdict.splits[number]),
    kilometres_an_hour(skier),
  )
}

pub fn describe_run(course: Course, run: Run) -> Text {
  match run.verdict.outcome {
    :finished(time) => {
      degrees = run.track.skidded_degrees(course.skis)
      "finished in {in_seconds(time)} s, and skidded through {degrees} degrees"
    }
    :missed(miss) => describe_miss(course, miss)
  }
}

pub fn describe_miss(course: Course, miss: Miss) -> Text {
  "missed {target_of(course, miss)}: {reason_for(miss)}"
}

pub fn target_of(course: Course, miss: Miss) -> Text {
  if miss.gate < course.gates.size { "gate {miss.gate + 1}" } else { "the finish" }
}

pub fn reason_for(miss: Miss) -> Str {
  match miss.fault {
    :wrong_side => "wrong side of the pole"
    :straddled => "straddled the pole"
    :halted(:stopped) => "ran out of speed"
    :halted(:left_slope) => "left the slope"
  }
}

pub fn conclusion(race: Race) -> Text {
  :finished(quick) =
    race.planner.verdict.outcome else return "No line through this course was found."
  :finished(simple) = race.aimer.verdict.outcome else return "Only the planner finishes."
  if simple == quick {
    "It's a tie."
  } else {
    "The planner wins by {in_seconds(simple - quick)} s."
  }
}
