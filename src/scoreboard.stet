// Draws the times and the gap, each as it becomes known. The units are pixels.
import markup
import ./course { Course }
import ./physics { Microseconds }
import ./race { Race }
import ./report { checkpoint_name }
import ./role { Role }
import ./scenery
import ./svg { number }
import ./timeline { Timeline }
import ./timing { as_gap, in_seconds }

const chart_width = 176.0
const chart_height = 624.0
const max_rows = 20

// A bar for the gap at each checkpoint, in the color of whoever is ahead there.
pub fn gap_chart(course: Course, race: Race, timeline: Timeline) -> Html {
  shown = charted(course.gates.size)
  widest = shown.filter_map(checkpoint => race.gap(checkpoint).map(gap => gap.abs())).max() else 0
  row_height = min(chart_height / F64(shown.size), 52.0)
  var rows = List<Html>()
  for row, checkpoint in shown {
    bar: Html = if race.gap(checkpoint) is some(gap) {
      both_through = max(
        race.planner.at_checkpoint(course, checkpoint).time,
        race.aimer.at_checkpoint(course, checkpoint).time,
      )
      timeline.shown(both_through, none, gap_bar(gap, widest))
    } else {
      ""
    }

    rows.push("""
      <g transform="translate(0 {number(F64(row) * row_height)})">
      <text y="14" font-size="13" fill="#a9b8cc">{checkpoint_name(course, checkpoint)}</text>
      <rect y="20" width="{chart_width}" height="7" fill="#2a3d57"/>{bar}
      </g>
      """)
  }

  """
    <text y="-16" font-size="14" font-weight="700">Aimer's gap, in seconds</text>
    {rows}
    """
}

// The checkpoints that get a row. On a long course, it's every few gates and the finish.
fn charted(gates: Size) -> List<Size> {
  stride = (gates + 1).ceil_div(max_rows)
  var checkpoints = List<Size>()
  for checkpoint in 0..=gates {
    if (checkpoint + 1) % stride == 0 or checkpoint == gates { checkpoints.push(checkpoint) }
  }

  checkpoints
}

fn gap_bar(gap: Int, widest: Int) -> Html {
  length = if gap == 0 { 0.0 } else { chart_width * F64(gap.abs()) / F64(widest) }
  leader: Role = if gap < 0 { :aimer } else { :planner }
  """
    <text x="{chart_width}" y="14" font-size="15" font-weight="700" text-anchor="end">{as_gap(gap)}</text>
    <rect y="20" width="{number(length)}" height="7" fill="{leader.color}"/>
    """
}

// What a camera says from a time on, until there's something newer.
data Caption { from: Microseconds, headline: Text, detail: Text, gap: Text = "" }

fn captions(course: Course, race: Race, role: Role) -> List<Caption> {
  run = role.run(race)
  var all: List<Caption> = [Caption { from: 0, headline: "Start", detail: "" }]
  for checkpoint, split in run.verdict.splits {
    skier = run.at_checkpoint(course, checkpoint)
    section = in_seconds(run.verdict.sections[checkpoint])
    all.push(Caption {
      from: skier.time,
      headline: "{checkpoint_name(course, checkpoint)}: {in_seconds(split)}",
      detail: "section {section} s, at {report.kilometres_an_hour(skier)} km/h",
      gap: if role == :aimer and race.gap(checkpoint) is some(gap) { as_gap(gap) } else { "" },
    })
  }

  if run.verdict.outcome is :missed(miss) and scenery.scene_of_miss(course, run) is some(skier) {
    detail = report.describe_miss(course, miss)
    all.push(Caption { from: skier.time, headline: "Did not finish", detail })
  }

  all
}

// The strip along the bottom of a camera, with the skier's latest time.
pub fn ticker(course: Course, race: Race, role: Role, timeline: Timeline, width: Int) -> Html {
  all = captions(course, race, role)
  var lines = List<Html>()
  for i, caption in all {
    text: Html = """
      <text x="14" y="30" font-size="22" font-weight="700">{caption.headline}</text>
      <text x="{width - 14}" y="30" font-size="22" font-weight="700" text-anchor="end" fill="#ffc078">{caption.gap}</text>
      <text x="14" y="52" font-size="14" fill="#a9b8cc">{caption.detail}</text>
      """
    lines.push(timeline.shown(caption.from, all.get(i + 1)?.from, text))
  }

  "<rect width=\"{width}\" height=\"66\" fill=\"#1b2b41\"/>{lines}"
}
