// Divides a timed run into turns, one for each gate or row of gates with the same side.
import ./course { Course, Gate }
import ./physics { Skier }
import ./race { Run }
import ./slope { Distance }
import ./track { Track }

// A turn starts at the last point whose heading is within this many degrees of the widest.
const start_slack = 2.0

// A turn of fewer degrees is too slight to say where it starts.
const slightest_turn = 5.0

// Where a turn starts, in tenths of a metre from its pole, and the percentage of it that's done at
// the pole.
pub data Onset { start: Skier, above: Int, out: Int, early: Int }

// The skids are those between the track's points `from` and `to`. `skid` is in whole degrees, and
// `lost` in tenths of a km/h.
pub data GateTurn { onset: Onset?, from: Size, to: Size, skid: Int, lost: Int }

// What a skier did at a gate. `same` holds the gate at which the shared turn is given.
pub type Entry = turn(GateTurn) | same(Size) | missed | after_miss

// Returns an entry for each gate.
pub fn measure(course: Course, run: Run) -> List<Entry> {
  claim result.size == course.gates.size

  // A finisher's skids by turn add up exactly to the degrees that his result gives.
  claim if run.verdict.splits.size > course.gates.size > 0 {
    skid_sum(result) == run.track.skidded_degrees(course.skis)
  }

  // He has one turn for each row that he passed, and none at or after the gate that he missed.
  claim every i in 0..result.size { is_fitting(course, run.verdict.splits.size, i, result[i]) }

  passed = min(run.verdict.splits.size, course.gates.size)
  rows = rows_of(course, passed)
  turns = turns_at(course, run.track, rows)
  var entries = List<Entry>()
  for i, row in rows {
    invariant entries.size == end_of(rows[..i])
    invariant every j in 0..entries.size {
      is_fitting(course, run.verdict.splits.size, j, entries[j])
    }

    invariant skid_sum(entries) == turns[..i].sum(turn => turn.skid)

    for gate in row.first..row.end {
      invariant entries.size == gate
      invariant every j in 0..gate { is_fitting(course, run.verdict.splits.size, j, entries[j]) }
      invariant skid_sum(entries)
        == turns[..i].sum(turn => turn.skid) + if gate > row.outermost { turns[i].skid } else { 0 }

      entries.push(if gate == row.outermost { :turn(turns[i]) } else { :same(row.outermost) })
    }
  }

  for gate in passed..course.gates.size {
    invariant entries.size == gate
    invariant every j in 0..gate { is_fitting(course, run.verdict.splits.size, j, entries[j]) }

    entries.push(if gate == passed { :missed } else { :after_miss })
  }

  entries
}

// Returns the turn of each row. Its skids run from its start to the next turn's. The first also
// takes all before it, and the last runs to the end of its reach.
fn turns_at(course: Course, track: Track, rows: [Row]) -> List<GateTurn> {
  claim result.size == rows.size
  claim if end_of(rows) == course.gates.size > 0 {
    result.sum(turn => turn.skid) == track.skidded_degrees(course.skis)
  }

  starts = rows.map(row => start_of(course, track, row))
  totals = track.skid_totals(course.skis)
  var turns = List<GateTurn>(), from = 0
  for i, row in rows {
    invariant turns.sum(turn => turn.skid) == totals[from]
    invariant if i == rows.size and end_of(rows) == course.gates.size > 0 {
      from == track.points.size - 1
    }

    reach = end_of_reach(course, track, row.end)
    to = starts.get(i + 1)?.point else reach
    turns.push(GateTurn {
      onset: onset_at(course.gates[row.outermost], track, starts[i], reach),
      from,
      to,
      skid: totals[to] - totals[from],
      lost: speed_lost(course, track.points[from..to + 1]),
    })

    from = to
  }

  turns
}

// A row's turn is given at its outermost pole, and the other gates that he passed name that one.
spec fn is_fitting(course: Course, passed: Int, gate: Int, entry: Entry) -> Bool {
  match entry {
    :turn(_) => is_outermost(course, passed, gate)
    :same(given) => gate < passed
      and given != gate
      and are_in_a_row(course, given, gate)
      and is_outermost(course, passed, given)
    :missed => gate == passed
    :after_miss => gate > passed
  }
}

// He passed this gate, and no other of its row that's further toward the open side, or as far and
// above it.
spec fn is_outermost(course: Course, passed: Int, gate: Int) -> Bool {
  0 <= gate < min(passed, course.gates.size) and every other in 0..min(passed, course.gates.size) {
    if are_in_a_row(course, gate, other) {
      beyond = course.gates[gate].room(course.gates[other].x)
      beyond < 0 or beyond == 0 and gate <= other
    }
  }
}

spec fn are_in_a_row(course: Course, one: Int, other: Int) -> Bool {
  0 <= one < course.gates.size
    and 0 <= other < course.gates.size
    and every i in min(one, other)..=max(one, other) {
      course.gates[i].side == course.gates[one].side
    }
}

spec fn skid_sum(entries: [Entry]) -> Int {
  entries.sum(entry => if entry is :turn(turn) { turn.skid } else { 0 })
}

// Gates in a row with the same side, which a skier passed. `end` is one past the last of them.
data Row { first: Size, outermost: Size, end: Size }

spec fn is_row(course: Course, passed: Int, row: Row) -> Bool {
  row.first <= row.outermost < row.end <= passed <= course.gates.size
    and (every i in row.first..row.end { course.gates[i].side == course.gates[row.first].side })
    and (row.end == passed or course.gates[row.end].side != course.gates[row.first].side)
    and is_outermost(course, passed, row.outermost)
}

spec fn end_of(rows: [Row]) -> Int { rows.last()?.end else 0 }

// Divides the gates that a skier passed into rows.
fn rows_of(course: Course, passed: Size) -> List<Row> {
  proved require passed <= course.gates.size

  claim every row in result { is_row(course, passed, row) }

  // Each row begins where those before it end, and the last ends with the gates that he passed.
  claim every i in 0..result.size { result[i].first == end_of(result[..i]) }
  claim end_of(result) == passed

  var rows = List<Row>(), first = 0
  while first < passed {
    invariant first == end_of(rows) and first <= passed

    row = row_from(course, first, passed)
    rows.push(row)
    first = row.end
  }

  rows
}

fn row_from(course: Course, first: Size, passed: Size) -> Row {
  proved require first < passed <= course.gates.size
  proved require first == 0 or course.gates[first - 1].side != course.gates[first].side

  claim result.first == first and is_row(course, passed, result)

  end = end_of_row(course, first, passed)
  outermost = course.gates[first..end].find_max_by(gate => course.gates[first].room(gate.x))
    else panic("a row has a gate")
  Row { first, outermost: first + outermost, end }
}

// Returns the next gate that has the other side or was missed, or else one past the last.
fn end_of_row(course: Course, gate: Size, passed: Size) -> Size {
  for later in gate + 1..passed {
    if course.gates[later].side != course.gates[gate].side { return later }
  }

  passed
}

// Returns the point that's level with the gate after a row, or else the one where the run ends.
fn end_of_reach(course: Course, track: Track, next: Size) -> Size {
  gate = course.gates.get(next) else return track.points.size - 1
  last_point_by(track, gate.y)
}

// Returns the position of the last point that isn't below a level.
fn last_point_by(track: Track, level: Distance) -> Size {
  track.points.partition_point(point => point.y <= level) - 1
}

// A skier's heading in degrees, which is positive toward the gate's open side.
fn openness(gate: Gate, skier: Skier) -> F64 { physics.degrees(gate.side.sign * skier.heading) }

// Where in the track a row's turn starts, and his widest heading on the way to its pole.
data Start { point: Size, widest: F64 }

fn start_of(course: Course, track: Track, row: Row) -> Start {
  gate = course.gates[row.outermost]
  top = if row.first == 0 { 0 } else { last_point_by(track, course.gates[row.first - 1].y) }
  headings = track.points[top..last_point_by(track, gate.y) + 1].map(skier => openness(gate, skier))
  widest = headings.max() else panic("he got down to this gate")
  last = headings.find_last_where(heading => widest - heading <= start_slack)
    else panic("the widest is one of them")
  Start { point: top + last, widest }
}

fn onset_at(gate: Gate, track: Track, start: Start, reach: Size) -> Onset? {
  headings =
    track.points[last_point_by(track, gate.y)..reach + 1].map(skier => openness(gate, skier))
  final = headings.min() else panic("a turn's reach takes in its pole")
  size = start.widest - final
  if size < slightest_turn { return none }

  skier = track.points[start.point]
  done = (start.widest - headings[0]) / size
  Onset {
    start: skier,
    above: nearest(gate.y - skier.y, 100),
    out: nearest(gate.room(skier.x), 100),
    early: (100.0 * done).round().to_int() else panic("it's a share of the turn"),
  }
}

// What the skids between these points cost, in tenths of a km/h. A metre a second is 36 of those.
fn speed_lost(course: Course, points: [Skier]) -> Int {
  var lost = 0
  for i in 1..points.size {
    lost += physics.lost_to_skid(course, points[i - 1], points[i])
  }

  nearest(lost * 36, 1_000_000)
}

// Returns the nearest whole number of an even unit, with halves away from zero.
fn nearest(amount: Int, unit: Int) -> Int { amount.sign() * ((amount.abs() + unit / 2) / unit) }

expect [49, 50, -49, -50, -149, 1250].map(amount => nearest(amount, 100)) == [0, 1, 0, -1, -1, 13]
