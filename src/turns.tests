import random
import ./course { Side, Skis }
import ./referee
import ./samples { even_course, gate }

// Skis a course with these headings in degrees, one for each step, and keeps to the last.
fn steered(course: Course, headings: [F64]) -> Run {
  line = track.ski(course, (number, _, _) => {
    sine = headings[min(number, headings.size - 1)].to_radians().sin()
    (sine * 1e6).round().to_int() else panic("it's a sine")
  })

  Run { verdict: referee.judge(course, line), track: line }
}

fn turn_of(entry: Entry) -> GateTurn {
  :turn(turn) = entry else panic("there's no turn at this gate")
  turn
}

fn onset_of(entry: Entry) -> Onset { turn_of(entry).onset else panic("the turn is too slight") }

test "a turn starts at the last point within 2 degrees of the widest, on either side" {
  (sign, pole) = each((1.0, gate(19, 6, :right)), (-1.0, gate(21, 6, :left)))
  course = even_course(10, 3.0, [pole])
  run = steered(course, [5.0, 10.0, 7.0, 8.1, 7.9, 5.0, 0.0, -5.0, -10.0, -6.0].map(h => h * sign))
  expect onset_of(measure(course, run)[0])
    == Onset { start: run.track.points[4], above: 20, out: 15, early: 25 }
}

test "a turn of under 5 degrees has no start to show" {
  course = even_course(6, 3.0, [gate(19, 3, :right)])
  expect turn_of(measure(course, steered(course, [2.0, 2.0, 0.0, -2.9]))[0]).onset is none
  expect onset_of(measure(course, steered(course, [2.0, 2.0, 0.0, -3.1]))[0]).early == 39
}

test "a slight turn's start still divides the skids" {
  course = even_course(8, 3.0, [gate(19, 3, :right), gate(23, 5, :left)])
  [first, second] = measure(course, steered(course, [15.0, 0.0])) else panic("there are two gates")
  expect turn_of(first).skid == 18 and turn_of(first).to == 5
  expect turn_of(second) == GateTurn { onset: none, from: 5, to: 8, skid: 0, lost: 0 }
}

test "gates in a row with the same side share a turn, which reaches past them all" {
  course = even_course(9, 3.0, [gate(15, 2, :right), gate(15, 4, :right), gate(15, 6, :right)])
  entries = measure(course, steered(course, [5.0, 0.0, 0.0, 0.0, -5.0, -5.0, -10.0, -15.0]))
  expect onset_of(entries[0]).early == 25
  expect entries[1..] == [:same(0), :same(0)]
}

test "a shared turn is measured at its outermost pole, and may start above the whole row" {
  (sign, poles) = each(
    (1.0, [gate(15, 3, :right), gate(16, 5, :right), gate(16, 7, :right)]),
    (-1.0, [gate(25, 3, :left), gate(24, 5, :left), gate(24, 7, :left)]),
  )

  course = even_course(9, 3.0, poles)
  run = steered(course, [5.0, 10.0, 5.0, 0.0, -2.0, -5.0, -10.0].map(h => h * sign))
  entries = measure(course, run)
  expect entries[0] == :same(1) and entries[2] == :same(1)
  expect onset_of(entries[1]) == Onset { start: run.track.points[2], above: 30, out: 42, early: 60 }
}

test "a miss ends the reach, even in a row of gates with the same side" {
  course = even_course(9, 3.0, [gate(15, 2, :right), gate(25, 4, :right), gate(25, 6, :left)])
  entries = measure(course, steered(course, [5.0, 0.0, 0.0, -15.0, -30.0]))
  expect onset_of(entries[0]).early == 25 and turn_of(entries[0]).skid == 9
  expect entries[1..] == [:missed, :after_miss]
}

test "the reach of a skier who halts ends where he does" {
  course = even_course(30, 0.0, [gate(15, 1, :right), gate(25, 20, :left)][..each(1, 2)])
  run = steered(course, [0.0, -15.0])
  entries = measure(course, run)
  expect run.track.halt == :stopped and turn_of(entries[0]).to == run.track.points.size - 1
  expect turn_of(entries[0]).skid == 9 and entries[1..].all(entry => entry == :missed)
}

// A slow model, from the rules in README.md and NOTES.md. It works with levels on the map, and not
// with positions in the track, and finds what a skid cost by skiing the step again on skis that can
// carve it.
data Model { course: read Course, run: read Run }

fn Model.is_passed(self, number: Int) -> Bool {
  :missed(miss) = @run.verdict.outcome else return true
  number < miss.gate
}

// The gates that he passed, of the row that this one is in.
fn Model.row(self, number: Int) -> List<Int> {
  List.filled_by(@course.gates.size, i => i).filter(i => {
    gates = @course.gates[min(i, number)..max(i, number) + 1]
    @is_passed(i) and gates.all(other => other.side == @course.gates[number].side)
  })
}

fn Model.outermost(self, number: Int) -> Int {
  @row(number).sorted_by(i => (-@sign(number) * F64(@course.gates[i].x), i))[0]
}

fn Model.has_turn(self, number: Int) -> Bool { @is_passed(number) and @outermost(number) == number }

fn Model.sign(self, number: Int) -> F64 {
  if @course.gates[number].side == :left { -1.0 } else { 1.0 }
}

fn Model.heading(self, number: Int, skier: Skier) -> F64 {
  @sign(number) * physics.sine(skier.heading).atan2(physics.cosine(skier.heading)).to_degrees()
}

fn Model.between(self, top: Int, bottom: Int) -> List<Skier> {
  @run.track.points.filter(skier => top <= skier.y <= bottom)
}

fn Model.approach(self, number: Int) -> List<Skier> {
  first = @row(number)[0]
  @between(if first == 0 { 0 } else { @course.gates[first - 1].y }, @course.gates[number].y)
}

fn Model.widest(self, number: Int) -> F64 {
  @approach(number).map(skier => @heading(number, skier)).max() else panic("he got here")
}

fn Model.start(self, number: Int) -> Skier {
  @approach(number).last_where(skier => @heading(number, skier) >= @widest(number) - 2.0)
    else panic("he got here")
}

fn Model.reach(self, number: Int) -> Int {
  for later, other in @course.gates {
    if later > number and (other.side != @course.gates[number].side or not @is_passed(later)) {
      return other.y
    }
  }

  @run.track.end().y
}

fn whole(value: F64) -> Int { value.round().to_int() else panic("it's finite") }

fn Model.onset(self, number: Int) -> Onset? {
  pole = @course.gates[number]
  exit = @between(pole.y, @reach(number)).map(skier => @heading(number, skier))
  size = @widest(number) - (exit.min() else panic("he got here"))
  if size < 5.0 { return none }
  start = @start(number)
  Onset {
    start,
    above: whole(F64(pole.y - start.y) / 100.0),
    out: whole(@sign(number) * F64(start.x - pole.x) / 100.0),
    early: whole((@widest(number) - exit[0]) / size * 100.0),
  }
}

// The degrees skidded and the km/h lost between two levels.
fn Model.skids(self, top: Int, bottom: Int) -> (F64, F64) {
  nimble = Course { ..@course, skis: Skis { ..@course.skis, carving_radius: 1000 } }
  points = @between(top, bottom)
  var degrees = 0.0, lost = 0.0
  for i in 1..points.size {
    turn = physics.turn_between(points[i - 1], points[i])
    :moved(carved) =
      physics.step(nimble, points[i - 1], turn.to, turn.descent) else panic("carving is no slower")
    degrees += turn.skidded_degrees(@course.skis)
    lost += (carved.metres_a_second() - points[i].metres_a_second()) * 3.6
  }

  (degrees, lost)
}

fn Model.entry(self, number: Int) -> Entry {
  if not @is_passed(number) {
    return if @is_passed(number - 1) { :missed } else { :after_miss }
  }

  if not @has_turn(number) { return :same(@outermost(number)) }
  leaders = List.filled_by(@course.gates.size, i => i).filter(i => @has_turn(i))
  top = if number == leaders[0] { 0 } else { @start(number).y }
  bottom = leaders.first_where(i => i > number).map(i => @start(i).y) else @reach(number)
  :turn(GateTurn {
    onset: @onset(number),
    from: @between(0, top).size - 1,
    to: @between(0, bottom).size - 1,
    skid: whole(@skids(0, bottom).0) - whole(@skids(0, top).0),
    lost: whole(@skids(top, bottom).1 * 10.0),
  })
}

// Gates are from a millimetre to 6 m apart, and the skier swerves at random. Most are easy to pass.
// Skaters get a gentler slope, on which they often need to skate.
fn random_run(edit rng: random.Rng, may_skate: Bool) -> (Course, Run) {
  var gates = List<Gate>(), y = 0
  for _ in 0..1 + rng.below(7) {
    y += if rng.below(5) == 0 { 1 } else { 1 + rng.below(6000) }
    side: Side = if rng.below(2) == 0 { :left } else { :right }
    offset = 18_000 - rng.below(if rng.below(6) == 0 { 36_000 } else { 1000 })
    gates.push(Gate { x: if side == :left { 20_000 + offset } else { 20_000 - offset }, y, side })
  }

  skis = Skis { carving_radius: 1000 + rng.below(20_000), waste: 1 + rng.below(2000) }
  drop = 1.0 + (if may_skate { 5.0 } else { 20.0 }) * rng.float()
  course = Course { ..even_course(45, drop, gates), skis, may_skate }
  swing = [8.0, 40.0, 150.0][rng.below(3)]
  (course, steered(course, List.filled_by(50, _ => swing * (rng.float() - 0.5))))
}

test "the turns of random runs agree with a slow model" {
  may_skate = each(false, true)
  var rng = random.new(1), finishers = 0, skidded = 0
  for _ in 0..1500 {
    (course, run) = random_run(edit rng, may_skate)
    entries = measure(course, run)
    expect entries == List.filled_by(course.gates.size, i => Model { course, run }.entry(i))
    if run.verdict.outcome is :finished(_) { finishers += 1 }
    skidded += entries.count(entry => entry is :turn(turn) and turn.lost > 0)
  }

  expect 300 < finishers < 1200 and skidded > 1000
}
