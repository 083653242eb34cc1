// Searches for a quick line.
//
// A sweep takes a crowd of skiers down the course a step at a time. Each tries several turns, and
// of those who end up with much the same position and heading, only the best few go on: one for
// each merit that the sweep looks for. Nobody is dropped for being behind a skier who's somewhere
// else, so one who gives up time to turn early is still there when it pays off.
import ./aimer
import ./course { Course, Gate, Skis, clearance }
import ./physics { Descent, Skier, sideways }
import ./referee
import ./slope { in_metres, metre }
import ./track { Stretch, Track }

// How many positions, and how many headings, a sweep tells apart.
pub type Resolution = Int where 2 <= it <= 128

// Speed is worth the time that it would save over a horizon. A slow skater soon gets back to the
// push-off speed, but close by he may need his own to get over a rise.
table Horizon | metres: F64 | skater_recovers: Bool {
  near        | 8.0         | false
  far         | 45.0        | true
}

// A way of judging a skier. Whoever is soonest for now may lack the energy for a run-out. The
// leftmost and the rightmost are the first to get round a pole, or over to better ground.
type Merit = soonest_to(Horizon) | most_energy | leftmost | rightmost

// A brisk sweep only looks for time. A dogged one takes longer, and looks for any way down.
pub table Manner | merits: [Merit] {
  brisk          | [:soonest_to(:near), :soonest_to(:far)]
  dogged         | [:soonest_to(:far), :most_energy, :leftmost, :rightmost]
}

// Where a sweep looks most closely after one step.
pub data Mark { x: Int, heading: Int }

// A sweep's cells are finest along `marks`, which has one for each step. Half of the cells are
// within `spread` of them, and the rest grow to cover the whole slope.
pub data Focus { marks: List<Mark>, spread: Mark }

// Looks along the straight lines from pole to pole.
pub fn around_gates(course: Course, spread: Int) -> Focus {
  var marks = List<Mark>(), x: Int = course.start, y = 0
  for stretch in track.stretches(course) {
    if course.gates.get(stretch.gate) is some(gate) {
      x += (gate.opening() - x) * stretch.descent / (gate.y - y)
    }

    y += stretch.descent
    marks.push(Mark { x, heading: 0 })
  }

  Focus { marks, spread: Mark { x: spread, heading: sideways } }
}

// Looks along a track that got to the finish.
pub fn around_track(line: Track, spread: Int) -> Focus {
  marks = line.points[1..].map(skier => Mark { x: skier.x, heading: skier.heading })

  // A line that strays by a metre does so over some 6 m of the hill.
  Focus { marks, spread: Mark { x: spread, heading: spread * sideways / (6 * metre) } }
}

// `parent` is where he came from, in the crowd of the step before.
data Racer { skier: Skier, parent: u16 }

// All that's kept of a racer once the crowd has moved on.
data Link { heading: i32, parent: u16 }

// Returns the quickest line that the sweep finds. If nobody gets through a gate, it's the line
// of whoever came closest, which goes on by aiming at each gate.
pub fn sweep(course: Course, focus: Focus, resolution: Resolution, manner: Manner) -> Track {
  claim track.is_skied_on(course, result)

  var crowd: List<Racer> = [Racer { skier: physics.at_start(course), parent: 0 }]
  var history = List<List<Link>>()
  var obstacle: Gate? = none
  for number, stretch in track.stretches(course) {
    var cells = Cells.new(focus.marks[number], focus.spread, resolution, manner)
    advance(course, crowd, stretch, edit cells)
    next = cells.survivors()
    if next.is_empty() {
      obstacle = course.gates.get(stretch.gate)
      break
    }

    history.push(next.map(racer => Link {
      heading: i32(racer.skier.heading),
      parent: racer.parent,
    }))

    crowd = next
  }

  headings = trace_back(history, leader(crowd, obstacle))
  track.ski(course, (number, stretch, skier) => {
    headings.get(number) else aimer.aim(course, stretch, skier)
  })
}

// Offers `cells` every legal step that the crowd tries.
fn advance(course: Course, crowd: [Racer], stretch: Stretch, edit cells: Cells) {
  top = crowd[0].skier.y
  bottom = top + stretch.descent
  nearby = course.gates.filter(gate => top - clearance < gate.y < bottom + clearance)
  limits = Limits.new(course.skis, stretch.descent)
  usual = limits.usual_turns()
  marked = cells.headings_to_try()
  for parent, racer in crowd {
    from = racer.skier
    var wishes = usual.map(turn => from.heading + turn) + marked
    if cells.manner == :dogged {
      for size in limits.gentler_skids(physics.stopping_skid(course.skis, from.heading)) {
        if not usual.has(size) { wishes.extend([from.heading + size, from.heading - size]) }
      }
    }

    for wanted in wishes {
      heading = physics.turn_toward(course.skis, from.heading, wanted, stretch.descent)
      :moved(skier) = physics.step(course, from, heading, stretch.descent) else continue
      if nearby.any(gate => referee.is_spoiled_by(gate, from, skier)) { continue }
      cells.offer(course, Racer { skier, parent: u16(parent) })
    }
  }
}

// How much one step can change a heading by carving, and how much more by skidding.
data Limits { carved: Int, skidded: Int }

fn Limits.new(skis: Skis, descent: Descent) -> Limits {
  carved = physics.carving_limit(skis, descent)
  Limits { carved, skidded: physics.turning_limit(skis, descent) - carved }
}

// Going straight, and to each side two carved turns and two skids.
fn Limits.usual_turns(self) -> List<Int> {
  var turns: List<Int> = [0]
  for size in [@carved / 2, @carved, @carved + @skidded / 4, @carved + @skidded] {
    turns.push_unique(size)
    turns.push_unique(-size)
  }

  turns
}

// On wasteful skis, the usual skids stop a skier or leave him crawling. These are the sizes of
// turns whose skids are in proportion to the hardest that he can get through.
fn Limits.gentler_skids(self, stopping_skid: Int) -> [Int; 3] {
  hardest = min(stopping_skid * 9 / 10, @skidded)
  [@carved + hardest / 4, @carved + hardest / 2, @carved + hardest]
}

// The first to finish, or else whoever is best placed for the gate that stopped them all.
fn leader(crowd: [Racer], obstacle: Gate?) -> Size {
  crowd.find_min_by(racer => {
    if obstacle is some(gate) { -gate.room(racer.skier.x) } else { racer.skier.time }
  }) else panic("a crowd is never empty")
}

fn trace_back(history: [List<Link>], last: Size) -> List<Int> {
  var headings = List<Int>(), at: Int = last
  for links in reverse history {
    headings.push(links[at].heading)
    at = links[at].parent
  }

  headings.reversed()
}

// The best racers so far for one step. Each cell has a slot for each merit.
type Cells { mark: Mark, spread: Mark, resolution: Resolution, manner: Manner, slots: List<Slot?> }
data Slot { racer: Racer, cost: F64 }

fn Cells.new(mark: Mark, spread: Mark, resolution: Resolution, manner: Manner) -> Cells {
  slots = List<Slot?>.filled(resolution * resolution * manner.merits.size, none)
  Cells { mark, spread, resolution, manner, slots }
}

// The marked heading and one close by on each side, with which a sweep makes fine changes.
fn Cells.headings_to_try(self) -> List<Int> {
  nudge = @spread.heading / 8
  [@mark.heading, @mark.heading - nudge, @mark.heading + nudge]
}

fn Cells.offer(edit self, course: Course, racer: Racer) {
  skier = racer.skier
  across = band(skier.x - @mark.x, @spread.x, @resolution)
  turned = band(skier.heading - @mark.heading, @spread.heading, @resolution)
  cell = across * @resolution + turned

  // With the manner spelled out, its merits are known to the compiler, which saves up to a tenth.
  match @manner {
    :brisk => @keep_best(course, cell, racer, Manner.brisk.merits)
    :dogged => @keep_best(course, cell, racer, Manner.dogged.merits)
  }
}

inline fn Cells.keep_best(edit self, course: Course, cell: Size, racer: Racer, merits: [Merit]) {
  for i, merit in merits {
    cost = merit.cost(course, racer.skier)
    edit slot = @slots[cell * merits.size + i]
    if slot is some(held) and held.cost <= cost { continue }
    slot = Slot { racer, cost }
  }
}

// The skier with the lowest cost is the best.
inline fn Merit.cost(self, course: Course, skier: Skier) -> F64 {
  match self {
    :soonest_to(horizon) => seconds_to(horizon, course, skier)
    :most_energy => -energy(course, skier)
    :leftmost => F64(skier.x)
    :rightmost => -F64(skier.x)
  }
}

// The clock's likely reading when a skier gets to a horizon, or to the finish if that's nearer.
fn seconds_to(horizon: Horizon, course: Course, skier: Skier) -> F64 {
  remaining = in_metres(course.slope.length - skier.y)
  F64(skier.time) / 1e6 + min(horizon.metres, remaining) / pace(skier, horizon, course.may_skate)
}

// The height in metres that a skier could climb to, if nothing slowed him.
fn energy(course: Course, skier: Skier) -> F64 {
  speed = skier.metres_a_second()
  course.slope.height(skier.x, skier.y) + speed * speed / (2.0 * physics.gravity)
}

// The metres a second that a skier is reckoned to keep up as far as a horizon.
fn pace(skier: Skier, horizon: Horizon, may_skate: Bool) -> F64 {
  recovers = may_skate and horizon.skater_recovers and skier.speed < physics.push_off
  if recovers { F64(physics.push_off) / 1e6 } else { skier.metres_a_second() }
}

// Sorts any offset into one of `count` bands, which are narrowest around 0.
fn band(offset: Int, spread: Int, count: Resolution) -> Int {
  require spread > 0
  claim 0 <= result < count

  reach = offset.abs() + spread
  count * (offset + reach) / (2 * reach)
}

fn Cells.survivors(self) -> List<Racer> {
  var racers = @slots.filter_map(slot => slot?.racer)
  racers.dedup()  // One racer is often the best in several ways.
  racers
}
