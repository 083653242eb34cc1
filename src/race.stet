// The two runs: the simple skier's, and the best that several sweeps of the search can find.
import ./aimer
import ./course { Course }
import ./physics { Skier }
import ./referee { Miss, Verdict }
import ./search { Focus, Manner, Resolution }
import ./slope { Distance, metre }
import ./track { Track }

pub data Run { track: Track, verdict: Verdict }
pub data Race { planner: Run, aimer: Run }

// Returns the skier at a checkpoint that he got down to.
pub fn Run.at_checkpoint(self, course: Course, number: Size) -> Skier {
  @track.at_level(course.checkpoint(number)) else panic("the referee saw him at this checkpoint")
}

// Returns how many hundredths the aimer is behind at a checkpoint, if both have a time there.
pub fn Race.gap(self, number: Size) -> Int? {
  simple = try @aimer.verdict.splits.get(number)
  quick = try @planner.verdict.splits.get(number)
  simple - quick
}

// The resolution of the usual sweeps. It leaves room for the finest wide one.
pub type Effort = Int where 2 <= it <= 40

// Each wide sweep is only made if those before it found no way down. A coarse one can overlook a
// narrow way through, so they get finer before a course is given up. Spreads are in millimetres.
const wide_sweeps = [(3 * metre, 1), (metre, 2), (5 * metre, 3)]

// These dogged sweeps are the last resort, and are only made while nobody has finished.
const last_sweeps = [(5 * metre, 2), (15 * metre, 3)]

// These sweeps polish the best line, each more closely than the last.
const close_spreads = [2000, 1200, 800, 400, 200, 100, 50]

pub fn hold(course: Course, effort: Effort = 32) -> Race {
  // Both runs are skied from the course's start, on its snow and its skis.
  claim track.is_skied_on(course, result.planner.track)
  claim track.is_skied_on(course, result.aimer.track)

  // On both, every turn that's tighter than the carving limit costs speed, and no other is
  // charged for a skid.
  claim pays_for_skids(course, result.planner.track.points)
  claim pays_for_skids(course, result.aimer.track.points)

  // The simple skier's run is the one that his own steering gives.
  claim result.aimer.track == aimer.ski(course)

  // The referee judges both runs, each by its own track.
  claim is_judged(course, result.planner) and is_judged(course, result.aimer)

  // If the simple skier finishes, so does the planner, and in no more time.
  claim finishes_no_later(result.planner, result.aimer)

  // If no line is found, neither the simple skier nor any wide sweep got further than the planner.
  claim if result.planner.verdict.outcome is :missed(_) {
    gets_as_far(course, result.planner, result.aimer) and every sweep in wide_sweeps {
      gets_as_far(course, result.planner, wide_attempt(course, sweep, effort, :brisk))
    }
  }

  // Nor did any of the last sweeps.
  claim if result.planner.verdict.outcome is :missed(_) {
    every sweep in last_sweeps {
      gets_as_far(course, result.planner, wide_attempt(course, sweep, effort, :dogged))
    }
  }

  simple = judged(course, aimer.ski(course))
  var best = simple
  for sweep in wide_sweeps {
    // This spares the proof a long search.
    invariant if best.verdict.outcome is :missed(_) { gets_as_far(course, best, simple) }

    found = wide_attempt(course, sweep, effort, :brisk)
    best = better_of(course, best, found)
    if found.verdict.outcome is :finished(_) { break }
  }

  // If it takes a dogged sweep to find a line, it takes dogged ones to polish it.
  manner: Manner = if best.verdict.outcome is :finished(_) { :brisk } else { :dogged }
  for sweep in last_sweeps {
    // This spares the proof a long search too.
    invariant if best.verdict.outcome is :missed(_) { gets_as_far(course, best, simple) }

    if best.verdict.outcome is :finished(_) { break }

    // This attempt is only shown if it gets further, so the best so far is the challenger.
    best = better_of(course, wide_attempt(course, sweep, effort, :dogged), best)
  }

  for spread in close_spreads {
    if best.verdict.outcome is :missed(_) { break }
    focus = search.around_track(best.track, spread)
    best = better_of(course, best, attempt(course, focus, effort, manner))
  }

  Race { planner: best, aimer: simple }
}

spec fn pays_for_skids(course: Course, points: [Skier]) -> Bool {
  every i in 1..points.size { physics.is_charged_fairly(course, points[i - 1], points[i]) }
}

spec fn is_judged(course: Course, run: Run) -> Bool {
  run.verdict == referee.judge(course, run.track)
}

spec fn finishes_no_later(run: Run, rival: Run) -> Bool {
  :finished(to_beat) = rival.verdict.outcome else return true
  run.verdict.outcome is :finished(time) and time <= to_beat
}

// A run has more splits than its rival, or as many and didn't halt sooner on its way to the next.
spec fn gets_as_far(course: Course, run: Run, rival: Run) -> Bool {
  (passed, to_beat) = (run.verdict.splits.size, rival.verdict.splits.size)
  next = if passed < course.gates.size { course.gates[passed].y } else { course.slope.length }
  passed > to_beat or passed == to_beat and run.track.end().y >= min(rival.track.end().y, next)
}

fn judged(course: Course, take track: Track) -> Run {
  Run { verdict: referee.judge(course, track), track }
}

fn attempt(course: Course, focus: Focus, resolution: Resolution, manner: Manner) -> Run {
  judged(course, search.sweep(course, focus, resolution, manner))
}

fn wide_attempt(course: Course, sweep: (Int, Int), effort: Effort, manner: Manner) -> Run {
  (spread, fineness) = sweep
  attempt(course, search.around_gates(course, spread), effort * fineness, manner)
}

// A finish beats a miss, and of two misses, the one that got further wins. A tie goes to the
// challenger.
fn better_of(course: Course, take holder: Run, take challenger: Run) -> Run {
  is_better = match (holder.verdict.outcome, challenger.verdict.outcome) {
    (:finished(held), :finished(time)) => time <= held
    (:finished(_), :missed(_)) => false
    (:missed(_), :finished(_)) => true
    (:missed(held), :missed(miss)) =>
      progress(course, challenger, miss) >= progress(course, holder, held)
  }

  if is_better { challenger } else { holder }
}

// How many gates a run passed, and then how far down it got toward the checkpoint that it missed.
fn progress(course: Course, run: Run, miss: Miss) -> (Size, Distance) {
  (miss.gate, min(run.track.end().y, course.checkpoint(miss.gate)))
}
