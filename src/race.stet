// The two runs: the simple skier's, and the best that several sweeps of the search can find.
import ./aimer
import ./course { Course }
import ./physics { Skier }
import ./referee { Miss, Verdict }
import ./search { Focus, Manner, Resolution }
import ./slope { metre }
import ./track { Track }

pub data Run { track: Track, verdict: Verdict }
pub data Race { planner: Run, aimer: Run }

// Returns the skier at a checkpoint that he got down to.
pub fn Run.at_checkpoint(self, course: Course, number: Size) -> Skier {
  @track.at_level(course.checkpoint(number)) else panic("the referee saw him at this checkpoint")
}

// Returns how many hundredths the aimer is behind at a checkpoint, if both have a time there.
pub fn Race.gap(self, number: Size) -> Int? {
  simple = try @aimer.verdict.splits.get(number)
  quick = try @planner.verdict.splits.get(number)
  simple - quick
}

// The resolution of the usual sweeps. It leaves room for the finest wide one.
pub type Effort = Int where 2 <= it <= 40

// A sweep of the whole slope. It looks most closely within `spread` millimetres of the gates, and
// its resolution is `fineness` times the effort.
data WideSweep { manner: Manner, spread: Int, fineness: Int, tie_goes_to: Contender }

// A run that's just been found challenges the best so far.
type Contender = holder | challenger

// These are made in order, until one finds a way down. A coarse one can overlook a narrow way
// through, so the brisk ones get finer. The dogged ones are the last resort, and their attempts are
// only shown if they get further than all before them.
const wide_sweeps = [
  WideSweep { manner: :brisk, spread: 3 * metre, fineness: 1, tie_goes_to: :challenger },
  WideSweep { manner: :brisk, spread: metre, fineness: 2, tie_goes_to: :challenger },
  WideSweep { manner: :brisk, spread: 5 * metre, fineness: 3, tie_goes_to: :challenger },
  WideSweep { manner: :dogged, spread: 5 * metre, fineness: 2, tie_goes_to: :holder },
  WideSweep { manner: :dogged, spread: 15 * metre, fineness: 3, tie_goes_to: :holder },
]

// These sweeps polish the best line, each more closely than the last.
const close_spreads = [2000, 1200, 800, 400, 200, 100, 50]

pub fn hold(course: Course, effort: Effort = 32) -> Race {
  // Both runs are skied from the course's start, on its snow and its skis.
  claim track.is_skied_on(course, result.planner.track)
  claim track.is_skied_on(course, result.aimer.track)

  // On both, every turn that's tighter than the carving limit costs speed, and no other is
  // charged for a skid.
  claim pays_for_skids(course, result.planner.track.points)
  claim pays_for_skids(course, result.aimer.track.points)

  // The simple skier's run is the one that his own steering gives.
  claim result.aimer.track == aimer.ski(course)

  // The referee judges both runs, each by its own track.
  claim is_judged(course, result.planner) and is_judged(course, result.aimer)

  // If the simple skier finishes, so does the planner, and in no more time.
  claim finishes_no_later(result.planner, result.aimer)

  // If no line is found, neither the simple skier nor any wide sweep got further than the planner.
  claim if result.planner.verdict.outcome is :missed(_) {
    gets_as_far(course, result.planner, result.aimer) and every sweep in wide_sweeps {
      gets_as_far(course, result.planner, sweep.attempt(course, effort))
    }
  }

  simple = judged(course, aimer.ski(course))
  var best = simple, manner = Manner.brisk
  for sweep in wide_sweeps {
    // This spares the proof a long search.
    invariant if best.verdict.outcome is :missed(_) { gets_as_far(course, best, simple) }

    // Even the aimer's line is a way down, and that's all that a dogged sweep looks for.
    if sweep.manner == :dogged and best.verdict.outcome is :finished(_) { break }

    found = sweep.attempt(course, effort)
    best = better_of(course, best, found, sweep.tie_goes_to)
    manner = sweep.manner
    if found.verdict.outcome is :finished(_) { break }
  }

  // If it took a dogged sweep to find a line, it takes dogged ones to polish it.
  for spread in close_spreads {
    if best.verdict.outcome is :missed(_) { break }
    focus = search.around_track(best.track, spread)
    best = better_of(course, best, attempt(course, focus, effort, manner), tie_goes_to: :challenger)
  }

  Race { planner: best, aimer: simple }
}

spec fn pays_for_skids(course: Course, points: [Skier]) -> Bool {
  every i in 1..points.size { physics.is_charged_fairly(course, points[i - 1], points[i]) }
}

spec fn is_judged(course: Course, run: Run) -> Bool {
  run.verdict == referee.judge(course, run.track)
}

spec fn finishes_no_later(run: Run, rival: Run) -> Bool {
  :finished(to_beat) = rival.verdict.outcome else return true
  run.verdict.outcome is :finished(time) and time <= to_beat
}

// A run has more splits than its rival, or as many and didn't halt sooner on its way to the next.
spec fn gets_as_far(course: Course, run: Run, rival: Run) -> Bool {
  (passed, to_beat) = (run.verdict.splits.size, rival.verdict.splits.size)
  next = if passed < course.gates.size { course.gates[passed].y } else { course.slope.length }
  passed > to_beat or passed == to_beat and run.track.end().y >= min(rival.track.end().y, next)
}

fn judged(course: Course, take track: Track) -> Run {
  Run { verdict: referee.judge(course, track), track }
}

fn attempt(course: Course, focus: Focus, resolution: Resolution, manner: Manner) -> Run {
  judged(course, search.sweep(course, focus, resolution, manner))
}

fn WideSweep.attempt(self, course: Course, effort: Effort) -> Run {
  attempt(course, search.around_gates(course, @spread), effort * @fineness, @manner)
}

fn better_of(
  course: Course,
  take holder: Run,
  take challenger: Run,
  tie_goes_to: Contender,
) -> Run {
  (held, offered) = (standing(course, holder), standing(course, challenger))
  if offered > held or offered == held and tie_goes_to == :challenger { challenger } else { holder }
}

// A better run has a greater standing. First comes how many checkpoints it passed, and then how
// soon it finished, or how far down it got toward the one that it missed.
fn standing(course: Course, run: Run) -> (Int, Int) {
  match run.verdict.outcome {
    :finished(time) => (course.gates.size + 1, -time)
    :missed(miss) => (miss.gate, min(run.track.end().y, course.checkpoint(miss.gate)))
  }
}
