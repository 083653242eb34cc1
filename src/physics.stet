// How a skier moves. A run is a chain of steps, each a circular arc to a level a little further
// down the map.
import ./course { Course, Skis }
import ./slope { Distance, Place, Slope, in_metres, metre }

pub const gravity = 9.81
const snow_friction = 0.06
const air_drag = 0.005          // Per metre. It's that of a 50 kg skier who stands fairly upright.
pub const push_off = 2_000_000  // It's also the speed that skating keeps up.

// Even a skid can't turn more tightly than this radius.
const skidding_radius = 3 * metre

// A heading is the sine of the angle from straight down the map, in millionths, and is positive
// toward the right. Along a circular arc, the sine changes by the descent over the radius, so
// whether a turn is too tight is an exact question about whole numbers.
pub const sideways = 1_000_000
pub const max_heading = 980_000  // about 78 degrees
pub type Heading = Int where -max_heading <= it <= max_heading

// How far down the map one step goes.
pub type Descent = Int where 1 <= it <= metre

pub type Speed = Int where it >= 0  // micrometres a second
pub type Microseconds = Int where it >= 0

pub data Skier { x: Distance, y: Distance, heading: Heading, speed: Speed, time: Microseconds }

fn Skier.place(self) -> Place { Place { x: @x, y: @y } }

pub fn at_start(course: Course) -> Skier {
  Skier { x: course.start, y: 0, heading: 0, speed: push_off, time: 0 }
}

pub fn sine(heading: Heading) -> F64 { F64(heading) / 1e6 }
pub fn cosine(heading: Heading) -> F64 { (1.0 - sine(heading) * sine(heading)).sqrt() }
pub fn degrees(heading: Heading) -> F64 { sine(heading).asin().to_degrees() }
pub fn Skier.metres_a_second(self) -> F64 { F64(@speed) / 1e6 }

// The largest change of heading that the skis can carve in one step.
pub fn carving_limit(skis: Skis, descent: Descent) -> Int {
  descent * sideways / skis.carving_radius
}

// The largest change of heading in one step, skidding or not.
pub fn turning_limit(skis: Skis, descent: Descent) -> Int {
  descent * sideways / min(skis.carving_radius, skidding_radius)
}

// About how much a heading has to change in one step, beyond what's carved, to waste all of the
// speed.
pub fn stopping_skid(skis: Skis, from: Heading) -> Int {
  angle = (100_000.0 / F64(skis.waste)).to_radians()
  (angle * cosine(from) * F64(sideways)).to_int() else panic("a skid always wastes something")
}

// Returns the heading nearest to `wanted` that one step can turn to.
pub fn turn_toward(skis: Skis, from: Heading, wanted: Int, descent: Descent) -> Heading {
  limit = turning_limit(skis, descent)
  wanted.clamp(max(from - limit, -max_heading), min(from + limit, max_heading))
}

pub data Turn { from: Heading, to: Heading, descent: Descent }

pub fn turn_between(before: Skier, after: Skier) -> Turn {
  Turn { from: before.heading, to: after.heading, descent: after.y - before.y }
}

fn Turn.size(self) -> Int { (@to - @from).abs() }

pub fn Turn.is_skidded(self, skis: Skis) -> Bool { @size() > carving_limit(skis, @descent) }

// The arc's radius is `descent * sideways / |to - from|`.
spec fn is_tighter_than(turn: Turn, radius: Int) -> Bool {
  turn.descent * sideways < radius * (turn.to - turn.from).abs()
}

// One over the radius in metres, and positive when the skier is turning toward the right.
pub fn Turn.curvature(self) -> F64 { (sine(@to) - sine(@from)) / in_metres(@descent) }

// The tangent of half of the angle that's turned.
fn Turn.half_tangent(self) -> F64 { F64(@size()) / 1e6 / (cosine(@from) + cosine(@to)) }

// How far the arc goes toward the right, in millimetres.
fn Turn.drift(self) -> Int {
  slant = (sine(@from) + sine(@to)) / (cosine(@from) + cosine(@to))
  (F64(@descent) * slant).round().to_int() else panic("a heading is never quite sideways")
}

// The arc's length on the map, in metres. It's the chord, with the first term of the arc's series.
pub fn Turn.length(self) -> F64 {
  across = in_metres(@drift())
  down = in_metres(@descent)
  (across * across + down * down).sqrt() * (1.0 + @half_tangent() * @half_tangent() / 6.0)
}

// Whether the arc of a step comes nearer to a place on the map than `reach` millimetres.
pub fn comes_within(before: Skier, after: Skier, place: Place, reach: Int) -> Bool {
  if place.y <= before.y - reach or place.y >= after.y + reach { return false }
  (from, to) = (before.offset_to(place), after.offset_to(place))
  distance = if from.ahead > 0.0 and to.ahead < 0.0 {
    // The place is beside the arc. This is its distance from the arc's circle, in a form that also
    // holds for a straight step, whose circle has no centre.
    bend = (sine(after.heading) - sine(before.heading)) / F64(after.y - before.y)
    (bend * from.squared() - 2.0 * from.aside).abs()
      / (1.0 + F64.hypot(bend * from.ahead, 1.0 - bend * from.aside))
  } else {
    min(from.squared(), to.squared()).sqrt()
  }

  distance.round() < F64(reach)
}

// Where a place is from a skier, in millimetres. `aside` is toward the side that a positive
// curvature turns him to.
data Offset { ahead: F64, aside: F64 }

fn Offset.squared(self) -> F64 { @ahead * @ahead + @aside * @aside }

fn Skier.offset_to(self, place: Place) -> Offset {
  (across, down) = (F64(place.x - @x), F64(place.y - @y))
  Offset {
    ahead: across * sine(@heading) + down * cosine(@heading),
    aside: across * cosine(@heading) - down * sine(@heading),
  }
}

// The part of the turn that the skis couldn't carve.
pub fn Turn.skidded_degrees(self, skis: Skis) -> F64 {
  if not @is_skidded(skis) { return 0.0 }
  skidded_share = F64(@size() - carving_limit(skis, @descent)) / F64(@size())
  (2.0 * @half_tangent().atan()).to_degrees() * skidded_share
}

fn after_skidding(skis: Skis, turn: Turn, speed: Speed) -> Speed {
  claim if is_tighter_than(turn, skis.carving_radius) {
    result < speed or result == speed == 0
  } else {
    result == speed
  }

  if not turn.is_skidded(skis) { return speed }
  share = turn.skidded_degrees(skis) * F64(skis.waste) / 100_000.0
  wasted = (F64(speed) * share).to_int(low: 0) else panic("a share of a speed is a speed")

  // The 1 rounds the loss up, so that the slightest skid costs something.
  if wasted >= speed { 0 } else { speed - wasted - 1 }
}

// What a step would do on skis that could carve any turn. The speed is 0 if the skier stops.
// `metres` is the whole step's length over the snow, even then.
data Glide { speed: Speed, seconds: F64, metres: F64 }

// This isn't given the skis, so that it can't charge for a skid.
fn glide(slope: Slope, skier: Skier, turn: Turn, x: Distance) -> Glide {
  (length, curvature) = (turn.length(), turn.curvature())
  var speed = skier.metres_a_second(), seconds = 0.0, over_snow = 0.0
  slope.follow(skier.place(), Place { x, y: skier.y + turn.descent }, piece => {
    on_map = length * piece.share
    metres = (on_map * on_map + piece.drop * piece.drop).sqrt()
    over_snow += metres
    if speed == 0.0 { return }

    // The snow carries the skier's weight and the force of the turn, and rubs in proportion. Each
    // force is multiplied here by the distance that it acts over.
    weight = gravity * on_map
    turning = speed * speed * curvature * metres
    friction = snow_friction * (weight * weight + turning * turning).sqrt()
    gain = 2.0 * (gravity * piece.drop - friction)
    next = max((speed * speed + gain) / (1.0 + 2.0 * air_drag * metres), 0.0).sqrt()
    seconds += 2.0 * metres / (speed + next)
    speed = next
  })

  Glide {
    speed: (speed * 1e6).to_int(low: 0) else panic("the slope's heights limit the speed"),
    seconds,
    metres: over_snow,
  }
}

// Whether a skier skates on the step to a place, which would otherwise end at `speed`.
fn skates(course: Course, skier: Skier, to: Place, speed: Speed) -> Bool {
  course.may_skate
    and speed < push_off
    and not course.slope.rises_outside_level_squares(skier.place(), to)
}

// The speed that a skated step ends at. If carving would end at the push-off speed too, a skid
// takes its share of that, or it would cost nothing.
fn after_skating(skis: Skis, turn: Turn, carved: Glide) -> Speed {
  if carved.speed > push_off { push_off } else { after_skidding(skis, turn, push_off) }
}

// How much slower a step ended than it would have if it were carved.
pub fn lost_to_skid(course: Course, before: Skier, after: Skier) -> Speed {
  glided = glide(course.slope, before, turn_between(before, after), after.x).speed
  carved = if skates(course, before, after.place(), glided) { push_off } else { glided }
  carved - after.speed
}

// Why a skier can't go on.
pub type Halt = stopped | left_slope
pub type Step = moved(Skier) | halted(Halt)

// Whether one step on this course's snow and skis can take a skier from `before` to `after`.
pub spec fn is_step(course: Course, before: Skier, after: Skier) -> Bool {
  descent = after.y - before.y
  1 <= descent <= metre
    and (after.heading - before.heading).abs() <= turning_limit(course.skis, descent)
    and step(course, before, after.heading, descent) returns _
    and step(course, before, after.heading, descent) == :moved(after)
}

// Whether a turn that these skis can make would halt the skier on this course, for this reason.
pub spec fn is_halt(course: Course, skier: Skier, turn: Turn, halt: Halt) -> Bool {
  (turn.to - skier.heading).abs() <= turning_limit(course.skis, turn.descent)
    and step(course, skier, turn.to, turn.descent) returns _
    and step(course, skier, turn.to, turn.descent) == :halted(halt)
}

// A turn that's too tight ends slower than the same turn would if it were carved, and any other
// loses nothing to skidding.
pub spec fn is_charged_fairly(course: Course, before: Skier, after: Skier) -> Bool {
  turn = Turn { from: before.heading, to: after.heading, descent: after.y - before.y }
  glided = glide(course.slope, before, turn, after.x).speed
  is_skatable =
    course.may_skate and not course.slope.rises_outside_level_squares(before.place(), after.place())
  carved = if is_skatable { max(glided, push_off) } else { glided }
  if is_tighter_than(turn, course.skis.carving_radius) {
    after.speed < carved
  } else {
    after.speed == carved
  }
}

// Moves a skier `descent` down the map, along the arc that ends with `heading`.
pub fn step(course: Course, skier: Skier, heading: Heading, descent: Descent) -> Step {
  require (heading - skier.heading).abs() <= turning_limit(course.skis, descent)

  claim if result is :moved(next) {
    next.y == skier.y + descent and next.heading == heading and next.time >= skier.time
  }

  claim if result is :moved(next) { is_charged_fairly(course, skier, next) }

  turn = Turn { from: skier.heading, to: heading, descent }
  x = skier.x + turn.drift()
  if x < 0 or x > course.slope.width { return :halted(:left_slope) }

  carved = glide(course.slope, skier, turn, x)
  unaided = after_skidding(course.skis, turn, carved.speed)
  is_skated = skates(course, skier, Place { x, y: skier.y + descent }, unaided)
  speed = if is_skated { after_skating(course.skis, turn, carved) } else { unaided }
  if speed == 0 { return :halted(:stopped) }

  seconds = if is_skated {
    carved.metres / (F64(skier.speed + speed) / 2e6)
  } else {
    // What a skid wastes is lost evenly over the step, which lowers its mean speed.
    carved.seconds * F64(skier.speed + carved.speed) / F64(skier.speed + speed)
  }

  taken = (seconds * 1e6).round().to_int(low: 0) else panic("a skier who moves arrives")
  :moved(Skier { x, y: skier.y + descent, heading, speed, time: skier.time + taken })
}

// Skidding never pays: no skis leave a turn faster than a pair that can carve it.
pub proof fn carving_is_fastest(course: Course, carvers: Skis, skier: Skier, turn: Turn) {
  require turn.from == skier.heading, not is_tighter_than(turn, carvers.carving_radius)
  require (turn.to - turn.from).abs() <= turning_limit(course.skis, turn.descent)

  claim if step(course, skier, turn.to, turn.descent) returns own
      and own is :moved(next)
      and step(Course { ..course, skis: carvers }, skier, turn.to, turn.descent) returns other {
    other is :moved(carved)
      and carved.x == next.x
      and carved.speed >= next.speed
      and (carved.speed > next.speed) == is_tighter_than(turn, course.skis.carving_radius)
  }
}

// Skating only makes a difference to a step with no rise outside the level squares, which would
// have ended below 2 m/s or stopped him. It never takes him above 2 m/s, or off the line that he
// steers.
pub proof fn skating_is_limited(course: Course, skier: Skier, turn: Turn) {
  require turn.from == skier.heading, not course.may_skate
  require (turn.to - turn.from).abs() <= turning_limit(course.skis, turn.descent)

  claim if step(course, skier, turn.to, turn.descent) returns glided
      and step(Course { ..course, may_skate: true }, skier, turn.to, turn.descent) returns skated
      and skated != glided
      and skated is :moved(next) {
    next.speed <= 2_000_000
      and not course.slope.rises_outside_level_squares(skier.place(), next.place())
      and (glided == :halted(:stopped)
        or glided is :moved(slow) and slow.speed < 2_000_000 and slow.place() == next.place())
  }
}

// On a step with no rise outside the level squares, a skater who carves is never stopped or left
// below 2 m/s. Nor is one who skids, if carving would have left him above it.
pub proof fn skating_keeps_up_speed(course: Course, skier: Skier, turn: Turn, to: Place) {
  require turn.from == skier.heading, course.may_skate
  require (turn.to - turn.from).abs() <= turning_limit(course.skis, turn.descent)
  require to.x == skier.x + turn.drift(), to.y == skier.y + turn.descent
  require to.x <= course.slope.width, to.y <= course.slope.length, skier.x <= course.slope.width
  require not course.slope.rises_outside_level_squares(skier.place(), to)

  claim if step(course, skier, turn.to, turn.descent) returns outcome
      and (not is_tighter_than(turn, course.skis.carving_radius)
        or glide(course.slope, skier, turn, to.x).speed > 2_000_000) {
    outcome is :moved(next) and next.place() == to and next.speed >= 2_000_000
  }
}
