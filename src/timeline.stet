// Plays the race in a loop, at its real speed. A viewer that can't animate shows how it ended.
import markup
import ./physics { Microseconds }
import ./slope
import ./svg { number }
import ./track { Track }

const pause_before = 1_000_000
const pause_after = 4_000_000

// `end` is when the last skier has finished or halted.
pub data Timeline { end: Microseconds }

fn Timeline.length(self) -> Int { pause_before + @end + pause_after }

// How far through the loop a time on the race's clock is.
fn Timeline.share(self, time: Microseconds) -> F64 { F64(pause_before + time) / F64(@length()) }

table Property | opening: Str {
  translate    | `animateTransform attributeName="transform" type="translate"`
  rotate       | `animateTransform attributeName="transform" type="rotate"`
  scale        | `animateTransform attributeName="transform" type="scale"`
  height       | `animate attributeName="height"`
  opacity      | `animate attributeName="opacity" calcMode="discrete"`
}

data Frame { share: F64, value: List<F64> }

fn written(value: [F64]) -> Text { value.map(part => number(part)).join(" ") }

// Html refuses any text in an animation's values, so the tag is written by hand here. It's made
// from nothing but numbers and the table above.
fn Timeline.animation(self, property: Property, frames: [Frame]) -> Html {
  seconds = number(F64(@length()) / 1e6, 6)
  times = frames.map(frame => number(frame.share, 7)).join(";")
  values = frames.map(frame => written(frame.value)).join(";")
  markup.any_html(
    "<{property.opening} dur=\"{seconds}s\" repeatCount=\"indefinite\" keyTimes=\"{times}\" values=\"{values}\"/>"
  )
}

// Gives a property `values[i]` at the time that the skier is at the track's point `i`.
fn Timeline.follow(self, track: Track, property: Property, values: [List<F64>]) -> Html {
  require values.size == track.points.size

  var frames: List<Frame> = [Frame { share: 0.0, value: values[0] }]
  for i, skier in track.points {
    frames.push(Frame { share: @share(skier.time), value: values[i] })
  }

  frames.push(Frame { share: 1.0, value: values[values.size - 1] })
  @animation(property, frames)
}

// Moves `content` in time with a track. There's a value for each of the track's points.
pub fn Timeline.moved(self, track: Track, places: [svg.Point], content: Html) -> Html {
  @transformed(track, :translate, places.map(place => [place.x, place.y]), content)
}

// Like `moved`, with clockwise angles.
pub fn Timeline.rotated(self, track: Track, degrees: [F64], content: Html) -> Html {
  @transformed(track, :rotate, degrees.map(angle => [angle]), content)
}

// Like `moved`, with a factor that's used both across and down.
pub fn Timeline.scaled(self, track: Track, factors: [F64], content: Html) -> Html {
  @transformed(track, :scale, factors.map(factor => [factor]), content)
}

fn Timeline.transformed(
  self,
  track: Track,
  property: Property,
  values: [List<F64>],
  content: Html,
) -> Html {
  at_end = "{property.name}({written(values[values.size - 1])})"
  "<g transform=\"{at_end}\">{@follow(track, property, values)}{content}</g>"
}

// A rectangle that reaches down the map as far as the skier has got. Since he only ever goes down,
// clipping his track to it leaves just the part behind him.
pub fn Timeline.ground_covered(self, track: Track, width: F64) -> Html {
  depths: List<List<F64>> = track.points.map(skier => [slope.in_metres(skier.y)])
  """
    <rect x="-2" width="{width + 4.0}" height="{written(depths[depths.size - 1])}">{@follow(track, :height, depths)}</rect>
    """
}

// Shows `content` from one time until another, or else until the loop starts again.
pub fn Timeline.shown(self, from: Microseconds, until: Microseconds?, content: Html) -> Html {
  var frames: List<Frame> = [
    Frame { share: 0.0, value: [0.0] },
    Frame { share: @share(from), value: [1.0] },
  ]
  if until is some(time) { frames.push(Frame { share: @share(time), value: [0.0] }) }
  at_end = if until is none { 1 } else { 0 }
  "<g opacity=\"{at_end}\">{@animation(:opacity, frames)}{content}</g>"
}
