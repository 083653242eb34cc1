// Race times, in whole hundredths of a second.
import ./physics { Microseconds }

pub type Hundredths = Int where it >= 0

// As a race clock does, this drops what's below a hundredth and doesn't round it.
pub fn clock_reading(time: Microseconds) -> Hundredths {
  claim result * 10_000 <= time < (result + 1) * 10_000

  time / 10_000
}

// Returns the time of each section, from the clock's reading at the end of each. Timing the
// sections separately would lose part of a hundredth in each, and they wouldn't add up.
pub fn sections(splits: [Hundredths]) -> List<Int> {
  claim result.size == splits.size
  claim every i in 0..splits.size { result[..i + 1].sum() == splits[i] }
  claim result.sum() == (splits.last() else 0)

  var times = List<Int>(), previous = 0
  for split in splits {
    times.push(split - previous)
    previous = split
  }

  times
}

pub fn in_seconds(hundredths: Int) -> Text {
  sign = if hundredths < 0 { "-" } else { "" }
  "{sign}{hundredths.abs() / 100}.{(hundredths.abs() % 100).zero_pad(2)}"
}

// Like `in_seconds`, with a plus sign for a skier who's behind.
pub fn as_gap(hundredths: Int) -> Text {
  if hundredths > 0 { "+{in_seconds(hundredths)}" } else { in_seconds(hundredths) }
}

test "three sections of 1.006 s add up to the finishing time" {
  splits = [1_006_000, 2_012_000, 3_018_000].map(time => clock_reading(time))
  expect sections(splits) == [100, 101, 100]
}

expect [0, 7, 1230, -5].map(time => in_seconds(time)) == ["0.00", "0.07", "12.30", "-0.05"]
expect [105, 0, -5].map(gap => as_gap(gap)) == ["+1.05", "0.00", "-0.05"]
