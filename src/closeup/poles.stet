// Draws the poles on a panel's map, and finds room for their numbers. The units are millimetres on
// the paper.
import markup
import ../course { Side }
import ../svg { Point, between, number }
import ./marks
import ./view { is_on_map }

const own_radius = 0.75
const other_radius = 0.5

// A flag tapers to its pole, and is longer for each digit of its number.
const flag_taper = 3.0
const flag_blank_length = 4.2
const flag_digit_length = 1.9
const flag_half_height = 2.0
const flag_outline = 0.2

// Another pole's number is plain type of this size, and begins this far from the pole.
const type_size = 2.8
const number_gap = 0.9

// These are shares of the type's size. A digit's width and half of a line's height are generous,
// since the viewer picks the font. A digit looks centred with its baseline that far below a level.
const digit_width = 0.63
const half_line_height = 0.59
const baseline_drop = 0.33

// `label` is its gate's number, and `side` is the open one.
pub data Pole { at: Point, side: Side, label: Text }

// How far a flag with this label reaches from its pole.
pub fn flag_length(label: Str) -> F64 { flag_blank_length + flag_digit_length * F64(label.size) }

// How far toward the right a distance on the closed side is.
fn Pole.on_closed_side(self, distance: F64) -> F64 { F64(-@side.sign) * distance }

// The panel's own pole has a flag. As in the animation, it hangs on the closed side.
pub fn Pole.flag(self) -> Html {
  (near, far) = (@on_closed_side(flag_taper), @on_closed_side(flag_length(@label)))
  (top, bottom) = (-flag_half_height, flag_half_height)
  outline = number(flag_outline).trim_prefix("0")
  """
    <g transform="translate({@at.written()})">
    <path d="M0 0 {near} {top} {number(far)} {top} {number(far)} {bottom} {near} {bottom}z" fill="#fff" stroke="#000" stroke-width="{outline}"/>
    <text x="{number((near + far) / 2.0)}" y="1.1" font-size="3" font-weight="700" text-anchor="middle">{@label}</text>
    </g>
    """
}

pub fn Pole.black_dot(self) -> Html {
  "<circle class=\"pole\" transform=\"translate({@at.written()})\" r=\"{own_radius}\"/>"
}

// A small grey dot for each other pole, with its number if that fits on the map. A number keeps
// clear of the flag, the poles, the earlier numbers, and the skiers' marks, which are at `marked`.
pub fn draw_others(others: [Pole], own: Pole, marked: [Point]) -> Html {
  var taken: List<Area> = [own.flag_area()]
  taken.extend(marked.map(at => around(at, marks.reach)))
  taken.extend(others.map(pole => around(pole.at, other_radius)))

  var parts = List<Html>()
  for pole in others {
    parts.push(pole.grey_dot())
    area = pole.number_area()
    if is_on_map(area.low) and is_on_map(area.high) and not taken.any(used => used.overlaps(area)) {
      taken.push(area)
      parts.push(plain_number(pole.label, area))
    }
  }

  "{parts}"
}

fn Pole.grey_dot(self) -> Html {
  """
    <circle class="other-pole" transform="translate({@at.written()})" r="{other_radius}" fill="#666"/>
    """
}

fn plain_number(label: Str, area: Area) -> Html {
  centre = between(area.low, area.high, 0.5)
  """
    <text class="other-number" x="{number(centre.x)}" y="{number(centre.y + baseline_drop * type_size)}" font-size="{type_size}" text-anchor="middle">{label}</text>
    """
}

// This takes in the pole, and the outer half of the flag's outline.
fn Pole.flag_area(self) -> Area {
  edge = flag_outline / 2.0
  @beside(-own_radius, flag_length(@label) + edge, flag_half_height + edge)
}

fn Pole.number_area(self) -> Area {
  length = digit_width * type_size * F64(@label.size)
  @beside(number_gap, number_gap + length, half_line_height * type_size)
}

// What lies from `near` to `far` on the closed side, and within `reach` of the pole's level.
fn Pole.beside(self, near: F64, far: F64, reach: F64) -> Area {
  (one, other) = (@at.x + @on_closed_side(near), @at.x + @on_closed_side(far))
  Area {
    low: Point { x: min(one, other), y: @at.y - reach },
    high: Point { x: max(one, other), y: @at.y + reach },
  }
}

// A rectangle on the paper, from its top left corner to its bottom right.
data Area { low: Point, high: Point }

fn Area.overlaps(self, other: Area) -> Bool {
  @low.x < other.high.x
    and other.low.x < @high.x
    and @low.y < other.high.y
    and other.low.y < @high.y
}

fn around(at: Point, reach: F64) -> Area {
  Area {
    low: Point { x: at.x - reach, y: at.y - reach },
    high: Point { x: at.x + reach, y: at.y + reach },
  }
}
