// What the coach sets: the slope, the gates, the skis, and whether the skiers may skate.
import ./slope { Distance, Place, Slope, metre }

// A skier has to keep this far from a pole, to have both skis on one side of it.
pub const clearance = 200

// A gate's opening is this far to the side of its pole. It has to be on the slope, and the search
// looks around it.
pub const opening_room = 500

// As seen from the finish, looking up the hill. `sign` is that of a move or a heading toward it.
pub table Side | sign: Int {
  left         | -1
  right        | 1
}

// A turning pole, and the side to pass it on.
pub data Gate { x: Distance, y: Distance, side: Side }

pub fn Gate.pole(self) -> Place { Place { x: @x, y: @y } }

// Returns how far `x` is from the pole, which is negative on the wrong side.
pub fn Gate.room(self, x: Distance) -> Int { @side.sign * (x - @x) }

pub fn Gate.opening(self) -> Int { @x + @side.sign * opening_room }

pub type Radius = Int where metre <= it <= 1000 * metre

// The share of the speed that a degree of skid wastes, in thousandths of a percent.
pub type Waste = Int where 1 <= it <= 100_000

pub data Skis { carving_radius: Radius, waste: Waste }

// The start is on the slope's top edge, and the finish is its whole bottom edge.
pub data Course {
  name: Text,
  slope: Slope,
  start: Distance,
  gates: List<Gate>,
  skis: Skis,
  may_skate: Bool = false,
}
  where start <= slope.width,
    every gate in gates { 0 < gate.y < slope.length },
    every i in 1..gates.size { gates[i - 1].y < gates[i].y }

// The levels where a run is timed: each gate's, and then the finish.
pub fn Course.checkpoints(self) -> List<Distance> {
  var levels = @gates.map(gate => gate.y)
  levels.push(@slope.length)
  levels
}

// The level of one of those, counting from 0.
pub fn Course.checkpoint(self, number: Size) -> Distance {
  @gates.get(number)?.y else @slope.length
}

test "room is measured toward the side to pass on" {
  expect Gate { x: 5000, y: 1, side: :left }.room(4000) == 1000
  expect Gate { x: 5000, y: 1, side: :right }.room(4000) == -1000
}

test "the opening clears the pole" (gate: Gate) {
  if Distance.of(gate.opening()) is some(x) { expect gate.room(x) >= clearance }
}
