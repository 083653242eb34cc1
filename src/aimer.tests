import ./course { Side }
import ./physics { cosine, sine }
import ./samples { even_course, gate }

// How far a skier's straight line passes from a pole, which is negative on the wrong side.
fn room_on_line(pole: Gate, skier: Skier) -> F64 {
  right =
    F64(skier.x - pole.x) * cosine(skier.heading) + F64(pole.y - skier.y) * sine(skier.heading)
  if pole.side == :right { right } else { -right }
}

// A skier at the start, and a pole that's `across` millimetres from him toward its open side.
fn facing(side: Side, across: Int, down: Int) -> (Gate, Skier) {
  skier = physics.at_start(even_course(60, 14.0))
  (Gate { x: skier.x + across * toward(side), y: down, side }, skier)
}

fn toward(side: Side) -> Int {
  if side == :right { 1 } else { -1 }
}

test "he passes 0.3 m from the pole of each gate that he can reach" {
  course = even_course(60, 14.0, [gate(23, 15, :right), gate(17, 30, :left), gate(22, 45, :right)])
  run = ski(course)
  expect run.halt is none and run.end().heading == 0
  for target in course.gates {
    expect run.at_level(target.y) is some(skier) and room_on_line(target, skier).is_near(300.0, 2.0)
  }
}

test "he wants the line that's 0.3 m from the pole, or else the limit that's nearest to it" {
  across = each(-20_000, -3000, -1500, -301, -100, 0, 100, 301, 1500, 3000, 20_000)
  (pole, skier) = facing(each(Side.all), across, each(1, 150, 290, 301, 1000, 9000, 60_000))
  if across * across + pole.y * pole.y <= 300 * 300 { return }

  heading = heading_past(pole, skier)
  room = room_on_line(pole, Skier { ..skier, heading })
  match heading * toward(pole.side) {
    980_000 => expect across > -300 and room < 300.0
    -980_000 => expect across < 0 and room > 300.0
    else => expect room.is_near(300.0, 0.1)
  }
}

// The poles are at corners of 3-4-5 triangles.
test "within 0.3 m of the pole, he turns his bearing by a right angle" {
  (across, down, wanted) = each((-160, 120, 600_000), (-120, 160, 800_000), (-240, 180, 600_000))
  (pole, skier) = facing(each(Side.all), across, down)
  expect heading_past(pole, skier) == wanted * toward(pole.side)
}

test "where his line would go straight across or up the hill, he wants the limit on that side" {
  (across, down) = each((0, 200), (200, 10), (160, 120), (400, 100), (5000, 1))
  (pole, skier) = facing(each(Side.all), across, down)
  expect heading_past(pole, skier) == 980_000 * toward(pole.side)
}

test "he takes no notice of the gate after next" {
  one = ski(even_course(60, 14.0, [gate(23, 15, :right), gate(12, 30, :left)]))
  other = ski(even_course(60, 14.0, [gate(23, 15, :right), gate(30, 30, :right)]))
  expect one.points[..16] == other.points[..16] and one.points[16] != other.points[16]
}
