// Courses that several modules' tests share.
import ./course { Course, Gate, Side, Skis }
import ./slope { Slope, metre }

pub fn gate(x: Int, y: Int, side: Side) -> Gate { Gate { x: x * metre, y: y * metre, side } }

// An even slope that's 40 m wide, with the start in the middle. Its sizes are in metres.
pub fn even_course(length: Int, drop: F64, gates: [Gate] = []) -> Course {
  heights: List<F64> = [drop, drop, 0.0, 0.0]
  Course {
    name: "Test",
    slope: Slope { width: 40 * metre, length: length * metre, columns: 2, rows: 2, heights },
    start: 20 * metre,
    gates,
    skis: Skis { carving_radius: 10 * metre, waste: 600 },
  }
}
