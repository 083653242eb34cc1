// Courses that several modules' tests share.
import ./course { Course, Gate, Side, Skis }
import ./slope { Extent, Slope, metre }

pub fn gate(x: Int, y: Int, side: Side) -> Gate { Gate { x: x * metre, y: y * metre, side } }

// The heights are in metres, row after row.
pub fn ground(width: Extent, length: Extent, columns: Size, heights: [F64]) -> Slope {
  Slope { width, length, columns, rows: heights.size / columns, heights }
}

// The start is in the middle, and the skis are ordinary ones.
pub fn course_on(slope: Slope, gates: [Gate] = []) -> Course {
  Course {
    name: "Test",
    slope,
    start: slope.width / 2,
    gates,
    skis: Skis { carving_radius: 10 * metre, waste: 600 },
  }
}

// It's 40 m wide, and its length is in metres.
pub fn uneven_course(length: Int, columns: Size, heights: [F64], gates: [Gate] = []) -> Course {
  course_on(ground(40 * metre, length * metre, columns, heights), gates)
}

pub fn even_course(length: Int, drop: F64, gates: [Gate] = []) -> Course {
  uneven_course(length, 2, [drop, drop, 0.0, 0.0], gates)
}

// The first two gates come so close together that the aimer passes the second on the wrong side.
// The planner gets through both. Any others are below them.
pub fn aimer_trap(later: [Gate] = []) -> Course {
  even_course(30, 9.0, [gate(26, 12, :right), gate(25, 15, :left)] + later)
}
