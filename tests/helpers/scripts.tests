// The scripts that many tests use, and the types from which others are generated.

import sendtwice { Request }

pub const a_alone: List<Request<Int>> = [Request { key: "a", body: 1, altered: [9] }]

pub const a_and_b: List<Request<Int>> = [
  Request { key: "a", body: 1 },
  Request { key: "b", body: 2 },
]

// There are few values, so that requests often look alike and times often tie.
pub type Small = Int where 0 <= it <= 3
pub type Hours = Int where 1 <= it <= 5

// `is_payment` is for handlers that have two kinds of request.
pub data Line { value: Small, pause: Small, is_payment: Bool }
pub type Lines = List<Line> where 1 <= it.size <= 4

// Returns requests with the keys r0, r1 and so on, whose pauses are counted in that unit.
pub fn script_with<Body: Copy + Owned>(
  lines: [Line],
  unit: Duration,
  altered: Body,
  body_of: fn(Line) -> Body,
) -> List<Request<Body>> {
  List.filled_by(lines.size, at => {
    Request {
      key: "r{at}",
      body: body_of(lines[at]),
      pause: lines[at].pause * unit,
      altered: [altered],
    }
  })
}

// Does the same, with each line's value as its body.
pub fn script_of(lines: [Line], unit: Duration = 1s) -> List<Request<Int>> {
  script_with(lines, unit, 9, line => Int(line.value))
}
