// A small theatre that the tests share, and short ways to write its cues and calls.

import ../cuecaller { Call, Skip }
import ./sheet { Cue, Machine, Mark, Operator, Point, Position, Scene, Sheet, top }
import ./status { SkipReason }

// The suppon is the small lift in the walkway. These are the machines of hosts/cpp/play.hpp, which
// calls its edge lift the great lift. Each has an operator of its own, with the same number.
pub const revolve = 0
pub const edge_lift = 1
pub const suppon = 2
pub const curtain = 3

pub fn line(number: u32) -> Point { Point { line: number } }

pub fn cue(number: u32, machine: Int, target: Position) -> Cue {
  Cue { point: line(number), machine, target }
}

pub fn skipped(index: Int, reason: SkipReason) -> Call { :skip(Skip { cue: index, reason }) }

// A script without beats, in which line 1 and each line after it take this many seconds.
pub fn even_lines(count: Size, seconds: u32) -> List<Mark> {
  List.filled_by(count, at => Mark {
    point: line(u32(at + 1)),
    planned_ms: u32(at + 1) * seconds * 1000,
  })
}

// Lines 1 to 12 are 10 seconds apart, and line 4 has beats 2 and 4 seconds after it. There's one
// scene, which uses every machine, and every operator wants 15 seconds' warning.
pub fn sheet_with(cues: [Cue]) -> Sheet {
  var script = List<Mark>()
  for number in 1..=12 {
    for beat in 0..=(if number == 4 { 2 } else { 0 }) {
      point = Point { line: u32(number), beat: u32(beat) }
      script.push(Mark { point, planned_ms: u32(number * 10_000 + beat * 2000) })
    }
  }

  Sheet {
    operators: List.filled(4, Operator { warning_ms: 15_000 }),
    machines: [
      Machine { kind: :revolve, operator: revolve, tolerance: 1 },
      Machine { kind: :edge_lift, operator: edge_lift, tolerance: 5 },
      Machine { kind: :lift, operator: suppon, tolerance: 5 },
      Machine { kind: :curtain, operator: curtain },
    ],
    script,
    scenes: [Scene { start: top, machines: [revolve, edge_lift, suppon, curtain] }],
    cues,
  }
}
