// Makes random shows that can be played from their opening positions.

import random
import ../src/sheet {
  Clash, Cue, Kind, Machine, Mark, Operator, Point, Position, Scene, Sheet, top,
}

// There are few, so that a machine is often sent where it already is.
const positions: [Position; 3] = [0, 90, 180]

pub fn random_show(edit rng: random.Rng) -> Sheet {
  operators =
    List.filled_by(1 + rng.below(3), _ => Operator { warning_ms: u32(rng.below(30) * 1000) })

  // There's always a revolve and an edge lift, and may be several of each.
  var kinds: List<Kind> = [:revolve, :edge_lift]
  for _ in 0..rng.below(5) { kinds.push(Kind.all[rng.below(4)]) }
  rng.shuffle(edit kinds)
  machines = kinds.map(kind => Machine {
    kind,
    operator: rng.below(operators.size),
    tolerance: u32(rng.below(6)),
    opening: positions[rng.below(3)],
  })

  clashes = List.filled_by(rng.below(4), _ => Clash {
    first: rng.below(kinds.size),
    second: rng.below(kinds.size),
  })

  script = random_script(edit rng)
  points = [top] + script.map(mark => mark.point)
  scenes = random_scenes(edit rng, points, kinds.size)
  cues = random_cues(edit rng, points, kinds, machines.map(machine => machine.opening))
  Sheet { operators, machines, clashes, script, scenes, cues }
}

// Line numbers have gaps, beats may come before the first line, and marks may be planned together.
// Times are whole seconds.
fn random_script(edit rng: random.Rng) -> List<Mark> {
  var script = List<Mark>(), point = top, planned_ms: u32 = 0
  for _ in 0..16 {
    point = if rng.below(3) == 0 {
      Point { ..point, beat: point.beat + 1 }
    } else {
      Point { line: point.line + u32(1 + rng.below(2)) }
    }

    planned_ms += u32(rng.below(8) * 1000)
    script.push(Mark { point, planned_ms })
  }

  script
}

fn random_scenes(edit rng: random.Rng, points: [Point], machine_count: Int) -> List<Scene> {
  var scenes = List<Scene>()
  for start in points {
    if start != top and rng.below(3) > 0 { continue }

    var machines = List<Int>()
    for machine in 0..machine_count {
      if rng.below(2) == 0 { machines.push(machine) }
    }

    scenes.push(Scene { start, machines })
  }

  scenes
}

// Each edge lift that's off the floor is brought back before a turn.
fn random_cues(
  edit rng: random.Rng,
  points: [Point],
  kinds: [Kind],
  starts: [Position],
) -> List<Cue> {
  var cues = List<Cue>(), planned = copy starts
  for point in points {
    for _ in 0..rng.below(4) {
      (machine, target) = (rng.below(kinds.size), positions[rng.below(3)])
      for lift, kind in kinds {
        if kinds[machine] is :revolve and kind is :edge_lift and planned[lift] != 0 {
          cues.push(Cue { point, machine: lift, target: 0 })
          planned[lift] = 0
        }
      }

      cues.push(Cue { point, machine, target })
      planned[machine] = target
    }
  }

  cues
}
