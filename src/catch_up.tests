import ./samples { cue, curtain, edge_lift, line, revolve, sheet_with, suppon }
import ./sheet { Clash, Cue, Machine, Scene, top }

const inner_revolve = 4

// A show with a second revolve, whose scenes start at lines 0, 5 and 9. The first uses the other
// four machines.
type Show {
  cues: List<Cue>,
  second_uses: List<Int> = [revolve, edge_lift, suppon, curtain],
  third_uses: List<Int> = [],
  clashes: List<Clash> = [],
  // Where the actors are before they jump.
  from: Point = top,
  // Any other cue is waiting, and any other machine is at rest at 0.
  statuses: List<(Int, Status)> = [],
  readings: List<(Int, Reading)> = [],
}

// Returns each cue's reason to be skipped, or none if it's kept.
fn Show.jump_to(self, number: u32) -> List<SkipReason?> {
  var sheet = Sheet { ..sheet_with(@cues), clashes: @clashes }
  sheet.machines.push(Machine { kind: :revolve, operator: revolve })
  sheet.scenes.push(Scene { start: line(5), machines: @second_uses })
  sheet.scenes.push(Scene { start: line(9), machines: @third_uses })

  var statuses = List.filled(@cues.size, Status.waiting)
  var readings = List.filled(sheet.machines.size, Reading.resting(0))
  for (index, status) in @statuses { statuses[index] = status }
  for (index, reading) in @readings { readings[index] = reading }

  jump = Jump { from: @from, to: line(number) }
  var to_announce: List<SkipReason?> = List.filled(@cues.size, none)
  skip_needless_cues(Plan.new(sheet), edit statuses, edit to_announce, readings, jump)
  statuses.map(status => if status is :skipped(reason) { some(reason) } else { none })
}

test "only a machine's last missed movement is kept" {
  show = Show { cues: [cue(1, suppon, -900), cue(2, revolve, 90), cue(3, suppon, -400)] }
  expect show.jump_to(5) == [:superseded, none, none]
}

test "a movement that no remaining scene uses is skipped" {
  show = Show { cues: [cue(1, suppon, -900), cue(2, revolve, 90)], second_uses: [revolve] }
  expect show.jump_to(4) == [none, none]
  expect show.jump_to(5) == [:not_needed, none]
  expect show.jump_to(9) == [:not_needed, :not_needed]
}

test "a movement is kept for a later scene, unless the machine is moved again before it" {
  show = Show { cues: [cue(1, suppon, -900)], second_uses: [], third_uses: [suppon] }
  expect show.jump_to(5) == [none]

  moved_again = Show { ..show, cues: [cue(1, suppon, -900), cue(8, suppon, -400)] }
  expect moved_again.jump_to(5) == [:not_needed, none]
  expect Show { ..moved_again, statuses: [(1, :skipped(:cut))] }.jump_to(5) == [none, :cut]
}

test "a lift still goes down if the scene opens with it rising" {
  expect Show { cues: [cue(2, suppon, -900), cue(5, suppon, 0)] }.jump_to(5) == [none, none]
}

test "a machine that's already in place isn't moved" {
  show = Show { cues: [cue(1, curtain, 100), cue(2, curtain, 0)] }
  expect show.jump_to(5) == [:superseded, :already_in_place]

  reading: Reading = each(:moving, :unknown, :resting(1))
  expect Show { ..show, readings: [(curtain, reading)] }.jump_to(5) == [:superseded, none]
}

test "a machine under way is judged by where it's going" {
  cues: List<Cue> = [cue(1, suppon, -900), cue(2, suppon, 0), cue(3, suppon, -900)]
  show = Show { cues, statuses: [(0, :running)] }
  expect show.jump_to(3) == [none, none, none]
  expect show.jump_to(5) == [none, :superseded, :already_in_place]
}

test "an edge lift comes back for a turn that's kept, and only for one that's kept" {
  show = Show {
    cues: [cue(2, edge_lift, 0), cue(3, revolve, 180), cue(4, edge_lift, -900)],
    readings: [(edge_lift, :resting(-900))],
  }

  expect show.jump_to(5) == [none, none, none]
  expect Show { ..show, second_uses: [revolve] }.jump_to(5) == [none, none, :not_needed]
  expect Show { ..show, second_uses: [edge_lift] }.jump_to(5)
    == [:superseded, :not_needed, :already_in_place]
}

test "an edge lift that no scene uses still comes back for a turn that's yet to come" {
  show = Show {
    cues: [cue(2, edge_lift, 0), cue(11, revolve, 180)],
    second_uses: [],
    readings: [(edge_lift, :resting(-900))],
  }

  expect show.jump_to(5) == [none, none]
}

test "only a lift's movement exactly to the floor is kept though no scene lists it" {
  lift = each(edge_lift, suppon)
  show = Show {
    cues: [cue(1, lift, 0), cue(1, curtain, 0), cue(1, revolve, 0)],
    second_uses: [],
    readings: [(lift, :resting(-900)), (curtain, :resting(100)), (revolve, :resting(90))],
  }

  expect show.jump_to(5) == [none, :not_needed, :not_needed]
  expect Show { ..show, cues: [cue(1, lift, each(-1, 1))] }.jump_to(5) == [:not_needed]
  expect Show { ..show, cues: [cue(1, lift, 0), cue(6, lift, -900)] }.jump_to(5) == [none, none]
  expect Show { ..show, cues: [cue(1, lift, 0), cue(2, lift, 500)] }.jump_to(5)
    == [:superseded, :not_needed]
}

test "cues that were due are missed only if a line is skipped" {
  beat = Point { line: 4, beat: 1 }
  on_beat = [-900, 0].map(target => Cue { point: beat, machine: suppon, target: i32(target) })
  show = Show { cues: [cue(1, curtain, 100), cue(4, curtain, 0)] + on_beat, from: line(4) }
  expect show.jump_to(5) == [none, none, :superseded, :already_in_place]
  expect Show { ..show, from: beat }.jump_to(5) == [none, none, none, none]
  expect Show { ..show, from: each(line(4), beat) }.jump_to(6)
    == [:superseded, :already_in_place, :superseded, :already_in_place]
}

test "a curtain is kept for a turn only of the revolve that it clashes with" {
  show = Show {
    cues: [cue(1, curtain, 100), cue(2, revolve, 90), cue(3, curtain, 50)],
    second_uses: [revolve],
    clashes: [Clash { first: curtain, second: revolve }],
  }

  expect show.jump_to(5) == [none, none, none]
  expect Show { ..show, second_uses: [] }.jump_to(5) == [:superseded, :not_needed, none]
  expect Show { ..show, clashes: [Clash { first: curtain, second: inner_revolve }] }.jump_to(5)
    == [:superseded, none, none]
  expect Show { ..show, clashes: [Clash { first: curtain, second: suppon }] }.jump_to(5)
    == [:superseded, none, :not_needed]
}

test "a curtain's cue serves the turns up to its next one that isn't over" {
  show = Show {
    cues: [
      cue(1, curtain, 100),
      cue(1, revolve, 90),
      cue(2, curtain, 0),
      cue(2, curtain, 100),
      cue(3, revolve, 180),
      cue(4, curtain, 0),
    ],
    clashes: [Clash { first: curtain, second: revolve }],
  }

  expect show.jump_to(5) == [:superseded, :superseded, :superseded, none, none, none]
  expect Show { ..show, readings: [(curtain, :resting(100))] }.jump_to(5)
    == [:superseded, :superseded, :superseded, :already_in_place, none, none]

  // An earlier skip left the first cue to stand in for the fourth.
  statuses: List<(Int, Status)> = [(2, :skipped(:superseded)), (3, :skipped(:already_in_place))]
  expect Show { ..show, statuses }.jump_to(5)
    == [none, :superseded, :superseded, :already_in_place, none, none]
}

test "a small lift that clashes with the revolve isn't kept for a turn" {
  show = Show {
    cues: [cue(1, suppon, each(0, 500)), cue(2, revolve, 90), cue(3, suppon, -900)],
    second_uses: [revolve],
    clashes: [Clash { first: suppon, second: revolve }],
  }

  expect show.jump_to(5) == [:superseded, none, :not_needed]
}
