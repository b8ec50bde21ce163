// Plays short passages frame by frame, while the actors skip lines and the clappers drop a beat.

import ../src/samples { cue, curtain, edge_lift, line, revolve, skipped, suppon }
import ../src/sheet { Clash, Cue, Mark, Point, Scene, Sheet }
import ./runs { Run, at_line_1, first_beat, four_lines }

// A second scene starts at line 2, and lists only the revolve.
fn two_scenes(cues: [Cue]) -> Sheet {
  var sheet = four_lines(cues)
  sheet.scenes.push(Scene { start: line(2), machines: [revolve] })
  sheet
}

test "a lift comes back to the floor for a scene that doesn't list it" {
  lift = each(suppon, edge_lift)
  var run = at_line_1(two_scenes([
    cue(1, lift, -2400),
    Cue { point: first_beat, machine: lift, target: 0 },
  ]))
  expect run.calls_until(80) == [(25_000, :standby(0)), (28_000, :standby(1)), (40_000, :go(0))]
  expect run.line_at(80, each(2, 3)) == :skipped_ahead
  expect run.calls_until(90) == [(80_000, :go(1))] and run.positions[lift] == 0
}

test "a lift that never left the floor isn't moved" {
  var run =
    at_line_1(two_scenes([cue(2, suppon, -2400), cue(2, edge_lift, -2400), cue(3, suppon, 0)]))
  expect run.line_at(50, 4) == :skipped_ahead
  expect run.calls_until(90) == [
    (50_000, skipped(0, :superseded)),
    (50_000, skipped(1, :not_needed)),
    (50_000, skipped(2, :already_in_place)),
  ]
}

// It's 80 seconds, and the edge lift's trip down and up has been answered and is waiting behind a
// turn that ends at 85.
fn behind_long_turn(later_cues: [Cue] = []) -> Run {
  cues = [cue(1, revolve, 180), cue(1, edge_lift, -2400), cue(1, edge_lift, 0)] + later_cues
  var run = at_line_1(four_lines(cues))
  run.durations_ms[0] = 45_000
  expect run.calls_until(80).last() == (40_000, :go(0))
  run
}

test "a dropped beat skips no cue whose line was spoken" {
  var run = behind_long_turn()
  expect run.line_at(80, 2) == :skipped_ahead
  expect run.calls_until(100) == [(85_000, :go(1)), (87_000, :go(2))]
}

test "the cues on a dropped beat are still judged, by where the late ones leave their machines" {
  var run = behind_long_turn([
    Cue { point: first_beat, machine: edge_lift, target: 500 },
    Cue { point: first_beat, machine: edge_lift, target: 0 },
  ])

  expect run.line_at(80, 2) == :skipped_ahead
  expect run.calls_until(100) == [
    (80_000, skipped(3, :superseded)),
    (80_000, skipped(4, :already_in_place)),
    (85_000, :go(1)),
    (87_000, :go(2)),
  ]
}

test "skipping a line reconsiders the cues that are late" {
  var run = behind_long_turn()
  expect run.line_at(80, 3) == :skipped_ahead
  expect run.calls_until(100)
    == [(80_000, skipped(1, :superseded)), (80_000, skipped(2, :already_in_place))]
}

test "a beat that's dropped before the first line skips no cue at the top of the show" {
  var sheet = four_lines([cue(0, suppon, -2400), cue(0, suppon, 0)])
  sheet.script.insert(0, Mark { point: Point { line: 0, beat: 1 }, planned_ms: 500 })
  var run = Run.new(sheet)
  run.answer_ms = 2000
  expect run.line_at(1, 1) == :skipped_ahead
  expect run.calls_until(10) == [(0, :standby(0)), (0, :standby(1)), (2000, :go(0)), (4000, :go(1))]
}

// Line 2 closes the curtain, turns the stage and opens the curtain.
fn scene_change(take sheet: Sheet, take clashes: List<Clash>) -> Sheet {
  sheet.machines[curtain].opening = 100
  Sheet { ..sheet, clashes, cues: [cue(2, curtain, 0), cue(2, revolve, 180), cue(2, curtain, 100)] }
}

const curtain_clash = Clash { first: curtain, second: revolve }

test "a curtain that clashes with the revolve closes for a missed turn, and opens again" {
  clash = each(curtain_clash, Clash { first: revolve, second: curtain })
  var run = at_line_1(scene_change(each(four_lines([]), two_scenes([])), [clash]))
  expect run.line_at(50, 3) == :skipped_ahead
  expect run.calls_until(90) == [
    (50_000, :standby(0)),
    (50_000, :standby(1)),
    (50_000, :standby(2)),
    (52_000, :go(0)),
    (54_000, :go(1)),
    (56_000, :go(2)),
  ]
}

test "any other curtain stays open for a missed turn" {
  clashes: List<Clash> = each([], [Clash { first: curtain, second: suppon }])
  var run = at_line_1(scene_change(four_lines([]), clashes))
  expect run.line_at(50, 3) == :skipped_ahead
  expect run.calls_until(90) == [
    (50_000, skipped(0, :superseded)),
    (50_000, :standby(1)),
    (50_000, skipped(2, :already_in_place)),
    (52_000, :go(1)),
  ]
}

test "a curtain doesn't close for a turn that was cut" {
  var run = at_line_1(scene_change(four_lines([]), [curtain_clash]))
  run.wait_for(45)
  run.caller.cut(1)
  expect run.line_at(50, 3) == :skipped_ahead
  expect run.calls_until(90) == [
    (45_000, skipped(1, :cut)),
    (50_000, skipped(0, :superseded)),
    (50_000, skipped(2, :already_in_place)),
  ]
}
