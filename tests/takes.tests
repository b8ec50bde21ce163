// Plays a scene change frame by frame, and takes it again.

import ../cuecaller { Call, Caller }
import ../src/plan { BadSheet }
import ../src/samples { cue, curtain, edge_lift, even_lines, revolve, sheet_with, skipped, suppon }
import ../src/sheet { Clash, Cue, Mark, Point, Sheet }
import ./runs { Run }

// Lines 1 to 6 are 20 seconds apart, and line 3 has a beat at 63 seconds.
fn scene_change() -> Sheet {
  beat = Point { line: 3, beat: 1 }
  var sheet = sheet_with([
    cue(1, edge_lift, -2400),
    cue(3, edge_lift, 0),
    Cue { point: beat, machine: revolve, target: 180 },
    cue(4, edge_lift, 1200),
    cue(5, suppon, -2400),
    cue(6, curtain, 0),
  ])

  sheet.machines[curtain].opening = 100
  sheet.clashes = [Clash { first: edge_lift, second: suppon }]
  sheet.script = even_lines(6, seconds: 20)
  sheet.script.insert(3, Mark { point: beat, planned_ms: 63_000 })
  sheet
}

// The show has run as planned through line 4, and it's 90 seconds.
fn after_line_4() -> Run {
  var run = Run.new(scene_change())
  for number in 1..=4 {
    expect run.line_at(u32(number * 20), u32(number)) == :advanced
    if number == 3 { expect run.beat_at(63) == :advanced }
  }

  expect run.calls_until(90).last() == (85_000, :standby(4))
  run
}

// A take from line 3 was asked for at 90 seconds, and it's now 91.
fn in_reset() -> Run {
  var run = after_line_4()
  expect run.take_at(90, 3) == [(6, edge_lift, 0), (7, revolve, 0), (8, edge_lift, -2400)]
  expect run.calls_until(91) == [
    (90_000, skipped(4, :new_take)),
    (90_000, :standby(6)),
    (90_000, :standby(7)),
    (90_000, :standby(8)),
    (90_100, :go(6)),
  ]

  run
}

// The calls that begin the take from line 3.
fn stage_set_at(ms: u32) -> List<(u32, Call)> {
  [(ms, :stage_set), (ms, :standby(1)), (ms, :standby(2))]
}

test "the stage is reset, and the passage is taken again" {
  var run = in_reset()
  expect run.caller.status(4) == :waiting and run.caller.waiting_for() == [revolve, edge_lift]
  expect run.calls_until(96) == [(92_100, :go(7)), (94_100, :go(8))]
  expect run.calls_until(200) == stage_set_at(96_100) and run.caller.waiting_for() == []
  expect run.line_at(200, 3) == :advanced and run.beat_at(203) == :advanced
  expect run.calls_until(220) == [(200_000, :go(1)), (203_000, :go(2)), (205_000, :standby(3))]
  expect run.caller.status(0) == :done
}

test "in a take, earlier lines are ignored and later ones are a skip ahead" {
  var run = in_reset()
  _ = run.calls_until(120)
  expect run.line_at(120, 2) == :ignored and run.beat_at(121) == :ignored
  expect run.line_at(130, 5) == :skipped_ahead
  expect run.calls_until(140) == [
    (130_000, :go(1)),
    (130_000, :standby(3)),
    (130_000, :standby(4)),
    (132_000, :go(2)),
    (134_000, :go(3)),
    (135_000, :standby(5)),
    (136_000, :go(4)),
  ]
}

test "a reset's turn is stopped when the lift slips, and resumes after an answer" {
  var run = in_reset()
  expect run.line_at(91, 3) == :ignored and run.beat_at(91) == :ignored
  expect run.take_at(91, 3) fails :movement_under_way
  expect run.calls_until(93) == [(92_100, :go(7))]

  (run.positions[edge_lift], run.positions[revolve]) = (-50, 90)
  expect run.take_at(94, 3) fails :movement_under_way
  expect run.calls_until(95) == [(93_000, :stop(revolve))]
  run.positions[edge_lift] = 0
  expect run.calls_until(96) == [] and run.caller.why_held(7) == :unanswered
  run.caller.report_ready(revolve, 7)
  expect run.calls_until(100) == [(96_000, :resume(7)), (98_000, :go(8))]
  expect run.calls_until(120) == stage_set_at(100_000)
}

test "a machine whose reset movement is cut need only be at rest" {
  var run = in_reset()
  run.caller.cut(8)
  expect run.calls_until(94) == [(91_000, skipped(8, :cut)), (92_100, :go(7))]
  expect run.calls_until(120) == stage_set_at(94_100) and run.positions[edge_lift] == 0
}

test "a machine that's moved by hand holds up the call until the take is asked for again" {
  var run = in_reset()
  run.positions[curtain] = 50
  expect run.calls_until(100) == [(92_100, :go(7)), (94_100, :go(8))]
  expect run.caller.waiting_for() == [curtain]
  expect run.take_at(100, 3) == [(9, curtain, 100)]
  expect run.calls_until(102) == [(100_000, :standby(9)), (100_100, :go(9))]
  expect run.calls_until(120) == stage_set_at(102_100)
}

test "a cut is still announced after a take, and the old answer doesn't count" {
  var run = after_line_4()
  run.caller.cut(4)
  run.is_answering = false
  expect run.take_at(90, 5) == []
  expect run.calls_until(100)
    == [(90_000, skipped(4, :cut)), (90_000, :stage_set), (90_000, :standby(4))]
  expect run.line_at(100, 5) == :advanced
  expect run.calls_until(104) == [] and run.caller.why_held(4) == :unanswered
}

test "a take can be from a line that the show hasn't reached" {
  var run = Run.new(scene_change())
  expect run.take_at(0, 6) fails :machine_not_at_rest
  for second in [0, 1] { expect run.take_at(u32(second), 99) fails :unknown_line }
  expect run.take_at(1, 6) == [(6, revolve, 180), (7, edge_lift, 1200), (8, suppon, -2400)]
  expect run.calls_until(1) == []
  expect run.calls_until(2).map(((_, call)) => call)
    == List.filled_by(5, index => skipped(index, :new_take))
      + [:standby(6), :standby(7), :standby(8), :go(6)]
  expect run.calls_until(60)
    == [(3100, :go(7)), (5100, :go(8)), (7100, :stage_set), (7100, :standby(5))]
}

test "a sheet is refused for an opening position that can't be played" {
  var turned = scene_change(), lowered = scene_change()
  turned.machines[revolve].opening = 360
  expect Caller.new(turned) fails BadSheet { mistake: :machine_angle_out_of_range, index: 0 }
  lowered.machines[edge_lift].opening = -2400
  lowered.cues.remove_range(0, 2)
  expect Caller.new(lowered) fails BadSheet { mistake: :cue_turns_with_lift_out, index: 0 }
}

test "after the show has ended, a take from the top runs as a new show would" {
  var run = after_line_4()
  for number in 5..=6 {
    expect run.line_at(u32(number * 20), u32(number)) == :advanced
  }

  _ = run.calls_until(130)
  run.caller.end_show()
  expect run.take_at(130, 0)
    == [(6, edge_lift, 0), (7, revolve, 0), (8, suppon, 0), (9, curtain, 100)]
  expect run.calls_until(200) == [
    (130_000, :standby(6)),
    (130_000, :standby(7)),
    (130_000, :standby(8)),
    (130_000, :standby(9)),
    (130_100, :go(6)),
    (130_100, :go(9)),
    (132_100, :go(7)),
    (132_100, :go(8)),
    (134_100, :stage_set),
    (139_100, :standby(0)),
  ]
}

test "ending the show during a reset skips what's left of it, and the call never comes" {
  var run = in_reset()
  run.caller.end_show()
  expect run.calls_until(100)
    == [1, 2, 3, 4, 5, 7, 8].map(index => (u32(91_000), skipped(index, :show_ended)))
  expect run.caller.status(6) == :done and run.caller.waiting_for() == []

  run.positions = [0, -2400, 0, 100]
  expect run.line_at(110, 3) == :ignored and run.calls_until(120) == []
  expect run.take_at(120, 3) == [] and run.calls_until(130) == stage_set_at(120_000)
}

test "only a cut in this reset excuses a machine, and only from its position" {
  var run = in_reset()
  run.caller.cut(8)
  run.positions[curtain] = 50
  run.wait_for(100)
  run.caller.report_position(edge_lift, 0, true)
  expect run.caller.waiting_for() == [edge_lift, curtain]

  expect run.take_at(101, 3) == [(9, edge_lift, -2400), (10, curtain, 100)]
  run.caller.cut(1)
  run.positions[suppon] = 50
  run.wait_for(110)
  run.positions[edge_lift] = 0
  run.wait_for(111)
  expect run.caller.waiting_for() == [edge_lift, suppon]
}

test "a reset movement that's stopped and cut excuses its machine once it's reported at rest" {
  var run = in_reset()
  _ = run.calls_until(95)
  run.caller.report_not_ready(edge_lift, 8)
  run.caller.report_position(edge_lift, -900, false)
  expect run.caller.calls(95_000) == []
  run.caller.cut(8)
  expect run.caller.calls(95_000) == [] and run.caller.waiting_for() == [edge_lift]
  run.caller.report_position(edge_lift, -900, false)
  expect run.caller.calls(95_000) == [:stage_set, :standby(1), :standby(2)]
}

test "operators are stood down before the stage is called set" {
  var run = after_line_4()
  expect run.take_at(90, 4) == [(6, edge_lift, 0)]
  run.caller.cut(6)
  expect run.calls_until(91).map(((_, call)) => call)
    == [skipped(4, :new_take), skipped(6, :cut), :stage_set, :standby(3)]
}

test "the pace is forgotten when the stage is set" {
  var run = Run.new(scene_change())
  expect run.line_at(20, 1) == :advanced and run.line_at(30, 2) == :advanced
  expect run.take_at(31, 3) == [] and run.caller.pace_percent() == 50
  expect run.calls_until(60).last_items(3) == stage_set_at(31_000)
  expect run.caller.pace_percent() == 100
}
