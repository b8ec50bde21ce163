// Plays a turn frame by frame, while the host gets one time wrong.

import ../src/samples { cue, curtain, edge_lift, revolve }
import ../src/sheet { Sheet }
import ./runs { Run, at_line_1, four_lines }

fn passage() -> Sheet { four_lines([cue(1, revolve, 180), cue(2, curtain, 100)]) }

test "a beat that's timed far ahead withholds no stop, and counts as coming at the next calls" {
  var run = at_line_1(passage())
  expect run.calls_until(41) == [(25_000, :standby(0)), (40_000, :go(0))]
  expect run.caller.report_beat(41_000_000) == :advanced
  run.wait_for_ms(41_500)
  run.positions[edge_lift] = -500
  expect run.line_at(80, 2) == :advanced
  expect run.calls_until(90) == [(41_500, :stop(revolve)), (63_000, :standby(1)), (80_000, :go(1))]
}

test "the show carries on after calls are asked for far ahead" {
  var run = Run.new(passage())
  run.answer_ms = 2000
  run.wait_for_ms(30_100)
  expect run.caller.calls(30_000_000) == []
  run.wait_for(40)
  expect run.caller.report_line(39_000, 1) fails :clock_went_back
  expect run.line_at(40, 1) == :advanced and run.beat_at(43) == :advanced
  expect run.calls_until(80) == [(25_000, :standby(0)), (40_000, :go(0)), (65_000, :standby(1))]
}

test "a line that's timed far ahead counts as coming at the next calls" {
  var run = Run.new(passage())
  run.wait_for(45)
  expect run.caller.report_line(45_000_000, 1) == :advanced
  expect run.caller.report_beat(45_000) fails :clock_went_back
  expect run.calls_until(80) == [(25_000, :standby(0)), (45_000, :go(0)), (70_000, :standby(1))]
  expect run.line_at(80, 2) == :skipped_ahead and run.caller.pace_percent() == 87
}

test "a stage that's called set far ahead counts as set at the next calls" {
  var run = Run.new(passage())
  expect run.take_at(10, 0) == []
  expect run.caller.calls(10_000_000) == [:stage_set]
  expect run.calls_until(60) == [(35_000, :standby(0))]
}

test "setting the clock back keeps the pace, and moves only what was timed later" {
  var run = at_line_1(four_lines([cue(3, curtain, 100)]))
  expect run.line_at(60, 2) == :skipped_ahead
  run.wait_for(62)

  // At twice the planned speed, line 3 comes 20 seconds after line 2.
  (wrong_ms, standby_ms): (u32, u32) = each((61_000, 65_000), (60_000, 65_000), (58_000, 63_000))
  expect run.caller.calls(wrong_ms) == [] and run.caller.pace_percent() == 50
  expect run.calls_until(80) == [(standby_ms, :standby(0))]
}
