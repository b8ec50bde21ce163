// Pins the answers in corners where several rules meet, such as the order of one frame's calls.
// Each event comes after its frame's reports of the machines, and before its calls.

import ../cuecaller { Call, Caller }
import ../src/plan { BadSheet }
import ../src/prompter { Progress }
import ../src/samples {
  cue, curtain, edge_lift, even_lines, line, revolve, sheet_with, skipped, suppon,
}
import ../src/sheet { Cue, Machine, Mark, Operator, Scene, Sheet }
import ./runs { Run }

// Lines 1 to 4 are 40 seconds apart, and there are no beats.
fn passage(cues: [Cue]) -> Sheet {
  Sheet { ..sheet_with(cues), script: even_lines(4, seconds: 40) }
}

// The operators take 2 seconds to answer a standby.
fn start(sheet: Sheet) -> Run {
  var run = Run.new(sheet)
  run.answer_ms = 2000
  run
}

fn speak(edit run: Run, now_ms: u32, number: u32) -> Progress {
  run.enter_frame(now_ms)
  run.caller.report_line(now_ms, number)
}

fn all_at(now_ms: u32, calls: [Call]) -> List<(u32, Call)> { calls.map(call => (now_ms, call)) }

test "a take's skips come before a later cut's, and the stage is called set after them all" {
  var run = start(passage([cue(1, revolve, 180), cue(1, curtain, 100)]))
  expect run.calls_until(30) == all_at(25_000, [:standby(0), :standby(1)])
  run.enter_frame(30_000)
  expect run.caller.new_take(1) == []
  run.caller.cut(0)
  expect run.calls_until(40) == all_at(30_000, [
    skipped(0, :new_take),
    skipped(1, :new_take),
    skipped(0, :cut),
    :stage_set,
    :standby(1),
  ])

  expect speak(edit run, 40_000, 1) == :advanced
  expect run.calls_until(200) == [(40_000, :go(1))]
}

test "a stop comes before a take's skips and its standbys" {
  var run = start(passage([cue(1, curtain, 100)]))
  expect run.calls_until(30) == [(25_000, :standby(0))]
  run.enter_frame(30_000)
  expect run.caller.new_take(2) == [1]
  run.caller.report_position(edge_lift, -50, false)
  run.caller.report_position(revolve, 0, true)
  expect run.calls_until(31) == all_at(30_000, [:stop(revolve), skipped(0, :new_take), :standby(1)])
}

test "one slip stops two revolves in order, and each resumes on its own operator's answer" {
  (second_revolve, its_operator) = (4, 4)
  var sheet = passage([cue(1, revolve, 180), cue(1, second_revolve, 90)])
  sheet.operators.push(Operator { warning_ms: 15_000 })
  sheet.machines.push(Machine { kind: :revolve, operator: its_operator, tolerance: 1 })
  sheet.scenes[0].machines.push(second_revolve)

  var run = start(sheet)
  expect speak(edit run, 40_000, 1) == :advanced
  expect run.calls_until(41)
    == all_at(25_000, [:standby(0), :standby(1)]) + all_at(40_000, [:go(0), :go(1)])

  run.positions[edge_lift] = -50
  expect run.calls_until(42) == all_at(41_000, [:stop(revolve), :stop(second_revolve)])
  run.positions[edge_lift] = 0
  run.enter_frame(43_000)
  run.caller.report_ready(its_operator, 1)
  expect run.calls_until(50) == [(43_000, :resume(1))]
  run.enter_frame(50_000)
  run.caller.report_ready(revolve, 0)
  expect run.calls_until(60) == [(50_000, :resume(0))]
}

test "a slip that's over before calls are asked for brings no stop" {
  var run = start(passage([cue(1, revolve, 180)]))
  expect speak(edit run, 40_000, 1) == :advanced
  run.enter_frame(41_000)
  run.caller.report_position(edge_lift, -500, true)
  run.caller.report_position(edge_lift, 0, false)
  expect run.calls_until(42) == [(25_000, :standby(0)), (40_000, :go(0))]
  expect run.caller.status(0) == :running
  run.enter_frame(42_000)
  expect run.caller.status(0) == :done and run.calls_until(60) == []
}

test "a cue that's skipped behind a stopped one stays skipped when that one is cut" {
  var run = start(passage([cue(1, revolve, 180), cue(2, revolve, 180)]))
  expect speak(edit run, 40_000, 1) == :advanced
  expect run.calls_until(41) == [(25_000, :standby(0)), (40_000, :go(0))]
  run.enter_frame(41_000)
  run.caller.report_not_ready(revolve, 0)
  run.bring_to_rest(revolve, 20)
  expect speak(edit run, 45_000, 3) == :skipped_ahead
  expect run.calls_until(46) == [(45_000, skipped(1, :already_in_place))]

  run.enter_frame(46_000)
  run.caller.cut(0)
  expect run.calls_until(200) == [] and run.positions[revolve] == 20
  expect run.caller.status(0) == :abandoned and run.caller.status(1) == :skipped(:already_in_place)
}

// The small lift has gone down on line 1. The actors miss its return to the floor and its rise, by
// skipping to line 4 at 50 seconds.
fn after_missed_rise(later_scenes: [Scene]) -> Run {
  var sheet = passage([cue(1, suppon, -2400), cue(2, suppon, 0), cue(3, suppon, 1200)])
  sheet.scenes += later_scenes
  var run = start(sheet)
  expect speak(edit run, 40_000, 1) == :advanced
  expect run.calls_until(50) == [(25_000, :standby(0)), (40_000, :go(0))]
  expect speak(edit run, 50_000, 4) == :skipped_ahead
  run
}

test "a lift's missed return is superseded by its missed rise" {
  var run = after_missed_rise([])
  expect run.calls_until(200)
    == [(50_000, skipped(1, :superseded)), (50_000, :standby(2)), (52_000, :go(2))]
}

test "a lift stays down if its return is superseded and no scene needs its rise" {
  var run = after_missed_rise([Scene { start: line(2), machines: [revolve] }])
  expect run.calls_until(200) == all_at(50_000, [skipped(1, :superseded), skipped(2, :not_needed)])
  expect run.positions[suppon] == -2400
}

test "one quick exchange sets the pace for the long passage that follows" {
  marks: List<(u32, u32)> = [(1, 10_000), (2, 11_000), (3, 300_000)]
  script = marks.map(((number, planned_ms)) => Mark { point: line(number), planned_ms })
  var run = start(Sheet { ..sheet_with([cue(3, revolve, 180)]), script })
  expect speak(edit run, 10_000, 1) == :advanced and speak(edit run, 10_300, 2) == :advanced
  expect run.caller.pace_percent() == 30
  expect run.calls_until(300) == [(82_000, :standby(0))]
}

test "a cue that isn't in the script is the last mistake to be named" {
  mistyped = passage([cue(1, curtain, 100), cue(70, curtain, 0), cue(3, curtain, 100)])
  expect Caller.new(mistyped) fails BadSheet { mistake: :cue_out_of_order, index: 2 }
  blocked = passage([cue(1, edge_lift, -2400), cue(2, revolve, 180), cue(70, curtain, 100)])
  expect Caller.new(blocked) fails BadSheet { mistake: :cue_turns_with_lift_out, index: 1 }
}
