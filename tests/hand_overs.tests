// Plays a short scene frame by frame, while the crew swap posts.

import ../src/samples { cue, curtain, edge_lift, even_lines, revolve, sheet_with, suppon }
import ../src/sheet { Operator, Sheet }
import ./runs { Run }

// Lines 1 to 4 are 40 seconds apart. Operator 0 works the revolve, operator 1 works the other
// machines, and operators 2 and 3 are spare.
fn scene() -> Sheet {
  var sheet = sheet_with([
    cue(1, revolve, 180),
    cue(2, edge_lift, -2400),
    cue(3, curtain, 100),
    cue(4, edge_lift, 0),
  ])

  sheet.script = even_lines(4, seconds: 40)
  sheet.operators = [15, 15, 30, 5].map(seconds => Operator { warning_ms: u32(seconds * 1000) })
  for machine in [suppon, curtain] { sheet.machines[machine].operator = 1 }
  sheet
}

fn hand_over_at(edit run: Run, second: u32, machine: Int, operator: Int) {
  run.wait_for(second)
  run.caller.hand_over(machine, operator)
}

// Speaks the first `count` lines as planned, in a take that began at `start_ms`.
fn speak_lines(edit run: Run, count: u32, start_ms: u32 = 0) {
  for number in 1..=count {
    now_ms = start_ms + number * 40_000
    run.wait_for_ms(now_ms)
    expect run.caller.report_line(now_ms, number) == :advanced
  }
}

fn operators(run: Run) -> List<Int> {
  [revolve, edge_lift, curtain].map(machine => run.caller.who_works(machine))
}

test "the relief's warning time sets the standby, and the old operator is refused" {
  var run = Run.new(scene())
  expect run.caller.who_works(revolve) == 0
  hand_over_at(edit run, 1, revolve, 2)
  expect operators(run) == [2, 1, 1]
  if each(false, true) {
    run.wait_for(11)
    expect run.caller.report_ready(0, 0) fails :wrong_operator
    expect run.caller.report_not_ready(0, 0) fails :wrong_operator
  }

  speak_lines(edit run, 1)
  expect run.calls_until(50) == [(10_000, :standby(0)), (40_000, :go(0))]
}

test "an operator who is relieved of one machine keeps the other" {
  var run = Run.new(scene())
  hand_over_at(edit run, 1, edge_lift, 3)
  speak_lines(edit run, 4)
  expect operators(run) == [0, 3, 1]
  expect run.calls_until(170).filter(((_, call)) => call is :standby(_)) == [
    (25_000, :standby(0)),
    (75_000, :standby(1)),
    (105_000, :standby(2)),
    (155_000, :standby(3)),
  ]
}

test "a hand-over is refused for an unknown machine, or else an unknown operator" {
  var run = Run.new(scene())
  run.wait_for(1)
  for machine in [4, -1] {
    for operator in [2, 4] {
      expect run.caller.hand_over(machine, operator) fails :unknown_machine
    }
  }

  expect run.caller.who_works(4) fails :unknown_machine
  for operator in [4, -1] {
    expect run.caller.hand_over(revolve, operator) fails :unknown_operator
  }

  expect run.calls_until(30) == [(25_000, :standby(0))]
  expect operators(run) == [0, 1, 1] and run.caller.status(0) == :ready
}

test "a machine can be handed back, and to the operator who has it" {
  var run = Run.new(scene())
  hand_over_at(edit run, 1, revolve, 2)
  hand_over_at(edit run, 2, revolve, 0)
  hand_over_at(edit run, 3, revolve, 0)
  expect run.calls_until(30) == [(25_000, :standby(0))]
}

test "a running movement carries on, and the hand-over lasts through a take" {
  var run = Run.new(scene())
  speak_lines(edit run, 1)
  hand_over_at(edit run, 41, revolve, 2)
  run.wait_for(42)
  expect run.caller.status(0) == :running
  run.wait_for_ms(42_100)
  expect run.caller.status(0) == :done
  expect run.calls_until(50) == [(25_000, :standby(0)), (40_000, :go(0))]

  expect run.take_at(50, 1) == [(4, revolve, 0)]
  expect run.calls_until(60)
    == [(50_000, :standby(4)), (50_100, :go(4)), (52_100, :stage_set), (52_100, :standby(0))]
  expect operators(run) == [2, 1, 1]
}

test "a machine can be handed over after the show has ended" {
  var run = Run.new(scene())
  speak_lines(edit run, 4)
  _ = run.calls_until(170)
  run.caller.end_show()
  run.caller.hand_over(curtain, 2)
  expect run.take_at(170, 0) == [(4, revolve, 0), (5, curtain, 0)] and operators(run) == [0, 1, 2]
  expect run.calls_until(180) == [
    (170_000, :standby(4)),
    (170_000, :standby(5)),
    (170_100, :go(4)),
    (170_100, :go(5)),
    (172_100, :stage_set),
  ]

  speak_lines(edit run, 2, start_ms: 172_100)
  expect run.calls_until(270).last() == (262_100, :standby(2))
}

test "a relief who takes over close to a cue is warned at once, and it goes on time" {
  var run = Run.new(scene())
  hand_over_at(edit run, 39, revolve, 2)
  speak_lines(edit run, 1)
  expect run.calls_until(50) == [(25_000, :standby(0)), (39_000, :standby(0)), (40_000, :go(0))]
}
