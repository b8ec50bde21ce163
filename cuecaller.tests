import ./src/samples { cue, curtain, edge_lift, line, revolve, sheet_with, skipped, suppon }
import ./src/sheet { Clash, Cue }

// Starts a show with every machine at rest at 0.
fn start(sheet: Sheet) -> Caller {
  var caller = Caller.new(sheet)
  for machine in 0..sheet.machines.size { caller.report_position(machine, 0, false) }
  caller
}

fn Caller.speak(edit self, line: u32) { _ = @report_line(@now_ms, line) }

fn Caller.call(edit self) -> List<Call> { @calls(@now_ms) }

fn Caller.answer(edit self, cue: Int) { @report_ready(@who_works(@movement(cue).machine), cue) }

// Starts a show, speaks line 1, and answers every cue's standby.
fn answered(sheet: Sheet) -> Caller {
  var caller = start(sheet)
  caller.speak(1)
  _ = caller.call()
  for index in 0..sheet.cues.size { caller.answer(index) }
  caller
}

test "a cue is warned, answered, fired on its line and done on arrival" {
  var caller = start(sheet_with([cue(2, suppon, -900)]))
  expect caller.movement(0) == Movement { machine: suppon, target: -900 }
  expect caller.calls(4999) == []
  expect caller.calls(5000) == [:standby(0)]
  caller.answer(0)
  _ = caller.report_line(10_000, 1)
  expect caller.calls(25_000) == [] and caller.why_held(0) == :not_due

  _ = caller.report_line(26_000, 2)
  expect caller.call() == [:go(0)]
  caller.answer(0)
  caller.report_position(suppon, -900, true)
  caller.report_position(suppon, -800, false)
  caller.report_position(curtain, -900, false)
  expect caller.call() == [] and caller.status(0) == :running and caller.why_held(0) is none
  caller.report_position(suppon, -898, false)
  expect caller.call() == [] and caller.status(0) == :done
}

test "a cue on a beat waits for that beat" {
  var caller = start(sheet_with([Cue { point: Point { line: 4, beat: 2 }, machine: 3, target: 9 }]))
  caller.speak(4)
  expect caller.call() == [:standby(0)]
  caller.answer(0)
  expect caller.report_beat(1000) == :advanced and caller.call() == []
  expect caller.report_beat(2000) == :advanced and caller.call() == [:go(0)]
}

test "each operator gets their own warning, whether the actors rush or drag" {
  var sheet = sheet_with([cue(9, suppon, -900), cue(9, curtain, 100)])
  sheet.operators[curtain].warning_ms = 4000

  // Standbys come early when the actors drag, since they might go back to the planned pace.
  (seconds_per_line, suppon_warning, curtain_warning): (u32, u32, u32) =
    each((5, 15, 4), (10, 15, 4), (25, 45, 19))

  var caller = start(sheet), warnings = List<(Call, u32)>()
  for second in 1..=9 * seconds_per_line {
    now_ms = u32(second) * 1000
    if second % seconds_per_line == 0 { _ = caller.report_line(now_ms, second / seconds_per_line) }
    for call in caller.calls(now_ms) { warnings.push((call, 9 * seconds_per_line - second)) }
  }

  expect warnings == [(:standby(0), suppon_warning), (:standby(1), curtain_warning)]
  expect caller.pace_percent() == seconds_per_line * 10
}

test "two short hesitations don't put off the standby for a cue after a long passage" {
  marks = [(1, 10_000), (2, 11_000), (3, 12_000), (4, 72_000)]
  script = marks.map(((number, ms)) => Mark { point: line(u32(number)), planned_ms: u32(ms) })
  var caller = start(Sheet { ..sheet_with([cue(4, revolve, 90)]), script })

  // Lines 2 and 3 each take a second too long, so at the planned pace line 4 comes at 74 seconds.
  for number in 1..=3 {
    _ = caller.report_line(u32(8000 + number * 2000), u32(number))
  }

  expect caller.calls(58_999) == []
  expect caller.calls(59_000) == [:standby(0)]
}

test "only its own operator's answer to a standby releases a cue" {
  var caller = start(sheet_with([cue(1, suppon, -900)]))
  expect caller.report_ready(suppon, 0) fails :no_standby_yet
  caller.speak(1)
  expect caller.call() == [:standby(0)]
  expect caller.report_ready(curtain, 0) fails :wrong_operator
  expect caller.calls(60_000) == [] and caller.why_held(0) == :unanswered
  caller.answer(0)
  expect caller.call() == [:go(0)]
}

test "conflicting cues go one after the other, and others go together" {
  var caller =
    answered(sheet_with([cue(1, revolve, 90), cue(1, edge_lift, -900), cue(1, suppon, 9)]))
  expect caller.call() == [:go(0), :go(2)]
  expect caller.call() == [] and caller.why_held(1) == :behind_cue(0)
  caller.report_position(revolve, 90, false)
  expect caller.call() == [:go(1)]
}

test "a cue doesn't overtake an unanswered one that it clashes with" {
  clashes: List<Clash> = [Clash { first: revolve, second: curtain }]
  var caller = start(Sheet { ..sheet_with([cue(0, curtain, 100), cue(0, revolve, 90)]), clashes })
  _ = caller.call()
  caller.answer(1)
  expect caller.call() == [] and caller.why_held(1) == :behind_cue(0)
}

test "a turn waits while an edge lift is out of position" {
  var caller = answered(sheet_with([cue(1, revolve, 90)]))
  (position, is_moving) = each((i32(6), false), (i32(-900), false), (i32(0), true))
  caller.report_position(edge_lift, position, is_moving)
  expect caller.call() == [] and caller.why_held(0) == :lift_out(edge_lift)
  caller.report_position(edge_lift, -5, false)
  expect caller.call() == [:go(0)]
}

test "an edge lift waits while the revolve is turned by hand" {
  var caller = answered(sheet_with([cue(1, edge_lift, -900)]))
  caller.report_position(revolve, 10, true)
  expect caller.call() == [] and caller.why_held(0) == :machine_not_resting(revolve)
  caller.report_position(revolve, 20, false)
  expect caller.call() == [:go(0)]
}

test "a machine that has never been reported isn't taken to be safe" {
  var caller = Caller.new(sheet_with([cue(0, revolve, 90)]))
  _ = caller.call()
  caller.answer(0)
  expect caller.call() == [] and caller.why_held(0) == :lift_out(edge_lift)
  caller.report_position(edge_lift, 0, false)
  expect caller.call() == [] and caller.why_held(0) == :machine_not_resting(revolve)
}

test "a turn is stopped when an edge lift slips, and resumes after a new answer" {
  var caller = answered(sheet_with([cue(1, revolve, 90), cue(1, suppon, -900)]))
  expect caller.call() == [:go(0), :go(1)]
  caller.report_position(revolve, 30, true)
  expect caller.call() == []
  caller.report_position(edge_lift, -40, false)
  expect caller.call() == [:stop(revolve)] and caller.call() == [:stop(revolve)]
  expect caller.status(0) == :stopped and caller.status(1) == :running

  caller.report_position(revolve, 35, false)
  expect caller.call() == []
  if each(true, false) {
    caller.answer(0)
    expect caller.call() == [] and caller.why_held(0) == :lift_out(edge_lift)
    caller.report_position(edge_lift, 0, false)
  } else {
    caller.report_position(edge_lift, 0, false)
    expect caller.call() == [] and caller.why_held(0) == :unanswered
    caller.answer(0)
  }

  expect caller.call() == [:resume(0)] and caller.call() == []
}

test "only an answer since the last stop lets a turn resume" {
  var caller = answered(sheet_with([cue(1, revolve, 90)]))
  expect caller.call() == [:go(0)]
  caller.report_position(revolve, 30, true)
  caller.report_position(edge_lift, -40, false)
  expect caller.call() == [:stop(revolve)]

  // The operator answers while the revolve is coasting, or before it's pushed by hand.
  caller.answer(0)
  if each(true, false) {
    caller.report_position(revolve, 35, false)
    expect caller.call() == []
    caller.report_position(revolve, 36, true)
  }

  expect caller.call() == [:stop(revolve)] and caller.status(0) == :stopped
  caller.report_position(revolve, 40, false)
  caller.report_position(edge_lift, 0, false)
  expect caller.call() == [] and caller.why_held(0) == :unanswered
  caller.answer(0)
  expect caller.call() == [:resume(0)]
}

test "a stop leaves the answer for a cue that hasn't had its go" {
  var caller = answered(sheet_with([cue(1, revolve, 90)]))
  caller.report_position(revolve, 1, true)
  caller.report_position(edge_lift, -40, false)
  expect caller.call() == [:stop(revolve)] and caller.status(0) == :ready
  caller.report_position(revolve, 2, false)
  caller.report_position(edge_lift, 0, false)
  expect caller.call() == [:go(0)]
}

test "a turn is stopped even before it has begun, and is done if it coasts to its target" {
  var caller = answered(sheet_with([cue(1, revolve, 90)]))
  expect caller.call() == [:go(0)]
  caller.report_position(edge_lift, 0, true)
  expect caller.call() == [:stop(revolve)]
  caller.report_position(revolve, 90, false)
  expect caller.status(0) == :done
}

test "a turn by hand is stopped too" {
  var caller = start(sheet_with([]))
  caller.report_position(edge_lift, -900, false)
  caller.report_position(revolve, 1, true)
  expect caller.call() == [:stop(revolve)]
}

test "an operator can take back an answer, before or after the go" {
  var caller = answered(sheet_with([cue(1, edge_lift, -900), cue(1, edge_lift, 0)]))
  expect caller.report_not_ready(suppon, 0) fails :wrong_operator
  caller.report_not_ready(edge_lift, 0)
  expect caller.call() == [] and caller.status(0) == :standing_by
  caller.answer(0)
  expect caller.call() == [:go(0)]

  caller.report_not_ready(edge_lift, 0)
  expect caller.call() == [] and caller.why_held(1) == :behind_cue(0)
  caller.answer(0)
  caller.report_not_ready(edge_lift, 0)
  expect caller.call() == []
  caller.answer(0)
  expect caller.call() == [:resume(0)]
}

test "a cut cue is announced once, and frees the one behind it" {
  var caller = answered(sheet_with([cue(1, suppon, -900), cue(1, suppon, -400)]))
  caller.cut(0)
  caller.answer(0)
  expect caller.call() == [skipped(0, :cut), :go(1)] and caller.call() == []
  expect caller.status(0) == :skipped(:cut) and caller.why_held(0) is none
  expect caller.cut(each(0, 1)) fails :too_late_to_cut
}

test "cutting a lift's return doesn't let the stage turn" {
  var caller = answered(sheet_with([cue(1, edge_lift, 0), cue(1, revolve, 90)]))
  caller.report_position(edge_lift, -900, false)
  caller.cut(0)
  expect caller.call() == [skipped(0, :cut)] and caller.why_held(1) == :lift_out(edge_lift)
}

test "after a stopped cue is cut, its machine has to be reported again" {
  var caller = answered(sheet_with([cue(1, revolve, 90), cue(1, edge_lift, -900)]))
  expect caller.call() == [:go(0)]
  caller.report_not_ready(revolve, 0)
  caller.cut(0)
  expect caller.call() == [] and caller.status(0) == :abandoned
  caller.report_position(revolve, 12, false)
  expect caller.call() == [:go(1)]
}

test "a moving revolve is still told to stop after its cue is cut" {
  var caller = answered(sheet_with([cue(1, revolve, 90)]))
  expect caller.call() == [:go(0)]
  caller.report_position(revolve, 30, true)
  caller.report_position(edge_lift, -40, false)

  // The cut comes after the first stop, or before it.
  if each(true, false) {
    expect caller.call() == [:stop(revolve)]
  } else {
    caller.report_not_ready(revolve, 0)
  }

  caller.cut(0)
  expect caller.call() == [:stop(revolve)]
  caller.report_position(revolve, 35, false)
  expect caller.call() == []
}

test "the end of the show skips what's left, and still watches a turn" {
  var caller = start(sheet_with([cue(0, revolve, 90), cue(1, suppon, 9), cue(9, curtain, 100)]))
  expect caller.call() == [:standby(0), :standby(1)]
  for index in 0..2 { caller.answer(index) }
  expect caller.call() == [:go(0)]

  caller.end_show()
  caller.report_position(edge_lift, -40, false)
  expect caller.call() == [:stop(revolve), skipped(1, :show_ended), skipped(2, :show_ended)]
  caller.end_show()
  caller.speak(9)
  expect caller.call() == []
}

test "after a skip, what's still needed is warned, answered and run in order" {
  cues = [cue(1, edge_lift, -900), cue(5, edge_lift, 0), cue(6, revolve, 90), cue(7, revolve, 180)]
  var caller = start(sheet_with(cues))
  caller.speak(1)
  expect caller.call() == [:standby(0)]
  caller.answer(0)
  expect caller.call() == [:go(0)]

  expect caller.report_line(0, 8) == :skipped_ahead
  expect caller.call() == [:standby(1), skipped(2, :superseded), :standby(3)]
  for index in [1, 3] { caller.answer(index) }
  expect caller.call() == []
  caller.report_position(edge_lift, -900, false)
  expect caller.call() == [:go(1)]
  caller.report_position(edge_lift, 0, false)
  expect caller.call() == [:go(3)]
}

test "late cues all run if the actors skip nothing" {
  var caller = answered(sheet_with([cue(1, suppon, -900), cue(1, suppon, 0)]))
  caller.speak(2)
  expect caller.call() == [:go(0)]
}

test "a bad request is refused, and changes nothing" {
  var caller = start(sheet_with([cue(1, suppon, -900)]))
  _ = caller.calls(1000)
  before = copy caller
  expect caller.report_line(999, 1) fails :clock_went_back
  expect caller.report_beat(999) fails :clock_went_back
  expect caller.report_line(2000, 13) fails :unknown_line
  expect caller.report_position(each(-1, 4), 0, false) fails :unknown_machine
  for stranger in [-1, 4] {
    expect caller.who_works(stranger) fails :unknown_machine
    expect caller.hand_over(stranger, suppon) fails :unknown_machine
    expect caller.hand_over(suppon, stranger) fails :unknown_operator
  }

  unknown = each(-1, 1)
  expect caller.report_ready(suppon, unknown) fails :unknown_cue
  expect caller.report_not_ready(suppon, unknown) fails :unknown_cue
  expect caller.cut(unknown) fails :unknown_cue
  expect caller.movement(unknown) fails :unknown_cue
  expect caller.status(unknown) fails :unknown_cue
  expect caller.why_held(unknown) fails :unknown_cue
  expect caller == before
}

// The cues are done, abandoned, skipped, running, ready, standing by and waiting, in that order.
fn midway() -> Caller {
  targets: List<Position> = [1000, 2000, 3000, 4000, 5000, 6000]
  var caller =
    start(sheet_with(targets.map(target => cue(0, suppon, target)) + [cue(9, suppon, 0)]))
  _ = caller.call()
  for index in 0..5 { caller.answer(index) }
  expect caller.call() == [:go(0)]
  caller.report_position(suppon, 1000, false)
  expect caller.call() == [:go(1)]
  caller.report_not_ready(suppon, 1)
  for index in [1, 2] { caller.cut(index) }
  caller.report_position(suppon, 1500, false)
  expect caller.call() == [skipped(2, :cut), :go(3)]
  caller
}

test "a request from the wrong operator, too early or too late changes nothing" {
  var caller = midway()
  before = copy caller
  for index in 0..7 {
    for operator in [-1, curtain, 4] {
      expect caller.report_ready(operator, index) fails :wrong_operator
      expect caller.report_not_ready(operator, index) fails :wrong_operator
    }
  }

  expect caller.report_ready(suppon, 6) fails :no_standby_yet
  for index in 0..4 { expect caller.cut(index) fails :too_late_to_cut }
  expect caller == before
}

test "a take is refused until nothing is under way and every machine rests" {
  var caller = answered(sheet_with([cue(1, suppon, -900)]))
  expect caller.call() == [:go(0)]
  expect caller.new_take(13) fails :unknown_line
  expect caller.new_take(1) fails :movement_under_way
  caller.report_not_ready(suppon, 0)
  expect caller.new_take(1) fails :movement_under_way
  caller.answer(0)
  expect caller.new_take(1) fails :movement_under_way

  caller.cut(0)
  expect caller.new_take(1) fails :machine_not_at_rest
  caller.report_position(suppon, -400, true)
  before = copy caller
  expect caller.new_take(1) fails :machine_not_at_rest and caller == before
  caller.report_position(suppon, -400, false)
  expect caller.new_take(1) == [1] and caller.status(0) == :waiting
}

test "a take starts every cue from its line afresh, and stands down those that were warned" {
  var caller = midway()
  caller.report_position(suppon, 4000, false)
  expect caller.new_take(0) == [7] and caller.movement(7) == Movement { machine: suppon, target: 0 }
  for index in 0..7 {
    expect caller.status(index) == :waiting and caller.why_held(index) == :not_due
    expect caller.report_ready(suppon, index) fails :no_standby_yet
  }

  expect caller.call() == [skipped(4, :new_take), skipped(5, :new_take), :standby(7)]
}

test "a take skips what's pending before its line, and leaves what's over" {
  var caller = midway()
  caller.report_position(suppon, 4000, false)
  expect caller.new_take(10) == [7]
  expect caller.call() == [4, 5, 6].map(index => skipped(index, :new_take)) + [:standby(7)]
  expect [0, 1, 2].map(index => caller.status(index)) == [:done, :abandoned, :skipped(:cut)]
  expect caller.call() == []
}

test "takes that follow each other lose no skip, and reuse no number" {
  var caller = answered(sheet_with([cue(1, suppon, -900), cue(1, curtain, 100)]))
  caller.cut(1)
  expect caller.new_take(1) == []
  expect caller.new_take(2) == [2, 3]
  expect caller.new_take(2) == [4, 5]
  expect caller.call()
    == [skipped(0, :new_take), skipped(1, :cut)]
      + [0, 1, 2, 3].map(index => skipped(index, :new_take))
      + [:standby(4), :standby(5)]
  expect caller.movement(2) == caller.movement(4) and caller.status(2) == :skipped(:new_take)
}

test "reset movements are answered and held as cues are, in their own order" {
  var caller =
    start(sheet_with([cue(1, revolve, 90), cue(1, edge_lift, -900), cue(2, edge_lift, 0)]))
  caller.report_position(edge_lift, 500, false)
  expect caller.new_take(2) == [3, 4, 5]
  expect caller.report_ready(edge_lift, 3) fails :no_standby_yet
  _ = caller.call()
  expect caller.report_ready(revolve, 3) fails :wrong_operator
  for index in [4, 5] { caller.answer(index) }
  expect caller.call() == []
  expect [3, 4, 5].map(index => caller.why_held(index))
    == [:unanswered, :behind_cue(3), :behind_cue(3)]

  caller.cut(3)
  expect caller.call() == [skipped(3, :cut)] and caller.why_held(4) == :lift_out(edge_lift)
  caller.report_position(edge_lift, 0, false)
  expect caller.call() == [:go(4)]
}

test "during a reset, lines and beats are ignored, and the sheet's cues wait" {
  var caller = start(sheet_with([cue(1, suppon, -900), cue(4, curtain, 100)]))
  expect caller.new_take(4) == [2]
  expect caller.report_line(40_000, 4) == :ignored and caller.report_beat(42_000) == :ignored
  expect caller.report_line(42_000, each(0, 13)) fails :unknown_line
  expect caller.report_line(41_000, 4) fails :clock_went_back
  expect caller.call() == [skipped(0, :new_take), :standby(2)] and caller.why_held(1) == :not_due
}

test "each machine starts with the sheet's operator" {
  var sheet = sheet_with([])
  sheet.machines[revolve].operator = suppon
  caller = Caller.new(sheet)
  expect [revolve, edge_lift, suppon, curtain].map(machine => caller.who_works(machine))
    == [suppon, edge_lift, suppon, curtain]
}

test "a hand-over takes back the machine's standbys and answers, and its movement carries on" {
  var caller = midway()
  before = copy caller
  caller.hand_over(suppon, suppon)
  expect caller == before
  caller.hand_over(revolve, suppon)
  expect caller.statuses == before.statuses

  caller.hand_over(suppon, curtain)
  expect caller.worked_by == [suppon, edge_lift, curtain, curtain]
  expect caller.statuses
    == [:done, :abandoned, :skipped(:cut), :running, :waiting, :waiting, :waiting]
  expect caller.call() == [:standby(4), :standby(5)]
}

test "a cue that the old operator answered waits for the relief's standby and answer" {
  var caller = answered(sheet_with([cue(1, suppon, -900), cue(1, curtain, 100)]))
  caller.hand_over(suppon, curtain)
  expect caller.report_ready(curtain, 0) fails :no_standby_yet
  expect caller.call() == [:standby(0), :go(1)]
  expect caller.report_ready(suppon, 0) fails :wrong_operator
  expect caller.call() == [] and caller.why_held(0) == :unanswered
  caller.report_ready(curtain, 0)
  expect caller.call() == [:go(0)]
}

test "a relief's standby comes at their own warning time, even if the old operator had one" {
  var sheet = sheet_with([cue(2, suppon, -900)])
  sheet.operators[curtain].warning_ms = 4000
  var caller = start(sheet)
  expect caller.calls(5000) == [:standby(0)]
  caller.hand_over(suppon, curtain)
  _ = caller.report_line(10_000, 1)
  expect caller.calls(15_999) == [] and caller.calls(16_000) == [:standby(0)]
}

test "a machine that's handed straight back has to be answered for again" {
  var caller = answered(sheet_with([cue(1, suppon, -900)]))
  for operator in [curtain, suppon] { caller.hand_over(suppon, operator) }
  expect caller.call() == [:standby(0)] and caller.call() == []
}

test "only the relief can stop a running movement, or have a stopped one resume" {
  var caller = answered(sheet_with([cue(1, revolve, 90)]))
  expect caller.call() == [:go(0)]
  if each(true, false) { caller.end_show() }
  caller.hand_over(revolve, suppon)
  expect caller.report_not_ready(revolve, 0) fails :wrong_operator
  caller.report_not_ready(suppon, 0)
  caller.report_ready(suppon, 0)

  caller.hand_over(revolve, curtain)
  expect caller.call() == [] and caller.why_held(0) == :unanswered
  caller.report_ready(curtain, 0)
  expect caller.call() == [:resume(0)]
}

test "a reset movement that changes hands is called again, and the stage isn't set without it" {
  var caller = start(sheet_with([cue(1, suppon, -900)]))
  expect caller.new_take(2) == [1]
  _ = caller.call()
  caller.answer(1)
  caller.hand_over(suppon, curtain)
  expect caller.call() == [:standby(1)] and caller.waiting_for() == [suppon]
  caller.report_ready(curtain, 1)
  expect caller.call() == [:go(1)]
  caller.report_position(suppon, -900, false)
  expect caller.call() == [:stage_set]
}
