// Plays short passages frame by frame, with the slips that actors and clapper players make.

import ../src/samples { cue, curtain, revolve, sheet_with }
import ../src/sheet { Cue, Mark, Point, Sheet }
import ./runs { Run }

// Each mark is a line, a beat and the second that it's planned for.
fn sheet_of(marks: [(u32, u32, u32)], cues: [Cue]) -> Sheet {
  script = marks.map(((line, beat, second)) => Mark {
    point: Point { line, beat },
    planned_ms: second * 1000,
  })

  Sheet { ..sheet_with(cues), script }
}

// The turn is on line 2's first beat, and the curtain on its second. Both have been answered.
fn before_beats_of_line_2() -> Run {
  var run = Run.new(
    sheet_of(
      [(1, 0, 10), (1, 1, 12), (2, 0, 20), (2, 1, 30), (2, 2, 32), (3, 0, 40)],
      [
        Cue { point: Point { line: 2, beat: 1 }, machine: revolve, target: 180 },
        Cue { point: Point { line: 2, beat: 2 }, machine: curtain, target: 100 },
      ],
    )
  )

  expect run.line_at(10, 1) == :advanced
  expect run.beat_at(12) == :advanced
  expect run.line_at(20, 2) == :advanced
  expect run.calls_until(21) == [(15_000, :standby(0)), (17_000, :standby(1))]
  run
}

test "a beat of an earlier line doesn't fire a later line's cue" {
  var run = before_beats_of_line_2()
  expect run.line_at(22, 1) == :ignored
  expect run.beat_at(24) == :ignored
  expect run.calls_until(30) == [] and run.caller.why_held(0) == :not_due
  expect run.line_at(30, 2) == :ignored
  expect run.beat_at(40) == :advanced
  expect run.calls_until(60) == [(40_000, :go(0))]
}

test "a repeated line's beats are counted from 1 again" {
  var run = before_beats_of_line_2()
  expect run.beat_at(30) == :advanced
  expect run.line_at(31, 2) == :ignored
  expect run.beat_at(33) == :ignored
  expect run.beat_at(35) == :advanced
  expect run.calls_until(60) == [(30_000, :go(0)), (35_000, :go(1))]
}

test "cues whose beats were ignored go on the next new line" {
  var run = before_beats_of_line_2()
  expect run.line_at(22, 1) == :ignored
  for second in [24, 30, 32] { expect run.beat_at(u32(second)) == :ignored }
  expect run.line_at(40, 3) == :skipped_ahead
  expect run.calls_until(60) == [(40_000, :go(0)), (40_000, :go(1))]
}

test "a refused report doesn't disturb the count of beats" {
  var run = before_beats_of_line_2()
  expect run.line_at(22, 99) fails :unknown_line
  expect run.caller.report_line(0, 1) fails :clock_went_back
  expect run.caller.report_beat(0) fails :clock_went_back
  expect run.beat_at(30) == :advanced
  expect run.calls_until(60) == [(30_000, :go(0))]
}

// The curtain opens on line 1's second beat, the turn is on line 2, and the curtain closes on
// line 3.
fn before_beats_of_line_1() -> Run {
  var run = Run.new(
    sheet_of(
      [(1, 0, 10), (1, 1, 12), (1, 2, 30), (2, 0, 60), (3, 0, 100)],
      [
        Cue { point: Point { line: 1, beat: 2 }, machine: curtain, target: 100 },
        cue(2, revolve, 180),
        cue(3, curtain, 0),
      ],
    )
  )

  expect run.line_at(10, 1) == :advanced
  run
}

test "dropped beats don't put off a standby" {
  var run = before_beats_of_line_1()

  // Both are dropped, or else the second is taken for the first.
  if each(false, true) { expect run.beat_at(30) == :advanced }
  expect run.line_at(60, 2) == :skipped_ahead
  expect run.calls_until(80)
    == [(15_000, :standby(0)), (45_000, :standby(1)), (60_000, :go(0)), (60_000, :go(1))]
}

test "early beats bring a standby forward" {
  var run = before_beats_of_line_1()
  expect run.beat_at(11) == :advanced
  expect run.beat_at(20) == :advanced
  expect run.calls_until(80) == [(14_000, :standby(0)), (20_000, :go(0)), (35_000, :standby(1))]
}

test "the countdown waits for a late line, and not for the beats before it" {
  var run = before_beats_of_line_1()
  expect run.calls_until(200) == [(15_000, :standby(0)), (45_000, :standby(1))]
  expect run.line_at(200, 2) == :skipped_ahead
  expect run.calls_until(240) == [(200_000, :go(0)), (200_000, :go(1)), (225_000, :standby(2))]
}
