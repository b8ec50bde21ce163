// Follows the actors through the script, and estimates when they'll reach a later place in it.

must not panic

part prompter_rules, prompter_proofs

import ./rules { has_mark, has_mark_between, has_next_beat, has_reached, is_next_beat, line_after }
import ./sheet { Mark, Millis, Point, top }
import ./sheet_rules {
  is_in_script, is_planned_at, mark_after, marks_only_go_forward, script_is_in_order,
}

// What a line or a beat did to the place in the script.
pub type Progress = advanced | skipped_ahead | ignored

// Where the actors were before they skipped ahead, and the line that they've landed on.
pub data Jump { from: Point, to: Point }

// The time that the actors take, as a percentage of the plan. It has a lower limit so that two
// lines reported together can't put the whole show on standby.
pub type Pace = Int where fastest_pace <= it <= slowest_pace

const fastest_pace = 25
const planned_pace = 100
const slowest_pace = 400

data Heard { mark: Mark, at_ms: Millis }

pub type Prompter {
  // The position in the script of the mark that should come next.
  next: Size,
  // The same for the next line. It's kept so that each estimate needn't search past the beats.
  next_line: Size,
  // The last mark that moved the place, and the last line that did. Until there's one, each is the
  // start of the take.
  last_mark: Heard,
  last_line: Heard,
  has_heard_line: Bool = false,
  latest_pace: Pace = planned_pace,
  previous_pace: Pace = planned_pace,
  // The line that was last reported, even if it was ignored, and how many beats have come since.
  pub readonly count: Point,
}

// Begins a take at `now_ms`, just before this line. Line 0 is the top of the show.
pub fn Prompter.new(script: [Mark], line: u32 = 0, now_ms: Millis = 0) -> Prompter {
  proved require script_is_in_order(script) and is_in_script(script, Point { line })
  claim result.is_following(script) and result.is_starting(script, line, now_ms)

  proof marks_only_go_forward(script)
  var next: Size = 0, mark = Mark { point: top, planned_ms: 0 }
  if find_line(script, line) is some(index) {
    // The start has the line's own planned time, so the line is overdue from now on.
    point = script.get(index - 1)?.point else top
    (next, mark) = (index, Mark { point, planned_ms: script[index].planned_ms })
  }

  start = Heard { mark, at_ms: now_ms }
  next_line = next_line_from(script, next)
  Prompter { next, next_line, last_mark: start, last_line: start, count: mark.point }
}

// The position of this line in the script.
pub fn find_line(script: [Mark], line: u32) -> Size? {
  script.find_where(mark => mark.point == Point { line })
}

// The position of the first line from `start` on, or the script's size if there's none.
fn next_line_from(script: [Mark], start: Size) -> Size {
  for index in start..script.size {
    if script[index].point.beat == 0 { return index }
  }

  script.size
}

// The furthest that the actors have got.
pub fn Prompter.place(self) -> Point { @last_mark.mark.point }

// An early standby does less harm than a late one, so one quick line is believed, and one slow
// line is taken for a dramatic pause.
pub fn Prompter.pace(self) -> Pace { min(@latest_pace, @previous_pace) }

// Takes the line's position in the script, as `find_line` gives it.
pub fn Prompter.hear_line(edit self, script: [Mark], index: Size, now_ms: Millis) -> Progress {
  proved require @is_following(script)
  proved require index < script.size and script[index].point.beat == 0
  claim @is_following(script)

  spec line = script[index].point.line
  claim @count == Point { line }
  claim result == progress_to(script, (old self).place(), Point { line })
  claim not @place().is_before((old self).place())
  claim if result is :ignored {
    @differs_only_in_count(old self)
  } else {
    @place() == Point { line }
      and @heard_ms() == now_ms
      and @has_timed(old self, script, line, now_ms)
  }

  proof marks_only_go_forward(script)
  @count = script[index].point
  if not @place().is_before(@count) { return :ignored }

  heard = Heard { mark: script[index], at_ms: now_ms }
  is_next_line = @has_heard_line
    and script[..index].last_where(mark => mark.point.beat == 0)?.point == @last_line.mark.point

  if is_next_line and pace_between(@last_line, heard) is some(pace) {
    (@previous_pace, @latest_pace) = (@latest_pace, pace)
  }

  progress: Progress = if index == @next { :advanced } else { :skipped_ahead }
  (@next, @last_mark, @last_line, @has_heard_line) = (index + 1, heard, heard, true)
  @next_line = next_line_from(script, @next)
  progress
}

// A beat doesn't say which one it is, so it only moves the place if, by the count, it's the one
// that the script expects.
pub fn Prompter.hear_beat(edit self, script: [Mark], now_ms: Millis) -> Progress {
  proved require @is_following(script)
  claim @is_following(script)
  claim @has_same_timing(old self) and @has_counted_beat(old self)
  claim if old @count == (old self).place() and has_next_beat(script, (old self).place()) {
    result is :advanced and is_next_beat((old self).place(), @place()) and @heard_ms() == now_ms
  } else {
    result is :ignored and @differs_only_in_count(old self)
  }

  proof marks_only_go_forward(script)
  @count.beat = @count.beat.checked_add(1) else return :ignored
  mark = script.get(@next) else return :ignored
  if mark.point != @count { return :ignored }

  (@next, @last_mark) = (@next + 1, Heard { mark, at_ms: now_ms })
  :advanced
}

// Whatever was timed later than `now_ms` counts as having come then.
pub fn Prompter.set_back(edit self, now_ms: Millis) {
  claim @is_set_back(old self, now_ms)

  @last_mark.at_ms = min(@last_mark.at_ms, now_ms)
  @last_line.at_ms = min(@last_line.at_ms, now_ms)
}

fn pace_between(first: Heard, second: Heard) -> Pace? {
  planned = Int(second.mark.planned_ms) - first.mark.planned_ms
  if planned <= 0 { return none }

  taken = Int(second.at_ms) - first.at_ms
  (taken * planned_pace / planned).clamp(fastest_pace, slowest_pace)
}

// Estimates the time until a mark that hasn't been heard. An early beat brings that forward. A late
// one can't put it off, since the clapper player may just have missed a beat.
pub fn Prompter.ms_until(self, script: [Mark], planned_ms: Millis, now_ms: Millis) -> Int {
  proved require @is_following(script)
  claim now_ms + result == @expected_ms(script, planned_ms, now_ms)

  by_mark = @countdown(script, @last_mark, planned_ms, now_ms)
  if @place().beat == 0 { return by_mark }
  min(by_mark, @countdown(script, @last_line, planned_ms, now_ms))
}

// The countdown stops while the next line is overdue, so that a stalled actor doesn't put the rest
// of the show on standby. For a beat that comes before that line, it runs down to 0.
fn Prompter.countdown(
  self,
  script: [Mark],
  from: Heard,
  planned_ms: Millis,
  now_ms: Millis,
) -> Int {
  stop_ms = min(script.get(@next_line)?.planned_ms else planned_ms, planned_ms)
  waited = Int(now_ms) - from.at_ms
  max(@at_pace(from.mark.planned_ms, stop_ms) - waited, 0) + @at_pace(stop_ms, planned_ms)
}

// Slow actors may be back at the planned pace by their next line, so no more time is allowed than
// the plan gives.
fn Prompter.at_pace(self, from_ms: Millis, to_ms: Millis) -> Int {
  (Int(to_ms) - from_ms) * min(@pace(), planned_pace) / planned_pace
}
