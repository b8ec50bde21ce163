// Follows the actors through the script, and estimates when they'll reach a later place in it.

must not panic

import ./rules { has_mark, has_mark_between, has_next_beat, has_reached, is_next_beat, line_after }
import ./sheet { Mark, Millis, Point, top }
import ./sheet_rules {
  is_in_script, is_planned_at, mark_after, marks_only_go_forward, script_is_in_order,
}

// What a line or a beat did to the place in the script.
pub type Progress = advanced | skipped_ahead | ignored

// The time that the actors take, as a percentage of the plan. It has a lower limit so that two
// lines reported together can't put the whole show on standby.
pub type Pace = Int where fastest_pace <= it <= slowest_pace

const fastest_pace = 25
const planned_pace = 100
const slowest_pace = 400

data Heard { mark: Mark, at_ms: Millis }

pub type Prompter {
  // The position in the script of the mark that should come next.
  next: Size,
  // The same for the next line. It's kept so that each estimate needn't search past the beats.
  next_line: Size,
  // Where and when the take began, which stands in for the last mark and line until there are any.
  start: Heard,
  last_mark: Heard,
  last_line: Heard? = none,
  latest_pace: Pace = planned_pace,
  previous_pace: Pace = planned_pace,
  // The line that was last reported, even if it was ignored, and how many beats have come since.
  pub readonly count: Point,
}

// Begins a take at `now_ms`, just before this line. Line 0 is the top of the show.
pub fn Prompter.new(script: [Mark], line: u32 = 0, now_ms: Millis = 0) -> Prompter {
  proved require script_is_in_order(script) and is_in_script(script, Point { line })
  claim result.is_following(script) and result.is_starting(script, line, now_ms)

  proof marks_only_go_forward(script)
  var next: Size = 0, mark = Mark { point: top, planned_ms: 0 }
  if script.find_where(each => each.point == Point { line }) is some(index) {
    // The start has the line's own planned time, so the line is overdue from now on.
    point = script.get(index - 1)?.point else top
    (next, mark) = (index, Mark { point, planned_ms: script[index].planned_ms })
  }

  start = Heard { mark, at_ms: now_ms }
  Prompter { next, next_line: find_line(script, next), start, last_mark: start, count: mark.point }
}

// A take from this line began at `now_ms`. Nothing has been heard or timed, the actors are at the
// top or just before the line, and the rest of the plan is counted from now.
pub spec fn Prompter.is_starting(self, script: [Mark], line: u32, now_ms: Millis) -> Bool {
  point = Point { line }
  @last_line is none
    and @last_mark == @start
    and @heard_ms() == now_ms
    and @latest_pace == @pace() == 100
    and @count == @place()
    and is_planned_at(script, point, @start.mark.planned_ms)
    and if line == 0 { @place() == top } else { progress_to(script, @place(), point) is :advanced }
}

// The position of the first line from `start` on, or the script's size if there's none.
fn find_line(script: [Mark], start: Size) -> Size {
  for index in start..script.size {
    if script[index].point.beat == 0 { return index }
  }

  script.size
}

// Its place is in this script, and `next` and `next_line` are the mark and the line after it.
pub spec fn Prompter.is_following(self, script: [Mark]) -> Bool {
  script_is_in_order(script)
    and @next <= script.size
    and (@last_mark.mark == mark_after(script, @next) or @awaits_first_line(script))
    and (if @place().beat == 0 { @last_mark == (@last_line else @start) })
    and script.get(@next_line) == line_after(script, @place().line)
    and match @last_line {
      some(last) => last.mark.point == Point { line: @place().line } and script.has(last.mark)
      none => (@place().line == 0 and @start.mark.planned_ms == 0) or @awaits_first_line(script)
    }
}

// The take is from a line, which is the next mark and is overdue.
spec fn Prompter.awaits_first_line(self, script: [Mark]) -> Bool {
  @last_line is none
    and @last_mark == @start
    and @place() == mark_after(script, @next).point
    and script.get(@next) is some(first)
    and first.point.beat == 0
    and first.planned_ms == @start.mark.planned_ms
}

// When the last mark was heard, or else when the take began.
pub spec fn Prompter.heard_ms(self) -> Millis { @last_mark.at_ms }

// The furthest that the actors have got.
pub fn Prompter.place(self) -> Point { @last_mark.mark.point }

// An early standby does less harm than a late one, so one quick line is believed, and one slow
// line is taken for a dramatic pause.
pub fn Prompter.pace(self) -> Pace { min(@latest_pace, @previous_pace) }

pub spec fn progress_to(script: [Mark], from: Point, to: Point) -> Progress {
  if has_reached(from, to) { return :ignored }
  if has_mark_between(script, from, to) { :skipped_ahead } else { :advanced }
}

// The pace between the last line and this one, if they're consecutive and planned apart.
spec fn Prompter.gap_pace(self, script: [Mark], line: u32, now_ms: Millis) -> Int? {
  last = try @last_line
  mark = try script.first_where(mark => mark.point == Point { line })
  if any other in script {
    other.point.beat == 0 and last.mark.point.line < other.point.line < line
  } {
    return none
  }

  planned = mark.planned_ms - last.mark.planned_ms
  if planned > 0 { min(max((now_ms - last.at_ms) * 100 / planned, 25), 400) } else { none }
}

// This line has been timed, and the pace is the quicker of the last two gaps.
pub spec fn Prompter.has_timed(
  self,
  before: Prompter,
  script: [Mark],
  line: u32,
  now_ms: Millis,
) -> Bool {
  @last_line?.at_ms == now_ms and match before.gap_pace(script, line, now_ms) {
    some(pace) => @latest_pace == pace and @pace() == min(pace, before.latest_pace)
    none => @latest_pace == before.latest_pace and @pace() == before.pace()
  }
}

pub spec fn Prompter.has_same_timing(self, other: Prompter) -> Bool {
  @start == other.start
    and @last_line == other.last_line
    and @latest_pace == other.latest_pace
    and @pace() == other.pace()
}

pub spec fn Prompter.differs_only_in_count(self, other: Prompter) -> Bool {
  self == Prompter { ..other, count: @count }
}

// The count goes up by one, until it's past any beat that a script could have.
pub spec fn Prompter.has_counted_beat(self, before: Prompter) -> Bool {
  @count.line == before.count.line and @count.beat == min(before.count.beat + 1, u32.max_value())
}

// Returns none if the script has no such line.
pub fn Prompter.hear_line(edit self, script: [Mark], line: u32, now_ms: Millis) -> Progress? {
  proved require @is_following(script)
  claim @is_following(script)
  claim (result is not none) == has_mark(script, Point { line })
  claim if result is none { self == old self } else { @count == Point { line } }
  claim if result is some(:ignored) { @differs_only_in_count(old self) }
  claim if result is some(:advanced | :skipped_ahead) {
    @place() == Point { line } and @heard_ms() == now_ms
  }

  claim if result is some(:advanced | :skipped_ahead) { @has_timed(old self, script, line, now_ms) }
  claim not @place().is_before((old self).place())
  claim if result is some(progress) {
    progress == progress_to(script, (old self).place(), Point { line })
  }

  proof marks_only_go_forward(script)
  point = Point { line }
  index = try script.find_where(mark => mark.point == point)
  @count = point
  if not @place().is_before(point) { return :ignored }

  heard = Heard { mark: script[index], at_ms: now_ms }
  is_next_line =
    script[..index].last_where(mark => mark.point.beat == 0)?.point == @last_line?.mark.point

  if is_next_line and @last_line is some(last) and pace_between(last, heard) is some(pace) {
    (@previous_pace, @latest_pace) = (@latest_pace, pace)
  }

  progress: Progress = if index == @next { :advanced } else { :skipped_ahead }
  (@next, @last_mark, @last_line) = (index + 1, heard, heard)
  @next_line = find_line(script, @next)
  progress
}

// A beat doesn't say which one it is, so it only moves the place if, by the count, it's the one
// that the script expects.
pub fn Prompter.hear_beat(edit self, script: [Mark], now_ms: Millis) -> Progress {
  proved require @is_following(script)
  claim @is_following(script)
  claim @has_same_timing(old self) and @has_counted_beat(old self)
  claim if old @count == (old self).place() and has_next_beat(script, (old self).place()) {
    result is :advanced and is_next_beat((old self).place(), @place()) and @heard_ms() == now_ms
  } else {
    result is :ignored and @differs_only_in_count(old self)
  }

  proof marks_only_go_forward(script)
  @count.beat = @count.beat.checked_add(1) else return :ignored
  mark = script.get(@next) else return :ignored
  if mark.point != @count { return :ignored }

  (@next, @last_mark) = (@next + 1, Heard { mark, at_ms: now_ms })
  :advanced
}

// Nothing was heard or begun later than this.
pub spec fn Prompter.is_timed_by(self, now_ms: Millis) -> Bool {
  @start.at_ms <= now_ms and @last_mark.at_ms <= now_ms and (@last_line else @start).at_ms <= now_ms
}

// Each time that was later than `now_ms` is `now_ms`, and the place, pace and count are as before.
pub spec fn Prompter.is_set_back(self, before: Prompter, now_ms: Millis) -> Bool {
  self == Prompter {
    ..before,
    start: no_later_than(before.start, now_ms),
    last_mark: no_later_than(before.last_mark, now_ms),
    last_line: if before.last_line is some(last) { no_later_than(last, now_ms) } else { none },
  }
}

spec fn no_later_than(heard: Heard, now_ms: Millis) -> Heard {
  if heard.at_ms > now_ms { Heard { ..heard, at_ms: now_ms } } else { heard }
}

// Whatever was timed later than `now_ms` counts as having come then.
pub fn Prompter.set_back(edit self, now_ms: Millis) {
  claim @is_set_back(old self, now_ms)

  @start.at_ms = min(@start.at_ms, now_ms)
  @last_mark.at_ms = min(@last_mark.at_ms, now_ms)
  if edit @last_line is some(last) { last.at_ms = min(last.at_ms, now_ms) }
}

fn pace_between(first: Heard, second: Heard) -> Pace? {
  planned = Int(second.mark.planned_ms) - first.mark.planned_ms
  if planned <= 0 { return none }

  taken = Int(second.at_ms) - first.at_ms
  (taken * planned_pace / planned).clamp(fastest_pace, slowest_pace)
}

// When the actors reach this planned time, if they keep their pace from the last mark on.
pub spec fn Prompter.on_pace_ms(self, planned_ms: Millis) -> Int {
  @last_mark.at_ms + (planned_ms - @last_mark.mark.planned_ms) * @pace() / 100
}

pub spec fn Prompter.is_overdue(self, script: [Mark], now_ms: Millis) -> Bool {
  script.get(@next) is some(next) and now_ms > @on_pace_ms(next.planned_ms)
}

// The soonest that the actors can reach this planned time without being quicker than the plan from
// one mark to the next.
pub spec fn Prompter.unhurried_ms(self, script: [Mark], planned_ms: Millis, now_ms: Millis) -> Int {
  next = script.get(@next) else return now_ms
  next_ms = max(now_ms, @last_mark.at_ms + next.planned_ms - @last_mark.mark.planned_ms)
  next_ms + planned_ms - next.planned_ms
}

// The next three are like those, but go by the lines alone, so no beat can change their answers.
pub spec fn Prompter.line_on_pace_ms(self, planned_ms: Millis) -> Int {
  last = @last_line else @start
  last.at_ms + (planned_ms - last.mark.planned_ms) * @pace() / 100
}

pub spec fn Prompter.is_line_overdue(self, script: [Mark], now_ms: Millis) -> Bool {
  line_after(script, @place().line) is some(next) and now_ms > @line_on_pace_ms(next.planned_ms)
}

pub spec fn Prompter.line_unhurried_ms(
  self,
  script: [Mark],
  planned_ms: Millis,
  now_ms: Millis,
) -> Int {
  last = @last_line else @start
  next = line_after(script, @place().line) else return now_ms
  next_ms = max(now_ms, last.at_ms + next.planned_ms - last.mark.planned_ms)
  next_ms + planned_ms - next.planned_ms
}

// The sooner of two reckonings, from the last line and from the last beat since, if there is one.
pub spec fn Prompter.expected_ms(self, script: [Mark], planned_ms: Millis, now_ms: Millis) -> Int {
  min(
    @reckoned_ms(script, @last_line else @start, planned_ms, now_ms),
    @reckoned_ms(script, @last_mark, planned_ms, now_ms),
  )
}

// A slow pace isn't counted on. An overdue line is taken to come now, which puts off all that
// follows it, and an overdue beat puts off nothing.
spec fn Prompter.reckoned_ms(
  self,
  script: [Mark],
  from: Heard,
  planned_ms: Millis,
  now_ms: Millis,
) -> Int {
  pace = min(@pace(), 100)
  if line_after(script, @place().line) is some(next) and next.planned_ms <= planned_ms {
    next_ms = from.at_ms + (next.planned_ms - from.mark.planned_ms) * pace / 100
    return max(now_ms, next_ms) + (planned_ms - next.planned_ms) * pace / 100
  }

  max(now_ms, from.at_ms + (planned_ms - from.mark.planned_ms) * pace / 100)
}

// A mark that's still to come is planned no sooner than the next one, nor a line than the next
// line. So a quicker pace can only make its estimate earlier, as can rounding down in two parts.
pub proof fn estimates_are_early(prompter: Prompter, script: [Mark], now_ms: Millis) {
  require prompter.is_following(script)
  claim every mark in script {
    expected = prompter.expected_ms(script, mark.planned_ms, now_ms)
    has_reached(prompter.place(), mark.point)
      or (expected <= prompter.unhurried_ms(script, mark.planned_ms, now_ms)
        and (prompter.is_overdue(script, now_ms)
          or expected <= prompter.on_pace_ms(mark.planned_ms)))
  }

  claim every mark in script {
    expected = prompter.expected_ms(script, mark.planned_ms, now_ms)
    if mark.point.beat == 0 and not has_reached(prompter.place(), mark.point) {
      expected <= prompter.line_unhurried_ms(script, mark.planned_ms, now_ms)
        and (prompter.is_line_overdue(script, now_ms)
          or expected <= prompter.line_on_pace_ms(mark.planned_ms))
    }
  }

  proof marks_only_go_forward(script)
  prove every mark in script {
    has_reached(prompter.place(), mark.point)
      or (script.get(prompter.next) is some(next)
        and prompter.last_mark.mark.planned_ms <= next.planned_ms <= mark.planned_ms)
  }

  spec last_line = prompter.last_line else prompter.start
  prove every mark in script {
    if mark.point.beat == 0 and not has_reached(prompter.place(), mark.point) {
      line_after(script, prompter.place().line) is some(next)
        and last_line.mark.planned_ms <= next.planned_ms <= mark.planned_ms
    }
  }
}

// Until a take's line is spoken, it's expected at any moment, and what follows it at the planned
// pace.
pub proof fn first_line_is_overdue(prompter: Prompter, script: [Mark], line: u32, now_ms: Millis) {
  require line > 0 and now_ms >= prompter.heard_ms()
  require prompter.is_following(script) and prompter.is_starting(script, line, prompter.heard_ms())
  claim every first in script {
    every planned_ms: Millis {
      if first.point == Point { line } and planned_ms >= first.planned_ms {
        prompter.expected_ms(script, planned_ms, now_ms) == now_ms + planned_ms - first.planned_ms
      }
    }
  }

  proof marks_only_go_forward(script)
}

// Estimates the time until a mark that hasn't been heard. An early beat brings that forward. A late
// one can't put it off, since the clapper player may just have missed a beat.
pub fn Prompter.ms_until(self, script: [Mark], planned_ms: Millis, now_ms: Millis) -> Int {
  proved require @is_following(script)
  claim now_ms + result == @expected_ms(script, planned_ms, now_ms)

  by_mark = @countdown(script, @last_mark, planned_ms, now_ms)
  if @place().beat == 0 { return by_mark }
  min(by_mark, @countdown(script, @last_line else @start, planned_ms, now_ms))
}

// The countdown stops while the next line is overdue, so that a stalled actor doesn't put the rest
// of the show on standby. For a beat that comes before that line, it runs down to 0.
fn Prompter.countdown(
  self,
  script: [Mark],
  from: Heard,
  planned_ms: Millis,
  now_ms: Millis,
) -> Int {
  stop_ms = min(script.get(@next_line)?.planned_ms else planned_ms, planned_ms)
  waited = Int(now_ms) - from.at_ms
  max(@at_pace(from.mark.planned_ms, stop_ms) - waited, 0) + @at_pace(stop_ms, planned_ms)
}

// Slow actors may be back at the planned pace by their next line, so no more time is allowed than
// the plan gives.
fn Prompter.at_pace(self, from_ms: Millis, to_ms: Millis) -> Int {
  (Int(to_ms) - from_ms) * min(@pace(), planned_pace) / planned_pace
}
