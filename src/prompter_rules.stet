// The terms that the claims use for the actors' place and pace. They're a part of the module, since
// they read the prompter's private fields.

part of prompter

// A take from this line began at `now_ms`. Nothing has been heard or timed, the actors are at the
// top or just before the line, and the rest of the plan is counted from now.
pub spec fn Prompter.is_starting(self, script: [Mark], line: u32, now_ms: Millis) -> Bool {
  point = Point { line }
  not @has_heard_line
    and @last_mark == @last_line
    and @heard_ms() == now_ms
    and @latest_pace == @pace() == 100
    and @count == @place()
    and is_planned_at(script, point, @last_line.mark.planned_ms)
    and if line == 0 { @place() == top } else { progress_to(script, @place(), point) is :advanced }
}

// Its place is in this script, and `next` and `next_line` are the mark and the line after it.
pub spec fn Prompter.is_following(self, script: [Mark]) -> Bool {
  script_is_in_order(script)
    and @next <= script.size
    and (@last_mark.mark == mark_after(script, @next) or @awaits_first_line(script))
    and (if @place().beat == 0 { @last_mark == @last_line })
    and script.get(@next_line) == line_after(script, @place().line)
    and if @has_heard_line {
      @last_line.mark.point == Point { line: @place().line } and script.has(@last_line.mark)
    } else {
      (@place().line == 0 and @last_line.mark.planned_ms == 0) or @awaits_first_line(script)
    }
}

// The take is from a line, which is the next mark and is overdue.
spec fn Prompter.awaits_first_line(self, script: [Mark]) -> Bool {
  not @has_heard_line
    and @last_mark == @last_line
    and @place() == mark_after(script, @next).point
    and script.get(@next) is some(first)
    and first.point.beat == 0
    and first.planned_ms == @last_line.mark.planned_ms
}

// When the last mark was heard, or else when the take began.
pub spec fn Prompter.heard_ms(self) -> Millis { @last_mark.at_ms }

pub spec fn progress_to(script: [Mark], from: Point, to: Point) -> Progress {
  if has_reached(from, to) { return :ignored }
  if has_mark_between(script, from, to) { :skipped_ahead } else { :advanced }
}

// The pace between the last line and this one, if they're consecutive and planned apart.
spec fn Prompter.gap_pace(self, script: [Mark], line: u32, now_ms: Millis) -> Int? {
  if not @has_heard_line { return none }

  last = @last_line
  mark = try script.first_where(mark => mark.point == Point { line })
  if any other in script {
    other.point.beat == 0 and last.mark.point.line < other.point.line < line
  } {
    return none
  }

  planned = mark.planned_ms - last.mark.planned_ms
  if planned > 0 { min(max((now_ms - last.at_ms) * 100 / planned, 25), 400) } else { none }
}

// This line has been timed, and the pace is the quicker of the last two gaps.
pub spec fn Prompter.has_timed(
  self,
  before: Prompter,
  script: [Mark],
  line: u32,
  now_ms: Millis,
) -> Bool {
  @has_heard_line and @last_line.at_ms == now_ms and match before.gap_pace(script, line, now_ms) {
    some(pace) => @latest_pace == pace and @pace() == min(pace, before.latest_pace)
    none => @latest_pace == before.latest_pace and @pace() == before.pace()
  }
}

pub spec fn Prompter.has_same_timing(self, other: Prompter) -> Bool {
  @has_heard_line == other.has_heard_line
    and @last_line == other.last_line
    and @latest_pace == other.latest_pace
    and @pace() == other.pace()
}

pub spec fn Prompter.differs_only_in_count(self, other: Prompter) -> Bool {
  self == Prompter { ..other, count: @count }
}

// The count goes up by one, until it's past any beat that a script could have.
pub spec fn Prompter.has_counted_beat(self, before: Prompter) -> Bool {
  @count.line == before.count.line and @count.beat == min(before.count.beat + 1, u32.max_value())
}

// Nothing was heard or begun later than this.
pub spec fn Prompter.is_timed_by(self, now_ms: Millis) -> Bool {
  @last_mark.at_ms <= now_ms and @last_line.at_ms <= now_ms
}

// Each time that was later than `now_ms` is `now_ms`, and the place, pace and count are as before.
pub spec fn Prompter.is_set_back(self, before: Prompter, now_ms: Millis) -> Bool {
  self == Prompter {
    ..before,
    last_mark: no_later_than(before.last_mark, now_ms),
    last_line: no_later_than(before.last_line, now_ms),
  }
}

spec fn no_later_than(heard: Heard, now_ms: Millis) -> Heard {
  if heard.at_ms > now_ms { Heard { ..heard, at_ms: now_ms } } else { heard }
}

// The soonest that actors who keep their pace, or are no quicker than the plan, can reach this
// mark. For a line, they need only speak their lines that way, whatever the clappers do.
pub spec fn Prompter.soonest_ms(self, script: [Mark], mark: Mark, now_ms: Millis) -> Int {
  by_marks = @soonest_from(@last_mark, script.get(@next), mark.planned_ms, now_ms)
  by_lines = @soonest_from(@last_line, line_after(script, @place().line), mark.planned_ms, now_ms)
  if mark.point.beat == 0 { min(by_marks, by_lines) } else { by_marks }
}

// The same, counting from `last`, when `next` is what comes after it. Once that's overdue, the
// actors are no longer keeping their pace.
spec fn Prompter.soonest_from(
  self,
  last: Heard,
  next: Mark?,
  planned_ms: Millis,
  now_ms: Millis,
) -> Int {
  unhurried = unhurried_ms(last, next, planned_ms, now_ms)
  is_overdue = next is some(mark) and now_ms > @on_pace_ms(last, mark.planned_ms)
  if is_overdue { unhurried } else { min(unhurried, @on_pace_ms(last, planned_ms)) }
}

// When the actors reach this planned time, if they keep their pace from `last` on.
spec fn Prompter.on_pace_ms(self, last: Heard, planned_ms: Millis) -> Int {
  last.at_ms + (planned_ms - last.mark.planned_ms) * @pace() / 100
}

// The soonest that they can reach it without being quicker than the plan, to `next` or after it.
spec fn unhurried_ms(last: Heard, next: Mark?, planned_ms: Millis, now_ms: Millis) -> Int {
  mark = next else return now_ms
  next_ms = max(now_ms, last.at_ms + mark.planned_ms - last.mark.planned_ms)
  next_ms + planned_ms - mark.planned_ms
}

// The sooner of two reckonings, from the last line and from the last beat since, if there is one.
pub spec fn Prompter.expected_ms(self, script: [Mark], planned_ms: Millis, now_ms: Millis) -> Int {
  min(
    @reckoned_ms(script, @last_line, planned_ms, now_ms),
    @reckoned_ms(script, @last_mark, planned_ms, now_ms),
  )
}

// A slow pace isn't counted on. An overdue line is taken to come now, which puts off all that
// follows it, and an overdue beat puts off nothing.
spec fn Prompter.reckoned_ms(
  self,
  script: [Mark],
  from: Heard,
  planned_ms: Millis,
  now_ms: Millis,
) -> Int {
  pace = min(@pace(), 100)
  if line_after(script, @place().line) is some(next) and next.planned_ms <= planned_ms {
    next_ms = from.at_ms + (next.planned_ms - from.mark.planned_ms) * pace / 100
    return max(now_ms, next_ms) + (planned_ms - next.planned_ms) * pace / 100
  }

  max(now_ms, from.at_ms + (planned_ms - from.mark.planned_ms) * pace / 100)
}
