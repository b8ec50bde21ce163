// What's proved of the prompter's estimates, beyond the claims on its methods.

part of prompter

// A mark that's still to come is planned no sooner than the next one, nor a line than the next
// line, so the same argument serves from the last mark and from the last line.
pub proof fn estimates_are_early(prompter: Prompter, script: [Mark], now_ms: Millis) {
  require prompter.is_following(script)
  claim every mark in script {
    has_reached(prompter.place(), mark.point)
      or prompter.expected_ms(script, mark.planned_ms, now_ms)
        <= prompter.soonest_ms(script, mark, now_ms)
  }

  proof marks_only_go_forward(script)

  spec next_line = line_after(script, prompter.place().line)
  prove every mark in script {
    has_reached(prompter.place(), mark.point)
      or (lies_between(prompter.last_mark, script.get(prompter.next), mark)
        and (if mark.point.beat == 0 { lies_between(prompter.last_line, next_line, mark) }))
  }

  proof reckoning_is_early(prompter, script, prompter.last_mark, script.get(prompter.next), now_ms)
  proof reckoning_is_early(prompter, script, prompter.last_line, next_line, now_ms)
}

spec fn lies_between(last: Heard, next: Mark?, mark: Mark) -> Bool {
  next is some(between) and last.mark.planned_ms <= between.planned_ms <= mark.planned_ms
}

// A quicker pace can only make an estimate earlier, as can rounding down in two parts.
proof fn reckoning_is_early(
  prompter: Prompter,
  script: [Mark],
  last: Heard,
  next: Mark?,
  now_ms: Millis,
) {
  require if line_after(script, prompter.place().line) is some(line) {
    lies_between(last, next, line)
  }

  claim every mark: Mark {
    if lies_between(last, next, mark) {
      prompter.reckoned_ms(script, last, mark.planned_ms, now_ms)
        <= prompter.soonest_from(last, next, mark.planned_ms, now_ms)
    }
  }
}

// Until a take's line is spoken, it's expected at any moment, and what follows it at the planned
// pace.
pub proof fn first_line_is_overdue(prompter: Prompter, script: [Mark], line: u32, now_ms: Millis) {
  require line > 0 and now_ms >= prompter.heard_ms()
  require prompter.is_following(script) and prompter.is_starting(script, line, prompter.heard_ms())
  claim every first in script {
    every planned_ms: Millis {
      if first.point == Point { line } and planned_ms >= first.planned_ms {
        prompter.expected_ms(script, planned_ms, now_ms) == now_ms + planned_ms - first.planned_ms
      }
    }
  }

  proof marks_only_go_forward(script)
}
