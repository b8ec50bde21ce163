// What's proved of the prompter's estimates, beyond the claims on its methods.

part of prompter

// A mark that's still to come is planned no sooner than the next one, nor a line than the next
// line. So a quicker pace can only make its estimate earlier, as can rounding down in two parts.
pub proof fn estimates_are_early(prompter: Prompter, script: [Mark], now_ms: Millis) {
  require prompter.is_following(script)
  claim every mark in script {
    expected = prompter.expected_ms(script, mark.planned_ms, now_ms)
    has_reached(prompter.place(), mark.point)
      or (expected <= prompter.unhurried_ms(script, mark.planned_ms, now_ms)
        and (prompter.is_overdue(script, now_ms)
          or expected <= prompter.on_pace_ms(mark.planned_ms)))
  }

  claim every mark in script {
    expected = prompter.expected_ms(script, mark.planned_ms, now_ms)
    if mark.point.beat == 0 and not has_reached(prompter.place(), mark.point) {
      expected <= prompter.line_unhurried_ms(script, mark.planned_ms, now_ms)
        and (prompter.is_line_overdue(script, now_ms)
          or expected <= prompter.line_on_pace_ms(mark.planned_ms))
    }
  }

  proof marks_only_go_forward(script)
  prove every mark in script {
    has_reached(prompter.place(), mark.point)
      or (script.get(prompter.next) is some(next)
        and prompter.last_mark.mark.planned_ms <= next.planned_ms <= mark.planned_ms)
  }

  prove every mark in script {
    if mark.point.beat == 0 and not has_reached(prompter.place(), mark.point) {
      line_after(script, prompter.place().line) is some(next)
        and prompter.last_line.mark.planned_ms <= next.planned_ms <= mark.planned_ms
    }
  }
}

// Until a take's line is spoken, it's expected at any moment, and what follows it at the planned
// pace.
pub proof fn first_line_is_overdue(prompter: Prompter, script: [Mark], line: u32, now_ms: Millis) {
  require line > 0 and now_ms >= prompter.heard_ms()
  require prompter.is_following(script) and prompter.is_starting(script, line, prompter.heard_ms())
  claim every first in script {
    every planned_ms: Millis {
      if first.point == Point { line } and planned_ms >= first.planned_ms {
        prompter.expected_ms(script, planned_ms, now_ms) == now_ms + planned_ms - first.planned_ms
      }
    }
  }

  proof marks_only_go_forward(script)
}
