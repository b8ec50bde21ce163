// The lemmas behind the caller's claims.

part of cuecaller

// **Apart.** Two conflicting movements are never both under way, whether they're cues, reset
// movements or one of each.
pub proof fn conflicts_never_overlap(caller: Caller, first: Int, second: Int) {
  require 0 <= first < second < caller.statuses.size
  require is_under_way(caller.statuses[first]) and is_under_way(caller.statuses[second])
  claim not must_be_apart(caller.plan.sheet, caller.machine_of(second), caller.machine_of(first))
}

proof fn skips_and_others_add_up(calls: [Call]) {
  claim every call: Call {
    times(calls.filter(each => each is :skip(_)), call)
      == if call is :skip(_) { times(calls, call) } else { 0 }
  }

  claim every call: Call {
    times(calls.filter(each => each is not :skip(_)), call)
      == if call is :skip(_) { 0 } else { times(calls, call) }
  }
}

proof fn warnings_are_in_time(caller: Caller) {
  require caller.phase is :playing

  spec prompter = caller.prompter
  spec script = caller.plan.sheet.script
  spec now_ms = caller.now_ms
  claim every cue, planned_ms in caller.plan.cue_times {
    if not prompter.is_overdue(script, now_ms) and not caller.is_time_to_warn(cue, now_ms) {
      prompter.on_pace_ms(planned_ms) - now_ms > caller.warning_of(cue)
    }
  }

  claim every cue, planned_ms in caller.plan.cue_times {
    if not caller.is_time_to_warn(cue, now_ms) {
      prompter.unhurried_ms(script, planned_ms, now_ms) - now_ms > caller.warning_of(cue)
    }
  }

  claim every cue, planned_ms in caller.plan.cue_times {
    if caller.is_on_line(cue) and not caller.is_time_to_warn(cue, now_ms) {
      prompter.line_unhurried_ms(script, planned_ms, now_ms) - now_ms > caller.warning_of(cue)
        and (prompter.is_line_overdue(script, now_ms)
          or prompter.line_on_pace_ms(planned_ms) - now_ms > caller.warning_of(cue))
    }
  }

  proof estimates_are_early(prompter, script, now_ms)
}
