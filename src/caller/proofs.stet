// What follows from the caller's claims, and the lemma behind those on its warnings.

part of cuecaller

// **Apart.** Two conflicting movements are never both under way, whether they're cues, reset
// movements or one of each.
pub proof fn conflicts_never_overlap(caller: Caller, first: Int, second: Int) {
  require 0 <= first < second < caller.statuses.size
  require is_under_way(caller.statuses[first]) and is_under_way(caller.statuses[second])
  claim not must_be_apart(caller.plan.sheet, caller.machine_of(second), caller.machine_of(first))
}

proof fn warnings_are_in_time(caller: Caller) {
  require caller.phase is :playing
  claim every cue in 0..caller.plan.sheet.cues.size {
    caller.is_time_to_warn(cue, caller.now_ms) or caller.is_far_off(cue)
  }

  proof estimates_are_early(caller.prompter, caller.plan.sheet.script, caller.now_ms)
}
