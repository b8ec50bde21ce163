// One frame's calls, and the order that they come in.

part of cuecaller

// Returns what to tell the crew now, and takes it as told. Any stops come first, then the skips up
// to a new take, and the rest are in order of their numbers. "Stage set" comes after all of the
// skips, and before the standbys. If the time is earlier than the clock, the clock is set back, and
// any line, beat or "stage set" that was timed later counts as having come now.
export fn Caller.calls(edit self, now_ms: Millis) -> List<Call> {
  // **Interlock.** No time is refused, so no wrong one can withhold a stop or any other call. While
  // an edge lift is out, a turning revolve is told to stop, and no turn is left running.
  claim succeeds and @now_ms == now_ms
  claim every machine: Int { result.has(:stop(machine)) == (old self).must_stop(machine) }
  claim if not edge_is_clear(@plan.sheet, @readings) {
    every number, status in @statuses {
      if is_revolve(@plan.sheet, @machine_of(number)) { status is not :running }
    }
  }

  // **Answered, Reached, Apart, Not kept waiting.** A movement gets one go or resume if it may go,
  // and none otherwise.
  claim every number: Int {
    times(result, :go(number)) == Int((old self).may_go(number) and old @statuses[number] is :ready)
  }

  claim every number: Int {
    times(result, :resume(number))
      == Int((old self).may_go(number) and old @statuses[number] is :ready_to_resume)
  }

  // **Answered.** Every stop leaves its revolve's movement unanswered, so a resume needs an answer
  // that came after the last one. Nothing else here stops a movement or cancels an answer.
  claim every number, was in old @statuses {
    if is_under_way(was) and result.has(:stop(@machine_of(number))) {
      @statuses[number] is :stopped
    } else if (old self).may_go(number) {
      @statuses[number] is :running
    } else if was is :waiting {
      @statuses[number] is :waiting | :standing_by
    } else {
      @statuses[number] == was
    }
  }

  // **Once.** A movement is fired exactly when the crew is told. A skip is announced by the first
  // `calls` after it, and by no other.
  claim every number, was in old @statuses {
    times(result, :go(number)) == Int(not was_fired(was) and was_fired(@statuses[number]))
  }

  claim every skip: Skip {
    times(result, :skip(skip)) == (old @unannounced).count_of(skip)
      and @unannounced.count_of(skip) == 0
  }

  // **Warned.** A movement gets its standby as soon as it's time, and no sooner, and then stops
  // waiting.
  claim every number: Int {
    times(result, :standby(number))
      == Int(@is_time_to_warn(number, now_ms) and old @statuses[number] is :waiting)
  }

  claim every number, was in old @statuses {
    times(result, :standby(number)) == Int(was is :waiting and @statuses[number] is not :waiting)
  }

  // **Warned.** No operator is still unwarned when the actors reach their cue, or when they could
  // reach it in less time than the operator asked for.
  claim every number, status in @statuses {
    if status is :waiting {
      not is_due(self, number) and (if @phase is :playing { @is_far_off(number) })
    }
  }

  // **Set.** The stage is called set exactly when no machine is awaited, and that begins the take.
  claim times(result, :stage_set) == Int((old self).is_stage_set())
  claim if old @phase is :resetting(reset) and result.has(:stage_set) {
    @phase is :playing and @prompter.is_starting(@plan.sheet.script, reset.line, now_ms)
  } else {
    @phase == old @phase and @prompter.is_set_back(old @prompter, now_ms)
  }

  // **Set.** The actors never begin with scenery moving or out of place, unless its movement was
  // cut.
  claim if old @phase is :resetting(reset) and @phase is :playing {
    every machine, reading in @readings {
      reading is :resting(_)
        and ((old self).has_cut(reset, machine)
          or (setting_of(@plan.sheet, machine, Point { line: reset.line }) is some(setting)
            and is_resting_at(@plan.sheet, @readings, machine, setting)))
    }
  }

  @prompter.set_back(now_ms)
  @now_ms = now_ms

  begins_take = @begin_take_if_set()
  if begins_take { @unannounced.turn_page(@statuses.size) }
  next = List.filled_by(@statuses.size, number => @next_status(number))
  proof if @phase is :playing { warnings_are_in_time(self) }

  calls = @in_order(@announcements(next), begins_take)
  @unannounced.clear()
  @statuses = next
  calls
}

// When the stage is called set, every skip is on a page that has been turned. So operators are
// stood down before that call, and warned for the new take after it.
fn Caller.in_order(self, announcements: [Call], begins_take: Bool) -> List<Call> {
  claim every machine: Int {
    result.has(:stop(machine)) == (@must_stop(machine) or announcements.has(:stop(machine)))
  }

  claim every call: Call {
    if call is not :stop(_) {
      times(result, call)
        == times(announcements, call)
          + times_on(@unannounced.turned, call)
          + Int(call is :stage_set and begins_take)
    }
  }

  var calls = @stops()
  announce_pages(@unannounced.turned, edit calls)
  if begins_take { calls.push(:stage_set) }
  calls + announcements
}

// Tells the crew how the movements' statuses are about to change.
fn Caller.announcements(self, next: [Status]) -> List<Call> {
  proved require next.size == @statuses.size
  claim every call: Call {
    times(result, call) == Int(
      0 <= number_of(call) < next.size
        and @announcement(number_of(call), next[number_of(call)]) == call
    )
  }

  var calls = List<Call>()
  for number, status in next {
    invariant every call: Call {
      times(calls, call) == Int(
        0 <= number_of(call) < number
          and @announcement(number_of(call), next[number_of(call)]) == call
      )
    }

    if @announcement(number, status) is some(call) { calls.push(call) }
  }

  calls
}

fn Caller.announcement(self, number: Int, next: Status) -> Call? {
  proved require 0 <= number < @statuses.size

  match (@statuses[number], next) {
    (:waiting, :standing_by) => :standby(number)
    (:ready, :running) => :go(number)
    (:ready_to_resume, :running) => :resume(number)
    (:skipped(_), _) if @unannounced.open[number] is some(reason) =>
      :skip(Skip { cue: number, reason })
    else => none
  }
}
