// The caller's state, and the claims that hold across all of its requests.

part of cuecaller

type Phase =
  | playing
  | resetting(Reset)
  // The show was ended during a reset, so the stage won't be called set.
  | called_off

data Reset {
  // The line that the take is from, or 0 for the top.
  line: u32,
  // One for each machine.
  settings: List<Position>,
  // The number of this reset's first movement. The others follow it.
  first: Size,
}

// One run of a show, with any number of takes.
pub type Caller {
  plan: Plan,
  // One for each of the sheet's cues, and then for each reset movement that has been listed.
  movements: List<Movement>,
  statuses: List<Status>,
  // The skips that the next `calls` announces.
  unannounced: SkipBook,
  // One for each machine.
  readings: List<Reading>,
  // Who works each machine now. The sheet only says who starts on it.
  worked_by: List<Int>,
  prompter: Prompter,
  phase: Phase = :playing,
  now_ms: Millis = 0,
}
  claim @movements.size == @statuses.size == @unannounced.open.size
  claim @movements.size >= @plan.sheet.cues.size
  claim every movement in @movements { 0 <= movement.machine < @plan.sheet.machines.size }
  claim every index, cue in @plan.sheet.cues {
    @movements[index] == Movement { machine: cue.machine, target: cue.target }
  }
  claim @readings.size == @plan.sheet.machines.size
  // **Worked.** Each machine has exactly one of the sheet's operators.
  claim @worked_by.size == @plan.sheet.machines.size
  claim every operator in @worked_by { 0 <= operator < @plan.sheet.operators.size }
  claim @prompter.is_following(@plan.sheet.script)
  // **Once.** A movement that can still be skipped has an empty slot, so no skip is written over.
  claim every number, slot in @unannounced.open {
    if slot is some(reason) { @statuses[number] == :skipped(reason) }
  }
  // **Warned.** Nothing counts as heard later than the clock, so a wrong time that's far ahead
  // can't put off a standby once the clock is right again.
  claim @prompter.is_timed_by(@now_ms)
  claim if @phase is :resetting(reset) { @is_current(reset) }
  // **Set.** The sheet's cues aren't even on standby during a reset, and no reset movement outlasts
  // one.
  claim every number, status in @statuses {
    if @is_reset_movement(number) {
      @phase is not :playing or is_over(status)
    } else {
      @phase is :playing or status is :waiting or is_over(status)
    }
  }
  // **Apart.** A fired movement has nothing ahead of it that it conflicts with and that isn't over.
  // So of two conflicting movements, at most one is ever under way.
  claim every number in 0..@statuses.size {
    if was_fired(@statuses[number]) { @has_its_turn(number) }
  }
  claim every pub method {
    if fails { self == old self }
  }
  claim every pub method { @plan == old @plan }
  claim every pub method except [new_take] { @movements == old @movements }
  // **Answered.** Only `calls` puts a movement on standby or sets it running.
  claim every pub method except [calls] {
    every number, was in old @statuses {
      (if was_fired(@statuses[number]) { was_fired(was) })
        and (if @statuses[number] is :running { was is :running })
        and (if was is :waiting { @statuses[number] is :waiting | :skipped(_) })
    }
  }
  // **Answered.** Only `report_ready` answers one.
  claim every pub method except [report_ready] {
    every number, was in old @statuses {
      if is_answered(@statuses[number]) { @statuses[number] == was }
    }
  }
  // **Reached.** Only a line, a beat or "stage set" changes the actors' place, their pace or the
  // count of beats, and only `calls` sets their times back.
  claim every pub method except [report_line, report_beat, calls] { @prompter == old @prompter }
  claim every pub method except [report_line, report_beat, calls] { @now_ms == old @now_ms }
  // **Interlock.** Only a report can make a machine seem safe, since `cut` only forgets a rest.
  claim every pub method except [report_position, cut] { @readings == old @readings }
  // **Interlock.** Only a report of a position can call off a moving revolve's stop.
  claim every pub method except [report_position] {
    every machine, was in old @readings {
      if was is :moving and (old self).must_stop(machine) { @must_stop(machine) }
    }
  }
  // **Apart.** A fired movement stays in the way until its machine arrives or it's cut.
  claim every pub method except [report_position, cut, new_take] {
    every number, was in old @statuses {
      if was_fired(was) { is_over(@statuses[number]) == is_over(was) }
    }
  }
  // **Once.** Only a new take makes a fired or skipped movement pending again.
  claim every pub method except [new_take] {
    every number, was in old @statuses {
      (if was_fired(was) { was_fired(@statuses[number]) })
        and (if is_over(was) { @statuses[number] == was })
    }
  }
  claim every pub method except [calls, new_take] {
    every number, was in old @statuses { was_fired(@statuses[number]) == was_fired(was) }
  }
  // **Once.** Only the actors, the stage manager or the end of the show can skip a movement.
  claim every pub method except [report_line, cut, end_show, new_take] {
    every number, was in old @statuses {
      if @statuses[number] is :skipped(_) { @statuses[number] == was }
    }
  }
  // **Once.** Each new skip is to be announced once, and no earlier one is lost.
  claim every pub method except [calls, new_take] {
    every skip: Skip {
      skipped = Status.skipped(skip.reason)
      is_new = @statuses.get(skip.cue) == skipped and (old @statuses).get(skip.cue) != skipped
      @unannounced.count_of(skip) == (old @unannounced).count_of(skip) + Int(is_new)
    }
  }
  // **Set.** Only `new_take` begins a reset, and only `calls` or the end of the show ends one.
  claim every pub method except [new_take, calls, end_show] { @phase == old @phase }
  // **Worked.** A hand-over lasts, through any takes, until the next one.
  claim every pub method except [hand_over] { @worked_by == old @worked_by }
