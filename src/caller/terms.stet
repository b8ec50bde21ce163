// The terms that the caller's claims use for its own state, on top of those in rules.stet. Like
// those, they don't call the code that they judge.

part of cuecaller

spec fn Caller.has_movement(self, number: Int) -> Bool { 0 <= number < @movements.size }

spec fn Caller.machine_of(self, number: Int) -> Int { @movements.get(number)?.machine else -1 }

spec fn Caller.operator_of(self, number: Int) -> Int { @worked_by.get(@machine_of(number)) else -1 }

// The statuses of the sheet's cues, without those of the reset movements.
spec fn Caller.cue_statuses(self) -> [Status] { @statuses[..@plan.sheet.cues.size] }

spec fn Caller.is_reset_movement(self, number: Int) -> Bool {
  @plan.sheet.cues.size <= number < @movements.size
}

// A reset movement is due at once, and one of the sheet's cues when the actors reach it in a take.
spec fn is_due(caller: Caller, number: Int) -> Bool {
  caller.is_reset_movement(number)
    or (caller.phase is :playing
      and caller.plan.sheet.cues.get(number) is some(planned)
      and has_reached(caller.prompter.place(), planned.point))
}

// The sheet's cues have their order, and the reset movements have theirs.
spec fn Caller.is_ahead_of(self, earlier: Int, number: Int) -> Bool {
  0 <= earlier < number and @is_reset_movement(earlier) == @is_reset_movement(number)
}

spec fn Caller.has_its_turn(self, number: Int) -> Bool {
  every earlier, status in @statuses {
    if @is_ahead_of(earlier, number)
        and must_be_apart(@plan.sheet, @machine_of(number), @machine_of(earlier)) {
      is_over(status)
    }
  }
}

spec fn Caller.warning_of(self, number: Int) -> Int {
  @plan.sheet.operators.get(@operator_of(number))?.warning_ms else 0
}

// The movement is due, or the actors are expected there within its operator's warning time.
spec fn Caller.is_time_to_warn(self, number: Int, now_ms: Millis) -> Bool {
  @has_movement(number)
    and (is_due(self, number)
      or (@phase is :playing
        and @prompter.expected_ms(@plan.sheet.script, @plan.cue_times[number], now_ms)
          <= now_ms + @warning_of(number)))
}

// The actors can't reach this cue within its operator's warning time, unless they go quicker than
// both the plan and their pace.
spec fn Caller.is_far_off(self, cue: Int) -> Bool {
  planned = @plan.sheet.cues.get(cue) else return false
  mark = Mark { point: planned.point, planned_ms: @plan.cue_times[cue] }
  @prompter.soonest_ms(@plan.sheet.script, mark, @now_ms) - @now_ms > @warning_of(cue)
}

// The movement is due and answered, and nothing is in its way.
spec fn Caller.may_go(self, number: Int) -> Bool {
  0 <= number < @statuses.size
    and is_answered(@statuses[number])
    and is_due(self, number)
    and @has_its_turn(number)
    and (if is_revolve(@plan.sheet, @machine_of(number)) { edge_is_clear(@plan.sheet, @readings) })
    and every other, reading in @readings {
      if must_be_apart(@plan.sheet, @machine_of(number), other) { reading is :resting(_) }
    }
}

spec fn Caller.is_held_by(self, number: Int, hold: Hold) -> Bool {
  machine = @machine_of(number)
  @has_movement(number) and match hold {
    :not_due => not is_due(self, number)
    :unanswered => not is_answered(@statuses[number])
    :behind_cue(earlier) => @is_ahead_of(earlier, number)
      and not is_over(@statuses[earlier])
      and must_be_apart(@plan.sheet, machine, @machine_of(earlier))
    :lift_out(lift) =>
      is_revolve(@plan.sheet, machine) and is_lift_out(@plan.sheet, @readings, lift)
    :machine_not_resting(other) => @readings.get(other) is some(:unknown | :moving)
      and must_be_apart(@plan.sheet, machine, other)
  }
}

spec fn Caller.must_stop(self, machine: Int) -> Bool {
  is_revolve(@plan.sheet, machine)
    and not edge_is_clear(@plan.sheet, @readings)
    and (@readings.get(machine) == :moving
      or any number, status in @statuses { status is :running and @machine_of(number) == machine })
}

// It's one of the sheet's cues, and is at `start` or after it.
spec fn Caller.is_from(self, number: Int, start: Point) -> Bool {
  @plan.sheet.cues.get(number) is some(planned) and has_reached(planned.point, start)
}

// A take from `start` drops this movement, or stands its operator down.
spec fn Caller.is_skipped_by_take(self, number: Int, start: Point) -> Bool {
  @statuses.get(number) is some(status)
    and is_pending(status)
    and not (status is :waiting and @is_from(number, start))
}

// The reset has the settings for its line, and the movements of earlier resets are over.
spec fn Caller.is_current(self, reset: Reset) -> Bool {
  start = Point { line: reset.line }
  is_in_script(@plan.sheet.script, start)
    and reset.settings.size == @plan.sheet.machines.size
    and (every machine, setting in reset.settings {
      setting == setting_of(@plan.sheet, machine, start)
    })
    and @plan.sheet.cues.size <= reset.first <= @statuses.size
    and every number in @plan.sheet.cues.size..reset.first { is_over(@statuses[number]) }
}

// One of this reset's movements of the machine was cut, before its go or after a stop.
spec fn Caller.has_cut(self, reset: Reset, machine: Int) -> Bool {
  any number, status in @statuses {
    number >= reset.first
      and @machine_of(number) == machine
      and status is :skipped(:cut) | :abandoned
  }
}

// In a reset, the machine has a movement that isn't over, or doesn't rest where it should.
spec fn Caller.is_awaited(self, machine: Int) -> Bool {
  :resetting(reset) = @phase else return false
  setting = reset.settings.get(machine) else return false
  if any number, status in @statuses {
    @is_reset_movement(number) and @machine_of(number) == machine and not is_over(status)
  } {
    return true
  }

  if @has_cut(reset, machine) { return @readings.get(machine) is not some(:resting(_)) }
  not is_resting_at(@plan.sheet, @readings, machine, setting)
}

spec fn Caller.is_stage_set(self) -> Bool {
  @phase is :resetting(_) and every machine in 0..@readings.size { not @is_awaited(machine) }
}

spec fn times(calls: [Call], call: Call) -> Int { calls.count(each => each == call) }

spec fn number_of(call: Call) -> Int {
  match call {
    :standby(number) | :go(number) | :resume(number) => number
    :skip(skip) => skip.cue
    :stop(_) | :stage_set => -1
  }
}
