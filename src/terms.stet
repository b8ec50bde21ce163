// The terms that the caller's claims use for its own state, on top of those in rules.stet.

part of cuecaller

spec fn Caller.has_cue(self, cue: Int) -> Bool { 0 <= cue < @movements.size }

spec fn Caller.machine_of(self, cue: Int) -> Int { @movements.get(cue)?.machine else -1 }

spec fn Caller.operator_of(self, cue: Int) -> Int {
  @plan.sheet.machines.get(@machine_of(cue))?.operator else -1
}

spec fn Caller.is_on_line(self, cue: Int) -> Bool { @plan.sheet.cues.get(cue)?.point.beat == 0 }

spec fn Caller.has_its_turn(self, cue: Int) -> Bool {
  every earlier, status in @statuses {
    if earlier < cue and must_be_apart(@plan.sheet, @machine_of(cue), @machine_of(earlier)) {
      is_settled(status)
    }
  }
}

spec fn Caller.warning_of(self, cue: Int) -> Int {
  @plan.sheet.operators.get(@operator_of(cue))?.warning_ms else 0
}

// The actors have reached the cue, or are expected there within its operator's warning time.
spec fn Caller.is_time_to_warn(self, cue: Int, now_ms: Millis) -> Bool {
  @has_cue(cue)
    and (has_reached(@prompter.place(), @plan.sheet.cues[cue].point)
      or @prompter.expected_ms(@plan.sheet.script, @plan.cue_times[cue], now_ms)
        <= now_ms + @warning_of(cue))
}

// The cue is due and answered, and nothing is in its way.
spec fn Caller.may_go(self, cue: Int) -> Bool {
  0 <= cue < @statuses.size
    and cue < @plan.sheet.cues.size
    and is_answered(@statuses[cue])
    and has_reached(@prompter.place(), @plan.sheet.cues[cue].point)
    and @has_its_turn(cue)
    and (if is_revolve(@plan.sheet, @machine_of(cue)) { edge_is_clear(@plan.sheet, @readings) })
    and every other, reading in @readings {
      if must_be_apart(@plan.sheet, @machine_of(cue), other) { reading is :resting(_) }
    }
}

spec fn Caller.is_held_by(self, cue: Int, hold: Hold) -> Bool {
  machine = @machine_of(cue)
  @has_cue(cue) and match hold {
    :not_due => not has_reached(@prompter.place(), @plan.sheet.cues[cue].point)
    :unanswered => not is_answered(@statuses[cue])
    :behind_cue(earlier) => 0 <= earlier < cue
      and not is_settled(@statuses[earlier])
      and must_be_apart(@plan.sheet, machine, @machine_of(earlier))
    :lift_out(lift) =>
      is_revolve(@plan.sheet, machine) and is_lift_out(@plan.sheet, @readings, lift)
    :machine_not_resting(other) => @readings.get(other) is some(:unknown | :moving)
      and must_be_apart(@plan.sheet, machine, other)
  }
}

spec fn Caller.must_stop(self, machine: Int) -> Bool {
  is_revolve(@plan.sheet, machine)
    and not edge_is_clear(@plan.sheet, @readings)
    and (@readings.get(machine) == :moving
      or any cue, status in @statuses { status is :running and @machine_of(cue) == machine })
}

spec fn times(calls: [Call], call: Call) -> Int { calls.count(each => each == call) }

spec fn cue_of(call: Call) -> Int {
  match call {
    :standby(cue) | :go(cue) | :resume(cue) => cue
    :skip(skip) => skip.cue
    :stop(_) => -1
  }
}

proof fn counts_add_up(stops: [Call], others: [Call]) {
  require every call in stops { call is :stop(_) }
  claim every call: Call {
    if call is not :stop(_) { times(stops + others, call) == times(others, call) }
  }
}

proof fn warnings_are_in_time(caller: Caller) {
  spec prompter = caller.prompter
  spec script = caller.plan.sheet.script
  spec now_ms = caller.now_ms
  claim every cue, planned_ms in caller.plan.cue_times {
    if not prompter.is_overdue(script, now_ms) and not caller.is_time_to_warn(cue, now_ms) {
      prompter.on_pace_ms(planned_ms) - now_ms > caller.warning_of(cue)
    }
  }

  claim every cue, planned_ms in caller.plan.cue_times {
    if not caller.is_time_to_warn(cue, now_ms) {
      prompter.unhurried_ms(script, planned_ms, now_ms) - now_ms > caller.warning_of(cue)
    }
  }

  claim every cue, planned_ms in caller.plan.cue_times {
    if caller.is_on_line(cue) and not caller.is_time_to_warn(cue, now_ms) {
      prompter.line_unhurried_ms(script, planned_ms, now_ms) - now_ms > caller.warning_of(cue)
        and (prompter.is_line_overdue(script, now_ms)
          or prompter.line_on_pace_ms(planned_ms) - now_ms > caller.warning_of(cue))
    }
  }

  proof estimates_are_early(prompter, script, now_ms)
}
