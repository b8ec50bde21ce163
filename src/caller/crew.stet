// The requests about operators: their answers, and which machines they work.

part of cuecaller

// An operator answers a movement's standby, or is ready to carry on after a stop.
export fn Caller.report_ready(edit self, operator: Int, cue: Int) fails Refusal {
  claim if not @has_movement(cue) {
    fails :unknown_cue
  } else if operator != @operator_of(cue) {
    fails :wrong_operator
  } else if old @statuses[cue] is :waiting {
    fails :no_standby_yet
  } else {
    succeeds
  }

  // **Answered.** It answers only this movement, only for its own operator, and only if it was
  // asked.
  claim every number, was in old @statuses {
    @statuses[number]
      == if number != cue or operator != @operator_of(cue) {
        was
      } else {
        match was {
          :standing_by => :ready
          :stopped => :ready_to_resume
          else => was
        }
      }
  }

  @check_operator(operator, cue)
  match @statuses[cue] {
    :waiting => fail :no_standby_yet
    :standing_by => @statuses[cue] = :ready
    :stopped => @statuses[cue] = :ready_to_resume
    // An answer may be repeated, or cross with a later call.
    :ready | :running | :ready_to_resume | :done | :abandoned | :skipped(_) => {}
  }
}

// An operator takes back their answer. If the movement has had its go, they're saying that they've
// stopped it, or never began it.
export fn Caller.report_not_ready(edit self, operator: Int, cue: Int) fails Refusal {
  claim if not @has_movement(cue) {
    fails :unknown_cue
  } else if operator != @operator_of(cue) {
    fails :wrong_operator
  } else {
    succeeds
  }

  claim if succeeds {
    not is_answered(@statuses[cue]) and @statuses[cue] is not :running
  }

  claim every number, was in old @statuses {
    @statuses[number]
      == if fails or number != cue {
        was
      } else if is_under_way(was) {
        :stopped
      } else if was is :ready {
        :standing_by
      } else {
        was
      }
  }

  @check_operator(operator, cue)
  match @statuses[cue] {
    :ready => @statuses[cue] = :standing_by
    :running | :ready_to_resume => @statuses[cue] = :stopped
    :waiting | :standing_by | :stopped | :done | :abandoned | :skipped(_) => {}
  }
}

fn Caller.check_operator(self, operator: Int, number: Int) fails Refusal {
  machine = @movement(number).machine
  if @worked_by[machine] != operator { fail :wrong_operator }
}

// The stage manager hands a machine to one of the sheet's operators. A movement that's running
// carries on, but any other needs the relief's own answer, and if it hasn't had its go, a new
// standby.
export fn Caller.hand_over(edit self, machine: Int, operator: Int) fails Refusal {
  claim if not 0 <= machine < @plan.sheet.machines.size {
    fails :unknown_machine
  } else if not 0 <= operator < @plan.sheet.operators.size {
    fails :unknown_operator
  } else {
    succeeds
  }

  // **Worked.** Only this machine changes hands, and nothing changes if it's theirs already.
  claim if succeeds {
    every index, was in old @worked_by {
      @worked_by[index] == if index == machine { operator } else { was }
    }
  }

  claim if old @worked_by.get(machine) == operator { self == old self }

  // The machine's standbys and answers lapse, and every other status stays.
  claim every number, was in old @statuses {
    @statuses[number]
      == if @operator_of(number) == (old self).operator_of(number) {
        was
      } else if is_pending(was) {
        :waiting
      } else if was is :ready_to_resume {
        :stopped
      } else {
        was
      }
  }

  // **Answered, Warned.** Nobody is taken to have given another's answer, or had another's standby.
  claim every number, status in @statuses {
    if is_answered(status) or status is :standing_by {
      @operator_of(number) == (old self).operator_of(number)
    }
  }

  relieved = @who_works(machine)
  if not 0 <= operator < @plan.sheet.operators.size { fail :unknown_operator }
  if operator == relieved { return }

  @worked_by[machine] = operator
  for number, movement in @movements {
    if movement.machine != machine { continue }

    match @statuses[number] {
      :standing_by | :ready => @statuses[number] = :waiting
      :ready_to_resume => @statuses[number] = :stopped
      :waiting | :running | :stopped | :done | :abandoned | :skipped(_) => {}
    }
  }
}

// The operator who works this machine now, and so gets its calls.
export fn Caller.who_works(self, machine: Int) -> Int fails Refusal {
  claim if 0 <= machine < @plan.sheet.machines.size {
    succeeds and result == @worked_by[machine]
  } else {
    fails :unknown_machine
  }

  @worked_by.get(machine) else fail :unknown_machine
}
