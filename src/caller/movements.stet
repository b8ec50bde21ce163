// The requests that end a movement or ask about one.

part of cuecaller

// Says where a machine is. The report stands until the next one, so report every machine in every
// frame. A fired movement is done when its machine is reported at rest at the target.
export fn Caller.report_position(edit self, machine: Int, position: Position, is_moving: Bool)
    fails Refusal {
  claim if 0 <= machine < @readings.size { succeeds } else { fails :unknown_machine }
  claim every index, was in old @readings {
    @readings[index]
      == if index != machine { was } else if is_moving { :moving } else { :resting(position) }
  }

  // **Apart.** A movement is done exactly when its own machine arrives.
  claim every number, was in old @statuses {
    @statuses[number]
      == if is_under_way(was)
          and @machine_of(number) == machine
          and not is_moving
          and is_near(@plan.sheet.machines[machine], position, @movements[number].target) {
            :done
          } else {
            was
          }
  }

  reported = @plan.sheet.machines.get(machine) else fail :unknown_machine
  reading: Reading = if is_moving { :moving } else { :resting(position) }
  @readings[machine] = reading

  for number, movement in @movements {
    if movement.machine == machine
        and @statuses[number].is_under_way()
        and rests_at(reported, reading, movement.target) {
      @statuses[number] = :done
    }
  }
}

// The stage manager drops a movement, so that those behind it needn't wait for it.
export fn Caller.cut(edit self, cue: Int) fails Refusal {
  claim if not @has_movement(cue) {
    fails :unknown_cue
  } else if old @statuses[cue] is :running or is_over(old @statuses[cue]) {
    fails :too_late_to_cut
  } else {
    succeeds
  }

  // **Apart.** A running movement can't be cut out of the way.
  claim every number, was in old @statuses {
    if number != cue or was is :running { @statuses[number] == was }
  }

  // **Once.** A movement that has had its go is never listed as skipped.
  claim if succeeds {
    @statuses[cue] == if was_fired(old @statuses[cue]) { :abandoned } else { :skipped(:cut) }
  }

  // **Apart.** An abandoned movement's machine has to be reported at rest again.
  claim every machine, was in old @readings {
    @readings[machine]
      == if succeeds and @statuses[cue] is :abandoned and machine == @machine_of(cue) {
        if was is :moving { :moving } else { :unknown }
      } else {
        was
      }
  }

  match @status(cue) {
    :waiting | :standing_by | :ready => {
      @statuses[cue] = :skipped(:cut)
      @unannounced.open[cue] = :cut
    }
    :stopped | :ready_to_resume => {
      @statuses[cue] = :abandoned

      // A report of rest may be from before the machine set off. One of movement has to stand,
      // since a moving revolve may need a stop.
      machine = @movements[cue].machine
      if @readings[machine] is :resting(_) { @readings[machine] = :unknown }
    }
    :running | :done | :abandoned | :skipped(_) => fail :too_late_to_cut
  }
}

// Skips every cue and reset movement that hasn't been fired. Those that are under way are still
// watched.
export fn Caller.end_show(edit self) {
  // **Once.** No movement is left over.
  claim every status in @statuses { was_fired(status) or status is :skipped(_) }
  claim every number, was in old @statuses {
    @statuses[number] == if is_pending(was) { :skipped(:show_ended) } else { was }
  }

  // **Set.** A reset is called off.
  claim @phase == if old @phase is :playing { :playing } else { :called_off }

  if @phase is :resetting(_) { @phase = :called_off }
  for number, edit status in @statuses {
    if status.is_pending() {
      status = :skipped(:show_ended)
      @unannounced.open[number] = :show_ended
    }
  }
}

// Which machine a cue or a reset movement moves, and where to.
export fn Caller.movement(self, cue: Int) -> Movement fails Refusal {
  claim if @has_movement(cue) { succeeds and result == @movements[cue] } else { fails :unknown_cue }

  @movements.get(cue) else fail :unknown_cue
}

// How far a movement has got.
export fn Caller.status(self, cue: Int) -> Status fails Refusal {
  claim if @has_movement(cue) { succeeds and result == @statuses[cue] } else { fails :unknown_cue }

  @statuses.get(cue) else fail :unknown_cue
}

// Says what's keeping a movement from going or resuming. It's none if nothing is, or it's running
// or over.
export fn Caller.why_held(self, cue: Int) -> Hold? fails Refusal {
  claim if @has_movement(cue) { succeeds } else { fails :unknown_cue }
  claim if succeeds {
    (result is none) == (@may_go(cue) or @statuses[cue] is :running or is_over(@statuses[cue]))
  }

  claim if succeeds and result is some(hold) { @is_held_by(cue, hold) }

  status = @status(cue)
  if status is :running or status.is_over() { none } else { @hold(cue) }
}
