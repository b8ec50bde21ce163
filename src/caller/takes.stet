// Beginning a new take, and telling when its reset is over.

part of cuecaller

// The stage manager asks for a new take from this line, or with 0, from the top. Returns the
// numbers of the movements that reset the stage for it, in order. They're called just as cues are.
export fn Caller.new_take(edit self, line: u32) -> List<Int> fails Refusal {
  claim if not is_in_script(@plan.sheet.script, Point { line }) {
    fails :unknown_line
  } else if any was in old @statuses { is_under_way(was) } {
    fails :movement_under_way
  } else if any reading in @readings { reading is not :resting(_) } {
    fails :machine_not_at_rest
  } else {
    succeeds
  }

  // **Once, Answered.** Each cue from the line on starts afresh, and no other is left pending.
  claim if succeeds {
    every number, was in old @statuses {
      @statuses[number]
        == if @is_from(number, Point { line }) {
          :waiting
        } else if is_pending(was) {
          :skipped(:new_take)
        } else {
          was
        }
    }
  }

  // **Once.** No operator is left standing by, and no skip is lost or announced twice.
  claim if succeeds {
    every skip: Skip {
      @unannounced.count_of(skip)
        == (old @unannounced).count_of(skip) + Int(
          skip.reason is :new_take and (old self).is_skipped_by_take(skip.cue, Point { line })
        )
    }
  }

  // **Set.** The movements get new numbers, and bring each machine to its setting.
  spec count = old @movements.size
  claim (old @movements).is_prefix_of(@movements)
  claim if succeeds {
    result.size == @movements.size - count and every index, number in result {
      number == count + index and @statuses[number] is :waiting
    }
  }

  claim if succeeds {
    @phase is :resetting(reset)
      and reset.line == line
      and reset.first == count
      and is_reset_for(@plan.sheet, @readings, reset.settings, @movements[count..])
      and reaches_settings(@plan.sheet, @readings, reset.settings, @movements[count..])
      and clears_each_turn(@plan.sheet, @readings, @movements[count..])
  }

  start = Point { line }
  if start != top and find_line(@plan.sheet.script, line) is none { fail :unknown_line }
  if @statuses.any(status => status.is_under_way()) { fail :movement_under_way }
  if @readings.any(reading => reading is not :resting(_)) { fail :machine_not_at_rest }

  settings = settings_at(@plan, start)
  listed = list_reset(@plan.sheet, @readings, settings)
  first = @movements.size
  for number, edit status in @statuses {
    starts_afresh =
      @plan.sheet.cues.get(number) is some(planned) and not planned.point.is_before(start)

    // A cue that starts afresh is skipped too if its operator has to be stood down.
    if status.is_pending() and not (starts_afresh and status is :waiting) {
      status = :skipped(:new_take)
      @unannounced.open[number] = :new_take
    }

    if starts_afresh { status = :waiting }
  }

  @movements += listed
  @statuses.grow_by(listed.size, :waiting)
  @unannounced.turn_page(@statuses.size)
  @phase = :resetting(Reset { line, settings, first })
  List.filled_by(listed.size, index => first + index)
}

// Ends the reset if no machine is awaited, and returns whether it did.
fn Caller.begin_take_if_set(edit self) -> Bool {
  claim result == (old self).is_stage_set()
  claim if result {
    old @phase is :resetting(reset)
      and @prompter.is_starting(@plan.sheet.script, reset.line, @now_ms)
      and self == Caller { ..old self, prompter: @prompter, phase: :playing }
  } else {
    self == old self
  }

  :resetting(reset) = @phase else return false
  if not @waiting_for().is_empty() { return false }

  @prompter = Prompter.new(@plan.sheet.script, reset.line, @now_ms)
  @phase = :playing
  true
}

// The machines that "stage set" is waiting for. There are none outside a reset.
export fn Caller.waiting_for(self) -> List<Int> {
  claim every machine: Int { result.has(machine) == @is_awaited(machine) }

  :resetting(reset) = @phase else return []
  var machines = List<Int>()
  for machine in 0..@readings.size {
    invariant every other: Int {
      machines.has(other) == (other < machine and @is_awaited(other))
    }

    if @holds_up_reset(reset, machine) { machines.push(machine) }
  }

  machines
}

// Whether "stage set" has to wait for this machine.
fn Caller.holds_up_reset(self, reset: Reset, machine: Int) -> Bool {
  proved require @phase == :resetting(reset) and 0 <= machine < @readings.size
  claim result == @is_awaited(machine)

  var was_cut = false
  for number in reset.first..@movements.size {
    if @movements[number].machine != machine { continue }
    if not @statuses[number].is_over() { return true }
    if @statuses[number] is :abandoned | :skipped(:cut) { was_cut = true }
  }

  if was_cut { return @readings[machine] is not :resting(_) }
  not rests_at(@plan.sheet.machines[machine], @readings[machine], reset.settings[machine])
}
