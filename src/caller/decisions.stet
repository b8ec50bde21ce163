// What the caller decides in a frame. Nothing here changes its state.

part of cuecaller

// Each movement is decided from the state before this frame's calls. Two that conflict can't both
// be released, because the earlier one holds the later until it's over.
fn Caller.next_status(self, number: Int) -> Status {
  proved require 0 <= number < @statuses.size

  match @statuses[number] {
    :waiting if @needs_warning(number) => :standing_by
    :ready | :ready_to_resume if @hold(number) is none => :running
    // A stop that's repeated cancels any answer to the one before it.
    :running | :ready_to_resume if @needs_stop(@movements[number].machine) => :stopped
    else => @statuses[number]
  }
}

fn Caller.is_due(self, number: Int) -> Bool {
  proved require 0 <= number < @statuses.size
  claim result == is_due(self, number)

  planned = @plan.sheet.cues.get(number) else return true  // A reset movement is due at once.
  @phase is :playing and not @prompter.place().is_before(planned.point)
}

fn Caller.needs_warning(self, number: Int) -> Bool {
  proved require 0 <= number < @statuses.size
  claim result == @is_time_to_warn(number, @now_ms)

  sheet = @plan.sheet
  if number >= sheet.cues.size { return true }
  if @phase is not :playing { return false }

  operator = sheet.operators[@worked_by[sheet.cues[number].machine]]
  @is_due(number)
    or @prompter.ms_until(sheet.script, @plan.cue_times[number], @now_ms) <= operator.warning_ms
}

fn Caller.hold(self, number: Int) -> Hold? {
  proved require 0 <= number < @statuses.size
  claim (result is none) == @may_go(number)
  claim if result is some(hold) { @is_held_by(number, hold) }

  if not @is_due(number) { return :not_due }
  if @statuses[number] is not (:ready | :ready_to_resume) { return :unanswered }

  sheet = @plan.sheet
  machine = @movements[number].machine

  // A reset movement doesn't wait for the sheet's cues, which come after it.
  first = if number < sheet.cues.size { 0 } else { sheet.cues.size }
  for earlier in first..number {
    if not @statuses[earlier].is_over() and conflict(sheet, machine, @movements[earlier].machine) {
      return :behind_cue(earlier)
    }
  }

  if @lift_in_way(machine) is some(lift) { return :lift_out(lift) }

  for other, reading in @readings {
    if reading is not :resting(_) and conflict(sheet, machine, other) {
      return :machine_not_resting(other)
    }
  }

  none
}

// If the machine is a revolve, finds an edge lift that's out of position.
fn Caller.lift_in_way(self, machine: Int) -> Int? {
  proved require 0 <= machine < @readings.size
  claim (result is not none)
    == (is_revolve(@plan.sheet, machine) and not edge_is_clear(@plan.sheet, @readings))
  claim if result is some(lift) { is_lift_out(@plan.sheet, @readings, lift) }

  if @plan.sheet.machines[machine].kind is not :revolve { return none }
  lift_out_of_position(@plan.sheet.machines, @readings)
}

fn Caller.stops(self) -> List<Call> {
  claim every call in result { call is :stop(_) }
  claim every machine: Int { result.has(:stop(machine)) == @must_stop(machine) }

  var stops = List<Call>()
  for machine in 0..@readings.size {
    invariant every other: Int {
      stops.has(:stop(other)) == (other < machine and @must_stop(other))
    }

    if @needs_stop(machine) { stops.push(:stop(machine)) }
  }

  stops
}

fn Caller.needs_stop(self, machine: Int) -> Bool {
  proved require 0 <= machine < @readings.size
  claim result == @must_stop(machine)

  // A revolve may be turned by hand, or have had a go and not have started yet.
  @lift_in_way(machine) is not none
    and (@readings[machine] is :moving or @has_running_movement(machine))
}

fn Caller.has_running_movement(self, machine: Int) -> Bool {
  claim result
    == any number, status in @statuses { status is :running and @machine_of(number) == machine }

  for number, movement in @movements {
    if movement.machine == machine and @statuses[number] is :running { return true }
  }

  false
}
