// What the caller decides about a new take. Nothing here changes its state.

part of cuecaller

fn Caller.has_line(self, line: u32) -> Bool {
  @plan.sheet.script.any(mark => mark.point == Point { line })
}

fn Caller.starts_afresh(self, cue: Int, start: Point) -> Bool {
  @plan.sheet.cues.get(cue) is some(planned) and not planned.point.is_before(start)
}

fn Caller.status_in_take(self, cue: Int, start: Point) -> Status {
  proved require 0 <= cue < @statuses.size

  if @starts_afresh(cue, start) { return :waiting }
  if @statuses[cue].is_pending() { :skipped(:new_take) } else { @statuses[cue] }
}

// The skips that the crew still has to hear of, when a take begins at `start`.
fn Caller.skips_for_take(self, start: Point) -> List<Skip> {
  claim every skip: Skip { result.count_of(skip) == Int(@is_owed_by_take(skip, start)) }

  var skips = List<Skip>()
  for cue, status in @statuses {
    invariant every skip: Skip {
      skips.count_of(skip) == Int(skip.cue < cue and @is_owed_by_take(skip, start))
    }

    reason: SkipReason = match status {
      :skipped(earlier) if not @is_skip_announced[cue] => earlier
      :standing_by | :ready => :new_take
      :waiting if not @starts_afresh(cue, start) => :new_take
      else => continue
    }

    skips.push(Skip { cue, reason })
  }

  skips
}

// Whether the reset is done with this machine.
fn Caller.is_set(self, reset: Reset, machine: Int) -> Bool {
  proved require @phase == :resetting(reset) and 0 <= machine < @readings.size
  claim result == not @is_awaited(machine)

  var was_cut = false
  for cue in reset.first..@movements.size {
    if @movements[cue].machine != machine { continue }
    if not @statuses[cue].is_over() { return false }
    if @statuses[cue] is :abandoned | :skipped(:cut) { was_cut = true }
  }

  if was_cut { return @readings[machine] is :resting(_) }
  rests_at(@plan.sheet.machines[machine], @readings[machine], reset.settings[machine])
}
