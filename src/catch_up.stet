// Works out which missed movements are still needed after the actors skip ahead.

must not panic

part catch_up_proofs

import ./catch_up_rules {
  is_missed, is_needed_by_scene, is_needed_by_turn, is_replaced_before, is_scene_over, is_turn_left,
  keeps_curtains_for_turns, keeps_floor_whole, keeps_scenes_set, keeps_turns_clear, last_move,
  notes_new_skips, status_after_skip, will_be_at, will_move,
}
import ./machinery { Reading, conflict, rests_at }
import ./plan { Plan }
import ./prompter { Jump }
import ./rules { has_line_between, has_reached, is_pending, is_revolve }
import ./sheet { Cue, Mark, Point, Sheet, floor_level }
import ./sheet_rules {
  cues_are_in_order, marks_only_go_forward, scenes_are_in_order, script_is_in_order,
}
import ./status { SkipReason, Status }

// Skips the missed cues that the rest of the show can do without, and notes the reason for each in
// `to_announce`.
pub fn skip_needless_cues(
  plan: Plan,
  edit statuses: [Status],
  edit to_announce: [SkipReason?],
  readings: [Reading],
  jump: Jump,
) {
  proved require statuses.size == to_announce.size == plan.sheet.cues.size
  proved require readings.size == plan.sheet.machines.size

  // **Once.** Each new skip is noted, and no other note changes.
  claim notes_new_skips(old statuses, statuses, old to_announce, to_announce)

  // Only a missed cue is skipped, and nothing else changes.
  claim every index, was in old statuses {
    statuses[index] == was
      or (was is :waiting | :standing_by | :ready
        and statuses[index] is :skipped(_)
        and is_missed(plan.sheet, jump, plan.sheet.cues[index].point))
  }

  // **Caught up.** A missed cue is kept exactly if it's needed, and any reason that's given is
  // true.
  claim every index, status in statuses {
    status == status_after_skip(plan.sheet, old statuses, statuses, readings, jump, index)
  }

  claim keeps_scenes_set(plan.sheet, old statuses, statuses, readings, jump.to)
  claim keeps_floor_whole(plan.sheet, old statuses, statuses, readings, jump.to)
  claim keeps_turns_clear(plan.sheet, old statuses, statuses, readings)
  claim keeps_curtains_for_turns(plan.sheet, old statuses, statuses, readings)

  (first, end) = missed_cues(plan, jump)

  // The turns are settled first, because those that are kept decide what the edge lifts and the
  // curtains have to do.
  for pass, is_turn in [true, false] {
    for index in first..end {
      invariant is_decided_up_to(plan.sheet, old statuses, statuses, readings, jump, pass, index)

      kind = plan.sheet.machines[plan.sheet.cues[index].machine].kind
      if (kind is :revolve) != is_turn or not statuses[index].is_pending() { continue }

      proof later_cues_are_untouched(plan.sheet, old statuses, statuses, readings, jump, index)
      reason = reason_to_skip(plan, statuses, readings, jump, index) else continue
      spec undecided = statuses
      statuses[index] = :skipped(reason)
      to_announce[index] = reason
      proof decisions_stand(plan.sheet, old statuses, undecided, statuses, readings, jump, index)
    }
  }

  proof skipping_does_no_harm(plan.sheet, old statuses, statuses, readings, jump)
}

// The number of the first cue that the jump misses, and of the first after those. The cues that
// were due already are missed only if a line is left out, and not if only beats are.
fn missed_cues(plan: Plan, jump: Jump) -> (Size, Size) {
  claim result.0 <= result.1 <= plan.sheet.cues.size
  claim every index, cue in plan.sheet.cues {
    (result.0 <= index < result.1) == is_missed(plan.sheet, jump, cue.point)
  }

  cues = plan.sheet.cues
  end = cues.partition_point(cue => cue.point.is_before(jump.to))
  if leaves_out_line(plan.sheet.script, jump) { return (0, end) }
  (cues[..end].partition_point(cue => not jump.from.is_before(cue.point)), end)
}

fn leaves_out_line(script: [Mark], jump: Jump) -> Bool {
  proved require script_is_in_order(script)
  claim result == has_line_between(script, jump.from, jump.to)

  proof marks_only_go_forward(script)
  next_line = script.first_where(mark => mark.point.beat == 0 and jump.from.is_before(mark.point))
  next_line is some(mark) and mark.point.is_before(jump.to)
}

// A missed cue is kept if it's needed, and its machine won't be at the target anyway.
fn reason_to_skip(
  plan: Plan,
  statuses: [Status],
  readings: [Reading],
  jump: Jump,
  index: Int,
) -> SkipReason? {
  proved require 0 <= index < statuses.size and statuses.size == plan.sheet.cues.size
  proved require readings.size == plan.sheet.machines.size

  proved require is_pending(statuses[index])
    and is_missed(plan.sheet, jump, plan.sheet.cues[index].point)
  claim status_after_skip(plan.sheet, statuses, statuses, readings, jump, index)
    == if result is some(reason) { :skipped(reason) } else { statuses[index] }

  cue = plan.sheet.cues[index]
  next = next_move(plan, statuses, index)
  until = plan.sheet.cues.get(next)?.point

  // If its machine's next movement is before the new line too, only a turn in between can need it.
  is_replaced = until is some(point) and point.is_before(jump.to)
  is_needed = if is_replaced {
    prepares_turn(plan, statuses, index, next)
  } else {
    levels_lift(plan, cue)
      or is_curtain_for_turns(plan, cue.machine)
      or is_used(plan.sheet, cue.machine, jump.to, until)
  }

  if not is_needed {
    return if is_replaced { :superseded } else { :not_needed }
  }

  if will_be_in_place(plan, statuses, readings, index) { :already_in_place } else { none }
}

// The next cue that will move this cue's machine, or the number of cues if none will.
fn next_move(plan: Plan, statuses: [Status], index: Int) -> Int {
  proved require 0 <= index < statuses.size and statuses.size == plan.sheet.cues.size

  // The cues are in order, so that one stands for all of the machine's later movements.
  claim every point: Point {
    is_replaced_before(plan.sheet, statuses, index, point)
      == (plan.sheet.cues.get(result) is some(later) and not has_reached(later.point, point))
  }

  cues = plan.sheet.cues
  machine = cues[index].machine
  var next = index + 1
  while next < cues.size and (cues[next].machine != machine or statuses[next].is_over()) {
    next += 1
  }

  next
}

// Whether a turn that's left between this cue and `next` needs it, to level an edge lift or to
// place a curtain that clashes with the revolve.
fn prepares_turn(plan: Plan, statuses: [Status], index: Int, next: Int) -> Bool {
  proved require 0 <= index < next <= statuses.size and statuses.size == plan.sheet.cues.size

  sheet = plan.sheet
  cue = sheet.cues[index]
  kind = sheet.machines[cue.machine].kind
  if not (kind is :curtain or (kind is :edge_lift and cue.target == floor_level)) { return false }

  for later in index + 1..next {
    machine = sheet.cues[later].machine
    if not statuses[later].is_over()
        and sheet.machines[machine].kind is :revolve
        and conflict(sheet, cue.machine, machine) {
      return true
    }
  }

  false
}

// Whether the cue takes a lift exactly to the floor. That's needed whatever the scenes list, so
// that a skip leaves no hole.
fn levels_lift(plan: Plan, cue: Cue) -> Bool {
  proved require 0 <= cue.machine < plan.sheet.machines.size

  plan.sheet.machines[cue.machine].kind is :lift | :edge_lift and cue.target == floor_level
}

// Whether the machine is a curtain that clashes with a revolve, which every scene counts as
// listing. It goes through the clashes once, since asking `conflict` about each revolve would go
// through them once for each, and that's slow in a large theatre.
fn is_curtain_for_turns(plan: Plan, machine: Int) -> Bool {
  proved require 0 <= machine < plan.sheet.machines.size

  machines = plan.sheet.machines
  machines[machine].kind is :curtain
    and plan.sheet.clashes.any(
      clash => (clash.first == machine and machines.get(clash.second)?.kind == :revolve)
        or (clash.second == machine and machines.get(clash.first)?.kind == :revolve)
    )
}

// Whether a scene uses the machine anywhere from `place` to `until`, or to the end of the show.
// `until` is included, since a lift has to be down for a scene to open with it rising.
fn is_used(sheet: Sheet, machine: Int, place: Point, until: Point?) -> Bool {
  proved require scenes_are_in_order(sheet.scenes)
  claim result == any index, scene in sheet.scenes {
    scene.machines.has(machine)
      and not is_scene_over(sheet, index, place)
      and (if until is some(point) { has_reached(point, scene.start) })
  }

  for index, scene in sheet.scenes {
    if until is some(point) and point.is_before(scene.start) { break }
    is_past = sheet.scenes.get(index + 1) is some(next) and not place.is_before(next.start)
    if not is_past and scene.machines.has(machine) { return true }
  }

  false
}

// Whether the cue's machine will be at its target once the cues before it are over.
fn will_be_in_place(plan: Plan, statuses: [Status], readings: [Reading], index: Int) -> Bool {
  proved require 0 <= index < statuses.size and statuses.size == plan.sheet.cues.size
  proved require readings.size == plan.sheet.machines.size

  claim result == will_be_at(
    plan.sheet,
    statuses,
    readings,
    plan.sheet.cues[index].machine,
    index,
    plan.sheet.cues[index].target,
  )

  cue = plan.sheet.cues[index]
  for at, earlier in reverse plan.sheet.cues[..index] {
    if earlier.machine == cue.machine and not statuses[at].is_over() {
      return earlier.target == cue.target
    }
  }

  rests_at(plan.sheet.machines[cue.machine], readings[cue.machine], cue.target)
}
