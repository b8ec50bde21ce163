// Works out which missed movements are still needed after the actors skip ahead.

must not panic

import ./machinery { Reading, rests_at }
import ./plan { Plan }
import ./rules { has_reached }
import ./sheet { Point, Sheet, floor_level }
import ./status { SkipReason, Status }

// Skips the unfired cues before `place` that the rest of the show can do without.
pub fn skip_needless_cues(plan: Plan, edit statuses: [Status], readings: [Reading], place: Point) {
  proved require statuses.size == plan.sheet.cues.size
  proved require readings.size == plan.sheet.machines.size

  // Only a missed cue is skipped, and nothing else changes.
  claim every index, was in old statuses {
    statuses[index] == was
      or (was is :waiting | :standing_by | :ready
        and statuses[index] is :skipped(_)
        and not has_reached(plan.sheet.cues[index].point, place))
  }

  // The turns are settled first, because those that are kept decide what the edge lifts have to do.
  for is_turn in [true, false] {
    for index, cue in plan.sheet.cues {
      if (plan.sheet.machines[cue.machine].kind is :revolve) != is_turn { continue }
      if not (statuses[index].is_pending() and cue.point.is_before(place)) { continue }

      reason = reason_to_skip(plan, statuses, readings, place, index) else continue
      statuses[index] = :skipped(reason)
    }
  }
}

fn reason_to_skip(
  plan: Plan,
  statuses: [Status],
  readings: [Reading],
  place: Point,
  index: Int,
) -> SkipReason? {
  proved require 0 <= index < statuses.size and statuses.size == plan.sheet.cues.size
  proved require readings.size == plan.sheet.machines.size

  cues = plan.sheet.cues
  cue = cues[index]

  // The machine would stay where this cue puts it until `next`.
  var next = index + 1, has_turn_between = false
  while next < cues.size {
    if not statuses[next].is_over() {
      if cues[next].machine == cue.machine { break }
      if plan.sheet.machines[cues[next].machine].kind is :revolve { has_turn_between = true }
    }

    next += 1
  }

  is_needed_for_turn = has_turn_between
    and plan.sheet.machines[cue.machine].kind is :edge_lift
    and cue.target == floor_level

  if not is_needed_for_turn {
    until = cues.get(next)?.point
    if until is some(point) and point.is_before(place) { return :superseded }
    if not is_used(plan.sheet, cue.machine, place, until) { return :not_needed }
  }

  if will_be_in_place(plan, statuses, readings, index) { :already_in_place } else { none }
}

// Whether a scene uses the machine anywhere from `place` to `until`, or to the end of the show.
// `until` is included, since a lift has to be down for a scene to open with it rising.
fn is_used(sheet: Sheet, machine: Int, place: Point, until: Point?) -> Bool {
  for index, scene in sheet.scenes {
    if until is some(point) and point.is_before(scene.start) { break }
    is_past = sheet.scenes.get(index + 1) is some(next) and not place.is_before(next.start)
    if not is_past and scene.machines.has(machine) { return true }
  }

  false
}

// Whether the cue's machine will be at its target once the cues before it are over.
fn will_be_in_place(plan: Plan, statuses: [Status], readings: [Reading], index: Int) -> Bool {
  proved require 0 <= index < statuses.size and statuses.size == plan.sheet.cues.size
  proved require readings.size == plan.sheet.machines.size

  cue = plan.sheet.cues[index]
  for at, earlier in reverse plan.sheet.cues[..index] {
    if earlier.machine == cue.machine and not statuses[at].is_over() {
      return earlier.target == cue.target
    }
  }

  rests_at(plan.sheet.machines[cue.machine], readings[cue.machine], cue.target)
}
