// Works out where each machine belongs for a new take, and the movements that bring it there.

must not panic

part reset_proofs

import ./machinery { Movement, Reading, rests_at }
import ./plan { Plan }
import ./reset_rules {
  clears_each_turn, group_of, is_in_reset, is_in_way, is_reset_for, reaches_settings, setting_of,
}
import ./rules { is_resting_at, is_revolve }
import ./sheet { Point, Position, Sheet, floor_level }

// Each machine's setting for a take that begins at `start`.
pub fn settings_at(plan: Plan, start: Point) -> List<Position> {
  claim result.size == plan.sheet.machines.size
  claim every machine, setting in result { setting == setting_of(plan.sheet, machine, start) }

  var settings = plan.sheet.machines.map(machine => machine.opening)
  for cue in plan.sheet.cues {
    if cue.point.is_before(start) { settings[cue.machine] = cue.target }
  }

  settings
}

// Lists the movements that bring the machines to their settings, in the order that they run.
pub fn list_reset(sheet: Sheet, readings: [Reading], settings: [Position]) -> List<Movement> {
  proved require readings.size == settings.size == sheet.machines.size
  claim is_reset_for(sheet, readings, settings, result)

  // **Set.** Running the list leaves no machine out of place, and no turn waiting for an edge lift.
  claim reaches_settings(sheet, readings, settings, result)
  claim clears_each_turn(sheet, readings, result)

  var turns = List<Movement>()
  for index, machine in sheet.machines {
    invariant is_group_up_to(sheet, readings, settings, turns, 2, index)

    if machine.kind is :revolve and not rests_at(machine, readings[index], settings[index]) {
      turns.push(Movement { machine: index, target: settings[index] })
    }
  }

  prove every machine, setting in settings {
    if is_revolve(sheet, machine) {
      is_resting_at(sheet, readings, machine, setting)
        or turns.has(Movement { machine, target: setting })
    }
  }

  var to_floor = List<Movement>(), others = List<Movement>()
  for index, machine in sheet.machines {
    invariant is_group_up_to(sheet, readings, settings, to_floor, 1, index)
    invariant is_group_up_to(sheet, readings, settings, others, 3, index)

    if machine.kind is :revolve { continue }

    (reading, setting) = (readings[index], settings[index])
    goes_to_floor = not turns.is_empty()
      and machine.kind is :edge_lift
      and not rests_at(machine, reading, floor_level)

    if goes_to_floor {
      to_floor.push(Movement { machine: index, target: floor_level })
    }

    is_at_setting = if goes_to_floor {
      setting == floor_level
    } else {
      rests_at(machine, reading, setting)
    }

    if not is_at_setting { others.push(Movement { machine: index, target: setting }) }
  }

  list = to_floor + turns + others
  proof reset_reaches_settings(sheet, readings, settings, list)
  proof reset_clears_turns(sheet, readings, settings, list)
  list
}
