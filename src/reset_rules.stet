// The terms that the claims use for a reset's settings and movements. Like those in rules.stet,
// they don't call the code that they judge.

import ./machinery { Movement, Reading }
import ./rules { has_reached, is_lift_out, is_resting_at, is_revolve }
import ./sheet { Point, Position, Sheet, floor_level }

// The target of the machine's last cue before `start`, or else its opening position.
pub spec fn setting_of(sheet: Sheet, machine: Int, start: Point) -> Position? {
  sheet.cues.last_where(cue => cue.machine == machine and not has_reached(cue.point, start))?.target
    else sheet.machines.get(machine)?.opening
}

// This edge lift is out of position, and a revolve has to turn.
pub spec fn is_in_way(sheet: Sheet, readings: [Reading], settings: [Position], lift: Int) -> Bool {
  is_lift_out(sheet, readings, lift) and any machine, setting in settings {
    is_revolve(sheet, machine) and not is_resting_at(sheet, readings, machine, setting)
  }
}

pub spec fn is_in_reset(
  sheet: Sheet,
  readings: [Reading],
  settings: [Position],
  movement: Movement,
) -> Bool {
  setting = settings.get(movement.machine) else return false
  if is_in_way(sheet, readings, settings, movement.machine) {
    movement.target == floor_level or movement.target == setting
  } else {
    movement.target == setting and not is_resting_at(sheet, readings, movement.machine, setting)
  }
}

// Edge lifts go to the floor in group 1, revolves turn in group 2, and the rest is group 3.
pub spec fn group_of(
  sheet: Sheet,
  readings: [Reading],
  settings: [Position],
  movement: Movement,
) -> Int {
  if movement.target == floor_level and is_in_way(sheet, readings, settings, movement.machine) {
    return 1
  }

  if is_revolve(sheet, movement.machine) { 2 } else { 3 }
}

// The list has just the movements that are needed, once each, by group and then by machine.
pub spec fn is_reset_for(
  sheet: Sheet,
  readings: [Reading],
  settings: [Position],
  list: [Movement],
) -> Bool {
  (every movement: Movement {
    list.has(movement) == is_in_reset(sheet, readings, settings, movement)
  })
    and every later, second in list {
      every earlier in 0..later {
        first = list[earlier]
        first_group = group_of(sheet, readings, settings, first)
        second_group = group_of(sheet, readings, settings, second)
        first_group < second_group
          or (first_group == second_group and first.machine < second.machine)
      }
    }
}

// The machine will be at `target` once these movements are over.
spec fn is_left_at(
  sheet: Sheet,
  readings: [Reading],
  movements: [Movement],
  machine: Int,
  target: Position,
) -> Bool {
  match movements.last_where(movement => movement.machine == machine) {
    some(last) => last.target == target
    none => is_resting_at(sheet, readings, machine, target)
  }
}

pub spec fn reaches_settings(
  sheet: Sheet,
  readings: [Reading],
  settings: [Position],
  list: [Movement],
) -> Bool {
  every machine, setting in settings { is_left_at(sheet, readings, list, machine, setting) }
}

pub spec fn clears_each_turn(sheet: Sheet, readings: [Reading], list: [Movement]) -> Bool {
  every turn, movement in list {
    every lift, machine in sheet.machines {
      if is_revolve(sheet, movement.machine) and machine.kind is :edge_lift {
        is_left_at(sheet, readings, list[..turn], lift, floor_level)
      }
    }
  }
}
