// The lemmas behind the claims on `list_reset`.

part of reset

// The list has this group's movements for the first `count` machines, in order.
spec fn is_group_up_to(
  sheet: Sheet,
  readings: [Reading],
  settings: [Position],
  list: [Movement],
  group: Int,
  count: Int,
) -> Bool {
  (every movement: Movement {
    list.has(movement)
      == (movement.machine < count
        and is_in_reset(sheet, readings, settings, movement)
        and group_of(sheet, readings, settings, movement) == group)
  })
    and every later, movement in list {
      every earlier in 0..later { list[earlier].machine < movement.machine }
    }
}

// A movement to a machine's setting comes after any that takes it to the floor.
proof fn reset_reaches_settings(
  sheet: Sheet,
  readings: [Reading],
  settings: [Position],
  list: [Movement],
) {
  require is_reset_for(sheet, readings, settings, list)
  claim reaches_settings(sheet, readings, settings, list)

  prove every machine, setting in settings {
    list.has(Movement { machine, target: setting })
      or (is_resting_at(sheet, readings, machine, setting)
        and not is_in_way(sheet, readings, settings, machine))
  }
}

// Only the first group comes before a turn, and it has each edge lift that's out.
proof fn reset_clears_turns(
  sheet: Sheet,
  readings: [Reading],
  settings: [Position],
  list: [Movement],
) {
  require settings.size == sheet.machines.size
  require is_reset_for(sheet, readings, settings, list)
  claim clears_each_turn(sheet, readings, list)

  prove every lift in 0..settings.size {
    if is_in_way(sheet, readings, settings, lift) {
      list.has(Movement { machine: lift, target: floor_level })
    }
  }
}
