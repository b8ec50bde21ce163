// The terms that the claims use for what a skip in the script keeps. Like those in rules.stet, they
// don't call the code that they judge.

import ./machinery { Reading }
import ./prompter { Jump }
import ./rules {
  has_line_between, has_reached, is_edge_lift, is_lift, is_near, is_over, is_pending, is_revolve,
  must_be_apart,
}
import ./sheet { Point, Position, Scene, Sheet, floor_level }
import ./status { SkipReason, Status }

// The cue will move this machine, or is moving it.
pub spec fn will_move(sheet: Sheet, statuses: [Status], cue: Int, machine: Int) -> Bool {
  0 <= cue < statuses.size
    and cue < sheet.cues.size
    and sheet.cues[cue].machine == machine
    and not is_over(statuses[cue])
}

// The last of the first `count` cues that will move this machine, or -1 if none will.
pub spec fn last_move(sheet: Sheet, statuses: [Status], machine: Int, count: Int) -> Int {
  claim result == -1 or (result < count and will_move(sheet, statuses, result, machine))
  claim every cue in result + 1..count { not will_move(sheet, statuses, cue, machine) }

  if count <= 0 { return -1 }
  if will_move(sheet, statuses, count - 1, machine) { return count - 1 }
  last_move(sheet, statuses, machine, count - 1)
}

// The machine will be at `target` once the first `count` cues are over.
pub spec fn will_be_at(
  sheet: Sheet,
  statuses: [Status],
  readings: [Reading],
  machine: Int,
  count: Int,
  target: Position,
) -> Bool {
  last = last_move(sheet, statuses, machine, count)
  if last >= 0 { return sheet.cues[last].target == target }

  0 <= machine < sheet.machines.size
    and readings.get(machine) is some(:resting(position))
    and is_near(sheet.machines[machine], position, target)
}

// A later cue will move this cue's machine before the actors reach `point`.
pub spec fn is_replaced_before(sheet: Sheet, statuses: [Status], cue: Int, point: Point) -> Bool {
  0 <= cue < sheet.cues.size and any later in cue + 1..sheet.cues.size {
    will_move(sheet, statuses, later, sheet.cues[cue].machine)
      and not has_reached(sheet.cues[later].point, point)
  }
}

pub spec fn is_scene_over(sheet: Sheet, scene: Int, place: Point) -> Bool {
  sheet.scenes.get(scene + 1) is some(next) and has_reached(place, next.start)
}

// The machine is a curtain that the sheet lists as clashing with this revolve.
pub spec fn is_curtain_for(sheet: Sheet, machine: Int, revolve: Int) -> Bool {
  sheet.machines.get(machine)?.kind == :curtain
    and is_revolve(sheet, revolve)
    and must_be_apart(sheet, machine, revolve)
}

// Every scene counts as listing a curtain that clashes with a revolve.
pub spec fn is_listed(sheet: Sheet, scene: Scene, machine: Int) -> Bool {
  scene.machines.has(machine)
    or any revolve in 0..sheet.machines.size { is_curtain_for(sheet, machine, revolve) }
}

// The scene that the actors land in, or a later one, would find the machine where this cue puts it.
pub spec fn is_needed_by_scene(sheet: Sheet, statuses: [Status], cue: Int, place: Point) -> Bool {
  0 <= cue < sheet.cues.size
    and not is_replaced_before(sheet, statuses, cue, place)
    and any index, scene in sheet.scenes {
      is_listed(sheet, scene, sheet.cues[cue].machine)
        and not is_scene_over(sheet, index, place)
        and not is_replaced_before(sheet, statuses, cue, scene.start)
    }
}

// The cue takes a lift exactly to the floor, and is its last movement before `place`.
pub spec fn is_needed_by_floor(sheet: Sheet, statuses: [Status], cue: Int, place: Point) -> Bool {
  0 <= cue < sheet.cues.size
    and is_lift(sheet, sheet.cues[cue].machine)
    and sheet.cues[cue].target == floor_level
    and not is_replaced_before(sheet, statuses, cue, place)
}

// The cue is its machine's last movement before a turn that's kept or still to come, and either
// levels an edge lift or moves a curtain for that revolve.
pub spec fn is_needed_by_turn(sheet: Sheet, before: [Status], after: [Status], cue: Int) -> Bool {
  missed = sheet.cues.get(cue) else return false
  any turn in cue + 1..sheet.cues.size {
    is_turn_left(sheet, after, turn)
      and last_move(sheet, before, missed.machine, turn) == cue
      and ((is_edge_lift(sheet, missed.machine) and missed.target == floor_level)
        or is_curtain_for(sheet, missed.machine, sheet.cues[turn].machine))
  }
}

pub spec fn is_turn_left(sheet: Sheet, statuses: [Status], cue: Int) -> Bool {
  sheet.cues.get(cue) is some(turn)
    and is_revolve(sheet, turn.machine)
    and will_move(sheet, statuses, cue, turn.machine)
}

// The jump misses the cues at `point`. If they were due already, it has to leave out a line.
pub spec fn is_missed(sheet: Sheet, jump: Jump, point: Point) -> Bool {
  not has_reached(point, jump.to)
    and (if has_reached(jump.from, point) { has_line_between(sheet.script, jump.from, jump.to) })
}

// What a cue's status has to be after the actors' jump. `before` and `after` are all the statuses,
// since whether one cue is needed depends on which others are kept.
pub spec fn status_after_skip(
  sheet: Sheet,
  before: [Status],
  after: [Status],
  readings: [Reading],
  jump: Jump,
  cue: Int,
) -> Status {
  was = before.get(cue) else return :waiting
  missed = sheet.cues.get(cue) else return was
  if not (is_pending(was) and is_missed(sheet, jump, missed.point)) { return was }

  if not (is_needed_by_scene(sheet, before, cue, jump.to)
      or is_needed_by_floor(sheet, before, cue, jump.to)
      or is_needed_by_turn(sheet, before, after, cue)) {
    return :skipped(
      if is_replaced_before(sheet, before, cue, jump.to) { :superseded } else { :not_needed }
    )
  }

  if will_be_at(sheet, after, readings, missed.machine, cue, missed.target) {
    :skipped(:already_in_place)
  } else {
    was
  }
}

// Each cue that has just been skipped has its reason as its note, and the other notes are as
// before.
pub spec fn notes_new_skips(
  before: [Status],
  after: [Status],
  old_notes: [SkipReason?],
  notes: [SkipReason?],
) -> Bool {
  before.size == after.size == old_notes.size == notes.size and every cue, status in after {
    notes[cue]
      == if status != before[cue] and status is :skipped(reason) {
        some(reason)
      } else {
        old_notes[cue]
      }
  }
}

pub spec fn is_used_at(sheet: Sheet, machine: Int, point: Point) -> Bool {
  any index, scene in sheet.scenes {
    has_reached(point, scene.start)
      and not is_scene_over(sheet, index, point)
      and is_listed(sheet, scene, machine)
  }
}

pub spec fn cues_before(sheet: Sheet, point: Point) -> Int {
  sheet.cues.find_where(cue => has_reached(cue.point, point)) else sheet.cues.size
}

// At each point from `place` on, the machines that its scene uses will be where they'd have been if
// nothing had been skipped.
pub spec fn keeps_scenes_set(
  sheet: Sheet,
  before: [Status],
  after: [Status],
  readings: [Reading],
  place: Point,
) -> Bool {
  every point: Point, machine: Int, target: Position {
    count = cues_before(sheet, point)
    if has_reached(point, place)
        and is_used_at(sheet, machine, point)
        and will_be_at(sheet, before, readings, machine, count, target) {
      will_be_at(sheet, after, readings, machine, count, target)
    }
  }
}

// At each point from `place` on, any lift will be level that would have been if nothing had been
// skipped, whatever the scenes list.
pub spec fn keeps_floor_whole(
  sheet: Sheet,
  before: [Status],
  after: [Status],
  readings: [Reading],
  place: Point,
) -> Bool {
  every point: Point, lift: Int {
    count = cues_before(sheet, point)
    if has_reached(point, place)
        and is_lift(sheet, lift)
        and will_be_at(sheet, before, readings, lift, count, floor_level) {
      will_be_at(sheet, after, readings, lift, count, floor_level)
    }
  }
}

// No turn is left waiting for an edge lift that would have been level if nothing had been skipped.
pub spec fn keeps_turns_clear(
  sheet: Sheet,
  before: [Status],
  after: [Status],
  readings: [Reading],
) -> Bool {
  every turn in 0..sheet.cues.size {
    every lift in 0..sheet.machines.size {
      if is_turn_left(sheet, after, turn)
          and is_edge_lift(sheet, lift)
          and will_be_at(sheet, before, readings, lift, turn, floor_level) {
        will_be_at(sheet, after, readings, lift, turn, floor_level)
      }
    }
  }
}

// Each turn that's left will find its revolve's curtains where they'd have been if nothing had been
// skipped.
pub spec fn keeps_curtains_for_turns(
  sheet: Sheet,
  before: [Status],
  after: [Status],
  readings: [Reading],
) -> Bool {
  every turn: Int, curtain: Int, target: Position {
    if is_turn_left(sheet, after, turn)
        and is_curtain_for(sheet, curtain, sheet.cues[turn].machine)
        and will_be_at(sheet, before, readings, curtain, turn, target) {
      will_be_at(sheet, after, readings, curtain, turn, target)
    }
  }
}
