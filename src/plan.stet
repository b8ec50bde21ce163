// Checks a cue sheet, so that a mistake in it is found before the rehearsal and not during it.

must not panic

import ./sheet { Cue, Kind, Machine, Mark, Millis, Point, Sheet, floor_level, full_turn, top }
import ./sheet_rules {
  cues_are_in_order, cues_are_valid, is_in_script, is_planned_at, is_playable, is_sent_away,
  machines_are_valid, mark_after, scenes_are_in_order, scenes_are_valid, script_is_in_order,
  turns_are_clear,
}

pub type Mistake =
  | machine_has_unknown_operator
  | clash_has_unknown_machine
  | mark_out_of_order
  | no_scene_at_top
  | scene_not_in_script
  | scene_out_of_order
  | scene_has_unknown_machine
  | cue_not_in_script
  | cue_out_of_order
  | cue_has_unknown_machine
  | cue_angle_out_of_range
  | cue_turns_with_lift_out
  // Only C++ can write such a sheet, so it's cue_caller.hpp that finds this.
  | machine_has_unknown_kind
  | machine_angle_out_of_range

// `index` is the position of the machine, clash, mark, scene or cue that `mistake` names.
pub data BadSheet { mistake: Mistake, index: Int }

// A sheet that has passed its checks.
pub type Plan {
  pub readonly sheet: Sheet,
  // When each cue's line or beat is planned.
  pub readonly cue_times: List<Millis>,
}
  claim @cue_times.size == @sheet.cues.size
  claim every cue in @sheet.cues { 0 <= cue.machine < @sheet.machines.size }
  claim every machine in @sheet.machines { 0 <= machine.operator < @sheet.operators.size }
  claim script_is_in_order(@sheet.script)
  claim scenes_are_in_order(@sheet.scenes)
  claim cues_are_in_order(@sheet.cues)
  claim every index, cue in @sheet.cues {
    is_planned_at(@sheet.script, cue.point, @cue_times[index])
  }

pub fn Plan.new(sheet: Sheet) -> Plan fails BadSheet {
  claim succeeds == is_playable(sheet)
  claim if succeeds { result.sheet == sheet }

  check_machines(sheet)
  times = planned_times(sheet.script)
  check_scenes(sheet, times)
  check_cues(sheet)
  check_turns(sheet)

  // A cue that isn't in the script is found here, and not in `check_cues`, since finding it is the
  // same lookup as timing it. So it's named only if the sheet has no other mistake, and moving this
  // check would change which mistake a host is told of.
  var cue_times = List<Millis>()
  for index, cue in sheet.cues {
    time = times.get(cue.point) else fail BadSheet { mistake: :cue_not_in_script, index }
    cue_times.push(time)
  }

  Plan { sheet, cue_times }
}

fn has_machine(sheet: Sheet, machine: Int) -> Bool { 0 <= machine < sheet.machines.size }

fn check_machines(sheet: Sheet) fails BadSheet {
  claim succeeds == machines_are_valid(sheet)

  for index, machine in sheet.machines {
    if not 0 <= machine.operator < sheet.operators.size {
      fail BadSheet { mistake: :machine_has_unknown_operator, index }
    }

    if machine.kind is :revolve and not 0 <= machine.opening < full_turn {
      fail BadSheet { mistake: :machine_angle_out_of_range, index }
    }
  }

  for index, clash in sheet.clashes {
    if not (has_machine(sheet, clash.first) and has_machine(sheet, clash.second)) {
      fail BadSheet { mistake: :clash_has_unknown_machine, index }
    }
  }
}

fn planned_times(script: [Mark]) -> Map<Point, Millis> fails BadSheet {
  claim succeeds == script_is_in_order(script)
  claim if succeeds {
    every point: Point { result.has(point) == is_in_script(script, point) }
  }

  claim if succeeds {
    every point, time in result { is_planned_at(script, point, time) }
  }

  var previous = Mark { point: top, planned_ms: 0 }
  var times = Map<Point, Millis>()
  times[top] = 0
  for index, mark in script {
    invariant previous == mark_after(script, index)
    invariant every point: Point { times.has(point) == is_in_script(script[..index], point) }

    if not can_follow(previous.point, mark.point) or mark.planned_ms < previous.planned_ms {
      fail BadSheet { mistake: :mark_out_of_order, index }
    }

    times[mark.point] = mark.planned_ms
    previous = mark
  }

  times
}

// Line numbers may have gaps. Beats may not, since they're told apart only by counting them.
fn can_follow(previous: Point, next: Point) -> Bool {
  if next.beat == 0 { return next.line > previous.line }
  next.line == previous.line and next.beat - 1 == previous.beat
}

fn check_scenes(sheet: Sheet, times: Map<Point, Millis>) fails BadSheet {
  proved require every point: Point { times.has(point) == is_in_script(sheet.script, point) }
  claim succeeds == scenes_are_valid(sheet)

  if sheet.scenes.is_empty() or sheet.scenes[0].start != top {
    fail BadSheet { mistake: :no_scene_at_top, index: 0 }
  }

  for index, scene in sheet.scenes {
    if not times.has(scene.start) { fail BadSheet { mistake: :scene_not_in_script, index } }
    if index > 0 and not sheet.scenes[index - 1].start.is_before(scene.start) {
      fail BadSheet { mistake: :scene_out_of_order, index }
    }

    if not scene.machines.all(machine => has_machine(sheet, machine)) {
      fail BadSheet { mistake: :scene_has_unknown_machine, index }
    }
  }
}

fn check_cues(sheet: Sheet) fails BadSheet {
  claim succeeds == cues_are_valid(sheet)

  for index, cue in sheet.cues {
    machine = sheet.machines.get(cue.machine)
      else fail BadSheet { mistake: :cue_has_unknown_machine, index }

    if machine.kind is :revolve and not 0 <= cue.target < full_turn {
      fail BadSheet { mistake: :cue_angle_out_of_range, index }
    }

    if index > 0 and cue.point.is_before(sheet.cues[index - 1].point) {
      fail BadSheet { mistake: :cue_out_of_order, index }
    }
  }
}

// A turn that's planned while an edge lift is away would wait forever, and hold up the cue that
// brings the lift back.
fn check_turns(sheet: Sheet) fails BadSheet {
  proved require every cue in sheet.cues { 0 <= cue.machine < sheet.machines.size }
  claim succeeds == turns_are_clear(sheet)

  var is_away =
    sheet.machines.map(machine => machine.kind is :edge_lift and machine.opening != floor_level)

  for index, cue in sheet.cues {
    invariant every lift, away in is_away { away == is_sent_away(sheet, lift, index) }

    match sheet.machines[cue.machine].kind {
      :edge_lift => is_away[cue.machine] = cue.target != floor_level
      :revolve => if is_away.has(true) {
        fail BadSheet { mistake: :cue_turns_with_lift_out, index }
      }
      :lift | :curtain => {}
    }
  }
}
