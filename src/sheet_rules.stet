// The terms that the claims use for a sheet that can be played. Like those in rules.stet, they
// don't call the code that they judge.

import ./rules { has_mark, has_reached, is_edge_lift, is_next_beat, is_revolve }
import ./sheet { Cue, Mark, Millis, Point, Scene, Sheet, floor_level, top }

pub spec fn is_playable(sheet: Sheet) -> Bool {
  machines_are_valid(sheet)
    and script_is_in_order(sheet.script)
    and scenes_are_valid(sheet)
    and cues_are_valid(sheet)
    and turns_are_clear(sheet)
    and every cue in sheet.cues { is_in_script(sheet.script, cue.point) }
}

spec fn is_machine(sheet: Sheet, machine: Int) -> Bool { 0 <= machine < sheet.machines.size }

pub spec fn machines_are_valid(sheet: Sheet) -> Bool {
  (every machine in sheet.machines { 0 <= machine.operator < sheet.operators.size })
    and (every machine in sheet.machines {
      if machine.kind is :revolve { 0 <= machine.opening < 360 }
    })
    and every clash in sheet.clashes {
      is_machine(sheet, clash.first) and is_machine(sheet, clash.second)
    }
}

pub spec fn scenes_are_valid(sheet: Sheet) -> Bool {
  scenes_are_in_order(sheet.scenes) and every scene in sheet.scenes {
    is_in_script(sheet.script, scene.start)
      and every machine in scene.machines { is_machine(sheet, machine) }
  }
}

pub spec fn cues_are_valid(sheet: Sheet) -> Bool {
  cues_are_in_order(sheet.cues) and every cue in sheet.cues {
    is_machine(sheet, cue.machine) and (if is_revolve(sheet, cue.machine) { 0 <= cue.target < 360 })
  }
}

pub spec fn turns_are_clear(sheet: Sheet) -> Bool {
  every index, cue in sheet.cues {
    if is_revolve(sheet, cue.machine) {
      every lift in 0..sheet.machines.size { not is_sent_away(sheet, lift, index) }
    }
  }
}

// Where the actors are after this many marks.
pub spec fn mark_after(script: [Mark], count: Int) -> Mark {
  script.get(count - 1) else Mark { point: top, planned_ms: 0 }
}

pub spec fn script_is_in_order(script: [Mark]) -> Bool {
  every index, mark in script {
    previous = mark_after(script, index)
    mark.planned_ms >= previous.planned_ms
      and (is_next_beat(previous.point, mark.point)
        or (mark.point.beat == 0 and mark.point.line > previous.point.line))
  }
}

pub proof fn marks_only_go_forward(script: [Mark]) {
  require script_is_in_order(script)
  claim every later in 0..=script.size {
    every earlier in 0..later {
      not has_reached(mark_after(script, earlier).point, mark_after(script, later).point)
        and mark_after(script, earlier).planned_ms <= mark_after(script, later).planned_ms
    }
  }
}

pub spec fn scenes_are_in_order(scenes: [Scene]) -> Bool {
  scenes.size > 0 and scenes[0].start == top and every later, scene in scenes {
    every earlier in 0..later { not has_reached(scenes[earlier].start, scene.start) }
  }
}

pub spec fn cues_are_in_order(cues: [Cue]) -> Bool {
  every later, cue in cues {
    every earlier in 0..later { has_reached(cue.point, cues[earlier].point) }
  }
}

pub spec fn is_in_script(script: [Mark], point: Point) -> Bool {
  point == top or has_mark(script, point)
}

pub spec fn is_planned_at(script: [Mark], point: Point, planned_ms: Millis) -> Bool {
  (point == top and planned_ms == 0)
    or any mark in script { mark.point == point and mark.planned_ms == planned_ms }
}

// This edge lift is off the floor after the sheet's first `count` cues.
pub spec fn is_sent_away(sheet: Sheet, lift: Int, count: Int) -> Bool {
  if count > sheet.cues.size { return false }
  if count <= 0 {
    return is_edge_lift(sheet, lift) and sheet.machines[lift].opening != floor_level
  }

  cue = sheet.cues[count - 1]
  if cue.machine != lift { return is_sent_away(sheet, lift, count - 1) }
  is_edge_lift(sheet, lift) and cue.target != floor_level
}
