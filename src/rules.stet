// The terms that the claims are stated in. They repeat what the code works out, and don't call it,
// so that one slip can't change both. Where they share a name, the term is a plain function, as in
// `is_over(status)`, and the code is a method, as in `status.is_over()`.

import ./machinery { Reading }
import ./sheet { Machine, Mark, Point, Position, Sheet }
import ./status { Status }

pub spec fn was_fired(status: Status) -> Bool {
  status is :running | :stopped | :ready_to_resume | :done | :abandoned
}

pub spec fn is_answered(status: Status) -> Bool { status is :ready | :ready_to_resume }

pub spec fn is_over(status: Status) -> Bool { status is :done | :abandoned | :skipped(_) }

pub spec fn is_pending(status: Status) -> Bool { not was_fired(status) and not is_over(status) }

pub spec fn is_under_way(status: Status) -> Bool { was_fired(status) and not is_over(status) }

pub spec fn has_reached(place: Point, point: Point) -> Bool {
  place.line > point.line or (place.line == point.line and place.beat >= point.beat)
}

pub spec fn has_mark(script: [Mark], point: Point) -> Bool {
  any mark in script { mark.point == point }
}

pub spec fn is_next_beat(place: Point, point: Point) -> Bool {
  point.line == place.line and point.beat == place.beat + 1
}

pub spec fn has_next_beat(script: [Mark], place: Point) -> Bool {
  any mark in script { is_next_beat(place, mark.point) }
}

pub spec fn line_after(script: [Mark], line: u32) -> Mark? {
  script.first_where(mark => mark.point.beat == 0 and mark.point.line > line)
}

pub spec fn has_mark_between(script: [Mark], from: Point, to: Point) -> Bool {
  any mark in script {
    not has_reached(from, mark.point) and not has_reached(mark.point, to)
  }
}

pub spec fn has_line_between(script: [Mark], from: Point, to: Point) -> Bool {
  any mark in script {
    mark.point.beat == 0 and not has_reached(from, mark.point) and not has_reached(mark.point, to)
  }
}

pub spec fn is_revolve(sheet: Sheet, machine: Int) -> Bool {
  0 <= machine < sheet.machines.size and sheet.machines[machine].kind is :revolve
}

pub spec fn is_edge_lift(sheet: Sheet, machine: Int) -> Bool {
  0 <= machine < sheet.machines.size and sheet.machines[machine].kind is :edge_lift
}

pub spec fn is_lift(sheet: Sheet, machine: Int) -> Bool {
  0 <= machine < sheet.machines.size and sheet.machines[machine].kind is :lift | :edge_lift
}

pub spec fn must_be_apart(sheet: Sheet, a: Int, b: Int) -> Bool {
  a == b
    or (is_revolve(sheet, a) and is_edge_lift(sheet, b))
    or (is_revolve(sheet, b) and is_edge_lift(sheet, a))
    or any clash in sheet.clashes {
      (clash.first == a and clash.second == b) or (clash.first == b and clash.second == a)
    }
}

pub spec fn is_near(machine: Machine, position: Position, target: Position) -> Bool {
  offset = Int(position) - target
  if machine.kind is :revolve {
    offset.floor_mod(360) <= machine.tolerance or (-offset).floor_mod(360) <= machine.tolerance
  } else {
    -Int(machine.tolerance) <= offset <= machine.tolerance
  }
}

pub spec fn is_resting_at(
  sheet: Sheet,
  readings: [Reading],
  machine: Int,
  target: Position,
) -> Bool {
  0 <= machine < sheet.machines.size
    and readings.get(machine) is some(:resting(position))
    and is_near(sheet.machines[machine], position, target)
}

// This machine crosses the revolve's edge, and wasn't last reported still and level with the floor.
pub spec fn is_lift_out(sheet: Sheet, readings: [Reading], lift: Int) -> Bool {
  is_edge_lift(sheet, lift)
    and not (readings.get(lift) is some(:resting(height))
      and -Int(sheet.machines[lift].tolerance) <= height <= sheet.machines[lift].tolerance)
}

pub spec fn edge_is_clear(sheet: Sheet, readings: [Reading]) -> Bool {
  every lift in 0..sheet.machines.size { not is_lift_out(sheet, readings, lift) }
}
