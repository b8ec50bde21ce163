// What the machines' reports mean, and which machines are in each other's way.

must not panic

import ./rules { is_near, must_be_apart }
import ./sheet { Machine, Position, Sheet, floor_level, full_turn }

// What a machine last reported.
pub type Reading = unknown | moving | resting(Position)

pub data Movement { machine: Int, target: Position }

pub fn rests_at(machine: Machine, reading: Reading, target: Position) -> Bool {
  claim result == (reading is :resting(at) and is_near(machine, at, target))

  :resting(position) = reading else return false
  distance = (Int(position) - target).abs()
  if machine.kind is not :revolve { return distance <= machine.tolerance }

  angle = distance % full_turn
  min(angle, full_turn - angle) <= machine.tolerance
}

// Finds an edge lift that isn't known to be still and level with the floor.
pub fn lift_out_of_position(machines: [Machine], readings: [Reading]) -> Int? {
  proved require readings.size == machines.size

  for index, machine in machines {
    if machine.kind is :edge_lift and not rests_at(machine, readings[index], floor_level) {
      return index
    }
  }

  none
}

// Whether movements of these two machines have to be kept apart.
pub fn conflict(sheet: Sheet, first: Int, second: Int) -> Bool {
  proved require 0 <= first < sheet.machines.size and 0 <= second < sheet.machines.size
  claim result == must_be_apart(sheet, first, second)

  kinds = (sheet.machines[first].kind, sheet.machines[second].kind)
  first == second
    or kinds is (:revolve, :edge_lift) | (:edge_lift, :revolve)
    or sheet.clashes.any(
      clash => (clash.first == first and clash.second == second)
        or (clash.first == second and clash.second == first)
    )
}
