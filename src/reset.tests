import ./samples { cue, curtain, edge_lift, line, revolve, sheet_with, suppon }
import ./sheet { Cue, Kind, Machine, top }

test "a setting is the last target before the line, or else the opening position" {
  on_beat = Cue { point: Point { line: 4, beat: 2 }, machine: revolve, target: 90 }
  var sheet =
    sheet_with([cue(0, curtain, 100), cue(4, suppon, -900), cue(4, suppon, -400), on_beat])
  sheet.machines[curtain].opening = 30
  sheet.scenes[0].machines = []

  plan = Plan.new(sheet)
  expect settings_at(plan, top) == [0, 0, 0, 30]
  expect settings_at(plan, line(each(1, 4))) == [0, 0, 0, 100]
  expect settings_at(plan, line(each(5, 12))) == [90, 0, -400, 100]
}

// Returns each movement's machine and target.
fn moves(
  positions: [Position],
  settings: [Position],
  sheet: Sheet = sheet_with([]),
) -> List<(Int, Position)> {
  readings = positions.map(position => Reading.resting(position))
  list_reset(sheet, readings, settings).map(movement => (movement.machine, movement.target))
}

test "a machine within tolerance isn't moved" {
  expect moves([359, -905, 5, 100], [0, -900, 0, 100]) == []
  expect moves([0, -906, 6, 99], [0, -900, 0, 100])
    == [(edge_lift, -900), (suppon, 0), (curtain, 100)]
}

test "an edge lift goes to the floor only if it's in the way of a turn" {
  expect moves([0, 1200, 0, 0], [0, -900, 0, 0]) == [(edge_lift, -900)]
  expect moves([90, 5, -900, 0], [0, 0, -900, 0]) == [(revolve, 0)]
  expect moves([90, 5, 0, 0], [0, -900, 0, 0]) == [(revolve, 0), (edge_lift, -900)]
  expect moves([90, 6, 0, 0], [0, 0, 0, 0]) == [(edge_lift, 0), (revolve, 0)]
}

test "a lift that went to the floor is moved again, unless its setting is exactly the floor" {
  setting: Position = each(-900, 1)
  expect moves([90, -900, 0, 0], [0, setting, 0, 0])
    == [(edge_lift, 0), (revolve, 0), (edge_lift, setting)]
}

test "each group is in the sheet's order of machines" {
  kinds: List<Kind> = [:curtain, :edge_lift, :revolve, :lift, :edge_lift, :revolve]
  sheet = Sheet { ..sheet_with([]), machines: kinds.map(kind => Machine { kind, operator: 0 }) }
  expect moves([9, 9, 9, 9, 9, 9], [1, 2, 3, 4, 5, 6], sheet)
    == [(1, 0), (4, 0), (2, 3), (5, 6), (0, 1), (1, 2), (3, 4), (4, 5)]
}
