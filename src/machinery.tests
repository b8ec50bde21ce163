import ./samples { curtain, edge_lift, revolve, sheet_with, suppon }
import ./sheet { Clash }

const machines: List<Machine> = sheet_with([]).machines

test "a machine is in place only at rest and within its tolerance" {
  expect rests_at(machines[suppon], :resting(each(-905, -900, -895)), -900)
  expect not rests_at(machines[suppon], :resting(each(-906, -894, -540)), -900)
  expect not rests_at(machines[suppon], each(:moving, :unknown), 0)
  expect not rests_at(machines[suppon], :resting(i32.min_value()), i32.max_value())
}

test "a revolve's angles wrap around" {
  expect rests_at(machines[revolve], :resting(each(-361, -1, 0, 1, 359, 720)), 0)
  expect not rests_at(machines[revolve], :resting(each(-2, 2, 180, 358)), 0)
}

test "only an edge lift can be in the revolve's way" {
  expect lift_out_of_position(machines, [:moving, :resting(5), :moving, :unknown]) is none
  out: Reading = each(:unknown, :moving, :resting(6), :resting(-6))
  expect lift_out_of_position(machines, [:resting(0), out, :resting(0), :resting(0)]) == edge_lift
}

test "conflicts go both ways" {
  sheet = Sheet { ..sheet_with([]), clashes: [Clash { first: curtain, second: suppon }] }
  a = each(0..4)
  b = each(0..4)
  is_listed = [(revolve, edge_lift), (suppon, curtain)].has((min(a, b), max(a, b)))
  expect conflict(sheet, a, b) == (a == b or is_listed)
}
