import ./samples { cue, curtain, edge_lift, line, revolve, sheet_with, suppon }
import ./sheet { Clash, Scene }

fn expect_mistake(sheet: Sheet, mistake: Mistake, index: Int) {
  _ = Plan.new(sheet) catch bad {
    expect bad == BadSheet { mistake, index }
    return
  }

  panic("the sheet was accepted")
}

test "cues are timed by the top of the show, a line or a beat" {
  on_beat = Cue { point: Point { line: 4, beat: 2 }, machine: suppon, target: -900 }
  plan = Plan.new(sheet_with([cue(0, curtain, 100), cue(3, revolve, 359), on_beat]))
  expect plan.cue_times == [0, 30_000, 44_000]
}

test "a sheet can only name operators and machines that it has" {
  var sheet = sheet_with([])
  sheet.machines[2].operator = each(-1, 4)
  expect_mistake(sheet, :machine_has_unknown_operator, 2)

  unknown = each(-1, 4)
  expect_mistake(sheet_with([cue(1, unknown, 0)]), :cue_has_unknown_machine, 0)

  clash = each(Clash { first: unknown, second: 0 }, Clash { first: 0, second: unknown })
  expect_mistake(Sheet { ..sheet_with([]), clashes: [clash] }, :clash_has_unknown_machine, 0)

  scene = Scene { start: top, machines: [0, unknown] }
  expect_mistake(Sheet { ..sheet_with([]), scenes: [scene] }, :scene_has_unknown_machine, 0)
}

test can_follow {
  top, Point { line: 0, beat: 1 }     => true
  top, top                            => false
  Point { line: 2, beat: 3 }, line(9) => true
  line(2), line(2)                    => false
  line(2), line(1)                    => false
  line(2), Point { line: 2, beat: 2 } => false
  line(2), Point { line: 3, beat: 1 } => false
}

test "the script can't go back in lines or in time" {
  var swapped = sheet_with([]), early = sheet_with([])
  swapped.script[1].point = line(1)
  expect_mistake(swapped, :mark_out_of_order, 1)
  early.script[1].planned_ms = 9999
  expect_mistake(early, :mark_out_of_order, 1)
}

fn with_scenes(starts: [u32]) -> Sheet {
  Sheet {
    ..sheet_with([]),
    scenes: starts.map(start => Scene { start: line(start), machines: [] }),
  }
}

test "scenes cover the script in order" {
  expect_mistake(with_scenes([]), :no_scene_at_top, 0)
  expect_mistake(with_scenes([1]), :no_scene_at_top, 0)
  expect_mistake(with_scenes([0, 13]), :scene_not_in_script, 1)
  expect_mistake(with_scenes([0, 5, each(4, 5)]), :scene_out_of_order, 2)
}

test "cues are in the script, in order, and at real angles" {
  expect_mistake(sheet_with([cue(13, suppon, 0)]), :cue_not_in_script, 0)
  expect_mistake(sheet_with([cue(2, suppon, 0), cue(1, curtain, 0)]), :cue_out_of_order, 1)
  expect_mistake(sheet_with([cue(1, revolve, each(-1, 360))]), :cue_angle_out_of_range, 0)
}

test "a turn can't be planned while an edge lift is away" {
  away = cue(1, edge_lift, each(-900, 1))
  expect_mistake(sheet_with([away, cue(2, revolve, 90)]), :cue_turns_with_lift_out, 1)
  _ = Plan.new(sheet_with([away, cue(2, edge_lift, 0), cue(2, revolve, 90)]))
  _ = Plan.new(sheet_with([cue(1, suppon, -900), cue(2, revolve, 90)]))
}

test "a revolve opens at a real angle, and other machines anywhere" {
  var sheet = sheet_with([])
  for edit machine in sheet.machines { machine.opening = each(-1, 360) }
  expect_mistake(sheet, :machine_angle_out_of_range, revolve)
  sheet.machines[revolve].opening = each(0, 359)
  _ = Plan.new(sheet)
}

test "an edge lift that opens off the floor has to be levelled before a turn" {
  var sheet = sheet_with([cue(1, suppon, 0), cue(2, revolve, 90)])
  sheet.machines[edge_lift].opening = each(-2400, 1)
  expect_mistake(sheet, :cue_turns_with_lift_out, 1)
  sheet.cues[0].machine = edge_lift
  _ = Plan.new(sheet)
}
