// Rehearses random sheets, and judges them only by what the crew hears and where the scenery is.

import random
import ../cuecaller { Caller }
import ../src/samples { cue, curtain, edge_lift, line, revolve, sheet_with, trap }
import ../src/sheet { Clash, Cue, Position, Scene, Sheet }

const targets: [Position; 3] = [0, 90, 180]

fn random_sheet(edit rng: random.Rng) -> Sheet {
  var cues = List<Cue>(), scenes = List<Scene>(), is_lift_away = false
  for number in u32(0)..=12 {
    if number == 0 or rng.below(3) == 0 {
      machines = [revolve, edge_lift, trap, curtain].filter(_ => rng.below(2) == 0)
      scenes.push(Scene { start: line(number), machines })
    }

    for _ in 0..rng.below(4) {
      (machine, target) = (rng.below(4), targets[rng.below(3)])
      if machine == revolve and is_lift_away { cues.push(cue(number, edge_lift, 0)) }
      if machine == revolve { is_lift_away = false }
      if machine == edge_lift { is_lift_away = target != 0 }
      cues.push(cue(number, machine, target))
    }
  }

  Sheet { ..sheet_with(cues), scenes, clashes: [Clash { first: trap, second: curtain }] }
}

type Stage {
  sheet: Sheet,
  caller: Caller,
  line: u32 = 0,
  now_ms: u32 = 0,
  positions: List<Position> = [0, 0, 0, 0],
  // The cues whose operators have been asked, have answered, or are moving their machines.
  asked: Set<Int> = Set(),
  answered: Set<Int> = Set(),
  moving: Set<Int> = Set(),
  fired_or_skipped: Set<Int> = Set(),
}

fn Stage.new(sheet: Sheet) -> Stage { Stage { sheet, caller: Caller.new(sheet) } }

fn Stage.is_moving(self, machine: Int) -> Bool {
  @moving.any(index => @sheet.cues[index].machine == machine)
}

// Each answer and each arrival happens in this frame with a chance of one in `slowness`.
fn Stage.frame(edit self, edit rng: random.Rng, slowness: Int) {
  for index in @asked.keys() {
    if rng.below(slowness) > 0 { continue }
    @caller.report_ready(@sheet.cues[index].machine, index)
    _ = @asked.swap_remove(index)
    @answered.add(index)
  }

  for index in @moving.keys() {
    if rng.below(slowness) > 0 { continue }
    @positions[@sheet.cues[index].machine] = @sheet.cues[index].target
    _ = @moving.swap_remove(index)
  }

  for machine in 0..4 {
    @caller.report_position(machine, @positions[machine], @is_moving(machine))
  }

  @now_ms += 1000
  for call in @caller.calls(@now_ms) {
    match call {
      :standby(index) => @asked.add(index)
      :go(index) => {
        @close(index)
        @begin(index)
      }
      :resume(index) => @begin(index)
      :skip(skip) => @close(skip.cue)
      :stop(machine) => {
        for index in @moving.keys() {
          if @sheet.cues[index].machine == machine { @halt(index) }
        }
      }
    }
  }

  if @is_moving(revolve) {
    expect @positions[edge_lift] == 0 and not @is_moving(edge_lift)
  }

  expect not (@is_moving(trap) and @is_moving(curtain))
}

fn Stage.close(edit self, index: Int) {
  expect not @fired_or_skipped.has(index)
  @fired_or_skipped.add(index)
}

fn Stage.begin(edit self, index: Int) {
  expect @answered.has(index) and @sheet.cues[index].point.line <= @line
  expect not @is_moving(@sheet.cues[index].machine)
  _ = @answered.swap_remove(index)
  @moving.add(index)
}

fn Stage.halt(edit self, index: Int) {
  _ = @moving.swap_remove(index)
  @asked.add(index)
}

// Half of the time, the actors skip some lines.
fn Stage.speak(edit self, edit rng: random.Rng) {
  @line = min(@line + u32(if rng.below(2) == 0 { 1 } else { 2 + rng.below(6) }), 12)
  _ = @caller.report_line(@now_ms, @line)
}

// Once the crew has caught up, no cue that's due is stuck, and the scene's machines are where
// they'd be if every cue so far had run.
fn Stage.expect_scene_set(self) {
  var planned: List<Position> = [0, 0, 0, 0]
  for index, due in @sheet.cues {
    if due.point.line > @line { break }
    expect @fired_or_skipped.has(index)
    planned[due.machine] = due.target
  }

  scene = @sheet.scenes.last_where(scene => scene.start.line <= @line) else panic("no first scene")
  for machine in scene.machines { expect @positions[machine] == planned[machine] }
}

test "however the actors skip and the crew lags, each scene ends up set" (seed: u32) {
  var rng = random.new(seed)
  var stage = Stage.new(random_sheet(edit rng))
  while stage.line < 12 {
    for _ in 0..rng.below(5) { stage.frame(edit rng, 3) }
    stage.speak(edit rng)
    if stage.line < 12 and rng.below(2) == 0 { continue }

    for _ in 0..stage.sheet.cues.size + 3 { stage.frame(edit rng, 1) }
    stage.expect_scene_set()
  }
}

test "slips, cuts and second thoughts never make a movement unsafe or lose a cue" (seed: u32) {
  var rng = random.new(seed)
  var stage = Stage.new(random_sheet(edit rng))
  for _ in 0..100 {
    stage.frame(edit rng, 2)
    index = rng.choice(stage.answered.keys() + stage.moving.keys())
    match (rng.below(12), index) {
      (0, _) => stage.speak(edit rng)
      (1, _) => stage.positions[edge_lift] = -40
      (2 | 3, _) => stage.positions[edge_lift] = 0
      (4, some(chosen)) if not stage.moving.has(chosen) => {
        stage.caller.cut(chosen) catch :too_late_to_cut {}
      }
      (5, some(chosen)) => {
        stage.caller.report_not_ready(stage.sheet.cues[chosen].machine, chosen)
        _ = stage.answered.swap_remove(chosen)
        stage.halt(chosen)
      }
      else => {}
    }
  }

  stage.caller.end_show()
  stage.frame(edit rng, 1)
  expect stage.fired_or_skipped.size == stage.sheet.cues.size
}
