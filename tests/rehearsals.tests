// Rehearses random sheets, and judges them only by what the crew hears and where the scenery is.

import random
import ../cuecaller { Caller }
import ../src/sheet { Clash, Point, Position, Sheet, top }
import ./random_shows { random_show }

type Stage {
  sheet: Sheet,
  caller: Caller,
  positions: List<Position>,
  // Who is at each machine.
  crew: List<Int>,
  // How many of the script's marks are behind the actors.
  marks_done: Int = 0,
  now_ms: u32 = 0,
  // The cues whose operators have been asked, have answered, or are moving their machines.
  asked: Set<Int> = Set(),
  answered: Set<Int> = Set(),
  moving: Set<Int> = Set(),
  // The cues that were stopped on their way, and the revolves that haven't yet come to rest.
  halted: Set<Int> = Set(),
  coasting: Set<Int> = Set(),
  fired_or_skipped: Set<Int> = Set(),
  // The cues that have had a standby, and neither a go nor a skip since.
  warned: Set<Int> = Set(),
  // The movements of the latest reset, and until the stage is called set, where its machines
  // belong.
  reset: List<Int> = [],
  settings: Map<Int, Position>? = none,
}

fn Stage.new(sheet: Sheet) -> Stage {
  Stage {
    sheet,
    caller: Caller.new(sheet),
    positions: sheet.machines.map(machine => machine.opening),
    crew: sheet.machines.map(machine => machine.operator),
  }
}

fn Stage.machine_of(self, index: Int) -> Int { @caller.movement(index).machine }

fn Stage.has_reached(self, point: Point) -> Bool {
  point == top or @sheet.script[..@marks_done].any(mark => mark.point == point)
}

fn Stage.is_at_end(self) -> Bool { @marks_done == @sheet.script.size }

fn Stage.operator_of(self, index: Int) -> Int { @crew[@machine_of(index)] }

fn Stage.is_moving(self, machine: Int) -> Bool {
  @coasting.has(machine) or @moving.any(index => @machine_of(index) == machine)
}

fn Stage.edge_lifts(self) -> List<Int> {
  List
    .filled_by(@positions.size, machine => machine)
    .filter(machine => @sheet.machines[machine].kind is :edge_lift)
}

fn Stage.answer(edit self, edit rng: random.Rng, slowness: Int) {
  for index in @asked.keys() {
    if rng.below(slowness) > 0 { continue }
    @caller.report_ready(@operator_of(index), index)
    _ = @asked.swap_remove(index)
    @answered.add(index)
  }
}

// Each answer, arrival and end of a coast happens in this frame with a chance of one in `slowness`.
fn Stage.frame(edit self, edit rng: random.Rng, slowness: Int) {
  @answer(edit rng, slowness)
  for index in @moving.keys() {
    if rng.below(slowness) > 0 { continue }
    @positions[@machine_of(index)] = @caller.movement(index).target
    _ = @moving.swap_remove(index)
  }

  @coasting.retain(_ => rng.below(slowness) > 0)
  for machine, position in @positions {
    @caller.report_position(machine, position, @is_moving(machine))
  }

  @now_ms += 1000
  for call in @caller.calls(@now_ms) {
    match call {
      :standby(index) => {
        expect not @warned.has(index) and @reset.has(index) == (@settings is not none)
        @warned.add(index)
        @asked.add(index)
      }
      :go(index) => {
        @close(index)
        @begin(index)
      }
      :resume(index) => {
        expect @halted.has(index)
        @begin(index)
      }
      :skip(skip) => @close(skip.cue)
      :stage_set => @begin_take()
      :stop(machine) => {
        if @is_moving(machine) { @coasting.add(machine) }
        for index in @moving.keys() + @halted.keys() {
          if @machine_of(index) == machine { @halt(index) }
        }
      }
    }
  }

  @expect_safe()
}

// How many frames a prompt crew needs for every cue that's due. They hear the standbys in the first
// frame, and answer them and get a go in the second. Each frame after that ends one movement and
// starts the next, even if they all conflict. That's two more than the cues, and one is spare.
fn Stage.frames_to_catch_up(self) -> Int { @sheet.cues.size + 3 }

// Runs frames in which the crew is prompt.
fn Stage.hurry(edit self, edit rng: random.Rng, frames: Int) {
  for _ in 0..frames { @frame(edit rng, 1) }
}

// Lets the crew run every cue that's due, which has to leave the scene set.
fn Stage.catch_up(edit self, edit rng: random.Rng) {
  @hurry(edit rng, @frames_to_catch_up())
  @expect_scene_set()
}

fn Stage.expect_safe(self) {
  if @moving.any(index => @sheet.machines[@machine_of(index)].kind is :revolve) {
    for lift in @edge_lifts() { expect @positions[lift] == 0 and not @is_moving(lift) }
  }

  for clash in @sheet.clashes {
    expect clash.first == clash.second or not (@is_moving(clash.first) and @is_moving(clash.second))
  }
}

fn Stage.close(edit self, index: Int) {
  expect not @fired_or_skipped.has(index)
  @fired_or_skipped.add(index)
  _ = @warned.swap_remove(index)
}

fn Stage.begin(edit self, index: Int) {
  expect @answered.has(index)
  expect @reset.has(index) or (@settings is none and @has_reached(@sheet.cues[index].point))
  expect not @is_moving(@machine_of(index))
  if @edge_lifts().has(@machine_of(index)) { expect @coasting.is_empty() }
  _ = @answered.swap_remove(index)
  _ = @halted.swap_remove(index)
  @moving.add(index)
}

// The operator stops any movement, and has to answer afresh.
fn Stage.halt(edit self, index: Int) {
  if @moving.has(index) { @halted.add(index) }
  _ = @moving.swap_remove(index)
  _ = @answered.swap_remove(index)
  @asked.add(index)
}

// Chooses a cue that has been answered, or whose machine is moving.
fn Stage.choose_live_cue(self, edit rng: random.Rng) -> Int? {
  rng.choice(@answered.keys() + @moving.keys())
}

fn Stage.take_back_answer(edit self, index: Int) {
  @caller.report_not_ready(@operator_of(index), index)
  @halt(index)
}

// Cuts the cue unless it's too late. A cut in a reset excuses its machine from its setting.
fn Stage.try_to_cut(edit self, index: Int) {
  if @moving.has(index) { return }

  @caller.cut(index) catch :too_late_to_cut { return }
  machine = @machine_of(index)
  if @reset.has(index) and edit @settings is some(settings) { _ = settings.swap_remove(machine) }
}

fn Stage.level_edge_lifts(edit self) {
  for lift in @edge_lifts() { @positions[lift] = 0 }
}

// Ends the show, by when this many cues and reset movements have to have been fired or skipped.
fn Stage.end_show(edit self, edit rng: random.Rng, count: Int) {
  @caller.end_show()
  @frame(edit rng, 1)
  expect @fired_or_skipped.size == count
}

fn Stage.perform(edit self, index: Int) {
  point = @sheet.script[index].point
  progress = if point.beat == 0 {
    @caller.report_line(@now_ms, point.line)
  } else {
    @caller.report_beat(@now_ms)
  }

  if @settings is not none {
    expect progress == :ignored
    return
  }

  expect progress == if index == @marks_done { :advanced } else { :skipped_ahead }
  @marks_done = index + 1
}

// Half of the time, the actors try for a later mark. They can only skip to a line.
fn Stage.speak(edit self, edit rng: random.Rng) {
  if @is_at_end() { return }

  later = @marks_done + if rng.below(2) == 0 { 0 } else { 1 + rng.below(6) }
  @perform(if @sheet.script.get(later)?.point.beat == 0 { later } else { @marks_done })
}

// Asks for a take from the top or from any line, and runs the frame that announces it.
fn Stage.ask_for_take(edit self, edit rng: random.Rng) {
  starts = [top] + @sheet.script.map(mark => mark.point).filter(point => point.beat == 0)
  start = starts[rng.below(starts.size)]
  @reset = @caller.new_take(start.line)
  expect @moving.is_empty() and @coasting.is_empty()

  var settings = Map<Int, Position>()
  for index, machine in @sheet.machines { settings[index] = machine.opening }
  for cue in @sheet.cues {
    if cue.point.line < start.line { settings[cue.machine] = cue.target }
  }

  @settings = settings
  @marks_done = @sheet.script.count(mark => mark.point.line < start.line)
  (@asked, @answered, @halted) = (Set(), Set(), Set())
  @frame(edit rng, 1)
  for index, cue in @sheet.cues {
    if cue.point.line >= start.line {
      _ = @fired_or_skipped.swap_remove(index)
    } else {
      expect @fired_or_skipped.has(index)
    }
  }
}

fn Stage.begin_take(edit self) {
  settings = @settings.take() else panic("the stage isn't being reset")
  expect @moving.is_empty() and @coasting.is_empty() and @warned.is_empty()
  for machine, setting in settings { expect @positions[machine] == setting }
}

// Hands any machine to any operator. A relief has heard no standby, and given no answer.
fn Stage.hand_over(edit self, edit rng: random.Rng) {
  (machine, operator) = (rng.below(@crew.size), rng.below(@sheet.operators.size))
  @caller.hand_over(machine, operator)
  if replace(edit @crew[machine], operator) == operator { return }

  for index in @warned.keys() + @halted.keys() {
    if @machine_of(index) != machine { continue }
    _ = @warned.swap_remove(index)
    _ = @answered.swap_remove(index)
    if @halted.has(index) { @asked.add(index) } else { _ = @asked.swap_remove(index) }
  }
}

// The curtains that the sheet lists as clashing with this machine, if it's a revolve.
fn Stage.curtains_for(self, machine: Int) -> List<Int> {
  if @sheet.machines[machine].kind is not :revolve { return [] }

  pairs = @sheet.clashes.filter(clash => clash.first == machine or clash.second == machine)
  others = pairs.map(clash => if clash.first == machine { clash.second } else { clash.first })
  others.filter(other => @sheet.machines[other].kind is :curtain)
}

// Each turn that's under way has its curtains where they'd be if every cue before it had run.
fn Stage.expect_turns_curtained(self) {
  for index in @moving {
    for curtain in @curtains_for(@machine_of(index)) {
      last = @sheet.cues[..index].last_where(cue => cue.machine == curtain)
      expect @positions[curtain] == (last?.target else @sheet.machines[curtain].opening)
    }
  }
}

// Once the crew has caught up, no cue that's due is stuck, and the scene's machines are where
// they'd be if every cue so far had run. So is any lift that would be level, and any curtain that
// clashes with a revolve.
fn Stage.expect_scene_set(self) {
  var planned = @sheet.machines.map(machine => machine.opening)
  for index, due in @sheet.cues {
    if not @has_reached(due.point) { break }
    expect @fired_or_skipped.has(index)
    planned[due.machine] = due.target
  }

  scene = @sheet.scenes.last_where(scene => @has_reached(scene.start)) else panic("no first scene")
  for machine in scene.machines { expect @positions[machine] == planned[machine] }
  for index, machine in @sheet.machines {
    if machine.kind is :lift | :edge_lift and planned[index] == 0 { expect @positions[index] == 0 }
    for curtain in @curtains_for(index) { expect @positions[curtain] == planned[curtain] }
  }
}

test "however the actors skip and the crew lags, each scene ends up set" (seed: u32) {
  var rng = random.new(seed)
  var stage = Stage.new(random_show(edit rng))
  while not stage.is_at_end() {
    for _ in 0..rng.below(5) { stage.frame(edit rng, 3) }
    stage.speak(edit rng)
    if not stage.is_at_end() and rng.below(2) == 0 { continue }

    stage.catch_up(edit rng)
  }
}

test "however the actors skip and the crew lags, each turn finds its curtains in place" (
  seed: u32,
) {
  var rng = random.new(seed)
  var sheet = random_show(edit rng)

  // The small lifts become curtains, and most curtains clash with each revolve.
  for edit machine in sheet.machines {
    if machine.kind is :lift { machine.kind = :curtain }
  }

  for first, one in sheet.machines {
    for second, other in sheet.machines {
      if (one.kind, other.kind) is (:curtain, :revolve) | (:revolve, :curtain)
          and rng.below(2) == 0 {
        sheet.clashes.push(Clash { first, second })
      }
    }
  }

  var stage = Stage.new(sheet)
  while not stage.is_at_end() {
    stage.speak(edit rng)
    is_catching_up = stage.is_at_end() or rng.below(3) == 0
    for _ in 0..(if is_catching_up { stage.frames_to_catch_up() } else { rng.below(4) }) {
      stage.frame(edit rng, if is_catching_up { 1 } else { 3 })
      stage.expect_turns_curtained()
    }

    if is_catching_up { stage.expect_scene_set() }
  }
}

test "slips, cuts and second thoughts never make a movement unsafe or lose a cue" (seed: u32) {
  var rng = random.new(seed)
  var stage = Stage.new(random_show(edit rng))
  lifts = stage.edge_lifts()
  for _ in 0..100 {
    stage.frame(edit rng, 2)
    index = stage.choose_live_cue(edit rng)
    match (rng.below(12), index) {
      (0, _) => stage.speak(edit rng)
      (1, _) => stage.positions[lifts[rng.below(lifts.size)]] = -40
      (2 | 3, _) => stage.level_edge_lifts()
      (4, some(chosen)) => stage.try_to_cut(chosen)
      (5, some(chosen)) => stage.take_back_answer(chosen)
      else => {}
    }
  }

  stage.end_show(edit rng, stage.sheet.cues.size)
}

test "however the actors go back and the clappers stray, a beat fires only its own cues" (
  seed: u32,
) {
  var rng = random.new(seed)
  var stage = Stage.new(random_show(edit rng))
  script = copy stage.sheet.script
  var count = top
  for _ in 0..100 {
    if rng.below(2) == 0 {
      count.beat += 1
      if script.get(stage.marks_done)?.point == count {
        stage.perform(stage.marks_done)
      } else {
        expect stage.caller.report_beat(stage.now_ms) == :ignored
      }
    } else {
      // The line may be earlier, repeated, the next one or a skip.
      index = stage.marks_done + 1 - rng.below(6)
      point = script.get(index)?.point else continue
      if point.beat > 0 { continue }

      count = copy point
      if index >= stage.marks_done {
        stage.perform(index)
      } else {
        expect stage.caller.report_line(stage.now_ms, point.line) == :ignored
      }
    }

    stage.frame(edit rng, 1)
  }

  stage.catch_up(edit rng)
}

test "at the planned pace, each operator gets just the warning that they asked for" (seed: u32) {
  var rng = random.new(seed)
  var stage = Stage.new(random_show(edit rng))
  sheet = copy stage.sheet
  var warned_ms = Map<Int, Int>()
  while not stage.is_at_end() {
    while sheet.script.get(stage.marks_done)?.planned_ms == stage.now_ms {
      stage.perform(stage.marks_done)
    }

    for call in stage.caller.calls(stage.now_ms) {
      if call is :standby(index) { warned_ms[index] = stage.now_ms }
    }

    stage.now_ms += 1000
  }

  for index, cue in sheet.cues {
    planned_ms = sheet.script.first_where(mark => mark.point == cue.point)?.planned_ms else 0
    warning_ms = sheet.operators[stage.operator_of(index)].warning_ms
    expect warned_ms.get(index) == max(Int(planned_ms) - warning_ms, 0)
  }
}

test "whatever the clappers do, unhurried lines give their cues a full warning" (seed: u32) {
  var rng = random.new(seed)
  sheet = random_show(edit rng)
  var caller = Caller.new(sheet), warned_ms = Map<Int, u32>()
  var now_ms: u32 = 0, delay_ms: u32 = 0
  for mark in sheet.script {
    if mark.point.beat > 0 { continue }

    // The clappers are silent until this line, or are struck at random.
    beat_chance = rng.below(3)
    if rng.below(3) == 0 { delay_ms += u32(rng.below(20) * 1000) }
    loop {
      if rng.below(4) < beat_chance { _ = caller.report_beat(now_ms) }
      for call in caller.calls(now_ms) {
        if call is :standby(index) { warned_ms[index] = now_ms }
      }

      if now_ms == mark.planned_ms + delay_ms { break }
      now_ms += 1000
    }

    _ = caller.report_line(now_ms, mark.point.line)
    for index, cue in sheet.cues {
      if cue.point != mark.point { continue }
      warning_ms = sheet.operators[sheet.machines[cue.machine].operator].warning_ms
      expect warned_ms.get(index) is some(at_ms) and at_ms <= max(Int(now_ms) - warning_ms, 0)
    }
  }
}

test "wherever takes begin, the stage is called set and each scene ends up set" (seed: u32) {
  var rng = random.new(seed)
  var stage = Stage.new(random_show(edit rng))
  for _ in 0..4 {
    // The actors get a little way, and may be stopped while the crew is behind.
    for _ in 0..rng.below(5) {
      stage.speak(edit rng)
      stage.frame(edit rng, 3)
    }

    while not stage.moving.is_empty() { stage.frame(edit rng, 2) }
    if rng.below(4) == 0 { stage.caller.end_show() }
    stage.positions[rng.below(stage.positions.size)] = 45
    for machine, position in stage.positions {
      stage.caller.report_position(machine, position, false)
    }

    stage.ask_for_take(edit rng)
    stage.hurry(edit rng, stage.reset.size + 1)
    expect stage.settings is none

    stage.speak(edit rng)
    stage.catch_up(edit rng)
  }
}

test "slips and cuts never make a reset unsafe, or have it called set too soon" (seed: u32) {
  var rng = random.new(seed)
  var stage = Stage.new(random_show(edit rng))
  var count = stage.sheet.cues.size
  for _ in 0..150 {
    stage.frame(edit rng, 2)
    index = stage.choose_live_cue(edit rng)
    match (rng.below(16), index) {
      (0 | 1, _) => stage.speak(edit rng)
      (2, _) => stage.positions[rng.below(stage.positions.size)] = 45
      (3 | 4, _) => stage.level_edge_lifts()
      (5, some(chosen)) => stage.try_to_cut(chosen)
      (6, some(chosen)) => stage.take_back_answer(chosen)
      (7 | 8, _) => {
        stage.ask_for_take(edit rng) catch _ {
          expect not (stage.moving.is_empty()
            and stage.halted.is_empty()
            and stage.coasting.is_empty())
          continue
        }

        expect stage.reset == List.filled_by(stage.reset.size, at => count + at)
        count += stage.reset.size
      }
      else => {}
    }
  }

  stage.end_show(edit rng, count)
}

test "however the crew swap posts, only a machine's own operator releases it" (seed: u32) {
  var rng = random.new(seed)
  var stage = Stage.new(random_show(edit rng))
  for _ in 0..150 {
    stage.frame(edit rng, 2)
    match (rng.below(12), rng.choice(stage.moving.keys())) {
      (0 | 1, _) => stage.speak(edit rng)
      (2, _) if stage.moving.is_empty() and stage.halted.is_empty() => stage.ask_for_take(edit rng)
      (3..=5, some(chosen)) => stage.take_back_answer(chosen)
      else => {}
    }

    // A hand-over may come between an answer and the go that it would have released.
    stage.answer(edit rng, 2)
    if rng.below(2) == 0 { stage.hand_over(edit rng) }
    for machine, operator in stage.crew { expect stage.caller.who_works(machine) == operator }
  }

  stage.hurry(edit rng, stage.reset.size + stage.frames_to_catch_up())
  expect stage.settings is none
  stage.speak(edit rng)
  stage.catch_up(edit rng)
}
