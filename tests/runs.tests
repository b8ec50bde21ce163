// Plays a sheet frame by frame, with a crew that obeys every call.

import ../cuecaller { Call, Caller }
import ../src/prompter { Progress }
import ../src/samples { even_lines, sheet_with }
import ../src/sheet { Cue, Mark, Point, Position, Sheet }

pub const first_beat = Point { line: 1, beat: 1 }

// The sample theatre, with lines 1 to 4 planned 40 seconds apart, and a beat at 43 seconds.
pub fn four_lines(cues: [Cue]) -> Sheet {
  var script = even_lines(4, seconds: 40)
  script.insert(1, Mark { point: first_beat, planned_ms: 43_000 })
  Sheet { ..sheet_with(cues), script }
}

pub type Run {
  pub caller: Caller,
  pub positions: List<Position>,
  // When each moving machine will arrive, and where.
  arrivals: Map<Int, (u32, Position)> = Map(),
  pub is_answering: Bool = true,
  // How long the operators take to answer a standby, and when each answer on its way will come.
  pub answer_ms: u32 = 0,
  answers: List<(u32, Int)> = [],
  // How long a cue's movement takes, if it isn't 2 seconds.
  pub durations_ms: Map<Int, u32> = Map(),
  next_frame_ms: u32 = 0,
  // Whether `enter_frame` has begun the next frame.
  has_reported_machines: Bool = false,
  // Each call so far, and when it came.
  log: List<(u32, Call)> = [],
}

pub fn Run.new(sheet: Sheet) -> Run {
  Run { caller: Caller.new(sheet), positions: sheet.machines.map(machine => machine.opening) }
}

// Plays up to line 1 at 40 seconds, with operators who take 2 seconds to answer.
pub fn at_line_1(sheet: Sheet) -> Run {
  var run = Run.new(sheet)
  run.answer_ms = 2000
  expect run.line_at(40, 1) == :advanced
  run
}

pub fn Run.wait_for(edit self, second: u32) { @wait_for_ms(second * 1000) }

// Runs the frames before this time.
pub fn Run.wait_for_ms(edit self, end_ms: u32) {
  while @next_frame_ms < end_ms {
    now_ms = @next_frame_ms
    if not replace(edit @has_reported_machines, false) { @report_machines() }
    @report_answers(now_ms)
    for call in @caller.calls(now_ms) { @obey(call, now_ms) }
    @report_answers(now_ms)
    @next_frame_ms += 100
  }
}

// Runs the frames before this time, and reports the machines for the next one. Whatever the test
// does then comes between those reports and that frame's calls.
pub fn Run.enter_frame(edit self, now_ms: u32) {
  @wait_for_ms(now_ms)
  @report_machines()
  @has_reported_machines = true
}

fn Run.report_machines(edit self) {
  for machine in 0..@positions.size {
    if @arrivals.get(machine) is some((at_ms, target)) and at_ms <= @next_frame_ms {
      @bring_to_rest(machine, target)
    }

    @caller.report_position(machine, @positions[machine], @arrivals.has(machine))
  }
}

pub fn Run.bring_to_rest(edit self, machine: Int, position: Position) {
  @positions[machine] = position
  _ = @arrivals.swap_remove(machine)
}

fn Run.report_answers(edit self, now_ms: u32) {
  while @answers.first() is some((at_ms, index)) and at_ms <= now_ms {
    @caller.report_ready(@caller.who_works(@caller.movement(index).machine), index)
    _ = @answers.remove(0)
  }
}

fn Run.obey(edit self, call: Call, now_ms: u32) {
  @log.push((now_ms, call))
  match call {
    :standby(index) => if @is_answering { @answers.push((now_ms + @answer_ms, index)) }
    :go(index) | :resume(index) => {
      movement = @caller.movement(index)
      @arrivals[movement.machine] = (now_ms + (@durations_ms.get(index) else 2000), movement.target)
    }
    :stop(machine) => _ = @arrivals.swap_remove(machine)
    :skip(_) | :stage_set => {}
  }
}

pub fn Run.line_at(edit self, second: u32, number: u32) -> Progress {
  @wait_for(second)
  @caller.report_line(second * 1000, number)
}

pub fn Run.beat_at(edit self, second: u32) -> Progress {
  @wait_for(second)
  @caller.report_beat(second * 1000)
}

// Returns each reset movement's number, machine and target.
pub fn Run.take_at(edit self, second: u32, number: u32) -> List<(Int, Int, Position)> {
  @wait_for(second)
  listed = @caller.new_take(number)
  listed.map(index => (index, @caller.movement(index).machine, @caller.movement(index).target))
}

// Returns the calls up to this second, and forgets them.
pub fn Run.calls_until(edit self, second: u32) -> List<(u32, Call)> {
  @wait_for(second)
  replace(edit @log, [])
}
