// Plays a sheet frame by frame, with a crew that obeys every call.

import ../cuecaller { Call, Caller }
import ../src/prompter { Progress }
import ../src/sheet { Position, Sheet }

pub type Run {
  pub caller: Caller,
  pub positions: List<Position>,
  // When each moving machine will arrive, and where.
  arrivals: Map<Int, (u32, Position)> = Map(),
  pub is_answering: Bool = true,
  next_frame_ms: u32 = 0,
  // Each call so far, and when it came.
  log: List<(u32, Call)> = [],
}

pub fn Run.new(sheet: Sheet) -> Run {
  Run { caller: Caller.new(sheet), positions: sheet.machines.map(machine => machine.opening) }
}

pub fn Run.wait_for(edit self, second: u32) { @wait_for_ms(second * 1000) }

// Runs the frames before this time. Operators answer each standby at once, and a movement takes
// 2 seconds.
pub fn Run.wait_for_ms(edit self, end_ms: u32) {
  while @next_frame_ms < end_ms {
    now_ms = @next_frame_ms
    for machine in 0..@positions.size {
      if @arrivals.get(machine) is some((at_ms, target)) and at_ms <= now_ms {
        @positions[machine] = target
        _ = @arrivals.swap_remove(machine)
      }

      @caller.report_position(machine, @positions[machine], @arrivals.has(machine))
    }

    for call in @caller.calls(now_ms) { @obey(call, now_ms) }
    @next_frame_ms += 100
  }
}

fn Run.obey(edit self, call: Call, now_ms: u32) {
  @log.push((now_ms, call))
  match call {
    :standby(index) => if @is_answering {
      @caller.report_ready(@caller.who_works(@caller.movement(index).machine), index)
    }
    :go(index) | :resume(index) => {
      movement = @caller.movement(index)
      @arrivals[movement.machine] = (now_ms + 2000, movement.target)
    }
    :stop(machine) => _ = @arrivals.swap_remove(machine)
    :skip(_) | :stage_set => {}
  }
}

pub fn Run.line_at(edit self, second: u32, number: u32) -> Progress {
  @wait_for(second)
  @caller.report_line(second * 1000, number)
}

pub fn Run.beat_at(edit self, second: u32) -> Progress {
  @wait_for(second)
  @caller.report_beat(second * 1000)
}

// Returns each reset movement's number, machine and target.
pub fn Run.take_at(edit self, second: u32, number: u32) -> List<(Int, Int, Position)> {
  @wait_for(second)
  listed = @caller.new_take(number)
  listed.map(index => (index, @caller.movement(index).machine, @caller.movement(index).target))
}

// Returns the calls up to this second, and forgets them.
pub fn Run.calls_until(edit self, second: u32) -> List<(u32, Call)> {
  @wait_for(second)
  replace(edit @log, [])
}
