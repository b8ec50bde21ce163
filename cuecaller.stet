// Calls standbys and go signals for a kabuki stage's revolve, lifts and curtains. In each frame,
// the host reports what has happened, then asks for `calls` and passes them to the crew.

// A panic would abort the host's process.
must not panic

part src/decisions, src/takes, src/terms

import ./src/catch_up { Jump, skip_needless_cues }
import ./src/catch_up_rules {
  keeps_curtains_for_turns, keeps_floor_whole, keeps_scenes_set, keeps_turns_clear,
  status_after_skip,
}
import ./src/machinery { Movement, Reading, conflict, lift_out_of_position, rests_at }
import ./src/plan { BadSheet, Plan }
import ./src/prompter { Progress, Prompter, estimates_are_early, progress_to }
import ./src/reset { list_reset, settings_at }
import ./src/reset_rules { clears_each_turn, is_reset_for, reaches_settings, setting_of }
import ./src/rules {
  edge_is_clear, has_line_between, has_mark, has_next_beat, has_reached, is_answered, is_lift_out,
  is_near, is_next_beat, is_pending, is_resting_at, is_revolve, is_settled, is_under_way,
  must_be_apart, was_fired,
}
import ./src/sheet { Millis, Point, Position, Sheet, top }
import ./src/sheet_rules { is_in_script, is_playable }
import ./src/status { SkipReason, Status }

pub data Skip { cue: Int, reason: SkipReason }

// Something to tell the crew.
pub type Call =
  // Warn this cue's operator, who answers by `report_ready`.
  | standby(Int)
  // Start this cue's movement.
  | go(Int)
  // Stop this revolve at once, since an edge lift is out of position. It's repeated for as long as
  // the revolve is reported moving. Its operator answers by `report_ready` when they can go on, and
  // only an answer since the last stop counts.
  | stop(Int)
  // Carry on with this cue's movement, which was stopped.
  | resume(Int)
  // This cue won't go, so its operator can stand down.
  | skip(Skip)
  // The reset is over, so the actors can begin the take.
  | stage_set

// Why a cue can't go yet.
pub type Hold =
  // The actors haven't reached it, or the stage is being reset.
  | not_due
  // Its operator hasn't answered.
  | unanswered
  // This earlier cue conflicts with it, and isn't over.
  | behind_cue(Int)
  // This edge lift is out of position.
  | lift_out(Int)
  // This machine conflicts with it, and isn't known to be at rest.
  | machine_not_resting(Int)

// Why a request was refused. A refusal changes nothing.
pub type Refusal =
  // A line or a beat was timed earlier than the clock.
  | clock_went_back
  | unknown_line
  | unknown_cue
  | unknown_machine
  | wrong_operator
  | no_standby_yet
  // Only a cue that's unfired or stopped can be cut.
  | too_late_to_cut
  // A take can't begin while a movement is running or stopped.
  | movement_under_way
  // A take can't begin until every machine is known to be at rest.
  | machine_not_at_rest
  | unknown_operator

type Phase =
  | playing
  | resetting(Reset)
  // The show was ended during a reset, so the stage won't be called set.
  | called_off

data Reset {
  // The line that the take is from, or 0 for the top.
  line: u32,
  // One for each machine.
  settings: List<Position>,
  // The number of this reset's first movement. The others follow it.
  first: Size,
}

// One run of a show, with any number of takes.
pub type Caller {
  plan: Plan,
  // One for each of the sheet's cues, and then for each reset movement that has been listed.
  movements: List<Movement>,
  statuses: List<Status>,
  // A skip that's in `owed_skips` counts as announced here.
  is_skip_announced: List<Bool>,
  // The skips that the next `calls` announces for a new take, which may have replaced their
  // statuses.
  owed_skips: List<Skip> = [],
  // One for each machine.
  readings: List<Reading>,
  // Who works each machine now. The sheet only says who starts on it.
  worked_by: List<Int>,
  prompter: Prompter,
  phase: Phase = :playing,
  now_ms: Millis = 0,
}
  claim @movements.size == @statuses.size == @is_skip_announced.size
  claim @movements.size >= @plan.sheet.cues.size
  claim every movement in @movements { 0 <= movement.machine < @plan.sheet.machines.size }
  claim every index, cue in @plan.sheet.cues {
    @movements[index] == Movement { machine: cue.machine, target: cue.target }
  }
  claim @readings.size == @plan.sheet.machines.size
  // **Worked.** Each machine has exactly one of the sheet's operators.
  claim @worked_by.size == @plan.sheet.machines.size
  claim every operator in @worked_by { 0 <= operator < @plan.sheet.operators.size }
  claim @prompter.is_following(@plan.sheet.script)
  // **Warned.** Nothing counts as heard later than the clock, so a wrong time that's far ahead
  // can't put off a standby once the clock is right again.
  claim @prompter.is_timed_by(@now_ms)
  claim if @phase is :resetting(reset) { @is_current(reset) }
  // **Set.** The sheet's cues aren't even on standby during a reset, and no reset movement outlasts
  // one.
  claim every cue, status in @statuses {
    if @is_reset_movement(cue) {
      @phase is not :playing or is_settled(status)
    } else {
      @phase is :playing or status is :waiting or is_settled(status)
    }
  }
  // **Apart.** A fired cue has nothing unsettled ahead of it that it conflicts with. So of two
  // conflicting cues, at most one is ever under way.
  claim every cue in 0..@statuses.size {
    if was_fired(@statuses[cue]) { @has_its_turn(cue) }
  }
  // **Apart.** A fired cue stays in the way until its machine arrives or it's cut.
  claim every pub method except [report_position, cut, new_take] {
    every cue, was in old @statuses {
      if was_fired(was) { is_settled(@statuses[cue]) == is_settled(was) }
    }
  }
  claim every pub method { @plan == old @plan }
  // **Worked.** A hand-over lasts, through any takes, until the next one.
  claim every pub method except [hand_over] { @worked_by == old @worked_by }
  claim every pub method except [new_take] { @movements == old @movements }
  // **Set.** Only `new_take` begins a reset, and only `calls` or the end of the show ends one.
  claim every pub method except [new_take, calls, end_show] { @phase == old @phase }
  claim every pub method {
    if fails { self == old self }
  }
  // **Once.** Only a new take makes a fired or skipped cue pending again.
  claim every pub method except [new_take] {
    every cue, was in old @statuses {
      (if was_fired(was) { was_fired(@statuses[cue]) })
        and (if is_settled(was) { @statuses[cue] == was })
    }
  }
  claim every pub method except [calls, new_take] {
    every cue, was in old @statuses { was_fired(@statuses[cue]) == was_fired(was) }
  }
  // **Answered.** Only `calls` puts a cue on standby or sets it running.
  claim every pub method except [calls] {
    every cue, was in old @statuses {
      (if was_fired(@statuses[cue]) { was_fired(was) })
        and (if @statuses[cue] is :running { was is :running })
        and (if was is :waiting { @statuses[cue] is :waiting | :skipped(_) })
    }
  }
  // **Once.** Only the actors, the stage manager or the end of the show can skip a cue.
  claim every pub method except [report_line, cut, end_show, new_take] {
    every cue, was in old @statuses {
      if @statuses[cue] is :skipped(_) { @statuses[cue] == was }
    }
  }
  claim every pub method except [calls, new_take] {
    @is_skip_announced == old @is_skip_announced and @owed_skips == old @owed_skips
  }
  // **Reached.** Only a line, a beat or "stage set" changes the actors' place, their pace or the
  // count of beats, and only `calls` sets their times back.
  claim every pub method except [report_line, report_beat, calls] { @prompter == old @prompter }
  claim every pub method except [report_line, report_beat, calls] { @now_ms == old @now_ms }
  // **Answered.** Only `report_ready` answers one.
  claim every pub method except [report_ready] {
    every cue, was in old @statuses {
      if is_answered(@statuses[cue]) { @statuses[cue] == was }
    }
  }
  // **Interlock.** Only a report can make a machine seem safe, since `cut` only forgets a rest.
  claim every pub method except [report_position, cut] { @readings == old @readings }
  // **Interlock.** Only a report of a position can call off a moving revolve's stop.
  claim every pub method except [report_position] {
    every machine, was in old @readings {
      if was is :moving and (old self).must_stop(machine) { @must_stop(machine) }
    }
  }

// Starts a show at time 0. A machine can't be moved until its position has been reported.
export fn Caller.new(sheet: Sheet) -> Caller fails BadSheet {
  claim succeeds == is_playable(sheet)
  claim if succeeds {
    result.plan.sheet == sheet
      and result.now_ms == 0
      and result.prompter.place() == top
      and result.prompter.count == top
      and result.prompter.heard_ms() == 0
      and result.prompter.pace() == 100
      and result.statuses.all(status => status is :waiting)
      and not result.is_skip_announced.has(true)
      and result.owed_skips.is_empty()
      and result.phase is :playing
      and result.readings.all(reading => reading is :unknown)
  }

  // **Worked.** Each machine starts with the operator that the sheet gives it.
  claim if succeeds {
    every index, machine in sheet.machines { result.worked_by[index] == machine.operator }
  }

  Caller {
    plan: Plan.new(sheet),
    movements: sheet.cues.map(cue => Movement { machine: cue.machine, target: cue.target }),
    statuses: List.filled(sheet.cues.size, Status.waiting),
    is_skip_announced: List.filled(sheet.cues.size, false),
    readings: List.filled(sheet.machines.size, Reading.unknown),
    worked_by: sheet.machines.map(machine => machine.operator),
    prompter: Prompter.new(sheet.script),
  }
}

// An actor has spoken this line. If that skips part of the script, the missed cues that are still
// needed become due, and the others are skipped. A cue that was due already counts as missed only
// if a line is skipped. It's ignored during a reset.
export fn Caller.report_line(edit self, now_ms: Millis, line: u32) -> Progress fails Refusal {
  claim if now_ms < old @now_ms {
    fails :clock_went_back
  } else if not has_mark(@plan.sheet.script, Point { line }) {
    fails :unknown_line
  } else {
    succeeds and @now_ms == now_ms
  }

  // **Set.** A line is ignored during a reset.
  claim if succeeds and @phase is not :playing { result is :ignored and @prompter == old @prompter }

  // **Reached.** A line moves the place to that line, unless the actors had got there already.
  spec from = old @prompter.place()
  claim if succeeds and @phase is :playing {
    result == progress_to(@plan.sheet.script, from, Point { line })
  }

  claim if succeeds {
    if result is :ignored {
      @prompter.differs_only_in_count(old @prompter)
    } else {
      @prompter.place() == Point { line } and @prompter.heard_ms() == now_ms
    }
  }

  // **Reached.** Beats are counted afresh from any line that's reported, even one that's ignored.
  claim if succeeds and @phase is :playing { @prompter.count == Point { line } }

  // **Warned.** The pace is measured from one line to the next.
  claim if succeeds and result is not :ignored {
    @prompter.has_timed(old @prompter, @plan.sheet.script, line, now_ms)
  }

  claim if succeeds and result is not :skipped_ahead { @statuses == old @statuses }

  // **Caught up.** If the actors leave out no line, no dropped beat costs them a cue that was due.
  claim if not has_line_between(@plan.sheet.script, from, Point { line }) {
    every cue, was in old @statuses {
      if (old self).has_come(cue) { @statuses[cue] == was }
    }
  }

  // **Caught up.** A missed cue is kept exactly if it's needed, and any reason that's given is
  // true.
  spec before = (old self).cue_statuses()
  spec reported = Jump { from, to: Point { line } }
  claim if succeeds and result is :skipped_ahead {
    every cue, status in @cue_statuses() {
      status == status_after_skip(@plan.sheet, before, @cue_statuses(), @readings, reported, cue)
    }
  }

  // **Caught up.** No scene that's left finds a machine out of place because of what's skipped, and
  // no turn waits for an edge lift because of it.
  claim if succeeds and result is :skipped_ahead {
    keeps_scenes_set(@plan.sheet, before, @cue_statuses(), @readings, Point { line })
      and keeps_turns_clear(@plan.sheet, before, @cue_statuses(), @readings)
  }

  // **Caught up.** What's skipped leaves no hole in the floor, and no turn in view that a curtain
  // would have hidden.
  claim if succeeds and result is :skipped_ahead {
    keeps_floor_whole(@plan.sheet, before, @cue_statuses(), @readings, Point { line })
      and keeps_curtains_for_turns(@plan.sheet, before, @cue_statuses(), @readings)
  }

  if now_ms < @now_ms { fail :clock_went_back }
  if @phase is not :playing {
    if not @has_line(line) { fail :unknown_line }
    @now_ms = now_ms
    return :ignored
  }

  jump = Jump { from: @prompter.place(), to: Point { line } }
  progress = @prompter.hear_line(@plan.sheet.script, line, now_ms) else fail :unknown_line
  @now_ms = now_ms
  if progress is :skipped_ahead {
    skip_needless_cues(@plan, edit @statuses[..@plan.sheet.cues.size], @readings, jump)
  }

  progress
}

// The clappers have been struck. The beat belongs to the line that was last reported, even if that
// was ignored, and is itself ignored unless that makes it the script's next beat. It's ignored
// during a reset too.
export fn Caller.report_beat(edit self, now_ms: Millis) -> Progress fails Refusal {
  claim if now_ms < old @now_ms { fails :clock_went_back } else { succeeds and @now_ms == now_ms }
  claim @statuses == old @statuses and @prompter.has_same_timing(old @prompter)

  // **Set.** A beat is ignored during a reset.
  claim if succeeds and @phase is not :playing { result is :ignored and @prompter == old @prompter }

  // **Reached.** A beat moves the place on by one beat, if the count had got to that place and the
  // script has a beat there.
  spec from = old @prompter.place()
  claim if succeeds and @phase is :playing {
    if old @prompter.count == from and has_next_beat(@plan.sheet.script, from) {
      result is :advanced
        and is_next_beat(from, @prompter.place())
        and @prompter.heard_ms() == now_ms
    } else {
      result is :ignored and @prompter.differs_only_in_count(old @prompter)
    }
  }

  // **Reached.** Every beat is counted, and it releases no cue but those that are on that beat.
  claim if succeeds and @phase is :playing { @prompter.has_counted_beat(old @prompter) }
  claim every cue in @plan.sheet.cues {
    if has_reached(@prompter.place(), cue.point) {
      has_reached(from, cue.point) or is_next_beat(old @prompter.count, cue.point)
    }
  }

  if now_ms < @now_ms { fail :clock_went_back }
  @now_ms = now_ms
  if @phase is :playing { @prompter.hear_beat(@plan.sheet.script, now_ms) } else { :ignored }
}

// An operator answers a cue's standby, or is ready to carry on after a stop.
export fn Caller.report_ready(edit self, operator: Int, cue: Int) fails Refusal {
  claim if not @has_cue(cue) {
    fails :unknown_cue
  } else if operator != @operator_of(cue) {
    fails :wrong_operator
  } else if old @statuses[cue] is :waiting {
    fails :no_standby_yet
  } else {
    succeeds
  }

  // **Answered.** It answers only this cue, only for its own operator, and only if it was asked.
  claim every index, was in old @statuses {
    @statuses[index]
      == if index != cue or operator != @operator_of(cue) {
        was
      } else {
        match was {
          :standing_by => :ready
          :stopped => :ready_to_resume
          else => was
        }
      }
  }

  @check_operator(operator, cue)
  match @statuses[cue] {
    :waiting => fail :no_standby_yet
    :standing_by => @statuses[cue] = :ready
    :stopped => @statuses[cue] = :ready_to_resume
    // An answer may be repeated, or cross with a later call.
    :ready | :running | :ready_to_resume | :done | :abandoned | :skipped(_) => {}
  }
}

// An operator takes back their answer. If the cue has had its go, they're saying that they've
// stopped the movement, or never began it.
export fn Caller.report_not_ready(edit self, operator: Int, cue: Int) fails Refusal {
  claim if not @has_cue(cue) {
    fails :unknown_cue
  } else if operator != @operator_of(cue) {
    fails :wrong_operator
  } else {
    succeeds
  }

  claim if succeeds {
    not is_answered(@statuses[cue]) and @statuses[cue] is not :running
  }

  claim every index, was in old @statuses {
    @statuses[index]
      == if fails or index != cue {
        was
      } else if is_under_way(was) {
        :stopped
      } else if was is :ready {
        :standing_by
      } else {
        was
      }
  }

  @check_operator(operator, cue)
  match @statuses[cue] {
    :ready => @statuses[cue] = :standing_by
    :running | :ready_to_resume => @statuses[cue] = :stopped
    :waiting | :standing_by | :stopped | :done | :abandoned | :skipped(_) => {}
  }
}

fn Caller.check_operator(self, operator: Int, cue: Int) fails Refusal {
  machine = @movement(cue).machine
  if @worked_by[machine] != operator { fail :wrong_operator }
}

// Says where a machine is. The report stands until the next one, so report every machine in every
// frame. A fired cue is done when its machine is reported at rest at the target.
export fn Caller.report_position(edit self, machine: Int, position: Position, is_moving: Bool)
    fails Refusal {
  claim if 0 <= machine < @readings.size { succeeds } else { fails :unknown_machine }
  claim every index, was in old @readings {
    @readings[index]
      == if index != machine { was } else if is_moving { :moving } else { :resting(position) }
  }

  // **Apart.** A cue is done exactly when its own machine arrives.
  claim every cue, was in old @statuses {
    @statuses[cue]
      == if is_under_way(was)
          and @machine_of(cue) == machine
          and not is_moving
          and is_near(@plan.sheet.machines[machine], position, @movements[cue].target) {
            :done
          } else {
            was
          }
  }

  reported = @plan.sheet.machines.get(machine) else fail :unknown_machine
  reading: Reading = if is_moving { :moving } else { :resting(position) }
  @readings[machine] = reading

  for cue, movement in @movements {
    if movement.machine == machine
        and @statuses[cue].is_under_way()
        and rests_at(reported, reading, movement.target) {
      @statuses[cue] = :done
    }
  }
}

// The stage manager drops a cue, so that those behind it needn't wait for it.
export fn Caller.cut(edit self, cue: Int) fails Refusal {
  claim if not @has_cue(cue) {
    fails :unknown_cue
  } else if old @statuses[cue] is :running or is_settled(old @statuses[cue]) {
    fails :too_late_to_cut
  } else {
    succeeds
  }

  // **Apart.** A running cue can't be cut out of the way.
  claim every index, was in old @statuses {
    if index != cue or was is :running { @statuses[index] == was }
  }

  // **Once.** A cue that has had its go is never listed as skipped.
  claim if succeeds {
    @statuses[cue] == if was_fired(old @statuses[cue]) { :abandoned } else { :skipped(:cut) }
  }

  // **Apart.** An abandoned cue's machine has to be reported at rest again.
  claim every machine, was in old @readings {
    @readings[machine]
      == if succeeds and @statuses[cue] is :abandoned and machine == @machine_of(cue) {
        if was is :moving { :moving } else { :unknown }
      } else {
        was
      }
  }

  match @status(cue) {
    :waiting | :standing_by | :ready => @statuses[cue] = :skipped(:cut)
    :stopped | :ready_to_resume => {
      @statuses[cue] = :abandoned

      // A report of rest may be from before the machine set off. One of movement has to stand,
      // since a moving revolve may need a stop.
      machine = @movements[cue].machine
      if @readings[machine] is :resting(_) { @readings[machine] = :unknown }
    }
    :running | :done | :abandoned | :skipped(_) => fail :too_late_to_cut
  }
}

// Skips every cue and reset movement that hasn't been fired. Movements that are under way are still
// watched.
export fn Caller.end_show(edit self) {
  // **Once.** No cue is left over.
  claim every status in @statuses { was_fired(status) or status is :skipped(_) }
  claim every cue, was in old @statuses {
    @statuses[cue] == if is_pending(was) { :skipped(:show_ended) } else { was }
  }

  // **Set.** A reset is called off.
  claim @phase == if old @phase is :playing { :playing } else { :called_off }

  if @phase is :resetting(_) { @phase = :called_off }
  for edit status in @statuses {
    if status.is_pending() { status = :skipped(:show_ended) }
  }
}

// The stage manager asks for a new take from this line, or with 0, from the top. Returns the
// numbers of the movements that reset the stage for it, in order. They're called just as cues are.
export fn Caller.new_take(edit self, line: u32) -> List<Int> fails Refusal {
  claim if not is_in_script(@plan.sheet.script, Point { line }) {
    fails :unknown_line
  } else if any was in old @statuses { is_under_way(was) } {
    fails :movement_under_way
  } else if any reading in @readings { reading is not :resting(_) } {
    fails :machine_not_at_rest
  } else {
    succeeds
  }

  // **Once, answered.** Each cue from the line on starts afresh, and no other is left pending.
  claim if succeeds {
    every cue, was in old @statuses {
      @statuses[cue]
        == if @is_from(cue, Point { line }) {
          :waiting
        } else if is_pending(was) {
          :skipped(:new_take)
        } else {
          was
        }
    }
  }

  // **Once.** No operator is left standing by, and no skip is lost or announced twice.
  claim if succeeds {
    every skip: Skip {
      @owed_skips.count_of(skip)
        == (old @owed_skips).count_of(skip) + Int((old self).is_owed_by_take(skip, Point { line }))
    }
  }

  claim if succeeds {
    every cue, status in @statuses { @is_skip_announced[cue] == (status is :skipped(_)) }
  }

  // **Set.** The movements get new numbers, and bring each machine to its setting.
  spec count = old @movements.size
  claim (old @movements).is_prefix_of(@movements)
  claim if succeeds {
    result.size == @movements.size - count
      and every index, cue in result { cue == count + index and @statuses[cue] is :waiting }
  }

  claim if succeeds {
    @phase is :resetting(reset)
      and reset.line == line
      and reset.first == count
      and is_reset_for(@plan.sheet, @readings, reset.settings, @movements[count..])
      and reaches_settings(@plan.sheet, @readings, reset.settings, @movements[count..])
      and clears_each_turn(@plan.sheet, @readings, @movements[count..])
  }

  start = Point { line }
  if start != top and not @has_line(line) { fail :unknown_line }
  if @statuses.any(status => status.is_under_way()) { fail :movement_under_way }
  if @readings.any(reading => reading is not :resting(_)) { fail :machine_not_at_rest }

  settings = settings_at(@plan, start)
  listed = list_reset(@plan.sheet, @readings, settings)
  first = @movements.size
  statuses = List.filled_by(first, cue => @status_in_take(cue, start))
    + List.filled(listed.size, Status.waiting)

  @owed_skips += @skips_for_take(start)
  @is_skip_announced = statuses.map(status => status is :skipped(_))
  @statuses = statuses
  @movements += listed
  @phase = :resetting(Reset { line, settings, first })
  List.filled_by(listed.size, index => first + index)
}

// The stage manager hands a machine to one of the sheet's operators. A movement that's running
// carries on, but any other needs the relief's own answer, and if it hasn't had its go, a new
// standby.
export fn Caller.hand_over(edit self, machine: Int, operator: Int) fails Refusal {
  claim if not 0 <= machine < @plan.sheet.machines.size {
    fails :unknown_machine
  } else if not 0 <= operator < @plan.sheet.operators.size {
    fails :unknown_operator
  } else {
    succeeds
  }

  // **Worked.** Only this machine changes hands, and nothing changes if it's theirs already.
  claim if succeeds {
    every index, was in old @worked_by {
      @worked_by[index] == if index == machine { operator } else { was }
    }
  }

  claim if old @worked_by.get(machine) == operator { self == old self }

  // The machine's standbys and answers lapse, and every other status stays.
  claim every cue, was in old @statuses {
    @statuses[cue]
      == if @operator_of(cue) == (old self).operator_of(cue) {
        was
      } else if is_pending(was) {
        :waiting
      } else if was is :ready_to_resume {
        :stopped
      } else {
        was
      }
  }

  // **Answered, warned.** Nobody is taken to have given another's answer, or had another's standby.
  claim every cue, status in @statuses {
    if is_answered(status) or status is :standing_by {
      @operator_of(cue) == (old self).operator_of(cue)
    }
  }

  relieved = @who_works(machine)
  if not 0 <= operator < @plan.sheet.operators.size { fail :unknown_operator }
  if operator == relieved { return }

  @worked_by[machine] = operator
  for cue, movement in @movements {
    if movement.machine != machine { continue }

    match @statuses[cue] {
      :standing_by | :ready => @statuses[cue] = :waiting
      :ready_to_resume => @statuses[cue] = :stopped
      :waiting | :running | :stopped | :done | :abandoned | :skipped(_) => {}
    }
  }
}

// Returns what to tell the crew now, and takes it as told. Any stops come first, then the skips up
// to a new take, and the rest are in order of their numbers. "Stage set" comes after all of the
// skips, and before the standbys. If the time is earlier than the clock, the clock is set back, and
// any line, beat or "stage set" that was timed later counts as having come now.
export fn Caller.calls(edit self, now_ms: Millis) -> List<Call> {
  // **Interlock.** No time is refused, so no wrong one can withhold a stop or any other call.
  claim succeeds and @now_ms == now_ms

  // **Answered, apart, and not kept waiting.** A cue gets one go or resume if it may go, and none
  // otherwise.
  claim every cue: Int {
    times(result, :go(cue)) == Int((old self).may_go(cue) and old @statuses[cue] is :ready)
  }

  claim every cue: Int {
    times(result, :resume(cue))
      == Int((old self).may_go(cue) and old @statuses[cue] is :ready_to_resume)
  }

  // **Once.** A cue's status changes exactly when the crew is told.
  claim every cue, was in old @statuses {
    times(result, :go(cue)) == Int(not was_fired(was) and was_fired(@statuses[cue]))
      and (if was is not :running and @statuses[cue] is :running { (old self).may_go(cue) })
  }

  claim every cue, was in old @statuses {
    times(result, :standby(cue)) == Int(was is :waiting and @statuses[cue] is not :waiting)
      and (if was is :waiting { @statuses[cue] is :waiting | :standing_by })
  }

  // **Warned.** A cue gets its standby as soon as it's time, and no sooner.
  claim every cue: Int {
    times(result, :standby(cue))
      == Int(@is_time_to_warn(cue, now_ms) and old @statuses[cue] is :waiting)
  }

  // **Warned.** No operator is still unwarned when the actors reach their cue. If the actors keep
  // their pace, none is unwarned with less time left than they asked for.
  claim every cue, status in @statuses {
    if status is :waiting { not @has_come(cue) }
  }

  claim if @phase is :playing and not @prompter.is_overdue(@plan.sheet.script, now_ms) {
    every cue, status in @statuses {
      if status is :waiting {
        @prompter.on_pace_ms(@plan.cue_times[cue]) - now_ms > @warning_of(cue)
      }
    }
  }

  // **Warned.** Whatever the actors have done so far, they can only leave an operator short of
  // warning by going quicker than the plan.
  claim if @phase is :playing {
    every cue, status in @statuses {
      if status is :waiting {
        @prompter.unhurried_ms(@plan.sheet.script, @plan.cue_times[cue], now_ms) - now_ms
          > @warning_of(cue)
      }
    }
  }

  // **Warned.** For a cue on a line, both of those hold of the lines alone, whatever the clappers
  // have done.
  claim if @phase is :playing and not @prompter.is_line_overdue(@plan.sheet.script, now_ms) {
    every cue, status in @statuses {
      if status is :waiting and @is_on_line(cue) {
        @prompter.line_on_pace_ms(@plan.cue_times[cue]) - now_ms > @warning_of(cue)
      }
    }
  }

  claim if @phase is :playing {
    every cue, status in @statuses {
      if status is :waiting and @is_on_line(cue) {
        @prompter.line_unhurried_ms(@plan.sheet.script, @plan.cue_times[cue], now_ms) - now_ms
          > @warning_of(cue)
      }
    }
  }

  // **Once.** A skip is announced by the first `calls` after it, and by no other.
  claim every cue, was in old @statuses {
    @is_skip_announced[cue] == (was is :skipped(_))
      and (@statuses[cue] is :skipped(_)) == (was is :skipped(_))
  }

  claim @owed_skips.is_empty()
  claim every skip: Skip {
    times(result, :skip(skip))
      == (old @owed_skips).count_of(skip) + Int(
        old @statuses.get(skip.cue) == :skipped(skip.reason)
          and not (old @is_skip_announced)[skip.cue]
      )
  }

  // **Interlock.** While an edge lift is out, a turning revolve is told to stop, and no turn is
  // left running.
  claim every machine: Int { result.has(:stop(machine)) == (old self).must_stop(machine) }

  claim if not edge_is_clear(@plan.sheet, @readings) {
    every cue, status in @statuses {
      if is_revolve(@plan.sheet, @machine_of(cue)) { status is not :running }
    }
  }

  // **Answered.** Every stop leaves its revolve's cue unanswered, so a resume needs an answer that
  // came after the last one. Nothing else here stops a cue or cancels an answer.
  claim every cue, was in old @statuses {
    if is_under_way(was) and result.has(:stop(@machine_of(cue))) {
      @statuses[cue] is :stopped
    } else if (old self).may_go(cue) {
      @statuses[cue] is :running
    } else {
      was is :waiting or @statuses[cue] == was
    }
  }

  // **Set.** The stage is called set exactly when no machine is awaited, and that begins the take.
  claim times(result, :stage_set) == Int((old self).is_stage_set())
  claim if old @phase is :resetting(reset) and result.has(:stage_set) {
    @phase is :playing and @prompter.is_starting(@plan.sheet.script, reset.line, now_ms)
  } else {
    @phase == old @phase and @prompter.is_set_back(old @prompter, now_ms)
  }

  // **Set.** The actors never begin with scenery moving or out of place, unless its movement was
  // cut.
  claim if old @phase is :resetting(reset) and @phase is :playing {
    every machine, reading in @readings {
      reading is :resting(_)
        and ((old self).has_cut(reset, machine)
          or (setting_of(@plan.sheet, machine, Point { line: reset.line }) is some(setting)
            and is_resting_at(@plan.sheet, @readings, machine, setting)))
    }
  }

  @prompter.set_back(now_ms)
  @now_ms = now_ms

  is_set = @begin_take_if_set()
  next = List.filled_by(@statuses.size, cue => @next_status(cue))
  proof if @phase is :playing { warnings_are_in_time(self) }
  calls = in_order(@stops(), @owed_skips, @announcements(next), is_set)
  @owed_skips.clear()
  @is_skip_announced = next.map(status => status is :skipped(_))
  @statuses = next
  calls
}

// Ends the reset if no machine is awaited, and returns whether it did.
fn Caller.begin_take_if_set(edit self) -> Bool {
  claim result == (old self).is_stage_set()
  claim if result {
    old @phase is :resetting(reset)
      and @prompter.is_starting(@plan.sheet.script, reset.line, @now_ms)
      and self == Caller { ..old self, prompter: @prompter, phase: :playing }
  } else {
    self == old self
  }

  :resetting(reset) = @phase else return false
  if not @waiting_for().is_empty() { return false }

  @prompter = Prompter.new(@plan.sheet.script, reset.line, @now_ms)
  @phase = :playing
  true
}

// The machines that "stage set" is waiting for. There are none outside a reset.
export fn Caller.waiting_for(self) -> List<Int> {
  claim every machine: Int { result.has(machine) == @is_awaited(machine) }

  :resetting(reset) = @phase else return []
  var machines = List<Int>()
  for machine in 0..@readings.size {
    invariant every other: Int {
      machines.has(other) == (other < machine and @is_awaited(other))
    }

    if not @is_set(reset, machine) { machines.push(machine) }
  }

  machines
}

// Which machine a cue or a reset movement moves, and where to.
export fn Caller.movement(self, cue: Int) -> Movement fails Refusal {
  claim if @has_cue(cue) { succeeds and result == @movements[cue] } else { fails :unknown_cue }

  @movements.get(cue) else fail :unknown_cue
}

// The operator who works this machine now, and so gets its calls.
export fn Caller.who_works(self, machine: Int) -> Int fails Refusal {
  claim if 0 <= machine < @plan.sheet.machines.size {
    succeeds and result == @worked_by[machine]
  } else {
    fails :unknown_machine
  }

  @worked_by.get(machine) else fail :unknown_machine
}

// How far a cue has got.
export fn Caller.status(self, cue: Int) -> Status fails Refusal {
  claim if @has_cue(cue) { succeeds and result == @statuses[cue] } else { fails :unknown_cue }

  @statuses.get(cue) else fail :unknown_cue
}

// Says what's keeping a cue from going or resuming. It's none if nothing is, or the cue is running
// or over.
export fn Caller.why_held(self, cue: Int) -> Hold? fails Refusal {
  claim if @has_cue(cue) { succeeds } else { fails :unknown_cue }
  claim if succeeds {
    (result is none) == (@may_go(cue) or @statuses[cue] is :running or is_settled(@statuses[cue]))
  }

  claim if succeeds and result is some(hold) { @is_held_by(cue, hold) }

  status = @status(cue)
  if status is :running or status.is_over() { none } else { @hold(cue) }
}

// The time that the actors are taking, as a percentage of the plan.
export fn Caller.pace_percent(self) -> Int { @prompter.pace() }
