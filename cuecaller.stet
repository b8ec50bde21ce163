// Calls standbys and go signals for a kabuki stage's revolve, lifts and curtains. In each frame,
// the host reports what has happened, then asks for `calls` and passes them to the crew.
//
// A movement is one of the sheet's cues or a reset movement, and is known by its number. The cues
// come first. The exported names say `cue` for the number of either kind, and the rest of the code
// says `number`, and keeps `cue` for the sheet's.
//
// A tag on a claim, such as **Once**, names the rule in NOTES.md that the claim is part of.

// A panic would abort the host's process.
must not panic

// This file starts a show, and has the types that the caller answers with. The parts have the rest.
part src/caller/state, src/caller/skip_book
part src/caller/actors, src/caller/crew, src/caller/movements, src/caller/takes
part src/caller/calls, src/caller/decisions
part src/caller/terms, src/caller/proofs

import ./src/catch_up { skip_needless_cues }
import ./src/catch_up_rules {
  keeps_curtains_for_turns, keeps_floor_whole, keeps_scenes_set, keeps_turns_clear,
  status_after_skip,
}
import ./src/machinery { Movement, Reading, conflict, lift_out_of_position, rests_at }
import ./src/plan { BadSheet, Plan }
import ./src/prompter { Jump, Progress, Prompter, estimates_are_early, find_line, progress_to }
import ./src/reset { list_reset, settings_at }
import ./src/reset_rules { clears_each_turn, is_reset_for, reaches_settings, setting_of }
import ./src/rules {
  edge_is_clear, has_line_between, has_mark, has_next_beat, has_reached, is_answered, is_lift_out,
  is_near, is_next_beat, is_over, is_pending, is_resting_at, is_revolve, is_under_way,
  must_be_apart, was_fired,
}
import ./src/sheet { Mark, Millis, Point, Position, Sheet, top }
import ./src/sheet_rules { is_in_script, is_playable }
import ./src/status { SkipReason, Status }

pub data Skip { cue: Int, reason: SkipReason }

// Something to tell the crew. A movement is named by its number, whether it's a cue or part of a
// reset.
pub type Call =
  // Warn this movement's operator, who answers by `report_ready`.
  | standby(Int)
  // Start this movement.
  | go(Int)
  // Stop this revolve at once, since an edge lift is out of position. It's repeated for as long as
  // the revolve is reported moving. Its operator answers by `report_ready` when they can go on, and
  // only an answer since the last stop counts.
  | stop(Int)
  // Carry on with this movement, which was stopped.
  | resume(Int)
  // This movement won't go, so its operator can stand down.
  | skip(Skip)
  // The reset is over, so the actors can begin the take.
  | stage_set

// Why a movement can't go yet.
pub type Hold =
  // The actors haven't reached it, or the stage is being reset.
  | not_due
  // Its operator hasn't answered.
  | unanswered
  // This earlier movement conflicts with it, and isn't over.
  | behind_cue(Int)
  // This edge lift is out of position.
  | lift_out(Int)
  // This machine conflicts with it, and isn't known to be at rest.
  | machine_not_resting(Int)

// Why a request was refused. A refusal changes nothing.
pub type Refusal =
  // A line or a beat was timed earlier than the clock.
  | clock_went_back
  | unknown_line
  | unknown_cue
  | unknown_machine
  | wrong_operator
  | no_standby_yet
  // Only a movement that's unfired or stopped can be cut.
  | too_late_to_cut
  // A take can't begin while a movement is running or stopped.
  | movement_under_way
  // A take can't begin until every machine is known to be at rest.
  | machine_not_at_rest
  | unknown_operator

// Starts a show at time 0. A machine can't be moved until its position has been reported.
export fn Caller.new(sheet: Sheet) -> Caller fails BadSheet {
  claim succeeds == is_playable(sheet)
  claim if succeeds {
    result.plan.sheet == sheet
      and result.now_ms == 0
      and result.prompter.place() == top
      and result.prompter.count == top
      and result.prompter.heard_ms() == 0
      and result.prompter.pace() == 100
      and result.statuses.all(status => status is :waiting)
      and (every skip: Skip { result.unannounced.count_of(skip) == 0 })
      and result.phase is :playing
      and result.readings.all(reading => reading is :unknown)
  }

  // **Worked.** Each machine starts with the operator that the sheet gives it.
  claim if succeeds {
    every index, machine in sheet.machines { result.worked_by[index] == machine.operator }
  }

  Caller {
    plan: Plan.new(sheet),
    movements: sheet.cues.map(cue => Movement { machine: cue.machine, target: cue.target }),
    statuses: List.filled(sheet.cues.size, Status.waiting),
    unannounced: SkipBook { open: blank_page(sheet.cues.size) },
    readings: List.filled(sheet.machines.size, Reading.unknown),
    worked_by: sheet.machines.map(machine => machine.operator),
    prompter: Prompter.new(sheet.script),
  }
}
