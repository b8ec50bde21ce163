// The requests that follow the actors and the clappers through the script.

part of cuecaller

// An actor has spoken this line. If that skips part of the script, the missed cues that are still
// needed become due, and the others are skipped. A cue that was due already counts as missed only
// if a line is skipped. It's ignored during a reset.
export fn Caller.report_line(edit self, now_ms: Millis, line: u32) -> Progress fails Refusal {
  claim if now_ms < old @now_ms {
    fails :clock_went_back
  } else if not has_mark(@plan.sheet.script, Point { line }) {
    fails :unknown_line
  } else {
    succeeds and @now_ms == now_ms
  }

  // **Set.** A line is ignored during a reset.
  claim if succeeds and @phase is not :playing { result is :ignored and @prompter == old @prompter }

  // **Reached.** A line moves the place to that line, unless the actors had got there already.
  spec jump = Jump { from: old @prompter.place(), to: Point { line } }
  claim if succeeds and @phase is :playing {
    result == progress_to(@plan.sheet.script, jump.from, jump.to)
  }

  claim if succeeds {
    if result is :ignored {
      @prompter.differs_only_in_count(old @prompter)
    } else {
      @prompter.place() == jump.to and @prompter.heard_ms() == now_ms
    }
  }

  // **Reached.** Beats are counted afresh from any line that's reported, even one that's ignored.
  claim if succeeds and @phase is :playing { @prompter.count == Point { line } }

  // **Warned.** The pace is measured from one line to the next.
  claim if succeeds and result is not :ignored {
    @prompter.has_timed(old @prompter, @plan.sheet.script, line, now_ms)
  }

  // **Caught up.** Only a skip ahead costs the actors a cue, and if they leave out no line, no
  // dropped beat costs them one that was due.
  claim if succeeds and result is not :skipped_ahead { @statuses == old @statuses }
  claim if not has_line_between(@plan.sheet.script, jump.from, jump.to) {
    every number, was in old @statuses {
      if is_due(old self, number) { @statuses[number] == was }
    }
  }

  // **Caught up.** A missed cue is kept exactly if it's needed, and any reason that's given is
  // true.
  spec before = (old self).cue_statuses()
  claim if succeeds and result is :skipped_ahead {
    every cue, status in @cue_statuses() {
      status == status_after_skip(@plan.sheet, before, @cue_statuses(), @readings, jump, cue)
    }
  }

  // **Caught up.** What's skipped leaves no scene with a machine out of place, no turn waiting for
  // an edge lift, no hole in the floor, and no turn in view that a curtain would have hidden.
  claim if succeeds and result is :skipped_ahead {
    keeps_scenes_set(@plan.sheet, before, @cue_statuses(), @readings, jump.to)
      and keeps_turns_clear(@plan.sheet, before, @cue_statuses(), @readings)
      and keeps_floor_whole(@plan.sheet, before, @cue_statuses(), @readings, jump.to)
      and keeps_curtains_for_turns(@plan.sheet, before, @cue_statuses(), @readings)
  }

  if now_ms < @now_ms { fail :clock_went_back }
  index = find_line(@plan.sheet.script, line) else fail :unknown_line
  @now_ms = now_ms
  if @phase is not :playing { return :ignored }

  from = @prompter.place()
  progress = @prompter.hear_line(@plan.sheet.script, index, now_ms)
  if progress is :skipped_ahead {
    cue_count = @plan.sheet.cues.size
    skip_needless_cues(
      @plan,
      edit @statuses[..cue_count],
      edit @unannounced.open[..cue_count],
      @readings,
      Jump { from, to: Point { line } },
    )
  }

  progress
}

// The clappers have been struck. The beat belongs to the line that was last reported, even if that
// was ignored, and is itself ignored unless that makes it the script's next beat. It's ignored
// during a reset too.
export fn Caller.report_beat(edit self, now_ms: Millis) -> Progress fails Refusal {
  claim if now_ms < old @now_ms { fails :clock_went_back } else { succeeds and @now_ms == now_ms }
  claim @statuses == old @statuses and @prompter.has_same_timing(old @prompter)

  // **Set.** A beat is ignored during a reset.
  claim if succeeds and @phase is not :playing { result is :ignored and @prompter == old @prompter }

  // **Reached.** A beat moves the place on by one beat, if the count had got to that place and the
  // script has a beat there.
  spec from = old @prompter.place()
  claim if succeeds and @phase is :playing {
    if old @prompter.count == from and has_next_beat(@plan.sheet.script, from) {
      result is :advanced
        and is_next_beat(from, @prompter.place())
        and @prompter.heard_ms() == now_ms
    } else {
      result is :ignored and @prompter.differs_only_in_count(old @prompter)
    }
  }

  // **Reached.** Every beat is counted, and it releases no cue but those that are on that beat.
  claim if succeeds and @phase is :playing { @prompter.has_counted_beat(old @prompter) }
  claim every cue in @plan.sheet.cues {
    if has_reached(@prompter.place(), cue.point) {
      has_reached(from, cue.point) or is_next_beat(old @prompter.count, cue.point)
    }
  }

  if now_ms < @now_ms { fail :clock_went_back }
  @now_ms = now_ms
  if @phase is :playing { @prompter.hear_beat(@plan.sheet.script, now_ms) } else { :ignored }
}

// The time that the actors are taking, as a percentage of the plan.
export fn Caller.pace_percent(self) -> Int { @prompter.pace() }
