# Stage machinery cue caller

A library that calls standbys and go signals for a kabuki stage's revolve, lifts and curtains. Your C++ simulator keeps the clock and moves the scenery. The library follows the actors' pace, warns each operator, and releases each movement once it's answered and safe. When an actor skips ahead, it keeps the missed movements that the remaining scenes need, and lists the others as skipped. To rehearse a passage again, it calls the movements that reset the stage.

## Run the demo

    stet release cuecaller.stet --lib c -o dist/c
    c++ -std=c++20 -fvisibility=hidden -Idist/c hosts/cpp/rehearsal.cpp dist/c/libcuecaller.a -o dist/rehearsal
    dist/rehearsal

The actors jump from line 3 to line 9, and then a lift slips during the turn:

      55.0 s  line 9, skipping ahead
      55.1 s      standby cue 2, great lift to 0
      55.1 s      skip    cue 3, revolve to 120: a later cue replaces it
      55.1 s      skip    cue 4, suppon to -2400: no scene needs it
      55.1 s      standby cue 5, revolve to 240
      57.1 s      GO      cue 2, great lift to 0
      60.0 s      standby cue 6, great lift to 1200
      61.9 s      GO      cue 5, revolve to 240
      65.0 s  the great lift slips
      65.1 s      STOP    revolve
      69.0 s  the crew winds it back
      69.2 s      RESUME  cue 5, revolve to 240

After the show, they take the scene change that they skipped, twice:

     168.3 s  new take from line 4
     168.4 s      standby reset 12, revolve to 0
     168.4 s      standby reset 13, great lift to -2400
     170.4 s      GO      reset 12, revolve to 0
     176.4 s      GO      reset 13, great lift to -2400
     181.2 s      STAGE SET
     181.2 s      standby cue 2, great lift to 0
     181.2 s      standby cue 3, revolve to 120
     196.2 s  line 4

## Call it

Build this like the demo, adding `-Ihosts/cpp`.

```cpp
#include <cstdio>
#include "cue_caller.hpp"

int main() {
  cues::Caller caller(cues::Sheet{
      .operators = {{.warning_ms = 15'000}},
      .machines = {{.kind = cuecaller_Kind_revolve, .operator_ = 0, .tolerance = 1, .opening = 0}},
      .clashes = {},
      .script = {{.point = {.line = 1, .beat = 0}, .planned_ms = 20'000}},
      .scenes = {{.start = {.line = 0, .beat = 0}, .machines = {0}}},
      .cues = {{.point = {.line = 1, .beat = 0}, .machine = 0, .target = 180}},
  });

  for (uint32_t now_ms = 0; now_ms <= 20'000; now_ms += 100) {
    caller.report_position(0, 0, false);  // Report every machine in every frame.
    if (now_ms == 8000) caller.report_ready(0, 0);
    if (now_ms == 20'000) caller.report_line(now_ms, 1);

    for (const cues::Call &call : caller.calls(now_ms)) {
      if (call.kind == cuecaller_Call_standby) std::printf("standby at %u\n", now_ms);  // 5000
      if (call.kind == cuecaller_Call_go) std::printf("go at %u\n", now_ms);            // 20000
    }
  }
}
```

Operators, machines and cues are numbered from 0, by their places in the sheet. Times are milliseconds since the top of the show, in 32 bits, and your clock runs on through any takes. A cue goes on a line, or on a numbered clapper beat after it. Beats are counted from the line that you last reported, so report each line once, before its beats. **Each scene has to list every machine whose position matters to it,** or a missed movement of that machine may be skipped. A lift's movement exactly to the floor is needed whatever the scenes list. **To have the stage turn behind a curtain even after a skip, list that curtain and the revolve as a clash.** The curtain then closes for each turn that's kept, as the sheet has it, and every scene counts as listing it, so that it opens again. src/sheet.stet describes the sheet, and hosts/cpp/play.hpp is a full one.

| You report | With |
|-|-|
| A line, or a clapper beat | `report_line`, `report_beat` |
| An operator's answer, or their taking it back | `report_ready`, `report_not_ready` |
| Where a machine is, and whether it's moving | `report_position` |
| That the stage manager drops a cue, or the show is over | `cut`, `end_show` |
| That the stage manager wants a new take | `new_take` |
| That the stage manager gives a machine to another operator | `hand_over` |

| `calls` returns | Which means |
|-|-|
| `standby` | Warn the operator that `who_works` gives for the cue's machine, who has to answer |
| `go` | Start the cue's movement |
| `stop` | Stop this revolve now. Its operator has to answer again before a `resume` |
| `resume` | Carry on with a stopped movement |
| `skip` | The cue won't go, for the reason given |
| `stage_set` | The reset is over, so the actors can begin the take |

**Only an answer since the last `stop` counts.** A stop is repeated for as long as the lift is out and the revolve is reported moving, and each one cancels any answer so far. So have the operator answer once the revolve is at rest, which may be before the lift is back. The library can't tell which stop an answer is to, so **at each stop, every host has to drop the answers for the stopped movement that it hasn't yet reported,** as the simulator does. Other answers stand, including one for a cue of that revolve that hasn't had its go.

**`calls` is never refused.** If its time is earlier than the last one that the library accepted, the library's clock is set back to it, and any line, beat or `stage_set` that was timed later counts as having come then. A pace that's been measured stays. A line or a beat that's earlier than the clock is refused. So a wrong time never withholds a stop, but **it can make a standby early or late.**

A real host has to obey all of these calls, as hosts/cpp/simulator.hpp does. `status` says how far a cue has got, and `why_held` what it's waiting for. A bad sheet throws `cues::BadSheet`, and a bad request `cues::Refused`.

## Take a passage again

`new_take(line)` asks for a take from any line, earlier or later, even after the show has ended. Line 0 means the top. It's refused while a movement is running or stopped, or a machine isn't known to be at rest.

1. **The cues are sorted out.** Those that are pending before the line are skipped as `new_take`. Those from the line on start afresh, and if one was on standby or answered, the same skip stands its operator down. **Drop any answers that you haven't yet reported,** since they belong to the old take.
2. **The stage is reset.** A machine's *setting* is the target of its last cue before the line, or else its `opening` in the sheet. `new_take` returns the numbers of the movements that bring the machines there, which carry on from the sheet's cues. They're called, answered and cut as cues are, so look up any call's machine and target with `movement`, and not in your sheet. Lines and beats are ignored meanwhile.
3. **`stage_set` is called,** once those movements are over and every machine rests at its setting. One that had a movement cut need only be at rest. `waiting_for` lists the machines that are holding it up. If one was moved by hand, ask for the take again.

The actors are then just before the line, and the pace is measured afresh. Cues that are planned within their operator's warning of the line get their standbys straight after `stage_set`, so **the first cues' warnings may be short if the actors start at once.** A take from the top runs as a new show would, with planned times counted from `stage_set`.

## Hand a machine to a relief operator

`hand_over(machine, operator)` gives a machine to any of the sheet's operators, at any point: in a scene, during a reset or after the show has ended. The sheet only says who starts on it, so **ask `who_works(machine)` whom to call.** Both are refused for an unknown machine, and `hand_over` for an unknown operator too.

The machine is then the relief's, for cues and reset movements alike, through any takes, until its next hand-over. Their warning time sets its standbys, and anyone else who answers for it or takes an answer back is refused as `wrong_operator`. The relief may work other machines too. Handing a machine to the operator who has it changes nothing.

| A movement of that machine that's | After it changes hands |
|-|-|
| On standby, or answered | Waits for a new standby, at the relief's warning time or at once if that's past, and then for their answer |
| Running | Carries on |
| Stopped | Resumes only after the relief has answered, even if the old operator had. It gets no new standby |

A late hand-over may hold up a cue until the relief answers, and the go isn't put off to make up their warning.

**No call announces a hand-over.** So stand the old operator down yourself, drop their answers for that machine that you haven't yet reported, and tell the relief of a movement that's running or stopped. `Simulator::hand_over` does that for the simulator's crew.

## What's proved

These rules hold for any sheet that's accepted, and any order of reports. They go by what you've reported, so an answer dates from when you report it.

**Goes and stops.** These hold for reset movements too, which are due at once. Two movements *conflict* if they're of the same machine, of a revolve and an edge lift, or of machines that the sheet lists as a clash.
- A cue gets no go until its standby has been called, its own operator has answered, and it's due. One of the sheet's cues is due when the actors have reached it. A stopped cue gets no resume until its operator has answered since the last stop.
- A revolve gets no go or resume unless every lift that crosses its edge was last reported still and level. While one isn't, `calls` tells each revolve to stop that was last reported moving or has a running cue, whatever time you give it.
- A cue gets no go until each earlier cue that conflicts with it has arrived, been skipped, or been cut after a stop, and its own machine and each conflicting one were last reported at rest. After a stopped cue is cut, its machine has to be reported at rest again. Two conflicting movements are never both under way.
- A cue that's due, answered and has none of that in its way gets its go from the next `calls`. Otherwise `why_held` gives a true reason.

**The script and standbys,** outside a reset
- A line moves the actors' place to that line, unless they've got there already. Within a take, the place never goes back, and only a line or a beat moves it.
- Beats are counted from the last line that was reported, even an earlier or repeated one, and afresh after `stage_set`. A beat moves the place exactly if, by that count, it's the script's next beat. So it releases no cue but those that are on that beat.
- A cue that isn't skipped gets one standby in a take, from the first `calls` at which it's due or is expected within its operator's warning time. It gets another, by the same rule, only if its machine changes hands between that standby and its go.
- The *measured pace* is the quicker of the last two gaps between consecutive lines, but never more than four times as quick as the plan. Cues are expected at that pace, or at the planned one if that's quicker.
- A cue's time is reckoned from the last line that moved the place (or the start of the take), and from the last beat that has moved it since. The sooner counts. The countdown stops while the next line is overdue, and never for a beat.
- A `calls` that sets the clock back changes the times that were later than its own to that time, and leaves the other times, the place, the pace and the count of beats. Nothing ever counts as heard later than the clock.
- So if the actors keep their measured pace, or are no quicker than the plan, a standby comes no later than the first `calls` within its operator's warning time. For a cue on a line, only their lines matter, whatever the clappers do. That isn't always a full warning, as the next section says.

**Skips**
- When the actors skip a line, each cue before their new line that's still to go counts as missed, including one that was already due. When they skip only beats, it's still a skip ahead, but only the cues on those beats are missed, and those that were already due all stay.
- A missed cue is needed if a remaining scene lists its machine and would find it where that cue puts it. Every scene counts as listing a curtain that clashes with a revolve, and a lift whose cue takes it exactly to the floor.
- It's also needed if it's its machine's last movement before a turn that's kept or still to come, and it levels an edge lift or moves a curtain that clashes with that revolve.
- A missed cue is kept exactly if it's needed and its machine won't be at the target anyway. Any other is skipped, for a true reason.
- Once the cues that are left have run up to any point of a remaining scene, the machines that it lists are where they'd have been without that skip, within tolerance. So is any lift that would have been level, listed or not. The actors may get there before the scenery does.
- An edge lift that would have been level for a turn still is after a skip, and a curtain that clashes with the revolve is where it would have been.
- The only other ways to skip a cue are `cut`, which skips just the one named, `new_take`, and `end_show`, after which every cue has been fired or skipped.
- In one take, no cue has two goes, or both a go and a skip. A skip is announced once, with its reason, by the next `calls`. Just after `new_take`, that includes the old take's skips, so **a cue that you hear skipped then may still go in the new take.** `status` says whether it's still skipped.

**Takes**
- A take makes every cue from its line on wait for a new standby and a new answer, and stands down the operator of each that's on standby or answered. It skips any other cue or reset movement that's pending, and leaves the rest.
- The reset lists exactly the movements that NOTES.md describes, in that order, under numbers that haven't been used. Their targets leave each machine at its setting, or within tolerance of it, and each edge lift level for each turn. Each gets its standby from the next `calls`.
- During a reset, lines and beats are ignored, and none of the sheet's cues is on standby or under way.
- `stage_set` comes once, from the first `calls` at which the reset's movements are over and every machine was last reported at rest at its setting, or just at rest if it had a movement cut in that reset. After `end_show`, it doesn't come without another take. `waiting_for` lists exactly the machines that are holding it up.
- From `stage_set`, the actors are at the top or just before the take's line, and the pace is the planned one. Until that line is spoken, it's expected at any moment.

**Hand-overs**
- Each machine has exactly one of the sheet's operators, and `who_works` gives them. It starts with the one that the sheet names, and only a hand-over of that machine changes that, so one lasts through any takes.
- That's the operator whom all of these rules mean. Their warning time sets the machine's standbys, and anyone else's answer, or taking back of one, is refused.
- A hand-over is accepted whenever the machine and the operator are known. If the machine is theirs already, nothing changes.
- When a machine changes hands, its standbys and answers lapse, so nothing goes or resumes on an answer that was reported before then. A running movement stays running, and no other machine's cues change.

**Mistakes**
- A sheet is accepted exactly if it's playable, as src/sheet_rules.stet defines that. A request is refused only for the reason that's given, and then changes nothing.
- The library doesn't panic. Running out of memory still aborts the process. So does a `kind` that's not in its enum, if you call the C functions without `cues::Caller`.

The generated header lists Caller's `every pub method` claims as "not proved", even in a release. That label is wrong: they're proved in each method, as `stet prove --list-claims` shows, and a method that breaks one fails the release. A header from `stet build` lists every claim that way, and rightly, since only `stet prove` and `stet release` prove them.

## Where the proofs stop

- The library knows only what it's told, so it's for rehearsal, and is no substitute for a real stage's interlocks.
- A warning can be shorter than asked for after a skipped line, near the top of the show or the start of a take, for a relief who takes over close to a cue, or when the actors go quicker than both the plan and their measured pace. That includes a steady run at more than four times the planned speed. Only lines set the pace, so it also includes any quick passage without lines: beats that are played in half their time can cut a 15-second warning to 5. It can also be short by the time between two `calls`. The go then waits for the answer.
- The rules on standbys go by the times that you give. A wrong time can make a standby early or late, and can skew the pace that's measured.
- A standby can come well before it's needed. Operators stand by for longer when the actors stall before a beat, or drag: 45 seconds for a 15-second warning, at two and a half times the plan. One quick exchange of lines can bring a standby minutes early, since it sets the pace for a long passage that follows.
- A cue has arrived once its machine is reported at rest within tolerance of the target, even if it hasn't yet moved. So a very small movement can be done before its operator starts, and a conflicting cue can then go.
- The library can't brake, and calls a stop only for a revolve while an edge lift is out. If a clashing machine is moved by hand during a cue, nothing is called.
- An edge lift may be moved at any angle of a resting revolve. If it only lines up at one angle, the scenes that use it have to list the revolve too.
- A beat doesn't say which one it is, so a stray one on the current line is counted, and can release a cue early or cut its warning short.
- A line that's reported late or twice can't be told from an actor going back. Real beats may then be ignored, and their cues wait for the next new line, which counts as a skip.
- Each skip is judged by the reports and the cues as they stand at that moment. A cue that's cut, or a machine that's moved by hand, can still leave a scene unset or a turn waiting. A skip is final, so if a cue is skipped as `already_in_place` because of an unfinished one, and that's then cut, nothing sets the machine.
- A lift that no remaining scene lists is only brought back where the sheet has it level. If its return is superseded by a missed rise above the floor, both are skipped, and it stays down.
- A skip only keeps the positions that scenes, turns and the floor need. If the actors miss a curtain's closing, a turn behind it and its opening, the stage turns with the curtain open unless the sheet lists the two as a clash. Even then, no turn checks where the curtain is, so it can be open if its cue is cut or it's moved by hand. A reset's turn doesn't close it.
- An answer names only its cue, and not the call that it answers. So if you report an old one while that cue is on standby or stopped, it counts as new, and can release it. That goes for one from an earlier take, from before the last stop, or from before the machine was handed away and back.
- A reset is listed once, from the reports as they stand. If an edge lift then slips, or its movement to the floor is cut, the turn waits until the lift is levelled by hand, the turn is cut or the take is asked for again.
- Nothing says that a show or a reset finishes, since an operator may never answer and a machine may never arrive.

## What's only tested

- That a whole show, with several skips and a slow crew, gets through its cues, sets each scene, has each lift level where the sheet does, and has each clashing curtain in place for its turns. Random theatres and sheets are rehearsed for that, and to see that a reset gets to `stage_set`, with and without hand-overs.
- That the warnings add up over a whole show with dropped and stray beats. The proofs cover one `calls` at a time.
- Which mistake and index a `BadSheet` names, the order of one frame's calls and of `waiting_for`, and that `pace_percent` returns the measured pace.
- That the simulator's crew never resume on an answer to an earlier stop, and lose no other answer.
- All of the C++, and the generated code between it and the library.

NOTES.md has the rules that the brief doesn't give.
