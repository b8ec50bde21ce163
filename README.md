# Stage machinery cue caller

A kabuki crew rehearses its scene changes in a C++ simulator, which keeps the clock and moves the scenery. This library does the stage manager's calling for it. It follows the actors' pace, warns each operator in time, and releases each movement once that's safe. When the actors skip ahead, it works out which missed movements are still needed.

The library knows only what it's told, so it's for rehearsal. It's no substitute for a real stage's interlocks.

## The words that it uses

- The **host** is the program that calls the library. It runs in **frames**, or steps of its clock.
- Each **machine** is worked by one **operator**. It's a curtain, a lift in the floor, or a **revolve**, which is a turning stage. It counts as being at a position if it rests within its **tolerance** of it.
- An **edge lift** is a lift that crosses a revolve's edge. It's **in position** only if it was last reported at rest and level with the floor, and the stage mustn't turn otherwise.
- The script is made of numbered **lines**, and of **beats**, which are strikes of the wooden clappers after a line. Each has a planned time, and the actors' **pace** is how long their lines take against that plan. The script is divided into **scenes**.
- A **cue** moves one machine to a target, and is **due** once the actors reach its line or beat. The **sheet** lists the operators, machines, script, scenes and cues.
- A **standby** warns an operator that a cue is coming, and they **answer** when they're ready. A **go** then starts the movement, which fires the cue. A **stop** halts a revolve, and a **resume** lets a stopped movement carry on.
- A **skip** says that a cue won't go, and why. When the stage manager drops one, it's **cut**. A cue is **over** once its machine has arrived, or it has been skipped or cut.
- Two movements **conflict** if they're of the same machine, of a revolve and an edge lift, or of two machines that the sheet lists as a **clash**.
- A **take** is a fresh attempt from some line. It begins with a **reset**, whose movements bring each machine to its **setting**: the target of its last cue before that line, or else its opening position. **Stage set** is the call that ends the reset. A **movement** is either a cue or a reset movement.
- A **hand-over** gives a machine to another operator, who is called the **relief**.

## Run the demo

    stet release cuecaller.stet --lib c -o dist/c
    c++ -std=c++20 -fvisibility=hidden -Idist/c hosts/cpp/rehearsal.cpp dist/c/libcuecaller.a -o dist/rehearsal
    dist/rehearsal

The great lift is the demo's edge lift, and the suppon is a small lift in the walkway. In this part of the output, the actors jump from line 3 to line 9, and then the great lift slips during a turn.

      55.0 s  line 9, skipping ahead
      55.1 s      standby cue 2, great lift to 0
      55.1 s      skip    cue 3, revolve to 120: a later cue replaces it
      55.1 s      skip    cue 4, suppon to -2400: no scene needs it
      55.1 s      standby cue 5, revolve to 240
      57.1 s      GO      cue 2, great lift to 0
      60.0 s      standby cue 6, great lift to 1200
      61.9 s      GO      cue 5, revolve to 240
      65.0 s  the great lift slips
      65.1 s      STOP    revolve
      69.0 s  the crew winds it back
      69.2 s      RESUME  cue 5, revolve to 240

## Call the library

Save this as dist/example.cpp, after building the library as above.

```cpp
#include <cstdio>
#include "cue_caller.hpp"

int main() {
  cues::Caller caller(cues::Sheet{
      .operators = {{.warning_ms = 15'000}},
      .machines = {{.kind = cuecaller_Kind_revolve, .operator_ = 0, .tolerance = 1, .opening = 0}},
      .clashes = {},
      .script = {{.point = {.line = 1, .beat = 0}, .planned_ms = 20'000}},
      .scenes = {{.start = {.line = 0, .beat = 0}, .machines = {0}}},
      .cues = {{.point = {.line = 1, .beat = 0}, .machine = 0, .target = 180}},
  });

  for (uint32_t now_ms = 0; now_ms <= 20'000; now_ms += 100) {
    caller.report_position(0, 0, false);                  // Machine 0 is at rest at 0 degrees.
    if (now_ms == 8000) caller.report_ready(0, 0);        // Operator 0 answers for cue 0.
    if (now_ms == 20'000) caller.report_line(now_ms, 1);  // An actor speaks line 1.

    for (const cues::Call &call : caller.calls(now_ms)) {
      if (call.kind == cuecaller_Call_standby) std::printf("standby at %u\n", now_ms);
      if (call.kind == cuecaller_Call_go) std::printf("go at %u\n", now_ms);
    }
  }
}
```

These commands print `standby at 5000` and `go at 20000`.

    c++ -std=c++20 -fvisibility=hidden -Idist/c -Ihosts/cpp dist/example.cpp dist/c/libcuecaller.a -o dist/example
    dist/example

Operators, machines and cues are numbered from 0, by their places in the sheet, and line 0 is the top of the show. Times are milliseconds since the top, in 32 bits, and the clock runs on through any takes. A bad sheet throws `cues::BadSheet`, and a bad request throws `cues::Refused`.

src/sheet.stet describes the sheet, and hosts/cpp/play.hpp is a full one. Have each scene list every machine whose position matters to it, or a missed movement of that machine may be skipped. To keep a turn behind a curtain even when the actors skip ahead, list the curtain and the revolve as a clash.

## What a host has to do

hosts/cpp/simulator.hpp is a small host to copy from.

**In each frame**
1. Report every machine with `report_position`.
2. Report what has happened, with `report_line`, `report_beat`, `report_ready` for an answer, and `report_not_ready` for one that's taken back. Report each line once, before its beats. Pass on the stage manager's `cut` and `end_show` too.
3. Ask for `calls`, and obey every one. A stop names a revolve, and the other calls but `stage_set` name a movement by its number. Look that up with `movement`, since it may not be in your sheet, and ask `who_works` which operator to tell.

`status` says how far a movement has got, and `why_held` says what it's waiting for.

**At a stop,** halt the revolve, and drop any answers for the stopped movement that you haven't yet reported. The stop is repeated while the lift is out and the revolve is reported moving, and each one cancels the answer so far. So have the operator answer once the revolve is at rest, which may be before the lift is back. Other answers stand, including one for a cue of that revolve that hasn't had its go.

**At a take,** call `new_take` with any line, earlier or later, even after the show has ended. It's refused while a movement is running or stopped, or a machine isn't known to be at rest.
1. Drop all the answers that you haven't yet reported.
2. Keep running frames. `new_take` returns the numbers of the reset movements, which carry on from the sheet's cues. They're due at once, and are called, answered and cut as cues are. The next `calls` also stands the old take's operators down with skips, so a cue that you hear skipped then may still go in the new take. `status` says whether it's still skipped.
3. Start the actors after `stage_set`. Until then, lines and beats are ignored, and `waiting_for` lists the machines that are holding it up.

**At a hand-over,** call `hand_over` with the machine and any of the sheet's operators, at any time. No call announces it, so stand the old operator down yourself, drop their unreported answers for that machine, and tell the relief of a movement that's running or stopped. A running one carries on, and a stopped one waits for the relief's answer, with no new standby. One that was on standby or answered needs a new standby and a new answer, even if the machine is handed straight back. Handing a machine to the operator who has it changes nothing.

## What's proved

These hold for any sheet that's accepted, and any order of requests. They go by what the host has reported, so an answer dates from when it's reported. NOTES.md names the rules, and gives the finer points.

- **Answers.** A movement gets no go until it's due, its standby has been called, and its own operator has answered. It gets no resume until they've answered since its last stop. No answer counts that's from before a take, or from before its machine changed hands.
- **Turns.** A revolve gets no go or resume unless every edge lift is in position. While one isn't, `calls` stops each revolve that's reported moving or has a running movement, whatever time it's given.
- **Conflicts.** Two conflicting movements are never both under way. A movement gets no go until the earlier ones that conflict with it are over, and its own machine and each conflicting one were last reported at rest.
- **No needless wait.** A movement that's due, answered and has none of that in its way goes at the next `calls`. Otherwise `why_held` gives a true reason.
- **Once each.** In one take, no cue has two goes, or both a go and a skip, and after `end_show` each has had one or the other. Only a skip ahead, a cut, a take or the end of the show skips a cue, and the next `calls` announces that once, with its reason.
- **The actors' place.** Within a take, it never goes back, and only a line or a beat moves it. A beat releases no cue but those that are on that beat, counting from the last line that was reported.
- **Warnings.** Outside a reset, a cue that's waiting for its standby gets it from the first `calls` at which it's due, or is expected within its operator's warning time. That's no later than the first `calls` within that time if the actors skip nothing and keep their measured pace, or are no quicker than the plan. For a cue on a line, only their lines matter, whatever the clappers do.
- **Skipping ahead.** A missed cue is kept exactly if a scene, a turn or a level floor still needs it, and its machine won't be at the target anyway. Any other is skipped, for a true reason. Once the cues that are left have run, the machines that each remaining scene lists are where they'd have been without that skip, within tolerance, though the actors may get there first. So is any lift that would have been level, whether for a scene or for a turn, and so are a revolve's clashing curtains for each turn that's left.
- **Takes.** Every cue from the take's line on waits for a new standby and answer, and any other movement that hasn't had its go is skipped. The reset's movements have new numbers, and their targets bring each machine within tolerance of its setting, with the edge lifts level for each turn. Unless the show is ended first, `stage_set` comes once, as soon as they're over and every machine rests at its setting, or just rests if its movement was cut. None of the sheet's cues gets a standby or a go before then.
- **Hand-overs.** Each machine has exactly one operator, and only a hand-over of that machine changes who, so it lasts through any takes. That operator's warning time sets the standbys, and anyone else's answer, or taking back of one, is refused.
- **Mistakes.** A sheet is accepted exactly if it's playable, as src/sheet_rules.stet defines that. A request is refused only for the reason that's given, and then changes nothing. The library doesn't panic. It does abort if memory runs out, or if you bypass `cues::Caller` and give the C functions a `kind` that's not in its enum.

The generated header wrongly lists Caller's `every pub method` claims as "not proved", even in a release. They're proved in each method, as `stet prove --list-claims` shows. A header from `stet build` lists every claim that way, since that command proves none.

## What's only tested

- Random shows with skips and a slow crew get through their cues and set each scene, and random resets get to `stage_set`. Nothing proves that either finishes, since an operator may never answer.
- The warnings add up over a whole show with dropped and stray beats. The proofs cover one `calls` at a time.
- One frame's calls and `waiting_for` come in the right order, a `BadSheet` names the right mistake, and `pace_percent` returns the measured pace.
- All of the C++ is only tested, as is the generated code between it and the library. That includes the simulator's crew never resuming on an answer to an earlier stop, and losing no other answer.

## Limits that a crew should know

**A warning can be short,** and the go then waits for the answer, but not for the rest of the warning. That can happen after a skipped line, near the start of a show or a take, for a relief who takes over close to a cue, or when the actors go quicker than both the plan and their measured pace, which is never taken as more than four times the planned speed. Only lines set the pace, so beats that are played in half their time can cut a 15-second warning to 5. It can also be short by one frame.

**A standby can be early.** Operators stand by for longer when the actors drag, or stall before a beat. One quick exchange of lines can bring a standby minutes early, since it sets the pace for a long passage that follows.

**Wrong reports are believed.**
- A wrong time never withholds a stop, but it can skew the pace, and make a standby early or late.
- A stray beat is counted, and can release a cue early or cut its warning short.
- A line that's reported late or twice looks like an actor going back. Real beats may then be ignored, and their cues wait for the next new line, which counts as a skip ahead.
- An answer names only its movement. If the host reports an old one while that's on standby or stopped, it counts as new.

**The library can't brake, and stops only revolves.**
- If a clashing machine is moved by hand during a cue, nothing is called.
- A movement is done at the first report of rest within tolerance of its target. So a very small one can be done before its operator starts, and a conflicting one can then go.
- An edge lift may move at any angle of a resting revolve. If it only lines up at one angle, the scenes that use it have to list the revolve too.
- An operator may get goes for two machines at once, unless the sheet lists them as a clash.

**A skip is final,** and is judged by how things stand at that moment.
- A cut, or a move by hand, can still leave a scene unset or a turn waiting. For example, a cue is skipped as `already_in_place` if an unfinished one has the same target, even one that's stopped. If that's then cut, nothing sets the machine.
- A lift that no remaining scene lists is only brought back where the sheet has it level. If the actors miss both its return and a later rise, it stays down and leaves a hole. A sheet that cares lists it in the scene.
- If the actors miss a curtain's closing, a turn and its opening, the stage turns in view unless the two are listed as a clash. Even then, no turn checks where the curtain is, and a reset's turn doesn't close it.

**Nothing times out.**
- A movement that's never answered, or never arrives, holds up those that conflict with it until it's cut. If it's running, its operator has to stop it first, with `report_not_ready`.
- If an edge lift is out of position and no earlier movement levels it, a turn waits until the lift is levelled by hand or the turn is cut.
- A reset is listed once, from the reports as they stand. If a machine is then moved by hand or slips, put it back or ask for the take again.

## Where things are

| Path | What's there |
|-|-|
| cuecaller.stet | The library's entry, with `Caller.new` and the types that the caller answers with |
| src/caller/ | The caller's state and its other requests, with their claims |
| src/ | The sheet and its checks (`sheet`, `plan`), the actors' place and pace (`prompter`), skipping ahead (`catch_up`) and resets (`reset`). The `rules` files have the terms that claims use, and the `proofs` files have lemmas |
| *.tests | The tests of the module with the same name. src/samples.tests is the theatre that they share |
| tests/ | Stet tests that play whole passages and random shows, frame by frame |
| test/ | The script that builds the library, and runs the C++ tests and the demo |
| hosts/cpp/ | The C++ wrapper, the simulator, the demo and their tests |
| proofs/ | Proofs that the prover has saved |

These two commands run all of the checks.

    stet prove --thorough
    stet test --thorough --scripts
