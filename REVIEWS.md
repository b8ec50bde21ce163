# Reviews

## 2027-01-08, at 8b5e37d
**No bug found.**

### What was tried
All of it was from C++, against a release of the library.
- README.md's demo and example, which print what it says.
- 50,000 random theatres and sheets in the simulator, with tied times, skips, slips, takes and hand-overs. A separate checker saw no go before its answer or its line, no second go in a take, no conflicting movements together and no turn with a lift out. Every reset that was left to run finished at its settings, and the scenes that it sampled were set. 2,000 of them were run again with the C++ under sanitizers.
- Hand-overs just before a cue, during a turn, after a stop, during a reset, after the end of the show, and away and back.
- Empty sheets, the extremes of each number, and a caller that's moved to another thread.
- Size. With 100,000 cues, a frame takes 0.4 ms and a skip over them all 2.5 ms. With 10,000 cues on one line, a frame takes 2.5 ms.

### Gaps for the owner to decide
Each was seen, and README.md or NOTES.md allows it. Unless it says otherwise, lines are planned 40 s apart, there's a turn to 180 on line 1, and operators want 15 s of warning and take 2 s to answer.

1. **An answer to an earlier stop can resume a turn.** The simulator drops the answers that are on their way at a take or a hand-over, but not at a stop, and the library can't tell them apart. A lift slips, and the turn is stopped at 41.1 s. The revolve is nudged by hand, and stopped again at 43.0 s. The lift is put back, and the turn resumes at 43.1 s on the answer to the first stop. Another brief slip stops it at 44.9 s, and it resumes at 45.0 s on the answer to the second.
2. **So can an answer from before a hand-over.** Hand a stopped revolve away and back, then report an answer that was held meanwhile, and the turn resumes in the next frame. A stopped movement gets no new standby, so there's no time at which such an answer is refused.
3. **A skip can turn the stage in view of the audience.** Put "close the curtain", the turn and "open the curtain" on three beats of line 1, with the curtain open and clashing with the revolve. If the beats are dropped, line 2 skips both curtain cues and releases the turn. A sheet can't say that a movement needs another machine in position.
4. **A late hand-over holds up a cue** (open in NOTES.md). Handed over at 39.9 s, an answered turn goes at 42 s and not 40 s, and a relief who wants 30 s of warning gets 2 s.
5. **No call tells the relief of a stopped turn** (open in NOTES.md), so it waits until the host does. If the old operator stops a running turn just after the hand-over, their `report_not_ready` is refused, and the relief has to report it.
6. **A relief can get two goes at once.** Hand the curtain to the revolve's operator, with both cues on line 1, and both go in one frame. Clashes are fixed in the sheet, whose author may not foresee who will work what.
7. **Very quick actors get short warnings, however steady they are,** since the pace is never taken as more than four times the plan. A turn on line 8 gets 11 s at five times the plan, and 3.9 s at ten.
8. **No call announces the cut of a stopped cue,** so an operator who has answered waits for a resume that never comes.
9. **A slip that's over before the next `calls` brings no stop,** even if it was reported.

These were seen too. They're long-standing limits in README.md and NOTES.md, and earlier tickets accepted several of them.
- A stray beat released a turn 9 s early, and a line that was reported twice made one 28 s late. Beats at double speed cut a warning to 5 s.
- An answer that was held over from an earlier take released its cue.
- A turn within the revolve's tolerance was done before it began, and an edge lift got its go in the next frame.
- A clashing curtain was moved by hand during a turn, and nothing was called.
- A turn was skipped as `already_in_place` behind a stopped one, which was then cut. The revolve stayed at 20 degrees.
- An edge lift that was out of position at the top of the show, or slipped during a reset, left the turn waiting with no call to say so.

## 2027-01-09, at 18cb309
**No bug found.**

### What was tried
The last review mostly played shows in the simulator. This one looked at disorderly hosts, at what README.md says is only tested, and at how the library lives in a host. All of it was from C++, against a release.
- 60 million requests in no sensible order, on 100,000 random sheets, beside a model of NOTES.md's rules. They included answers taken back, cuts, `end_show`, takes, hand-overs, wrong numbers, missing reports, and clocks that went back or reached their limit. The two agreed on every refusal, status and pace, and on the order of each frame's calls and of `waiting_for`. The model was written after reading the code, so it could share a misreading.
- Every route through short random scripts, 138,260 in all: any choice of lines, with all beats or none, and with the actors waiting for the scenery or hurrying on. However many skips there were, the scenery settled where the sheet has it for that scene, and each cue was fired or skipped once.
- Each of the 14 mistakes in a sheet, planted in the demo's play. Each is named at its index, but see gap 8.
- A sheet that's overwritten and freed once its caller is made, callers on four threads at once, global and thread-local ones, a fork, and the library inside a plug-in. Valgrind found no leak or bad access, and its only reports of races were in GCC's code for exceptions.
- Size. After 3,000 takes, a frame takes 0.05 ms and the heap is under 0.5 MB. With 200 machines and 9,900 clashes, a reset's slowest frame takes 1 ms.

### More gaps for the owner to decide
Each was seen, and the rules allow it. Lines are planned 40 s apart, and operators want 15 s of warning, unless it says otherwise.

1. **One bad time ends all calls, including stops.** During a turn, report a beat at 41,000,000 ms in place of 41,000. It's accepted, and each `calls` at the true time is then refused as `clock_went_back`, even after `new_take`. An edge lift slipped, and a host that carried on past the refusals turned the stage to 180. The host has to move its clock on, or start a new caller.
2. **A dropped beat can leave a hole in the floor.** A lift goes down on line 1 and comes back on its beat, and line 2 starts a scene that doesn't list it. If the beat is dropped, the return is skipped as `not_needed`, and the scene is played with the lift 2.4 m down. README.md says to list each machine that matters, but an author may not think of a lift that the scene never uses.
3. **A dropped beat can skip cues on a line that was spoken.** Line 1 has a long turn, and behind it an edge lift going down and up, all answered. Its beat has no cue, and line 2 comes during the turn. With the beat, all three run. Without it, both lift cues are skipped.
4. **A wrong line number can't be taken back.** Line 4 was reported at 5 s, and line 1 a second later was ignored. The cues of lines 1 to 3 all went at 7.1 s. Only cuts or a take stop that.
5. **A take forgets cuts.** Cut a cue because its lift is faulty, and a take from a later line lists that same movement in the reset. Cut one during a reset and ask for the take again, as README.md advises for a machine that was moved by hand, and it goes on its line. Both still need their operator's answer.
6. **One quick exchange can bring a standby minutes early.** Lines 1 and 2 are planned 1 s apart and spoken 0.3 s apart, and a turn is on line 3, at 300 s. Its standby came at 82 s. README.md gives only stalls and dragging as causes of an early standby.
7. **Reports and answers never grow old.** A turn went on an answer that was nearly an hour old, with the edge lift last reported an hour before.
8. **A mistyped line is blamed on the next cue.** Give the demo's cue 4 line 70 in place of 7, and the sheet is refused as `cue_out_of_order` at cue 5, though line 70 isn't in the script.

These older limits were seen too.
- A turn was stopped at 38 degrees and cut, and the edge lift behind it went at once. Listing the revolve in the scene, as README.md advises for a lift that lines up at one angle, doesn't prevent that.
- A turn that came to rest 2 degrees past its target, with a tolerance of 1, stayed running, with no call to say so. A cut was refused, and so was a take, even after `end_show`. Its operator has to correct it, or take their answer back so that it can be cut.
