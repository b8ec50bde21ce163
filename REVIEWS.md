# Reviews

## 2027-01-08, at 8b5e37d
**No bug found.**

### What was tried
All of it was from C++, against a release of the library.
- README.md's demo and example, which print what it says.
- 50,000 random theatres and sheets in the simulator, with tied times, skips, slips, takes and hand-overs. A separate checker saw no go before its answer or its line, no second go in a take, no conflicting movements together and no turn with a lift out. Every reset that was left to run finished at its settings, and the scenes that it sampled were set. 2,000 of them were run again with the C++ under sanitizers.
- Hand-overs just before a cue, during a turn, after a stop, during a reset, after the end of the show, and away and back.
- Empty sheets, the extremes of each number, and a caller that's moved to another thread.
- Size. With 100,000 cues, a frame takes 0.4 ms and a skip over them all 2.5 ms. With 10,000 cues on one line, a frame takes 2.5 ms.

### Gaps for the owner to decide
Each was seen, and README.md or NOTES.md allows it. Unless it says otherwise, lines are planned 40 s apart, there's a turn to 180 on line 1, and operators want 15 s of warning and take 2 s to answer.

1. **An answer to an earlier stop can resume a turn.** The simulator drops the answers that are on their way at a take or a hand-over, but not at a stop, and the library can't tell them apart. A lift slips, and the turn is stopped at 41.1 s. The revolve is nudged by hand, and stopped again at 43.0 s. The lift is put back, and the turn resumes at 43.1 s on the answer to the first stop. Another brief slip stops it at 44.9 s, and it resumes at 45.0 s on the answer to the second.
2. **So can an answer from before a hand-over.** Hand a stopped revolve away and back, then report an answer that was held meanwhile, and the turn resumes in the next frame. A stopped movement gets no new standby, so there's no time at which such an answer is refused.
3. **A skip can turn the stage in view of the audience.** Put "close the curtain", the turn and "open the curtain" on three beats of line 1, with the curtain open and clashing with the revolve. If the beats are dropped, line 2 skips both curtain cues and releases the turn. A sheet can't say that a movement needs another machine in position.
4. **A late hand-over holds up a cue** (open in NOTES.md). Handed over at 39.9 s, an answered turn goes at 42 s and not 40 s, and a relief who wants 30 s of warning gets 2 s.
5. **No call tells the relief of a stopped turn** (open in NOTES.md), so it waits until the host does. If the old operator stops a running turn just after the hand-over, their `report_not_ready` is refused, and the relief has to report it.
6. **A relief can get two goes at once.** Hand the curtain to the revolve's operator, with both cues on line 1, and both go in one frame. Clashes are fixed in the sheet, whose author may not foresee who will work what.
7. **Very quick actors get short warnings, however steady they are,** since the pace is never taken as more than four times the plan. A turn on line 8 gets 11 s at five times the plan, and 3.9 s at ten.
8. **No call announces the cut of a stopped cue,** so an operator who has answered waits for a resume that never comes.
9. **A slip that's over before the next `calls` brings no stop,** even if it was reported.

These were seen too. They're long-standing limits in README.md and NOTES.md, and earlier tickets accepted several of them.
- A stray beat released a turn 9 s early, and a line that was reported twice made one 28 s late. Beats at double speed cut a warning to 5 s.
- An answer that was held over from an earlier take released its cue.
- A turn within the revolve's tolerance was done before it began, and an edge lift got its go in the next frame.
- A clashing curtain was moved by hand during a turn, and nothing was called.
- A turn was skipped as `already_in_place` behind a stopped one, which was then cut. The revolve stayed at 20 degrees.
- An edge lift that was out of position at the top of the show, or slipped during a reset, left the turn waiting with no call to say so.
