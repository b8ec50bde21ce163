# Notes

## Rules that must always hold
Each rule has a name, and a claim in the code that's tagged with that name is part of the rule. A *movement* is one of the sheet's cues or a reset movement, and both obey every safety rule.

- **Answered.** No movement gets a go until its own operator has answered its standby, and none resumes until they've answered since its last stop. An answer that was reported in an earlier take, or before the machine changed hands, releases nothing. The simulator's crew never resume on an answer to an earlier stop.
- **Reached.** None of the sheet's cues gets a go until the actors have reached it. A beat releases a cue only if it's that cue's own beat, counted from the last line that was reported. "Stage set" starts the count afresh.
- **Interlock.** The stage is never told to turn while a lift that crosses its edge is out of position, and it's told to stop if one gets out of position. Asking for calls is never refused, so no wrong time withholds a stop.
- **Apart.** Conflicting movements never run together, and they run in the sheet's order, or in a reset, in the order of its list.
- **Not kept waiting.** A movement that's due, answered and safe isn't kept waiting.
- **Once.** In each take, each cue is fired once or listed as skipped with a reason: never both, never twice, and by the end of the show never neither. Only a new take starts a cue afresh, and it loses no skip that's still to be announced.
- **Warned.** Each operator is warned in time if the host's times are right, and the actors keep their measured pace, or are no quicker than the plan. For a cue on a line, they need only skip no line and speak their lines that way, whatever the clappers do. A take's first cues are warned at "stage set", which may be less than they asked for. So may the warning of a relief who takes over close to a cue, which comes at once.
- **Caught up.** After an actor skips ahead, the scenes that are left find the machines that they use where the sheet would have put them. Cuts and moves by hand aside, a skip never leaves a lift off the floor where the sheet has it level, nor a curtain that clashes with a revolve out of place for its turn. A line that skips only beats never skips a cue that was already due.
- **Set.** "Stage set" is called once for a reset, as soon as its movements are over and every machine rests at its setting. A machine that had a movement cut in that reset need only be at rest. Until then, none of the sheet's cues gets a standby or a go.
- **Worked.** Each machine has exactly one operator, for cues and reset movements alike. It's the sheet's until the machine is handed over. A hand-over changes no other machine's operator, and lasts, through any takes, until that machine's next one.

## Other rules
README.md explains the words, and gives the rules that aren't here.

**The sheet**
- A revolve's targets and opening position are angles from 0 to 359, and its operator chooses the direction. A full circle takes two cues.
- A sheet is refused if it plans a turn while its own cues or its opening positions leave an edge lift off the floor, by however little. If it has several revolves, every edge lift holds them all. A cue that isn't in the script is named only if there's no other mistake.
- Opening positions only decide settings, so the first run of a show doesn't check that the machines are at them.

**Lines, beats and time**
- A line that's repeated, or earlier than the furthest one, is ignored, except that beats are counted from 1 after it, as after any line that isn't refused. Before any line, they're counted from the top. A beat moves the place only if, by that count, it's the script's next beat after the furthest place reached.
- The pace is the quicker of the last two gaps between consecutive lines, and is kept between a quarter of the planned time and four times it. What's still to come is expected at that pace, but is never given more than its planned time.
- A cue's time is reckoned from the last line that moved the place (or the start of the take), and from the last beat that has moved it since, and the sooner counts. The countdown stops only while the next line is overdue, and never for a beat.
- The clock is the time of the last line, beat or `calls` that was accepted. A line or a beat that's earlier is refused, even during a reset, as is an unknown line. A `calls` that's earlier sets the clock back, and any line, beat or "stage set" that was timed later counts as having come then. The place, the pace and the count of beats stay.

**Answers and calls**
- An answer that comes before the standby is refused. One that's repeated, or is for a movement that's running or over, is ignored.
- A lift that slips and is reported level again before the next `calls` causes no stop.
- After a stopped movement is cut, its machine doesn't count as at rest until it's reported so again. If it was last reported moving, it still counts as moving.
- A movement that's under way when the show ends is still watched, and can be stopped, answered and resumed.
- One frame's stops come first, in order of machine. Then come the skips up to each new take, a take at a time, and then the other calls, all in order of number. So a cue that's skipped in two takes is announced twice. "Stage set" comes after every skip, and before the standbys.

**Skipping ahead**
- When the actors skip a line, each cue before their new line that's still to go counts as missed, even one that was already due. A line that comes before the beats that should precede it is a skip ahead too, but only the cues on those beats are missed.
- A scene needs a missed cue if it's the scene that the actors land in or a later one, lists the machine, and would find it where that cue puts it. That includes its starting position, so a missed "lift down" is kept for a scene that opens with that lift rising. Every scene counts as listing a curtain that clashes with a revolve.
- The floor needs a missed cue that takes a lift of either kind exactly to the floor, if it's that lift's last movement before the new line.
- A turn that's kept or still to come needs its edge lift's last movement before it, if that levels the lift, and the last movement before it of each curtain that clashes with its revolve.
- A missed cue that's needed can only be skipped as `already_in_place`. Any other is `superseded` if its machine has a later movement before the new line, and otherwise `not_needed`.

**Takes and hand-overs**
- A take is from a line or from the top, and never from a beat. A take from the first line isn't one from the top, since the cues before that line count toward its settings.
- A take is refused for an unknown line first, then for a movement that's under way, and then for a machine that isn't at rest. A hand-over is refused for an unknown machine first, and then for an unknown operator.
- A reset lists three groups, each in the sheet's order of machines: the edge lifts that are out of position go to the floor if any revolve has to turn, the revolves turn, and the other machines go to their settings. A lift from the first group is in the third too, unless its setting is exactly the floor. Otherwise a machine that's within tolerance of its setting isn't moved.
- One of the sheet's cues can be cut during a reset. It stays cut for that take, and doesn't excuse its machine from its setting.
- If the show is ended during a reset, no machine is waited for, and lines and beats are ignored until another take's "stage set".
- The old pace is reported until "stage set". The actors are then just before the take's line, which is overdue until it's spoken, and the pace is the planned one until it's measured from that line on. A take from the top runs as a new show would, with planned times counted from "stage set".
