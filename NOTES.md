# Notes

## Rules that must always hold
Each rule has a name, and a claim in the code that's tagged with that name is part of the rule. A *movement* is one of the sheet's cues or a reset movement, and both obey every safety rule.

- **Answered.** No movement gets a go until its own operator has answered its standby, and none resumes until they've answered since its last stop. An answer that was reported in an earlier take, or before the machine changed hands, releases nothing. The simulator's crew never resume on an answer to an earlier stop.
- **Reached.** None of the sheet's cues gets a go until the actors have reached it. A beat releases a cue only if it's that cue's own beat, counted from the last line that was reported. "Stage set" starts the count afresh.
- **Interlock.** The stage is never told to turn while a lift that crosses its edge is out of position, and it's told to stop if one gets out of position. Asking for calls is never refused, so no wrong time withholds a stop.
- **Apart.** Conflicting movements never run together, and they run in the sheet's order, or in a reset, in the order of its list.
- **Not kept waiting.** A movement that's due, answered and safe isn't kept waiting.
- **Once.** In each take, each cue is fired once or listed as skipped with a reason: never both, never twice, and by the end of the show never neither. Only a new take starts a cue afresh, and it loses no skip that's still to be announced.
- **Warned.** Each operator is warned in time if the host's times are right, and the actors keep their measured pace, or are no quicker than the plan. For a cue on a line, they need only skip no line and speak their lines that way, whatever the clappers do. A take's first cues are warned at "stage set", which may be less than they asked for. So may the warning of a relief who takes over close to a cue, which comes at once.
- **Caught up.** After an actor skips ahead, the scenes that are left find the machines that they use where the sheet would have put them. Cuts and moves by hand aside, a skip never leaves a lift off the floor where the sheet has it level, nor a curtain that clashes with a revolve out of place for its turn. A line that skips only beats never skips a cue that was already due.
- **Set.** "Stage set" is called once for a reset, as soon as its movements are over and every machine rests at its setting. A machine that had a movement cut in that reset need only be at rest. Until then, none of the sheet's cues gets a standby or a go.
- **Worked.** Each machine has exactly one operator, for cues and reset movements alike. It's the sheet's until the machine is handed over. A hand-over changes no other machine's operator, and lasts, through any takes, until that machine's next one.

## Other rules
- The pace is the quicker of the last two gaps between consecutive lines, and is kept between a quarter of the planned time and four times it. Only lines set it, and never beats.
- What's still to come is never given more than its planned time, so standbys come earlier when the actors drag.
- A cue's time is reckoned from the last line that moved the place (or the top of the show), and from the last beat that has moved it since, if there is one. Both use the same pace, and the sooner counts. So an early beat brings a standby forward, and a late or missing one never makes it later than the lines alone would.
- The countdown to a standby stops only while the next line is overdue by that reckoning, and never for a beat. If the actors stall before a beat, operators stand by for longer.
- The library's clock is the time of the last line, beat or `calls` that it accepted. A line or a beat that's earlier is refused. A `calls` that's earlier sets the clock back, and any line, beat or "stage set" that was timed later counts as having come then. A pace that's been measured stays.
- A line that's repeated, or earlier than the furthest one, is ignored: it leaves the place, the pace, the countdown and the cues alone. It never starts a take.
- A beat belongs to the line that was last reported, even one that was ignored, but not one that was refused. Beats are counted from 1 after each such report, or before any, from the top of the show. A beat moves the place only if, by that count, it's the script's next beat after the furthest place reached. Any other is ignored.
- A line that comes before the beats that should precede it counts as skipping those beats.
- A lift that crosses the revolve's edge is in position only while its last report has it at rest and level with the floor, within its tolerance. One that has never been reported is out of position.
- If such a lift slips during a turn, the library calls a stop. The turn resumes once the lift is back and the operator has answered again. A resume doesn't count as a second firing.
- A revolve that's still moving is told to stop again, and each stop cancels the answer so far. The answer may come before the lift is back. The host has to drop that movement's answers that are still on their way. An answer for a cue that hasn't had its go outlasts a stop.
- An edge lift may move at any angle of the revolve, as long as the revolve is at rest. If a lift only lines up at one angle, the scenes that use it have to list the revolve too.
- The movements that conflict are two of one machine, a turn and a movement of an edge lift, and those of any pair of machines that the sheet lists as a clash. An operator may work two machines at once unless the sheet lists them.
- A clash only holds back a go or a resume. It never stops a movement, since only revolves get stops.
- A movement is over at the first report of rest within tolerance of its target, even if the machine hasn't moved.
- Nothing times out. A cue that's never answered, or never arrives, holds up the cues that conflict with it until the stage manager cuts it. A running cue has to be stopped by its operator first.
- After a stopped cue is cut, its machine doesn't count as at rest until it's reported so again. If it was last reported moving, it still counts as moving.
- An answer that's repeated, or is for a cue that's running or over, is ignored. One that comes before the standby is refused.
- A report needn't name its take, so an answer names only its cue. One that's reported before the cue's new standby never counts, and one that's reported after it counts as new. The host has to drop the answers that it's holding when it asks for a take.
- A lift that slips and is reported level again before the next `calls` causes no stop.
- If an edge lift starts off the floor and the sheet turns the stage before levelling it, both cues wait until the lift is moved by hand or the turn is cut.
- A cue that's stopped when the show ends can still be answered and resumed.
- Each scene lists the machines that it uses. A missed movement is kept if the scene that the actor lands in, or a later one, uses the machine before it's next moved.
- A missed cue that takes a lift of either kind exactly to the floor is always needed, whatever the scenes list. It can still be skipped as `already_in_place`, or as `superseded` unless it's an edge lift's and a turn is waiting for it.
- Every scene counts as listing a curtain that the sheet lists as clashing with a revolve. Its missed cue is also needed if a turn of that revolve that's kept or still to come lies between it and the curtain's next cue that isn't over. It's then skipped only as `already_in_place`.
- A missed cue is skipped as `already_in_place` if an unfinished one has the same target, even one that's stopped. A skip is final, so cutting that one doesn't bring it back.
- Skipping a line also reconsiders the cues that were already due. A line that skips only beats is still reported as a skip ahead, but only the cues on those beats count as missed. So unless a line is skipped, late cues all run.
- A scene needs a machine's starting position too, so a missed "lift down" is kept for a scene that opens with that lift rising.
- A revolve's target is an angle from 0 to 359, and its operator chooses the direction. A full circle takes two cues.
- A sheet is refused if it plans a turn while its own cues or its opening positions leave an edge lift off the floor, by however little. If it has several revolves, every edge lift holds them all.
- A revolve's opening position is an angle from 0 to 359. Opening positions only decide settings, so the first run of a show doesn't check that the machines are at them.
- A take is from a line or from the top, and never from a beat. A take from the first line isn't one from the top, since the cues before that line count toward its settings.
- A take is refused for an unknown line first, then for a movement that's running or stopped, and then for a machine that isn't known to be at rest.
- A take skips the pending cues before its line, and any pending reset movements. Each cue from its line on is waiting again, so an answer to it is refused until its new standby.
- If a cue is stood down by one take and skipped by another before the next `calls`, both skips are announced.
- A reset lists three groups, each in the sheet's order of machines: the edge lifts that are out of position go to the floor if any revolve has to turn, the revolves turn, and the other machines go to their settings. A lift from the first group is in the third too, unless its setting is exactly the floor. Otherwise a machine that's within tolerance of its setting isn't moved.
- A reset's list is fixed when the take is asked for. If a machine is then moved by hand, the reset waits until it's put back or the take is asked for again.
- "Stage set" waits for a machine that has a reset movement to come, even if it's at its setting now.
- One of the sheet's cues can be cut during a reset. It stays cut for that take, and doesn't excuse its machine from its setting.
- During a reset, a line or a beat is ignored, but it's still refused if the line is unknown, or it's earlier than the clock. The old pace is reported until "stage set".
- If the show is ended during a reset, no machine is waited for, and lines and beats are ignored until another take's "stage set". A reset movement that's under way is still watched, and can be resumed.
- After "stage set", the take's line is overdue until it's spoken, and the pace is measured from that line on. In a take from the top, planned times count from "stage set".
- A machine can be handed to any of the sheet's operators at any point, even one who works other machines. It's refused for an unknown machine first, and then for an unknown operator. Handing it to the operator who has it changes nothing.
- When a machine changes hands, its movements that were on standby or answered are waiting again, so an answer is refused until the new standby. That holds even if it's handed straight back.
- A movement that's running carries on through a hand-over. One that's stopped gets no new standby, and resumes only after the relief has answered.
- A late hand-over may hold up a cue until the relief answers. If the cue is nearer than their warning time, they're warned at once, and the go isn't put off to make up the rest.
- A hand-over brings no call of its own. The host stands the old operator down, and tells the relief of a movement that's running or stopped.
