// The lemmas behind the claims on `skip_needless_cues`.

part of catch_up

spec fn pass_of(sheet: Sheet, cue: Int) -> Int {
  if sheet.cues.get(cue) is some(turn) and is_revolve(sheet, turn.machine) { 0 } else { 1 }
}

spec fn is_decided(sheet: Sheet, cue: Int, pass: Int, count: Int) -> Bool {
  pass_of(sheet, cue) < pass or (pass_of(sheet, cue) == pass and cue < count)
}

// The cues that the loops have passed have their last statuses, and the rest have their first.
spec fn is_decided_up_to(
  sheet: Sheet,
  before: [Status],
  now: [Status],
  readings: [Reading],
  jump: Jump,
  pass: Int,
  count: Int,
) -> Bool {
  before.size == now.size == sheet.cues.size and every cue, status in now {
    status
      == if is_decided(sheet, cue, pass, count) {
        status_after_skip(sheet, before, now, readings, jump, cue)
      } else {
        before[cue]
      }
  }
}

// A machine's cues are decided in order, so those after this one are as they were before the skip.
proof fn later_cues_are_untouched(
  sheet: Sheet,
  before: [Status],
  now: [Status],
  readings: [Reading],
  jump: Jump,
  cue: Int,
) {
  require 0 <= cue < now.size
  require is_decided_up_to(sheet, before, now, readings, jump, pass_of(sheet, cue), cue)
  claim status_after_skip(sheet, now, now, readings, jump, cue)
    == status_after_skip(sheet, before, now, readings, jump, cue)
}

// Deciding this cue changes nothing that it, or a cue that was decided earlier, depends on.
proof fn decisions_stand(
  sheet: Sheet,
  before: [Status],
  now: [Status],
  next: [Status],
  readings: [Reading],
  jump: Jump,
  cue: Int,
) {
  require now.size == next.size == sheet.cues.size
  require every other, status in now { other == cue or next[other] == status }
  claim every other in 0..now.size {
    if is_decided(sheet, other, pass_of(sheet, cue), cue + 1) {
      status_after_skip(sheet, before, next, readings, jump, other)
        == status_after_skip(sheet, before, now, readings, jump, other)
    }
  }
}

// A machine's last movement before a scene or a turn is needed, so it's kept or already in place.
proof fn skipping_does_no_harm(
  sheet: Sheet,
  before: [Status],
  after: [Status],
  readings: [Reading],
  jump: Jump,
) {
  require cues_are_in_order(sheet.cues)
  require is_decided_up_to(sheet, before, after, readings, jump, 2, 0)
  claim keeps_scenes_set(sheet, before, after, readings, jump.to)
  claim keeps_floor_whole(sheet, before, after, readings, jump.to)
  claim keeps_turns_clear(sheet, before, after, readings)
  claim keeps_curtains_for_turns(sheet, before, after, readings)
}
