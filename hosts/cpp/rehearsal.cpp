// Rehearses the play with actors who rush and skip a scene, and a lift that slips during a turn.
// Then it takes the scene change that they skipped, twice.
#include <cstdio>

#include "play.hpp"
#include "simulator.hpp"

using cues::Simulator;

static void say(const Simulator &stage, const std::string &text) {
  std::printf("%6.1f s  %s\n", stage.now_ms / 1000.0, text.c_str());
}

static std::string movement(const cues::Caller &caller, int64_t cue) {
  auto [machine, target] = caller.movement(cue);
  std::string kind = size_t(cue) < play::sheet().cues.size() ? "cue " : "reset ";
  return kind + std::to_string(cue) + ", " + play::machine_names[machine] + " to " +
         std::to_string(target);
}

static const char *describe(cuecaller_SkipReason reason) {
  switch (reason) {
    case cuecaller_SkipReason_superseded: return "a later cue replaces it";
    case cuecaller_SkipReason_not_needed: return "no scene needs it";
    case cuecaller_SkipReason_already_in_place: return "it's already there";
    case cuecaller_SkipReason_cut: return "it was cut";
    case cuecaller_SkipReason_show_ended: return "the show is over";
    case cuecaller_SkipReason_new_take: return "there's a new take";
  }
  std::abort();
}

static std::string describe(const cues::Caller &caller, const cues::Call &call) {
  switch (call.kind) {
    case cuecaller_Call_standby: return "standby " + movement(caller, call.standby);
    case cuecaller_Call_go: return "GO      " + movement(caller, call.go);
    case cuecaller_Call_resume: return "RESUME  " + movement(caller, call.resume);
    case cuecaller_Call_stop: return std::string("STOP    ") + play::machine_names[call.stop];
    case cuecaller_Call_skip:
      return "skip    " + movement(caller, call.skip.cue) + ": " + describe(call.skip.reason);
    case cuecaller_Call_stage_set: return "STAGE SET";
  }
  std::abort();
}

// Runs one frame, and returns whether the stage was called set in it.
static bool step(Simulator &stage) {
  bool is_stage_set = false;
  for (const cues::Call &call : stage.step()) {
    say(stage, "    " + describe(stage.caller, call));
    is_stage_set |= call.kind == cuecaller_Call_stage_set;
  }
  return is_stage_set;
}

static void wait(Simulator &stage, uint32_t seconds) {
  for (uint32_t end_ms = stage.now_ms + seconds * 1000; stage.now_ms < end_ms;) step(stage);
}

static void take_from(Simulator &stage, uint32_t number) {
  say(stage, "new take from line " + std::to_string(number));
  stage.new_take(number);
  while (!step(stage)) continue;
}

static void beat(Simulator &stage, uint32_t after_seconds) {
  wait(stage, after_seconds);
  stage.caller.report_beat(stage.now_ms);
  say(stage, "clappers");
}

static void line(Simulator &stage, uint32_t after_seconds, uint32_t number) {
  wait(stage, after_seconds);
  bool has_skipped = stage.perform({number, 0}) == cuecaller_Progress_skipped_ahead;
  say(stage, "line " + std::to_string(number) + (has_skipped ? ", skipping ahead" : ""));
}

int main() {
  Simulator stage(play::sheet());
  beat(stage, 12);
  beat(stage, 2);
  line(stage, 6, 1);
  line(stage, 15, 2);
  line(stage, 15, 3);
  line(stage, 5, 9);

  wait(stage, 10);
  say(stage, "the great lift slips");
  stage.machines[play::great_lift].target = -100;
  wait(stage, 4);
  say(stage, "the crew winds it back");
  stage.machines[play::great_lift].target = play::level;

  line(stage, 4, 10);
  line(stage, 15, 11);
  line(stage, 15, 12);
  beat(stage, 3);
  wait(stage, 5);
  stage.caller.end_show();
  wait(stage, 1);
  say(stage, "end of the show");

  for (int take = 0; take < 2; take++) {
    take_from(stage, 4);
    line(stage, 15, 4);
    beat(stage, 3);
    line(stage, 17, 5);
  }
}
