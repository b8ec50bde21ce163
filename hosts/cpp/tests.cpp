// Tests the built library from C++.
#include <cstdio>
#include <cstdlib>

#include "cue_caller.hpp"

#define EXPECT(condition)                                             \
  do {                                                                \
    if (!(condition)) {                                               \
      std::printf("FAILED at line %d: %s\n", __LINE__, #condition);   \
      std::exit(1);                                                   \
    }                                                                 \
  } while (false)

template <class Action>
static bool is_refused(cuecaller_Refusal why, Action action) {
  try {
    action();
  } catch (const cues::Refused &refused) {
    return refused.why == why;
  }
  return false;
}

static cues::Sheet one_turn() {
  return {
      .operators = {{.warning_ms = 15'000}},
      .machines = {{.kind = cuecaller_Kind_revolve, .operator_ = 0, .tolerance = 1}},
      .clashes = {},
      .script = {{.point = {1, 0}, .planned_ms = 10'000}},
      .scenes = {{.start = {0, 0}, .machines = {0}}},
      .cues = {{.point = {1, 0}, .machine = 0, .target = 180}},
  };
}

static void a_cue_runs_after_the_sheet_is_freed() {
  cues::Caller caller(one_turn());
  caller.report_position(0, 0, false);
  auto calls = caller.calls(0);
  EXPECT(calls.size() == 1 && calls[0].kind == cuecaller_Call_standby && calls[0].standby == 0);

  EXPECT(caller.report_line(9000, 1) == cuecaller_Progress_advanced);
  EXPECT(caller.calls(9000).empty() && caller.why_held(0)->kind == cuecaller_Hold_unanswered);
  caller.report_ready(0, 0);
  calls = caller.calls(9500);
  EXPECT(calls.size() == 1 && calls[0].kind == cuecaller_Call_go && calls[0].go == 0);
  EXPECT(!caller.why_held(0) && caller.pace_percent() == 100);

  caller.report_not_ready(0, 0);
  caller.cut(0);
  EXPECT(caller.status(0).kind == cuecaller_Status_abandoned);
}

static void mistakes_are_thrown() {
  cues::Caller caller(one_turn());
  EXPECT(is_refused(cuecaller_Refusal_no_standby_yet, [&] { caller.report_ready(0, 0); }));
  EXPECT(is_refused(cuecaller_Refusal_unknown_cue, [&] { caller.status(INT64_MIN); }));
  EXPECT(is_refused(cuecaller_Refusal_unknown_cue, [&] { caller.why_held(INT64_MAX); }));
  EXPECT(is_refused(cuecaller_Refusal_unknown_line, [&] { caller.report_line(0, UINT32_MAX); }));
  caller.report_beat(UINT32_MAX);
  EXPECT(is_refused(cuecaller_Refusal_clock_went_back, [&] { caller.calls(0); }));

  try {
    cues::Caller empty(cues::Sheet{});
    EXPECT(false);
  } catch (const cues::BadSheet &bad) {
    EXPECT(bad.why.mistake == cuecaller_Mistake_no_scene_at_top);
  }
}

int main() {
  a_cue_runs_after_the_sheet_is_freed();
  mistakes_are_thrown();
  std::puts("The C++ tests passed.");
}
