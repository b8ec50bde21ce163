// Tests the built library from C++.
#include <cstdio>
#include <cstdlib>
#include <map>
#include <random>
#include <span>

#include "play.hpp"
#include "simulator.hpp"

#define EXPECT(condition)                                             \
  do {                                                                \
    if (!(condition)) {                                               \
      std::printf("FAILED at line %d: %s\n", __LINE__, #condition);   \
      std::exit(1);                                                   \
    }                                                                 \
  } while (false)

template <class Action>
static bool is_refused(cuecaller_Refusal why, Action action) {
  try {
    action();
  } catch (const cues::Refused &refused) {
    return refused.why == why;
  }
  return false;
}

static cues::Sheet one_turn() {
  return {
      .operators = {{.warning_ms = 15'000}},
      .machines = {{.kind = cuecaller_Kind_revolve, .operator_ = 0, .tolerance = 1, .opening = 0}},
      .clashes = {},
      .script = {{.point = {1, 0}, .planned_ms = 10'000}},
      .scenes = {{.start = {0, 0}, .machines = {0}}},
      .cues = {{.point = {1, 0}, .machine = 0, .target = 180}},
  };
}

static void a_cue_runs_after_the_sheet_is_freed() {
  cues::Caller caller(one_turn());
  caller.report_position(0, 0, false);
  auto calls = caller.calls(0);
  EXPECT(calls.size() == 1 && calls[0].kind == cuecaller_Call_standby && calls[0].standby == 0);

  EXPECT(caller.report_line(9000, 1) == cuecaller_Progress_advanced);
  EXPECT(caller.calls(9000).empty() && caller.why_held(0)->kind == cuecaller_Hold_unanswered);
  caller.report_ready(0, 0);
  calls = caller.calls(9500);
  EXPECT(calls.size() == 1 && calls[0].kind == cuecaller_Call_go && calls[0].go == 0);
  EXPECT(!caller.why_held(0) && caller.pace_percent() == 100);

  caller.report_not_ready(0, 0);
  caller.cut(0);
  EXPECT(caller.status(0).kind == cuecaller_Status_abandoned);
}

static void a_repeated_stop_needs_another_answer() {
  cues::Sheet sheet = one_turn();
  sheet.machines.push_back(
      {.kind = cuecaller_Kind_edge_lift, .operator_ = 0, .tolerance = 0, .opening = 0});
  cues::Caller caller(sheet);
  auto only_call_is = [&](auto kind) {
    auto calls = caller.calls(0);
    return calls.size() == 1 && calls[0].kind == kind;
  };

  for (int machine : {0, 1}) caller.report_position(machine, 0, false);
  caller.report_line(0, 1);
  EXPECT(only_call_is(cuecaller_Call_standby));
  caller.report_ready(0, 0);
  EXPECT(only_call_is(cuecaller_Call_go));

  caller.report_position(0, 30, true);
  caller.report_position(1, -40, false);
  EXPECT(only_call_is(cuecaller_Call_stop));
  caller.report_ready(0, 0);
  EXPECT(only_call_is(cuecaller_Call_stop));

  caller.report_position(0, 35, false);
  caller.report_position(1, 0, false);
  EXPECT(caller.calls(0).empty() && caller.why_held(0)->kind == cuecaller_Hold_unanswered);
  caller.report_ready(0, 0);
  EXPECT(only_call_is(cuecaller_Call_resume));
}

static void mistakes_are_thrown() {
  cues::Caller caller(one_turn());
  EXPECT(is_refused(cuecaller_Refusal_no_standby_yet, [&] { caller.report_ready(0, 0); }));
  EXPECT(is_refused(cuecaller_Refusal_unknown_cue, [&] { caller.status(INT64_MIN); }));
  EXPECT(is_refused(cuecaller_Refusal_unknown_cue, [&] { caller.why_held(INT64_MAX); }));
  EXPECT(is_refused(cuecaller_Refusal_unknown_line, [&] { caller.report_line(0, UINT32_MAX); }));
  EXPECT(is_refused(cuecaller_Refusal_unknown_machine, [&] { caller.who_works(INT64_MIN); }));
  EXPECT(is_refused(cuecaller_Refusal_unknown_machine, [&] { caller.hand_over(INT64_MAX, 1); }));
  EXPECT(is_refused(cuecaller_Refusal_unknown_operator, [&] { caller.hand_over(0, INT64_MIN); }));
  caller.report_beat(UINT32_MAX);
  EXPECT(is_refused(cuecaller_Refusal_clock_went_back, [&] { caller.report_beat(0); }));
  caller.calls(0);  // This sets the clock back.
  EXPECT(caller.report_line(0, 1) == cuecaller_Progress_advanced);

  try {
    cues::Caller empty(cues::Sheet{});
    EXPECT(false);
  } catch (const cues::BadSheet &bad) {
    EXPECT(bad.why.mistake == cuecaller_Mistake_no_scene_at_top);
  }
}

static void a_machine_of_no_known_kind_is_a_bad_sheet() {
  cues::Sheet sheet = play::sheet();
  sheet.machines[play::suppon].kind = cuecaller_Kind_curtain + 1;
  try {
    cues::Caller caller(sheet);
    EXPECT(false);
  } catch (const cues::BadSheet &bad) {
    EXPECT(bad.why.mistake == cuecaller_Mistake_machine_has_unknown_kind);
    EXPECT(bad.why.index == play::suppon);
  }
}

// The library aborts on a value that its types can't hold, so the wrapper has to find those first.
static void a_damaged_sheet_is_played_or_thrown() {
  cues::Sheet sheet = play::sheet();
  auto damage = [&](auto &item) {
    for (unsigned char &byte : std::span(reinterpret_cast<unsigned char *>(&item), sizeof item)) {
      unsigned char was = byte;
      for (unsigned char value : {0, 1, 4, 0x7f, 0x80, 0xff}) {
        byte = value;
        try {
          cues::Simulator(sheet).step();
        } catch (const cues::BadSheet &) {
        }
      }
      byte = was;
    }
  };

  for (auto &operator_ : sheet.operators) damage(operator_);
  for (auto &machine : sheet.machines) damage(machine);
  for (auto &clash : sheet.clashes) damage(clash);
  for (auto &mark : sheet.script) damage(mark);
  for (auto &cue : sheet.cues) damage(cue);
  for (auto &scene : sheet.scenes) {
    damage(scene.start);
    for (auto &machine : scene.machines) damage(machine);
  }
}

// A run of the play, which watches the simulated scenery and counts the calls.
struct Run {
  struct Record {
    int standbys = 0, goes = 0, skips = 0;
    uint32_t standby_ms = 0, go_ms = 0;
  };

  cues::Simulator stage{play::sheet()};
  std::vector<Record> records{stage.sheet.cues.size()};

  void wait(uint32_t ms) {
    for (uint32_t end_ms = stage.now_ms + ms; stage.now_ms < end_ms;) {
      for (const cues::Call &call : stage.step()) note(call);

      const auto &lift = stage.machines[play::great_lift];
      if (stage.machines[play::revolve].is_moving()) EXPECT(lift.position == 0 && !lift.is_moving());
      EXPECT(!(lift.is_moving() && stage.machines[play::suppon].is_moving()));
    }
  }

  void note(const cues::Call &call) {
    if (call.kind == cuecaller_Call_standby) {
      records[call.standby].standbys++;
      records[call.standby].standby_ms = stage.now_ms;
    } else if (call.kind == cuecaller_Call_go) {
      Record &record = records[call.go];
      EXPECT(record.standbys == 1 && stage.now_ms >= record.standby_ms + stage.answer_ms);
      record.goes++;
      record.go_ms = stage.now_ms;
    } else {
      EXPECT(call.kind == cuecaller_Call_skip);
      records[call.skip.cue].skips++;
    }
  }

  // Performs the marks from `first` up to `end`, taking this percentage of their planned time.
  void perform(size_t first, size_t end, uint32_t percent) {
    const auto &script = stage.sheet.script;
    for (size_t at = first; at < end; at++) {
      wait((script[at].planned_ms - (at == 0 ? 0 : script[at - 1].planned_ms)) * percent / 100);
      stage.perform(script[at].point);
    }
  }
};

static void operators_are_warned_in_time_at_any_steady_pace() {
  for (uint32_t percent : {50, 100, 200}) {
    Run run;
    const cues::Sheet &sheet = run.stage.sheet;
    run.perform(0, sheet.script.size(), percent);
    run.wait(30'000);
    for (size_t cue = 0; cue < sheet.cues.size(); cue++) {
      EXPECT(run.stage.caller.status(cue).kind == cuecaller_Status_done);
      if (sheet.cues[cue].point.line <= 2) continue;  // It takes two lines to measure the pace.

      uint32_t wanted = sheet.operators[sheet.machines[sheet.cues[cue].machine].operator_].warning_ms;
      EXPECT(run.records[cue].go_ms - run.records[cue].standby_ms >= wanted);
    }
  }
}

static void every_skip_leaves_the_last_scene_set() {
  const auto script = play::sheet().script;
  for (uint32_t answer_ms : {100, 25'000}) {
    for (size_t from = 0; from < script.size(); from++) {
      for (size_t to = from + 1; to < script.size(); to++) {
        if (script[to].point.beat != 0) continue;

        Run run;
        run.stage.answer_ms = answer_ms;
        run.perform(0, from, 100);
        run.perform(to, script.size(), 100);
        run.wait(120'000);
        for (const Run::Record &record : run.records) EXPECT(record.goes + record.skips == 1);
        EXPECT(run.stage.machines[play::revolve].position == 240);
        EXPECT(run.stage.machines[play::great_lift].position == 1200);
        EXPECT(run.stage.machines[play::curtain].position == play::closed);
      }
    }
  }
}

// Runs frames until the stage is called set, and returns how many goes that took.
static size_t run_reset(cues::Simulator &stage) {
  size_t goes = 0;
  for (int frame = 0; frame < 1000; frame++) {
    for (const cues::Call &call : stage.step()) {
      if (call.kind == cuecaller_Call_stage_set) return goes;
      goes += call.kind == cuecaller_Call_go;
    }
  }
  EXPECT(false);
}

static void a_reset_survives_a_slip_during_its_turn() {
  using Numbers = std::vector<int64_t>;
  cues::Simulator stage(play::sheet());
  EXPECT(is_refused(cuecaller_Refusal_machine_not_at_rest, [&] { stage.new_take(5); }));
  stage.step();
  EXPECT(stage.new_take(5) == (Numbers{8, 9}));
  EXPECT(stage.caller.movement(8).machine == play::revolve);
  EXPECT(stage.caller.movement(8).target == 120);
  EXPECT(stage.caller.waiting_for() == (Numbers{play::revolve, play::curtain}));

  while (stage.machines[play::revolve].position < 60) stage.step();
  stage.machines[play::great_lift].target = -100;
  stage.step();
  EXPECT(stage.caller.status(8).kind == cuecaller_Status_stopped);
  EXPECT(is_refused(cuecaller_Refusal_movement_under_way, [&] { stage.new_take(5); }));

  stage.machines[play::great_lift].target = play::level;
  EXPECT(run_reset(stage) == 0 && stage.machines[play::revolve].position == 120);
  EXPECT(stage.caller.waiting_for().empty());
}

static void a_slow_answer_does_not_reach_the_next_take() {
  cues::Simulator stage(one_turn());
  EXPECT(stage.step().size() == 1);
  while (stage.now_ms < stage.answer_ms) stage.step();

  EXPECT(stage.new_take(1).empty() && run_reset(stage) == 0);
  stage.perform({1, 0});
  EXPECT(stage.step().empty() && stage.caller.why_held(0)->kind == cuecaller_Hold_unanswered);
}

// Runs frames until there's a call of this kind, and returns how long that took.
static uint32_t ms_until(cues::Simulator &stage, int kind) {
  uint32_t start_ms = stage.now_ms;
  for (int frame = 0; frame < 1000; frame++) {
    for (const cues::Call &call : stage.step()) {
      if (call.kind == kind) return stage.now_ms - start_ms;
    }
  }
  EXPECT(false);
}

static void a_slow_answer_lapses_only_if_its_machine_changes_hands() {
  struct Case {
    int64_t machine, operator_;
    uint32_t go_ms;
  };

  // The first answer is 1 second away. A relief is warned in the next frame, and takes 2 seconds.
  for (auto [machine, operator_, go_ms] : {Case{0, 1, 2100}, Case{0, 0, 1000}, Case{1, 1, 1000}}) {
    cues::Sheet sheet = one_turn();
    sheet.operators.push_back({.warning_ms = 5000});
    sheet.machines.push_back(
        {.kind = cuecaller_Kind_curtain, .operator_ = 0, .tolerance = 0, .opening = 0});
    cues::Simulator stage(sheet);
    stage.perform({1, 0});
    ms_until(stage, cuecaller_Call_standby);
    for (int frame = 0; frame < 10; frame++) stage.step();

    stage.hand_over(machine, operator_);
    EXPECT(stage.caller.who_works(machine) == operator_);
    EXPECT(ms_until(stage, cuecaller_Call_go) == go_ms);
  }
}

// The old operator's answer is on its way after 1 frame, and has been reported after 30.
static void the_relief_answers_for_a_stopped_turn() {
  for (int frames : {1, 30}) {
    cues::Simulator stage(play::sheet());
    stage.step();
    stage.new_take(5);
    while (stage.machines[play::revolve].position < 60) stage.step();
    stage.machines[play::great_lift].target = -100;
    ms_until(stage, cuecaller_Call_stop);
    for (int frame = 0; frame < frames; frame++) stage.step();

    stage.hand_over(play::revolve, play::curtain_hand);
    stage.machines[play::great_lift].target = play::level;
    EXPECT(ms_until(stage, cuecaller_Call_resume) == stage.answer_ms);
    EXPECT(run_reset(stage) == 0 && stage.machines[play::revolve].position == 120);
  }
}

// The play's theatre, with a turn to 180 on the only line, which is spoken at 40 seconds.
static cues::Sheet turn_at_40_seconds() {
  cues::Sheet sheet = play::sheet();
  sheet.script = {{{1, 0}, 40'000}};
  sheet.scenes.resize(1);
  sheet.cues = {{{1, 0}, play::revolve, 180}};
  return sheet;
}

static void a_turn_resumes_only_on_the_answer_to_its_last_stop() {
  using Times = std::vector<uint32_t>;
  cues::Simulator stage(turn_at_40_seconds());
  Times goes, stops, resumes;
  while (stage.now_ms < 60'000) {
    for (const cues::Call &call : stage.step()) {
      if (call.kind == cuecaller_Call_go) goes.push_back(stage.now_ms);
      if (call.kind == cuecaller_Call_stop) stops.push_back(stage.now_ms);
      if (call.kind == cuecaller_Call_resume) resumes.push_back(stage.now_ms);
    }

    if (stage.now_ms == 40'000) stage.perform({1, 0});
    if (stage.now_ms == 41'000) stage.machines[play::great_lift].target = -50;
    if (stage.now_ms == 42'900) stage.machines[play::revolve].target += 4;
    if (stage.now_ms == 43'000) stage.machines[play::great_lift].target = play::level;
  }

  EXPECT(goes == Times{40'100} && stops == (Times{41'100, 43'000}) && resumes == Times{45'000});
  EXPECT(stage.machines[play::revolve].position == 180);
}

// A run that knows when each movement's operator was last asked: by a standby, a stop, or being
// handed the machine while it's stopped.
struct AskedRun {
  cues::Simulator stage;
  std::map<int64_t, uint32_t> asked_ms = {};
  int resumes = 0;

  void ask_if_stopped(int64_t machine) {
    for (auto &[cue, at_ms] : asked_ms) {
      bool is_stopped = stage.caller.status(cue).kind == cuecaller_Status_stopped;
      if (is_stopped && stage.caller.movement(cue).machine == machine) at_ms = stage.now_ms;
    }
  }

  // An answer that counts sooner than it should is an old one, and one that's later has been lost.
  void step() {
    for (const cues::Call &call : stage.step()) {
      if (call.kind == cuecaller_Call_standby) asked_ms[call.standby] = stage.now_ms;
      if (call.kind == cuecaller_Call_stop) ask_if_stopped(call.stop);
      resumes += call.kind == cuecaller_Call_resume;
    }

    for (auto [cue, at_ms] : asked_ms) {
      bool has_had_time = stage.now_ms >= at_ms + stage.answer_ms;
      switch (stage.caller.status(cue).kind) {
        case cuecaller_Status_standing_by:
        case cuecaller_Status_stopped: EXPECT(!has_had_time); break;
        case cuecaller_Status_ready:
        case cuecaller_Status_ready_to_resume:
        case cuecaller_Status_running: EXPECT(has_had_time); break;
      }
    }
  }
};

static void whatever_befalls_a_turn_each_answer_is_to_the_latest_call() {
  cues::Sheet sheet = turn_at_40_seconds();
  sheet.cues = {
      {{1, 0}, play::revolve, 40},
      {{1, 0}, play::curtain, play::open},
      {{1, 0}, play::revolve, 0},
  };

  int resumes = 0;
  for (uint32_t seed = 0; seed < 200; seed++) {
    std::mt19937 random(seed);
    AskedRun run{cues::Simulator(sheet)};
    cues::Simulator &stage = run.stage;
    stage.answer_ms = (1 + random() % 30) * stage.frame_ms;
    for (int frame = 0; frame < 1000; frame++) {
      run.step();
      switch (random() % 40) {
        case 0: stage.perform({1, 0}); break;
        case 1: stage.machines[play::great_lift].target = -50; break;
        case 2: case 3: stage.machines[play::great_lift].target = play::level; break;
        case 4: case 5: stage.machines[play::revolve].target += 4; break;
        case 6:
          stage.hand_over(play::revolve, !stage.caller.who_works(play::revolve));
          run.ask_if_stopped(play::revolve);
          break;
        case 7:
          try {
            stage.new_take(1);
          } catch (const cues::Refused &) {  // Something is under way or moving.
          }
      }
    }
    resumes += run.resumes;
  }
  EXPECT(resumes > 200);
}

// Far more than a day's programme: a line and a cue every 2 seconds, for over 5 hours.
constexpr uint32_t lines = 10'000;

static cues::Sheet long_show() {
  cues::Sheet sheet = play::sheet();
  sheet.script.clear();
  sheet.cues.clear();
  sheet.scenes.resize(1);
  for (uint32_t line = 1; line <= lines; line++) {
    sheet.script.push_back({{line, 0}, line * 2000});
    if (line % 10 == 0) sheet.scenes.push_back({{line, 0}, {play::revolve}});
    if (line % 3 == 1) sheet.cues.push_back({{line, 0}, play::revolve, int32_t(line % 360)});
    else sheet.cues.push_back({{line, 0}, play::great_lift, line % 3 == 2 ? play::below : 0});
  }
  return sheet;
}

static void a_long_show_can_be_skipped_through() {
  cues::Simulator stage(long_show());
  stage.step();  // This reports that the lift is level, so it needn't be brought back.
  stage.perform({lines, 0});
  size_t goes = 0, skips = 0;
  for (int frame = 0; frame < 1000; frame++) {
    for (const cues::Call &call : stage.step()) {
      goes += call.kind == cuecaller_Call_go;
      skips += call.kind == cuecaller_Call_skip;
    }
  }

  // The turn on the last line, and the one that sets its starting angle.
  EXPECT(goes == 2 && skips == lines - 2);
  EXPECT(stage.machines[play::revolve].position == lines % 360);
}

// Each turn is behind a curtain, and each line has a beat that's dropped.
static void a_long_show_keeps_its_curtain_and_its_late_cues() {
  cues::Sheet sheet = turn_at_40_seconds();
  sheet.machines[play::curtain].opening = play::open;
  sheet.clashes.push_back({play::curtain, play::revolve});
  sheet.script.clear();
  sheet.cues.clear();
  for (uint32_t line = 1; line <= lines; line++) {
    for (uint32_t beat : {0, 1}) sheet.script.push_back({{line, beat}, line * 20'000});
    sheet.cues.push_back({{line, 0}, play::curtain, play::closed});
    sheet.cues.push_back({{line, 0}, play::revolve, int32_t(line % 360)});
    sheet.cues.push_back({{line, 0}, play::curtain, play::open});
  }
  sheet.script.push_back({{lines + 1, 0}, lines * 20'000});

  cues::Simulator stage(sheet);
  stage.step();
  for (uint32_t line = 1; line <= 100; line++) stage.perform({line, 0});
  for (const cues::Call &call : stage.step()) EXPECT(call.kind == cuecaller_Call_standby);

  stage.perform({lines + 1, 0});
  std::vector<int64_t> goes;
  for (int frame = 0; frame < 300; frame++) {
    for (const cues::Call &call : stage.step()) {
      if (call.kind == cuecaller_Call_go) goes.push_back(call.go);
    }
  }

  EXPECT(goes == (std::vector<int64_t>{3 * lines - 3, 3 * lines - 2, 3 * lines - 1}));
}

static void a_long_show_can_be_taken_from_either_end() {
  cues::Simulator stage(long_show());
  stage.step();
  for (int round = 0; round < 10; round++) {
    // Line 9997 turns the revolve, and line 9998 lowers the lift.
    EXPECT(stage.new_take(9999).size() == 2 && run_reset(stage) == 2);
    EXPECT(stage.machines[play::revolve].position == 9997 % 360);
    EXPECT(stage.machines[play::great_lift].position == play::below);

    EXPECT(stage.new_take(0).front() == lines + round * 4 + 2 && run_reset(stage) == 2);
    for (const auto &machine : stage.machines) EXPECT(machine.position == 0);
  }
}

// An operator who wants a day's warning is on standby for every turn at once.
static void a_long_show_can_change_hands() {
  cues::Sheet sheet = long_show();
  sheet.operators.push_back({.warning_ms = 86'400'000});
  cues::Simulator stage(sheet);
  auto turns_warned = [&] {
    return std::ranges::count_if(stage.step(), [&](const cues::Call &call) {
      EXPECT(call.kind == cuecaller_Call_standby);
      return stage.caller.movement(call.standby).machine == play::revolve;
    });
  };

  stage.step();
  for (int round = 0; round < 10; round++) {
    stage.hand_over(play::revolve, sheet.operators.size() - 1);
    EXPECT(turns_warned() == lines / 3 + 1);

    // Only the turns on lines 1, 4 and 7 are within 15 seconds.
    stage.hand_over(play::revolve, play::revolve_crew);
    EXPECT(turns_warned() == 3);
  }
}

// Line 1 has 10,000 beats, each with a cue. Half are struck, and then struck again after the line is
// repeated. Only one more follows.
static void a_long_roll_of_beats_can_be_repeated_and_dropped() {
  constexpr uint32_t beats = 10'000, struck_ms = 600'000, line_2_ms = 1'100'000;
  cues::Sheet sheet = one_turn();
  sheet.cues.clear();
  for (uint32_t beat = 1; beat <= beats; beat++) {
    sheet.script.push_back({{1, beat}, 10'000 + beat * 100});
    sheet.cues.push_back({{1, beat}, 0, 90});
  }
  sheet.script.push_back({{2, 0}, line_2_ms});
  sheet.cues.push_back({{2, 0}, 0, 180});

  cues::Caller caller(sheet);
  auto strike = [&](uint32_t count, cuecaller_Progress progress) {
    while (count-- > 0) EXPECT(caller.report_beat(struck_ms) == progress);
  };

  caller.report_line(10'000, 1);
  strike(beats / 2, cuecaller_Progress_advanced);
  EXPECT(caller.report_line(struck_ms, 1) == cuecaller_Progress_ignored);
  strike(beats / 2, cuecaller_Progress_ignored);
  strike(1, cuecaller_Progress_advanced);

  EXPECT(caller.calls(line_2_ms - 15'001).size() == beats);
  auto calls = caller.calls(line_2_ms - 15'000);
  EXPECT(calls.size() == 1 && calls[0].kind == cuecaller_Call_standby && calls[0].standby == beats);
}

int main() {
  a_cue_runs_after_the_sheet_is_freed();
  a_repeated_stop_needs_another_answer();
  mistakes_are_thrown();
  a_damaged_sheet_is_played_or_thrown();
  a_machine_of_no_known_kind_is_a_bad_sheet();
  operators_are_warned_in_time_at_any_steady_pace();
  every_skip_leaves_the_last_scene_set();
  a_reset_survives_a_slip_during_its_turn();
  a_slow_answer_does_not_reach_the_next_take();
  a_slow_answer_lapses_only_if_its_machine_changes_hands();
  the_relief_answers_for_a_stopped_turn();
  whatever_befalls_a_turn_each_answer_is_to_the_latest_call();
  a_turn_resumes_only_on_the_answer_to_its_last_stop();
  a_long_show_can_be_skipped_through();
  a_long_show_keeps_its_curtain_and_its_late_cues();
  a_long_show_can_be_taken_from_either_end();
  a_long_show_can_change_hands();
  a_long_roll_of_beats_can_be_repeated_and_dropped();
  std::puts("The C++ tests passed.");
}
