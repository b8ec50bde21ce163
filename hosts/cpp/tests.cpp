// Tests the built library from C++.
#include <cstdio>
#include <cstdlib>
#include <functional>
#include <map>
#include <random>
#include <span>

#include "play.hpp"
#include "simulator.hpp"

#define EXPECT(condition)                                             \
  do {                                                                \
    if (!(condition)) {                                               \
      std::printf("FAILED at line %d: %s\n", __LINE__, #condition);   \
      std::exit(1);                                                   \
    }                                                                 \
  } while (false)

template <class Action>
static bool is_refused(cuecaller_Refusal why, Action action) {
  try {
    action();
  } catch (const cues::Refused &refused) {
    return refused.why == why;
  }
  return false;
}

using Numbers = std::vector<int64_t>;

// The calls of some frames, and when each came.
struct Log {
  struct Entry {
    uint32_t at_ms;
    cues::Call call;
  };

  std::vector<Entry> entries;

  size_t count(int kind) const {
    return std::ranges::count(entries, kind, [](const Entry &entry) { return entry.call.kind; });
  }

  bool has_only(int kind) const { return count(kind) == entries.size(); }

  bool is_just(int kind, uint32_t at_ms) const {
    return entries.size() == 1 && has_only(kind) && entries[0].at_ms == at_ms;
  }

  Numbers goes() const {
    Numbers cues;
    for (const Entry &entry : entries) {
      if (entry.call.kind == cuecaller_Call_go) cues.push_back(entry.call.go);
    }
    return cues;
  }
};

// A simulator with the tests' one loop over frames and calls. A test that checks every call, or
// every frame, overrides `hear` or `check_frame`.
struct Run : cues::Simulator {
  using Simulator::Simulator;
  using Condition = std::function<bool(const Log &)>;

  virtual void hear(const cues::Call &) {}
  virtual void check_frame() {}

  // Runs frames for this long, or only until `is_over` holds.
  Log wait(uint32_t ms, Condition is_over = nullptr) {
    Log log;
    for (uint32_t end_ms = now_ms + ms; now_ms < end_ms && !(is_over && is_over(log));) {
      for (const cues::Call &call : step()) {
        log.entries.push_back({now_ms, call});
        hear(call);
      }
      check_frame();
    }
    return log;
  }

  // Fails if it takes more than 100 seconds.
  Log wait_until(Condition is_over) {
    Log log = wait(100'000, is_over);
    EXPECT(is_over(log));
    return log;
  }

  Log wait_for_call(int kind) {
    return wait_until([&](const Log &log) { return log.count(kind) > 0; });
  }

  // Waits for a call of this kind, and returns how long that took.
  uint32_t ms_until(int kind) {
    uint32_t start_ms = now_ms;
    wait_for_call(kind);
    return now_ms - start_ms;
  }

  // Waits for the stage to be called set, and returns how many goes that took.
  size_t finish_reset() { return wait_for_call(cuecaller_Call_stage_set).goes().size(); }
};

static cues::Sheet one_turn() {
  return {
      .operators = {{.warning_ms = 15'000}},
      .machines = {{.kind = cuecaller_Kind_revolve, .operator_ = 0, .tolerance = 1, .opening = 0}},
      .clashes = {},
      .script = {{.point = {1, 0}, .planned_ms = 10'000}},
      .scenes = {{.start = {0, 0}, .machines = {0}}},
      .cues = {{.point = {1, 0}, .machine = 0, .target = 180}},
  };
}

static void a_cue_runs_after_the_sheet_is_freed() {
  cues::Caller caller(one_turn());
  caller.report_position(0, 0, false);
  auto calls = caller.calls(0);
  EXPECT(calls.size() == 1 && calls[0].kind == cuecaller_Call_standby && calls[0].standby == 0);

  EXPECT(caller.report_line(9000, 1) == cuecaller_Progress_advanced);
  EXPECT(caller.calls(9000).empty() && caller.why_held(0)->kind == cuecaller_Hold_unanswered);
  caller.report_ready(0, 0);
  calls = caller.calls(9500);
  EXPECT(calls.size() == 1 && calls[0].kind == cuecaller_Call_go && calls[0].go == 0);
  EXPECT(!caller.why_held(0) && caller.pace_percent() == 100);

  caller.report_not_ready(0, 0);
  caller.cut(0);
  EXPECT(caller.status(0).kind == cuecaller_Status_abandoned);
}

static void a_repeated_stop_needs_another_answer() {
  cues::Sheet sheet = one_turn();
  sheet.machines.push_back(
      {.kind = cuecaller_Kind_edge_lift, .operator_ = 0, .tolerance = 0, .opening = 0});
  cues::Caller caller(sheet);
  auto only_call_is = [&](auto kind) {
    auto calls = caller.calls(0);
    return calls.size() == 1 && calls[0].kind == kind;
  };

  for (int machine : {0, 1}) caller.report_position(machine, 0, false);
  caller.report_line(0, 1);
  EXPECT(only_call_is(cuecaller_Call_standby));
  caller.report_ready(0, 0);
  EXPECT(only_call_is(cuecaller_Call_go));

  caller.report_position(0, 30, true);
  caller.report_position(1, -40, false);
  EXPECT(only_call_is(cuecaller_Call_stop));
  caller.report_ready(0, 0);
  EXPECT(only_call_is(cuecaller_Call_stop));

  caller.report_position(0, 35, false);
  caller.report_position(1, 0, false);
  EXPECT(caller.calls(0).empty() && caller.why_held(0)->kind == cuecaller_Hold_unanswered);
  caller.report_ready(0, 0);
  EXPECT(only_call_is(cuecaller_Call_resume));
}

static void mistakes_are_thrown() {
  cues::Caller caller(one_turn());
  EXPECT(is_refused(cuecaller_Refusal_no_standby_yet, [&] { caller.report_ready(0, 0); }));
  EXPECT(is_refused(cuecaller_Refusal_unknown_cue, [&] { caller.status(INT64_MIN); }));
  EXPECT(is_refused(cuecaller_Refusal_unknown_cue, [&] { caller.why_held(INT64_MAX); }));
  EXPECT(is_refused(cuecaller_Refusal_unknown_line, [&] { caller.report_line(0, UINT32_MAX); }));
  EXPECT(is_refused(cuecaller_Refusal_unknown_machine, [&] { caller.who_works(INT64_MIN); }));
  EXPECT(is_refused(cuecaller_Refusal_unknown_machine, [&] { caller.hand_over(INT64_MAX, 1); }));
  EXPECT(is_refused(cuecaller_Refusal_unknown_operator, [&] { caller.hand_over(0, INT64_MIN); }));
  caller.report_beat(UINT32_MAX);
  EXPECT(is_refused(cuecaller_Refusal_clock_went_back, [&] { caller.report_beat(0); }));
  caller.calls(0);  // This sets the clock back.
  EXPECT(caller.report_line(0, 1) == cuecaller_Progress_advanced);

  try {
    cues::Caller empty(cues::Sheet{});
    EXPECT(false);
  } catch (const cues::BadSheet &bad) {
    EXPECT(bad.why.mistake == cuecaller_Mistake_no_scene_at_top);
  }
}

static void a_machine_of_no_known_kind_is_a_bad_sheet() {
  cues::Sheet sheet = play::sheet();
  sheet.machines[play::suppon].kind = cuecaller_Kind_curtain + 1;
  try {
    cues::Caller caller(sheet);
    EXPECT(false);
  } catch (const cues::BadSheet &bad) {
    EXPECT(bad.why.mistake == cuecaller_Mistake_machine_has_unknown_kind);
    EXPECT(bad.why.index == play::suppon);
  }
}

// The library aborts on a value that its types can't hold, so the wrapper has to find those first.
static void a_damaged_sheet_is_played_or_thrown() {
  cues::Sheet sheet = play::sheet();
  auto damage = [&](auto &item) {
    for (unsigned char &byte : std::span(reinterpret_cast<unsigned char *>(&item), sizeof item)) {
      unsigned char was = byte;
      for (unsigned char value : {0, 1, 4, 0x7f, 0x80, 0xff}) {
        byte = value;
        try {
          cues::Simulator(sheet).step();
        } catch (const cues::BadSheet &) {
        }
      }
      byte = was;
    }
  };

  for (auto &operator_ : sheet.operators) damage(operator_);
  for (auto &machine : sheet.machines) damage(machine);
  for (auto &clash : sheet.clashes) damage(clash);
  for (auto &mark : sheet.script) damage(mark);
  for (auto &cue : sheet.cues) damage(cue);
  for (auto &scene : sheet.scenes) {
    damage(scene.start);
    for (auto &machine : scene.machines) damage(machine);
  }
}

// A run of the play, which watches the simulated scenery and counts each cue's calls.
struct PlayRun : Run {
  struct Record {
    int standbys = 0, goes = 0, skips = 0;
    uint32_t standby_ms = 0, go_ms = 0;
  };

  std::vector<Record> records{sheet.cues.size()};

  PlayRun() : Run(play::sheet()) {}

  void hear(const cues::Call &call) override {
    if (call.kind == cuecaller_Call_standby) {
      records[call.standby].standbys++;
      records[call.standby].standby_ms = now_ms;
    } else if (call.kind == cuecaller_Call_go) {
      Record &record = records[call.go];
      EXPECT(record.standbys == 1 && now_ms >= record.standby_ms + answer_ms);
      record.goes++;
      record.go_ms = now_ms;
    } else {
      EXPECT(call.kind == cuecaller_Call_skip);
      records[call.skip.cue].skips++;
    }
  }

  void check_frame() override {
    const Machine &lift = machines[play::great_lift];
    if (machines[play::revolve].is_moving()) EXPECT(lift.position == 0 && !lift.is_moving());
    EXPECT(!(lift.is_moving() && machines[play::suppon].is_moving()));
  }

  // Performs the marks from `first` up to `end`, taking this percentage of their planned time.
  void perform_marks(size_t first, size_t end, uint32_t percent) {
    const auto &script = sheet.script;
    for (size_t at = first; at < end; at++) {
      wait((script[at].planned_ms - (at == 0 ? 0 : script[at - 1].planned_ms)) * percent / 100);
      perform(script[at].point);
    }
  }
};

static void operators_are_warned_in_time_at_any_steady_pace() {
  for (uint32_t percent : {50, 100, 200}) {
    PlayRun run;
    const cues::Sheet &sheet = run.sheet;
    run.perform_marks(0, sheet.script.size(), percent);
    run.wait(30'000);
    for (size_t cue = 0; cue < sheet.cues.size(); cue++) {
      EXPECT(run.caller.status(cue).kind == cuecaller_Status_done);
      if (sheet.cues[cue].point.line <= 2) continue;  // It takes two lines to measure the pace.

      uint32_t wanted = sheet.operators[sheet.machines[sheet.cues[cue].machine].operator_].warning_ms;
      EXPECT(run.records[cue].go_ms - run.records[cue].standby_ms >= wanted);
    }
  }
}

static void every_skip_leaves_the_last_scene_set() {
  const auto script = play::sheet().script;
  for (uint32_t answer_ms : {100, 25'000}) {
    for (size_t from = 0; from < script.size(); from++) {
      for (size_t to = from + 1; to < script.size(); to++) {
        if (script[to].point.beat != 0) continue;

        PlayRun run;
        run.answer_ms = answer_ms;
        run.perform_marks(0, from, 100);
        run.perform_marks(to, script.size(), 100);
        run.wait(120'000);
        for (const PlayRun::Record &record : run.records) EXPECT(record.goes + record.skips == 1);
        EXPECT(run.machines[play::revolve].position == 240);
        EXPECT(run.machines[play::great_lift].position == 1200);
        EXPECT(run.machines[play::curtain].position == play::closed);
      }
    }
  }
}

// Slips the great lift once a reset's turn to 120 is half done.
static void slip_during_turn(Run &stage) {
  stage.wait_until([&](const Log &) { return stage.machines[play::revolve].position >= 60; });
  stage.machines[play::great_lift].target = -100;
}

static void a_reset_survives_a_slip_during_its_turn() {
  Run stage(play::sheet());
  EXPECT(is_refused(cuecaller_Refusal_machine_not_at_rest, [&] { stage.new_take(5); }));
  stage.step();
  EXPECT(stage.new_take(5) == (Numbers{8, 9}));
  EXPECT(stage.caller.movement(8).machine == play::revolve);
  EXPECT(stage.caller.movement(8).target == 120);
  EXPECT(stage.caller.waiting_for() == (Numbers{play::revolve, play::curtain}));

  slip_during_turn(stage);
  stage.step();
  EXPECT(stage.caller.status(8).kind == cuecaller_Status_stopped);
  EXPECT(is_refused(cuecaller_Refusal_movement_under_way, [&] { stage.new_take(5); }));

  stage.machines[play::great_lift].target = play::level;
  EXPECT(stage.finish_reset() == 0 && stage.machines[play::revolve].position == 120);
  EXPECT(stage.caller.waiting_for().empty());
}

static void a_slow_answer_does_not_reach_the_next_take() {
  Run stage(one_turn());
  EXPECT(stage.step().size() == 1);
  stage.wait(stage.answer_ms - stage.now_ms);

  EXPECT(stage.new_take(1).empty() && stage.finish_reset() == 0);
  stage.perform({1, 0});
  EXPECT(stage.step().empty() && stage.caller.why_held(0)->kind == cuecaller_Hold_unanswered);
}

static void a_slow_answer_lapses_only_if_its_machine_changes_hands() {
  struct Case {
    int64_t machine, operator_;
    uint32_t go_ms;
  };

  // The first answer is 1 second away. A relief is warned in the next frame, and takes 2 seconds.
  for (auto [machine, operator_, go_ms] : {Case{0, 1, 2100}, Case{0, 0, 1000}, Case{1, 1, 1000}}) {
    cues::Sheet sheet = one_turn();
    sheet.operators.push_back({.warning_ms = 5000});
    sheet.machines.push_back(
        {.kind = cuecaller_Kind_curtain, .operator_ = 0, .tolerance = 0, .opening = 0});
    Run stage(sheet);
    stage.perform({1, 0});
    stage.wait_for_call(cuecaller_Call_standby);
    stage.wait(1000);

    stage.hand_over(machine, operator_);
    EXPECT(stage.caller.who_works(machine) == operator_);
    EXPECT(stage.ms_until(cuecaller_Call_go) == go_ms);
  }
}

// The old operator's answer is on its way after 1 frame, and has been reported after 30.
static void the_relief_answers_for_a_stopped_turn() {
  for (int frames : {1, 30}) {
    Run stage(play::sheet());
    stage.step();
    stage.new_take(5);
    slip_during_turn(stage);
    stage.wait_for_call(cuecaller_Call_stop);
    stage.wait(frames * stage.frame_ms);

    stage.hand_over(play::revolve, play::curtain_hand);
    stage.machines[play::great_lift].target = play::level;
    EXPECT(stage.ms_until(cuecaller_Call_resume) == stage.answer_ms);
    EXPECT(stage.finish_reset() == 0 && stage.machines[play::revolve].position == 120);
  }
}

// The play's theatre, with a turn to 180 on the only line, which is spoken at 40 seconds.
static cues::Sheet turn_at_40_seconds() {
  cues::Sheet sheet = play::sheet();
  sheet.script = {{{1, 0}, 40'000}};
  sheet.scenes.resize(1);
  sheet.cues = {{{1, 0}, play::revolve, 180}};
  return sheet;
}

static void a_turn_resumes_only_on_the_answer_to_its_last_stop() {
  Run stage(turn_at_40_seconds());
  EXPECT(stage.wait(40'000).has_only(cuecaller_Call_standby));
  stage.perform({1, 0});
  EXPECT(stage.wait(1000).is_just(cuecaller_Call_go, 40'100));
  stage.machines[play::great_lift].target = -50;
  EXPECT(stage.wait(1900).is_just(cuecaller_Call_stop, 41'100));
  stage.machines[play::revolve].target += 4;
  EXPECT(stage.wait(100).is_just(cuecaller_Call_stop, 43'000));
  stage.machines[play::great_lift].target = play::level;
  EXPECT(stage.wait(17'000).is_just(cuecaller_Call_resume, 45'000));
  EXPECT(stage.machines[play::revolve].position == 180);
}

// A run that knows when each movement's operator was last asked: by a standby, a stop, or being
// handed the machine while it's stopped.
struct AskedRun : Run {
  using Run::Run;

  std::map<int64_t, uint32_t> asked_ms;

  void ask_if_stopped(int64_t machine) {
    for (auto &[cue, at_ms] : asked_ms) {
      bool is_stopped = caller.status(cue).kind == cuecaller_Status_stopped;
      if (is_stopped && caller.movement(cue).machine == machine) at_ms = now_ms;
    }
  }

  void hear(const cues::Call &call) override {
    if (call.kind == cuecaller_Call_standby) asked_ms[call.standby] = now_ms;
    if (call.kind == cuecaller_Call_stop) ask_if_stopped(call.stop);
  }

  // An answer that counts sooner than it should is an old one, and one that's later has been lost.
  void check_frame() override {
    for (auto [cue, at_ms] : asked_ms) {
      bool has_had_time = now_ms >= at_ms + answer_ms;
      switch (caller.status(cue).kind) {
        case cuecaller_Status_standing_by:
        case cuecaller_Status_stopped: EXPECT(!has_had_time); break;
        case cuecaller_Status_ready:
        case cuecaller_Status_ready_to_resume:
        case cuecaller_Status_running: EXPECT(has_had_time); break;
      }
    }
  }
};

static void whatever_befalls_a_turn_each_answer_is_to_the_latest_call() {
  cues::Sheet sheet = turn_at_40_seconds();
  sheet.cues = {
      {{1, 0}, play::revolve, 40},
      {{1, 0}, play::curtain, play::open},
      {{1, 0}, play::revolve, 0},
  };

  int resumes = 0;
  for (uint32_t seed = 0; seed < 200; seed++) {
    std::mt19937 random(seed);
    AskedRun stage(sheet);
    stage.answer_ms = (1 + random() % 30) * stage.frame_ms;
    for (int frame = 0; frame < 1000; frame++) {
      resumes += stage.wait(stage.frame_ms).count(cuecaller_Call_resume);
      switch (random() % 40) {
        case 0: stage.perform({1, 0}); break;
        case 1: stage.machines[play::great_lift].target = -50; break;
        case 2: case 3: stage.machines[play::great_lift].target = play::level; break;
        case 4: case 5: stage.machines[play::revolve].target += 4; break;
        case 6:
          stage.hand_over(play::revolve, !stage.caller.who_works(play::revolve));
          stage.ask_if_stopped(play::revolve);
          break;
        case 7:
          try {
            stage.new_take(1);
          } catch (const cues::Refused &) {  // Something is under way or moving.
          }
      }
    }
  }
  EXPECT(resumes > 200);
}

// Far more than a day's programme: a line and a cue every 2 seconds, for over 5 hours.
constexpr uint32_t lines = 10'000;

static cues::Sheet long_show() {
  cues::Sheet sheet = play::sheet();
  sheet.script.clear();
  sheet.cues.clear();
  sheet.scenes.resize(1);
  for (uint32_t line = 1; line <= lines; line++) {
    sheet.script.push_back({{line, 0}, line * 2000});
    if (line % 10 == 0) sheet.scenes.push_back({{line, 0}, {play::revolve}});
    if (line % 3 == 1) sheet.cues.push_back({{line, 0}, play::revolve, int32_t(line % 360)});
    else sheet.cues.push_back({{line, 0}, play::great_lift, line % 3 == 2 ? play::below : 0});
  }
  return sheet;
}

static void a_long_show_can_be_skipped_through() {
  Run stage(long_show());
  stage.step();  // This reports that the lift is level, so it needn't be brought back.
  stage.perform({lines, 0});
  Log log = stage.wait(100'000);

  // The turn on the last line, and the one that sets its starting angle.
  EXPECT(log.goes().size() == 2 && log.count(cuecaller_Call_skip) == lines - 2);
  EXPECT(stage.machines[play::revolve].position == lines % 360);
}

// Each turn is behind a curtain, and each line has a beat that's dropped.
static void a_long_show_keeps_its_curtain_and_its_late_cues() {
  cues::Sheet sheet = turn_at_40_seconds();
  sheet.machines[play::curtain].opening = play::open;
  sheet.clashes.push_back({play::curtain, play::revolve});
  sheet.script.clear();
  sheet.cues.clear();
  for (uint32_t line = 1; line <= lines; line++) {
    for (uint32_t beat : {0, 1}) sheet.script.push_back({{line, beat}, line * 20'000});
    sheet.cues.push_back({{line, 0}, play::curtain, play::closed});
    sheet.cues.push_back({{line, 0}, play::revolve, int32_t(line % 360)});
    sheet.cues.push_back({{line, 0}, play::curtain, play::open});
  }
  sheet.script.push_back({{lines + 1, 0}, lines * 20'000});

  Run stage(sheet);
  stage.step();
  for (uint32_t line = 1; line <= 100; line++) stage.perform({line, 0});
  EXPECT(stage.wait(stage.frame_ms).has_only(cuecaller_Call_standby));

  stage.perform({lines + 1, 0});
  EXPECT(stage.wait(30'000).goes() == (Numbers{3 * lines - 3, 3 * lines - 2, 3 * lines - 1}));
}

static void a_long_show_can_be_taken_from_either_end() {
  Run stage(long_show());
  stage.step();
  for (int round = 0; round < 10; round++) {
    // Line 9997 turns the revolve, and line 9998 lowers the lift.
    EXPECT(stage.new_take(9999).size() == 2 && stage.finish_reset() == 2);
    EXPECT(stage.machines[play::revolve].position == 9997 % 360);
    EXPECT(stage.machines[play::great_lift].position == play::below);

    EXPECT(stage.new_take(0).front() == lines + round * 4 + 2 && stage.finish_reset() == 2);
    for (const auto &machine : stage.machines) EXPECT(machine.position == 0);
  }
}

// An operator who wants a day's warning is on standby for every turn at once.
static void a_long_show_can_change_hands() {
  cues::Sheet sheet = long_show();
  sheet.operators.push_back({.warning_ms = 86'400'000});
  Run stage(sheet);
  auto turns_warned = [&] {
    return std::ranges::count_if(stage.step(), [&](const cues::Call &call) {
      EXPECT(call.kind == cuecaller_Call_standby);
      return stage.caller.movement(call.standby).machine == play::revolve;
    });
  };

  stage.step();
  for (int round = 0; round < 10; round++) {
    stage.hand_over(play::revolve, sheet.operators.size() - 1);
    EXPECT(turns_warned() == lines / 3 + 1);

    // Only the turns on lines 1, 4 and 7 are within 15 seconds.
    stage.hand_over(play::revolve, play::revolve_crew);
    EXPECT(turns_warned() == 3);
  }
}

// Line 1 has 10,000 beats, each with a cue. Half are struck, and then struck again after the line is
// repeated. Only one more follows.
static void a_long_roll_of_beats_can_be_repeated_and_dropped() {
  constexpr uint32_t beats = 10'000, struck_ms = 600'000, line_2_ms = 1'100'000;
  cues::Sheet sheet = one_turn();
  sheet.cues.clear();
  for (uint32_t beat = 1; beat <= beats; beat++) {
    sheet.script.push_back({{1, beat}, 10'000 + beat * 100});
    sheet.cues.push_back({{1, beat}, 0, 90});
  }
  sheet.script.push_back({{2, 0}, line_2_ms});
  sheet.cues.push_back({{2, 0}, 0, 180});

  cues::Caller caller(sheet);
  auto strike = [&](uint32_t count, cuecaller_Progress progress) {
    while (count-- > 0) EXPECT(caller.report_beat(struck_ms) == progress);
  };

  caller.report_line(10'000, 1);
  strike(beats / 2, cuecaller_Progress_advanced);
  EXPECT(caller.report_line(struck_ms, 1) == cuecaller_Progress_ignored);
  strike(beats / 2, cuecaller_Progress_ignored);
  strike(1, cuecaller_Progress_advanced);

  EXPECT(caller.calls(line_2_ms - 15'001).size() == beats);
  auto calls = caller.calls(line_2_ms - 15'000);
  EXPECT(calls.size() == 1 && calls[0].kind == cuecaller_Call_standby && calls[0].standby == beats);
}

int main() {
  a_cue_runs_after_the_sheet_is_freed();
  a_repeated_stop_needs_another_answer();
  mistakes_are_thrown();
  a_damaged_sheet_is_played_or_thrown();
  a_machine_of_no_known_kind_is_a_bad_sheet();
  operators_are_warned_in_time_at_any_steady_pace();
  every_skip_leaves_the_last_scene_set();
  a_reset_survives_a_slip_during_its_turn();
  a_slow_answer_does_not_reach_the_next_take();
  a_slow_answer_lapses_only_if_its_machine_changes_hands();
  the_relief_answers_for_a_stopped_turn();
  whatever_befalls_a_turn_each_answer_is_to_the_latest_call();
  a_turn_resumes_only_on_the_answer_to_its_last_stop();
  a_long_show_can_be_skipped_through();
  a_long_show_keeps_its_curtain_and_its_late_cues();
  a_long_show_can_be_taken_from_either_end();
  a_long_show_can_change_hands();
  a_long_roll_of_beats_can_be_repeated_and_dropped();
  std::puts("The C++ tests passed.");
}
