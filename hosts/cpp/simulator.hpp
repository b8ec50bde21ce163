// A small stage simulator. It keeps the clock, plays the actors and the crew, and moves the scenery.
#pragma once

#include <algorithm>
#include <cstdlib>

#include "cue_caller.hpp"

namespace cues {

class Simulator {
 public:
  static constexpr uint32_t frame_ms = 100;

  struct Machine {
    int32_t position = 0;
    int32_t target = 0;
    // The cue or reset movement that last set it going.
    std::optional<int64_t> cue = std::nullopt;
    bool is_moving() const { return position != target; }
  };

  Sheet sheet;
  Caller caller;
  // Setting a machine's target moves it as if by hand.
  std::vector<Machine> machines;
  uint32_t now_ms = 0;
  // How long the operators take to answer.
  uint32_t answer_ms = 2000;

  explicit Simulator(const Sheet &sheet) : sheet(sheet), caller(sheet) {
    for (const auto &each : sheet.machines) machines.push_back({each.opening, each.opening});
  }

  // An actor speaks a line, or the clappers are struck.
  cuecaller_Progress perform(cuecaller_Point point) {
    return point.beat == 0 ? caller.report_line(now_ms, point.line) : caller.report_beat(now_ms);
  }

  // The stage manager asks for a take. The answers that are on their way belong to the old one.
  std::vector<int64_t> new_take(uint32_t line) {
    std::vector<int64_t> reset = caller.new_take(line);
    answers.clear();
    return reset;
  }

  // The stage manager hands a machine over. The old operator's answers that are on their way lapse,
  // and the relief is told of a stopped movement, since no call will name it.
  void hand_over(int64_t machine, int64_t operator_) {
    int64_t relieved = caller.who_works(machine);
    caller.hand_over(machine, operator_);
    if (operator_ == relieved) return;

    std::erase_if(answers, [&](const Answer &answer) {
      return caller.movement(answer.cue).machine == machine;
    });
    answer_if_stopped(machine);
  }

  // Runs one frame, and returns what the crew was told in it.
  std::vector<Call> step() {
    now_ms += frame_ms;
    for (size_t index = 0; index < machines.size(); index++) {
      move(index);
      caller.report_position(index, machines[index].position, machines[index].is_moving());
    }

    for (const Answer &answer : answers) {
      if (answer.at_ms <= now_ms) caller.report_ready(answer.operator_, answer.cue);
    }
    std::erase_if(answers, [&](const Answer &answer) { return answer.at_ms <= now_ms; });

    std::vector<Call> calls = caller.calls(now_ms);
    for (const Call &call : calls) obey(call);
    return calls;
  }

 private:
  struct Answer {
    int64_t operator_;
    int64_t cue;
    uint32_t at_ms;
  };

  std::vector<Answer> answers;

  // In a frame, a revolve turns 2 degrees, a lift moves 50 mm, and a curtain moves 4% of the way.
  void move(size_t index) {
    cuecaller_Kind kind = sheet.machines[index].kind;
    int32_t speed = kind == cuecaller_Kind_revolve ? 2 : kind == cuecaller_Kind_curtain ? 4 : 50;
    Machine &machine = machines[index];
    machine.position += std::clamp(machine.target - machine.position, -speed, speed);
  }

  void obey(const Call &call) {
    switch (call.kind) {
      case cuecaller_Call_standby: return answer_soon(call.standby);
      case cuecaller_Call_go: return start(call.go);
      case cuecaller_Call_resume: return start(call.resume);
      case cuecaller_Call_stop: return stop(call.stop);
      case cuecaller_Call_skip: return;
      case cuecaller_Call_stage_set: return;
    }
  }

  void answer_soon(int64_t cue) {
    answers.push_back({caller.who_works(caller.movement(cue).machine), cue, now_ms + answer_ms});
  }

  // The operator answers afresh for a stopped movement. An answer for it that's still on its way is
  // to an earlier stop, and the library would take it for a new one.
  void answer_if_stopped(int64_t machine) {
    std::optional<int64_t> cue = machines[machine].cue;
    if (!cue || caller.status(*cue).kind != cuecaller_Status_stopped) return;

    std::erase_if(answers, [&](const Answer &answer) { return answer.cue == *cue; });
    answer_soon(*cue);
  }

  void start(int64_t cue) {
    cuecaller_Movement movement = caller.movement(cue);
    machines[movement.machine].target = movement.target;
    machines[movement.machine].cue = cue;
  }

  void stop(int64_t revolve) {
    machines[revolve].target = machines[revolve].position;
    answer_if_stopped(revolve);
  }
};

}  // namespace cues
