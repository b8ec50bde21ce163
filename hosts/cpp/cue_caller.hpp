// A C++ face for the generated header. It frees what the library makes, and throws what it refuses.
#pragma once

#include <memory>
#include <optional>
#include <stdexcept>
#include <string>
#include <type_traits>
#include <vector>

#include "cuecaller.h"

namespace cues {

using Call = cuecaller_Call;

struct Scene {
  cuecaller_Point start;
  std::vector<int64_t> machines;
};

// cuecaller.h describes each part.
struct Sheet {
  std::vector<cuecaller_Operator> operators;
  std::vector<cuecaller_Machine> machines;
  std::vector<cuecaller_Clash> clashes;
  std::vector<cuecaller_Mark> script;
  std::vector<Scene> scenes;
  std::vector<cuecaller_Cue> cues;
};

struct BadSheet : std::runtime_error {
  cuecaller_BadSheet why;
  explicit BadSheet(cuecaller_BadSheet why)
      : runtime_error("cuecaller_Mistake " + std::to_string(why.mistake) + " at index " +
                      std::to_string(why.index)),
        why(why) {}
};

struct Refused : std::runtime_error {
  cuecaller_Refusal why;
  explicit Refused(cuecaller_Refusal why)
      : runtime_error("cuecaller_Refusal " + std::to_string(why)), why(why) {}
};

// One run of a show, with any number of takes. Use it from one thread at a time.
class Caller {
 public:
  // The library keeps its own copy of the sheet.
  explicit Caller(const Sheet &sheet) {
    // The library would abort on a kind that isn't in its enum.
    for (size_t index = 0; index < sheet.machines.size(); index++) {
      if (sheet.machines[index].kind > cuecaller_Kind_curtain) {
        throw BadSheet({cuecaller_Mistake_machine_has_unknown_kind, int64_t(index)});
      }
    }

    std::vector<cuecaller_Scene> scenes;
    for (const Scene &scene : sheet.scenes) {
      scenes.push_back({scene.start, lend<cuecaller_IntList>(scene.machines)});
    }

    cuecaller_Sheet lent{
        .operators = lend<cuecaller_OperatorList>(sheet.operators),
        .machines = lend<cuecaller_MachineList>(sheet.machines),
        .clashes = lend<cuecaller_ClashList>(sheet.clashes),
        .script = lend<cuecaller_MarkList>(sheet.script),
        .scenes = lend<cuecaller_SceneList>(scenes),
        .cues = lend<cuecaller_CueList>(sheet.cues),
    };
    auto made = cuecaller_Caller_new(&lent);
    if (made.kind == cuecaller_CallerOrBadSheet_failed) throw BadSheet(made.failed);
    handle = made.ok;
  }

  Caller(const Caller &) = delete;
  Caller &operator=(const Caller &) = delete;
  ~Caller() { cuecaller_drop_Caller(&handle); }

  cuecaller_Progress report_line(uint32_t now_ms, uint32_t line) {
    return checked(cuecaller_Caller_report_line(&handle, now_ms, line)).ok;
  }

  cuecaller_Progress report_beat(uint32_t now_ms) {
    return checked(cuecaller_Caller_report_beat(&handle, now_ms)).ok;
  }

  void report_ready(int64_t operator_, int64_t cue) {
    checked(cuecaller_Caller_report_ready(&handle, operator_, cue));
  }

  void report_not_ready(int64_t operator_, int64_t cue) {
    checked(cuecaller_Caller_report_not_ready(&handle, operator_, cue));
  }

  void report_position(int64_t machine, int32_t position, bool is_moving) {
    checked(cuecaller_Caller_report_position(&handle, machine, position, is_moving));
  }

  std::vector<Call> calls(uint32_t now_ms) {
    return consume(cuecaller_Caller_calls(&handle, now_ms), cuecaller_drop_CallList);
  }

  void cut(int64_t cue) { checked(cuecaller_Caller_cut(&handle, cue)); }

  void end_show() { cuecaller_Caller_end_show(&handle); }

  // Line 0 is the top of the show. Returns the numbers of the reset movements.
  std::vector<int64_t> new_take(uint32_t line) {
    return consume(checked(cuecaller_Caller_new_take(&handle, line)).ok, cuecaller_drop_IntList);
  }

  void hand_over(int64_t machine, int64_t operator_) {
    checked(cuecaller_Caller_hand_over(&handle, machine, operator_));
  }

  int64_t who_works(int64_t machine) const {
    return checked(cuecaller_Caller_who_works(&handle, machine)).ok;
  }

  std::vector<int64_t> waiting_for() const {
    return consume(cuecaller_Caller_waiting_for(&handle), cuecaller_drop_IntList);
  }

  cuecaller_Movement movement(int64_t cue) const {
    return checked(cuecaller_Caller_movement(&handle, cue)).ok;
  }

  cuecaller_Status status(int64_t cue) const {
    return checked(cuecaller_Caller_status(&handle, cue)).ok;
  }

  std::optional<cuecaller_Hold> why_held(int64_t cue) const {
    auto hold = checked(cuecaller_Caller_why_held(&handle, cue)).ok;
    return hold.is_some ? std::optional(hold.value) : std::nullopt;
  }

  int64_t pace_percent() const { return cuecaller_Caller_pace_percent(&handle); }

 private:
  cuecaller_Caller handle;

  // A capacity of 0 tells the library that it may only read the items.
  template <class List, class Item>
  static List lend(const std::vector<Item> &items) {
    return {const_cast<Item *>(items.data()), items.size(), 0};
  }

  // Copies a list that the library made, and frees it even if the copy throws.
  template <class List, class Item = std::remove_pointer_t<decltype(List::data)>>
  static std::vector<Item> consume(List list, void (*drop)(List *)) {
    std::unique_ptr<List, decltype(drop)> owner(&list, drop);
    return {list.data, list.data + list.size};
  }

  // Every result lists `ok` and then `failed`, so one constant serves for them all.
  template <class Result>
  static Result checked(Result result) {
    if (result.kind == cuecaller_NothingOrRefusal_failed) throw Refused(result.failed);
    return result;
  }
};

}  // namespace cues
