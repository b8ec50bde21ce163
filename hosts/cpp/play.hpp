// A short play in three scenes, for the demo and the tests.
#pragma once

#include "cue_caller.hpp"

namespace play {

// The great lift crosses the revolve's edge. The suppon is the small lift in the walkway.
enum Machine { revolve, great_lift, suppon, curtain };
enum Operator { revolve_crew, lift_crew, curtain_hand };

inline const char *const machine_names[] = {"revolve", "great lift", "suppon", "curtain"};

constexpr int32_t closed = 0, open = 100;
constexpr int32_t level = 0, below = -2400;

inline cues::Sheet sheet() {
  // Twelve lines are 20 seconds apart. Two beats open the play, and one follows lines 4, 8 and 12.
  std::vector<cuecaller_Mark> script = {{{0, 1}, 12'000}, {{0, 2}, 14'000}};
  for (uint32_t line = 1; line <= 12; line++) {
    script.push_back({{line, 0}, line * 20'000});
    if (line % 4 == 0) script.push_back({{line, 1}, line * 20'000 + 3000});
  }

  return {
      .operators = {{.warning_ms = 15'000}, {.warning_ms = 10'000}, {.warning_ms = 5000}},
      .machines = {
          {.kind = cuecaller_Kind_revolve, .operator_ = revolve_crew, .tolerance = 1, .opening = 0},
          {.kind = cuecaller_Kind_edge_lift, .operator_ = lift_crew, .tolerance = 5, .opening = 0},
          {.kind = cuecaller_Kind_lift, .operator_ = lift_crew, .tolerance = 5, .opening = 0},
          {.kind = cuecaller_Kind_curtain, .operator_ = curtain_hand, .tolerance = 0, .opening = 0},
      },
      .clashes = {{great_lift, suppon}},  // One crew can't work both at once.
      .script = script,
      .scenes = {
          {.start = {0, 0}, .machines = {curtain, revolve, great_lift}},  // The temple gate
          {.start = {5, 0}, .machines = {curtain, revolve, suppon}},      // The riverbank
          {.start = {9, 0}, .machines = {curtain, revolve, great_lift}},  // The palace
      },
      .cues = {
          {.point = {0, 2}, .machine = curtain, .target = open},
          {.point = {2, 0}, .machine = great_lift, .target = below},
          {.point = {4, 1}, .machine = great_lift, .target = level},
          {.point = {4, 1}, .machine = revolve, .target = 120},
          {.point = {7, 0}, .machine = suppon, .target = below},
          {.point = {8, 1}, .machine = revolve, .target = 240},
          {.point = {10, 0}, .machine = great_lift, .target = 1200},
          {.point = {12, 1}, .machine = curtain, .target = closed},
      },
  };
}

}  // namespace play
