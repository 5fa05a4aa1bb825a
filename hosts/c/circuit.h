// One circuit's rules, and a roster that both teams use. A real scoreboard would load these.
#pragma once
#include "rugby.h"

#define COUNT(array) (sizeof(array) / sizeof *(array))

enum { PLAYER_TIMEOUT, BENCH_TIMEOUT };
enum { COMMON_FOUL, MAJOR_FOUL };

static rugby_TimeoutRule timeout_rules[] = {
  [PLAYER_TIMEOUT] = {.length_ms = 30000, .per_game = 4, .per_overtime = 1},
  [BENCH_TIMEOUT] = {.length_ms = 60000, .per_game = 2},
};

static rugby_PenaltyRule penalty_rules[] = {
  [COMMON_FOUL] = {.length_ms = 60000, .ends_on_goal = true, .resets_shot_clock = true},
  [MAJOR_FOUL] = {.length_ms = 180000, .ends_on_goal = false, .resets_shot_clock = true,
                  .disqualifies_at = 2},
};

static const rugby_Rules circuit = {
  .lineup = {.cap = 16, .min_players = 4, .max_players = 4},  // The cap is 8.0 points.
  .periods = 4,
  .period_ms = 8 * 60000,
  .overtime_ms = 3 * 60000,
  .interval_ms = 2 * 60000,
  .halftime_ms = 5 * 60000,
  .shot_clock_ms = 40000,
  .shot_floor_ms = 15000,
  .timeouts = {.data = timeout_rules, .size = COUNT(timeout_rules)},
  .penalties = {.data = penalty_rules, .size = COUNT(penalty_rules)},
  .goal_releases = rugby_ReleaseRule_first_penalized,
};

// Numbers 1 to 7 are classified 0.5 to 3.5. Number 8 is a 2.0 who raises the cap by 0.5.
static const rugby_Athlete athletes[] = {
  {.number = 1, .half_points = 1}, {.number = 2, .half_points = 2},
  {.number = 3, .half_points = 3}, {.number = 4, .half_points = 4},
  {.number = 5, .half_points = 5}, {.number = 6, .half_points = 6},
  {.number = 7, .half_points = 7}, {.number = 8, .half_points = 4, .allowance = 1},
};

static const rugby_AthleteSlice roster = {athletes, COUNT(athletes)};
