// Tests of what only a caller in C can show: who owns which memory, and a game of great length.
#undef NDEBUG
#include <assert.h>
#include <stdio.h>
#include <string.h>
#include <time.h>
#include "circuit.h"

static const rugby_Event whistle = {.kind = rugby_Event_whistle};
static const rugby_Event home_inbound = {.kind = rugby_Event_inbound, .inbound = rugby_Team_home};

static rugby_Event lineup(rugby_Team team, int64_t numbers[4]) {
  return (rugby_Event){.kind = rugby_Event_substitution, .substitution = {.team = team, .numbers = {numbers, 4, 0}}};
}

static rugby_Event home_class(int64_t number, uint8_t half_points) {
  return (rugby_Event){.kind = rugby_Event_reclassification, .reclassification = {{rugby_Team_home, number}, half_points}};
}

// Returns how many horns to sound.
static size_t advance(rugby_Game *game, int64_t now) {
  rugby_UpdateOrTimeWentBack result = rugby_Game_advance(game, now);
  assert(result.kind == rugby_UpdateOrTimeWentBack_ok);
  size_t horns = result.ok.horns.size;
  rugby_drop_Update(&result.ok);
  return horns;
}

static void report(rugby_Game *game, rugby_Event event) {
  rugby_UpdateOrRefusal result = rugby_Game_report(game, &event);
  assert(result.kind == rugby_UpdateOrRefusal_ok);
  rugby_drop_Update(&result.ok);
}

static void correct(rugby_Game *game, rugby_Edit edit) {
  rugby_UpdateOrConflict result = rugby_Game_correct(game, (rugby_EditSlice){&edit, 1});
  assert(result.kind == rugby_UpdateOrConflict_ok && result.ok.horns.size == 0);
  rugby_drop_Update(&result.ok);
}

static rugby_Game ready_game(const rugby_Rules *rules) {
  rugby_GameOrBadSetup made = rugby_Game_new(rules, roster, roster);
  assert(made.kind == rugby_GameOrBadSetup_ok);
  report(&made.ok, lineup(rugby_Team_home, (int64_t[]){1, 2, 6, 7}));
  report(&made.ok, lineup(rugby_Team_away, (int64_t[]){1, 2, 6, 7}));
  return made.ok;
}

static void test_rules_left_blank_are_refused(void) {
  rugby_GameOrBadSetup made = rugby_Game_new(&(rugby_Rules){0}, roster, roster);
  assert(made.kind == rugby_GameOrBadSetup_failed);
  rugby_Text reason = rugby_explain_setup(&made.failed);
  assert(reason.size > 11 && memcmp(reason.data, "min_players", 11) == 0);
  rugby_drop_Text(&reason);
}

static void test_wild_numbers_are_refused_without_a_crash(void) {
  rugby_Game game = ready_game(&circuit);
  for (int i = 0; i < 2; i++) {
    int64_t wild = i ? INT64_MAX : INT64_MIN;
    rugby_Event events[] = {
      lineup(rugby_Team_home, (int64_t[]){1, 2, 3, wild}),
      {.kind = rugby_Event_substitution},
      {.kind = rugby_Event_timeout, .timeout = {.kind = wild}},
      {.kind = rugby_Event_penalty, .penalty = {.player = {.number = 1}, .kind = wild}},
      {.kind = rugby_Event_penalty, .penalty = {.player = {.number = wild}}},
      {.kind = rugby_Event_substitution, .substitution.stand_ins = {&(rugby_StandIn){wild, wild}, 1, 0}},
      {.kind = rugby_Event_ejection, .ejection = {.number = wild}},
      home_class(wild, UINT8_MAX),
    };
    for (size_t at = 0; at < COUNT(events); at++) {
      assert(rugby_Game_report(&game, &events[at]).kind == rugby_UpdateOrRefusal_failed);
    }

    rugby_Edit edit = {.kind = rugby_Edit_insert, .insert = {wild, whistle}};
    rugby_UpdateOrConflict result = rugby_Game_correct(&game, (rugby_EditSlice){&edit, 1});
    assert(result.kind == rugby_UpdateOrConflict_failed && result.failed.bad_time == wild);
  }

  assert(rugby_Game_advance(&game, INT64_MIN).kind == rugby_UpdateOrTimeWentBack_failed);
  report(&game, home_inbound);
  assert(advance(&game, INT64_MAX) == 3);
  rugby_drop_Game(&game);
}

static void test_the_game_keeps_its_own_copies(void) {
  rugby_TimeoutRule timeout = {.length_ms = 1000, .per_game = 1};
  rugby_Rules rules = circuit;
  rules.timeouts = (rugby_TimeoutRuleList){&timeout, 1, 0};
  rugby_Game game = ready_game(&rules);
  timeout.per_game = 9;

  int64_t numbers[] = {1, 3, 5, 7};
  report(&game, lineup(rugby_Team_home, numbers));
  numbers[1] = 6;

  // An entry from the library is handed back with a new time, which also replays the others.
  advance(&game, 500);
  rugby_EntryList entries = rugby_Game_entries(&game);
  entries.data[2].at = 400;
  correct(&game, (rugby_Edit){.kind = rugby_Edit_amend, .amend = entries.data[2]});
  rugby_drop_EntryList(&entries);
  correct(&game, (rugby_Edit){.kind = rugby_Edit_strike, .strike = 1});

  rugby_Board board = rugby_Game_board(&game);
  assert(board.home.lineup.data[1] == 3 && board.home.timeouts_left.data[0] == 1);
  rugby_drop_Board(&board);
  rugby_drop_Game(&game);
}

// A real game has some 500 entries. This one stays level for 2,000 periods, and has 100,000.
static void test_a_very_long_game(void) {
  enum { PERIODS = 2000, FOULS = 16, TICKS = 10, TICK_MS = 1000 };
  rugby_Game game = ready_game(&circuit);
  int64_t now = 0;
  size_t horns = 0;
  clock_t began = clock();
  for (int period = 0; period < PERIODS; period++) {
    for (int foul = 0; foul < FOULS; foul++) {
      report(&game, (rugby_Event){.kind = rugby_Event_penalty, .penalty = {{foul % 2, 7}, COMMON_FOUL}});
      report(&game, home_inbound);
      for (int tick = 0; tick < TICKS; tick++) horns += advance(&game, now += TICK_MS);
      report(&game, (rugby_Event){.kind = rugby_Event_goal, .goal = 1 - foul % 2});
    }
    report(&game, home_inbound);
    horns += advance(&game, now += 1000000);
    report(&game, (rugby_Event){.kind = rugby_Event_next_period});
  }

  // An overtime has only 20 seconds left for its last possession, so it has no shot horn.
  assert(horns == 2 * PERIODS + (size_t)circuit.periods);

  clock_t played = clock();
  correct(&game, (rugby_Edit){.kind = rugby_Edit_insert, .insert = {0, whistle}});
  printf("The long game took %.3f s, and its correction %.3f s.\n",
         (double)(played - began) / CLOCKS_PER_SEC, (double)(clock() - played) / CLOCKS_PER_SEC);

  rugby_Board board = rugby_Game_board(&game);
  assert(board.period == PERIODS + 1 && board.home.score == PERIODS * FOULS / 2);
  rugby_drop_Board(&board);
  rugby_drop_Game(&game);
}

// The largest lineup that the rules can allow goes to the box, and is replaced whole, again and again.
static void test_a_full_box_is_replaced(void) {
  enum { SIZE = 255, SHIFTS = 4 };
  static rugby_Athlete everyone[SIZE * SHIFTS];
  for (int i = 0; i < SIZE * SHIFTS; i++) everyone[i] = (rugby_Athlete){.number = i};
  rugby_Rules rules = circuit;
  rules.lineup.max_players = SIZE;
  rugby_GameOrBadSetup made = rugby_Game_new(&rules, (rugby_AthleteSlice){everyone, COUNT(everyone)}, roster);
  assert(made.kind == rugby_GameOrBadSetup_ok);

  clock_t began = clock();
  for (int shift = 0; shift < SHIFTS; shift++) {
    int64_t numbers[SIZE];
    rugby_StandIn stand_ins[SIZE];
    for (int i = 0; i < SIZE; i++) {
      numbers[i] = shift * SIZE + i;
      stand_ins[i] = (rugby_StandIn){.number = numbers[i], .replaces = numbers[i] - SIZE};
    }

    rugby_Lineup next = {.numbers = {numbers, SIZE, 0}, .stand_ins = {stand_ins, shift ? SIZE : 0, 0}};
    report(&made.ok, (rugby_Event){.kind = rugby_Event_substitution, .substitution = next});
    for (int i = 0; shift == 0 && i < SIZE; i++) {
      report(&made.ok, (rugby_Event){.kind = rugby_Event_penalty, .penalty.player.number = i});
    }
  }

  // Everyone is reclassified. Those who were replaced first use up the cap through their stand-ins.
  for (int i = 0; i < SIZE * SHIFTS; i++) report(&made.ok, home_class(i, i < rules.lineup.cap));
  rugby_Event one_more = home_class(rules.lineup.cap, 1);
  rugby_UpdateOrRefusal refused = rugby_Game_report(&made.ok, &one_more);
  assert(refused.kind == rugby_UpdateOrRefusal_failed && refused.failed.kind == rugby_Refusal_would_exceed_cap);

  correct(&made.ok, (rugby_Edit){.kind = rugby_Edit_insert, .insert = {0, {.kind = rugby_Event_ejection}}});
  rugby_Board board = rugby_Game_board(&made.ok);
  printf("The full box took %.3f s.\n", (double)(clock() - began) / CLOCKS_PER_SEC);
  assert(board.home.disqualified.size == 1 && board.home.stand_ins.size == SIZE);
  assert(board.home.stand_ins.data[SIZE - 1].replaced.size == SHIFTS - 1);
  assert(board.home.roster.data[0].half_points == 1 && board.home.stand_ins.data[0].counted_as.number == 0);
  rugby_drop_Board(&board);
  rugby_drop_Game(&made.ok);
}

int main(void) {
  test_rules_left_blank_are_refused();
  test_wild_numbers_are_refused_without_a_crash();
  test_the_game_keeps_its_own_copies();
  test_a_very_long_game();
  test_a_full_box_is_replaced();
}
