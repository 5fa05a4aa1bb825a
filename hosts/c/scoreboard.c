// A scoreboard with lines of text for its buttons and displays. Each line of input is a time in
// seconds and then a command, as in sample_game.txt. README.md lists the commands.
#include <inttypes.h>
#include <stdio.h>
#include <stdlib.h>
#include <string.h>
#include "circuit.h"

static const char *const team_names[] = {"home", "away"};
static const char *const horn_names[] = {"period", "shot", "timeout", "interval"};
static const char *const clock_names[] = {"game", "shot", "timeout", "interval", "penalty"};
static const char *const phase_names[] = {"stopped", "live", "timeout", "interval", "over"};

// ---- Buttons: each of these reads words from the current line ----

enum { MAX_LINE = 256 };

static const char *next_word(void) {
  const char *word = strtok(NULL, " \t\r\n");
  return word ? word : "";
}

static bool is(const char *word, const char *expected) { return strcmp(word, expected) == 0; }

static bool parse_number(const char *word, int64_t *number) {
  char extra;
  return sscanf(word, "%18" SCNd64 "%c", number, &extra) == 1;
}

static bool parse_time(const char *word, int64_t *ms) {
  char *end;
  double seconds = strtod(word, &end);
  if (end == word || *end || !(seconds >= 0 && seconds < 1e12)) return false;
  *ms = (int64_t)(seconds * 1000 + 0.5);
  return true;
}

// Digits, which `.0` or `.5` may follow.
static bool parse_points(const char *word, uint8_t *half_points) {
  size_t digits = strspn(word, "0123456789");
  const char *rest = word + digits;
  if (digits == 0 || !(is(rest, "") || is(rest, ".0") || is(rest, ".5"))) return false;
  double halves = 2 * strtod(word, NULL);
  if (halves > UINT8_MAX) return false;
  *half_points = (uint8_t)halves;
  return true;
}

static bool read_team(rugby_Team *team) {
  const char *word = next_word();
  *team = is(word, "home") ? rugby_Team_home : rugby_Team_away;
  return is(word, team_names[*team]);
}

static bool read_player(rugby_Player *player) {
  return read_team(&player->team) && parse_number(next_word(), &player->number);
}

// The lists in all of a line's lineups. They're only good until the next line, which is enough
// because the library copies them. Each item takes a word, so they can't fill up.
static struct {
  int64_t numbers[MAX_LINE];
  rugby_StandIn stand_ins[MAX_LINE];
  size_t numbers_used, stand_ins_used;
} lists;

static bool read_lineup(rugby_Lineup *lineup) {
  lineup->numbers = (rugby_IntList){.data = lists.numbers + lists.numbers_used};
  lineup->stand_ins = (rugby_StandInList){.data = lists.stand_ins + lists.stand_ins_used};
  if (!read_team(&lineup->team)) return false;
  for (const char *word; *(word = next_word());) {
    if (is(word, "for") && lineup->numbers.size > 0) {
      rugby_StandIn *stand_in = &lineup->stand_ins.data[lineup->stand_ins.size++];
      stand_in->number = lineup->numbers.data[lineup->numbers.size - 1];
      if (!parse_number(next_word(), &stand_in->replaces)) return false;
    } else if (!parse_number(word, &lineup->numbers.data[lineup->numbers.size++])) {
      return false;
    }
  }
  lists.numbers_used += lineup->numbers.size;
  lists.stand_ins_used += lineup->stand_ins.size;
  return true;
}

static bool read_event(const char *command, rugby_Event *event) {
  bool is_read = true;
  if (is(command, "whistle")) {
    event->kind = rugby_Event_whistle;
  } else if (is(command, "next-period")) {
    event->kind = rugby_Event_next_period;
  } else if (is(command, "inbound")) {
    event->kind = rugby_Event_inbound;
    is_read = read_team(&event->inbound);
  } else if (is(command, "possession")) {
    event->kind = rugby_Event_possession;
    is_read = read_team(&event->possession);
  } else if (is(command, "goal")) {
    event->kind = rugby_Event_goal;
    is_read = read_team(&event->goal);
  } else if (is(command, "timeout")) {
    event->kind = rugby_Event_timeout;
    is_read = read_team(&event->timeout.team) && parse_number(next_word(), &event->timeout.kind);
  } else if (is(command, "penalty")) {
    event->kind = rugby_Event_penalty;
    is_read = read_player(&event->penalty.player) && parse_number(next_word(), &event->penalty.kind);
  } else if (is(command, "eject")) {
    event->kind = rugby_Event_ejection;
    is_read = read_player(&event->ejection);
  } else if (is(command, "class")) {
    event->kind = rugby_Event_reclassification;
    is_read = read_player(&event->reclassification.player) &&
              parse_points(next_word(), &event->reclassification.half_points);
  } else if (is(command, "lineup")) {
    event->kind = rugby_Event_substitution;
    is_read = read_lineup(&event->substitution);
  } else {
    is_read = false;
  }
  return is_read && !*next_word();
}

static bool read_edit(const char *command, rugby_Edit *edit) {
  if (is(command, "strike")) {
    edit->kind = rugby_Edit_strike;
    return parse_number(next_word(), &edit->strike) && !*next_word();
  }
  if (is(command, "amend")) {
    edit->kind = rugby_Edit_amend;
    return parse_number(next_word(), &edit->amend.id) && parse_time(next_word(), &edit->amend.at) &&
           read_event(next_word(), &edit->amend.event);
  }
  edit->kind = rugby_Edit_insert;
  return is(command, "insert") && parse_time(next_word(), &edit->insert.at) &&
         read_event(next_word(), &edit->insert.event);
}

// Ends the text at its first `;`, and returns what followed that, or NULL if it has none.
static char *cut_edit(char *text) {
  char *semicolon = strchr(text, ';');
  if (!semicolon) return NULL;
  *semicolon = 0;
  return semicolon + 1;
}

// Returns how many edits there are, or 0 if one can't be read. `more` has those after the first.
static size_t read_edits(const char *command, char *more, rugby_Edit edits[MAX_LINE]) {
  for (size_t count = 0; command && read_edit(command, &edits[count++]);) {
    if (!more) return count;
    char *next = more;
    more = cut_edit(next);
    command = strtok(next, " \t");
  }
  return 0;
}

typedef struct {
  enum { REPORT, CORRECTION, BOARD, ENTRIES } kind;
  rugby_Event event;
  rugby_Edit edits[MAX_LINE];
  size_t edit_count;
} Command;

// `more` is what follows the line's first `;`, if any.
static bool read_command(char *more, Command *command) {
  lists.numbers_used = lists.stand_ins_used = 0;
  const char *word = next_word();
  if (is(word, "strike") || is(word, "amend") || is(word, "insert")) {
    command->kind = CORRECTION;
    command->edit_count = read_edits(word, more, command->edits);
    return command->edit_count > 0;
  }
  if (more) return false;
  if (is(word, "board")) {
    command->kind = BOARD;
    return true;
  }
  if (is(word, "entries")) {
    command->kind = ENTRIES;
    return !*next_word();
  }
  command->kind = REPORT;
  return read_event(word, &command->event);
}

// ---- Displays: each of these frees any result that it's given ----

static void show_players(const char *action, rugby_PlayerList players) {
  for (size_t i = 0; i < players.size; i++) {
    printf("    %s %s %" PRId64 "\n", action, team_names[players.data[i].team], players.data[i].number);
  }
}

static void show_expiries(const char *action, rugby_ExpiryList expiries) {
  for (size_t i = 0; i < expiries.size; i++) {
    printf("    %s %s, due at %.1f\n", action, horn_names[expiries.data[i].horn], expiries.data[i].at / 1e3);
  }
}

static void show_clock(rugby_Reading reading) {
  printf("    %s", clock_names[reading.clock.kind]);
  if (reading.clock.kind == rugby_ClockName_penalty) {
    printf(" %s %" PRId64, team_names[reading.clock.penalty.team], reading.clock.penalty.number);
  }
  int64_t tenths = (reading.left_ms + 99) / 100;  // Rounded up, so that only a spent clock shows 0.
  printf(" %" PRId64 ":%04.1f%s\n", tenths / 600, tenths % 600 / 10.0, reading.is_running ? " running" : "");
}

static void show_update(rugby_Update *update, bool with_clocks) {
  show_expiries("HORN", update->horns);
  show_expiries("no horn for", update->silenced);
  show_players("RELEASE", update->released);
  show_players("TO THE BOX", update->confined);
  show_players("DISQUALIFIED", update->disqualified);
  show_players("REINSTATED", update->reinstated);
  for (size_t i = 0; with_clocks && i < update->clocks.size; i++) show_clock(update->clocks.data[i]);
  rugby_drop_Update(update);
}

static void show_refusal(rugby_Text reason) {
  printf("    REFUSED: %.*s\n", (int)reason.size, reason.data);
  rugby_drop_Text(&reason);
}

// Athletes with no fouls are left out.
static void show_fouls(const char *team, rugby_Fouls fouls) {
  bool has_any = false;
  for (size_t kind = 0; kind < fouls.by_kind.size; kind++) {
    if (fouls.by_kind.data[kind] == 0) continue;
    if (has_any) printf(",");
    else printf("    fouls %s %" PRId64 ":", team, fouls.number);
    printf(" %" PRId64 " of kind %zu", fouls.by_kind.data[kind], kind);
    has_any = true;
  }
  if (has_any) puts("");
}

static void show_stand_in(const char *team, rugby_Cover cover) {
  printf("    stand-in %s %" PRId64 " for", team, cover.number);
  for (size_t i = 0; i < cover.replaced.size; i++) {
    printf("%s %" PRId64, i ? " and" : "", cover.replaced.data[i]);
  }
  printf(", counted as %.1f", cover.counted_as.half_points / 2.0);
  if (cover.counted_as.allowance) printf(" with an allowance of %.1f", cover.counted_as.allowance / 2.0);
  puts("");
}

static void show_team(const char *team, rugby_TeamBoard side) {
  for (size_t i = 0; i < side.fouls.size; i++) show_fouls(team, side.fouls.data[i]);
  for (size_t i = 0; i < side.disqualified.size; i++) {
    printf("    disqualified %s %" PRId64 "\n", team, side.disqualified.data[i]);
  }
  for (size_t i = 0; i < side.stand_ins.size; i++) show_stand_in(team, side.stand_ins.data[i]);
  for (size_t i = 0; i < side.roster.size; i++) {
    rugby_Athlete athlete = side.roster.data[i];
    if (athlete.half_points == roster.data[i].half_points) continue;
    printf("    class %s %" PRId64 ": %.1f\n", team, athlete.number, athlete.half_points / 2.0);
  }
}

static void show_board(rugby_Board board) {
  printf("    home %" PRId64 ", away %" PRId64 ", period %" PRId64 ", %s\n", board.home.score,
         board.away.score, board.period, phase_names[board.phase]);
  for (size_t i = 0; i < board.clocks.size; i++) show_clock(board.clocks.data[i]);
  show_team(team_names[rugby_Team_home], board.home);
  show_team(team_names[rugby_Team_away], board.away);
  rugby_drop_Board(&board);
}

static void show_lineup(rugby_Lineup lineup) {
  printf("lineup %s", team_names[lineup.team]);
  for (size_t i = 0; i < lineup.numbers.size; i++) {
    printf(" %" PRId64, lineup.numbers.data[i]);
    for (size_t j = 0; j < lineup.stand_ins.size; j++) {
      rugby_StandIn stand_in = lineup.stand_ins.data[j];
      if (stand_in.number == lineup.numbers.data[i]) printf(" for %" PRId64, stand_in.replaces);
    }
  }
}

static void show_player(const char *command, rugby_Player player) {
  printf("%s %s %" PRId64, command, team_names[player.team], player.number);
}

// In the words that read_event reads.
static void show_event(rugby_Event event) {
  switch (event.kind) {
    case rugby_Event_whistle: printf("whistle"); break;
    case rugby_Event_next_period: printf("next-period"); break;
    case rugby_Event_inbound: printf("inbound %s", team_names[event.inbound]); break;
    case rugby_Event_possession: printf("possession %s", team_names[event.possession]); break;
    case rugby_Event_goal: printf("goal %s", team_names[event.goal]); break;
    case rugby_Event_ejection: show_player("eject", event.ejection); break;
    case rugby_Event_substitution: show_lineup(event.substitution); break;
    case rugby_Event_timeout:
      printf("timeout %s %" PRId64, team_names[event.timeout.team], event.timeout.kind);
      break;
    case rugby_Event_penalty:
      show_player("penalty", event.penalty.player);
      printf(" %" PRId64, event.penalty.kind);
      break;
    case rugby_Event_reclassification:
      show_player("class", event.reclassification.player);
      printf(" %.1f", event.reclassification.half_points / 2.0);
      break;
  }
}

static void show_entries(rugby_EntryList entries) {
  for (size_t i = 0; i < entries.size; i++) {
    rugby_Entry entry = entries.data[i];
    printf("    %" PRId64 " %" PRId64 ".%03" PRId64 " ", entry.id, entry.at / 1000, entry.at % 1000);
    show_event(entry.event);
    puts("");
  }
  rugby_drop_EntryList(&entries);
}

// ---- The table ----

static void run_command(rugby_Game *game, const Command *command) {
  if (command->kind == BOARD) {
    show_board(rugby_Game_board(game));
  } else if (command->kind == ENTRIES) {
    show_entries(rugby_Game_entries(game));
  } else if (command->kind == CORRECTION) {
    rugby_EditSlice edits = {command->edits, command->edit_count};
    rugby_UpdateOrConflict result = rugby_Game_correct(game, edits);
    if (result.kind == rugby_UpdateOrConflict_ok) show_update(&result.ok, true);
    else show_refusal(rugby_explain_conflict(&result.failed));
  } else {
    rugby_UpdateOrRefusal result = rugby_Game_report(game, &command->event);
    if (result.kind == rugby_UpdateOrRefusal_ok) show_update(&result.ok, true);
    else show_refusal(rugby_explain_refusal(&result.failed));
  }
}

// Returns false, and changes nothing, if the line can't be read or is before the last command.
static bool run_line(rugby_Game *game, char *line) {
  char echo[MAX_LINE];
  line[strcspn(line, "#\r\n")] = 0;
  strcpy(echo, line);
  char *more = cut_edit(line);
  const char *time = strtok(line, " \t");
  if (!time) return !more;

  // Time can't be taken back, so the whole line is read before any passes.
  int64_t now;
  Command command = {0};
  if (!parse_time(time, &now) || !read_command(more, &command)) return false;
  rugby_UpdateOrTimeWentBack tick = rugby_Game_advance(game, now);
  if (tick.kind != rugby_UpdateOrTimeWentBack_ok) return false;
  show_update(&tick.ok, false);  // A real display would redraw the clocks here too.

  puts(echo);
  run_command(game, &command);
  return true;
}

int main(void) {
  setvbuf(stdout, NULL, _IOLBF, BUFSIZ);  // A horn can't wait for a pipe's buffer to fill.

  rugby_GameOrBadSetup made = rugby_Game_new(&circuit, roster, roster);
  if (made.kind == rugby_GameOrBadSetup_failed) {
    show_refusal(rugby_explain_setup(&made.failed));
    return 1;
  }

  int status = 0;
  char *line = NULL;
  size_t capacity = 0;
  ssize_t size;
  for (long number = 1; (size = getline(&line, &capacity, stdin)) > 0; number++) {
    bool is_short_text = size < MAX_LINE && strlen(line) == (size_t)size;
    if (is_short_text && run_line(&made.ok, line)) continue;
    fprintf(stderr, "line %ld isn't a command at a later time\n", number);
    status = 1;
  }

  if (!feof(stdin) || ferror(stdout)) {
    fprintf(stderr, "can't %s\n", ferror(stdout) ? "write the output" : "read the input");
    status = 1;
  }

  free(line);
  rugby_drop_Game(&made.ok);
  return status;
}
