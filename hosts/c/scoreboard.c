// A scoreboard with lines of text for its buttons and displays. Each line of input is a time in
// seconds and then a command, as in sample_game.txt. README.md lists the commands.
#include <inttypes.h>
#include <stdio.h>
#include <stdlib.h>
#include <string.h>
#include "circuit.h"

static const char *const team_names[] = {"home", "away"};
static const char *const horn_names[] = {"period", "shot", "timeout", "interval"};
static const char *const clock_names[] = {"game", "shot", "timeout", "interval", "penalty"};
static const char *const phase_names[] = {"stopped", "live", "timeout", "interval", "over"};

static const char *const event_words[] = {
  [rugby_Event_inbound] = "inbound",
  [rugby_Event_possession] = "possession",
  [rugby_Event_whistle] = "whistle",
  [rugby_Event_goal] = "goal",
  [rugby_Event_penalty] = "penalty",
  [rugby_Event_timeout] = "timeout",
  [rugby_Event_substitution] = "lineup",
  [rugby_Event_next_period] = "next-period",
  [rugby_Event_ejection] = "eject",
  [rugby_Event_reclassification] = "class",
};

static const char *const edit_words[] = {
  [rugby_Edit_strike] = "strike",
  [rugby_Edit_amend] = "amend",
  [rugby_Edit_insert] = "insert",
};

// ---- Buttons: each read_ function moves past what it reads, or returns false ----

// A line has fewer numbers, stand-ins or edits than MAX_ITEMS, since each takes a word and a space.
enum { MAX_LINE = 256, MAX_ITEMS = MAX_LINE / 2 };

// Reads one line, a word at a time. A `;` is a word by itself.
typedef struct {
  char word[MAX_LINE];  // The next word, which is empty at the end of the line.
  const char *rest;     // What follows it.

  // The line's lineups point into these. The library copies them, so they needn't outlast the line.
  int64_t numbers[MAX_ITEMS];
  rugby_StandIn stand_ins[MAX_ITEMS];
  size_t numbers_used, stand_ins_used;
} Reader;

static bool is(const char *word, const char *expected) { return strcmp(word, expected) == 0; }

static void move_on(Reader *reader) {
  const char *start = reader->rest + strspn(reader->rest, " \t");
  size_t size = *start == ';' ? 1 : strcspn(start, " \t;");
  memcpy(reader->word, start, size);
  reader->word[size] = 0;
  reader->rest = start + size;
}

// Whether there's another word before the next `;` or the end of the line.
static bool has_more(const Reader *reader) { return *reader->word && !is(reader->word, ";"); }

static bool read_word(Reader *reader, const char *expected) {
  if (!is(reader->word, expected)) return false;
  move_on(reader);
  return true;
}

// Reads any one of the words, and gives its position.
static bool read_choice(Reader *reader, const char *const words[], size_t count, uint8_t *choice) {
  for (*choice = 0; *choice < count; ++*choice) {
    if (read_word(reader, words[*choice])) return true;
  }
  return false;
}

static bool read_number(Reader *reader, int64_t *number) {
  char extra;
  if (sscanf(reader->word, "%18" SCNd64 "%c", number, &extra) != 1) return false;
  move_on(reader);
  return true;
}

static bool read_time(Reader *reader, int64_t *ms) {
  char *end;
  double seconds = strtod(reader->word, &end);
  if (end == reader->word || *end || !(seconds >= 0 && seconds < 1e12)) return false;
  *ms = (int64_t)(seconds * 1000 + 0.5);
  move_on(reader);
  return true;
}

// Digits, which `.0` or `.5` may follow.
static bool read_points(Reader *reader, uint8_t *half_points) {
  size_t digits = strspn(reader->word, "0123456789");
  const char *fraction = reader->word + digits;
  if (digits == 0 || !(is(fraction, "") || is(fraction, ".0") || is(fraction, ".5"))) return false;
  double halves = 2 * strtod(reader->word, NULL);
  if (halves > UINT8_MAX) return false;
  *half_points = (uint8_t)halves;
  move_on(reader);
  return true;
}

static bool read_team(Reader *reader, rugby_Team *team) {
  return read_choice(reader, team_names, COUNT(team_names), team);
}

static bool read_player(Reader *reader, rugby_Player *player) {
  return read_team(reader, &player->team) && read_number(reader, &player->number);
}

static bool read_lineup(Reader *reader, rugby_Lineup *lineup) {
  lineup->numbers = (rugby_IntList){.data = reader->numbers + reader->numbers_used};
  lineup->stand_ins = (rugby_StandInList){.data = reader->stand_ins + reader->stand_ins_used};
  if (!read_team(reader, &lineup->team)) return false;
  while (has_more(reader)) {
    int64_t number, replaces;
    if (!read_number(reader, &number)) return false;
    lineup->numbers.data[lineup->numbers.size++] = number;
    while (read_word(reader, "for")) {
      if (!read_number(reader, &replaces)) return false;
      lineup->stand_ins.data[lineup->stand_ins.size++] = (rugby_StandIn){number, replaces};
    }
  }
  reader->numbers_used += lineup->numbers.size;
  reader->stand_ins_used += lineup->stand_ins.size;
  return true;
}

static bool read_event(Reader *reader, rugby_Event *event) {
  if (!read_choice(reader, event_words, COUNT(event_words), &event->kind)) return false;
  switch (event->kind) {
    case rugby_Event_inbound: return read_team(reader, &event->inbound);
    case rugby_Event_possession: return read_team(reader, &event->possession);
    case rugby_Event_goal: return read_team(reader, &event->goal);
    case rugby_Event_ejection: return read_player(reader, &event->ejection);
    case rugby_Event_substitution: return read_lineup(reader, &event->substitution);
    case rugby_Event_timeout:
      return read_team(reader, &event->timeout.team) && read_number(reader, &event->timeout.kind);
    case rugby_Event_penalty:
      return read_player(reader, &event->penalty.player) && read_number(reader, &event->penalty.kind);
    case rugby_Event_reclassification:
      return read_player(reader, &event->reclassification.player) &&
             read_points(reader, &event->reclassification.half_points);
    default: return true;  // The others are just their word.
  }
}

static bool starts_edit(const Reader *reader) {
  for (size_t kind = 0; kind < COUNT(edit_words); kind++) {
    if (is(reader->word, edit_words[kind])) return true;
  }
  return false;
}

static bool read_edit(Reader *reader, rugby_Edit *edit) {
  if (!read_choice(reader, edit_words, COUNT(edit_words), &edit->kind)) return false;
  if (edit->kind == rugby_Edit_strike) return read_number(reader, &edit->strike);
  if (edit->kind == rugby_Edit_amend) {
    return read_number(reader, &edit->amend.id) && read_time(reader, &edit->amend.at) &&
           read_event(reader, &edit->amend.event);
  }
  return read_time(reader, &edit->insert.at) && read_event(reader, &edit->insert.event);
}

typedef struct {
  enum { REPORT, CORRECTION, BOARD, ENTRIES } kind;
  rugby_Event event;
  rugby_Edit edits[MAX_ITEMS];
  size_t edit_count;
} Command;

// A command takes up the rest of its line.
static bool read_command(Reader *reader, Command *command) {
  if (read_word(reader, "board")) {
    command->kind = BOARD;
    while (has_more(reader)) move_on(reader);
  } else if (read_word(reader, "entries")) {
    command->kind = ENTRIES;
  } else if (starts_edit(reader)) {
    command->kind = CORRECTION;
    do {
      if (!read_edit(reader, &command->edits[command->edit_count++])) return false;
    } while (read_word(reader, ";"));
  } else {
    command->kind = REPORT;
    if (!read_event(reader, &command->event)) return false;
  }
  return !*reader->word;
}

// ---- Displays: each of these frees any result that it's given ----

static void show_players(const char *action, rugby_PlayerList players) {
  for (size_t i = 0; i < players.size; i++) {
    printf("    %s %s %" PRId64 "\n", action, team_names[players.data[i].team], players.data[i].number);
  }
}

static void show_expiries(const char *action, rugby_ExpiryList expiries) {
  for (size_t i = 0; i < expiries.size; i++) {
    printf("    %s %s, due at %.1f\n", action, horn_names[expiries.data[i].horn], expiries.data[i].at / 1e3);
  }
}

static void show_clock(rugby_Reading reading) {
  printf("    %s", clock_names[reading.clock.kind]);
  if (reading.clock.kind == rugby_ClockName_penalty) {
    printf(" %s %" PRId64, team_names[reading.clock.penalty.team], reading.clock.penalty.number);
  }
  int64_t tenths = (reading.left_ms + 99) / 100;  // Rounded up, so that only a spent clock shows 0.
  printf(" %" PRId64 ":%04.1f%s\n", tenths / 600, tenths % 600 / 10.0, reading.is_running ? " running" : "");
}

static void show_update(rugby_Update *update, bool with_clocks) {
  show_expiries("HORN", update->horns);
  show_expiries("no horn for", update->silenced);
  show_players("RELEASE", update->released);
  show_players("TO THE BOX", update->confined);
  show_players("DISQUALIFIED", update->disqualified);
  show_players("REINSTATED", update->reinstated);
  for (size_t i = 0; with_clocks && i < update->clocks.size; i++) show_clock(update->clocks.data[i]);
  rugby_drop_Update(update);
}

static void show_refusal(rugby_Text reason) {
  printf("    REFUSED: %.*s\n", (int)reason.size, reason.data);
  rugby_drop_Text(&reason);
}

// Athletes with no fouls are left out.
static void show_fouls(const char *team, rugby_Fouls fouls) {
  bool has_any = false;
  for (size_t kind = 0; kind < fouls.by_kind.size; kind++) {
    if (fouls.by_kind.data[kind] == 0) continue;
    if (has_any) printf(",");
    else printf("    fouls %s %" PRId64 ":", team, fouls.number);
    printf(" %" PRId64 " of kind %zu", fouls.by_kind.data[kind], kind);
    has_any = true;
  }
  if (has_any) puts("");
}

static void show_stand_in(const char *team, rugby_Cover cover) {
  printf("    stand-in %s %" PRId64 " for", team, cover.number);
  for (size_t i = 0; i < cover.replaced.size; i++) {
    printf("%s %" PRId64, i ? " and" : "", cover.replaced.data[i]);
  }
  printf(", counted as %.1f", cover.counted_as.half_points / 2.0);
  if (cover.counted_as.allowance) printf(" with an allowance of %.1f", cover.counted_as.allowance / 2.0);
  puts("");
}

static void show_team(const char *team, rugby_TeamBoard side) {
  for (size_t i = 0; i < side.fouls.size; i++) show_fouls(team, side.fouls.data[i]);
  for (size_t i = 0; i < side.disqualified.size; i++) {
    printf("    disqualified %s %" PRId64 "\n", team, side.disqualified.data[i]);
  }
  for (size_t i = 0; i < side.stand_ins.size; i++) show_stand_in(team, side.stand_ins.data[i]);
  for (size_t i = 0; i < side.roster.size; i++) {
    rugby_Athlete athlete = side.roster.data[i];
    if (athlete.half_points == roster.data[i].half_points) continue;
    printf("    class %s %" PRId64 ": %.1f\n", team, athlete.number, athlete.half_points / 2.0);
  }
}

static void show_board(rugby_Board board) {
  printf("    home %" PRId64 ", away %" PRId64 ", period %" PRId64 ", %s\n", board.home.score,
         board.away.score, board.period, phase_names[board.phase]);
  for (size_t i = 0; i < board.clocks.size; i++) show_clock(board.clocks.data[i]);
  show_team(team_names[rugby_Team_home], board.home);
  show_team(team_names[rugby_Team_away], board.away);
  rugby_drop_Board(&board);
}

static void show_lineup(rugby_Lineup lineup) {
  printf(" %s", team_names[lineup.team]);
  for (size_t i = 0; i < lineup.numbers.size; i++) {
    printf(" %" PRId64, lineup.numbers.data[i]);
    for (size_t j = 0; j < lineup.stand_ins.size; j++) {
      rugby_StandIn stand_in = lineup.stand_ins.data[j];
      if (stand_in.number == lineup.numbers.data[i]) printf(" for %" PRId64, stand_in.replaces);
    }
  }
}

static void show_player(rugby_Player player) {
  printf(" %s %" PRId64, team_names[player.team], player.number);
}

// In the form that read_event reads.
static void show_event(rugby_Event event) {
  fputs(event_words[event.kind], stdout);
  switch (event.kind) {
    case rugby_Event_inbound: printf(" %s", team_names[event.inbound]); break;
    case rugby_Event_possession: printf(" %s", team_names[event.possession]); break;
    case rugby_Event_goal: printf(" %s", team_names[event.goal]); break;
    case rugby_Event_ejection: show_player(event.ejection); break;
    case rugby_Event_substitution: show_lineup(event.substitution); break;
    case rugby_Event_timeout:
      printf(" %s %" PRId64, team_names[event.timeout.team], event.timeout.kind);
      break;
    case rugby_Event_penalty:
      show_player(event.penalty.player);
      printf(" %" PRId64, event.penalty.kind);
      break;
    case rugby_Event_reclassification:
      show_player(event.reclassification.player);
      printf(" %.1f", event.reclassification.half_points / 2.0);
      break;
  }
}

static void show_entries(rugby_EntryList entries) {
  for (size_t i = 0; i < entries.size; i++) {
    rugby_Entry entry = entries.data[i];
    printf("    %" PRId64 " %" PRId64 ".%03" PRId64 " ", entry.id, entry.at / 1000, entry.at % 1000);
    show_event(entry.event);
    puts("");
  }
  rugby_drop_EntryList(&entries);
}

// ---- The table ----

static void run_command(rugby_Game *game, const Command *command) {
  if (command->kind == BOARD) {
    show_board(rugby_Game_board(game));
  } else if (command->kind == ENTRIES) {
    show_entries(rugby_Game_entries(game));
  } else if (command->kind == CORRECTION) {
    rugby_EditSlice edits = {command->edits, command->edit_count};
    rugby_UpdateOrConflict result = rugby_Game_correct(game, edits);
    if (result.kind == rugby_UpdateOrConflict_ok) show_update(&result.ok, true);
    else show_refusal(rugby_explain_conflict(&result.failed));
  } else {
    rugby_UpdateOrRefusal result = rugby_Game_report(game, &command->event);
    if (result.kind == rugby_UpdateOrRefusal_ok) show_update(&result.ok, true);
    else show_refusal(rugby_explain_refusal(&result.failed));
  }
}

// Returns false, and changes nothing, if the line can't be read or is before the last command.
static bool run_line(rugby_Game *game, char *line) {
  line[strcspn(line, "#\r\n")] = 0;
  Reader reader = {.rest = line};
  move_on(&reader);
  if (!*reader.word) return true;  // It's blank, or just a comment.

  // Time can't be taken back, so the whole line is read before any passes.
  int64_t now;
  Command command = {0};
  if (!read_time(&reader, &now) || !read_command(&reader, &command)) return false;
  rugby_UpdateOrTimeWentBack tick = rugby_Game_advance(game, now);
  if (tick.kind != rugby_UpdateOrTimeWentBack_ok) return false;
  show_update(&tick.ok, false);  // A real display would redraw the clocks here too.

  puts(line);
  run_command(game, &command);
  return true;
}

int main(void) {
  setvbuf(stdout, NULL, _IOLBF, BUFSIZ);  // A horn can't wait for a pipe's buffer to fill.

  rugby_GameOrBadSetup made = rugby_Game_new(&circuit, roster, roster);
  if (made.kind == rugby_GameOrBadSetup_failed) {
    show_refusal(rugby_explain_setup(&made.failed));
    return 1;
  }

  int status = 0;
  char *line = NULL;
  size_t capacity = 0;
  ssize_t size;
  for (long number = 1; (size = getline(&line, &capacity, stdin)) > 0; number++) {
    bool is_short_text = size < MAX_LINE && strlen(line) == (size_t)size;
    if (is_short_text && run_line(&made.ok, line)) continue;
    fprintf(stderr, "line %ld isn't a command at a later time\n", number);
    status = 1;
  }

  if (!feof(stdin) || ferror(stdout)) {
    fprintf(stderr, "can't %s\n", ferror(stdout) ? "write the output" : "read the input");
    status = 1;
  }

  free(line);
  rugby_drop_Game(&made.ok);
  return status;
}
