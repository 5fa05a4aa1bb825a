#!/bin/sh
set -e
# Builds the library for C, and runs the C programs with checks for leaks and bad memory use.

# What the scoreboard last showed, and its errors.
out=dist/scoreboard.out
err=dist/scoreboard.err

# Names the check that follows, so that a failure can say which it was.
check() { current=$1; }
trap '[ $? = 0 ] || echo "This check failed: $current" >&2' EXIT

fail() {
  echo "$1" >&2
  exit 1
}

build() {
  cc -O1 -g -Wall -Wextra -Werror -fsanitize=address,undefined -fno-sanitize-recover=all \
    -iquote dist/c "hosts/c/$1.c" dist/c/rugby_rt.c dist/c/librugby.a -pthread -o "dist/$1"
}

# Runs the scoreboard, which has to give just these errors. Any error makes its exit status 1.
expect_errors() {
  status=0
  dist/scoreboard 2> "$err" || status=$?
  for error; do echo "$error"; done | diff - "$err" >&2
  [ "$status" = $(($# > 0)) ] || fail "The exit status was $status."
}

# Plays the input, whose bad lines have to be just those with these numbers.
play() {
  for number; do
    shift
    set -- "$@" "line $number isn't a command at a later time"
  done
  expect_errors "$@" > "$out"
}

shows() { grep -qF "$1" "$out" || fail "The scoreboard didn't show: $1"; }
lines() { printf '%s\n' "$@"; }

# A transcript has each line of input, followed by what it shows. Only the input is unindented.
input_of() { grep -v '^ ' "$1"; }
output_of() { grep -v '^#' "$1"; }

check "the library and the C programs build"
stet build --lib c rugby.stet -o dist/c
build tests
build scoreboard

check "hosts/c/tests.c passes"
dist/tests

check "the sample game shows what it should"
play < hosts/c/sample_game.txt
diff hosts/c/sample_game.expected "$out"

for game in test/games/*.txt; do
  check "$game shows what it should"
  input_of "$game" | play
  output_of "$game" | diff - "$out"
done

ask_for_state() { lines '9999 board' '9999 entries'; }

for game in test/games/*.txt; do
  check "giving the entries of $game back to amend changes nothing"
  { input_of "$game"; ask_for_state; } | play
  cp "$out" dist/game_and_state.txt
  sed -n '/^9999 board/,$p' "$out" > dist/state.txt
  sed '1,/^9999 entries/d' "$out" > dist/entries.txt
  [ -s dist/entries.txt ] || fail "No entries were listed."

  # Each amend shows nothing but its own line, and the state is then the same.
  sed 's/^ */9999 amend /' dist/entries.txt > dist/amends.txt
  { input_of "$game"; ask_for_state; cat dist/amends.txt; ask_for_state; } | play
  cat dist/game_and_state.txt dist/amends.txt dist/state.txt | diff - "$out"
done

# Before each command come all of its slips, hours too late: a time alone, a stray `;`, and each
# word mistyped in turn.
add_slips() {
  grep -v '^#' | awk '{
    line = $0
    $1 = 9999
    print $1
    print $0 ";"
    for (i = 1; i <= NF; i++) { word = $i; $i = word "x"; print; $i = word }
    print line
  }'
}

for game in test/games/*.txt; do
  check "lines that aren't commands change nothing in $game"
  input_of "$game" | add_slips > dist/slips.txt
  play $(grep -n '^9999' dist/slips.txt | cut -d : -f 1) < dist/slips.txt
  output_of "$game" | diff - "$out"
done

check "a 'for' needs a number on each side and a ';' an edit, and a bad line makes no edit"
lines '0 goal home' '1 lineup home for 6' '1 lineup home 1 2 3 4 for' '1 eject home' \
  '1 strike 1;' '1 strike 1;; insert 0 whistle' '1 strike 1; goal 0 whistle' '; strike 1' \
  '1 goal away; strike 1' '1 board; strike 1' '1 entries 1' '2 board' | play $(seq 2 11)
shows 'home 1, away 0'

check "points are whole or half, and no more than a roster could give"
{
  printf '20 class away 5 %s\n' 2.3 -1 128 256 4294967298 18446744073709551618 '' 2. .5 2.50 +2 \
    2e0 0x2 nan 2,5 '2 2'
  lines '21 class 5 2' '22 insert 0 class away 5 2.3' '24 board'
} | play $(seq 18)
shows 'home 0, away 0'
if grep -E '^ +(class|REFUSED)' "$out"; then fail "That line reached the library."; fi

check "each bad line is reported, and the game goes on"
lines '5 whistle' '5 goal hme' 'soon whistle' '4 whistle' '6 goal home 2' \
  "$(printf '%0300d whistle' 6)" '7 goal away' '8 board' | play 2 3 4 5 6
shows 'home 0, away 1'

check "a mistyped line lets no time pass, and shows nothing but its error"
lines '0 lineup home 1 2 6 7' '0 lineup away 1 2 6 7' '10 inbound home' '2000 whistel' \
  '21 whistle' '22 board' | play 4
diff - "$out" << END
0 lineup home 1 2 6 7
0 lineup away 1 2 6 7
10 inbound home
    game 8:00.0 running
    shot 0:40.0 running
21 whistle
    game 7:49.0
    shot 0:29.0
22 board
    home 0, away 0, period 1, stopped
    game 7:49.0
    shot 0:29.0
    timeout 0:00.0
    interval 0:00.0
END

check "times are read to the nearest millisecond, and clocks are shown rounded up"
lines '0 lineup home 1 2 6 7' '0 lineup away 1 2 6 7' '10 inbound home' '49.999 board now' \
  '50.0004 whistle # late' '50.0006 whistle' '51 entries' | play
shows 'game 7:20.1'
shows 'shot 0:00.1'
shows 'HORN shot, due at 50.0'
tail -n 2 "$out" > dist/entries.txt
lines '    4 50.000 whistle' '    5 50.001 whistle' | diff - dist/entries.txt

check "a line may have 254 characters before its newline, and no more"
{
  lines '0 lineup home 1 2 6 7' '0 lineup away 1 2 6 7'
  printf '%-254s\n%-255s\n7 board\n' '5 goal home' '6 goal home'
} | play 4
shows 'home 1, away 0'

check "a command that's refused does let time pass"
lines '5 inbound home' '4 whistle' '7 strike 1' '6 whistle' '7 whistle' | play 2 4
[ "$(grep -c REFUSED "$out")" = 2 ] || fail "Two commands should have been refused."

check "a line with a zero byte in it is bad, and the next one still counts"
printf '1 goal away\000\n2 goal home\n3 board\n' | play 1
shows 'home 1, away 0'

check "a horn reaches the display at once, and not when the input ends"
rm "$out"
{
  lines '0 timeout home 0' '31 board'
  for _ in $(seq 300); do
    if grep -qs 'HORN timeout' "$out"; then echo '32 whistle'; break; fi
    sleep 0.1
  done
} | play
shows '32 whistle'

check "input that can't be read isn't a success"
expect_errors "can't read the input" < hosts

check "output that can't be written isn't a success"
expect_errors "can't write the output" < hosts/c/sample_game.txt >&-
