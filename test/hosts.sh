#!/bin/sh
set -e
# Builds the library for C, and runs the C programs with checks for leaks and bad memory use.

stet build --lib c rugby.stet -o dist/c

build() {
  cc -O1 -g -Wall -Wextra -Werror -fsanitize=address,undefined -fno-sanitize-recover=all \
    -iquote dist/c "hosts/c/$1.c" dist/c/rugby_rt.c dist/c/librugby.a -pthread -o "dist/$1"
}

build tests
dist/tests

build scoreboard
dist/scoreboard < hosts/c/sample_game.txt > dist/sample_game.out
diff hosts/c/sample_game.expected dist/sample_game.out

# A transcript has each line of input, followed by what it shows. Only the input is unindented.
for transcript in test/games/*.txt; do
  grep -v '^ ' "$transcript" | dist/scoreboard > dist/game.out
  grep -v '^#' "$transcript" | diff - dist/game.out
done

# Giving a game's listed entries back to `amend` changes nothing, and shows nothing but those lines.
for transcript in test/games/*.txt; do
  { grep -v '^ ' "$transcript"; printf '9999 board\n9999 entries\n'; } > dist/listed.txt
  dist/scoreboard < dist/listed.txt > dist/listed.out
  sed '1,/^9999 entries/d; s/^ */9999 amend /' dist/listed.out > dist/amends.txt
  [ -s dist/amends.txt ]
  sed -n '/^9999 board/,$p' dist/listed.out | cat dist/listed.out dist/amends.txt - > dist/same.out
  tail -n 2 dist/listed.txt | cat dist/listed.txt dist/amends.txt - | dist/scoreboard > dist/game.out
  diff dist/same.out dist/game.out
done

# A line that isn't a command changes nothing. Before each line of each game come all of its slips,
# hours too late: a time alone, a stray `;`, and each word mistyped in turn.
for transcript in test/games/*.txt; do
  grep -v '^[ #]' "$transcript" | awk '{
    line = $0
    $1 = 9999
    print $1
    print $0 ";"
    for (i = 1; i <= NF; i++) { word = $i; $i = word "x"; print; $i = word }
    print line
  }' > dist/slips.txt
  status=0
  dist/scoreboard < dist/slips.txt > dist/slips.out 2> dist/slips.err || status=$?
  [ "$status" = 1 ]
  grep -v '^#' "$transcript" | diff - dist/slips.out
  grep -n '^9999' dist/slips.txt | sed "s/^/line /; s/:.*/ isn't a command at a later time/" |
    diff - dist/slips.err
done

# A `for` needs a number on each side, and a `;` an edit. None of a bad line's edits is made.
status=0
printf '%s\n' '0 goal home' '1 lineup home for 6' '1 lineup home 1 2 3 4 for' '1 eject home' \
  '1 strike 1;' '1 strike 1;; insert 0 whistle' '1 strike 1; goal 0 whistle' '; strike 1' \
  '1 goal away; strike 1' '1 board; strike 1' '1 entries 1' '2 board' |
  dist/scoreboard > dist/bad_edits.out 2> dist/bad_edits.err || status=$?
[ "$status" = 1 ]
[ "$(cut -d ' ' -f 2 dist/bad_edits.err | tr '\n' ' ')" = '2 3 4 5 6 7 8 9 10 11 ' ]
grep -q 'home 1, away 0' dist/bad_edits.out

# Points are whole or half, and no more than a roster could give.
status=0
{
  printf '20 class away 5 %s\n' 2.3 -1 128 256 4294967298 18446744073709551618 '' 2. .5 2.50 +2 \
    2e0 0x2 nan 2,5 '2 2'
  printf '%s\n' '21 class 5 2' '22 insert 0 class away 5 2.3' '24 board'
} | dist/scoreboard > dist/bad_points.out 2> dist/bad_points.err || status=$?
[ "$status" = 1 ]
[ "$(cut -d ' ' -f 2 dist/bad_points.err)" = "$(seq 18)" ]
grep -q 'home 0, away 0' dist/bad_points.out
if grep -E '^ +(class|REFUSED)' dist/bad_points.out; then exit 1; fi

# Each bad line is reported, and the game goes on.
status=0
printf '5 whistle\n5 goal hme\nsoon whistle\n4 whistle\n6 goal home 2\n%0300d whistle\n7 goal away\n8 board\n' 6 |
  dist/scoreboard > dist/bad_lines.out 2> dist/bad_lines.err || status=$?
[ "$status" = 1 ]
[ "$(cut -d ' ' -f 2 dist/bad_lines.err | tr -d '\n')" = 23456 ]
grep -q 'home 0, away 1' dist/bad_lines.out

# A mistyped line lets no time pass, and shows nothing but its error.
status=0
printf '%s\n' '0 lineup home 1 2 6 7' '0 lineup away 1 2 6 7' '10 inbound home' '2000 whistel' \
  '21 whistle' '22 board' | dist/scoreboard > dist/slip.out 2> dist/slip.err || status=$?
[ "$status" = 1 ]
echo "line 4 isn't a command at a later time" | diff - dist/slip.err
diff - dist/slip.out << END
0 lineup home 1 2 6 7
0 lineup away 1 2 6 7
10 inbound home
    game 8:00.0 running
    shot 0:40.0 running
21 whistle
    game 7:49.0
    shot 0:29.0
22 board
    home 0, away 0, period 1, stopped
    game 7:49.0
    shot 0:29.0
    timeout 0:00.0
    interval 0:00.0
END

# A command that's refused does let time pass.
status=0
printf '%s\n' '5 inbound home' '4 whistle' '7 strike 1' '6 whistle' '7 whistle' |
  dist/scoreboard > dist/refused.out 2> dist/refused.err || status=$?
[ "$status" = 1 ]
[ "$(cut -d ' ' -f 2 dist/refused.err | tr -d '\n')" = 24 ]
[ "$(grep -c REFUSED dist/refused.out)" = 2 ]

# A line with a zero byte in it is bad, and the next one still counts.
status=0
printf '1 goal away\000\n2 goal home\n3 board\n' |
  dist/scoreboard > dist/zero_byte.out 2> dist/zero_byte.err || status=$?
[ "$status" = 1 ]
[ "$(cut -d ' ' -f 2 dist/zero_byte.err)" = 1 ]
grep -q 'home 1, away 0' dist/zero_byte.out

# A horn reaches the display at once, and not when the input ends.
rm -f dist/live.out
{
  printf '0 timeout home 0\n31 board\n'
  for _ in $(seq 300); do
    if grep -qs 'HORN timeout' dist/live.out; then echo '32 whistle'; break; fi
    sleep 0.1
  done
} | dist/scoreboard > dist/live.out
grep -q '32 whistle' dist/live.out

# Input that can't be read, or output that can't be written, isn't a success.
status=0
dist/scoreboard < hosts 2> dist/no_input.err || status=$?
[ "$status" = 1 ]
grep -q "can't read" dist/no_input.err

status=0
dist/scoreboard < hosts/c/sample_game.txt >&- 2> dist/no_output.err || status=$?
[ "$status" = 1 ]
grep -q "can't write" dist/no_output.err
