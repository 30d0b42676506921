#!/bin/sh
# Plays a lightly sold 81-game season of paced rivals and house spots through the built program,
# $PROGRAM, and checks the record that it prints.
set -eu

games=81
contracts=6

# Each contract is due two showings a game, and all the sponsors are rivals.
awk -v games=$games -v count=$contracts 'BEGIN {
  for (i = 0; i < count; i++) sponsors = sponsors (i ? "," : "") "\"s" i "\""
  printf "{\"games\": %d, \"sponsors\": [%s], \"rivals\": [[%s]], ", games, sponsors, sponsors
  printf "\"stoppages\": [{\"kind\": \"timeout\", \"seconds\": 150, \"per_game\": 6}], \"house\": ["
  for (i = 0; i < 8; i++) printf "%s{\"name\": \"h%d\", \"seconds\": %d}", i ? "," : "", i, 5 + i
  printf "], \"contracts\": ["
  for (i = 0; i < count; i++) {
    printf "%s{\"name\": \"c%d\", \"sponsor\": \"s%d\", ", i ? "," : "", i, i
    printf "\"showings\": %d, \"seconds\": 30, \"shorter\": [20], ", 2 * games
    printf "\"max_per_break\": 1, \"max_per_game\": %d, \"max_ahead\": 1}", 2 + i % 3
  }
  print "]}"
}' > season.json

"$PROGRAM" book new season.json > printed
for game in $(seq $games); do
  "$PROGRAM" book start
  for number in 1 2 3 4 5 6; do
    "$PROGRAM" book stoppage timeout
    "$PROGRAM" book resume $((80 + (game * 31 + number * 17) % 90))
  done
  "$PROGRAM" book end
done >> printed

if grep -e 'Nothing to play' -e 'owed at' -e 'Still owed' -e "Can't be shown" printed; then exit 1; fi

"$PROGRAM" book record | awk -v games=$games -v count=$contracts '
  function refuse(reason) { print reason; bad = 1 }
  NR > 1 {
    if (++in_break[$1, $2, $4] > 1) refuse("twice in a break: " $0)
    if ($5 == "(house)") { house++; next }
    if (++in_game[$1, $4] > 2 + substr($4, 2) % 3) refuse("over max_per_game: " $0)
    if (++in_all[$4] > 2 * $1 + 1) refuse("over max_ahead: " $0)
  }
  END {
    if (!house) refuse("no house spot played")
    for (i = 0; i < count; i++) {
      if (in_all["c" i] != 2 * games) refuse("c" i " had " in_all["c" i] " showings")
      for (game = 1; game <= games; game++) if (!in_game[game, "c" i]) refuse("c" i " missed game " game)
    }
    exit bad
  }'
