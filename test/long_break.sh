#!/bin/sh
# Drops cues from a break of 60,000 spots through the built program, $PROGRAM, and checks that just
# those are still owed.
set -eu

# Each of 1,500 contracts has 40 one-second showings and two rivals. They take turns, in order.
awk -v count=1500 'BEGIN {
  printf "{\"games\": 1, \"stoppages\": [{\"kind\": \"rain\", \"seconds\": 60000, \"per_game\": 1}], "
  printf "\"sponsors\": ["
  for (i = 0; i < count; i++) printf "%s\"s%d\"", i ? "," : "", i
  printf "], \"rivals\": ["
  for (i = 0; i < 500; i++) printf "%s[\"s%d\", \"s%d\", \"s%d\"]", i ? "," : "", i, i + 500, i + 1000
  printf "], \"contracts\": ["
  for (i = 0; i < count; i++) {
    printf "%s{\"name\": \"c%d\", \"sponsor\": \"s%d\", ", i ? "," : "", i, i
    printf "\"showings\": 40, \"seconds\": 1}"
  }
  print "]}"
}' > season.json

for command in "new season.json" start "stoppage rain" "drop 59999" "drop 30000" "drop 0" \
  "resume 59997" end; do
  "$PROGRAM" book $command > printed
done

printf '%s\n' "Games played: 1 of 1." "Still owed, with no games left:" \
  "SPOTS  CONTRACT  SPONSOR" "2      c0        s0" "1      c1499     s1499" | diff - printed
