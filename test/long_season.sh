#!/bin/sh
# Plays an oversold 81-game season with 300 contracts through the built program, $PROGRAM, and checks
# that each showing that was promised ends up either in the record or still owed.
set -eu

games=81
contracts=300
showings=40

awk -v games=$games -v count=$contracts -v showings=$showings 'BEGIN {
  printf "{\"games\": %d, \"stoppages\": [", games
  printf "{\"kind\": \"timeout\", \"seconds\": 120, \"per_game\": 4},"
  printf "{\"kind\": \"halftime\", \"seconds\": 900, \"per_game\": 1}],"
  printf "\"announcements\": [{\"name\": \"exits\", \"seconds\": 20}], \"sponsors\": ["
  for (i = 0; i < count; i++) printf "%s\"s%d\"", i ? "," : "", i
  printf "], \"rivals\": ["
  for (i = 0; i < count; i += 3) printf "%s[\"s%d\", \"s%d\", \"s%d\"]", i ? "," : "", i, i + 1, i + 2
  printf "], \"contracts\": ["
  for (i = 0; i < count; i++) {
    printf "%s{\"name\": \"c%d\", \"sponsor\": \"s%d\", ", i ? "," : "", i, i
    printf "\"showings\": %d, \"seconds\": 30, \"shorter\": [%d], ", showings, 10 + i % 3 * 5
    printf "\"last_game\": %d}", games - i % 40
  }
  print "]}"
}' > season.json

# Each line of a cue list starts where the last one ended, inside the break, and not after a rival.
play() {
  "$PROGRAM" book stoppage "$1" > cues
  awk -v seconds="$2" 'NR > 2 {
    group = $3 == "exits" ? -1 : int(substr($4, 2) / 3)
    if ($1 + 0 != end || (NR > 3 && group == last_group && $4 != last)) bad = 1
    end += $2; last_group = group; last = $4
  } END { exit bad || end > seconds || end <= seconds - 30 }' cues || { cat cues; exit 1; }
  "$PROGRAM" book resume "$3" >> results
}

"$PROGRAM" book new season.json > /dev/null
for game in $(seq $games); do
  "$PROGRAM" book start > /dev/null
  for number in 1 2 3 4; do play timeout 120 $(((game * 31 + number * 17) % 150)); done
  play halftime 900 850
  "$PROGRAM" book end > /dev/null
done

delivered=$(grep -c '^delivered .* s[0-9]*$' results)
recorded=$("$PROGRAM" book record | grep -c ' s[0-9]*$')
owed=$("$PROGRAM" book makeups | awk 'NR > 2 { sum += $1 } END { print sum + 0 }')
echo "$delivered delivered, $recorded recorded, $owed owed"
[ "$delivered" -eq "$recorded" ]
[ "$owed" -gt 0 ]
[ $((recorded + owed)) -eq $((contracts * showings)) ]
