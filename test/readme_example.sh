#!/bin/sh
# Builds README.md's library example in a new project, and checks that it refuses a season with a
# misspelled field.
set -eu

library=$(cd "$(dirname "$0")/.." && pwd)

stet new user tool empty
cd user
stet add "$library" crew/sponsors

awk '/^```/ { inside = $0 == "```stet"; next } inside' "$library/README.md" > example

cat > src/main.stet <<END
$(grep '^import' example)

fn play(source: [u8]) {
$(sed -e '/^import/d' -e '/^$/d' -e 's/^/  /' example)
  Console.print("{cues.size} cued, {playback.completed.size} shown, {owed.size + refunds.size} owed")
}

fn main() {
  for source in Env.args() {
    play(source) catch _ { Console.print("refused") }
  }
}
END

season='{"games": 1, "sponsors": ["cola", "pop"], "rivals": [["cola", "pop"]],
  "stoppages": [{"kind": "timeout", "seconds": 60, "per_game": 2},
    {"kind": "halftime", "seconds": 120, "per_game": 1}],
  "contracts": [{"name": "cola", "sponsor": "cola", "showings": 1, "seconds": 15},
    {"name": "pop", "sponsor": "pop", "showings": 1, "seconds": 15, "last_game": 1}],
  "house": [{"name": "logo", "seconds": 5}]}'

stet build src/main.stet --dev -o crew
./crew "$season" "$(echo "$season" | sed s/rivals/rival/)" "$(echo "$season" | sed s/last_/lost_/)" \
  > printed
printf '%s\n' "3 cued, 3 shown, 0 owed" refused refused | diff - printed
