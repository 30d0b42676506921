#!/bin/sh
# Adds this library to a new project, as a crew's own program would, and plays a break through it.
set -eu

library=$(cd "$(dirname "$0")/.." && pwd)

stet new user tool empty
cd user
stet add "$library" crew/sponsors

cat > src/main.stet <<'END'
import json
import crew/sponsors { Book, Contract, Cue, Makeup, Season, Stoppage }

fn main() {
  season = Season {
    games: 1,
    stoppages: [Stoppage { kind: "timeout", seconds: 60, per_game: 2 }],
    sponsors: ["bank"],
    contracts: [Contract { name: "loans", sponsor: "bank", showings: 2, seconds: 30 }],
  }

  var book = Book(season)
  book.start_game()
  _ = book.start_break("timeout")
  book.end_game() catch sponsors.Refusal(refusal) { Console.print("{refusal}") }

  book = json.decode_strict<Book>(json.encode(book))
  completed: List<Cue> = book.resume(59).completed
  book.end_game()
  owed: List<Makeup> = book.makeups()
  Console.print("{completed.size} shown, {owed[0].spots} owed")
}
END

stet build src/main.stet --dev -o crew
./crew > printed
printf '%s\n' "a break is under way, and play has to resume first" "1 shown, 1 owed" | diff - printed
