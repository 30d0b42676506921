#!/bin/sh
# Adds this library to a new project, as a crew's own program would, and plays a break through it.
set -eu

library=$(cd "$(dirname "$0")/.." && pwd)

stet new user tool empty
cd user
stet add "$library" crew/sponsors

cat > src/main.stet <<'END'
import json
import crew/sponsors { Book, Contract, Cue, HouseSpot, Makeup, Season, Shortfall, Stoppage }

fn main() {
  season = Season {
    games: 1,
    stoppages: [Stoppage { kind: "timeout", seconds: 60, per_game: 2 }],
    sponsors: ["bank"],
    contracts: [Contract { name: "loans", sponsor: "bank", showings: 2, seconds: 30 }],
  }

  var book = Book(season)
  book.start_game()
  _ = book.start_break("timeout")
  book.end_game() catch sponsors.Refusal(refusal) { Console.print("{refusal}") }

  book = json.decode_strict<Book>(json.encode(book))
  completed: List<Cue> = book.resume(59).completed
  book.end_game()
  owed: List<Makeup> = book.makeups()
  Console.print("{completed.size} shown, {owed[0].spots} owed")

  paced = Contract { ..season.contracts[0], max_per_game: 1 }
  logo = HouseSpot { name: "logo", seconds: 5 }
  book = Book(Season { ..season, games: 2, contracts: [paced], house: [logo] })
  book.start_game()
  house_spots = book.start_break("timeout").count(cue => cue.item is :house(_))
  _ = book.resume(0)
  book.end_game()
  refunds: List<Shortfall> = book.shortfalls()
  Console.print("{house_spots} house spot, {refunds[0].spots} to refund")

  book.start_game()
  book.announce("lost child", 10)
  _ = book.start_break("timeout")
  book.withdraw("lost child")
  rest: List<Cue> = book.drop_cue(0)
  Console.print("{rest.size} cue left")
}
END

stet build src/main.stet --dev -o crew
./crew > printed
printf '%s\n' "a break is under way, and play has to resume first" "1 shown, 1 owed" \
  "1 house spot, 1 to refund" "1 cue left" | diff - printed
