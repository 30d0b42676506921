{
  "games": 3,
  "stoppages": [
    {"kind": "timeout", "seconds": 60, "per_game": 2},
    {"kind": "halftime", "seconds": 120, "per_game": 1},
    {"kind": "injury", "seconds": 45, "per_game": 0}
  ],
  "sponsors": ["Fizz Cola", "Peak Pop", "Harbor Bank", "Ace Motors"],
  "rivals": [["Fizz Cola", "Peak Pop"]],
  "contracts": [
    {"name": "fizz", "sponsor": "Fizz Cola", "showings": 9, "seconds": 30, "shorter": [15]},
    {"name": "peak", "sponsor": "Peak Pop", "showings": 6, "seconds": 20},
    {"name": "harbor-opener", "sponsor": "Harbor Bank", "showings": 2, "seconds": 15, "last_game": 1},
    {"name": "ace-film", "sponsor": "Ace Motors", "showings": 3, "seconds": 60, "only_in": ["halftime"]}
  ],
  "announcements": [
    {"name": "exits", "seconds": 10},
    {"name": "fan-night", "seconds": 30, "games": [3]}
  ]
}
