# Reviews

## 2027-01-08, of e552842

### Bug: two drops can leave a list from which nothing can be dropped

**Input.** This season, in which cola's and bank's clips won't load at halftime:

```json
{
  "games": 2,
  "stoppages": [
    {"kind": "timeout", "seconds": 60, "per_game": 2},
    {"kind": "halftime", "seconds": 120, "per_game": 1}
  ],
  "sponsors": ["trust", "soda", "cola", "bank", "pop"],
  "rivals": [["cola", "pop", "soda"], ["bank", "trust"]],
  "contracts": [
    {"name": "trust", "sponsor": "trust", "showings": 2, "seconds": 15},
    {"name": "soda", "sponsor": "soda", "showings": 2, "seconds": 15},
    {"name": "cola", "sponsor": "cola", "showings": 2, "seconds": 15},
    {"name": "bank", "sponsor": "bank", "showings": 2, "seconds": 15},
    {"name": "pop", "sponsor": "pop", "showings": 1, "seconds": 15}
  ]
}
```

Run `start`, `stoppage timeout 30`, `resume 30` and `stoppage halftime`, which cues cola, bank, pop,
trust, soda, bank, cola. `drop 0` twice leaves pop, trust, soda, bank, cola. Now drop the other bank
and cola.

**Right answer.** There's some way to drop them. The ticket says "Cues may be dropped one after another,
until none is left". README.md answers a refusal with "drop another cue first", and NOTES.md gives the
cost as dropping clips that do load.

**What it did.** Every drop is refused, by the command and the library alike, and the first two can't be
undone. `drop 0` and `drop 60` exit with 1 for "an early spot ahead of a due one", and `drop 15`,
`drop 30` and `drop 45` for "rivals back to back". `resume 120` then records bank and cola as delivered,
though nobody saw them, and `end` says "No makeups are owed", where each is owed 1. Dropping the same
four cues in another order works: 90, 75, 0, 0. It's rare, and took a search over orders of drops to find.

### For the owner to decide

Each of these was seen. The first two are NOTES.md's open questions.

1. **A bad clip can cost a rival its showing.** From cola, a house spot and its rival pop, cola can't be
   dropped until pop has been, though pop is due and loads.
2. **A drop can be refused in a season with no rivals or house spots.** With two games, and bank and auto
   each sold 2 showings of 15 s, a timeout cues bank, auto, bank, auto, and `drop 15` exits with 1. Neither
   the message nor the list says which spots are early, or what to drop first.
3. **A clip that never loads can blank break after break.** With two games, bank (4 showings, 15 s, last
   game 1) and auto (2 showings, 15 s), a timeout cues bank four times. Drop them all, and the next timeout
   does the same, while auto is due and gets nothing.
4. **Reordering a saved book's contracts can move the credit, with no warning.** Bank and auto each have
   1 showing of 20 s, and only bank's is delivered. Swap the two in the book's season, and `makeups` says
   that bank is owed, and auto isn't. Deleting a break's last showing isn't noticed either.
5. **A mistyped `resume` can't be corrected.** `resume 200` for `resume 20` credits all of a 60-second
   timeout for good.

These can hurt too, but earlier tickets settled them:

- A rival can cost a contract its last game. With two games, rivals cola and pop (each 1 showing, 20 s, last
  game 1), bank (2, 30 s) and auto (2, 10 s), a timeout cues cola, bank, auto, though cola, auto, pop fits.
- Chances ignore limits. With two games, bank (2, 30 s, `max_per_game` 1) and auto (4, 30 s), a game's only
  break, of 30 s, goes to auto, which could have made it up. One of bank's then can't be shown.
- Announcements of 20, 20, 40 and 40 s miss one in two 60-second breaks, as README.md says.

### What else was tried, with no bug found

- The command against a new model of README.md's rules, over 3,500 random seasons, with 21,945 breaks and
  12,160 drops of spots, of which 409 were refused. All the cue lists, refusals, records and amounts agreed.
- Odd names and numbers, seconds up to 2^63 - 1, and output to a full disk.
- Books that were cut short, empty, edited by hand, piped in, reached by a symbolic link, or saved
  during a break by an earlier version, and 30 commands on one book at once.
- An 81-game season with 200 contracts and 1,620 breaks. No command took 0.1 s, and all 16,200 showings
  ended up delivered or owed. The slowest break found took 7 s: two hours long, with 300 sponsors who were
  all rivals.
