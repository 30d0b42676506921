# Reviews

## 2027-01-08, of e552842

### Bug: two drops can leave a list from which nothing can be dropped

**Input.** This season, in which cola's and bank's clips won't load at halftime:

```json
{
  "games": 2,
  "stoppages": [
    {"kind": "timeout", "seconds": 60, "per_game": 2},
    {"kind": "halftime", "seconds": 120, "per_game": 1}
  ],
  "sponsors": ["trust", "soda", "cola", "bank", "pop"],
  "rivals": [["cola", "pop", "soda"], ["bank", "trust"]],
  "contracts": [
    {"name": "trust", "sponsor": "trust", "showings": 2, "seconds": 15},
    {"name": "soda", "sponsor": "soda", "showings": 2, "seconds": 15},
    {"name": "cola", "sponsor": "cola", "showings": 2, "seconds": 15},
    {"name": "bank", "sponsor": "bank", "showings": 2, "seconds": 15},
    {"name": "pop", "sponsor": "pop", "showings": 1, "seconds": 15}
  ]
}
```

Run `start`, `stoppage timeout 30`, `resume 30` and `stoppage halftime`, which cues cola, bank, pop,
trust, soda, bank, cola. `drop 0` twice leaves pop, trust, soda, bank, cola. Now drop the other bank
and cola.

**Right answer.** There's some way to drop them. The ticket says "Cues may be dropped one after another,
until none is left". README.md answers a refusal with "drop another cue first", and NOTES.md gives the
cost as dropping clips that do load.

**What it did.** Every drop is refused, by the command and the library alike, and the first two can't be
undone. `drop 0` and `drop 60` exit with 1 for "an early spot ahead of a due one", and `drop 15`,
`drop 30` and `drop 45` for "rivals back to back". `resume 120` then records bank and cola as delivered,
though nobody saw them, and `end` says "No makeups are owed", where each is owed 1. Dropping the same
four cues in another order works: 90, 75, 0, 0. It's rare, and took a search over orders of drops to find.

### For the owner to decide

Each of these was seen. The first two are NOTES.md's open questions.

1. **A bad clip can cost a rival its showing.** From cola, a house spot and its rival pop, cola can't be
   dropped until pop has been, though pop is due and loads.
2. **A drop can be refused in a season with no rivals or house spots.** With two games, and bank and auto
   each sold 2 showings of 15 s, a timeout cues bank, auto, bank, auto, and `drop 15` exits with 1. Neither
   the message nor the list says which spots are early, or what to drop first.
3. **A clip that never loads can blank break after break.** With two games, bank (4 showings, 15 s, last
   game 1) and auto (2 showings, 15 s), a timeout cues bank four times. Drop them all, and the next timeout
   does the same, while auto is due and gets nothing.
4. **Reordering a saved book's contracts can move the credit, with no warning.** Bank and auto each have
   1 showing of 20 s, and only bank's is delivered. Swap the two in the book's season, and `makeups` says
   that bank is owed, and auto isn't. Deleting a break's last showing isn't noticed either.
5. **A mistyped `resume` can't be corrected.** `resume 200` for `resume 20` credits all of a 60-second
   timeout for good.

These can hurt too, but earlier tickets settled them:

- A rival can cost a contract its last game. With two games, rivals cola and pop (each 1 showing, 20 s, last
  game 1), bank (2, 30 s) and auto (2, 10 s), a timeout cues cola, bank, auto, though cola, auto, pop fits.
- Chances ignore limits. With two games, bank (2, 30 s, `max_per_game` 1) and auto (4, 30 s), a game's only
  break, of 30 s, goes to auto, which could have made it up. One of bank's then can't be shown.
- Announcements of 20, 20, 40 and 40 s miss one in two 60-second breaks, as README.md says.

### What else was tried, with no bug found

- The command against a new model of README.md's rules, over 3,500 random seasons, with 21,945 breaks and
  12,160 drops of spots, of which 409 were refused. All the cue lists, refusals, records and amounts agreed.
- Odd names and numbers, seconds up to 2^63 - 1, and output to a full disk.
- Books that were cut short, empty, edited by hand, piped in, reached by a symbolic link, or saved
  during a break by an earlier version, and 30 commands on one book at once.
- An 81-game season with 200 contracts and 1,620 breaks. No command took 0.1 s, and all 16,200 showings
  ended up delivered or owed. The slowest break found took 7 s: two hours long, with 300 sponsors who were
  all rivals.

## 2027-01-08, of 27c1b98

This looked where the last review didn't. That review's bug is still there. Seasons below have its
stoppages, and each contract has its own sponsor.

### Minor bug: an old book's cue list can't always be taken down from its end

**Input.** Two games, with cola (2 showings, 15 s), bank (2, 10 s) and pop (1, 15 s), where cola and pop
are rivals. With a build of f7ca1a1, run `new`, `start` and `stoppage timeout`, which cues cola, cola, bank,
pop. Then run `drop 40` on that book with today's build.

**Right answer.** It leaves cola, cola, bank. The ticket says that old books still open, and README.md says
"A list as it was first cued can always be taken down from its end", with no exception for them. The
exception in NOTES.md is for a list that already breaks rule 11, and this one doesn't.

**What it did.** It exited with 1, for "an early spot ahead of a due one". `drop 15` and then `drop 25`
work, at the cost of a good cola spot. It takes an upgrade in the middle of a break, and was seen only with
books from f7ca1a1 and before, so the sentence may be what should change.

### For the owner to decide

Each of these was seen. The one that's likeliest to cost money is first.

1. **A sponsor can get mostly short versions in a nearly empty season.** With 12 games and only bank
   (12 showings, 30 s, shorter 15), game 1's three breaks play all 12, and 8 of them at 15 s. Bank gets 240
   of its 360 seconds, nothing is owed, and the other 11 games have nothing to play. None of the 8 was due.
   `max_ahead` 0 avoids it. Should an early showing ever be a short one?
2. **An added announcement can't be corrected or withdrawn.** After `announce "lost child" 100`, meant as
   10, the right one is refused as already waiting, and `drop` refuses the wrong one. It takes halftime from
   a 30 s halftime-only spot, which ends the season owed. Nor can one be called off once the child is found.
3. **A repeated `drop` takes out a second, good cue.** If two people both run `drop 0` on bank, auto, deli,
   both exit with 0, and auto is gone too. It can't be put back. Nor can a game be reopened after a stray
   `end`, which lists its waiting announcements as missed.
4. **"Can't be shown" is silent about some certain refunds,** as NOTES.md says. With two games, bank
   (20 showings, 10 s, `max_per_break` 1) can have only 6 in the usual breaks, and film (2, 90 s, only in
   timeouts) fits none. `new` accepts both, and after game 1 they're listed as ordinary makeups.
5. **A library caller can lose the rivals to a typo.** `json.decode<Season>` skips `"rival"` written for
   `"rivals"`, `Book` accepts the season, and cola and pop play back to back. NOTES.md says that an unknown
   field is refused, but that takes `decode_strict`, which the command uses and README.md doesn't mention.
6. **A game that's sold exactly full can end up owing, with time left empty.** With one game and one showing
   each of 15, 15, 45, 45 and 120 s, two timeouts and then halftime leave the 120 s spot owed, and 120
   seconds empty. README.md says that the order is greedy.

### What else was tried, with no bug found

- Builds of five earlier versions, over 1,500 random seasons. Today's build took over their books at each of
  21,494 steps, and agreed on every exit code, status, record and makeup. It also cued the same lists as
  e7f64f5 and 85c914e, as the tickets promise.
- 600 seasons cut from a schedule that fills every break exactly. All 300 with equal lengths were delivered
  in full, and 238 of the 300 with mixed lengths (see 6).
- 500 seasons, each beside a twin with every length multiplied, sponsors and rivals reordered, groups
  repeated and limits of 2^63 - 1. They gave the same answers.
- 15,000 random edits of saved books. The 2,794 that were accepted were played on, with no panic.
- 400 runs of `resume`, each sent a signal to end it at a random moment, and a save that ran out of room.
  The book was always whole, and nothing was credited twice.
- Seasons with a byte-order mark, other encodings, repeated fields, nulls or fractions; a book given as a
  season and the reverse; pipes, dangling links and closed output; and names that look like options.
- The library from a new project, including a season of 162 games and 6,480 breaks, which took 3 s.
- Sizes past any likely season. Each command takes 1.6 s late in 162 games with 50 announcements each, and
  15 s late in 365 games with 100 each. An hour's break with 100 sponsors who are all rivals takes 0.9 s if
  they're one group, and 54 s if they're listed as 4,950 pairs.
