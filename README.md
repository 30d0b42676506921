# Sponsors on the Big Screen

A library that shares a game's stoppages among scoreboard sponsors. It gives a cue list for each
break, keeps a record of completed showings, and says which makeup spots are owed at later games.

## How a break is filled

A contract's showings are spread evenly over its games, rounding up. It's *due* whatever should
have played by the end of this game and hasn't, makeups included. Its *chances* are the breaks that
it can still expect to fit in, up to its last game, or after that up to the season's end.

1. Each waiting announcement that fits goes in, in order.
2. Spots that are due go in one at a time, in their shortest versions. Contracts take turns, with
   the fewest chances first, then the most owed, then the first listed. A spot takes the last
   place that isn't beside a rival. If it has none, it's tried again after the next spot.
3. Spare time lengthens those spots, in playing order.
4. What's left is filled in the same way, now also with showings that aren't due until later games.
