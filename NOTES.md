# Notes

## Open questions
- **Does "back to back" reach across breaks?** We take it that play separates two breaks, so one may
  end with a sponsor and the next begin with its rival.
- **What if a required announcement is longer than the break?** It waits for one that it fits, and
  sponsors get this one. If none comes, the record lists it as missed, and it isn't carried over.
- **Do "fewest chances left" depend on how much is owed?** We count only the breaks that are left.
  What's owed settles ties.
- **Is a shorter version a whole showing?** We count it as one, since its contract allowed it. The
  record has the length that played.

## Rules that must always hold
1. A break's cues never add up to more than its expected whole seconds.
2. Required announcements come first, and no spot takes time that one of them could have used.
3. Rival sponsors never play back to back.
4. Only what played to its end counts as delivered. A spot that's cut off is still owed.
5. Nobody gets a length or a kind of break that their contract doesn't allow, or more showings than
   they bought.
6. No time is left empty that an owed spot could fill, and the fewest chances left go first.
7. No promise is forgotten: what a game fell short by is owed as makeups until it's shown.
