# Notes

## Rules that must always hold
1. A break's cues never add up to more than its expected whole seconds.
2. Required announcements come first, and no spot takes time that one of them could have used. An added
   announcement is never left out for one of the season's, and never plays after one.
3. An announcement waits until it's completed or withdrawn, and is then not cued again. If its game ends
   first, it's listed as missed. Only an added one can be withdrawn, and it's then neither recorded nor
   missed.
4. Rival sponsors never play back to back.
5. Only what played to its end counts as delivered, so a spot that's cut off or dropped never does.
6. No promise is forgotten. A due showing is owed until it's delivered, even if it was cut off, dropped
   or kept out by a limit, and what a game fell short by is owed as makeups.
7. Nobody gets a length or a kind of break that their contract doesn't allow, or more showings than they
   bought or their limits allow.
8. No time is left empty that a due spot could be slotted into, or that an early one could fill at its
   full length after all the due ones and before the closing house spots, unless a limit keeps that spot
   out, or a drop or a withdrawal freed the time.
9. A contract is never cued for less than it's due so as to favor one with more chances left, unless a
   rival keeps it out.
10. Only a due spot is ever cued short. It gets its full length back before anything plays early, unless
    a rival had blocked it.
11. In a list as it's first cued, an early spot is ahead of a due one, or a house spot ahead of a
    sponsor's, only where it stands between two due rivals. A house spot has to be directly between them,
    while an early spot may share the gap with other spots, due or early.
12. A house spot plays at most once in a break, and is never owed or missed.
13. A sponsor's spot or a house spot can always be dropped, unless that would put rivals back to back.
14. A drop or a withdrawal never adds a cue or changes a cue's length.

## Other rules
- An announcement that's longer than a break waits for one that it fits, and sponsors get this one.
  One that's missed isn't carried over to the next game.
- An announcement that's cut off keeps its place. A name that's withdrawn and added again waits behind
  the other added ones, and for the next break.
- Makeups have no special place, so they can wait for games behind contracts that are owed more.
- The record has the length that played, even for a shorter version.
- A contract with no limits may finish long before its last game.
- A season is refused for too low a `max_per_game` even if makeups could play the rest later.
- What can't be shown isn't taken off the makeups.
- No choice is taken back, and no time is kept back, for a blocked rival. So a due spot can be left
  out though some other list would have held it.
- An early spot that might separate rivals may cost the blocked one its length, even if it turns out
  not to help.
- A house spot between rivals may cost any due spot its length.
- A house spot's completed showings count alike, whether it separated rivals or closed a break. It may
  have the name of a contract, a sponsor or an announcement.
- A contract may repeat for a whole break, and a sponsor may follow itself. Rivalry doesn't chain from
  one group to another.
- A cue that ends just as play restarts is delivered. A break that runs long gets no more cues.
- A break counts against the usual number of its kind, whatever its length, and even if all its cues
  are dropped.
- A book that an earlier version saved keeps its cue list under way.
- Names must match exactly, and an unknown name is refused.
- Counts are below 2^31, though a limit or a number of seconds, such as `drop`'s START, only has to be
  below 2^63.
- `new` never replaces a file.
