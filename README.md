# Sponsors on the Big Screen

This program is for the crew that runs a stadium's scoreboard. The club has promised its sponsors more
spots than a fast game leaves time to show, so at each stoppage somebody has to decide whose spot plays.

The crew describes the season once, and then reports each stoppage as it happens. The program answers
with a list of what to play, which fits the break, puts required announcements first and keeps rival
sponsors apart. It records what played to its end, and says what each sponsor is still owed. It's a
library, with a small command that drives it.

## The words used here

- A **book** holds one season and everything that has happened in it. The command keeps it in a file.
- A **break** is one stoppage of play. Its **cue list** says what to play in it, in order.
- A **contract** promises a sponsor a number of **showings** of one clip, which is its **spot**. A showing
  is **delivered** only if it plays to its end.
- A contract's showings are spread evenly over its games, rounding up. Those that should have played by
  the end of this game, and haven't, are **due**. With 9 showings in 3 games, 3 are due in the first.
- A showing that plays before it's due is **early**. It counts toward a later game.
- A **makeup** is a showing that was due in a finished game and still hasn't played. It stays due at every
  later game, even after the contract's last, and stays listed when the season ends.
- A contract's **chances** are the breaks that it can still expect to play in, up to its last game, or
  after that up to the season's end. A break counts if the contract allows its kind, and its usual length
  holds the spot's shortest version. Early spots are ranked by the same count.
- **Rivals** are sponsors who mustn't play back to back. A spot is **blocked** if there's time for it, but
  every place in the list is beside a rival.
- An **announcement** has to be shown once in a game. It's either one of the season's or **added** during
  the game. It waits until it has played, and is **missed** if the game ends first. Its chances are the
  breaks still expected in this game whose usual length holds it.
- A **house spot** is one of the club's own clips. It fills spare time or separates rivals.

## Running a game

Run `stet build`, which writes the command to tmp/main. Then make a book from the example season, and
start its first game.

```console
$ tmp/main tmp/book new examples/season.json
Games played: 0 of 3.
$ tmp/main tmp/book start
Game 1 is in play.
WAITING  LENGTH
exits    10s
```

When play stops, name the kind of stoppage to get its cue list. When play restarts, say how many whole
seconds the break lasted. This timeout ends after 47 seconds, so fizz's spot is cut off and is still owed.

```console
$ tmp/main tmp/book stoppage timeout
Game 1, break 1.
START  LENGTH  CUE            SPONSOR
0s     10s     exits          (required)
10s    15s     harbor-opener  Harbor Bank
25s    15s     harbor-opener  Harbor Bank
40s    15s     fizz           Fizz Cola
$ tmp/main tmp/book resume 47
RESULT         LENGTH  CUE            SPONSOR
delivered      10s     exits          (required)
delivered      15s     harbor-opener  Harbor Bank
delivered      15s     harbor-opener  Harbor Bank
not delivered  15s     fizz           Fizz Cola
```

You can add an announcement at any time in a game. To correct one, withdraw it and add it again.

```console
$ tmp/main tmp/book announce "lost child" 51
It's waiting for the next break that it fits.
$ tmp/main tmp/book withdraw "lost child"
Game 1 is in play.
$ tmp/main tmp/book announce "lost child" 15
It's waiting for the next break that it fits.
```

If a break won't have its usual length, give the seconds that you expect. If a clip won't load, drop it by
the second at which it starts, so that it isn't counted as delivered.

```console
$ tmp/main tmp/book stoppage halftime 110
Game 1, break 2.
START  LENGTH  CUE         SPONSOR
0s     15s     lost child  (required)
15s    20s     peak        Peak Pop
35s    60s     ace-film    Ace Motors
95s    15s     fizz        Fizz Cola
$ tmp/main tmp/book drop 15
Game 1, break 2.
START  LENGTH  CUE         SPONSOR
0s     15s     lost child  (required)
15s    60s     ace-film    Ace Motors
75s    15s     fizz        Fizz Cola
$ tmp/main tmp/book resume 110
RESULT     LENGTH  CUE         SPONSOR
delivered  15s     lost child  (required)
delivered  60s     ace-film    Ace Motors
delivered  15s     fizz        Fizz Cola
```

Ending the game prints the makeups, and `record` prints everything that has been delivered or missed.

```console
$ tmp/main tmp/book end
Games played: 1 of 3.
Makeups owed at game 2:
SPOTS  CONTRACT  SPONSOR
2      fizz      Fizz Cola
2      peak      Peak Pop
$ tmp/main tmp/book record
GAME  BREAK  LENGTH  CUE            SPONSOR
1     1      10s     exits          (required)
1     1      15s     harbor-opener  Harbor Bank
1     1      15s     harbor-opener  Harbor Bank
1     2      15s     lost child     (required)
1     2      60s     ace-film       Ace Motors
1     2      15s     fizz           Fizz Cola
```

At any time, `status` prints the cue list under way or where the season stands, and `makeups` prints
what's owed. Several people can use one book, since their commands take turns.

The command exits with 1 if the book refuses what was asked, 2 for a bad argument or file, and 3 if the
work was done but its output was lost. If a saved book's season has a mistake, it's named in the words
that `new` uses.

## Describing a season

[examples/season.json](examples/season.json) shows the form. Lengths are whole seconds.

| Field | What it holds |
|-|-|
| `games` | How many games there are. They're numbered from 1. |
| `stoppages` | Each `kind`, with its usual `seconds` and how many to expect `per_game`, which may be 0. |
| `sponsors` | Their names. |
| `rivals` | Optional groups of sponsors. Those in a group are rivals of each other. |
| `contracts` | A `name`, a `sponsor`, the `showings` promised in all and the spot's `seconds`. Optional: the lengths of `shorter` versions, the kinds of stoppage that it plays `only_in`, its `first_game` and `last_game`, and the limits below. |
| `announcements` | Optional. Each has a `name` and `seconds`, and is required once in every game, or in the `games` that it lists. |
| `house` | Optional. The club's own spots, each with a different `name`, and `seconds`. They're never owed or missed, and are printed with `(house)` as the sponsor. |

A contract may have any of these limits. They hold for due spots and makeups too, even if that leaves
time empty, and a spot that's cut off uses up nothing.

| Limit | What it holds |
|-|-|
| `max_per_break` | The most spots in one cue list, 1 or more. |
| `max_per_game` | The most completed showings in one game, even after its last, 1 or more. Over the contract's own games, it has to allow all its `showings`. |
| `max_ahead` | How far its completed showings may exceed what's due by the end of this game. With 0 it never plays early. |

Once a contract has more left to show than its `max_per_game` allows in the rest of the season,
`makeups` and `end` print the excess last, under "Can't be shown this season". When the season is
over, it's just listed as still owed.

## How a break is filled

A cue list is made in six steps.

1. Each announcement that was added during the game goes in if it fits, in the order they were added.
   Then each of the season's does if it fits, with the fewest chances first and ties in the season's
   order. Those play after the added ones, in the season's order.
2. Spots that are due go in one at a time, in their shortest versions. The contract with the fewest
   chances gets all that it's due first. Those with as many chances take turns, with the most owed
   first, then the first listed. A spot takes the last place that isn't beside a rival. If it has
   none, it's tried again after the next spot. When no due spot has a place, the shortest house spot
   that isn't in the list goes at the end, if one of them would still fit after it, and they go on.
   Ties go to the first listed.
3. Spare time lengthens the due spots, in playing order.
4. While there's time for a due spot that a rival has blocked, step 2 goes on, now also with early
   showings, which may make a place for it. Then step 3 runs again.
5. Early showings fill what's left.
6. Each house spot that isn't in the list goes at the end if it fits, with the fewest completed
   showings this season first, and ties in the season's order. No early spot follows them.

A spot goes in only if completing it, and the rest of the list, would keep its contract's limits.

Early showings always go by turns, with the fewest chances first in each round. One goes in only at its
full length, and after every due spot that's already in the list. If it has no such time or place, it's
passed over for the next, even if that leaves time empty.

## Dropping a cue

`drop START` takes out the sponsor's spot or house spot that starts at that second, as the cue list
now shows it, and prints the new list. The later cues move up, and the freed time stays empty at the
end. A dropped cue isn't delivered, uses up no limit, and may be cued again at the next break.

A required announcement can't be dropped. Any other cue can, unless that would put rivals back to back,
which exits with 1. Then try dropping one of those rivals first. Any list can always be taken down from
its end, as far as the announcements.

A drop delays nobody, so it may leave an early spot or a house spot ahead of a due one.

## Withdrawing an announcement

`withdraw NAME` takes away a waiting announcement that was added during this game, and prints what `status`
does. If it's in the cue list under way, the later cues move up, and nothing is added or lengthened. It's
neither recorded nor missed, and its name may be added again. Any other name exits with 1, so the season's
own can't be withdrawn. One that reuses the name of a completed season announcement counts as added.

## Limits that a crew will meet

**Some mistakes are permanent.**

- A mistyped `resume` can't be undone. Typing 200 for 20 credits a whole timeout for good.
- A repeated `drop` takes out the cue that has moved up to that second, and it can't be put back.
- A stray `end` can't be undone either, and it lists the game's waiting announcements as missed.
- A book's season can't be changed. Don't edit it in the file, since the record names contracts by
  position, and reordering them can give one's showings to another.

**A bad clip needs attention at every break.**

- The book keeps no note of a drop. A clip that still won't load has to be dropped at each break, and may
  keep other sponsors out each time.
- A cue whose drop is refused stays in the list, and `resume` counts it like any other, even if the crew
  skipped it.

**Each break is filled greedily, with no plan for the later ones.**

- A shorter version counts as a whole showing, and a due spot may play short though a later break has room.
- A game that's sold exactly full can end up owing. Spots of 15, 15, 45, 45 and 120 seconds would just fill
  two 60-second timeouts and a 120-second halftime. But both short ones take the first timeout, and the
  longest never plays.
- An announcement can be missed in the same way. With two 60-second breaks, and announcements of 20, 20,
  40 and 40 seconds in that order, both short ones take the first break, and the last is missed.
- Chances take no account of a contract's limits. So a contract can lose a break to one that could have
  waited, even if its `max_per_game` means that it can never catch up.
- A contract that a rival blocks can miss its last chance while others play that could have waited.
- An early spot is never shortened, even to separate rivals, so the blocked one can stay out or play short.
  With due rivals cola and pop of 20 seconds each, and an early auto of 30 or 10, a 50-second break cues
  cola and auto, and leaves pop out, though cola, a short auto and pop would fit.

**A lack of breaks gets no warning.** "Can't be shown" goes by `max_per_game` alone. A contract that fits
no break, or that needs more breaks than are left, is accepted, and is only ever listed as owed makeups.

**Many sponsors who are all rivals are much faster as one group than as pairs.** Each test for rivalry goes
through the groups in turn, and 100 sponsors make 4,950 pairs.

## The library

Add it to your project with `stet add DIR crew/sponsors`, where DIR is this folder.
[sponsors.stet](sponsors.stet) lists what you can import. Start from `Book`, whose methods are in
[src/book.stet](src/book.stet). It does no input or output, and can be saved as JSON. A cue, a
makeup or a shortfall names its contract by its position in the season's list. A house spot's cue has
the item `:house(position)`. During a break, `book.drop_cue(start)` drops a cue and returns the new
list. `book.withdraw(name)` calls off an added announcement, and `book.phase` then has any list under way.

```stet
import json
import crew/sponsors { Book, Season }

// `source` is the season's JSON.
season = json.decode_strict<Season>(source)  // fails on an unknown field, as `new` does
var book = Book(season)  // fails if the season contradicts itself
book.start_game()
cues = book.start_break("timeout", expected: 45)
playback = book.resume(40)  // has the completed cues and the unfinished ones
book.end_game()
owed = book.makeups()  // and book.showings is the record
refunds = book.shortfalls()  // what can't be shown this season
```

Read a saved book with `json.decode_saved<Book>`, which refuses unknown fields too. **`json.decode`,
`json.try_decode` and a parsed value's `decode` skip them,** in a season or a book. With `"rival"` for
`"rivals"`, they'd give you a season that has no rivals, and nothing would keep them apart.

## What's proved

Stet's compiler proves the statements below for every season and every order of calls to the library.
They're about calls that return, and don't rule out a panic.

**Every cue list keeps these rules when its break starts.**

- The cues never add up to more than the break's expected seconds.
- Announcements come before all spots. Only waiting ones are cued, once each, in order and at their
  whole length. One is left out only if it wouldn't fit beside the other announcements.
- An added announcement is left out only if those added before it leave no time, and it never plays
  after one of the season's.
- One of the season's is left out only if those that are chosen before it in step 1 leave no time.
  So it never loses its last chance to another of the season's that has chances left.
- Rival sponsors are never next to each other, though one may end a break and the other begin the next.
- A spot has a length and a kind of break that its contract allows, and never plays before the
  contract's first game. Nobody gets more showings than they bought.
- An early spot always has its full length.
- Completing the whole list would take no contract over one of its limits.
- A house spot plays at most once and at its own length, and is left out only if it wouldn't fit at the
  end. It plays ahead of a sponsor's spot only where it stands directly between two due rivals.
- An early spot plays ahead of a due one only if a due rival of that one plays before them both.
- With the other cues as they are, no further spot that's due, allowed and within its limits could be
  inserted anywhere. Even without the closing house spots, no such early one could be inserted at its
  full length after the due ones, and no spot could be lengthened.

**The sponsors' time goes to those who need it most.** This is about the time that announcements leave, and
the contracts that are allowed in the break. What's due and the chances left are counted as defined above.
A contract is cued for less than it's due only for one of these reasons:

- It has reached one of its limits.
- The time went to its own spots, or to contracts that have no more chances than it has.
- The list has a rival that has no more chances than it has.

**Spots go in from the most urgent down.** Each one that's added is the most urgent that has time and a
place, and it takes the last such place. Filling always ends. Urgency is decided like this:

- A due spot is more urgent than an early one.
- Between due spots, the contract with fewer chances wins, and then the one with fewer spots so far in this
  break. Between early spots, those two tests swap places.
- A tie goes to the contract that's owed more or is less far ahead, and then to the one that's listed first.

**A contract with no rival in the list can count on more.**

1. If its limits allow another due spot, it gets one, unless that wouldn't fit with just the more urgent
   spots, all in their shortest versions. So it never loses a due spot to a house spot, or to keep another
   spot long.
2. If it has an early showing left that its limits allow, it gets it, unless its full length wouldn't fit
   beside the more urgent spots as they're cued, and the house spots that separate rivals.
3. Its spots play before all less urgent ones, except those that have a rival in the list.
4. A due spot of its own is short only if it couldn't be longer even with every early spot removed.

A contract that does have a rival in the list can still count on these for its due spots, so long as its
first spot would be more urgent than each of its rivals' spots.

**A drop takes out one cue.**

- It takes out just the cue that starts at that second, and changes nothing else in the book. So it adds
  no cue and changes no length, and that cue is never recorded or taken off what's owed.
- The new list still fits the break, leads with its announcements, keeps rivals apart and keeps every
  limit. The rules above on using all the time, on lengths, on who is favored and on where early spots
  and house spots stand hold only until a drop.
- It's refused exactly when no break is under way, no cue starts then, the cue is an announcement, or
  it would put rivals back to back. So the last cue in any book's list can be dropped, unless it's an
  announcement.

**A withdrawal takes out one added announcement.**

- It succeeds exactly when an added announcement of that name is waiting. The season's all go on waiting.
- It takes just that one out of those waiting and out of the cue list, and changes nothing else in the book.
  So it's neither recorded nor missed. The freed time stays empty, so the rules above on what's left out or
  shortened hold only until then.

**The book keeps a true account.**

- A season is accepted exactly when it's consistent. Each call succeeds exactly when it's in turn,
  except for a game beyond the season, an unknown kind of stoppage, a name that's already waiting, or a
  drop or a withdrawal as above. One that's refused changes nothing.
- Each game's number is one more than the last, and it starts with just its own announcements waiting.
- An added announcement waits behind those added before it, and ahead of the season's, unless an
  earlier version left the book in another order, which lasts only until the next break starts.
- When play resumes, the record gains exactly the cues in the list that end within the seconds given
  to `resume`. It loses none.
- An announcement stops waiting when it's completed or withdrawn, and otherwise waits until its game ends.
  Those that are still waiting then are listed as missed, and no others are.
- No contract has gone over one of its limits at any point in the record.
- What can't be shown is exactly what a contract has yet to complete, less all that its `max_per_game`
  still allows. It's listed in the season's order, and not once the season is over.
- A contract's makeups are exactly what was due in finished games, less its completed showings, whatever
  its limits kept out. What's due never falls, and reaches the whole promise at its last game.

## What's checked when a book is read

Every book that the library makes is proved to keep these rules, and JSON that breaks one is refused:

- Its season is one that a new book could be made of.
- In the cue list under way and in each break of the record, announcements lead, rivals are apart, and
  spots have lengths that were sold and aren't before their first game. In the latest game, they're
  also in kinds of break that they allow. Nobody has more showings than they bought.
- In those too, no contract goes over a limit. A house spot is one of the season's, at its own length,
  at most once in a break.
- The game is in the season, and its breaks are of known kinds. The record is in order, and has only
  breaks that are over. Only finished games have missed announcements.
- Cued announcements are waiting, none waits twice or between games, and each that the season has
  required so far is waiting, shown or missed.

A book doesn't keep a break's expected length, or the kinds of an earlier game's breaks, so those
aren't checked. Nor is whom a saved cue list favors, or where its early spots and house spots
stand. An edit that keeps all of these rules, such as deleting a break's last spot, isn't noticed.

## What's only tested

- Generated seasons are played beside a slow model of the six steps. That and some examples are the only
  check on which spots get the spare time when only some can be lengthened, and just what a contract ends
  up with when a rival is in its way.
- The same goes for just when a house spot goes between rivals, which one it is, and which ones close a
  break, in what order.
- Tests check which reason a refusal gives, that a saved book reads back the same, and that one from an
  earlier version opens.
- Nothing is proved of the command itself. Tests check its tables, its messages, and its saving under
  crashes and concurrent runs.
- Scripts check that the game above prints what's shown, that another project can add the library and call
  it, and that the library example refuses unknown fields.

## Where things are

| Path | What's there |
|-|-|
| [src/book.stet](src/book.stet) | `Book`'s methods and their claims. Start here. |
| [src/book/](src/book) | A book's fields and rules, the checks on a saved one, and the terms of its claims. |
| [src/season.stet](src/season.stet), [src/promises.stet](src/promises.stet), [src/cues.stet](src/cues.stet) | A season, what's due and the chances left, and a cue list's entries. |
| [src/lineup.stet](src/lineup.stet) | The six steps. It leaves the first to [src/announcements.stet](src/announcements.stet), and the last to [src/house.stet](src/house.stet). |
| [src/main.stet](src/main.stet), [src/reports.stet](src/reports.stet) | The command and its tables. |
| [src/rules.stet](src/rules.stet), [src/urgency.stet](src/urgency.stet), [src/lineup/](src/lineup) | The terms of the claims about a season and a cue list. |
| [src/proofs/](src/proofs) | Lemmas, which you need only when a proof fails. |
| [src/tests/](src/tests) | Tests by topic, the slow model, and the shared helpers in samples.tests. A module's other tests are beside it. |
| [test/](test) | Scripts that run the built program. |

[NOTES.md](NOTES.md) has the rules that a change must keep. To check one, run `stet prove --thorough` and
then `stet test --thorough --scripts`.
