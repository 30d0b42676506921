# Sponsors on the Big Screen

This program is for the crew that runs a stadium's scoreboard. The club has promised its sponsors more
spots than a fast game leaves time to show, so at each stoppage somebody has to decide whose spot plays.

The crew describes the season once, and then reports each stoppage as it happens. The program answers
with a list of what to play, which fits the break, puts required announcements first and keeps rival
sponsors apart. It records what played to its end, and says what each sponsor is still owed. It's a
library, with a small command that drives it.

## The words used here

- A **book** holds one season and everything that has happened in it. The command keeps it in a file.
- A **break** is one stoppage of play. Its **cue list** says what to play in it, in order.
- A **contract** promises a sponsor a number of **showings** of one clip, which is its **spot**. A showing
  is **delivered** only if it plays to its end.
- A contract's showings are spread evenly over its games, rounding up. Those that should have played by
  the end of this game, and haven't, are **due**. With 9 showings in 3 games, 3 are due in the first.
- A showing that plays before it's due is **early**. It counts toward a later game.
- A **makeup** is a showing that was due in a finished game and still hasn't played. It stays due at every
  later game, even after the contract's last, and stays listed when the season ends.
- A contract's **chances** are the breaks that it can still expect to play in, up to its last game, or
  after that up to the season's end. A break counts if the contract allows its kind, and its usual length
  holds the spot's shortest version.
- **Rivals** are sponsors who mustn't play back to back. A spot is **blocked** if there's time for it, but
  every place in the list is beside a rival.
- An **announcement** has to be shown once in a game. It's either one of the season's or **added** during
  the game. It waits until it has played, and is **missed** if the game ends first. Its chances are the
  breaks still expected in this game whose usual length holds it.
- A **house spot** is one of the club's own clips. It fills spare time or separates rivals.

## Running a game

Run `stet build`, which writes the command to tmp/main. Then make a book from the example season, and
start its first game.

```console
$ tmp/main tmp/book new examples/season.json
Games played: 0 of 3.
$ tmp/main tmp/book start
Game 1 is in play.
WAITING  LENGTH
exits    10s
```

When play stops, name the kind of stoppage to get its cue list. When play restarts, say how many whole
seconds the break lasted. This timeout ends after 47 seconds, so fizz's spot is cut off and is still owed.

```console
$ tmp/main tmp/book stoppage timeout
Game 1, break 1.
START  LENGTH  CUE            SPONSOR
0s     10s     exits          (required)
10s    15s     harbor-opener  Harbor Bank
25s    15s     harbor-opener  Harbor Bank
40s    15s     fizz           Fizz Cola
$ tmp/main tmp/book resume 47
RESULT         LENGTH  CUE            SPONSOR
delivered      10s     exits          (required)
delivered      15s     harbor-opener  Harbor Bank
delivered      15s     harbor-opener  Harbor Bank
not delivered  15s     fizz           Fizz Cola
```

You can add an announcement at any time in a game. To correct one, withdraw it and add it again.

```console
$ tmp/main tmp/book announce "lost child" 51
It's waiting for the next break that it fits.
$ tmp/main tmp/book withdraw "lost child"
Game 1 is in play.
$ tmp/main tmp/book announce "lost child" 15
It's waiting for the next break that it fits.
```

If a break won't have its usual length, give the seconds that you expect. If a clip won't load, drop it by
the second at which it starts, so that it isn't counted as delivered.

```console
$ tmp/main tmp/book stoppage halftime 110
Game 1, break 2.
START  LENGTH  CUE         SPONSOR
0s     15s     lost child  (required)
15s    20s     peak        Peak Pop
35s    60s     ace-film    Ace Motors
95s    15s     fizz        Fizz Cola
$ tmp/main tmp/book drop 15
Game 1, break 2.
START  LENGTH  CUE         SPONSOR
0s     15s     lost child  (required)
15s    60s     ace-film    Ace Motors
75s    15s     fizz        Fizz Cola
$ tmp/main tmp/book resume 110
RESULT     LENGTH  CUE         SPONSOR
delivered  15s     lost child  (required)
delivered  60s     ace-film    Ace Motors
delivered  15s     fizz        Fizz Cola
```

Ending the game prints the makeups, and `record` prints everything that has been delivered or missed.

```console
$ tmp/main tmp/book end
Games played: 1 of 3.
Makeups owed at game 2:
SPOTS  CONTRACT  SPONSOR
2      fizz      Fizz Cola
2      peak      Peak Pop
$ tmp/main tmp/book record
GAME  BREAK  LENGTH  CUE            SPONSOR
1     1      10s     exits          (required)
1     1      15s     harbor-opener  Harbor Bank
1     1      15s     harbor-opener  Harbor Bank
1     2      15s     lost child     (required)
1     2      60s     ace-film       Ace Motors
1     2      15s     fizz           Fizz Cola
```

At any time, `status` prints the cue list under way or where the season stands, and `makeups` prints
what's owed. Several people can use one book, since their commands take turns.

The command exits with 1 if the book refuses what was asked, 2 for a bad argument or file, and 3 if the
work was done but its output was lost. If a saved book's season has a mistake, it's named in the words
that `new` uses.

## Describing a season

[examples/season.json](examples/season.json) shows the form. Lengths are whole seconds.

| Field | What it holds |
|-|-|
| `games` | How many games there are. They're numbered from 1. |
| `stoppages` | Each `kind`, with its usual `seconds` and how many to expect `per_game`, which may be 0. |
| `sponsors` | Their names. |
| `rivals` | Optional groups of sponsors. Those in a group are rivals of each other. |
| `contracts` | A `name`, a `sponsor`, the `showings` promised in all and the spot's `seconds`. Optional: the lengths of `shorter` versions, the kinds of stoppage that it plays `only_in`, its `first_game` and `last_game`, and the limits below. |
| `announcements` | Optional. Each has a `name` and `seconds`, and is required once in every game, or in the `games` that it lists. |
| `house` | Optional. The club's own spots, each with a different `name`, and `seconds`. They're never owed or missed, and are printed with `(house)` as the sponsor. |

A contract may have any of these limits. They hold for due spots and makeups too, even if that leaves
time empty, and a spot that's cut off uses up nothing.

| Limit | What it holds |
|-|-|
| `max_per_break` | The most spots in one cue list, 1 or more. |
| `max_per_game` | The most completed showings in one game, even after its last, 1 or more. Over the contract's own games, it has to allow all its `showings`. |
| `max_ahead` | How far its completed showings may exceed what's due by the end of this game. With 0 it never plays early. |

Once a contract has more left to show than its `max_per_game` allows in the rest of the season,
`makeups` and `end` print the excess last, under "Can't be shown this season". When the season is
over, it's just listed as still owed.

## The library

Add it to your project with `stet add DIR crew/sponsors`, where DIR is this folder.
[sponsors.stet](sponsors.stet) lists what you can import. Start from `Book`, whose methods are in
[src/book.stet](src/book.stet). It does no input or output, and can be saved as JSON. A cue, a
makeup or a shortfall names its contract by its position in the season's list. A house spot's cue has
the item `:house(position)`. During a break, `book.drop_cue(start)` drops a cue and returns the new
list. `book.withdraw(name)` calls off an added announcement, and `book.phase` then has any list under way.

```stet
import json
import crew/sponsors { Book, Season }

// `source` is the season's JSON.
season = json.decode_strict<Season>(source)  // fails on an unknown field, as `new` does
var book = Book(season)  // fails if the season contradicts itself
book.start_game()
cues = book.start_break("timeout", expected: 45)
playback = book.resume(40)  // has the completed cues and the unfinished ones
book.end_game()
owed = book.makeups()  // and book.showings is the record
refunds = book.shortfalls()  // what can't be shown this season
```

Read a saved book with `json.decode_saved<Book>`, which refuses unknown fields too. **`json.decode`,
`json.try_decode` and a parsed value's `decode` skip them,** in a season or a book. With `"rival"` for
`"rivals"`, they'd give you a season that has no rivals, and nothing would keep them apart.

## How a break is filled

A cue list is made in six steps.

1. Each announcement that was added during the game goes in if it fits, in the order they were added.
   Then each of the season's does if it fits, with the fewest chances first and ties in the season's
   order. Those play after the added ones, in the season's order.
2. Spots that are due go in one at a time, in their shortest versions. The contract with the fewest
   chances gets all that it's due first. Those with as many chances take turns, with the most owed
   first, then the first listed. A spot takes the last place that isn't beside a rival. If it has
   none, it's tried again after the next spot. When no due spot has a place, the shortest house spot
   that isn't in the list goes at the end, if one of them would still fit after it, and they go on.
   Ties go to the first listed.
3. Spare time lengthens the due spots, in playing order.
4. While there's time for a due spot that a rival has blocked, step 2 goes on, now also with early
   showings, which may make a place for it. Then step 3 runs again.
5. Early showings fill what's left.
6. Each house spot that isn't in the list goes at the end if it fits, with the fewest completed
   showings this season first, and ties in the season's order. No early spot follows them.

A spot goes in only if completing it, and the rest of the list, would keep its contract's limits.

Early showings always go by turns, with the fewest chances first in each round. One goes in only at its
full length, and after every due spot that's already in the list. If it has no such time or place, it's
passed over for the next, even if that leaves time empty.

That holds even where a shorter version would separate rivals, so a blocked due spot can stay out, or play
short. With due rivals cola and pop of 20 seconds each, and an early auto of 30 or 10, a 50-second break
cues cola and auto, and leaves pop out, though cola, a short auto and pop would fit.

Announcements are chosen a break at a time, so one can still be missed though the game had room for
all of them. With two 60-second breaks, and announcements of 20, 20, 40 and 40 seconds in that
order, both short ones take the first break, and the last is missed.

## Dropping a cue

`drop START` takes out the sponsor's spot or house spot that starts at that second, as the cue list
now shows it, and prints the new list. The later cues move up, and the freed time stays empty at the
end. A dropped cue isn't delivered, uses up no limit, and may be cued again at the next break.

A required announcement can't be dropped. Any other cue can, unless that would put rivals back to back,
which exits with 1. Then try dropping one of those rivals first. Any list can always be taken down from
its end, as far as the announcements.

A drop delays nobody, so it may leave an early spot or a house spot ahead of a due one.

## Withdrawing an announcement

`withdraw NAME` takes away a waiting announcement that was added during this game, and prints what `status`
does. If it's in the cue list under way, the later cues move up, and nothing is added or lengthened. It's
neither recorded nor missed, and its name may be added again. Any other name exits with 1, so the season's
own can't be withdrawn. One that reuses the name of a completed season announcement counts as added.

## What's proved

The claims are on `Book` and its methods, in the terms of [src/rules.stet](src/rules.stet) and
[src/urgency.stet](src/urgency.stet). They're about calls that return, and don't rule out a panic.

**Every cue list** that `start_break` returns:

- The cues never add up to more than the break's expected seconds.
- Announcements come before all spots. Only waiting ones are cued, once each, in order and at their
  whole length. One is left out only if it wouldn't fit beside the other announcements.
- An added announcement is left out only if those added before it leave no time, and it never plays
  after one of the season's.
- One of the season's is left out only if those that are chosen before it, as above, leave no time.
  So it never loses its last chance to another of the season's that has chances left.
- Rival sponsors are never next to each other, though one may end a break and the other begin the next.
- A spot has a length and a kind of break that its contract allows, and never plays before the
  contract's first game. Nobody gets more showings than they bought.
- An early spot always has its full length.
- Completing the whole list would take no contract over one of its limits.
- A house spot plays at most once and at its own length, and is left out only if it wouldn't fit at the
  end. It plays ahead of a sponsor's spot only where it stands directly between two due rivals.
- An early spot plays ahead of a due one only if a due rival of that one plays before them both.
- With the other cues as they are, no further spot that's due, allowed and within its limits could be
  inserted anywhere. Even without the closing house spots, no such early one could be inserted at its
  full length after the due ones, and no spot could be lengthened.

**Who it favors,** among the contracts that may play in a break, in the time that announcements leave:

- Chances and what's due are counted as described above.
- A contract is cued for less than it's due only if it has reached a limit, or the time has gone to
  contracts with no more chances than it has, itself included, or a rival with no more chances is cued.
- Each spot that's added is the most *urgent* that has time and a place, and takes the last such place.
  Due spots are more urgent than early ones, and otherwise they rank as in "How a break is filled".
- Filling always ends.

Unless a rival is in the way:

- A contract that's within its limits is denied another spot only if more urgent ones leave no time for
  its shortest version, or if it's early, its full length. A due spot is never denied to keep another spot
  long, or for a house spot. An early one may be, to keep a more urgent spot long or for a house spot
  between rivals.
- A spot plays before those that are less urgent, except any that have a rival in the list.
- A due spot is shortened only if it couldn't be longer even with every early spot removed.

Those three don't protect a contract if the list has a rival's spot that's more urgent than its own
first one would be. Nor do the first two always protect an early spot that has a rival in the list. So a
contract that a rival blocks can miss its last chance while others play that could have waited.

**A drop:**

- It takes out just the cue that starts at that second, and changes nothing else in the book. So it adds
  no cue and changes no length, and that cue is never recorded or taken off what's owed.
- The new list still fits the break, leads with its announcements, keeps rivals apart and keeps every
  limit. The rules above on using all the time, on lengths, on who is favored and on where early spots
  and house spots stand hold only until a drop.
- It's refused exactly when no break is under way, no cue starts then, the cue is an announcement, or
  it would put rivals back to back. So the last cue in any book's list can be dropped, unless it's an
  announcement.
- A cue whose drop is refused stays in the list, and `resume` counts it like any other, even if the crew
  skipped it.

**A withdrawal:**

- It succeeds exactly when an added announcement of that name is waiting. The season's all go on waiting.
- It takes just that one out of those waiting and out of the cue list, and changes nothing else in the book.
  So it's neither recorded nor missed. The freed time stays empty, so the rules above on what's left out or
  shortened hold only until then.

**The book:**

- A season is accepted exactly when it's consistent. Each call succeeds exactly when it's in turn,
  except for a game beyond the season, an unknown kind of stoppage, a name that's already waiting, or a
  drop or a withdrawal as above. One that's refused changes nothing.
- Each game's number is one more than the last, and it starts with just its own announcements waiting.
- An added announcement waits behind those added before it, and ahead of the season's, unless an
  earlier version left the book in another order, which lasts only until the next break starts.
- When play resumes, the record gains exactly the cues in the list that end within the seconds given
  to `resume`. It loses none.
- An announcement stops waiting when it's completed or withdrawn, and otherwise waits until its game ends.
  Those that are still waiting then are listed as missed, and no others are.
- No contract has gone over one of its limits at any point in the record.
- What can't be shown is exactly what a contract has yet to complete, less all that its `max_per_game`
  still allows. It's listed in the season's order, and not once the season is over.
- A contract's makeups are exactly what was due in finished games, less its completed showings, whatever
  its limits kept out. What's due never falls, and reaches the whole promise at its last game.

## What's checked when a book is read

Every book that the library makes is proved to keep these rules, and JSON that breaks one is refused:

- Its season is one that a new book could be made of.
- In the cue list under way and in each break of the record, announcements lead, rivals are apart, and
  spots have lengths that were sold and aren't before their first game. In the latest game, they're
  also in kinds of break that they allow. Nobody has more showings than they bought.
- In those too, no contract goes over a limit. A house spot is one of the season's, at its own length,
  at most once in a break.
- The game is in the season, and its breaks are of known kinds. The record is in order, and has only
  breaks that are over. Only finished games have missed announcements.
- Cued announcements are waiting, none waits twice or between games, and each that the season has
  required so far is waiting, shown or missed.

A book doesn't keep a break's expected length, or the kinds of an earlier game's breaks, so those
aren't checked. Nor is whom a saved cue list favors, or where its early spots and house spots
stand. An edit that keeps all of these rules, such as deleting a break's last spot, isn't noticed. The
record names contracts by position, so reordering them can give one's showings to another.

## What's only tested

- Against a slow model, over generated seasons: which spots get the spare time when only some can be
  lengthened, and just what a contract ends up with when a rival is in its way. The order is
  greedy, so a different one might sometimes fit more.
- Against the same model: just when a house spot goes between rivals, which one it is, and which ones
  close a break, in what order.
- Which reason a refusal gives, that a saved book reads back the same, and that one from an earlier
  version opens.
- That another project can add the library and call it, and that the example above refuses unknown fields.
- The command, with its tables, its messages and its saving under crashes and concurrent runs.
