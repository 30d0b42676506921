import ./samples { contract, describe, first_game, house_spots, logo, season_of, with_part_of }

// Plays a break that lasts `elapsed` seconds, and returns its cue list.
fn Book.play(edit self, kind: Str, expected: Seconds? = none, elapsed: Elapsed = 999) -> Text {
  cues = @start_break(kind, expected)
  _ = @resume(elapsed)
  describe(@season, cues)
}

fn Book.next_game(edit self) {
  @end_game()
  @start_game()
}

test "a spot that's cut off isn't delivered, and is cued again" {
  var book = first_game(season_of([contract("bank"), contract("cars")]))
  expect book.play("timeout", elapsed: 59) == "bank 30, cars 30"
  expect book.delivered() == [1, 0]
  expect book.play("timeout", elapsed: 30) == "cars 30"
  expect book.showings == [
    Showing { game: 1, break_number: 1, cue: Cue { item: :spot(0), seconds: 30 } },
    Showing { game: 1, break_number: 2, cue: Cue { item: :spot(1), seconds: 30 } },
  ]
  expect book.play("timeout") == ""
}

test "the contract that ends first goes first" {
  season = season_of([contract("bank", 9), Contract { ..contract("cars"), last_game: 1 }])
  var book = first_game(season)
  expect book.play("timeout", expected: 30) == "cars 30"
}

test "a contract's last chance isn't shared with one that can play later" {
  at_halftime = Contract { ..contract("bank", 2), only_in: ["halftime"] }
  var book = first_game(season_of([at_halftime, contract("cars")], games: 1))
  expect book.play("halftime", expected: 60) == "bank 30, bank 30"
  expect book.play("timeout") == "cars 30"
  book.end_game()
  expect book.makeups() == []
}

test "chances are counted afresh at each break" {
  in_timeouts = Contract { ..contract("bank", 3), only_in: ["timeout"], last_game: 1 }
  in_any = Contract { ..contract("cars", 9), last_game: 1 }
  var book = first_game(season_of([in_any, in_timeouts]))
  expect book.play("halftime", expected: 30) == "cars 30"

  // With halftime gone, each has one timeout after this one, and cars is owed more.
  expect book.play("timeout", expected: 30) == "cars 30"

  var before_halftime = first_game(season_of([in_any, in_timeouts]))
  expect before_halftime.play("timeout", expected: 30) == "bank 30"
}

test "a contract plays only in its kinds of break, and not before its first game" {
  season = season_of([Contract { ..contract("bank"), only_in: ["halftime"], first_game: 2 }])
  var book = first_game(season)
  expect book.play("halftime") == ""
  book.next_game()
  expect book.play("timeout") == ""
  expect book.play("halftime") == "bank 30"
}

test "an announcement is cued until it's completed, in each of its games" {
  exits = Announcement { name: "exits", seconds: 20 }
  tribute = Announcement { name: "tribute", seconds: 40, games: [2] }
  var book = first_game(season_of([], announcements: [exits, tribute]))
  expect book.play("timeout", elapsed: 19) == "exits 20"
  expect book.play("timeout", elapsed: 20) == "exits 20"
  expect book.play("timeout") == ""
  book.next_game()
  expect book.play("timeout", elapsed: 59) == "exits 20, tribute 40"
  book.next_game()
  expect book.missed == [Missed { game: 2, name: "tribute" }]
  expect book.play("timeout") == "exits 20"
}

test "a completed announcement is never cued again or listed as missed, however long it is" {
  seconds = each(1, 60, 61, 3600)
  var book = first_game(season_of([], announcements: [Announcement { name: "anthem", seconds }]))
  expect book.play("halftime", expected: seconds, elapsed: seconds) == "anthem {seconds}"
  expect book.play("halftime", expected: seconds) == ""
  book.end_game()
  expect book.missed == []
}

test "an announcement that has played can be required again" {
  var book = first_game(season_of([], announcements: [Announcement { name: "exits", seconds: 20 }]))
  expect book.play("timeout") == "exits 20"
  book.announce("exits", 5)
  expect book.play("timeout", elapsed: 4) == "exits 5"
  book.end_game()
  expect book.missed == [Missed { game: 1, name: "exits" }]
}

test "an announcement that comes up during a break leads the next one" {
  var book = first_game(season_of([contract("bank", 9)]))
  _ = book.start_break("timeout")
  book.announce("lost child", 15)
  expect book.announce("lost child", 10) fails :already_waiting
  expect book.resume(60).completed.size == 2
  expect book.play("timeout") == "lost child 15, bank 30"
}

test "added announcements go ahead of the season's, and one that's cut off keeps its place" {
  exits = Announcement { name: "exits", seconds: 20 }
  season = season_of([contract("bank", seconds: 10)], games: 1, announcements: [exits])
  var book = first_game(season)
  book.announce("lost child", 15)
  expect book.play("timeout", expected: 30, elapsed: 14) == "lost child 15, bank 10"
  expect book.showings == []
  book.announce("parked car", 10)
  expect book.play("timeout", expected: 60) == "lost child 15, parked car 10, exits 20, bank 10"
}

test "an announcement with the name of a completed one, or of another game's, counts as added" {
  announcements = [
    Announcement { name: "exits", seconds: 20 },
    Announcement { name: "anthem", seconds: 20 },
    Announcement { name: "raffle", seconds: 20, games: [2] },
  ]
  var book = first_game(season_of([], announcements: announcements))
  expect book.play("timeout", elapsed: 20) == "exits 20, anthem 20"
  name: Name = each("exits", "raffle")
  book.announce(name, 20)
  book.announce("keys", 5)
  expect book.play("timeout") == "{name} 20, keys 5, anthem 20"
}

test "a break under way keeps its cue list, though an added announcement now waits ahead of it" {
  var book = first_game(season_of([], announcements: [Announcement { name: "exits", seconds: 20 }]))
  cues = book.start_break("timeout")
  book.announce("lost child", 15)
  expect book.phase == :in_break(cues)
  expect book.waiting.map(announcement => announcement.name) == ["lost child", "exits"]
}

test "a book that was saved with an added announcement behind the season's still opens" {
  saved = `
    {"season":{"games":1,"stoppages":[{"kind":"timeout","seconds":60,"per_game":2}],"sponsors":[],
    "rivals":[],"contracts":[],"announcements":[{"name":"exits","seconds":20}]},"game":1,
    "phase":{"in_break":[{"item":{"announcement":"exits"},"seconds":20},
    {"item":{"announcement":"keys"},"seconds":15}]},"breaks":["timeout"],
    "waiting":[{"name":"exits","seconds":20},{"name":"keys","seconds":15}],"showings":[],"missed":[]}
    `
  var book = json.decode_saved<Book>(saved)

  var without_keys = copy book
  expect without_keys.withdraw("exits") fails :not_added
  without_keys.withdraw("keys")
  expect describe(book.season, without_keys.resume(60).completed) == "exits 20"

  book.announce("lost child", 10)
  playback = book.resume(0)
  expect describe(book.season, playback.unfinished) == "exits 20, keys 15"
  expect book.play("timeout") == "keys 15, lost child 10, exits 20"
}

test "a withdrawal adds and lengthens nothing, and a name that's added again waits for a break" {
  season = season_of([Contract { ..contract("bank"), shorter: [15] }, contract("cars")])
  var book = first_game(season)
  book.announce("lost child", 45)
  cues = book.start_break("timeout")
  expect describe(book.season, cues) == "lost child 45, bank 15"
  book.withdraw("lost child")
  book.announce("lost child", 45)
  expect book.resume(60) == Playback { completed: cues[1..], unfinished: [] }
  expect book.play("timeout") == "lost child 45"
}

const brief_exits = Announcement { name: "exits", seconds: 10 }

// Only a halftime is long enough for this.
const long_tribute = Announcement { name: "tribute", seconds: 115 }

test "a short announcement doesn't take the only break that a long one fits" {
  var book = first_game(season_of([], games: 1, announcements: [brief_exits, long_tribute]))
  expect book.play("halftime", expected: 120, elapsed: 120) == "tribute 115"
  expect book.play("timeout", expected: 60, elapsed: 60) == "exits 10"
  book.end_game()
  expect book.missed == []
}

test "the season's order settles ties between its announcements, and they play in it" {
  var with_tribute = first_game(season_of([], games: 1, announcements: [brief_exits, long_tribute]))
  expect with_tribute.play("halftime", expected: 125) == "exits 10, tribute 115"
  raffle = Announcement { name: "raffle", seconds: 55 }
  var with_raffle = first_game(season_of([], games: 1, announcements: [brief_exits, raffle]))
  expect with_raffle.play("timeout", expected: 60) == "exits 10"
}

test "an added announcement is chosen even before one that has no chances left" {
  var book = first_game(season_of([], games: 1, announcements: [brief_exits, long_tribute]))
  book.announce("lost child", 15)
  book.announce("weather", 110)
  expect book.play("halftime") == "lost child 15, exits 10"
}

test "the limit in README.md: fewest chances can miss one that another choice would have shown" {
  var season = season_of([])
  season.stoppages.retain(stoppage => stoppage.kind == "timeout")
  season.announcements = [
    Announcement { name: "exits", seconds: 20 },
    Announcement { name: "parking", seconds: 20 },
    Announcement { name: "raffle", seconds: 40 },
    Announcement { name: "anthem", seconds: 40 },
  ]
  var book = first_game(season)
  expect book.play("timeout") == "exits 20, parking 20"
  expect book.play("timeout") == "raffle 40"
  book.end_game()
  expect book.missed == [Missed { game: 1, name: "anthem" }]
}

test "calls out of turn are refused" {
  unsound = Season { ..season_of([]), contracts: [contract("nobody")] }
  expect Book(unsound) fails :unknown_sponsor("nobody")

  var book = Book(season_of([], games: 1))
  expect book.start_break("timeout") fails :no_game
  expect book.announce("exits", 5) fails :no_game
  expect book.end_game() fails :no_game
  book.start_game()
  expect book.start_game() fails :game_under_way
  expect book.resume(5) fails :no_break
  expect book.start_break("rain") fails :unknown_stoppage
  _ = book.start_break("timeout")
  expect book.start_break("timeout") fails :break_under_way
  expect book.end_game() fails :break_under_way
  _ = book.resume(0)
  book.end_game()
  expect book.start_game() fails :season_over
}

test "what a game fell short by is owed at the next, until it's shown" {
  var book = first_game(season_of([contract("bank", 6), contract("cars", 3)]))
  expect book.play("timeout", elapsed: 0) == "bank 30, cars 30"
  expect book.makeups() == []
  book.end_game()
  expect book.makeups() == [Makeup { contract: 0, spots: 2 }, Makeup { contract: 1, spots: 1 }]
  expect book.makeup_game() == 2

  book.start_game()
  expect book.play("timeout") == "bank 30, cars 30"
  expect book.makeups() == [Makeup { contract: 0, spots: 1 }] and book.makeup_game() == 2
}

test "a makeup plays after its contract's last game" {
  var book = first_game(season_of([Contract { ..contract("bank"), last_game: 1 }]))
  book.next_game()
  expect book.play("timeout") == "bank 30"
  expect book.makeups() == []
}

test "showings that played early cover a later game, and the season's end leaves the rest owed" {
  var book = first_game(season_of([contract("bank", 3)]))
  expect book.play("timeout") == "bank 30, bank 30"
  book.next_game()
  book.next_game()
  expect book.makeups() == []
  book.end_game()
  expect book.makeups() == [Makeup { contract: 0, spots: 1 }] and book.makeup_game() is none
}

// In the first of two games, bank and cola have their last chances, and one of pop's two is due.
fn pop_half_due() -> Season {
  bank = Contract { ..contract("bank", seconds: 15), last_game: 1 }
  cola = Contract { ..contract("cola", seconds: 15), last_game: 1 }
  season_of([bank, cola, contract("pop", 2, seconds: 10)], games: 2)
}

test "an early spot stays out if it can't follow the due ones, even if that leaves time empty" {
  var book = first_game(pop_half_due())
  expect book.play("timeout", expected: 10, elapsed: 10) == "pop 10"
  expect book.play("timeout", expected: 40, elapsed: 30) == "bank 15, cola 15"
  expect book.delivered() == [1, 1, 1]
}

test "a due spot takes an earlier place, but its contract's early one can't join it there" {
  var book = first_game(pop_half_due())
  expect book.play("timeout", expected: 50) == "pop 10, bank 15, cola 15"
}

test "an early spot still separates two due rivals" {
  auto = contract("auto", 2)
  cola = Contract { ..contract("cola"), only_in: ["halftime"], last_game: 1 }
  pop = Contract { ..cola, name: "pop", sponsor: "pop" }
  var book = first_game(season_of([auto, contract("bank", 2, seconds: 10), cola, pop], games: 2))
  expect book.play("timeout", expected: 40, elapsed: 40) == "auto 30, bank 10"
  expect book.play("halftime", expected: 100) == "cola 30, auto 30, pop 30, bank 10"
}

test "a nearly empty season plays no early spot short, though a due one may be" {
  var book = first_game(season_of([Contract { ..contract("bank", 12), shorter: [15] }], games: 12))
  var short_break_first = copy book
  expect short_break_first.play("timeout", expected: 29) == "bank 15"

  for _ in 0..2 { expect book.play("timeout") == "bank 30, bank 30" }
  expect book.play("halftime") == "bank 30, bank 30, bank 30, bank 30"
  book.next_game()
  expect book.play("timeout", expected: 29) == ""
}

test "an early spot whose full length doesn't fit is passed over for the next" {
  bank = Contract { ..contract("bank", 2), shorter: [10] }
  var book = first_game(season_of([bank, contract("auto", 4, 10)], games: 2, house: [logo]))
  expect book.play("timeout", expected: 65) == "auto 10, bank 30, auto 10, auto 10, logo 5"
}

test "the limit in README.md: an early spot isn't shortened even to separate due rivals" {
  (expected, cue_list) = each((70, "cola 20, auto 30, pop 20"), (50, "cola 20, auto 30"))
  auto = Contract { ..contract("auto", 2), shorter: [10] }
  cola = Contract { ..contract("cola", 1, 20), only_in: ["halftime"], last_game: 1 }
  season = season_of([auto, cola, Contract { ..cola, name: "pop", sponsor: "pop" }], games: 2)
  var book = first_game(season)
  expect book.play("timeout", expected: 30, elapsed: 30) == "auto 30"
  expect book.play("halftime", expected) == cue_list
}

test "max_per_break leaves time empty, and what it keeps out is still owed" {
  bank = Contract { ..contract("bank", 3, seconds: 15), max_per_break: 1 }
  var book = first_game(season_of([bank, contract("auto", 2, 10)], games: 1))
  expect book.play("timeout", elapsed: 60) == "bank 15, auto 10, auto 10"
  expect book.play("timeout", elapsed: 60) == "bank 15"
  book.end_game()
  expect book.makeups() == [Makeup { contract: 0, spots: 1 }]
}

test "max_per_game counts only completed showings, and starts afresh in each game" {
  bank = Contract { ..contract("bank", 4, seconds: 20), max_per_game: 2 }
  var book = first_game(season_of([bank], games: 2))
  expect book.play("timeout", elapsed: 39) == "bank 20, bank 20"
  expect book.play("timeout", elapsed: 60) == "bank 20"
  expect book.play("halftime") == ""
  book.next_game()
  expect book.play("timeout") == "bank 20, bank 20"
}

test "max_per_game holds for makeups after the contract's last game" {
  season = season_of([Contract { ..contract("bank", 2), last_game: 2, max_per_game: 1 }])
  var book = first_game(season)
  book.next_game()
  book.next_game()
  expect book.play("halftime") == "bank 30"
  expect book.makeups() == [Makeup { contract: 0, spots: 1 }]
}

test "max_ahead limits early showings, and 0 allows none" {
  bank = Contract { ..contract("bank", 4, seconds: 10), max_ahead: 1 }
  season = season_of([bank, Contract { ..contract("auto", 4, 10), max_ahead: 0 }], games: 4)
  var book = first_game(season)
  expect book.play("timeout", elapsed: 60) == "bank 10, auto 10, bank 10"
  expect book.play("timeout") == ""
  book.next_game()
  expect book.play("timeout") == "auto 10, bank 10"
}

test "the largest limits keep nothing out" {
  most = Int.max_value()
  bank = Contract {
    ..contract("bank", 3),
    max_per_break: most,
    max_per_game: most,
    max_ahead: most,
  }

  var book = first_game(season_of([bank], games: (1 << 31) - 1))
  expect book.play("halftime") == "bank 30, bank 30, bank 30"
  expect json.decode_saved<Book>(json.encode(book)) == book
}

test "house spots close a break, with the least shown first, and are never owed or missed" {
  season = season_of([Contract { ..contract("bank"), shorter: [15] }], games: 1, house: house_spots)
  var book = first_game(season)
  expect book.play("timeout", elapsed: 50) == "bank 30, noise 20, logo 5"
  expect book.showings.map(showing => showing.cue.item) == [:spot(0), :house(0)]
  expect book.play("timeout", elapsed: 0) == "shop 15, logo 5, noise 20"
  book.end_game()
  expect book.makeups() == [] and book.missed == []
}

test "the shortest house spot separates due rivals, even at the cost of their length" {
  (expected, cue_list) = each(
    (35, "cola 15, logo 5, pop 15"),
    (70, "cola 30, logo 5, pop 15, noise 20"),
    (34, "cola 30"),
  )
  cola = Contract { ..contract("cola"), shorter: [15] }
  season = season_of([cola, contract("pop", seconds: 15)], games: 1, house: house_spots)
  var book = first_game(season)
  expect book.play("timeout", expected) == cue_list
}

test "no early spot follows a house spot, even if that leaves time empty" {
  cola = Contract { ..contract("cola", seconds: 15), last_game: 1 }
  season = season_of([cola, contract("pop", 2, seconds: 10)], games: 2, house: house_spots)
  var book = first_game(season)
  expect book.play("timeout", expected: 10, elapsed: 10) == "pop 10"
  expect book.play("timeout", expected: 70) == "cola 15, noise 20, shop 15, logo 5"
}

test "a house spot doesn't stand in for an announcement that has its name" {
  var book = first_game(season_of([], games: 1, house: house_spots))
  book.announce("logo", 30)
  expect book.play("timeout", expected: 5) == "logo 5"
  book.end_game()
  expect book.missed == [Missed { game: 1, name: "logo" }]
}

// Drops a cue, and returns the list that's left.
fn Book.without(edit self, start: Elapsed) -> Text {
  cues = @drop_cue(start)
  expect @phase == :in_break(cues)
  describe(@season, cues)
}

test "a dropped spot is still owed, and the cues after it move up" {
  contracts = [contract("bank", 1, 20), contract("auto", 1, 15), contract("deli", 1, 10)]
  var book = first_game(season_of(contracts, games: 1, rivals: []))
  cues = book.start_break("timeout")
  expect book.without(20) == "bank 20, deli 10"
  expect book.resume(30) == Playback { completed: [cues[0], cues[2]], unfinished: [] }
  book.end_game()
  expect book.makeups() == [Makeup { contract: 1, spots: 1 }]
}

test "a break that has lost all its cues is still under way, and still counts" {
  contracts = [contract("bank", 1, 20), contract("auto", 1, 15), contract("deli", 1, 10)]
  var book = first_game(season_of(contracts, games: 1, rivals: []))
  _ = book.start_break("timeout")
  expect book.without(0) == "auto 15, deli 10"
  expect book.without(15) == "auto 15"
  expect book.without(0) == ""
  expect book.drop_cue(0) fails :no_such_cue
  expect book.end_game() fails :break_under_way
  _ = book.resume(60)
  expect book.showings == []
  expect book.play("timeout") == "bank 20, auto 15, deli 10"
  expect book.breaks.size == 2
}

test "the time that a drop frees lengthens no spot, and lets no other in" {
  bank = Contract { ..contract("bank"), shorter: [15] }
  contracts: List<Contract> = [bank, contract("auto"), contract("deli")]
  var book = first_game(season_of(contracts, games: 1, rivals: []))
  cues = book.start_break("timeout", expected: 45)
  expect describe(book.season, cues) == "bank 15, auto 30"
  expect book.without(15) == "bank 15"
}

test "a dropped spot uses up no limit" {
  season = season_of([Contract { ..contract("bank", 4, 20), max_per_game: 2 }], games: 2)
  var book = first_game(season)
  expect book.start_break("timeout").size == 2
  expect book.without(0) == "bank 20"
  _ = book.resume(60)
  expect book.play("timeout", elapsed: 60) == "bank 20"
  book.end_game()
  expect book.makeups() == []
}

test "a dropped house spot doesn't count as shown" {
  var book = first_game(season_of([contract("bank")], games: 1, house: house_spots))
  _ = book.start_break("timeout")
  expect book.without(30) == "bank 30, logo 5"
  expect book.resume(35).completed.size == 2
  expect book.play("timeout") == "noise 20, shop 15, logo 5"
}

test "a drop needs a break, and the very second at which a spot starts" {
  exits = Announcement { name: "exits", seconds: 10 }
  season = season_of([contract("bank", seconds: 20)], games: 1, announcements: [exits])
  var book = first_game(season)
  expect book.drop_cue(0) fails :no_break
  _ = book.start_break("timeout")
  expect book.drop_cue(0) fails :required_cue
  expect book.drop_cue(each(9, 11, 15, 30, Int.max_value())) fails :no_such_cue
  expect book.without(10) == "exits 10"
}

test "a spot between rivals can't be dropped until one of them is" {
  contracts = ["cola", "bank", "pop"].map(name => contract(name, seconds: 10))
  var book = first_game(season_of(contracts, games: 1))
  _ = book.start_break("timeout")
  expect book.drop_cue(10) fails :rivals_together
  expect book.without(0) == "bank 10, pop 10"
  expect book.without(0) == "pop 10"
}

test "a house spot between rivals can't be dropped until one of them is" {
  season =
    season_of([contract("cola", 2, 10), contract("pop", seconds: 10)], games: 1, house: house_spots)
  var book = first_game(season)
  cues = book.start_break("timeout", expected: 55)
  expect describe(book.season, cues) == "cola 10, cola 10, logo 5, pop 10, noise 20"
  expect book.without(10) == "cola 10, logo 5, pop 10, noise 20"
  expect book.drop_cue(10) fails :rivals_together

  var cola_first = copy book
  expect cola_first.without(0) == "logo 5, pop 10, noise 20"
  expect cola_first.without(0) == "pop 10, noise 20"

  expect book.without(15) == "cola 10, logo 5, noise 20"
  expect book.without(0) == "logo 5, noise 20"
}

test "a drop may leave a house spot ahead of a rival that's early" {
  diet = Contract { ..contract("pop", 2, 10), name: "diet" }
  cola = Contract { ..contract("cola"), only_in: ["halftime"] }
  pop = Contract { ..contract("pop"), only_in: ["halftime"] }
  var book = first_game(season_of([cola, pop, diet], games: 2, house: house_spots))
  expect book.play("timeout", expected: 10) == "diet 10"
  cues = book.start_break("halftime", expected: 75)
  expect describe(book.season, cues) == "cola 30, logo 5, pop 30, diet 10"
  expect book.without(35) == "cola 30, logo 5, diet 10"
}

test "either of the due rivals around an early spot can be dropped" {
  cola = Contract { ..contract("cola"), only_in: ["halftime"] }
  pop = Contract { ..contract("pop"), only_in: ["halftime"] }
  var book = first_game(season_of([contract("bank", 2), cola, pop], games: 2))
  expect book.play("timeout", expected: 30) == "bank 30"
  cues = book.start_break("halftime")
  expect describe(book.season, cues) == "cola 30, bank 30, pop 30"

  var cola_first = copy book
  expect cola_first.without(0) == "bank 30, pop 30"

  expect book.without(60) == "cola 30, bank 30"
  expect book.without(0) == "bank 30"
}

test "cues can be dropped from an earlier version's list that has early spots first" {
  var book = first_game(season_of([contract("bank", 3), contract("cars", 6)]))
  cues = book.start_break("halftime", expected: 150)
  early_first = [0, 0, 0, 1, 1].map(at => Cue { item: :spot(at), seconds: 30 })
  book =
    json.decode_saved<Book>(json.encode(book).replace(json.encode(cues), json.encode(early_first)))
  expect book.without(120) == "bank 30, bank 30, bank 30, cars 30"
}

test "clips that won't load can still be dropped after other drops, and are then owed" {
  contracts = ["trust", "soda", "cola", "bank"].map(name => contract(name, 2, 15))
  season = season_of(contracts + [contract("pop", 1, 15)], games: 2, rivals: [
    ["cola", "pop", "soda"],
    ["bank", "trust"],
  ])
  var book = first_game(season)
  expect book.play("timeout", expected: 30, elapsed: 30) == "trust 15, soda 15"
  expect describe(season, book.start_break("halftime"))
    == "cola 15, bank 15, pop 15, trust 15, soda 15, bank 15, cola 15"

  _ = book.drop_cue(0)
  expect book.without(0) == "pop 15, trust 15, soda 15, bank 15, cola 15"
  expect book.drop_cue(45) fails :rivals_together
  expect book.without(60) == "pop 15, trust 15, soda 15, bank 15"
  expect book.without(45) == "pop 15, trust 15, soda 15"

  _ = book.resume(120)
  book.end_game()
  expect book.makeups() == [Makeup { contract: 2, spots: 1 }, Makeup { contract: 3, spots: 1 }]
}

test "a drop may leave an early spot ahead of a due one" {
  var book = first_game(season_of([contract("bank", 2, 15), contract("auto", 2, 15)], games: 2))
  cues = book.start_break("timeout")
  expect describe(book.season, cues) == "bank 15, auto 15, bank 15, auto 15"
  (start, rest) = each((15, "bank 15, bank 15, auto 15"), (0, "auto 15, bank 15, auto 15"))
  expect book.without(start) == rest
}

test "the last cue of an earlier version's list can be dropped" {
  saved = `
    {"season":{"games":2,"stoppages":[{"kind":"timeout","seconds":60,"per_game":2},
    {"kind":"halftime","seconds":120,"per_game":1}],"sponsors":["cola","bank","pop"],
    "rivals":[["cola","pop"]],"contracts":[
    {"name":"cola","sponsor":"cola","showings":2,"seconds":15,"shorter":[],"first_game":1},
    {"name":"bank","sponsor":"bank","showings":2,"seconds":10,"shorter":[],"first_game":1},
    {"name":"pop","sponsor":"pop","showings":1,"seconds":15,"shorter":[],"first_game":1}],
    "announcements":[]},"game":1,"phase":{"in_break":[
    {"item":{"spot":0},"seconds":15},{"item":{"spot":0},"seconds":15},
    {"item":{"spot":1},"seconds":10},{"item":{"spot":2},"seconds":15}]},
    "breaks":["timeout"],"waiting":[],"showings":[],"missed":[]}
    `
  var book = json.decode_saved<Book>(saved)
  expect book.without(40) == "cola 15, cola 15, bank 10"
}

test "the example in README.md" {
  source = json.encode(season_of([contract("bank", 6, seconds: 15), contract("cars", 3)]))
  season = json.decode_strict<Season>(source)
  var book = Book(season)
  book.start_game()
  cues = book.start_break("timeout", expected: 45)
  playback = book.resume(40)
  book.end_game()
  owed = book.makeups()
  refunds = book.shortfalls()

  expect describe(season, cues) == "bank 15, cars 30"
  expect playback == Playback { completed: cues[..1], unfinished: cues[1..] }
  expect owed == [Makeup { contract: 0, spots: 1 }, Makeup { contract: 1, spots: 1 }]
  expect refunds == []
}

test "the readers that README.md names refuse or skip an unknown field, as it says" {
  season = season_of([])
  source = json.encode(season).replace("rivals", "rival")
  expect json.decode_strict<Season>(source) fails json.Error { .. }
  expect json.decode<Season>(source).rivals == []
  expect json.try_decode<Season>(source) == Season { ..season, rivals: [] }
  expect json.parse(source).root().decode<Season>().rivals == []

  saved = json.encode(Book(season)).replace("rivals", "rival")
  expect json.decode_saved<Book>(saved) fails json.Error { .. }
  expect json.decode<Book>(saved).season.rivals == []
}

test "a saved book with a misspelled rival is refused" {
  saved = json.encode(first_game(season_of([contract("cola"), contract("pop")])))
  edited = saved.replace(`[["cola","pop"]]`, `[["cola","Pop"]]`)
  expect json.decode_saved<Book>(edited) fails json.Error { .. }
}

test "a saved book is read exactly when a new one could have its season" (other: Season) {
  base = season_of([contract("cola")])
  season = with_part_of(base, other)
  saved = json.encode(Book(base)).replace(json.encode(base), json.encode(season))
  made = Book(season) catch _ {
    expect json.decode_saved<Book>(saved) fails json.Error { .. }
    return
  }

  expect json.decode_saved<Book>(saved) == made
}
