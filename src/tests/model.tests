// Plays generated seasons through the library, beside a slow model that's written from README.md.
// The model calls none of the library's functions.
import json
import random
import ../book { Book, Makeup, Refusal, Shortfall }
import ../cues { Cue }
import ../season { Announcement, Contract, HouseSpot, Name, Season, Seconds, Stoppage }

const kinds: List<Name> = ["timeout", "halftime", "injury"]
const sponsors: List<Name> = ["a", "b", "c", "d"]

// Drawn from a seed, since Stet's own lists are mostly too short to crowd a break.
fn random_season(edit rng: random.Rng) -> Season {
  games = 1 + rng.below(4)
  var season = Season { games, stoppages: [], sponsors, contracts: [] }
  for kind in kinds {
    season.stoppages.push(Stoppage { kind, seconds: 1 + rng.below(12), per_game: rng.below(4) })
  }

  for group in ["a b", "b c", "a c d"] {
    if rng.below(2) == 0 { season.rivals.push(group.words().map(name => "{name}")) }
  }

  for number in 0..rng.below(7) {
    seconds = 1 + rng.below(8)
    first_game = 1 + rng.below(games)
    var contract = Contract {
      name: "contract {number}",
      sponsor: sponsors[rng.below(4)],
      showings: rng.below(12),
      seconds,
      first_game,
    }

    for _ in 0..rng.below(min(seconds, 3)) { contract.shorter.push(1 + rng.below(seconds - 1)) }
    if rng.below(3) == 0 {
      contract.only_in = [kinds[rng.below(3)], kinds[rng.below(3)]]
    }

    if rng.below(2) == 0 {
      contract.last_game = first_game + rng.below(games - first_game + 1)
    }

    if rng.below(4) == 0 { contract.max_per_break = 1 + rng.below(3) }
    if rng.below(4) == 0 { contract.max_ahead = rng.below(3) }
    if rng.below(4) == 0 {
      span = (contract.last_game else games) - first_game + 1
      contract.max_per_game = max(contract.showings.ceil_div(span), 1) + rng.below(2)
    }

    season.contracts.push(contract)
  }

  for number in 0..rng.below(4) {
    var announcement = Announcement { name: "notice {number}", seconds: 1 + rng.below(14) }
    if rng.below(2) == 0 { announcement.games = [1 + rng.below(games)] }
    season.announcements.push(announcement)
  }

  for number in 0..rng.below(5) {
    season.house.push(HouseSpot { name: "house {number}", seconds: 1 + rng.below(6) })
  }

  season
}

type Model {
  season: Season,
  game: Int = 0,
  breaks: List<Text> = [],
  added: List<Announcement> = [],
  scheduled: List<Announcement> = [],
  shown: List<(Int, Int, Cue)> = [],
  missed: List<(Int, Text)> = [],
}

fn versions(contract: Contract) -> List<Int> {
  (contract.shorter + [contract.seconds]).map(seconds => Int(seconds)).sorted()
}

fn allows(contract: Contract, kind: Text) -> Bool { (contract.only_in else kinds).has(kind) }

fn total(cues: [Cue]) -> Int { cues.sum(cue => Int(cue.seconds)) }

fn Model.waiting(self) -> List<Announcement> { @added + @scheduled }

fn Model.delivered(self, at: Int) -> Int { @shown.count(((_, _, cue)) => cue.item == :spot(at)) }

// Deals each showing to a game, and counts those up to `game`.
fn Model.owed_by(self, at: Int, game: Int) -> Int {
  contract = @season.contracts[at]
  span = (contract.last_game else @season.games) - contract.first_game + 1
  dealt = List.filled_by(contract.showings, n => contract.first_game + n * span / contract.showings)
  dealt.count(due_in => due_in <= game) - @delivered(at)
}

fn Model.delivered_in(self, at: Int, game: Int) -> Int {
  @shown.count(((played_in, _, cue)) => played_in == game and cue.item == :spot(at))
}

// Whether completing this many of a contract's spots in this break would take it over a limit.
fn Model.is_over_a_limit(self, at: Int, spots: Int) -> Bool {
  contract = @season.contracts[at]
  (contract.max_per_break is some(most) and spots > most)
    or (contract.max_per_game is some(most) and @delivered_in(at, @game) + spots > most)
    or (contract.max_ahead is some(most) and spots - @owed_by(at, @game) > most)
}

// Lists every break that's expected, and crosses off those that have come.
fn Model.breaks_to_come(self) -> List<(Int, Stoppage)> {
  var expected = List<(Int, Stoppage)>()
  for game in @game..=@season.games {
    for stoppage in @season.stoppages { expected.grow_by(stoppage.per_game, (game, stoppage)) }
  }

  for kind in @breaks {
    found = expected.find_where(((game, stoppage)) => game == @game and stoppage.kind == kind)
    if found is some(at) { _ = expected.remove(at) }
  }

  expected
}

fn Model.chances(self, contract: Contract) -> Int {
  last = contract.last_game else @season.games
  @breaks_to_come().count(
    ((game, stoppage)) => (game <= last or last < @game)
      and allows(contract, stoppage.kind)
      and versions(contract)[0] <= stoppage.seconds
  )
}

fn Model.has_rivals_together(self, cues: [Cue]) -> Bool {
  for at in 1..cues.size {
    (:spot(one), :spot(other)) = (cues[at - 1].item, cues[at].item) else continue
    pair = Set.of([@season.contracts[one].sponsor, @season.contracts[other].sponsor])
    if @season.rivals.any(group => group.count(name => pair.has(name)) == 2) { return true }
  }

  false
}

fn Model.is_due(self, cues: [Cue], at: Int) -> Bool {
  :spot(contract) = cues[at].item else return false
  cues[..at].count(cue => cue.item == :spot(contract)) < @owed_by(contract, @game)
}

// Tries every contract in every place, and returns the best list that's one spot longer.
fn Model.with_one_more(
  self,
  cues: [Cue],
  kind: Text,
  seconds: Int,
  early: Bool,
  ignoring_rivals: Bool = false,
) -> List<Cue>? {
  due_places = List.filled_by(cues.size, at => at).filter(at => @is_due(cues, at))
  var options = List<(List<Int>, List<Cue>)>()
  for at, contract in @season.contracts {
    turns = cues.count(cue => cue.item == :spot(at))
    owed = @owed_by(at, @game) - turns
    if @game < contract.first_game or not allows(contract, kind) { continue }
    if @delivered(at) + turns == contract.showings or (owed <= 0 and not early) { continue }
    if @is_over_a_limit(at, turns + 1) { continue }

    length = if owed > 0 { versions(contract)[0] } else { contract.seconds }
    for place in cues.count(cue => cue.item is :announcement(_))..=cues.size {
      if owed <= 0 and due_places.any(due => due >= place) { continue }

      var longer = copy cues
      longer.insert(place, Cue { item: :spot(at), seconds: length })
      if total(longer) <= seconds and (ignoring_rivals or not @has_rivals_together(longer)) {
        chances = @chances(contract)
        need: List<Int> = if owed > 0 { [0, chances, turns] } else { [1, turns, chances] }
        options.push((need + [-owed, at, -place], longer))
      }
    }
  }

  (try options.min_by(((rank, _)) => copy rank)).1
}

// Adds a due spot, or if none has a place, the shortest house spot that one could still follow.
fn Model.with_one_more_due(self, cues: [Cue], kind: Text, seconds: Int) -> List<Cue>? {
  if @with_one_more(cues, kind, seconds, early: false) is some(longer) { return longer }

  separated = cues + [try @spare_house_spots(cues).sorted_by(cue => cue.seconds).first()]
  _ = try @with_one_more(separated, kind, seconds, early: false, ignoring_rivals: true)
  separated
}

fn Model.announcements(self, seconds: Int) -> List<Cue> {
  by_chances = @scheduled.sorted_by(waiting => {
    @breaks_to_come().count(((game, usual)) => game == @game and waiting.seconds <= usual.seconds)
  })

  var chosen = List<Announcement>()
  for waiting in @added + by_chances {
    chosen.push(waiting)
    if chosen.sum(one => Int(one.seconds)) > seconds { _ = chosen.pop() }
  }

  @waiting()
    .filter(waiting => chosen.has(waiting))
    .map(waiting => Cue { item: :announcement(waiting.name), seconds: waiting.seconds })
}

fn Model.cue_list(self, kind: Text, seconds: Int) -> List<Cue> {
  var cues = @announcements(seconds)
  while @with_one_more_due(cues, kind, seconds) is some(longer) { cues = longer }
  @lengthen(edit cues, seconds)

  while @with_one_more(cues, kind, seconds, early: false, ignoring_rivals: true) is not none {
    cues = @with_one_more(cues, kind, seconds, early: true) else break
  }

  @lengthen(edit cues, seconds)
  while @with_one_more(cues, kind, seconds, early: true) is some(longer) { cues = longer }

  by_showings =
    @spare_house_spots(cues).sorted_by(spare => @shown.count(((_, _, cue)) => cue == spare))
  for spare in by_showings {
    if total(cues) + spare.seconds <= seconds { cues.push(spare) }
  }

  cues
}

fn Model.spare_house_spots(self, cues: [Cue]) -> List<Cue> {
  List
    .filled_by(@season.house.size, at => Cue {
      item: :house(at),
      seconds: @season.house[at].seconds,
    })
    .filter(cue => not cues.has(cue))
}

fn Model.lengthen(self, edit cues: List<Cue>, seconds: Int) {
  for at in 0..cues.size {
    :spot(contract) = cues[at].item else continue
    if not @is_due(cues, at) { continue }

    for version in versions(@season.contracts[contract]) {
      if total(cues) - cues[at].seconds + version <= seconds { cues[at].seconds = version }
    }
  }
}

// Takes a cue out, and looks for rivals together in all that's left.
fn Model.without(self, cues: [Cue], start: Int) -> List<Cue> fails Refusal {
  places = List.filled_by(cues.size, at => at)
  dropped = places.first_where(at => total(cues[..at]) == start) else fail Refusal.no_such_cue
  var rest = copy cues
  if rest.remove(dropped).item is :announcement(_) { fail Refusal.required_cue }
  if @has_rivals_together(rest) { fail Refusal.rivals_together }
  rest
}

fn Model.makeups(self, games_finished: Int) -> List<Makeup> {
  List
    .filled_by(@season.contracts.size, at => Makeup {
      contract: at,
      spots: @owed_by(at, games_finished),
    })
    .filter(makeup => makeup.spots > 0)
}

// Fills each game that's left up to the limit, and sees what remains.
fn Model.shortfalls(self, games_finished: Int) -> List<Shortfall> {
  var shortfalls = List<Shortfall>()
  for at, contract in @season.contracts {
    most = contract.max_per_game else continue
    var spots = contract.showings - @delivered(at)
    for game in games_finished + 1..=@season.games { spots -= most - @delivered_in(at, game) }
    if spots > 0 and games_finished < @season.games {
      shortfalls.push(Shortfall { contract: at, spots })
    }
  }

  shortfalls
}

// The checks on a saved book must never refuse one that the library made.
fn check_reads_back(book: Book) { expect json.decode_saved<Book>(json.encode(book)) == book }

// The name may be one that's waiting, or that has played.
fn sometimes_announce(edit book: Book, edit model: Model, edit rng: random.Rng) {
  if rng.below(5) != 0 { return }

  extra = Announcement { name: "notice {rng.below(8)}", seconds: 1 + rng.below(9) }
  if model.waiting().any(waiting => waiting.name == extra.name) {
    expect book.announce(extra.name, extra.seconds) fails :already_waiting
  } else {
    book.announce(extra.name, extra.seconds)
    model.added.push(extra)
  }
}

// Tries each name that can't be withdrawn, and returns one that was, if any.
fn sometimes_withdraw(edit book: Book, edit model: Model, edit rng: random.Rng) -> Name? {
  for number in 0..8 {
    name = "notice {number}"
    if model.added.all(added => added.name != name) { expect book.withdraw(name) fails :not_added }
  }

  if model.added.is_empty() or rng.below(4) != 0 { return none }

  withdrawn = model.added.remove(rng.below(model.added.size))
  book.withdraw(withdrawn.name)
  withdrawn.name
}

fn try_to_drop(edit book: Book, start: Int) -> Refusal? {
  _ = book.drop_cue(start) catch reason { return reason }
  none
}

// Tries to drop at every second, and then keeps one of the drops that worked, if any did.
fn drop_one(edit book: Book, model: Model, edit cues: List<Cue>, edit rng: random.Rng) {
  var starts = List<Int>()
  for start in 0..=total(cues) {
    var tried = copy book
    rest = model.without(cues, start) catch reason {
      expect try_to_drop(edit tried, start) == reason
      expect tried == book
      continue
    }

    expect tried.drop_cue(start) == rest
    starts.push(start)
  }

  cues = book.drop_cue(rng.choice(starts) else return)
}

// Nothing stops the crew from taking a list's spots off its end.
fn check_empties_from_the_end(take book: Book, take cues: List<Cue>) {
  while cues.last() is some(last) and last.item is not :announcement(_) {
    cues = book.drop_cue(total(cues) - last.seconds)
  }
}

fn play_break(edit book: Book, edit model: Model, edit rng: random.Rng) {
  stoppage = model.season.stoppages[rng.below(3)]
  expected: Seconds? = if rng.below(2) == 0 { 1 + rng.below(30) } else { none }
  seconds = expected else stoppage.seconds
  model.breaks.push(stoppage.kind)
  var cues = book.start_break(stoppage.kind, expected)
  expect cues == model.cue_list(stoppage.kind, seconds)
  expect book.shortfalls() == model.shortfalls(model.game - 1)
  sometimes_announce(edit book, edit model, edit rng)
  if sometimes_withdraw(edit book, edit model, edit rng) is some(name) {
    cues.retain(cue => cue.item != :announcement(name))
    sometimes_announce(edit book, edit model, edit rng)
  }

  expect book.phase == :in_break(cues)
  check_reads_back(book)
  check_empties_from_the_end(book, cues)
  while rng.below(3) == 0 {
    drop_one(edit book, model, edit cues, edit rng)
    check_reads_back(book)
    check_empties_from_the_end(book, cues)
  }

  elapsed = rng.below(seconds * 2)
  _ = book.resume(elapsed)
  for at, cue in cues {
    if total(cues[..at + 1]) <= elapsed {
      model.shown.push((model.game, model.breaks.size, cue))
      model.added.retain(waiting => cue.item != :announcement(waiting.name))
      model.scheduled.retain(waiting => cue.item != :announcement(waiting.name))
    }
  }
}

test "a whole season matches the model" (seed: u64) {
  var rng = random.new(seed)
  var model = Model { season: random_season(edit rng) }
  var book = Book(model.season)
  for game in 1..=model.season.games {
    book.start_game()
    model.game = game
    model.breaks = []
    model.added = []
    model.scheduled = model.season.announcements.filter(it => (it.games else [game]).has(game))

    for _ in 0..rng.below(7) {
      sometimes_announce(edit book, edit model, edit rng)
      _ = sometimes_withdraw(edit book, edit model, edit rng)
      play_break(edit book, edit model, edit rng)
      expect book.makeups() == model.makeups(game - 1)
      expect book.shortfalls() == model.shortfalls(game - 1)
      expect book.waiting == model.waiting()
      check_reads_back(book)
    }

    book.end_game()
    for waiting in model.waiting() { model.missed.push((game, waiting.name)) }
    expect book.makeups() == model.makeups(game)
    expect book.shortfalls() == model.shortfalls(game)
    check_reads_back(book)
  }

  expect book.showings.map(it => (Int(it.game), Int(it.break_number), it.cue)) == model.shown
  expect book.missed.map(it => (Int(it.game), "{it.name}")) == model.missed
}
