// A season's book: what has played, and where the current game stands. This is the library's entry
// point. A game goes start_game, then start_break and resume for each stoppage, then end_game.
//
// A call that's refused fails with a Refusal, and changes nothing.
//
// This file has the methods. A book's fields, and the rules that they always keep, are in
// book/state.stet.
import json { Json }
import ./announcements
import ./cues { Cue, Item, are_rivals, count_completed, find_start, length_of }
import ./lineup
import ./promises { Bid }
import ./rules
import ./season { Announcement, Contract, Count, Game, Mistake, Name, Season, Seconds }
import ./urgency

part book/state, book/checks, book/terms, proofs/book

pub type Phase = between_games | in_play | in_break(cues: List<Cue>)

// A cue that played to its end. A game's breaks are numbered from 1.
pub data Showing { game: Count, break_number: Size, cue: Cue }

// What became of a break's cues. Those that were cut off or never began are still owed.
pub data Playback { completed: List<Cue>, unfinished: List<Cue> }

// A required announcement that its game ended without.
pub data Missed { game: Count, name: Name }

// Showings that came due in games that are over, and still haven't played.
pub data Makeup { contract: Size, spots: Int }

// Showings that a contract's max_per_game leaves no room for in the rest of the season.
pub data Shortfall { contract: Size, spots: Int }

pub table Refusal  | message: LogLine {
  no_game          | "no game is under way"
  game_under_way   | "a game is already under way"
  season_over      | "the season has no more games"
  no_break         | "no break is under way"
  break_under_way  | "a break is under way, and play has to resume first"
  unknown_stoppage | "that isn't one of the season's kinds of stoppage"
  already_waiting  | "an announcement with that name is already waiting"
  not_added        | "no added announcement with that name is waiting"
  no_such_cue      | "no cue starts at that second"
  required_cue     | "that cue is a required announcement, which can't be dropped"
  rivals_together  | "dropping that cue would put rivals back to back"
}

pub Refusal is Shown {
  fn text(self) -> LogLine { @message }
}

pub type Elapsed = Int where it >= 0

// Fails if the season contradicts itself.
pub fn Book.new(take season: Season) -> Book fails Mistake {
  claim succeeds == rules.is_consistent(old season)
  claim if succeeds {
    result.season == old season and result.game == 0 and result.has_added_first()
  }

  season.check()
  Book { season }
}

pub fn Book.start_game(edit self) fails Refusal {
  claim succeeds == (old @phase is :between_games and old @game < @season.games)
  claim @showings == old @showings and @missed == old @missed
  claim if fails { self == old self }
  claim if succeeds {
    @game == old @game + 1 and @phase is :in_play and @breaks.is_empty()
  }

  // This game's announcements wait, in the season's order, and no others do.
  claim if succeeds {
    @waiting == @season.announcements.filter(announcement => rules.is_required(announcement, @game))
      and @added().is_empty()
  }

  if @phase is not :between_games { fail Refusal.game_under_way }
  if @game >= @season.games { fail Refusal.season_over }

  game = @game + 1
  @game = game
  @phase = :in_play
  @breaks = []
  @waiting = @season.announcements.filter(announcement => announcement.is_required_in(game))
}

// Requires one more announcement in this game. It waits behind those that were added before it, and
// ahead of the season's. A break that's under way keeps its cue list.
pub fn Book.announce(edit self, take name: Name, seconds: Seconds) fails Refusal {
  claim fails == (@phase is :between_games or any other in old @waiting { other.name == old name })
  claim self == Book { ..old self, waiting: @waiting }
  spec latest = Announcement { name: old name, seconds }
  claim if succeeds {
    any at in 0..@waiting.size {
      @waiting == (old @waiting)[..at] + [latest] + (old @waiting)[at..]
    }
  }

  // It counts as the latest to be added, even if it has the name of one of the season's.
  claim if succeeds {
    @added() == (old self).added() + [latest] and @scheduled() == (old self).scheduled()
  }

  claim if fails { self == old self }

  if @phase is :between_games { fail Refusal.no_game }
  if @waiting.any(announcement => announcement.name == name) { fail Refusal.already_waiting }

  last_added = @waiting.find_last_where(announcement => @is_added(announcement))
  place = if last_added is some(at) { at + 1 } else { 0 }
  @waiting.insert(place, Announcement { name, seconds })
  proof joins_the_added(old self, self, place, latest)
}

// Takes away a waiting announcement that was added during this game. If it's in the cue list under
// way, the cues after it move up.
pub fn Book.withdraw(edit self, name: Str) fails Refusal {
  claim succeeds == any one in (old self).added() { one.name == name }
  claim self == Book { ..old self, waiting: @waiting, phase: @phase }
  claim if fails { self == old self }

  // Just that one goes, and the other cues keep their order and lengths.
  claim if succeeds { @waiting == (old @waiting).filter(one => one.name != name) }
  claim if succeeds and old @phase is :in_break(cues) and rules.announces(cues, name) {
    @phase is :in_break(rest) and any at, cue in cues {
      cue.item is :announcement(cued) and cued == name and rest == cues[..at] + cues[at + 1..]
    }
  } else {
    @phase == old @phase
  }

  // Nothing of it is left for `resume` to record, or for `end_game` to list as missed.
  claim if succeeds {
    (if @phase is :in_break(cues) { not rules.announces(cues, name) })
      and every one in @waiting { one.name != name }
  }

  // None of the season's is ever let off.
  claim @scheduled() == (old self).scheduled()

  place = @waiting.find_where(one => one.name == name) else fail Refusal.not_added
  if not @is_added(@waiting[place]) { fail Refusal.not_added }

  withdrawn = @waiting.remove(place)
  :in_break(cues) = @phase else return
  at = cues.find_where(cue => cue.item == :announcement(withdrawn.name)) else return
  @phase = :in_break(cues[..at] + cues[at + 1..])
}

// Returns the cue list for a stoppage. Without `expected`, it's taken to last as long as its kind
// usually does. Nothing counts as shown until `resume`.
pub fn Book.start_break(edit self, kind: Str, expected: Seconds? = none) -> List<Cue>
    fails Refusal {
  claim succeeds == (old @phase is :in_play and @season.stoppage(kind) is not none)
  claim @showings == old @showings and @game == old @game and @missed == old @missed
  claim if fails { self == old self }
  claim if succeeds {
    @phase == :in_break(result) and @waiting == (old self).added() + (old self).scheduled()
  }

  claim if succeeds and @season.stoppage(kind) is some(usual) {
    @breaks == old @breaks + [usual.kind]
  }

  // The list fits the break, and keeps rivals apart.
  spec length = rules.break_length(old @season, kind, expected)
  claim if succeeds {
    length_of(result) <= length and rules.keeps_rivals_apart(@season, result)
  }

  // It leads with the waiting announcements that fit, in the order that they wait in.
  claim if succeeds { rules.leads_with_waiting(result, length, @waiting) }

  // Added announcements are chosen first, and then the season's, by fewest chances.
  claim if succeeds {
    rules.puts_added_first(result, length, (old self).added())
      and rules.chooses_by_rank(result, length, @waiting, @ranking())
  }

  // No announcement loses its last chance to one of the season's that could wait.
  claim if succeeds { @has_all_pressing_that_fit(result, length) }

  // Each spot is one that its contract allows. A showing that could wait for a later game is never
  // used up on a shorter version.
  claim if succeeds {
    @keeps_contracts(kind, result) and urgency.shortens_only_due(@season, @standings(kind), result)
  }

  // The sponsors' time goes to the most urgent spots, by the book's own record and schedule.
  claim if succeeds {
    left = length - rules.announcement_time(result)
    urgency.is_fairly_shared(@season, @standings(kind), urgency.spots_in(result), left)
      and @has_all_due_that_fit(kind, result, length)
  }

  // House spots separate due rivals and fill the time that's left, once each.
  claim if succeeds {
    rules.repeats_no_house_spot(result)
      and urgency.has_house_spots_in_place(@season, @standings(kind), result)
      and rules.has_all_house_spots_that_fit(@season, result, length)
  }

  @check_in_play()
  stoppage = @season.stoppage(kind) else fail Refusal.unknown_stoppage

  // An earlier version may have saved the book with added announcements behind the season's.
  @waiting = @waiting.filter(one => @is_added(one)) + @waiting.filter(one => not @is_added(one))

  @breaks.push(stoppage.kind)
  seconds = expected else stoppage.seconds
  cues = lineup.fill(@season, seconds, @waiting, @ranks(), @bids(kind), @house_shown())
  @phase = :in_break(cues)
  proof lowest_go_in_order(cues, seconds, @waiting, @ranking(), (old self).added())
  proof pressing_go_first(self, cues, seconds)
  cues
}

// Takes the cue that starts `start` seconds into the break out of its list, and returns the new
// list. The cues after it move up. It's refused for an announcement, or if it would put rivals
// back to back. It delays nobody, so it may leave an early spot or a house spot ahead of a due one.
pub fn Book.drop_cue(edit self, start: Elapsed) -> List<Cue> fails Refusal {
  claim self == Book { ..old self, phase: @phase }
  claim if fails { self == old self } else { @phase == :in_break(result) }

  // Just that cue goes. So `resume` can't record it, and the others keep their order and lengths.
  claim if succeeds {
    old @phase is :in_break(cues) and any at in 0..cues.size {
      length_of(cues[..at]) == start and result == cues[..at] + cues[at + 1..]
    }
  }

  // Only rivals can keep a clip that won't load in the list, where `resume` would credit it.
  claim if old @phase is :in_break(cues) {
    every at, cue in cues {
      if length_of(cues[..at]) == start {
        rest = cues[..at] + cues[at + 1..]
        succeeds == (cue.item is not :announcement(_) and rules.keeps_rivals_apart(@season, rest))
      }
    }
  }

  // The crew is never stuck with one, since any book's list can be taken down from its end.
  claim if old @phase is :in_break(cues) and cues.last() is some(last) {
    if last.item is not :announcement(_) and start == length_of(cues) - last.seconds { succeeds }
  }

  // It never makes a break run over, or costs an announcement any of its time.
  claim if succeeds and old @phase is :in_break(cues) {
    length_of(result) < length_of(cues)
      and rules.announcement_time(result) == rules.announcement_time(cues)
  }

  :in_break(cues) = @phase else fail Refusal.no_break
  at = find_start(cues, start) else fail Refusal.no_such_cue
  if cues[at].item is :announcement(_) { fail Refusal.required_cue }
  if 0 < at < cues.size - 1 and are_rivals(@season, cues[at - 1], cues[at + 1]) {
    fail Refusal.rivals_together
  }

  rest = cues[..at] + cues[at + 1..]
  @phase = :in_break(rest)
  rest
}

// Records that play restarted `elapsed` whole seconds into the break.
pub fn Book.resume(edit self, elapsed: Elapsed) -> Playback fails Refusal {
  claim succeeds == (old @phase is :in_break(_))
  claim @game == old @game and @breaks == old @breaks and @missed == old @missed
  claim if fails { self == old self } else { @phase is :in_play }
  claim if succeeds and old @phase is :in_break(cues) {
    result.completed + result.unfinished == cues
      and length_of(result.completed) <= elapsed
      and if result.unfinished.first() is some(cut_off) {
        length_of(result.completed) + cut_off.seconds > elapsed
      }
  }

  claim if succeeds {
    @showings
      == old @showings
        + result.completed.map(cue => Showing { game: @game, break_number: @breaks.size, cue })
  }

  // An announcement stops waiting if it was completed, and only then.
  claim if succeeds {
    @waiting == (old @waiting).filter(
      announcement => not rules.announces(result.completed, announcement.name)
    )
  }

  // One that's still waiting counts as added exactly when it did before.
  claim every one in @waiting {
    @season_awaits(one.name) == (old self).season_awaits(one.name)
  }

  :in_break(cues) = @phase else fail Refusal.no_break

  completed = count_completed(cues, elapsed)
  played = cues[..completed]
  @showings.append(played.map(cue => Showing { game: @game, break_number: @breaks.size, cue }))
  @waiting.retain(
    announcement => not played.any(cue => cue.item == :announcement(announcement.name))
  )
  playback = Playback { completed: played, unfinished: cues[completed..] }
  proof resuming_keeps_limits(old self, cues, completed, @showings)
  @phase = :in_play
  playback
}

pub fn Book.end_game(edit self) fails Refusal {
  claim succeeds == (old @phase is :in_play)
  claim @showings == old @showings and @game == old @game
  claim if fails { self == old self } else { @phase is :between_games and @waiting.is_empty() }

  // The announcements that were still waiting are listed as missed, and no others are.
  claim if succeeds {
    @missed
      == old @missed
        + (old @waiting).map(announcement => Missed { game: @game, name: announcement.name })
  }

  @check_in_play()

  @missed.append(@waiting.map(announcement => Missed { game: @game, name: announcement.name }))
  @waiting = []
  @phase = :between_games
}

// How many completed showings each of the season's contracts has had.
pub fn Book.delivered(self) -> List<Size> {
  claim result.size == @season.contracts.size
  claim every at, count in result { count == shown(@showings, at) }

  count_showings(@showings, @season.contracts.size, showing => showing.contract())
}

pub fn Book.games_finished(self) -> Count {
  if @phase is :between_games { @game } else { @game - 1 }
}

// The game at which makeups can next play, which may be under way. It's none once the season is
// over, when the crew has to settle them some other way.
pub fn Book.makeup_game(self) -> Game? {
  claim if @phase is not :between_games {
    result == @game
  } else if @game < @season.games {
    result is some(next) and next == @game + 1
  } else {
    result is none
  }

  if @games_finished() < @season.games { @games_finished() + 1 } else { none }
}

// The contracts that are behind, in the season's order. A showing pays off the oldest debt first.
pub fn Book.makeups(self) -> List<Makeup> {
  claim every makeup in result {
    makeup.spots > 0 and makeup.contract < @season.contracts.size
  }

  claim every at, contract in @season.contracts {
    owed = result.sum(makeup => if makeup.contract == at { makeup.spots } else { 0 })
    last_finished = if @phase is :between_games { @game } else { @game - 1 }
    owed == max(promises.due_by(@season, contract, last_finished) - shown(@showings, at), 0)
  }

  delivered = @delivered()
  var makeups = List<Makeup>()
  for at, contract in @season.contracts {
    spots = promises.due_by(@season, contract, @games_finished()) - delivered[at]
    if spots > 0 { makeups.push(Makeup { contract: at, spots }) }
  }

  makeups
}

// What can't be shown this season, in the season's order. Once the season is over there's nothing
// to warn of, and `makeups` has all that's still owed.
pub fn Book.shortfalls(self) -> List<Shortfall> {
  claim every shortfall in result { shortfall.spots == @shortfall_of(shortfall.contract) > 0 }
  claim every at in 0..@season.contracts.size {
    if @shortfall_of(at) > 0 {
      any shortfall in result { shortfall.contract == at }
    }
  }

  claim every at in 1..result.size { result[at - 1].contract < result[at].contract }

  game = @makeup_game() else return []
  games_left = @season.games - game + 1
  delivered = @delivered()
  in_game = @delivered_in(game)
  var shortfalls = List<Shortfall>()
  for at, contract in @season.contracts {
    most = contract.max_per_game else continue
    room = i128(most) * games_left - in_game[at]
    spots = contract.showings - delivered[at] - room
    if spots > 0 {
      shortfalls.push(Shortfall { contract: at, spots: Int(spots) })
    }
  }

  shortfalls
}

fn Book.check_in_play(self) {
  match @phase {
    :between_games => fail Refusal.no_game
    :in_break(_) => fail Refusal.break_under_way
    :in_play => {}
  }
}

// Whether a waiting announcement was added during this game. The season's stops waiting once it's
// completed, so one that has its name after that was added too.
fn Book.is_added(self, announcement: Announcement) -> Bool {
  claim result == not @season_awaits(announcement.name)

  name = announcement.name
  not @season.announcements.any(listed => listed.name == name and listed.is_required_in(@game))
    or @showings.any(showing => showing.game == @game and showing.cue.item == :announcement(name))
}

// The order in which the waiting announcements are chosen for the break that's starting.
fn Book.ranks(self) -> List<i128> {
  claim result == @ranking()

  breaks_so_far = @breaks_so_far()
  @waiting.map(announcement => {
    if @is_added(announcement) { return announcements.added_rank }
    promises.announcement_chances(@season, announcement.seconds, breaks_so_far)
  })
}

// What each contract asks of the break that's starting, which is the last of `breaks`.
fn Book.bids(self, kind: Str) -> List<Bid> {
  claim result.size == @season.contracts.size
  claim every at, contract in @season.contracts {
    result[at].allowance
      == if rules.may_play(contract, @game, kind) {
        rules.allowance(
          @season,
          contract,
          @game,
          shown(@showings, at),
          shown_in(@showings, at, @game),
        )
      } else {
        0
      }
  }

  claim every at, contract in @season.contracts {
    result[at].due == rules.due_by(@season, contract, @game) - shown(@showings, at)
      and result[at].chances == rules.chances(@season, contract, @game, @breaks)
  }

  claim result == @standings(kind)

  breaks_so_far = @breaks_so_far()
  delivered = @delivered()
  in_game = @delivered_in(@game)
  var bids = List<Bid>()
  for at, contract in @season.contracts {
    is_allowed = contract.first_game <= @game and contract.may_play_in(kind)
    allowance = promises.allowance(@season, contract, @game, delivered[at], in_game[at])
    bids.push(Bid {
      allowance: if is_allowed { allowance } else { 0 },
      due: promises.due_by(@season, contract, @game) - delivered[at],
      chances: promises.chances_left(@season, contract, @game, breaks_so_far),
    })
  }

  bids
}

// How many showings each of the season's contracts has completed in one game.
fn Book.delivered_in(self, game: Game) -> List<Size> {
  claim result.size == @season.contracts.size
  claim every at, count in result { count == shown_in(@showings, at, game) }

  count_showings(@showings, @season.contracts.size, showing => {
    if showing.game == game { showing.contract() } else { none }
  })
}

// How many completed showings each of the season's house spots has had.
fn Book.house_shown(self) -> List<Size> {
  claim result.size == @season.house.size
  claim every at, count in result {
    count == @showings.count(showing => showing.cue.item is :house(spot) and spot == at)
  }

  count_showings(@showings, @season.house.size, showing => showing.house_spot())
}

// Counts the showings of each of `size` contracts or house spots. `position_of` says which one a
// showing counts for, if any.
fn count_showings(
  showings: [Showing],
  size: Size,
  position_of: pure fn(Showing) -> Size?,
) -> List<Size> {
  claim result.size == size
  claim every at, count in result {
    count == showings.count(showing => position_of(showing) is some(own) and own == at)
  }

  var counts: List<Size> = List.filled(size, 0)
  for showing in showings {
    if position_of(showing) is some(at) { counts[at] += 1 }
  }

  counts
}

fn Showing.contract(self) -> Size? {
  if @cue.item is :spot(at) { at } else { none }
}

fn Showing.house_spot(self) -> Size? {
  if @cue.item is :house(at) { at } else { none }
}

// How many breaks of each kind this game has had.
fn Book.breaks_so_far(self) -> Map<Text, Int> {
  claim promises.are_break_counts(result, @breaks)

  var counts = Map<Text, Int>()
  for begun in @breaks { counts.increment(begun) }

  counts
}
