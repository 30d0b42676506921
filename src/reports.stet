// The plain-text tables that the command prints.
import unicode
import ./book { Book, Playback }
import ./cues { Cue }
import ./season { Season }

// The cue list of the break that's under way, or else where the season stands.
pub fn status(book: Book) -> Text {
  match book.phase {
    :between_games => "Games played: {book.game} of {book.season.games}.\n"
    :in_play => "Game {book.game} is in play.\n" + waiting(book)
    :in_break(cues) => "Game {book.game}, break {book.breaks.size}.\n" + cue_list(book.season, cues)
  }
}

pub fn outcomes(season: Season, playback: Playback) -> Text {
  rows = playback.completed.map(cue => describe(season, cue, "delivered"))
    + playback.unfinished.map(cue => describe(season, cue, "not delivered"))
  table_or("Nothing was cued.", ["RESULT", "LENGTH", "CUE", "SPONSOR"], rows)
}

// Every completed showing in order, and then any announcements that were missed.
pub fn record(book: Book) -> Text {
  rows = book.showings.map(showing => {
    ["{showing.game}"] + describe(book.season, showing.cue, "{showing.break_number}")
  })

  shown = table_or("Nothing has been shown.", ["GAME", "BREAK", "LENGTH", "CUE", "SPONSOR"], rows)
  if book.missed.is_empty() { return shown }

  missed: List<List<Text>> = book.missed.map(item => ["{item.game}", "{item.name}"])
  shown + "\n" + format(["GAME", "MISSED ANNOUNCEMENT"], missed)
}

pub fn missed_in_last_game(book: Book) -> Text {
  missed = book.missed.filter(item => item.game == book.game)
  if missed.is_empty() { return "" }
  format(["MISSED ANNOUNCEMENT"], missed.map(item => ["{item.name}"]))
}

// What's owed, and then anything that can't be shown.
pub fn makeups(book: Book) -> Text { still_owed(book) + shortfalls(book) }

fn still_owed(book: Book) -> Text {
  owed = book.makeups()
  if owed.is_empty() { return "No makeups are owed.\n" }

  title = match book.makeup_game() {
    some(game) => "Makeups owed at game {game}:\n"
    none => "Still owed, with no games left:\n"
  }

  title + amounts(book.season, owed.map(makeup => (makeup.contract, makeup.spots)))
}

fn shortfalls(book: Book) -> Text {
  short = book.shortfalls().map(shortfall => (shortfall.contract, shortfall.spots))
  if short.is_empty() { return "" }
  "\nCan't be shown this season:\n" + amounts(book.season, short)
}

// A table of contracts, given by their positions, each with a number of spots.
fn amounts(season: Season, entries: [(Size, Int)]) -> Text {
  rows: List<List<Text>> = entries.map(((at, spots)) => {
    contract = season.contracts[at]
    ["{spots}", "{contract.name}", "{contract.sponsor}"]
  })

  format(["SPOTS", "CONTRACT", "SPONSOR"], rows)
}

fn cue_list(season: Season, cues: [Cue]) -> Text {
  var rows = List<List<Text>>(), start = 0
  for cue in cues {
    rows.push(describe(season, cue, "{start}s"))
    start += cue.seconds
  }

  table_or("Nothing to play.", ["START", "LENGTH", "CUE", "SPONSOR"], rows)
}

fn waiting(book: Book) -> Text {
  if book.waiting.is_empty() { return "" }
  format(["WAITING", "LENGTH"], book.waiting.map(item => ["{item.name}", "{item.seconds}s"]))
}

// A cue's row in a table, after a first cell of the caller's.
fn describe(season: Season, cue: Cue, first: Text) -> List<Text> {
  match cue.item {
    :announcement(name) => [first, "{cue.seconds}s", name, "(required)"]
    :spot(at) => [first, "{cue.seconds}s", season.contracts[at].name, season.contracts[at].sponsor]
    :house(at) => [first, "{cue.seconds}s", season.house[at].name, "(house)"]
  }
}

fn table_or(if_empty: Str, headings: List<Text>, rows: List<List<Text>>) -> Text {
  if rows.is_empty() { "{if_empty}\n" } else { format(headings, rows) }
}

fn format(headings: List<Text>, rows: List<List<Text>>) -> Text {
  unicode.format_table([headings] + rows, [])
}
