// The command that drives the library. Each run makes one call on a Book that's saved in a file.
import cli
import io
import json { Json }
import system
import ./book { Book, Elapsed }
import ./reports
import ./season { Mistake, Name, Season, Seconds }

// Shares a game's stoppages among scoreboard sponsors. BOOK is the file that keeps the season.
data Options { book: cli.File, command: Command }

type Command =
  | new(season: cli.File)                    // make a book from a season in JSON
  | start                                    // start the next game
  | announce(name: Name, seconds: Seconds)   // require another announcement in this game
  | withdraw(name: Text)                     // call off an announcement that was added
  | stoppage(kind: Text, seconds: Seconds?)  // print the cue list for a break that's starting
  | drop(start: Elapsed)                     // take out the cue that starts at this second
  | resume(seconds: Elapsed)                 // say how long the break lasted
  | end                                      // end the game
  | status                                   // print the cue list again, or where the season stands
  | record                                   // print the completed showings
  | makeups                                  // print the spots that are owed from earlier games

Options is cli.Cli { book as "BOOK", command as "COMMAND" }

data BadFile { message: Text }

// Just the season of a saved book, which is read without a Book's rules.
data UncheckedBook is Json { season: Season }

// Does the command, and returns what to print.
fn run(options: Options) -> Text {
  path = options.book.path()
  match options.command {
    :new(season) => create(path, season.path())
    :start => change(path, book => {
      book.start_game()
      reports.status(book)
    })
    :announce(name, seconds) => change(path, book => {
      book.announce(name, seconds)
      "It's waiting for the next break that it fits.\n"
    })
    :withdraw(name) => change(path, book => {
      book.withdraw(name)
      reports.status(book)
    })
    :stoppage(kind, seconds) => change(path, book => {
      _ = book.start_break(kind, seconds)
      reports.status(book)
    })
    :drop(start) => change(path, book => {
      _ = book.drop_cue(start)
      reports.status(book)
    })
    :resume(seconds) => change(path, book => {
      playback = book.resume(seconds)
      reports.outcomes(book.season, playback)
    })
    :end => change(path, book => {
      book.end_game()
      reports.status(book) + reports.missed_in_last_game(book) + reports.makeups(book)
    })
    :status => reports.status(decode(io.read(path)))
    :record => reports.record(decode(io.read(path)))
    :makeups => reports.makeups(decode(io.read(path)))
  }
}

// Never replaces a file, which could hold a season's record.
fn create(path: Path, season_path: Path) -> Text {
  source = io.read(season_path)
  book = Book(json.decode_strict<Season>(source)) catch e {
    fail BadFile { message: "the season can't be used: {e}" }
  }

  io.save_new(path, json.encode(book))
  reports.status(book)
}

// Runs that change the same book take turns. The report is printed only once the change is saved.
fn change<E>(path: Path, action: pure fn(edit Book) -> Text fails E) -> Text {
  var report = ""
  io.update(path, contents => {
    var book = decode(contents else fail io.error(path, :missing))
    report = action(edit book)
    json.encode(book).into_bytes()
  })

  report
}

fn decode(saved: [u8]) -> Book {
  json.decode_saved<Book>(saved) catch e {
    reason = if mistake_in_season(saved) is some(mistake) { "{mistake}" } else { "{e}" }
    fail BadFile { message: "the book can't be read: {reason}" }
  }
}

// A book's reader refuses a season that has a mistake, but can't say what it is.
fn mistake_in_season(saved: [u8]) -> Mistake? {
  book = json.decode<UncheckedBook>(saved) catch _ { return none }
  book.season.check() catch mistake { return mistake }
  none
}

fn main() -> u8 {
  options = cli.read<Options>("sponsors") catch e { return cli.report(e) }
  report = run(options) catch e {
    return match e {
      book.Refusal(refusal) => io.report(1, "sponsors: {refusal}")
      BadFile(bad) => io.report(2, "sponsors: {system.unquoted_line(bad.message)}")
      io.Error(reason) => io.report(2, "sponsors: {reason}")
    }
  }

  io.write_stdout(report) catch e {
    return io.report(3, "sponsors: the command was done, but its output was lost: {e}")
  }

  0
}
