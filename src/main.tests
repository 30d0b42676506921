// These tests run the real main on a simulated machine. They cover its output, its exit codes and
// its saving. Those that are about one topic, such as drops, are in tests/.
import server/scenarios {
  CommandResult, check_all_or_nothing, check_concurrent, read_file, run_command, start_command,
  write_file,
}

pub const example: [u8] = embed "../examples/season.json"

// Starts with a new book of this season's JSON, and runs these commands on it.
pub fn with_book(season: [u8], commands: [Str], scene: fn()) {
  games = json.decode<Season>(season).games
  scenarios.run(main, autostart: false, files: [("season", season)], () => {
    expect output("new season") == "Games played: 0 of {games}."
    for command in commands { _ = output(command) }
    scene()
  })
}

// What a command prints, without the last newline. It has to succeed.
pub fn output(command: Str) -> Text {
  result = run_command("book {command}")
  expect result.exit_code == 0 and result.stderr == ""
  result.stdout.strip_suffix("\n") else panic("output ends with a newline")
}

pub fn refusal(exit_code: u8, message: Str) -> CommandResult {
  CommandResult { exit_code, stderr: "sponsors: {message}\n" }
}

test "a break is cued, can be printed again, and is cut short" with scenarios {
  with_book(example, [], () => {
    expect output("start") == "Game 1 is in play.\nWAITING  LENGTH\nexits    10s"
    cue_list = """
      Game 1, break 1.
      START  LENGTH  CUE            SPONSOR
      0s     10s     exits          (required)
      10s    15s     harbor-opener  Harbor Bank
      25s    15s     harbor-opener  Harbor Bank
      40s    15s     fizz           Fizz Cola
      """
    expect output("stoppage timeout") == cue_list
    expect output("status") == cue_list
    expect output("resume 47") == """
      RESULT         LENGTH  CUE            SPONSOR
      delivered      10s     exits          (required)
      delivered      15s     harbor-opener  Harbor Bank
      delivered      15s     harbor-opener  Harbor Bank
      not delivered  15s     fizz           Fizz Cola
      """
    expect output("status") == "Game 1 is in play."
  })
}

test "a stoppage can have its own length, and an announcement can be added" with scenarios {
  with_book(example, ["start", "announce keys 5"], () => {
    expect output("stoppage injury 4") == "Game 1, break 1.\nNothing to play."
    expect output("resume 60") == "Nothing was cued."
    expect output("stoppage injury 9")
      == "Game 1, break 2.\nSTART  LENGTH  CUE   SPONSOR\n0s     5s      keys  (required)"
  })
}

test "a command that's refused leaves the book alone" with scenarios {
  with_book(example, ["start"], () => {
    before = read_file("book")
    expect run_command("book resume 5") == refusal(1, "no break is under way")
    expect run_command("book new season") == refusal(2, "\"book\": it already exists")
    for bad in ["stoppage timeout 0", "stoppage timeout 1.5", "resume -1", "announce keys 0"] {
      expect run_command("book {bad}").exit_code == 2
    }

    expect read_file("book") == before
  })
}

test "a season with a mistake makes no book" with scenarios {
  with_book(example, [], () => {
    write_file("bad", example.replace(`"Peak Pop"]]`, `"Peak"]]`))
    expect run_command("other new bad")
      == refusal(2, "the season can't be used: \"Peak\" isn't one of the season's sponsors")

    // Were this skipped, the rivals would play back to back.
    write_file("bad", example.replace("rivals", "rival"))
    expect run_command("other new bad").exit_code == 2
    expect run_command("other start") == refusal(2, "\"other\": no such file or folder")
  })
}

test "a cue list that was lost can be printed again" with scenarios {
  with_book(example, ["start"], () => {
    process = start_command("book stoppage timeout")
    process.close_output()
    expect process.wait_for_exit(1m) == 3
    expect output("status").starts_with("Game 1, break 1.\nSTART")
  })
}

table Concurrent | arguments: Str {
  resume         | "book resume 47"
  drop           | "book drop 10"
  stoppage       | "book stoppage halftime"
  announce       | "book announce keys 5"
  withdraw       | "book withdraw keys"
  end            | "book end"
  status         | "book status"
}

test "two commands at once act as if one ran after the other" (
  first: Concurrent,
  second: Concurrent,
) with scenarios {
  with_book(
    example,
    ["start", "stoppage timeout"],
    () => check_concurrent(first.arguments, second.arguments),
  )
}

test "a cued announcement is withdrawn before or after another command" (other: Concurrent)
    with scenarios {
  with_book(
    example,
    ["start", "announce keys 5", "stoppage timeout"],
    () => check_concurrent("book withdraw keys", other.arguments),
  )
}

test "whatever fails, a break is recorded whole or not at all" with scenarios {
  with_book(example, ["start", "stoppage timeout"], () => check_all_or_nothing("book resume 47"))
}

test "whatever fails, a cue is dropped or the book is as it was" with scenarios {
  with_book(example, ["start", "stoppage timeout"], () => check_all_or_nothing("book drop 10"))
}

test "whatever fails, an announcement is withdrawn or the book is as it was" with scenarios {
  with_book(
    example,
    ["start", "announce keys 5", "stoppage timeout"],
    () => check_all_or_nothing("book withdraw keys"),
  )
}
