// How `load` reads its input, and the counts that it prints.
import server/scenarios { CommandResult, move_clock, run_command }
import ./helpers/commands { in_seconds, output }
import ./helpers/generated { ModelBay, ModelObservations }
import ./helpers/stores { with_stopped_clock, with_store }

test "a load stores each line, but for those that have already expired" with scenarios {
  with_store(() => {
    input = "A1 filled 1d\r\n\nA1 emptied 2d\nA1 filled 1h 2027-01-01T00:00:00Z\nA1 filled 1h\n"
    expect output("load", input) == "added 3 events, and left out 1 that had already expired\n"
    expect in_seconds(output("history A1")).lines() == [
      "2027-03-01T09:00:00Z A1 filled expires 2027-03-02T09:00:00Z",
      "2027-03-01T09:00:00Z A1 emptied expires 2027-03-03T09:00:00Z",
      "2027-03-01T09:00:00Z A1 filled expires 2027-03-01T10:00:00Z",
    ]
    expect output("load", "") == "added 0 events, and left out 0 that had already expired\n"
  })
}

test "one bad line stops a whole load" with scenarios {
  with_store(() => {
    bad_line = each("A1 parked 1h", "A1 filled 1h 2099-01-01T00:00:00Z")
    refused = run_command("db load", input: "A1 filled 1h\n\n{bad_line}\n")
    expect refused.exit_code == 2 and refused.stderr.starts_with("baystore: line 3: ")
    expect output("history A1") == ""
  })
}

test "a load's count can be compared with a count of its lines" with scenarios {
  with_store(() => {
    input = "B filled 1d\n".repeat(1000) + "B emptied 1d 2020-01-01T06:00:00Z\n"
    expect output("load", input) == "added 1000 events, and left out 1 that had already expired\n"
  })
}

test "every count is written in plain digits, whatever its size" with scenarios {
  set_time_limit(120s)
  with_stopped_clock(start => {
    (count, s) = each((0, "s"), (1, ""), (2, "s"), (1200, "s"))

    // Each event that's kept has a bay and a bucket of its own.
    lines = List.filled_by(count, i => "L{i} filled {i + 2}h\nL{i} emptied 1h {start - 1h}\n")
    expect output("load", lines.join(""))
      == "added {count} event{s}, and left out {count} that had already expired\n"
    move_clock(1s)
    expect output("bays").ends_with("{count} filled, 0 empty, 0 unknown\n")
    expect output("use --from {start}").ends_with(
      "all bays: stays {count} filled {count}s empty 0s unknown 0s\npeak {count} at {start}\n"
    )
    move_clock(1200 * 24h)
    expect run_command("db purge").stderr.ends_with(" pass --max-leap 1201d\n")
    expect output("purge --max-leap 1201d").starts_with("purged {count} bucket{s} up to ")
  })
}

test "two files that begin with byte-order marks can be loaded together" with scenarios {
  with_store(() => {
    _ = output("load", "\u{feff}A1 filled 1d\r\n\u{feff}A1 emptied 1d\r\n")
    expect output("history A1").lines().size == 2
  })
}

test "white space and byte-order marks are skipped at the start of a line, and not in a name"
    with scenarios {
  with_store(() => {
    lines = [
      "\u{feff}A1 filled 100y 2020-01-01T06:00:00Z\r",
      " \u{feff}A1 emptied 100y 2020-01-01T07:00:00Z\r",
      "\u{feff}\t\u{feff} \u{feff}\u{feff} A1 filled 100y 2020-01-01T08:00:00Z",
      "\r\u{feff}A1 emptied 100y 2020-01-01T10:00:00Z",
      " \u{feff}A\u{feff}1 filled 100y 2020-01-01T09:00:00Z",
      " \u{feff} ",
    ]
    expect output("load", lines.join("\n"))
      == "added 5 events, and left out 0 that had already expired\n"

    for (rest, number) in [
      (" \u{feff} filled 100y 2020-01-01T12:00:00Z\n", 2),
      (" \u{feff}\n \u{feff}A1 emptied 100y", 3),
    ] {
      refused = run_command("db load", input: "A1 filled 100y 2020-01-01T11:00:00Z\n{rest}")
      expect refused.exit_code == 2 and refused.stdout == ""
      expect refused.stderr.starts_with("baystore: line {number}: ")
    }

    expect output("history A1").lines() == [
      "2020-01-01T06:00:00.000Z A1 filled expires 2119-12-08T06:00:00.000Z",
      "2020-01-01T07:00:00.000Z A1 emptied expires 2119-12-08T07:00:00.000Z",
      "2020-01-01T08:00:00.000Z A1 filled expires 2119-12-08T08:00:00.000Z",
      "2020-01-01T10:00:00.000Z A1 emptied expires 2119-12-08T10:00:00.000Z",
    ]
    expect output("bays").lines() == [
      "A1 empty since 2020-01-01T10:00:00.000Z",
      "A\u{feff}1 filled since 2020-01-01T09:00:00.000Z",
      "1 filled, 1 empty, 0 unknown",
    ]
  })
}

test "a stored event keeps a name that begins with a byte-order mark" with scenarios {
  with_store(() => {
    added = output("add \u{feff}A1 filled 1d")
    expect "added {output("history \u{feff}A1")}" == added and output("history A1") == ""
  })
}

test "spaces and byte-order marks alone are blank, and need no line ending" with scenarios {
  with_store(() => {
    blank = each("\u{feff}  ", "  \u{feff}", "\u{feff} \u{feff}\t", "\r")
    input = "A1 filled 100y 2020-01-01T06:00:00Z\r\n{blank}\nA1 emptied 36500d 2020-01-01T08:00:00Z\r\n{blank}"
    expect output("load", input) == "added 2 events, and left out 0 that had already expired\n"
    expect output("history A1").lines() == [
      "2020-01-01T06:00:00.000Z A1 filled expires 2119-12-08T06:00:00.000Z",
      "2020-01-01T08:00:00.000Z A1 emptied expires 2119-12-08T08:00:00.000Z",
    ]
  })
}

test "a load whose last line was cut off stores nothing" with scenarios {
  with_store(() => {
    expect run_command("db load", input: "A1 filled 100y 2020-01-01T05:00:00Z\n\nA1 emptied 1d")
      == CommandResult {
        exit_code: 2,
        stderr: "baystore: line 3: it has no line ending, so it may have been cut off\n",
      }

    expect output("history A1") == ""
  })
}

table Filler      | text: Str {
  mark            | "\u{feff}"
  space           | " "
  tab             | "\t"
  form_feed       | "\u{c}"
  carriage_return | "\r"
  line_feed       | "\n"
}

type Padding = List<Filler> where it.size <= 4

fn written(padding: Padding) -> Text { padding.map(filler => filler.text).join("") }

// `before` begins each observation's line, and `after` follows the last line ending.
data InputFile { before: Padding, has_crlf: Bool, observations: ModelObservations, after: Padding }
type InputFiles = List<InputFile> where it.size <= 3

fn InputFile.contents(self, now: Moment) -> Text {
  line_end = if @has_crlf { "\r\n" } else { "\n" }
  lines =
    @observations.map(observation => "{written(@before)}{observation.words(now, "")}{line_end}")
  lines.join("") + written(@after)
}

test "loading files joined together stores what loading each in turn does" (files: InputFiles)
    with scenarios {
  with_stopped_clock(start => {
    _ = output("init", store: "joined")
    inputs = files.map(file => file.contents(start))
    for input in inputs { _ = output("load", input) }
    _ = output("load", inputs.join(""), store: "joined")
    for bay in ModelBay.all {
      expect output("history {bay.name}", store: "joined") == output("history {bay.name}")
    }

    // Neither way makes a bay that only looks like one of those.
    expect output("bays", store: "joined") == output("bays") and output("bays").is_ascii()
  })
}

test "wherever its input is cut, a load stores whole lines or nothing" (
  files: InputFiles,
  position: u16,
) with scenarios {
  with_stopped_clock(start => {
    whole = files.map(file => file.contents(start)).join("")
    input = whole.bytes[..Int(position) % (whole.size + 1)]
    whole_lines = input[..input.find_last('\n').map(at => at + 1) else 0]
    is_cut = not input[whole_lines.size..].replace("\u{feff}", "").trim().is_empty()

    loaded = run_command("db load", input: input)
    _ = output("init", store: "other")
    if is_cut {
      number = whole_lines.count(byte => byte == '\n') + 1
      expect loaded.exit_code == 2
      expect loaded.stderr.starts_with("baystore: line {number}: it has no line ending")
    } else {
      expect loaded.exit_code == 0 and loaded == run_command("other load", input: whole_lines)
    }

    for bay in ModelBay.all {
      expect output("history {bay.name}") == output("history {bay.name}", store: "other")
    }
  })
}
