import ./sample_files { SampleFile }

const sample = """
  load Dock  # A comment.
  move 3
  soak Rinse 10.5

  move 4
  unload Dock
  empty Rinse Dock Spare
  Rinse 0 2 9
  Dock 1 0 9
  Spare 9 9 0
  """

// What the reader says once a part of the sample is replaced.
fn complaint(part: Str, replacement: Str) -> Text {
  _ = parse(sample.replace(part, replacement)) catch e { return "{e.line_number}: {e.message}" }
  "accepted"
}

test "reads the route and the table, whose rows are where the hoist starts" {
  read = parse(each("", "\u{feff}") + sample.replace("\n", each("\n", "\r\n"))).line
  expect read.stations == ["Rinse", "Dock", "Spare"]
  expect read.moves == [
    Move { from: 1, to: 0, start: 0, end: 3_000_000 },
    Move { from: 0, to: 1, start: 13_500_000, end: 17_500_000 },
  ]
  expect read.travel(0, 0) == 2_000_000 and read.travel(1, 1) == 1_000_000
}

test "a mistake in the route is reported with its line" {
  expect complaint(sample, "") == "1: the file ends before `load STATION`"
  expect complaint("load Dock  #", "lode Dock #") == "1: expected `load STATION`"
  expect complaint("move 3", "move") == "2: expected `move TIME`"
  expect complaint("move 3", "move 0") == "2: a move has to take some time"
  expect complaint("move 3", "move -3")
    == "2: `-3` isn't a time from 0 to 1000000000 with at most 6 decimal places"
  expect complaint("10.5", "999999998") == "3: the route takes longer than 1000000000"
  expect complaint("10.5", "10 5") == "3: expected `soak TANK TIME` or `unload STATION`"
  expect complaint("soak Rinse", "soak Rins") == "3: Rins isn't in the table of empty travel times"
  expect complaint("soak Rinse", "soak \u{1b}") == "3: there's a control character here"
  expect complaint("load Dock  #", "load Rinse #")
    == "3: Rinse loads or unloads, so it can't also be a tank"
  expect complaint("unload Dock", "unload Rinse")
    == "3: Rinse loads or unloads, so it can't also be a tank"
}

test "a window gives a soak its least and its most, even if they're the same" {
  windowed = parse(sample.replace("10.5", "10.5 to 12"))
  expect windowed == Recipe { line: parse(sample).line, most: [12_000_000], has_windows: true }
  expect parse(sample).most == [10_500_000] and not parse(sample).has_windows
  expect parse(sample.replace("10.5", "10.5 to 10.5"))
    == Recipe { ..parse(sample), has_windows: true }
}

test "a tank may be called `to`" {
  expect not parse(sample.replace("Rinse", "to")).has_windows
  expect parse(sample.replace("Rinse", "to").replace("10.5", "0 to 1")).most == [1_000_000]
}

test "a mistake in a window is reported with its line" {
  expect complaint("10.5", "10.5 to 10.499999") == "3: a soak's most can't be below its least"
  expect complaint("10.5", each("10 to", "to 12", "10 to 12 14", "10 12 to", "1 to 2 to 3"))
    == "3: expected `soak TANK LEAST to MOST`"
  expect complaint("10.5", each("10 - 12", "10 TO 12", "10 to12"))
    == "3: expected `soak TANK TIME` or `unload STATION`"
  expect complaint("10.5", each("25/2 to 13", "10 to 25/2"))
    == "3: `25/2` isn't a time from 0 to 1000000000 with at most 6 decimal places"
  expect complaint("move 3", "move 3 to 4") == "2: expected `move TIME`"
}

test "the route's limit counts a soak at its most" {
  expect complaint("10.5", "1 to 999999993") == "accepted"
  expect complaint("10.5", "1 to 999999993.000001") == "5: the route takes longer than 1000000000"
  expect complaint("10.5", "1 to 999999998") == "3: the route takes longer than 1000000000"
}

test "a mistake in the table is reported with its line" {
  expect complaint("empty", "move") == "7: expected `empty` and the names of the stations"
  expect complaint("Dock Spare", "Dock Dock") == "7: Dock has two columns"
  expect complaint("Rinse 0 2 9", "Rinse 0 2") == "8: expected `Rinse` and 3 times"
  expect complaint("Rinse 0 2 9", "Dock 0 2 9") == "8: expected `Rinse` and 3 times"
  expect complaint("Dock 1 0", "Dock 1 1") == "9: the time from Dock to itself has to be 0"
  expect complaint("\nSpare 9 9 0", "") == "9: the file ends before the row for Spare"
  expect complaint("9 9 0", "9 9 0\nmove 1") == "11: expected nothing after the table's last row"
  expect complaint("Rinse 0 2", "Rinse 0 20")
    == "8: empty travel from Rinse to Dock takes 20, but the hoist could get there in 4 by way of move 2"
}

type Slip = first_word_misspelled | word_added | word_left_out

test "any row with a wrong first word, or a word too many or too few, is refused" (
  file: SampleFile,
  slip: Slip,
) {
  rows: List<Text> = file.text().lines().map(row => "{row}")
  for at, row in rows {
    var mistyped = copy rows
    mistyped[at] = match slip {
      :first_word_misspelled => "x{row}"
      :word_added => "{row} 1"
      :word_left_out => "{row.cut_last(' ').0}"
    }

    // A header with the wrong number of stations only shows in the row below it.
    is_seen_below = row.starts_with("empty ") and slip is not :first_word_misspelled
    expect refused_line(mistyped.join("\n")) == if is_seen_below { at + 2 } else { at + 1 }
  }
}

fn refused_line(text: Str) -> Int? {
  _ = parse(text) catch e { return e.line_number }
  none
}

test "a damaged file is read or refused, and never crashes the reader" (position: u16, byte: u8?) {
  var bytes = copy sample.bytes
  at = Int(position) % bytes.size
  if byte is some(new_byte) { bytes[at] = new_byte } else { bytes.truncate(at) }
  _ = parse(bytes.utf8_lossy()) catch e {
    expect 1 <= e.line_number <= 11
    return
  }
}

// Every way that some editor ends a row.
table Ending          | text: Str {
  line_feed           | "\n"
  windows             | "\r\n"
  carriage_return     | "\r"
  vertical_tab        | "\u{b}"
  form_feed           | "\u{c}"
  next_line           | "\u{85}"
  line_separator      | "\u{2028}"
  paragraph_separator | "\u{2029}"
}

// Some neighboring rows get a comment and another ending, as if they were pasted in.
test "a file is refused, or is read as the rows that an editor shows" (
  file: SampleFile,
  ending: Ending,
  comment: Bool,
) {
  rows = file.text().lines().map(row => "{row}")
  meant = parse(file.text())
  for first in 0..rows.size {
    for count in 1..=3 {
      var text = ""
      for at, row in rows {
        text.add(row)
        if at == first or comment { text.add(" # note") }
        text.add(if first <= at < first + count { ending.text } else { "\n" })
      }

      read = parse(text) catch _ { continue }
      expect read == meant
    }
  }
}

test "a comment is refused just when more text follows a line break in it" {
  breaks = ["\r", "\u{b}", "\u{c}", "\u{85}", "\u{2028}", "\u{2029}"]
  blanks = [" ", "\t"]
  texts = ["x", "#", "é", "\u{a0}", "\u{0}", "\u{2027}"]
  all: List<Text> = breaks.map(c => "{c}") + blanks.map(c => "{c}") + texts.map(c => "{c}")
  (row, line_number) = each(("move 3", 2), ("10.5\n", 4), ("9 9 0", 10))
  for a in all {
    for b in all {
      for c in all {
        hides_text =
          (breaks.has(a) and (texts.has(b) or texts.has(c))) or (breaks.has(b) and texts.has(c))
        expect refused_line(sample.replace(row, "{row}#{a}{b}{c}"))
          == if hides_text { line_number } else { none }
      }
    }
  }
}
