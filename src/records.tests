import tasks
import ./helpers { tenths }

test "columns are found by name, and others are ignored" {
  expect read_words("\u{feff}Word, End ,score,START\r\n\" Oui,\",2,0.9,1.5\r\n\r\n,,,\r\nᐃᓄᒃ,2,,2")
    == [
      Word { span: tenths(15, 20), text: "Oui,", line: 2 },
      Word { span: tenths(20, 20), text: "ᐃᓄᒃ", line: 5 },
    ]
}

test "cells may be separated by commas, tabs or semicolons" {
  text = each(
    "start,end,speaker\n0.5,1:00,Thérèse\n",
    "start\tend\tspeaker\n0.5\t60\tThérèse\n",
    "start;end;speaker\n0,5;60,0;Thérèse\n",
  )
  expect read_segments(text) == [Segment { span: tenths(5, 600), speaker: "Thérèse" }]
}

test "a passage has a length and a real date" {
  until = time.Date { year: 2040, month: 2, day: 29 }
  expect read_passages("start,end,until\n1,2,2040-02-29\n")
    == [Passage { span: tenths(10, 20), until, line: 2 }]
  expect read_passages("start,end,until\n").is_empty()
  expect read_passages(
    "start,end,until\n1,2,{each("2041-02-29", "01/02/2040", "2040")}\n"
  ) fails Invalid { line: 2, message: "until must be a date, such as 2040-12-31" }
  expect read_passages("start,end,until\n1,1,2040-01-01\n") fails Invalid {
    line: 2,
    message: "end must be after start",
  }
}

test "an empty file, or another of the three, isn't taken to mean that nothing is closed" {
  expect read_passages(each("", "1,2,2040-01-01\n", "start,end,word\n1,2,yes\n")) fails Invalid {
    line: 1,
    message: "the header must name the columns start, end and until",
  }
}

test "a bad row is refused with its line" {
  (row, message) = each(
    ("2,1,a", "end is before start"),
    ("-1,1,a", "start must be a time, such as 83.25 or 1:23.25"),
    ("1,\"1,500\",a", "end must be a time, such as 83.25 or 1:23.25"),
    (",1,a", "start is blank"),
    ("1,2,\u{a0}", "word is blank"),
    ("1,2,a\u{1b}[2J", "word has a control character"),
  )
  expect read_words("start,end,word\n0,1,fine\n{row}\n") fails Invalid { line: 3, message }
  expect read_words("start,end,word\n0,1,fine\n1,2,well,\n") fails Invalid { line: 3, .. }
}

test "no character that could start a line or steer a terminal gets into a word" {
  char = each("\u{0}", "\t", "\u{1f}", "\u{7f}", "\u{85}", "\u{9f}", "\u{2028}", "\u{2029}")
  expect read_words("start,end,word\n0,1,a{char}b\n") fails Invalid {
    line: 2,
    message: "word has a control character",
  }
}

test "a column that's named twice is refused, and not chosen from" {
  expect read_passages(
    "start,end,until,{each("Until", "start", " END")}\n1,2,2000-01-01,2090-01-01\n"
  ) fails Invalid { line: 1, .. }
}

test "a blank row is ignored, unless it has the wrong number of cells" {
  expect read_words("start,end,word\n{each("", ",,", " , , ")}\n0,1,a\n").size == 1
  expect read_words("start,end,word\n{each(" ", ",")}\n0,1,a\n") fails Invalid { line: 2, .. }
}

test "stray quotes can't swallow rows" {
  message = "a quoted cell runs past the end of the line"
  expect read_words("start,end,word\n0,1,\"Go\n1,2,home\"\n") fails Invalid { line: 2, message }
  expect read_passages(
    "start,end,until,note\n0,1,2040-01-01,\"a\n5,6,2040-01-01,b\"\n"
  ) fails Invalid { line: 2, message }
  expect read_passages("start,end,until,\"note\n5,6,2040-01-01,b\"\n") fails Invalid {
    line: 1,
    message,
  }
}

test "a carriage return can't hide a row either" {
  expect read_passages(
    "start,end,until,note\n0,1,2040-01-01,\"a\r5,6,2040-01-01,b\"\n"
  ) fails Invalid { line: 2, .. }
  expect read_passages("start,end,until,note\r0,1,2040-01-01,a\r") fails Invalid { line: 1, .. }
}

test "a damaged file is read or refused, with no panic or hang" (position: u8, new_byte: u8?) {
  var input = copy "start,end,until,note\n0.5,1:02:03.5,2040-01-01,\"a, b\"\n".bytes
  index = Int(position) % input.size
  if new_byte is some(byte) { input[index] = byte } else { input.truncate(index) }
  text = input.utf8_lossy()
  count = tasks.isolated(
    limits: tasks.Limits { cpu: :total(1s), memory: 1 << 28 },
    () => (read_passages(text) catch Invalid(_) { [] }).size,
  )
  expect count <= 1
}

test "commas in the cells don't hide the separator that the header has" {
  heading = "note (qui, quoi, où, quand, pourquoi)"
  expect read_passages("start;end;until;{heading}\n9;11,5;2045-12-31;a\n").size == 1
  expect read_words(
    "start;end;word\n0,5;1,0;Nous\n1,0;1,5;\"partis\n1,5;2,0;hier\n"
  ) fails Invalid { line: 3, message: "a quoted cell runs past the end of the line" }
}

test "a bad header is refused with its own line" {
  expect read_words("\n\n{each("start,end,wrod", "start,end,word,\"a\nb\"")}\n") fails Invalid {
    line: 3,
    ..,
  }
}

type Few = Int where 0 <= it <= 3
type RowCount = Int where 0 <= it <= 25

table Dialect | separator: Str | point: Str {
  commas      | ","            | "."
  semicolons  | ";"            | ","
  tabs        | "\t"           | "."
}

table Note | text: Str {
  plain    | "note"
  commas   | "a, b, c, d, e, f, g, h"
  semis    | "a; b; c; d; e; f; g; h"
  bars     | "a | b | c | d | e | f | g | h"
}

// A words file as a spreadsheet might save it. Each of `others` is a column's heading and its
// cells.
data Sheet {
  dialect: Dialect,
  empty_lines: Few,
  others: List<(Note, Note)>,
  turned: Few,
  rows: RowCount,
}

fn Sheet.line(self, cells: [Text]) -> Text {
  separator = @dialect.separator
  quoted = cells.map(cell => if cell.contains(separator) { "\"{cell}\"" } else { cell })
  first = @turned % cells.size
  (quoted[first..] + quoted[..first]).join(separator)
}

fn Sheet.lines(self) -> List<Text> {
  var lines: List<Text> = List.filled(@empty_lines, "")
  headings = @others.map(((heading, _)) => "{heading.text}")
  lines.push(@line(["start", "end", "word"] + headings))
  for row in 0..@rows {
    cells: List<Text> = ["{row}{@dialect.point}2", "{row}{@dialect.point}7", "w{row},"]
    lines.push(@line(cells + @others.map(((_, cell)) => "{cell.text}")))
  }

  lines
}

test "a sheet gives its words, whatever else it holds" (sheet: Sheet) {
  expect read_words(sheet.lines().join("\n")) == List.filled_by(sheet.rows, row => Word {
    span: tenths(row * 10 + 2, row * 10 + 7),
    text: "w{row},",
    line: sheet.empty_lines + row + 2,
  })
}

test "a sheet with one damaged line is refused at that line" (sheet: Sheet, row: RowCount) {
  var lines = sheet.lines()
  at = sheet.empty_lines + row % (sheet.rows + 1)
  lines[at] =
    each("\"{lines[at]}", "{lines[at]}\"", lines[at].replace(sheet.dialect.separator, " "))
  expect read_words(lines.join("\n")) fails Invalid { line: at + 1, .. }
}

test "other columns are ignored even if two have one name" {
  expect read_passages("start,end,until,note,Note\n9,11.5,2045-12-31,a,b\n").size == 1
}

// What may stand where a line should end. Some editors show the last four as a new line.
const line_ends: List<Text> = ["\n", "\r\n", "", " ", "\r", "\u{c}", "\u{85}", "\u{2028}"]

// Other columns, with digits that may run into a passage's.
const other_headings: List<Text> = ["note", "", "note 2", "2019-06", "2019-06-1", "20190601"]

type LineEnd = Int where 0 <= it < line_ends.size
type Heading = Int where 0 <= it < other_headings.size
type Year = Int where 0 <= it <= 9999
type Month = Int where 1 <= it <= 12
type DayOfMonth = Int where 1 <= it <= 28

test "whatever ends the header, the passage after it is read or the file is refused there" (
  sheet: Sheet,
  others: List<Heading>,
  line_end: LineEnd,
  date: (Year, Month, DayOfMonth),
) {
  until = time.Date { year: date.0, month: date.1, day: date.2 }
  header = sheet.line(["start", "end", "until"] + others.map(other => other_headings[other]))
  row = sheet.line(["1", "2", "{until}"] + others.map(_ => "family"))
  text = "{"\n".repeat(sheet.empty_lines)}{header}{line_ends[line_end]}{row}\n"
  line = sheet.empty_lines + 1
  if line_ends[line_end].ends_with("\n") {
    expect read_passages(text) == [Passage { span: tenths(10, 20), until, line: line + 1 }]
  } else {
    expect read_passages(text) fails Invalid { line, .. }
  }
}

test "anything of a date's form gets the header refused, even before a bad row" {
  heading =
    each("2045-12-31", "\"asked, 2045-12-31\"", "n12045-12-311", "2045-13-45", "é0000-00-00")
  expect read_passages("start,end,until,{heading}\n1,2\n") fails Invalid { line: 1, .. }
}

test "other digits in that header are fine, and so is a date in another file's" {
  heading = each("note 2", "2045", "2045-12", "045-12-31", "2045-1-31", "2045-12-3", "31/12/2045")
  expect read_passages("start,end,until,{heading}\n1,2,2045-12-31,asked on 2019-06-01\n").size == 1
  expect read_words("start,end,word,checked 2019-06-01\n0,1,a,\n").size == 1
}
