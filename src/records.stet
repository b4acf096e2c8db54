// Reads CSV tables. Each of an interview's three files has a start, an end and a column of its own.
import csv
import time
import unicode
import ./timing { Span, Time }

// `line` is where the record is in its file, so that a person can find it.
pub data Word { span: Span, text: Text, line: Int }

// A stretch in which one person was speaking.
pub data Segment { span: Span, speaker: Text }

// A passage that the narrator asked to keep closed.
pub data Passage { span: Span, until: time.Date, line: Int } where span.start < span.end

// The message never quotes a cell, which might hold a closed word.
pub data Invalid { line: Int, message: Text }

// A file whose header has been read, and whose rows haven't.
pub type Table { pub readonly header: Header, pub readonly lines: List<Str> }

// A file's first line that isn't empty. `names` has each column that's needed, once.
pub type Header {
  pub readonly text: Text,
  pub readonly line: Int,
  separator: csv.Separator,
  names: List<Text>,
}

// A row that has a cell for each of the header's names.
pub type Row { header: read Header, cells: List<Text>, pub readonly line: Int }

// A table whose columns include start, end and `own_column`.
type TimedTable { table: Table, own_column: Str }

// A row that has a valid span, and something in its file's own column.
data TimedRow { span: Span, value: Text, line: Int }

const separators: List<csv.Separator> = [',', ';', '\t', '|']

pub fn read_words(text: Str) -> List<Word> {
  TimedTable.new(text, "word")
    .read_rows()
    .map(row => Word { span: row.span, text: row.value, line: row.line })
}

// A song or a silence may be one long word, but most of an interview's words are short.
pub fn may_be_in_milliseconds(words: [Word]) -> Bool {
  2 * words.count(word => word.span.length() > 30 * timing.second) > words.size
}

// An é may be stored as one character or two, and that mustn't make two people of one.
pub fn read_segments(text: Str) -> List<Segment> {
  TimedTable.new(text, "speaker")
    .read_rows()
    .map(row => Segment { span: row.span, speaker: unicode.nfc(row.value) })
}

pub fn read_passages(text: Str) -> List<Passage> {
  // Every passage has a date, so a header that has none hides no passage.
  claim if succeeds and text.lines().first_where(line => not line.is_empty()) is some(top) {
    is_undated(top.bytes)
  }

  timed = TimedTable.new(text, "until")
  header = timed.table.header

  // A row that's appended to a file with no final newline may pass for more of the header's
  // columns.
  if holds_date(header.text.bytes) {
    fail Invalid {
      line: header.line,
      message: "the header holds a date, so a passage may be on its line. Give each passage a "
        + "line of its own",
    }
  }

  timed.read_rows().map(row => {
    line = row.line
    until = time.Date.parse(row.value)
      else fail Invalid { line, message: "until must be a date, such as 2040-12-31" }
    if row.span.length() == 0 { fail Invalid { line, message: "end must be after start" } }
    Passage { span: row.span, until, line }
  })
}

// Looks for anything of the form 2045-12-31, even if it's no real day or other digits touch it.
fn holds_date(line: [u8]) -> Bool {
  claim result or is_undated(line)

  line.map(byte => if byte.is_digit() { '0' } else { byte }).contains("0000-00-00")
}

spec fn is_undated(line: [u8]) -> Bool {
  every at in 0..line.size - 9 { time.Date.parse(line[at..at + 10]) is none }
}

fn TimedTable.new(text: Str, own_column: Str) -> TimedTable {
  TimedTable { table: Table.new(text, ["start", "end", own_column]), own_column }
}

fn TimedTable.read_rows(self) -> List<TimedRow> {
  var rows = List<TimedRow>()
  @table.for_each_row(row => {
    line = row.line
    start = row.read_time("start")
    end = row.read_time("end")
    if end < start { fail Invalid { line, message: "end is before start" } }
    rows.push(TimedRow { span: Span { start, end }, value: row.read_cell(@own_column), line })
  })

  rows
}

// Refuses a file whose header doesn't have the `needed` columns.
pub fn Table.new(text: Str, needed: [Str]) -> Table {
  lines = text.lines()
  Table { header: read_header(lines, needed), lines }
}

// Visits each row that isn't blank.
//
// Each line is parsed on its own. In plain CSV, two stray quotes make one cell of all the rows
// between them, which would drop a closed passage, or give closed words the time of an open one.
pub fn Table.for_each_row(self, visit: fn(Row) fails Invalid) {
  for index, each in @lines {
    line = index + 1
    if line <= @header.line or each.is_empty() { continue }
    cells = split_cells(each, @header.separator, line)
    if cells.size != @header.names.size {
      fail Invalid { line, message: "a row has a different number of cells than the header" }
    }

    if not cells.all(cell => cell.is_blank()) { visit(Row { header: @header, cells, line }) }
  }
}

// Reads the first line that isn't empty. The separator is the one by which it names the columns,
// whatever the cells hold.
fn read_header(lines: [Str], needed: [Str]) -> Header {
  top = lines.find_where(each => not each.is_empty()) else 0
  text = lines.get(top) else ""
  line = top + 1
  found = separators.first_where(separator => {
    names = read_names(text, separator, line) catch _ { return false }
    needed.all(name => names.has(name))
  })

  // A guess only decides how a bad header's fault is worded.
  separator = found else csv.guess_separator(text)
  names = read_names(text, separator, line)
  for name in needed {
    if not names.has(name) {
      columns = "{needed[..needed.size - 1].join(", ")} and {needed[needed.size - 1]}"
      fail Invalid { line, message: "the header must name the columns {columns}" }
    }

    if names.count(each => each == name) > 1 {
      fail Invalid { line, message: "two columns are named {name}" }
    }
  }

  Header { text, line, separator, names }
}

pub fn Header.has(self, column: Str) -> Bool { @names.has(column) }

// Says whether each of the header's names is one of `columns`, and none is repeated.
pub fn Header.has_only(self, columns: [Text]) -> Bool {
  @names.all(name => columns.has(name) and @names.count(each => each == name) == 1)
}

fn read_names(text: Str, separator: csv.Separator, line: Int) -> List<Text> {
  split_cells(text, separator, line).map(name => name.trim().lower_ascii())
}

fn split_cells(text: Str, separator: csv.Separator, line: Int) -> List<Text> {
  runs_on = "a quoted cell runs past the end of the line"
  var reader = csv.reader_with_blank_lines(text, separator)
  _ = reader.next() catch e {
    fail Invalid {
      line,
      message: if e.kind == :unclosed_quote { runs_on } else { "{e.kind.message()}" },
    }
  }

  if text.has('\r') { fail Invalid { line, message: runs_on } }
  reader.row
}

fn Row.trimmed(self, column: Str) -> Str {
  unicode.trim(@cells[@header.names.find(column) else panic("the header has this column")])
}

pub fn Row.is_blank(self, column: Str) -> Bool { @trimmed(column).is_empty() }

pub fn Row.read_cell(self, column: Str) -> Text {
  cell = @trimmed(column)
  if cell.is_empty() { fail Invalid { line: @line, message: "{column} is blank" } }
  if has_control_char(cell) {
    fail Invalid { line: @line, message: "{column} has a control character" }
  }

  cell
}

pub fn has_control_char(text: Str) -> Bool {
  for char in text.chars {
    if Int(char) is 0..=0x1f | 0x7f..=0x9f | 0x2028 | 0x2029 { return true }
  }

  false
}

fn Row.read_time(self, column: Str) -> Time {
  cell = @read_cell(column)

  // French spreadsheets write 1,5 and separate cells by semicolons. Elsewhere, 1,500 is ambiguous.
  timing.parse(if @header.separator == ';' { cell.replace(",", ".") } else { cell })
    else fail Invalid { line: @line, message: "{column} must be a time, such as 83.25 or 1:23.25" }
}
