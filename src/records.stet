// Reads the three input files. Each is a CSV table with a start, an end and one column of its own.
import csv
import time
import unicode
import ./timing { Span, Time }

// `line` is where the record is in its file, so that a person can find it.
pub data Word { span: Span, text: Text, line: Int }

// A stretch in which one person was speaking.
pub data Segment { span: Span, speaker: Text }

// A passage that the narrator asked to keep closed.
pub data Passage { span: Span, until: time.Date, line: Int } where span.start < span.end

// The message never quotes a cell, which might hold a closed word.
pub data Invalid { line: Int, message: Text }

// A row that has a valid span, and something in its file's own column.
data Row { span: Span, value: Text, line: Int }

pub fn read_words(text: Str) -> List<Word> {
  read_rows(text, "word").map(row => Word { span: row.span, text: row.value, line: row.line })
}

// An é may be stored as one character or two, and that mustn't make two people of one.
pub fn read_segments(text: Str) -> List<Segment> {
  read_rows(text, "speaker").map(row => Segment { span: row.span, speaker: unicode.nfc(row.value) })
}

pub fn read_passages(text: Str) -> List<Passage> {
  read_rows(text, "until").map(row => {
    line = row.line
    until = time.Date.parse(row.value)
      else fail Invalid { line, message: "until must be a date, such as 2040-12-31" }
    if row.span.length() == 0 { fail Invalid { line, message: "end must be after start" } }
    Passage { span: row.span, until, line }
  })
}

fn read_rows(text: Str, column: Str) -> List<Row> {
  parse_table(text, column) catch csv.ParseError(e) {
    fail Invalid { line: e.line, message: "{e.kind.message()}" }
  }
}

fn parse_table(text: Str, column: Str) -> List<Row> {
  separator = csv.guess_separator(text)
  var reader = csv.named_reader(text, separator)
  check_one_line(reader.names, 1)
  reader.rename_columns(name => name.trim().lower_ascii())
  for name in ["start", "end", column] {
    if not reader.names.any(heading => heading == name) {
      fail Invalid { line: 1, message: "the header must name the columns start, end and {column}" }
    }
  }

  // French spreadsheets write 1,5 and separate cells by semicolons. Elsewhere, 1,500 is ambiguous.
  has_decimal_commas = separator == ';'
  var rows = List<Row>()
  while reader.next() {
    check_one_line(reader.row, reader.line)
    if reader.row.all(cell => cell.is_blank()) { continue }

    start = read_time(reader, "start", has_decimal_commas)
    end = read_time(reader, "end", has_decimal_commas)
    if end < start {
      fail Invalid { line: reader.line, message: "end is before start" }
    }

    rows.push(Row {
      span: Span { start, end },
      value: read_cell(reader, column),
      line: reader.line,
    })
  }

  rows
}

// Two stray quotes make one cell of all the rows between them. That's valid CSV, but it would drop
// a closed passage, or give closed words the time of an open one.
fn check_one_line(cells: [Text], line: Int) {
  if cells.any(cell => cell.has('\n') or cell.has('\r')) {
    fail Invalid { line, message: "a quoted cell runs past the end of the line" }
  }
}

fn read_cell(reader: csv.Reader, column: Str) -> Text {
  cell = unicode.trim(reader.get(column) else panic("the header has this column"))
  if cell.is_empty() {
    fail Invalid { line: reader.line, message: "{column} is blank" }
  }

  for char in cell.chars {
    if Int(char) is 0..=0x1f | 0x7f..=0x9f | 0x2028 | 0x2029 {
      fail Invalid { line: reader.line, message: "{column} has a control character" }
    }
  }

  cell
}

fn read_time(reader: csv.Reader, column: Str, has_decimal_commas: Bool) -> Time {
  cell = read_cell(reader, column)
  timing.parse(if has_decimal_commas { cell.replace(",", ".") } else { cell }) else fail Invalid {
    line: reader.line,
    message: "{column} must be a time, such as 83.25 or 1:23.25",
  }
}
