// The form of uncertain.csv, which the code that writes it shares with the code that reads it back.
import csv

pub const columns: List<Text> = ["line", "start", "end", "word", "reason", "speakers", "decision"]

// What the list shows in place of a closed word.
pub const masked_word = "[closed]"

// The decision cell for "listened, and can't tell".
pub const cannot_tell_mark = "?"

pub fn new_writer() -> csv.Writer { csv.Writer.for_people(',', line_ending: :lf) }

// Returns a word or a name as the list has it, with a ' before whatever could run as a formula.
pub fn escaped(text: Str) -> Text {
  var writer = new_writer()
  writer.write_row(["", text])
  rows = csv.rows(writer.take_text(), ',') catch _ { panic("a written row can be read") }
  rows[0][1]
}
