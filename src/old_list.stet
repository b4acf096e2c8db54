// Reads the uncertain.csv that's already in the folder, to find what replacing it would lose.
import unicode
import ./decisions_file
import ./list_form
import ./records { Invalid, Table }

// A row that has a decision. `line` is in the list, and `word_line` is in the words file.
pub data DecidedRow { line: Int, word_line: Int }

// Reads which words an earlier list decides. Refuses one that has anything outside the program's
// own columns, since replacing it would lose that.
pub fn read(text: Str) -> List<DecidedRow> {
  if unicode.trim(text.trim_prefix("\u{feff}")).is_empty() { return [] }
  needed = list_form.columns.filter(name => name != "decision").map(name => name[..])
  table = Table.new(text, needed)
  header = table.header
  if not header.has_only(list_form.columns) {
    fail Invalid {
      line: header.line,
      message: "the header has a column that the program doesn't write",
    }
  }

  // A spreadsheet that splits at tabs takes each line for one cell. A column that's typed beside
  // that with no heading adds only a tab to the header, which passes for padding.
  if not header.text.trim().has('\t')
      and table.lines.find_where(each => each.trim().has('\t')) is some(index) {
    fail Invalid { line: index + 1, message: "a tab gives a row more cells than the header" }
  }

  has_decisions = header.has("decision")
  var rows = List<DecidedRow>()
  table.for_each_row(row => {
    if has_decisions and not row.is_blank("decision") {
      rows.push(DecidedRow { line: row.line, word_line: decisions_file.read_word_line(row) })
    }
  })

  rows
}
