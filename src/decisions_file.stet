// Reads the file that --decisions names, which is usually a filled-in copy of uncertain.csv.
import unicode
import ./decisions { Decision, Decisions }
import ./list_form
import ./naming { Names }
import ./records { Invalid, Row, Segment, Table, Word }
import ./spellings { Spellings }

// Reads a decisions file, and refuses it at the first row that doesn't fit the interview.
pub fn read(text: Str, words: [Word], segments: [Segment], names: Names) -> Decisions {
  proved require names.are_for(segments)

  // A typo can't invent a word or a person.
  claim if succeeds { are_known(result, words, segments) }

  positions = Map.of_pairs(List.filled_by(words.size, at => (words[at].line, at)))
  spellings = Spellings.new(segments, names)
  var decided = Decisions(), first_rows = Map<Int, Int>()
  Table.new(text, ["line", "word", "decision"]).for_each_row(row => {
    invariant are_known(decided, words, segments)

    if row.is_blank("decision") { return }
    at = positions.get(read_word_line(row))
      else fail Invalid { line: row.line, message: "line isn't the line of a word" }
    word = words[at]
    if not fits(row.read_cell("word"), word) {
      fail Invalid { line: row.line, message: "word isn't what the words file has on that line" }
    }

    decision = read_decision(row, spellings)
    first_row = first_rows.get_or_insert(word.line, row.line)
    if decided.get_or_insert(word.line, decision) != decision {
      fail Invalid { line: row.line, message: "line {first_row} decides this word differently" }
    }
  })

  decided
}

spec fn are_known(decided: Decisions, words: [Word], segments: [Segment]) -> Bool {
  every line, decision in decided {
    (any word in words { word.line == line })
      and if decision is :speaker(name) { naming.is_speaker(name, segments) }
  }
}

// Reads the line that a row's word has in the words file.
pub fn read_word_line(row: Row) -> Int {
  row.read_cell("line").parse_digits(10)
    else fail Invalid { line: row.line, message: "line isn't the line of a word" }
}

fn fits(cell: Str, word: Word) -> Bool {
  cell == word.text or cell == list_form.masked_word or cell == list_form.escaped(word.text)
}

fn read_decision(row: Row, spellings: Spellings) -> Decision {
  cell = row.read_cell("decision")
  if cell == list_form.cannot_tell_mark { return :cannot_tell }
  name = spellings.speaker_for(unicode.nfc(cell)) else fail Invalid {
    line: row.line,
    message: "decision must be ? or a name that's in the speakers file or given by --name",
  }

  :speaker(name)
}
