// What staff decide, on listening, about who said a word.
import unicode
import ./attribution { Spoken, Voice }
import ./list_form
import ./naming { Names }
import ./records { Invalid, Row, Segment, Table, Word }

pub type Decision = speaker(Text) | cannot_tell

// Each decided word's line in the words file, and its decision.
pub type Decisions = Map<Int, Decision>

// `speakers` says who is meant by each thing that a decision may say, and `cells` says which of
// those the list gives for each speaker.
pub type Spellings { speakers: Map<Text, Text>, cells: Map<Text, Text> }

// Reads a decisions file, and refuses it at the first row that doesn't fit the interview.
pub fn read(text: Str, words: [Word], segments: [Segment], names: Names) -> Decisions {
  proved require names.are_for(segments)

  // A typo can't invent a word or a person.
  claim if succeeds { are_known(result, words, segments) }

  positions = Map.of_pairs(List.filled_by(words.size, at => (words[at].line, at)))
  spellings = Spellings.new(segments, names)
  var decided = Decisions(), first_rows = Map<Int, Int>()
  Table.new(text, ["line", "word", "decision"]).for_each_row(row => {
    invariant are_known(decided, words, segments)

    if row.is_blank("decision") { return }
    at = positions.get(read_line(row))
      else fail Invalid { line: row.line, message: "line isn't the line of a word" }
    word = words[at]
    if not fits(row.read_cell("word"), word) {
      fail Invalid { line: row.line, message: "word isn't what the words file has on that line" }
    }

    decision = read_decision(row, spellings)
    first_row = first_rows.get_or_insert(word.line, row.line)
    if decided.get_or_insert(word.line, decision) != decision {
      fail Invalid { line: row.line, message: "line {first_row} decides this word differently" }
    }
  })

  decided
}

spec fn are_known(decided: Decisions, words: [Word], segments: [Segment]) -> Bool {
  every line, decision in decided {
    (any word in words { word.line == line })
      and if decision is :speaker(name) {
        any segment in segments { segment.speaker == name }
      }
  }
}

// A row of an earlier list that has a decision. `row` is its own line, and `line` is its word's.
pub data Listed { row: Int, line: Int }

// Reads which words an earlier list decides. Refuses one that has anything outside the program's
// own columns, since replacing it would lose that.
pub fn read_listed(text: Str) -> List<Listed> {
  if unicode.trim(text.trim_prefix("\u{feff}")).is_empty() { return [] }
  needed = list_form.columns.filter(name => name != "decision").map(name => name[..])
  table = Table.new(text, needed)
  header = table.header
  if not header.has_only(list_form.columns) {
    fail Invalid {
      line: header.line,
      message: "the header has a column that the program doesn't write",
    }
  }

  // A spreadsheet that splits at tabs takes each line for one cell. A column that's typed beside
  // that with no heading adds only a tab to the header, which passes for padding.
  if not header.text.trim().has('\t')
      and table.lines.find_where(each => each.trim().has('\t')) is some(index) {
    fail Invalid { line: index + 1, message: "a tab gives a row more cells than the header" }
  }

  has_decisions = header.has("decision")
  var listed = List<Listed>()
  table.for_each_row(row => {
    if has_decisions and not row.is_blank("decision") {
      listed.push(Listed { row: row.line, line: read_line(row) })
    }
  })

  listed
}

fn read_line(row: Row) -> Int {
  row.read_cell("line").parse_digits(10)
    else fail Invalid { line: row.line, message: "line isn't the line of a word" }
}

fn fits(cell: Str, word: Word) -> Bool {
  cell == word.text or cell == list_form.masked_word or cell == list_form.escaped(word.text)
}

fn read_decision(row: Row, spellings: Spellings) -> Decision {
  cell = row.read_cell("decision")
  if cell == list_form.cannot_tell_mark { return :cannot_tell }
  name = spellings.speakers.get(unicode.nfc(cell)) else fail Invalid {
    line: row.line,
    message: "decision must be ? or a name that's in the speakers file or given by --name",
  }

  :speaker(name)
}

// A spelling keeps its first meaning, so a new name never takes a word from its old speaker.
pub fn Spellings.new(segments: [Segment], names: Names) -> Spellings {
  proved require names.are_for(segments)
  claim every _, speaker in result.speakers { naming.is_speaker(speaker, segments) }

  // Whatever a decision could say without --name still means the same person.
  claim every spelling, speaker in names_by_spelling(segments) {
    result.speakers.get(spelling) == speaker
  }

  var speakers = names_by_spelling(segments), cells = Map<Text, Text>()
  for speaker, name in names.shown { _ = speakers.get_or_insert(list_form.escaped(name), speaker) }

  for speaker, name in names.shown { _ = speakers.get_or_insert(name, speaker) }
  for speaker, name in names.shown {
    // A list must read back as it was meant, so it can't give a name that means something else.
    var cell = name
    is_misread =
      name == list_form.cannot_tell_mark or speakers.get(list_form.escaped(name)) != speaker
    if is_misread and name != speaker {
      while speakers.has(cell) or speakers.has(list_form.escaped(cell)) {
        cell.add(" (was {speaker})")
      }

      speakers[cell] = speaker
      speakers[list_form.escaped(cell)] = speaker
    }

    cells[speaker] = cell
  }

  Spellings { speakers, cells }
}

// Returns a decision as the list gives it.
pub fn Spellings.cell_for(self, decision: Decision) -> Str {
  :speaker(speaker) = decision else return list_form.cannot_tell_mark
  @cells.get(speaker) else panic("every speaker is in the speakers file")
}

// If two names share a spelling, the list's wins, so that a list always reads back as it was meant.
fn names_by_spelling(segments: [Segment]) -> Map<Text, Text> {
  claim every _, name in result {
    any segment in segments { segment.speaker == name }
  }

  var names = Map.of(segments, segment => (segment.speaker, segment.speaker))
  for name in names.keys() { names[list_form.escaped(name)] = name }
  names
}

// Returns the same words, with the voices that they have once the decisions are made.
pub fn apply(take words: List<Spoken>, decided: Decisions) -> List<Spoken> {
  // No word's text, time or place changes, and so neither does whether it's closed.
  claim result.size == (old words).size
  claim every at in 0..result.size { result[at].word == (old words)[at].word }

  // A word's voice follows from its own decision, and from no other.
  claim every at in 0..result.size {
    follows(result[at].voice, (old words)[at].voice, decided.get(result[at].word.line))
  }

  for edit spoken in words {
    match decided.get(spoken.word.line) else continue {
      :speaker(name) => spoken.voice = :certain(name)
      :cannot_tell => if spoken.voice is :certain(_) { spoken.voice = :unclear }
    }
  }

  words
}

spec fn follows(after: Voice, before: Voice, decision: Decision?) -> Bool {
  match (decision, before) {
    (some(:speaker(name)), _) => after == :certain(name)
    (some(:cannot_tell), :certain(_)) => after is :unclear
    else => after == before
  }
}

// However the decisions on other words differ, a word comes out the same.
pub proof fn others_dont_matter(words: List<Spoken>, one: Decisions, other: Decisions, at: Int) {
  require 0 <= at < words.size
  require one.get(words[at].word.line) == other.get(words[at].word.line)
  claim apply(words, one)[at] == apply(words, other)[at]
}
