// The ways that a decision may spell each speaker, and the one that uncertain.csv gives.
import ./decisions { Decision }
import ./list_form
import ./naming { Names }
import ./records { Segment }

// Each spelling, and the speaker that it means, as the speakers file names them.
type Meanings = Map<Text, Text>

pub type Spellings {
  original: Meanings,      // the names in the speakers file
  shown: Meanings,         // the names that are shown, which --name may have changed
  qualified: Meanings,     // each "NEW (was OLD)" that the list needs
  cells: Map<Text, Text>,  // each speaker, and the spelling that the list gives
}

pub fn Spellings.new(segments: [Segment], names: Names) -> Spellings {
  proved require names.are_for(segments)
  claim every spelling: Text {
    if result.speaker_for(spelling) is some(speaker) { naming.is_speaker(speaker, segments) }
  }

  // Whatever a decision could say without --name still means the same person.
  claim every spelling, speaker in original_meanings(segments) {
    result.speaker_for(spelling) == speaker
  }

  var spellings = Spellings {
    original: original_meanings(segments),
    shown: shown_meanings(names),
    qualified: Meanings(),
    cells: Map(),
  }

  for speaker, name in names.shown {
    invariant every _, each in spellings.qualified { names.shown.has(each) }

    is_misread = name != speaker and not spellings.reads_back(name, speaker)
    cell = if is_misread { spellings.add_qualified(name, speaker) } else { name }
    spellings.cells[speaker] = cell
  }

  spellings
}

// The speakers file's names come first, so a new name never takes a word from its old speaker.
pub fn Spellings.speaker_for(self, spelling: Str) -> read Text? {
  @original.get(spelling) else @shown.get(spelling) else @qualified.get(spelling)
}

// Returns a decision as the list gives it.
pub fn Spellings.cell_for(self, decision: Decision) -> Str {
  :speaker(speaker) = decision else return list_form.cannot_tell_mark
  @cells.get(speaker) else panic("every speaker is in the speakers file")
}

// Says whether this name, once it's in the list, would be read as this speaker.
fn Spellings.reads_back(self, name: Str, speaker: Text) -> Bool {
  name != list_form.cannot_tell_mark and @speaker_for(list_form.escaped(name)) == speaker
}

// Gives the speaker a spelling that means nobody else, even once it's escaped, and returns it.
fn Spellings.add_qualified(edit self, name: Str, speaker: Text) -> Text {
  var cell: Text = name
  while @speaker_for(cell) is not none or @speaker_for(list_form.escaped(cell)) is not none {
    cell.add(" (was {speaker})")
  }

  @qualified[cell] = speaker
  @qualified[list_form.escaped(cell)] = speaker
  cell
}

fn original_meanings(segments: [Segment]) -> Meanings {
  claim every _, speaker in result { naming.is_speaker(speaker, segments) }

  with_escaped(Map.of(segments, segment => (segment.speaker, segment.speaker)))
}

fn shown_meanings(names: Names) -> Meanings {
  claim every _, speaker in result { names.shown.has(speaker) }

  with_escaped(Map.of_pairs(names.shown.map((speaker, name) => (name, speaker))))
}

// Adds each name as the list has it. If that's also another's plain name, the list's meaning wins,
// so that a list always reads back as it was meant.
fn with_escaped(plain: Meanings) -> Meanings {
  claim every _, speaker in result {
    any _, each in plain { each == speaker }
  }

  var meanings = plain
  for name, speaker in plain { meanings[list_form.escaped(name)] = speaker }
  meanings
}
