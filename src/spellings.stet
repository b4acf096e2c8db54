// The ways that a decision may spell each speaker, and the one that uncertain.csv gives.
import ./decisions { Decision }
import ./list_form
import ./naming { Names }
import ./records { Segment }

// `speakers` says who is meant by each thing that a decision may say, and `cells` says which of
// those the list gives for each speaker.
pub type Spellings { speakers: Map<Text, Text>, cells: Map<Text, Text> }

// A spelling keeps its first meaning, so a new name never takes a word from its old speaker.
pub fn Spellings.new(segments: [Segment], names: Names) -> Spellings {
  proved require names.are_for(segments)
  claim every _, speaker in result.speakers { naming.is_speaker(speaker, segments) }

  // Whatever a decision could say without --name still means the same person.
  claim every spelling, speaker in names_by_spelling(segments) {
    result.speakers.get(spelling) == speaker
  }

  var speakers = names_by_spelling(segments), cells = Map<Text, Text>()
  for speaker, name in names.shown { _ = speakers.get_or_insert(list_form.escaped(name), speaker) }

  for speaker, name in names.shown { _ = speakers.get_or_insert(name, speaker) }
  for speaker, name in names.shown {
    // A list must read back as it was meant, so it can't give a name that means something else.
    var cell = name
    is_misread =
      name == list_form.cannot_tell_mark or speakers.get(list_form.escaped(name)) != speaker
    if is_misread and name != speaker {
      while speakers.has(cell) or speakers.has(list_form.escaped(cell)) {
        cell.add(" (was {speaker})")
      }

      speakers[cell] = speaker
      speakers[list_form.escaped(cell)] = speaker
    }

    cells[speaker] = cell
  }

  Spellings { speakers, cells }
}

pub fn Spellings.speaker_for(self, spelling: Str) -> read Text? { @speakers.get(spelling) }

// Returns a decision as the list gives it.
pub fn Spellings.cell_for(self, decision: Decision) -> Str {
  :speaker(speaker) = decision else return list_form.cannot_tell_mark
  @cells.get(speaker) else panic("every speaker is in the speakers file")
}

// If two names share a spelling, the list's wins, so that a list always reads back as it was meant.
fn names_by_spelling(segments: [Segment]) -> Map<Text, Text> {
  claim every _, name in result {
    any segment in segments { segment.speaker == name }
  }

  var names = Map.of(segments, segment => (segment.speaker, segment.speaker))
  for name in names.keys() { names[list_form.escaped(name)] = name }
  names
}
