// What staff decide, on listening, about who said a word.
import ./attribution { Spoken }

pub type Decision = speaker(Text) | cannot_tell

// Each decided word's line in the words file, and its decision.
pub type Decisions = Map<Int, Decision>

// Returns the same words, with the voices that they have once the decisions are made.
pub fn apply(take words: List<Spoken>, decided: Decisions) -> List<Spoken> {
  for edit spoken in words {
    match decided.get(spoken.word.line) else continue {
      :speaker(name) => spoken.voice = :certain(name)
      :cannot_tell => if spoken.voice is :certain(_) { spoken.voice = :unclear }
    }
  }

  words
}
