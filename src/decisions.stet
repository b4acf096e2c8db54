// What staff decide, on listening, about who said a word.
import ./attribution { Spoken, Voice }

pub type Decision = speaker(Text) | cannot_tell

// Each decided word's line in the words file, and its decision.
pub type Decisions = Map<Int, Decision>

// Returns the same words, with the voices that they have once the decisions are made.
pub fn apply(take words: List<Spoken>, decided: Decisions) -> List<Spoken> {
  // No word's text, time or place changes, and so neither does whether it's closed.
  claim result.size == (old words).size
  claim every at in 0..result.size { result[at].word == (old words)[at].word }

  // A word's voice follows from its own decision, and from no other.
  claim every at in 0..result.size {
    follows(result[at].voice, (old words)[at].voice, decided.get(result[at].word.line))
  }

  for edit spoken in words {
    match decided.get(spoken.word.line) else continue {
      :speaker(name) => spoken.voice = :certain(name)
      :cannot_tell => if spoken.voice is :certain(_) { spoken.voice = :unclear }
    }
  }

  words
}

spec fn follows(after: Voice, before: Voice, decision: Decision?) -> Bool {
  match (decision, before) {
    (some(:speaker(name)), _) => after == :certain(name)
    (some(:cannot_tell), :certain(_)) => after is :unclear
    else => after == before
  }
}

// However the decisions on other words differ, a word comes out the same.
pub proof fn others_dont_matter(words: List<Spoken>, one: Decisions, other: Decisions, at: Int) {
  require 0 <= at < words.size
  require one.get(words[at].word.line) == other.get(words[at].word.line)
  claim apply(words, one)[at] == apply(words, other)[at]
}
