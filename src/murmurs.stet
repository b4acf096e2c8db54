// Recognizes the sounds and small words with which a listener shows that they're listening.
import unicode

const english = "ah aha alright exactly goodness gosh hm huh mhm mm mm-hm oh ok okay really right "
  + "sure uh uh-huh um wow ya yeah yep yes yup i see my laughs laughter"

const french = "bon c'est ça d'accord euh hum ouais oui ouin voilà vrai vraiment rire rires"

pub type Vocabulary { keys: Set<Text> }

// Returns the English and French murmurs, and every word of `extra`.
pub fn Vocabulary.new(extra: [Text]) -> Vocabulary {
  var keys = Set<Text>()
  for word in "{english} {french} {extra.join(" ")}".words() { keys.add(key(word)) }
  Vocabulary { keys }
}

// One record may hold several words, as in "I see", or nothing but punctuation.
pub fn Vocabulary.has(self, text: Str) -> Bool {
  text.words().map(word => key(word)).all(each => each.is_empty() or @keys.has(each))
}

// Drops case, punctuation and repeated letters, since "Mm-hmm." and "mhm" are the same sound.
fn key(word: Str) -> Text {
  var kept = "", previous = ' '
  for char in unicode.nfc(unicode.lower(word)).chars {
    if char != previous and (unicode.is_letter(char) or char.is_digit()) {
      kept.push_char(char)
      previous = char
    }
  }

  kept
}

// Says whether a record ends a question. A tag, as in "It was cold, eh?", only invites a murmur.
pub fn asks_for_answer(text: Str) -> Bool {
  (question, some(after)) = text.cut_last('?') else return false
  last_word = question.words().filter(word => not key(word).is_empty()).last() else ""
  key(after).is_empty() and key(last_word) is not "eh" | "hein" | "know" | "right"
}
