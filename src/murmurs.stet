// Recognizes the sounds and small words with which a listener shows that they're listening.
import unicode

const english = "ah aha alright exactly goodness gosh hm huh mhm mm mm-hm oh ok okay really right "
  + "sure uh uh-huh um wow ya yeah yep yes yup i see my laughs laughter"

const french = "bon c'est ça d'accord euh hum ouais oui ouin voilà vrai vraiment rire rires"

pub type Vocabulary { keys: Set<Text> }

// Returns the English and French murmurs, and every word of `extra`.
pub fn Vocabulary.new(extra: [Text]) -> Vocabulary {
  var keys = Set<Text>()
  for word in unicode.words("{english} {french} {extra.join(" ")}") { keys.add(key(word)) }
  Vocabulary { keys }
}

// One record may hold several words, as in "I see", or nothing but punctuation.
pub fn Vocabulary.has(self, text: Str) -> Bool {
  unicode.words(text).all(word => {
    @keys.has(key(word)) or part_keys(word).all(each => @keys.has(each))
  })
}

// Takes apart words that are run together, as in "um-hmm". An apostrophe parts nothing, or "I'm"
// would be "I" and "mm".
fn part_keys(text: Str) -> List<Text> {
  parts = unicode.split_where(text, char => {
    char.is_space() or char is ',' | '.' | '…' or unicode.category(char) == :dash_punctuation
  })

  parts.map(part => key(part)).filter(each => not each.is_empty())
}

// Drops case, punctuation and repeated letters, since "Mm-hmm." and "mhm" are the same sound.
fn key(word: Str) -> Text {
  var kept = "", previous = ' '
  for char in unicode.nfc(unicode.lower(word)).chars {
    if char != previous and (unicode.is_letter(char) or char.is_digit()) {
      kept.push_char(char)
      previous = char
    }
  }

  kept
}

// Says whether a record ends a question. A tag, as in "It was cold, eh?", only invites a murmur.
pub fn asks_for_answer(text: Str) -> Bool {
  // The full-width and Arabic question marks do just what ? does.
  marked = text.replace("\u{ff1f}", "?").replace("\u{61f}", "?")
  (question, some(after)) = marked.cut_last('?') else return false
  last_word = part_keys(question).last() else ""
  key(after).is_empty() and last_word is not "eh" | "hein" | "know" | "right"
}
