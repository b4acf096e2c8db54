// Recognizes murmurs, the sounds and small words with which a listener shows that they're
// listening. It also recognizes questions, since a murmur that follows one is an answer.
import unicode

// Each word in these lists is a murmur by itself. So "i", "see" and "my" are three, which are here
// for "I see" and "oh my".
const english = "ah aha alright exactly goodness gosh hm huh mhm mm mm-hm oh ok okay really right "
  + "sure uh uh-huh um wow ya yeah yep yes yup i see my laughs laughter"

const french = "bon c'est ça d'accord euh hum ouais oui ouin voilà vrai vraiment rire rires"

pub type Vocabulary { keys: Set<Text> }

// Returns the English and French murmurs, and every word of `extra`.
pub fn Vocabulary.new(extra: [Text]) -> Vocabulary {
  var keys = Set<Text>()
  for word in unicode.words("{english} {french} {extra.join(" ")}") { keys.add(key(word)) }
  Vocabulary { keys }
}

// One record may hold several words, as in "I see", or nothing but punctuation.
pub fn Vocabulary.has(self, text: Str) -> Bool {
  unicode.words(text).all(word => {
    @keys.has(key(word)) or part_keys(word).all(each => @keys.has(each))
  })
}

// Takes apart words that are run together, as in "um-hmm". An apostrophe parts nothing, or "I'm"
// would be "I" and "mm".
fn part_keys(text: Str) -> List<Text> {
  parts = unicode.split_where(text, char => {
    char.is_space() or char is ',' | '.' | '…' or unicode.category(char) == :dash_punctuation
  })

  parts.map(part => key(part)).filter(each => not each.is_empty())
}

// Drops case, punctuation, symbols and repeated letters, since "Mm-hmm." and "mhm" are the same
// sound. Whatever else a word holds is part of it.
fn key(word: Str) -> Text {
  // The Turkish İ is the capital of i, but `lower` gives it a second dot.
  spelling = unicode.nfc(unicode.lower(without_signs(word)).replace("i\u{307}", "i"))
  var kept = "", previous: Str = ""
  for grapheme in unicode.graphemes(spelling) {
    if grapheme != previous or not is_letter(grapheme) { kept.add(grapheme) }
    previous = grapheme
  }

  kept
}

// Drops signs, with any invisible characters right after them.
fn without_signs(text: Str) -> Text {
  var kept = "", follows_sign = false
  for char in text.chars {
    is_dropped = if follows_sign { goes_with_sign(char) } else { is_sign(char) }
    if not is_dropped { kept.push_char(char) }
    follows_sign = is_dropped
  }

  kept
}

// A sign is a space, a punctuation mark or a symbol.
fn is_sign(char: Char) -> Bool {
  // Most characters are plain letters, and looking those up is slow.
  if char is 'a'..='z' | 'A'..='Z' { return false }
  char.is_space() or unicode.is_punctuation_or_symbol(char)
}

// After a sign, an invisible character belongs to that sign and not to a word. Emoji have them
// inside, and one may follow the end of a right-to-left sentence.
fn goes_with_sign(char: Char) -> Bool { is_sign(char) or unicode.is_default_ignorable(char) }

// A letter may have accents. With a vowel sign it's a syllable, which makes a new word if repeated.
fn is_letter(grapheme: Str) -> Bool {
  grapheme.char_list().all(char => unicode.is_letter(char) or is_accent(char))
}

// This is Unicode's block of Combining Diacritical Marks. A test for any mark would take in vowel
// signs too.
fn is_accent(char: Char) -> Bool { char is '\u{300}'..='\u{36f}' }

// Says whether a record ends a question. A tag, as in "It was cold, eh?", only invites a murmur.
pub fn asks_for_answer(text: Str) -> Bool {
  // The full-width and Arabic question marks do just what ? does.
  (question, after) =
    unicode.split_suffix_where(text, char => char is not '?' | '\u{ff1f}' | '\u{61f}')
  if question.is_empty() { return false }

  // The mark may be followed by a closing quote, but not by more words.
  for char in after.chars {
    if not goes_with_sign(char) { return false }
  }

  last_word = part_keys(question).last() else ""
  last_word is not "eh" | "hein" | "know" | "right"
}
