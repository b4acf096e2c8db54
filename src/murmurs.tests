test "a murmur is recognized however it's written" {
  murmur = each("Mm-hmm.", "mmmm", "UH-HUH", "Oui,", "d’accord", "[laughs]", "Oh, I see.", "!")
  expect Vocabulary.new([]).has(murmur)
}

test "words that say something aren't murmurs" {
  expect not Vocabulary.new([]).has(each("No.", "Where?", "1952", "Oh, Winnipeg", "ᐄ"))
}

test "a project can add its own murmurs" { expect Vocabulary.new(["ᐄ", "ēhē"]).has("Ēhē. ᐄ") }

test "an accent may be part of its letter, or a mark after it" {
  expect Vocabulary.new([]).has(each("Voila\u{300}.", "C'est c\u{327}a."))
  spellings = ["tâpwê", "ta\u{302}pwe\u{302}"]
  vocabulary = Vocabulary.new([each(spellings)])
  expect vocabulary.has(each(spellings)) and not vocabulary.has("tapwe")
}

test "murmurs may be joined by a dash, an ellipsis or a no-break space" {
  expect Vocabulary.new([]).has(each("Um-hmm.", "Oui-oui", "Oh—yeah", "Yeah...yeah", "Ah\u{a0}bon"))
}

const question_marks: List<Text> = ["?", "？", "؟"]

test "of all the characters, just the three question marks end a question" {
  for code in 0..=0x10ffff {
    char = Char.of(u32(code)) else continue
    expect asks_for_answer("there{char}") == question_marks.has("{char}")
  }
}

test "the last question mark decides, whichever kind each one is" {
  (first, last) = (each(question_marks), each(question_marks))
  expect asks_for_answer(each("Eh{first} Where{last}", "there{first}{last} »", "{last}\u{200f}"))
  expect not asks_for_answer(each("Where{first} Eh{last}", "eh{first}{last}", "a{first}b{last}c"))
}

test "a question asks for an answer, unless it's a tag" {
  expect asks_for_answer(each("there?", "there?\"", "?", "là ? »"))
  expect not asks_for_answer(each("there.", "eh?", "hein ?", "know?", "t?ka"))
}

test "in a record of several words, the last one says whether it's a tag" {
  expect not asks_for_answer(each("you know?", "It was cold, eh?", "frette, hein ? »"))
  expect asks_for_answer(each("Eh, did you go?", "right there ?"))
}

test "a tag may follow a dash or a no-break space" {
  expect not asks_for_answer(each("cold—eh?", "frette,\u{a0}hein\u{a0}?"))
}

table Token | text: Str  | is_murmur: Bool | is_tag: Bool {
  um        | "Um"       | true            | false
  hmm       | "hmm"      | true            | false
  uh_huh    | "uh-huh"   | true            | false
  oui       | "OUI"      | true            | false
  voila     | "voilà"    | true            | false
  daccord   | "d’accord" | true            | false
  right     | "right"    | true            | true
  hein      | "hein"     | false           | true
  im        | "I'm"      | false           | false
  no        | "no"       | false           | false
  year      | "1952"     | false           | false
}

table Joint | text: Str {
  space     | " "
  no_break  | "\u{a0}"
  narrow    | "\u{202f}"
  hyphen    | "-"
  dashes    | "--"
  em_dash   | "—"
  comma     | ","
  dots      | "..."
  ellipsis  | "… "
}

test "a record is judged by its words, whatever joins them" (
  before: List<(Token, Joint)>,
  last: Token,
) {
  text = before.map(((token, joint)) => "{token.text}{joint.text}").join("") + last.text
  are_murmurs = last.is_murmur and before.all(((token, _)) => token.is_murmur)
  expect Vocabulary.new([]).has(text) == are_murmurs
  expect asks_for_answer("{text}{each(question_marks)}") == not last.is_tag
}

test "of all the characters, a murmur may gain only punctuation, a symbol or its last letter" {
  vocabulary = Vocabulary.new([])
  for code in 0..=0x10ffff {
    char = Char.of(u32(code)) else continue
    is_sign = char.is_space() or unicode.category(char).label[0] is 'P' | 'S'
    expect vocabulary.has("oh{char}") == (is_sign or char is 'h' | 'H')
  }
}

// What a word is spelled with. `other` is the same thing in another case, or stored another way.
table Piece | text: Str  | other: Str | is_letter: Bool {
  plain     | "q"        | "Q"        | true
  dotted    | "i"        | "İ"        | true
  acute     | "é"        | "E\u{301}" | true
  hook      | "ǫ"        | "O\u{328}" | true
  high_hook | "ǫ\u{301}" | "Ó\u{328}" | true
  ja        | "ਜਾ"       | "ਜਾ"       | false
  ji        | "ਜੀ"       | "ਜੀ"       | false
  one       | "1"        | "1"        | false
  persian   | "۱"        | "۱"        | false
  half      | "½"        | "½"        | false
}

fn without_repeated_letters(word: [Piece]) -> List<Piece> {
  word.chunks_by(piece => piece).flat_map(run => if run[0].is_letter { run[..1] } else { run })
}

test "a word is a listed murmur exactly when it's spelled the same, repeated letters aside" {
  // Every word begins with a letter that no English or French murmur has.
  words: List<List<Piece>> =
    [[]] + Piece.all.flat_map(first => [[first]] + Piece.all.map(second => [first, second]))
  sign = each("", "'", "♪", "❤\u{fe0f}", "🤷\u{200d}♂\u{fe0f}")
  for listed in words {
    vocabulary = Vocabulary.new(["z{listed.map(piece => piece.text).join("")}"])
    for said in words {
      expect vocabulary.has("Z{said.map(piece => "{sign}{piece.other}").join("")}{sign}")
        == (without_repeated_letters(said) == without_repeated_letters(listed))
    }
  }
}
