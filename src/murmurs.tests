test "a murmur is recognized however it's written" {
  murmur = each("Mm-hmm.", "mmmm", "UH-HUH", "Oui,", "d’accord", "[laughs]", "Oh, I see.", "!")
  expect Vocabulary.new([]).has(murmur)
}

test "words that say something aren't murmurs" {
  expect not Vocabulary.new([]).has(each("No.", "Where?", "1952", "Oh, Winnipeg", "ᐄ"))
}

test "a project can add its own murmurs" { expect Vocabulary.new(["ᐄ", "ēhē"]).has("Ēhē. ᐄ") }

test "an accent may be part of its letter, or a mark after it" {
  expect Vocabulary.new([]).has(each("Voila\u{300}.", "C'est c\u{327}a."))
  spellings = ["tâpwê", "ta\u{302}pwe\u{302}"]
  vocabulary = Vocabulary.new([each(spellings)])
  expect vocabulary.has(each(spellings)) and not vocabulary.has("tapwe")
}

test "murmurs may be joined by a dash, an ellipsis or a no-break space" {
  expect Vocabulary.new([]).has(each("Um-hmm.", "Oui-oui", "Oh—yeah", "Yeah...yeah", "Ah\u{a0}bon"))
}

test "a question asks for an answer, unless it's a tag" {
  expect asks_for_answer(each("there?", "there?\"", "?", "là ? »"))
  expect not asks_for_answer(each("there.", "eh?", "hein ?", "know?", "t?ka"))
}

test "in a record of several words, the last one says whether it's a tag" {
  expect not asks_for_answer(each("you know?", "It was cold, eh?", "frette, hein ? »"))
  expect asks_for_answer(each("Eh, did you go?", "right there ?"))
}

test "a tag may follow a dash or a no-break space" {
  expect not asks_for_answer(each("cold—eh?", "frette,\u{a0}hein\u{a0}?"))
}
