import ./helpers

// Returns who has the floor in each turn, and for how many words.
fn outline(script: Str) -> Text {
  rules = Rules { brief: 2 * timing.second, murmurs: murmurs.Vocabulary.new([]) }
  labels = assemble(helpers.script(script), rules).map(turn => match turn.voice {
    :certain(name) => "{name}{turn.words.size}"
    :uncertain(_) | :unclear => "?{turn.words.size}"
  })

  labels.join(" ")
}

test "a change of speaker starts a turn" {
  expect outline("A: We left. | B: When? | A: 1952.") == "A2 B1 A1"
}

test "murmurs stay inside the story" {
  expect outline("A: We left | B: Mm-hmm. | A: at dawn | B: Oh, wow. | A: by boat.") == "A9"
  expect outline("A: We left. | B: Mm. | C: Oui. | A: Yeah. | B: Mm. | A: By boat.") == "A8"
}

test "a story may begin with a word that's also a murmur" {
  expect outline("B: Tell me. | A: I | B: Mm-hmm | A: left home") == "B2 A4"
  expect outline("A: My | ?: mm | A: father left.") == "A4"
  expect outline("B: Go on. | C: Mm. | A: Oh | B: Mm. | A: I | C: Oui. | A: left.") == "B2 C1 A5"
}

test "no number of murmurs in a row chops up a story" {
  pairs = each(3, 4, 50, 1000)
  murmuring = "B: Mm. | ?: so | ".repeat(pairs)
  expect outline("A: We left | {murmuring} A: at dawn.") == "A{4 + 2 * pairs}"
}

test "a murmur can be as long as the limit, and no longer" {
  expect outline("A: We | B: yes yes yes yes | A: left.") == "A6"
  expect outline("A: We | B: yes yes yes yes yes | A: left.") == "A1 B5 A1"
}

test "one word that isn't a murmur makes a turn of the murmurs around it" {
  said = each("no mm mm mm", "mm no mm mm", "mm mm mm no")
  expect outline("A: We | B: {said} | A: left.") == "A1 B4 A1"
}

test "a short answer is a turn" {
  expect outline("B: Did you go? | A: Yes. | B: Why?") == "B3 A1 B1"
  expect outline("A: Cold, eh? | B: Yes. | A: We froze.") == "A5"
}

test "a murmur is a turn if no story goes on after it" {
  expect outline("B: Okay. | A: We left. | B: Wow.") == "B1 A2 B1"
  expect outline("A: We left. | B: Mm. | C: We stayed.") == "A2 B1 C2"
}

test "a few uncertain words stay inside a story, but crosstalk doesn't" {
  expect outline("A: We | ?: left mm at | A: dawn.") == "A5"
  expect outline("A: We | ?: one two three four five | A: left.") == "A1 ?5 A1"
}

test "uncertain words between two speakers go into neither turn" {
  expect outline("A: We left. | ?: So | B: then what?") == "A2 ?1 B2"
}

test "no words make no turns" { expect outline("A:") == "" }
