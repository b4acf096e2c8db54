import ./helpers { segments_of }

fn names_with(arguments: [Text]) -> Names {
  Names.new(read(arguments), segments_of(["Ann", "Bob", "Ann", "René"]))
}

test "a value is split at its first =, and each side is read as a name" {
  expect read([" SPEAKER_01 = Paul=P ", "Rene\u{301}\u{a0}=\tThe\u{301}re\u{300}se"])
    == Map.of_pairs([("SPEAKER_01", "Paul=P"), ("René", "Thérèse")])
}

test "a value that isn't two names is refused" {
  (argument, message) = each(
    ("", "--name takes OLD=NEW"),
    ("Ann", "--name takes OLD=NEW"),
    ("=Paul", "--name has a blank OLD"),
    ("Ann=", "--name has a blank NEW"),
    ("Ann= \u{a0}", "--name has a blank NEW"),
    ("A\tnn=Paul", "--name has a control character in OLD"),
    ("Ann\r=Paul", "--name has a control character in OLD"),
    ("Ann=Paul\n", "--name has a control character in NEW"),
    ("Ann=Pa\u{2028}ul", "--name has a control character in NEW"),
    ("Ann=\u{1b}Paul", "--name has a control character in NEW"),
    ("Ann=Ren\u{10fee9}", "--name must be in UTF-8"),  // That's how a Latin-1 é arrives.
  )
  expect read(["Bob=Marie", argument]) fails Refused { message }
}

test "the same OLD can't be given twice, however it's spelled" {
  expect read(["René=Paul", "Ann=Marie", each("René=Paul", " Rene\u{301}=Luc")]) fails Refused {
    message: "--name is given twice for René",
  }
}

test "OLD must be in the speakers file" {
  speaker = each("ann", "An", "Paul")
  expect names_with(["Bob=Paul", "{speaker}=Luc"]) fails Refused {
    message: "--name is given for {speaker}, who isn't in the speakers file",
  }
}

test "two speakers can't share a name, even if one has no --name" {
  expect names_with(["Ann=Zoé", "Bob=Zoe\u{301}"]) fails Refused {
    message: "--name would show both Ann and Bob as Zoé",
  }

  name = each("Ann", "Bob")
  expect names_with([if name == "Ann" { "Bob=Ann" } else { "Ann=Bob" }]) fails Refused {
    message: "--name would show both Ann and Bob as {name}",
  }
}

test "names may be kept, swapped or passed along, and each is changed just once" {
  expect names_with([]).shown.values() == ["Ann", "Bob", "René"]
  expect names_with(["Ann=Ann", "Bob=ann"]).shown.values() == ["Ann", "ann", "René"]
  expect names_with(["Ann=Bob", "Bob=Ann"]).shown.values() == ["Bob", "Ann", "René"]
  expect names_with(["Ann=Bob", "Bob=Cy"]).shown.values() == ["Bob", "Cy", "René"]
}

test "a tie is in order of the names that are shown" {
  expect names_with(["Ann=Zoé"]).of_tie(["Ann", "Bob", "René"]) == "Bob or René or Zoé"
}
