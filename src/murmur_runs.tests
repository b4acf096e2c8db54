// Runs the real main on murmurs, and on words that could be taken for them.
import server/scenarios { run_command, write_file }
import ./runs {
  command, example_words, output, run, summary, with_example, with_machine, write_interview,
}

// Runs the command on these rows, and returns the paragraphs, which both transcripts must have.
fn transcript_of(words: Str, speakers: Str, options: Str = "") -> Text {
  write_interview(words, speakers)
  expect run(options) == summary("{words.lines().size} words: 0 uncertain, 0 closed")
  body = output("public.txt").replace("PUBLIC TRANSCRIPT, as of 2020-01-01\n\n", "")
  expect output("archival.txt") == "ARCHIVAL TRANSCRIPT, as of 2020-01-01\n\n{body}"
  body
}

// Says each word in a second of its own, with Ann and Bob taking turns, and returns the paragraphs.
fn dialogue_of(words: [Text], options: Str) -> Text {
  var said = "", speaking = ""
  for at, word in words {
    said.add("{at},{at}.5,\"{word}\"\n")
    speaking.add("{at},{at}.5,{if at % 2 == 0 { "Ann" } else { "Bob" }}\n")
  }

  transcript_of(said, speaking, options)
}

test "options change what counts as a brief murmur" with scenarios {
  with_example(() => {
    expect run_command("{command} --brief 399ms").exit_code == 0
    expect output("archival.txt").contains("] Paul: Mm-hmm.\n")

    write_file("words", example_words.replace("Mm-hmm", "Tâpwê"))
    expect run_command("{command} --murmur ēhē --murmur tâpwê").exit_code == 0
    expect output("archival.txt").contains(" [Paul: Tâpwê.] ")
  })
}

test "a murmur gets a turn if it's just over --brief, or has a soft hyphen inside" with scenarios {
  with_machine(() => {
    words = "0,1,We\n1,1.4,Mm.\n2,3,lost\n3,3.401,Yeah.\n4,5,the\n5,5.4,Mm\u{ad}hmm.\n6,7,farm.\n"
    speakers = "0,1,Ann\n1,2,Bob\n2,3,Ann\n3,4,Bob\n4,5,Ann\n5,6,Bob\n6,7,Ann\n"
    expect transcript_of(words, speakers, "--brief 400ms") == """
      [00:00:00] Ann: We [Bob: Mm.] lost

      [00:00:03] Bob: Yeah.

      [00:00:04] Ann: the

      [00:00:05] Bob: Mm\u{ad}hmm.

      [00:00:06] Ann: farm.

      """
  })
}

test "a murmur is shown as the storyteller's only if her records overlap it most" with scenarios {
  with_example(() => {
    // The murmur lasts from 5.0 to 5.4.
    (speaking, shown) = each(
      ("2,9,Thérèse\n", "Mm-hmm."),
      ("2,9,Thérèse\n5.001,5.4,Paul\n", "Mm-hmm."),
      ("2,9,Thérèse\n5,5.4,Paul\n", "[Uncertain (Paul or Thérèse): Mm-hmm.]"),
      ("2,5.399,Thérèse\n5,5.4,Paul\n5.4,9,Thérèse\n", "[Paul: Mm-hmm.]"),
      ("2,5,Thérèse\n5.4,9,Thérèse\n", "[Uncertain (no speaker): Mm-hmm.]"),
    )
    write_file("speakers", "start,end,speaker\n{speaking}")
    expect run_command(command).exit_code == 0
    story = "] Thérèse: In Saint-Boniface, right by the river. {shown} We lost the house"
    expect output("archival.txt").contains(story) and output("public.txt").contains(story)
  })
}

test "a murmur after a story's first word stays inside it" with scenarios {
  with_machine(() => {
    words = "0,1,Tell\n1,2,me.\n2,2.3,I\n2.3,2.6,Mm-hmm\n2.6,3,left\n3,4,home\n"
    expect transcript_of(words, "0,2,Bob\n2,2.3,Ann\n2.3,2.6,Bob\n2.6,4,Ann\n")
      == "[00:00:00] Bob: Tell me.\n\n[00:00:02] Ann: I [Bob: Mm-hmm] left home\n"
  })
}

test "murmurs between two stories go to the next, once its speaker has begun" with scenarios {
  with_machine(() => {
    words = "0,1,We\n1,1.3,I\n1.3,2,left.\n2,2.5,Mm-hmm.\n2.5,3,Yeah.\n3,4,Why?\n"
    expect transcript_of(words, "0,1,Ann\n1,1.3,Bob\n1.3,2,Ann\n2,2.5,Bob\n2.5,3,Ann\n3,4,Bob\n")
      == "[00:00:00] Ann: We [Bob: I] left.\n\n[00:00:02] Bob: Mm-hmm. [Ann: Yeah.] Why?\n"
  })
}

test "a story that goes on after a break and a murmur shows its new time" with scenarios {
  with_machine(() => {
    words = "0,1,We\n1,2,left.\n600,600.5,Okay.\n601,602,Then\n602,603,winter.\n"
    expect transcript_of(words, "0,2,Ann\n600,600.5,Bob\n601,603,Ann\n")
      == "[00:00:00] Ann: We left. [Bob: Okay.]\n\n[00:10:01] Ann: Then winter.\n"
  })
}

test "an answer gets its turn after a full-width or an Arabic question mark" with scenarios {
  with_machine(() => {
    words: List<Text> = ["你去過嗎？", "係。", "رفتی؟", "بله.", "Cold, eh？", "Yes.", "Later."]
    expect dialogue_of(words, " --murmur 係 --murmur بله") == """
      [00:00:00] Ann: 你去過嗎？

      [00:00:01] Bob: 係。

      [00:00:02] Ann: رفتی؟

      [00:00:03] Bob: بله.

      [00:00:04] Ann: Cold, eh？ [Bob: Yes.] Later.

      """
  })
}

test "a numeral, or a word with another vowel sign or accent, gets its turn" with scenarios {
  with_machine(() => {
    word = each("۱۳۵۷.", "½", "１９５０", "ǫ\u{301}h")
    words: List<Text> = ["We", word, "left", "ਜਾ!", "the", "ਜੀ.", "old", "<laughs>", "farm."]
    expect dialogue_of(words, " --murmur ਜੀ --murmur ǫh") == """
      [00:00:00] Ann: We

      [00:00:01] Bob: {word}

      [00:00:02] Ann: left

      [00:00:03] Bob: ਜਾ!

      [00:00:04] Ann: the [Bob: ਜੀ.] old [Bob: <laughs>] farm.

      """
  })
}
