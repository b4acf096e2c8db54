// Runs the real main on ordinary interviews, and tests how it saves its files.
import server/scenarios { CommandResult, check_concurrent, run_command, write_file }
import ./runs {
  command, example_closed, example_speakers, example_words, output, output_names, outputs, refusal,
  refusal_with_reminder, still_story, summary, with_example, with_interview, with_machine,
}

// The tests look at every file that the program writes.
expect Output.all.map(each => "{each.file}") == output_names

test "the example's three documents" with scenarios {
  with_example(() => {
    expect run_command("{command} --as-of 2020-01-07")
      == CommandResult { stdout: "36 words: 1 uncertain, 6 closed as of 2020-01-07\n" }
    expect output("archival.txt") == """
      ARCHIVAL TRANSCRIPT, as of 2020-01-07
      Not for the public. Words in \{braces} are closed.
      [Passage from 00:00:09.000 to 00:00:11.500 closed through 2045-12-31]

      [00:00:00] Paul: Where did you grow up?

      [00:00:02] Thérèse: In Saint-Boniface, right by the river. [Paul: Mm-hmm.] We lost the house in the 1950 flood. \{My brother never forgave our father.} Then we moved

      [00:00:13] Uncertain (Paul or Thérèse): north.

      [00:00:14] Paul: Did you ever go back?

      [00:00:16] Thérèse: Oui.

      """
    expect output("public.txt") == """
      PUBLIC TRANSCRIPT, as of 2020-01-07

      [00:00:00] Paul: Where did you grow up?

      [00:00:02] Thérèse: In Saint-Boniface, right by the river. [Paul: Mm-hmm.] We lost the house in the 1950 flood.

      [Passage from 00:00:09.000 to 00:00:11.500 closed through 2045-12-31]

      [00:00:12] Thérèse: Then we moved

      [00:00:13] Uncertain (Paul or Thérèse): north.

      [00:00:14] Paul: Did you ever go back?

      [00:00:16] Thérèse: Oui.

      """
    expect output("uncertain.csv") == """
      \u{feff}line,start,end,word,reason,speakers,decision
      31,00:00:13.200,00:00:13.600,north.,tie,Paul or Thérèse,

      """
  })
}

test "an interview may have no words" with scenarios {
  with_interview("", "", () => {
    expect runs.run() == summary("0 words: 0 uncertain, 0 closed")
    expect outputs() == [
      "PUBLIC TRANSCRIPT, as of 2020-01-01\n",
      "ARCHIVAL TRANSCRIPT, as of 2020-01-01\n",
      "\u{feff}line,start,end,word,reason,speakers,decision\n",
    ]
  })
}

test "on its last day, a passage closes a word by a nanosecond, and an instant at its edge"
    with scenarios {
  with_interview(still_story, "0,3,Ann\n", "0.999999999,2,2020-01-01\n", () => {
    expect runs.run() == summary("4 words: 0 uncertain, 3 closed")
    expect output("public.txt") == """
      PUBLIC TRANSCRIPT, as of 2020-01-01

      [Passage from 00:00:00.999999999 to 00:00:02.000 closed through 2020-01-01]

      [00:00:02] Ann: still.

      """
  })
}

test "the day is today where the user is, unless it's given" with scenarios {
  with_example(settings: ["TZ=PST8"], () => {
    // It's already 2046 in Greenwich.
    evening = time.parse("2045-12-31T23:30:00-08:00") else panic("that's a time")
    scenarios.move_clock(evening - Clock.now())
    expect run_command(command).stdout.ends_with("6 closed as of 2045-12-31\n")
    expect not output("public.txt").contains("forgave")

    scenarios.move_clock(1h)
    expect run_command(command).stdout.ends_with("0 closed as of 2046-01-01\n")
    expect output("public.txt").contains("forgave")
  })
}

test "a name is one speaker's, however its accents are stored" with scenarios {
  with_example(() => {
    expect run_command("{command} --as-of 2020-01-07").exit_code == 0
    before = outputs()

    decomposed = "The\u{301}re\u{300}se"
    write_file(
      "speakers",
      each(
        example_speakers.replace("13.7,Thérèse", "13.7,{decomposed}"),
        concat([example_speakers, "2.3,4.9,{decomposed}\n"]),
      ),
    )
    expect run_command("{command} --as-of 2020-01-07").exit_code == 0
    expect outputs() == before
  })
}

test "a tie is exact to the nanosecond, however the records are split or repeated" with scenarios {
  with_machine(() => {
    write_file("words", "start;end;word\n0;1,0;We\n1,0;2;left\n2;3;home.\n")
    write_file(
      "speakers",
      "start\tend\tspeaker\n0\t0.25\tRené\n0.25\t0.75\tBob\n0.75\t1\tRene\u{301}\n"
        + "1\t1.5\tBob\n1\t1.5\tBob\n1.5\t2\tRené\n2\t2.500000001\tBob\n2.500000001\t3\tRené\n",
    )
    write_file("closed", "start,end,until\n")
    expect runs.run() == summary("3 words: 2 uncertain, 0 closed")
    expect output("public.txt")
      .ends_with("\n[00:00:00] Uncertain (Bob or René): We left\n\n[00:00:02] Bob: home.\n")
  })
}

test "an input is never replaced" with scenarios {
  with_example(() => {
    name = each(Output.all).file
    (input, contents) =
      each(("words", example_words), ("speakers", example_speakers), ("closed", example_closed))
    write_file(name, contents)
    message = "{name} would be replaced by {name}"
    expect run_command("{"words speakers closed".replace(input, name)} --out .")
      == if name == "public.txt" { refusal_with_reminder(message, ".") } else { refusal(message) }

    expect scenarios.read_file_bytes(name) == contents
  })
}

test "a full disk is reported" with scenarios {
  with_example(() => {
    scenarios.set_disk_fault(:full)
    outcome = run_command(command)
    expect outcome.exit_code == 3 and outcome.stdout.is_empty()
    expect outcome.stderr.ends_with("so the output may be incomplete or out of date\n")
  })
}

test "whatever fails, each file is whole, and public.txt is the first to be replaced"
    with scenarios {
  with_example(() => {
    closing = "{command} --as-of 2020-01-07"
    write_file("closed", "start,end,until\n9,14,2045-12-31\n")
    expect run_command(closing).exit_code == 0
    wanted = outputs()

    // The passage had been published, and is then closed.
    expect run_command("{command} --as-of 2046-01-01").exit_code == 0
    before = outputs()
    outcome = simulate(() => run_command(closing))
    scenarios.power_loss()

    found = outputs()
    for index, text in found { expect text == before[index] or text == wanted[index] }
    expect found == before or not output("public.txt").contains("forgave")
    expect outcome.exit_code != 0 or found == wanted

    expect run_command(closing).exit_code == 0
    expect outputs() == wanted
  })
}

test "two runs at once don't mix their documents" with scenarios {
  with_example(
    () => check_concurrent("{command} --as-of 2019-01-01", "{command} --as-of 2020-01-01")
  )
}
