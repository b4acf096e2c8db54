# Interview speaker turn assembler

This command makes readable transcripts for an oral history project. You give it three files for an interview: the words with their times, who spoke when, and the passages that the narrator asked to keep closed. It writes an archival transcript with every word, a public transcript without the closed passages, and a list of the words whose speaker is uncertain.

## Making the transcripts
Build the command, and run it on the example:

    stet build
    tmp/main example/words.csv example/speakers.csv example/closed.csv --out tmp/example --as-of 2027-01-01
    cat tmp/example/public.txt

The run prints `36 words: 1 uncertain, 6 closed as of 2027-01-01`, and this is the public transcript:

```text
PUBLIC TRANSCRIPT, as of 2027-01-01

[00:00:00] Paul: Where did you grow up?

[00:00:02] Thérèse: In Saint-Boniface, right by the river. [Paul: Mm-hmm.] We lost the house in the 1950 flood.

[Passage from 00:00:09.000 to 00:00:11.500 closed through 2045-12-31]

[00:00:12] Thérèse: Then we moved

[00:00:13] Uncertain (Paul or Thérèse): north.

[00:00:14] Paul: Did you ever go back?

[00:00:16] Thérèse: Oui.
```

For your own interview, give its three files in the same order, and leave out `--as-of` to publish as of today. Read any warnings before you publish. Every passage that's open gets one, with its line and its date, since 1945 typed for 2045 opens a passage.

### What it reads
Each input is a UTF-8 CSV file with a header. Rows may be in any order, and other columns are ignored.

| File | Columns | |
|-|-|-|
| Words | `start,end,word` | Punctuation goes with its word. |
| Speakers | `start,end,speaker` | Records may overlap. |
| Closed passages | `start,end,until` | `until` is the last closed day, as YYYY-MM-DD. If nothing is closed, give just the header. |

A time is `83.25` (seconds), `1:23.25` or `0:01:23.25`. Cells may be separated by commas, tabs or semicolons, and with semicolons a time may be `83,25`.

### What it writes
Each run replaces these files, so make corrections in the inputs, the decisions or a copy.

- **archival.txt** has every word, with closed ones in `{braces}`. It isn't for the public.
- **public.txt** leaves out any word that overlaps a closed passage at all, and marks the gap with the passage's times and date. It doesn't say who spoke there, or how many words.
- **uncertain.csv** is for staff. It lists each word that the overlap leaves uncertain or that has a decision, with its line in the words file, its times, and its `decision`. `reason` (`tie`, `no speaker` or `overlap`) and `speakers` always give the overlap's answer. A closed word is shown as `[closed]`.

### Options
| Option | |
|-|-|
| `-o`, `--out FOLDER` | Write the three files here. Give each interview its own folder. |
| `--decisions FILE` | Apply what staff decided on listening. See [Recording what you hear](#recording-what-you-hear). |
| `--name OLD=NEW` | Show the speakers file's OLD as NEW. It can be repeated. See [Naming the speakers](#naming-the-speakers). |
| `--as-of 2030-01-31` | Set the day of publication. It's today by default. |
| `--brief 1.5s` | Set the longest interruption that can stay inside a turn. It's 2s by default. |
| `--murmur WORD` | Treat one more word as a murmur. It can be repeated. |
| `--allow-empty` | Go on, with a warning, even if a closed passage holds no words. It's for a song or a silence. |

## How words become turns
Unless staff decide otherwise, a word goes to the speaker who overlaps it most. If there's a tie, or nobody overlaps it, it's marked `Uncertain`.

A brief murmur ("mm-hmm", "ouais"), or a brief stretch of uncertain words, stays in `[brackets]` inside a turn if the same speaker goes on to say more than a murmur after it. A murmur is attributed like any other word, so one that the storyteller's records overlap most is shown as the storyteller's own, with no mark. A decision moves it, and so does correcting the speakers file.

Case, punctuation, symbols and repeated letters don't stop a word from being a murmur, but numerals, vowel signs and accents of any script are part of it. A "yes" that answers a question gets its own turn. A question ends in `?`, the full-width `？` or the Arabic `؟`.

## Recording what you hear
1. Run the command, as above, and copy the list out of its folder.

       cp tmp/example/uncertain.csv tmp/decisions.csv

2. Listen, and fill in the copy's `decision` column with a name from the speakers file or from `--name`, or `?` for "listened, and can't tell". Leave the rest blank. To correct any other word, add a row with its `line` in the words file and its `word`, which may be `[closed]`. Only the columns `line`, `word` and `decision` are read, so the times don't matter. Save it as UTF-8 CSV.

   ```text
   line,start,end,word,reason,speakers,decision
   31,00:00:13.200,00:00:13.600,north.,tie,Paul or Thérèse,Thérèse
   37,,,Oui.,,,?
   ```

3. Run the command again, with the copy.

       tmp/main example/words.csv example/speakers.csv example/closed.csv --out tmp/example --as-of 2027-01-01 --decisions tmp/decisions.csv

   It prints `36 words: 1 uncertain, 1 decided, 6 closed as of 2027-01-01`. "Decided" counts the words that were given a name, and "uncertain" those that are uncertain now. Both include closed words. The transcripts end:

   ```text
   [00:00:14] Paul: Did you ever go back?

   [00:00:16] Uncertain (unclear): Oui.
   ```

   Above that, "north." now ends Thérèse's turn, with no mark. A `?` leaves an uncertain word as it is, and makes a certain one `Uncertain (unclear)`.

4. The new uncertain.csv holds all the work so far. Copy it for the next round, and give `--decisions` on every later run.

You may change a decision freely, but change it in your copy, and not in the folder's own list. Keep any notes in your copy too, which may have other columns. To withdraw a decision, or once the lines of the words file have moved, correct your copy and delete the folder's list.

## Naming the speakers
If the speakers file has labels such as `SPEAKER_00`, give a `--name` for each, as in `--name SPEAKER_00=Thérèse`. With the example:

    tmp/main example/words.csv example/speakers.csv example/closed.csv --out tmp/named --name "Thérèse=Mme Roy"

The transcripts then have these turns:

```text
[00:00:12] Mme Roy: Then we moved

[00:00:13] Uncertain (Mme Roy or Paul): north.
```

All three files show the new name, and a tie is in order of the names that are shown. Nothing else changes.

A decision may give either name. The list holds the new one, so give the same `--name` options whenever you give it back.

In a decision, a name from the speakers file always means that file's speaker, and `?` always means "can't tell". So after `--name Ann=Bob --name Bob=Ann`, a decision of `Bob` gives the word to the person who's now shown as Ann. For the one who's now shown as Bob, write `Ann` or `Bob (was Ann)`, which is what the list's `decision` column says.

## When a run is refused
The command exits with 0 on success, with 2 if it refuses an option or an input, and with 3 if it couldn't write a file, a warning or its summary. A refused run writes nothing, and older output stays. If an input is refused and the folder has a public.txt, the message adds that this file is from an earlier run, and may show words that are now closed.

A row that can't be understood stops the run, and the message names its line. These faults stop it too:

- **A closed passage holds no words.** If a passage is closed on the day of publication and overlaps no word, its times are probably wrong: a spreadsheet may save `25:30` as `25:30:00`. The message names the first such line. `--allow-empty` allows all of them, so read its warnings.
- **The closed passages' header holds a date.** Anything of the form `2045-12-31` counts, even inside a column's name. That happens when a passage is appended to a file that has no final newline.
- **The words may be timed in milliseconds.** The words file is refused if more than half of its words each last more than 30 seconds. `--allow-empty` doesn't lift that.
- **A decision doesn't fit.** A row with a decision is refused if its `line` isn't a word's, its `word` isn't that word, its name isn't a speaker's, or an earlier row decides that word differently.
- **A decision would be lost.** The folder's uncertain.csv has a decision for a line that the run has none for. That happens if you forget `--decisions` or type a new decision into the folder's own list, and giving a copy of that list mends it.
- **The folder's list may hold other typing.** It's replaced only if it's blank, or it can be read and has exactly the columns that the program writes, with or without `decision`. Their order, case, quoting, padding and separator don't matter. Any other list stops the run, even with `--decisions`, until you move it out of the folder or delete it.
- **A `--name` doesn't fit.** It's refused if OLD isn't in the speakers file or is given twice, if a side is blank or has a control character, or if two speakers would be shown under one name.

## Limits

### What can publish closed words
- Wrong times in a closed passage aren't noticed if it still overlaps some word. A passage at `1:02:03` that loses its hour closes the words at `2:03`, and publishes those that it was meant to close.
- Wrong times in the words file may go unnoticed too, and a word that they put outside its passage is published.
- Rows that are joined on one line may go unnoticed, apart from a passage on the header's line.

### What can lose typing or give a word to the wrong person
- Typing over the cells of the folder's own list is overwritten with no warning, unless it's a decision for a line that the run doesn't decide. So if the run and the list decide a line differently, the run wins.
- `[closed]` fits any word, even once its passage has opened. So if lines of the words file move, such a row decides whichever word is now on its line, with no warning. So does a row whose line now holds another word that's spelled the same.
- A decision that gives a new name follows that name. If you correct a `--name`, correct your copy of the list too: a name that's gone is refused, but one that has moved to another speaker takes its words along, with no warning.
- Wrong times in the speakers file may go unnoticed, even if they're all in milliseconds.
- A row that's joined to the header of the words, the speakers or the decisions may pass for more columns, and so be left out.

### Decisions and names
- A decision is refused if a spreadsheet rewrites its `word`, as `007` to `7`, or stores its accents differently. Write `[closed]` as the word to get round that.
- A speaker whose name is `?` can't be given a word by a decision, until `--name` gives them another.
- `--name` is split at its first `=`, so it can't rename a speaker whose name has one.
- "Paul" and "paul" are two speakers, with no warning. So are names that only look alike, such as "Mme Roy" with a space and with a no-break space.
- A run without `--name` shows the speakers file's labels again, even in a folder whose transcripts had names.

### Turns and how they look
- Only punctuation tells an answer from a murmur. The "Yes." after "is that right?" stays in brackets in the interviewer's turn. A murmur gets a turn, and so breaks a story, after a listener's "Really?", a doubtful "Smith(?)", an unlisted tag such as "tsé?", or a "?" that's a record of its own. Every word keeps its speaker either way.
- No mark but `?`, `？` and `؟` ends a question. A word between a question and its "Yes.", such as an uncertain "um" or a "[laughs]", can keep that "Yes." in brackets.
- A story's last word that's also a murmur, with the listener's murmur before it, can't be told from a listener's word. In "Then I could / mm / see.", the "mm" ends the turn, and "see." gets a turn of its own or goes in brackets in the listener's.
- An invisible character, such as a soft hyphen or a direction mark, stops a word from being a murmur, unless it follows punctuation or a symbol.
- A word that has braces of its own is shown as it's given, so an open `{laughs}` looks closed in archival.txt. The public transcript is right either way.

## What's proved
These rules are proved for any words, speakers and passages. The first seven are about the records once they've been read, and the turns before they're written out as text.

- **Order.** Sorting the words and grouping them into turns keeps each word exactly once, in order of time, with the speaker that it was given. Words that start together keep their order.
- **Speakers.** Before any decisions, a word is given to a speaker when, and only when, that speaker's records cover some of it, and more than anyone else's do. Time that two of a speaker's records share counts once. Otherwise the word is uncertain, and names everyone who ties for the most, once each, and nobody else.
- **Decisions.** A decision changes no word's text, times or place in the order, so it can't open or close a word. A word's speaker depends only on the overlap and the decision for its own line: a name gives it to that speaker, `?` makes a certain word unclear, and any other word stays as it was. A decisions file that's accepted decides only lines that hold a word, and names only people in the speakers file.
- **Names.** Each speaker gets the name that `--name` gave, or else keeps their own. No two get exactly the same name, though two names may look alike. Well-formed `--name` options are refused when, and only when, an OLD isn't in the speakers file or two speakers would share a name, and then no file is changed.
- **Turns.** Any number of brief murmurs and brief uncertain stretches stay inside a speaker's turn when that speaker said anything before them, even just a murmur, and says more than a brief murmur after them, with nothing but such murmurs and stretches between. A murmur right after a question is an answer, and counts as saying more, unless it's uncertain. Every other change of speaker starts a turn, and nothing else does but a gap in the public transcript. A turn opens and closes with its own speaker's words.
- **Closed words.** The public turns hold no word that overlaps a passage still closed on the given day, and hold every other word exactly once.
- **Gaps.** Each passage that's still closed has exactly one gap among the public turns, in order of time, and there are no other gaps. Every word above a gap ends by the time its passage starts, and no word below it starts before the passage ends.
- **The header's line.** A closed passages file is never accepted if a date that a passage could have is anywhere on its header's line.
- **Milliseconds.** The public turns are never made from words of which more than half each last more than 30 seconds, whatever the options.
- **Empty passages.** Without `--allow-empty`, the public turns are never made while a passage that's closed on the given day overlaps no word.
- **Open passages.** The public turns are never made until a warning has been written to standard error for each passage that's open on the given day.
- **Refusals.** No file is changed until the words, the speakers, the closed passages and any decisions have each been read and accepted, and each open passage has had its warning.
- **Earlier decisions.** No file is replaced until the folder's uncertain.csv has been looked for, and the run has a decision for each line that was found decided there. Once a list has been opened, the check of its columns and rows is never skipped.

The proofs don't rule out a crash, such as running out of memory. As it runs, the program is also kept from reaching any file that package.stet doesn't list.

## What's only tested
The proofs leave these jobs to the tests.

- **Reading.** The files and options are read correctly, and so is today's date. Each bad row is refused at its own line, and none is skipped. The right records are handed to each proved step.
- **Refusing.** A header is refused for its other faults, such as a missing column. No other words file is refused for milliseconds, no other passage is refused as empty, and the first empty one is named. A refusal mentions an earlier public.txt.
- **Warning.** Each open passage gets just one warning, which says why it's open. An empty passage that's allowed gets one too.
- **Murmurs and questions.** The right words are taken for murmurs, and for the ends of questions. The proof about turns takes both on trust.
- **Decisions.** Each row becomes the right decision. A run's uncertain.csv, given back as the decisions, writes the same three files.
- **Names.** `--name` changes nothing but the names in the files, and a decisions file gives each word to the same person with it as without. The steps that attribute words and make turns are never given the new names.
- **The folder's list.** The list is found, and so are its decided lines. It's refused if it can't be read or has other columns.
- **Writing.** The files have the right names, labels, brackets, braces, paragraphs and notices, and uncertain.csv has the right cells and masks closed words. The public transcript is the same as if the closed words had never been said.
- **Saving.** Each file is whole after a kill, a power loss or a failing disk, and public.txt is replaced first. Two runs at once don't mix their files or drop a line that the other decided.

src/model.tests compares both transcripts in full, and every cell of the list, with a separate model of the spec. It does so on small, crowded interviews and on long conversations, both generated, with and without decisions and names. One script runs 200,000 murmurs in a row, and another a million words, which takes about 3 seconds and 340 MB. A third decides a million uncertain words, in a run of about 4 seconds and 700 MB, and then swaps their speakers' names.

To check all of this, run `stet prove --thorough` and then `stet test --thorough --scripts`.
