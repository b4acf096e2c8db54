# Reviews
The bugs below have since been mended, and the owner has answered the questions. NOTES.md and README.md say what holds today.

## 2027-01-07, at 02d9dc6
**No bug was found.**

### Tried, on the built program
- 8,000 small, crowded interviews against a separate model of the rules, with decisions, `--name` (swaps and clashes too), every separator, and words and names that look like formulas, quotes, `?` or `[closed]`. Clashing names were refused. In the rest, both transcripts and the list's lines matched, and the list, given back, wrote the same three files.
- Files that were empty, cut short or piped, a passage given twice or inside an open one, the largest time, and a passage's last day under ten settings of the time zone.
- Oddly named folders, links as inputs and outputs, a full standard output or error, and 200 races between two runs with different decisions.
- A folder's list that was sorted, cut short, given a title or saved in another encoding. Each stopped the run.
- 30,000 words and 100 passages took 0.1 s. A million shuffled words, 30 speakers and 1,000 passages took 8 s.

### For the owner to decide
The rules allow each of these, but each could hurt a user. All were seen, and all exit with 0 and no warning. The worst is first.

1. **Should a closed passage be checked against its words?** One from `1:02:03.5` to `1:02:06` that loses its hour, as in a spreadsheet's `mm:ss.0` format, closes the word at 2:04 and publishes the one at 1:02:04. README.md gives this limit.
2. **Should a run say when it changes a decision in the folder's list?** Decide a word as `?`, type `Bob` over that in the folder's own uncertain.csv, and run the same command again. `Bob` is lost, and the list says `?` again. The rule lets a decision change, and so it protects only what's typed on a line that the run doesn't decide.
3. **Should correcting a `--name` move decided words?** Give a word to `S1`, with `--name S0=Paul --name S1=Ann`, and the list says `Ann`. Give that list back with `--name S0=Ann --name S1=Paul`, and the word is now S0's: "Paul: We lost [Ann: Mm-hmm.] the farm." becomes "Ann: We lost Mm-hmm. the farm." README.md gives this limit.
4. **Should a `[closed]` row that decides a word in no passage get a warning?** After a line was added to the words file, `8,[closed],Ann` gave Bob's open "When?" to Ann, in public.txt too. README.md gives this limit.
5. **Should a run that forgets `--name` be stopped?** It replaces a named public.txt with one that shows the labels, unless a decision happens to use a new name. A mistyped OLD is refused for that very harm.
6. **Are names that differ only invisibly one name?** `Mme Roy` with a space and with a no-break space are accepted for two speakers, which gives `Uncertain (Mme Roy or Mme Roy)`. So are `Ann` with and without a zero-width space, and a NEW that's only a zero-width space.
7. **Should other typing in the folder's list be protected?** It's replaced if the names were typed one column to the right of `decision`, or if that heading has become `décision`.

The limits that the owner has settled (braces in a word, "Paul" and "paul", and telling answers by punctuation) behave as README.md says. `Bob (was Ann)`, the open question in NOTES.md, reads back correctly.

## 2027-01-07, second review, at 12ab36d
**Three bugs were found.** The first loses staff's work. The others only misplace a turn, and every word keeps its speaker.

### Bugs
**1. Decisions in the folder's list are overwritten if a `;` follows its header.**
- Input: run README.md's first command, replace tmp/example/uncertain.csv with this, and run the command again.

      line,start,end,word,reason,speakers,decision;notes
      31,00:00:13.200,00:00:13.600,north.,tie,Paul or Thérèse,Paul;sure

  A French spreadsheet that separates by semicolons opens the list as one column, and should save this once a note is typed in the next. The file was written by hand, since there was no spreadsheet to try.
- Right answer: exit 2, with no file changed. Rule 11 protects a list that has a `decision` column and can't be read, and NOTES.md says that it counts as having one "even if its header is damaged".
- What it did: exit 0, no warning, and `Paul` is gone. It's the same if the header ends in `decision;`, in `decision;decision`, or in a tab and `notes`, and in Windows-1252. The run is rightly stopped if the first column is in quotes, or if `notes;` comes before the header.

**2. Only the ASCII `?` makes a murmur an answer.**
- Input: A says `你去過嗎？` (0 to 0.4), B says `係。` (0.5 to 0.9), and A says `幾時？` (1 to 1.4), each with a speaker record of the same times. Give `--murmur 係`, which is Cantonese for "yes".
- Right answer: three turns. NOTES.md says "A murmur right after a question mark is an answer, and gets a turn", and it does get one if `？` is changed to `?`.
- What it did: one turn, `A: 你去過嗎？ [B: 係。] 幾時？`. The Arabic and Persian `؟` fails the same way.

**3. Words that are in no list are taken for murmurs.**
- Input: at the same times, A says `We`, B says `۱۳۵۷.` (a year, in Persian digits), and A says `left.` Or B says `ਜਾ!` (Punjabi for "go!"), with `--murmur ਜੀ` (a polite "yes").
- Right answer: three turns, as there are for `1357.`, and for `ਜਾ!` without the option. NOTES.md ignores only case, punctuation, repeated letters and how accents are stored, and rule 5 says that nothing else stays inside another's turn.
- What it did: one turn, with B's word in brackets. So it did for `½`, `１９５０` and `५०`, and for `ǫ́h` with `--murmur ǫh`, though `óh` is rightly told from `oh`.

### Tried, on the built program
- About 80 spellings of murmurs and questions, in several scripts, and 14 ways of saving the folder's list, each in two encodings.
- Closed files with odd line ends, byte-order marks, padding, dates and times, two files run together, and quotes in a tab-separated file.
- Options in other orders and forms, empty paths, `-`, and the folder's own list on standard input.
- Outputs with a group, an access list or a hard link, a folder or a pipe in an output's place, a limit on file size, and four signals in the middle of a save. Permissions were kept, and the next run cleared away the draft.
- 500 interviews whose words and names were drawn from quotes, separators and formula signs. No two names were listed alike, and each list, given back, wrote the same files.
- 60,000 words with 20,000 passages (6 s), 10,000 speakers (3 s) or 1.2 million speaker records (1 s), and a file of 2,000 columns.

### For the owner to decide
These are beside the seven above. All were seen, and the worst is first.

1. **Should a closed file whose header holds a time or a date be refused?** If `start,end,until,note` has no newline at its end, `echo 9,11.5,2045-12-31,family >> closed.csv` joins the passage to the header. The example then publishes "My brother never forgave our father.", with exit 0 and no warning. The only sign is `0 closed` in the summary. It's the same if the header ends in a Unicode line separator (U+2028), which some editors show as a new line.
2. **Should words whose times look like milliseconds be refused?** With the example's words and speakers in milliseconds, as some recognizers give them, its passage closes "Where" and the same sentence is published, with no warning. README.md gives the limit on wrong times, and the transcript's times are plainly too large.
3. **Should a "Yes." be an answer when something comes between it and the question mark?** It stays in brackets in the asker's turn after an uncertain "um", after a `»` that's a record of its own, and after `left? [laughs]`. README.md's limits don't give these.
4. **Should a decision's `word` be compared as names are?** If the words file stores `été` with separate accents, a row in which it's typed in the usual way is refused as another word, though the two look the same. Copying the word, or writing `[closed]`, gets past it.
