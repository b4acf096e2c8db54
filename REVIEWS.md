# Reviews

## 2027-01-07, at 02d9dc6
**No bug was found.**

### Tried, on the built program
- 8,000 small, crowded interviews against a separate model of the rules, with decisions, `--name` (swaps and clashes too), every separator, and words and names that look like formulas, quotes, `?` or `[closed]`. Clashing names were refused. In the rest, both transcripts and the list's lines matched, and the list, given back, wrote the same three files.
- Files that were empty, cut short or piped, a passage given twice or inside an open one, the largest time, and a passage's last day under ten settings of the time zone.
- Oddly named folders, links as inputs and outputs, a full standard output or error, and 200 races between two runs with different decisions.
- A folder's list that was sorted, cut short, given a title or saved in another encoding. Each stopped the run.
- 30,000 words and 100 passages took 0.1 s. A million shuffled words, 30 speakers and 1,000 passages took 8 s.

### For the owner to decide
The rules allow each of these, but each could hurt a user. All were seen, and all exit with 0 and no warning. The worst is first.

1. **Should a closed passage be checked against its words?** One from `1:02:03.5` to `1:02:06` that loses its hour, as in a spreadsheet's `mm:ss.0` format, closes the word at 2:04 and publishes the one at 1:02:04. README.md gives this limit.
2. **Should a run say when it changes a decision in the folder's list?** Decide a word as `?`, type `Bob` over that in the folder's own uncertain.csv, and run the same command again. `Bob` is lost, and the list says `?` again. The rule lets a decision change, and so it protects only what's typed on a line that the run doesn't decide.
3. **Should correcting a `--name` move decided words?** Give a word to `S1`, with `--name S0=Paul --name S1=Ann`, and the list says `Ann`. Give that list back with `--name S0=Ann --name S1=Paul`, and the word is now S0's: "Paul: We lost [Ann: Mm-hmm.] the farm." becomes "Ann: We lost Mm-hmm. the farm." README.md gives this limit.
4. **Should a `[closed]` row that decides a word in no passage get a warning?** After a line was added to the words file, `8,[closed],Ann` gave Bob's open "When?" to Ann, in public.txt too. README.md gives this limit.
5. **Should a run that forgets `--name` be stopped?** It replaces a named public.txt with one that shows the labels, unless a decision happens to use a new name. A mistyped OLD is refused for that very harm.
6. **Are names that differ only invisibly one name?** `Mme Roy` with a space and with a no-break space are accepted for two speakers, which gives `Uncertain (Mme Roy or Mme Roy)`. So are `Ann` with and without a zero-width space, and a NEW that's only a zero-width space.
7. **Should other typing in the folder's list be protected?** It's replaced if the names were typed one column to the right of `decision`, or if that heading has become `décision`.

The limits that the owner has settled (braces in a word, "Paul" and "paul", and telling answers by punctuation) behave as README.md says. `Bob (was Ann)`, the open question in NOTES.md, reads back correctly.
