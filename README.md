# Interview speaker turn assembler

Joins an interview's timed words and timed speaker records into an archival transcript, a public transcript without the passages that the narrator closed, and a list of uncertain attributions.

Build it with `stet build`, and try the example:

    tmp/main example/words.csv example/speakers.csv example/closed.csv --out tmp/example
    cat tmp/example/public.txt

```text
[00:00:00] Paul: Where did you grow up?

[00:00:02] Thérèse: In Saint-Boniface, right by the river. [Paul: Mm-hmm.] We lost the house in the 1950 flood.

[Passage from 00:00:09.000 to 00:00:11.500 closed through 2045-12-31]

[00:00:12] Thérèse: Then we moved

[00:00:13] Uncertain (Paul or Thérèse): north.
```

| Option | |
|-|-|
| `-o`, `--out FOLDER` | Where to write. Give each interview its own folder. |
| `--as-of 2030-01-31` | The day of publication. It's today by default. |
| `--brief 1.5s` | The longest interruption that can stay inside a turn. It's 2s by default. |
| `--murmur WORD` | One more word to treat as a murmur. It can be repeated. |

It exits with 0 on success, 2 for a bad option or input (nothing is written, and older output stays), and 3 if it couldn't write.

## Input
Three UTF-8 CSV files, each with a header. Rows may be in any order, and other columns are ignored.

| File | Columns | |
|-|-|-|
| Words | `start,end,word` | Punctuation goes with its word. |
| Speakers | `start,end,speaker` | Records may overlap. |
| Closed passages | `start,end,until` | `until` is the last closed day, as YYYY-MM-DD. If nothing is closed, give just the header. |

A time is `83.25` (seconds), `1:23.25` or `0:01:23.25`. Cells may be separated by commas, tabs or semicolons, and with semicolons a time may be `83,25`.

## Output
Each run replaces these files, so make corrections in the inputs or in a copy.

- **archival.txt** has every word, with closed ones in `{braces}`. It isn't for the public.
- **public.txt** leaves out any word that overlaps a closed passage at all, and marks the gap.
- **uncertain.csv** is for staff. It gives each uncertain word's line in the words file, its times, and who might have said it. A closed word is shown as `[closed]`.

A word goes to the speaker who overlaps it most. If there's a tie, or nobody overlaps it, it's marked `Uncertain`. A brief murmur ("mm-hmm", "ouais"), or a brief stretch of uncertain words, stays in `[brackets]` inside a turn if the same speaker goes on after it.

## What's proved and what's tested
Proved, for any words, speakers and passages:
- Sorting the words and grouping them into turns keeps each word exactly once, in order of time.
- The public turns hold no word that overlaps a passage still closed on the given day, and hold every other word exactly once.
- A word is given to a speaker when, and only when, that speaker overlaps it and does so more than anyone else. Otherwise it's uncertain. Merging a speaker's records neither adds time nor loses any. Gathering each speaker's records, and measuring one record's overlap with a word, are only tested.

Only tested: reading the files, finding today's date, which interruptions stay inside a turn, the list of uncertain words, and writing the turns out as text and files. One test reads all three files back and compares them with a separate model of the spec, on generated interviews. Another runs a million words, which takes about 3 seconds and 420 MB.
