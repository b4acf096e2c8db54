# Notes

## Rules that must always hold
1. Every word appears exactly once in the archival transcript, in order of time.
2. A word that overlaps a closed passage at all is absent from the public transcript.
3. Every other word appears exactly once in the public transcript. Each closed passage has exactly one notice there, even if it overlaps another or holds no words, below all that was said before it and above all that was said after.
4. A word that has no decision goes to the speaker who overlaps it most. When two fit equally well, or nobody fits, it's marked uncertain and listed with everyone in the tie, and never guessed. A decision that names a speaker gives the word to that speaker, who must be in the speakers file. `?` leaves an uncertain word as it is, and makes a certain one `Uncertain (unclear)`.
5. A brief murmur doesn't chop up a story. Brief murmurs and brief uncertain stretches, however many come in a row, stay inside a speaker's turn when that speaker said anything before them, even just a murmur, and says more than a brief murmur after them, with nothing but such murmurs and stretches between. A murmur that answers a question counts as saying more, unless it's uncertain, and a gap in the public transcript ends any turn. Nothing else stays inside another's turn. Staying there never changes whose a word is: rule 4 alone decides that, and a word that it doesn't give to the storyteller is shown in brackets with its own label. So a murmur that has no decision is shown as the storyteller's own word exactly when the storyteller's records overlap it most.
6. A row that can't be understood stops the run before anything is written. It's never skipped, and a closed passage is never dropped for being on the header's line. A row of the decisions file whose `decision` is blank decides nothing, and is passed over.
7. Unless `--allow-empty` is given, no run publishes while a passage that's closed on the day of publication holds no words. A passage that has opened is never refused for that.
8. No passage opens without a warning. Each one that a run treats as open gets just one, with its file and line, before anything is written.
9. A decision changes only who said its own word: never another word's speaker, nor any word's text or order, nor whether it's closed.
10. Giving back a copy of a run's uncertain.csv as the decisions, with all else the same, writes the same three files.
11. No file is changed while the folder's uncertain.csv has a decision for a `line` that the run has none for, or anything that's typed outside the program's own columns. The list is replaced only if it's blank, or it can be read and has exactly the columns that the program writes, with or without `decision`.
12. Naming speakers by `--name` changes only what they're called: never who said a word, where a turn or paragraph starts, or any word's text, even one that's spelled like OLD. So a decisions file that's accepted without `--name` gives each word to the same person with it.
13. Two different speakers are never shown under the same name.
14. A word is a murmur only if it differs from a listed one by nothing but case, punctuation, symbols, repeated letters or how accents are stored.

## Other rules

### Times and speakers
- Times are rounded to the nearest nanosecond, and a tie is an exact tie at that precision.
- A word that ends just as a closed passage starts, or starts as it ends, doesn't overlap it.
- A word with no length is an instant. It's closed if it's in or on the edge of a closed passage, and it fits every speaker whose record it's in or on the edge of.
- Words that start together keep their order in the file.
- A speaker's records are added up over a word, and time that two of them share counts once. Names are compared exactly, apart from spaces at their ends and whether an accented letter is stored as one character or two.

### Murmurs and turns
- A murmur is a run of words that are all in src/murmurs.stet's lists or given by `--murmur`. A record of nothing but punctuation and symbols is one too. Several may be joined by dashes, commas or dots, as in "um-hmm". Its length is the sum of its words' lengths.
- A repeated letter takes its accents along. A repeated numeral, or a repeated syllable with a vowel sign, makes another word, so `ਜੀਜੀ` isn't `ਜੀ`.
- A murmur after a question isn't an answer if it's uncertain, or if the question ends in "eh", "hein", "know" or "right", with any of the three question marks.
- Neighboring unclear words are one uncertain stretch, whoever overlaps them.
- Three seconds of silence inside a turn start a new paragraph, with its time and the speaker's name again, at the next word of the turn's own speaker. Bracketed words before that word stay in the paragraph above. Shorter silences aren't added up.

### Reading the inputs
- A row is refused if a needed cell is blank or has a control character, if any cell holds a line break, or if it ends before it starts. So is a closed passage with no length. An empty line is ignored, and so is a row with a blank cell for each column. Any other row must have as many cells as the header.
- A refusal names the line that's at fault. The header alone decides a file's separator, which may also be a bar. It's refused if it names a needed column twice.
- The closed passages' header is refused for a date's form even if that's no real day, as 2045-13-45 isn't, or if other digits touch it.
- A words file that may be in milliseconds is refused as soon as its rows are read, and so before any fault in another file, or a passage that holds no words.

### Decisions and names
- A decisions row that's passed over must still be a whole row, with as many cells as the header. A refusal names the first row that's at fault in any way.
- No question mark but `?` means "can't tell".
- A name or a word in a decision may have the `'` that uncertain.csv puts before what looks like a formula. If that spelling is also another speaker's name, it means the one that uncertain.csv would mean.
- A word that's given the speaker that it already had counts as decided.
- Each side of a `--name` is read like a cell of the speakers file: spaces and tabs at its ends are dropped, and it's refused if it holds a line break or isn't UTF-8. The same OLD twice is refused even with the same NEW. A speaker may be given the name that they already have, or one that another `--name` frees.
- If `NEW (was OLD)` is itself someone's name, the list repeats `(was OLD)` until it isn't.

### The folder's list
- The folder's uncertain.csv is blank if it holds nothing but white space and a byte-order mark, so a row of commas isn't. Otherwise it's read as an input is, though of its cells only `decision`, and the `line` beside a decision, are looked at. A list that can't be opened stops the run too, and so does one that has a tab inside a row but none inside its header.
- The folder's uncertain.csv is checked again just before the files are saved. A run that's refused only then, because the list has just changed, has already given its warnings.

### Messages and saving
- Warnings come in the order of the closed passages' file. An open passage's says that `--as-of` opens it if it's still closed today, and otherwise that its date has passed. A refused run opens nothing, and gives no warnings.
- The line about an earlier public.txt also follows a refusal for a bad time zone, but not one for a bad command line. A `--name` gets it only if it doesn't fit the speakers file. If the folder can't be looked into, the line says that instead.
- A run that can't print one of its warnings changes no file. One that can't print its summary has already written its files.
- A new archival.txt or uncertain.csv can be read only by its owner. A file that's replaced keeps its permissions.
- No output replaces an input or is written through a link. Each file is replaced whole, public.txt first. A run that's cut short may leave the others out of date until it's run again.
