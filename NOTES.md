# Notes

## Open questions about the spec
1. **Does a passage open on its `until` date, or the day after?** It stays closed through that date and opens the next day, since opening late does less harm than opening early.
2. **Who is the list of uncertain attributions for?** It's treated as a working paper for staff. In case it's passed around, it leaves out the text of closed words, though it still gives their times and possible speakers.
3. **May the public know that a passage is closed?** The public transcript marks the gap with the passage's times and date. It doesn't say who spoke, or how many words.
4. **What do the input files look like?** The spec doesn't say, so they're the CSV files that README.md describes.

## Rules that must always hold
1. Every word appears exactly once in the archival transcript, in order of time.
2. A word that overlaps a closed passage at all is absent from the public transcript.
3. Every other word appears exactly once in the public transcript.
4. A word goes to the speaker who overlaps it most. When two fit equally well, or nobody fits, it's marked uncertain and listed, and never guessed.
5. A brief murmur doesn't chop up a story, and is never put in the storyteller's mouth.
6. A row that can't be understood stops the run before anything is written. It's never skipped.
