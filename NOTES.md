# Notes

## Open questions
There are none.

## Rules that must always hold
1. A weight is never paired with an animal across a page join that the evidence leaves ambiguous. In a short dump that's every join, whatever bytes it has lost, and wherever.
2. Each page that isn't blank is in exactly one session or fragment, with all its whole records, or else is listed as unreadable. That goes for a short dump too.
3. Pages left over from erased sessions are never attached to current ones when their generation marks differ.
4. Nothing is read from bytes that fail their checksum.
5. No file is ever overwritten, least of all the dump.
6. With a true and full roll, and within README.md's limits, no animal gets a weighing from another animal, session or week.
7. Each listed animal either has a row in its session's roll sheet or is in reweigh.csv, never both, and no weighing is in the roll sheets twice.
8. Spaces around a title or a tag never change who has a weighing or who goes back on the scale. Nor is an animal whose weight was recovered sent back just for how the roll has its capitals or zeros, unless rule 6 or 7 needs that. They do where one title lists tags that match each other, since each spelling counts as an animal.
9. No sheet changes the spelling of a tag from the scale, apart from the ' marks for spreadsheets.
10. A fragment whose records disagree in their kinds of value is never placed.
11. When a roll is refused by a line's number, that line is really wrong.

## Other rules
These are the ones that neither SPEC.md nor README.md gives.

### Dumps and sessions
- A dump that's too long, or has no readable page, is refused.
- A page whose body is damaged but whose header is sound keeps its place in the chain. Only the records that touch it are lost.
- A session needs its first page intact. Otherwise its records are a fragment, with values but no field names.
- A session ends before the first page that has a record which doesn't fit its fields, and the rest is a fragment. Fields are never used to choose between pages.
- A session is closed if its last recovered page has the scale's closing mark, even if it has lost records.
- Sessions are numbered in the order of their titles, and then of their first pages.
- Pages that link in a loop are each a fragment of their own.
- In a short dump, a current fragment that isn't a first page has the reason "the dump is short, so no join is certain". First pages have the same reasons as in any dump.

### Reading a roll
- A roll is UTF-8, with or without a byte-order mark.
- Its lines end in LF, CR LF or a lone CR, in any mix. But if the first ends in LF or CR LF, a lone CR is read as a space where it's next to a line's ending, or is outside quotes and leaves its line empty or with just a title and a tag. So `Steers,S1<CR>Steers,S2` is two lines, but `Steers,S1<CR>S2` is one, with the tag `S1 S2`. A run of such CRs is one space.
- Empty cells at a line's end don't count, so a line of only commas is empty. `Steers,S1,` is read, and `Steers,,S1` is refused.
- A roll is refused by its first wrong line. But a line that isn't UTF-8 comes before any other, except one above it with an open quote. Lines are counted from 1, with the empty ones, and an empty file is refused as line 1.

### Calling a roll
- A tag that the scale stored as a number is matched as the sheets show it, so 7.0 doesn't match 7.
- For a clash, a tag is listed as many times as its title has lines that match it, however they're spelled.
- "not on the roll" gives each of the scale's spellings once, even those that match each other or only differ in their spaces. So does a list of the sessions off the roll that a fragment fits.
- A listed session that was recovered is named as a source, even if it has no rows.
- The report shows no control character from a roll.

### Files and options
- Only the ASCII letters and digits of a title go into a file's name, and only from its first 127 bytes, which is the most that a session's title can have.
- A tag that looks like a date only gets its ' mark if the month's name is English.
- A sample has two erased weeks under its current sessions, and its last session loses its last page to the power failure, unless that's its only page. Its roll still has the animals on that page.
- A sample's dump, key and roll each need a path of their own. If the key or the roll can't be saved once the dump has been, what's saved stays, nothing more is written, the message says so, and the exit code is 3.
- If an option is repeated, the last counts, except for `--roll` on `scan` and `export`.
