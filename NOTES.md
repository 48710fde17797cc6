# Notes

## Open questions
- **In a roll whose first line ends in LF or CR LF, does a lone CR end a line?** It could also be a stray, as in `Steers,S<CR>1`, which is read as the tag `S 1`. We take it for a stray wherever that gives a good line, and otherwise for a line's end, so that rule 16 holds however the lines end. So `Steers,S1<CR>Steers,S2` is two lines, but `Steers,S1<CR>S2` is one, whose tag `S1 S2` goes back on the scale.

## Rules that must always hold
1. A weight is never paired with an animal across a page join that the evidence leaves ambiguous.
2. Each page belongs to at most one recovered session.
3. Pages left over from erased sessions are never attached to current ones when their generation marks differ.
4. Nothing is read from bytes that fail their checksum.
5. Nothing vanishes silently: each page that isn't blank is in a session, in a fragment, or listed as unreadable.
6. No file is ever overwritten, least of all the dump.
7. Whatever bytes a short dump has lost, and wherever, no record is put together from two of its pages.
8. Each page of a short dump that can be read is still in exactly one session or fragment, with all its whole records.
9. With a true and full roll, and within README.md's limits, no animal gets a weighing from another animal, session or week.
10. Each listed animal either has a row in its session's roll sheet or is in reweigh.csv, never both.
11. No weighing is in the roll sheets twice.
12. An animal whose weight was recovered isn't sent back to the scale just for how the roll has its capitals or zeros, unless rule 9 or 10 needs that. They do where one title lists tags that match each other, since each spelling counts as an animal.
13. No sheet changes the spelling of a tag from the scale, apart from the usual ' marks.
14. Spaces around a title or tag never change who has a weighing or who goes back on the scale.
15. A fragment whose records disagree in their kinds of value is never placed.
16. When a roll is refused by a line's number, that line is really wrong.

## Other rules
- The memory has the invented layout in README.md: 1,024 pages in four banks, where a back-link gives a position in a bank, and only the lost directory knew which bank.
- A join is ambiguous whenever any other readable page could stand on either side of it, or the back-link could name a page that's too damaged to read. The likelier of two pages is never picked.
- The highest mark on a readable page is the current generation.
- The generation mark never wraps from 65,535 to 0.
- Damage never leaves a written page perfectly blank, and a dump of full length has each page in its place.
- A page whose body is damaged but whose header is sound keeps its place in the chain. Only the records that touch it are lost.
- A session needs its first page intact. Otherwise its records are a fragment, with values but no field names.
- A session ends before the first page that has a record which doesn't fit its fields, and the rest is a fragment. Fields are never used to choose between pages.
- Pages that link in a loop are each a fragment of their own.
- Sessions are numbered in the order of their titles, and then of their first pages.
- In a short dump, a current fragment that isn't a first page has the reason "the dump is short, so no join is certain". First pages have the same reasons as in any dump.
- Pages are never looked for between the 128-byte boundaries of a short dump.
- A dump that's too long, or has no readable page, is refused.
- Any unreadable page gives exit code 1, since it could have been a whole session. Erased pages don't.
- An export that didn't finish isn't resumed. Its folder has to be emptied, or another one named.
- The CSV files are for spreadsheets, so text that one would run or change, such as =1+1 or the tags 007, MAR12 and 5PM, gets a ' in front. Only English names of months are known.
- A sample has two erased weeks under its current sessions, and its last session loses its last page to the power failure, unless that's its only page.
- A sample that's refused writes nothing, and its dump, key and roll each need a path of their own. If the key or the roll can't be saved once the dump has been, what's saved stays, nothing more is written, the message says so, and the exit code is 3.
- A sample's roll has every animal that crossed the scale, even those whose page was never written.
- Only `--roll` on `scan` and `export` is refused if it's repeated. Of any other repeated option, the last counts.
- A roll is UTF-8, with or without a byte-order mark. A line that isn't is refused as "line N". Lines are counted from 1, with the empty ones, and an empty file is refused as line 1.
- A roll is refused by its first wrong line. But a line that isn't UTF-8 comes before any other, except one above it with an open quote.
- A roll's lines end in LF, CR LF or a lone CR, in any mix. But if the first ends in LF or CR LF, a lone CR is read as a space where it's next to a line's ending, or is outside quotes and leaves its line empty or with just a title and a tag.
- A line of the roll that has only commas is empty, and empty cells at a line's end don't count. So `Steers,S1,` is read, and `Steers,,S1` is refused.
- A tag that the scale stored as a number is matched as the sheets show it, so the number 7 matches 007, and 7.0 doesn't match 7.
- For a clash, a tag is listed as many times as its title has lines that match it, however they're spelled.
- "not on the roll" gives each of the scale's spellings once, even those that match each other or only differ in their spaces. So does a list of the sessions off the roll that a fragment fits.
- A session is closed if its last recovered page has the scale's closing mark, even if it has lost records.
- A listed session that was recovered is named as a source, even if it has no rows.
- Only the ASCII letters and digits of a title go into a file's name, and only from its first 127 bytes, which is the most that a session's title can have.
- The report shows no control character from a roll.
