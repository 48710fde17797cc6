# Reviews

## 2027-01-07, of commit 895e375
I found two bugs: a wrong weight from a rare kind of dump, and a wrong line number in a message.

### What I tried
All of it ran through the built program, mostly on dumps from my own writer of README.md's layout.
- 2,500 random weeks over an erased one, with crowded back-links, damage, a dropped page, shared herds, dams' tags, repeated crossings and retyped rolls. The weighings in the sheets, reweigh.csv and the roll's total agreed with what was really weighed.
- 1,500 hostile dumps with sound checksums. None panicked.
- About 70 tags that a spreadsheet might change, and 27 odd rolls: stray quotes, line endings, byte-order marks, control characters and two rolls in one file.
- Pipes, links, wrong and doubled files, a full standard output, and two exports to one folder at once.
- A full memory of fragments. It exports in 0.4 s with a roll of 365 titles, and in 3.6 s with 6,144 titles.

### Bugs
**1. With a true and full roll, Monday's weights can be given as Friday's.** It takes a record with a sound checksum that doesn't fit its session's fields, in a fragment that's cut off by a lost page.

The input has two sessions of one generation, each with the fields tag (text) and weight (tenths). No record straddles a page, and the roll lists A1 to A4 under both Mon and Fri.

| Page | What's on it |
|-|-|
| 0 | Mon's first page, with A1 401.0 |
| 1 | Mon's second page, with A2 402.0. Unreadable |
| 2 | Mon's last page, with A3 403 *as a whole number*, and A4 404.0 |
| 9 | All of Fri. Unreadable |

- The right answer: Fri has no weighings, and all four go back. That's NOTES.md's rule 9, and none of README.md's limits applies. It's also the answer if A3's weight is stored in tenths.
- What it did: `export --roll` says "Fri: 2 of 4, from fragment 1". Friday's sheet has A3 403 and A4 404.0, and reweigh.csv leaves them out for Fri. The exit code is 1 either way.
- The program does follow the placing rules here, and the proof leaves such records out. So those rules and rule 9 disagree, and the owner may prefer to make it a limit.

**2. A roll with old Mac line endings is refused by the wrong line, if it isn't UTF-8.**
- The input: `printf 'session,tag\rSteers,S1\rSteers,Ren\216e\r'`, as the roll for any dump.
- The right answer: "line 3", by NOTES.md. That's what it says with `\n` endings, and other refusals count `\r` lines correctly.
- What it did: "line 1 of the roll: it isn't UTF-8 text", which points at a good heading.

### For the owner to decide
These follow README.md or NOTES.md, but could hurt. I ran each one.
1. **No roll can list a tag that's empty or ends in a space, and that can give cows their calves' weights.** Weaning has tag, dam and weight, and Cows has the dams. Weaning's first page and all of Cows are unreadable. The fragment is `C1,D1,201.0` and `C2 ,D2,202.0`, and the roll has `"C2 "` just as the scale does. The fragment is placed under Cows, and neither cow goes back. An untagged calf does the same. README.md would call this roll wrong, but no right one can be typed. Likewise, a session titled `Steers ` can't be named, so all its animals go back.
2. **If no current page can be read, last week's weights answer the roll.** With the same title in both weeks, it says "1 of 1 weighed" and reweigh.csv is empty. The exit code is 1, but nothing says that the week may be the wrong one. If the mark wraps from 65,535 to 0, the same happens with exit code 0.
3. **Pages that go blank can make a false join, with exit code 0.** With one page blanked in each of two lookalike sessions, A21 got B21's weight.
4. **A title used twice merges two sessions,** if one has lost its first page and the other isn't closed. The second's weighing of A2 stood in for the one that the first had lost.
5. **Matching tags can be too strict or too loose.** With 7 and 07 listed and one row 007, both go back, though that weight is there (the open question in NOTES.md). With two animals both typed as 7, one row answers for both, with exit code 0. The tag 1.5 matches 1.05.
6. **One record that doesn't fit costs the rest of its session.** With the 20th of 39 weights stored as a whole number, and no damage, 27 animals go back. That includes the one whose good record straddles the certain join where the session is cut.
7. **A ' can land inside a tag.** The sheets give `12,-B` as `12,'-B`, so that it can't run as a formula. NOTES.md only speaks of a ' in front.

### Claims that say less than they seem to
- Placing trusts a fragment's reason to tell whether it was cut off by a record that didn't fit. No claim fixes that reason.
- The claims of `roll_call.call` would allow a clashing fragment's rows in a title's weighings. What rules that out is its loop's invariant and the claim of `placed_batches`, so keep those.

## 2027-01-07, of commit 3a1ef80
A second review of the same code, which looks where the first didn't. I found one small bug, a wrong line number in a message. I found no wrong weight within README.md's limits, and didn't try the first review's two bugs again.

### What I tried
All of it ran through the built program.
- 2,000 samples of 1 to 200 sessions, with up to 100% damage and 500 crossings. About 890 were short, by `--drop-page` or by up to three losses of 1 to 32,768 bytes anywhere. My own model of README.md agreed with each line of fragments.csv and erased.csv, with the report's page counts, chains, reasons and "may follow" lines, and with the exit code. Each row of a roll sheet was in the key, and each listed animal had one row or was in reweigh.csv.
- About 80 command lines: `sample` at the ends of its ranges, one path spelled in two ways, `..` after a link, and odd names. Nothing was overwritten, and no refused sample left a file.
- Exports that were stopped by a signal or by a limit on a file's size. None left a report.txt.
- About 30 more rolls with stray quotes, mixed line endings and Unicode spaces, and reweigh.csv given back as a roll.
- A full memory of fragments with large rolls under one title: a million lines (2.9 s, the slowest), a million padded rows, 16,384 columns, a cell of 4 MB, and 3,000 spellings of one tag.

### Bugs
**1. A quote that's left open is blamed on a later, good line, if that line has a quoted cell.**
- The input: `printf 'session,tag\nSteers,"S1\nSteers,S2\nSteers,S3\n"Cows, dry",C1\n'`, as the roll for any dump.
- The right answer: "line 2". NOTES.md says that a line with a quote which is never closed is refused by its number, and that's what happens if the last line is `Cows,C1`.
- What it did: "line 5 of the roll: there's text after a cell's closing quote". Nothing is wrong with line 5, and the roll is read once line 2 is mended. The exit code is 2 either way.

### For the owner to decide
No rule clearly forbids these, but they could hurt. I ran each one.
1. **A session with no tag field can give its weights to cattle.** Hay has the fields bale and weight, for bales 1 to 20, and its first page is unreadable. All of Steers, with the tags 001 to 020, is unreadable too. The roll lists just the steers. It says "Steers: 7 of 20, from fragment 1", so 014 to 020 get the bales' weights and don't go back. README.md would call this roll partial, but it lists every animal, and a roll that lists Hay is refused whenever Hay is recovered.
2. **A short dump that repeats a page can give weighings twice.** A session has 20 animals that each crossed twice, and the roll says so. With its second page repeated, and the dump's end lost, the roll sheet has 52 rows for 38 weighings. That's against the words of NOTES.md's rule 11, but README.md only speaks of a short dump losing bytes. The exit code is 1.
3. **A definition that runs onto the second page loses the whole session, with no damage.** A title and eight ordinary fields took 131 bytes. The report says "the session's fields can't be read", though fragments.csv shows them all. It counts them as a weighing, so the fragment fits nothing on the roll and every animal goes back. README.md says that the scale writes no record so long, but also that one "is still read".
4. **Given `--roll` twice, it drops the first roll without a word.** If the first lists a session that never reached the memory, and the second has all the rest, the exit code is 0.
5. **Two stray quotes make one tag of the lines between them.** The lines `Steers,"S1`, `Steers,S2` and `Steers,S3"` are valid CSV, and count as one animal to weigh again. No scale's tag can have a line break.
6. **A no-break space isn't trimmed from a roll.** With one after S1, the report says "weigh again: S1" and "not on the roll: S1", which look the same.
7. **reweigh.csv doesn't always read back as it was meant.** Given as a roll, its tags `'B` and ` C` become `B` and `C`. It also has no byte-order mark, which Stet's CSV library says that Excel needs for a title such as Kühe. I tried no spreadsheet.
8. **An export that's killed can leave a hidden file.** After SIGTERM and `rm rescued/*`, the folder looks empty, but the next export is refused with "the folder isn't empty".
