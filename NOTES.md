# Notes

## Open questions
- **What does the scale's memory look like?** SPEC.md calls it invented, so this project invents it: 1,024 pages in four banks, where a back-link gives a position in a bank, and only the lost directory knew which bank.
- **When is a join ambiguous?** We take the strict reading: whenever any other page could stand on either side of it, even one that's too damaged to read. The likelier of two pages is never picked.
- **Which generation is current?** The directory knew. We take the highest mark on any readable page, so if nothing survives from after the last erase, the sessions from before it are recovered.

## Rules that must always hold
1. A weight is never paired with an animal across a page join that the evidence leaves ambiguous.
2. Each page belongs to at most one recovered session.
3. Pages left over from erased sessions are never attached to current ones when their generation marks differ.
4. Nothing is read from bytes that fail their checksum.
5. Nothing vanishes silently: each page that isn't blank is in a session, in a fragment, or listed as unreadable.
6. No file is ever overwritten, least of all the dump.
