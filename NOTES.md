# Notes

## Rules that must always hold
1. None of my sightings is dropped or duplicated.
2. Each sighting keeps the whole name that I wrote, and says why it changed.
3. After a split, my sighting gets a species only if the split is decidable by location and exactly one candidate occurs there.
4. Otherwise my sighting keeps every species that it could be, until later revisions leave just one.
5. An ambiguous sighting never adds to my life count.
6. The report adds up: what I had, plus what I gained, less what I lost, is what I have.
7. My own files are never overwritten, and a mistake in one of them writes nothing.
8. Unless its name is taken whole, my sighting gets the same candidates, and gives the same life list, as it would without its bracketed parts.
9. Every name in my range table is either in a revision or reported to me.
10. My history adds up: the list before, changed by each entry in turn, is the list after. Without `--until`, that's exactly my life list.
11. At no step of my history does a sighting count while it's ambiguous.
12. The period only chooses entries: cut it in two, and the halves give the same entries as the whole.
13. My saved list has exactly the species of the report's life list, each once.
14. Its numbers run from 1 with no gaps, and its dates never go backwards.
15. A lone `"` in a cell never hides one of my rows. The one exception is a note that opens a quote before its words and never closes it.
16. No split rules a species out where my table lists it under a new name that a rename gave it.
17. Invisible marks never change a sighting's candidates or my life count.

## Other rules
### Names and places
- Names and places match regardless of case, extra spaces and the curl of an apostrophe or ʻokina. Accents and hyphens count. So a rename that changes only case or an apostrophe changes nothing, though it's given as a reason.
- A changed name is spelled as it first appears in the revisions, and the report and the list spell any other species as it first appears in the three files. In the report, an uncertain sighting's own line has its name as written only if brackets were left out of its species.
- A species is spelled without its invisible marks. They're ignored in headings and after a ditto mark too, and any cell with nothing else is blank. A date, `change` or `by_location` that has one in it is a mistake.
- Brackets may be nested, and each one ends a word. The words outside them are joined by single spaces, while a name with no brackets keeps the spacing that it was first written with.
- A name with `/`, `;`, `×` or `?`, or the word `sp`, `spp`, `x`, `hybrid` or `or`, isn't one species, whatever punctuation is around the word. It's ambiguous unless a revision turns it into a species. In the history, such a revision adds to `N settled`, and one that does the reverse adds to `N uncertain`.
- A sighting's location is one place. In `US/Oregon/Bend; US/Maine`, all that follows `US/Oregon` is taken to be inside it.

### Revisions and counts
- A revision of a name that an earlier one retired is a mistake, unless the name has come back. So is a second row with the same date, `from` and `to`.
- An ambiguous sighting keeps all of the split's species, even one that doesn't occur at its location. So if two of three occur there, lumping just those two doesn't settle it. A later split acts on each candidate separately, so location may narrow one of them while the others stay.
- The count "as recorded" is of the distinct species in the sightings file. A rename is one loss and one gain. A species is lost if all its sightings become ambiguous, even if none of their candidates is on the list, so a split can lower the life count.
- In the history, a revision is the kind that its row says. A rename into a species that's already on the list is `renames -1`.

### The range that a species had at an earlier split
- The range table gives each name's latest range. So the rows of a name that a split kept are only the smaller species'.
- A species that was later split or renamed occurs wherever its products do, and its range is unknown if one of theirs is. But if its name is gone for good and has rows of its own, it occurs wherever those say, and also wherever any species that it became by splits and renames is known to. One with no known range then adds nothing.
- A rename or a split into a name that an earlier revision left in use, such as renaming C as A, is a lump with that species, and so hands back no range. Any other name makes a new species, even if the sightings already use it.
- A lump's range isn't handed back to its parents, which keep their own rows.
  - If the lump kept a parent's name, or a later revision gave that name to another bird, the parent is known to have occurred only where the lump does and no other parent might, and to have been absent only where the lump is. Anywhere else, an earlier split stays undecided. Another parent with no rows might be anywhere.
  - If a species was renamed, and the new name later came back for a lump that includes it, an earlier split stays undecided where only that lump is listed.
  - If the lump is split back into exactly its parents' old names, an earlier split uses the ranges that they have now. That outranks the rest of this rule, even if it went into another lump that was split back. A lumped name that comes back in any other way is taken for another bird.

### Files
- A sightings file that has one of the four added columns is refused, so the output can't be migrated again.
- The output is UTF-8, with LF and no byte-order mark. Both CSV files keep a control character, and a cell that a spreadsheet would take for a formula. The report and the printed lines replace a control character.
- `--out` can't be a link, and its parent folder has to exist. The folder keeps its permissions, but its files get the default ones. `--list` follows a link, and can't name an input or one of the two results.
- An earlier run's file is known by its first line alone, whatever bytes follow, and is replaced without warning. A folder is an earlier run's if it holds just such a checklists.csv and report.txt, and perhaps the file that this run's `--list` names. A spreadsheet may have saved a header again with quotes, CR LF or a byte-order mark.
