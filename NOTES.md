# Notes

## Open questions about the spec
- Rule 15 can't be kept where a note opens a quote before its words, never closes it, and a later row has a lone `"`. That's the same text as a valid note of two lines that ends in a comma, which has to be accepted. Should such a cell be refused if a line of it looks like a row? For now it's a limit in README.md.
- If a split keeps its parent's name, are that name's rows the parent's own? For now they're only the smaller species', so the parent's range is unknown if another of its species has no rows.
- Does rule 16 cover a rename into a name that's already in use, such as C renamed A? For now it doesn't: that name isn't new, so it's a lump, and A's range isn't handed back to C.

## Rules that must always hold
1. None of my sightings is dropped or duplicated.
2. Each sighting keeps the whole name that I wrote, and says why it changed.
3. After a split, my sighting gets a species only if the split is decidable by location and exactly one candidate occurs there.
4. Otherwise my sighting keeps every species that it could be, until later revisions leave just one.
5. An ambiguous sighting never adds to my life count.
6. The report adds up: what I had, plus what I gained, less what I lost, is what I have.
7. My own files are never overwritten, and a mistake in one of them writes nothing.
8. Unless its name is taken whole, my sighting gets the same candidates, and gives the same life list, as it would without its bracketed parts.
9. Every name in my range table is either in a revision or reported to me.
10. My history adds up: the list before, changed by each entry in turn, is the list after. Without `--until`, that's exactly my life list.
11. At no step of my history does a sighting count while it's ambiguous.
12. The period only chooses entries: cut it in two, and the halves give the same entries as the whole.
13. My saved list has exactly the species of the report's life list, each once.
14. Its numbers run from 1 with no gaps, and its dates never go backwards.
15. A lone `"` in a cell never hides one of my rows.
16. No split rules a species out where my table lists it under a new name that a rename gave it.
17. Invisible marks never change a sighting's candidates or my life count.

## Other rules
- Names and places match regardless of case, extra spaces and the curl of an apostrophe or ʻokina. Accents and hyphens count. A changed name is spelled as it first appears in the revisions.
- A species is spelled without its invisible marks. They're ignored in headings and after a ditto mark too, and any cell with nothing else is blank. A date, `change` or `by_location` that has one in it is a mistake.
- Brackets may be nested, and each one ends a word. The words outside them are joined by single spaces, while a name with no brackets keeps the spacing that it was first written with.
- In the report, an uncertain sighting's own line has its name as written if brackets were left out of its species. A name that's taken whole is spelled there as it first appears in the three files.
- A name that no revision mentions is kept and counted, so a misspelled one counts as its own species.
- A name with `/`, `;`, `×` or `?`, or the word `sp`, `spp`, `x`, `hybrid` or `or`, isn't one species, whatever punctuation is around the word. It's marked ambiguous and never counts, unless a revision turns it into a species.
- The count "as recorded" is of the distinct species in the sightings file. A rename is one loss and one gain, and a species is lost if all its sightings become ambiguous.
- A name means what it meant on the sighting's date. An earlier revision applies only if it retired the name that the birder wrote. A revision does apply to a sighting made on its own date.
- An ambiguous sighting keeps all of the split's species, even one that doesn't occur at its location. So if two of three occur there, lumping just those two doesn't settle it.
- An ambiguous sighting doesn't count even if none of its candidates is on the list, so a split can lower the life count.
- A species that the range table leaves out has an unknown range, and so location decides nothing in its split.
- A later split acts on each of an ambiguous sighting's candidates separately, so location may narrow one of them while the others stay.
- A lump forgets which parent a sighting was. If it's split again, only location can tell them apart.
- The range table gives each name's latest range. In an earlier split, a species that was later split or renamed occurs wherever its products do, and its range is unknown if one of theirs is. But if its name is gone for good and has rows of its own, it occurs wherever those say, and also wherever any species that it became by splits and renames is known to. One with no known range then adds nothing.
- If a species was renamed, and the new name later came back for a lump that includes it, an earlier split stays undecided where only that lump is listed.
- A lump's range isn't handed back to its parents. If it keeps a parent's name, or a later revision gives that name to another bird, the parent is known to have occurred only where the lump does and no other parent might, and to have been absent only where the lump is. Anywhere else, an earlier split that made it stays undecided. So list the other parents' ranges too.
- If a lump kept a name and its other parent has no rows, its range can settle an earlier split only against that name. A sighting inside it stays ambiguous.
- If a lump is split again into exactly its parents' old names, it has its old boundary, so an earlier split uses the ranges that they have now. That outranks the two rules above, whatever the lump was called meanwhile, and even if it went into another lump that was split back. A lumped name that comes back in any other way is taken for another bird.
- A rename or split into a name that no earlier revision mentions makes a new species, even if the sightings already use that name.
- For ranges, a revision into a name that an earlier one left in use, such as renaming C as A, is a lump with that species.
- A revision of a name that an earlier one retired is a mistake, unless the name has come back. So is a second row with the same date, `from` and `to`.
- A sighting's location is one place. In `US/Oregon/Bend; US/Maine`, all that follows `US/Oregon` is taken to be inside it.
- A rename that changes only case or an apostrophe changes nothing, though it's given as a reason.
- In the history, a name that isn't one species is ambiguous, as it is in the checklists. So a revision that turns it into a species adds to `N settled`, and one that does the reverse adds to `N uncertain`.
- In the history, a revision is the kind that its row says. A rename into a species that's already on the list is `renames -1`.
- Identical rows are separate sightings. A wholly blank row isn't one.
- A sightings file that has one of the four added columns is refused, so the output can't be migrated again.
- An ambiguous sighting's `species` is its candidates with ` / ` between them.
- Cells are copied exactly, even one that a spreadsheet would take for a formula. The output is UTF-8, with LF and no byte-order mark.
- A run replaces results that were edited by hand below their first lines, without warning. The first line alone decides, for the list too, whatever bytes follow.
- `--out` can't be a link, and its parent folder has to exist. A folder is taken for an earlier run's if it holds just checklists.csv and report.txt, and each has the first line that a run gives it. It may also hold the file that this run's `--list` names. The folder keeps its permissions, but its files get the default ones.
- `--list` replaces a file only if it's empty or has the list's header, which a spreadsheet may have saved again with quotes, CR LF or a byte-order mark. Any other file, an input or one of the two results is refused with exit code 2. A link is followed.
- A control character in a species' name is kept in the saved list, as in the checklists. The printed line replaces it, as the report does.
