# Notes

## Open questions about the spec
- **Does a revision apply to a sighting made after it?** A split often keeps the old name for one of its species, so a name means what it meant on the sighting's date. An earlier revision applies only if it retired the name that the birder wrote. A revision does apply to a sighting made on its own date.
- **Which candidates does an ambiguous sighting keep?** All of the split's species, even one that doesn't occur at its location. So if two of three occur there, lumping just those two doesn't settle it.
- **Does a sighting count if it's ambiguous, but none of its candidates is on the list?** No, though the birder surely saw one of them. So a split can lower the life count.
- **Is a species that the range table leaves out absent everywhere?** No, its range is unknown, and so location decides nothing in its split.

## Rules that must always hold
1. None of my sightings is dropped or duplicated.
2. Each sighting keeps the name that I wrote, and says why it changed.
3. After a split, my sighting gets a species only if the split is decidable by location and exactly one candidate occurs there.
4. Otherwise my sighting keeps every species that it could be, until later revisions leave just one.
5. An ambiguous sighting never adds to my life count.
6. The report adds up: what I had, plus what I gained, less what I lost, is what I have.
7. My own files are never overwritten, and a mistake in one of them writes nothing.
