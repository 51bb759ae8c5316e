# Reviews

## 2027-01-06, at 74e9635
Two bugs, both of which refuse a run that should work. No species or count broke the rules in
README.md and NOTES.md, but some of those rules could hurt, and they're listed for the owner.

### Bugs, worst first
1. **A run that's interrupted while it saves the list blocks all later runs.**
   - Input: example/'s files, with `--out results --list results/life.csv`. Run it once. Run it
     again while a script polls results/, and send SIGINT (Ctrl-C), SIGTERM or SIGKILL as soon as a
     name that begins with a dot appears there. That moment is brief. Then run the same command.
   - Right answer: exit code 0, and all three files. README.md says that after a crash "a list in
     that folder may be missing. Run it again."
   - What it did: exit code 2, with `results holds other files, so choose another --out`, and the
     same on the next try, 30 times out of 30 for each signal. The earlier life.csv is gone, and
     `ls` shows just the two results. The other file is the program's own, a hidden one such as
     `.life.csv.5e2b0e03e2238ead.saving~`.
2. **An earlier list is refused if an edit below its header isn't UTF-8.**
   - Input: example/'s files, with `--out results --list life.csv`. Add a row as a spreadsheet that
     saves Windows-1252 would, and run the same command:
     `printf '9,R\374ppell\047s Vulture,2026-01-01,Kenya,\n' >> life.csv`
   - Right answer: exit code 0, and a new list. README.md says that an earlier list "is known by its
     header and replaced, along with any edits below that", and the header is untouched.
   - What it did: exit code 2, with `life.csv isn't an earlier list`. Such an edit to checklists.csv
     gets the `--out` folder refused too, though NOTES.md says that edited results are replaced.

### For the owner to decide
I saw each of these. The first group gives a doubtful answer with exit code 0 and no warning.
- **Ditto marks can hide a sighting.** Type a lone `"` as the notes of two rows in a row. As CSV
  that's one quoted cell, so the second bird becomes part of the first one's notes, and isn't counted.
- **An old name can skip a split.** On one date, split Canada Goose into itself and Cackling Goose,
  not by location, and then rename Canada Goose. A "Canada Goose" from before that day is ambiguous.
  One written later, from an old guide, gets only the rename and counts.
- **A lump forgets what you identified.** A stray Bullock's Oriole in Maine in 1965, lumped in 1973
  and split back by location in 1995, becomes a Baltimore Oriole.
- **A slip in a region settles a sighting.** With Pacific Wren in `Canada/Albreta`, an Alberta wren
  is a certain Winter Wren. A range file that's cut short inside its last region does the same.
- **An old name's rows hide its new name's.** Rename Pacific Wren, keep its Oregon row, and add
  Alberta under the new name. A 1999 Alberta wren is told "only Winter Wren occurs here".
- **README.md's two limits on ranges do settle sightings:** a lump that's split back along a new
  line, and a rename into an existing species that no earlier revision mentions.
- **A location with two places is read as the first.** `US/Oregon/Bend; US/Maine` gives Pacific Wren.
- **Two renames of one date can merge species.** A to B, and then B to C, turns both into C.
- **These inflate the count:** "unidentified gull", "Winter Wren [Pacific]", "Dark-eyed Junco ssp.
  oreganus", and a name with a zero-width space. So does "Grey Jay" for "Gray Jay" in a revision's
  `from`, or a scientific name in brackets in its `to`.
- **These never count:** "Manakin à tête d'or", for its `or`, and "Pacific-slope/Cordilleran
  Flycatcher", even once the two are lumped. Nor does a sighting where two of a split's three
  species occur, once those two are lumped.
- A column headed `named on` is ignored, and `=1+1` is copied as it is into both spreadsheets.

These are refused, and nothing is lost:
- `--list` with a list that you typed under other headings, or added a column to. The ticket says
  that FILE is replaced. It's the open question in NOTES.md.
- An `--out` folder in which a file browser has left `.DS_Store`, or that you're working in.

The summary's numbers are also written in two ways: `10,000 sightings: … 10000 ambiguous.`

### Tried, with no other bug
- 36,000 made-up histories with 656,563 sightings whose true species is known, with reused names,
  missing ranges, vague places and many ties. None lost its true species. The numbered list, the
  report's life list and the history's last list all agreed with checklists.csv.
- Line breaks in cells, stray quotes, CR line ends, a repeated header, years 0000 and 9999, no
  sightings, files cut short, piped input, and each CSV output given back as input.
- `--list` and `--out` as links, hard links, a pipe, each other, `..` paths and odd names, and four
  runs at once.
- Size, with the history and the list: 500,000 sightings and 4,000 revisions took 13 s. With ranges
  by county, 300,000 of one species took 5 s, and 10,000 in plain `US` took 3 s.

### What's called proved
In a scratch copy, `stet prove` still passed with all five of these slips. I didn't run its tests.
- `--since` and `--until` choose nothing, and the whole history is shown.
- Every entry of the history has the first one's date.
- A row of the range table is skipped.
- A sighting's species is read from its `location` cell.
- Line numbers are wrong, which reorders one day's species in the numbered list.
