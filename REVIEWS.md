# Reviews

## 2027-01-06, at 74e9635
Two bugs, both of which refuse a run that should work. No species or count broke the rules in
README.md and NOTES.md, but some of those rules could hurt, and they're listed for the owner.

### Bugs, worst first
1. **A run that's interrupted while it saves the list blocks all later runs.**
   - Input: example/'s files, with `--out results --list results/life.csv`. Run it once. Run it
     again while a script polls results/, and send SIGINT (Ctrl-C), SIGTERM or SIGKILL as soon as a
     name that begins with a dot appears there. That moment is brief. Then run the same command.
   - Right answer: exit code 0, and all three files. README.md says that after a crash "a list in
     that folder may be missing. Run it again."
   - What it did: exit code 2, with `results holds other files, so choose another --out`, and the
     same on the next try, 30 times out of 30 for each signal. The earlier life.csv is gone, and
     `ls` shows just the two results. The other file is the program's own, a hidden one such as
     `.life.csv.5e2b0e03e2238ead.saving~`.
2. **An earlier list is refused if an edit below its header isn't UTF-8.**
   - Input: example/'s files, with `--out results --list life.csv`. Add a row as a spreadsheet that
     saves Windows-1252 would, and run the same command:
     `printf '9,R\374ppell\047s Vulture,2026-01-01,Kenya,\n' >> life.csv`
   - Right answer: exit code 0, and a new list. README.md says that an earlier list "is known by its
     header and replaced, along with any edits below that", and the header is untouched.
   - What it did: exit code 2, with `life.csv isn't an earlier list`. Such an edit to checklists.csv
     gets the `--out` folder refused too, though NOTES.md says that edited results are replaced.

### For the owner to decide
I saw each of these. The first group gives a doubtful answer with exit code 0 and no warning.
- **Ditto marks can hide a sighting.** Type a lone `"` as the notes of two rows in a row. As CSV
  that's one quoted cell, so the second bird becomes part of the first one's notes, and isn't counted.
- **An old name can skip a split.** On one date, split Canada Goose into itself and Cackling Goose,
  not by location, and then rename Canada Goose. A "Canada Goose" from before that day is ambiguous.
  One written later, from an old guide, gets only the rename and counts.
- **A lump forgets what you identified.** A stray Bullock's Oriole in Maine in 1965, lumped in 1973
  and split back by location in 1995, becomes a Baltimore Oriole.
- **A slip in a region settles a sighting.** With Pacific Wren in `Canada/Albreta`, an Alberta wren
  is a certain Winter Wren. A range file that's cut short inside its last region does the same.
- **An old name's rows hide its new name's.** Rename Pacific Wren, keep its Oregon row, and add
  Alberta under the new name. A 1999 Alberta wren is told "only Winter Wren occurs here".
- **README.md's two limits on ranges do settle sightings:** a lump that's split back along a new
  line, and a rename into an existing species that no earlier revision mentions.
- **A location with two places is read as the first.** `US/Oregon/Bend; US/Maine` gives Pacific Wren.
- **Two renames of one date can merge species.** A to B, and then B to C, turns both into C.
- **These inflate the count:** "unidentified gull", "Winter Wren [Pacific]", "Dark-eyed Junco ssp.
  oreganus", and a name with a zero-width space. So does "Grey Jay" for "Gray Jay" in a revision's
  `from`, or a scientific name in brackets in its `to`.
- **These never count:** "Manakin à tête d'or", for its `or`, and "Pacific-slope/Cordilleran
  Flycatcher", even once the two are lumped. Nor does a sighting where two of a split's three
  species occur, once those two are lumped.
- A column headed `named on` is ignored, and `=1+1` is copied as it is into both spreadsheets.

These are refused, and nothing is lost:
- `--list` with a list that you typed under other headings, or added a column to. The ticket says
  that FILE is replaced. It's the open question in NOTES.md.
- An `--out` folder in which a file browser has left `.DS_Store`, or that you're working in.

The summary's numbers are also written in two ways: `10,000 sightings: … 10000 ambiguous.`

### Tried, with no other bug
- 36,000 made-up histories with 656,563 sightings whose true species is known, with reused names,
  missing ranges, vague places and many ties. None lost its true species. The numbered list, the
  report's life list and the history's last list all agreed with checklists.csv.
- Line breaks in cells, stray quotes, CR line ends, a repeated header, years 0000 and 9999, no
  sightings, files cut short, piped input, and each CSV output given back as input.
- `--list` and `--out` as links, hard links, a pipe, each other, `..` paths and odd names, and four
  runs at once.
- Size, with the history and the list: 500,000 sightings and 4,000 revisions took 13 s. With ranges
  by county, 300,000 of one species took 5 s, and 10,000 in plain `US` took 3 s.

### What's called proved
In a scratch copy, `stet prove` still passed with all five of these slips. I didn't run its tests.
- `--since` and `--until` choose nothing, and the whole history is shown.
- Every entry of the history has the first one's date.
- A row of the range table is skipped.
- A sighting's species is read from its `location` cell.
- Line numbers are wrong, which reorders one day's species in the numbered list.

## 2027-01-07, at ad0e9d1
One new bug, which leaves a species off the life list. The code hasn't changed since the review
above, so its two bugs are still open.

### Bug
1. **A lump that kept a parent's name and was split back stops an earlier split from settling.**
   - Input: the sighting `1990-05-01,Old,East`, the ranges `A,West`, `B,East` and `C,East`, and:

         date,change,from,to,by_location
         2000-01-01,split,Old,A;B,yes
         2010-01-01,lump,A;C,A,
         2020-01-01,split,A,A;C,yes

   - Right answer: B, and a life count of 1. NOTES.md says "If a lump is split again into exactly its
     parents' old names, an earlier split uses the ranges that they have now", and README.md says
     that it's "taken to have its old boundary". Of A and B, only B is in East. The program does
     answer B if the lump is called C or D instead.
   - What it did: the sighting is ambiguous, as `B / C`, and the life count is 0. Its reason says "A
     may be listed here only because of a later lump", but A isn't listed there.
   - The history goes wrong too. Split A into `A;B`, lump those as A and split them again, on the
     same dates and with the ranges `A,West` and `B,East`. For `1990-05-01,A,East`,
     `--until 2005-01-01` gives 0 species, with `-A; 1 uncertain`. It should give 1, with `+B; -A`.
   - NOTES.md's line on a lump that "keeps a parent's name" can be read to allow this, and
     src/ranges.tests expects that reason in a like case. But the line quoted above makes no
     exception, so if the owner wants this answer, that line and README.md have to say so.

### For the owner to decide
I saw each of these. The first group gives a doubtful answer with exit code 0 and no warning.
- **A slip in a sighting's location settles it,** where one range is wider than the other. With
  Winter Wren in `Canada` and Pacific Wren in `Canada/Alberta`, a wren in `Canada/Albreta` or
  `Canada/Jasper` is a certain Winter Wren.
- **A date in the future is accepted.** A Canada Goose typed as 2999 for 1999 skips the 2004 split
  and counts. A revision that's dated 2099 already changes today's list.
- **A second pair of brackets hides a name from its revision.** Rename "Yellow-rumped Warbler
  (Myrtle)", and "Yellow-rumped Warbler (Myrtle) (male)" stays behind as a second species. Split Fox
  Sparrow into "Fox Sparrow (Red)" and "Fox Sparrow (Sooty)", and a later "Fox Sparrow (Red) (juv)"
  in Oregon becomes Sooty.
- **These never count:** "Mallard (m/f)" and "Mallard (x 2)". A lump into "Iceland Gull
  (glaucoides/thayeri)" takes both gulls off the list and adds none.
- **These inflate the count:** "Mallard (f.).", a species of just "-", and `´` for an apostrophe. So
  does a name pasted with a left-to-right mark (U+200E), and the report's life list then shows
  "Merlin" twice, spelled alike.
- The report's life list puts "ʻIʻiwi" first, and "Émeu" after "Zebra Dove".

These are refused, and nothing is lost:
- Two of your own columns with one heading, such as `notes` and `Notes`, or a row of empty cells
  above the header.
- `--out new --list new/../life.csv`, with exit code 3, unless the folder is there already.

### Tried, with no other bug
- Every line of the history, printed and in report.txt, for 6,000 made-up tables and periods (24,515
  entries), against a model written from the ticket. They had `named_on`, brackets, reused names and
  ties. The model took each split's verdict from checklists.csv, so it doesn't check the ranges.
- One split listed under two dates, and a three-way split written as two rows.
- 120 runs stopped by SIGINT, SIGTERM or SIGKILL while they saved the `--out` folder, and one that
  hit a limit on file size. The folder stayed whole, and the next run worked and left nothing behind.
- `--out` as a file, a pipe or a link that leads nowhere, below a linked folder, and holding only a
  subfolder, a broken link or a file whose name isn't UTF-8. None of my files was lost.
- Size, with ranges by county: 500,000 sightings through a split and a lump took 8 s and 900 MB, or
  12 s with the history. 100,000 through a 26-way split took 9 s, and 20,000 revisions took 3 s.
  Twelve rounds of splitting and lumping one species took 1 s, as did listing 500,000 bad dates.
