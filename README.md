# Life List Taxonomy Migrator

This command brings a birder's checklists up to date when species are split, lumped or renamed. You
give it your sightings, a table of revisions and a table of where each species occurs. It writes
your checklists with today's names, and a report of what your life list gained and lost.

After a split, a sighting gets a new species only if its location can decide which one it was.
Otherwise it's ambiguous, and doesn't count unless a later revision settles it. No sighting is ever
dropped, and each keeps the name that you wrote. Those rules are proved, while reading your files
and working out past ranges are only tested. [The last section](#whats-proved-and-whats-tested) has
the details.

## Running it
From the top of this project, build the program and run it on the files in example/:

    stet build
    tmp/main --sightings example/sightings.csv --revisions example/revisions.csv \
      --ranges example/ranges.csv --out tmp/results

That prints:

    Life list: 7 species as recorded, 8 now (4 gained, 3 lost).
    12 sightings: 4 unchanged, 5 changed, 3 ambiguous.
    Wrote checklists.csv and report.txt in tmp/results

Keep your original sightings file. When new revisions come out, add them to the table and run it on
that file again.

## What you get
**checklists.csv** has your rows in your order, with `species` updated and four more columns. Here
are its header and two of its rows:

    checklist,date,location,species,notes,original_species,migration,candidates,reason
    2,1999-01-09,US/Oregon/Sauvie Island,Cackling Goose / Canada Goose,"small, with a stubby bill",Canada Goose,ambiguous,Cackling Goose; Canada Goose,2004-07-01: Canada Goose was split into Canada Goose and Cackling Goose; location can't decide this split.
    5,2008-07-19,Canada/Alberta/Jasper,Canada Jay,,Gray Jay,changed,,2018-07-01: Gray Jay was renamed Canada Jay.

`original_species` always has all that you wrote, and `migration` is `unchanged`, `changed` or
`ambiguous`. A sighting that ends as the species it began as is `unchanged`, and keeps its `species`
cell. An ambiguous one has its candidates there, with ` / ` between them.

**report.txt** lists the species gained, lost and left uncertain, and then your new life list. Each
of those sections begins as it does here:

    Gained (4)
      California Scrub-Jay
        1 sighting recorded as Western Scrub-Jay

    Lost (3)
      Gray Jay
        1 sighting now Canada Jay

    Left uncertain (3)
      Cackling Goose or Canada Goose (Cackling Goose would be new)
        line 4: Canada Goose, 1999-01-09, US/Oregon/Sauvie Island
          2004-07-01: Canada Goose was split into Canada Goose and Cackling Goose; location can't decide this split.

    Life list (8)
      California Scrub-Jay  1987-06-14  US/California/Point Reyes

The `--out` folder is replaced whole, so it has to be new, empty or an earlier run's. Edits to the
results are lost, so make corrections in your sightings file. The exit code is 1 for mistakes in a
file, which are listed by line, 2 for a wrong option or a file that can't be read, and 3 if the
results couldn't be saved.

## What you supply
You supply three UTF-8 CSV files, each with a header. Columns may be in any order, and others are
allowed. Dates are written as 2010-07-31. The files in example/ show each one, though their ranges
are only a sketch.

| File | Column | What it holds |
|-|-|-|
| sightings | `date`, `species` | When you saw it, and what you called it |
| | `location` | A place, or blank |
| | `named_on` (optional) | The date whose taxonomy the name follows, if that isn't the sighting's own |
| revisions | `date`, `change` | When, and `split`, `lump` or `rename`. They're applied by date, and then by row |
| | `from`, `to` | The species before and after, with `;` between several |
| | `by_location` | `yes` if location can decide this split, and otherwise `no` or blank |
| ranges | `species`, `region` | One place where the species occurs. List them all, one to a row |

A place is a path from wide to narrow, such as `US/Oregon/Sauvie Island`, with any levels that you
like. A species occurs at a location if either the location or one of its regions is inside the
other. So a sighting in plain `US` is checked against every region in the US. A species is taken to
be absent wherever its rows don't reach. If it has no known range, location decides nothing in its
split.

If the range table has names that are in no revision's `from` or `to`, the run tells you how many,
as in `Range names in no revision: 1 (see report.txt).`, and carries on. The report then ends with
the line of each one's first row.

## Your numbered list
`--list FILE` also saves your life list as CSV, numbered in the order that you first saw each
species. Add `--list tmp/life.csv` to the command above, and it also prints:

    Wrote 8 species in tmp/life.csv (latest: Canada Goose, 2012-10-06)

The file begins:

    number,species,date,location,original_species
    1,Western Flycatcher,1987-06-14,US/California/Point Reyes,Western Flycatcher
    2,California Scrub-Jay,1987-06-14,US/California/Point Reyes,Western Scrub-Jay

A species' row is for the earliest sighting that ends up settled as it, by `date` and then by line,
and the rows are in that order too. `--since` and `--until` don't change the file.

FILE has to be new, empty or an earlier list, which is known by its header and replaced, along with
any edits below that, even if they aren't UTF-8. Any other file is left alone, with exit code 2.
FILE may be in the `--out` folder, so long as each later run names it too. It's saved after that
folder, and if it can't be, the exit code is 3.

## Your list's history
`--since DATE`, `--until DATE` or both show what each sighting and revision did to your list in that
period. It includes both days, and a missing end is open. Add `--since 2017-01-01` to the command
above, and it also prints:

    History since 2017-01-01: 8 species before, 8 after (sightings +0, splits +0, lumps +0, renames +0).
      2017-07-01 lump into Iceland Gull: -Thayer's Gull = 7
      2018-07-01 rename of Gray Jay: +Canada Jay; -Gray Jay = 7
      2023-07-01 lump into Western Flycatcher: +Western Flycatcher; 1 settled = 8

Your list starts empty. Each day, that day's sightings join in order of line, and then its revisions
act one at a time, with the verdicts of an ordinary run. Those of earlier days have already acted
when a sighting joins, so a Gray Jay written in 2020 joins as Canada Jay.

An entry has the species added and removed, the number of sightings that became uncertain or
settled, and your count afterward. A sighting or a revision that did none of those is left out.

In report.txt the history comes first, and each entry lists the sightings that it made uncertain.
With `--until`, your life list on that day follows. All other results stay the same.

## Fine points
### Names
A split may keep the old name for one of its species. A Winter Wren that you saw after the 2010
split is taken to be the new Winter Wren, and is left alone. Use `named_on` if you were still using
an old guide, or to settle an old sighting yourself: write its species, and a date after the split.
The split's own date won't do, since a revision applies to names of that day.

A sighting's species is the words outside its name's round brackets, so "Dark-eyed Junco (Oregon)"
is revised and counted as Dark-eyed Junco. The brackets are no evidence in a split. The name is
taken whole if a revision has the whole of it, if its brackets don't pair up, if nothing would be
left, or if any part marks it as not one species, as in "hawk (Buteo sp.)", "Merlin?" or "Scaup or
Teal". A range name is always taken whole. An unchanged sighting keeps its brackets in
checklists.csv. The report names the species alone, except that an uncertain sighting's own line
keeps your brackets.

Names and places match as if the invisible marks that come with pasted text weren't there. Those are
U+00AD, U+200B to U+200F, U+202A to U+202E, U+2060, U+2066 to U+2069 and U+FEFF. A name or a place
with nothing else is blank. Your cells are still copied exactly.

### Ranges
If a species was renamed or split, you can keep the rows under its old name, and add others under
the new ones. An earlier split uses them all.

If a lump keeps one species' name, list the ranges of the others in it too. Where one of them
occurs, or if its range is missing, the lump's rows can't show that the first species was there, and
so they don't settle an earlier split in its favor. That doesn't apply once the lump is split back
into exactly its parents' old names.

## Limits
These can change a species or a count, and most of them give no warning:
- A misspelled location can settle a sighting wrongly. With Winter Wren in `Canada` and Pacific Wren
  in `Canada/Alberta`, a wren in `Canada/Albreta` is a certain Winter Wren. A missing or misspelled
  range row can do the same.
- A name that no revision mentions is kept and counted. So a misspelled name, or one like
  "unidentified gull", counts as a species.
- "Mallard (Domestic type)" counts as Mallard, and "Red-tailed Hawk (calurus/alascensis)" doesn't
  count. Nor does "Dark-eyed Junco (OR)", since `or` marks a guess.
- A second pair of brackets hides a name from its revision. If "Yellow-rumped Warbler (Myrtle)" is
  renamed, "Yellow-rumped Warbler (Myrtle) (male)" stays behind as another species.
- A mistyped future date is accepted, and skips revisions. A Canada Goose dated 2999 for 1999 misses
  the 2004 split, and counts.
- A lump forgets your own identification, so a later split by location can change a vagrant. A
  Bullock's Oriole in Maine that's lumped and split again becomes a Baltimore Oriole.
- A lump that's split back under its parents' old names is taken to have its old boundary, whatever
  it was called meanwhile. If the line has moved, that can settle a sighting wrongly.
- A species that joins an existing one has to be written as a lump. Otherwise the existing one's
  whole range can settle an earlier split wrongly.
- Names are never worked backwards, so a sighting joins the history on the later of its `date` and
  `named_on`. A bird that you saw in 1999 and named in 2021 isn't on your list for 2020.
- Ditto marks aren't understood, so write the cell out. In CSV, a lone `"` joins its row to those
  below it. So in all three files, a quoted cell that has a line break is a mistake if, spaces
  aside, it begins with a comma or a line break. Other quoted cells are valid, so a note that opens
  a quote before its words and never closes it can still take in the rows up to a later `"`.

These can happen when the results are saved:
- The numbered list and the `--out` folder are saved separately. After a crash, or two runs at once,
  each is whole, but they may be from different runs, and a list in that folder may be missing.
  Another run mends that.
- But a run that's interrupted while saving a list inside `--out` can leave a hidden file there,
  such as `.life.csv.5e2b0e03e2238ead.saving~`. Later runs exit with 2 until you delete it. A
  `.DS_Store` that a file browser leaves there does the same.

Time grows with sightings times revisions: 500,000 and 4,000 take about 15 seconds. Their whole
history adds little, or about half as much again if each sighting is revised up to ten times. Ranges
may list thousands of places, such as counties, though a vague location is checked against each one
in it.

## What's proved, and what's tested
The proofs cover every run that gets as far as saving, and rely on the CSV library's own. They start
from the names, dates, places and line numbers that were read from your files. Reading those rightly
is only tested. Below, a sighting is *settled* if it has just one candidate, and that's a species
and not a name such as "gull sp."

These rules are proved:
- Each row of your sightings file that isn't blank is in checklists.csv once, in order, with its
  original name and every other cell. A row is blank if its cells hold only spaces and invisible
  marks.
- Given its species' ranges at the time, a split picks one of them exactly when `by_location` is
  `yes`, the sighting has a location, every candidate has a range, one is known to occur there and
  no other might. It never rules out one that might occur there.
- There are as many revisions as rows in your table that aren't blank, and they're applied in order
  of date. A sighting goes through every revision from the day that it was named. If its name was
  out of use by then, it starts from the revision that retired the name.
- A sighting's candidates are exactly the species that those revisions could lead to, each listed
  once. Its row's `species`, `migration` and `candidates` say so.
- Its `reason` has a dated sentence for each revision that touched it, in order, and for no other.
  It never changes without a reason.
- Your life list is exactly the species of your settled sightings. The gains and losses are exactly
  its differences from the species as recorded, each counted once.
- The report's first two lines give those counts, and they add up, both for species and sightings.
  They describe the same results as the checklists.
- The range warning counts exactly the range names that were read and are in no revision.
- At every step of the history, your list is exactly the species of the sightings that have joined
  and are settled at that step.
- The history adds up. Each entry's count follows from the species added and removed so far, and
  without `--until` the history ends at exactly your life list.
- A period only chooses entries, by their dates, so its two halves give the same entries as it does.
  They lead from the list as it begins to the list as it ends.
- The numbered list has exactly the species of your life list, each once, numbered from 1 with no
  gaps. Each row has the date of its species' first settled sighting, by date and then by line. The
  rows are in that order, so the dates never go backwards.
- Nothing is saved until the inputs have been read, and the `--out` folder and any `--list` file
  have passed their checks.

These are only tested, by examples and in part against a slow model of the output files:
- Reading your files: that a valid one is accepted, that no range row is missed, each row's line
  number, and what its cells mean. That includes which spellings match, which marks are ignored,
  which names aren't one species, and that a sighting with no `named_on` was named on its `date`.
- That ditto marks are refused, and so hide no row. The proofs are about rows as CSV divides them.
- That a name with brackets ends up as it would without them.
- That revisions of one date keep the table's order.
- Working out the range that a species had at the time of a split. That's also tested against
  made-up histories whose true ranges are known, and so is the rule that a species isn't ruled out
  where it's listed under a later name. Just one step is proved: a lump's range is no evidence for
  one of its species where the others' given ranges could account for it.
- The wording of a reason after its date, what's printed, and the report below its first two lines,
  including its life list and its range names.
- That the period shown is the one that you asked for, that a wrong one is refused, and that a right
  one changes no other result.
- That each change in the history is put down to the right day, and the right sighting or revision.
  So your list on a given day is only tested. So are the sightings that an entry calls uncertain or
  settled, and the heading's net changes.
- The numbered list's `location` and `original_species` cells.
- That the checks protect your own files, that the files are saved as they were prepared, and that a
  crash, a failing disk or a second run at the same time leaves one whole `--out` folder, and a
  whole list if it's kept outside that folder.

Indexes and sums that aren't proved safe are checked as the program runs, and a bad one stops it.
