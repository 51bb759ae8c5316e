# Life List Taxonomy Migrator

Updates a birder's checklists when species are split, lumped or renamed. After a split, a sighting
gets a species where its location allows, and otherwise stays ambiguous and doesn't count.

    stet build
    tmp/main --sightings example/sightings.csv --revisions example/revisions.csv \
      --ranges example/ranges.csv --out tmp/results

That prints:

    Life list: 7 species as recorded, 8 now (4 gained, 3 lost).
    12 sightings: 4 unchanged, 5 changed, 3 ambiguous.
    Wrote checklists.csv and report.txt in tmp/results

Keep your original sightings file. When new revisions come out, add them to the table and run it on
that file again.

## What you supply
Three UTF-8 CSV files, each with a header. Columns may be in any order, and others are allowed. Dates
are written as 2010-07-31. The files in example/ show each one, though their ranges are only a sketch.

| File | Column | What it holds |
|-|-|-|
| sightings | `date`, `species` | When you saw it, and what you called it |
| | `location` | A place, or blank |
| | `named_on` (optional) | The date whose taxonomy the name follows, if that isn't the sighting's own |
| revisions | `date`, `change` | When, and `split`, `lump` or `rename`. They're applied by date, and then by row |
| | `from`, `to` | The species before and after, with `;` between several |
| | `by_location` | `yes` if location can decide this split, and otherwise `no` or blank |
| ranges | `species`, `region` | One place where the species occurs. List them all, one to a row |

A place is a path from wide to narrow, such as `US/Oregon/Sauvie Island`, with any levels that you
like. A species occurs at a location if either the location or one of its regions is inside the
other. So a sighting in plain `US` is checked against every region in the US.

A split may keep the old name for one of its species. A Winter Wren that you saw after the 2010
split is taken to be the new Winter Wren, and is left alone. Use `named_on` if you were still using
an old guide, or to settle an old sighting yourself: write its species, and a date after the split.

## What you get
- **checklists.csv** has your rows in your order, with `species` updated and four more columns:
  `original_species`, `migration` (`unchanged`, `changed` or `ambiguous`), `candidates` and `reason`.
- **report.txt** lists the species gained, lost and left uncertain, and then your new life list.

The `--out` folder is replaced whole, so it has to be new, empty or an earlier run's. The exit code
is 1 for mistakes in a file, which are listed by line, 2 for a wrong option or a file that can't be
read, and 3 if the results couldn't be saved.

## What's proved, and what's tested
Proved, for every input:
- A split picks a species exactly when it's marked, the sighting has a location, every candidate has
  a range, and just one of them occurs there. It never rules out one that occurs there.
- A sighting's candidates are exactly the species that the revisions applied to it could lead to,
  each listed once. No revision from its `named_on` date onward is skipped.
- Migration returns each sighting once, in order. One row is made for each, which keeps the
  original name and every other cell.
- A sighting changes only if a revision is recorded as its reason.
- The life list is exactly the species that are some sighting's only candidate. The gains and losses
  are exactly its differences from the species as recorded.
- Nothing is saved until the inputs have been read and the `--out` folder has passed its check.

Only tested, by examples and in part against a slow model:
- Reading and writing CSV, matching spellings, and telling a species from a name such as "gull sp."
- Putting revisions in order, choosing which earlier ones apply to a name, and working out the range
  that a species had at the time of a split.
- The new species, status, candidates and reason as they're written in a row, and the report's text.
- That the check protects your own files, and that a crash, a failing disk or a second run at the
  same time leaves one whole set of results.

Time grows with sightings times revisions: 500,000 and 4,000 take about 15 seconds.
