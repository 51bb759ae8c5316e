import ./helpers { daughter, day, east_west, frozen, lump, place, rename, split }

fn outcome_of(revisions: [Revision], species: Str, location: Str) -> Outcome {
  follow(frozen(revisions), species, place(location))
}

test "a split settles a sighting, or leaves it all the candidates" {
  expect outcome_of([east_west()], "Old", "w").candidates == ["West"]
  expect outcome_of([east_west()], "Old", each("both", "neither")).candidates == ["East", "West"]
}

test "a candidate that doesn't occur there is kept while the rest are in doubt" {
  three =
    split("2010-07-01", "Old", [daughter("A", ["x"]), daughter("B", ["x"]), daughter("C", ["y"])])
  expect outcome_of([three], "Old", "x").candidates == ["A", "B", "C"]
}

test "a lump settles a sighting only if it takes in every candidate" {
  whole = lump("2020-07-01", ["East", "West"], "New")
  expect outcome_of([east_west(), whole], "Old", "both").candidates == ["New"]

  part = lump("2020-07-01", ["East", "Other"], "New")
  expect outcome_of([east_west(), part], "Old", "both").candidates == ["New", "West"]
}

test "splitting one candidate by location doesn't rule out the other" {
  again = split("2020-07-01", "East", [daughter("North", ["both"]), daughter("South", ["e"])])
  expect outcome_of([east_west(), again], "Old", "both").candidates == ["North", "West"]
}

test "only the revisions that touched a sighting are its reasons" {
  other = lump("2015-07-01", ["East", "Other"], "Other")
  renaming = rename("2020-07-01", "West", "Western")
  outcome = outcome_of([east_west(), other, renaming], "Old", "w")
  expect outcome.candidates == ["Western"]
  expect outcome.applied.map(revision => revision.date.year) == [2010, 2020]
  expect outcome_of([east_west(), other, renaming], "Robin", "w").applied.is_empty()
}

fn candidates_on(date: Str, revisions: [Revision], species: Str) -> List<Species> {
  sighting = Sighting { species, date: day(date), named_on: day(date), location: place("w") }
  migrate(frozen(revisions), [sighting])[0].outcome.candidates
}

test "a name that a split kept has its new sense from the next day" {
  kept = split("2010-07-01", "Old", [daughter("West", ["w"]), daughter("Old", ["e"])])
  expect candidates_on(each("0001-01-01", "2010-07-01"), [kept], "Old") == ["West"]
  expect candidates_on(each("2010-07-02", "9999-12-31"), [kept], "Old") == ["Old"]
}

test "a retired name is revised however late it was written" {
  renaming = rename("2012-07-01", "West", "Western")
  expect candidates_on("2025-01-01", [east_west(), renaming], "Old") == ["Western"]
}

test "a name that came back isn't revised again" {
  away = lump("2000-07-01", ["A", "B"], "Both")
  back = split("2010-07-01", "Both", [daughter("A"), daughter("B")])
  expect candidates_on(each("1995-01-01", "2005-01-01"), [away, back], "A") == ["A", "B"]
  expect candidates_on("2015-01-01", [away, back], "A") == ["A"]
}
