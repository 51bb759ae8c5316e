import ./helpers { daughter, lump, place, split }

fn outcome_of(revisions: [Revision], species: Str, location: Str) -> Outcome {
  follow(revisions.map(revision => Frozen.of(revision)), species, place(location))
}

fn east_west() -> Revision {
  split("2010-07-01", "Old", [daughter("West", ["w", "both"]), daughter("East", ["e", "both"])])
}

test "a split settles a sighting, or leaves it all the candidates" {
  expect outcome_of([east_west()], "Old", "w").candidates == ["West"]
  expect outcome_of([east_west()], "Old", each("both", "neither")).candidates == ["East", "West"]
}

test "a candidate that doesn't occur there is kept while the rest are in doubt" {
  three =
    split("2010-07-01", "Old", [daughter("A", ["x"]), daughter("B", ["x"]), daughter("C", ["y"])])
  expect outcome_of([three], "Old", "x").candidates == ["A", "B", "C"]
}

test "a lump settles a sighting only if it takes in every candidate" {
  whole = lump("2020-07-01", ["East", "West"], "New")
  expect outcome_of([east_west(), whole], "Old", "both").candidates == ["New"]

  part = lump("2020-07-01", ["East", "Other"], "New")
  expect outcome_of([east_west(), part], "Old", "both").candidates == ["New", "West"]
}

test "splitting one candidate by location doesn't rule out the other" {
  again = split("2020-07-01", "East", [daughter("North", ["both"]), daughter("South", ["e"])])
  expect outcome_of([east_west(), again], "Old", "both").candidates == ["North", "West"]
}

test "only the revisions that touched a sighting are its reasons" {
  other = lump("2015-07-01", ["East", "Other"], "Other")
  rename = lump("2020-07-01", ["West"], "Western")
  outcome = outcome_of([east_west(), other, rename], "Old", "w")
  expect outcome.candidates == ["Western"]
  expect outcome.applied.map(revision => revision.date.year) == [2010, 2020]
  expect outcome_of([east_west(), other, rename], "Robin", "w").applied.is_empty()
}
