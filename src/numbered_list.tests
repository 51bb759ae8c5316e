import ./helpers { became }

// Each row has a sighting's date and its candidates. The first is on line 2.
fn lines_of_lifers(rows: [(Str, List<Text>)]) -> List<(Text, Int)> {
  sightings = List.filled_by(rows.size, at => became("Old", rows[at].1, rows[at].0, line: at + 2))
  lifers(sightings).map(lifer => (lifer.species, lifer.sighting.source.line))
}

test "a species' first sighting is the earliest by date, and then by line" {
  expect lines_of_lifers([
    ("2003-01-01", ["Jay"]),
    ("2001-01-01", ["Jay"]),
    ("2001-01-01", ["Jay"]),
  ]) == [("Jay", 3)]
}

test "the species are in the order of their first sightings" {
  expect lines_of_lifers([
    ("9999-12-31", ["Auk"]),
    ("2005-05-05", ["Bushtit"]),
    ("2001-01-01", ["Verdin"]),
    ("2001-01-01", ["Bushtit"]),
  ]) == [("Verdin", 4), ("Bushtit", 5), ("Auk", 2)]
}

test "an ambiguous sighting is no species' first" {
  expect lines_of_lifers([
    ("2001-01-01", ["East", "West"]),
    ("2002-01-01", ["gull sp."]),
    ("2003-01-01", ["East"]),
  ]) == [("East", 4)]
}
