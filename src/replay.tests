import ./helpers { daughter, east_west, lump, migrate_file, rename, split }

fn entries_for(table: [Revision], rows: [Str]) -> List<Entry> {
  migrated = migrate_file("date,species,location,named_on\n{rows.join("\n")}", table)
  entries(migrated.table, migrated.sightings)
}

fn outline(history: [Entry]) -> List<Text> {
  history.map(entry => {
    "{entry.date} {entry.cause}: {entry.effect.added.join(" ")} = {entry.count}"
  })
}

test "a day's sightings join in order of line, before its revisions" {
  rows = ["2010-07-02,Jay,w,", "2010-07-01,Old,w,", "2010-07-01,Tit,w,", "2010-07-01,Old,w,"]
  expect outline(entries_for([east_west()], rows)) == [
    "2010-07-01 sighting(3): Old = 1",
    "2010-07-01 sighting(4): Tit = 2",
    "2010-07-01 split(\"Old\"): West = 2",
    "2010-07-02 sighting(2): Jay = 3",
  ]
}

test "a sighting joins on the later of its dates, as earlier revisions left it" {
  row = each("2015-01-01,Old,w,", "2015-01-01,Old,w,2001-01-01", "2001-01-01,Old,w,2015-01-01")
  expect outline(entries_for([east_west()], [row])) == ["2015-01-01 sighting(2): West = 1"]
}

test "a sighting that joins ambiguous has no entry, and a lump settles it just once" {
  table = [east_west(), lump("2020-07-01", ["East", "West"], "New")]
  history = entries_for(table, ["2015-01-01,Old,x,", "2002-01-01,Old,x,", "2001-01-01,Old,,"])
  expect history.map(entry => entry.effect) == [
    Effect { added: ["Old"] },
    Effect { removed: ["Old"], uncertain: [1, 2] },
    Effect { added: ["New"], settled: [0, 1, 2] },
  ]
}

test "a species that's on the list before and after is neither added nor removed" {
  kept = split("2010-07-01", "Old", [daughter("West", ["w"]), daughter("Old", ["e"])])
  expect entries_for([kept], ["2001-01-01,Old,e,"]).size == 1
  expect entries_for([kept], ["2001-01-01,Old,x,", "2001-01-01,Old,e,"])[1].effect
    == Effect { uncertain: [0] }

  merged = entries_for([rename("2010-07-01", "B", "A")], ["2001-01-01,A,,", "2001-01-01,B,,"])
  expect merged[2].cause == :rename("B") and merged[2].effect == Effect { removed: ["B"] }
}

test "a guess is ambiguous, so a revision can settle it or make one" {
  table = [rename("2010-07-01", "A/B", "A"), rename("2010-07-01", "A", "gull sp.")]
  expect entries_for(table, ["2001-01-01,A/B,,"]).map(entry => entry.effect)
    == [Effect { added: ["A"], settled: [0] }, Effect { removed: ["A"], uncertain: [0] }]
}

test "there's no history without sightings" { expect entries_for([east_west()], []).is_empty() }
