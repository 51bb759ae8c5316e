import ./helpers { became }

test "a split gains its species and loses its parent" {
  lists = LifeLists.of([became("Old", ["West"]), became("Old", ["East"]), became("Jay", ["Jay"])])
  expect lists.gained() == ["East", "West"]
  expect lists.lost() == ["Old"]
  expect (lists.before.size, lists.after.size) == (2, 3)
}

test "an ambiguous sighting counts for none of its candidates" {
  lists = LifeLists.of([became("Old", ["New", "Old"])])
  expect lists.after.is_empty()
  expect lists.lost() == ["Old"]
}

test "a name that isn't one species never counts" {
  lists = LifeLists.of([became("gull sp.", ["gull sp."]), became("A/B", ["Both"])])
  expect lists.before.is_empty()
  expect lists.after.keys() == ["Both"]
}

type Name = a | b | c | d

test "the gains and losses account for the new count" (rows: List<(Name, Name, Name?)>) {
  lists = LifeLists.of(rows.map(((recorded, first, second)) => {
    became(
      recorded.name,
      if second is some(other) { [first.name, other.name] } else { [first.name] },
    )
  }))

  expect lists.before.size + lists.gained().size - lists.lost().size == lists.after.size
}
