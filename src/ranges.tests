import ./helpers { daughter, lump, mistakes_in, split }

fn read_rows(rows: Str) -> Ranges {
  var spellings = Spellings.new()
  read("species,region\n{rows}", edit spellings)
}

// Returns the range that A is given in a split that comes before `later`.
fn range_of_a(rows: Str, later: [Revision] = []) -> List<Text> {
  first = split("2000-01-01", "Old", [daughter("A"), daughter("B")])
  attached = attach([first] + later, read_rows(rows))
  :split(found) = attached[0].change else panic("that's a split")
  found.daughters[0].range.map(region => region.join("/"))
}

test "a species has the regions of all its rows" {
  expect range_of_a("A,US/Ohio\nB,Peru\na,Cuba\nA,cuba") == ["us/ohio", "cuba"]
  expect range_of_a("B,Peru").is_empty()
}

test "a malformed range is refused" {
  expect mistakes_in(() => read_rows("A,\n,US\nA,US//Bend\nA,US;Cuba\nA;B,US")) == [
    "2: region is blank",
    "3: species is blank",
    "4: region \"US//Bend\" has a blank part",
    "5: write one species and one region on each row, with no ;",
    "6: write one species and one region on each row, with no ;",
  ]
}

test "a name that survives a second split had the wider range before it" {
  again = split("2010-01-01", "A", [daughter("A"), daughter("C")])
  expect range_of_a("A,x\nC,y", [again]) == ["x", "y"]
  expect range_of_a("A,x", [again]).is_empty()
}

test "a retired name has its own rows, or else the ranges of what it became" {
  again = split("2010-01-01", "A", [daughter("C"), daughter("D")])
  rename = lump("2020-01-01", ["D"], "E")
  expect range_of_a("C,x\nE,y", [again, rename]) == ["x", "y"]
  expect range_of_a("A,z\nC,x\nE,y", [again, rename]) == ["z"]
}

test "a retired name that comes back narrower had the wider range before" {
  away = lump("2010-01-01", ["A"], "C")
  back = split("2020-01-01", "C", [daughter("A"), daughter("D")])
  expect range_of_a("A,x\nD,y", [away, back]) == ["x", "y"]
}

test "a lump's range isn't handed back to its parents" {
  expect range_of_a("C,x", [lump("2010-01-01", ["A", "D"], "C")]).is_empty()
}
