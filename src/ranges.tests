import ./helpers { mistakes_in }

pub fn read_rows(rows: Str) -> Ranges {
  var spellings = Spellings.new()
  read("species,region\n{rows}", edit spellings).ranges
}

test "a malformed range is refused" {
  expect mistakes_in(() => read_rows("A,\n,US\nA,US//Bend\nA,US;Cuba\nA;B,US")) == [
    "2: region is blank",
    "3: species is blank",
    "4: region \"US//Bend\" has a blank part",
    "5: write one species and one region on each row, with no ;",
    "6: write one species and one region on each row, with no ;",
  ]
}
