import ./helpers { daughter, lump, mistakes_in, rename, split }

fn read_rows(rows: Str) -> List<Revision> {
  var spellings = Spellings.new()
  read("date,change,from,to,by_location\n{rows}", edit spellings)
}

test "revisions are put in order of date, and then of the table" {
  rows = """
    2020-01-01,rename,C,Z,
    2020-01-01,split,z,X;Y,
    2015-01-01,Lump,a ; b,C,no
    2010-01-01,split,Old,A;B,YES
    """
  expect read_rows(rows) == [
    split("2010-01-01", "Old", [daughter("a"), daughter("b")]),
    lump("2015-01-01", ["a", "b"], "C"),
    rename("2020-01-01", "C", "Z"),
    split("2020-01-01", "Z", [daughter("X"), daughter("Y")], is_by_location: false),
  ]
}

test "a malformed revision is refused" {
  (cells, message) = each(
    ("merge,A;B,C,", "change \"merge\" isn't split, lump or rename"),
    ("split,A;B,C;D,", "a split is from one species"),
    ("split,A,B,", "a split is to two or more species, with ; between them"),
    ("split,A,B;b,", "to lists B twice"),
    ("split,A,B;C;,", "to lists a blank name"),
    ("split,A,B;C; \u{200e},", "to lists a blank name"),
    ("split,,B;C,", "from is blank"),
    ("split,\u{feff},B;C,", "from is blank"),
    ("split,A,B;C,maybe", "by_location \"maybe\" isn't yes, no or blank"),
    ("lump,A,B,", "a lump is from two or more species, with ; between them"),
    ("lump,A;B,C;D,", "a lump is to one species"),
    ("rename,A;B,C,", "a rename is from one species"),
  )
  expect mistakes_in(() => read_rows("2010-01-01,{cells}")) == ["2: {message}"]
}

test "a retired name can't be revised until it comes back" {
  twice = "2012-01-01,split,A,D;E,\n2010-01-01,split,A,B;C,\n"
  expect mistakes_in(() => read_rows(twice))
    == ["2: A was already replaced, by the revision on line 3"]
  expect read_rows("{twice}2011-01-01,lump,B;C,A,").size == 3
  expect read_rows("2010-01-01,split,A,A;B,\n2012-01-01,split,A,A;C,").size == 2
}

test "a split that keeps its name can't be listed twice, though it may be made again later" {
  first = "2010-07-01,split,Winter Wren,Winter Wren;Pacific Wren,yes\n"
  expect mistakes_in(() => read_rows(first + first)) == ["3: this repeats the revision on line 2"]
  expect read_rows(first + first.replace("2010", "2015")).size == 2
}
