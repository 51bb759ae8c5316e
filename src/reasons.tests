import ./helpers { daughter, lump, place, rename, split }

test "a lump and a rename are told apart" {
  expect sentence(lump("2020-07-01", ["A", "B", "C"], "D"), none)
    == "2020-07-01: A, B and C were lumped as D."
  expect sentence(rename("2020-07-01", "A", "D"), none) == "2020-07-01: A was renamed D."
}

test "a split says what the location showed" {
  mapped = split("2010-07-01", "Old", [daughter("A", ["w", "both"]), daughter("B", ["both"])])
  unmapped = split("2010-07-01", "Old", [daughter("A", ["w"]), daughter("B")])
  unmarked = split("2010-07-01", "Old", [daughter("A"), daughter("B")], is_by_location: false)
  opening = "2010-07-01: Old was split into A and B;"
  expect sentence(mapped, place("w")) == "{opening} only A occurs here."
  expect sentence(mapped, place("both")) == "{opening} A and B occur here."
  expect sentence(mapped, place("e")) == "{opening} none of them is listed for this location."
  expect sentence(mapped, none) == "{opening} the sighting has no location."
  expect sentence(unmapped, place("w")) == "{opening} the range of B is unknown."
  expect sentence(unmarked, place("w")) == "{opening} location can't decide this split."
}
