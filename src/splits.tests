import ./helpers { daughter, place }

fn wrens() -> Split {
  Split {
    parent: "Wren",
    daughters: [
      daughter("Pacific", ["US/Oregon", "Canada/BC"]),
      daughter("Winter", ["US/Maine", "Canada"]),
      daughter("Eurasian", ["UK/Wales"]),
    ],
    is_by_location: true,
  }
}

test "the only species that occurs there is chosen" {
  expect wrens().decide(place("US/Oregon/Bend")) == :only("Pacific")
  expect wrens().decide(place("Canada/Ontario")) == :only("Winter")
  expect wrens().decide(place("UK")) == :only("Eurasian")
}

test "nothing is chosen where several occur, or none" {
  expect wrens().decide(place(each("Canada/BC", "US")))
    == :undecided(:several_occur(["Pacific", "Winter"]))
  expect wrens().decide(place("US/Texas")) == :undecided(:none_occurs)
  expect wrens().decide(none) == :undecided(:no_location)
}

test "location is ignored unless the split is marked" {
  split = Split { ..wrens(), is_by_location: false }
  expect split.decide(place("US/Oregon")) == :undecided(:not_by_location)
}

test "a species with no range isn't taken to be absent" {
  split = Split { ..wrens(), daughters: [daughter("Pacific", ["US"]), daughter("Winter")] }
  expect split.decide(place("US/Oregon")) == :undecided(:unknown_range(["Winter"]))
}
