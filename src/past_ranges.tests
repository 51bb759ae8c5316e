import ./helpers { daughter, lump, place, rename, split }
import ./ranges { read_rows }
import ./splits { Split, Verdict }

// Returns the split at this position, with its ranges.
fn split_at(at: Size, revisions: [Revision], rows: Str) -> Split {
  :split(found) = attach(copy revisions, read_rows(rows))[at].change else panic("that's a split")
  found
}

// Returns a split of Old into A and B, which comes before `later`.
fn split_of_old(rows: Str, later: [Revision]) -> Split {
  split_at(0, [split("2000-01-01", "Old", [daughter("A"), daughter("B")])] + later, rows)
}

fn range_of_a(rows: Str, later: [Revision] = []) -> List<Text>? {
  range = try split_of_old(rows, later).daughters[0].range
  range.map(area => area.region.join("/"))
}

fn verdict(location: Str, rows: Str, later: [Revision]) -> Verdict {
  split_of_old(rows, later).decide(place(location))
}

test "a species has the regions of all its rows" {
  expect range_of_a("A,US/Ohio\nB,Peru\na,Cuba\nA,cuba") == ["cuba", "us/ohio"]
  expect range_of_a("B,Peru") is none
}

test "a name that survives a second split had the wider range before it" {
  again = split("2010-01-01", "A", [daughter("A"), daughter("C")])
  expect range_of_a("A,x\nC,y", [again]) == ["x", "y"]
  expect range_of_a("A,x", [again]) is none
}

test "a retired name has its own rows, and the ranges of what it became" {
  again = split("2010-01-01", "A", [daughter("C"), daughter("D")])
  renaming = rename("2020-01-01", "D", "E")
  expect range_of_a("C,x\nE,y", [again, renaming]) == ["x", "y"]
  expect range_of_a("A,z\nC,x\nE,y", [again, renaming]) == ["x", "y", "z"]
}

test "a retired name with rows of its own adds what's known of its species, however much later" {
  later = [
    split("2010-01-01", "A", [daughter("C"), daughter("D")]),
    split("2020-01-01", "D", [daughter("E"), daughter("F")]),
  ]
  expect range_of_a("A,z\nE,y", later) == ["y", "z"]
  expect range_of_a("C,x\nE,y", later) is none
}

test "a retired name doesn't take a lump's range, or that of another bird with its new name" {
  renaming = rename("2010-01-01", "A", "C")
  later: List<Revision> = each(
    [lump("2010-01-01", ["A", "E"], "D")],
    [renaming, lump("2020-01-01", ["C", "E"], "D")],
    [rename("2005-01-01", "E", "D"), rename("2010-01-01", "A", "D")],
    [rename("2005-01-01", "E", "D"), split("2010-01-01", "A", [daughter("C"), daughter("D")])],
    [
      rename("2010-01-01", "A", "D"),
      rename("2015-01-01", "D", "E"),
      rename("2020-01-01", "F", "D"),
    ],
  )
  expect range_of_a("A,z\nD,y", later) == ["z"]
}

test "a retired name that comes back narrower had the wider range before" {
  away = rename("2010-01-01", "A", "C")
  back = split("2020-01-01", "C", [daughter("A"), daughter("D")])
  expect range_of_a("A,x\nD,y", [away, back]) == ["x", "y"]
}

test "a lump's range isn't handed back to its parents" {
  expect range_of_a("C,x", [lump("2010-01-01", ["A", "D"], "C")]) is none
}

const rows_around_a = "A,West\nA,North\nB,East\n"
const unsure_of_a: Verdict = :undecided(:only_as_lumped(["A"]))

fn a_takes_in_c() -> Revision { lump("2010-01-01", ["A", "C"], "A") }

test "a lump that keeps a name is no evidence where another of its parents occurs" {
  rows = "{rows_around_a}C,North"
  expect verdict("North", rows, [a_takes_in_c()]) == unsure_of_a
  expect verdict("West", rows, [a_takes_in_c()]) == :only("A")
  expect verdict("East", rows, [a_takes_in_c()]) == :only("B")
}

test "a lump that keeps a name is no evidence that its parent was absent where another occurs" {
  expect verdict("North", "{rows_around_a}C,North\nB,North", [a_takes_in_c()]) == unsure_of_a
}

test "a parent with no range could account for any of a lump's" {
  expect verdict(each("West", "North"), rows_around_a, [a_takes_in_c()]) == unsure_of_a
  expect verdict("East", rows_around_a, [a_takes_in_c()]) == :only("B")
}

test "only the part of a region that another parent has is in doubt" {
  rows = "A,US\nA,Peru/Lima\nA,Peru/Cusco\nB,Cuba\nC,US/Ohio\nC,Peru/Lima"
  expect verdict(each("US/Ohio/Akron", "US", "Peru/Lima"), rows, [a_takes_in_c()]) == unsure_of_a
  expect verdict(each("US/Utah", "Peru"), rows, [a_takes_in_c()]) == :only("A")
}

test "a lump's range stays in doubt through later revisions" {
  (later, rows) = each(
    (rename("2020-01-01", "A", "D"), "D,West\nD,North\nB,East\nC,North"),
    (lump("2020-01-01", ["A", "D"], "A"), "{rows_around_a}C,North\nD,South"),
    (split("2020-01-01", "A", [daughter("A"), daughter("D")]), "A,West\nB,East\nC,North\nD,North"),
  )
  expect verdict("North", rows, [a_takes_in_c(), later]) == unsure_of_a
  expect verdict("West", rows, [a_takes_in_c(), later]) == :only("A")
}

test "a lump's range isn't handed back by way of a name that came back or was in use" {
  away = lump("2010-01-01", ["A", "C"], "D")
  later: List<Revision> = each(
    [away, rename("2020-01-01", "D", "A")],
    [rename("2010-01-01", "C", "A")],
    [lump("2010-01-01", ["C", "E"], "A")],
    [split("2010-01-01", "C", [daughter("A"), daughter("E")])],
  )
  rows = "{rows_around_a}C,North\nE,South"
  expect verdict("North", rows, later) == unsure_of_a
  expect verdict("East", rows, later) == :only("B")
}

test "a renamed species isn't ruled out where its new name is listed, even for a later lump" {
  later: List<Revision> = each(
    [lump("2015-01-01", ["D", "E"], "D")],
    [lump("2015-01-01", ["D", "E"], "F"), lump("2020-01-01", ["F", "G"], "D")],
    [split("2015-01-01", "D", [daughter("E"), daughter("F")]), lump("2020-01-01", ["E", "F"], "D")],
  )
  renaming = rename("2010-01-01", "A", "D")
  rows = "A,West\nB,North\nB,East\nD,North"
  expect verdict("North", rows, [renaming] + later) == unsure_of_a
  expect verdict("East", rows, [renaming] + later) == :only("B")
}

test "a name that comes back for a wider lump has no earlier range" {
  later = [lump("2010-01-01", ["A", "C"], "D"), lump("2020-01-01", ["D", "E"], "A")]
  expect range_of_a("{rows_around_a}C,North\nE,South", later) is none
}

test "a lump that's split again gives its parents their own ranges" {
  later = [
    lump("2010-01-01", ["A", "C"], "D"),
    split("2020-01-01", "D", [daughter("A"), daughter("C")]),
  ]
  expect verdict("West", "A,West\nB,East\nC,East", later) == :only("A")
  expect verdict("East", "A,West\nB,East\nC,East", later) == :only("B")
}

test "a lump that kept a parent's name and is split back gives its parents their own ranges" {
  later = [a_takes_in_c(), split("2020-01-01", "A", [daughter("A"), daughter("C")])]
  rows = "A,West\nB,East\nC,North"
  expect verdict("North", rows, later) == :undecided(:none_occurs)
  expect verdict("West", rows, later) == :only("A")
}

test "the rows of a lump that's renamed and split back don't go to the parent whose name it kept" {
  later = [
    a_takes_in_c(),
    rename("2015-01-01", "A", "D"),
    split("2020-01-01", "D", [daughter("A"), daughter("C")]),
  ]
  expect verdict("East", "A,West\nB,East\nC,North\nD,East", later) == :only("B")
}

test "a lump that's renamed and then split back gives its parents their own ranges" {
  later = [
    lump("2010-01-01", ["A", "C"], "D"),
    rename("2015-01-01", "D", "E"),
    split("2020-01-01", "E", [daughter("C"), daughter("A")]),
  ]
  expect verdict("West", "A,West\nB,East\nC,East", later) == :only("A")
}

test "a lump that's split into other species than went into it doesn't get its old boundary" {
  (parents, daughters): (List<Text>, List<Text>) =
    each((["A", "C", "E"], ["A", "E"]), (["A", "C"], ["A", "C", "E"]))
  later = [
    lump("2010-01-01", parents, "D"),
    split("2020-01-01", "D", daughters.map(species => daughter(species))),
  ]
  rows = "{rows_around_a}B,South\nC,North\nE,South"
  expect verdict(each("North", "South"), rows, later) == unsure_of_a
  expect verdict("East", rows, later) == :only("B")
}

test "a restored name's range isn't given to a bird that had the name in between" {
  revisions = [
    lump("2000-01-01", ["A", "C"], "D"),
    split("2005-01-01", "Old", [daughter("A"), daughter("B")]),
    lump("2010-01-01", ["A", "E"], "F"),
    split("2020-01-01", "D", [daughter("A"), daughter("C")]),
  ]
  found = split_at(1, revisions, "A,Asia\nB,West\nE,North\nF,North\nF,West")
  expect found.decide(place("West")) == :undecided(:several_occur(["A", "B"]))
}

type Bird = a | b | c | e | g | q
type Site = north | south | east
data Home { bird: Bird, site: Site }

// What may happen between a lump of A and C and its splitting back.
type LumpName = a | c | d | h

type Meanwhile =
  | renamed(LumpName)
  | lumped_again(keeps_name: Bool)  // with E, and split back
  | name_lent(LumpName)             // to another bird, which gives it up again

fn lumped_and_split_back(first_name: LumpName, meanwhile: [Meanwhile]) -> List<Revision> {
  var name = first_name.name.upper_ascii()
  var made: List<Revision> = [lump("2010-01-01", ["A", "C"], name)]
  for at, event in meanwhile {
    match event {
      :renamed(next) => {
        made.push(rename("2010-01-01", name, next.name.upper_ascii()))
        name = next.name.upper_ascii()
      }
      :lumped_again(keeps_name) => {
        wider = if keeps_name { copy name } else { "Wider" }
        made.push(lump("2010-01-01", [name, "E"], wider))
        made.push(split("2010-01-01", wider, [daughter("E"), daughter(name)]))
      }
      :name_lent(free) => {
        lent = free.name.upper_ascii()
        if lent == name { continue }
        made.push(rename("2010-01-01", "Other {at}", lent))
        made.push(rename("2010-01-01", lent, "Another {at}"))
      }
    }
  }

  made + [split("2010-01-01", name, [daughter("C"), daughter("A")])]
}

test "a lump that's split back changes no earlier verdict, whatever it was called meanwhile" (
  first_name: LumpName,
  meanwhile: List<Meanwhile>,
  homes: [Home; 7],
) {
  rows = homes.map(home => "{home.bird.name.upper_ascii()},{home.site.name}").join("\n")
  earlier: List<Revision> = each(
    [split("2000-01-01", "Old", [daughter("A"), daughter("B")])],
    [split("2000-01-01", "Old", [daughter("A"), daughter("C")])],
    [split("2000-01-01", "Old", [daughter("Q"), daughter("B")]), rename("2005-01-01", "Q", "A")],
  )
  later: List<Revision> = each([], [split("2020-01-01", "A", [daughter("A"), daughter("G")])])
  with_lump = earlier + lumped_and_split_back(first_name, meanwhile) + later
  (found, plain) = (split_at(0, with_lump, rows), split_at(0, earlier + later, rows))
  for site in Site.all {
    expect found.decide(place(site.name)) == plain.decide(place(site.name))
  }
}
