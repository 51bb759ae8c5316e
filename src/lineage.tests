import ./helpers { daughter, lump, rename, split }

const date = "2010-01-01"

fn split_into(parent: Str, names: [Str]) -> Revision {
  split(date, parent, names.map(name => daughter(name)))
}

test "a rename is a lump only if an earlier revision left its new name in use" {
  expect steps_of([rename(date, "C", "A")])[0].event == :rename("C", "A")

  joining = steps_of([rename(date, "E", "A"), rename(date, "C", "A")])[1]
  expect joining.event == :lump("A") and joining.members() == ["C", "A"]
  expect joining.new_names().is_empty()
}

test "a lump is split back only into exactly its members, whatever it was called meanwhile" {
  earlier = [lump(date, ["A", "C"], "D"), rename(date, "D", "E")]
  expect steps_of(earlier + [split_into("E", ["C", "A"])])[2].event == :split("E", 0)
  expect steps_of(earlier + [split_into("E", ["A", "F"])])[2].event == :split("E", none)
}

test "a name is retired for good only if neither its revision nor a later one makes it" {
  step = steps_of([lump(date, ["A", "B", "C"], "A"), rename(date, "E", "B")])[0]
  expect step.members().filter(member => step.retires_for_good(member)) == ["C"]
}
