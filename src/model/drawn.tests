// Draws revisions, ranges and sightings, and writes them as the three files that a birder might.

// There are few of each, so that names are often reused and dates often tie. One name has brackets,
// and without them it's another's.
pub table Bird | label: Str {
  ash          | "Ash's Owl"
  bay          | "Bay Wren"
  cliff        | "Cliff Tit"
  dune         | "Cliff Tit (Dune)"
  eider        | "Rüppell's Eider"
  gull         | "gull sp."
}

pub type Year = Int where 2000 <= it <= 2003

pub table Area | path: Str {
  north        | "N"
  coast        | "N/Coast"
  hills        | "N/Hills"
  south        | "S"
  island       | "Sx"
}

// The ways that a person might type the same name or place.
pub type Typing = plain | shouted | pasted

pub fn Typing.spell(self, text: Str) -> Text {
  match self {
    :plain => text
    :shouted => text.upper_ascii().replace("ü", "Ü")
    :pasted => " {text.replace(" ", "\u{a0}").replace("'", "’")}  "
  }
}

// Where a birder might add something in brackets.
pub type Aside = before | between | after

fn Aside.add_to(self, name: Str) -> Text {
  match self {
    :before => "(juv.){name}"
    :between => name.replace(" ", "(Bay (dark) Wren)")
    :after => "{name} (Cliff Tit) ()"
  }
}

pub data Row {
  year: Year,
  is_split: Bool,
  one: Bird,
  many: List<Bird>,
  is_marked: Bool,
  typing: Typing,
}

pub data Home { bird: Bird, area: Area, typing: Typing }

pub data Seen {
  year: Year,
  named_in: Year?,
  bird: Bird,
  aside: Aside?,
  area: Area?,
  typing: Typing,
  is_after_blank: Bool,
}

pub fn Row.sources(self) -> List<Bird> {
  if @is_split { [@one] } else { @many }
}

pub fn Row.targets(self) -> List<Bird> {
  if @is_split { @many } else { [@one] }
}

fn Row.repeats(self, other: Row) -> Bool {
  (@year, @is_split, @one) == (other.year, other.is_split, other.one)
    and Set.of(@many) == Set.of(other.many)
}

// Leaves out the rows that the program refuses, which other tests cover.
pub fn valid_table(drawn: [Row]) -> List<Row> {
  tidied = drawn.map(row => Row { ..row, many: Set.of(row.many).keys() })
  var kept = List<Int>(), retired = Set<Bird>()
  for year in 2000..=2003 {
    for at, row in tidied {
      if row.year != year or row.many.size < (if row.is_split { 2 } else { 1 }) { continue }
      if row.sources().any(bird => retired.has(bird)) { continue }
      if kept.any(earlier => row.repeats(tidied[earlier])) { continue }
      retired.extend(row.sources())
      retired.retain(bird => not row.targets().has(bird))
      kept.push(at)
    }
  }

  kept.sorted().map(at => tidied[at])
}

// With an aside, "gull sp." would be a new name that's taken whole, which other tests cover.
pub fn Seen.has_aside(self) -> Bool { @aside is not none and @bird is not :gull }

pub fn Seen.name(self) -> Text {
  if @has_aside() and @aside is some(aside) { return @typing.spell(aside.add_to(@bird.label)) }
  @typing.spell(@bird.label)
}

pub fn Seen.place(self) -> Text { copy @typing.spell(@area?.path else "").trim() }

fn Row.line(self) -> Text {
  kind = if @is_split { "split" } else if @many.size == 1 { "rename" } else { "lump" }
  sides =
    [@sources(), @targets()].map(birds => birds.map(bird => @typing.spell(bird.label)).join(";"))
  "{@year}-07-01,{kind},{sides.join(",")},{if @is_marked { "yes" } else { "no" }}\n"
}

fn Home.line(self) -> Text { "{@typing.spell(@bird.label)},{@typing.spell(@area.path)}\n" }

pub fn Seen.cells(self) -> List<Text> {
  named_on = @named_in.map(year => "{year}-07-01") else ""
  ["{@year}-07-01", @name(), @typing.spell(@area?.path else ""), named_on]
}

fn Seen.lines(self) -> Text {
  "{if @is_after_blank { ", ,,\n" } else { "" }}{@cells().join(",")}\n"
}

pub fn revisions_file(table: [Row]) -> Text {
  "date,change,from,to,by_location\n" + table.map(row => row.line()).join("")
}

pub fn ranges_file(homes: [Home]) -> Text {
  "species,region\n" + homes.map(home => home.line()).join("")
}

pub fn sightings_file(sightings: [Seen]) -> Text {
  "date,species,location,named_on\n" + sightings.map(each => each.lines()).join("")
}
