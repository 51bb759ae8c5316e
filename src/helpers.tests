// Short ways to write the values that tests need.
import time { Date }
import ./places { Place }
import ./revisions { Lump, Rename, Revision }
import ./sheet { Rejected }
import ./splits { Area, Daughter, Split }

// The invisible marks that names and places match without.
pub const marks: List<Char> = (
  "\u{ad}\u{200b}\u{200c}\u{200d}\u{200e}\u{200f}\u{202a}\u{202b}\u{202c}"
    + "\u{202d}\u{202e}\u{2060}\u{2066}\u{2067}\u{2068}\u{2069}\u{feff}"
).char_list()

pub fn place(text: Str) -> Place { places.parse(text) else panic("that's a place") }

pub fn daughter(species: Str, regions: [Str] = []) -> Daughter {
  Daughter {
    species,
    range: splits.range_of(regions.map(region => Area { region: place(region) })),
  }
}

pub fn day(text: Str) -> Date { Date.parse(text) else panic("that's a date") }

pub fn split(
  date: Str,
  parent: Str,
  daughters: [Daughter],
  is_by_location: Bool = true,
) -> Revision {
  listed = splits.Daughters.of(copy daughters) else panic("a split has two daughters")
  Revision { date: day(date), change: :split(Split { parent, daughters: listed, is_by_location }) }
}

pub fn lump(date: Str, parents: [Text], species: Str) -> Revision {
  Revision { date: day(date), change: :lump(Lump { parents, species }) }
}

pub fn rename(date: Str, parent: Str, species: Str) -> Revision {
  Revision { date: day(date), change: :rename(Rename { parent, species }) }
}

pub fn mistakes_in<T>(read_file: fn() -> T fails Rejected) -> List<Text> {
  _ = read_file() catch e { return e.mistakes.map(each => "{each.line}: {each.message}") }
  []
}
