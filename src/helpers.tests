// Short ways to write the values that tests need.
import time { Date }
import ./checklists { Layout }
import ./migration { Candidates, Migrated, Outcome, Sighting, Source }
import ./names { Spellings }
import ./places { Place }
import ./revisions { Lump, Rename, Revision }
import ./sheet { Rejected }
import ./splits { Area, Daughter, Split }

// The invisible marks that names and places match without.
pub const marks: List<Char> = (
  "\u{ad}\u{200b}\u{200c}\u{200d}\u{200e}\u{200f}\u{202a}\u{202b}\u{202c}"
    + "\u{202d}\u{202e}\u{2060}\u{2066}\u{2067}\u{2068}\u{2069}\u{feff}"
).char_list()

pub fn place(text: Str) -> Place { places.parse(text) else panic("that's a place") }

pub fn daughter(species: Str, regions: [Str] = []) -> Daughter {
  Daughter {
    species,
    range: splits.range_of(regions.map(region => Area { region: place(region) })),
  }
}

pub fn day(text: Str) -> Date { Date.parse(text) else panic("that's a date") }

pub fn split(
  date: Str,
  parent: Str,
  daughters: [Daughter],
  is_by_location: Bool = true,
) -> Revision {
  listed = splits.Daughters.of(copy daughters) else panic("a split has two daughters")
  Revision { date: day(date), change: :split(Split { parent, daughters: listed, is_by_location }) }
}

pub fn lump(date: Str, parents: [Text], species: Str) -> Revision {
  Revision { date: day(date), change: :lump(Lump { parents, species }) }
}

pub fn rename(date: Str, parent: Str, species: Str) -> Revision {
  Revision { date: day(date), change: :rename(Rename { parent, species }) }
}

pub fn east_west() -> Revision {
  split("2010-07-01", "Old", [daughter("West", ["w", "both"]), daughter("East", ["e", "both"])])
}

pub fn frozen(table: [Revision]) -> List<Frozen<Revision>> {
  table.map(revision => Frozen.of(revision))
}

// A sighting that ended up with these candidates.
pub fn became(
  species: Str,
  candidates: [Text],
  date: Str = "2000-01-01",
  line: Size = 2,
) -> Migrated {
  listed = Candidates.of(copy candidates) else panic("there's a candidate")
  (seen_on, source) = (day(date), Source { line })
  Migrated {
    sighting: Sighting { species, date: seen_on, named_on: seen_on, location: none, source },
    outcome: Outcome { candidates: listed, applied: [] },
  }
}

pub data MigratedFile { layout: Layout, table: List<Frozen<Revision>>, sightings: List<Migrated> }

// Reads a sightings file, and takes it through revisions whose splits already have their ranges. As
// in a real run, the revisions' spellings come first.
pub fn migrate_file(text: Str, listed: [Revision]) -> MigratedFile {
  var spellings = Spellings.new()
  revised = revisions.names_in(listed)
  for name in revised { _ = spellings.species(name) }
  recorded = checklists.read(text, revised, edit spellings)
  table = frozen(listed)
  sightings = migration.migrate(table, recorded.sightings)
  MigratedFile { layout: recorded.layout, table, sightings }
}

pub fn mistakes_in<T>(read_file: fn() -> T fails Rejected) -> List<Text> {
  _ = read_file() catch e { return e.mistakes.map(each => "{each.line}: {each.message}") }
  []
}
