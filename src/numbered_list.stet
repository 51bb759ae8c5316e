// The life list as a spreadsheet, numbered in the order that the species were first seen.
import csv
import printf
import time { Date }
import ./checklists { Layout }
import ./life_list
import ./migration { Migrated, Sighting }
import ./splits { Species }

const header: List<Text> = ["number", "species", "date", "location", "original_species"]

// A species on the life list, and the first sighting that ended up settled as it.
pub data Lifer { species: Species, sighting: Sighting }

pub data NumberedList { lifers: List<Lifer>, text: Text }

pub fn write(layout: Layout, sightings: [Migrated]) -> NumberedList {
  listed = lifers(sightings)
  rows = List.filled_by(listed.size, at => row(at + 1, listed[at], layout))
  NumberedList { lifers: listed, text: checklists.csv_text([header] + rows) }
}

// Whether the text has the header that `write` gives it.
pub fn looks_written(text: Str) -> Bool {
  var reader = csv.reader(text, ',')
  has_header = reader.next() catch _ { return false }
  has_header and reader.row == header
}

// The line that's printed once the list has been saved.
pub fn NumberedList.summary(self, file: Str) -> Text {
  wrote = "Wrote {@lifers.size} species in {file}"
  latest = @lifers.last() else return wrote
  "{wrote} (latest: {printf.replace_control_chars(latest.species)}, {latest.sighting.date})"
}

fn row(number: Int, lifer: Lifer, layout: Layout) -> List<Text> {
  cells = lifer.sighting.source.cells
  [
    "{number}",
    lifer.species,
    cells[layout.date_column],
    cells[layout.location_column],
    cells[layout.species_column],
  ]
}

fn lifers(sightings: [Migrated]) -> List<Lifer> {
  var firsts = Map<Species, Sighting>()
  for migrated in sightings {
    species = life_list.settled_species(migrated) else continue
    if firsts.get(species) is some(first) and rank(first) <= rank(migrated.sighting) { continue }
    firsts[species] = migrated.sighting
  }

  firsts
    .map((species, sighting) => Lifer { species, sighting })
    .sorted_by(lifer => rank(lifer.sighting))
}

fn rank(sighting: Sighting) -> (Date, Size) { (sighting.date, sighting.source.line) }
