// The life list as a spreadsheet, numbered in the order that the species were first seen.
import time { Date }
import ./checklists { Layout }
import ./life_list
import ./migration { Migrated, Sighting }
import ./splits { Species }

const header: List<Text> = ["number", "species", "date", "location", "original_species"]

// A species on the life list, and the first sighting that ended up settled as it.
pub data Lifer { species: Species, sighting: Sighting }

pub data NumberedList { lifers: List<Lifer>, text: Text }

pub fn write(layout: Layout, sightings: [Migrated]) -> NumberedList {
  listed = lifers(sightings)
  rows = List.filled_by(listed.size, at => row(at + 1, listed[at], layout))
  NumberedList { lifers: listed, text: checklists.csv_text([header] + rows) }
}

fn row(number: Int, lifer: Lifer, layout: Layout) -> List<Text> {
  cells = lifer.sighting.source.cells
  [
    "{number}",
    lifer.species,
    cells[layout.date_column],
    cells[layout.location_column],
    cells[layout.species_column],
  ]
}

fn lifers(sightings: [Migrated]) -> List<Lifer> {
  var firsts = Map<Species, Sighting>()
  for migrated in sightings {
    species = life_list.settled_species(migrated) else continue
    if firsts.get(species) is some(first) and rank(first) <= rank(migrated.sighting) { continue }
    firsts[species] = migrated.sighting
  }

  firsts
    .map((species, sighting) => Lifer { species, sighting })
    .sorted_by(lifer => rank(lifer.sighting))
}

fn rank(sighting: Sighting) -> (Date, Size) { (sighting.date, sighting.source.line) }
