// The life list as a spreadsheet, numbered in the order that the species were first seen.
import time { Date }
import ./life_list
import ./migration { Migrated, Sighting }
import ./splits { Species }

// A species on the life list, and the first sighting that ended up settled as it.
data Lifer { species: Species, sighting: Sighting }

fn lifers(sightings: [Migrated]) -> List<Lifer> {
  var firsts = Map<Species, Sighting>()
  for migrated in sightings {
    species = life_list.settled_species(migrated) else continue
    if firsts.get(species) is some(first) and rank(first) <= rank(migrated.sighting) { continue }
    firsts[species] = migrated.sighting
  }

  firsts
    .map((species, sighting) => Lifer { species, sighting })
    .sorted_by(lifer => rank(lifer.sighting))
}

fn rank(sighting: Sighting) -> (Date, Size) { (sighting.date, sighting.source.line) }
