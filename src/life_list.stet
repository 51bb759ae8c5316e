// The life list before and after the revisions.
import time { Date }
import ./migration { Migrated, Sighting }
import ./names { is_one_species }
import ./splits { Species }

// Returns none if a sighting with these candidates is ambiguous, whether a split or the birder left
// it so.
pub fn settled_as(candidates: [Species]) -> Str? {
  if candidates.size == 1 and is_one_species(candidates[0]) { candidates[0] } else { none }
}

pub fn settled_species(migrated: Migrated) -> Str? { settled_as(migrated.outcome.candidates) }

pub type Status = unchanged | changed | ambiguous

pub fn status(migrated: Migrated) -> Status {
  spec candidates = migrated.outcome.candidates
  claim (result is :ambiguous) == (candidates.size > 1 or not is_one_species(candidates[0]))
  claim if result is not :ambiguous {
    (result is :unchanged) == (candidates == [migrated.sighting.species])
  }

  species = settled_species(migrated) else return :ambiguous
  if species == migrated.sighting.species { :unchanged } else { :changed }
}

pub type LifeLists { pub readonly before: Set<Species>, pub readonly after: Set<Species> }

pub fn LifeLists.of(sightings: [Migrated]) -> LifeLists {
  claim every species: Species {
    result.before.has(species)
      == (is_one_species(species) and any each in sightings { each.sighting.species == species })
  }

  claim every species: Species {
    result.after.has(species)
      == (is_one_species(species)
        and any each in sightings { each.outcome.candidates == [species] })
  }

  // The harm: ambiguous sightings can't inflate the count.
  claim result.after.size <= sightings.count(each => each.outcome.candidates.size == 1)

  var before = Set<Species>(), after = Set<Species>()
  for done, migrated in sightings {
    invariant every species: Species {
      before.has(species) == any each in sightings[..done] { each.sighting.species == species }
    }

    before.add(migrated.sighting.species)
    if settled_species(migrated) is some(species) { after.add(species) }
  }

  before.retain(species => is_one_species(species))
  LifeLists { before, after }
}

pub fn LifeLists.gained(self) -> List<Species> {
  claim every species: Species {
    result.has(species) == (@after.has(species) and not @before.has(species))
  }

  claim result.all_distinct(species => species)

  @after.difference(@before).keys().sorted()
}

pub fn LifeLists.lost(self) -> List<Species> {
  claim every species: Species {
    result.has(species) == (@before.has(species) and not @after.has(species))
  }

  claim result.all_distinct(species => species)

  @before.difference(@after).keys().sorted()
}

pub spec fn comes_before(one: Sighting, other: Sighting) -> Bool {
  one.date < other.date or (one.date == other.date and one.source.line < other.source.line)
}

// Each species of the life list, with the first sighting that ended up settled as it.
pub fn first_sightings(sightings: [Migrated]) -> Map<Species, read Sighting> {
  claim every species: Species {
    result.has(species)
      == (is_one_species(species)
        and any each in sightings { each.outcome.candidates == [species] })
  }

  claim every species, first in result {
    any each in sightings {
      each.sighting == first and each.outcome.candidates == [species]
    }
  }

  claim every species, first in result {
    every each in sightings {
      if each.outcome.candidates == [species] { not comes_before(each.sighting, first) }
    }
  }

  var firsts = Map<Species, read Sighting>()
  for done, migrated in sightings {
    invariant every species: Species {
      firsts.has(species) == any each in sightings[..done] { each.outcome.candidates == [species] }
    }

    [species] = migrated.outcome.candidates else continue
    if firsts.get(species) is some(first) and rank(first) <= rank(migrated.sighting) { continue }
    firsts[species] = migrated.sighting
  }

  // It's quicker to check each name once than to check it for each sighting.
  firsts.retain((species, _) => is_one_species(species))
  firsts
}

// Sightings are in order of date, and then of line.
pub fn rank(sighting: Sighting) -> (Date, Size) { (sighting.date, sighting.source.line) }
