// What one revision does to the species that a sighting could be.
import time { Date }
import ./places { Place }
import ./splits { Species, Split }

pub data Revision { date: Date, change: Change }

pub type Change = split(Split) | lump(Lump) | rename(Rename)
pub data Lump { parents: List<Species>, species: Species }
pub data Rename { parent: Species, species: Species }

pub spec fn is_in_order(dates: [Date]) -> Bool {
  every later in 0..dates.size {
    every earlier in 0..later { dates[earlier] <= dates[later] }
  }
}

pub fn Revision.parents(self) -> List<Species> {
  match @change {
    :split(split) => [split.parent]
    :lump(lump) => lump.parents
    :rename(rename) => [rename.parent]
  }
}

pub fn Revision.revises(self, species: Species) -> Bool {
  claim result == @parents().has(species)

  match @change {
    :split(split) => split.parent == species
    :lump(lump) => lump.parents.has(species)
    :rename(rename) => rename.parent == species
  }
}

// The species that the revision leaves in place of its parents. One may keep a parent's name.
pub fn Revision.products(self) -> List<Species> {
  match @change {
    :split(split) => splits.species_of(split.daughters)
    :lump(lump) => [lump.species]
    :rename(rename) => [rename.species]
  }
}

pub fn Revision.makes(self, species: Species) -> Bool {
  claim result == @products().has(species)

  match @change {
    :split(split) => split.daughters.any(daughter => daughter.species == species)
    :lump(lump) => lump.species == species
    :rename(rename) => rename.species == species
  }
}

pub fn Revision.retires(self, species: Species) -> Bool {
  claim result == (@parents().has(species) and not @products().has(species))

  @revises(species) and not @makes(species)
}

// Every name that's in a revision's `from` or `to`.
pub fn names_in(revisions: [Revision]) -> Set<Species> {
  claim every species: Species {
    result.has(species)
      == any revision in revisions { revision.revises(species) or revision.makes(species) }
  }

  Set.of(revisions.flat_map(revision => revision.parents() + revision.products()))
}

// Whether a bird that was `before` could be `after`, once the revision is made.
pub spec fn may_become(
  revision: Revision,
  location: Place?,
  before: Species,
  after: Species,
) -> Bool {
  match revision.change {
    :lump(lump) => after == if lump.parents.has(before) { lump.species } else { before }
    :rename(rename) => after == if rename.parent == before { rename.species } else { before }
    :split(split) if split.parent != before => after == before
    :split(split) => match split.decide(location) {
      :only(chosen) => after == chosen
      :undecided(_) => any daughter in split.daughters { daughter.species == after }
    }
  }
}

fn Revision.successors(self, species: Species, location: Place?) -> List<Species> {
  claim result.size > 0
  claim every after: Species {
    result.has(after) == may_become(self, location, species, after)
  }

  if not @revises(species) { return [species] }
  match @change {
    :lump(lump) => [lump.species]
    :rename(rename) => [rename.species]
    :split(split) => match split.decide(location) {
      :only(chosen) => [chosen]
      :undecided(_) => splits.species_of(split.daughters)
    }
  }
}

// Returns the new candidates in order of name. Each is listed once, so that a lump of all the
// candidates leaves just one.
pub fn Revision.apply(self, candidates: [Species], location: Place?) -> List<Species> {
  claim if candidates.size > 0 { result.size > 0 }
  claim every at in 1..result.size { result[at - 1] < result[at] }
  claim every after: Species {
    result.has(after) == any before in candidates { may_become(self, location, before, after) }
  }

  var revised = candidates.flat_map(candidate => @successors(candidate, location))
  revised.sort()
  revised.dedup()
  revised
}
