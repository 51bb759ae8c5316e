// Decides whether a sighting's location says which of a split's species it was.
import ./places { Place, is_inside }

// A name in its one agreed spelling, so that `==` compares species.
pub type Species = Text

// One of the species that a split makes. Its range is empty if it's unknown.
pub data Daughter { species: Species, range: List<Place> = [] }

pub type Daughters = List<Daughter> where it.size >= 2
pub data Split { parent: Species, daughters: Daughters, is_by_location: Bool }

pub type Verdict = only(Species) | undecided(Doubt)

pub type Doubt =
  | not_by_location
  | no_location
  | unknown_range(List<Species>)
  | none_occurs
  | several_occur(List<Species>)

pub spec fn occurs(daughter: Daughter, location: Place) -> Bool {
  any region in daughter.range { is_inside(location, region) or is_inside(region, location) }
}

fn Daughter.occurs_at(self, location: Place) -> Bool {
  claim result == occurs(self, location)

  @range.any(region => places.overlap(region, location))
}

pub fn Split.decide(self, location: Place?) -> Verdict {
  claim (result is :only(_))
    == (@is_by_location
      and (every daughter in @daughters { daughter.range.size > 0 })
      and location is some(place)
      and @daughters.count(daughter => occurs(daughter, place)) == 1)
  claim if result is :only(chosen) and location is some(place) {
    any daughter in @daughters { daughter.species == chosen and occurs(daughter, place) }
  }

  // The harm: a species that lives there, or might for all we know, is never ruled out.
  claim if result is :only(chosen) and location is some(place) {
    every daughter in @daughters {
      if daughter.range.size == 0 or occurs(daughter, place) { daughter.species == chosen }
    }
  }

  if not @is_by_location { return :undecided(:not_by_location) }
  place = location else return :undecided(:no_location)
  unmapped = @daughters.filter(daughter => daughter.range.is_empty())
  if not unmapped.is_empty() { return :undecided(:unknown_range(species_of(unmapped))) }

  present = @daughters.filter(daughter => daughter.occurs_at(place))
  match present.size {
    0 => :undecided(:none_occurs)
    1 => :only(present[0].species)
    else => :undecided(:several_occur(species_of(present)))
  }
}

pub fn species_of(daughters: [Daughter]) -> List<Species> {
  daughters.map(daughter => daughter.species)
}
