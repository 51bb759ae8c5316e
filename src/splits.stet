// Decides whether a sighting's location says which of a split's species it was.
import ./places { Place, meet }

// A name in its one agreed spelling, so that `==` compares species.
pub type Species = Text

// One region of a range. If it was listed for a later lump, `shared` has the places where another
// of the lumped species may be the only reason for that.
pub data Area { region: Place, shared: List<Place> = [] }

// One of the species that a split makes. Its range is empty if it's unknown.
pub data Daughter { species: Species, range: List<Area> = [] }

pub type Daughters = List<Daughter> where it.size >= 2
pub data Split { parent: Species, daughters: Daughters, is_by_location: Bool }

pub type Verdict = only(Species) | undecided(Doubt)

pub type Doubt =
  | not_by_location
  | no_location
  | unknown_range(List<Species>)
  | none_occurs
  | several_occur(List<Species>)
  | only_as_lumped(List<Species>)

pub spec fn may_occur(range: [Area], location: Place) -> Bool {
  any area in range { meet(area.region, location) }
}

pub spec fn occurs(range: [Area], location: Place) -> Bool {
  any area in range {
    meet(area.region, location) and not any place in area.shared { meet(place, location) }
  }
}

fn Daughter.may_occur_at(self, location: Place) -> Bool {
  claim result == may_occur(@range, location)

  @range.any(area => places.overlap(area.region, location))
}

fn Daughter.occurs_at(self, location: Place) -> Bool {
  claim result == occurs(@range, location)

  @range.any(area => {
    places.overlap(area.region, location)
      and not area.shared.any(place => places.overlap(place, location))
  })
}

pub fn Split.decide(self, location: Place?) -> Verdict {
  claim (result is :only(_))
    == (@is_by_location
      and (every daughter in @daughters { daughter.range.size > 0 })
      and location is some(place)
      and @daughters.count(daughter => may_occur(daughter.range, place)) == 1
      and any daughter in @daughters { occurs(daughter.range, place) })
  claim if result is :only(chosen) and location is some(place) {
    any daughter in @daughters { daughter.species == chosen and occurs(daughter.range, place) }
  }

  // The harm: a species that lives there, or might for all we know, is never ruled out.
  claim if result is :only(chosen) and location is some(place) {
    every daughter in @daughters {
      if daughter.range.size == 0 or may_occur(daughter.range, place) { daughter.species == chosen }
    }
  }

  if not @is_by_location { return :undecided(:not_by_location) }
  place = location else return :undecided(:no_location)
  unmapped = @daughters.filter(daughter => daughter.range.is_empty())
  if not unmapped.is_empty() { return :undecided(:unknown_range(species_of(unmapped))) }

  possible = @daughters.filter(daughter => daughter.may_occur_at(place))
  if possible.is_empty() { return :undecided(:none_occurs) }

  present = possible.filter(daughter => daughter.occurs_at(place))
  if present.size > 1 { return :undecided(:several_occur(species_of(present))) }
  if present.size == possible.size { return :only(present[0].species) }
  :undecided(:only_as_lumped(species_of(possible.filter(each => not each.occurs_at(place)))))
}

pub fn species_of(daughters: [Daughter]) -> List<Species> {
  daughters.map(daughter => daughter.species)
}
