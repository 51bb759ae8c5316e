// Decides whether a sighting's location says which of a split's species it was.
import ./places { Place, find_meeting, meet }

// A name in its one agreed spelling, so that `==` compares species.
pub type Species = Text

// One region of a range. If it was listed for a later lump, `shared` has the places where another
// of the lumped species may be the only reason for that.
pub data Area { region: Place, shared: Places = [] }

// These are kept in order, so that a location is quickly found among thousands.
pub type Places = List<Place> where it.is_sorted_by(place => place[..])
pub type Range = List<Area> where it.size > 0, it.is_sorted_by(area => area.region[..])

// Returns none if there are no areas, since a species that's listed nowhere could be anywhere.
pub fn range_of(areas: [Area]) -> Range? {
  claim (result is none) == areas.is_empty()
  claim if result is some(range) {
    every area: Area { range.has(area) == areas.has(area) }
  }

  if areas.is_empty() { return none }
  sorted: Range = areas.sorted_by(area => area.region[..])
  sorted
}

// One of the species that a split makes. Its range is none if it's unknown.
pub data Daughter { species: Species, range: Range? = none }

pub type Daughters = List<Daughter> where it.size >= 2
pub data Split { parent: Species, daughters: Daughters, is_by_location: Bool }

pub type Verdict = only(Species) | undecided(Doubt)

pub type Doubt =
  | not_by_location
  | no_location
  | unknown_range(List<Species>)
  | none_occurs
  | several_occur(List<Species>)
  | only_as_lumped(List<Species>)

pub spec fn may_occur(range: [Area], location: Place) -> Bool {
  any area in range { meet(area.region, location) }
}

pub spec fn occurs(range: [Area], location: Place) -> Bool {
  any area in range {
    meet(area.region, location) and not any place in area.shared { meet(place, location) }
  }
}

// A species whose range is unknown may occur anywhere, and is known to occur nowhere.
fn Daughter.may_occur_at(self, location: Place) -> Bool {
  claim result == if @range is some(range) { may_occur(range, location) } else { true }

  range = @range else return true
  not find_meeting(range, area => area.region, location).is_empty()
}

fn Daughter.occurs_at(self, location: Place) -> Bool {
  claim result == (@range is some(range) and occurs(range, location))

  range = @range else return false
  find_meeting(range, area => area.region, location).any(at => {
    find_meeting(range[at].shared, place => place, location).is_empty()
  })
}

pub fn Split.decide(self, location: Place?) -> Verdict {
  claim (result is :only(_))
    == (@is_by_location
      and (every daughter in @daughters { daughter.range is not none })
      and location is some(place)
      and @daughters.count(daughter => daughter.range is some(range) and may_occur(range, place))
        == 1
      and any daughter in @daughters { daughter.range is some(range) and occurs(range, place) })
  claim if result is :only(chosen) and location is some(place) {
    any daughter in @daughters {
      daughter.species == chosen and daughter.range is some(range) and occurs(range, place)
    }
  }

  // The harm: a species that lives there, or might for all we know, is never ruled out.
  claim if result is :only(chosen) and location is some(place) {
    every daughter in @daughters {
      daughter.species == chosen or (daughter.range is some(range) and not may_occur(range, place))
    }
  }

  if not @is_by_location { return :undecided(:not_by_location) }
  place = location else return :undecided(:no_location)
  unmapped = @species_where(daughter => daughter.range is none)
  if not unmapped.is_empty() { return :undecided(:unknown_range(unmapped)) }

  present = @species_where(daughter => daughter.occurs_at(place))
  if present.size > 1 { return :undecided(:several_occur(present)) }

  unsure =
    @species_where(daughter => daughter.may_occur_at(place) and not daughter.occurs_at(place))
  if not unsure.is_empty() { return :undecided(:only_as_lumped(unsure)) }
  if present is [chosen] { :only(chosen) } else { :undecided(:none_occurs) }
}

// `filter` would copy each daughter's whole range.
fn Split.species_where(self, is_wanted: fn(Daughter) -> Bool) -> List<Species> {
  @daughters.filter_map(daughter => if is_wanted(daughter) { copy daughter.species } else { none })
}

pub fn species_of(daughters: [Daughter]) -> List<Species> {
  daughters.map(daughter => daughter.species)
}
