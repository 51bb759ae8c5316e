// Takes sightings through the revisions, in order.
import time { Date }
import ./places { Place }
import ./revisions { Revision, is_in_order, may_become }
import ./splits { Species }

part proofs/migration

// `species` is the one that the birder named, in the sense that it had on `named_on`.
pub data Sighting {
  species: Species,
  date: Date,
  named_on: Date,
  location: Place?,
  source: Source = Source {},
}

// The sighting's row, as the birder wrote it.
pub data Source {
  line: Size = 0,
  cells: List<Text> = [],
  location: Text = "",
  full_name: Text? = none,  // the name with its brackets, if the species leaves them out
}

pub data Migrated { sighting: Sighting, outcome: Outcome }

// What became of a sighting. It's settled if it has one candidate, and is otherwise ambiguous.
// `applied` has the revisions that touched it, which are the reasons for any change.
pub data Outcome { candidates: Candidates, applied: List<Frozen<Revision>> }
pub type Candidates = List<Species> where it.size > 0

// Whether some chain of steps, one for each revision, leads from `original` to `species`.
pub spec fn could_be(
  revisions: [Frozen<Revision>],
  location: Place?,
  original: Species,
  species: Species,
) -> Bool {
  last = revisions.last() else return species == original
  any before: Species {
    could_be(revisions[..revisions.size - 1], location, original, before)
      and may_become(last, location, before, species)
  }
}

// The revisions that revise a species which the sighting could be by then, in order.
pub spec fn touching(
  revisions: [Frozen<Revision>],
  location: Place?,
  original: Species,
) -> [Frozen<Revision>] {
  last = revisions.last() else return []
  earlier = revisions[..revisions.size - 1]
  is_touched = any species: Species {
    could_be(earlier, location, original, species) and last.revises(species)
  }

  touching(earlier, location, original) + if is_touched { [last] } else { [] }
}

pub fn follow(revisions: [Frozen<Revision>], original: Species, location: Place?) -> Outcome {
  claim every species: Species {
    result.candidates.has(species) == could_be(revisions, location, original, species)
  }

  claim every at in 1..result.candidates.size { result.candidates[at - 1] < result.candidates[at] }

  claim result.applied == touching(revisions, location, original)

  // The harm: a sighting never changes without a reason, and its reasons alone lead to its species.
  claim every species: Species {
    result.candidates.has(species) == could_be(result.applied, location, original, species)
  }

  claim if result.applied.is_empty() { result.candidates == [original] }

  var candidates: List<Species> = [original], applied = List<Frozen<Revision>>()
  for revision in revisions {
    if not candidates.any(candidate => revision.revises(candidate)) { continue }
    candidates = revision.apply(candidates, location)
    applied.push(revision)
  }

  Outcome { candidates, applied }
}

// Returns the position of the first revision that applies to a name, in a list that's in order of
// date. A name already reflects the revisions before `named_on`, unless one of them had retired it,
// as when the birder's field guide was old.
fn first_to_apply(revisions: [Frozen<Revision>], species: Species, named_on: Date) -> Size {
  claim result <= revisions.size
  claim if revisions.get(result) is some(first) and first.date < named_on { first.retires(species) }

  // A name that's in use when it's written is revised from then on, and one that's retired by then
  // is revised from its retirement.
  claim every at in result + 1..revisions.size {
    if is_in_order(revisions.map(revision => revision.date)) and revisions[at].date < named_on {
      revisions[result].retires(species)
        and not revisions[at].revises(species)
        and not revisions[at].makes(species)
    }
  }

  claim every at in 0..result {
    if revisions[at].retires(species) {
      any later in at + 1..revisions.size {
        revisions[later].date < named_on
          and (revisions[later].revises(species) or revisions[later].makes(species))
      }
    }
  }

  // The harm: a sighting never misses a revision that came after it.
  claim every at in 0..result { revisions[at].date < named_on }

  upcoming = revisions.find_where(revision => revision.date >= named_on) else revisions.size
  latest = revisions[..upcoming].find_last_where(revision => {
    revision.revises(species) or revision.makes(species)
  })

  if latest is some(at) and revisions[at].retires(species) { at } else { upcoming }
}

fn outcome_for(revisions: [Frozen<Revision>], sighting: Sighting) -> Outcome {
  spec applicable = revisions[first_to_apply(revisions, sighting.species, sighting.named_on)..]
  claim every species: Species {
    result.candidates.has(species)
      == could_be(applicable, sighting.location, sighting.species, species)
  }

  claim result.candidates.all_distinct(candidate => candidate)
  claim result.applied == touching(applicable, sighting.location, sighting.species)
  claim if result.applied.is_empty() { result.candidates == [sighting.species] }

  first = first_to_apply(revisions, sighting.species, sighting.named_on)
  follow(revisions[first..], sighting.species, sighting.location)
}

// Whether these are all that a sighting could be, once the first `acted` revisions have been made.
pub spec fn are_candidates_after(
  revisions: [Frozen<Revision>],
  acted: Int,
  sighting: Sighting,
  candidates: [Species],
) -> Bool {
  opaque
  first = first_to_apply(revisions, sighting.species, sighting.named_on)
  first <= acted <= revisions.size and every species: Species {
    candidates.has(species)
      == could_be(revisions[first..acted], sighting.location, sighting.species, species)
  }
}

pub spec fn is_revised(
  revision: Revision,
  sighting: Sighting,
  before: [Species],
  after: [Species],
) -> Bool {
  every species: Species {
    after.has(species)
      == any candidate in before { may_become(revision, sighting.location, candidate, species) }
  }
}

pub spec fn is_migrated_by(revisions: [Frozen<Revision>], migrated: Migrated) -> Bool {
  opaque
  sighting = migrated.sighting
  applicable = revisions[first_to_apply(revisions, sighting.species, sighting.named_on)..]
  migrated.outcome.applied == touching(applicable, sighting.location, sighting.species)
    and migrated.outcome.candidates.all_distinct(candidate => candidate)
    and every species: Species {
      migrated.outcome.candidates.has(species)
        == could_be(applicable, sighting.location, sighting.species, species)
    }
}

pub fn migrate(revisions: [Frozen<Revision>], sightings: [Sighting]) -> List<Migrated> {
  proved require is_in_order(revisions.map(revision => revision.date))
  claim result.size == sightings.size
  claim every at, migrated in result {
    migrated.sighting == sightings[at] and migrated.outcome == outcome_for(revisions, sightings[at])
  }

  claim every migrated in result { is_migrated_by(revisions, migrated) }

  sightings.map(sighting => Migrated { sighting, outcome: outcome_for(revisions, sighting) })
}

spec fn dated_before(revisions: [Frozen<Revision>], day: Date) -> [Frozen<Revision>] {
  revisions.filter(revision => revision.date < day)
}

// Whether these are all that a sighting's reasons from before `day` could lead to.
pub spec fn are_candidates_on(migrated: Migrated, day: Date, candidates: [Species]) -> Bool {
  opaque
  earlier = dated_before(migrated.outcome.applied, day)
  every species: Species {
    candidates.has(species)
      == could_be(earlier, migrated.sighting.location, migrated.sighting.species, species)
  }
}
