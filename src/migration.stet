// Takes sightings through the revisions, in order.
import time { Date }
import ./places { Place }
import ./revisions { Revision, may_become }
import ./splits { Species }

pub data Sighting { species: Species, date: Date, location: Place? }

// What became of a sighting. It's settled if it has one candidate, and is otherwise ambiguous.
// `applied` has the revisions that touched it, which are the reasons for any change.
pub data Outcome { candidates: Candidates, applied: List<Frozen<Revision>> }
pub type Candidates = List<Species> where it.size > 0

// Whether some chain of steps, one for each revision, leads from `original` to `species`.
pub spec fn could_be(
  revisions: [Frozen<Revision>],
  location: Place?,
  original: Species,
  species: Species,
) -> Bool {
  last = revisions.last() else return species == original
  any before: Species {
    could_be(revisions[..revisions.size - 1], location, original, before)
      and may_become(last, location, before, species)
  }
}

pub fn follow(revisions: [Frozen<Revision>], original: Species, location: Place?) -> Outcome {
  claim every species: Species {
    result.candidates.has(species) == could_be(revisions, location, original, species)
  }

  claim every at in 1..result.candidates.size { result.candidates[at - 1] < result.candidates[at] }

  // The harm: a sighting never changes without a reason.
  claim if result.applied.is_empty() { result.candidates == [original] }

  var candidates: List<Species> = [original], applied = List<Frozen<Revision>>()
  for done, revision in revisions {
    invariant candidates.size > 0
    invariant every species: Species {
      candidates.has(species) == could_be(revisions[..done], location, original, species)
    }

    if not candidates.any(candidate => revision.revises(candidate)) { continue }
    candidates = revision.apply(candidates, location)
    applied.push(revision)
  }

  Outcome { candidates, applied }
}
