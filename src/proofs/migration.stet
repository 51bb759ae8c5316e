// Lemmas on a sighting that has been through only some of the revisions.
part of migration

// A sighting's reasons of earlier days say what it could be as a day begins.
pub proof fn as_day_begins(
  revisions: [Frozen<Revision>],
  acted: Int,
  migrated: Migrated,
  day: Date,
  candidates: [Species],
) {
  spec sighting = migrated.sighting

  require is_migrated_by(revisions, migrated), sighting.named_on <= day
  require 0 <= acted <= revisions.size
  require every at, revision in revisions { (revision.date < day) == (at < acted) }
  require are_candidates_on(migrated, day, candidates)

  claim are_candidates_after(revisions, acted, sighting, candidates)

  first = first_to_apply(revisions, sighting.species, sighting.named_on)
  prove if acted < revisions.size { revisions[acted].date >= sighting.named_on }
  prove first <= acted
  reasons_before(revisions[first..], acted - first, day, sighting.location, sighting.species)
  prove identical(revisions[first..][..acted - first], revisions[first..acted])
  reasons_suffice(revisions[first..acted], sighting.location, sighting.species)
}

proof fn reasons_suffice(revisions: [Frozen<Revision>], location: Place?, original: Species) {
  claim every species: Species {
    could_be(touching(revisions, location, original), location, original, species)
      == could_be(revisions, location, original, species)
  }

  if revisions.size > 0 {
    reasons_suffice(revisions[..revisions.size - 1], location, original)
  }
}

proof fn reasons_before(
  revisions: [Frozen<Revision>],
  acted: Int,
  day: Date,
  location: Place?,
  original: Species,
) {
  require 0 <= acted <= revisions.size
  require every at, revision in revisions { (revision.date < day) == (at < acted) }
  claim dated_before(touching(revisions, location, original), day)
    == touching(revisions[..acted], location, original)

  if revisions.size > 0 {
    reasons_before(
      revisions[..revisions.size - 1],
      min(acted, revisions.size - 1),
      day,
      location,
      original,
    )
  }
}

pub proof fn after_one_more(
  revisions: [Frozen<Revision>],
  acted: Int,
  sighting: Sighting,
  before: [Species],
  after: [Species],
) {
  require 0 <= acted < revisions.size, are_candidates_after(revisions, acted, sighting, before)
  require is_revised(revisions[acted], sighting, before, after)
  claim are_candidates_after(revisions, acted + 1, sighting, after)

  first = first_to_apply(revisions, sighting.species, sighting.named_on)
  so_far = revisions[first..acted + 1]
  prove identical(so_far[..so_far.size - 1], revisions[first..acted])
  prove identical(so_far[so_far.size - 1], revisions[acted])
  last_step(so_far, sighting, before, after)
}

proof fn last_step(
  revisions: [Frozen<Revision>],
  sighting: Sighting,
  before: [Species],
  after: [Species],
) {
  require revisions.size > 0, is_revised(revisions[revisions.size - 1], sighting, before, after)
  require every species: Species {
    before.has(species)
      == could_be(revisions[..revisions.size - 1], sighting.location, sighting.species, species)
  }

  claim every species: Species {
    after.has(species) == could_be(revisions, sighting.location, sighting.species, species)
  }
}

pub proof fn after_them_all(
  revisions: [Frozen<Revision>],
  migrated: Migrated,
  candidates: [Species],
) {
  require is_migrated_by(revisions, migrated), candidates.all_distinct(species => species)
  require are_candidates_after(revisions, revisions.size, migrated.sighting, candidates)
  claim every species: Species {
    (candidates == [species]) == (migrated.outcome.candidates == [species])
  }

  final = migrated.outcome.candidates
  prove every species: Species { candidates.has(species) == final.has(species) }
  prove final.all_distinct(species => species) and candidates.has(final[0])
  prove if final.size > 1 { candidates.has(final[1]) }
  prove if candidates.size > 1 { final.has(candidates[0]) and final.has(candidates[1]) }
}
