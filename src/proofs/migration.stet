// Lemmas on a sighting that has been through only some of the revisions.
part of migration

// A sighting's reasons of earlier days say what it could be as a day begins.
pub proof fn as_day_begins(
  revisions: [Frozen<Revision>],
  acted: Int,
  migrated: Migrated,
  day: Date,
  candidates: [Species],
) {
  spec sighting = migrated.sighting

  require is_migrated_by(revisions, migrated), sighting.named_on <= day
  require 0 <= acted <= revisions.size
  require every at, revision in revisions { (revision.date < day) == (at < acted) }
  require are_candidates_on(migrated, day, candidates)

  claim are_candidates_after(revisions, acted, sighting, candidates)

  first = first_to_apply(revisions, sighting.species, sighting.named_on)
  reasons_before(revisions[first..], acted - first, day, sighting.location, sighting.species)
  reasons_suffice(revisions[first..acted], sighting.location, sighting.species)
}

proof fn reasons_suffice(revisions: [Frozen<Revision>], location: Place?, original: Species) {
  claim every species: Species {
    could_be(touching(revisions, location, original), location, original, species)
      == could_be(revisions, location, original, species)
  }

  if revisions.size > 0 {
    reasons_suffice(revisions[..revisions.size - 1], location, original)
  }
}

proof fn reasons_before(
  revisions: [Frozen<Revision>],
  acted: Int,
  day: Date,
  location: Place?,
  original: Species,
) {
  require 0 <= acted <= revisions.size
  require every at, revision in revisions { (revision.date < day) == (at < acted) }
  claim dated_before(touching(revisions, location, original), day)
    == touching(revisions[..acted], location, original)

  if revisions.size > 0 {
    reasons_before(
      revisions[..revisions.size - 1],
      min(acted, revisions.size - 1),
      day,
      location,
      original,
    )
  }
}

pub proof fn after_one_more(
  revisions: [Frozen<Revision>],
  acted: Int,
  sighting: Sighting,
  before: [Species],
  after: [Species],
) {
  require 0 <= acted < revisions.size, are_candidates_after(revisions, acted, sighting, before)
  require is_revised(revisions[acted], sighting, before, after)
  claim are_candidates_after(revisions, acted + 1, sighting, after)
}

pub proof fn after_them_all(
  revisions: [Frozen<Revision>],
  migrated: Migrated,
  candidates: [Species],
) {
  require is_migrated_by(revisions, migrated), candidates.all_distinct(species => species)
  require are_candidates_after(revisions, revisions.size, migrated.sighting, candidates)
  claim every species: Species {
    (candidates == [species]) == (migrated.outcome.candidates == [species])
  }
}
