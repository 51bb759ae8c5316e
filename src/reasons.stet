// Says in words why a sighting changed.
import ./migration { Migrated }
import ./places { Place }
import ./revisions { Revision }
import ./splits { Species, Verdict }

// Returns a sentence for each revision that touched the sighting, in order.
pub fn explain(migrated: Migrated) -> List<Text> {
  claim result.size == migrated.outcome.applied.size
  claim every at, revision in migrated.outcome.applied {
    result[at] == sentence(revision, migrated.sighting.location)
  }

  migrated.outcome.applied.map(revision => sentence(revision, migrated.sighting.location))
}

fn sentence(revision: Revision, location: Place?) -> Text {
  claim result.starts_with("{revision.date}: ")

  products = join(revision.products(), "and")
  event = match revision.change {
    :split(split) => "{split.parent} was split into {products}; {finding(split.decide(location))}"
    :rename(rename) => "{rename.parent} was renamed {products}"
    :lump(lump) => "{join(lump.parents, "and")} were lumped as {products}"
  }

  "{revision.date}: {event}."
}

fn finding(verdict: Verdict) -> Text {
  match verdict {
    :only(species) => "only {species} occurs here"
    :undecided(:not_by_location) => "location can't decide this split"
    :undecided(:no_location) => "the sighting has no location"
    :undecided(:unknown_range(unmapped)) => "the range of {join(unmapped, "and")} is unknown"
    :undecided(:none_occurs) => "none of them is listed for this location"
    :undecided(:several_occur(present)) => "{join(present, "and")} occur here"
    :undecided(:only_as_lumped(unsure)) =>
      "{join(unsure, "and")} may be listed here only because of a later lump"
  }
}

// Lists names as in "A, B or C".
pub fn join(names: [Species], conjunction: Str) -> Text {
  if names.size < 2 { return names.join("") }
  last = names.size - 1
  "{names[..last].join(", ")} {conjunction} {names[last]}"
}
