// Works out the ranges that each split's species had at the time.
import ./places { Place, meet }
import ./ranges { Ranges }
import ./revisions { Revision, is_in_order }
import ./splits { Area, Range, Species, may_occur, occurs, range_of }

spec fn is_same_but_for_ranges(first: Revision, second: Revision) -> Bool {
  first.date == second.date and match (first.change, second.change) {
    (:split(one), :split(other)) => one.parent == other.parent
      and one.is_by_location == other.is_by_location
      and one.daughters.size == other.daughters.size
      and every at, daughter in one.daughters { daughter.species == other.daughters[at].species }
    else => first.change == second.change
  }
}

// Where a species was listed at some time. If part of it has no rows, its range is unknown, but the
// rest still adds to the range of an ancestor that has rows of its own.
data Extent { areas: Set<Area> = Set(), is_whole: Bool = false }
type Extents = Map<Species, Extent>

// Returns none if it's unknown.
fn Extent.range(self) -> Range? {
  if @is_whole { range_of(@areas.keys()) } else { none }
}

// Keeps what the species is known to have had, if it was lumped with others that had this range.
fn Extent.apart_from(self, others: Range?) -> Extent {
  Extent { areas: Set.of(share(@areas.keys(), others)), is_whole: @is_whole }
}

// The table gives each name's latest range, but a split needs the range that the name had at the
// time. So this goes back through the revisions, and undoes each one's effect on the ranges.
pub fn attach(take revisions: List<Revision>, ranges: Ranges) -> List<Frozen<Revision>> {
  proved require is_in_order(revisions.map(revision => revision.date))
  claim result.size == (old revisions).size
  claim every at, revision in result { is_same_but_for_ranges(revision, (old revisions)[at]) }

  sources = sources_of_each(revisions)
  split_back = lumps_split_back(revisions, sources)
  var extents = Extents(), restored = Map<Size, Extents>(), made_later = Set<Species>()
  for species, areas in ranges { extents[species] = Extent { areas, is_whole: true } }
  for at in reverse 0..revisions.size {
    invariant every other, each in revisions {
      is_same_but_for_ranges(each, (old revisions)[other])
    }

    give_ranges(edit revisions[at], extents)

    // These are kept until the lump is reached, since their names may mean other birds in between.
    revision = revisions[at]
    if split_back[at] is some(lump) {
      restored[lump] = Map.of(sources[lump], member => (member, combined([member], extents)))
    }

    // A new name may come back for a later lump. That's no evidence for the species that was
    // renamed, but it's never ruled out where its new name is listed.
    if new_name_from(revision, sources[at]) is some(name)
        and made_later.has(name)
        and ranges.get(name) is some(listed)
        and stays_in_family(name, revisions[at + 1..]) {
      extents.get_or_insert(name, Extent {}).areas.extend(share(listed.keys(), none))
    }

    undo(revision, sources[at], restored.swap_remove(at), made_later, edit extents)

    // An earlier species with one of the new names was another bird.
    for product in revision.products() {
      if not sources[at].has(product) { _ = extents.swap_remove(product) }
    }

    made_later.extend(revision.products())
  }

  // Copies would be scattered in memory, which slows each sighting's search through them.
  var attached = List<Frozen<Revision>>()
  for revision in take revisions { attached.push(Frozen.of(revision)) }
  attached
}

fn give_ranges(edit revision: Revision, extents: Extents) {
  claim is_same_but_for_ranges(revision, old revision)

  if edit revision.change is :split(split) {
    for edit daughter in split.daughters {
      if extents.get(daughter.species) is some(extent) { daughter.range = extent.range() }
    }
  }
}

// For each revision, returns the species that went into its products. They're its parents, and any
// product that was in use already, as when C is renamed A and so is lumped with it.
fn sources_of_each(revisions: [Revision]) -> List<List<Species>> {
  var sources = List<List<Species>>(), in_use = Set<Species>()
  for revision in revisions {
    for parent in revision.parents() { _ = in_use.swap_remove(parent) }
    sources.push(revision.parents() + revision.products().filter(product => in_use.has(product)))
    in_use.extend(revision.products())
  }

  sources
}

// For each revision, returns the position of the lump that it splits back into exactly the species
// that went into it, if any.
fn lumps_split_back(revisions: [Revision], sources: [List<Species>]) -> List<Size?> {
  var found = List<Size?>()
  for at, revision in revisions {
    lump = if revision.change is :split(split) and sources[at].size == 1 {
      lump_behind(split.parent, revisions[..at], sources, found)
    } else {
      none
    }

    is_exact = lump is some(made_at) and Set.of(sources[made_at]) == Set.of(revision.products())
    found.push(if is_exact { lump } else { none })
  }

  found
}

// Returns the position of the lump that made a species. It may have been renamed since, or have
// gone into another lump that was split back.
fn lump_behind(
  species: Species,
  earlier: [Revision],
  sources: [List<Species>],
  split_back: [Size?],
) -> Size? {
  var name = copy species, end = earlier.size
  loop {
    at = try earlier[..end].find_last_where(each => each.makes(name))
    if earlier[at].change is :split(_) {
      end = try split_back[at]
    } else {
      [renamed] = sources[at] else return at
      name = renamed
      end = at
    }
  }
}

// Returns none unless the revision renames a species, with a name that wasn't in use.
fn new_name_from(revision: Revision, sources: [Species]) -> Species? {
  :rename(rename) = revision.change else return none
  if sources.size == 1 and rename.parent != rename.species { rename.species } else { none }
}

// Whether the last species to have this name comes from the one that has it before these revisions.
fn stays_in_family(name: Species, later: [Revision]) -> Bool {
  var family: Set<Species> = Set.of([name]), is_in_family = true
  for revision in later {
    if revision.parents().any(parent => family.has(parent)) {
      family.retain(species => not revision.revises(species))
      family.extend(revision.products())
    }

    if revision.makes(name) { is_in_family = family.has(name) }
  }

  is_in_family
}

// `restored` is none unless it's a lump that's split back, and then has its members as they were
// after that.
fn undo(
  revision: Revision,
  sources: [Species],
  restored: Extents?,
  made_later: Set<Species>,
  edit extents: Extents,
) {
  if revision.products() is [lumped] and sources.size > 1 {
    return undo_lump(lumped, sources, restored, made_later, edit extents)
  }

  // A name's own rows describe it as it was here only if it's never used again. It also occurred
  // wherever its products are known to, other than a lump with a species that was in use.
  (parent, joined) = (sources[0], sources[1..])
  has_own_rows = revision.retires(parent) and not made_later.has(parent) and extents.has(parent)
  if has_own_rows {
    added = combined(revision.products().filter(product => not joined.has(product)), extents)
    extents[parent].areas.add_all(added.areas)
  }

  for species in joined {
    whole = extents.get(species) else continue
    extents[species] = whole.apart_from(if has_own_rows { extents[parent].range() } else { none })
  }

  // With no rows of its own, its range is known only if all its products' are.
  if not has_own_rows { extents[parent] = combined(revision.products(), extents) }
}

// A lump's range covers all its members. One that has no rows of its own, because the lump or a
// later revision took its name, gets only a share of it.
fn undo_lump(
  lumped: Species,
  members: [Species],
  restored: Extents?,
  made_later: Set<Species>,
  edit extents: Extents,
) {
  whole = extents.swap_remove(lumped) else return
  if restored is some(old_boundary) {
    for member, extent in old_boundary { extents[member] = extent }
    if not whole.is_whole { return }
  }

  for member in members {
    has_range = extents.get(member) is some(own) and own.is_whole
    if has_range or not (member == lumped or made_later.has(member)) { continue }
    others = combined(members.filter(other => other != member), extents)
    extents[member] = whole.apart_from(others.range())
  }
}

// Returns the range of one species in a lump, given the whole lump's and that of the others in it.
// If theirs is unknown, they could be anywhere.
fn share(whole: [Area], others: Range?) -> List<Area> {
  claim every location: Place { may_occur(result, location) == may_occur(whole, location) }
  claim every location: Place {
    if others is some(known) and occurs(whole, location) and not may_occur(known, location) {
      occurs(result, location)
    }
  }

  // The harm: a region of the lump is no evidence where one of the others might account for it.
  claim every location: Place {
    if occurs(result, location) {
      others is some(known) and any area in whole {
        occurs([area], location) and not any other in known {
          meet(other.region, area.region) and meet(other.region, location)
        }
      }
    }
  }

  whole.map(area => {
    known = others else return Area { region: area.region, shared: [area.region] }
    nearby = places.find_meeting(known, other => other.region, area.region)
    shared = area.shared + nearby.map(at => known[at].region)
    Area { region: area.region, shared: shared.sorted_by(place => place[..]) }
  })
}

fn combined(listed: [Species], extents: Extents) -> Extent {
  var total = Extent { is_whole: true }
  for species in listed {
    if extents.get(species) is some(part) {
      total.areas.add_all(part.areas)
      total.is_whole = total.is_whole and part.is_whole
    } else {
      total.is_whole = false
    }
  }

  total
}
