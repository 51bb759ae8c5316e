// Reads the table of ranges, and gives each split the ranges of its species.
import ./names { Spellings }
import ./places { Place, meet }
import ./revisions { Revision, is_in_order }
import ./sheet
import ./splits { Area, Range, Species, may_occur, occurs, range_of }

// A species that isn't here has an unknown range.
pub type Ranges = Map<Species, Set<Area>>

// `first_lines` has the line of each name's first row, in order.
pub data RangeTable { ranges: Ranges, first_lines: FirstLines }
pub type FirstLines = Map<Species, Size>

pub fn read(text: Str, edit spellings: Spellings) -> RangeTable {
  claim if succeeds {
    every species: Species {
      result.first_lines.has(species) == result.ranges.has(species)
    }
  }

  var table = sheet.open(text, ["species", "region"])
  rows = table.read_rows(row => {
    // Read as one name, a list would be a place where no bird is ever seen, or an unknown species.
    if ["species", "region"].any(column => row.required(column).has(';')) {
      fail row.mistake("write one species and one region on each row, with no ;")
    }

    (spellings.species(row.required("species")), row.place("region"), row.line)
  })

  var ranges = Ranges(), first_lines = FirstLines()
  for (species, region, line) in rows {
    ranges.get_or_insert(species, Set()).add(Area { region })
    if not first_lines.has(species) { first_lines[species] = line }
  }

  RangeTable { ranges, first_lines }
}

// Returns the names that are in no revision, whose rows can't be used. They may be misspelled.
pub fn RangeTable.unused(self, revised: Set<Species>) -> FirstLines {
  claim every species: Species {
    result.get(species) == if revised.has(species) { none } else { @first_lines.get(species) }
  }

  var unused = copy @first_lines
  unused.retain((species, _) => not revised.has(species))
  unused
}

spec fn is_same_but_for_ranges(first: Revision, second: Revision) -> Bool {
  first.date == second.date and match (first.change, second.change) {
    (:split(one), :split(other)) => one.parent == other.parent
      and one.is_by_location == other.is_by_location
      and one.daughters.size == other.daughters.size
      and every at, daughter in one.daughters { daughter.species == other.daughters[at].species }
    else => first.change == second.change
  }
}

// The table gives each name's latest range, but a split needs the range that the name had at the
// time. So this goes back through the revisions, and undoes each one's effect on the ranges.
pub fn attach(take revisions: List<Revision>, take ranges: Ranges) -> List<Frozen<Revision>> {
  proved require is_in_order(revisions.map(revision => revision.date))
  claim result.size == (old revisions).size
  claim every at, revision in result { is_same_but_for_ranges(revision, (old revisions)[at]) }

  sources = sources_of_each(revisions)
  var made_later = Set<Species>()
  for at in reverse 0..revisions.size {
    is_restoring = restores_lump(revisions[at], revisions[..at], sources)
    edit revision = revisions[at]
    if edit revision.change is :split(split) {
      for edit daughter in split.daughters {
        if ranges.get(daughter.species) is some(areas) { daughter.range = range_of(areas.keys()) }
      }
    }

    undo(revision, sources[at], made_later, edit ranges)

    // An earlier species with one of the new names was another bird, unless this brings it back.
    for product in revision.products() {
      if not (is_restoring or sources[at].has(product)) { _ = ranges.swap_remove(product) }
    }

    made_later.extend(revision.products())
  }

  revisions.map(revision => Frozen.of(revision))
}

// For each revision, returns the species that went into its products. They're its parents, and any
// product that was in use already, as when C is renamed A and so is lumped with it.
fn sources_of_each(revisions: [Revision]) -> List<List<Species>> {
  var sources = List<List<Species>>(), in_use = Set<Species>()
  for revision in revisions {
    for parent in revision.parents() { _ = in_use.swap_remove(parent) }
    sources.push(revision.parents() + revision.products().filter(product => in_use.has(product)))
    in_use.extend(revision.products())
  }

  sources
}

// Whether the revision splits a lump back into exactly the species that went into it. The lump may
// have been renamed in between, but no other bird may have had one of their names.
fn restores_lump(revision: Revision, earlier: [Revision], sources: [List<Species>]) -> Bool {
  :split(split) = revision.change else return false
  products = revision.products()
  var lumped = copy split.parent
  for at, each in reverse earlier {
    if each.makes(lumped) {
      if each.change is :split(_) { return false }
      [renamed] = sources[at] else return Set.of(sources[at]) == Set.of(products)
      lumped = renamed
    } else if products.any(product => each.makes(product)) {
      return false
    }
  }

  false
}

fn undo(revision: Revision, sources: [Species], made_later: Set<Species>, edit ranges: Ranges) {
  if revision.change is :lump(lump) and sources.size > 1 {
    return undo_lump(lump.species, sources, made_later, edit ranges)
  }

  // A name's own rows describe it as it was here only if it's never used again.
  parent = sources[0]
  has_own_rows = revision.retires(parent) and not made_later.has(parent) and ranges.has(parent)
  for joined in sources[1..] {
    whole = ranges.get(joined) else continue
    others = if has_own_rows { range_of(ranges[parent].keys()) } else { none }
    ranges[joined] = Set.of(share(whole.keys(), others))
  }

  if has_own_rows { return }

  // Before it was split or renamed, a species occurred wherever its products do.
  combined = combined_range(revision.products(), ranges)
  if combined is some(areas) { ranges[parent] = areas } else { _ = ranges.swap_remove(parent) }
}

// A lump's range covers all its members. One that has no rows of its own, because the lump or a
// later revision took its name, gets only a share of it.
fn undo_lump(lumped: Species, members: [Species], made_later: Set<Species>, edit ranges: Ranges) {
  whole = ranges.swap_remove(lumped) else return
  for member in members {
    if ranges.has(member) or not (member == lumped or made_later.has(member)) { continue }
    others = combined_range(members.filter(other => other != member), ranges)
    ranges[member] = Set.of(share(whole.keys(), others.map(areas => range_of(areas.keys()))))
  }
}

// Returns the range of one species in a lump, given the whole lump's and that of the others in it.
// If theirs is unknown, they could be anywhere.
fn share(whole: [Area], others: Range?) -> List<Area> {
  claim every location: Place { may_occur(result, location) == may_occur(whole, location) }
  claim every location: Place {
    if others is some(known) and occurs(whole, location) and not may_occur(known, location) {
      occurs(result, location)
    }
  }

  // The harm: a region of the lump is no evidence where one of the others might account for it.
  claim every location: Place {
    if occurs(result, location) {
      others is some(known) and any area in whole {
        occurs([area], location) and not any other in known {
          meet(other.region, area.region) and meet(other.region, location)
        }
      }
    }
  }

  whole.map(area => {
    known = others else return Area { region: area.region, shared: [area.region] }
    nearby = places.find_meeting(known, other => other.region, area.region)
    shared = area.shared + nearby.map(at => known[at].region)
    Area { region: area.region, shared: shared.sorted_by(place => place[..]) }
  })
}

// Returns none if any of the ranges is unknown.
fn combined_range(listed: [Species], ranges: Ranges) -> Set<Area>? {
  var areas = Set<Area>()
  for species in listed { areas.add_all(try ranges.get(species)) }
  areas
}
