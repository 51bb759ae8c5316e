// Reads the table of ranges, and gives each split the ranges of its species.
import ./names { Spellings }
import ./places
import ./revisions { Lump, Revision }
import ./sheet
import ./splits { Area, Species }

// A species that isn't here has an unknown range.
pub type Ranges = Map<Species, Set<Area>>

pub fn read(text: Str, edit spellings: Spellings) -> Ranges {
  var table = sheet.open(text, ["species", "region"])
  rows = table.read_rows(row => {
    // Read as one name, a list would be a place where no bird is ever seen, or an unknown species.
    if ["species", "region"].any(column => row.required(column).has(';')) {
      fail row.mistake("write one species and one region on each row, with no ;")
    }

    (spellings.species(row.required("species")), row.place("region"))
  })

  var ranges = Ranges()
  for (species, region) in rows { ranges.get_or_insert(species, Set()).add(Area { region }) }
  ranges
}

// The table gives each name's latest range, but a split needs the range that the name had at the
// time. So this goes back through the revisions, and undoes each one's effect on the ranges.
pub fn attach(take revisions: List<Revision>, take ranges: Ranges) -> List<Frozen<Revision>> {
  var made_later = Set<Species>()
  for at in reverse 0..revisions.size {
    edit revision = revisions[at]
    if edit revision.change is :split(split) {
      for edit daughter in split.daughters {
        if ranges.get(daughter.species) is some(areas) { daughter.range = areas.keys() }
      }
    }

    undo(revision, made_later, edit ranges)
    made_later.extend(revision.products())
  }

  revisions.map(revision => Frozen.of(revision))
}

fn undo(revision: Revision, made_later: Set<Species>, edit ranges: Ranges) {
  if revision.change is :lump(lump) and lump.parents.size > 1 {
    return undo_lump(lump, edit ranges)
  }

  // Before it was split or renamed, a species occurred wherever its products do. Its own rows
  // describe it as it was here only if its name is never used again.
  parent = revision.parents()[0]
  is_last_use = revision.retires(parent) and not made_later.has(parent)
  if is_last_use and ranges.has(parent) { return }

  if combined_range(revision.products(), ranges) is some(areas) {
    ranges[parent] = areas
  } else {
    _ = ranges.swap_remove(parent)
  }
}

// If a lump keeps a parent's name, the rows for that name cover the other parents too.
fn undo_lump(lump: Lump, edit ranges: Ranges) {
  if not lump.parents.has(lump.species) { return }
  whole = ranges.get(lump.species) else return
  others = combined_range(lump.parents.filter(parent => parent != lump.species), ranges)
  ranges[lump.species] = Set.of(share(whole.keys(), others?.keys()))
}

// Returns the range of one species in a lump, given the whole lump's and that of the others in it.
// If theirs is unknown, they could be anywhere.
fn share(whole: [Area], others: [Area]?) -> List<Area> {
  whole.map(area => {
    known = others else return Area { region: area.region, shared: [area.region] }
    nearby = known.filter(other => places.overlap(other.region, area.region))
    Area { region: area.region, shared: area.shared + nearby.map(other => other.region) }
  })
}

// Returns none if any of the ranges is unknown.
fn combined_range(listed: [Species], ranges: Ranges) -> Set<Area>? {
  var areas = Set<Area>()
  for species in listed { areas.add_all(try ranges.get(species)) }
  areas
}
