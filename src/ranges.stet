// Reads the table of ranges, and gives each split the ranges of its species.
import ./names { Spellings }
import ./places { Place }
import ./revisions { Revision }
import ./sheet
import ./splits { Species }

// A species that isn't here has an unknown range.
pub type Ranges = Map<Species, Set<Place>>

pub fn read(text: Str, edit spellings: Spellings) -> Ranges {
  var table = sheet.open(text, ["species", "region"])
  rows = table.read_rows(row => {
    // Read as one name, a list would be a place where no bird is ever seen, or an unknown species.
    if ["species", "region"].any(column => row.required(column).has(';')) {
      fail row.mistake("write one species and one region on each row, with no ;")
    }

    (spellings.species(row.required("species")), row.place("region"))
  })

  var ranges = Ranges()
  for (species, region) in rows { ranges.get_or_insert(species, Set()).add(region) }
  ranges
}

// The table gives each name's latest range, but a split needs the range that the name had at the
// time. So this goes back through the revisions, and undoes each one's effect on the ranges.
pub fn attach(take revisions: List<Revision>, take ranges: Ranges) -> List<Frozen<Revision>> {
  var made_later = Set<Species>()
  for at in reverse 0..revisions.size {
    edit revision = revisions[at]
    if edit revision.change is :split(split) {
      for edit daughter in split.daughters {
        if ranges.get(daughter.species) is some(regions) { daughter.range = regions.keys() }
      }
    }

    undo(revision, made_later, edit ranges)
    made_later.extend(revision.products())
  }

  revisions.map(revision => Frozen.of(revision))
}

// Before it was split or renamed, a species occurred wherever its products do. A lump's range says
// nothing about where each of its parents was.
fn undo(revision: Revision, made_later: Set<Species>, edit ranges: Ranges) {
  parents = revision.parents()
  [parent] = parents else return

  // A name's own rows describe it as it was here only if it's never used again.
  is_last_use = revision.retires(parent) and not made_later.has(parent)
  if is_last_use and ranges.has(parent) { return }

  if combined_range(revision.products(), ranges) is some(regions) {
    ranges[parent] = regions
  } else {
    _ = ranges.swap_remove(parent)
  }
}

// Returns none if any of the ranges is unknown.
fn combined_range(products: [Species], ranges: Ranges) -> Set<Place>? {
  var regions = Set<Place>()
  for product in products { regions.add_all(try ranges.get(product)) }
  regions
}
