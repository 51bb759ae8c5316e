// Reads the table of ranges.
import ./names { Spellings }
import ./sheet
import ./splits { Area, Species }

// A species that isn't here has an unknown range.
pub type Ranges = Map<Species, Set<Area>>

// `first_lines` has the line of each name's first row, in order.
pub data RangeTable { ranges: Ranges, first_lines: FirstLines }
pub type FirstLines = Map<Species, Size>

pub fn read(text: Str, edit spellings: Spellings) -> RangeTable {
  claim if succeeds {
    every species: Species {
      result.first_lines.has(species) == result.ranges.has(species)
    }
  }

  var table = sheet.open(text, ["species", "region"])
  rows = table.read_rows(row => {
    // Read as one name, a list would be a place where no bird is ever seen, or an unknown species.
    if ["species", "region"].any(column => row.required(column).has(';')) {
      fail row.mistake("write one species and one region on each row, with no ;")
    }

    (spellings.species(row.required("species")), row.place("region"), row.line)
  })

  var ranges = Ranges(), first_lines = FirstLines()
  for (species, region, line) in rows {
    ranges.get_or_insert(species, Set()).add(Area { region })
    if not first_lines.has(species) { first_lines[species] = line }
  }

  RangeTable { ranges, first_lines }
}

// Returns the names that are in no revision, whose rows can't be used. They may be misspelled.
pub fn RangeTable.unused(self, revised: Set<Species>) -> FirstLines {
  claim every species: Species {
    result.get(species) == if revised.has(species) { none } else { @first_lines.get(species) }
  }

  var unused = copy @first_lines
  unused.retain((species, _) => not revised.has(species))
  unused
}
