// Reads the table of revisions.
import time { Date }
import ./names { Spellings }
import ./revisions { Change, Lump, Rename, Revision, is_in_order }
import ./sheet { Mistake, Rejected, Row }
import ./splits { Daughter, Daughters, Species, Split }

type Kind = split | lump | rename
type Entry { line: Size, revision: Revision }

// Returns the revisions in order of date. Those of one date keep the table's order.
pub fn read(text: Str, edit spellings: Spellings) -> List<Revision> {
  claim if succeeds { is_in_order(result.map(revision => revision.date)) }
  claim if succeeds {
    result.size == sheet.without_blanks(sheet.rows_of(text)[1..]).size
  }

  var table = sheet.open(text, ["date", "change", "from", "to", "by_location"])
  var entries = table.read_rows(row => {
    revision = Revision { date: row.date("date"), change: read_change(row, edit spellings) }
    Entry { line: row.line, revision }
  })

  entries.sort_by(entry => entry.revision.date)
  check_none_repeats(entries)
  check_parents_exist(entries)
  entries.map(entry => entry.revision)
}

fn read_change(row: Row, edit spellings: Spellings) -> Change {
  word = row.required("change")
  kind = Kind.from_name(word.lower_ascii())
    else fail row.mistake("change \"{word}\" isn't split, lump or rename")
  parents = read_species(row, "from", edit spellings)
  products = read_species(row, "to", edit spellings)
  is_by_location = read_mark(row)

  if kind is :split {
    [parent] = parents else fail row.mistake("a split is from one species")
    daughters = Daughters.of(products.map(species => Daughter { species }))
      else fail row.mistake("a split is to two or more species, with ; between them")
    return :split(Split { parent, daughters, is_by_location })
  }

  [species] = products else fail row.mistake("a {kind.name} is to one species")
  if kind is :rename {
    [parent] = parents else fail row.mistake("a rename is from one species")
    return :rename(Rename { parent, species })
  }

  if parents.size == 1 {
    fail row.mistake("a lump is from two or more species, with ; between them")
  }

  :lump(Lump { parents, species })
}

fn read_species(row: Row, column: Str, edit spellings: Spellings) -> List<Species> {
  var listed = Set<Species>()
  for name in row.required(column).split(';') {
    species = spellings.species(name)
    if species.is_empty() { fail row.mistake("{column} lists a blank name") }
    if not listed.add(species) { fail row.mistake("{column} lists {species} twice") }
  }

  listed.keys()
}

fn read_mark(row: Row) -> Bool {
  mark = row.optional("by_location") else return false
  match mark.lower_ascii() {
    "yes" => true
    "no" => false
    else => fail row.mistake("by_location \"{mark}\" isn't yes, no or blank")
  }
}

// Applied twice, a split that keeps its parent's name would act as a lump of its species.
fn check_none_repeats(entries: [Entry]) {
  var first_lines = Map<(Date, List<Species>, List<Species>), Size>(), mistakes = List<Mistake>()
  for entry in entries {
    revision = entry.revision
    identity = (revision.date, revision.parents().sorted(), revision.products().sorted())
    if first_lines.get(identity) is some(earlier) {
      message = "this repeats the revision on line {earlier}"
      mistakes.push(Mistake { line: entry.line, message })
    } else {
      first_lines[identity] = entry.line
    }
  }

  if not mistakes.is_empty() { fail Rejected { mistakes } }
}

// A revision of a retired name has a wrong name or a wrong date, and would silently miss sightings.
fn check_parents_exist(entries: [Entry]) {
  var retired_on_line = Map<Species, Size>(), mistakes = List<Mistake>()
  for entry in entries {
    for parent in entry.revision.parents() {
      if retired_on_line.get(parent) is some(earlier) {
        message = "{parent} was already replaced, by the revision on line {earlier}"
        mistakes.push(Mistake { line: entry.line, message })
      } else {
        retired_on_line[parent] = entry.line
      }
    }

    for product in entry.revision.products() { _ = retired_on_line.swap_remove(product) }
  }

  if not mistakes.is_empty() { fail Rejected { mistakes } }
}
