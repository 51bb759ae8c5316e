// Reads the birder's sightings, and writes them back with their new species.
import time { Date }
import unicode
import ./life_list
import ./migration { Migrated, Sighting }
import ./names { Spellings }
import ./reasons
import ./sheet { Row }
import ./splits { Species }

const added_columns: List<Text> = ["original_species", "migration", "candidates", "reason"]

// The birder's own columns, which the updated checklists keep.
pub data Layout {
  header: List<Text>,
  species_column: Size,
  date_column: Size,
  location_column: Size,
}

pub data Checklists { layout: Layout, sightings: List<Sighting> }

spec fn cells_of(sightings: [Sighting]) -> [List<Text>] {
  sightings.map(sighting => sighting.source.cells)
}

// Whether each row below the header that isn't blank is one of the sightings, in order.
pub spec fn are_rows_of(sightings: [Sighting], text: Str) -> Bool {
  rows = sheet.rows_of(text)
  rows.size > 0 and cells_of(sightings) == sheet.without_blanks(rows[1..])
}

spec fn has_date_in(sighting: Sighting, column: Size) -> Bool {
  sighting.source.cells.get(column) is some(cell)
    and Date.parse(unicode.trim(cell)) == sighting.date
}

// `revised` has the names that are in the revisions.
pub fn read(text: Str, revised: Set<Species>, edit spellings: Spellings) -> Checklists {
  spec rows = sheet.rows_of(text)
  claim if succeeds {
    are_rows_of(result.sightings, text) and result.layout.header == rows[0]
  }

  claim if succeeds {
    result.layout.header.get(result.layout.species_column) is some(heading)
      and names.key(heading) == "species"
  }

  claim if succeeds {
    every sighting in result.sightings { has_date_in(sighting, result.layout.date_column) }
  }

  var table = sheet.open(text, ["date", "species", "location"])
  if table.has("original_species") {
    // Its names would be revised a second time, and its candidates taken for one species.
    fail sheet.reject(table.header_line, "this file is already migrated, so use the original")
  }

  if added_columns.first_where(column => table.has(column)) is some(column) {
    fail sheet.reject(table.header_line, "rename the column {column}, which the output needs")
  }

  layout = Layout {
    header: table.header,
    species_column: table.position_of("species"),
    date_column: table.position_of("date"),
    location_column: table.position_of("location"),
  }

  // This is `read_rows` written out. That only claims how many items it makes, and the proof that
  // no sighting is lost needs to know which row each one came from.
  var sightings = List<Sighting>()
  while table.next_row() {
    invariant if table.mistakes.is_empty() {
      cells_of(sightings) + table.rows_left() == sheet.without_blanks(rows[1..])
    }

    invariant every sighting in sightings { has_date_in(sighting, layout.date_column) }

    sightings.push(read_sighting(table.row(), revised, edit spellings)) catch mistake {
      table.note(mistake)
    }
  }

  table.finish()
  Checklists { layout, sightings }
}

fn read_sighting(row: Row, revised: Set<Species>, edit spellings: Spellings) -> Sighting {
  claim if succeeds {
    result.source.cells == row.cells and result.source.line == row.line
  }

  date = row.date("date")
  name = row.required("species")
  whole = spellings.species(name)
  shortened = if revised.has(whole) { none } else { names.without_brackets(name) }
  Sighting {
    species: if shortened is some(words) { spellings.species(words) } else { whole },
    date,
    named_on: if row.optional("named_on") is none { date } else { row.date("named_on") },
    location: if row.optional("location") is none { none } else { row.place("location") },
    source: migration.Source {
      line: row.line,
      cells: row.cells,
      location: row.optional("location") else "",
      full_name: if shortened is none { none } else { name },
    },
  }
}

// Whether `updated` has the rows of `original` that aren't blank, once each and in order. A row may
// differ in one column, and its first added cell has what was there.
pub spec fn keeps_every_row(updated: Str, original: Str, column: Size) -> Bool {
  opaque
  (before, after) = (sheet.rows_of(original), sheet.rows_of(updated))
  if before.is_empty() { return false }
  kept = sheet.without_blanks(before[1..])
  after.size == kept.size + 1 and every at, row in kept { keeps_row(after[at + 1], row, column) }
}

spec fn keeps_row(updated: sheet.Cells, original: sheet.Cells, column: Size) -> Bool {
  updated.size == original.size + 4
    and column < original.size
    and updated[original.size] == original[column]
    and every at in 0..original.size { at == column or updated[at] == original[at] }
}

pub fn write(layout: Layout, sightings: [Migrated]) -> Text {
  // Read as CSV, the text is the header, and then one row for each sighting, in order.
  spec found = sheet.rows_of(result)
  claim found.size == sightings.size + 1
  claim found[0] == layout.header + added_columns
  claim every at, migrated in sightings {
    found[at + 1] == updated_row(migrated, layout.species_column)
  }

  claim every original: Text {
    if are_rows_of(sightings.map(migrated => migrated.sighting), original) {
      keeps_every_row(result, original, layout.species_column)
    }
  }

  var table = updated_rows(sightings, layout.species_column)
  table.insert(0, layout.header + added_columns)
  sheet.write(table)
}

// Whether the text has a header such as `write` gives it, which no sightings file may have.
pub fn looks_written(text: Str) -> Bool {
  sheet.header_of(text) is some(header) and header.ends_with(added_columns)
}

fn updated_rows(sightings: [Migrated], species_column: Size) -> List<List<Text>> {
  claim result.size == sightings.size
  claim every at, row in result { row == updated_row(sightings[at], species_column) }

  sightings.map(migrated => updated_row(migrated, species_column))
}

fn updated_row(migrated: Migrated, species_column: Size) -> List<Text> {
  // Only the species is replaced, and the name that was there is in the first added column.
  spec written = migrated.sighting.source.cells
  claim result.size == written.size + 4
  claim every at in 0..written.size { at == species_column or result[at] == written[at] }
  claim result[written.size] == written[species_column]

  // A settled sighting shows its one species, and an ambiguous one all that it could be.
  spec could_be = migrated.outcome.candidates
  spec shown = (result[species_column], result[written.size + 1], result[written.size + 2])
  claim match life_list.status(migrated) {
    :unchanged => shown == (written[species_column], "unchanged", "")
    :changed => shown == (could_be[0], "changed", "")
    :ambiguous => shown == (could_be.join(" / "), "ambiguous", could_be.join("; "))
  }

  claim result[written.size + 3] == reasons.explain(migrated).join(" ")

  // The harm: a changed sighting never lacks a reason in writing.
  claim if not migrated.outcome.applied.is_empty() { result[written.size + 3] != "" }

  candidates = migrated.outcome.candidates
  status = life_list.status(migrated)
  var cells = copy migrated.sighting.source.cells
  original = copy cells[species_column]
  if status is not :unchanged { cells[species_column] = candidates.join(" / ") }

  cells.push(original)
  cells.push(status.name)
  cells.push(if status is :ambiguous { candidates.join("; ") } else { "" })
  cells.push(reasons.explain(migrated).join(" "))
  cells
}
