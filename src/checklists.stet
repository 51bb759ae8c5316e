// Reads the birder's sightings, and writes them back with their new species.
import csv
import ./life_list
import ./migration { Migrated, Sighting }
import ./names { Spellings }
import ./reasons
import ./sheet { Row }

const added_columns: List<Text> = ["original_species", "migration", "candidates", "reason"]

// The birder's own columns, which the updated checklists keep.
pub data Layout { header: List<Text>, species_column: Size }

pub data Checklists { layout: Layout, sightings: List<Sighting> }

pub fn read(text: Str, edit spellings: Spellings) -> Checklists {
  var table = sheet.open(text, ["date", "species", "location"])
  if table.find("original_species") is not none {
    // Its names would be revised a second time, and its candidates taken for one species.
    fail sheet.reject(table.header_line, "this file is already migrated, so use the original")
  }

  if added_columns.first_where(column => table.find(column) is not none) is some(column) {
    fail sheet.reject(table.header_line, "rename the column {column}, which the output needs")
  }

  species_column = table.find("species") else panic("that column is required")
  sightings = table.read_rows(row => read_sighting(row, edit spellings))
  Checklists { layout: Layout { header: table.header, species_column }, sightings }
}

fn read_sighting(row: Row, edit spellings: Spellings) -> Sighting {
  date = row.date("date")
  Sighting {
    species: spellings.species(row.required("species")),
    date,
    named_on: if row.optional("named_on") is none { date } else { row.date("named_on") },
    location: if row.optional("location") is none { none } else { row.place("location") },
    source: migration.Source {
      line: row.line,
      cells: row.cells,
      location: row.optional("location") else "",
    },
  }
}

pub fn write(layout: Layout, sightings: [Migrated]) -> Text {
  claim csv.Writer.write_row.calls.size == sightings.size + 1

  var writer = csv.Writer.for_programs(',', line_ending: :lf)
  writer.write_row(layout.header + added_columns)
  for row in updated_rows(sightings, layout.species_column) { writer.write_row(row) }
  writer.take_text()
}

fn updated_rows(sightings: [Migrated], species_column: Size) -> List<List<Text>> {
  claim result.size == sightings.size
  claim every at, row in result { row == updated_row(sightings[at], species_column) }

  sightings.map(migrated => updated_row(migrated, species_column))
}

fn updated_row(migrated: Migrated, species_column: Size) -> List<Text> {
  // Only the species is replaced, and the name that was there is in the first added column.
  spec written = migrated.sighting.source.cells
  claim result.size == written.size + 4
  claim every at in 0..written.size { at == species_column or result[at] == written[at] }
  claim result[written.size] == written[species_column]

  candidates = migrated.outcome.candidates
  status = life_list.status(migrated)
  var cells = copy migrated.sighting.source.cells
  original = copy cells[species_column]
  if status is not :unchanged { cells[species_column] = candidates.join(" / ") }

  cells.push(original)
  cells.push(status.name)
  cells.push(if status is :ambiguous { candidates.join("; ") } else { "" })
  cells.push(reasons.explain(migrated).join(" "))
  cells
}
