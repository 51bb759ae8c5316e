// The life list as a spreadsheet, numbered in the order that the species were first seen.
import printf
import ./checklists { Layout }
import ./life_list { LifeLists, comes_before }
import ./migration { Migrated, Sighting }
import ./sheet
import ./splits { Species }

const header: List<Text> = ["number", "species", "date", "location", "original_species"]

// A species on the life list, and the first sighting that ended up settled as it.
pub data Lifer { species: Species, sighting: Sighting }

pub data NumberedList { lifers: List<Lifer>, text: Text }

pub fn write(layout: Layout, sightings: [Migrated]) -> NumberedList {
  claim result.lifers == lifers(sightings)

  // Read as CSV, the text is the header, and then one row for each of them, numbered from 1.
  spec found = sheet.rows_of(result.text)
  claim found.size == result.lifers.size + 1
  claim found[0] == header
  claim every at, lifer in result.lifers { found[at + 1] == row(at + 1, lifer, layout) }

  listed = lifers(sightings)
  rows = List.filled_by(listed.size, at => row(at + 1, listed[at], layout))
  NumberedList { lifers: listed, text: sheet.write([header] + rows) }
}

// Whether the text has the header that `write` gives it.
pub fn looks_written(text: Str) -> Bool { sheet.header_of(text) == header }

// The line that's printed once the list has been saved.
pub fn NumberedList.summary(self, file: Str) -> Text {
  wrote = "Wrote {@lifers.size} species in {file}"
  latest = @lifers.last() else return wrote
  "{wrote} (latest: {printf.replace_control_chars(latest.species)}, {latest.sighting.date})"
}

fn row(number: Int, lifer: Lifer, layout: Layout) -> List<Text> {
  claim result.size == header.size
  claim result[0] == "{number}" and result[1] == lifer.species
  claim result[2] == lifer.sighting.source.cells[layout.date_column]

  cells = lifer.sighting.source.cells
  [
    "{number}",
    lifer.species,
    cells[layout.date_column],
    cells[layout.location_column],
    cells[layout.species_column],
  ]
}

fn lifers(sightings: [Migrated]) -> List<Lifer> {
  // The harm: the list never lacks a species of my life list, adds one or counts one twice.
  claim every species: Species {
    LifeLists.of(sightings).after.has(species) == any lifer in result { lifer.species == species }
  }

  claim result.all_distinct(lifer => lifer.species)

  // Each has a sighting that's settled as its species, and no other such sighting comes before it.
  claim every lifer in result {
    any each in sightings {
      each.sighting == lifer.sighting and each.outcome.candidates == [lifer.species]
    }
  }

  claim every lifer in result {
    every each in sightings {
      if each.outcome.candidates == [lifer.species] {
        not comes_before(each.sighting, lifer.sighting)
      }
    }
  }

  claim every at in 1..result.size {
    not comes_before(result[at].sighting, result[at - 1].sighting)
  }

  firsts = life_list.first_sightings(sightings)
  unsorted = firsts.map((species, sighting) => Lifer { species, sighting })
  prove every species, _ in firsts {
    any lifer in unsorted { lifer.species == species }
  }

  unsorted.sorted_by(lifer => life_list.rank(lifer.sighting))
}
