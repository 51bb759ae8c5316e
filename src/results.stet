// Reads the three files, migrates the sightings and prepares all that a run saves or prints.
import cli
import io
import ./checklists
import ./command_line { Options }
import ./failures { Failure }
import ./history { History, Period }
import ./life_list { LifeLists }
import ./migration { Migrated }
import ./names { Spellings }
import ./numbered_list { NumberedList }
import ./past_ranges
import ./ranges
import ./replay
import ./report
import ./revision_table
import ./revisions { Revision }
import ./sheet { Rejected }
import ./splits { Species }

// The files of the --out folder.
pub table ResultKind | file_name: Str {
  checklists         | "checklists.csv"
  report             | "report.txt"
}

pub fn result_names() -> List<Text> { ResultKind.all.map(kind => copy kind.file_name) }

// Whether the text begins as this result does.
pub fn ResultKind.looks_written(self, text: Str) -> Bool {
  match self {
    :checklists => checklists.looks_written(text)
    :report => report.looks_written(text)
  }
}

pub data ResultFile { kind: ResultKind, contents: Text }

// The numbered list, with the file that --list names for it.
pub data ListFile { file: cli.File, numbered: NumberedList }

pub data Results { summary: Text, files: List<ResultFile>, list: ListFile? }

fn load<T: Owned>(file: cli.File, parse: fn(Str) -> T fails Rejected) -> T {
  text = io.read_text(file.path()) catch e { fail Failure.of(:bad_argument, e.unquoted()) }
  parse(text) catch e {
    lines = e.mistakes.map(mistake => "{file}: line {mistake.line}: {mistake.message}")
    fail Failure { kind: :bad_input, lines }
  }
}

fn history_for(period: Period, table: [Frozen<Revision>], migrated: [Migrated]) -> History? {
  proved require revisions.is_in_order(table.map(revision => revision.date))
  proved require every each in migrated { migration.is_migrated_by(table, each) }
  claim (result is none) == (period.since is none and period.until is none)
  claim if result is some(asked_for) and period.until is none {
    every species: Species {
      asked_for.after.has(species) == LifeLists.of(migrated).after.has(species)
    }
  }

  if period.since is none and period.until is none { return none }
  History.of(replay.entries(table, migrated), period)
}

pub fn prepare(options: Options) -> Results {
  claim before revision_table.read(given, _) {
    any io.read_text(path, _) returned text { path == options.revisions.path() and text == given }
  }

  claim before ranges.read(given, _) {
    any io.read_text(path, _) returned text { path == options.ranges.path() and text == given }
  }

  // All the files come from one migration, of all the sightings by all the revisions.
  claim if succeeds {
    any revision_table.read(_, _) returned listed {
      any ranges.read(_, _) returned regions {
        any checklists.read(_, _, _) returned recorded {
          table = past_ranges.attach(listed, regions.ranges)
          migrated = migration.migrate(table, recorded.sightings)
          asked_for = history_for(options.period(), table, migrated)
          written = report.write(migrated, regions.unused(revisions.names_in(listed)), asked_for)
          result.files.size == 2
            and result.files[0].kind.file_name == "checklists.csv"
            and result.files[0].contents == checklists.write(recorded.layout, migrated)
            and result.files[1].kind.file_name == "report.txt"
            and result.files[1].contents == written.text
            and result.summary == written.summary + written.history + written.warning
            and result.list?.file == options.list
            and if result.list is some(list) {
              list.numbered == numbered_list.write(recorded.layout, migrated)
            }
        }
      }
    }
  }

  // The harm: from my file to the checklists, no sighting is dropped, duplicated or loses its name.
  claim if succeeds {
    any io.read_text(path, _) returned original {
      path == options.sightings.path() and any checklists.read(_, _, _) returned recorded {
        checklists.keeps_every_row(
          result.files[0].contents,
          original,
          recorded.layout.species_column,
        )
      }
    }
  }

  // The harm: no name in my range table goes unused without being handed to the report.
  claim before report.write(_, reported, _) {
    any revision_table.read(_, _) returned listed {
      any ranges.read(_, _) returned regions {
        every species: Species {
          reported.has(species)
            == (regions.ranges.has(species)
              and not any each in listed { each.revises(species) or each.makes(species) })
        }
      }
    }
  }

  // The tables come first, so that their spellings are the ones that are shown.
  var spellings = Spellings.new()
  listed = load(options.revisions, text => revision_table.read(text, edit spellings))
  regions = load(options.ranges, text => ranges.read(text, edit spellings))
  revised = revisions.names_in(listed)
  recorded = load(options.sightings, text => checklists.read(text, revised, edit spellings))

  unused_ranges = regions.unused(revised)
  table = past_ranges.attach(listed, regions.ranges)
  migrated = migration.migrate(table, recorded.sightings)
  prove migrated.map(each => each.sighting) == recorded.sightings
  written = report.write(migrated, unused_ranges, history_for(options.period(), table, migrated))
  Results {
    summary: written.summary + written.history + written.warning,
    files: [
      ResultFile { kind: :checklists, contents: checklists.write(recorded.layout, migrated) },
      ResultFile { kind: :report, contents: written.text },
    ],
    list: options.list.map(file => {
      ListFile { file, numbered: numbered_list.write(recorded.layout, migrated) }
    }),
  }
}
