// The command line, and all access to files.
import cli
import file_trees
import io
import printf
import system
import time { Date }
import ./checklists
import ./history { History, Period }
import ./life_list { LifeLists }
import ./migration { Migrated }
import ./names { Spellings }
import ./numbered_list { NumberedList }
import ./past_ranges
import ./ranges
import ./replay
import ./report
import ./revision_table
import ./revisions { Revision }
import ./sheet { Rejected }
import ./splits { Species }

// Updates a birder's checklists for species that were split, lumped or renamed.
data Options {
  sightings: cli.File,  // CSV with the columns date, species and location
  revisions: cli.File,  // CSV with the columns date, change, from, to and by_location
  ranges: cli.File,     // CSV with the columns species and region
  out: cli.File,        // a folder for the results alone, which each run replaces
  list: cli.File?,      // also save the life list here, as CSV, numbered by first sighting
  since: Date?,         // show the life list's history from this day on
  until: Date?,         // show the life list's history up to and including this day
}

Options is cli.Cli {
  sightings as "--sightings FILE",
  revisions as "--revisions FILE",
  ranges as "--ranges FILE",
  out as "--out DIR",
  list as "--list FILE",
  since as "--since DATE",
  until as "--until DATE"
}

fn Options.period(self) -> Period { Period { since: @since, until: @until } }

// Whether --list names this entry of the --out folder.
fn Options.saves_list_as(self, entry: io.Entry) -> Bool {
  entry.stat.kind is :file
    and @list is some(file)
    and io.is_same_file(file.path(), "{@out.path()}/{entry.name}")
}

// Why a run stopped, as lines for the user.
data Failure { kind: FailureKind, lines: List<Text> }

table FailureKind | exit_code: u8 {
  bad_input       | 1
  bad_argument    | 2
  write_failed    | 3
}

fn Failure.of(kind: FailureKind, line: Str) -> Failure { Failure { kind, lines: [line] } }

fn Failure.unsaved(file: cli.File, error: io.Error) -> Failure {
  Failure.of(:write_failed, "couldn't save {file}: {error.reason}")
}

data OutputFile { name: Text, contents: Text }
data Results { summary: Text, files: List<OutputFile>, list: NumberedList? }

fn load<T: Owned>(file: cli.File, parse: fn(Str) -> T fails Rejected) -> T {
  text = io.read_text(file.path()) catch e { fail Failure.of(:bad_argument, e.unquoted()) }
  parse(text) catch e {
    lines = e.mistakes.map(mistake => "{file}: line {mistake.line}: {mistake.message}")
    fail Failure { kind: :bad_input, lines }
  }
}

fn history_for(period: Period, table: [Frozen<Revision>], migrated: [Migrated]) -> History? {
  proved require revisions.is_in_order(table.map(revision => revision.date))
  proved require every each in migrated { migration.is_migrated_by(table, each) }
  claim (result is none) == (period.since is none and period.until is none)
  claim if result is some(asked_for) and period.until is none {
    every species: Species {
      asked_for.after.has(species) == LifeLists.of(migrated).after.has(species)
    }
  }

  if period.since is none and period.until is none { return none }
  History.of(replay.entries(table, migrated), period)
}

fn prepare(options: Options) -> Results {
  claim before revision_table.read(given, _) {
    any io.read_text(path, _) returned text { path == options.revisions.path() and text == given }
  }

  claim before ranges.read(given, _) {
    any io.read_text(path, _) returned text { path == options.ranges.path() and text == given }
  }

  // All the files come from one migration, of all the sightings by all the revisions.
  claim if succeeds {
    any revision_table.read(_, _) returned listed {
      any ranges.read(_, _) returned regions {
        any checklists.read(_, _, _) returned recorded {
          table = past_ranges.attach(listed, regions.ranges)
          migrated = migration.migrate(table, recorded.sightings)
          asked_for = history_for(options.period(), table, migrated)
          written = report.write(migrated, regions.unused(revisions.names_in(listed)), asked_for)
          result.files.size == 2
            and result.files[0].name == "checklists.csv"
            and result.files[0].contents == checklists.write(recorded.layout, migrated)
            and result.files[1].name == "report.txt"
            and result.files[1].contents == written.text
            and result.summary == written.summary + written.history + written.warning
            and (result.list is none) == (options.list is none)
            and if result.list is some(list) {
              list == numbered_list.write(recorded.layout, migrated)
            }
        }
      }
    }
  }

  // The harm: from my file to the checklists, no sighting is dropped, duplicated or loses its name.
  claim if succeeds {
    any io.read_text(path, _) returned original {
      path == options.sightings.path() and any checklists.read(_, _, _) returned recorded {
        checklists.keeps_every_row(
          result.files[0].contents,
          original,
          recorded.layout.species_column,
        )
      }
    }
  }

  // The harm: no name in my range table goes unused without being handed to the report.
  claim before report.write(_, reported, _) {
    any revision_table.read(_, _) returned listed {
      any ranges.read(_, _) returned regions {
        every species: Species {
          reported.has(species)
            == (regions.ranges.has(species)
              and not any each in listed { each.revises(species) or each.makes(species) })
        }
      }
    }
  }

  // The tables come first, so that their spellings are the ones that are shown.
  var spellings = Spellings.new()
  listed = load(options.revisions, text => revision_table.read(text, edit spellings))
  regions = load(options.ranges, text => ranges.read(text, edit spellings))
  revised = revisions.names_in(listed)
  recorded = load(options.sightings, text => checklists.read(text, revised, edit spellings))

  unused_ranges = regions.unused(revised)
  table = past_ranges.attach(listed, regions.ranges)
  migrated = migration.migrate(table, recorded.sightings)
  prove migrated.map(each => each.sighting) == recorded.sightings
  written = report.write(migrated, unused_ranges, history_for(options.period(), table, migrated))
  Results {
    summary: written.summary + written.history + written.warning,
    files: [
      OutputFile { name: "checklists.csv", contents: checklists.write(recorded.layout, migrated) },
      OutputFile { name: "report.txt", contents: written.text },
    ],
    list: if options.list is none { none } else { numbered_list.write(recorded.layout, migrated) },
  }
}

// Saving replaces the whole folder, so it has to be new or empty, or hold just an earlier run's
// files. The list that this run replaces may be among them.
fn check_out_is_replaceable(options: Options, files: [OutputFile]) {
  out = options.out.path()
  existing = io.list_names(out) catch io.Error { reason: :missing, .. } { return }
  if existing.is_empty() { return }

  for input in [options.sightings, options.revisions, options.ranges] {
    for name in existing {
      if io.is_same_file(input.path(), "{out}/{name}") {
        fail Failure.of(:bad_argument, "{input} is in {options.out}, so choose another --out")
      }
    }
  }

  entries = io.list(out)
  if entries.all(entry => options.saves_list_as(entry)) { return }

  // A result is still one if --list names it, which the list's own check refuses.
  result_names = files.map(file => file.name).sorted()
  others = entries.filter(entry => result_names.has(entry.name) or not options.saves_list_as(entry))
  is_earlier_run = others.map(entry => entry.name) == result_names
    and others.all(entry => entry.stat.kind is :file)
    and has_text("{out}/checklists.csv", checklists.looks_written)
    and has_text("{out}/report.txt", report.looks_written)
  if not is_earlier_run {
    fail Failure.of(:bad_argument, "{options.out} holds other files, so choose another --out")
  }
}

// The list may replace an earlier one, but none of the birder's own files or the other results.
fn check_list_is_replaceable(options: Options, list: cli.File, files: [OutputFile]) {
  for input in [options.sightings, options.revisions, options.ranges] {
    if io.is_same_file(input.path(), list.path()) {
      fail Failure.of(:bad_argument, "{list} is an input, so choose another --list")
    }
  }

  out = options.out.path()
  if files.any(file => io.is_within(list.path(), "{out}/{file.name}")) {
    fail Failure.of(:bad_argument, "{list} is one of the results, so choose another --list")
  }

  has_contents = io.stat(list.path()) is some(stat) and stat.kind is :file and stat.size > 0
  if has_contents and not has_text(list.path(), numbered_list.looks_written) {
    fail Failure.of(
      :bad_argument,
      "{list} isn't an earlier list, so move it or choose another --list",
    )
  }
}

// A spreadsheet may have saved the file again in another encoding.
fn has_text(file: Path, is_expected: fn(Str) -> Bool) -> Bool {
  is_expected(io.read(file).utf8_lossy())
}

// The folder is swapped in whole, so that the report always matches the checklists beside it.
fn save(out: Path, files: [OutputFile]) {
  tree_options = system.TreeOptions {
    max_total_bytes: Size.largest(),
    mode: 0o666,
    replace_target: true,
  }

  file_trees.save_tree_with(out, tree_options, (edit tree) => {
    for file in files { tree.add_file(file.name, add => add(file.contents)) }
  })
}

fn run(options: Options) {
  claim before save(out, saved) {
    out == options.out.path()
      and (any prepare(given) returned results { given == options and saved == results.files })
      and check_out_is_replaceable(options, saved) returned _
  }

  claim before io.save(path, text, _) {
    options.list is some(file)
      and path == file.path()
      and (any prepare(given) returned results {
        given == options and results.list is some(numbered) and text == numbered.text.bytes
      })
      and check_list_is_replaceable(options, file, _) returned _
  }

  // Saving the folder would remove a file of mine that --list names there.
  claim before save(_, saved) {
    if options.list is some(file) { check_list_is_replaceable(options, file, saved) returned _ }
  }

  claim if succeeds { save returned _ }
  claim if succeeds and options.list is not none { io.save returned _ }
  claim never uses files except [files.read, save, io.save]

  Results { summary, files, list } = prepare(options)
  check_out_is_replaceable(options, files) catch io.Error(e) {
    fail Failure.of(:write_failed, e.unquoted())
  }

  if options.list is some(file) {
    check_list_is_replaceable(options, file, files) catch io.Error(e) {
      fail Failure.unsaved(file, e)
    }
  }

  save(options.out.path(), files) catch e {
    fail Failure.of(:write_failed, "couldn't save {options.out}: {e}")
  }

  var printed = "{summary}Wrote checklists.csv and report.txt in {options.out}"
  if options.list is some(file) and list is some(numbered) {
    // It's checked again, since a link that led nowhere may now lead to one of the new results.
    check_list_is_replaceable(options, file, files) catch io.Error(e) {
      fail Failure.unsaved(file, e)
    }

    io.save(file.path(), numbered.text) catch e { fail Failure.unsaved(file, e) }
    printed.add("\n{numbered.summary(file.text())}")
  }

  Console.print(printed)
}

fn main() -> u8 {
  claim never uses files except [files.read, run]

  options = cli.read<Options>("lifelist") catch e { return cli.report(e) }
  if options.period().is_backwards() {
    return cli.report(cli.invalid("lifelist", "--since is after --until"))
  }

  run(options) catch failure {
    for line in failure.lines {
      io.print_error("lifelist: {printf.replace_control_chars(line)}")
    }

    return failure.kind.exit_code
  }

  0
}
