// The command line, and all access to files.
import cli
import file_changes
import io
import printf
import ./checklists
import ./migration
import ./names { Spellings }
import ./ranges
import ./revision_table
import ./sheet { Rejected }

// Updates a birder's checklists for species that were split, lumped or renamed.
data Options {
  sightings: cli.File,  // CSV with the columns date, species and location
  revisions: cli.File,  // CSV with the columns date, change, from, to and by_location
  ranges: cli.File,     // CSV with the columns species and region
  out: cli.File,        // the folder to write the results in
}

Options is cli.Cli {
  sightings as "--sightings FILE",
  revisions as "--revisions FILE",
  ranges as "--ranges FILE",
  out as "--out DIR"
}

// Why a run stopped, as lines for the user.
data Failure { kind: FailureKind, lines: List<Text> }

table FailureKind | exit_code: u8 {
  bad_input       | 1
  bad_argument    | 2
  write_failed    | 3
}

fn file_failure(kind: FailureKind, cause: io.Error) -> Failure {
  Failure { kind, lines: [cause.unquoted()] }
}

data OutputFile { name: Text, contents: Text }

fn load<T: Owned>(file: cli.File, parse: fn(Str) -> T fails Rejected) -> T {
  text = io.read_text(file.path()) catch e { fail file_failure(:bad_argument, e) }
  parse(text) catch e {
    lines = e.mistakes.map(mistake => "{file}: line {mistake.line}: {mistake.message}")
    fail Failure { kind: :bad_input, lines }
  }
}

fn prepare(options: Options) -> List<OutputFile> {
  // The tables come first, so that their spellings are the ones that are shown.
  var spellings = Spellings.new()
  listed = load(options.revisions, text => revision_table.read(text, edit spellings))
  regions = load(options.ranges, text => ranges.read(text, edit spellings))
  recorded = load(options.sightings, text => checklists.read(text, edit spellings))

  migrated = migration.migrate(ranges.attach(listed, regions), recorded.sightings)
  [OutputFile { name: "checklists.csv", contents: checklists.write(recorded.layout, migrated) }]
}

fn check_inputs_are_safe(options: Options, files: [OutputFile]) {
  for file in files {
    for input in [options.sightings, options.revisions, options.ranges] {
      if io.is_same_file(input.path(), "{options.out.path()}/{file.name}") {
        line = "{input} would be overwritten, so choose another --out"
        fail Failure { kind: :bad_argument, lines: [line] }
      }
    }
  }
}

// All the files are written before any is put in place, so a full disk leaves the old results.
fn save(out: Path, files: [OutputFile]) {
  folder = io.Folder.open_or_create(out)
  _lock = folder.lock()
  file_changes.save_many((edit batch) => {
    for file in files {
      batch.stage(folder, file.name, file_changes.SaveOptions {}, add => add(file.contents))
    }
  })
}

fn run(options: Options) {
  claim before save(_, _) { prepare returned _ and check_inputs_are_safe returned _ }
  claim never uses files except [files.read, save]

  files = prepare(options)
  {
    check_inputs_are_safe(options, files)
    save(options.out.path(), files)
  } catch io.Error(e) {
    fail file_failure(:write_failed, e)
  }
}

fn main() -> u8 {
  options = cli.read<Options>("lifelist") catch e { return cli.report(e) }
  run(options) catch failure {
    for line in failure.lines {
      io.print_error("lifelist: {printf.replace_control_chars(line)}")
    }

    return failure.kind.exit_code
  }

  0
}
