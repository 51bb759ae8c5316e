// Refuses a run that would save its results over one of the birder's own files.
import cli
import io
import ./command_line { Options }
import ./failures { Failure }
import ./numbered_list
import ./results { ResultKind, result_names }

// Saving replaces the whole folder, so it has to be new or empty, or hold just an earlier run's
// files.
pub fn check_out_is_replaceable(options: Options) {
  problem = out_problem(options) catch e { fail Failure.of(:write_failed, e.unquoted()) }
  if problem is some(message) { fail Failure.of(:bad_argument, message) }
}

fn out_problem(options: Options) -> Text? {
  out = options.out.path()
  existing = io.list_names(out) catch io.Error { reason: :missing, .. } { return none }
  if existing.is_empty() { return none }

  if input_among(options, existing.map(name => "{out}/{name}")) is some(input) {
    return "{input} is in {options.out}, so choose another --out"
  }

  at_stake = entries_besides_list(options)
  if at_stake.is_empty() or are_earlier_results(out, at_stake) { return none }
  "{options.out} holds other files, so choose another --out"
}

// Returns the entries of the --out folder, less the file that --list names, which has a check of
// its own. But a result that it names is kept if there are others, or an earlier run's folder
// would seem to lack one, and --out would be blamed for a wrong --list.
fn entries_besides_list(options: Options) -> List<io.Entry> {
  out = options.out.path()
  entries = io.list(out)
  list = options.list else return entries
  if entries.all(entry => is_named_by(list, out, entry)) { return [] }
  entries.filter(entry => result_names().has(entry.name) or not is_named_by(list, out, entry))
}

fn is_named_by(file: cli.File, folder: Path, entry: io.Entry) -> Bool {
  entry.stat.kind is :file and io.is_same_file(file.path(), "{folder}/{entry.name}")
}

fn are_earlier_results(out: Path, entries: [io.Entry]) -> Bool {
  entries.map(entry => entry.name) == result_names().sorted()
    and entries.all(entry => entry.stat.kind is :file)
    and ResultKind.all.all(kind => kind.looks_written(read_lossily("{out}/{kind.file_name}")))
}

// The list may replace an earlier one, but none of the birder's own files or the other results.
pub fn check_list_is_replaceable(options: Options, list: cli.File) {
  problem = list_problem(options, list) catch e { fail Failure.unsaved(list, e) }
  if problem is some(message) { fail Failure.of(:bad_argument, message) }
}

fn list_problem(options: Options, list: cli.File) -> Text? {
  if input_among(options, [list.path()]) is not none {
    return "{list} is an input, so choose another --list"
  }

  out = options.out.path()
  if result_names().any(name => io.is_within(list.path(), "{out}/{name}")) {
    return "{list} is one of the results, so choose another --list"
  }

  has_contents = io.stat(list.path()) is some(stat) and stat.kind is :file and stat.size > 0
  if has_contents and not numbered_list.looks_written(read_lossily(list.path())) {
    return "{list} isn't an earlier list, so move it or choose another --list"
  }

  none
}

// Returns the first input that one of these paths leads to.
fn input_among(options: Options, paths: [Path]) -> cli.File? {
  for input in options.inputs() {
    if paths.any(path => io.is_same_file(input.path(), path)) { return input }
  }

  none
}

// A spreadsheet may have saved the file again in another encoding, which leaves its header
// readable.
fn read_lossily(file: Path) -> Text { io.read(file).utf8_lossy() }
