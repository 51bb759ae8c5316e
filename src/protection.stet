// Refuses a run that would save its results over one of the birder's own files.
import cli
import io
import ./checklists
import ./command_line { Options }
import ./failures { Failure }
import ./numbered_list
import ./report
import ./results { OutputFile }

// Whether --list names this entry of the --out folder.
fn saves_list_as(options: Options, entry: io.Entry) -> Bool {
  entry.stat.kind is :file
    and options.list is some(file)
    and io.is_same_file(file.path(), "{options.out.path()}/{entry.name}")
}

// Saving replaces the whole folder, so it has to be new or empty, or hold just an earlier run's
// files. The list that this run replaces may be among them.
pub fn check_out_is_replaceable(options: Options, files: [OutputFile]) {
  out = options.out.path()
  existing = io.list_names(out) catch io.Error { reason: :missing, .. } { return }
  if existing.is_empty() { return }

  for input in [options.sightings, options.revisions, options.ranges] {
    for name in existing {
      if io.is_same_file(input.path(), "{out}/{name}") {
        fail Failure.of(:bad_argument, "{input} is in {options.out}, so choose another --out")
      }
    }
  }

  entries = io.list(out)
  if entries.all(entry => saves_list_as(options, entry)) { return }

  // A result is still one if --list names it, which the list's own check refuses.
  result_names = files.map(file => file.name).sorted()
  others =
    entries.filter(entry => result_names.has(entry.name) or not saves_list_as(options, entry))
  is_earlier_run = others.map(entry => entry.name) == result_names
    and others.all(entry => entry.stat.kind is :file)
    and has_text("{out}/checklists.csv", checklists.looks_written)
    and has_text("{out}/report.txt", report.looks_written)
  if not is_earlier_run {
    fail Failure.of(:bad_argument, "{options.out} holds other files, so choose another --out")
  }
}

// The list may replace an earlier one, but none of the birder's own files or the other results.
pub fn check_list_is_replaceable(options: Options, list: cli.File, files: [OutputFile]) {
  for input in [options.sightings, options.revisions, options.ranges] {
    if io.is_same_file(input.path(), list.path()) {
      fail Failure.of(:bad_argument, "{list} is an input, so choose another --list")
    }
  }

  out = options.out.path()
  if files.any(file => io.is_within(list.path(), "{out}/{file.name}")) {
    fail Failure.of(:bad_argument, "{list} is one of the results, so choose another --list")
  }

  has_contents = io.stat(list.path()) is some(stat) and stat.kind is :file and stat.size > 0
  if has_contents and not has_text(list.path(), numbered_list.looks_written) {
    fail Failure.of(
      :bad_argument,
      "{list} isn't an earlier list, so move it or choose another --list",
    )
  }
}

// A spreadsheet may have saved the file again in another encoding.
fn has_text(file: Path, is_expected: fn(Str) -> Bool) -> Bool {
  is_expected(io.read(file).utf8_lossy())
}
