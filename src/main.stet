// Runs the command: prepares the results, checks that they may be saved, and saves them.
import cli
import file_trees
import io
import printf
import system
import ./command_line { Options }
import ./failures { Failure }
import ./protection { check_list_is_replaceable, check_out_is_replaceable }
import ./results { ListFile, ResultFile, Results, prepare, result_names }

// The folder is swapped in whole, so that the report always matches the checklists beside it.
fn save(out: Path, files: [ResultFile]) {
  tree_options = system.TreeOptions {
    max_total_bytes: Size.largest(),
    mode: 0o666,
    replace_target: true,
  }

  file_trees.save_tree_with(out, tree_options, (edit tree) => {
    for file in files {
      tree.add_file(file.kind.file_name, add => add(file.contents))
    }
  })
}

// Returns the line to print.
fn save_list(options: Options, list: ListFile) -> Text {
  // It's checked again, since a link that led nowhere may now lead to one of the new results.
  check_list_is_replaceable(options, list.file)
  io.save(list.file.path(), list.numbered.text) catch e { fail Failure.unsaved(list.file, e) }
  list.numbered.summary(list.file.text())
}

fn run(options: Options) {
  claim before save(out, saved) {
    out == options.out.path()
      and (any prepare(given) returned results { given == options and saved == results.files })
      and check_out_is_replaceable(options) returned _
  }

  claim before io.save(path, text, _) {
    options.list is some(file)
      and path == file.path()
      and (any prepare(given) returned results {
        given == options and results.list is some(list) and text == list.numbered.text.bytes
      })
      and check_list_is_replaceable(options, file) returned _
  }

  // Saving the folder would remove a file of mine that --list names there.
  claim before save(_, _) {
    if options.list is some(file) { check_list_is_replaceable(options, file) returned _ }
  }

  claim if succeeds { save returned _ }
  claim if succeeds and options.list is not none { io.save returned _ }
  claim never uses files except [files.read, save, io.save]

  Results { summary, files, list } = prepare(options)
  check_out_is_replaceable(options)
  if list is some(asked_for) { check_list_is_replaceable(options, asked_for.file) }

  save(options.out.path(), files) catch e {
    fail Failure.of(:write_failed, "couldn't save {options.out}: {e}")
  }

  var printed = "{summary}Wrote {result_names().join(" and ")} in {options.out}"
  if list is some(asked_for) { printed.add("\n{save_list(options, asked_for)}") }
  Console.print(printed)
}

fn main() -> u8 {
  claim never uses files except [files.read, run]

  options = cli.read<Options>("lifelist") catch e { return cli.report(e) }
  if options.period().is_backwards() {
    return cli.report(cli.invalid("lifelist", "--since is after --until"))
  }

  run(options) catch failure {
    for line in failure.lines {
      io.print_error("lifelist: {printf.replace_control_chars(line)}")
    }

    return failure.kind.exit_code
  }

  0
}
