// Runs the command: prepares the results, checks that they may be saved, and saves them.
import cli
import file_trees
import io
import printf
import system
import ./command_line { Options }
import ./failures { Failure }
import ./protection { check_list_is_replaceable, check_out_is_replaceable }
import ./results { OutputFile, Results, prepare }

// The folder is swapped in whole, so that the report always matches the checklists beside it.
fn save(out: Path, files: [OutputFile]) {
  tree_options = system.TreeOptions {
    max_total_bytes: Size.largest(),
    mode: 0o666,
    replace_target: true,
  }

  file_trees.save_tree_with(out, tree_options, (edit tree) => {
    for file in files { tree.add_file(file.name, add => add(file.contents)) }
  })
}

fn run(options: Options) {
  claim before save(out, saved) {
    out == options.out.path()
      and (any prepare(given) returned results { given == options and saved == results.files })
      and check_out_is_replaceable(options, saved) returned _
  }

  claim before io.save(path, text, _) {
    options.list is some(file)
      and path == file.path()
      and (any prepare(given) returned results {
        given == options and results.list is some(numbered) and text == numbered.text.bytes
      })
      and check_list_is_replaceable(options, file, _) returned _
  }

  // Saving the folder would remove a file of mine that --list names there.
  claim before save(_, saved) {
    if options.list is some(file) { check_list_is_replaceable(options, file, saved) returned _ }
  }

  claim if succeeds { save returned _ }
  claim if succeeds and options.list is not none { io.save returned _ }
  claim never uses files except [files.read, save, io.save]

  Results { summary, files, list } = prepare(options)
  check_out_is_replaceable(options, files) catch io.Error(e) {
    fail Failure.of(:write_failed, e.unquoted())
  }

  if options.list is some(file) {
    check_list_is_replaceable(options, file, files) catch io.Error(e) {
      fail Failure.unsaved(file, e)
    }
  }

  save(options.out.path(), files) catch e {
    fail Failure.of(:write_failed, "couldn't save {options.out}: {e}")
  }

  var printed = "{summary}Wrote checklists.csv and report.txt in {options.out}"
  if options.list is some(file) and list is some(numbered) {
    // It's checked again, since a link that led nowhere may now lead to one of the new results.
    check_list_is_replaceable(options, file, files) catch io.Error(e) {
      fail Failure.unsaved(file, e)
    }

    io.save(file.path(), numbered.text) catch e { fail Failure.unsaved(file, e) }
    printed.add("\n{numbered.summary(file.text())}")
  }

  Console.print(printed)
}

fn main() -> u8 {
  claim never uses files except [files.read, run]

  options = cli.read<Options>("lifelist") catch e { return cli.report(e) }
  if options.period().is_backwards() {
    return cli.report(cli.invalid("lifelist", "--since is after --until"))
  }

  run(options) catch failure {
    for line in failure.lines {
      io.print_error("lifelist: {printf.replace_control_chars(line)}")
    }

    return failure.kind.exit_code
  }

  0
}
