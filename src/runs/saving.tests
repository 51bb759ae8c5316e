// Whole runs that show what --out and --list may replace, and that each is saved whole.
import server/scenarios {
  CommandResult, check_all_or_nothing, check_concurrent, read_file, read_file_bytes, run_command,
  write_file,
}
import /src/main {
  command, list_header, run_example, seen, tables, west_list, with_tool, write_inputs,
}

// What a birder might have put in place of one of the results.
type Own = bytes(List<u8>) | text(Text) | sightings | life_list | the_other_result

fn Own.contents(self, other_result: [u8]) -> List<u8> {
  match self {
    :bytes(bytes) => bytes
    :text(text) => copy text.bytes
    :sightings => copy seen.bytes
    :life_list => copy "Life list: 412 species, at last!\n".bytes
    :the_other_result => other_result
  }
}

fn write_jays() {
  write_inputs(
    "2012-03-04,Canada Jay,US/Maine\n2008-07-19,Gray Jay,Canada/Alberta\n",
    "2018-07-01,rename,Gray Jay,Canada Jay,\n",
    range_rows: "",
  )
}

// Every file on the machine, with its contents.
fn all_files() -> Map<Text, List<u8>> {
  var files = Map<Text, List<u8>>()
  scenarios.main_host().edit_disk(disk => { files = copy disk.files })
  files
}

// The --out folder.

test "an input is never overwritten" with scenarios {
  with_tool(() => {
    expect run_command(command).exit_code == 0
    write_file("out/checklists.csv", seen)
    expect run_command("{tables} --sightings out/checklists.csv --out out") == CommandResult {
      exit_code: 2,
      stderr: "lifelist: out/checklists.csv is in out, so choose another --out\n",
    }

    expect read_file("out/checklists.csv") == seen
    expect run_command("{tables} --sightings seen.csv --out .").exit_code == 2
  })
}

test "a folder of the user's own files is never replaced" with scenarios {
  paths: List<Text> = each(
    ["out/checklists.csv"],
    ["out/checklists.csv", "out/report.txt", "out/photo.jpg"],
    ["out/checklists.csv", "out/report.txt/notes"],
  )
  with_tool(() => {
    for path in paths { write_file(path, "mine") }
    expect run_command(command) == CommandResult {
      exit_code: 2,
      stderr: "lifelist: out holds other files, so choose another --out\n",
    }

    expect paths.all(path => read_file(path) == "mine")
  })
}

test "a folder of the user's own files isn't replaced because they have the results' names"
    with scenarios {
  with_tool(() => {
    write_file("out/checklists.csv", seen)
    write_file("out/report.txt", "My trip to Oregon")
    expect run_command(command) == CommandResult {
      exit_code: 2,
      stderr: "lifelist: out holds other files, so choose another --out\n",
    }

    expect read_file("out/checklists.csv") == seen
    expect read_file("out/report.txt") == "My trip to Oregon"
  })
}

test "a folder is replaced exactly when a run wrote both its files" (
  own_checklists: Own?,
  own_report: Own?,
) with scenarios {
  with_tool(() => {
    expect run_command("{tables} --sightings other.csv --out out").exit_code == 0
    paths = ["out/checklists.csv", "out/report.txt"]
    earlier = paths.map(path => read_file_bytes(path) else panic("the run wrote it"))
    if own_checklists is some(own) { write_file(paths[0], own.contents(earlier[1])) }
    if own_report is some(own) { write_file(paths[1], own.contents(earlier[0])) }

    had = paths.map(path => read_file_bytes(path))
    has_own_file = own_checklists is not none or own_report is not none
    expect run_command(command).exit_code == if has_own_file { 2 } else { 0 }
    expect (paths.map(path => read_file_bytes(path)) == had) == has_own_file
  })
}

test "whatever fails, the results are the old ones or the new ones" with scenarios {
  with_tool(() => {
    expect run_command("{tables} --sightings other.csv --out out").exit_code == 0
    check_all_or_nothing(command)
  })
}

test "two runs at once act as if one ran after the other" with scenarios {
  other = "{tables} --sightings other.csv --out out"
  with_tool(() => check_concurrent(command, other, busy: ["busy"]))
}

// The --list file.

test "the list never overwrites an input, a result or another file of the birder's" with scenarios {
  (file, problem) = each(
    ("seen.csv", "is an input, so"),
    ("./revisions.csv", "is an input, so"),
    ("ranges.csv", "is an input, so"),
    ("out/checklists.csv", "is one of the results, so"),
    ("./out/report.txt", "is one of the results, so"),
    ("other.csv", "isn't an earlier list, so move it or"),
  )
  with_tool(() => {
    had = read_file(file)
    expect run_command("{command} --list {file}") == CommandResult {
      exit_code: 2,
      stderr: "lifelist: {file} {problem} choose another --list\n",
    }

    expect read_file(file) == had and read_file("out/report.txt") is none
  })
}

test "--list is refused, and no file changes, if it's an input by another path" with scenarios {
  with_tool(() => {
    write_jays()
    had = all_files()
    expect run_command("{command} --list ./seen.csv") == CommandResult {
      exit_code: 2,
      stderr: "lifelist: ./seen.csv is an input, so choose another --list\n",
    }

    expect all_files() == had
  })
}

test "the list replaces an empty file, or a list that a spreadsheet saved again" with scenarios {
  had = each("", list_header, "\u{feff}\"number\",species,date,location,original_species\r\n1,Jay")
  with_tool(() => {
    write_file("life.csv", had)
    expect run_command("{command} --list life.csv").exit_code == 0
    expect read_file("life.csv") == west_list
  })
}

test "a list that can't be saved is named, and nothing is printed" with scenarios {
  (file, reason) = each(
    ("missing/life.csv", "no such file or folder"),
    ("other.csv/life.csv", "it isn't a folder"),
    ("out", "it's a folder"),
  )
  with_tool(() => {
    expect run_example("date,species,location\n2005-05-05,Verdin,US/Arizona\n", "--list {file}")
      == CommandResult { exit_code: 3, stderr: "lifelist: couldn't save {file}: {reason}\n" }
  })
}

test "whatever fails, the list is the old one or the new one" with scenarios {
  with_tool(() => {
    expect run_command(command).exit_code == 0
    write_file("life.csv", list_header)
    check_all_or_nothing("{command} --list life.csv")
  })
}

test "two runs at once leave the whole list of one of them" with scenarios {
  other = "{tables} --sightings other.csv --out other --list life.csv"
  with_tool(() => check_concurrent("{command} --list life.csv", other))
}

// The two together.

test "an earlier result or list is replaced, whatever bytes follow its first line" (bytes: List<u8>)
    with scenarios {
  path = each("life.csv", "out/checklists.csv", "out/report.txt")
  with_tool(() => {
    expect run_command("{command} --list life.csv").exit_code == 0
    written = read_file_bytes(path) else panic("the run wrote it")
    first_line = written[..written.find_or_end('\n')]

    // The ü is as a spreadsheet saves it in Windows-1252.
    write_file(path, concat([first_line, "\n", bytes, "9,R", [0xfc], "ppell's Vulture"]))
    expect run_command("{command} --list life.csv").exit_code == 0
    expect read_file_bytes(path) == written
  })
}

test "the list can be kept in the --out folder, year after year" with scenarios {
  is_there_first = each(false, true)
  with_tool(() => {
    if is_there_first { write_file("out/life.csv", list_header) }
    expect run_command("{tables} --sightings other.csv --out out --list out/life.csv").exit_code
      == 0
    expect run_command("{command} --list ./out/life.csv").exit_code == 0
    expect read_file("out/life.csv") == west_list

    // A run that wouldn't save it again doesn't remove it.
    expect run_command(command).exit_code == 2
    expect run_command("{command} --list life.csv").exit_code == 2
    expect read_file("out/life.csv") == west_list
  })
}

test "a list in the --out folder is saved by each run that names it, and stops any other"
    with scenarios {
  summary = """
    Life list: 2 species as recorded, 1 now (0 gained, 1 lost).
    2 sightings: 1 unchanged, 1 changed, 0 ambiguous.
    """
  history = """
    History since 2018-01-01: 2 species before, 1 after (sightings +0, splits +0, lumps +0, renames -1).
      2018-07-01 rename of Gray Jay: -Gray Jay = 1
    """
  wrote = """
    Wrote checklists.csv and report.txt in out
    Wrote 1 species in out/life.csv (latest: Canada Jay, 2008-07-19)
    """
  with_tool(() => {
    write_jays()
    expect run_command("{command} --list out/life.csv --since 2018-01-01")
      == CommandResult { stdout: "{summary}\n{history}\n{wrote}\n" }
    expect run_command("{command} --list out/life.csv")
      == CommandResult { stdout: "{summary}\n{wrote}\n" }

    had = all_files()
    expect had.has("out/life.csv")
    expect run_command(command) == CommandResult {
      exit_code: 2,
      stderr: "lifelist: out holds other files, so choose another --out\n",
    }

    expect all_files() == had
  })
}

test "--list naming the birder's own file in the --out folder doesn't let that be replaced"
    with scenarios {
  with_tool(() => {
    expect run_command(command).exit_code == 0
    write_file("out/life.csv", "mine")
    expect run_command("{command} --list out/life.csv").exit_code == 2
    expect read_file("out/life.csv") == "mine"
  })
}

test "--list is told that it names a result, in an earlier run's folder too" with scenarios {
  with_tool(() => {
    expect run_command(command).exit_code == 0
    expect run_command("{command} --list out/checklists.csv") == CommandResult {
      exit_code: 2,
      stderr: "lifelist: out/checklists.csv is one of the results, so choose another --list\n",
    }
  })
}

test "the --out folder is said to hold other files only if it does, whatever --list names"
    with scenarios {
  list = each(
    "life.csv",
    "seen.csv",
    "other.csv",
    "out/life.csv",
    "out/checklists.csv",
    "./out/report.txt",
  )
  has_photo = each(false, true)
  with_tool(() => {
    expect run_command("{tables} --sightings other.csv --out out").exit_code == 0
    if has_photo { write_file("out/photo.jpg", "mine") }
    had = (read_file("out/checklists.csv"), read_file("out/report.txt"))
    ran = run_command("{command} --list {list}")
    expect ran.stderr.contains("out holds other files") == has_photo
    is_result = list.ends_with("checklists.csv") or list.ends_with("report.txt")
    expect ran.stderr.contains("is one of the results") == (is_result and not has_photo)
    expect ran.exit_code == if list.ends_with("life.csv") and not has_photo { 0 } else { 2 }
    expect ((read_file("out/checklists.csv"), read_file("out/report.txt")) == had)
      == (ran.exit_code == 2)
  })
}
