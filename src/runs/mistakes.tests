// Whole runs that are refused for what's in an input.
import server/scenarios { CommandResult, read_file, read_file_bytes, run_command, write_file }
import /src/main { command, run_example, seen, tables, west_list, with_tool }

test "mistakes are listed, and nothing is written" with scenarios {
  with_tool(() => {
    write_file("seen.csv", "{seen}\u{1b}May,Wren,US\n2001-05-01,,US\n")
    expect run_command(command) == CommandResult {
      exit_code: 1,
      stderr: """
        lifelist: seen.csv: line 3: date "\u{fffd}May" isn't a date such as 2010-07-31
        lifelist: seen.csv: line 4: species is blank

        """,
    }

    expect read_file("out/checklists.csv") is none
  })
}

test "an input that isn't UTF-8 is refused" with scenarios {
  name = each("revisions.csv", "ranges.csv", "seen.csv")
  with_tool(() => {
    had = read_file_bytes(name) else panic("it's there")
    write_file(name, had + [0xfc])
    expect run_command(command).exit_code == 2
    expect read_file("out/report.txt") is none
  })
}

test "a mistake in any of the files leaves the earlier results alone" with scenarios {
  name = each("revisions.csv", "ranges.csv", "seen.csv")
  with_tool(() => {
    expect run_command("{tables} --sightings other.csv --out out").exit_code == 0
    earlier = (read_file("out/checklists.csv"), read_file("out/report.txt"))
    write_file(name, "\"date,species\n")
    expect run_command(command)
      == CommandResult { exit_code: 1, stderr: "lifelist: {name}: line 1: a quote isn't closed\n" }
    expect (read_file("out/checklists.csv"), read_file("out/report.txt")) == earlier
  })
}

test "a mistake in a file leaves the earlier list alone" with scenarios {
  with_tool(() => {
    write_file("life.csv", west_list)
    expect run_example("date,species,location\nMay,Wren,US\n").exit_code == 1
    expect read_file("life.csv") == west_list
  })
}

const ditto = "write the cell out, since a ditto mark (\") joins this row to the next"

test "ditto marks don't hide a sighting" with scenarios {
  sightings = """
    date,species,location,notes
    2020-01-04,Mallard,US/Oregon,in the rain
    2020-01-04,Merlin,US/Oregon,"
    2020-01-04,Osprey,US/Oregon,"
    2020-01-04,Bushtit,US/Oregon,

    """
  with_tool(() => {
    write_file("seen.csv", sightings)
    expect run_command(command)
      == CommandResult { exit_code: 1, stderr: "lifelist: seen.csv: line 3: {ditto}\n" }
    expect read_file("out/checklists.csv") is none
  })
}

test "ditto marks don't hide a range or a revision" with scenarios {
  range_table = """
    species,source,region
    Winter Wren,my atlas,Canada/Alberta
    Pacific Wren,",US/Oregon
    Pacific Wren,",Canada/Alberta
    """
  revision_rows = """
    date,change,from,to,by_location,source
    2004-07-01,split,Canada Goose,Canada Goose; Cackling Goose,no,AOU
    2010-07-01,split,Winter Wren,Winter Wren; Pacific Wren,yes,"
    2018-07-01,rename,Gray Jay,Canada Jay,,"
    """
  (name, text) = each(("ranges.csv", range_table), ("revisions.csv", revision_rows))
  with_tool(() => {
    write_file(name, text)
    expect run_command(command)
      == CommandResult { exit_code: 1, stderr: "lifelist: {name}: line 3: {ditto}\n" }
  })
}
