// Runs the real main on a simulated machine. The helpers are shared with the tests in runs/.
import server/scenarios { CommandResult, read_file, run_command, write_file }

pub const tables = "--revisions revisions.csv --ranges ranges.csv"
pub const command = "{tables} --sightings seen.csv --out out"
pub const seen = "date,species,location\n2001-05-01,wren,US/Oregon\n"

pub fn with_tool(scene: fn()) {
  files: [(Str, [u8])] = [
    ("revisions.csv", "date,change,from,to,by_location\n2010-07-01,split,Wren,West;East,yes\n"),
    ("ranges.csv", "species,region\nWest,US/Oregon\nEast,US/Maine\n"),
    ("seen.csv", seen),
    ("other.csv", "date,species,location\n2002-05-01,Wren,US/Maine\n"),
  ]
  scenarios.run(main, autostart: false, files: files, scene)
}

pub const wren_split = "2010-07-01,split,Winter Wren,Winter Wren; Pacific Wren,yes"

pub const wren_revisions = """
  {wren_split}
  2018-07-01,rename,Gray Jay,Canada Jay,
  """

const wren_ranges = """
  Winter Wren,US/Maine
  Winter Wren,Canada/Alberta
  Pacific Wren,US/Oregon
  Pacific Wren,Canada/Alberta
  """

// Writes the three files that `command` reads, with these rows below their headers.
pub fn write_inputs(
  sightings: Str,
  revision_rows: Str,
  range_rows: Str,
  header: Str = "date,species,location",
) {
  write_file("seen.csv", "{header}\n{sightings}")
  write_file("revisions.csv", "date,change,from,to,by_location\n{revision_rows}")
  write_file("ranges.csv", "species,region\n{range_rows}")
}

// Runs the tool on these rows, and returns the lines that it prints above "Wrote".
pub fn printed_for(
  sightings: Str,
  revision_rows: Str = wren_revisions,
  range_rows: Str = wren_ranges,
  period: Str = "",
  header: Str = "date,species,location",
) -> List<Text> {
  write_inputs(sightings, revision_rows, range_rows, header)
  ran = run_command("{command} {period}")
  expect ran.exit_code == 0 and ran.stderr == ""
  above = ran.stdout.strip_suffix("\nWrote checklists.csv and report.txt in out\n")
    else panic("the last line says what was written")
  above.split('\n').map(line => copy line)
}

pub const example_sightings: Str = embed "../example/sightings.csv"
const example_revisions: Str = embed "../example/revisions.csv"
pub const example_ranges: Str = embed "../example/ranges.csv"

// Runs the tool on this sightings file, with the tables that are in example/.
pub fn run_example(sightings: Str, options: Str = "--list life.csv") -> CommandResult {
  write_file("seen.csv", sightings)
  write_file("revisions.csv", example_revisions)
  write_file("ranges.csv", example_ranges)
  run_command("{command} {options}")
}

pub const list_header = "number,species,date,location,original_species\n"
pub const west_list = "{list_header}1,West,2001-05-01,US/Oregon,wren\n"

test "the updated checklists and the report are written" with scenarios {
  with_tool(() => {
    summary = """
      Life list: 1 species as recorded, 1 now (1 gained, 1 lost).
      1 sighting: 0 unchanged, 1 changed, 0 ambiguous.

      """
    expect run_command(command)
      == CommandResult { stdout: "{summary}Wrote checklists.csv and report.txt in out\n" }
    expect read_file("out/report.txt") is some(text) and text.starts_with(summary)
    expect read_file("out/checklists.csv") == """
      date,species,location,original_species,migration,candidates,reason
      2001-05-01,West,US/Oregon,wren,changed,,2010-07-01: Wren was split into West and East; only West occurs here.

      """
    expect read_file("seen.csv") == seen
  })
}

test "a missing file or option is refused" with scenarios {
  with_tool(() => {
    expect run_command("{tables} --sightings none.csv --out out")
      == CommandResult { exit_code: 2, stderr: "lifelist: none.csv: no such file or folder\n" }
    expect run_command(tables).exit_code == 2
    expect run_command("{tables} --sightings seen.csv --out other.csv").exit_code == 3
  })
}
