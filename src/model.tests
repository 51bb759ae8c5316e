// Compares the whole path from CSV text to CSV text with the slow model in model/.
import csv
import ./checklists
import ./helpers { day, marks }
import ./history { History, Period }
import ./migration
import ./model/drawn {
  Area, Home, Row, Seen, Typing, Year, ranges_file, revisions_file, sightings_file, valid_table,
}
import ./model/fates { World }
import ./model/outputs
import ./names
import ./numbered_list
import ./past_ranges
import ./ranges
import ./replay
import ./report
import ./revision_table
import ./revisions
import ./sheet { Rejected }

fn World.run(self, period: Period? = none) -> (Text, report.Report, Text) {
  run_on(revisions_file(@table), ranges_file(@homes), sightings_file(@sightings), period)
}

fn run_on(changes: Str, homes: Str, seen: Str, period: Period?) -> (Text, report.Report, Text) {
  var spellings = names.Spellings.new()
  listed = revision_table.read(changes, edit spellings)
  regions = ranges.read(homes, edit spellings)
  revised = revisions.names_in(listed)
  recorded = checklists.read(seen, revised, edit spellings)
  table = past_ranges.attach(listed, regions.ranges)
  migrated = migration.migrate(table, recorded.sightings)
  asked_for = period.map(chosen => History.of(replay.entries(table, migrated), chosen))
  written = report.write(migrated, regions.unused(revised), asked_for)
  list = numbered_list.write(recorded.layout, migrated)
  (checklists.write(recorded.layout, migrated), written, list.text)
}

fn check_matches_model(drawn: [Row], homes: [Home], sightings: [Seen]) {
  world = World.of(drawn, homes, sightings)
  (text, written, _) = world.run()
  rows = csv.rows(text, ',')
  expect rows.size == sightings.size + 1

  for at, seen in sightings {
    candidates = world.candidates(seen).map(bird => world.shown(bird))
    status = world.status(seen)
    var cells = seen.cells()
    original = copy cells[1]
    if status != "unchanged" { cells[1] = candidates.join(" / ") }
    listed = if status == "ambiguous" { candidates.join("; ") } else { "" }
    reason = world.reasons(seen).join(" ")
    expect rows[at + 1] == cells + [original, status, listed, reason]
    expect world.candidates(seen) == [world.recorded(seen)] or not reason.is_empty()
  }

  lines = outputs.report_lines(world)
  expect written.text == "{lines.join("\n")}\n"
  expect written.summary == "{lines[..2].join("\n")}\n"
  unused = Set.of(homes.map(home => home.bird)).count(bird => not world.is_revised(bird))
  warning = "Range names in no revision: {unused} (see report.txt).\n"
  expect written.warning == if unused == 0 { "" } else { warning }
  expect checklists.looks_written(text) and report.looks_written(written.text)
}

test "the checklists and the report match the model" (
  drawn: [Row; 8],
  homes: [Home; 9],
  sightings: List<Seen>,
) {
  check_matches_model(drawn, homes, sightings)
}

// Drawn rows seldom split a lump back by chance.
test "the checklists and the report match the model when lumps are split back" (
  first: Row,
  drawn: [Row; 4],
  homes: [Home; 9],
  area: Area,
) {
  lumps = drawn.map(row => Row { ..row, year: 2001, is_split: false })
  undoing = lumps.reversed().map(row => Row { ..row, year: 2002, is_split: true })
  seen = Seen {
    year: 2000,
    named_in: none,
    bird: first.one,
    aside: none,
    area,
    typing: :plain,
    is_after_blank: false,
  }

  opening = Row { ..first, year: 2000, is_split: true, is_marked: true }
  check_matches_model([opening] + lumps + undoing, homes, [seen])
}

test "the history of any period matches the model, and leaves all the rest as it was" (
  drawn: [Row; 8],
  homes: [Home; 9],
  sightings: List<Seen>,
  one_end: Year?,
  other_end: Year?,
) {
  is_backwards = (one_end else 2000) > (other_end else 2003)
  (since, until) = if is_backwards { (other_end, one_end) } else { (one_end, other_end) }
  world = World.of(drawn, homes, sightings)
  (ordinary_text, ordinary, _) = world.run()
  (text, written, _) = world.run(Period {
    since: since.map(year => day("{year}-07-01")),
    until: until.map(year => day("{year}-07-01")),
  })

  (section, list_on) = outputs.history_lines(world, since, until)
  rest = ordinary.text.trim_prefix(ordinary.summary)
  expect written.text == "{ordinary.summary}\n{(section + list_on).join("\n")}\n{rest}"
  expect written.history == "{section.filter(line => not line.starts_with("    ")).join("\n")}\n"
  expect text == ordinary_text
  expect written.summary == ordinary.summary and written.warning == ordinary.warning
  expect report.looks_written(written.text)
}

test "the numbered list matches the model" (
  drawn: [Row; 8],
  homes: [Home; 9],
  sightings: List<Seen>,
) {
  world = World.of(drawn, homes, sightings)
  (_, _, list) = world.run()
  expect list == "{outputs.numbered_list_lines(world).join("\n")}\n"
}

test "the halves of a period have the same entries as the whole" (
  drawn: [Row; 8],
  homes: [Home; 9],
  sightings: List<Seen>,
  cut: Year,
) {
  world = World.of(drawn, homes, sightings)
  periods = [
    Period { since: none, until: day("{cut}-07-01") },
    Period { since: day("{cut}-07-02"), until: none },
    Period { since: day("0001-01-01"), until: day("9999-12-31") },
  ]
  entries = periods.map(period => world.run(period).1.history.lines()[1..].map(line => copy line))
  expect entries[0] + entries[1] == entries[2]
}

type Mark = Int where 0 <= it < marks.size

// Goes round and round `pattern`, which says what to put at each place in these columns' cells.
fn with_marks(file: Str, columns: [Int], pattern: [Mark?]) -> Text {
  var marked = "", column = 0
  for at, c in file.char_list() {
    if columns.has(column) and pattern[at % pattern.size] is some(mark) {
      marked.push_char(marks[mark])
    }

    marked.push_char(c)
    column = if c == '\n' { 0 } else if c == ',' { column + 1 } else { column }
  }

  marked
}

fn unmarked_cells(file: Str) -> List<List<Text>> {
  csv.rows(file, ',').map(row => {
    row.map(cell => cell.char_list().filter(c => not marks.has(c)).map(c => "{c}").join(""))
  })
}

test "invisible marks in any names and places are copied, and change nothing else" (
  drawn: [Row; 8],
  homes: [Home; 9],
  sightings: List<Seen>,
  pattern: [Mark?; 7],
) {
  world = World.of(drawn, homes, sightings)
  period = Period { since: day("2000-01-01"), until: none }
  (plain_text, plain, plain_list) = world.run(period)
  changes = with_marks(revisions_file(world.table), [2, 3], pattern)
  seen = with_marks(sightings_file(sightings), [1, 2], pattern)
  (text, written, list) =
    run_on(changes, with_marks(ranges_file(homes), [0, 1], pattern), seen, period)

  expect unmarked_cells(text) == csv.rows(plain_text, ',')
  expect unmarked_cells(list) == csv.rows(plain_list, ',')
  expect (written.summary, written.history, written.warning)
    == (plain.summary, plain.history, plain.warning)
  typed = csv.rows(seen, ',')[1..].filter(row => row[0] != "")
  expect csv.rows(text, ',')[1..].map(row => (row[4], row[2])) == typed.map(row => (row[1], row[2]))
}

test "a table is refused if any revision is in it twice, wherever and however it's written" (
  drawn: [Row; 8],
  typing: Typing,
  is_marked: Bool,
) {
  table = valid_table(drawn)
  for row in table {
    for at in 0..=table.size {
      var doubled = copy table, spellings = names.Spellings.new()
      doubled.insert(at, Row { ..row, many: row.many.reversed(), typing, is_marked })
      expect revision_table.read(revisions_file(doubled), edit spellings) fails Rejected { .. }
    }
  }
}
