// Compares the whole path from CSV text to CSV text with a slow model, which follows one bird at a
// time by recursion, and shares no code with the program.
import csv
import ./checklists
import ./helpers { day, marks }
import ./history { History, Period }
import ./migration
import ./model/drawn { Area, Bird, Home, Row, Seen, Typing, World, Year, revisions_file }
import ./names
import ./numbered_list
import ./past_ranges
import ./ranges
import ./replay
import ./report
import ./revision_table
import ./revisions
import ./sheet { Rejected }

// What a bird ends up as, and the rows that revise it on the way.
data Fate { bird: Bird, rows: List<Int> }

fn World.is_revised(self, bird: Bird) -> Bool {
  @table.any(row => row.one == bird or row.many.has(bird))
}

// The species that a sighting was recorded as.
fn World.recorded(self, seen: Seen) -> Bird {
  if seen.bird is :dune and (seen.has_aside() or not @is_revised(:dune)) {
    :cliff
  } else {
    seen.bird
  }
}

fn World.loses_brackets(self, seen: Seen) -> Bool {
  seen.has_aside() or @recorded(seen) != seen.bird
}

// A name is shown as it's first typed, in the revisions, or else the ranges, or else the sightings.
fn World.shown(self, bird: Bird) -> Text {
  typing = @table.first_where(row => row.one == bird or row.many.has(bird))?.typing
    else @homes.first_where(home => home.bird == bird)?.typing
  if typing is some(in_table) { return copy in_table.spell(bird.label).trim() }

  first = @sightings.first_where(seen => @recorded(seen) == bird)
    else panic("a bird that's shown was typed somewhere")
  name = copy first.typing.spell(bird.label).trim()
  if @loses_brackets(first) { name.replace("\u{a0}", " ") } else { name }
}

// The birds that go into row `at`, including a target that an earlier row had left in use.
fn World.members(self, at: Int) -> List<Bird> {
  Bird.all.filter(bird => {
    latest = @rows[..at].last_where(row => row.sources().has(bird) or row.targets().has(bird))
    is_in_use = latest is some(row) and row.targets().has(bird)
    @rows[at].sources().has(bird) or (@rows[at].targets().has(bird) and is_in_use)
  })
}

// The lump that `bird` is, just before row `at`, whatever it has been called since.
fn World.lump_behind(self, bird: Bird, at: Int) -> Int? {
  latest = try @rows[..at].find_last_where(row => row.targets().has(bird))
  if @rows[latest].is_split { return @lump_behind(bird, try @lump_split_back(latest)) }
  if @members(latest) is [renamed] { @lump_behind(renamed, latest) } else { latest }
}

// The lump that row `at` splits into exactly its members' old names.
fn World.lump_split_back(self, at: Int) -> Int? {
  row = @rows[at]
  if not row.is_split or @members(at) != [row.one] { return none }
  origin = try @lump_behind(row.one, at)
  if Set.of(@members(origin)) == Set.of(row.many) { origin } else { none }
}

// If row `at` lumps the bird and is split back, the bird is what it is again before this later row.
// But if it has no range there and the lump has one, it's treated as any lumped bird is.
fn World.resumes_at(self, bird: Bird, at: Int) -> Int? {
  if at == @rows.size or not @is_lump(at) or not @members(at).has(bird) { return none }
  for later in at + 1..@rows.size {
    if @lump_split_back(later) != at { continue }
    if @is_known(bird, later + 1) or not @is_known(@rows[at].one, at + 1) { return later + 1 }
  }

  none
}

fn World.is_lump(self, at: Int) -> Bool { not @rows[at].is_split and @members(at).size > 1 }

// Whether the bird's own later range is also one that it had before row `at`.
fn World.keeps_range(self, bird: Bird, at: Int) -> Bool {
  row = @rows[at]
  if @resumes_at(bird, at) is not none { return true }
  if not @members(at).has(bird) { return not row.targets().has(bird) }
  if row.targets().has(bird) { return false }

  is_gone = not @rows[at..].any(each => each.targets().has(bird))
  has_rows = @is_known(bird, at + 1)
  if @is_lump(at) { is_gone or has_rows } else { is_gone and has_rows }
}

// The birds whose ranges after row `at` make up this one's range before it.
fn World.heirs(self, bird: Bird, at: Int) -> List<Bird> {
  row = @rows[at]
  if @keeps_range(bird, at) {
    if not row.sources().has(bird) or @is_lump(at) { return [bird] }
    return [bird] + row.targets().filter(target => not @members(at).has(target))
  }

  if row.sources().has(bird) { return row.targets() }
  if @members(at).has(bird) { [bird] } else { [] }
}

// Whether the bird's whole range is known, just before row `at`.
fn World.is_known(self, bird: Bird, at: Int) -> Bool {
  if @resumes_at(bird, at) is some(later) { return @is_known(bird, later) }
  if at == @rows.size { return @homes.any(home => home.bird == bird) }
  if @keeps_range(bird, at) { return @is_known(bird, at + 1) }
  heirs = @heirs(bird, at)
  heirs.size > 0 and heirs.all(heir => @is_known(heir, at + 1))
}

// Where the table says that the bird may have occurred, just before row `at`.
fn World.range(self, bird: Bird, at: Int) -> List<Area> {
  if @resumes_at(bird, at) is some(later) { return @range(bird, later) }
  if at == @rows.size {
    return @homes.filter(home => home.bird == bird).map(home => home.area)
  }

  listed = @heirs(bird, at).flat_map(heir => @range(heir, at + 1))
  row = @rows[at]
  if row.is_split or @members(at) != [bird] or row.one == bird { return listed }

  // It's renamed, and it may be where its new name is listed unless another bird has taken that.
  last = @rows.find_last_where(each => each.targets().has(row.one)) else panic("this row has it")
  is_its_name = @fates(row.one, none, at + 1, last + 1).any(fate => fate.bird == row.one)
  if is_its_name { listed + @range(row.one, @rows.size) } else { listed }
}

// Whether the bird surely occurred `here` just before row `at`. `rivals` has the homes of the birds
// that it has been lumped with on the way.
fn World.is_sure(self, bird: Bird, here: Area, at: Int, rivals: [Area]) -> Bool {
  if @resumes_at(bird, at) is some(later) { return @is_sure(bird, here, later, rivals) }
  row = @rows.get(at) else return @range(bird, at).any(home => {
    meets(home, here) and not rivals.any(rival => meets(rival, home) and meets(rival, here))
  })

  @heirs(bird, at).any(heir => {
    if @keeps_range(bird, at) { return @is_sure(heir, here, at + 1, rivals) }
    others =
      @members(at).filter(other => other != bird and (other == heir or row.sources().has(other)))
    others.all(other => @keeps_range(other, at) and @is_known(other, at))
      and @is_sure(heir, here, at + 1, rivals + others.flat_map(other => @range(other, at)))
  })
}

fn meets(first: Area, second: Area) -> Bool {
  "{first.path}/".starts_with("{second.path}/") or "{second.path}/".starts_with("{first.path}/")
}

// What split `at` leaves of its parent, and why.
fn World.verdict(self, area: Area?, at: Int) -> (List<Bird>, Text) {
  all = @rows[at].many
  if not @rows[at].is_marked { return (all, "location can't decide this split") }
  here = area else return (all, "the sighting has no location")
  unmapped = all.filter(bird => not @is_known(bird, at + 1))
  possible = all.filter(bird => @range(bird, at + 1).any(home => meets(home, here)))
  sure = possible.filter(bird => @is_sure(bird, here, at + 1, []))
  unsure = possible.filter(bird => not sure.has(bird))

  if unmapped.size > 0 { return (all, "the range of {@list(unmapped)} is unknown") }
  if sure.size > 1 { return (all, "{@list(sure)} occur here") }
  if unsure.size > 0 {
    return (all, "{@list(unsure)} may be listed here only because of a later lump")
  }

  if sure.size == 1 { return (sure, "only {@list(sure)} occurs here") }
  (all, "none of them is listed for this location")
}

fn World.list(self, birds: [Bird], conjunction: Str = "and") -> Text {
  var text = ""
  for at, bird in birds {
    text += if at == 0 { "" } else if at == birds.size - 1 { " {conjunction} " } else { ", " }
    text += @shown(bird)
  }

  text
}

// Every way that the bird could go through the rows from `at` up to `end`.
fn World.fates(self, bird: Bird, area: Area?, at: Int, end: Int) -> List<Fate> {
  row = @rows[..end].get(at) else return [Fate { bird, rows: [] }]
  if not row.sources().has(bird) { return @fates(bird, area, at + 1, end) }

  next = if row.is_split { @verdict(area, at).0 } else { row.targets() }
  next
    .flat_map(target => @fates(target, area, at + 1, end))
    .map(fate => Fate { bird: fate.bird, rows: [at] + fate.rows })
}

fn World.fates_of(self, seen: Seen) -> List<Fate> { @fates_up_to(seen, @rows.size) }

fn World.fates_up_to(self, seen: Seen, end: Int) -> List<Fate> {
  var first = 0
  for at, row in @rows {
    if row.year >= (seen.named_in else seen.year) { break }
    if row.targets().has(@recorded(seen)) { first = at + 1 }
  }

  @fates(@recorded(seen), seen.area, first, end)
}

fn World.candidates(self, seen: Seen) -> List<Bird> {
  @by_name(@fates_of(seen).map(fate => fate.bird))
}

fn World.by_name(self, birds: [Bird]) -> List<Bird> {
  Set.of(birds).keys().sorted_by(bird => @shown(bird))
}

fn World.reasons(self, seen: Seen) -> List<Text> {
  Set.of(@fates_of(seen).flat_map(fate => fate.rows)).keys().sorted().map(at => {
    row = @rows[at]
    (from, to) = (@list(row.sources()), @list(row.targets()))
    event = if row.is_split {
      "was split into {to}; {@verdict(seen.area, at).1}"
    } else if row.many.size == 1 {
      "was renamed {to}"
    } else {
      "were lumped as {to}"
    }

    "{row.year}-07-01: {from} {event}."
  })
}

fn World.settled(self, seen: Seen) -> Bird? {
  [bird] = @candidates(seen) else return none
  if bird is :gull { none } else { bird }
}

fn World.status(self, seen: Seen) -> Text {
  bird = @settled(seen) else return "ambiguous"
  if bird == @recorded(seen) { "unchanged" } else { "changed" }
}

// Groups the values by key, in the order that the keys first appear.
fn grouped<K: Key + Copy, V: Copy>(pairs: [(K, V)]) -> Map<K, List<V>> {
  var groups = Map<K, List<V>>()
  for (key, value) in pairs { groups.get_or_insert(key, []).push(value) }
  groups
}

fn count(sightings: Int) -> Text {
  "{sightings} sighting{if sightings == 1 { "" } else { "s" }}"
}

fn World.report_lines(self) -> List<Text> {
  by_date = @sightings.sorted_by(seen => seen.year)
  before = @by_name(by_date.map(seen => @recorded(seen)).filter(bird => bird is not :gull))
  after = @by_name(by_date.filter_map(seen => @settled(seen)))
  gained = after.filter(bird => not before.has(bird))
  lost = before.filter(bird => not after.has(bird))
  statuses = ["unchanged", "changed", "ambiguous"].map(status => {
    "{by_date.count(seen => @status(seen) == status)} {status}"
  })

  changes = "{gained.size} gained, {lost.size} lost"
  var lines: List<Text> = [
    "Life list: {before.size} species as recorded, {after.size} now ({changes}).",
    "{count(by_date.size)}: {statuses.join(", ")}.",
    "",
    "Gained ({gained.size})",
  ]
  for bird in gained {
    lines.push("  {@shown(bird)}")
    seen_as = by_date.filter(seen => @settled(seen) == bird).map(seen => (@recorded(seen), seen))
    for recorded, group in grouped(seen_as) {
      lines.push("    {count(group.size)} recorded as {@shown(recorded)}")
    }
  }

  lines.append(["", "Lost ({lost.size})"])
  for bird in lost {
    lines.push("  {@shown(bird)}")
    became = by_date.filter(seen => @recorded(seen) == bird).map(seen => (@candidates(seen), seen))
    for candidates, group in grouped(became) {
      state = if candidates.size == 1 { "now" } else { "now uncertain:" }
      lines.push("    {count(group.size)} {state} {@list(candidates, "or")}")
    }
  }

  lines + @uncertain_lines(after) + @life_list_lines(after) + @unused_range_lines()
}

// Each sighting, after its line in the file.
fn World.numbered(self) -> List<(Int, Seen)> {
  var numbered = List<(Int, Seen)>(), line = 1
  for seen in @sightings {
    line += if seen.is_after_blank { 2 } else { 1 }
    numbered.push((line, seen))
  }

  numbered
}

fn World.own_line(self, number: Int, seen: Seen) -> Text {
  place = if seen.area is none { "no location" } else { seen.place() }
  name = if @loses_brackets(seen) { copy seen.name().trim() } else { @shown(seen.bird) }
  "    line {number}: {name}, {seen.year}-07-01, {place}"
}

fn World.uncertain_lines(self, life_list: [Bird]) -> List<Text> {
  numbered = @numbered().filter(each => @settled(each.1) is none).sorted_by(each => each.1.year)
  groups = grouped(numbered.map(each => (@candidates(each.1), each)))
  var lines: List<Text> = ["", "Left uncertain ({groups.size})"]
  for candidates in groups.keys().sorted_by(birds => birds.map(bird => @shown(bird))) {
    new = candidates.filter(bird => not life_list.has(bird))
    prospect = if candidates.size == 1 {
      "not one species"
    } else if new.is_empty() {
      "all on your list already"
    } else if new == candidates {
      "none on your list yet"
    } else {
      "{@list(new, "or")} would be new"
    }

    lines.push("  {@list(candidates, "or")} ({prospect})")
    for reasons, group in grouped(groups[candidates].map(each => (@reasons(each.1), each))) {
      for (number, seen) in group { lines.push(@own_line(number, seen)) }
      for reason in reasons { lines.push("      {reason}") }
    }
  }

  lines
}

fn World.life_list_lines(self, life_list: [Bird]) -> List<Text> {
  width = life_list.map(bird => @shown(bird).char_count()).max() else 0
  ["", "Life list ({life_list.size})"] + Bird.all.filter(bird => life_list.has(bird)).map(bird => {
    first = @sightings.filter(seen => @settled(seen) == bird).min_by(seen => seen.year)
      else panic("a bird on the list was seen")
    copy "  {@shown(bird).pad_end(width)}  {first.year}-07-01  {first.place()}".trim_end()
  })
}

fn World.unused_range_lines(self) -> List<Text> {
  var lines = List<Text>()
  for at, home in @homes {
    if @is_revised(home.bird) or @homes[..at].any(earlier => earlier.bird == home.bird) { continue }
    lines.push("  line {at + 2}: {home.typing.spell(home.bird.label).trim()}")
  }

  if lines.is_empty() { [] } else { ["", "Range names in no revision ({lines.size})"] + lines }
}

// Goes through the file once for each day, and numbers a bird when it's first met.
fn World.numbered_list_lines(self) -> List<Text> {
  var lines: List<Text> = ["number,species,date,location,original_species"], met = List<Bird>()
  for year in 2000..=2003 {
    for seen in @sightings {
      bird = @settled(seen) else continue
      if seen.year != year or met.has(bird) { continue }
      met.push(bird)
      cells = seen.cells()
      lines.push("{met.size},{@shown(bird)},{cells[0]},{cells[2]},{cells[1]}")
    }
  }

  lines
}

// One step of the history. `standing` has what each sighting counts as after it, if anything.
data Step { year: Int, title: Text, standing: List<Bird?> }

// Follows every sighting that has joined afresh at each revision. The first step is the empty list.
fn World.steps(self) -> List<Step> {
  var standing: List<Bird?> = @sightings.map(_ => none), joined = List<Int>(), acted = 0
  var steps: List<Step> = [Step { year: 1999, title: "", standing }]
  for year in 2000..=2003 {
    for at, (line, seen) in @numbered() {
      if max(seen.year, seen.named_in else seen.year) != year { continue }
      joined.push(at)
      standing[at] = @settled_by(seen, acted)
      steps.push(Step { year, title: "sighting on line {line}", standing })
    }

    for row in @rows.filter(each => each.year == year) {
      acted += 1
      for at in joined { standing[at] = @settled_by(@sightings[at], acted) }
      steps.push(Step { year, title: @title(row), standing })
    }
  }

  steps
}

fn World.settled_by(self, seen: Seen, end: Int) -> Bird? {
  [bird] = Set.of(@fates_up_to(seen, end).map(fate => fate.bird)).keys() else return none
  if bird is :gull { none } else { bird }
}

fn World.title(self, row: Row) -> Text {
  if row.is_split { return "split of {@shown(row.one)}" }
  if row.many is [renamed] { "rename of {@shown(renamed)}" } else { "lump into {@shown(row.one)}" }
}

fn Step.list(self) -> List<Bird> { Bird.all.filter(bird => @standing.has(bird)) }

// A step's entry and the sightings below it, or nothing if it has none.
fn World.entry_lines(self, before: Step, step: Step) -> List<Text> {
  var uncertain = List<Text>(), settled = 0
  for at, (line, seen) in @numbered() {
    match (before.standing[at], step.standing[at]) {
      (some(_), none) => uncertain.push(@own_line(line, seen))
      (none, some(_)) if not step.title.starts_with("sighting") => settled += 1
      else => {}
    }
  }

  (had, have) = (before.list(), step.list())
  var parts = have.filter(bird => not had.has(bird)).map(bird => "+{@shown(bird)}")
    + had.filter(bird => not have.has(bird)).map(bird => "-{@shown(bird)}")
  if uncertain.size > 0 { parts.push("{uncertain.size} uncertain") }
  if settled > 0 { parts.push("{settled} settled") }
  if parts.is_empty() { return [] }
  ["  {step.year}-07-01 {step.title}: {parts.join("; ")} = {have.size}"] + uncertain
}

// The history's section, and then the list as it ends if there's an `until`.
fn World.history_lines(self, since: Year?, until: Year?) -> (List<Text>, List<Text>) {
  steps = @steps()
  first = steps.count(step => step.year < (since else 2000))
  end = steps.count(step => step.year <= (until else 2003))
  chosen = List.filled_by(end - first, at => (steps[first + at - 1], steps[first + at]))
  changes = ["sighting", "split", "lump", "rename"].map(kind => {
    net = chosen
      .filter(((_, step)) => step.title.starts_with(kind))
      .sum(((before, step)) => step.list().size - before.list().size)
    "{kind}s {if net < 0 { "-" } else { "+" }}{net.abs()}"
  })

  ends = (since.map(year => " since {year}-07-01") else "")
    + (until.map(year => " until {year}-07-01") else "")
  (had, have) = (steps[first - 1].list(), steps[end - 1].list())
  heading = "History{ends}: {had.size} species before, {have.size} after ({changes.join(", ")})."
  lines = [heading] + chosen.flat_map(((before, step)) => @entry_lines(before, step))
  last = until else return (lines, [])
  (lines, ["", "Life list on {last}-07-01 ({have.size})"] + have.map(bird => "  {@shown(bird)}"))
}

fn World.run(self, period: Period? = none) -> (Text, report.Report, Text) {
  run_on(revisions_file(@table), @ranges_file(), @sightings_file(), period)
}

fn run_on(changes: Str, homes: Str, seen: Str, period: Period?) -> (Text, report.Report, Text) {
  var spellings = names.Spellings.new()
  listed = revision_table.read(changes, edit spellings)
  regions = ranges.read(homes, edit spellings)
  revised = revisions.names_in(listed)
  recorded = checklists.read(seen, revised, edit spellings)
  table = past_ranges.attach(listed, regions.ranges)
  migrated = migration.migrate(table, recorded.sightings)
  asked_for = period.map(chosen => History.of(replay.entries(table, migrated), chosen))
  written = report.write(migrated, regions.unused(revised), asked_for)
  list = numbered_list.write(recorded.layout, migrated)
  (checklists.write(recorded.layout, migrated), written, list.text)
}

fn check_matches_model(drawn: [Row], homes: [Home], sightings: [Seen]) {
  world = World.of(drawn, homes, sightings)
  (text, written, _) = world.run()
  rows = csv.rows(text, ',')
  expect rows.size == sightings.size + 1

  for at, seen in sightings {
    candidates = world.candidates(seen).map(bird => world.shown(bird))
    status = world.status(seen)
    var cells = seen.cells()
    original = copy cells[1]
    if status != "unchanged" { cells[1] = candidates.join(" / ") }
    listed = if status == "ambiguous" { candidates.join("; ") } else { "" }
    reason = world.reasons(seen).join(" ")
    expect rows[at + 1] == cells + [original, status, listed, reason]
    expect world.candidates(seen) == [world.recorded(seen)] or not reason.is_empty()
  }

  lines = world.report_lines()
  expect written.text == "{lines.join("\n")}\n"
  expect written.summary == "{lines[..2].join("\n")}\n"
  unused = Set.of(homes.map(home => home.bird)).count(bird => not world.is_revised(bird))
  warning = "Range names in no revision: {unused} (see report.txt).\n"
  expect written.warning == if unused == 0 { "" } else { warning }
  expect checklists.looks_written(text) and report.looks_written(written.text)
}

test "the checklists and the report match the model" (
  drawn: [Row; 8],
  homes: [Home; 9],
  sightings: List<Seen>,
) {
  check_matches_model(drawn, homes, sightings)
}

// Drawn rows seldom split a lump back by chance.
test "the checklists and the report match the model when lumps are split back" (
  first: Row,
  drawn: [Row; 4],
  homes: [Home; 9],
  area: Area,
) {
  lumps = drawn.map(row => Row { ..row, year: 2001, is_split: false })
  undoing = lumps.reversed().map(row => Row { ..row, year: 2002, is_split: true })
  seen = Seen {
    year: 2000,
    named_in: none,
    bird: first.one,
    aside: none,
    area,
    typing: :plain,
    is_after_blank: false,
  }

  opening = Row { ..first, year: 2000, is_split: true, is_marked: true }
  check_matches_model([opening] + lumps + undoing, homes, [seen])
}

test "the history of any period matches the model, and leaves all the rest as it was" (
  drawn: [Row; 8],
  homes: [Home; 9],
  sightings: List<Seen>,
  one_end: Year?,
  other_end: Year?,
) {
  is_backwards = (one_end else 2000) > (other_end else 2003)
  (since, until) = if is_backwards { (other_end, one_end) } else { (one_end, other_end) }
  world = World.of(drawn, homes, sightings)
  (ordinary_text, ordinary, _) = world.run()
  (text, written, _) = world.run(Period {
    since: since.map(year => day("{year}-07-01")),
    until: until.map(year => day("{year}-07-01")),
  })

  (section, list_on) = world.history_lines(since, until)
  rest = ordinary.text.trim_prefix(ordinary.summary)
  expect written.text == "{ordinary.summary}\n{(section + list_on).join("\n")}\n{rest}"
  expect written.history == "{section.filter(line => not line.starts_with("    ")).join("\n")}\n"
  expect text == ordinary_text
  expect written.summary == ordinary.summary and written.warning == ordinary.warning
  expect report.looks_written(written.text)
}

test "the numbered list matches the model" (
  drawn: [Row; 8],
  homes: [Home; 9],
  sightings: List<Seen>,
) {
  world = World.of(drawn, homes, sightings)
  (_, _, list) = world.run()
  expect list == "{world.numbered_list_lines().join("\n")}\n"
}

test "the halves of a period have the same entries as the whole" (
  drawn: [Row; 8],
  homes: [Home; 9],
  sightings: List<Seen>,
  cut: Year,
) {
  world = World.of(drawn, homes, sightings)
  periods = [
    Period { since: none, until: day("{cut}-07-01") },
    Period { since: day("{cut}-07-02"), until: none },
    Period { since: day("0001-01-01"), until: day("9999-12-31") },
  ]
  entries = periods.map(period => world.run(period).1.history.lines()[1..].map(line => copy line))
  expect entries[0] + entries[1] == entries[2]
}

type Mark = Int where 0 <= it < marks.size

// Goes round and round `pattern`, which says what to put at each place in these columns' cells.
fn with_marks(file: Str, columns: [Int], pattern: [Mark?]) -> Text {
  var marked = "", column = 0
  for at, c in file.char_list() {
    if columns.has(column) and pattern[at % pattern.size] is some(mark) {
      marked.push_char(marks[mark])
    }

    marked.push_char(c)
    column = if c == '\n' { 0 } else if c == ',' { column + 1 } else { column }
  }

  marked
}

fn unmarked_cells(file: Str) -> List<List<Text>> {
  csv.rows(file, ',').map(row => {
    row.map(cell => cell.char_list().filter(c => not marks.has(c)).map(c => "{c}").join(""))
  })
}

test "invisible marks in any names and places are copied, and change nothing else" (
  drawn: [Row; 8],
  homes: [Home; 9],
  sightings: List<Seen>,
  pattern: [Mark?; 7],
) {
  world = World.of(drawn, homes, sightings)
  period = Period { since: day("2000-01-01"), until: none }
  (plain_text, plain, plain_list) = world.run(period)
  changes = with_marks(revisions_file(world.table), [2, 3], pattern)
  seen = with_marks(world.sightings_file(), [1, 2], pattern)
  (text, written, list) =
    run_on(changes, with_marks(world.ranges_file(), [0, 1], pattern), seen, period)

  expect unmarked_cells(text) == csv.rows(plain_text, ',')
  expect unmarked_cells(list) == csv.rows(plain_list, ',')
  expect (written.summary, written.history, written.warning)
    == (plain.summary, plain.history, plain.warning)
  typed = csv.rows(seen, ',')[1..].filter(row => row[0] != "")
  expect csv.rows(text, ',')[1..].map(row => (row[4], row[2])) == typed.map(row => (row[1], row[2]))
}

test "a table is refused if any revision is in it twice, wherever and however it's written" (
  drawn: [Row; 8],
  typing: Typing,
  is_marked: Bool,
) {
  table = World.of(drawn, [], []).table
  for row in table {
    for at in 0..=table.size {
      var doubled = copy table, spellings = names.Spellings.new()
      doubled.insert(at, Row { ..row, many: row.many.reversed(), typing, is_marked })
      expect revision_table.read(revisions_file(doubled), edit spellings) fails Rejected { .. }
    }
  }
}
