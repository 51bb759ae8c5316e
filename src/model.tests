// Compares the whole path from CSV text to CSV text with a slow model, which follows one bird at a
// time by recursion, and shares no code with the program.
import csv
import ./checklists
import ./migration
import ./names
import ./ranges
import ./report
import ./revision_table

// There are few of each, so that names are often reused and dates often tie.
type Bird = a | b | c | d | e
type Year = Int where 2000 <= it <= 2003

table Area | path: Str {
  north    | "N"
  coast    | "N/Coast"
  hills    | "N/Hills"
  south    | "S"
  island   | "Sx"
}

data Row { year: Year, is_split: Bool, one: Bird, many: List<Bird>, is_marked: Bool }
data Seen { year: Year, bird: Bird, area: Area? }
data World { rows: List<Row>, homes: List<(Bird, Area)> }

fn Row.sources(self) -> List<Bird> {
  if @is_split { [@one] } else { @many }
}

fn Row.targets(self) -> List<Bird> {
  if @is_split { @many } else { [@one] }
}

// Leaves out the rows that the program refuses, which revision_table.tests covers.
fn valid_rows(drawn: [Row]) -> List<Row> {
  var rows = List<Row>(), in_use = Set.of(Bird.all)
  for each in drawn.sorted_by(row => row.year) {
    row = Row { ..each, many: Set.of(each.many).keys() }
    if row.many.size < (if row.is_split { 2 } else { 1 }) { continue }
    if not row.sources().all(bird => in_use.has(bird)) { continue }
    in_use.retain(bird => not row.sources().has(bird))
    in_use.extend(row.targets())
    rows.push(row)
  }

  rows
}

// The birds that go into row `at`, including a target that an earlier row had left in use.
fn World.members(self, at: Int) -> List<Bird> {
  Bird.all.filter(bird => {
    latest = @rows[..at].last_where(row => row.sources().has(bird) or row.targets().has(bird))
    is_in_use = latest is some(row) and row.targets().has(bird)
    @rows[at].sources().has(bird) or (@rows[at].targets().has(bird) and is_in_use)
  })
}

// Whether the bird's range after row `at` is also the range that it had before.
fn World.keeps_range(self, bird: Bird, at: Int) -> Bool {
  row = @rows[at]
  members = @members(at)
  if not members.has(bird) { return row.is_split or row.one != bird }
  if row.targets().has(bird) { return false }

  is_gone = not @rows[at..].any(each => each.targets().has(bird))
  has_rows = not @range(bird, at + 1).is_empty()
  if not row.is_split and members.size > 1 { is_gone or has_rows } else { is_gone and has_rows }
}

// The birds whose ranges after row `at` make up this one's range before it.
fn World.heirs(self, bird: Bird, at: Int) -> List<Bird> {
  if @keeps_range(bird, at) { return [bird] }
  if @rows[at].sources().has(bird) { return @rows[at].targets() }
  if @members(at).has(bird) { [bird] } else { [] }
}

// Where the bird may have occurred just before row `at`, or nothing if that's unknown.
fn World.range(self, bird: Bird, at: Int) -> List<Area> {
  if at == @rows.size {
    return @homes.filter(home => home.0 == bird).map(home => home.1)
  }

  parts = @heirs(bird, at).map(heir => @range(heir, at + 1))
  if parts.any(part => part.is_empty()) { [] } else { parts.flat_map(part => part) }
}

// Whether the bird surely occurred `here` just before row `at`. `rivals` has the homes of the birds
// that it has been lumped with on the way.
fn World.is_sure(self, bird: Bird, here: Area, at: Int, rivals: [Area]) -> Bool {
  row = @rows.get(at) else return @homes.any(((resident, home)) => {
    resident == bird
      and meets(home, here)
      and not rivals.any(rival => meets(rival, home) and meets(rival, here))
  })

  if @keeps_range(bird, at) { return @is_sure(bird, here, at + 1, rivals) }
  @heirs(bird, at).any(heir => {
    others =
      @members(at).filter(other => other != bird and (other == heir or row.sources().has(other)))
    homes = others.map(other => @range(other, at + 1))
    others.all(other => @keeps_range(other, at))
      and not homes.any(each => each.is_empty())
      and @is_sure(heir, here, at + 1, rivals + homes.flat_map(each => each))
  })
}

fn meets(first: Area, second: Area) -> Bool {
  "{first.path}/".starts_with("{second.path}/") or "{second.path}/".starts_with("{first.path}/")
}

// The names that the bird could have after row `at` and all that follow it.
fn World.fates(self, bird: Bird, area: Area?, at: Int) -> List<Text> {
  row = @rows.get(at) else return [bird.name]
  if not row.sources().has(bird) { return @fates(bird, area, at + 1) }

  var next = row.targets()
  is_mapped = next.all(target => not @range(target, at + 1).is_empty())
  if row.is_split and row.is_marked and is_mapped and area is some(here) {
    present = next.filter(target => @range(target, at + 1).any(home => meets(home, here)))
    if present.size == 1 and @is_sure(present[0], here, at + 1, []) { next = present }
  }

  Set.of(next.flat_map(target => @fates(target, area, at + 1))).keys().sorted()
}

fn World.candidates(self, seen: Seen) -> List<Text> {
  var first = 0
  for at, row in @rows {
    if row.year >= seen.year { break }
    if row.targets().has(seen.bird) { first = at + 1 }
  }

  @fates(seen.bird, seen.area, first)
}

fn cell(birds: [Bird]) -> Text { birds.map(bird => bird.name).join(";") }

fn World.run(self, sightings: [Seen]) -> (Text, report.Report) {
  var revisions = "date,change,from,to,by_location\n"
  for row in @rows {
    kind = if row.is_split { "split" } else if row.many.size == 1 { "rename" } else { "lump" }
    mark = if row.is_marked { "yes" } else { "no" }
    revisions.add("{row.year}-07-01,{kind},{cell(row.sources())},{cell(row.targets())},{mark}\n")
  }

  homes = @homes.map(((bird, area)) => "{bird.name},{area.path}\n").join("")
  seen = sightings.map(each => "{each.year}-07-01,{each.bird.name},{each.area?.path else ""}\n")

  var spellings = names.Spellings.new()
  listed = revision_table.read(revisions, edit spellings)
  regions = ranges.read("species,region\n{homes}", edit spellings)
  recorded = checklists.read("date,species,location\n{seen.join("")}", edit spellings)
  migrated = migration.migrate(ranges.attach(listed, regions), recorded.sightings)
  (checklists.write(recorded.layout, migrated), report.write(migrated))
}

test "the checklists and the counts match the model" (
  drawn: [Row; 8],
  homes: [(Bird, Area); 7],
  sightings: List<Seen>,
) {
  world = World { rows: valid_rows(drawn), homes: copy homes[..] }
  (text, written) = world.run(sightings)
  rows = csv.rows(text, ',')
  expect rows.size == sightings.size + 1

  var before = Set<Text>(), after = Set<Text>()
  for at, seen in sightings {
    candidates = world.candidates(seen)
    [date, species, location, original, status, listed, reason] =
      rows[at + 1] else panic("a row has seven cells")
    expect date == "{seen.year}-07-01" and location == (seen.area?.path else "")
    expect original == seen.bird.name
    expect species == candidates.join(" / ")
    expect (status == "ambiguous") == (candidates.size > 1)
    expect listed == if candidates.size > 1 { candidates.join("; ") } else { "" }
    expect species == original or not reason.is_empty()
    before.add(seen.bird.name)
    if candidates.size == 1 { after.add(candidates[0]) }
  }

  changes = "{after.difference(before).size} gained, {before.difference(after).size} lost"
  expect written.summary.lines()[0]
    == "Life list: {before.size} species as recorded, {after.size} now ({changes})."
}
