// A slow model of what becomes of each sighting. It follows one bird at a time by recursion, and
// shares no code with the program.
import ./drawn { Area, Bird, Home, Row, Seen, valid_table }

// `table` has the revisions as the file lists them, and `rows` has them in order of date.
pub data World { table: List<Row>, rows: List<Row>, homes: List<Home>, sightings: List<Seen> }

pub fn World.of(drawn: [Row], homes: [Home], sightings: [Seen]) -> World {
  table = valid_table(drawn)
  World { table, rows: table.sorted_by(row => row.year), homes, sightings }
}

// What a bird ends up as, and the rows that revise it on the way.
pub data Fate { bird: Bird, rows: List<Int> }

pub fn World.is_revised(self, bird: Bird) -> Bool {
  @table.any(row => row.one == bird or row.many.has(bird))
}

// The species that a sighting was recorded as.
pub fn World.recorded(self, seen: Seen) -> Bird {
  if seen.bird is :dune and (seen.has_aside() or not @is_revised(:dune)) {
    :cliff
  } else {
    seen.bird
  }
}

pub fn World.loses_brackets(self, seen: Seen) -> Bool {
  seen.has_aside() or @recorded(seen) != seen.bird
}

// A name is shown as it's first typed, in the revisions, or else the ranges, or else the sightings.
pub fn World.shown(self, bird: Bird) -> Text {
  typing = @table.first_where(row => row.one == bird or row.many.has(bird))?.typing
    else @homes.first_where(home => home.bird == bird)?.typing
  if typing is some(in_table) { return copy in_table.spell(bird.label).trim() }

  first = @sightings.first_where(seen => @recorded(seen) == bird)
    else panic("a bird that's shown was typed somewhere")
  name = copy first.typing.spell(bird.label).trim()
  if @loses_brackets(first) { name.replace("\u{a0}", " ") } else { name }
}

// The birds that go into row `at`, including a target that an earlier row had left in use.
fn World.members(self, at: Int) -> List<Bird> {
  Bird.all.filter(bird => {
    latest = @rows[..at].last_where(row => row.sources().has(bird) or row.targets().has(bird))
    is_in_use = latest is some(row) and row.targets().has(bird)
    @rows[at].sources().has(bird) or (@rows[at].targets().has(bird) and is_in_use)
  })
}

// The lump that `bird` is, just before row `at`, whatever it has been called since.
fn World.lump_behind(self, bird: Bird, at: Int) -> Int? {
  latest = try @rows[..at].find_last_where(row => row.targets().has(bird))
  if @rows[latest].is_split { return @lump_behind(bird, try @lump_split_back(latest)) }
  if @members(latest) is [renamed] { @lump_behind(renamed, latest) } else { latest }
}

// The lump that row `at` splits into exactly its members' old names.
fn World.lump_split_back(self, at: Int) -> Int? {
  row = @rows[at]
  if not row.is_split or @members(at) != [row.one] { return none }
  origin = try @lump_behind(row.one, at)
  if Set.of(@members(origin)) == Set.of(row.many) { origin } else { none }
}

// If row `at` lumps the bird and is split back, the bird is what it is again before this later row.
// But if it has no range there and the lump has one, it's treated as any lumped bird is.
fn World.resumes_at(self, bird: Bird, at: Int) -> Int? {
  if at == @rows.size or not @is_lump(at) or not @members(at).has(bird) { return none }
  for later in at + 1..@rows.size {
    if @lump_split_back(later) != at { continue }
    if @is_known(bird, later + 1) or not @is_known(@rows[at].one, at + 1) { return later + 1 }
  }

  none
}

fn World.is_lump(self, at: Int) -> Bool { not @rows[at].is_split and @members(at).size > 1 }

// Whether the bird's own later range is also one that it had before row `at`.
fn World.keeps_range(self, bird: Bird, at: Int) -> Bool {
  row = @rows[at]
  if @resumes_at(bird, at) is not none { return true }
  if not @members(at).has(bird) { return not row.targets().has(bird) }
  if row.targets().has(bird) { return false }

  is_gone = not @rows[at..].any(each => each.targets().has(bird))
  has_rows = @is_known(bird, at + 1)
  if @is_lump(at) { is_gone or has_rows } else { is_gone and has_rows }
}

// The birds whose ranges after row `at` make up this one's range before it.
fn World.heirs(self, bird: Bird, at: Int) -> List<Bird> {
  row = @rows[at]
  if @keeps_range(bird, at) {
    if not row.sources().has(bird) or @is_lump(at) { return [bird] }
    return [bird] + row.targets().filter(target => not @members(at).has(target))
  }

  if row.sources().has(bird) { return row.targets() }
  if @members(at).has(bird) { [bird] } else { [] }
}

// Whether the bird's whole range is known, just before row `at`.
fn World.is_known(self, bird: Bird, at: Int) -> Bool {
  if @resumes_at(bird, at) is some(later) { return @is_known(bird, later) }
  if at == @rows.size { return @homes.any(home => home.bird == bird) }
  if @keeps_range(bird, at) { return @is_known(bird, at + 1) }
  heirs = @heirs(bird, at)
  heirs.size > 0 and heirs.all(heir => @is_known(heir, at + 1))
}

// Where the table says that the bird may have occurred, just before row `at`.
fn World.range(self, bird: Bird, at: Int) -> List<Area> {
  if @resumes_at(bird, at) is some(later) { return @range(bird, later) }
  if at == @rows.size {
    return @homes.filter(home => home.bird == bird).map(home => home.area)
  }

  listed = @heirs(bird, at).flat_map(heir => @range(heir, at + 1))
  row = @rows[at]
  if row.is_split or @members(at) != [bird] or row.one == bird { return listed }

  // It's renamed, and it may be where its new name is listed unless another bird has taken that.
  last = @rows.find_last_where(each => each.targets().has(row.one)) else panic("this row has it")
  is_its_name = @fates(row.one, none, at + 1, last + 1).any(fate => fate.bird == row.one)
  if is_its_name { listed + @range(row.one, @rows.size) } else { listed }
}

// Whether the bird surely occurred `here` just before row `at`. `rivals` has the homes of the birds
// that it has been lumped with on the way.
fn World.is_sure(self, bird: Bird, here: Area, at: Int, rivals: [Area]) -> Bool {
  if @resumes_at(bird, at) is some(later) { return @is_sure(bird, here, later, rivals) }
  row = @rows.get(at) else return @range(bird, at).any(home => {
    meets(home, here) and not rivals.any(rival => meets(rival, home) and meets(rival, here))
  })

  @heirs(bird, at).any(heir => {
    if @keeps_range(bird, at) { return @is_sure(heir, here, at + 1, rivals) }
    others =
      @members(at).filter(other => other != bird and (other == heir or row.sources().has(other)))
    others.all(other => @keeps_range(other, at) and @is_known(other, at))
      and @is_sure(heir, here, at + 1, rivals + others.flat_map(other => @range(other, at)))
  })
}

fn meets(first: Area, second: Area) -> Bool {
  "{first.path}/".starts_with("{second.path}/") or "{second.path}/".starts_with("{first.path}/")
}

// What split `at` leaves of its parent, and why.
fn World.verdict(self, area: Area?, at: Int) -> (List<Bird>, Text) {
  all = @rows[at].many
  if not @rows[at].is_marked { return (all, "location can't decide this split") }
  here = area else return (all, "the sighting has no location")
  unmapped = all.filter(bird => not @is_known(bird, at + 1))
  possible = all.filter(bird => @range(bird, at + 1).any(home => meets(home, here)))
  sure = possible.filter(bird => @is_sure(bird, here, at + 1, []))
  unsure = possible.filter(bird => not sure.has(bird))

  if unmapped.size > 0 { return (all, "the range of {@list(unmapped)} is unknown") }
  if sure.size > 1 { return (all, "{@list(sure)} occur here") }
  if unsure.size > 0 {
    return (all, "{@list(unsure)} may be listed here only because of a later lump")
  }

  if sure.size == 1 { return (sure, "only {@list(sure)} occurs here") }
  (all, "none of them is listed for this location")
}

pub fn World.list(self, birds: [Bird], conjunction: Str = "and") -> Text {
  var text = ""
  for at, bird in birds {
    text += if at == 0 { "" } else if at == birds.size - 1 { " {conjunction} " } else { ", " }
    text += @shown(bird)
  }

  text
}

// Every way that the bird could go through the rows from `at` up to `end`.
fn World.fates(self, bird: Bird, area: Area?, at: Int, end: Int) -> List<Fate> {
  row = @rows[..end].get(at) else return [Fate { bird, rows: [] }]
  if not row.sources().has(bird) { return @fates(bird, area, at + 1, end) }

  next = if row.is_split { @verdict(area, at).0 } else { row.targets() }
  next
    .flat_map(target => @fates(target, area, at + 1, end))
    .map(fate => Fate { bird: fate.bird, rows: [at] + fate.rows })
}

fn World.fates_of(self, seen: Seen) -> List<Fate> { @fates_up_to(seen, @rows.size) }

pub fn World.fates_up_to(self, seen: Seen, end: Int) -> List<Fate> {
  var first = 0
  for at, row in @rows {
    if row.year >= (seen.named_in else seen.year) { break }
    if row.targets().has(@recorded(seen)) { first = at + 1 }
  }

  @fates(@recorded(seen), seen.area, first, end)
}

pub fn World.candidates(self, seen: Seen) -> List<Bird> {
  @by_name(@fates_of(seen).map(fate => fate.bird))
}

pub fn World.by_name(self, birds: [Bird]) -> List<Bird> {
  Set.of(birds).keys().sorted_by(bird => @shown(bird))
}

pub fn World.reasons(self, seen: Seen) -> List<Text> {
  Set.of(@fates_of(seen).flat_map(fate => fate.rows)).keys().sorted().map(at => {
    row = @rows[at]
    (from, to) = (@list(row.sources()), @list(row.targets()))
    event = if row.is_split {
      "was split into {to}; {@verdict(seen.area, at).1}"
    } else if row.many.size == 1 {
      "was renamed {to}"
    } else {
      "were lumped as {to}"
    }

    "{row.year}-07-01: {from} {event}."
  })
}

pub fn World.settled(self, seen: Seen) -> Bird? {
  [bird] = @candidates(seen) else return none
  if bird is :gull { none } else { bird }
}

pub fn World.status(self, seen: Seen) -> Text {
  bird = @settled(seen) else return "ambiguous"
  if bird == @recorded(seen) { "unchanged" } else { "changed" }
}
