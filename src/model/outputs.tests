// A slow model of the report, the numbered list and the history, which shares no code with the
// program.
import ./drawn { Bird, Row, Seen, Year }
import ./fates { World }

// Groups the values by key, in the order that the keys first appear.
fn grouped<K: Key + Copy, V: Copy>(pairs: [(K, V)]) -> Map<K, List<V>> {
  var groups = Map<K, List<V>>()
  for (key, value) in pairs { groups.get_or_insert(key, []).push(value) }
  groups
}

fn count(sightings: Int) -> Text {
  "{sightings} sighting{if sightings == 1 { "" } else { "s" }}"
}

pub fn report_lines(world: World) -> List<Text> {
  by_date = world.sightings.sorted_by(seen => seen.year)
  before =
    world.by_name(by_date.map(seen => world.recorded(seen)).filter(bird => bird is not :gull))
  after = world.by_name(by_date.filter_map(seen => world.settled(seen)))
  gained = after.filter(bird => not before.has(bird))
  lost = before.filter(bird => not after.has(bird))
  statuses = ["unchanged", "changed", "ambiguous"].map(status => {
    "{by_date.count(seen => world.status(seen) == status)} {status}"
  })

  changes = "{gained.size} gained, {lost.size} lost"
  var lines: List<Text> = [
    "Life list: {before.size} species as recorded, {after.size} now ({changes}).",
    "{count(by_date.size)}: {statuses.join(", ")}.",
    "",
    "Gained ({gained.size})",
  ]
  for bird in gained {
    lines.push("  {world.shown(bird)}")
    seen_as =
      by_date.filter(seen => world.settled(seen) == bird).map(seen => (world.recorded(seen), seen))
    for recorded, group in grouped(seen_as) {
      lines.push("    {count(group.size)} recorded as {world.shown(recorded)}")
    }
  }

  lines.append(["", "Lost ({lost.size})"])
  for bird in lost {
    lines.push("  {world.shown(bird)}")
    became = by_date
      .filter(seen => world.recorded(seen) == bird)
      .map(seen => (world.candidates(seen), seen))
    for candidates, group in grouped(became) {
      state = if candidates.size == 1 { "now" } else { "now uncertain:" }
      lines.push("    {count(group.size)} {state} {world.list(candidates, "or")}")
    }
  }

  lines + world.uncertain_lines(after) + world.life_list_lines(after) + world.unused_range_lines()
}

// Each sighting, after its line in the file.
fn World.numbered(self) -> List<(Int, Seen)> {
  var numbered = List<(Int, Seen)>(), line = 1
  for seen in @sightings {
    line += if seen.is_after_blank { 2 } else { 1 }
    numbered.push((line, seen))
  }

  numbered
}

fn World.own_line(self, number: Int, seen: Seen) -> Text {
  place = if seen.area is none { "no location" } else { seen.place() }
  name = if @loses_brackets(seen) { copy seen.name().trim() } else { @shown(seen.bird) }
  "    line {number}: {name}, {seen.year}-07-01, {place}"
}

fn World.uncertain_lines(self, life_list: [Bird]) -> List<Text> {
  numbered = @numbered().filter(each => @settled(each.1) is none).sorted_by(each => each.1.year)
  groups = grouped(numbered.map(each => (@candidates(each.1), each)))
  var lines: List<Text> = ["", "Left uncertain ({groups.size})"]
  for candidates in groups.keys().sorted_by(birds => birds.map(bird => @shown(bird))) {
    new = candidates.filter(bird => not life_list.has(bird))
    prospect = if candidates.size == 1 {
      "not one species"
    } else if new.is_empty() {
      "all on your list already"
    } else if new == candidates {
      "none on your list yet"
    } else {
      "{@list(new, "or")} would be new"
    }

    lines.push("  {@list(candidates, "or")} ({prospect})")
    for reasons, group in grouped(groups[candidates].map(each => (@reasons(each.1), each))) {
      for (number, seen) in group { lines.push(@own_line(number, seen)) }
      for reason in reasons { lines.push("      {reason}") }
    }
  }

  lines
}

fn World.life_list_lines(self, life_list: [Bird]) -> List<Text> {
  width = life_list.map(bird => @shown(bird).char_count()).max() else 0
  ["", "Life list ({life_list.size})"] + Bird.all.filter(bird => life_list.has(bird)).map(bird => {
    first = @sightings.filter(seen => @settled(seen) == bird).min_by(seen => seen.year)
      else panic("a bird on the list was seen")
    copy "  {@shown(bird).pad_end(width)}  {first.year}-07-01  {first.place()}".trim_end()
  })
}

fn World.unused_range_lines(self) -> List<Text> {
  var lines = List<Text>()
  for at, home in @homes {
    if @is_revised(home.bird) or @homes[..at].any(earlier => earlier.bird == home.bird) { continue }
    lines.push("  line {at + 2}: {home.typing.spell(home.bird.label).trim()}")
  }

  if lines.is_empty() { [] } else { ["", "Range names in no revision ({lines.size})"] + lines }
}

// Goes through the file once for each day, and numbers a bird when it's first met.
pub fn numbered_list_lines(world: World) -> List<Text> {
  var lines: List<Text> = ["number,species,date,location,original_species"], met = List<Bird>()
  for year in 2000..=2003 {
    for seen in world.sightings {
      bird = world.settled(seen) else continue
      if seen.year != year or met.has(bird) { continue }
      met.push(bird)
      cells = seen.cells()
      lines.push("{met.size},{world.shown(bird)},{cells[0]},{cells[2]},{cells[1]}")
    }
  }

  lines
}

// One step of the history. `standing` has what each sighting counts as after it, if anything.
data Step { year: Int, title: Text, standing: List<Bird?> }

// Follows every sighting that has joined afresh at each revision. The first step is the empty list.
fn World.steps(self) -> List<Step> {
  var standing: List<Bird?> = @sightings.map(_ => none), joined = List<Int>(), acted = 0
  var steps: List<Step> = [Step { year: 1999, title: "", standing }]
  for year in 2000..=2003 {
    for at, (line, seen) in @numbered() {
      if max(seen.year, seen.named_in else seen.year) != year { continue }
      joined.push(at)
      standing[at] = @settled_by(seen, acted)
      steps.push(Step { year, title: "sighting on line {line}", standing })
    }

    for row in @rows.filter(each => each.year == year) {
      acted += 1
      for at in joined { standing[at] = @settled_by(@sightings[at], acted) }
      steps.push(Step { year, title: @title(row), standing })
    }
  }

  steps
}

fn World.settled_by(self, seen: Seen, end: Int) -> Bird? {
  [bird] = Set.of(@fates_up_to(seen, end).map(fate => fate.bird)).keys() else return none
  if bird is :gull { none } else { bird }
}

fn World.title(self, row: Row) -> Text {
  if row.is_split { return "split of {@shown(row.one)}" }
  if row.many is [renamed] { "rename of {@shown(renamed)}" } else { "lump into {@shown(row.one)}" }
}

fn Step.list(self) -> List<Bird> { Bird.all.filter(bird => @standing.has(bird)) }

// A step's entry and the sightings below it, or nothing if it has none.
fn World.entry_lines(self, before: Step, step: Step) -> List<Text> {
  var uncertain = List<Text>(), settled = 0
  for at, (line, seen) in @numbered() {
    match (before.standing[at], step.standing[at]) {
      (some(_), none) => uncertain.push(@own_line(line, seen))
      (none, some(_)) if not step.title.starts_with("sighting") => settled += 1
      else => {}
    }
  }

  (had, have) = (before.list(), step.list())
  var parts = have.filter(bird => not had.has(bird)).map(bird => "+{@shown(bird)}")
    + had.filter(bird => not have.has(bird)).map(bird => "-{@shown(bird)}")
  if uncertain.size > 0 { parts.push("{uncertain.size} uncertain") }
  if settled > 0 { parts.push("{settled} settled") }
  if parts.is_empty() { return [] }
  ["  {step.year}-07-01 {step.title}: {parts.join("; ")} = {have.size}"] + uncertain
}

// The history's section, and then the list as it ends if there's an `until`.
pub fn history_lines(world: World, since: Year?, until: Year?) -> (List<Text>, List<Text>) {
  steps = world.steps()
  first = steps.count(step => step.year < (since else 2000))
  end = steps.count(step => step.year <= (until else 2003))
  chosen = List.filled_by(end - first, at => (steps[first + at - 1], steps[first + at]))
  changes = ["sighting", "split", "lump", "rename"].map(kind => {
    net = chosen
      .filter(((_, step)) => step.title.starts_with(kind))
      .sum(((before, step)) => step.list().size - before.list().size)
    "{kind}s {if net < 0 { "-" } else { "+" }}{net.abs()}"
  })

  ends = (since.map(year => " since {year}-07-01") else "")
    + (until.map(year => " until {year}-07-01") else "")
  (had, have) = (steps[first - 1].list(), steps[end - 1].list())
  heading = "History{ends}: {had.size} species before, {have.size} after ({changes.join(", ")})."
  lines = [heading] + chosen.flat_map(((before, step)) => world.entry_lines(before, step))
  last = until else return (lines, [])
  (
    lines,
    ["", "Life list on {last}-07-01 ({have.size})"] + have.map(bird => "  {world.shown(bird)}"),
  )
}
