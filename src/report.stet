// The report of species gained, lost and left uncertain.
import printf
import unicode
import ./history { History }
import ./life_list { LifeLists }
import ./migration { Migrated, Sighting }
import ./names
import ./ranges { FirstLines }
import ./reasons
import ./replay { Cause, Entry, Kind }
import ./splits { Species }

// The summary begins the text. The history and then the warning are printed after it, and each is
// empty if there's none.
pub data Report { summary: Text, history: Text, warning: Text, text: Text }

type Group = List<read Migrated>

// The sightings, arranged in the ways that the sections need.
type Index {
  by_recorded: Map<Species, Group> = Map(),
  by_settled: Map<Species, Group> = Map(),
  by_candidates: Map<List<Species>, Group> = Map(),
}

// Each group is in order of date.
fn Index.of(sightings: [Migrated]) -> Index {
  var index = Index {}, order = List.filled_by(sightings.size, at => at)
  order.sort_by(at => sightings[at].sighting.date)
  for at in order {
    migrated = sightings[at]
    index.by_recorded.get_or_insert(migrated.sighting.species, []).push(migrated)
    if life_list.settled_species(migrated) is some(species) {
      index.by_settled.get_or_insert(species, []).push(migrated)
    } else {
      index.by_candidates.get_or_insert(migrated.outcome.candidates, []).push(migrated)
    }
  }

  index
}

pub fn write(sightings: [Migrated], unused_ranges: FirstLines, history: History? = none) -> Report {
  claim result.summary == summarize(sightings, LifeLists.of(sightings))
  claim result.text.starts_with(result.summary)
  claim result.warning
    == if unused_ranges.is_empty() {
      ""
    } else {
      "Range names in no revision: {unused_ranges.size} (see report.txt).\n"
    }

  lists = LifeLists.of(sightings)
  index = Index.of(sightings)
  summary = summarize(sightings, lists)
  var sections: List<Text> = [
    section("Gained", lists.gained().map(species => gain(species, index.by_settled[species]))),
    section("Lost", lists.lost().map(species => loss(species, index.by_recorded[species]))),
    section("Left uncertain", index.by_candidates.keys()
      .sorted()
      .map(candidates => { doubt(candidates, index.by_candidates[candidates], lists) })),
    section("Life list", life_list_lines(sightings)),
  ]

  var warning = ""
  if not unused_ranges.is_empty() {
    title = "Range names in no revision"
    warning = "{title}: {unused_ranges.size} (see report.txt).\n"
    sections.push(section(title, unused_ranges.map((name, line) => ["line {line}: {name}"])))
  }

  var printed = ""
  if history is some(asked_for) {
    printed = history_text(asked_for)
    sections = history_sections(asked_for, sightings) + sections
  }

  Report { summary, history: printed, warning, text: "{summary}\n{sections.join("\n")}" }
}

// Whether the text begins as a report does.
pub fn looks_written(text: Str) -> Bool {
  (first_line, _) = text.cut('\n')
  first_line.starts_with("Life list: ") and first_line.contains(" species as recorded, ")
}

fn summarize(sightings: [Migrated], lists: LifeLists) -> Text {
  spec had = lists.before.size
  spec have = lists.after.size
  spec gained = lists.gained().size
  spec lost = lists.lost().size
  spec unchanged = sightings.count(each => life_list.status(each) is :unchanged)
  spec changed = sightings.count(each => life_list.status(each) is :changed)
  spec ambiguous = sightings.count(each => life_list.status(each) is :ambiguous)
  claim result
    == "Life list: {had} species as recorded, {have} now ({gained} gained, {lost} lost).\n"
      + "{count_of(sightings.size)}: {unchanged} unchanged, {changed} changed, {ambiguous} ambiguous.\n"

  // The harm: the numbers never leave a species or a sighting unaccounted for.
  claim had + gained - lost == have
  claim unchanged + changed + ambiguous == sightings.size

  statuses = life_list.Status.all.map(status => {
    "{sightings.count(each => life_list.status(each) == status)} {status.name}"
  })

  sizes = "{lists.before.size} species as recorded, {lists.after.size} now"
  changes = "{lists.gained().size} gained, {lists.lost().size} lost"
  "Life list: {sizes} ({changes}).\n{count_of(sightings.size)}: {statuses.join(", ")}.\n"
}

// Each entry is a list of lines.
fn section(title: Str, entries: [List<Text>]) -> Text {
  indented_below("{title} ({entries.size})", entries)
}

fn indented_below(heading: Str, entries: [List<Text>]) -> Text {
  var text = "{heading}\n"
  for entry in entries {
    for line in entry { text.add("  {printf.replace_control_chars(line)}\n") }
  }

  text
}

fn wording(cause: Cause) -> Text {
  match cause {
    :sighting(line) => "sighting on line {line}"
    :split(parent) => "split of {parent}"
    :lump(species) => "lump into {species}"
    :rename(old_name) => "rename of {old_name}"
  }
}

fn history_text(history: History) -> Text {
  indented_below(history_heading(history), history.entries.map(entry => [entry_line(entry)]))
}

fn history_sections(history: History, sightings: [Migrated]) -> List<Text> {
  entries = history.entries.map(entry => {
    [entry_line(entry)] + entry.effect.uncertain.map(at => sighting_line(sightings[at].sighting))
  })

  var sections: List<Text> = [indented_below(history_heading(history), entries)]
  if history.period.until is some(day) {
    listed = in_list_order(history.after.keys())
    sections.push(section("Life list on {day}", listed.map(species => [species])))
  }

  sections
}

fn history_heading(history: History) -> Text {
  var title = "History"
  if history.period.since is some(day) { title.add(" since {day}") }
  if history.period.until is some(day) { title.add(" until {day}") }

  changes = Kind.all.map(kind => {
    net = history.net_change(kind)
    "{kind.name}s {if net < 0 { "" } else { "+" }}{net}"
  })

  sizes = "{history.before.size} species before, {history.after.size} after"
  "{title}: {sizes} ({changes.join(", ")})."
}

fn entry_line(entry: Entry) -> Text {
  effect = entry.effect
  var parts = in_list_order(effect.added).map(species => "+{species}")
    + in_list_order(effect.removed).map(species => "-{species}")
  if not effect.uncertain.is_empty() { parts.push("{effect.uncertain.size} uncertain") }
  if not effect.settled.is_empty() { parts.push("{effect.settled.size} settled") }
  "{entry.date} {wording(entry.cause)}: {parts.join("; ")} = {entry.count}"
}

fn gain(species: Species, group: Group) -> List<Text> {
  var counts = Map<Species, Int>()
  for migrated in group { counts.increment(migrated.sighting.species) }
  [species] + counts.map((recorded, count) => "  {count_of(count)} recorded as {recorded}")
}

fn loss(species: Species, group: Group) -> List<Text> {
  var counts = Map<List<Species>, Int>()
  for migrated in group { counts.increment(migrated.outcome.candidates) }
  [species] + counts.map((candidates, count) => {
    state = if candidates.size == 1 { "now" } else { "now uncertain:" }
    "  {count_of(count)} {state} {reasons.join(candidates, "or")}"
  })
}

// Sightings that have the same reasons are listed together, above those reasons.
fn doubt(candidates: [Species], group: Group, lists: LifeLists) -> List<Text> {
  var by_reasons = Map<List<Text>, List<Text>>()
  for migrated in group {
    by_reasons.get_or_insert(reasons.explain(migrated), []).push(sighting_line(migrated.sighting))
  }

  var lines: List<Text> = ["{reasons.join(candidates, "or")} ({prospect(candidates, lists)})"]
  for sentences, sighting_lines in by_reasons {
    lines.extend(sighting_lines)
    for sentence in sentences { lines.push("    {sentence}") }
  }

  lines
}

fn sighting_line(sighting: Sighting) -> Text {
  place = if sighting.location is none { "no location" } else { sighting.source.location[..] }
  name = sighting.source.full_name else sighting.species
  "  line {sighting.source.line}: {name}, {sighting.date}, {place}"
}

// Says whether it's worth digging out the photographs.
fn prospect(candidates: [Species], lists: LifeLists) -> Text {
  if candidates.size == 1 { return "not one species" }
  missing = candidates.filter(candidate => not lists.after.has(candidate))
  if missing.is_empty() { return "all on your list already" }
  if missing.size == candidates.size { return "none on your list yet" }
  "{reasons.join(missing, "or")} would be new"
}

fn life_list_lines(sightings: [Migrated]) -> List<List<Text>> {
  firsts = life_list.first_sightings(sightings)
  rows: List<List<Text>> = in_list_order(firsts.keys()).map(species => {
    first = firsts[species]
    [species, "{first.date}", first.source.location]
  })

  unicode.format_table(rows, []).lines().map(line => [copy line])
}

fn in_list_order(listed: [Species]) -> List<Species> {
  listed.sorted_by(species => names.key(species))
}

fn count_of(sightings: Int) -> Text { sightings.with_noun("sighting", "sightings") }
