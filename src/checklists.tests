import csv
import ./helpers { daughter, marks, migrate_file, mistakes_in, split }

fn updated(text: Str) -> Text {
  revision = split("2010-07-01", "Old", [daughter("New", ["w"]), daughter("Old", ["e"])])
  migrated = migrate_file(text, [revision])
  write(migrated.layout, migrated.sightings)
}

test "each sighting keeps its place, its cells and its name, even if it's a repeat" {
  text = """
    Species,date,location,notes
    old ,2001-01-01,W/Bend,"sang, ""loudly""!"
    Old,2001-01-01,,
    OLD,2001-01-01,e,
    Jay,2000-01-01,w,
    Jay,2000-01-01,w,
    """
  why = "2010-07-01: Old was split into New and Old;"
  expect updated(text).lines() == [
    "Species,date,location,notes,original_species,migration,candidates,reason",
    "New,2001-01-01,W/Bend,\"sang, \"\"loudly\"\"!\",old ,changed,,{why} only New occurs here.",
    "New / Old,2001-01-01,,,Old,ambiguous,New; Old,{why} the sighting has no location.",
    "OLD,2001-01-01,e,,OLD,unchanged,,{why} only Old occurs here.",
    "Jay,2000-01-01,w,,Jay,unchanged,,",
    "Jay,2000-01-01,w,,Jay,unchanged,,",
  ]
}

test "named_on says which sense of a name is meant" {
  text = "date,species,location,named_on\n2001-01-01,Old,w,2020-01-01\n2020-01-01,Old,w,2001-01-01"
  expect csv.rows(updated(text), ',').map(row => row[0..2].join(" "))
    == ["date species", "2001-01-01 Old", "2020-01-01 New"]
}

fn species_read_from(name: Str) -> Text {
  var spellings = Spellings.new()
  read("date,species,location\n2001-01-01,{name},w", Set(), edit spellings).sightings[0].species
}

// Rubs out one innermost pair of brackets at a time.
fn slow_species_of(name: Str) -> Text {
  var rest = copy name
  while rest.find(')') is some(close) and rest[..close].find_last('(') is some(open) {
    rest = "{rest[..open]} {rest[close + 1..]}"
  }

  is_whole = rest == name or rest.has('(') or rest.has(')') or rest.is_blank()
  if is_whole { copy name.trim() } else { rest.words().list().join(" ") }
}

test "every short name with brackets is read as the words outside them, or else whole" {
  var written: List<Text> = [""]
  for _ in 0..7 {
    written = written.flat_map(start => ["a", " ", "(", ")"].map(next => "{start}{next}"))
    for name in written.filter(name => not name.is_blank()) {
      expect species_read_from(name) == slow_species_of(name)
    }
  }
}

test "doubt in any part of a name keeps it whole" {
  doubt = each("a/b", "a;b", "a×b", "a?", "sp.", "spp", "a x b", "hybrid", "a or b")
  name = each("Jay ({doubt})", "Jay (a ({doubt}))", "({doubt})Jay", "{doubt} (Jay)")
  expect species_read_from(name) == name
}

fn check_note(note: Str) {
  var writer = csv.Writer.for_programs(',')
  writer.write_row(["date", "species", "location", "notes"])
  writer.write_row(["2001-01-01", "Old", "w", note])
  text = writer.take_text()

  breaks = ['\n', '\r']
  first = note.char_list().first_where(c => breaks.has(c) or not (c.is_space() or marks.has(c)))
  if note.char_list().any(c => breaks.has(c)) and first is some(',' | '\n' | '\r') {
    expect mistakes_in(() => updated(text)) is [only] and only.starts_with("2: write the cell out")
  } else {
    rows = csv.rows(updated(text), ',')
    expect rows.size == 2 and rows[1][3] == note
  }
}

test "any note is copied exactly, unless it's what ditto marks would make" (note: Text) {
  check_note(note)
}

test "every short note of commas, quotes and line breaks is copied, or refused as a ditto mark" {
  var notes: List<Text> = [""]
  for _ in 0..4 {
    notes = notes.flat_map(start => "a \t\u{200e},\"\n\r".char_list().map(next => "{start}{next}"))
    for note in notes { check_note(note) }
  }
}

test "a malformed sighting is refused, not dropped" {
  text = "date,species,location,named_on\n2001-01-01, ,w,\n2001-01-01,Jay,w/,\n2001-01-01,Jay,w,x"
  expect mistakes_in(() => updated(text)) == [
    "2: species is blank",
    "3: location \"w/\" has a blank part",
    "4: named_on \"x\" isn't a date such as 2010-07-31",
  ]
}

test "the output's own columns are refused" {
  expect mistakes_in(() => updated(updated("date,species,location")))
    == ["1: this file is already migrated, so use the original"]
  expect mistakes_in(() => updated("date,species,location,Reason"))
    == ["1: rename the column reason, which the output needs"]
}

test "a mark doesn't hide a doubt, or stand for the words outside brackets" {
  mark = each(marks)
  expect species_read_from("hawk (Buteo s{mark}p.)") == "hawk (Buteo sp.)"
  expect species_read_from("{mark} (Taiga)") == "(Taiga)"
}

test "a name or a place with only marks is blank" {
  blank = "{each(marks)} \u{200b}"
  text = "date,species,location\n2001-01-01,{blank},w\n2001-01-01,Jay,w/{blank}"
  expect mistakes_in(() => updated(text))
    == ["2: species is blank", "3: location \"w/{blank}\" has a blank part"]
  expect updated("date,species,location\n,{blank},\n2001-01-01,Old,{blank}").lines() is [_, row]
    and row.ends_with("the sighting has no location.")
}
