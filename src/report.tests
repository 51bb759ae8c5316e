import ./helpers { day, east_west, lump, migrate_file }
import ./history { Period }

fn report_on(rows: Str) -> Text { written_for(rows, none).text }

fn written_for(rows: Str, period: Period?) -> Report {
  revisions = [east_west(), lump("2020-07-01", ["A", "B"], "A")]
  migrated = migrate_file("date,species,location\n{rows}", revisions)
  whole = replay.entries(migrated.table, migrated.sightings)
  write(migrated.sightings, Map(), period.map(chosen => History.of(whole, chosen)))
}

test "the report lists what was gained, lost and left uncertain" {
  rows = """
    2003-01-01,Old,w/Coast
    2002-01-01,Old,w/Hills
    2005-01-01,Old,x
    2004-01-01,Old,y
    2006-01-01,Old,
    2008-01-01,A,e
    2007-01-01,B,
    """
  expect report_on(rows) == """
    Life list: 3 species as recorded, 2 now (1 gained, 2 lost).
    7 sightings: 1 unchanged, 3 changed, 3 ambiguous.

    Gained (1)
      West
        2 sightings recorded as Old

    Lost (2)
      B
        1 sighting now A
      Old
        2 sightings now West
        3 sightings now uncertain: East or West

    Left uncertain (1)
      East or West (East would be new)
        line 5: Old, 2004-01-01, y
        line 4: Old, 2005-01-01, x
          2010-07-01: Old was split into West and East; none of them is listed for this location.
        line 6: Old, 2006-01-01, no location
          2010-07-01: Old was split into West and East; the sighting has no location.

    Life list (2)
      A     2007-01-01
      West  2002-01-01  w/Hills

    """
}

test "the report says whether settling a sighting could add a species" {
  expect report_on("2001-01-01,Old,x").contains("East or West (none on your list yet)")
  expect report_on("2001-01-01,Old,x\n2001-01-01,Old,w\n2001-01-01,Old,e")
    .contains("East or West (all on your list already)")
}

test "a name that isn't one species is left uncertain" {
  text = report_on("2001-01-01,gull sp.,w")
  expect text.starts_with("Life list: 0 species as recorded, 0 now (0 gained, 0 lost).")
  expect text.contains("  gull sp. (not one species)\n    line 2: gull sp., 2001-01-01, w\n")
}

test "a name that isn't one species doesn't count, even with brackets or without spaces" {
  name =
    each("hawk (Buteo sp.)", "gull sp.?", "Empidonax spp", "Mallard×Gadwall", "Warbler (hybrid)")
  expect report_on("2001-01-01,{name},w").starts_with("Life list: 0 species as recorded, 0 now")
}

test "no sightings make an empty report" {
  expect report_on("").ends_with("Gained (0)\n\nLost (0)\n\nLeft uncertain (0)\n\nLife list (0)\n")
}

test "a line break in a cell can't forge a line" {
  expect report_on("2001-01-01,\"Jay\nFake\",w").contains("Life list (1)\n  Jay\u{fffd}Fake ")
}

test "the history comes first, with the sightings made uncertain and the list as it ends" {
  rows = """
    2005-01-01,Old (male),x
    2004-01-01,Old,
    2003-01-01,Old,w
    2003-01-01,jay,w
    2007-01-01,B,
    """
  written = written_for(rows, Period { since: day("2010-01-01"), until: day("2015-12-31") })
  sections = """
    History since 2010-01-01 until 2015-12-31: 3 species before, 3 after (sightings +0, splits +0, lumps +0, renames +0).
      2010-07-01 split of Old: +West; -Old; 2 uncertain = 3
        line 2: Old (male), 2005-01-01, x
        line 3: Old, 2004-01-01, no location

    Life list on 2015-12-31 (3)
      B
      jay
      West
    """
  expect written.text == report_on(rows).replace("\nGained", "\n{sections}\n\nGained")
  expect written.history.lines() == sections.lines()[..2]
}

test "without --until, the gains follow the history" {
  written = written_for("2001-01-01,Jay,w", Period { since: day("2000-01-01"), until: none })
  expect written.text.starts_with("{written.summary}\n{written.history}\nGained (0)\n")
}

test "the history's numbers are plain digits, and a name can't forge a line in it" {
  rows = List.filled_by(1000, at => "2001-01-01,Bird {at},w\n2001-01-01,Old,x\n").join("")
    + "2011-01-01,\"Jay\nFake\",w"
  expect written_for(rows, Period { since: day("2002-01-01"), until: none }).history.lines() == [
    "History since 2002-01-01: 1001 species before, 1001 after (sightings +1, splits -1, lumps +0, renames +0).",
    "  2010-07-01 split of Old: -Old; 1000 uncertain = 1000",
    "  2011-01-01 sighting on line 2002: +Jay\u{fffd}Fake = 1001",
  ]
}
