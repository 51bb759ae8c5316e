import ./checklists
import ./helpers { daughter, lump, split }

fn report_on(rows: Str) -> Text {
  var spellings = names.Spellings.new()
  revisions = [
    split("2010-07-01", "Old", [daughter("West", ["w"]), daughter("East", ["e"])]),
    lump("2020-07-01", ["A", "B"], "A"),
  ]
  recorded = checklists.read("date,species,location\n{rows}", Set(), edit spellings)
  write(migration.migrate(revisions.map(each => Frozen.of(each)), recorded.sightings), Map()).text
}

test "the report lists what was gained, lost and left uncertain" {
  rows = """
    2003-01-01,Old,w/Coast
    2002-01-01,Old,w/Hills
    2005-01-01,Old,x
    2004-01-01,Old,y
    2006-01-01,Old,
    2008-01-01,A,e
    2007-01-01,B,
    """
  expect report_on(rows) == """
    Life list: 3 species as recorded, 2 now (1 gained, 2 lost).
    7 sightings: 1 unchanged, 3 changed, 3 ambiguous.

    Gained (1)
      West
        2 sightings recorded as Old

    Lost (2)
      B
        1 sighting now A
      Old
        2 sightings now West
        3 sightings now uncertain: East or West

    Left uncertain (1)
      East or West (East would be new)
        line 5: Old, 2004-01-01, y
        line 4: Old, 2005-01-01, x
          2010-07-01: Old was split into West and East; none of them is listed for this location.
        line 6: Old, 2006-01-01, no location
          2010-07-01: Old was split into West and East; the sighting has no location.

    Life list (2)
      A     2007-01-01
      West  2002-01-01  w/Hills

    """
}

test "it says whether settling a sighting could add a species" {
  expect report_on("2001-01-01,Old,x").contains("East or West (none on your list yet)")
  expect report_on("2001-01-01,Old,x\n2001-01-01,Old,w\n2001-01-01,Old,e")
    .contains("East or West (all on your list already)")
}

test "a name that isn't one species is left uncertain" {
  text = report_on("2001-01-01,gull sp.,w")
  expect text.starts_with("Life list: 0 species as recorded, 0 now (0 gained, 0 lost).")
  expect text.contains("  gull sp. (not one species)\n    line 2: gull sp., 2001-01-01, w\n")
}

test "nor does it count when it's written with brackets or without spaces" {
  name =
    each("hawk (Buteo sp.)", "gull sp.?", "Empidonax spp", "Mallard×Gadwall", "Warbler (hybrid)")
  expect report_on("2001-01-01,{name},w").starts_with("Life list: 0 species as recorded, 0 now")
}

test "no sightings make an empty report" {
  expect report_on("").ends_with("Gained (0)\n\nLost (0)\n\nLeft uncertain (0)\n\nLife list (0)\n")
}

test "a line break in a cell can't forge a line" {
  expect report_on("2001-01-01,\"Jay\nFake\",w").contains("Life list (1)\n  Jay\u{fffd}Fake ")
}
