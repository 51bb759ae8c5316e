// Whole runs that show which species a name is taken for.
import server/scenarios { read_file }
import /src/main { printed_for, with_tool, wren_split }

test "a name or a place matches when its apostrophe curls the other way" with scenarios {
  revision_rows = "2010-07-01,split,'Elepaio,Oahu Elepaio;Kauai Elepaio,yes"
  range_rows = "Oahu Elepaio,O'ahu\nKauai Elepaio,Kaua'i"
  with_tool(() => {
    _ = printed_for("2001-05-01,‘Elepaio,O‘ahu", revision_rows, range_rows)
    expect read_file("out/checklists.csv") is some(text)
      and text.lines()[1].starts_with("2001-05-01,Oahu Elepaio,O‘ahu,‘Elepaio,changed,")
  })
}

test "invisible marks don't make another species or place" with scenarios {
  sightings = """
    2020-01-04,Merlin,US/Oregon
    2020-01-05,Merlin\u{200e},US/Oregon
    2020-01-06,Mer\u{ad}lin\u{200b} (male),US/Oregon
    1999-01-09,\u{feff}Canada Goose,US/Oregon
    1999-07-19,Winter Wren,Canada/Alberta
    """
  revision_rows = "2004-07-01,split,Canada Goose,Canada Goose; Cackling Goose,no\n{wren_split}"
  range_rows = "Winter Wren,Canada/Alberta\nPacific Wren,Canada/Alberta\u{200e}"
  with_tool(() => {
    expect printed_for(sightings, revision_rows, range_rows) == [
      "Life list: 3 species as recorded, 1 now (0 gained, 2 lost).",
      "5 sightings: 3 unchanged, 0 changed, 2 ambiguous.",
    ]
    expect read_file("out/checklists.csv") is some(text)
      and text.lines()[2] == "2020-01-05,Merlin\u{200e},US/Oregon,Merlin\u{200e},unchanged,,"
  })
}

test "a guess doesn't count" with scenarios {
  sightings = """
    2015-05-09,Merlin?,US/Maine
    2015-05-09,? Merlin,US/Maine
    2015-05-09,Greater or Lesser Scaup,US/Maine
    2015-05-09,Scaup (OR Teal),US/Maine
    2015-05-09,Orchard Oriole,US/Maine
    2016-04-02,California Condor,US/California
    """
  with_tool(() => {
    expect printed_for(sightings) == [
      "Life list: 2 species as recorded, 2 now (0 gained, 0 lost).",
      "6 sightings: 2 unchanged, 0 changed, 4 ambiguous.",
    ]
  })
}

test "a subspecies counts as its species" with scenarios {
  sightings = """
    2015-01-03,Dark-eyed (Slate-colored) Junco,US/Maine
    2015-02-07,Dark-eyed Junco,US/Maine
    2015-03-14,Dark-eyed Junco (Oregon),US/Oregon
    2015-03-15,dark-eyed(Oregon (shufeldti))junco (male),US/Oregon
    """
  with_tool(() => {
    expect printed_for(sightings) == [
      "Life list: 1 species as recorded, 1 now (0 gained, 0 lost).",
      "4 sightings: 4 unchanged, 0 changed, 0 ambiguous.",
    ]
    expect read_file("out/report.txt") is some(text)
      and text.ends_with("Life list (1)\n  Dark-eyed Junco  2015-01-03  US/Maine\n")
  })
}

test "a subspecies goes through its species' revisions, where only location decides"
    with scenarios {
  sightings = """
    1999-01-09,Winter Wren (Pacific),US/Oregon
    2003-02-22,Winter Wren (Pacific),US/Maine
    2008-07-19,Winter Wren (Pacific),Canada/Alberta
    2008-07-19,Gray Jay (Rocky Mts.),Canada/Alberta
    2020-06-01,Gray Jay (Pacific),US/Oregon
    """
  split = "2010-07-01: Winter Wren was split into Winter Wren and Pacific Wren;"
  rename = "2018-07-01: Gray Jay was renamed Canada Jay."
  with_tool(() => {
    expect printed_for(sightings) == [
      "Life list: 2 species as recorded, 3 now (2 gained, 1 lost).",
      "5 sightings: 1 unchanged, 3 changed, 1 ambiguous.",
    ]
    expect read_file("out/checklists.csv") == """
      date,species,location,original_species,migration,candidates,reason
      1999-01-09,Pacific Wren,US/Oregon,Winter Wren (Pacific),changed,,{split} only Pacific Wren occurs here.
      2003-02-22,Winter Wren (Pacific),US/Maine,Winter Wren (Pacific),unchanged,,{split} only Winter Wren occurs here.
      2008-07-19,Pacific Wren / Winter Wren,Canada/Alberta,Winter Wren (Pacific),ambiguous,Pacific Wren; Winter Wren,{split} Winter Wren and Pacific Wren occur here.
      2008-07-19,Canada Jay,Canada/Alberta,Gray Jay (Rocky Mts.),changed,,{rename}
      2020-06-01,Canada Jay,US/Oregon,Gray Jay (Pacific),changed,,{rename}

      """

    // Only the uncertain sighting's own line has the brackets.
    expect read_file("out/report.txt") is some(text)
      and text.lines().filter(line => line.contains("(Pacific)") or line.contains("(Rocky"))
        == ["    line 4: Winter Wren (Pacific), 2008-07-19, Canada/Alberta"]
  })
}

test "a name is taken whole if a revision has the whole of it" with scenarios {
  sightings = """
    2015-05-09,yellow-rumped warbler (myrtle),US/Maine
    2015-06-01,Yellow-rumped Warbler (Audubon's),US/Oregon
    2015-06-02,Yellow-rumped Warbler,US/Oregon
    """
  rename = "2024-07-01,rename,Yellow-rumped Warbler (Myrtle),Myrtle Warbler,"
  with_tool(() => {
    expect printed_for(sightings, rename, range_rows: "") == [
      "Life list: 2 species as recorded, 2 now (1 gained, 1 lost).",
      "3 sightings: 2 unchanged, 1 changed, 0 ambiguous.",
    ]
  })
}

test "a name is taken whole if it's doubtful, its brackets don't pair up or nothing would be left"
    with scenarios {
  sightings = """
    2015-05-09,Merlin,US/Maine
    2015-05-09,Merlin (Taiga,US/Maine
    2015-05-09,(Taiga),US/Maine
    2015-05-09,Brewster's Warbler (hybrid),US/Maine
    2015-06-01,Red-tailed Hawk (calurus/alascensis),US/Oregon
    1999-01-09,Winter Wren (Pacific?),US/Oregon
    """
  with_tool(() => {
    expect printed_for(sightings) == [
      "Life list: 3 species as recorded, 3 now (0 gained, 0 lost).",
      "6 sightings: 3 unchanged, 0 changed, 3 ambiguous.",
    ]
  })
}
