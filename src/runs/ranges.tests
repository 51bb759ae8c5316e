// Whole runs that show how the range table is used.
import server/scenarios { CommandResult, read_file, run_command }
import /src/main { command, printed_for, with_tool, wren_revisions, wren_split, write_inputs }

// A species that was later renamed or split.

test "a renamed species occurs where its old name or its new one is listed" with scenarios {
  sightings = """
    1999-07-19,Winter Wren,Canada/Alberta,"heard only,
    at dusk,"
    1999-08-02,Winter Wren,US/Oregon,"\"\""
    1999-09-11,Winter Wren,Canada/Yukon,", then seen"
    """
  revision_rows = "{wren_split}\n2020-07-01,rename,Pacific Wren,Western Wren,"
  range_rows = """
    Winter Wren,Canada/Alberta
    Pacific Wren,US/Oregon
    Western Wren,Canada/Alberta
    Western Wren,Canada/Yukon
    """
  header = "date,species,location,notes"
  with_tool(() => {
    expect printed_for(sightings, revision_rows, range_rows, header: header) == [
      "Life list: 1 species as recorded, 1 now (1 gained, 1 lost).",
      "3 sightings: 0 unchanged, 2 changed, 1 ambiguous.",
    ]
    expect read_file("out/checklists.csv") is some(text)
      and text.contains("; Winter Wren and Pacific Wren occur here.")
  })
}

test "a split species with rows occurs where any of its species is, even if another has no range"
    with scenarios {
  sightings = "1999-07-19,Winter Wren,Canada/Alberta\n1999-08-02,Winter Wren,US/Maine"
  revision_rows = "{wren_split}\n2020-07-01,split,Pacific Wren,Coast Wren; Mountain Wren,yes"
  range_rows = """
    Winter Wren,Canada/Alberta
    Winter Wren,US/Maine
    Pacific Wren,US/Oregon
    Mountain Wren,Canada/Alberta
    """
  with_tool(() => {
    expect printed_for(sightings, revision_rows, range_rows) == [
      "Life list: 1 species as recorded, 1 now (0 gained, 0 lost).",
      "2 sightings: 1 unchanged, 0 changed, 1 ambiguous.",
    ]
  })
}

test "the rows of a name that a split kept are only the smaller species'" with scenarios {
  revision_rows = """
    2000-07-01,split,Old,A;B,yes
    2010-07-01,split,A,A;C,yes
    """
  with_tool(() => {
    expect printed_for("1995-05-01,Old,East", revision_rows, "A,West\nB,East") == [
      "Life list: 1 species as recorded, 0 now (0 gained, 1 lost).",
      "1 sighting: 0 unchanged, 0 changed, 1 ambiguous.",
    ]
  })
}

// A species that was later lumped.

test "a later lump's range doesn't settle an earlier split" with scenarios {
  sightings = """
    1990-05-01,Old,North
    1990-05-01,Old,West
    1990-05-01,Old,East
    """
  revision_rows = """
    2000-07-01,split,Old,A;B,yes
    2010-07-01,lump,A;C,A,
    """
  split = "2000-07-01: Old was split into A and B;"
  lump = "2010-07-01: A and C were lumped as A."
  with_tool(() => {
    _ = printed_for(sightings, revision_rows, "A,West\nA,North\nB,East\nC,North\n")
    expect read_file("out/checklists.csv") == """
      date,species,location,original_species,migration,candidates,reason
      1990-05-01,A / B,North,Old,ambiguous,A; B,{split} A may be listed here only because of a later lump. {lump}
      1990-05-01,A,West,Old,changed,,{split} only A occurs here. {lump}
      1990-05-01,B,East,Old,changed,,{split} only B occurs here.

      """
  })
}

test "another bird that's given a lumped name doesn't settle an earlier split" with scenarios {
  revision_rows = """
    2000-07-01,split,Old,A;B,yes
    2010-07-01,lump,A;C,D,
    2020-07-01,split,Other,A;E,yes
    """

  // C doesn't account for D in West, so the first A lived there, beside B.
  range_rows = "A,Asia\nB,West\nC,North\nD,West\nD,North\n"
  with_tool(() => {
    _ = printed_for("1990-05-01,Old,West\n", revision_rows, range_rows)
    expect read_file("out/checklists.csv") == """
      date,species,location,original_species,migration,candidates,reason
      1990-05-01,B / D,West,Old,ambiguous,B; D,2000-07-01: Old was split into A and B; A and B occur here. 2010-07-01: A and C were lumped as D.

      """
  })
}

test "a rename into a name that's in use is a lump, and hands back no range" with scenarios {
  sightings = "1995-05-01,Old,West\n1995-05-01,Old,North"
  revision_rows = """
    1990-07-01,rename,E,D,
    2000-07-01,split,Old,A;B,yes
    2010-07-01,rename,A,D,
    """
  with_tool(() => {
    expect printed_for(sightings, revision_rows, "A,North\nB,West\nD,West") == [
      "Life list: 1 species as recorded, 2 now (2 gained, 1 lost).",
      "2 sightings: 0 unchanged, 2 changed, 0 ambiguous.",
    ]
  })
}

test "a split stays undecided where only a lump that kept a species' new name is listed"
    with scenarios {
  sightings = "1995-05-01,Old,North\n1995-05-01,Old,East\n1995-05-01,Old,West"
  revision_rows = """
    2000-07-01,split,Old,A;B,yes
    2010-07-01,rename,A,D,
    2015-07-01,lump,D;E,D,
    """
  with_tool(() => {
    expect printed_for(sightings, revision_rows, "A,West\nB,North\nB,East\nD,North") == [
      "Life list: 1 species as recorded, 2 now (2 gained, 1 lost).",
      "3 sightings: 0 unchanged, 2 changed, 1 ambiguous.",
    ]
  })
}

test "a lump that kept a name and is split back doesn't unsettle an earlier split" with scenarios {
  revision_rows = """
    2000-01-01,split,Old,A;B,yes
    2010-01-01,lump,A;C,A,
    2020-01-01,split,A,A;C,yes
    """
  with_tool(() => {
    expect printed_for("1990-05-01,Old,East", revision_rows, "A,West\nB,East\nC,East") == [
      "Life list: 1 species as recorded, 1 now (1 gained, 1 lost).",
      "1 sighting: 0 unchanged, 1 changed, 0 ambiguous.",
    ]
  })
}

test "a lump has its old boundary after it went into another, and both were split back"
    with scenarios {
  sightings = "1995-05-01,Old,East\n1996-05-01,Old,West"
  revision_rows = """
    2000-07-01,split,Old,A;B,yes
    2005-07-01,lump,A;C,D,
    2010-07-01,lump,D;E,F,
    2015-07-01,split,F,D;E,yes
    2020-07-01,split,D,A;C,yes
    """
  with_tool(() => {
    write_inputs(sightings, revision_rows, "A,West\nB,East\nC,East\nE,North")
    expect run_command("{command} --list life.csv") == CommandResult {
      stdout: """
        Life list: 1 species as recorded, 2 now (2 gained, 1 lost).
        2 sightings: 0 unchanged, 2 changed, 0 ambiguous.
        Wrote checklists.csv and report.txt in out
        Wrote 2 species in life.csv (latest: A, 1996-05-01)

        """,
    }
  })
}

// Names that are in no revision.

test "a misspelled range row is reported once, and changes no sighting" with scenarios {
  range_rows = """
    Winter Wren,US/Maine
    Winter Wren,Canada/Alberta
    Pacific Wren,US/Oregon
    Pacifc Wren,Canada/Alberta
    pacifc  wren,Canada/Yukon
    """
  with_tool(() => {
    expect printed_for("2008-07-19,Winter Wren,Canada/Alberta", wren_revisions, range_rows) == [
      "Life list: 1 species as recorded, 1 now (0 gained, 0 lost).",
      "1 sighting: 1 unchanged, 0 changed, 0 ambiguous.",
      "Range names in no revision: 1 (see report.txt).",
    ]
    expect read_file("out/report.txt") is some(text)
      and text.ends_with("Alberta\n\nRange names in no revision (1)\n  line 5: Pacifc Wren\n")
  })
}

test "a range name is taken whole, and is reported even if it was seen" with scenarios {
  sightings = "1999-01-09,Winter Wren,US/Oregon\n2015-05-09,Merlin,US/Maine"
  range_rows = """
    winter wren,US/Maine
    Pacific Wren (pacificus),US/Oregon
    Gray Jay,Canada
    Canada Jay,Canada
    Merlin,US
    """
  with_tool(() => {
    expect printed_for(sightings, wren_revisions, range_rows) == [
      "Life list: 2 species as recorded, 1 now (0 gained, 1 lost).",
      "2 sightings: 1 unchanged, 0 changed, 1 ambiguous.",
      "Range names in no revision: 2 (see report.txt).",
    ]
    expect read_file("out/report.txt") is some(text)
      and text.ends_with("(2)\n  line 3: Pacific Wren (pacificus)\n  line 6: Merlin\n")
  })
}

test "unused range names are counted in plain digits, and can't forge a line" with scenarios {
  range_rows = List.filled_by(999, at => "Bird {at},US\n").join("") + "\n\" Jay\nFake \",US"
  with_tool(() => {
    expect printed_for("", wren_revisions, range_rows).last()
      == "Range names in no revision: 1000 (see report.txt)."
    expect read_file("out/report.txt") is some(text)
      and text.contains("\nRange names in no revision (1000)\n  line 2: Bird 0\n")
      and text.ends_with("  line 1000: Bird 998\n  line 1002: Jay\u{fffd}Fake\n")
  })
}
