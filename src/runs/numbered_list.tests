// Whole runs that show what --list saves.
import server/scenarios { CommandResult, read_file, run_command, write_file }
import /src/main { command, example_ranges, example_sightings, list_header, run_example, with_tool }

test "the numbered list is saved, and next year's replaces it" with scenarios {
  list = """
    number,species,date,location,original_species
    1,Western Flycatcher,1987-06-14,US/California/Point Reyes,Western Flycatcher
    2,California Scrub-Jay,1987-06-14,US/California/Point Reyes,Western Scrub-Jay
    3,Iceland Gull,1999-01-09,US/Oregon/Sauvie Island,Thayer's Gull
    4,Pacific Wren,1999-01-09,US/Oregon/Sauvie Island,Winter Wren
    5,Winter Wren,2003-02-22,US/Maine/Acadia,Winter Wren
    6,Eurasian Wren,2006-05-02,UK/Norfolk/Cley,Winter Wren
    7,Canada Jay,2008-07-19,Canada/Alberta/Jasper,Gray Jay
    8,Canada Goose,2012-10-06,US/Nevada/Reno,Canada Goose

    """
  with_tool(() => {
    expect run_example(example_sightings) == CommandResult {
      stdout: """
        Life list: 7 species as recorded, 8 now (4 gained, 3 lost).
        12 sightings: 4 unchanged, 5 changed, 3 ambiguous.
        Wrote checklists.csv and report.txt in out
        Wrote 8 species in life.csv (latest: Canada Goose, 2012-10-06)

        """,
    }

    expect read_file("life.csv") == list
    expect run_example("{example_sightings}7,2025-03-02,US/Maine/Acadia,Snowy Owl,\n")
      == CommandResult {
        stdout: """
          Life list: 8 species as recorded, 9 now (4 gained, 3 lost).
          13 sightings: 5 unchanged, 5 changed, 3 ambiguous.
          Wrote checklists.csv and report.txt in out
          Wrote 9 species in life.csv (latest: Snowy Owl, 2025-03-02)

          """,
      }

    expect read_file("life.csv") == "{list}9,Snowy Owl,2025-03-02,US/Maine/Acadia,Snowy Owl\n"
  })
}

test "a lump is listed by its earliest parent, and a subspecies as its species" with scenarios {
  sightings = """
    date,species,location
    2003-02-22,Iceland Gull,US/Maine
    2001-04-01,Dark-eyed Junco (Oregon),US/Oregon
    1999-01-09,Thayer's Gull,US/Oregon
    """
  with_tool(() => {
    expect run_example(sightings, "--list 'my list.csv'") == CommandResult {
      stdout: """
        Life list: 3 species as recorded, 2 now (0 gained, 1 lost).
        3 sightings: 2 unchanged, 1 changed, 0 ambiguous.
        Wrote checklists.csv and report.txt in out
        Wrote 2 species in my list.csv (latest: Dark-eyed Junco, 2001-04-01)

        """,
    }

    expect read_file("my list.csv") == """
      number,species,date,location,original_species
      1,Iceland Gull,1999-01-09,US/Oregon,Thayer's Gull
      2,Dark-eyed Junco,2001-04-01,US/Oregon,Dark-eyed Junco (Oregon)

      """
  })
}

test "one day's species are numbered by line, and named_on doesn't count" with scenarios {
  sightings = """
    date,species,location,named_on
    2005-05-05,Verdin,US/Arizona,
    2005-05-05,Bushtit,US/Arizona,
    2005-05-05,Merlin,,
    2005-05-05,Verdin,US/Arizona,
    1999-01-09,Cackling Goose,US/Oregon,2021-01-01
    """
  with_tool(() => {
    expect run_example(sightings) == CommandResult {
      stdout: """
        Life list: 4 species as recorded, 4 now (0 gained, 0 lost).
        5 sightings: 5 unchanged, 0 changed, 0 ambiguous.
        Wrote checklists.csv and report.txt in out
        Wrote 4 species in life.csv (latest: Merlin, 2005-05-05)

        """,
    }

    expect read_file("life.csv") == """
      number,species,date,location,original_species
      1,Cackling Goose,1999-01-09,US/Oregon,Cackling Goose
      2,Verdin,2005-05-05,US/Arizona,Verdin
      3,Bushtit,2005-05-05,US/Arizona,Bushtit
      4,Merlin,2005-05-05,,Merlin

      """
  })
}

test "an empty life list has only the header" with scenarios {
  sightings = """
    date,species,location
    1999-01-09,Canada Goose,US/Oregon
    1999-01-09,gull sp.,US/Oregon
    """
  with_tool(() => {
    expect run_example(sightings) == CommandResult {
      stdout: """
        Life list: 1 species as recorded, 0 now (0 gained, 1 lost).
        2 sightings: 0 unchanged, 0 changed, 2 ambiguous.
        Wrote checklists.csv and report.txt in out
        Wrote 0 species in life.csv

        """,
    }

    expect read_file("life.csv") == list_header
  })
}

test "a period doesn't change the numbered list, whose line is printed last" with scenarios {
  sightings = """
    date,species,location
    1999-01-09,Winter Wren,US/Oregon
    2008-07-19,gray jay,Canada/Alberta
    """
  list = """
    number,species,date,location,original_species
    1,Pacific Wren,1999-01-09,US/Oregon,Winter Wren
    2,Canada Jay,2008-07-19,Canada/Alberta,gray jay

    """
  with_tool(() => {
    expect run_example(sightings, "--list since.csv --since 2001-01-01").exit_code == 0
    write_file("ranges.csv", "{example_ranges}Verdin,US/Arizona\n")
    expect run_command("{command} --list life.csv --until 2000-12-31") == CommandResult {
      stdout: """
        Life list: 2 species as recorded, 2 now (2 gained, 2 lost).
        2 sightings: 0 unchanged, 2 changed, 0 ambiguous.
        History until 2000-12-31: 0 species before, 1 after (sightings +1, splits +0, lumps +0, renames +0).
          1999-01-09 sighting on line 2: +Winter Wren = 1
        Range names in no revision: 1 (see report.txt).
        Wrote checklists.csv and report.txt in out
        Wrote 2 species in life.csv (latest: Canada Jay, 2008-07-19)

        """,
    }

    expect read_file("life.csv") == list and read_file("since.csv") == list
  })
}

test "the list copies cells exactly, and a name can't forge a printed line" with scenarios {
  sightings = "Location,Species,Date\n\" US/Bend, OR \",\" Jay\n\"\"Fake\"\"\", 2001-05-01 \n"
  with_tool(() => {
    expect run_example(sightings).stdout
      .ends_with("out\nWrote 1 species in life.csv (latest: Jay\u{fffd}\"Fake\", 2001-05-01)\n")
    expect read_file("life.csv")
      == "{list_header}1,\"Jay\n\"\"Fake\"\"\", 2001-05-01 ,\" US/Bend, OR \",\" Jay\n\"\"Fake\"\"\"\n"
  })
}
