// Whole runs with --since or --until.
import server/scenarios { CommandResult, read_file, run_command }
import /src/main { command, printed_for, with_tool }

test "the history says what each revision did to the life list" with scenarios {
  sightings = """
    2001-01-09,Common Redpoll,US/Maine
    2001-01-09,Hoary Redpoll,US/Maine
    2006-05-02,Barn Owl,UK/Norfolk
    2007-05-02,Barn Owl,US/Oregon
    2009-08-02,Cory's Shearwater (borealis),US/Maine
    2009-08-02,Black-crowned Night-Heron,US/Maine
    2025-03-02,Snowy Owl,US/Maine
    2026-01-01,Merlin,US/Maine
    """
  revision_rows = """
    2024-07-18,lump,Hoary Redpoll; Common Redpoll; Lesser Redpoll,Redpoll,
    2024-07-18,split,Barn Owl,Western Barn Owl; American Barn Owl,yes
    2024-07-18,split,Cory's Shearwater,Cory's Shearwater; Scopoli's Shearwater,no
    2024-07-18,split,House Wren,Northern House Wren; Southern House Wren,no
    2024-07-18,rename,Black-crowned Night-Heron,Black-crowned Night Heron,
    """
  range_rows = """
    American Barn Owl,US
    Western Barn Owl,UK
    """
  period = "--since 2024-01-01 --until 2025-12-31"
  with_tool(() => {
    expect printed_for(sightings, revision_rows, range_rows, period: period) == [
      "Life list: 7 species as recorded, 6 now (4 gained, 5 lost).",
      "8 sightings: 2 unchanged, 5 changed, 1 ambiguous.",
      "History since 2024-01-01 until 2025-12-31: 5 species before, 5 after (sightings +1, splits +0, lumps -1, renames +0).",
      "  2024-07-18 lump into Redpoll: +Redpoll; -Common Redpoll; -Hoary Redpoll = 4",
      "  2024-07-18 split of Barn Owl: +American Barn Owl; +Western Barn Owl; -Barn Owl = 5",
      "  2024-07-18 split of Cory's Shearwater: -Cory's Shearwater; 1 uncertain = 4",
      "  2024-07-18 rename of Black-crowned Night-Heron: +Black-crowned Night Heron; -Black-crowned Night-Heron = 4",
      "  2025-03-02 sighting on line 8: +Snowy Owl = 5",
    ]
  })
}

test "the history counts the sightings that became uncertain or settled" with scenarios {
  sightings = """
    1995-06-01,Western Flycatcher,US/Oregon
    1987-06-14,Western Flycatcher,US/California
    1999-01-09,Winter Wren,Canada/Alberta
    2003-02-22,Winter Wren,US/Maine
    2003-02-22,Merlin?,US/Maine
    """
  revision_rows = """
    1989-07-01,split,Western Flycatcher,Pacific-slope Flycatcher; Cordilleran Flycatcher,no
    2010-07-01,split,Winter Wren,Winter Wren; Pacific Wren,yes
    2023-07-01,lump,Pacific-slope Flycatcher; Cordilleran Flycatcher,Western Flycatcher,
    """
  period = "--since 1900-01-01"
  with_tool(() => {
    expect printed_for(sightings, revision_rows, period: period) == [
      "Life list: 2 species as recorded, 2 now (0 gained, 0 lost).",
      "5 sightings: 3 unchanged, 0 changed, 2 ambiguous.",
      "History since 1900-01-01: 0 species before, 2 after (sightings +2, splits -1, lumps +1, renames +0).",
      "  1987-06-14 sighting on line 3: +Western Flycatcher = 1",
      "  1989-07-01 split of Western Flycatcher: -Western Flycatcher; 1 uncertain = 0",
      "  1999-01-09 sighting on line 4: +Winter Wren = 1",
      "  2010-07-01 split of Winter Wren: 1 uncertain = 1",
      "  2023-07-01 lump into Western Flycatcher: +Western Flycatcher; 2 settled = 2",
    ]
  })
}

test "a period includes both its days" with scenarios {
  sightings = """
    2018-07-02,Merlin,US/Maine
    2018-07-01,gray jay (Pacific),US/Oregon
    2018-07-01,Bushtit,US/Oregon
    2018-07-01,Gray Jay,US/Oregon
    2018-06-30,Mallard,US/Oregon
    """
  period = "--since 2018-07-01 --until 2018-07-01"
  with_tool(() => {
    expect printed_for(sightings, period: period) == [
      "Life list: 4 species as recorded, 4 now (1 gained, 1 lost).",
      "5 sightings: 3 unchanged, 2 changed, 0 ambiguous.",
      "History since 2018-07-01 until 2018-07-01: 1 species before, 3 after (sightings +2, splits +0, lumps +0, renames +0).",
      "  2018-07-01 sighting on line 3: +Gray Jay = 2",
      "  2018-07-01 sighting on line 4: +Bushtit = 3",
      "  2018-07-01 rename of Gray Jay: +Canada Jay; -Gray Jay = 3",
    ]
  })
}

test "a sighting joins on the later of its date and named_on" with scenarios {
  sightings = """
    2020-06-01,Gray Jay,US/Oregon,
    2008-07-19,Winter Wren,Canada/Alberta,2015-02-01
    2012-03-04,Winter Wren,US/Oregon,2005-01-01
    2013-03-04,Winter Wren,Canada/Alberta,2005-01-01
    1999-01-09,Cackling Goose,US/Oregon,2021-01-01
    """
  period = "--until 2020-06-01"
  with_tool(() => {
    expect printed_for(sightings, period: period, header: "date,species,location,named_on") == [
      "Life list: 3 species as recorded, 4 now (2 gained, 1 lost).",
      "5 sightings: 2 unchanged, 2 changed, 1 ambiguous.",
      "History until 2020-06-01: 0 species before, 3 after (sightings +3, splits +0, lumps +0, renames +0).",
      "  2012-03-04 sighting on line 4: +Pacific Wren = 1",
      "  2015-02-01 sighting on line 3: +Winter Wren = 2",
      "  2020-06-01 sighting on line 2: +Canada Jay = 3",
    ]
  })
}

test "a period with no entries still has its heading" with scenarios {
  sightings = """
    2008-07-19,Gray Jay,Canada/Alberta
    2019-08-02,Canada Jay,US/Maine
    2019-08-02,gull sp.,US/Maine
    """
  period = "--since 2019-01-01"
  with_tool(() => {
    expect printed_for(sightings, period: period) == [
      "Life list: 2 species as recorded, 1 now (0 gained, 1 lost).",
      "3 sightings: 1 unchanged, 1 changed, 1 ambiguous.",
      "History since 2019-01-01: 1 species before, 1 after (sightings +0, splits +0, lumps +0, renames +0).",
    ]
  })
}

test "ranges come from revisions past --until, and their warning follows the history"
    with scenarios {
  sightings = """
    1987-06-14,Scrub Jay,US/California
    1988-02-01,Scrub Jay,US/Florida
    1990-10-06,Scrub Jay,US/Nevada
    """
  revision_rows = """
    2016-07-01,split,Western Scrub-Jay,California Scrub-Jay; Woodhouse's Scrub-Jay,yes
    1995-07-01,split,Scrub Jay,Western Scrub-Jay; Florida Scrub-Jay,yes
    """
  range_rows = """
    Florida Scrub-Jay,US/Florida
    California Scrub-Jay,US/California
    California Scrub-Jay,US/Nevada
    Woodhouse's Scrub-Jay,US/Nevada
    Pinyon Jay,US/Nevada
    """
  period = "--until 2000-12-31 --since 1995-01-01"
  with_tool(() => {
    expect printed_for(sightings, revision_rows, range_rows, period: period) == [
      "Life list: 1 species as recorded, 2 now (2 gained, 1 lost).",
      "3 sightings: 0 unchanged, 2 changed, 1 ambiguous.",
      "History since 1995-01-01 until 2000-12-31: 1 species before, 2 after (sightings +0, splits +1, lumps +0, renames +0).",
      "  1995-07-01 split of Scrub Jay: +Florida Scrub-Jay; +Western Scrub-Jay; -Scrub Jay = 2",
      "Range names in no revision: 1 (see report.txt).",
    ]
  })
}

test "a lump that kept a name and is split back doesn't unsettle an earlier entry in the history"
    with scenarios {
  revision_rows = """
    2000-01-01,split,A,A;B,yes
    2010-01-01,lump,A;B,A,
    2020-01-01,split,A,A;B,yes
    """
  period = "--until 2005-01-01"
  with_tool(() => {
    expect printed_for("1990-05-01,A,East", revision_rows, "A,West\nB,East", period: period) == [
      "Life list: 1 species as recorded, 1 now (1 gained, 1 lost).",
      "1 sighting: 0 unchanged, 1 changed, 0 ambiguous.",
      "History until 2005-01-01: 0 species before, 1 after (sightings +1, splits +0, lumps +0, renames +0).",
      "  1990-05-01 sighting on line 2: +A = 1",
      "  2000-01-01 split of A: +B; -A = 1",
    ]
  })
}

test "a period that ends before it begins is refused" with scenarios {
  with_tool(() => {
    expect run_command("{command} --since 2024-01-02 --until 2024-01-01")
      == CommandResult { exit_code: 2, stderr: "lifelist: --since is after --until (see --help)\n" }
    expect read_file("out/report.txt") is none
  })
}

test "a period is refused if a date isn't valid" with scenarios {
  option = each("--since", "--until")
  date = each("2023-02-29", "2024-1-1", "2024", "20240101")
  with_tool(() => {
    expect run_command("{command} {option} {date}") == CommandResult {
      exit_code: 2,
      stderr: "lifelist: {option} must be a date, such as 2026-01-02 (see --help)\n",
    }

    expect read_file("out/report.txt") is none
  })
}
