// The options that a run is given.
import cli
import time { Date }
import ./history { Period }

// Updates a birder's checklists for species that were split, lumped or renamed.
pub data Options {
  sightings: cli.File,  // CSV with the columns date, species and location
  revisions: cli.File,  // CSV with the columns date, change, from, to and by_location
  ranges: cli.File,     // CSV with the columns species and region
  out: cli.File,        // a folder for the results alone, which each run replaces
  list: cli.File?,      // also save the life list here, as CSV, numbered by first sighting
  since: Date?,         // show the life list's history from this day on
  until: Date?,         // show the life list's history up to and including this day
}

pub Options is cli.Cli {
  sightings as "--sightings FILE",
  revisions as "--revisions FILE",
  ranges as "--ranges FILE",
  out as "--out DIR",
  list as "--list FILE",
  since as "--since DATE",
  until as "--until DATE"
}

pub fn Options.period(self) -> Period { Period { since: @since, until: @until } }

pub fn Options.inputs(self) -> List<cli.File> { [@sightings, @revisions, @ranges] }
