// The part of the life list's history that's in a period.
import time { Date }
import ./replay { Entry, Kind }
import ./splits { Species }

// It includes both days, and a missing end is open.
pub data Period { since: Date?, until: Date? }

pub fn Period.is_backwards(self) -> Bool { @since is some(first) and @ends_before(first) }

fn Period.starts_after(self, day: Date) -> Bool { @since is some(first) and day < first }
fn Period.ends_before(self, day: Date) -> Bool { @until is some(last) and last < day }

// `before` and `after` are the life list as the period begins and ends.
pub data History { period: Period, before: Set<Species>, entries: List<Entry>, after: Set<Species> }

pub fn History.of(whole: [Entry], period: Period) -> History {
  earlier = whole.filter(entry => period.starts_after(entry.date))
  entries = whole.filter(
    entry => not period.starts_after(entry.date) and not period.ends_before(entry.date)
  )
  before = changed_by(Set(), earlier)
  History { period, before, entries, after: changed_by(before, entries) }
}

fn changed_by(take list: Set<Species>, entries: [Entry]) -> Set<Species> {
  for entry in entries {
    for species in entry.effect.removed { list.swap_remove(species) }
    list.extend(entry.effect.added)
  }

  list
}

pub fn History.net_change(self, kind: Kind) -> Int {
  @entries.sum(entry => {
    if entry.kind == kind { entry.effect.added.size - entry.effect.removed.size } else { 0 }
  })
}
