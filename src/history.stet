// The part of the life list's history that's in a period.
import time { Date }
import ./replay { Entry, Kind, is_listed_after }
import ./revisions { is_in_order }
import ./splits { Species }

part proofs/history

// It includes both days, and a missing end is open.
pub data Period { since: Date?, until: Date? }

pub fn Period.is_backwards(self) -> Bool { @since is some(first) and @ends_before(first) }

fn Period.starts_after(self, day: Date) -> Bool { @since is some(first) and day < first }
fn Period.ends_before(self, day: Date) -> Bool { @until is some(last) and last < day }

spec fn Period.has(self, day: Date) -> Bool {
  (@since else day) <= day and day <= (@until else day)
}

// `before` and `after` are the life list as the period begins and ends.
pub data History { period: Period, before: Set<Species>, entries: List<Entry>, after: Set<Species> }

pub fn History.of(whole: [Entry], period: Period) -> History {
  claim result.period == period
  claim result.entries == whole.filter(entry => period.has(entry.date))
  claim every species: Species {
    result.before.has(species) == is_listed_after(
      whole.filter(entry => entry.date < (period.since else entry.date)),
      species,
      false,
    )
  }

  // The harm: nothing comes or goes without an entry that says so.
  claim every species: Species {
    result.after.has(species)
      == is_listed_after(result.entries, species, result.before.has(species))
  }

  claim if period.until is none and is_in_order(whole.map(entry => entry.date)) {
    every species: Species {
      result.after.has(species) == is_listed_after(whole, species, false)
    }
  }

  earlier = whole.filter(entry => period.starts_after(entry.date))
  entries = whole.filter(
    entry => not period.starts_after(entry.date) and not period.ends_before(entry.date)
  )
  prove entries == whole.filter(entry => period.has(entry.date))
  prove every species: Species {
    if period.until is none and is_in_order(whole.map(entry => entry.date)) {
      is_listed_after(whole, species, false)
        == is_listed_after(entries, species, is_listed_after(earlier, species, false))
    }
  } by {
    resumes_at(whole, period, species)
  }

  before = changed_by(Set(), earlier)
  History { period, before, entries, after: changed_by(before, entries) }
}

// The period only chooses entries. Here it's cut between the day `last` and the one after it.
pub proof fn halves_make_the_whole(whole: [Entry], period: Period, last: Date, next: Date) {
  require is_in_order(whole.map(entry => entry.date))
  require period.has(last), period.has(next)
  require last < next, not any day: Date { last < day and day < next }

  spec first_half = History.of(whole, Period { ..period, until: last })
  spec second_half = History.of(whole, Period { ..period, since: next })
  claim first_half.entries + second_half.entries == History.of(whole, period).entries

  adjoining_periods(
    whole,
    Period { ..period, until: last },
    Period { ..period, since: next },
    period,
  )
}

fn changed_by(take list: Set<Species>, entries: [Entry]) -> Set<Species> {
  claim every species: Species {
    result.has(species) == is_listed_after(entries, species, (old list).has(species))
  }

  for entry in entries {
    _ = replay.remove_listed(edit list, entry.effect.removed)
    list.extend(entry.effect.added)
  }

  list
}

pub fn History.net_change(self, kind: Kind) -> Int {
  @entries.sum(entry => {
    if entry.cause.kind() == kind { entry.effect.added.size - entry.effect.removed.size } else { 0 }
  })
}
