// Replays the sightings and the revisions day by day, and records what each did to the life list.
import time { Date }
import ./life_list { settled_as }
import ./migration { Migrated, Sighting }
import ./revisions { Revision }
import ./splits { Species }

pub type Kind = sighting | split | lump | rename

// `subject` is a sighting's line, the species that was split or renamed, or what a lump made.
// `count` is the size of the list afterward.
pub data Entry { date: Date, kind: Kind, subject: Text, effect: Effect, count: Size }

// `uncertain` has the sightings that became ambiguous, and `settled` those that stopped being so.
pub data Effect {
  added: List<Species> = [],
  removed: List<Species> = [],
  uncertain: List<Position> = [],
  settled: List<Position> = [],
}

// Where a sighting is among all of them, which are in order of line.
pub type Position = Size

// Whether a species is on the list after each entry in turn has changed it.
pub spec fn is_listed_after(history: [Entry], species: Species, was_listed: Bool) -> Bool {
  last = history.last() else return was_listed
  last.effect.added.has(species)
    or (is_listed_after(history[..history.size - 1], species, was_listed)
      and not last.effect.removed.has(species))
}

// The sightings that could be each species, so that a revision needn't look at the rest.
type Holders = Map<Species, Set<Position>>

// The sightings at one step of the history. One that hasn't joined yet has no candidates.
type State { candidates: List<List<Species>>, holders: Holders = Map(), list: Set<Species> = Set() }

// Returns the whole history. The sightings have to have been migrated by these revisions.
pub fn entries(revisions: [Frozen<Revision>], sightings: [Migrated]) -> List<Entry> {
  var order = List.filled_by(sightings.size, at => at)
  order.sort_by(at => joins_on(sightings[at].sighting))

  var state = State { candidates: List.filled(sightings.size, List<Species>()) }
  var history = List<Entry>(), joined = 0, acted = 0
  while joined < order.size or acted < revisions.size {
    is_sighting_next = joined < order.size
      and (acted == revisions.size
        or joins_on(sightings[order[joined]].sighting) <= revisions[acted].date)
    entry = if is_sighting_next {
      state.join(order[joined], sightings[order[joined]])
    } else {
      state.revise(revisions[acted], sightings)
    }

    if is_sighting_next { joined += 1 } else { acted += 1 }
    if entry.effect != (Effect {}) { history.push(entry) }
  }

  history
}

// A name is never worked backwards, so a sighting can't join before the day that it was named.
fn joins_on(sighting: Sighting) -> Date { max(sighting.date, sighting.named_on) }

// The sighting's revisions of earlier days have already acted when it joins.
fn candidates_on_joining(migrated: Migrated) -> List<Species> {
  sighting = migrated.sighting
  earlier = migrated.outcome.applied.filter(revision => revision.date < joins_on(sighting))
  migration.follow(earlier, sighting.species, sighting.location).candidates
}

fn State.join(edit self, at: Position, migrated: Migrated) -> Entry {
  @candidates[at] = candidates_on_joining(migrated)
  add_holder(edit @holders, at, @candidates[at])

  var effect = Effect {}
  if settled_as(@candidates[at]) is some(species) and @list.add(species) {
    effect.added.push(species)
  }

  subject = "{migrated.sighting.source.line}"
  Entry { date: joins_on(migrated.sighting), kind: :sighting, subject, effect, count: @list.size }
}

fn State.revise(edit self, revision: Revision, sightings: [Migrated]) -> Entry {
  parents = revision.parents()
  var effect = Effect {}, found = Set<Species>()
  for at in take_holders(edit @holders, parents) {
    was_settled = settled_as(@candidates[at]) is not none
    @candidates[at] = revision.apply(@candidates[at], sightings[at].sighting.location)
    add_holder(edit @holders, at, @candidates[at])
    if settled_as(@candidates[at]) is some(species) {
      found.add(species)
      if not was_settled { effect.settled.push(at) }
    } else if was_settled {
      effect.uncertain.push(at)
    }
  }

  // Every sighting of a parent was just revised, so it stays only if one of those is settled as it.
  for species in found {
    if @list.add(species) { effect.added.push(species) }
  }

  for parent in parents {
    if not found.has(parent) and @list.swap_remove(parent) { effect.removed.push(parent) }
  }

  (kind, subject) = kind_and_subject(revision)
  Entry { date: revision.date, kind, subject, effect, count: @list.size }
}

fn kind_and_subject(revision: Revision) -> (Kind, Species) {
  match revision.change {
    :split(split) => (:split, split.parent)
    :lump(lump) if lump.parents.size == 1 => (:rename, lump.parents[0])
    :lump(lump) => (:lump, lump.species)
  }
}

fn add_holder(edit holders: Holders, at: Position, candidates: [Species]) {
  for species in candidates { holders.get_or_insert(species, Set()).add(at) }
}

// Returns the sightings that could be any of these species, once each and in order of line.
fn take_holders(edit holders: Holders, parents: [Species]) -> List<Position> {
  var taken = Set<Position>()
  for parent in parents {
    if holders.swap_remove(parent) is some(positions) { taken.add_all(positions) }
  }

  taken.keys().sorted()
}
