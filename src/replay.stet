// Replays the sightings and the revisions day by day, and records what each did to the life list.
import time { Date }
import ./life_list { settled_as }
import ./migration {
  Migrated, Sighting, are_candidates_after, are_candidates_on, is_migrated_by, is_revised,
}
import ./names { is_one_species }
import ./revisions { Revision, is_in_order, may_become }
import ./splits { Species }

pub type Kind = sighting | split | lump | rename

pub type Cause =
  | sighting(line: Size)
  | split(parent: Species)
  | lump(into: Species)
  | rename(old_name: Species)

pub fn Cause.kind(self) -> Kind {
  match self {
    :sighting(_) => :sighting
    :split(_) => :split
    :lump(_) => :lump
    :rename(_) => :rename
  }
}

// `count` is the size of the list afterward.
pub data Entry { date: Date, cause: Cause, effect: Effect, count: Size }

// `uncertain` has the sightings that became ambiguous, and `settled` those that stopped being so.
pub data Effect {
  added: List<Species> = [],
  removed: List<Species> = [],
  uncertain: List<Position> = [],
  settled: List<Position> = [],
}

// Where a sighting is among all of them, which are in order of line.
pub type Position = Size

// Whether the entry has just the differences between two lists, and the count of the second.
spec fn Entry.describes(self, before: Set<Species>, after: Set<Species>) -> Bool {
  opaque
  @count == after.size
    and after.size == before.size + @effect.added.size - @effect.removed.size
    and every species: Species {
      @effect.added.has(species) == (after.has(species) and not before.has(species))
        and @effect.removed.has(species) == (before.has(species) and not after.has(species))
    }
}

// Whether a species is on the list after each entry in turn has changed it.
pub spec fn is_listed_after(history: [Entry], species: Species, was_listed: Bool) -> Bool {
  last = history.last() else return was_listed
  last.effect.added.has(species)
    or (is_listed_after(history[..history.size - 1], species, was_listed)
      and not last.effect.removed.has(species))
}

spec fn net_change_of(history: [Entry]) -> Int {
  history.sum(entry => entry.effect.added.size - entry.effect.removed.size)
}

pub spec fn counts_add_up(history: [Entry]) -> Bool {
  every at, entry in history { entry.count == net_change_of(history[..at + 1]) }
}

spec fn leads_to(history: [Entry], list: Set<Species>) -> Bool {
  opaque
  is_in_order(history.map(entry => entry.date))
    and counts_add_up(history)
    and list.size == net_change_of(history)
    and every species: Species {
      list.has(species) == is_listed_after(history, species, false)
    }
}

// The sightings that could be each species, so that a revision needn't look at the rest.
type Holders = Map<Species, Set<Position>>

spec fn holds(holders: Holders, species: Species, at: Position) -> Bool {
  holders.get(species) is some(positions) and positions.has(at)
}

// The sightings at one step of the history. One that hasn't joined yet has no candidates.
type State { candidates: List<List<Species>>, holders: Holders = Map(), list: Set<Species> = Set() }
  // The harm: a sighting never counts while it's ambiguous.
  claim every species: Species {
    @list.has(species)
      == (is_one_species(species) and any each in @candidates { each == [species] })
  }
  claim every each in @candidates { each.all_distinct(species => species) }
  claim every species: Species {
    every at: Position {
      holds(@holders, species, at) == (at < @candidates.size and @candidates[at].has(species))
    }
  }

// Returns the whole history.
pub fn entries(revisions: [Frozen<Revision>], sightings: [Migrated]) -> List<Entry> {
  proved require is_in_order(revisions.map(revision => revision.date))
  proved require every migrated in sightings { is_migrated_by(revisions, migrated) }
  claim is_in_order(result.map(entry => entry.date))
  claim counts_add_up(result)

  // The harm: the history never ends at anything but the life list.
  claim every species: Species {
    is_listed_after(result, species, false)
      == (is_one_species(species)
        and any each in sightings { each.outcome.candidates == [species] })
  }

  order = joining_order(sightings)
  var state = State { candidates: List.filled(sightings.size, List<Species>()) }
  var history = List<Entry>(), joined: Size = 0, acted: Size = 0
  while joined < order.size or acted < revisions.size {
    invariant joined <= order.size
      and acted <= revisions.size
      and state.candidates.size == sightings.size

    // At every step, each sighting that has joined is where an ordinary run would have it.
    invariant every at in order[..joined] {
      are_candidates_after(revisions, acted, sightings[at].sighting, state.candidates[at])
    }

    invariant every turn in joined..order.size { state.candidates[order[turn]].is_empty() }
    invariant if acted > 0 and joined < order.size {
      revisions[acted - 1].date < joins_on(sightings[order[joined]].sighting)
    }

    invariant leads_to(history, state.list)
    invariant if history.last() is some(last) {
      (joined == order.size or last.date <= joins_on(sightings[order[joined]].sighting))
        and (acted == revisions.size or last.date <= revisions[acted].date)
    }

    spec before = state
    if order.get(joined) is some(at)
        and (acted == revisions.size or joins_on(sightings[at].sighting) <= revisions[acted].date) {
      // No sighting joins twice.
      prove every turn in joined + 1..order.size {
        order[turn] != at and order[turn] < sightings.size
      }

      entry = state.join(at, sightings[at])
      proof migration.as_day_begins(
        revisions,
        acted,
        sightings[at],
        entry.date,
        state.candidates[at],
      )
      record(edit history, entry)
      joined += 1
    } else {
      entry = state.revise(revisions[acted], sightings)
      prove every at in order[..joined] {
        are_candidates_after(revisions, acted + 1, sightings[at].sighting, state.candidates[at])
      } by {
        migration.after_one_more(
          revisions,
          acted,
          sightings[at].sighting,
          before.candidates[at],
          state.candidates[at],
        )
      }

      record(edit history, entry)
      acted += 1
    }
  }

  prove every at, migrated in sightings {
    every species: Species {
      (state.candidates[at] == [species]) == (migrated.outcome.candidates == [species])
    }
  } by {
    prove order.has(at)
    migration.after_them_all(revisions, migrated, state.candidates[at])
  }

  history
}

// Those of one day stay in order of line.
fn joining_order(sightings: [Migrated]) -> List<Position> {
  claim result.all_distinct(at => at)
  claim every at in result { at < sightings.size }
  claim every at in 0..sightings.size { result.has(at) }
  claim every next in 1..result.size {
    joins_on(sightings[result[next - 1]].sighting) <= joins_on(sightings[result[next]].sighting)
  }

  var order: List<Position> = List.filled_by(sightings.size, at => at)
  order.sort_by(at => joins_on(sightings[at].sighting))
  order
}

// A step that had no effect has no entry.
fn record(edit history: List<Entry>, take entry: Entry) {
  spec step = old entry
  spec latest = (old history).last()?.date
  claim history.last()?.date == latest or history.last()?.date == step.date
  claim every before: Set<Species> {
    every after: Set<Species> {
      if leads_to(old history, before)
          and step.describes(before, after)
          and (latest else step.date) <= step.date {
        leads_to(history, after)
      }
    }
  }

  if entry.effect != (Effect {}) { history.push(entry) }
}

// A name is never worked backwards, so a sighting can't join before the day that it was named.
fn joins_on(sighting: Sighting) -> Date { max(sighting.date, sighting.named_on) }

// The sighting's revisions of earlier days have already acted when it joins.
fn candidates_on_joining(migrated: Migrated) -> List<Species> {
  claim are_candidates_on(migrated, joins_on(migrated.sighting), result)

  sighting = migrated.sighting
  earlier = migrated.outcome.applied.filter(revision => revision.date < joins_on(sighting))
  migration.follow(earlier, sighting.species, sighting.location).candidates
}

fn State.join(edit self, at: Position, migrated: Migrated) -> Entry {
  proved require at < @candidates.size and @candidates[at].is_empty()
  claim @candidates.size == (old @candidates).size
  claim every other, each in @candidates { other == at or each == (old @candidates)[other] }
  claim are_candidates_on(migrated, joins_on(migrated.sighting), @candidates[at])
  claim result.date == joins_on(migrated.sighting)
  claim result.describes(old @list, @list)

  @candidates[at] = candidates_on_joining(migrated)
  add_holder(edit @holders, at, @candidates[at])

  var effect = Effect {}
  if settled_as(@candidates[at]) is some(species) and @list.add(species) {
    effect.added.push(species)
  }

  cause = Cause.sighting(migrated.sighting.source.line)
  Entry { date: joins_on(migrated.sighting), cause, effect, count: @list.size }
}

fn State.revise(edit self, revision: Revision, sightings: [Migrated]) -> Entry {
  proved require sightings.size == @candidates.size
  claim @candidates.size == sightings.size
  claim every at, before in old @candidates {
    is_revised(revision, sightings[at].sighting, before, @candidates[at])
  }

  claim every at, before in old @candidates {
    if before.is_empty() { @candidates[at].is_empty() }
  }

  claim result.date == revision.date
  claim result.describes(old @list, @list)

  parents = revision.parents()
  var effect = Effect {}, found = Set<Species>()
  touched = take_holders(edit @holders, parents)
  spec had = @candidates
  prove every at: Position {
    touched.has(at) == (at < had.size and any parent in parents { had[at].has(parent) })
  }

  for done, at in touched {
    invariant @candidates.size == had.size
    invariant every each in @candidates { each.all_distinct(species => species) }
    invariant every other, each in @candidates {
      if touched[..done].has(other) {
        is_revised(revision, sightings[other].sighting, had[other], each)
      } else {
        each == had[other]
      }
    }

    invariant every species: Species {
      every other: Position {
        holds(@holders, species, other)
          == (other < had.size
            and @candidates[other].has(species)
            and (touched[..done].has(other) or not parents.has(species)))
      }
    }

    invariant every species: Species {
      found.has(species)
        == (is_one_species(species)
          and any other, each in @candidates { touched[..done].has(other) and each == [species] })
    }

    was_settled = settled_as(@candidates[at]) is not none
    @candidates[at] = revision.apply(@candidates[at], sightings[at].sighting.location)
    add_holder(edit @holders, at, @candidates[at])
    if settled_as(@candidates[at]) is some(species) {
      found.add(species)
      if not was_settled { effect.settled.push(at) }
    } else if was_settled {
      effect.uncertain.push(at)
    }
  }

  // Every sighting of a parent was just revised, so it stays only if one of those is settled as it.
  effect.added = add_new(edit @list, found.keys())
  effect.removed = remove_listed(edit @list, parents.filter(parent => not found.has(parent)))
  Entry { date: revision.date, cause: cause_of(revision), effect, count: @list.size }
}

// Returns those that weren't on the list.
fn add_new(edit list: Set<Species>, offered: [Species]) -> List<Species> {
  claim list.size == (old list).size + result.size
  claim every species: Species {
    list.has(species) == ((old list).has(species) or offered.has(species))
      and result.has(species) == (list.has(species) and not (old list).has(species))
  }

  var added = List<Species>()
  for species in offered {
    if list.add(species) { added.push(species) }
  }

  added
}

// Returns those that were on the list.
pub fn remove_listed(edit list: Set<Species>, gone: [Species]) -> List<Species> {
  claim list.size == (old list).size - result.size
  claim every species: Species {
    list.has(species) == ((old list).has(species) and not gone.has(species))
      and result.has(species) == ((old list).has(species) and not list.has(species))
  }

  var removed = List<Species>()
  for species in gone {
    if list.swap_remove(species) { removed.push(species) }
  }

  removed
}

fn cause_of(revision: Revision) -> Cause {
  match revision.change {
    :split(split) => :split(split.parent)
    :lump(lump) => :lump(lump.species)
    :rename(rename) => :rename(rename.parent)
  }
}

fn add_holder(edit holders: Holders, at: Position, candidates: [Species]) {
  claim every species: Species {
    every other: Position {
      holds(holders, species, other)
        == (holds(old holders, species, other) or (other == at and candidates.has(species)))
    }
  }

  for species in candidates { holders.get_or_insert(species, Set()).add(at) }
}

// Returns the sightings that could be any of these species, once each and in order of line.
fn take_holders(edit holders: Holders, parents: [Species]) -> List<Position> {
  claim result.all_distinct(at => at)
  claim every at: Position {
    result.has(at) == any parent in parents { holds(old holders, parent, at) }
  }

  claim every species: Species {
    every at: Position {
      holds(holders, species, at) == (holds(old holders, species, at) and not parents.has(species))
    }
  }

  var taken = Set<Position>()
  for done, parent in parents {
    invariant every at: Position {
      taken.has(at) == any each in parents[..done] { holds(old holders, each, at) }
    }

    invariant every species: Species {
      every at: Position {
        holds(holders, species, at)
          == (holds(old holders, species, at) and not parents[..done].has(species))
      }
    }

    if holders.swap_remove(parent) is some(positions) { taken.add_all(positions) }
  }

  taken.keys().sorted()
}
