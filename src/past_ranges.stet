// Works out the ranges that each split's species had at the time.
import ./lineage { Step }
import ./places { Place, meet }
import ./ranges { Ranges }
import ./revisions { Revision, is_in_order }
import ./splits { Area, Range, Species, may_occur, occurs, range_of }

spec fn is_same_but_for_ranges(first: Revision, second: Revision) -> Bool {
  first.date == second.date and match (first.change, second.change) {
    (:split(one), :split(other)) => one.parent == other.parent
      and one.is_by_location == other.is_by_location
      and one.daughters.size == other.daughters.size
      and every at, daughter in one.daughters { daughter.species == other.daughters[at].species }
    else => first.change == second.change
  }
}

// The table gives each name's latest range, but a split needs the range that the name had at the
// time. So this goes back through the revisions, and undoes each one's effect on the ranges.
pub fn attach(take revisions: List<Revision>, ranges: Ranges) -> List<Frozen<Revision>> {
  proved require is_in_order(revisions.map(revision => revision.date))
  claim result.size == (old revisions).size
  claim every at, revision in result { is_same_but_for_ranges(revision, (old revisions)[at]) }

  steps = lineage.steps_of(revisions)
  var atlas = Atlas.latest(ranges)
  for at in reverse 0..revisions.size {
    invariant every other, each in revisions {
      is_same_but_for_ranges(each, (old revisions)[other])
    }

    give_ranges(edit revisions[at], atlas)
    atlas.undo(steps, at)
  }

  // Copies would be scattered in memory, which slows each sighting's search through them.
  var attached = List<Frozen<Revision>>()
  for revision in take revisions { attached.push(Frozen.of(revision)) }
  attached
}

fn give_ranges(edit revision: Revision, atlas: Atlas) {
  claim is_same_but_for_ranges(revision, old revision)

  if edit revision.change is :split(split) {
    for edit daughter in split.daughters { daughter.range = atlas.extent(daughter.species).range() }
  }
}

// Where a species was listed at some time. It's incomplete if the species, or a part of it, has no
// rows. The rest is still kept, since it adds to the range of an ancestor with rows of its own.
data Extent { areas: Set<Area>, is_complete: Bool }
type Extents = Map<Species, Extent>

const unlisted = Extent { areas: Set(), is_complete: false }

// Returns none if the range is unknown, which is so unless the extent is complete.
fn Extent.range(self) -> Range? {
  if @is_complete { range_of(@areas.keys()) } else { none }
}

// Keeps what the species is known to have had, if it was lumped with others that had this range.
fn Extent.apart_from(self, others: Range?) -> Extent {
  Extent { areas: Set.of(share(@areas.keys(), others)), is_complete: @is_complete }
}

// Where each name's species was listed, at one point on the way back through the revisions.
type Atlas {
  table: read Ranges,
  extents: Extents,
  old_boundaries: Map<Size, Extents> = Map(),  // of the lumps that were split back, by position
}

fn Atlas.latest(table: Ranges) -> Atlas {
  var extents = Extents()
  for species, areas in table { extents[species] = Extent { areas, is_complete: true } }
  Atlas { table, extents }
}

fn Atlas.extent(self, species: Species) -> read Extent { @extents.get(species) else unlisted }

fn Atlas.combined(self, listed: [Species]) -> Extent {
  var total = Extent { areas: Set(), is_complete: true }
  for species in listed {
    part = @extent(species)
    total.areas.add_all(part.areas)
    total.is_complete = total.is_complete and part.is_complete
  }

  total
}

// Goes back from just after a step to just before it. Each rule is one of the methods below.
fn Atlas.undo(edit self, steps: [Step], at: Size) {
  step = steps[at]
  match step.event {
    :split(parent, split_back) => {
      if split_back is some(lump) { @keep_old_boundary(lump, step.products) }
      @rebuild_parent(parent, step)
    }
    :rename(old_name, new_name) => {
      if new_name != old_name {
        @allow_where_new_name_is_listed(new_name, step, steps[at + 1..])
      }

      @rebuild_parent(old_name, step)
    }
    :lump(species) => {
      lumped = @extents.swap_remove(species) else copy unlisted
      if @old_boundaries.swap_remove(at) is some(boundary) {
        @restore_old_boundary(boundary, lumped, step)
      } else {
        @share_out(lumped, step)
      }
    }
  }

  @forget_new_names(step)
}

// A species that was split or renamed occurred wherever its products do. Its name's rows are its
// own only if the name is never used again. Without any, its range is known only if theirs all are.
fn Atlas.rebuild_parent(edit self, parent: Species, step: Step) {
  if step.retires_for_good(parent) and @table.has(parent) {
    // A product that was in use already is a lump, whose range isn't handed back.
    added = @combined(step.new_names())
    @extents[parent].areas.add_all(added.areas)
    for species in step.joined { @separate_joined(species, @extent(parent).range()) }
  } else {
    for species in step.joined { @separate_joined(species, none) }
    @extents[parent] = @combined(step.products)
  }
}

// A split into a species that was in use lumps it with a part of the parent, which had this range.
fn Atlas.separate_joined(edit self, species: Species, parent_range: Range?) {
  @extents[species] = @extent(species).apart_from(parent_range)
}

// A new name may come back for a later lump. That's no evidence for the species that was renamed,
// but it's never ruled out where its new name is listed.
fn Atlas.allow_where_new_name_is_listed(edit self, name: Species, step: Step, later: [Step]) {
  listed = @table.get(name) else return
  if step.reused.has(name) and lineage.stays_in_family(name, later) {
    @extents.get_or_insert(name, unlisted).areas.extend(share(listed.keys(), none))
  }
}

// A lump's range isn't handed back to its members. But one that has no range of its own, because
// the lump or a later revision took its name, gets a share of it.
fn Atlas.share_out(edit self, lumped: Extent, step: Step) {
  members = step.members()
  for member in members {
    if @extent(member).is_complete or step.retires_for_good(member) { continue }
    others = @combined(members.filter(other => other != member))
    @extents[member] = lumped.apart_from(others.range())
  }
}

// A lump that's split back had the boundary that its members have afterward. That's kept until the
// lump is reached, since their names may mean other birds in between.
fn Atlas.keep_old_boundary(edit self, lump: Size, members: [Species]) {
  @old_boundaries[lump] = Map.of(members, member => (member, copy @extent(member)))
}

// A member whose range is still unknown gets a share of the lump's, unless that's unknown too. A
// share would then make nothing known, and would put the other members' places in with its own.
fn Atlas.restore_old_boundary(edit self, boundary: Extents, lumped: Extent, step: Step) {
  for member, extent in boundary { @extents[member] = extent }
  if lumped.is_complete { @share_out(lumped, step) }
}

// An earlier species with one of the new names was another bird.
fn Atlas.forget_new_names(edit self, step: Step) {
  for name in step.new_names() { _ = @extents.swap_remove(name) }
}

// Returns the range of one species in a lump, given the whole lump's and that of the others in it.
// If theirs is unknown, they could be anywhere.
fn share(whole: [Area], others: Range?) -> List<Area> {
  claim every location: Place { may_occur(result, location) == may_occur(whole, location) }
  claim every location: Place {
    if others is some(known) and occurs(whole, location) and not may_occur(known, location) {
      occurs(result, location)
    }
  }

  // The harm: a region of the lump is no evidence where one of the others might account for it.
  claim every location: Place {
    if occurs(result, location) {
      others is some(known) and any area in whole {
        occurs([area], location) and not any other in known {
          meet(other.region, area.region) and meet(other.region, location)
        }
      }
    }
  }

  whole.map(area => {
    known = others else return Area { region: area.region, shared: [area.region] }
    nearby = places.find_meeting(known, other => other.region, area.region)
    shared = area.shared + nearby.map(at => known[at].region)
    Area { region: area.region, shared: shared.sorted_by(place => place[..]) }
  })
}
