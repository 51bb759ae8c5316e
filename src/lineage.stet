// Works out which birds a revision is about. Names are reused, so its own row can't always say.
import ./revisions { Revision }
import ./splits { Species, Split }

// A revision, as it stands among the others.
pub data Step {
  event: Event,
  parents: List<Species>,
  products: List<Species>,
  joined: List<Species>,  // the products that were in use already
  reused: Set<Species>,   // the names in it that a later revision makes
}

// `split_back` is the position of the lump whose members are exactly the split's species, if any.
pub type Event =
  | split(parent: Species, split_back: Size?)
  | rename(old_name: Species, new_name: Species)
  | lump(Species)

// The species that went into the revision.
pub fn Step.members(self) -> List<Species> { @parents + @joined }

// Whether a member's name is never used again, so that its rows describe it as it was here.
pub fn Step.retires_for_good(self, member: Species) -> Bool {
  not @products.has(member) and not @reused.has(member)
}

// The products whose names weren't in use just before the revision.
pub fn Step.new_names(self) -> List<Species> {
  @products.filter(product => not @parents.has(product) and not @joined.has(product))
}

// The positions of the revisions that make each name, in order.
type Makers { by_name: Map<Species, List<Size>> }

fn Makers.of(revisions: [Revision]) -> Makers {
  var by_name = Map<Species, List<Size>>()
  for at, revision in revisions {
    for product in revision.products() { by_name.get_or_insert(product, []).push(at) }
  }

  Makers { by_name }
}

fn Makers.last_before(self, name: Species, end: Size) -> Size? {
  positions = try @by_name.get(name)
  positions[..positions.partition_point(at => at < end)].last()
}

fn Makers.makes_after(self, name: Species, at: Size) -> Bool {
  @by_name.get(name)?.last() is some(last) and last > at
}

// Returns a step for each revision, at the same position.
pub fn steps_of(revisions: [Revision]) -> List<Step> {
  makers = Makers.of(revisions)
  var steps = List<Step>(), in_use = Set<Species>()
  for at, revision in revisions {
    (parents, products) = (revision.parents(), revision.products())
    for parent in parents { _ = in_use.swap_remove(parent) }
    joined = products.filter(product => in_use.has(product))
    in_use.extend(products)

    event = event_of(revision, joined, steps, makers)
    names = revision.parents() + revision.products()
    reused = Set.of(names.filter(name => makers.makes_after(name, at)))
    steps.push(Step { event, parents, products, joined, reused })
  }

  steps
}

// A rename into a name that's in use, as when C is renamed A, is a lump with that species.
fn event_of(revision: Revision, joined: [Species], earlier: [Step], makers: Makers) -> Event {
  match revision.change {
    :split(split) if not joined.is_empty() => :split(split.parent, none)
    :split(split) => :split(split.parent, lump_split_back(split, earlier, makers))
    :rename(rename) if not joined.is_empty() => :lump(rename.species)
    :rename(rename) => :rename(rename.parent, rename.species)
    :lump(lump) => :lump(lump.species)
  }
}

// Returns the position of the lump that made the split's parent, if its members were exactly the
// split's species.
fn lump_split_back(split: Split, earlier: [Step], makers: Makers) -> Size? {
  at = try lump_behind(split.parent, earlier, makers)
  is_exact = Set.of(earlier[at].members()) == Set.of(splits.species_of(split.daughters))
  if is_exact { at } else { none }
}

// Returns the position of the lump that made a species. It may have been renamed since, or have
// gone into another lump that was split back.
fn lump_behind(species: Species, earlier: [Step], makers: Makers) -> Size? {
  var name = copy species, end = earlier.size
  loop {
    at = try makers.last_before(name, end)
    match earlier[at].event {
      :lump(_) => return at
      :split(_, split_back) => end = try split_back
      :rename(old_name, _) => {
        name = old_name
        end = at
      }
    }
  }
}

// Whether the last species to have this name comes from the one that has it before these steps.
pub fn stays_in_family(name: Species, later: [Step]) -> Bool {
  var family: Set<Species> = Set.of([name]), is_in_family = true
  for step in later {
    if step.parents.any(parent => family.has(parent)) {
      family.retain(species => not step.parents.has(species))
      family.extend(step.products)
    }

    if step.products.has(name) { is_in_family = family.has(name) }
  }

  is_in_family
}
