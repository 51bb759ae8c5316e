// Checks the ranges that splits are given against the truth, and not against the program's rules.
// Populations stay put while revisions rename them, and the program sees only the tables.
import ./helpers { daughter, lump, place, rename, split }
import ./past_ranges
import ./ranges { Ranges }
import ./revisions { Revision }
import ./splits { Area }

type Name = a | b | c | d | e | f
type Site = north | south | east | west
data Population { site: Site, name: Name }

// A split moves each of its parent's populations to one name or the other.
type Step =
  | split(parent: Name, first: Name, second: Name, goes_first: [Bool; 8])
  | lump(first: Name, second: Name, to: Name)
  | rename(from: Name, to: Name)

// `eras[n]` has the populations before revision n, and its last item has them as they are today.
type History { eras: List<List<Population>>, revisions: List<Revision> = [] }

fn sites_of(era: [Population], name: Str) -> List<Site> {
  era.filter(each => each.name.name == name).map(each => each.site)
}

// Whether splitting `parent` into `next` gives its populations just the names that they had in an
// earlier era, but divides them differently.
fn History.redraws(self, parent: Name, next: [Population]) -> Bool {
  now = @eras[@revisions.size]
  moved = List.filled_by(now.size, at => at).filter(at => now[at].name == parent)
  given = moved.map(at => next[at].name)
  @eras.any(era => {
    had = moved.map(at => era[at].name)
    had != given and Set.of(had) == Set.of(given)
  })
}

// Skips a step that's impossible, and the two kinds that the tables can't reveal (see README.md):
// joining a species that no revision has mentioned, and splitting a lump under its old names but
// along a new line.
fn History.take_step(edit self, step: Step) {
  now = copy @eras[@revisions.size]
  var next = copy now
  revision = match step {
    :rename(from, to) => return @take_step(:lump(from, from, to))
    :split(parent, first, second, goes_first) => {
      var given = Set<Name>()
      for at, each in now {
        if each.name != parent { continue }
        next[at].name = if goes_first[at] { first } else { second }
        given.add(next[at].name)
      }

      if given.size < 2 { return }
      split("2000-01-01", parent.name, [daughter(first.name), daughter(second.name)])
    }
    :lump(first, second, to) => {
      if [first, second].any(name => sites_of(now, name.name).is_empty()) { return }
      for edit each in next {
        if each.name == first or each.name == second { each.name = to }
      }

      if first == second {
        rename("2000-01-01", first.name, to.name)
      } else {
        lump("2000-01-01", [first.name, second.name], to.name)
      }
    }
  }

  for name in revision.products().filter(product => not revision.revises(product)) {
    latest = @revisions.last_where(each => each.revises(name) or each.makes(name))
    joins_unlisted = latest is none and not sites_of(now, name).is_empty()
    redraws_lump = step is :split(parent, ..)
      and sites_of(now, name).is_empty()
      and @revisions.any(earlier => earlier.retires(name) and earlier.change is not :split(_))
      and @redraws(parent, next)
    if joins_unlisted or redraws_lump { return }
  }

  @revisions.push(revision)
  @eras.push(next)
}

// Few names are in use at first, so that there's a lot to split and names to split it into.
fn History.of(sites: [Site; 8], steps: [Step]) -> History {
  first =
    List.filled_by(8, at => Population { site: sites[at], name: if at < 5 { :a } else { :b } })
  var history = History { eras: [first] }
  for step in steps { history.take_step(step) }
  history
}

// Gives each name the range that it had when it was last in use.
fn History.range_table(self, left_out: Name?) -> Ranges {
  var table = Ranges()
  for era in @eras {
    for name in Name.all.filter(each => each != left_out) {
      areas = sites_of(era, name.name).map(site => Area { region: place(site.name) })
      if not areas.is_empty() { table[name.name] = Set.of(areas) }
    }
  }

  table
}

test "a split picks a species only where it alone lived at the time" (
  sites: [Site; 8],
  steps: [Step; 36],
  left_out: Name?,
) {
  history = History.of(sites, steps)
  for at, revision in past_ranges.attach(history.revisions, history.range_table(left_out)) {
    :split(found) = revision.change else continue
    for site in Site.all {
      :only(chosen) = found.decide(place(site.name)) else continue
      expect revision.products().filter(name => sites_of(history.eras[at + 1], name).has(site))
        == [chosen]
    }
  }
}

// Whether `name` is a lump that's new in this era, and a later split has just its members' names.
fn History.is_split_back(self, name: Name, era: Int) -> Bool {
  var members = Set<Text>()
  for at, each in @eras[era] {
    if each.name == name { members.add(@eras[era - 1][at].name.name) }
  }

  @revisions[era..].any(later => later.change is :split(_) and Set.of(later.products()) == members)
}

// The names that population `at` has from era `first` on, each with its era, until it's lumped. A
// lump that keeps its name doesn't count, unless that's split back.
fn History.names_of(self, at: Int, first: Int) -> List<(Name, Int)> {
  var found: List<(Name, Int)> = [(@eras[first][at].name, first)]
  for era in first + 1..@eras.size {
    (was, now) = (@eras[era - 1][at].name, @eras[era][at].name)
    is_lumped =
      @revisions[era - 1].parents().size > 1 or sites_of(@eras[era - 1], now.name).size > 0
    if (now != was and is_lumped) or @is_split_back(now, era) { break }
    found.push((now, era))
  }

  found
}

// Whether the rows under `name` are for a species that population `at` went into after era `first`
// with no lump, or else are under a name that a rename gave it, and which it was the last to have.
fn History.is_listed_as(self, at: Int, first: Int, name: Name) -> Bool {
  last = @eras.find_last_where(era => sites_of(era, name.name).size > 0) else return false
  @eras[last][at].name == name and @names_of(at, first).any(((had, era)) => {
    is_renamed =
      era > first and @revisions[era - 1].change is not :split(_) and @eras[era - 1][at].name != had
    had == name and (era == last or is_renamed)
  })
}

test "a split never rules a species out where the table lists it, under whichever name" (
  sites: [Site; 8],
  steps: [Step; 36],
  rows: [Population; 8],
) {
  history = History.of(sites, steps)
  var table = Ranges()
  for row in rows {
    table.get_or_insert(row.name.name, Set()).add(Area { region: place(row.site.name) })
  }

  for era, revision in past_ranges.attach(history.revisions, table) {
    :split(found) = revision.change else continue
    for row in rows {
      :only(chosen) = found.decide(place(row.site.name)) else continue
      for at, each in history.eras[era + 1] {
        if revision.makes(each.name.name) and history.is_listed_as(at, era + 1, row.name) {
          expect chosen == each.name.name
        }
      }
    }
  }
}
