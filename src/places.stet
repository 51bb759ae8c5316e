// Locations and regions, which are both written as a path such as US/California/Point Reyes.
import ./names

// The parts of the path, widest first, in the form that they're compared in.
pub type Place = List<Text> where it.size > 0

// Returns none if a part of the path is blank.
pub fn parse(text: Str) -> Place? {
  parts = text.split('/').map(part => names.key(part))
  if parts.any(part => part.is_empty()) { return none }
  Place.of(parts)
}

pub spec fn is_inside(inner: Place, outer: Place) -> Bool {
  outer.size <= inner.size and every at in 0..outer.size { inner[at] == outer[at] }
}

pub spec fn meet(first: Place, second: Place) -> Bool {
  is_inside(first, second) or is_inside(second, first)
}

// Returns the positions of the items whose places meet `location`. A vague location such as US
// meets every region inside it, since the bird could have been in any of them.
pub fn find_meeting<T>(items: [T], place_of: fn(T) -> read Place, location: Place) -> List<Size> {
  proved require items.is_sorted_by(item => place_of(item)[..])
  claim every at in result { at < items.size and meet(place_of(items[at]), location) }
  claim every at, item in items {
    if meet(place_of(item), location) { result.has(at) }
  }

  // Cut to the location's depth, such a place is the location or one of the places around it.
  var found = List<Size>()
  for last in 0..location.size {
    invariant every at, item in items {
      if meet(place_of(item), location) and min(place_of(item).size, location.size) <= last {
        found.has(at)
      }
    }

    (start, end) = span_of(items, place_of, location.size, location[..=last])
    spec earlier = found
    for next in start..end {
      invariant every at: Size { found.has(at) == (earlier.has(at) or start <= at < next) }

      found.push(next)
    }
  }

  found
}

// Returns where the items start and end whose first `depth` parts are `wanted`.
fn span_of<T>(
  items: [T],
  place_of: fn(T) -> read Place,
  depth: Size,
  wanted: [Text],
) -> (Size, Size) {
  proved require items.is_sorted_by(item => place_of(item)[..])
  claim result.0 <= result.1 <= items.size
  claim every at, item in items {
    (result.0 <= at < result.1) == (place_of(item).first_items(depth) == wanted)
  }

  proof cutting_keeps_order(items.map(item => place_of(item)), depth)
  prove items.is_partitioned(item => place_of(item).first_items(depth) < wanted)
  prove items.is_partitioned(item => place_of(item).first_items(depth) <= wanted)
  start = items.partition_point(item => place_of(item).first_items(depth) < wanted)
  end = items.partition_point(item => place_of(item).first_items(depth) <= wanted)
  (start, end)
}

proof fn cutting_keeps_order(listed: [Place], depth: Size) {
  require listed.is_sorted_by(place => place[..])
  claim every later in 0..listed.size {
    every earlier in 0..later {
      listed[earlier].first_items(depth) <= listed[later].first_items(depth)
    }
  }

  prove every later in 0..listed.size {
    every earlier in 0..later { listed[earlier][..] <= listed[later][..] }
  }
}
