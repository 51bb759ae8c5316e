// Locations and regions, which are both written as a path such as US/California/Point Reyes.
import ./names

// The parts of the path, widest first, in the form that they're compared in.
pub type Place = List<Text> where it.size > 0

// Returns none if a part of the path is blank.
pub fn parse(text: Str) -> Place? {
  parts = text.split('/').map(part => names.key(part))
  if parts.any(part => part.is_empty()) { return none }
  Place.of(parts)
}

pub spec fn is_inside(inner: Place, outer: Place) -> Bool {
  outer.size <= inner.size and every at in 0..outer.size { inner[at] == outer[at] }
}

pub spec fn meet(first: Place, second: Place) -> Bool {
  is_inside(first, second) or is_inside(second, first)
}

// A vague location such as US overlaps every region inside it, since the bird could have been in
// any of them.
pub fn overlap(first: Place, second: Place) -> Bool {
  claim result == meet(first, second)

  depth = min(first.size, second.size)
  first[..depth] == second[..depth]
}
