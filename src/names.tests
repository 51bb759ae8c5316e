import ./helpers { marks }

test "case, spaces and apostrophes don't make a new species" {
  var spellings = Spellings.new()
  expect spellings.species(" Cassin's Vireo ") == "Cassin's Vireo"
  expect spellings.species(each("cassin’s  VIREO", "Cassin's\u{a0}Vireo")) == "Cassin's Vireo"
  expect spellings.species("Cassin's Finch") == "Cassin's Finch"
}

table Curl | mark: Str {
  straight | "'"
  left     | "\u{2018}"
  right    | "\u{2019}"
  reversed | "\u{201b}"
  okina    | "\u{2bb}"
  modifier | "\u{2bc}"
}

test "a name means the same however each apostrophe curls" (parts: List<(Curl, Text)>, last: Curl) {
  ending = each("", "o", "sp")
  curled = parts.map(((curl, part)) => "{curl.mark}{part}").join("") + "a{last.mark}{ending}"
  straight = parts.map(((_, part)) => "'{part}").join("") + "a'{ending}"
  expect key(curled) == key(straight)
  expect is_one_species(curled) == is_one_species(straight)
}

test "a group, a choice or a hybrid isn't one species" {
  expect not is_one_species(each("gull sp.", "Gull SP", "A/B Scaup", "A; B", "A x B", "A × B"))
  expect is_one_species(each("Xantus's Murrelet", "Fox Sparrow", "Ibis", "Spinetail"))
}

test "any kind of space separates words" {
  name = "gull{each("\u{a0}", "\u{2003}", "\u{202f}", "\t", "  ")}sp."
  expect key(name) == "gull sp."
  expect not is_one_species(name)
}

table Marker      | word: Str {
  one_unknown     | "sp"
  several_unknown | "spp"
  cross           | "x"
  times           | "×"
  hybrid          | "hybrid"
  choice          | "or"
}

// Whatever might be typed between two words.
type Gap = Int where 0 <= it < gaps.size

const gaps: List<Char> = " \u{a0}.,:?!*-–()[]\"“”'".char_list()

fn gap_of(first: Gap, second: Gap?) -> Text {
  if second is some(at) { "{gaps[first]}{gaps[at]}" } else { "{gaps[first]}" }
}

test "a marker counts wherever it's a word of its own, and never as part of a longer one" (
  marker: Marker,
  is_shouted: Bool,
  before: (Gap, Gap?),
  after: (Gap, Gap?),
) {
  word = if is_shouted { marker.word.upper_ascii() } else { copy marker.word }
  (left, right) = (gap_of(before.0, before.1), gap_of(after.0, after.1))
  expect not is_one_species("gull{left}{word}{right}large")
  expect not is_one_species("gull{left}{word}") and not is_one_species("{word}{right}gull")
  if marker is not :times {
    is_guess = left.has('?') or right.has('?')
    expect is_one_species("gull{left}{word}é{right}large") == not is_guess
    expect is_one_species("gull{left}e\u{301}{word}{right}large") == not is_guess
  }
}

test "a sign of doubt counts anywhere, even inside a word" (before: Text, after: Text) {
  expect not is_one_species("{before}{each("/", ";", "×", "?")}{after}")
}

test "a name matches without just the invisible marks" {
  for code in 0..=0xffff {
    c = Char.of(u32(code)) else continue
    if code is 0x2100..=0xfdff { continue }
    expect (key("Mer{c}lin") == "merlin") == marks.has(c)
  }
}

test "a mark hides no accent or space" {
  mark = each(marks)
  expect key("{mark} Ru{mark}\u{308}ppell's {mark} Vulture {mark}") == key("Rüppell's Vulture")
}
