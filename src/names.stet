// Matches names that people typed in different ways.
import unicode
import ./splits { Species }

// Ignores case, invisible marks, extra spaces and the curl of an apostrophe, which spreadsheets add
// unasked.
pub fn key(name: Str) -> Text {
  straight = unicode.split_where(unicode.name_key(without_marks(name)), is_apostrophe).join("'")
  unicode.words(straight).join(" ")
}

// These come along when text is pasted: soft hyphens, zero-width characters and direction marks.
fn is_invisible_mark(c: Char) -> Bool {
  c is '\u{ad}' | '\u{200b}'..='\u{200f}' | '\u{202a}'..='\u{202e}' | '\u{2060}'
    | '\u{2066}'..='\u{2069}' | '\u{feff}'
}

fn without_marks(name: Str) -> Text {
  if name.is_ascii() { name } else { unicode.split_where(name, is_invisible_mark).join("") }
}

pub fn is_space_or_mark(c: Char) -> Bool { c.is_space() or is_invisible_mark(c) }

pub fn is_blank(text: Str) -> Bool {
  // The harm: a row with anything to see in it is never passed over as blank.
  claim result == every c in text.char_list() {
    c.is_space()
      or Int(c) is 0xad | 0x200b..=0x200f | 0x202a..=0x202e | 0x2060 | 0x2066..=0x2069 | 0xfeff
  }

  text.chars.all(is_space_or_mark)
}

// The last two are letters, and one of them is the ʻokina of Hawaiian names.
fn is_apostrophe(c: Char) -> Bool { c is '\'' | '‘' | '’' | '‛' | 'ʼ' | 'ʻ' }

// Spells each species the way that it was first written, less any invisible marks.
pub type Spellings { by_key: Map<Text, Species> = Map() }

pub fn Spellings.new() -> Spellings { Spellings {} }

pub fn Spellings.species(edit self, name: Str) -> Species {
  @by_key.get_or_insert(key(name), unicode.trim(without_marks(name)))
}

// Returns the words outside a name's round brackets, such as "Dark-eyed Junco" for "Dark-eyed
// (Oregon) Junco". It's none if the name has to be taken whole: there are no brackets, some part
// marks it as not one species, the brackets don't pair up or nothing would be left.
pub fn without_brackets(written: Str) -> Text? {
  if not written.has('(') { return none }
  name = without_marks(written)
  if not is_one_species(name) { return none }

  var outside = "", depth = 0
  for c in name.chars {
    match c {
      '(' => depth += 1
      ')' if depth == 0 => return none
      ')' => {
        depth -= 1
        outside.push(' ')
      }
      else => if depth == 0 { outside.push_char(c) }
    }
  }

  words = unicode.words(outside)
  if depth > 0 or words.is_empty() { none } else { words.join(" ") }
}

// Birders also record "gull sp.", "Greater/Lesser Scaup", guesses such as "Merlin?" and hybrids
// such as "Mallard x Gadwall".
pub fn is_one_species(name: Str) -> Bool {
  if name.has('/') or name.has(';') or name.has('?') or name.contains("×") { return false }

  // Punctuation ends a word too, as in "hawk (Buteo sp.)".
  words = unicode.split_where(name, c => {
    c.is_space() or unicode.is_punctuation_or_symbol(c) or is_apostrophe(c)
  })

  not words.any(word => is_doubtful_word(word))
}

fn is_doubtful_word(word: Str) -> Bool {
  ["sp", "spp", "x", "hybrid", "or"].any(doubtful => word.equals_no_case_ascii(doubtful))
}
