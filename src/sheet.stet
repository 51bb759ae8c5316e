// Reads a CSV file that a person keeps, and gathers its mistakes so that one run shows them all.
import csv
import time { Date }
import unicode
import ./names
import ./places { Place }

pub data Mistake { line: Size, message: Text }
pub data Rejected { mistakes: List<Mistake> }

pub fn reject(line: Size, message: Str) -> Rejected {
  Rejected { mistakes: [Mistake { line, message }] }
}

pub type Sheet {
  pub readonly header: List<Text>,
  pub readonly header_line: Size,
  columns: Map<Text, Size>,
  reader: csv.Reader,
}

pub type Row { pub readonly line: Size, pub readonly cells: [Text], columns: read Map<Text, Size> }

// Reads the header, which has to name the required columns.
pub fn open(text: Str, required: [Str]) -> Sheet {
  var reader = csv.reader(text, ',')
  has_header = reader.next() catch e { fail reject(e.line, "{e.kind.message()}") }
  if not has_header { fail reject(1, "expected the header {required.join(",")}") }

  var columns = Map<Text, Size>()
  for at, heading in reader.row {
    name = names.key(heading)
    if name.is_empty() { continue }
    if columns.has(name) { fail reject(reader.line, "two columns are called {name}") }
    columns[name] = at
  }

  missing = required.filter(name => not columns.has(name))
  if not missing.is_empty() {
    fail reject(reader.line, "the header lacks these columns: {missing.join(", ")}")
  }

  Sheet { header: copy reader.row, header_line: reader.line, columns, reader }
}

// Returns the column's position.
pub fn Sheet.find(self, column: Str) -> Size? { @columns.get(column) }

// Parses every row that isn't wholly blank.
pub fn Sheet.read_rows<T: Owned>(edit self, parse: fn(Row) -> T fails Mistake) -> List<T> {
  var items = List<T>(), mistakes = List<Mistake>()
  loop {
    has_row = @reader.next() catch e {
      // After a bad quote there's no telling where the next row starts.
      mistakes.push(Mistake { line: e.line, message: "{e.kind.message()}" })
      break
    }

    if not has_row { break }

    row = Row { line: @reader.line, cells: @reader.row, columns: @columns }
    if row.cells.all(cell => unicode.trim(cell).is_empty()) { continue }
    if row.cells.size != @header.size {
      mistakes.push(row.mistake("expected {@header.size} cells, but found {row.cells.size}"))
      continue
    }

    items.push(parse(row)) catch mistake { mistakes.push(mistake) }
  }

  if not mistakes.is_empty() { fail Rejected { mistakes } }
  items
}

pub fn Row.mistake(self, message: Str) -> Mistake { Mistake { line: @line, message } }

// Returns the trimmed cell, or none if it's blank or the sheet has no such column.
pub fn Row.optional(self, column: Str) -> Str? {
  cell = unicode.trim(@cells[try @columns.get(column)])
  if cell.is_empty() { none } else { cell }
}

pub fn Row.required(self, column: Str) -> Str {
  @optional(column) else fail @mistake("{column} is blank")
}

pub fn Row.date(self, column: Str) -> Date {
  cell = @required(column)
  Date.parse(cell) else fail @mistake("{column} \"{cell}\" isn't a date such as 2010-07-31")
}

pub fn Row.place(self, column: Str) -> Place {
  cell = @required(column)
  places.parse(cell) else fail @mistake("{column} \"{cell}\" has a blank part")
}
