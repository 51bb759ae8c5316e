// Reads and writes CSV. In a file that a person keeps, it gathers the mistakes so that one run
// shows them all.
import csv
import time { Date }
import unicode
import ./names
import ./places { Place }

pub data Mistake { line: Size, message: Text }
pub data Rejected { mistakes: List<Mistake> }

pub fn reject(line: Size, message: Str) -> Rejected {
  Rejected { mistakes: [Mistake { line, message }] }
}

pub type Sheet {
  pub readonly header: List<Text>,
  pub readonly header_line: Size,
  columns: Map<Text, Size>,
  reader: csv.Reader,
  pub readonly mistakes: List<Mistake> = [],
}
  claim @reader.separator_byte() == ',' and not @reader.is_exact()
  claim every name, at in @columns { at < @header.size and names.key(@header[at]) == name }

pub type Row { pub readonly line: Size, pub readonly cells: [Text], columns: read Map<Text, Size> }

// A row's cells, as the csv library's proofs give them.
pub type Cells = List<List<u8>>

// Every row of a CSV file, including its header.
pub spec fn rows_of(text: Str) -> List<Cells> { csv.table_of(csv.without_bom(text, true), ',') }

pub spec fn without_blanks(rows: [Cells]) -> [Cells] { rows.filter(row => not is_blank(row)) }

// No real cell is over the size limit, but `names.is_blank` can't be given one that is.
spec fn is_blank(row: Cells) -> Bool {
  opaque
  every cell in row {
    cell.size <= Size.max_items() and cell.utf8() is some(text) and names.is_blank(text)
  }
}

fn has_only_blanks(cells: [Text]) -> Bool {
  claim result == is_blank(cells)

  cells.all(cell => names.is_blank(cell))
}

const ditto_mistake = "write the cell out, since a ditto mark (\") joins this row to the next"

// A lone " opens a quoted cell, which takes in the rest of its row and those up to the next ". Such
// a cell begins with what followed the ", which is a comma or the end of the line.
fn has_ditto(cells: [Text]) -> Bool {
  cells.any(cell => {
    if not cell.has('\n') and not cell.has('\r') { return false }
    (spaces, rest) = unicode.split_prefix_where(cell, names.is_space_or_mark)
    spaces.has('\n') or spaces.has('\r') or rest.starts_with(",")
  })
}

pub spec fn Sheet.rows_left(self) -> [Cells] {
  without_blanks(csv.table_of(@reader.remaining(), ','))
}

// Reads the header, which has to name the required columns.
pub fn open(text: Str, required: [Str]) -> Sheet {
  claim if succeeds {
    rows_of(text).size > 0
      and result.header == rows_of(text)[0]
      and result.rows_left() == without_blanks(rows_of(text)[1..])
  }

  claim if succeeds {
    every column in required { result.has(column) }
  }

  var reader = csv.reader(text, ',')
  has_header = reader.next() catch e { fail reject(e.line, "{e.kind.message()}") }
  if not has_header { fail reject(1, "expected the header {required.join(",")}") }
  if has_ditto(reader.row) { fail reject(reader.line, ditto_mistake) }

  var columns = Map<Text, Size>()
  for at, heading in reader.row {
    name = names.key(heading)
    if name.is_empty() { continue }
    if columns.has(name) { fail reject(reader.line, "two columns are called {name}") }
    columns[name] = at
  }

  missing = required.filter(name => not columns.has(name))
  if not missing.is_empty() {
    fail reject(reader.line, "the header lacks these columns: {missing.join(", ")}")
  }

  Sheet { header: copy reader.row, header_line: reader.line, columns, reader }
}

pub fn Sheet.has(self, column: Str) -> Bool { @columns.has(column) }

pub fn Sheet.position_of(self, column: Str) -> Size {
  proved require @has(column)

  @columns[column]
}

// Moves to the next row that isn't wholly blank, and returns false if there's none. A row that's
// malformed is noted as a mistake and passed over.
pub fn Sheet.next_row(edit self) -> Bool {
  claim @header == old @header
  claim if result { @row().cells.size == @header.size }
  claim if @mistakes.is_empty() {
    (old @mistakes).is_empty()
      and (old self).rows_left() == if result { [@row().cells] + @rows_left() } else { [] }
  }

  loop {
    invariant if @mistakes.is_empty() {
      (old @mistakes).is_empty() and @rows_left() == (old self).rows_left()
    }

    spec unread = @reader.remaining()
    has_row = @reader.next() catch e {
      // After a bad quote there's no telling where the next row starts.
      @mistakes.push(Mistake { line: e.line, message: "{e.kind.message()}" })
      return false
    }

    if not has_row { return false }

    cells = @reader.row
    prove without_blanks(csv.table_of(unread, ','))
      == (if is_blank(cells) { [] } else { [cells] }) + @rows_left()
    if has_ditto(cells) {
      @note(@row().mistake(ditto_mistake))
      continue
    }

    if has_only_blanks(cells) { continue }
    if cells.size == @header.size { return true }
    @note(@row().mistake("expected {@header.size} cells, but found {cells.size}"))
  }
}

pub fn Sheet.row(self) -> Row {
  Row { line: @reader.line, cells: @reader.row, columns: @columns }
}

pub fn Sheet.note(edit self, take mistake: Mistake) { @mistakes.push(mistake) }

// Fails with every mistake that was noted, if there's any.
pub fn Sheet.finish(self) {
  if not @mistakes.is_empty() { fail Rejected { mistakes: @mistakes } }
}

// Parses every row that isn't wholly blank.
pub fn Sheet.read_rows<T: Owned>(edit self, parse: fn(Row) -> T fails Mistake) -> List<T> {
  claim if succeeds { result.size == (old self).rows_left().size }

  var items = List<T>()
  while @next_row() {
    invariant if @mistakes.is_empty() {
      items.size + @rows_left().size == (old self).rows_left().size
    }

    items.push(parse(@row())) catch mistake { @note(mistake) }
  }

  @finish()
  items
}

pub fn Row.mistake(self, message: Str) -> Mistake { Mistake { line: @line, message } }

// Returns the trimmed cell, or none if it's blank or the sheet has no such column.
pub fn Row.optional(self, column: Str) -> Str? {
  cell = unicode.trim(@cells[try @columns.get(column)])
  if names.is_blank(cell) { none } else { cell }
}

pub fn Row.required(self, column: Str) -> Str {
  @optional(column) else fail @mistake("{column} is blank")
}

pub fn Row.date(self, column: Str) -> Date {
  cell = @required(column)
  Date.parse(cell) else fail @mistake("{column} \"{cell}\" isn't a date such as 2010-07-31")
}

pub fn Row.place(self, column: Str) -> Place {
  cell = @required(column)
  places.parse(cell) else fail @mistake("{column} \"{cell}\" has a blank part")
}

// Returns the first row as it's written, or none if that's missing or malformed.
pub fn header_of(text: Str) -> List<Text>? {
  var reader = csv.reader(text, ',')
  has_header = reader.next() catch _ { return none }
  if has_header { copy reader.row } else { none }
}

pub fn write(table: [List<Text>]) -> Text {
  proved require every row in table { row.size > 0 }
  claim csv.has_same_cells(table, rows_of(result))

  var writer = csv.Writer.for_programs(',', line_ending: :lf)
  for at, row in table {
    spec before = writer.pending_text()
    writer.write_row(row)
    proof csv.written_table_grows(writer.pending_text(), before, table, at, writer)
  }

  proof csv.written_table_reads_back(writer.pending_text(), table, ',', false)
  writer.take_text()
}
