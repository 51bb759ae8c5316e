import ./helpers { mistakes_in }

fn years(text: Str) -> List<Int> {
  var sheet = open(text, ["date", "name"])
  sheet.read_rows(row => Int(row.date("date").year))
}

test "columns are found by name, and blank rows are skipped" {
  expect years("\u{feff}Name, DATE ,,\r\na, 2010-01-01 ,,\r\n\r\n,, ,\r\nb,2011-01-01,,")
    == [2010, 2011]
  expect years("date,name\n").is_empty()
}

test "a bad header is refused" {
  expect mistakes_in(() => years("")) == ["1: expected the header date,name"]
  expect mistakes_in(() => years("date;name")) == ["1: the header lacks these columns: date, name"]
  expect mistakes_in(() => years("date,name,Date")) == ["1: two columns are called date"]
}

test "every bad row is reported, with its line" {
  text = "date,name\n2010-02-30,\"a\nb\"\n,c\n2010-01-01\n2010-01-01,d\n2010-01-01,\"e\n"
  expect mistakes_in(() => years(text)) == [
    "2: date \"2010-02-30\" isn't a date such as 2010-07-31",
    "4: date is blank",
    "5: expected 2 cells, but found 1",
    "7: a quote isn't closed",
  ]
}

test "ditto marks are named, even in the header, in other columns or in a row that reads as blank" {
  expect mistakes_in(() => years("date,name,\"\n2010-01-01,a,\"")) == ["1: {ditto_mistake}"]
  expect mistakes_in(() => years("date,name\n\",a\n2010-01-01,\"\n\"\n\"\n,b"))
    == ["2: {ditto_mistake}", "4: {ditto_mistake}", "6: date is blank"]
}

fn lines_read(text: Str) -> List<Size> {
  var sheet = open(text, [])
  sheet.read_rows(row => row.line)
}

test "wherever a lone quote is typed, the file is refused or each typed row is read" {
  (header, ending) = (each("a,b", "a,\"", "\",b"), each("\n", "\r\n"))
  cells = ["", "x", "\"", "\" ", "\"\u{a0}", "\"\u{200e}", "\"x, y\""]
  rows = cells.flat_map(first => cells.map(second => "{first},{second}"))
  for second in rows {
    for third in rows {
      for fourth in [",", "x,x", "\",x", "x,\"", "\""] {
        typed = [header, second, third, fourth]
        text = typed.join(ending)
        read = lines_read(text) catch _ {
          expect text.has('"')
          continue
        }

        expect read == [2, 3, 4].filter(line => typed[line - 1] != ",")
      }
    }
  }
}

test "a file's header is its first row as it's written, whatever follows" {
  expect header_of("\u{feff}\"a\", B\r\n\"") == ["a", " B"]
  expect header_of(each("", "\"a,b")) is none
}
