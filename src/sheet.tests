fn names(text: Str) -> List<Text> {
  read_rows(text, ["name"], ["could be"])
    .map(row => "{row.line}:{row.cell("name")}:{row.cell("could be")}")
}

fn problems(text: Str) -> List<Text> {
  _ = names(text) catch e {
    return e.problems.map(problem => "{problem.line}: {problem.message}")
  }

  []
}

test "columns are found by their titles, and others are ignored" {
  expect names("Plot,Could_Be, NAME\n4,a; b,Poa\n") == ["2:Poa:a; b"]
  expect names("name\nPoa annua\n") == ["2:Poa annua:"]
  expect names("name\n").is_empty()
}

test "a spreadsheet's export is read as it is" {
  separator = each(",", ";", "\t")
  expect names("\u{feff}name{separator}cover\r\n\"Poa, tall\"{separator}5\r\n") == ["2:Poa, tall:"]
}

test "blank rows, short rows and stray spaces do no harm" {
  expect names("name,could be,\n\n , ,\n Poa \u{a0} annua \nBriza,,,\n")
    == ["4:Poa annua:", "5:Briza:"]
}

test "a file that could be misread is refused" {
  expect problems(each("", "Poa annua\nBriza media\n")) == [`1: the header needs a "name" column`]
  expect problems("name,Name\n") == [`1: the header has two "name" columns`]
  expect problems("name\nPoa,Briza\n") == ["2: this row has more cells than the header"]
  expect problems("name\nPoa\n\"Briza\n") == ["3: a quote isn't closed"]
}

test "each ditto mark that opens a cell is refused by its own line, even in the header" {
  expect problems("name,a,b\nPoa,\"one\ntwo\",\"\nBriza,,\"\n\"\n\"\n")
    == ["3: {ditto_message}", "5: {ditto_message}"]
  expect problems("\u{feff}\",name\n\",name\nx,Poa\n") == ["1: {ditto_message}"]
}

test "other quotes aren't taken for ditto marks" {
  expect names("name,a\nPoa,\", and so on\"\nBriza,\"\"\"\n\"\n") == ["2:Poa:", "3:Briza:"]
  expect problems("name,height\nPoa,5\"\nBriza,6\"\n")
    == ["2: {csv.ErrorKind.bare_quote.message()}"]
}

test "semicolons in the cells don't change the separator" {
  expect names("name,could be\nBriza\nPoa,a; b\nCarex,c; d\n")
    == ["2:Briza:", "3:Poa:a; b", "4:Carex:c; d"]
}

test "punctuation in another column's title doesn't change the separator" {
  expect names("name;cover, %\nPoa;0,5\n") == ["2:Poa:"]
  expect names("name\tcover, %\nPoa\t5\n") == ["2:Poa:"]
  expect names("name,\"plots (a; b; c)\"\nPoa,a\n") == ["2:Poa:"]
  expect names("\"cover\nin June\";name\n5;Poa\n") == ["3:Poa:"]
}

table Piece | text: Str {
  word      | "cover"
  space     | " "
  comma     | ","
  semicolon | ";"
  tab       | "\t"
  quote     | "\""
  newline   | "\n"
}

data OtherColumn { title: List<Piece>, cell: List<Piece>, is_first: Bool }

fn joined(pieces: [Piece]) -> Text { pieces.map(piece => piece.text).join("") }

// Whether a quote before these pieces would look like a cell of its own, and yet not end in its
// line.
fn looks_like_ditto(pieces: [Piece], separator: csv.Separator) -> Bool {
  mark = "{Char(separator)}"
  first = pieces.first_where(piece => piece.text == mark or piece is not :space | :tab)
  pieces.has(:newline) and first is some(piece) and (piece is :newline or piece.text == mark)
}

test "a sheet is read back whatever its other columns hold, but for a ditto" (
  others: List<OtherColumn>,
) {
  var header: List<Text> = ["name", "could be"], row: List<Text> = ["Poa", "a; b"]
  for other in others {
    at = if other.is_first { 0 } else { header.size }
    header.insert(at, "x{joined(other.title)}")
    row.insert(at, joined(other.cell))
  }

  separator: csv.Separator = each(',', ';', '\t')
  var writer = csv.Writer.for_programs(separator)
  writer.write_row(header)
  writer.write_row(row)
  text = writer.take_text()
  dittos = others.count(other => looks_like_ditto(other.cell, separator))
  if dittos > 0 {
    expect problems(text).map(problem => problem.contains("ditto")) == List.filled(dittos, true)
    return
  }

  rows = read_rows(text, ["name"], ["could be"])
  expect rows.map(it => "{it.cell("name")}:{it.cell("could be")}") == ["Poa:a; b"]
}

table Note     | text: Str                   | is_ditto: Bool {
  blank        | ""                          | false
  word         | "bank"                      | false
  quoted       | "\"a \"\"tall\"\" one\""    | false
  two_lines    | "\"one bush\nby the gate\"" | false
  ditto        | "\""                        | true
  spaced_ditto | "\"  "                      | true
}

test "a hand-typed sheet loses no row, or is refused at its first ditto mark" (
  notes: List<Note>,
  are_notes_first: Bool,
) {
  separator = each(",", ";", "\t")
  var text = if are_notes_first { "notes{separator}name\n" } else { "name{separator}notes\n" }
  var expected = List<Text>(), ditto_lines = List<Int>()
  for at, note in notes {
    line = text.count("\n") + 1
    expected.push("{line}:Poa {at}:")
    if note.is_ditto { ditto_lines.push(line) }
    cells: List<Text> = [note.text, "Poa {at}"]
    text.add((if are_notes_first { cells } else { cells.reversed() }).join(separator) + "\n")
  }

  typed = text.replace("\n", each("\n", "\r\n"))
  if ditto_lines.is_empty() {
    expect names(typed) == expected
  } else if notes.last_where(note => note.text.has('"'))?.is_ditto == true
      and ditto_lines.size == 1 {
    expect problems(typed) == ["{ditto_lines[0]}: a quote isn't closed"]
  } else {
    expect problems(typed).first() is some(problem)
      and problem.starts_with("{ditto_lines[0]}: ")
      and problem.contains("ditto")
  }
}
