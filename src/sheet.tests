fn names(text: Str) -> List<Text> {
  read_rows(text, ["name"], ["could be"])
    .map(row => "{row.line}:{row.cell("name")}:{row.cell("could be")}")
}

fn problems(text: Str) -> List<Text> {
  _ = names(text) catch e {
    return e.problems.map(problem => "{problem.line}: {problem.message}")
  }

  []
}

test "columns are found by their titles, and others are ignored" {
  expect names("Plot,Could_Be, NAME\n4,a; b,Poa\n") == ["2:Poa:a; b"]
  expect names("name\nPoa annua\n") == ["2:Poa annua:"]
  expect names("name\n").is_empty()
}

test "a spreadsheet's export is read as it is" {
  separator = each(",", ";", "\t")
  expect names("\u{feff}name{separator}cover\r\n\"Poa, tall\"{separator}5\r\n") == ["2:Poa, tall:"]
}

test "blank rows, short rows and stray spaces do no harm" {
  expect names("name,could be,\n\n , ,\n Poa \u{a0} annua \nBriza,,,\n")
    == ["4:Poa annua:", "5:Briza:"]
}

test "a file that could be misread is refused" {
  expect problems(each("", "Poa annua\nBriza media\n")) == [`1: the header needs a "name" column`]
  expect problems("name,Name\n") == [`1: the header has two "name" columns`]
  expect problems("name\nPoa,Briza\n") == ["2: this row has more cells than the header"]
  expect problems("name\nPoa\n\"Briza\n") == ["3: a quote isn't closed"]
}

test "semicolons in the cells don't change the separator" {
  expect names("name,could be\nBriza\nPoa,a; b\nCarex,c; d\n")
    == ["2:Briza:", "3:Poa:a; b", "4:Carex:c; d"]
}

test "punctuation in another column's title doesn't change the separator" {
  expect names("name;cover, %\nPoa;0,5\n") == ["2:Poa:"]
  expect names("name\tcover, %\nPoa\t5\n") == ["2:Poa:"]
  expect names("name,\"plots (a; b; c)\"\nPoa,a\n") == ["2:Poa:"]
  expect names("\"cover\nin June\";name\n5;Poa\n") == ["3:Poa:"]
}

table Piece | text: Str {
  word      | "cover"
  space     | " "
  comma     | ","
  semicolon | ";"
  tab       | "\t"
  quote     | "\""
  newline   | "\n"
}

data OtherColumn { title: List<Piece>, cell: List<Piece>, is_first: Bool }

fn joined(pieces: [Piece]) -> Text { pieces.map(piece => piece.text).join("") }

test "a sheet is read back whatever its other columns hold" (others: List<OtherColumn>) {
  var header: List<Text> = ["name", "could be"], row: List<Text> = ["Poa", "a; b"]
  for other in others {
    at = if other.is_first { 0 } else { header.size }
    header.insert(at, "x{joined(other.title)}")
    row.insert(at, joined(other.cell))
  }

  var writer = csv.Writer.for_programs(each(',', ';', '\t'))
  writer.write_row(header)
  writer.write_row(row)
  rows = read_rows(writer.take_text(), ["name"], ["could be"])
  expect rows.map(it => "{it.cell("name")}:{it.cell("could be")}") == ["Poa:a; b"]
}
