// Reads the CSV files, as a spreadsheet saves them or a person types them.
import csv
import unicode

pub data Problem { line: Int, message: Text }

// All that was found to be wrong with one file, so that it can be mended in one go.
pub data BadFile { problems: List<Problem> }

pub data Row { line: Int, cells: Map<Text, Text> }

// A column that the file or the row leaves out is blank.
pub fn Row.cell(self, column: Str) -> Str { @cells.get(column) else "" }

pub fn Row.problem(self, take message: Text) -> Problem { Problem { line: @line, message } }

// Carries on past an item that has a problem, and then fails with them all.
pub fn check_each<T>(items: [T], check: fn(T) fails Problem) {
  var problems = List<Problem>()
  for item in items {
    check(item) catch problem { problems.push(problem) }
  }

  refuse_any(problems)
}

fn refuse_any(take problems: List<Problem>) {
  claim fails == ((old problems).size > 0)

  if not problems.is_empty() { fail BadFile { problems } }
}

// Returns the rows under the header, with the columns that were asked for. Blank rows are left out.
pub fn read_rows(text: Str, required: [Str], optional: [Str] = []) -> List<Row> {
  lines = read_lines(text) catch e {
    fail BadFile { problems: [Problem { line: e.line, message: "{e.kind.message()}" }] }
  }

  header = lines.first() else Line { number: 1, cells: [] }
  columns = find_columns(header, required, optional)
  var rows = List<Row>(), problems = List<Problem>()
  for line in lines.last_items(max(lines.size - 1, 0)) {
    var row = Row { line: line.number, cells: Map() }
    for column, at in columns {
      if line.cells.get(at) is some(cell) { row.cells[column] = cell }
    }

    if line.cells.size > header.cells.size {
      problems.push(row.problem("this row has more cells than the header"))
    }

    rows.push(row)
  }

  refuse_any(problems)
  rows
}

// Its cells are tidy, and the last isn't blank.
data Line { number: Int, cells: List<Text> }

fn read_lines(text: Str) -> List<Line> {
  var reader = csv.reader(text, separator_of(text)), lines = List<Line>()
  while reader.next() {
    last = reader.row.find_last_where(cell => not tidy(cell).is_empty()) else continue
    lines.push(Line { number: reader.line, cells: reader.row[..=last].map(cell => tidy(cell)) })
  }

  lines
}

// Only the header decides. csv.guess_separator looks at the rows too, and is misled by the
// semicolons in a "could be" column.
fn separator_of(text: Str) -> csv.Separator {
  header = text.split('\n').first_where(line => not line.is_blank()) else return ','
  if header.count("\t") > max(header.count(","), header.count(";")) { return '\t' }
  if header.count(";") > header.count(",") { ';' } else { ',' }
}

fn find_columns(header: Line, required: [Str], optional: [Str]) -> Map<Text, Int> {
  var columns = Map<Text, Int>(), messages = List<Text>()
  for at, cell in header.cells {
    title = cell.lower_ascii().replace("_", " ").replace("-", " ")
    if not required.has(title) and not optional.has(title) { continue }
    if columns.has(title) { messages.push("the header has two \"{title}\" columns") }
    columns[title] = at
  }

  for title in required {
    if not columns.has(title) { messages.push("the header needs a \"{title}\" column") }
  }

  refuse_any(messages.map(message => Problem { line: header.number, message }))
  columns
}

// Trims the text, and makes each run of white space one plain space.
pub fn tidy(text: Str) -> Text {
  var tidied = "", is_after_space = false
  for char in unicode.trim(text).chars {
    if not char.is_space() {
      if is_after_space { tidied.push(' ') }
      tidied.push_char(char)
    }

    is_after_space = char.is_space()
  }

  tidied
}
