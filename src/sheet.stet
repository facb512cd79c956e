// Reads the CSV files, as a spreadsheet saves them or a person types them.
import csv
import unicode

pub data Problem { line: Int, message: Text }

// All that was found to be wrong with one file, so that it can be mended in one go.
pub data BadFile { problems: List<Problem> }

// Between semicolons, a cell such as "a; b" needs quotes, or b spills into the next column.
// `spills` has that next cell for each optional column, if it would otherwise be ignored.
pub data Row { line: Int, cells: Map<Text, Text>, spills: Map<Text, Text> }

// A column that the file or the row leaves out is blank.
pub fn Row.cell(self, column: Str) -> Str { @cells.get(column) else "" }

pub fn Row.problem(self, take message: Text) -> Problem { Problem { line: @line, message } }

// Carries on past an item that has a problem, and then fails with them all.
pub fn check_each<T>(items: [T], check: fn(T) fails Problem) {
  var problems = List<Problem>()
  for item in items {
    check(item) catch problem { problems.push(problem) }
  }

  refuse_any(problems)
}

fn refuse_any(take problems: List<Problem>) {
  claim fails == ((old problems).size > 0)

  if not problems.is_empty() { fail BadFile { problems } }
}

// Returns the rows under the header, with the columns that were asked for. Blank rows are left out.
pub fn read_rows(text: Str, required: [Str], optional: [Str] = []) -> List<Row> {
  separator = separator_of(text, required + optional)
  refuse_any(find_dittos(text, separator))
  lines = read_lines(text, separator) catch e {
    fail BadFile { problems: [Problem { line: e.line, message: "{e.kind.message()}" }] }
  }

  header = lines.first() else Line { number: 1, cells: [] }
  columns = find_columns(header, required, optional)
  spill_columns = if separator == ';' { ignored_after(optional, columns) } else { Map() }
  var rows = List<Row>(), problems = List<Problem>()
  for line in lines.last_items(max(lines.size - 1, 0)) {
    row = Row { line: line.number, cells: line.pick(columns), spills: line.pick(spill_columns) }
    if line.cells.size > header.cells.size {
      problems.push(row.problem("this row has more cells than the header"))
    }

    rows.push(row)
  }

  refuse_any(problems)
  rows
}

const ditto_message =
  "a quote opens a cell that runs on into the next line, and may be a ditto mark: "
    + "write out what it stands for, or start the cell with a word"

// A quote that's typed as a cell of its own swallows the rows up to the next one. This looks at the
// text and not at the parsed cells, since what's left may not be valid CSV.
fn find_dittos(text: Str, separator: csv.Separator) -> List<Problem> {
  var problems = List<Problem>(), rest = text.trim_prefix("\u{feff}"), line = 1
  while rest.cut('"') is (before, some(after)) {
    // The reader refuses a quote that's inside a cell, or isn't closed.
    if before.bytes.last() is some(last) and last != separator and last != '\n' { break }
    cell = up_to_closing_quote(after) else break
    line += before.count("\n")
    if cell.cut('\n') is (first_line, some(_)) and tidy(first_line.cut(separator).0).is_empty() {
      problems.push(Problem { line, message: ditto_message })
    }

    line += cell.count("\n")
    rest = after[cell.size + 1..]
  }

  problems
}

// Two quotes in a row stand for one, and don't close the cell.
fn up_to_closing_quote(text: Str) -> Str? {
  var end = try text.find('"')
  while text.get(end + 1) == '"' { end += 2 + try text[end + 2..].find('"') }
  text[..end]
}

// Its cells are tidy, and the last isn't blank.
data Line { number: Int, cells: List<Text> }

fn Line.pick(self, columns: Map<Text, Int>) -> Map<Text, Text> {
  var picked = Map<Text, Text>()
  for title, at in columns {
    if @cells.get(at) is some(cell) { picked[title] = cell }
  }

  picked
}

fn read_lines(text: Str, separator: csv.Separator) -> List<Line> {
  var reader = csv.reader(text, separator), lines = List<Line>()
  while next_line(edit reader) is some(line) { lines.push(line) }

  lines
}

fn next_line(edit reader: csv.Reader) -> Line? {
  while reader.next() {
    last = reader.row.find_last_where(cell => not unicode.trim(cell).is_empty()) else continue
    return Line { number: reader.line, cells: reader.row[..=last].map(cell => tidy(cell)) }
  }

  none
}

const separators: List<csv.Separator> = [',', ';', '\t']

// Only the header decides. csv.guess_separator looks at the rows too, and is misled by the
// semicolons in a "could be" column.
fn separator_of(text: Str, titles: [Str]) -> csv.Separator {
  separators.max_by(separator => header_fit(text, separator, titles)) else panic("there are three")
}

// Returns how many of the header's cells are among `titles`, and how many it has in all.
fn header_fit(text: Str, separator: csv.Separator, titles: [Str]) -> (Int, Int) {
  var reader = csv.reader(text, separator)
  header = (next_line(edit reader) catch _ { none }) else return (0, 0)
  (header.cells.count(cell => titles.has(title_of(cell))), header.cells.size)
}

fn title_of(cell: Str) -> Text { cell.lower_ascii().replace("_", " ").replace("-", " ") }

fn find_columns(header: Line, required: [Str], optional: [Str]) -> Map<Text, Int> {
  var columns = Map<Text, Int>(), messages = List<Text>()
  for at, cell in header.cells {
    title = title_of(cell)
    if not required.has(title) and not optional.has(title) { continue }
    if columns.has(title) { messages.push("the header has two \"{title}\" columns") }
    columns[title] = at
  }

  for title in required {
    if not columns.has(title) { messages.push("the header needs a \"{title}\" column") }
  }

  refuse_any(messages.map(message => Problem { line: header.number, message }))
  columns
}

// Returns the position after each of those columns, unless another that's read is there.
fn ignored_after(titles: [Str], columns: Map<Text, Int>) -> Map<Text, Int> {
  var ignored = Map<Text, Int>()
  for title, at in columns {
    if titles.has(title) and not columns.values().has(at + 1) { ignored[title] = at + 1 }
  }

  ignored
}

// Trims the text, and makes each run of white space one plain space.
pub fn tidy(text: Str) -> Text {
  var tidied = "", is_after_space = false
  for char in unicode.trim(text).chars {
    if not char.is_space() {
      if is_after_space { tidied.push(' ') }
      tidied.push_char(char)
    }

    is_after_space = char.is_space()
  }

  tidied
}
