// Reads a species list, and works out what each of its records could mean.
import unicode
import ./readings { Record, Species }
import ./sheet { Problem, Row }
import ./taxonomy { Era, NameId, Taxonomy }

// How a record was written. `could_be` is empty unless the list narrows it.
pub data Label { line: Int, name: Text, could_be: Text, id: NameId, is_plural: Bool }

pub data Survey { era: Era, labels: List<Label>, records: List<Record> }
  where labels.size == records.size

// Returns the names of the records that could mean the species.
pub fn Survey.names_for(self, species: Species) -> List<Text> {
  var names = List<Text>()
  for at, record in @records {
    if record.species.has(species) { names.push(@labels[at].name) }
  }

  names
}

const broad_endings: List<Text> = ["sp.", "sp", "spec.", "indet.", "indet", "spp.", "spp"]
const plural_endings: List<Text> = ["spp.", "spp"]

// A row that repeats an earlier one, as when a list covers several plots, isn't a second record.
pub fn read_survey(text: Str, era: Era, names: Taxonomy) -> Survey {
  var rows = sheet.read_rows(text, ["name"], ["could be"]), seen = Set<(Text, Text)>()
  rows.retain(row => {
    seen.add((unicode.name_key(row.cell("name")), unicode.name_key(row.cell("could be"))))
  })

  var labels = List<Label>(), records = List<Record>()
  sheet.check_each(rows, row => {
    label = read_label(row, names)
    records.push(interpret(label, era, names))
    labels.push(label)
  })

  survey = Survey { era, labels, records }
  sheet.check_each(List.filled_by(survey.labels.size, at => at), at => survey.check_plural(at))
  survey
}

fn Label.problem(self, complaint: Str) -> Problem {
  Problem { line: @line, message: "\"{@name}\" {complaint}" }
}

fn read_label(row: Row, names: Taxonomy) -> Label {
  name = row.cell("name")
  could_be = row.cell("could be")
  if name.is_empty() { fail row.problem("this row has no name") }
  id = names.find(name)
    else find_group(name, names)
    else fail row.problem("\"{name}\" isn't in the table")
  is_plural = names.is_broad(id) and without_ending(name, plural_endings) is not none
  Label { line: row.line, name, could_be, id, is_plural }
}

// Finds the group in a name such as "Carex sp.".
fn find_group(name: Str, names: Taxonomy) -> NameId? {
  id = try names.find(try without_ending(name, broad_endings))
  if names.is_broad(id) { id } else { none }
}

fn without_ending(name: Str, endings: [Text]) -> Str? {
  (rest, last_word) = name.cut_last(' ')
  if endings.has((try last_word).lower_ascii()) { rest } else { none }
}

fn interpret(label: Label, era: Era, names: Taxonomy) -> Record {
  var species = names.meaning(label.id, era)
  if species.is_empty() {
    fail label.problem("can't be any species that the table allows")
  }

  if not label.could_be.is_empty() { species = narrowed(label, species, names) }
  Record { species, is_broad: names.is_broad(label.id) }
}

// The names in "could be" are taken in their modern sense. They can't widen what the record means.
fn narrowed(label: Label, meaning: Set<Species>, names: Taxonomy) -> Set<Species> {
  var species = Set<Species>()
  for written in label.could_be.split(';') {
    name = written.trim()
    id = names.find(name)
      else fail label.problem("is narrowed to \"{name}\", which isn't in the table")
    allowed = names.meaning(id, :new).intersection(meaning)
    if allowed.is_empty() {
      fail label.problem("can't be \"{name}\", according to the table")
    }

    species.add_all(allowed)
  }

  species
}

// Counting "Carex spp." as one species would give limits that aren't firm. It's harmless only where
// a narrower record accounts for it.
fn Survey.check_plural(self, at: Size) {
  choices = @records[at].species.size
  if not @labels[at].is_plural or choices == 1 { return }
  if readings.find_listed_member(@records, at) is some(member)
      and (not @records[member].is_broad or @records[member].species.size < choices) {
    return
  }

  fail @labels[at].problem(
    "could be any number of species: write sp. to count it as one, or split it in the table"
  )
}
