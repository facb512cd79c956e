// Reads a species list, and works out what each of its records could mean.
part survey_meanings, survey_refusals, survey_facts

import unicode
import ./endings
import ./hybrids
import ./naming { FieldRules, Sense, find_written, read_name }
import ./readings { Record, Species }
import ./sheet { Problem, Row }
import ./taxonomy { Era, NameId, Taxonomy }

// How a record was written, without authorities. `could_be` is empty unless the list narrows it.
pub data Label { line: Int, name: Text, could_be: Text, sense: Sense, is_plural: Bool }

// "Carex" and "Carex sp." are the same name, but "Poa annua" and "Poa annua s.str." aren't.
pub fn Label.has_same_name(self, other: Label) -> Bool {
  @sense == other.sense
    and (@sense is :plain(_) or unicode.name_key(@name) == unicode.name_key(other.name))
}

pub data Survey { era: Era, labels: List<Label>, records: List<Record> }
  where labels.size == records.size

// Returns the names of the records that could mean the species.
pub fn Survey.names_for(self, species: Species) -> List<Text> {
  var names = List<Text>()
  for at, record in @records {
    if record.species.has(species) { names.push(@labels[at].name) }
  }

  names
}

pub fn read_survey(text: Str, era: Era, names: Taxonomy, rules: FieldRules? = none) -> Survey {
  rows = sheet.read_rows(text, ["name"], ["could be"])
  var senses = List<Sense>()
  for row in rows {
    if read_name(row.cell("name"), names, rules) is :understood(_, sense) { senses.push(sense) }
  }

  survey_of(rows, Surveyor(senses, era, names), rules)
}

// No row is dropped or guessed at: each has a record, or the list is refused. None is made up.
fn survey_of(rows: [Row], surveyor: Surveyor, rules: FieldRules?) -> Survey {
  spec names = surveyor.full_table
  claim if succeeds {
    every row in rows {
      any same in rows {
        key_of(same, names, rules) == key_of(row, names, rules)
          and any label in result.labels { label.is_read_from(same, names, rules) }
      }
    }
  }

  claim if succeeds {
    result.era == surveyor.era and every at, label in result.labels {
      label.means(result.records[at], surveyor)
        and any row in rows { label.is_read_from(row, names, rules) }
    }
  }

  survey = read_records(without_repeats(rows, surveyor.full_table, rules), surveyor, rules)
  surveyor.check_list(rows, survey, rules)
  survey
}

// A row that repeats an earlier one, as when a list covers several plots, isn't a second record.
fn without_repeats(rows: [Row], names: Taxonomy, rules: FieldRules?) -> List<Row> {
  claim every kept in result {
    any row in rows { identical(row, kept) }
  }

  claim every row in rows {
    any kept in result { key_of(kept, names, rules) == key_of(row, names, rules) }
  }

  var kept = List<Row>(), seen = Set<(Text, Text)>()
  for row in rows {
    invariant every key in seen {
      any earlier in kept { key_of(earlier, names, rules) == key }
    }

    if seen.add(key_of(row, names, rules)) { kept.push(row) }
  }

  kept
}

fn key_of(row: Row, names: Taxonomy, rules: FieldRules?) -> (Text, Text) {
  written = row.cell("name")
  could_be = unicode.name_key(row.cell("could be"))
  if rules is not none and read_name(written, names, rules) is :understood(name, _) {
    return (unicode.name_key(name), could_be)
  }

  (unicode.name_key(written), could_be)
}

fn read_records(rows: [Row], surveyor: Surveyor, rules: FieldRules?) -> Survey {
  claim if succeeds {
    result.era == surveyor.era and result.labels.size == rows.size
  }

  claim if succeeds {
    every at, label in result.labels {
      label.is_read_from(rows[at], surveyor.full_table, rules)
        and label.means(result.records[at], surveyor)
    }
  }

  var labels = List<Label>(), records = List<Record>()
  spec var tried = 0
  sheet.check_each(rows, row => {
    invariant labels.size == records.size and labels.size <= tried <= rows.size
    invariant if labels.size == tried {
      every at, label in labels {
        label.is_read_from(rows[at], surveyor.full_table, rules)
          and label.means(records[at], surveyor)
      }
    }

    prove tried < rows.size and row == rows[tried]
    spec tried += 1
    label = read_label(row, surveyor.full_table, rules)
    records.push(surveyor.interpret(label))
    labels.push(label)
  })

  Survey { era: surveyor.era, labels, records }
}

fn Label.problem(self, complaint: Str) -> Problem {
  Problem { line: @line, message: "\"{@name}\" {complaint}" }
}

fn read_label(row: Row, names: Taxonomy, rules: FieldRules?) -> Label {
  claim if succeeds { result.is_read_from(row, names, rules) }

  written = row.cell("name")
  if written.is_empty() { fail row.problem("this row has no name") }
  match read_name(written, names, rules) {
    :refused(complaint) => fail row.problem("\"{written}\" {complaint}")
    :understood(name, sense) => {
      is_plural = sense is :plain(id) and names.is_broad(id) and endings.is_plural(name)
      Label { line: row.line, name, could_be: row.cell("could be"), sense, is_plural }
    }
  }
}
