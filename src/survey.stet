// Reads a species list, and works out what each of its records could mean.
part survey_meanings, survey_refusals, survey_facts

import unicode
import ./endings
import ./hybrids
import ./naming { FieldRules, Sense, find_written, read_name }
import ./readings { Record, Species }
import ./sheet { Problem, Row }
import ./taxonomy { Era, NameId, Taxonomy }

// How a record was written, without authorities. `could_be` is empty unless the list narrows it.
pub data Label { line: Int, name: Text, could_be: Text, sense: Sense, is_plural: Bool }

// "Carex" and "Carex sp." are the same name, but "Poa annua" and "Poa annua s.str." aren't.
pub fn Label.has_same_name(self, other: Label) -> Bool {
  @sense == other.sense
    and (@sense is :plain(_) or unicode.name_key(@name) == unicode.name_key(other.name))
}

pub data Survey { era: Era, labels: List<Label>, records: List<Record> }
  where labels.size == records.size

// Returns the names of the records that could mean the species.
pub fn Survey.names_for(self, species: Species) -> List<Text> {
  var names = List<Text>()
  for at, record in @records {
    if record.species.has(species) { names.push(@labels[at].name) }
  }

  names
}

pub fn read_survey(text: Str, era: Era, names: Taxonomy, rules: FieldRules? = none) -> Survey {
  rows = sheet.read_rows(text, ["name"], ["could be"])
  var recorded = Set<(NameId, Era)>()
  for row in rows {
    :understood(_, sense) = read_name(row.cell("name"), names, rules) else continue
    read_in: Era = if sense is :wide(_) { :old } else { era }
    recorded.extend(sense.ids().map(id => (id, read_in)))
  }

  var own = names.without_unused_synonyms(Set.of(recorded.map(((id, _)) => id)))
  if era is :new { own = own.keeping_in_genera(recorded) }
  survey_of(rows, era, names, own, rules)
}

// No row is dropped or guessed at: each has a record, or the list is refused. None is made up.
//
// `own` is the table as this list's surveyor used it, and says what a record's name could mean. A
// "could be" cell has modern names, so it's read by `names` in either list.
fn survey_of(rows: [Row], era: Era, names: Taxonomy, own: Taxonomy, rules: FieldRules?) -> Survey {
  claim if succeeds {
    every row in rows {
      any same in rows {
        key_of(same, names, rules) == key_of(row, names, rules)
          and any label in result.labels { label.is_read_from(same, names, rules) }
      }
    }
  }

  claim if succeeds {
    result.era == era and every at, label in result.labels {
      label.means(result.records[at], era, names, own)
        and any row in rows { label.is_read_from(row, names, rules) }
    }
  }

  distinct = without_repeats(rows, names, rules)
  survey = read_records(distinct, era, names, own, rules)

  // A row that has lost a name may only seem to be a repeat, so this looks at them all.
  sheet.check_each(rows, row => check_spill(row, era, names, own, rules))
  sheet.check_each(List.filled_by(survey.labels.size, at => at), at => {
    survey.check_plural(at)
    survey.check_doubt(at, own)
  })

  survey
}

// A row that repeats an earlier one, as when a list covers several plots, isn't a second record.
fn without_repeats(rows: [Row], names: Taxonomy, rules: FieldRules?) -> List<Row> {
  claim every kept in result {
    any row in rows { identical(row, kept) }
  }

  claim every row in rows {
    any kept in result { key_of(kept, names, rules) == key_of(row, names, rules) }
  }

  var kept = List<Row>(), seen = Set<(Text, Text)>()
  for row in rows {
    invariant every key in seen {
      any earlier in kept { key_of(earlier, names, rules) == key }
    }

    if seen.add(key_of(row, names, rules)) { kept.push(row) }
  }

  kept
}

fn key_of(row: Row, names: Taxonomy, rules: FieldRules?) -> (Text, Text) {
  written = row.cell("name")
  could_be = unicode.name_key(row.cell("could be"))
  if rules is not none and read_name(written, names, rules) is :understood(name, _) {
    return (unicode.name_key(name), could_be)
  }

  (unicode.name_key(written), could_be)
}

fn read_records(
  rows: [Row],
  era: Era,
  names: Taxonomy,
  own: Taxonomy,
  rules: FieldRules?,
) -> Survey {
  claim if succeeds { result.era == era and result.labels.size == rows.size }
  claim if succeeds {
    every at, label in result.labels {
      label.is_read_from(rows[at], names, rules)
        and label.means(result.records[at], era, names, own)
    }
  }

  var labels = List<Label>(), records = List<Record>()
  spec var tried = 0
  sheet.check_each(rows, row => {
    invariant labels.size == records.size and labels.size <= tried <= rows.size
    invariant if labels.size == tried {
      every at, label in labels {
        label.is_read_from(rows[at], names, rules) and label.means(records[at], era, names, own)
      }
    }

    prove tried < rows.size and row == rows[tried]
    spec tried += 1
    label = read_label(row, names, rules)
    records.push(interpret(label, era, names, own))
    labels.push(label)
  })

  Survey { era, labels, records }
}

fn Label.problem(self, complaint: Str) -> Problem {
  Problem { line: @line, message: "\"{@name}\" {complaint}" }
}

fn read_label(row: Row, names: Taxonomy, rules: FieldRules?) -> Label {
  claim if succeeds { result.is_read_from(row, names, rules) }

  written = row.cell("name")
  if written.is_empty() { fail row.problem("this row has no name") }
  match read_name(written, names, rules) {
    :refused(complaint) => fail row.problem("\"{written}\" {complaint}")
    :understood(name, sense) => {
      is_plural = sense is :plain(id) and names.is_broad(id) and endings.is_plural(name)
      Label { line: row.line, name, could_be: row.cell("could be"), sense, is_plural }
    }
  }
}
