// Reads a species list, and works out what each of its records could mean.
part survey_rows, survey_meanings, survey_refusals, survey_facts

import unicode
import ./endings
import ./hybrids
import ./naming { FieldRules, Outcome, Sense, find_written, read_name }
import ./readings { Record, Species }
import ./sheet { Problem, Row }
import ./taxonomy { Era, NameId, Taxonomy }

// How a record was written, without authorities. `could_be` is empty unless the list narrows it.
pub data Label { line: Int, name: Text, could_be: Text, sense: Sense, is_plural: Bool }

// "Carex" and "Carex sp." are the same name, but "Poa annua" and "Poa annua s.str." aren't.
pub fn Label.has_same_name(self, other: Label) -> Bool {
  @sense == other.sense
    and (@sense is :plain(_) or unicode.name_key(@name) == unicode.name_key(other.name))
}

fn Label.problem(self, complaint: Str) -> Problem {
  Problem { line: @line, message: "\"{@name}\" {complaint}" }
}

pub data Survey { era: Era, labels: List<Label>, records: List<Record> }
  where labels.size == records.size

// Returns the names of the records that could mean the species.
pub fn Survey.names_for(self, species: Species) -> List<Text> {
  var names = List<Text>()
  for at, record in @records {
    if record.species.has(species) { names.push(@labels[at].name) }
  }

  names
}

pub fn read_survey(text: Str, era: Era, names: Taxonomy, rules: FieldRules? = none) -> Survey {
  survey_of(sheet.read_rows(text, ["name"], ["could be"]), era, names, rules)
}

// No row is dropped or guessed at: each has a record, or the list is refused. None is made up.
fn survey_of(rows: [Row], era: Era, names: Taxonomy, rules: FieldRules?) -> Survey {
  claim if succeeds {
    every row in rows {
      any same in rows {
        NamedRow(same, names, rules).key() == NamedRow(row, names, rules).key()
          and any label in result.labels { label.is_read_from(same, names, rules) }
      }
    }
  }

  claim if succeeds {
    result.era == era and every label in result.labels {
      any row in rows { label.is_read_from(row, names, rules) }
    }
  }

  // Each record means what its name does to this list's surveyor.
  claim if succeeds {
    any surveyor: Surveyor {
      identical(surveyor, Surveyor(read_names(rows, names, rules), era, names))
        and every at, label in result.labels { label.means(result.records[at], surveyor) }
    }
  }

  named_rows = read_names(rows, names, rules)
  surveyor = Surveyor(named_rows, era, names)
  survey = surveyor.read_records(without_repeats(named_rows))
  surveyor.check_list(named_rows, survey)
  survey
}

fn Surveyor.read_records(self, rows: [read NamedRow]) -> Survey {
  claim if succeeds { result.era == @era and result.labels.size == rows.size }
  claim if succeeds {
    every at, label in result.labels {
      label.is_made_from(rows[at]) and label.means(result.records[at], self)
    }
  }

  var labels = List<Label>(), records = List<Record>()
  spec var tried = 0
  sheet.check_each(rows, named => {
    invariant labels.size == records.size and labels.size <= tried <= rows.size
    invariant if labels.size == tried {
      every at, label in labels {
        label.is_made_from(rows[at]) and label.means(records[at], self)
      }
    }

    prove tried < rows.size and named == rows[tried]
    spec tried += 1
    label = named.label(@full_table)
    records.push(@interpret(label))
    labels.push(label)
  })

  Survey { era: @era, labels, records }
}
