// Reads the name in each row of a list. That's done once, and all the later stages go by it.
part of survey

// A name that's refused isn't reported until the row is made into a label.
type NamedRow { row: read Row, outcome: Outcome }

fn NamedRow.new(row: Row, names: Taxonomy, rules: FieldRules?) -> NamedRow {
  from row
  claim result.is_read_from(row, names, rules)

  NamedRow { row, outcome: read_name(row.cell("name"), names, rules) }
}

fn read_names(rows: [Row], names: Taxonomy, rules: FieldRules?) -> List<NamedRow> {
  from rows
  claim result.size == rows.size
  claim every at, named in result { named.is_read_from(rows[at], names, rules) }
  claim every at, named in result { named.key() == NamedRow(rows[at], names, rules).key() }

  rows.map(row => NamedRow(row, names, rules))
}

// A row that repeats an earlier one, as when a list covers several plots, isn't a second record.
fn without_repeats(rows: [NamedRow]) -> List<read NamedRow> {
  claim every kept in result {
    any named in rows { identical(named, kept) }
  }

  claim every named in rows {
    any kept in result { kept.key() == named.key() }
  }

  var kept = List<read NamedRow>(), seen = Set<(Text, Text)>()
  for named in rows {
    invariant every key in seen {
      any earlier in kept { earlier.key() == key }
    }

    if seen.add(named.key()) { kept.push(named) }
  }

  kept
}

// Rows repeat each other if they differ only in case and authorities.
fn NamedRow.key(self) -> (Text, Text) {
  name: Str = if @outcome is :understood(understood, _) { understood } else { @row.cell("name") }
  (unicode.name_key(name), unicode.name_key(@row.cell("could be")))
}

fn NamedRow.label(self, names: Taxonomy) -> Label {
  claim if succeeds { result.is_made_from(self) }

  written = @row.cell("name")
  if written.is_empty() { fail @row.problem("this row has no name") }
  match @outcome {
    :refused(complaint) => fail @row.problem("\"{written}\" {complaint}")
    :understood(name, sense) => {
      is_plural = sense is :plain(id) and names.is_broad(id) and endings.is_plural(name)
      Label { line: @row.line, name, could_be: @row.cell("could be"), sense, is_plural }
    }
  }
}
