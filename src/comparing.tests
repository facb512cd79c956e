// Goes from a table and two lists to their comparison, for the tests that look inside one.
import ./comparison { Comparison }
import ./meadows { list_text }
import ./model { Meadow }
import ./naming { FieldRules }
import ./readings { Species }
import ./survey
import ./taxonomy { Taxonomy }

// Returns the text of a list that has just these names.
pub fn list_of(names: [Str]) -> Text { "name\n" + names.join("\n") }

// `in_field` stands for --field-names, and `leave_out` for --leave-out.
pub fn compare_lists(
  names: Taxonomy,
  before: Str,
  after: Str,
  in_field: Bool = false,
  leave_out: [Text] = [],
) -> Comparison {
  rules: FieldRules? = if in_field { FieldRules(names) } else { none }
  comparison.compare(
    survey.read_survey(before, :old, names, rules),
    survey.read_survey(after, :new, names, rules),
    species_within(leave_out, names),
  )
}

pub fn compare_meadow(meadow: Meadow) -> Comparison {
  compare_lists(
    names_of(meadow),
    list_text(meadow.before),
    list_text(meadow.after),
    meadow.in_field,
    meadow.leave_out,
  )
}

pub fn names_of(meadow: Meadow) -> Taxonomy { taxonomy.read_table(meadow.table.text()) }

pub fn species_within(groups: [Text], names: Taxonomy) -> Set<Species> {
  ids = groups.map(group => names.find(group) else panic("it's in the table"))
  Set.of(ids.flat_map(id => names.meaning(id, :new).keys()))
}
