// Reads the name that a list gives a record.
import unicode
import ./authorities
import ./endings
import ./taxonomy { NameId, Taxonomy }

// What it takes to read names as surveyors write them. `reused` has the key of each name that the
// table also has with an authority or "auct.".
pub type FieldRules { reused: Set<Text> }

pub fn FieldRules.new(names: Taxonomy) -> FieldRules {
  qualified = names.all_names().filter_map(name => authorities.qualified_in(name))
  FieldRules { reused: Set.of(qualified.map(name => unicode.name_key(name))) }
}

// A name that's understood has no authorities, unless the table has it with them.
pub type Outcome = understood(name: Text, id: NameId) | refused(complaint: Text)

// The field rules, if there are any, are only for a name that isn't understood without them.
pub fn read_name(written: Str, names: Taxonomy, rules: FieldRules?) -> Outcome {
  if find_written(written, names) is some(id) { return :understood(written, id) }
  field_rules = rules else return unknown()
  field_rules.read(written, names)
}

// Finds the name, or else the group in one such as "Carex sp.".
pub fn find_written(name: Str, names: Taxonomy) -> NameId? {
  if names.find(name) is some(id) { return id }
  id = try names.find(try endings.group_in(name))
  if names.is_broad(id) { id } else { none }
}

fn unknown() -> Outcome { :refused("isn't in the table") }

fn FieldRules.read(self, written: Str, names: Taxonomy) -> Outcome {
  name = authorities.dropped_from(written)
  id = find_written(name, names) else return unknown()
  if @reused.has(unicode.name_key(name)) or @reused.has(unicode.name_key(names.name(id))) {
    doubt = "has a name that was reused, since the table also has it with an authority or \"auct.\""
    return :refused("{doubt}: write it just as the table does")
  }

  :understood(name, id)
}
