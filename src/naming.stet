// Reads the name that a list gives a record.
import ./authorities
import ./endings
import ./hybrids
import ./reuse { ReusedNames }
import ./subspecies { SubspeciesRows }
import ./taxonomy { NameId, Taxonomy }

// How a name is built on the table's. All but the plain ones are names of their own.
pub type Sense =
  | plain(NameId)
  | alike(NameId)  // It means what that name does in its own list.
  | wide(NameId)   // It means what that name does in the old list.
  | pair(List<NameId>)
  | doubt(species: NameId, genus: NameId)

// Returns the table's names that it stands for.
pub fn Sense.ids(self) -> List<NameId> {
  match self {
    :plain(id) | :alike(id) | :wide(id) => [id]
    :pair(ids) => ids
    :doubt(species, genus) => [species, genus]
  }
}

// What it takes to read names as surveyors write them.
pub type FieldRules { reused: ReusedNames, subspecies_rows: SubspeciesRows }

pub fn FieldRules.new(names: Taxonomy) -> FieldRules {
  all_names = names.all_names()
  reused = ReusedNames(all_names)
  subspecies_rows = SubspeciesRows(all_names, names, reused)
  FieldRules { reused, subspecies_rows }
}

// A name that's understood has no authorities, unless the table has it with them.
pub type Outcome = understood(name: Text, sense: Sense) | refused(complaint: Text)

// The field rules, if there are any, are only for a name that isn't understood without them.
pub fn read_name(written: Str, names: Taxonomy, rules: FieldRules?) -> Outcome {
  if find_written(written, names) is some(id) { return :understood(written, :plain(id)) }
  field_rules = rules else return unknown()
  field_rules.read(written, names)
}

// Finds the name, or else the group in one such as "Carex sp.".
pub fn find_written(name: Str, names: Taxonomy) -> NameId? {
  if names.find(name) is some(id) { return id }
  id = try names.find(try endings.group_in(name))
  if names.is_broad(id) { id } else { none }
}

fn unknown() -> Outcome { :refused("isn't in the table") }

fn FieldRules.read(self, written: Str, names: Taxonomy) -> Outcome {
  name = authorities.dropped_from(written)
  outcome = read_plain(name, names)
    else read_sense(name, names)
    else @read_subspecies(name, names)
    else read_pair(name, names)
    else read_doubt(name, names)
    else unknown()
  if name == written { return outcome }
  :understood(_, sense) = outcome else return outcome
  if not @reused.has(name) and not sense.ids().any(id => @reused.has(names.name(id))) {
    return outcome
  }

  reason = "has a name that was reused, since the table also has it with an authority or \"auct.\""
  :refused("{reason}: write it just as the table does")
}

// Each of these returns none if the name doesn't have its form, or isn't built on the table's.

fn read_plain(name: Str, names: Taxonomy) -> Outcome? {
  :understood(name, :plain(try find_written(name, names)))
}

// "Festuca ovina agg.", "Festuca ovina s.l." or "Festuca ovina s.str."
fn read_sense(name: Str, names: Taxonomy) -> Outcome? {
  (species, some(marker)) = name.cut_last(' ') else return none
  id = try find_species(species, names)
  match marker.lower_ascii() {
    "s.str." => :understood(name, :alike(id))
    "s.l." | "agg." if names.was_split(id) => :understood(name, :wide(id))
    "s.l." | "agg." => :refused(
      "could be more than \"{species}\", but the table doesn't say what else: give it rows of its own"
    )
    else => none
  }
}

// "Poa annua subsp. reptans", or the same with "ssp." or "var."
fn FieldRules.read_subspecies(self, name: Str, names: Taxonomy) -> Outcome? {
  ranked = try subspecies.ranked_name(name)
  if ranked.find_respelled(names) is some(id) { return :understood(name, :alike(id)) }

  // If the species was split, this may now be any of its parts.
  id = try find_species(ranked.above, names)
  others = @subspecies_rows.beyond(id, ranked.epithet, names)
  if others.is_empty() { return :understood(name, :wide(id)) }
  rows = others.map(row => "\"{names.name(row)}\"").sorted().join(" or ")
  advice = "write it just as the table does, or give it a row of its own if the epithet was reused"
  :refused("could be the table's {rows}, which may be another species: {advice}")
}

// "Agrostis capillaris/vinealis"
fn read_pair(name: Str, names: Taxonomy) -> Outcome? {
  (genus, some(epithets)) = hybrids.cut_genus(name) else return none

  // A marker could be meant for one of the names or for them all.
  if not epithets.has('/') or epithets.has('.') { return none }
  var ids = List<NameId>()
  for epithet in epithets.split('/') {
    ids.push(try find_species("{genus} {epithet.trim()}", names))
  }

  :understood(name, :pair(ids))
}

// "Carex cf. flacca", "cf. Carex flacca" or "Carex flacca?"
fn read_doubt(name: Str, names: Taxonomy) -> Outcome? {
  species = try without_doubt(name)
  id = try find_species(species, names)
  broad = hybrids.genus_names(species).map(genus => "{genus} sp.")
  genus = broad.filter_map(written => find_written(written, names)).first()
    else return :refused("could be \"{broad[0]}\", which isn't in the table")
  :understood(name, :doubt(id, genus))
}

fn without_doubt(name: Str) -> Text? {
  if name.strip_suffix("?") is some(rest) { return rest.trim() }
  var words = name.split(' ').list()
  places = if hybrids.is_sign(words[0]) { 3 } else { 2 }
  _ = words.remove(try words.first_items(places).find_where(word => word.lower_ascii() == "cf."))
  words.join(" ")
}

fn find_species(name: Str, names: Taxonomy) -> NameId? {
  id = try names.find(name)
  if names.is_broad(id) { none } else { id }
}
