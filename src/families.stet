// Warns of a table that may have left out a family. A record of the family would then look like a
// certain loss or gain beside its own members.
import unicode
import ./hybrids
import ./readings { Species }
import ./survey { Survey }
import ./taxonomy { Taxonomy }

// Returns one line, if a survey records a family and some record could mean a species that has
// none.
pub fn warning(before: Survey, after: Survey, names: Taxonomy) -> Text? {
  if not records_family(before, names) and not records_family(after, names) { return none }
  var meant = Set<Species>()
  for record in before.records { meant.add_all(record.species) }
  for record in after.records { meant.add_all(record.species) }

  var words: List<Text> = names.without_family(meant).map(name => "{hybrids.cut_genus(name).0}")
  if words.is_empty() { return none }
  words.sort_by(word => (alphabetical_key(word), copy word))
  words.dedup_by(word => alphabetical_key(word))
  "warning: the table gives these no family, so they're taken to be outside every family: "
    + words.join(", ")
}

fn records_family(listed: Survey, names: Taxonomy) -> Bool {
  listed.labels.any(label => label.sense is :plain(id) and names.is_family(id))
}

// Case is ignored, and an accented letter follows its plain one.
fn alphabetical_key(word: Str) -> Text { unicode.nfd(unicode.name_key(word)) }
