// Reads a species list, and works out what each of its records could mean.
import unicode
import ./endings
import ./hybrids
import ./naming { FieldRules, Sense, find_written, read_name }
import ./readings { Record, Species }
import ./sheet { Problem, Row }
import ./taxonomy { Era, NameId, Taxonomy }

// How a record was written, without authorities. `could_be` is empty unless the list narrows it.
pub data Label { line: Int, name: Text, could_be: Text, sense: Sense, is_plural: Bool }

// "Carex" and "Carex sp." are the same name, but "Poa annua" and "Poa annua s.str." aren't.
pub fn Label.has_same_name(self, other: Label) -> Bool {
  @sense == other.sense
    and (@sense is :plain(_) or unicode.name_key(@name) == unicode.name_key(other.name))
}

pub data Survey { era: Era, labels: List<Label>, records: List<Record> }
  where labels.size == records.size

// Returns the names of the records that could mean the species.
pub fn Survey.names_for(self, species: Species) -> List<Text> {
  var names = List<Text>()
  for at, record in @records {
    if record.species.has(species) { names.push(@labels[at].name) }
  }

  names
}

pub fn read_survey(text: Str, era: Era, names: Taxonomy, rules: FieldRules? = none) -> Survey {
  rows = sheet.read_rows(text, ["name"], ["could be"])
  var recorded = Set<(NameId, Era)>()
  for row in rows {
    :understood(_, sense) = read_name(row.cell("name"), names, rules) else continue
    read_in: Era = if sense is :wide(_) { :old } else { era }
    recorded.extend(sense.ids().map(id => (id, read_in)))
  }

  var own = names.without_unused_synonyms(Set.of(recorded.map(((id, _)) => id)))
  if era is :new { own = own.keeping_in_genera(recorded) }
  survey_of(rows, era, names, own, rules)
}

// No row is dropped or guessed at: each has a record, or the list is refused. None is made up.
//
// `own` is the table as this list's surveyor used it, and says what a record's name could mean. A
// "could be" cell has modern names, so it's read by `names` in either list.
fn survey_of(rows: [Row], era: Era, names: Taxonomy, own: Taxonomy, rules: FieldRules?) -> Survey {
  claim if succeeds {
    every row in rows {
      any same in rows {
        key_of(same, names, rules) == key_of(row, names, rules)
          and any label in result.labels { label.is_read_from(same, names, rules) }
      }
    }
  }

  claim if succeeds {
    result.era == era and every at, label in result.labels {
      label.means(result.records[at], era, names, own)
        and any row in rows { label.is_read_from(row, names, rules) }
    }
  }

  distinct = without_repeats(rows, names, rules)
  survey = read_records(distinct, era, names, own, rules)

  // A row that has lost a name may only seem to be a repeat, so this looks at them all.
  sheet.check_each(rows, row => check_spill(row, era, names, own, rules))
  sheet.check_each(List.filled_by(survey.labels.size, at => at), at => {
    survey.check_plural(at)
    survey.check_doubt(at, own)
  })

  survey
}

// A row that repeats an earlier one, as when a list covers several plots, isn't a second record.
fn without_repeats(rows: [Row], names: Taxonomy, rules: FieldRules?) -> List<Row> {
  claim every kept in result {
    any row in rows { identical(row, kept) }
  }

  claim every row in rows {
    any kept in result { key_of(kept, names, rules) == key_of(row, names, rules) }
  }

  var kept = List<Row>(), seen = Set<(Text, Text)>()
  for row in rows {
    invariant every key in seen {
      any earlier in kept { key_of(earlier, names, rules) == key }
    }

    if seen.add(key_of(row, names, rules)) { kept.push(row) }
  }

  kept
}

fn key_of(row: Row, names: Taxonomy, rules: FieldRules?) -> (Text, Text) {
  written = row.cell("name")
  could_be = unicode.name_key(row.cell("could be"))
  if rules is not none and read_name(written, names, rules) is :understood(name, _) {
    return (unicode.name_key(name), could_be)
  }

  (unicode.name_key(written), could_be)
}

fn read_records(
  rows: [Row],
  era: Era,
  names: Taxonomy,
  own: Taxonomy,
  rules: FieldRules?,
) -> Survey {
  claim if succeeds { result.era == era and result.labels.size == rows.size }
  claim if succeeds {
    every at, label in result.labels {
      label.is_read_from(rows[at], names, rules)
        and label.means(result.records[at], era, names, own)
    }
  }

  var labels = List<Label>(), records = List<Record>()
  spec var tried = 0
  sheet.check_each(rows, row => {
    invariant labels.size == records.size and labels.size <= tried <= rows.size
    invariant if labels.size == tried {
      every at, label in labels {
        label.is_read_from(rows[at], names, rules) and label.means(records[at], era, names, own)
      }
    }

    prove tried < rows.size and row == rows[tried]
    spec tried += 1
    label = read_label(row, names, rules)
    records.push(interpret(label, era, names, own))
    labels.push(label)
  })

  Survey { era, labels, records }
}

// The name is in the table as it's written, or else is a group there with an ending such as "sp.".
// Only if it's neither do any field rules have a say.
spec fn Label.is_read_from(self, row: Row, names: Taxonomy, rules: FieldRules?) -> Bool {
  opaque
  written = row.cell("name")
  group = if endings.group_in(written) is some(start) { names.find(start) } else { none }
  @line == row.line
    and @could_be == row.cell("could be")
    and if names.find(written) is some(id) {
      @name == written and @sense == :plain(id)
    } else if group is some(id) and names.is_broad(id) {
      @name == written and @sense == :plain(id)
    } else {
      rules is not none and read_name(written, names, rules) == :understood(@name, @sense)
    }
}

// The record has all that the name could mean, unless its own "could be" cell rules some out. It
// can't be pinned to the table's species by two names that each allow for others.
spec fn Label.means(self, record: Record, era: Era, names: Taxonomy, own: Taxonomy) -> Bool {
  opaque
  record.is_broad == @is_broad(names)
    and @keeps_its_doubt(record, era, own)
    and @stays_open(record, era, names, own)
    and every species: Species {
      record.species.has(species)
        == (@could_mean(species, era, own)
          and (@could_be.size == 0
            or any written in @could_be.split(';') { allows(written, species, names) }))
    }
}

// A doubtful record doubts all that's left of what its species name could mean.
spec fn Label.keeps_its_doubt(self, record: Record, era: Era, own: Taxonomy) -> Bool {
  :doubt(id, _) = @sense else return not record.is_doubtful()
  record.is_doubtful() and every species in record.species {
    record.doubts(species) == own.could_mean(id, era, species)
  }
}

spec fn Label.could_mean(self, species: Species, era: Era, own: Taxonomy) -> Bool {
  match @sense {
    :plain(id) | :alike(id) => own.could_mean(id, era, species)
    :wide(id) => own.could_mean(id, :old, species)
    :pair(ids) => any id in ids { own.could_mean(id, era, species) }
    :doubt(id, genus) => own.could_mean(id, era, species) or own.could_mean(genus, era, species)
  }
}

spec fn Label.is_broad(self, names: Taxonomy) -> Bool {
  match @sense {
    :plain(id) | :alike(id) | :wide(id) => names.is_broad(id)
    :pair(ids) => any id in ids { names.is_broad(id) }
    :doubt(_, _) => true
  }
}

spec fn Label.stays_open(self, record: Record, era: Era, names: Taxonomy, own: Taxonomy) -> Bool {
  if @could_be.size > 0
      and (any species: Species {
        names.is_unlisted(species) and @could_mean(species, era, own)
      })
      and any written in @could_be.split(';') { allows_unlisted(written, names) } {
    any species in record.species { names.is_unlisted(species) }
  }
}

spec fn allows_unlisted(written: Str, names: Taxonomy) -> Bool {
  any species: Species {
    names.is_unlisted(species) and allows(written, species, names)
  }
}

spec fn allows(written: Str, species: Species, names: Taxonomy) -> Bool {
  names.find(written.trim()) is some(id) and names.could_mean(id, :new, species)
}

fn Label.problem(self, complaint: Str) -> Problem {
  Problem { line: @line, message: "\"{@name}\" {complaint}" }
}

fn read_label(row: Row, names: Taxonomy, rules: FieldRules?) -> Label {
  claim if succeeds { result.is_read_from(row, names, rules) }

  written = row.cell("name")
  if written.is_empty() { fail row.problem("this row has no name") }
  match read_name(written, names, rules) {
    :refused(complaint) => fail row.problem("\"{written}\" {complaint}")
    :understood(name, sense) => {
      is_plural = sense is :plain(id) and names.is_broad(id) and endings.is_plural(name)
      Label { line: row.line, name, could_be: row.cell("could be"), sense, is_plural }
    }
  }
}

fn interpret(label: Label, era: Era, names: Taxonomy, own: Taxonomy) -> Record {
  claim if succeeds { label.means(result, era, names, own) }

  var species = label.meaning(era, own)
  if species.is_empty() {
    fail label.problem("can't be any species that the table allows")
  }

  label.check_both_ways(era, own)

  if not label.could_be.is_empty() { species = narrowed(label, species, names) }
  if species.size > 1 { label.check_split(names) }
  :doubt(id, _) = label.sense
    else return Record { species, is_broad: label.sense.ids().any(id => names.is_broad(id)) }

  Record { species, is_broad: true, doubted: own.meaning(id, era).intersection(species) }
}

// Only a "could be" cell can rule out one way of reading a doubt. The table has to explain both.
fn Label.check_both_ways(self, era: Era, own: Taxonomy) {
  if @sense is not :doubt(_, _) { return }
  empty = @sense.ids().first_where(id => own.meaning(id, era).is_empty()) else return
  fail @problem("could be \"{own.name(empty)}\", which can't be any species that the table allows")
}

// Returns all that the name could mean, before it's narrowed.
fn Label.meaning(self, era: Era, own: Taxonomy) -> Set<Species> {
  claim every species: Species { result.has(species) == @could_mean(species, era, own) }

  match @sense {
    :plain(id) | :alike(id) => own.meaning(id, era)
    :wide(id) => own.meaning(id, :old)
    :doubt(id, genus) => own.meaning(id, era).union(own.meaning(genus, era))
    :pair(ids) => {
      var species = Set<Species>()
      for id in ids { species.add_all(own.meaning(id, era)) }
      species
    }
  }
}

// A name with a group among its parts is a broad record, and counts as one species. But if it's
// written as a species is, the surveyor would have written it once for any number of those parts.
fn Label.check_split(self, names: Taxonomy) {
  :plain(id) | :alike(id) = @sense else return
  is_like_species = hybrids.cut_genus(@name).1 is not none and endings.group_in(@name) is none
  if not is_like_species or not names.is_split_into_group(id) { return }
  doubt = "was split into parts that include a group, so it could be any number of species"
  advice = "list species as its parts in the table, or write \"{@name} indet.\" to count it as one"
  fail @problem("{doubt}: {advice}")
}

// The names in "could be" are taken in their modern sense. They can't widen what the record means.
fn narrowed(label: Label, meaning: Set<Species>, names: Taxonomy) -> Set<Species> {
  claim if succeeds {
    every species: Species {
      result.has(species)
        == (meaning.has(species)
          and any written in label.could_be.split(';') { allows(written, species, names) })
    }
  }

  claim if succeeds
      and names.has_unlisted(meaning)
      and any written in label.could_be.split(';') { allows_unlisted(written, names) } {
    names.has_unlisted(result)
  }

  var species = Set<Species>()
  choices = label.could_be.split(';').list()
  for at, written in choices {
    invariant every one: Species {
      species.has(one)
        == (meaning.has(one) and any done in choices[..at] { allows(done, one, names) })
    }

    invariant if names.has_unlisted(meaning)
        and any done in choices[..at] { allows_unlisted(done, names) } {
      names.has_unlisted(species)
    }

    name = written.trim()
    id = names.find(name)
      else fail label.problem("is narrowed to \"{name}\", which isn't in the table")
    choice = names.meaning(id, :new)
    allowed = choice.intersection(meaning)
    if allowed.is_empty() {
      fail label.problem("can't be \"{name}\", according to the table")
    }

    // Each group has its own unlisted species, so two that only overlap would seem to share none.
    if names.has_unlisted(meaning)
        and names.has_unlisted(choice)
        and not names.has_unlisted(allowed) {
      doubt = "the table doesn't say whether an unlisted species could be in both"
      advice = "name the species that it could be, or rename the record"
      fail label.problem("is narrowed to \"{name}\", but {doubt}: {advice}")
    }

    species.add_all(allowed)
  }

  species
}

// A name that has spilled out of "could be" would leave the record more certain than it is.
fn check_spill(row: Row, era: Era, names: Taxonomy, own: Taxonomy, rules: FieldRules?) {
  spill = row.spills.get("could be") else return
  if row.cell("could be").is_empty() { return }
  spilled = find_written(spill, names) else return
  label = read_label(row, names, rules)
  left_out = label.meaning(era, own).difference(interpret(label, era, names, own).species)
  if not left_out.has_any(names.meaning(spilled, :new)) { return }
  advice =
    "if it could be that too, the names need quotes around them, and if that's a note, reword it"
  fail label.problem("has \"{spill}\" in the cell after \"could be\": {advice}")
}

// Counting "Carex spp." as one species would give limits that aren't firm. It's harmless only where
// a narrower record accounts for it.
fn Survey.check_plural(self, at: Size) {
  choices = @records[at].species.size
  if not @labels[at].is_plural or choices == 1 { return }
  if readings.find_listed_member(@records, at) is some(member)
      and (not @records[member].is_broad or @records[member].species.size < choices) {
    return
  }

  fail @labels[at].problem(
    "could be any number of species: write sp. to count it as one, or split it in the table"
  )
}

// A doubtful record counts its species as one of its group's. That's wrong if the table has rows
// for "Carex sp." that leave the species out, since finding it then doesn't account for "Carex
// sp.". It only matters if another record could find it.
fn Survey.check_doubt(self, at: Size, own: Taxonomy) {
  :doubt(_, genus) = @labels[at].sense else return
  record = @records[at]
  left_out = record.species.difference(own.meaning(genus, @era))
  if left_out.is_empty() { return }
  for position, other in @records {
    if position == at or not other.species.has_any(left_out) { continue }
    is_wider = other.species.has_all(record.species) and other.species.size > record.species.size
    if is_wider and other.is_broad and not other.is_doubtful() { continue }
    clash = "could be the same species as \"{@labels[position].name}\""
    advice = "add that species to its rows, or rename the record"
    fail @labels[at].problem("{clash}, which \"{own.name(genus)}\" can't be in the table: {advice}")
  }
}
