// Refuses a list whose names are all understood, but whose limits might not be firm.
//
// A list is checked in three rounds. Each relies on the ones before it, so a round that finds
// problems is the last.
part of survey

// ## First, each record by itself, as `Surveyor.interpret` makes it

// `species` is all that the name could mean, before it's narrowed.
fn Surveyor.check_possible(self, label: Label, species: Set<Species>) {
  claim if succeeds { species.size > 0 }

  impossible = "can't be any species that the table allows"
  if species.is_empty() { fail label.problem(impossible) }

  // Only a "could be" cell can rule out one way of reading a doubt. The table has to explain both.
  if label.sense is not :doubt(_, _) { return }
  empty = label.sense.ids().first_where(id => @plain_meaning(id).is_empty()) else return
  fail label.problem("could be \"{@full_table.name(empty)}\", which {impossible}")
}

// A name with a group among its parts is a broad record, and counts as one species. But if it's
// written as a species is, the surveyor would have written it once for any number of those parts.
// `species` is what's left after narrowing.
fn Surveyor.check_split(self, label: Label, species: Set<Species>) {
  if species.size == 1 { return }
  :plain(id) | :alike(id) = label.sense else return
  name = label.name
  is_like_species = hybrids.cut_genus(name).1 is not none and endings.group_in(name) is none
  if not is_like_species or not @full_table.is_split_into_group(id) { return }
  doubt = "was split into parts that include a group, so it could be any number of species"
  advice = "list species as its parts in the table, or write \"{name} indet.\" to count it as one"
  fail label.problem("{doubt}: {advice}")
}

// ## Then every row, and last each record beside the others

// A row that has lost a name may only seem to be a repeat, so `rows` has the repeats too.
fn Surveyor.check_list(self, rows: [NamedRow], survey: Survey) {
  sheet.check_each(rows, named => @check_spill(named))
  sheet.check_each(List.filled_by(survey.labels.size, at => at), at => {
    check_plural(survey, at)
    @check_doubt(survey, at)
  })
}

// A name that has spilled out of "could be" would leave the record more certain than it is.
fn Surveyor.check_spill(self, named: NamedRow) {
  spill = named.row.spills.get("could be") else return
  if named.row.cell("could be").is_empty() { return }
  spilled = find_written(spill, @full_table) else return
  label = named.label(@full_table)
  ruled_out = @meaning(label.sense).difference(@interpret(label).species)
  if not ruled_out.has_any(@full_table.meaning(spilled, :new)) { return }
  advice =
    "if it could be that too, the names need quotes around them, and if that's a note, reword it"
  fail label.problem("has \"{spill}\" in the cell after \"could be\": {advice}")
}

// Counting "Carex spp." as one species would give limits that aren't firm. It's harmless only where
// a narrower record accounts for it.
fn check_plural(survey: Survey, at: Size) {
  records = survey.records
  choices = records[at].species.size
  if not survey.labels[at].is_plural or choices == 1 { return }
  if readings.find_listed_member(records, at) is some(member)
      and (not records[member].is_broad or records[member].species.size < choices) {
    return
  }

  fail survey.labels[at].problem(
    "could be any number of species: write sp. to count it as one, or split it in the table"
  )
}

// A doubtful record counts its species as one of its group's. That's wrong if the table has rows
// for "Carex sp." that don't include the species, since finding it then doesn't account for "Carex
// sp.". It only matters if another record could find it.
fn Surveyor.check_doubt(self, survey: Survey, at: Size) {
  label = survey.labels[at]
  :doubt(_, genus) = label.sense else return
  record = survey.records[at]
  outside_genus = record.species.difference(@plain_meaning(genus))
  if outside_genus.is_empty() { return }
  for position, other in survey.records {
    if position == at or not other.species.has_any(outside_genus) { continue }
    is_wider = other.species.has_all(record.species) and other.species.size > record.species.size
    if is_wider and other.is_broad and not other.is_doubtful() { continue }
    clash = "could be the same species as \"{survey.labels[position].name}\""
    advice = "add that species to its rows, or rename the record"
    fail label.problem(
      "{clash}, which \"{@full_table.name(genus)}\" can't be in the table: {advice}"
    )
  }
}
