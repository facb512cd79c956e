// Refuses a list whose names are all understood, but whose limits might not be firm.
part of survey

// Only a "could be" cell can rule out one way of reading a doubt. The table has to explain both.
fn Label.check_both_ways(self, era: Era, own: Taxonomy) {
  if @sense is not :doubt(_, _) { return }
  empty = @sense.ids().first_where(id => own.meaning(id, era).is_empty()) else return
  fail @problem("could be \"{own.name(empty)}\", which can't be any species that the table allows")
}

// A name with a group among its parts is a broad record, and counts as one species. But if it's
// written as a species is, the surveyor would have written it once for any number of those parts.
fn Label.check_split(self, names: Taxonomy) {
  :plain(id) | :alike(id) = @sense else return
  is_like_species = hybrids.cut_genus(@name).1 is not none and endings.group_in(@name) is none
  if not is_like_species or not names.is_split_into_group(id) { return }
  doubt = "was split into parts that include a group, so it could be any number of species"
  advice = "list species as its parts in the table, or write \"{@name} indet.\" to count it as one"
  fail @problem("{doubt}: {advice}")
}

// A name that has spilled out of "could be" would leave the record more certain than it is.
fn check_spill(row: Row, era: Era, names: Taxonomy, own: Taxonomy, rules: FieldRules?) {
  spill = row.spills.get("could be") else return
  if row.cell("could be").is_empty() { return }
  spilled = find_written(spill, names) else return
  label = read_label(row, names, rules)
  left_out = label.meaning(era, own).difference(interpret(label, era, names, own).species)
  if not left_out.has_any(names.meaning(spilled, :new)) { return }
  advice =
    "if it could be that too, the names need quotes around them, and if that's a note, reword it"
  fail label.problem("has \"{spill}\" in the cell after \"could be\": {advice}")
}

// Counting "Carex spp." as one species would give limits that aren't firm. It's harmless only where
// a narrower record accounts for it.
fn Survey.check_plural(self, at: Size) {
  choices = @records[at].species.size
  if not @labels[at].is_plural or choices == 1 { return }
  if readings.find_listed_member(@records, at) is some(member)
      and (not @records[member].is_broad or @records[member].species.size < choices) {
    return
  }

  fail @labels[at].problem(
    "could be any number of species: write sp. to count it as one, or split it in the table"
  )
}

// A doubtful record counts its species as one of its group's. That's wrong if the table has rows
// for "Carex sp." that leave the species out, since finding it then doesn't account for "Carex
// sp.". It only matters if another record could find it.
fn Survey.check_doubt(self, at: Size, own: Taxonomy) {
  :doubt(_, genus) = @labels[at].sense else return
  record = @records[at]
  left_out = record.species.difference(own.meaning(genus, @era))
  if left_out.is_empty() { return }
  for position, other in @records {
    if position == at or not other.species.has_any(left_out) { continue }
    is_wider = other.species.has_all(record.species) and other.species.size > record.species.size
    if is_wider and other.is_broad and not other.is_doubtful() { continue }
    clash = "could be the same species as \"{@labels[position].name}\""
    advice = "add that species to its rows, or rename the record"
    fail @labels[at].problem("{clash}, which \"{own.name(genus)}\" can't be in the table: {advice}")
  }
}
