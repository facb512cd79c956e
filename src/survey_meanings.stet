// Works out which species a record could mean, from its name and its "could be" cell.
part of survey

// How one list's surveyor used the names. `own_table` says what a record's name could mean, and
// only differs from `full_table` in which names are in which genera. A "could be" cell has modern
// names, so it's read by `full_table` in either list.
type Surveyor { era: Era, full_table: read Taxonomy, own_table: Taxonomy }

fn Surveyor.new(rows: [NamedRow], era: Era, names: Taxonomy) -> Surveyor {
  claim result.era == era and identical(result.full_table, names)

  var recorded = Set<(NameId, Era)>()
  for named in rows {
    :understood(_, sense) = named.outcome else continue
    read_in: Era = if sense is :wide(_) { :old } else { era }
    for id in sense.ids() { recorded.add((id, read_in)) }
  }

  var own_table = names.without_unused_synonyms(Set.of(recorded.map(((id, _)) => id)))
  if era is :new { own_table = own_table.keeping_in_genera(recorded) }
  Surveyor { era, full_table: names, own_table }
}

fn Surveyor.interpret(self, label: Label) -> Record {
  claim if succeeds { label.means(result, self) }

  var species = @meaning(label.sense)
  @check_possible(label, species)
  if not label.could_be.is_empty() { species = narrowed(label, species, @full_table) }
  @check_split(label, species)
  :doubt(id, _) = label.sense
    else return Record { species, is_broad: label.sense.ids().any(id => @full_table.is_broad(id)) }

  Record { species, is_broad: true, doubted: @plain_meaning(id).intersection(species) }
}

// Returns all that a name in this sense could mean, before it's narrowed.
fn Surveyor.meaning(self, sense: Sense) -> Set<Species> {
  claim every species: Species { result.has(species) == @could_mean(sense, species) }

  match sense {
    :plain(id) | :alike(id) => @plain_meaning(id)
    :wide(id) => @own_table.meaning(id, :old)
    :doubt(id, genus) => @plain_meaning(id).union(@plain_meaning(genus))
    :pair(ids) => {
      var species = Set<Species>()
      for id in ids { species.add_all(@plain_meaning(id)) }
      species
    }
  }
}

fn Surveyor.plain_meaning(self, id: NameId) -> Set<Species> { @own_table.meaning(id, @era) }

// The names in "could be" are taken in their modern sense. They can't widen what the record means.
fn narrowed(label: Label, meaning: Set<Species>, names: Taxonomy) -> Set<Species> {
  claim if succeeds {
    every species: Species {
      result.has(species)
        == (meaning.has(species)
          and any written in label.could_be.split(';') { allows(written, species, names) })
    }
  }

  claim if succeeds
      and names.has_unlisted(meaning)
      and any written in label.could_be.split(';') { allows_unlisted(written, names) } {
    names.has_unlisted(result)
  }

  var species = Set<Species>()
  choices = label.could_be.split(';').list()
  for at, written in choices {
    invariant every one: Species {
      species.has(one)
        == (meaning.has(one) and any done in choices[..at] { allows(done, one, names) })
    }

    invariant if names.has_unlisted(meaning)
        and any done in choices[..at] { allows_unlisted(done, names) } {
      names.has_unlisted(species)
    }

    name = written.trim()
    id = names.find(name)
      else fail label.problem("is narrowed to \"{name}\", which isn't in the table")
    choice = names.meaning(id, :new)
    allowed = choice.intersection(meaning)
    if allowed.is_empty() {
      fail label.problem("can't be \"{name}\", according to the table")
    }

    // Each group has its own unlisted species, so two that only overlap would seem to share none.
    if names.has_unlisted(meaning)
        and names.has_unlisted(choice)
        and not names.has_unlisted(allowed) {
      doubt = "the table doesn't say whether an unlisted species could be in both"
      advice = "name the species that it could be, or rename the record"
      fail label.problem("is narrowed to \"{name}\", but {doubt}: {advice}")
    }

    species.add_all(allowed)
  }

  species
}
