// Works out which species a record could mean, from its name and its "could be" cell.
part of survey

fn interpret(label: Label, era: Era, names: Taxonomy, own: Taxonomy) -> Record {
  claim if succeeds { label.means(result, era, names, own) }

  var species = label.meaning(era, own)
  if species.is_empty() {
    fail label.problem("can't be any species that the table allows")
  }

  label.check_both_ways(era, own)

  if not label.could_be.is_empty() { species = narrowed(label, species, names) }
  if species.size > 1 { label.check_split(names) }
  :doubt(id, _) = label.sense
    else return Record { species, is_broad: label.sense.ids().any(id => names.is_broad(id)) }

  Record { species, is_broad: true, doubted: own.meaning(id, era).intersection(species) }
}

// Returns all that the name could mean, before it's narrowed.
fn Label.meaning(self, era: Era, own: Taxonomy) -> Set<Species> {
  claim every species: Species { result.has(species) == @could_mean(species, era, own) }

  match @sense {
    :plain(id) | :alike(id) => own.meaning(id, era)
    :wide(id) => own.meaning(id, :old)
    :doubt(id, genus) => own.meaning(id, era).union(own.meaning(genus, era))
    :pair(ids) => {
      var species = Set<Species>()
      for id in ids { species.add_all(own.meaning(id, era)) }
      species
    }
  }
}

// The names in "could be" are taken in their modern sense. They can't widen what the record means.
fn narrowed(label: Label, meaning: Set<Species>, names: Taxonomy) -> Set<Species> {
  claim if succeeds {
    every species: Species {
      result.has(species)
        == (meaning.has(species)
          and any written in label.could_be.split(';') { allows(written, species, names) })
    }
  }

  claim if succeeds
      and names.has_unlisted(meaning)
      and any written in label.could_be.split(';') { allows_unlisted(written, names) } {
    names.has_unlisted(result)
  }

  var species = Set<Species>()
  choices = label.could_be.split(';').list()
  for at, written in choices {
    invariant every one: Species {
      species.has(one)
        == (meaning.has(one) and any done in choices[..at] { allows(done, one, names) })
    }

    invariant if names.has_unlisted(meaning)
        and any done in choices[..at] { allows_unlisted(done, names) } {
      names.has_unlisted(species)
    }

    name = written.trim()
    id = names.find(name)
      else fail label.problem("is narrowed to \"{name}\", which isn't in the table")
    choice = names.meaning(id, :new)
    allowed = choice.intersection(meaning)
    if allowed.is_empty() {
      fail label.problem("can't be \"{name}\", according to the table")
    }

    // Each group has its own unlisted species, so two that only overlap would seem to share none.
    if names.has_unlisted(meaning)
        and names.has_unlisted(choice)
        and not names.has_unlisted(allowed) {
      doubt = "the table doesn't say whether an unlisted species could be in both"
      advice = "name the species that it could be, or rename the record"
      fail label.problem("is narrowed to \"{name}\", but {doubt}: {advice}")
    }

    species.add_all(allowed)
  }

  species
}
