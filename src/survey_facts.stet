// What it means for a survey to say what its list does.
part of survey

// The name is in the table as it's written, or else is a group there with an ending such as "sp.".
// Only if it's neither do any field rules have a say.
spec fn Label.is_read_from(self, row: Row, names: Taxonomy, rules: FieldRules?) -> Bool {
  opaque
  written = row.cell("name")
  group = if endings.group_in(written) is some(start) { names.find(start) } else { none }
  @line == row.line
    and @could_be == row.cell("could be")
    and if names.find(written) is some(id) {
      @name == written and @sense == :plain(id)
    } else if group is some(id) and names.is_broad(id) {
      @name == written and @sense == :plain(id)
    } else {
      rules is not none and read_name(written, names, rules) == :understood(@name, @sense)
    }
}

// The record has all that the name could mean, unless its own "could be" cell rules some out. It
// can't be pinned to the table's species by two names that each allow for others.
spec fn Label.means(self, record: Record, surveyor: Surveyor) -> Bool {
  opaque
  names = surveyor.full_table
  record.is_broad == @is_broad(names)
    and @keeps_its_doubt(record, surveyor)
    and @stays_open(record, surveyor)
    and every species: Species {
      record.species.has(species)
        == (surveyor.could_mean(@sense, species)
          and (@could_be.size == 0
            or any written in @could_be.split(';') { allows(written, species, names) }))
    }
}

// A doubtful record doubts all that's left of what its species name could mean.
spec fn Label.keeps_its_doubt(self, record: Record, surveyor: Surveyor) -> Bool {
  :doubt(id, _) = @sense else return not record.is_doubtful()
  record.is_doubtful() and every species in record.species {
    record.doubts(species) == surveyor.own_table.could_mean(id, surveyor.era, species)
  }
}

spec fn Surveyor.could_mean(self, sense: Sense, species: Species) -> Bool {
  match sense {
    :plain(id) | :alike(id) => @own_table.could_mean(id, @era, species)
    :wide(id) => @own_table.could_mean(id, :old, species)
    :pair(ids) => any id in ids { @own_table.could_mean(id, @era, species) }
    :doubt(id, genus) =>
      @own_table.could_mean(id, @era, species) or @own_table.could_mean(genus, @era, species)
  }
}

spec fn Label.is_broad(self, names: Taxonomy) -> Bool {
  match @sense {
    :plain(id) | :alike(id) | :wide(id) => names.is_broad(id)
    :pair(ids) => any id in ids { names.is_broad(id) }
    :doubt(_, _) => true
  }
}

spec fn Label.stays_open(self, record: Record, surveyor: Surveyor) -> Bool {
  names = surveyor.full_table
  if @could_be.size > 0
      and (any species: Species {
        names.is_unlisted(species) and surveyor.could_mean(@sense, species)
      })
      and any written in @could_be.split(';') { allows_unlisted(written, names) } {
    any species in record.species { names.is_unlisted(species) }
  }
}

spec fn allows_unlisted(written: Str, names: Taxonomy) -> Bool {
  any species: Species {
    names.is_unlisted(species) and allows(written, species, names)
  }
}

spec fn allows(written: Str, species: Species, names: Taxonomy) -> Bool {
  names.find(written.trim()) is some(id) and names.could_mean(id, :new, species)
}

// ## What holds between the stages

spec fn NamedRow.is_read_from(self, row: Row, names: Taxonomy, rules: FieldRules?) -> Bool {
  every label: Label {
    if label.is_made_from(self) { label.is_read_from(row, names, rules) }
  }
}

spec fn Label.is_made_from(self, named: NamedRow) -> Bool {
  @line == named.row.line
    and @could_be == named.row.cell("could be")
    and named.outcome == :understood(@name, @sense)
}
