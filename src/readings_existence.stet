// Which readings a survey has. These show that it leaves open all that its records don't settle.
part of readings

// Whether each record could mean something other than these species.
pub spec fn can_avoid(records: [Record], ruled_out: SpecSet<Species>) -> Bool {
  every record in records {
    any species in record.species { not ruled_out.has(species) }
  }
}

// Whether it's a reading with none of `ruled_out`, and all else that a name could mean.
pub spec fn is_reading_without(
  records: [Record],
  ruled_out: SpecSet<Species>,
  seen: SpecSet<Species>,
) -> Bool {
  is_reading(records, seen)
    and (every species in seen.keys() { not ruled_out.has(species) })
    and every record in records {
      every species in record.species {
        record.is_broad_for(species) or ruled_out.has(species) or seen.has(species)
      }
    }
}

pub proof fn has_reading_without(records: [Record], ruled_out: SpecSet<Species>) {
  require can_avoid(records, ruled_out)

  claim any seen: SpecSet<Species> { is_reading_without(records, ruled_out, seen) }

  trims_to_a_reading(records, ruled_out, species_of(records).difference(ruled_out))
}

spec fn species_of(records: [Record]) -> SpecSet<Species> {
  opaque

  claim every record in records {
    every species in record.species { result.has(species) }
  }

  last = records.last() else return SpecSet()
  species_of(records[..records.size - 1]).union(SpecSet.of(last.species.keys()))
}

// Drops the species that nothing vouches for, one at a time.
proof fn trims_to_a_reading(
  records: [Record],
  ruled_out: SpecSet<Species>,
  pool: SpecSet<Species>,
) {
  require every record in records { is_met(record, pool) }
  require every species in pool.keys() { not ruled_out.has(species) }
  require every record in records {
    every species in record.species {
      record.is_broad_for(species) or ruled_out.has(species) or pool.has(species)
    }
  }

  decreases pool.size()

  claim any seen: SpecSet<Species> { is_reading_without(records, ruled_out, seen) }

  if pool.keys()
        .first_where(species => every record in records { not vouches_for(record, species, pool) })
      is some(spare) {
    trims_to_a_reading(records, ruled_out, pool.without(spare))
  }
}

// Whether some record can mean nothing but this species.
pub spec fn is_certain(records: [Record], species: Species) -> Bool {
  any record in records {
    every meant in record.species { meant == species }
  }
}

// Whether it's a reading that only has the species if it must.
pub spec fn is_sparing(records: [Record], species: Species, seen: SpecSet<Species>) -> Bool {
  is_reading(records, seen) and seen.has(species) == is_certain(records, species)
}

pub proof fn has_sparing_reading(records: [Record], species: Species) {
  claim any seen: SpecSet<Species> { is_sparing(records, species, seen) }

  nothing = SpecSet<Species>()
  if is_certain(records, species) {
    has_reading_without(records, nothing)
  } else {
    has_reading_without(records, nothing.with_key(species))
  }
}

pub spec fn other_parts(split: Record, parts: SpecSet<Species>) -> SpecSet<Species> {
  SpecSet.of(split.species.keys()).difference(parts)
}

pub spec fn is_read_as(split: Record, parts: SpecSet<Species>, seen: SpecSet<Species>) -> Bool {
  every species in split.species { seen.has(species) == parts.has(species) }
}

// A split name can be read as exactly these parts, in any list, unless some record in that list can
// only mean its other parts.
pub proof fn any_parts_can_be_read(records: [Record], split: Record, parts: SpecSet<Species>) {
  require records.has(split), not split.is_broad, can_avoid(records, other_parts(split, parts))

  claim any seen: SpecSet<Species> { is_reading(records, seen) and is_read_as(split, parts, seen) }

  has_reading_without(records, other_parts(split, parts))
}

// `any_parts_can_be_read` only gives one reading for each choice of parts. This adds that the
// choice doesn't depend on how the rest of the list is read. That needn't hold beside a broad
// record, since a part could account for it, and so take the place of the species that it stood
// for.
pub proof fn any_parts_can_join_a_reading(
  records: [Record],
  seen: SpecSet<Species>,
  split: Record,
  parts: SpecSet<Species>,
  both: SpecSet<Species>,
) {
  require is_reading(records, seen), every record in records { not record.is_broad }
  require not split.is_broad,
    not parts.is_empty(),
    every one in parts.keys() { split.species.has(one) }
  require every species: Species {
    both.has(species) == (seen.has(species) or parts.has(species))
  }

  claim is_reading(records + [split], both)
}

// A record that nothing accounts for can be read as any of its species, and a doubtful one as any
// that it doubts.
pub proof fn any_species_can_be_read(records: [Record], at: Size, species: Species) {
  require at < records.size, records[at].species.has(species)
  require records[at].doubts(species) or not is_redundant(records, at)

  claim any seen: SpecSet<Species> { is_reading(records, seen) and seen.has(species) }

  record = records[at]
  if record.is_broad_for(species) {
    rivals = SpecSet.of(record.species.keys()).without(species)
    prove every position, other in records {
      any meant in other.species { not rivals.has(meant) }
    } by {
      if record.species.has_all(other.species) {
        pigeonhole(other.species.keys(), it => it, record.species.keys())
      }
    }

    has_reading_without(records, rivals)
  } else {
    has_reading_without(records, SpecSet())
  }
}

// A record that's accounted for never brings in a species, unless it's one that it doubts.
pub proof fn each_seen_species_is_brought_in(records: [Record], seen: SpecSet<Species>) {
  require is_reading(records, seen)

  claim every species in seen.keys() { can_bring_in(records, species) }

  prove every species in seen.keys() {
    every at, record in records {
      if vouches_for(record, species, seen) { can_bring_in(records, species) }
    }
  } by {
    vouched_species_is_brought_in(records, seen, at, species)
  }
}

// Whether a record doubts the species, or could mean it and has nothing to account for it.
pub spec fn can_bring_in(records: [Record], species: Species) -> Bool {
  any at, record in records {
    record.species.has(species) and (record.doubts(species) or not is_redundant(records, at))
  }
}

proof fn vouched_species_is_brought_in(
  records: [Record],
  seen: SpecSet<Species>,
  at: Size,
  species: Species,
) {
  require at < records.size, vouches_for(records[at], species, seen)
  require every record in records { is_met(record, seen) }

  claim can_bring_in(records, species)

  if not records[at].doubts(species) and find_listed_member(records, at) is some(member) {
    prove is_met(records[member], seen)
    prove records[member].species.has(species)
  }
}
