// What a survey's records say about the species that were there.
//
// A *reading* of a survey is a set of modern species that its surveyor could have seen. Every limit
// and verdict is a statement about all the readings of the two surveys.
part readings_doubts, readings_existence

// A modern species, by the number that the taxonomy gives it.
pub type Species = Int

// `species` has all that the record could mean. A broad record stands for one of them. Any other
// stands for one or more, since a name that was split was written once for all of its parts.
//
// A doubtful record is either a broad one, or a name for just its `doubted` species. Those may all
// have been ruled out.
pub data Record { species: Set<Species>, is_broad: Bool, doubted: Set<Species>? = none }
  where species.size > 0,
    if doubted is some(named) { is_broad and species.has_all(named) } else { true }

pub fn Record.is_exact(self) -> Bool { @species.size == 1 }
pub fn Record.is_doubtful(self) -> Bool { @doubted is not none }

// A record is left out if all that it could mean is among the `excluded` species.
pub fn Record.is_left_out(self, excluded: Set<Species>) -> Bool { excluded.has_all(@species) }

pub fn Record.doubts(self, species: Species) -> Bool {
  @doubted is some(named) and named.has(species)
}

// Whether it could only mean this species of its own as one member of a group, and not by name.
pub fn Record.is_broad_for(self, species: Species) -> Bool { @is_broad and not @doubts(species) }

pub spec fn is_reading(records: [Record], seen: SpecSet<Species>) -> Bool {
  (every record in records { is_met(record, seen) }) and every species in seen.keys() {
    any record in records { vouches_for(record, species, seen) }
  }
}

pub spec fn is_met(record: Record, seen: SpecSet<Species>) -> Bool {
  any species in record.species { seen.has(species) }
}

// A broad record only vouches for a species if nothing else that was seen belongs to its group.
pub spec fn vouches_for(record: Record, species: Species, seen: SpecSet<Species>) -> Bool {
  record.species.has(species)
    and (not record.is_broad_for(species)
      or every other in record.species { other == species or not seen.has(other) })
}

// Adding a broad record to a survey that lists a member of its group changes none of the readings.
pub proof fn broad_record_adds_nothing(
  records: [Record],
  member: Record,
  broad: Record,
  seen: SpecSet<Species>,
) {
  require records.has(member), broad.is_broad, not broad.is_doubtful()
  require broad.species.has_all(member.species)

  claim is_reading(records + [broad], seen) == is_reading(records, seen)
}

// Whether the record at `member` makes the one at `broad` redundant. Of two broad records that mean
// the same, the earlier one counts. A doubtful record is taken as a broad one here. If it accounts
// for another that way, it does so by name too.
pub fn accounts_for(records: [Record], member: Size, broad: Size) -> Bool {
  require member < records.size, broad < records.size

  narrow = records[member]
  wide = records[broad]
  wide.is_broad
    and wide.species.has_all(narrow.species)
    and (not narrow.is_broad or narrow.species.size < wide.species.size or member < broad)
}

// Returns the position of the narrowest record that accounts for the broad one at `at`, if any.
pub fn find_listed_member(records: [Record], at: Size) -> Size? {
  require at < records.size
  claim (result is not none) == is_redundant(records, at)
  claim if result is some(member) {
    member < records.size
      and accounts_for(records, member, at)
      and not is_redundant(records, member)
  }

  best = find_narrowest_member(records, at, excluded: Set())
  prove if best is some(found) { not is_redundant(records, found) } by {
    if best is some(found) {
      prove every other in 0..records.size { not accounts_for(records, other, found) } by {
        if accounts_for(records, other, found) {
          accounting_is_transitive(records, other, found, at)
        }
      }
    }
  }

  best
}

// Searches the records that stay in for the narrowest that accounts for the one at `at`. Of several
// as narrow as each other, it finds the first.
pub fn find_narrowest_member(records: [Record], at: Size, excluded: Set<Species>) -> Size? {
  require at < records.size
  claim if result is some(member) { member < records.size and accounts_for(records, member, at) }
  claim every other in 0..records.size {
    if accounts_for(records, other, at) and not records[other].is_left_out(excluded) {
      result is some(found) and comes_first(records, found, other)
    }
  }

  if not records[at].is_broad { return none }
  var best: Size? = none
  for member, record in records {
    invariant if best is some(found) { found < member and accounts_for(records, found, at) }

    // This is tested first, since it's much quicker than comparing their species.
    if best is some(rival) and vagueness(records[rival]) <= vagueness(record) { continue }
    if accounts_for(records, member, at) and not record.is_left_out(excluded) { best = member }
  }

  best
}

spec fn comes_first(records: [Record], found: Size, other: Size) -> Bool {
  vagueness(records[found]) < vagueness(records[other])
    or vagueness(records[found]) == vagueness(records[other]) and found <= other
}

fn vagueness(record: Record) -> (Bool, Int) { (record.is_broad, record.species.size) }

// Returns the records that nothing accounts for, and the doubtful ones, which may add a species
// still.
pub fn without_redundant(records: [Record]) -> List<Record> {
  claim every seen: SpecSet<Species> { is_reading(result, seen) == is_reading(records, seen) }

  var kept = List<Record>()
  for at, record in records {
    if find_listed_member(records, at) is none or record.is_doubtful() { kept.push(record) }
  }

  prove every seen: SpecSet<Species> { is_reading(kept, seen) == is_reading(records, seen) } by {
    keeps_reading(records, kept, seen)
  }

  kept
}

// Returns the records, with the doubtful ones of each group made into one that has all their
// doubts.
pub fn with_doubts_pooled(records: [Record]) -> List<Record> {
  claim every seen: SpecSet<Species> { is_reading(result, seen) == is_reading(records, seen) }

  var pooled = List<Record>()
  for done, record in records {
    invariant are_among(records[..done], pooled) and are_among(pooled, records[..done])

    if record.doubted is some(named)
        and pooled.find_where(other => other.is_doubtful() and other.species == record.species)
          is some(at)
        and pooled[at].doubted is some(earlier) {
      pooled[at] = Record { ..record, doubted: named.union(earlier) }
    } else {
      pooled.push(record)
    }
  }

  prove every seen: SpecSet<Species> { is_reading(pooled, seen) == is_reading(records, seen) } by {
    pooling_keeps_a_reading(records, pooled, seen)

    // It adds none either, by the same argument backward.
    pooling_keeps_a_reading(pooled, records, seen)
  }

  pooled
}

pub spec fn is_redundant(records: [Record], at: Int) -> Bool {
  any member in 0..records.size { accounts_for(records, member, at) }
}

spec fn has_needed_member(records: [Record], at: Int) -> Bool {
  any member in 0..records.size {
    accounts_for(records, member, at) and not is_redundant(records, member)
  }
}

proof fn keeps_reading(records: [Record], kept: [Record], seen: SpecSet<Species>) {
  require every one in kept { records.has(one) }
  require every at in 0..records.size {
    is_redundant(records, at) and not records[at].is_doubtful() or kept.has(records[at])
  }

  require every at in 0..records.size {
    not is_redundant(records, at) or has_needed_member(records, at)
  }

  claim is_reading(kept, seen) == is_reading(records, seen)

  // Each record that was dropped has all the species of one that was kept.
  prove every record in records {
    kept.has(record)
      or record.is_broad
        and not record.is_doubtful()
        and any member in kept { record.species.has_all(member.species) }
  }

  prove every record in records, member in kept {
    if record.is_broad
        and not record.is_doubtful()
        and record.species.has_all(member.species)
        and is_met(member, seen) {
      is_met(record, seen) and every species in seen.keys() {
        if vouches_for(record, species, seen) { vouches_for(member, species, seen) }
      }
    }
  }
}

proof fn accounting_is_transitive(records: [Record], narrow: Size, middle: Size, wide: Size) {
  require narrow < records.size, middle < records.size, wide < records.size
  require accounts_for(records, narrow, middle), accounts_for(records, middle, wide)

  claim accounts_for(records, narrow, wide)
  claim records[narrow].species.size <= records[middle].species.size

  pigeonhole(records[narrow].species.keys(), species => species, records[middle].species.keys())
  pigeonhole(records[middle].species.keys(), species => species, records[wide].species.keys())
}
