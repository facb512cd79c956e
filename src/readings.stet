// What a survey's records say about the species that were there.
//
// A *reading* of a survey is a set of modern species that its surveyor could have seen. Every limit
// and verdict is a statement about all the readings of the two surveys.

// A modern species, by the number that the taxonomy gives it.
pub type Species = Int

// `species` has all that the record could mean. A broad record stands for one of them. Any other
// stands for one or more, since a name that was split was written once for all of its parts.
pub data Record { species: Set<Species>, is_broad: Bool } where species.size > 0

pub fn Record.is_exact(self) -> Bool { @species.size == 1 }

pub spec fn is_reading(records: [Record], seen: Set<Species>) -> Bool {
  (every record in records { is_met(record, seen) }) and every species in seen {
    any record in records { vouches_for(record, species, seen) }
  }
}

pub spec fn is_met(record: Record, seen: Set<Species>) -> Bool {
  any species in record.species { seen.has(species) }
}

// A broad record only vouches for a species if nothing else that was seen belongs to its group.
pub spec fn vouches_for(record: Record, species: Species, seen: Set<Species>) -> Bool {
  record.species.has(species)
    and (not record.is_broad
      or every other in record.species { other == species or not seen.has(other) })
}

// Adding a broad record to a survey that lists a member of its group changes none of the readings.
pub proof fn broad_record_adds_nothing(
  records: [Record],
  member: Record,
  broad: Record,
  seen: Set<Species>,
) {
  require records.has(member), broad.is_broad, broad.species.has_all(member.species)

  claim is_reading(records + [broad], seen) == is_reading(records, seen)
}

// Whether the record at `member` makes the one at `broad` redundant. Of two broad records that mean
// the same, the earlier one counts.
fn accounts_for(records: [Record], member: Size, broad: Size) -> Bool {
  require member < records.size, broad < records.size

  narrow = records[member]
  wide = records[broad]
  wide.is_broad
    and wide.species.has_all(narrow.species)
    and (not narrow.is_broad or narrow.species.size < wide.species.size or member < broad)
}

// Returns the position of the narrowest record that accounts for the broad one at `at`, if any.
pub fn find_listed_member(records: [Record], at: Size) -> Size? {
  require at < records.size

  if not records[at].is_broad { return none }
  var best: Size? = none
  for member, record in records {
    if not accounts_for(records, member, at) { continue }
    if best is some(rival) and vagueness(records[rival]) <= vagueness(record) { continue }
    best = member
  }

  best
}

fn vagueness(record: Record) -> (Bool, Int) { (record.is_broad, record.species.size) }
