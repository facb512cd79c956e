// Why a doubtful record can be read without listing its ways, and why doubts can be pooled.
part of readings

// ## A doubt is never hidden

// Whether this record, which has no doubt, is one of the ways to read that one: as it is, with any
// doubt forgotten, or as a name for its doubted species.
pub spec fn Record.is_way_of(self, record: Record) -> Bool {
  @doubted is none
    and (@is_alike(record)
      or not @is_broad and record.doubted is some(named) and has_same_species(@species, named))
}

// Whether it's the list with each doubt settled, one way or the other.
pub spec fn is_settled_from(settled: [Record], records: [Record]) -> Bool {
  settled.size == records.size and every at, way in settled { way.is_way_of(records[at]) }
}

pub spec fn has_a_way(records: [Record], seen: SpecSet<Species>) -> Bool {
  any settled: [Record] {
    is_settled_from(settled, records) and is_reading(settled, seen)
  }
}

// A list has just the readings that the ways of settling its doubts have.
pub proof fn settling_adds_no_reading(
  settled: [Record],
  records: [Record],
  seen: SpecSet<Species>,
) {
  require is_settled_from(settled, records), is_reading(settled, seen)

  claim is_reading(records, seen)

  prove every at, record in records { is_met(record, seen) } by { prove is_met(settled[at], seen) }
  prove every at, way in settled {
    every species in seen.keys() {
      if vouches_for(way, species, seen) { vouches_for(records[at], species, seen) }
    }
  }
}

pub proof fn each_reading_has_a_way(records: [Record], seen: SpecSet<Species>) {
  require is_reading(records, seen)

  claim has_a_way(records, seen)

  settled = records.map(record => way_for(record, seen))
  prove is_settled_from(settled, records)
  prove every way in settled { is_met(way, seen) }
  prove every at, record in records {
    every species in seen.keys() {
      if vouches_for(record, species, seen) { vouches_for(settled[at], species, seen) }
    }
  }

  prove is_reading(settled, seen)
}

// A doubtful record is read by name just if one of its doubted species was seen.
spec fn way_for(record: Record, seen: SpecSet<Species>) -> Record {
  opaque

  claim result.is_way_of(record)
  claim is_met(result, seen) == is_met(record, seen)
  claim every species in seen.keys() {
    if vouches_for(record, species, seen) { vouches_for(result, species, seen) }
  }

  if record.doubted is some(named) and any species in named { seen.has(species) } {
    Record { species: named, is_broad: false }
  } else {
    Record { species: record.species, is_broad: record.is_broad }
  }
}

// ## Pooling

spec fn has_same_species(first: Set<Species>, second: Set<Species>) -> Bool {
  every species: Species { first.has(species) == second.has(species) }
}

spec fn Record.is_alike(self, other: Record) -> Bool {
  @is_broad == other.is_broad and has_same_species(@species, other.species)
}

// Whether `others` have all of these records and their doubts, whichever record has which doubt.
spec fn are_among(records: [Record], others: [Record]) -> Bool {
  every record in records {
    (any other in others { record.is_alike(other) }) and every species in record.species {
      if record.doubts(species) {
        any other in others { other.doubts(species) }
      }
    }
  }
}

proof fn pooling_keeps_a_reading(records: [Record], others: [Record], seen: SpecSet<Species>) {
  require are_among(records, others), are_among(others, records)

  claim if is_reading(records, seen) { is_reading(others, seen) }

  prove every record in records, species in seen.keys() {
    if vouches_for(record, species, seen) {
      any other in others { vouches_for(other, species, seen) }
    }
  } by {
    prove every other in others {
      if vouches_for(record, species, seen)
          and (other.doubts(species) or record.is_alike(other) and not record.doubts(species)) {
        vouches_for(other, species, seen)
      }
    }
  }
}
