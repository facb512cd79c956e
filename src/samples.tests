// Records for tests, and a slow model of how they can be read.
import ./readings { Record, Species }

pub fn named(species: [Species]) -> Record { Record { species: Set.of(species), is_broad: false } }
pub fn broad(species: [Species]) -> Record { Record { species: Set.of(species), is_broad: true } }

pub fn doubtful(doubted: [Species], others: [Species]) -> Record {
  Record { species: Set.of(doubted + others), is_broad: true, doubted: Set.of(doubted) }
}

// With so few species, generated records overlap in every way.
pub const species_count = 6
pub type FewSpecies = Int where 0 <= it < species_count
pub data Sample { first: FewSpecies, others: [FewSpecies?; 3], is_broad: Bool }
pub type Samples = List<Sample> where it.size <= 5

// Takes only the first few, or a long list would have them all.
pub fn species_set(drawn: [FewSpecies]) -> Set<Species> {
  Set.of(drawn.first_items(4).map(species => Int(species)))
}

// Half of these are doubtful, and doubt those of their species whose bits are set.
pub data FieldSample { sample: Sample, is_doubtful: Bool, bits: u8 }
pub type FieldSamples = List<FieldSample> where it.size <= 5

pub fn field_records_of(samples: [FieldSample]) -> List<Record> {
  samples.map(drawn => {
    record = records_of([drawn.sample])[0]
    if not drawn.is_doubtful { return record }
    doubted = record.species.filter(species => (Int(drawn.bits) >> species) % 2 == 1)
    Record { species: record.species, is_broad: true, doubted }
  })
}

// Returns the list with each doubtful record replaced by a broad one or a name, in every way.
pub fn ways_of(records: [Record]) -> List<List<Record>> {
  var ways: List<List<Record>> = [[]]
  for record in records {
    var choices: List<Record> = [Record { species: record.species, is_broad: record.is_broad }]
    if record.doubted is some(doubted) and not doubted.is_empty() {
      choices.push(named(doubted.keys()))
    }

    ways = ways.flat_map(way => choices.map(choice => way + [choice]))
  }

  ways
}

pub fn records_of(samples: [Sample]) -> List<Record> {
  samples.map(sample => {
    var species = Set<Species>()
    species.add(sample.first)
    for other in sample.others {
      if other is some(number) { species.add(number) }
    }

    Record { species, is_broad: sample.is_broad }
  })
}

fn subsets() -> List<Set<Species>> {
  var all: List<Set<Species>> = [Set()]
  for species in 0..species_count { all.append(all.map(set => set.union(Set.of([species])))) }

  all
}

// Tries every set of species. A reading has something for each record, and a species that only
// broad records could mean has to be one that the survey can't do without.
pub fn all_readings(records: [Record]) -> List<Set<Species>> {
  ways = ways_of(records)
  subsets().filter(seen => {
    ways.any(way => {
      covers(way, seen) and seen.all(species => {
        way.any(record => not record.is_broad and record.species.has(species))
          or not covers(way, seen.filter(other => other != species))
      })
    })
  })
}

fn covers(records: [Record], seen: Set<Species>) -> Bool {
  records.all(record => record.species.has_any(seen))
}
