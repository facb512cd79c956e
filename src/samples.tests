// Records for tests, and a slow model of how they can be read.
import ./readings { Record, Species }

pub fn named(species: [Species]) -> Record { Record { species: Set.of(species), is_broad: false } }
pub fn broad(species: [Species]) -> Record { Record { species: Set.of(species), is_broad: true } }

// With so few species, generated records overlap in every way.
pub const species_count = 6
pub type FewSpecies = Int where 0 <= it < species_count
pub data Sample { first: FewSpecies, others: [FewSpecies?; 3], is_broad: Bool }
pub type Samples = List<Sample> where it.size <= 5

pub fn records_of(samples: [Sample]) -> List<Record> {
  samples.map(sample => {
    var species = Set<Species>()
    species.add(sample.first)
    for other in sample.others {
      if other is some(number) { species.add(number) }
    }

    Record { species, is_broad: sample.is_broad }
  })
}

fn subsets() -> List<Set<Species>> {
  var all: List<Set<Species>> = [Set()]
  for species in 0..species_count { all.append(all.map(set => set.union(Set.of([species])))) }

  all
}

// Tries every set of species. A reading has something for each record, and a species that only
// broad records could mean has to be one that the survey can't do without.
pub fn all_readings(records: [Record]) -> List<Set<Species>> {
  subsets().filter(seen => {
    covers(records, seen) and seen.all(species => {
      records.any(record => not record.is_broad and record.species.has(species))
        or not covers(records, seen.filter(other => other != species))
    })
  })
}

fn covers(records: [Record], seen: Set<Species>) -> Bool {
  records.all(record => record.species.has_any(seen))
}
