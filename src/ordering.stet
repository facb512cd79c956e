// Chooses the order of the sweep in limits.stet, whose work can double with each record that it's
// partway through. Any order gives the same limits.
import ./readings { Record, Species }

// Species that the same ambiguous records could mean. They're kept together.
data Block { records: List<Int>, species: List<Species> }

// Returns the records' species in order. Of the records that have been begun, it always goes on
// with the one that's nearest to its end.
pub fn species_order(records: [Record]) -> Set<Species> {
  blocks = blocks_of(records)
  var blocks_left = List.filled(records.size, Set<Int>())
  for at, block in blocks {
    for record in block.records { blocks_left[record].add(at) }
  }

  var order = Set<Species>(), is_placed = List.filled(blocks.size, false), begun = List<Int>()
  for start in 0..blocks.size {
    var next: Int? = if is_placed[start] { none } else { start }
    while next is some(at) {
      is_placed[at] = true
      order.extend(blocks[at].species)
      for record in blocks[at].records {
        blocks_left[record].swap_remove(at)
        begun.push_unique(record)
      }

      begun.retain(record => not blocks_left[record].is_empty())

      // A tie goes to the latest, so that a tree of records is finished a branch at a time.
      nearest = begun.reversed().min_by(record => blocks_left[record].size)
      next = nearest.map(record => blocks_left[record].key_at(0))
    }
  }

  order
}

fn blocks_of(records: [Record]) -> List<Block> {
  var holders = Map<Species, List<Int>>()
  for at, record in records {
    for species in record.species {
      edit ambiguous = holders.get_or_insert(species, [])
      if record.species.size > 1 { ambiguous.push(at) }
    }
  }

  var by_holders = Map<List<Int>, List<Species>>()
  for species, ambiguous in holders { by_holders.get_or_insert(ambiguous, []).push(species) }
  by_holders.map((ambiguous, species) => Block { records: ambiguous, species })
}
