import ./limits { Span, sweep }
import ./samples { Samples, broad, named, records_of }

fn lost(old_records: [Record], new_records: [Record], max_frontier: Int) -> Span {
  sweep(old_records, new_records, species_order(old_records + new_records), max_frontier).lost
}

test "the order has each species once" (samples: Samples) {
  records = records_of(samples)
  every_species = Set.of(records.flat_map(record => record.species.keys()))
  expect species_order(records) == every_species
}

test "a long chain of overlapping splits is swept a link at a time" {
  chain = List.filled_by(500, at => named([2 * at + 2, 2 * at, 2 * at + 1]))
  expect lost(chain, [], 8) == Span { least: 250, most: 1001 }
}

test "a family that faces many genera is swept a genus at a time" {
  family = broad(List.filled_by(2000, at => at))
  genera = List.filled_by(100, genus => broad(List.filled_by(20, at => at * 100 + genus)))
  expect lost([family], genera, 8) == Span { least: 0, most: 1 }
}

test "a tree of overlapping splits is swept a branch at a time" {
  tree = List.filled_by(255, at => named([at, 2 * at + 1, 2 * at + 2]))
  expect lost(tree, [], 1000) == Span { least: 170, most: 511 }
}
