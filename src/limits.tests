import random
import ./samples {
  FewSpecies, FieldSamples, Samples, all_readings, broad, doubtful, field_records_of, named,
  records_of, species_count, species_set,
}

fn span(least: Int, most: Int) -> Span { Span { least, most } }

fn span_of(counts: [Int]) -> Span {
  span(counts.min() else panic("there's a reading"), counts.max() else panic("there's a reading"))
}

// Compares every reading of the old survey with every reading of the new one.
fn model_limits(
  old_records: [Record],
  new_records: [Record],
  uncounted: Uncounted = Uncounted {},
) -> Limits {
  befores = all_readings(old_records)
  afters = all_readings(new_records)
  in_old = befores.map(before => before.difference(uncounted.in_old))
  in_new = afters.map(after => after.difference(uncounted.in_new))
  Limits {
    lost: span_of(in_old.flat_map(before => afters.map(after => before.difference(after).size))),
    gained: span_of(befores.flat_map(before => in_new.map(after => after.difference(before).size))),
    survived: span_of(in_old.flat_map(before => in_new.map(it => it.intersection(before).size))),
    in_old: span_of(in_old.map(before => before.size)),
    in_new: span_of(in_new.map(after => after.size)),
  }
}

fn changes(old_records: [Record], new_records: [Record]) -> (Span, Span) {
  limits = sweep(old_records, new_records, Set.of(List.filled_by(species_count, at => at)), 1000)
  (limits.lost, limits.gained)
}

test "the limits are those of the model, in any order" (before: Samples, after: Samples, seed: u8) {
  var order = List.filled_by(species_count, at => at), rng = random.new(seed)
  rng.shuffle(edit order)
  expect sweep(records_of(before), records_of(after), Set.of(order), 1_000_000)
    == model_limits(records_of(before), records_of(after))
}

test "with doubts, the limits are the widest that the ways give" (
  before: FieldSamples,
  after: FieldSamples,
  seed: u8,
) {
  var order = List.filled_by(species_count, at => at), rng = random.new(seed)
  rng.shuffle(edit order)
  expect sweep(field_records_of(before), field_records_of(after), Set.of(order), 1_000_000)
    == model_limits(field_records_of(before), field_records_of(after))
}

test "with uncounted species, the limits are still those of the model" (
  before: FieldSamples,
  after: FieldSamples,
  in_old: List<FewSpecies>,
  in_new: List<FewSpecies>,
) {
  order = Set.of(List.filled_by(species_count, at => at))
  uncounted = Uncounted { in_old: species_set(in_old), in_new: species_set(in_new) }
  expect sweep(field_records_of(before), field_records_of(after), order, 1_000_000, uncounted)
    == model_limits(field_records_of(before), field_records_of(after), uncounted)
}

test "an uncounted species still accounts for a broad record, and still matches one" {
  uncounted = Uncounted { in_old: Set.of([1]) }
  found = sweep([named([1]), broad([1, 2])], [broad([1, 2])], Set.of([1, 2]), 1000, uncounted)
  expect found == Limits {
    lost: span(0, 0),
    gained: span(0, 1),
    survived: span(0, 0),
    in_old: span(0, 0),
    in_new: span(1, 1),
  }
}

test "beside a member of its genus, a doubt may or may not add its own species" {
  before = [named([1]), doubtful([2], [1, 3])]
  expect changes(before, [named([1]), named([2]), named([3])]) == (span(0, 0), span(1, 2))
}

test "an empty survey has lost or gained everything" {
  expect changes([], []) == (span(0, 0), span(0, 0))
  expect changes([named([1]), broad([2, 3])], []) == (span(2, 2), span(0, 0))
  expect changes([], [named([1, 2, 3])]) == (span(0, 0), span(1, 3))
}

test "names that were merged are one species" {
  expect changes([named([1]), named([1])], [named([1])]) == (span(0, 0), span(0, 0))
}

test "a split name may have covered any of its parts" {
  expect changes([named([1, 2])], [named([1])]) == (span(0, 1), span(0, 1))
  expect changes([named([1, 2])], [named([1]), named([2])]) == (span(0, 0), span(0, 1))
}

test "a broad record matches only one of the other survey's species" {
  expect changes([broad([1, 2, 3])], [named([1]), named([2])]) == (span(0, 1), span(1, 2))
}

test "a broad record adds nothing in the readings where a split name is a member" {
  expect changes([named([1, 2]), broad([2, 3, 4])], []) == (span(1, 2), span(0, 0))
}

test "a frontier that grows too large is refused" {
  records = [named([0, 3]), named([1, 4]), named([2, 5])]
  expect sweep(records, [], Set.of([0, 1, 2, 3, 4, 5]), 7) fails TooTangled { species: 2 }
  expect sweep(records, [], Set.of([0, 3, 1, 4, 2, 5]), 2).lost == span(3, 6)
}
