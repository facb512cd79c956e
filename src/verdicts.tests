import ./samples { Samples, all_readings, broad, named, records_of }

fn verdicts(records: [Record], others: [Record]) -> List<Verdict> {
  judge(records, others).map(finding => finding.verdict)
}

test "each verdict holds in the readings that it speaks of" (own: Samples, other: Samples) {
  records = records_of(own)
  others = records_of(other)
  other_readings = all_readings(others)
  for at, finding in judge(records, others) {
    record = records[at]
    could_match = other_readings.any(seen => seen.has_any(record.species))
    must_match =
      record.species.size == 1 and other_readings.all(seen => seen.has_all(record.species))
    expect (finding.verdict is :survivor) == must_match
    match finding.verdict {
      :survivor | :possible_match => expect could_match
      :no_counterpart | :outmatched => expect not could_match
      :accounted_for =>
        expect all_readings(records[..at] + records[at + 1..]) == all_readings(records)
    }

    expect finding.counterparts == List
      .filled_by(others.size, it => it)
      .filter(it => others[it].species.has_any(record.species))
  }
}

test "finding one part of a split, or all of them, doesn't settle it" {
  expect verdicts([named([1, 2])], [named([1])]) == [:possible_match]
  expect verdicts([named([1]), named([2])], [named([1, 2])]) == [:possible_match, :possible_match]
}

test "a broad record that's accounted for matches nothing else" {
  before = [named([1]), broad([1, 2, 3])]
  after = [named([1]), named([2]), named([4])]
  expect verdicts(before, after) == [:survivor, :accounted_for]
  expect verdicts(after, before) == [:survivor, :outmatched, :no_counterpart]
}
