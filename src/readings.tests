import ./samples {
  FieldSamples, Samples, all_readings, broad, doubtful, field_records_of, named, records_of,
}

test "a listed member accounts for a broad record, wherever it's listed" {
  records = [broad([1, 2, 3]), broad([1, 2]), named([2]), broad([4, 5])]
  expect find_listed_member(records, 0) == 2 and find_listed_member(records, 1) == 2
  expect find_listed_member(records, 2) is none and find_listed_member(records, 3) is none
}

test "of two broad records that mean the same, one still counts" {
  records = [broad([1, 2]), broad([2, 1])]
  expect find_listed_member(records, 0) is none and find_listed_member(records, 1) == 0
}

test "a split name is never redundant, and only accounts for a group that has all its parts" {
  records = [named([1, 2]), named([1]), broad([2, 3])]
  expect find_listed_member(records, each(0..3)) is none
}

test "dropping the records that are accounted for changes no reading" (samples: Samples) {
  records = records_of(samples)
  for at in 0..records.size {
    if find_listed_member(records, at) is some(member) {
      expect find_listed_member(records, member) is none
    }
  }

  expect all_readings(without_redundant(records)) == all_readings(records)
}

test "dropping accounted-for records and pooling doubts changes no reading" (
  samples: FieldSamples,
) {
  records = field_records_of(samples)
  expect all_readings(with_doubts_pooled(without_redundant(records))) == all_readings(records)
}

test "the doubts about one group are pooled" {
  records = [doubtful([1], [2, 3]), doubtful([1], [2]), doubtful([2], [1, 3])]
  expect with_doubts_pooled(records) == [doubtful([1, 2], [3]), doubtful([1], [2])]
}
