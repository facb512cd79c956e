import ./samples {
  FewSpecies, FieldSamples, Samples, all_readings, broad, doubtful, field_records_of, named,
  records_of, species_set,
}

fn verdicts(records: [Record], others: [Record]) -> List<Verdict> {
  judge(records, others).map(finding => finding.verdict)
}

test "each verdict holds in the readings that it speaks of" (own: Samples, other: Samples) {
  expect_verdicts_hold(records_of(own), records_of(other))
}

test "each verdict holds in the readings of both ways of a doubt" (
  own: FieldSamples,
  other: FieldSamples,
) {
  expect_verdicts_hold(field_records_of(own), field_records_of(other))
}

fn expect_verdicts_hold(records: [Record], others: [Record]) {
  other_readings = all_readings(others)
  for at, finding in judge(records, others) {
    record = records[at]
    could_match = other_readings.any(seen => seen.has_any(record.species))
    must_match =
      record.species.size == 1 and other_readings.all(seen => seen.has_all(record.species))
    expect (finding.verdict is :survivor) == must_match
    if record.is_doubtful() {
      expect finding.verdict is :survivor | :no_counterpart | :doubtful
    }

    match finding.verdict {
      :left_out => panic("nothing is excluded")
      :survivor | :possible_match => expect could_match
      :no_counterpart | :outmatched => expect not could_match
      :doubtful => expect record.is_doubtful() and not finding.counterparts.is_empty()
      :accounted_for =>
        expect all_readings(records[..at] + records[at + 1..]) == all_readings(records)
    }

    expect finding.counterparts == List
      .filled_by(others.size, it => it)
      .filter(it => others[it].species.has_any(record.species))
  }
}

test "finding one part of a split, or all of them, doesn't settle it" {
  expect verdicts([named([1, 2])], [named([1])]) == [:possible_match]
  expect verdicts([named([1]), named([2])], [named([1, 2])]) == [:possible_match, :possible_match]
}

test "a broad record that's accounted for matches nothing else" {
  before = [named([1]), broad([1, 2, 3])]
  after = [named([1]), named([2]), named([4])]
  expect verdicts(before, after) == [:survivor, :accounted_for]
  expect verdicts(after, before) == [:survivor, :outmatched, :no_counterpart]
}

test "beside a member of its genus, a doubt can only match the species that it doubts" {
  before = [named([1]), doubtful([2], [1, 3])]
  after = [named([2]), named([3])]
  expect verdicts(before, after) == [:no_counterpart, :doubtful]
  expect verdicts(after, before) == [:possible_match, :outmatched]
}

test "a doubt accounts for a broad record only if it would both ways" {
  doubt = doubtful([1], [2, 3])
  expect verdicts([broad([1, 2, 3, 4]), doubt], [named([1])]) == [:accounted_for, :doubtful]
  expect verdicts([doubt, broad([1, 2, 3])], [named([1])]) == [:doubtful, :accounted_for]
  expect verdicts([broad([1, 2, 3]), doubt], [named([1])]) == [:possible_match, :doubtful]
  expect verdicts([doubt, broad([1, 2])], [named([1])]) == [:doubtful, :possible_match]
}

test "leaving out some records changes no other's verdict" (
  own: FieldSamples,
  other: FieldSamples,
  drawn: List<FewSpecies>,
) {
  (records, others) = (field_records_of(own), field_records_of(other))
  excluded = species_set(drawn)
  whole = verdicts(records, others)
  for at, finding in judge(records, others, excluded) {
    if excluded.has_all(records[at].species) {
      expect finding == Finding { verdict: :left_out, counterparts: [], accounted_by: none }
    } else {
      expect finding.verdict == whole[at]
    }
  }
}

test "a left-out record is only named if those that stay in don't explain the verdict" {
  excluded = Set.of([1])
  genus = broad([1, 2, 3])
  expect judge([genus], [named([1]), named([2])], excluded)[0].counterparts == [1]
  expect judge([genus], [named([1])], excluded)[0].counterparts == [0]
  expect judge([named([1, 2])], [named([1]), genus], excluded)[0].counterparts == [0, 1]
  expect judge([genus, named([1]), named([2])], [], excluded)[0].accounted_by == 2
  expect judge([genus, named([1])], [], excluded)[0].accounted_by == 1
}
