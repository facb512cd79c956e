// Chooses which records a finding names, if some are left out. This never changes a verdict.
part of verdicts

// Takes the finding that the record at `at` would have if none were left out. A left-out record
// stays in it only if those that stay in don't explain the verdict.
fn Finding.naming_those_that_stay(
  self,
  records: [Record],
  at: Size,
  other: OtherSurvey,
  excluded: Set<Species>,
) -> Finding {
  require at < records.size
  proved require @is_right(records, at, other.records, Set()), not records[at].is_left_out(excluded)
  claim result.is_right(records, at, other.records, excluded)

  staying = @counterparts.filter(it => not other.records[it].is_left_out(excluded))
  are_enough = not staying.is_empty()
    and (@verdict is not :possible_match or other.has_match(records[at], staying))
  var accounted_by = @accounted_by
  if accounted_by is some(member) and records[member].is_left_out(excluded) {
    accounted_by = readings.find_narrowest_member(records, at, excluded) else member
  }

  Finding {
    verdict: @verdict,
    counterparts: if are_enough { staying } else { @counterparts },
    accounted_by,
  }
}
