// Matches each record of one survey with the records of the other.
part verdicts_leaving_out

import ./readings { Record, Species, is_reading, is_redundant }

pub type Verdict =
  | left_out        // All that it could mean is excluded, so it isn't compared.
  | survivor        // Both surveys certainly have its species.
  | no_counterpart  // Nothing in the other survey could be the same species.
  | doubtful        // It's a doubtful record, and neither of those.
  | accounted_for   // It's a broad record that adds no species to its own survey.
  | outmatched      // Only broad records could match it, and their own survey accounts for them.
  | possible_match

// `counterparts` are the other survey's records that could be the same species, in order.
pub data Finding { verdict: Verdict, counterparts: List<Size>, accounted_by: Size? }

// Returns a finding for each of `records`. One that stays in has the verdict that it would have if
// none were left out, but its finding only names a left-out record if it can't do without.
pub fn judge(records: [Record], others: [Record], excluded: Set<Species> = Set()) -> List<Finding> {
  claim result.size == records.size
  claim every at, finding in result { finding.is_right(records, at, others, excluded) }

  other = OtherSurvey(others)
  var findings = List<Finding>()
  for at, record in records {
    invariant findings.size == at
    invariant every done, finding in findings { finding.is_right(records, done, others, excluded) }

    if record.is_left_out(excluded) {
      findings.push(Finding { verdict: :left_out, counterparts: [], accounted_by: none })
    } else {
      finding = judge_one(records, at, other)
      findings.push(finding.naming_those_that_stay(records, at, other, excluded))
    }
  }

  findings
}

// The survey that a record is judged against. A record there is needed if nothing accounts for it.
type OtherSurvey { records: [Record], index: Index, is_needed: List<Bool> }
  claim is_index_of(@index, @records) and @is_needed.size == @records.size
  claim every at, is_needed in @is_needed { is_needed == not is_redundant(@records, at) }

fn OtherSurvey.new(records: [Record]) -> OtherSurvey {
  claim identical(result.records, records)

  is_needed = List.filled_by(records.size, at => readings.find_listed_member(records, at) is none)
  OtherSurvey { records, index: index_by_species(records), is_needed }
}

// Returns the finding for the record at `at`, as if none were left out.
fn judge_one(records: [Record], at: Size, other: OtherSurvey) -> Finding {
  require at < records.size
  claim result.is_right(records, at, other.records, Set())

  record = records[at]
  counterparts = find_counterparts(record, other.records, other.index)
  accounted_by = if record.is_doubtful() { none } else { readings.find_listed_member(records, at) }
  verdict: Verdict = if counterparts.is_empty() {
    :no_counterpart
  } else if record.is_exact() and counterparts.any(it => other.records[it].is_exact()) {
    :survivor
  } else if record.is_doubtful() {
    :doubtful
  } else if accounted_by is not none {
    :accounted_for
  } else if other.has_match(record, counterparts) {
    :possible_match
  } else {
    :outmatched
  }

  Finding { verdict, counterparts, accounted_by }
}

// Whether one of these counterparts can be read as one of the record's species.
fn OtherSurvey.has_match(self, record: Record, counterparts: [Size]) -> Bool {
  counterparts.any(at => @is_needed[at] or is_doubted_by(record, @records[at]))
}

// A doubtful record can be read by name, whatever would account for it as a broad one.
fn is_doubted_by(record: Record, other: Record) -> Bool {
  claim result == any species in record.species { other.doubts(species) }

  other.doubted is some(named) and named.has_any(record.species)
}

// Whether this is all that there is to say about the record at `at`.
pub spec fn Finding.is_right(
  self,
  records: [Record],
  at: Int,
  others: [Record],
  excluded: Set<Species>,
) -> Bool {
  if not 0 <= at < records.size { return false }
  if every species in records[at].species { excluded.has(species) } {
    return @verdict is :left_out and @counterparts.size == 0 and @accounted_by is none
  }

  is_right(@verdict, records[at], others)
    and (every other in @counterparts {
      other < others.size and overlap(records[at], others[other])
    })
    and (every position, other in others {
      if overlap(records[at], other) and not other.is_left_out(excluded) {
        @counterparts.has(position)
      }
    })
    and (@counterparts.size == 0) == (@verdict is :no_counterpart)
    and (@accounted_by is not none) == (is_redundant(records, at) and not records[at].is_doubtful())
    and (if @accounted_by is some(member) {
      member < records.size and readings.accounts_for(records, member, at)
    })
    and (@verdict is :survivor | :no_counterpart | :doubtful or not records[at].is_doubtful())
    and match @verdict {
      :left_out => false
      :survivor | :no_counterpart => true
      :doubtful => records[at].is_doubtful()
      :accounted_for => is_redundant(records, at)
      :possible_match => not is_redundant(records, at) and can_bring_in_a_match(records[at], others)
      :outmatched => not is_redundant(records, at) and not can_bring_in_a_match(records[at], others)
    }
}

spec fn can_bring_in_a_match(record: Record, others: [Record]) -> Bool {
  any species in record.species { readings.can_bring_in(others, species) }
}

// The two verdicts that a reader takes as certain are given when they apply, and only then.
pub spec fn is_right(verdict: Verdict, record: Record, others: [Record]) -> Bool {
  (verdict is :no_counterpart) == (every other in others { not overlap(record, other) })
    and (verdict is :survivor) == any other in others {
      record.species.size == 1 and other.species.size == 1 and overlap(record, other)
    }
}

pub spec fn overlap(record: Record, other: Record) -> Bool {
  any species in record.species { other.species.has(species) }
}

// However the two surveys are read, neither of those verdicts turns out to be false.
pub proof fn certain_verdicts_hold(
  verdict: Verdict,
  record: Record,
  records: [Record],
  others: [Record],
  seen: SpecSet<Species>,
  seen_by_others: SpecSet<Species>,
) {
  require records.has(record), is_right(verdict, record, others)
  require is_reading(records, seen), is_reading(others, seen_by_others)

  claim if verdict is :survivor {
    every species in record.species { seen.has(species) and seen_by_others.has(species) }
  }

  claim if verdict is :no_counterpart {
    every species in record.species { not seen_by_others.has(species) }
  }
}

// The other verdicts mean what the report says too.
pub proof fn uncertain_verdicts_hold(
  finding: Finding,
  records: [Record],
  at: Size,
  others: [Record],
  excluded: Set<Species>,
) {
  require at < records.size, finding.is_right(records, at, others, excluded)

  spec record = records[at]
  claim if finding.verdict is :possible_match { could_match(record, others) }
  claim if finding.verdict is :outmatched { not could_match(record, others) }
  claim if finding.verdict is :accounted_for {
    record.is_broad
      and any other, member in records { other != at and record.species.has_all(member.species) }
  }

  prove every position, other in others {
    every species in record.species {
      if other.species.has(species)
          and (other.doubts(species) or not is_redundant(others, position)) {
        could_match(record, others)
      }
    }
  } by {
    readings.any_species_can_be_read(others, position, species)
  }

  prove every seen: SpecSet<Species> {
    if is_reading(others, seen) and readings.is_met(record, seen) {
      can_bring_in_a_match(record, others)
    }
  } by {
    readings.each_seen_species_is_brought_in(others, seen)
  }
}

pub proof fn no_survivor_is_missed(
  verdict: Verdict,
  record: Record,
  others: [Record],
  species: Species,
) {
  require is_right(verdict, record, others), record.species.size == 1, record.species.has(species)
  require verdict is not :survivor

  claim any seen: SpecSet<Species> { is_reading(others, seen) and not seen.has(species) }

  prove every other in others {
    if every meant in other.species { meant == species } {
      other.species.size == 1 and overlap(record, other)
    }
  }

  readings.has_sparing_reading(others, species)
}

pub spec fn could_match(record: Record, others: [Record]) -> Bool {
  any seen: SpecSet<Species> { is_reading(others, seen) and readings.is_met(record, seen) }
}

// The positions of the records that could mean each species.
type Index = Map<Species, List<Size>>

spec fn is_listed(index: Index, species: Species, at: Int) -> Bool {
  index.get(species) is some(holders) and holders.has(at)
}

spec fn is_index_of(index: Index, records: [Record]) -> Bool {
  every species: Species, at: Size {
    is_listed(index, species, at) == (at < records.size and records[at].species.has(species))
  }
}

fn index_by_species(records: [Record]) -> Index {
  claim is_index_of(result, records)

  var index: Index = Map()
  for at, record in records {
    invariant is_index_of(index, records[..at])

    for species in record.species {
      invariant every each: Species, holder: Size {
        is_listed(index, each, holder)
          == (holder <= at
            and records[holder].species.has(each)
            and (holder < at or not _rest.has(each)))
      }

      index.get_or_insert(species, []).push(at)
    }
  }

  index
}

fn find_counterparts(record: Record, others: [Record], index: Index) -> List<Size> {
  proved require is_index_of(index, others)
  claim every at in result { at < others.size and overlap(record, others[at]) }
  claim every at, other in others {
    if overlap(record, other) { result.has(at) }
  }

  var found = Set<Size>()
  for species in record.species {
    invariant every at in found { at < others.size and overlap(record, others[at]) }
    invariant every done in record.species {
      _rest.has(done) or every at, other in others {
        if other.species.has(done) { found.has(at) }
      }
    }

    prove every at, other in others { is_listed(index, species, at) == other.species.has(species) }
    if index.get(species) is some(holders) { found.extend(holders) }
  }

  found.keys().sorted()
}
