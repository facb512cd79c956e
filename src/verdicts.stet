// Matches each record of one survey with the records of the other.
import ./readings { Record, Species, is_reading }

pub type Verdict =
  | survivor        // Both surveys certainly have its species.
  | no_counterpart  // Nothing in the other survey could be the same species.
  | accounted_for   // It's a broad record that adds no species to its own survey.
  | outmatched      // Only broad records could match it, and their own survey accounts for them.
  | possible_match

// `counterparts` are the other survey's records that could be the same species, in order.
pub data Finding { verdict: Verdict, counterparts: List<Size>, accounted_by: Size? }

// Returns a finding for each of `records`.
pub fn judge(records: [Record], others: [Record]) -> List<Finding> {
  claim result.size == records.size
  claim every at, finding in result { is_right(finding.verdict, records[at], others) }

  index = index_by_species(others)
  is_counted = List.filled_by(others.size, at => readings.find_listed_member(others, at) is none)
  var findings = List<Finding>()
  for at, record in records {
    invariant findings.size == at

    counterparts = find_counterparts(record, others, index)
    accounted_by = readings.find_listed_member(records, at)
    verdict: Verdict = if counterparts.is_empty() {
      :no_counterpart
    } else if record.is_exact() and counterparts.any(other => others[other].is_exact()) {
      :survivor
    } else if accounted_by is not none {
      :accounted_for
    } else if counterparts.any(other => is_counted[other]) {
      :possible_match
    } else {
      :outmatched
    }

    findings.push(Finding { verdict, counterparts, accounted_by })
  }

  findings
}

// The two verdicts that a reader takes as certain are given when they apply, and only then.
pub spec fn is_right(verdict: Verdict, record: Record, others: [Record]) -> Bool {
  (verdict is :no_counterpart) == (every other in others { not overlap(record, other) })
    and (verdict is :survivor) == any other in others {
      record.species.size == 1 and other.species.size == 1 and overlap(record, other)
    }
}

pub spec fn overlap(record: Record, other: Record) -> Bool {
  any species in record.species { other.species.has(species) }
}

// However the two surveys are read, neither of those verdicts turns out to be false.
pub proof fn certain_verdicts_hold(
  verdict: Verdict,
  record: Record,
  records: [Record],
  others: [Record],
  seen: SpecSet<Species>,
  seen_by_others: SpecSet<Species>,
) {
  require records.has(record), is_right(verdict, record, others)
  require is_reading(records, seen), is_reading(others, seen_by_others)

  claim if verdict is :survivor {
    every species in record.species { seen.has(species) and seen_by_others.has(species) }
  }

  claim if verdict is :no_counterpart {
    every species in record.species { not seen_by_others.has(species) }
  }
}

// The positions of the records that could mean each species.
type Index = Map<Species, List<Size>>

spec fn is_listed(index: Index, species: Species, at: Int) -> Bool {
  index.get(species) is some(holders) and holders.has(at)
}

spec fn is_index_of(index: Index, records: [Record]) -> Bool {
  every species: Species, at: Size {
    is_listed(index, species, at) == (at < records.size and records[at].species.has(species))
  }
}

fn index_by_species(records: [Record]) -> Index {
  claim is_index_of(result, records)

  var index: Index = Map()
  for at, record in records {
    invariant is_index_of(index, records[..at])

    for species in record.species {
      invariant every each: Species, holder: Size {
        is_listed(index, each, holder)
          == (holder <= at
            and records[holder].species.has(each)
            and (holder < at or not _rest.has(each)))
      }

      index.get_or_insert(species, []).push(at)
    }
  }

  index
}

fn find_counterparts(record: Record, others: [Record], index: Index) -> List<Size> {
  proved require is_index_of(index, others)
  claim every at in result { at < others.size and overlap(record, others[at]) }
  claim every at, other in others {
    if overlap(record, other) { result.has(at) }
  }

  var found = Set<Size>()
  for species in record.species {
    invariant every at in found { at < others.size and overlap(record, others[at]) }
    invariant every done in record.species {
      _rest.has(done) or every at, other in others {
        if other.species.has(done) { found.has(at) }
      }
    }

    prove every at, other in others { is_listed(index, species, at) == other.species.has(species) }
    if index.get(species) is some(holders) { found.extend(holders) }
  }

  found.keys().sorted()
}
