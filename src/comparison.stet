// Puts the two surveys side by side.
part comparison_rules, comparison_stand_ins, comparison_leaving_out

import ./limits { End, Limits, Truth, Uncounted }
import ./ordering
import ./readings { Record, Species, has_a_way, is_certain, is_reading, is_settled_from }
import ./survey { Survey }
import ./verdicts { Finding }

pub data Side { survey: Survey, findings: List<Finding> } where findings.size == survey.records.size

pub spec fn Side.is_judged_against(self, other: Side, excluded: Set<Species>) -> Bool {
  every at, finding in @findings {
    finding.is_right(@survey.records, at, other.survey.records, excluded)
  }
}

pub data Comparison { before: Side, after: Side, limits: Limits, uncounted: Uncounted }

// These records overlap in so many ways that the limits can't be worked out.
pub data Tangle { names: List<Text> }

// Finding the limits is NP-hard, so a contrived table could use up any machine's memory. This stops
// at some hundreds of megabytes, which takes about 18 unfinished records at once.
const max_frontier = 500_000

// A record is left out if it can only mean `excluded` species. Nothing that it could mean is
// counted in its survey. But it's still read, since a record that stays in could be the same
// species, and would otherwise pass for a certain loss or gain.
pub fn compare(
  take before: Survey,
  take after: Survey,
  excluded: Set<Species> = Set(),
) -> Comparison {
  claim if succeeds {
    identical(result.before.survey, old before) and identical(result.after.survey, old after)
  }

  claim if succeeds {
    result.limits.are_exact((old before).records, (old after).records, result.uncounted)
  }

  claim if succeeds {
    are_left_out_of(result.uncounted.in_old, (old before).records, excluded)
      and are_left_out_of(result.uncounted.in_new, (old after).records, excluded)
  }

  claim if succeeds {
    result.before.is_judged_against(result.after, excluded)
      and result.after.is_judged_against(result.before, excluded)
  }

  uncounted = Uncounted {
    in_old: left_out_species(before.records, excluded),
    in_new: left_out_species(after.records, excluded),
  }

  found = find_limits(before.records, after.records, uncounted) catch e {
    fail Tangle { names: before.names_for(e.species) + after.names_for(e.species) }
  }

  old_findings = verdicts.judge(before.records, after.records, excluded)
  new_findings = verdicts.judge(after.records, before.records, excluded)
  Comparison {
    before: Side { survey: before, findings: old_findings },
    after: Side { survey: after, findings: new_findings },
    limits: found,
    uncounted,
  }
}

fn left_out_species(records: [Record], excluded: Set<Species>) -> Set<Species> {
  claim are_left_out_of(result, records, excluded)

  var species = Set<Species>()
  for record in records {
    if record.is_left_out(excluded) { species.add_all(record.species) }
  }

  species
}

// Whether these are just the species that the left-out records could mean.
pub spec fn are_left_out_of(
  found: Set<Species>,
  records: [Record],
  excluded: Set<Species>,
) -> Bool {
  every species: Species {
    found.has(species) == any record in records {
      record.species.has(species) and every meant in record.species { excluded.has(meant) }
    }
  }
}

// Dropping redundant records saves the sweep from walking through every member of a large group.
// Pooling the doubts saves it from remembering which of them added a species.
fn find_limits(old_records: [Record], new_records: [Record], uncounted: Uncounted) -> Limits {
  claim if succeeds { result.are_exact(old_records, new_records, uncounted) }

  old_reduced = readings.with_doubts_pooled(readings.without_redundant(old_records))
  new_reduced = readings.with_doubts_pooled(readings.without_redundant(new_records))
  order = ordering.species_order(old_reduced + new_reduced)
  limits.sweep(old_reduced, new_reduced, order, max_frontier, uncounted)
}
