// Puts the two surveys side by side.
import ./limits { Limits }
import ./ordering
import ./readings { Record }
import ./survey { Survey }
import ./verdicts { Finding }

pub data Side { survey: Survey, findings: List<Finding> } where findings.size == survey.records.size

pub data Comparison { before: Side, after: Side, limits: Limits }

// These records overlap in so many ways that the limits can't be worked out.
pub data Tangle { names: List<Text> }

// Finding the limits is NP-hard, so a contrived table could use up any machine's memory. This stops
// at some hundreds of megabytes, which takes about 18 unfinished records at once.
const max_frontier = 500_000

pub fn compare(take before: Survey, take after: Survey) -> Comparison {
  found = find_limits(before.records, after.records) catch e {
    fail Tangle { names: before.names_for(e.species) + after.names_for(e.species) }
  }

  old_findings = verdicts.judge(before.records, after.records)
  new_findings = verdicts.judge(after.records, before.records)
  Comparison {
    before: Side { survey: before, findings: old_findings },
    after: Side { survey: after, findings: new_findings },
    limits: found,
  }
}

fn find_limits(old_records: [Record], new_records: [Record]) -> Limits {
  old_counted = without_redundant(old_records)
  new_counted = without_redundant(new_records)
  order = ordering.species_order(old_counted + new_counted)
  limits.sweep(old_counted, new_counted, order, max_frontier)
}

// This changes no reading, and saves the sweep from walking through every member of a large group.
fn without_redundant(records: [Record]) -> List<Record> {
  var counted = List<Record>()
  for at, record in records {
    if readings.find_listed_member(records, at) is none { counted.push(record) }
  }

  counted
}
