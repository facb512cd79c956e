// What leaving out some records can't do to the limits that `compare` returns.
part of comparison

// However the lists are read, a species is only counted in a survey if a record there that stays in
// could mean it, and no left-out one could.
pub proof fn left_out_records_never_count(
  old_records: [Record],
  new_records: [Record],
  excluded: Set<Species>,
  uncounted: Uncounted,
  truth: Truth,
  count: limits.Count,
  species: Species,
) {
  require are_left_out_of(uncounted.in_old, old_records, excluded)
  require are_left_out_of(uncounted.in_new, new_records, excluded)
  require truth.is_read_from(old_records, new_records), truth.counted(count, uncounted).has(species)

  claim if count is :lost | :survived | :in_old { only_stays_in(old_records, species, excluded) }
  claim if count is :gained | :survived | :in_new { only_stays_in(new_records, species, excluded) }
}

spec fn only_stays_in(records: [Record], species: Species, excluded: Set<Species>) -> Bool {
  (any record in records { record.species.has(species) }) and every record in records {
    if record.species.has(species) {
      any meant in record.species { not excluded.has(meant) }
    }
  }
}

// A species that isn't excluded is in just the counts that it would be in with none left out.
pub proof fn other_species_count_as_before(
  old_records: [Record],
  new_records: [Record],
  excluded: Set<Species>,
  uncounted: Uncounted,
  truth: Truth,
  count: limits.Count,
  species: Species,
) {
  require are_left_out_of(uncounted.in_old, old_records, excluded)
  require are_left_out_of(uncounted.in_new, new_records, excluded)
  require not excluded.has(species)

  claim truth.counted(count, uncounted).has(species)
    == truth.counted(count, Uncounted {}).has(species)
}

// Leaving out never makes up a loss, a gain or a survivor.
pub proof fn leaving_out_raises_no_limit(
  found: Limits,
  whole: Limits,
  old_records: [Record],
  new_records: [Record],
  uncounted: Uncounted,
  end: End,
) {
  require found.are_exact(old_records, new_records, uncounted)
  require whole.are_exact(old_records, new_records, Uncounted {})

  claim found.at(end) <= whole.at(end)

  prove every truth: Truth {
    truth.count(end.count, uncounted) <= truth.count(end.count, Uncounted {})
  } by {
    pigeonhole(
      truth.counted(end.count, uncounted).keys(),
      it => it,
      truth.counted(end.count, Uncounted {}).keys(),
    )
  }

  prove every truth: Truth {
    if truth.is_read_from(old_records, new_records) {
      if end.is_most {
        truth.count(end.count, Uncounted {}) <= whole.at(end)
      } else {
        found.at(end) <= truth.count(end.count, uncounted)
      }
    }
  } by {
    prove found.admit(truth.before, truth.after, uncounted)
    prove whole.admit(truth.before, truth.after, Uncounted {})
  }
}
