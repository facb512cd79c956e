// Why two stand-ins for a group's unlisted members are enough. Adding a third changes no limit, and
// as the first two are still a pair afterward, nor does a fourth or any later one.
part of comparison

// Whether only broad records could mean these species, and each of those could mean both. No
// record doubts them, since they have no names.
pub spec fn are_a_pair(records: [Record], first: Species, second: Species) -> Bool {
  first != second and every record in records {
    record.species.has(first) == record.species.has(second)
      and (record.is_broad or not record.species.has(first))
      and not record.doubts(first)
      and not record.doubts(second)
  }
}

// Whether `wider` is the same list, with a new species `extra` wherever `first` is.
pub spec fn has_one_more(
  wider: [Record],
  records: [Record],
  first: Species,
  extra: Species,
) -> Bool {
  wider.size == records.size and every at, record in records {
    not record.species.has(extra)
      and wider[at].is_broad == record.is_broad
      and wider[at].doubted == record.doubted
      and every species: Species {
        wider[at].species.has(species)
          == record.species.has(if species == extra { first } else { species })
      }
  }
}

pub spec fn are_counted_alike(uncounted: Uncounted, first: Species, second: Species) -> Bool {
  uncounted.in_old.has(first) == uncounted.in_old.has(second)
    and uncounted.in_new.has(first) == uncounted.in_new.has(second)
}

pub proof fn another_stand_in_changes_no_limit(
  found: Limits,
  old_records: [Record],
  new_records: [Record],
  old_wider: [Record],
  new_wider: [Record],
  first: Species,
  second: Species,
  extra: Species,
  uncounted: Uncounted,
) {
  require found.are_exact(old_records, new_records, uncounted), extra != first, extra != second
  require are_a_pair(old_records, first, second), are_a_pair(new_records, first, second)
  require has_one_more(old_wider, old_records, first, extra),
    has_one_more(new_wider, new_records, first, extra)
  require are_counted_alike(uncounted, first, extra), are_counted_alike(uncounted, second, extra)

  claim found.are_exact(old_wider, new_wider, uncounted)

  prove every truth: Truth {
    if truth.is_read_from(old_records, new_records) { truth.is_read_from(old_wider, new_wider) }
  } by {
    reads_alike_without_extra(old_wider, old_records, first, second, extra, truth.before)
    reads_alike_without_extra(new_wider, new_records, first, second, extra, truth.after)
  }

  prove every before: SpecSet<Species>, after: SpecSet<Species> {
    if is_reading(old_wider, before) and is_reading(new_wider, after) {
      found.admit(before, after, uncounted)
    }
  } by {
    reads_alike_without_extra(old_wider, old_records, first, second, extra, before)
    reads_alike_without_extra(new_wider, new_records, first, second, extra, after)
    if before.has(extra) or after.has(extra) {
      // Each survey has at most one of the three, so one of the pair is free to take its place.
      has_at_most_one(old_wider, old_records, first, second, extra, before)
      has_at_most_one(new_wider, new_records, first, second, extra, after)
      free = if before.has(first) or after.has(first) { second } else { first }
      can_be_replaced(old_wider, old_records, first, second, extra, free, before)
      can_be_replaced(new_wider, new_records, first, second, extra, free, after)

      // That gives readings of the original lists, which the limits admit.
      prove found.admit(replaced(before, extra, free), replaced(after, extra, free), uncounted)
      replacing_keeps_the_counts(found, before, after, extra, free, uncounted)
    }
  }
}

spec fn replaced(seen: SpecSet<Species>, extra: Species, free: Species) -> SpecSet<Species> {
  if seen.has(extra) { seen.without(extra).with_key(free) } else { seen }
}

proof fn reads_alike_without_extra(
  wider: [Record],
  records: [Record],
  first: Species,
  second: Species,
  extra: Species,
  seen: SpecSet<Species>,
) {
  require are_a_pair(records, first, second), has_one_more(wider, records, first, extra)

  claim is_reading(records, seen) == (is_reading(wider, seen) and not seen.has(extra))

  if not seen.has(extra) {
    prove every at, record in records {
      every species in seen.keys() {
        readings.vouches_for(record, species, seen)
          == readings.vouches_for(wider[at], species, seen)
      }
    }
  }
}

proof fn has_at_most_one(
  wider: [Record],
  records: [Record],
  first: Species,
  second: Species,
  extra: Species,
  seen: SpecSet<Species>,
) {
  require are_a_pair(records, first, second), has_one_more(wider, records, first, extra)
  require is_reading(wider, seen), extra != first, extra != second

  claim Int(seen.has(first)) + Int(seen.has(second)) + Int(seen.has(extra)) <= 1

  prove every record in wider {
    record.species.has(first) == record.species.has(second)
      and record.species.has(first) == record.species.has(extra)
      and (record.is_broad or not record.species.has(first))
      and not (record.doubts(first) or record.doubts(second) or record.doubts(extra))
  }
}

proof fn can_be_replaced(
  wider: [Record],
  records: [Record],
  first: Species,
  second: Species,
  extra: Species,
  free: Species,
  seen: SpecSet<Species>,
) {
  require are_a_pair(records, first, second), has_one_more(wider, records, first, extra)
  require is_reading(wider, seen),
    free == first or free == second,
    free != extra,
    not seen.has(free)

  claim is_reading(records, replaced(seen, extra, free))

  reads_alike_without_extra(wider, records, first, second, extra, seen)
  if seen.has(extra) {
    after = seen.without(extra).with_key(free)
    prove every at, record in records { readings.is_met(record, after) } by {
      prove readings.is_met(wider[at], seen)
    }

    prove every at, record in records {
      every species in seen.keys() {
        if readings.vouches_for(wider[at], species, seen) {
          readings.vouches_for(record, if species == extra { free } else { species }, after)
        }
      }
    }

    prove any record in records { readings.vouches_for(record, free, after) }
    prove every species in after.keys() {
      any record in records { readings.vouches_for(record, species, after) }
    }
  }
}

proof fn replacing_keeps_the_counts(
  found: Limits,
  before: SpecSet<Species>,
  after: SpecSet<Species>,
  extra: Species,
  free: Species,
  uncounted: Uncounted,
) {
  require not before.has(free), not after.has(free), are_counted_alike(uncounted, free, extra)

  claim found.admit(before, after, uncounted)
    == found.admit(replaced(before, extra, free), replaced(after, extra, free), uncounted)

  first = Truth { before, after }
  second = Truth { before: replaced(before, extra, free), after: replaced(after, extra, free) }
  prove every count: limits.Count {
    first.count(count, uncounted) == second.count(count, uncounted)
  } by {
    replacing_keeps_the_size(
      first.counted(count, uncounted),
      second.counted(count, uncounted),
      extra,
      free,
    )
  }
}

proof fn replacing_keeps_the_size(
  seen: SpecSet<Species>,
  seen_after: SpecSet<Species>,
  extra: Species,
  free: Species,
) {
  require not seen.has(free)
  require every species: Species {
    seen_after.has(species) == replaced(seen, extra, free).has(species)
  }

  claim seen_after.size() == seen.size()

  pigeonhole(seen.keys(), it => if it == extra { free } else { it }, seen_after.keys())
  pigeonhole(seen_after.keys(), it => if it == free { extra } else { it }, seen.keys())
}
