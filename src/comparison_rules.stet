// What the spec's rules say about the limits that `compare` returns, which are exact.
part of comparison

// ## An old name that was split stays ambiguous

// The limits allow for each choice of its parts that the old list does, whatever the new one means.
pub proof fn limits_allow_any_parts(
  found: Limits,
  old_records: [Record],
  new_records: [Record],
  split: Record,
  parts: SpecSet<Species>,
  after: SpecSet<Species>,
  uncounted: Uncounted,
) {
  require found.are_exact(old_records, new_records, uncounted), is_reading(new_records, after)
  require old_records.has(split), not split.is_broad
  require readings.can_avoid(old_records, readings.other_parts(split, parts))

  claim any before: SpecSet<Species> {
    is_reading(old_records, before)
      and readings.is_read_as(split, parts, before)
      and found.admit(before, after, uncounted)
  }

  readings.any_parts_can_be_read(old_records, split, parts)
}

// Take a part that no old record is certain of. If the new survey certainly has it, it may have
// been gained or have survived, and if not, it may have been lost. That makes those limits a range,
// unless an old broad record could mean it, and so stand for another species in its place.
pub proof fn split_leaves_limits_open(
  found: Limits,
  old_records: [Record],
  new_records: [Record],
  split: Record,
  piece: Species,
  uncounted: Uncounted,
) {
  require found.are_exact(old_records, new_records, uncounted)
  require old_records.has(split), not split.is_broad, split.species.has(piece)
  require not is_certain(old_records, piece)
  require not uncounted.in_old.has(piece), not uncounted.in_new.has(piece)

  claim allows_both(found, is_certain(new_records, piece))
  claim has_broad_record_for(old_records, piece) or is_open(found, is_certain(new_records, piece))

  readings.has_sparing_reading(new_records, piece)
  readings.has_sparing_reading(old_records, piece)
  readings.has_reading_without(old_records, SpecSet())
  prove every without: SpecSet<Species>, fullest: SpecSet<Species>, after: SpecSet<Species> {
    if readings.is_sparing(old_records, piece, without)
        and readings.is_sparing(new_records, piece, after)
        and readings.is_reading_without(old_records, SpecSet(), fullest) {
      allows_both(found, is_certain(new_records, piece))
    }
  } by {
    has_every_part(old_records, fullest, split, piece)
    admitting_both_allows_both(found, without, fullest, after, piece, uncounted)
  }

  prove every without: SpecSet<Species>, after: SpecSet<Species> {
    if readings.is_sparing(old_records, piece, without)
        and readings.is_sparing(new_records, piece, after)
        and not has_broad_record_for(old_records, piece) {
      is_open(found, is_certain(new_records, piece))
    }
  } by {
    can_add_a_part(old_records, without, split, piece)
    prove found.admit(without, after, uncounted)
      and found.admit(without.with_key(piece), after, uncounted)
    counts_one_more(without, after, piece, uncounted)
  }
}

spec fn allows_both(found: Limits, is_in_new: Bool) -> Bool {
  if is_in_new { found.gained.most > 0 and found.survived.most > 0 } else { found.lost.most > 0 }
}

spec fn is_open(found: Limits, is_in_new: Bool) -> Bool {
  found.in_old.least < found.in_old.most
    and if is_in_new {
      found.gained.least < found.gained.most and found.survived.least < found.survived.most
    } else {
      found.lost.least < found.lost.most
    }
}

spec fn has_broad_record_for(records: [Record], species: Species) -> Bool {
  any record in records { record.is_broad and record.species.has(species) }
}

proof fn can_add_a_part(records: [Record], seen: SpecSet<Species>, split: Record, piece: Species) {
  require is_reading(records, seen),
    records.has(split),
    not split.is_broad,
    split.species.has(piece)
  require not has_broad_record_for(records, piece)

  claim is_reading(records, seen.with_key(piece))

  more = seen.with_key(piece)
  prove every record in records, species in seen.keys() {
    if readings.vouches_for(record, species, seen) { readings.vouches_for(record, species, more) }
  }
}

proof fn has_every_part(
  records: [Record],
  fullest: SpecSet<Species>,
  split: Record,
  piece: Species,
) {
  require readings.is_reading_without(records, SpecSet(), fullest)
  require records.has(split), not split.is_broad, split.species.has(piece)

  claim fullest.has(piece)

  prove not split.is_broad_for(piece)
}

proof fn admitting_both_allows_both(
  found: Limits,
  without: SpecSet<Species>,
  fullest: SpecSet<Species>,
  after: SpecSet<Species>,
  piece: Species,
  uncounted: Uncounted,
) {
  require found.admit(without, after, uncounted), found.admit(fullest, after, uncounted)
  require not without.has(piece), fullest.has(piece)
  require not uncounted.in_old.has(piece), not uncounted.in_new.has(piece)

  claim allows_both(found, after.has(piece))

  counts_a_species(Truth { before: fullest, after }, piece, uncounted)
}

proof fn counts_a_species(truth: Truth, species: Species, uncounted: Uncounted) {
  require not uncounted.in_old.has(species), not uncounted.in_new.has(species)

  claim if truth.before.has(species) {
    truth.count(if truth.after.has(species) { :survived } else { :lost }, uncounted) > 0
  }

  claim if truth.after.has(species) and not truth.before.has(species) {
    truth.count(:gained, uncounted) > 0
  }
}

proof fn counts_one_more(
  before: SpecSet<Species>,
  after: SpecSet<Species>,
  extra: Species,
  uncounted: Uncounted,
) {
  require not before.has(extra), not uncounted.in_old.has(extra), not uncounted.in_new.has(extra)

  spec fewer = Truth { before, after }
  spec more = Truth { before: before.with_key(extra), after }
  claim more.count(:lost, uncounted) == fewer.count(:lost, uncounted) + Int(not after.has(extra))
  claim more.count(:in_old, uncounted) == fewer.count(:in_old, uncounted) + 1
  claim more.count(:survived, uncounted)
    == fewer.count(:survived, uncounted) + Int(after.has(extra))
  claim more.count(:gained, uncounted) == fewer.count(:gained, uncounted) - Int(after.has(extra))

  differ_by_one(fewer.counted(:in_old, uncounted), more.counted(:in_old, uncounted), extra)
  differ_by_one(fewer.counted(:lost, uncounted), more.counted(:lost, uncounted), extra)
  differ_by_one(fewer.counted(:survived, uncounted), more.counted(:survived, uncounted), extra)

  // Gains go the other way.
  differ_by_one(fewer.counted(:gained, uncounted), more.counted(:gained, uncounted), extra)
}

proof fn differ_by_one(first: SpecSet<Species>, second: SpecSet<Species>, extra: Species) {
  require every species: Species {
    species == extra or first.has(species) == second.has(species)
  }

  claim first.size() - Int(first.has(extra)) == second.size() - Int(second.has(extra))

  pigeonhole(first.without(extra).keys(), it => it, second.without(extra).keys())
  pigeonhole(second.without(extra).keys(), it => it, first.without(extra).keys())
}

// ## A broad identification adds no species when a listed member could account for it

// Nothing but the readings decides the limits.
pub proof fn same_readings_give_same_limits(
  first: Limits,
  first_old: [Record],
  first_new: [Record],
  second: Limits,
  second_old: [Record],
  second_new: [Record],
  uncounted: Uncounted,
) {
  require first.are_exact(first_old, first_new, uncounted),
    second.are_exact(second_old, second_new, uncounted)
  require every seen: SpecSet<Species> {
    is_reading(first_old, seen) == is_reading(second_old, seen)
      and is_reading(first_new, seen) == is_reading(second_new, seen)
  }

  claim first == second

  prove every end: End { first.at(end) == second.at(end) }
  prove agree_on(first, second, :lost)
    and agree_on(first, second, :gained)
    and agree_on(first, second, :survived)
  prove agree_on(first, second, :in_old) and agree_on(first, second, :in_new)
}

spec fn agree_on(first: Limits, second: Limits, count: limits.Count) -> Bool {
  least = End { count, is_most: false }
  most = End { count, is_most: true }
  first.at(least) == second.at(least) and first.at(most) == second.at(most)
}

pub proof fn broad_record_changes_no_limit(
  found: Limits,
  old_records: [Record],
  new_records: [Record],
  member: Record,
  broad: Record,
  with_broad: Limits,
  uncounted: Uncounted,
) {
  require found.are_exact(old_records, new_records, uncounted)
  require broad.is_broad, not broad.is_doubtful(), broad.species.has_all(member.species)

  claim if old_records.has(member)
      and with_broad.are_exact(old_records + [broad], new_records, uncounted) {
    with_broad == found
  } by {
    prove every seen: SpecSet<Species> {
      is_reading(old_records + [broad], seen) == is_reading(old_records, seen)
    } by {
      readings.broad_record_adds_nothing(old_records, member, broad, seen)
    }

    same_readings_give_same_limits(
      with_broad,
      old_records + [broad],
      new_records,
      found,
      old_records,
      new_records,
      uncounted,
    )
  }

  claim if new_records.has(member)
      and with_broad.are_exact(old_records, new_records + [broad], uncounted) {
    with_broad == found
  } by {
    same_readings_give_same_limits(
      with_broad,
      old_records,
      new_records + [broad],
      found,
      old_records,
      new_records,
      uncounted,
    )
  }
}

// ## A pure renaming is never a loss or a gain

// Whatever names were written, nothing is reported lost if the new survey certainly has all that
// the old one could mean. The same goes for gains.
pub proof fn no_change_is_made_up(
  found: Limits,
  old_records: [Record],
  new_records: [Record],
  uncounted: Uncounted,
) {
  require found.are_exact(old_records, new_records, uncounted)

  claim if are_all_certain(old_records, new_records) {
    found.lost.least == 0 and found.lost.most == 0
  }

  claim if are_all_certain(new_records, old_records) {
    found.gained.least == 0 and found.gained.most == 0
  }

  prove every truth: Truth {
    if truth.is_read_from(old_records, new_records) {
      (if are_all_certain(old_records, new_records) { truth.count(:lost, uncounted) == 0 })
        and if are_all_certain(new_records, old_records) { truth.count(:gained, uncounted) == 0 }
    }
  } by {
    has_all_that_is_certain(old_records, new_records, truth.before, truth.after)

    // Gains are losses seen from the other side.
    has_all_that_is_certain(new_records, old_records, truth.after, truth.before)
    counts_nothing(truth, :lost, uncounted)
    counts_nothing(truth, :gained, uncounted)
  }

  prove if are_all_certain(old_records, new_records) {
    found.at(End { count: :lost, is_most: false }) == 0
      and found.at(End { count: :lost, is_most: true }) == 0
  }

  prove if are_all_certain(new_records, old_records) {
    found.at(End { count: :gained, is_most: false }) == 0
      and found.at(End { count: :gained, is_most: true }) == 0
  }
}

proof fn counts_nothing(truth: Truth, count: limits.Count, uncounted: Uncounted) {
  spec counted = truth.counted(count, uncounted)
  claim truth.count(count, uncounted) == 0 or any species in counted.keys() { counted.has(species) }
}

proof fn has_all_that_is_certain(
  records: [Record],
  others: [Record],
  seen: SpecSet<Species>,
  seen_by_others: SpecSet<Species>,
) {
  require is_reading(records, seen), is_reading(others, seen_by_others)

  claim if are_all_certain(records, others) {
    every species in seen.keys() { seen_by_others.has(species) }
  }
}

spec fn are_all_certain(records: [Record], others: [Record]) -> Bool {
  every record in records {
    every species in record.species { is_certain(others, species) }
  }
}

// ## A doubt is never hidden

// The limits are exactly the widest that the ways of settling the doubts give. They allow for every
// reading of every way, and each of them is reached by a reading of some way.
pub proof fn limits_are_the_widest_of_the_ways(
  found: Limits,
  old_records: [Record],
  new_records: [Record],
  uncounted: Uncounted,
) {
  require found.are_exact(old_records, new_records, uncounted)

  claim every old_way: [Record], new_way: [Record] {
    if is_settled_from(old_way, old_records) and is_settled_from(new_way, new_records) {
      found.are_firm(old_way, new_way, uncounted)
    }
  } by {
    prove every before: SpecSet<Species>, after: SpecSet<Species> {
      if is_reading(old_way, before) and is_reading(new_way, after) {
        found.admit(before, after, uncounted)
      }
    } by {
      readings.settling_adds_no_reading(old_way, old_records, before)

      // Likewise in the new survey.
      readings.settling_adds_no_reading(new_way, new_records, after)
    }
  }

  claim every end: End {
    any truth: Truth {
      truth.count(end.count, uncounted) == found.at(end)
        and has_a_way(old_records, truth.before)
        and has_a_way(new_records, truth.after)
    }
  }

  prove every truth: Truth {
    if truth.is_read_from(old_records, new_records) {
      has_a_way(old_records, truth.before) and has_a_way(new_records, truth.after)
    }
  } by {
    readings.each_reading_has_a_way(old_records, truth.before)

    // Likewise in the new survey.
    readings.each_reading_has_a_way(new_records, truth.after)
  }
}
