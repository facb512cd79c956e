// Why the limits are tight. Each limit in the frontier comes from one in the frontier before it, by
// a move in each survey. Adding the species of those moves builds two readings that reach it.
part of limits

// ## Where each limit comes from

// Whether the count includes a species that these surveys saw.
spec fn Count.includes(self, in_old: Bool, in_new: Bool, skip: Skip) -> Bool {
  match self {
    :lost => in_old and not skip.in_old and not in_new
    :gained => in_new and not skip.in_new and not in_old
    :survived => in_old and not skip.in_old and in_new and not skip.in_new
    :in_old => in_old and not skip.in_old
    :in_new => in_new and not skip.in_new
  }
}

spec fn Step.goes_to(self, state: State, old_holders: [Holder], new_holders: [Holder]) -> Bool {
  opaque
  @is_allowed(old_holders, new_holders)
    and leads_to(@state.0, @old_move, old_holders, state.0)
    and leads_to(@state.1, @new_move, new_holders, state.1)
}

spec fn Step.limit_after(self, end: End, skip: Skip) -> Int {
  @limits.at(end)
    + Int(end.count.includes(@old_move is not :unseen, @new_move is not :unseen, skip))
}

spec fn is_successor(
  next: State,
  counted: Limits,
  state: State,
  limits: Limits,
  old_holders: [Holder],
  new_holders: [Holder],
  skip: Skip,
) -> Bool {
  opaque
  any step: Step {
    step.state == state
      and step.limits == limits
      and step.goes_to(next, old_holders, new_holders)
      and every end: End { counted.at(end) == step.limit_after(end, skip) }
  }
}

proof fn is_a_successor(
  step: Step,
  next: State,
  counted: Limits,
  old_holders: [Holder],
  new_holders: [Holder],
  skip: Skip,
) {
  require step.goes_to(next, old_holders, new_holders)
  require every end: End { counted.at(end) == step.limit_after(end, skip) }

  claim is_successor(next, counted, step.state, step.limits, old_holders, new_holders, skip)
}

spec fn is_merged_from(merged: Frontier, frontier: Frontier, entries: [(State, Limits)]) -> Bool {
  every state, limits in merged {
    every end: End {
      (frontier.get(state) is some(had) and had.at(end) == limits.at(end))
        or any entry in entries { entry.0 == state and entry.1.at(end) == limits.at(end) }
    }
  }
}

spec fn has_source(
  state: State,
  end: End,
  limit: Int,
  frontier: Frontier,
  old_holders: [Holder],
  new_holders: [Holder],
  skip: Skip,
) -> Bool {
  any step: Step {
    frontier.get(step.state) == step.limits
      and step.goes_to(state, old_holders, new_holders)
      and step.limit_after(end, skip) == limit
  }
}

spec fn comes_from(
  next: Frontier,
  frontier: Frontier,
  old_holders: [Holder],
  new_holders: [Holder],
  skip: Skip,
) -> Bool {
  opaque
  every state, limits in next {
    every end: End {
      has_source(state, end, limits.at(end), frontier, old_holders, new_holders, skip)
    }
  }
}

// ## Building a reading

// Whether the record vouches for the species, and no later move can change that.
spec fn vouches_for_good(
  index: Int,
  species: Species,
  progress: Progress,
  records: [Record],
  seen: SpecSet<Species>,
  order: Set<Species>,
  count: Int,
) -> Bool {
  0 <= index < records.size
    and readings.vouches_for(records[index], species, seen)
    and (not records[index].is_broad_for(species)
      or progress.spent.has(index)
      or is_finished(records[index], order, count))
}

// Whether these species, among the first `count`, are the start of a reading with this progress.
spec fn is_begun(
  progress: Progress,
  records: [Record],
  seen: SpecSet<Species>,
  order: Set<Species>,
  count: Int,
) -> Bool {
  opaque
  (every species in seen.keys() { is_done(order, count, species) })
    and (every index, record in records {
      readings.is_met(record, seen)
        == (progress.met.has(index) or is_finished(record, order, count))
    })
    and every species in seen.keys() {
      any index in 0..records.size {
        vouches_for_good(index, species, progress, records, seen, order, count)
      }
    }
}

spec fn seen_after(seen: SpecSet<Species>, move: Move, species: Species) -> SpecSet<Species> {
  opaque

  claim every each: Species {
    result.has(each) == (seen.has(each) or (each == species and move is not :unseen))
  }

  if move is :unseen { seen } else { seen.with_key(species) }
}

proof fn move_continues_a_reading(
  progress: Progress,
  move: Move,
  next: Progress,
  holders: [Holder],
  records: [Record],
  seen: SpecSet<Species>,
  order: Set<Species>,
  at: Int,
) {
  require are_holders(holders, records, order, at), is_begun(progress, records, seen, order, at)
  require is_allowed(move, progress, holders), leads_to(progress, move, holders, next)

  claim not seen.has(order.key_at(at))
  claim is_begun(next, records, seen_after(seen, move, order.key_at(at)), order, at + 1)

  species = order.key_at(at)
  more = seen_after(seen, move, species)
  unfold is_begun(progress, records, seen, order, at)
  prove every one: Species {
    is_done(order, at + 1, one) == (one == species or is_done(order, at, one))
  }

  prove every record in records {
    if record.species.has(species) { not is_finished(record, order, at) }
  }

  prove every index, record in records {
    readings.is_met(record, more) == (next.met.has(index) or is_finished(record, order, at + 1))
  }

  prove every one in seen.keys() {
    every index in 0..records.size {
      if vouches_for_good(index, one, progress, records, seen, order, at) {
        vouches_for_good(index, one, next, records, more, order, at + 1)
      }
    }
  }

  if move is :added_by(index) {
    prove vouches_for_good(index, species, next, records, more, order, at + 1)
  }

  prove every one in more.keys() {
    any index in 0..records.size {
      vouches_for_good(index, one, next, records, more, order, at + 1)
    }
  }
}

// ## Building two that reach a limit

spec fn Truth.count_among(self, done: [Species], count: Count, uncounted: Uncounted) -> Int {
  done.count(
    species => count.includes(@before.has(species), @after.has(species), uncounted.skip(species))
  )
}

spec fn Truth.begins(
  self,
  state: State,
  old_records: [Record],
  new_records: [Record],
  order: Set<Species>,
  at: Int,
) -> Bool {
  is_begun(state.0, old_records, @before, order, at)
    and is_begun(state.1, new_records, @after, order, at)
}

spec fn is_reached(
  state: State,
  count: Count,
  limit: Int,
  old_records: [Record],
  new_records: [Record],
  order: Set<Species>,
  at: Int,
  uncounted: Uncounted,
) -> Bool {
  opaque
  0 <= at <= order.size and any truth: Truth {
    truth.begins(state, old_records, new_records, order, at)
      and truth.count_among(order.keys()[..at], count, uncounted) == limit
  }
}

spec fn are_all_reached(
  frontier: Frontier,
  old_records: [Record],
  new_records: [Record],
  order: Set<Species>,
  at: Int,
  uncounted: Uncounted,
) -> Bool {
  opaque
  every state, limits in frontier {
    every end: End {
      is_reached(state, end.count, limits.at(end), old_records, new_records, order, at, uncounted)
    }
  }
}

proof fn counts_the_same(
  first: Truth,
  second: Truth,
  done: [Species],
  count: Count,
  uncounted: Uncounted,
) {
  require every species in done {
    first.before.has(species) == second.before.has(species)
      and first.after.has(species) == second.after.has(species)
  }

  claim first.count_among(done, count, uncounted) == second.count_among(done, count, uncounted)
}

proof fn step_reaches_its_limit(
  step: Step,
  state: State,
  end: End,
  old_records: [Record],
  new_records: [Record],
  old_holders: [Holder],
  new_holders: [Holder],
  order: Set<Species>,
  at: Int,
  uncounted: Uncounted,
) {
  require are_holders(old_holders, old_records, order, at),
    are_holders(new_holders, new_records, order, at)
  require step.goes_to(state, old_holders, new_holders)
  require is_reached(
    step.state,
    end.count,
    step.limits.at(end),
    old_records,
    new_records,
    order,
    at,
    uncounted,
  )

  spec skip = uncounted.skip(order.key_at(at))
  claim is_reached(
    state,
    end.count,
    step.limit_after(end, skip),
    old_records,
    new_records,
    order,
    at + 1,
    uncounted,
  )

  done = order.keys()[..at]
  prove every truth: Truth {
    if truth.begins(step.state, old_records, new_records, order, at)
        and truth.count_among(done, end.count, uncounted) == step.limits.at(end) {
      is_reached(
        state,
        end.count,
        step.limit_after(end, skip),
        old_records,
        new_records,
        order,
        at + 1,
        uncounted,
      )
    }
  } by {
    more = Truth {
      before: seen_after(truth.before, step.old_move, order.key_at(at)),
      after: seen_after(truth.after, step.new_move, order.key_at(at)),
    }

    move_continues_a_reading(
      step.state.0, step.old_move, state.0, old_holders, old_records, truth.before, order, at,
    )
    move_continues_a_reading(
      step.state.1, step.new_move, state.1, new_holders, new_records, truth.after, order, at,
    )
    counts_the_same(truth, more, done, end.count, uncounted)
  }
}

proof fn starts_reached(
  frontier: Frontier,
  old_records: [Record],
  new_records: [Record],
  order: Set<Species>,
  uncounted: Uncounted,
) {
  require every state, limits in frontier {
    state == (Progress {}, Progress {}) and every end: End { limits.at(end) == 0 }
  }

  claim are_all_reached(frontier, old_records, new_records, order, 0, uncounted)

  nothing = Truth { before: SpecSet(), after: SpecSet() }
  at_rest = (Progress {}, Progress {})
  prove nothing.begins(at_rest, old_records, new_records, order, 0)
  prove every count: Count {
    is_reached(at_rest, count, 0, old_records, new_records, order, 0, uncounted)
  } by {
    prove nothing.count_among(order.keys()[..0], count, uncounted) == 0
  }
}

proof fn stays_reached(
  frontier: Frontier,
  next: Frontier,
  old_records: [Record],
  new_records: [Record],
  old_holders: [Holder],
  new_holders: [Holder],
  order: Set<Species>,
  at: Int,
  uncounted: Uncounted,
) {
  require are_holders(old_holders, old_records, order, at),
    are_holders(new_holders, new_records, order, at)
  require comes_from(next, frontier, old_holders, new_holders, uncounted.skip(order.key_at(at)))
  require are_all_reached(frontier, old_records, new_records, order, at, uncounted)

  claim are_all_reached(next, old_records, new_records, order, at + 1, uncounted)

  skip = uncounted.skip(order.key_at(at))
  prove every step: Step, state: State, end: End {
    if frontier.get(step.state) == step.limits and step.goes_to(state, old_holders, new_holders) {
      is_reached(
        state,
        end.count,
        step.limit_after(end, skip),
        old_records,
        new_records,
        order,
        at + 1,
        uncounted,
      )
    }
  } by {
    step_reaches_its_limit(
      step, state, end, old_records, new_records, old_holders, new_holders, order, at, uncounted,
    )
  }
}

proof fn ends_as_a_reading(
  progress: Progress,
  records: [Record],
  seen: SpecSet<Species>,
  order: Set<Species>,
) {
  require is_begun(progress, records, seen, order, order.size)
  require every record in records { is_finished(record, order, order.size) }

  claim is_reading(records, seen), every species in seen.keys() { order.has(species) }
}

proof fn counts_along(truth: Truth, order: Set<Species>, uncounted: Uncounted) {
  require every species in truth.before.keys() { order.has(species) }
  require every species in truth.after.keys() { order.has(species) }

  claim every count: Count {
    truth.count_among(order.keys(), count, uncounted) == truth.count(count, uncounted)
  } by {
    count_along(order, truth.counted(count, uncounted))
  }
}

proof fn ends_tight(
  frontier: Frontier,
  at_rest: State,
  old_records: [Record],
  new_records: [Record],
  order: Set<Species>,
  uncounted: Uncounted,
) {
  require every record in old_records { is_finished(record, order, order.size) }
  require every record in new_records { is_finished(record, order, order.size) }
  require are_all_reached(frontier, old_records, new_records, order, order.size, uncounted)

  claim if frontier.get(at_rest) is some(found) {
    found.are_tight(old_records, new_records, uncounted)
  }

  prove every truth: Truth, count: Count {
    if truth.begins(at_rest, old_records, new_records, order, order.size) {
      truth.is_read_from(old_records, new_records)
        and truth.count(count, uncounted) == truth.count_among(order.keys(), count, uncounted)
    }
  } by {
    // Once every record is finished, the start of a reading is a whole one.
    ends_as_a_reading(at_rest.0, old_records, truth.before, order)

    // Likewise in the new survey.
    ends_as_a_reading(at_rest.1, new_records, truth.after, order)
    counts_along(truth, order, uncounted)
  }
}
