// Why the limits are firm. Take any reading of each survey. At each species, the reading suggests a
// move that the sweep allows. So the frontier always has a state that fits those readings, with
// limits that admit what they've counted so far.
part of limits

// ## What the sweep does

spec fn is_allowed(move: Move, progress: Progress, holders: [Holder]) -> Bool {
  is_open = every holder in holders { not progress.spent.has(holder.record) }
  is_named = any holder in holders { not holder.is_broad }
  match move {
    :unseen => every holder in holders { not holder.is_last or progress.met.has(holder.record) }
    :named => is_open and is_named
    :added_by(record) =>
      is_open and not is_named and holds(holders, record) and not progress.met.has(record)
  }
}

spec fn holds(holders: [Holder], record: Int) -> Bool {
  any holder in holders { holder.record == record }
}

spec fn finishes(holders: [Holder], record: Int) -> Bool {
  any holder in holders { holder.record == record and holder.is_last }
}

spec fn leads_to(progress: Progress, move: Move, holders: [Holder], next: Progress) -> Bool {
  opaque
  (every record: Int {
    next.met.has(record)
      == (not finishes(holders, record)
        and (progress.met.has(record) or (move is not :unseen and holds(holders, record))))
  })
    and every record: Int {
      next.spent.has(record)
        == (not finishes(holders, record)
          and (progress.spent.has(record) or move == :added_by(record)))
    }
}

spec fn Span.includes(self, other: Span, plus_one: Bool) -> Bool {
  @least <= other.least + Int(plus_one) and other.most + Int(plus_one) <= @most
}

// Whether these limits include the others, after a species that these surveys saw.
spec fn Limits.includes(self, other: Limits, in_old: Bool, in_new: Bool, skip: Skip) -> Bool {
  @lost.includes(other.lost, Count.lost.includes(in_old, in_new, skip))
    and @gained.includes(other.gained, Count.gained.includes(in_old, in_new, skip))
    and @survived.includes(other.survived, Count.survived.includes(in_old, in_new, skip))
    and @in_old.includes(other.in_old, Count.in_old.includes(in_old, in_new, skip))
    and @in_new.includes(other.in_new, Count.in_new.includes(in_old, in_new, skip))
}

spec fn covers(frontier: Frontier, state: State, limits: Limits) -> Bool {
  frontier.get(state) is some(found)
    and found.includes(limits, false, false, Skip { in_old: false, in_new: false })
}

// One step from a state and its limits, by a move in each survey.
spec data Step { state: State, limits: Limits, old_move: Move, new_move: Move }

spec fn Step.is_allowed(self, old_holders: [Holder], new_holders: [Holder]) -> Bool {
  is_allowed(@old_move, @state.0, old_holders) and is_allowed(@new_move, @state.1, new_holders)
}

spec fn Step.reaches(
  self,
  state: State,
  limits: Limits,
  old_holders: [Holder],
  new_holders: [Holder],
  skip: Skip,
) -> Bool {
  leads_to(@state.0, @old_move, old_holders, state.0)
    and leads_to(@state.1, @new_move, new_holders, state.1)
    and limits.includes(@limits, @old_move is not :unseen, @new_move is not :unseen, skip)
}

spec fn Step.lands_in(
  self,
  next: Frontier,
  old_holders: [Holder],
  new_holders: [Holder],
  skip: Skip,
) -> Bool {
  any state, limits in next { @reaches(state, limits, old_holders, new_holders, skip) }
}

spec fn follows(
  next: Frontier,
  frontier: Frontier,
  old_holders: [Holder],
  new_holders: [Holder],
  skip: Skip,
) -> Bool {
  opaque
  every step: Step {
    if frontier.get(step.state) == step.limits and step.is_allowed(old_holders, new_holders) {
      step.lands_in(next, old_holders, new_holders, skip)
    }
  }
}

// ## What that says about a reading

// Whether the species is among the first `count` of the order.
spec fn is_done(order: Set<Species>, count: Int, species: Species) -> Bool {
  order.position(species) is some(at) and at < count
}

spec fn is_finished(record: Record, order: Set<Species>, count: Int) -> Bool {
  every species in record.species { is_done(order, count, species) }
}

spec fn is_holder(holder: Holder, records: [Record], order: Set<Species>, at: Int) -> Bool {
  0 <= at < order.size
    and 0 <= holder.record < records.size
    and records[holder.record].species.has(order.key_at(at))
    and holder.is_broad == records[holder.record].is_broad_for(order.key_at(at))
    and holder.is_last == is_finished(records[holder.record], order, at + 1)
}

spec fn are_holders(holders: [Holder], records: [Record], order: Set<Species>, at: Int) -> Bool {
  0 <= at < order.size
    and (every holder in holders { is_holder(holder, records, order, at) })
    and every index, record in records {
      if record.species.has(order.key_at(at)) { holds(holders, index) }
    }
}

spec fn is_met_so_far(
  record: Record,
  seen: SpecSet<Species>,
  order: Set<Species>,
  count: Int,
) -> Bool {
  any species in record.species { seen.has(species) and is_done(order, count, species) }
}

spec fn has_no_more(
  record: Record,
  seen: SpecSet<Species>,
  order: Set<Species>,
  count: Int,
) -> Bool {
  every species in record.species { not seen.has(species) or is_done(order, count, species) }
}

spec fn fits(
  progress: Progress,
  records: [Record],
  seen: SpecSet<Species>,
  order: Set<Species>,
  count: Int,
) -> Bool {
  opaque
  (every index: Int {
    progress.met.has(index)
      == (0 <= index < records.size
        and not is_finished(records[index], order, count)
        and is_met_so_far(records[index], seen, order, count))
  })
    and every index in progress.spent {
      progress.met.has(index)
        and 0 <= index < records.size
        and has_no_more(records[index], seen, order, count)
    }
}

spec fn move_for(
  holders: [Holder],
  records: [Record],
  seen: SpecSet<Species>,
  species: Species,
) -> Move {
  if not seen.has(species) { return :unseen }
  if any holder in holders { not holder.is_broad } { return :named }
  holder = holders.first_where(it => {
    0 <= it.record < records.size and readings.vouches_for(records[it.record], species, seen)
  }) else return :named

  :added_by(holder.record)
}

proof fn reading_has_a_move(
  progress: Progress,
  holders: [Holder],
  records: [Record],
  seen: SpecSet<Species>,
  order: Set<Species>,
  at: Int,
) {
  require is_reading(records, seen), are_holders(holders, records, order, at)
  require fits(progress, records, seen, order, at)

  claim is_allowed(move_for(holders, records, seen, order.key_at(at)), progress, holders)
}

proof fn move_keeps_the_fit(
  progress: Progress,
  next: Progress,
  holders: [Holder],
  records: [Record],
  seen: SpecSet<Species>,
  order: Set<Species>,
  at: Int,
) {
  require are_holders(holders, records, order, at), fits(progress, records, seen, order, at)
  require leads_to(progress, move_for(holders, records, seen, order.key_at(at)), holders, next)

  claim fits(next, records, seen, order, at + 1)
}

spec fn Limits.admit_among(
  self,
  done: [Species],
  before: SpecSet<Species>,
  after: SpecSet<Species>,
  uncounted: Uncounted,
) -> Bool {
  truth = Truth { before, after }
  @lost.has(truth.count_among(done, :lost, uncounted))
    and @gained.has(truth.count_among(done, :gained, uncounted))
    and @survived.has(truth.count_among(done, :survived, uncounted))
    and @in_old.has(truth.count_among(done, :in_old, uncounted))
    and @in_new.has(truth.count_among(done, :in_new, uncounted))
}

spec fn Truth.is_at(
  self,
  state: State,
  limits: Limits,
  old_records: [Record],
  new_records: [Record],
  order: Set<Species>,
  count: Int,
  uncounted: Uncounted,
) -> Bool {
  0 <= count <= order.size
    and fits(state.0, old_records, @before, order, count)
    and fits(state.1, new_records, @after, order, count)
    and limits.admit_among(order.keys()[..count], @before, @after, uncounted)
}

spec fn tracks(
  frontier: Frontier,
  truth: Truth,
  old_records: [Record],
  new_records: [Record],
  order: Set<Species>,
  count: Int,
  uncounted: Uncounted,
) -> Bool {
  opaque
  any state, limits in frontier {
    truth.is_at(state, limits, old_records, new_records, order, count, uncounted)
  }
}

proof fn rests_at_the_end(
  progress: Progress,
  records: [Record],
  seen: SpecSet<Species>,
  order: Set<Species>,
) {
  require fits(progress, records, seen, order, order.size)
  require every record in records { is_finished(record, order, order.size) }

  claim progress.met.size == 0, progress.spent.size == 0
}

proof fn advancing_keeps_track(
  frontier: Frontier,
  next: Frontier,
  truth: Truth,
  old_records: [Record],
  new_records: [Record],
  old_holders: [Holder],
  new_holders: [Holder],
  order: Set<Species>,
  at: Int,
  uncounted: Uncounted,
) {
  require truth.is_read_from(old_records, new_records)
  require are_holders(old_holders, old_records, order, at),
    are_holders(new_holders, new_records, order, at)
  require follows(next, frontier, old_holders, new_holders, uncounted.skip(order.key_at(at)))
  require tracks(frontier, truth, old_records, new_records, order, at, uncounted)

  claim tracks(next, truth, old_records, new_records, order, at + 1, uncounted)

  old_move = move_for(old_holders, old_records, truth.before, order.key_at(at))
  new_move = move_for(new_holders, new_records, truth.after, order.key_at(at))
  prove every state, limits in frontier {
    if truth.is_at(state, limits, old_records, new_records, order, at, uncounted) {
      tracks(next, truth, old_records, new_records, order, at + 1, uncounted)
    }
  } by {
    reading_has_a_move(state.0, old_holders, old_records, truth.before, order, at)
    reading_has_a_move(state.1, new_holders, new_records, truth.after, order, at)
    step = Step { state, limits, old_move, new_move }
    prove step.lands_in(next, old_holders, new_holders, uncounted.skip(order.key_at(at)))
    prove every reached, widened in next {
      if step.reaches(
        reached,
        widened,
        old_holders,
        new_holders,
        uncounted.skip(order.key_at(at)),
      ) {
        truth.is_at(reached, widened, old_records, new_records, order, at + 1, uncounted)
      }
    } by {
      move_keeps_the_fit(state.0, reached.0, old_holders, old_records, truth.before, order, at)
      move_keeps_the_fit(state.1, reached.1, new_holders, new_records, truth.after, order, at)
    }
  }
}

// Counting along the order is the same as counting a set that the order contains.
proof fn count_along(order: Set<Species>, seen: SpecSet<Species>) {
  require every species in seen.keys() { order.has(species) }

  claim order.keys().count(species => seen.has(species)) == seen.size()

  along = order.keys().filter(species => seen.has(species))
  pigeonhole(along, species => species, seen.keys())
  pigeonhole(seen.keys(), species => species, along)
}

proof fn ends_within_limits(
  frontier: Frontier,
  at_rest: State,
  truth: Truth,
  old_records: [Record],
  new_records: [Record],
  order: Set<Species>,
  uncounted: Uncounted,
) {
  require truth.is_read_from(old_records, new_records)
  require every record in old_records { is_finished(record, order, order.size) }
  require every record in new_records { is_finished(record, order, order.size) }
  require tracks(frontier, truth, old_records, new_records, order, order.size, uncounted)
  require at_rest == (Progress {}, Progress {})

  claim frontier.get(at_rest) is some(found) and found.admit(truth.before, truth.after, uncounted)

  prove every state, limits in frontier {
    if truth.is_at(state, limits, old_records, new_records, order, order.size, uncounted) {
      state == at_rest and limits.admit(truth.before, truth.after, uncounted)
    }
  } by {
    rests_at_the_end(state.0, old_records, truth.before, order)
    rests_at_the_end(state.1, new_records, truth.after, order)
    counts_along(truth, order, uncounted)
  }
}

// ## The same, for all the readings at once

spec fn tracks_all(
  frontier: Frontier,
  old_records: [Record],
  new_records: [Record],
  order: Set<Species>,
  count: Int,
  uncounted: Uncounted,
) -> Bool {
  opaque
  every truth: Truth {
    if truth.is_read_from(old_records, new_records) {
      tracks(frontier, truth, old_records, new_records, order, count, uncounted)
    }
  }
}

proof fn starts_on_track(
  frontier: Frontier,
  at_rest: State,
  old_records: [Record],
  new_records: [Record],
  order: Set<Species>,
  uncounted: Uncounted,
) {
  require at_rest == (Progress {}, Progress {})
  require frontier.get(at_rest) is some(found)
    and found.admit_among([], SpecSet(), SpecSet(), uncounted)

  claim tracks_all(frontier, old_records, new_records, order, 0, uncounted)
}

proof fn stays_on_track(
  frontier: Frontier,
  next: Frontier,
  old_records: [Record],
  new_records: [Record],
  old_holders: [List<Holder>],
  new_holders: [List<Holder>],
  order: Set<Species>,
  at: Int,
  uncounted: Uncounted,
) {
  require 0 <= at < old_holders.size, are_holders(old_holders[at], old_records, order, at)
  require at < new_holders.size, are_holders(new_holders[at], new_records, order, at)
  require follows(
    next,
    frontier,
    old_holders[at],
    new_holders[at],
    uncounted.skip(order.key_at(at)),
  )
  require tracks_all(frontier, old_records, new_records, order, at, uncounted)

  claim tracks_all(next, old_records, new_records, order, at + 1, uncounted)

  prove every truth: Truth {
    if truth.is_read_from(old_records, new_records) {
      tracks(next, truth, old_records, new_records, order, at + 1, uncounted)
    }
  } by {
    advancing_keeps_track(
      frontier,
      next,
      truth,
      old_records,
      new_records,
      old_holders[at],
      new_holders[at],
      order,
      at,
      uncounted,
    )
  }
}

proof fn ends_firm(
  frontier: Frontier,
  at_rest: State,
  old_records: [Record],
  new_records: [Record],
  order: Set<Species>,
  uncounted: Uncounted,
) {
  require every record in old_records { is_finished(record, order, order.size) }
  require every record in new_records { is_finished(record, order, order.size) }
  require tracks_all(frontier, old_records, new_records, order, order.size, uncounted)
  require at_rest == (Progress {}, Progress {})

  claim if frontier.get(at_rest) is some(found) {
    found.are_firm(old_records, new_records, uncounted)
  }

  prove every before: SpecSet<Species>, after: SpecSet<Species> {
    if is_reading(old_records, before) and is_reading(new_records, after) {
      frontier.get(at_rest) is some(found) and found.admit(before, after, uncounted)
    }
  } by {
    truth = Truth { before, after }
    ends_within_limits(frontier, at_rest, truth, old_records, new_records, order, uncounted)
  }
}
