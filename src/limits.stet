// The least and the most that each count can be, over all the readings of two surveys.
//
// There are far too many readings to list. So a sweep decides one species at a time, and only
// remembers what the later decisions depend on: the progress of the records that it's partway
// through. Readings that have made the same progress are merged, and keep only their limits.
part limits_proof, limits_tight_proof

import ./readings { Record, Species, is_reading }

pub data Span { least: Int, most: Int }

pub data Limits { lost: Span, gained: Span, survived: Span, in_old: Span, in_new: Span }

// The species that aren't counted in each survey, even if it saw them. It still has them, so they
// can account for its broad records, and the other survey can't have lost or gained them.
pub data Uncounted { in_old: Set<Species> = Set(), in_new: Set<Species> = Set() }

// Whether one species is uncounted in each survey.
data Skip { in_old: Bool, in_new: Bool }

fn Uncounted.skip(self, species: Species) -> Skip {
  Skip { in_old: @in_old.has(species), in_new: @in_new.has(species) }
}

pub spec fn Span.has(self, count: Int) -> Bool { @least <= count <= @most }

// Whether each count is within its limits, if these are the species that the surveys saw.
pub spec fn Limits.admit(
  self,
  before: SpecSet<Species>,
  after: SpecSet<Species>,
  uncounted: Uncounted,
) -> Bool {
  truth = Truth { before, after }
  @lost.has(truth.count(:lost, uncounted))
    and @gained.has(truth.count(:gained, uncounted))
    and @survived.has(truth.count(:survived, uncounted))
    and @in_old.has(truth.count(:in_old, uncounted))
    and @in_new.has(truth.count(:in_new, uncounted))
}

pub spec fn Limits.are_firm(
  self,
  old_records: [Record],
  new_records: [Record],
  uncounted: Uncounted,
) -> Bool {
  opaque
  every before: SpecSet<Species>, after: SpecSet<Species> {
    if is_reading(old_records, before) and is_reading(new_records, after) {
      @admit(before, after, uncounted)
    }
  }
}

// A reading of each survey.
pub spec data Truth { before: SpecSet<Species>, after: SpecSet<Species> }

pub spec fn Truth.is_read_from(self, old_records: [Record], new_records: [Record]) -> Bool {
  is_reading(old_records, @before) and is_reading(new_records, @after)
}

pub spec type Count = lost | gained | survived | in_old | in_new

// Returns the species that are in that count.
pub spec fn Truth.counted(self, count: Count, uncounted: Uncounted) -> SpecSet<Species> {
  opaque

  claim every species: Species {
    result.has(species)
      == count.includes(@before.has(species), @after.has(species), uncounted.skip(species))
  }

  before = @before.difference(SpecSet.of(uncounted.in_old.keys()))
  after = @after.difference(SpecSet.of(uncounted.in_new.keys()))
  match count {
    :lost => before.difference(@after)
    :gained => after.difference(@before)
    :survived => before.intersection(after)
    :in_old => before
    :in_new => after
  }
}

pub spec fn Truth.count(self, count: Count, uncounted: Uncounted) -> Int {
  @counted(count, uncounted).size()
}

// One of the ten numbers in a Limits.
pub spec data End { count: Count, is_most: Bool }

pub spec fn Limits.at(self, end: End) -> Int {
  span = match end.count {
    :lost => @lost
    :gained => @gained
    :survived => @survived
    :in_old => @in_old
    :in_new => @in_new
  }

  if end.is_most { span.most } else { span.least }
}

// Whether some way of reading the surveys reaches each limit.
pub spec fn Limits.are_tight(
  self,
  old_records: [Record],
  new_records: [Record],
  uncounted: Uncounted,
) -> Bool {
  opaque
  every end: End {
    any truth: Truth {
      truth.is_read_from(old_records, new_records) and truth.count(end.count, uncounted) == @at(end)
    }
  }
}

pub spec fn Limits.are_exact(
  self,
  old_records: [Record],
  new_records: [Record],
  uncounted: Uncounted,
) -> Bool {
  @are_firm(old_records, new_records, uncounted) and @are_tight(old_records, new_records, uncounted)
}

// The sweep had too many possibilities to remember when it came to this species.
pub data TooTangled { species: Species }

// A record that could mean the species that's being decided. `is_last` says that the record's other
// species have all been decided. A doubtful record isn't broad for the species that it doubts.
data Holder { record: Int, is_broad: Bool, is_last: Bool }

// Both lists have the positions of unfinished records, in order. A record is `met` once one of its
// species is seen. A broad record is `spent` once it has added a species, and then none of its
// others may be seen, since that one would have accounted for it.
data Progress { met: List<Int> = [], spent: List<Int> = [] }

// The progress in the old survey and the new one.
type State = (Progress, Progress)

// Each state that the sweep can be in, with the limits of the readings that lead there.
type Frontier = Map<State, Limits>

// What one survey can say about a species: it wasn't seen, it was seen under a name of its own or a
// split one, or it was added by this broad record.
type Move = unseen | named | added_by(Int)

// `order` has to have all the records' species. It only affects how large the frontier grows.
pub fn sweep(
  old_records: [Record],
  new_records: [Record],
  order: Set<Species>,
  max_frontier: Int,
  uncounted: Uncounted = Uncounted {},
) -> Limits {
  claim if succeeds { result.are_exact(old_records, new_records, uncounted) }

  old_holders = holders_along(old_records, order)
  new_holders = holders_along(new_records, order)
  zero = Span { least: 0, most: 0 }
  at_rest = (Progress {}, Progress {})
  var frontier: Frontier = Map()
  frontier[at_rest] = Limits {
    lost: zero,
    gained: zero,
    survived: zero,
    in_old: zero,
    in_new: zero,
  }

  // Before any species is decided, that one state fits every reading.
  proof starts_on_track(frontier, at_rest, old_records, new_records, order, uncounted)
  proof starts_reached(frontier, old_records, new_records, order, uncounted)
  for at in 0..order.size {
    // Whichever readings are the true ones, the frontier has a state that fits them so far.
    invariant tracks_all(frontier, old_records, new_records, order, at, uncounted)

    // And each limit of each state is reached by some readings that fit it.
    invariant are_all_reached(frontier, old_records, new_records, order, at, uncounted)

    skip = uncounted.skip(order.key_at(at))
    next = advance(frontier, old_holders[at], new_holders[at], skip)
    if next.size > max_frontier { fail TooTangled { species: order.key_at(at) } }
    proof stays_on_track(
      frontier, next, old_records, new_records, old_holders, new_holders, order, at, uncounted,
    )
    proof stays_reached(
      frontier,
      next,
      old_records,
      new_records,
      old_holders[at],
      new_holders[at],
      order,
      at,
      uncounted,
    )
    frontier = next
  }

  proof ends_firm(frontier, at_rest, old_records, new_records, order, uncounted)
  proof ends_tight(frontier, at_rest, old_records, new_records, order, uncounted)
  frontier.get(at_rest) else panic("every survey has a reading")
}

// Returns the holders of each species in `order`.
fn holders_along(records: [Record], order: Set<Species>) -> List<List<Holder>> {
  claim result.size == order.size
  claim every at, found in result { are_holders(found, records, order, at) }
  claim every record in records { is_finished(record, order, order.size) }

  var holders = List.filled(order.size, List<Holder>())
  for index, record in records {
    invariant every at, found in holders { are_holders(found, records[..index], order, at) }

    steps = steps_of(record, order)
    last = steps.max() else panic("a record has a species")
    prove every step in steps { (step == last) == is_finished(record, order, step + 1) }
    for done, step in steps {
      invariant every at, found in holders {
        every holder in found { is_holder(holder, records[..index + 1], order, at) }
      }

      invariant every at in steps[..done] { holds(holders[at], index) }

      is_broad = record.is_broad_for(order.key_at(step))
      holders[step].push(Holder { record: index, is_broad, is_last: step == last })
    }
  }

  holders
}

fn steps_of(record: Record, order: Set<Species>) -> List<Int> {
  claim every step in result {
    0 <= step < order.size and record.species.has(order.key_at(step))
  }

  claim every species in record.species {
    order.position(species) is some(step) and result.has(step)
  }

  record.species.map(species => order.position(species) else panic("the order has every species"))
}

fn advance(
  frontier: Frontier,
  old_holders: [Holder],
  new_holders: [Holder],
  skip: Skip,
) -> Frontier {
  claim follows(result, frontier, old_holders, new_holders, skip)
  claim comes_from(result, frontier, old_holders, new_holders, skip)

  var next: Frontier = Map()
  for state, limits in frontier {
    invariant every step: Step {
      if frontier.get(step.state) == step.limits
          and not _rest.has(step.state)
          and step.is_allowed(old_holders, new_holders) {
        step.lands_in(next, old_holders, new_holders, skip)
      }
    }

    invariant comes_from(next, frontier, old_holders, new_holders, skip)

    merge(edit next, successors(state, limits, old_holders, new_holders, skip))
  }

  next
}

fn successors(
  state: State,
  limits: Limits,
  old_holders: [Holder],
  new_holders: [Holder],
  skip: Skip,
) -> List<(State, Limits)> {
  claim every step: Step {
    if step.state == state and step.limits == limits and step.is_allowed(old_holders, new_holders) {
      any entry in result {
        step.reaches(entry.0, entry.1, old_holders, new_holders, skip)
      }
    }
  }

  claim every entry in result {
    is_successor(entry.0, entry.1, state, limits, old_holders, new_holders, skip)
  }

  new_moves = state.1.moves(new_holders)
  var found = List<(State, Limits)>()
  old_moves = state.0.moves(old_holders)
  for i, old_move in old_moves {
    invariant every entry in found {
      is_successor(entry.0, entry.1, state, limits, old_holders, new_holders, skip)
    }

    for j, new_move in new_moves {
      invariant every step: Step {
        if step.state == state
            and step.limits == limits
            and (old_moves[..i].has(step.old_move) and new_moves.has(step.new_move)
              or step.old_move == old_move and new_moves[..j].has(step.new_move)) {
          any entry in found {
            step.reaches(entry.0, entry.1, old_holders, new_holders, skip)
          }
        }
      }

      invariant every entry in found {
        is_successor(entry.0, entry.1, state, limits, old_holders, new_holders, skip)
      }

      next = (state.0.after(old_move, old_holders), state.1.after(new_move, new_holders))
      counted = limits.counting(old_move is not :unseen, new_move is not :unseen, skip)
      proof is_a_successor(
        Step { state, limits, old_move, new_move },
        next,
        counted,
        old_holders,
        new_holders,
        skip,
      )
      found.push((next, counted))
    }
  }

  found
}

fn merge(edit frontier: Frontier, entries: [(State, Limits)]) {
  claim every state, limits in old frontier { covers(frontier, state, limits) }
  claim every entry in entries { covers(frontier, entry.0, entry.1) }
  claim is_merged_from(frontier, old frontier, entries)

  for at, (state, limits) in entries {
    invariant every key, had in old frontier { covers(frontier, key, had) }
    invariant every entry in entries[..at] { covers(frontier, entry.0, entry.1) }
    invariant is_merged_from(frontier, old frontier, entries)

    edit merged = frontier.get_or_insert(state, limits)
    merged = merged.covering(limits)
  }
}

fn Progress.moves(self, holders: [Holder]) -> List<Move> {
  claim every move: Move { result.has(move) == is_allowed(move, self, holders) }

  var moves = List<Move>()
  if holders.all(holder => not holder.is_last or @met.has(holder.record)) { moves.push(:unseen) }
  if holders.any(holder => @spent.has(holder.record)) { return moves }
  if holders.any(holder => not holder.is_broad) { return moves + [Move.named] }
  for holder in holders {
    if not @met.has(holder.record) { moves.push(:added_by(holder.record)) }
  }

  moves
}

// Sorting the lists, and forgetting the records that are finished, lets more readings be merged.
fn Progress.after(self, move: Move, holders: [Holder]) -> Progress {
  claim leads_to(self, move, holders, result)

  var met = copy @met, spent = copy @spent
  if move is not :unseen {
    for at, holder in holders {
      invariant every record: Int {
        met.has(record) == (@met.has(record) or holds(holders[..at], record))
      }

      met.push_unique(holder.record)
    }
  }

  if move is :added_by(record) { spent.push(record) }
  Progress { met: unfinished(met, holders), spent: unfinished(spent, holders) }
}

fn unfinished(records: [Int], holders: [Holder]) -> List<Int> {
  claim every record: Int {
    result.has(record) == (records.has(record) and not finishes(holders, record))
  }

  records
    .filter(record => not holders.any(holder => holder.record == record and holder.is_last))
    .sorted()
}

// Counts one more species, given which of the surveys saw it.
fn Limits.counting(self, in_old: Bool, in_new: Bool, skip: Skip) -> Limits {
  claim every end: End {
    result.at(end) == @at(end) + Int(end.count.includes(in_old, in_new, skip))
  }

  counts_in_old = in_old and not skip.in_old
  counts_in_new = in_new and not skip.in_new
  Limits {
    lost: @lost.plus_one_if(counts_in_old and not in_new),
    gained: @gained.plus_one_if(counts_in_new and not in_old),
    survived: @survived.plus_one_if(counts_in_old and counts_in_new),
    in_old: @in_old.plus_one_if(counts_in_old),
    in_new: @in_new.plus_one_if(counts_in_new),
  }
}

fn Limits.covering(self, other: Limits) -> Limits {
  claim every end: End {
    result.at(end) == @at(end) or result.at(end) == other.at(end)
  }

  Limits {
    lost: @lost.covering(other.lost),
    gained: @gained.covering(other.gained),
    survived: @survived.covering(other.survived),
    in_old: @in_old.covering(other.in_old),
    in_new: @in_new.covering(other.in_new),
  }
}

fn Span.plus_one_if(self, counts: Bool) -> Span {
  if counts { Span { least: @least + 1, most: @most + 1 } } else { self }
}

fn Span.covering(self, other: Span) -> Span {
  Span { least: min(@least, other.least), most: max(@most, other.most) }
}
