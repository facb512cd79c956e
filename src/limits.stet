// The least and the most that each count can be, over all the readings of two surveys.
//
// There are far too many readings to list. So a sweep decides one species at a time, and only
// remembers what the later decisions depend on: the progress of the records that it's partway
// through. Readings that have made the same progress are merged, and keep only their limits.
import ./readings { Record, Species }

pub data Span { least: Int, most: Int }

pub data Limits { lost: Span, gained: Span, survived: Span, in_old: Span, in_new: Span }

// The sweep had too many possibilities to remember when it came to this species.
pub data TooTangled { species: Species }

// A record that could mean the species that's being decided. `is_last` says that the record's other
// species have all been decided.
data Holder { record: Int, is_broad: Bool, is_last: Bool }

// Both lists have the positions of unfinished records, in order. A record is `met` once one of its
// species is seen. A broad record is `spent` once it has added a species, and then none of its
// others may be seen, since that one would have accounted for it.
data Progress { met: List<Int> = [], spent: List<Int> = [] }

// The progress in the old survey and the new one, with the limits of the readings that lead there.
type Frontier = Map<(Progress, Progress), Limits>

data Choice { is_seen: Bool, progress: Progress }

// `order` has each of the records' species once. It only affects how large the frontier grows.
pub fn sweep(
  old_records: [Record],
  new_records: [Record],
  order: [Species],
  max_frontier: Int,
) -> Limits {
  old_holders = holders_along(old_records, order)
  new_holders = holders_along(new_records, order)
  zero = Span { least: 0, most: 0 }
  var frontier: Frontier = Map()
  frontier[(Progress {}, Progress {})] = Limits {
    lost: zero,
    gained: zero,
    survived: zero,
    in_old: zero,
    in_new: zero,
  }

  for at, species in order {
    frontier = advance(frontier, old_holders[at], new_holders[at])
    if frontier.size > max_frontier { fail TooTangled { species } }
  }

  frontier.get((Progress {}, Progress {})) else panic("every survey has a reading")
}

// Returns the holders of each species in `order`.
fn holders_along(records: [Record], order: [Species]) -> List<List<Holder>> {
  positions = Set.of(order)
  var holders = List.filled(order.size, List<Holder>())
  for index, record in records {
    steps = record.species.map(species => {
      positions.position(species) else panic("the order has every species")
    })

    last = steps.max()
    for step in steps {
      holders[step].push(Holder { record: index, is_broad: record.is_broad, is_last: step == last })
    }
  }

  holders
}

fn advance(frontier: Frontier, old_holders: [Holder], new_holders: [Holder]) -> Frontier {
  var next: Frontier = Map()
  for (old_progress, new_progress), limits in frontier {
    new_choices = choices(new_progress, new_holders)
    for before in choices(old_progress, old_holders) {
      for after in new_choices {
        counted = limits.counting(before.is_seen, after.is_seen)
        edit merged = next.get_or_insert((before.progress, after.progress), counted)
        merged = merged.covering(counted)
      }
    }
  }

  next
}

// Returns the ways in which one survey can go on, with the species or without it.
fn choices(progress: Progress, holders: [Holder]) -> List<Choice> {
  var found = List<Choice>()
  if holders.all(holder => not holder.is_last or progress.met.has(holder.record)) {
    found.push(Choice { is_seen: false, progress: progress.without_finished(holders) })
  }

  if holders.any(holder => progress.spent.has(holder.record)) { return found }

  met = with_records(progress.met, holders)
  if holders.any(holder => not holder.is_broad) {
    seen = Progress { met, spent: progress.spent }
    found.push(Choice { is_seen: true, progress: seen.without_finished(holders) })
    return found
  }

  for holder in holders {
    if progress.met.has(holder.record) { continue }
    seen = Progress { met: copy met, spent: with_records(progress.spent, [holder]) }
    found.push(Choice { is_seen: true, progress: seen.without_finished(holders) })
  }

  found
}

fn with_records(records: [Int], holders: [Holder]) -> List<Int> {
  var all = copy records
  for holder in holders { all.push_unique(holder.record) }
  all.sort()
  all
}

fn Progress.without_finished(self, holders: [Holder]) -> Progress {
  Progress {
    met: @met.filter(record => not finishes(holders, record)),
    spent: @spent.filter(record => not finishes(holders, record)),
  }
}

fn finishes(holders: [Holder], record: Int) -> Bool {
  holders.any(holder => holder.record == record and holder.is_last)
}

// Counts one more species, given which of the surveys saw it.
fn Limits.counting(self, in_old: Bool, in_new: Bool) -> Limits {
  Limits {
    lost: @lost.plus_one_if(in_old and not in_new),
    gained: @gained.plus_one_if(in_new and not in_old),
    survived: @survived.plus_one_if(in_old and in_new),
    in_old: @in_old.plus_one_if(in_old),
    in_new: @in_new.plus_one_if(in_new),
  }
}

fn Limits.covering(self, other: Limits) -> Limits {
  Limits {
    lost: @lost.covering(other.lost),
    gained: @gained.covering(other.gained),
    survived: @survived.covering(other.survived),
    in_old: @in_old.covering(other.in_old),
    in_new: @in_new.covering(other.in_new),
  }
}

fn Span.plus_one_if(self, counts: Bool) -> Span {
  if counts { Span { least: @least + 1, most: @most + 1 } } else { self }
}

fn Span.covering(self, other: Span) -> Span {
  Span { least: min(@least, other.least), most: max(@most, other.most) }
}
