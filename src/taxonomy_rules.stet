// What a name could mean, stated in terms of the table's links, and what follows from that.
part of taxonomy

spec data Steps { count: Int }

spec fn Taxonomy.has(self, id: NameId) -> Bool { 0 <= id < @entries.size }

// What the name has become after this many renamings or mergers, or as many as there are.
spec fn Taxonomy.followed(self, id: NameId, steps: Int) -> NameId {
  if steps <= 0 { return id }
  earlier = @followed(id, steps - 1)
  if @has(earlier) and @entry(earlier).successor is some(next) { next } else { earlier }
}

spec fn Taxonomy.is_current(self, id: NameId, latest: NameId) -> Bool {
  opaque
  @has(latest)
    and @entry(latest).successor is none
    and any steps: Steps { steps.count >= 0 and @followed(id, steps.count) == latest }
}

// In its modern sense a name includes only its modern members.
spec fn Taxonomy.includes(self, id: NameId, next: NameId, is_modern: Bool) -> Bool {
  if not @has(id) { return false }
  entry = @entry(id)
  entry.members.has(next)
    or not is_modern
      and (entry.former_members.has(next) or entry.parts.has(next) or entry.successor == next)
}

spec fn Taxonomy.covers_within(
  self,
  id: NameId,
  name: NameId,
  is_modern: Bool,
  steps: Int,
) -> Bool {
  id == name
    or steps > 0 and any last in 0..@entries.size {
      @covers_within(id, last, is_modern, steps - 1) and @includes(last, name, is_modern)
    }
}

spec fn Taxonomy.covers(self, id: NameId, name: NameId, is_modern: Bool) -> Bool {
  opaque
  any steps: Steps { @covers_within(id, name, is_modern, steps.count) }
}

// A species stands for itself unless it's absent, and a group for two unlisted ones unless it's
// complete.
spec fn Taxonomy.stands_for(self, id: NameId, species: Species) -> Bool {
  if not @has(id) { return false }
  entry = @entry(id)
  entry.status is :species and not entry.is_absent and species == id
    or entry.status is :group
      and not entry.is_complete
      and 0 <= species - @entries.size - 2 * id <= 1
}

spec fn Taxonomy.current_could_mean(self, latest: NameId, era: Era, species: Species) -> Bool {
  @has(latest) and any name in 0..@entries.size {
    @covers(latest, name, era is :new and @entry(latest).status is :species | :group)
      and @stands_for(name, species)
  }
}

pub spec fn Taxonomy.could_mean(self, id: NameId, era: Era, species: Species) -> Bool {
  opaque
  any latest in 0..@entries.size {
    @is_current(id, latest) and @current_could_mean(latest, era, species)
  }
}

// ## Why the code finds that

proof fn ends_at_current(names: Taxonomy, id: NameId, steps: Steps) {
  spec latest = names.followed(id, steps.count)

  require steps.count >= 0, names.has(latest), names.entry(latest).successor is none

  claim names.is_current(id, latest)
}

proof fn stays_at_the_end(names: Taxonomy, id: NameId, steps: Int, more: Int) {
  spec latest = names.followed(id, steps)

  require 0 <= steps <= more, names.has(latest), names.entry(latest).successor is none

  claim names.followed(id, more) == latest

  if more > steps { stays_at_the_end(names, id, steps, more - 1) }
}

proof fn has_one_current(names: Taxonomy, id: NameId, latest: NameId) {
  require names.is_current(id, latest)

  claim every era: Era, species: Species {
    names.could_mean(id, era, species) == names.current_could_mean(latest, era, species)
  }

  claim every other: NameId { names.is_current(id, other) == (other == latest) }

  prove every first: Steps, second: Steps {
    if 0 <= first.count <= second.count
        and names.has(names.followed(id, first.count))
        and names.entry(names.followed(id, first.count)).successor is none {
      names.followed(id, second.count) == names.followed(id, first.count)
    }
  } by {
    stays_at_the_end(names, id, first.count, second.count)
  }

  prove every other: NameId { names.is_current(id, other) == (other == latest) }
}

spec fn Taxonomy.is_closed_at(self, name: NameId, found: Set<NameId>, is_modern: Bool) -> Bool {
  every next: NameId {
    if @includes(name, next, is_modern) { found.has(next) }
  }
}

spec fn Taxonomy.is_closed(self, found: Set<NameId>, is_modern: Bool) -> Bool {
  every name in found { @is_closed_at(name, found, is_modern) }
}

proof fn covers_itself(names: Taxonomy, id: NameId, is_modern: Bool) {
  claim names.covers(id, id, is_modern)

  steps = Steps { count: 0 }
  prove names.covers_within(id, id, is_modern, steps.count)
}

proof fn covers_one_more(names: Taxonomy, id: NameId, last: NameId, name: NameId, is_modern: Bool) {
  require names.covers(id, last, is_modern), names.includes(last, name, is_modern)

  claim names.covers(id, name, is_modern)

  prove every steps: Steps {
    if names.covers_within(id, last, is_modern, steps.count) { names.covers(id, name, is_modern) }
  } by {
    more = Steps { count: max(steps.count, 0) + 1 }
    prove names.covers_within(id, name, is_modern, more.count)
  }
}

proof fn stays_inside(
  names: Taxonomy,
  id: NameId,
  name: NameId,
  is_modern: Bool,
  steps: Int,
  found: Set<NameId>,
) {
  require found.has(id),
    names.is_closed(found, is_modern),
    names.covers_within(id, name, is_modern, steps)
  decreases steps

  claim found.has(name)

  if id != name {
    prove every last in 0..names.entries.size {
      if names.covers_within(id, last, is_modern, steps - 1) { found.has(last) }
    } by {
      stays_inside(names, id, last, is_modern, steps - 1, found)
    }
  }
}

proof fn closed_set_has_all_that_is_covered(
  names: Taxonomy,
  id: NameId,
  is_modern: Bool,
  found: Set<NameId>,
) {
  require found.has(id), names.is_closed(found, is_modern)

  claim every name: NameId {
    if names.covers(id, name, is_modern) { found.has(name) }
  }

  prove every name: NameId, steps: Steps {
    if names.covers_within(id, name, is_modern, steps.count) { found.has(name) }
  } by {
    stays_inside(names, id, name, is_modern, steps.count, found)
  }
}
