// The lemmas behind `meaning` and the rules in taxonomy_rules.stet.
part of taxonomy

proof fn has_one_current(names: Taxonomy, id: NameId, latest: NameId) {
  require names.is_current(id, latest)

  claim every era: Era, species: Species {
    names.could_mean(id, era, species) == names.current_could_mean(latest, era, species)
  }

  claim every other: NameId { names.is_current(id, other) == (other == latest) }

  prove every first: Steps, second: Steps {
    if 0 <= first.count <= second.count
        and names.has(names.followed(id, first.count))
        and names.entry(names.followed(id, first.count)).successor is none {
      names.followed(id, second.count) == names.followed(id, first.count)
    }
  }
}

spec fn Taxonomy.is_closed_at(self, name: NameId, found: Set<NameId>, is_modern: Bool) -> Bool {
  every next: NameId {
    if @includes(name, next, is_modern) { found.has(next) }
  }
}

spec fn Taxonomy.is_closed(self, found: Set<NameId>, is_modern: Bool) -> Bool {
  every name in found { @is_closed_at(name, found, is_modern) }
}

proof fn covers_itself(names: Taxonomy, id: NameId, is_modern: Bool) {
  claim names.covers(id, id, is_modern)
}

proof fn covers_one_more(names: Taxonomy, id: NameId, last: NameId, name: NameId, is_modern: Bool) {
  require names.covers(id, last, is_modern), names.includes(last, name, is_modern)

  claim names.covers(id, name, is_modern)

  prove every steps: Steps {
    if names.covers_within(id, last, is_modern, steps.count) { names.covers(id, name, is_modern) }
  } by {
    more = Steps { count: max(steps.count, 0) + 1 }
    prove names.covers_within(id, name, is_modern, more.count)
  }
}

proof fn stays_inside(
  names: Taxonomy,
  id: NameId,
  name: NameId,
  is_modern: Bool,
  steps: Int,
  found: Set<NameId>,
) {
  require found.has(id),
    names.is_closed(found, is_modern),
    names.covers_within(id, name, is_modern, steps)
  decreases steps

  claim found.has(name)

  if id != name {
    prove every last in 0..names.entries.size {
      if names.covers_within(id, last, is_modern, steps - 1) { found.has(last) }
    } by {
      stays_inside(names, id, last, is_modern, steps - 1, found)
    }
  }
}

proof fn closed_set_has_all_that_is_covered(
  names: Taxonomy,
  id: NameId,
  is_modern: Bool,
  found: Set<NameId>,
) {
  require found.has(id), names.is_closed(found, is_modern)

  claim every name: NameId {
    if names.covers(id, name, is_modern) { found.has(name) }
  }

  prove every name: NameId, steps: Steps {
    if names.covers_within(id, name, is_modern, steps.count) { found.has(name) }
  } by {
    stays_inside(names, id, name, is_modern, steps.count, found)
  }
}

proof fn is_its_own_current(names: Taxonomy, id: NameId) {
  require names.has(id), names.entry(id).successor is none

  claim every era: Era, species: Species {
    names.could_mean(id, era, species) == names.current_could_mean(id, era, species)
  }
}

proof fn is_one_step_behind(names: Taxonomy, id: NameId, next: NameId, steps: Int) {
  require names.has(id), names.entry(id).successor == next, steps >= 0

  claim names.followed(id, steps + 1) == names.followed(next, steps)

  if steps > 0 { is_one_step_behind(names, id, next, steps - 1) }
}

proof fn has_the_same_current(names: Taxonomy, id: NameId, next: NameId) {
  require names.has(id), names.entry(id).successor == next

  claim every latest: NameId {
    names.is_current(id, latest) == names.is_current(next, latest)
  }

  prove every steps: Steps, latest: NameId {
    if steps.count >= 0
        and names.followed(next, steps.count) == latest
        and names.has(latest)
        and names.entry(latest).successor is none {
      names.is_current(id, latest)
    }
  } by {
    is_one_step_behind(names, id, next, steps.count)
  }
}

proof fn covers_only_itself(names: Taxonomy, id: NameId, is_modern: Bool) {
  require every next: NameId { not names.includes(id, next, is_modern) }

  claim every name: NameId { name == id or not names.covers(id, name, is_modern) }

  prove every name: NameId, steps: Steps {
    name == id or not names.covers_within(id, name, is_modern, steps.count)
  } by {
    stays_put(names, id, name, is_modern, steps.count)
  }
}

proof fn stands_only_for_itself(names: Taxonomy, id: NameId, era: Era, species: Species) {
  require names.has(id), names.entry(id).status is :species
  require every name: NameId { name == id or not names.covers(id, name, era is :new) }

  claim species == id or not names.current_could_mean(id, era, species)
}

proof fn stays_put(names: Taxonomy, id: NameId, name: NameId, is_modern: Bool, steps: Int) {
  require every next: NameId { not names.includes(id, next, is_modern) }
  decreases steps

  claim name == id or not names.covers_within(id, name, is_modern, steps)

  if steps > 0 {
    prove every last in 0..names.entries.size {
      last == id or not names.covers_within(id, last, is_modern, steps - 1)
    } by {
      stays_put(names, id, last, is_modern, steps - 1)
    }
  }
}

proof fn covers_further(names: Taxonomy, id: NameId, middle: NameId, name: NameId, steps: Int) {
  require names.covers(id, middle, false), names.covers_within(middle, name, false, steps)
  decreases steps

  claim names.covers(id, name, false)

  if middle != name {
    prove every last in 0..names.entries.size {
      if names.covers_within(middle, last, false, steps - 1) and names.includes(last, name, false) {
        names.covers(id, name, false)
      }
    } by {
      covers_further(names, id, middle, last, steps - 1)
      covers_one_more(names, id, last, name, false)
    }
  }
}

proof fn could_mean_what_it_covers(names: Taxonomy, id: NameId, piece: NameId, species: Species) {
  require names.has(id), names.covers(id, piece, false)

  claim names.current_could_mean(id, :old, species) or not names.could_mean(piece, :old, species)

  prove every steps: Steps { names.covers(id, names.followed(piece, steps.count), false) }

  prove every latest: NameId, name: NameId, steps: Steps {
    if names.covers(id, latest, false) and names.covers_within(latest, name, false, steps.count) {
      names.covers(id, name, false)
    }
  } by {
    covers_further(names, id, latest, name, steps.count)
  }
}

proof fn still_covers(
  names: Taxonomy,
  widened: Taxonomy,
  id: NameId,
  name: NameId,
  is_modern: Bool,
  steps: Int,
) {
  require widened.only_adds_members(names), names.covers_within(id, name, is_modern, steps)
  decreases steps

  claim widened.covers(id, name, is_modern)

  if id != name {
    prove every last in 0..names.entries.size {
      if names.covers_within(id, last, is_modern, steps - 1)
          and names.includes(last, name, is_modern) {
        widened.covers(id, name, is_modern)
      }
    } by {
      still_covers(names, widened, id, last, is_modern, steps - 1)
      covers_one_more(widened, id, last, name, is_modern)
    }
  }
}
