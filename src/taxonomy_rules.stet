// What a name could mean, stated in terms of the table's links, and what follows from that.
part of taxonomy

spec data Steps { count: Int }

spec fn Taxonomy.has(self, id: NameId) -> Bool { 0 <= id < @entries.size }

// What the name has become after this many renamings or mergers, or as many as there are.
spec fn Taxonomy.followed(self, id: NameId, steps: Int) -> NameId {
  if steps <= 0 { return id }
  earlier = @followed(id, steps - 1)
  if @has(earlier) and @entry(earlier).successor is some(next) { next } else { earlier }
}

spec fn Taxonomy.is_current(self, id: NameId, latest: NameId) -> Bool {
  opaque
  @has(latest)
    and @entry(latest).successor is none
    and any steps: Steps { steps.count >= 0 and @followed(id, steps.count) == latest }
}

// In its modern sense a name includes only its modern members.
spec fn Taxonomy.includes(self, id: NameId, next: NameId, is_modern: Bool) -> Bool {
  if not @has(id) { return false }
  entry = @entry(id)
  entry.members.has(next)
    or not is_modern
      and (entry.former_members.has(next) or entry.parts.has(next) or entry.successor == next)
}

spec fn Taxonomy.covers_within(
  self,
  id: NameId,
  name: NameId,
  is_modern: Bool,
  steps: Int,
) -> Bool {
  id == name
    or steps > 0 and any last in 0..@entries.size {
      @covers_within(id, last, is_modern, steps - 1) and @includes(last, name, is_modern)
    }
}

spec fn Taxonomy.covers(self, id: NameId, name: NameId, is_modern: Bool) -> Bool {
  opaque
  any steps: Steps { @covers_within(id, name, is_modern, steps.count) }
}

// A species stands for itself unless it's absent, and a group for two unlisted ones unless it's
// complete.
spec fn Taxonomy.stands_for(self, id: NameId, species: Species) -> Bool {
  if not @has(id) { return false }
  entry = @entry(id)
  entry.status is :species and not entry.is_absent and species == id
    or entry.status is :group
      and not entry.is_complete
      and 0 <= species - @entries.size - 2 * id <= 1
}

spec fn Taxonomy.current_could_mean(self, latest: NameId, era: Era, species: Species) -> Bool {
  @has(latest) and any name in 0..@entries.size {
    @covers(latest, name, era is :new and @entry(latest).status is :species | :group)
      and @stands_for(name, species)
  }
}

pub spec fn Taxonomy.could_mean(self, id: NameId, era: Era, species: Species) -> Bool {
  opaque
  any latest in 0..@entries.size {
    @is_current(id, latest) and @current_could_mean(latest, era, species)
  }
}

// ## The spec's rules, from the table's rows

// A renamed or merged name could mean just what its target could, in either survey.
pub proof fn renaming_keeps_the_meaning(
  names: Taxonomy,
  facts: [Fact],
  fact: Fact,
  era: Era,
  species: Species,
) {
  require names.agrees_with(facts), facts.has(fact), fact.relation is :synonym | :merged

  claim names.id_of(fact.name) is some(id)
    and names.id_of(fact.target) is some(target)
    and names.could_mean(id, era, species) == names.could_mean(target, era, species)

  if names.id_of(fact.name) is some(id)
      and names.id_of(fact.target) is some(target)
      and id != target {
    has_the_same_current(names, id, target)
  }
}

// A modern species can always mean itself unless a row says that it's absent. It can mean nothing
// else in the new survey, or in the old one unless a row splits it.
pub proof fn species_means_itself(
  names: Taxonomy,
  facts: [Fact],
  fact: Fact,
  id: NameId,
  era: Era,
) {
  require names.agrees_with(facts),
    facts.has(fact),
    fact.relation is :species,
    names.id_of(fact.name) == id

  claim names.could_mean(id, era, id) or names.is_marked_by(facts, :absent, id)
  claim if era is :new
      or every row in facts { row.relation is not :split or row.name.key != fact.name.key } {
    every other: Species { other == id or not names.could_mean(id, era, other) }
  }

  is_its_own_current(names, id)
  covers_itself(names, id, era is :new)
  if era is :new
      or every row in facts { row.relation is not :split or row.name.key != fact.name.key } {
    covers_only_itself(names, id, era is :new)
    prove every other: Species { other == id or not names.current_could_mean(id, era, other) } by {
      stands_only_for_itself(names, id, era, other)
    }
  }
}

// In the old survey, a split name could mean all that each of its parts could.
pub proof fn split_covers_its_parts(names: Taxonomy, facts: [Fact], fact: Fact, species: Species) {
  require names.agrees_with(facts), facts.has(fact), fact.relation is :split

  claim names.id_of(fact.name) is some(id)
    and names.id_of(fact.target) is some(piece)
    and (names.could_mean(id, :old, species) or not names.could_mean(piece, :old, species))

  if names.id_of(fact.name) is some(id) and names.id_of(fact.target) is some(piece) {
    is_its_own_current(names, id)
    covers_one_more(names, id, id, piece, false)
    could_mean_what_it_covers(names, id, piece, species)
  }
}

// A group can mean either of two unlisted species, unless a row says that it's complete.
pub proof fn group_stays_open(
  names: Taxonomy,
  facts: [Fact],
  fact: Fact,
  id: NameId,
  era: Era,
  species: Species,
) {
  require names.agrees_with(facts),
    facts.has(fact),
    fact.relation is :group,
    names.id_of(fact.name) == id
  require 0 <= species - names.entries.size - 2 * id <= 1

  claim names.could_mean(id, era, species) or names.is_marked_by(facts, :complete, id)

  covers_itself(names, id, era is :new)
}

// ## The table that a list is read by

// Nothing differs, except that a synonym which isn't used may have left its genus.
spec fn Taxonomy.only_drops_synonyms(self, before: Taxonomy, used: Set<NameId>) -> Bool {
  @has_same_names(before) and every id in 0..@entries.size {
    @entry(id).only_drops_former_members(before.entry(id))
      and every member in before.entry(id).former_members {
        @entry(id).former_members.has(member)
          or before.has(member) and before.entry(member).status is :synonym and not used.has(member)
      }
  }
}

spec fn Entry.only_drops_former_members(self, before: Entry) -> Bool {
  @parts == before.parts
    and @members == before.members
    and @is_broad == before.is_broad
    and @is_absent == before.is_absent
    and @is_complete == before.is_complete
    and @former_members.size <= before.former_members.size
    and every member in @former_members { before.former_members.has(member) }
}

// So the rules above hold of it too.
pub proof fn dropping_keeps_the_rows(
  names: Taxonomy,
  own: Taxonomy,
  used: Set<NameId>,
  facts: [Fact],
) {
  require names.agrees_with(facts), own.only_drops_synonyms(names, used)

  claim own.agrees_with(facts)

  same_synonyms(own, names)
}

// Only broad names differ, and only by having more members.
spec fn Taxonomy.only_adds_members(self, before: Taxonomy) -> Bool {
  @has_same_names(before)
    and every id in 0..@entries.size { @entry(id).only_adds_members(before.entry(id)) }
}

spec fn Entry.only_adds_members(self, before: Entry) -> Bool {
  @parts == before.parts
    and @former_members == before.former_members
    and @is_broad == before.is_broad
    and @is_absent == before.is_absent
    and @is_complete == before.is_complete
    and (every member in before.members { @members.has(member) })
    and (@is_broad or @members == before.members)
}

// So the rules above hold of it too.
pub proof fn widening_keeps_the_rows(names: Taxonomy, widened: Taxonomy, facts: [Fact]) {
  require names.agrees_with(facts), widened.only_adds_members(names)

  claim widened.agrees_with(facts)

  same_synonyms(widened, names)
}

// Keeping former names in their genera never makes a record more certain.
pub proof fn widening_rules_nothing_out(
  names: Taxonomy,
  widened: Taxonomy,
  id: NameId,
  era: Era,
  species: Species,
) {
  require widened.only_adds_members(names), names.could_mean(id, era, species)

  claim widened.could_mean(id, era, species)

  prove every steps: Steps {
    widened.followed(id, steps.count) == names.followed(id, steps.count)
  }

  prove every latest: NameId, name: NameId, is_modern: Bool, steps: Steps {
    if names.covers_within(latest, name, is_modern, steps.count) {
      widened.covers(latest, name, is_modern)
    }
  } by {
    still_covers(names, widened, latest, name, is_modern, steps.count)
  }
}
