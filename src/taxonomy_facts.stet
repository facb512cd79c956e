// What it means for a taxonomy to say what its table does.
part of taxonomy

// Every renaming, merger and split in the table is there, and only a row can split a name, or make
// one absent or complete.
spec fn Taxonomy.agrees_with(self, facts: [Fact]) -> Bool {
  @declares_all(facts)
    and (every fact in facts { @has_successor(fact) and @has_part(fact) })
    and (every _, entry in @entries {
      entry.successor is none or entry.status is :synonym | :merged
    })
    and @has_nothing_but(facts, self)
}

spec fn Taxonomy.status_of(self, name: Name) -> Status? { @entries.get(name.key)?.status }

spec fn Taxonomy.declares_modern(self, fact: Fact) -> Bool {
  (if fact.relation is :species { @status_of(fact.name) == :species })
    and if fact.relation is :group { @status_of(fact.name) == :group }
}

spec fn Taxonomy.declares_former(self, fact: Fact) -> Bool {
  status = @status_of(fact.name)
  is_modern = status == :species or status == :group
  match fact.relation {
    :synonym => status == :synonym or is_modern and fact.name.key == fact.target.key
    :merged => status == :merged or is_modern and fact.name.key == fact.target.key
    :split => status == :split or is_modern
    :species | :group | :complete | :absent => true
  }
}

spec fn Taxonomy.declares_all(self, facts: [Fact]) -> Bool {
  every fact in facts { @declares_modern(fact) and @declares_former(fact) }
}

spec fn Taxonomy.has_successor(self, fact: Fact) -> Bool {
  if fact.relation is not :synonym | :merged { return true }
  @id_of(fact.name) is some(id)
    and @id_of(fact.target) is some(target)
    and (id == target or @entry(id).successor == target)
}

spec fn Taxonomy.has_part(self, fact: Fact) -> Bool {
  if fact.relation is not :split { return true }
  @id_of(fact.name) is some(id)
    and @id_of(fact.target) is some(piece)
    and @entry(id).parts.has(piece)
}

// The rows' names are looked up in `named`.
spec fn Taxonomy.has_nothing_but(self, facts: [Fact], named: Taxonomy) -> Bool {
  every id in 0..@entries.size { @entry(id).has_nothing_but(id, facts, named) }
}

spec fn Entry.has_nothing_but(self, id: NameId, facts: [Fact], named: Taxonomy) -> Bool {
  (if @status is :species { @is_single() })
    and (every piece in @parts { named.is_split_by(facts, id, piece) })
    and (if @is_absent { named.is_marked_by(facts, :absent, id) })
    and if @is_complete { named.is_marked_by(facts, :complete, id) }
}

spec fn Entry.is_single(self) -> Bool {
  not @is_broad and @members.size == 0 and @former_members.size == 0
}

spec fn Taxonomy.is_split_by(self, facts: [Fact], id: NameId, piece: NameId) -> Bool {
  any fact in facts {
    fact.relation is :split and @id_of(fact.name) == id and @id_of(fact.target) == piece
  }
}

// Whether a row says that of the name, or of another name for all of it.
spec fn Taxonomy.is_marked_by(self, facts: [Fact], relation: Relation, id: NameId) -> Bool {
  any fact in facts {
    fact.relation == relation and @id_of(fact.name) is some(written) and @is_synonym_of(written, id)
  }
}

// Whether it's that name, or has become it with no merger on the way.
spec fn Taxonomy.is_synonym_of(self, id: NameId, other: NameId) -> Bool {
  opaque
  any steps: Steps { @followed_synonyms(id, steps.count) == other }
}

spec fn Taxonomy.followed_synonyms(self, id: NameId, steps: Int) -> NameId {
  if steps <= 0 { return id }
  earlier = @followed_synonyms(id, steps - 1)
  if not @has(earlier) or @entry(earlier).status is :merged { return earlier }
  @entry(earlier).successor else earlier
}

// ## What holds between the stages

spec fn Entry.is_unlinked(self) -> Bool {
  @members.size == 0
    and @former_members.size == 0
    and @parts.size == 0
    and not @is_absent
    and not @is_complete
    and @is_broad == (@status is :group)
}

spec fn Taxonomy.is_bare(self) -> Bool {
  every _, entry in @entries { entry.is_unlinked() and entry.successor is none }
}

spec fn Taxonomy.has_only_successors(self) -> Bool {
  every _, entry in @entries {
    entry.is_unlinked() and (entry.successor is none or entry.status is :synonym | :merged)
  }
}

spec fn Taxonomy.has_same_names(self, other: Taxonomy) -> Bool {
  @entries.size == other.entries.size
    and @entries.keys() == other.entries.keys()
    and every id in 0..@entries.size {
      @entry(id).status == other.entry(id).status
        and @entry(id).successor == other.entry(id).successor
    }
}

spec fn Taxonomy.only_adds_to_groups(self, before: Taxonomy) -> Bool {
  @has_same_names(before)
    and every id in 0..@entries.size { @entry(id).only_adds_to_groups(before.entry(id)) }
}

spec fn Entry.only_adds_to_groups(self, before: Entry) -> Bool {
  @parts == before.parts
    and @is_absent == before.is_absent
    and @is_complete == before.is_complete
    and if @status is :species {
      @is_broad == before.is_broad
        and @members == before.members
        and @former_members == before.former_members
    }
}

proof fn same_synonyms(first: Taxonomy, second: Taxonomy) {
  require first.has_same_names(second)

  claim every id: NameId, other: NameId {
    first.is_synonym_of(id, other) == second.is_synonym_of(id, other)
  }

  claim every name: Name { first.id_of(name) == second.id_of(name) }
}

proof fn ends_in_agreement(named: Taxonomy, linked: Taxonomy, built: Taxonomy, facts: [Fact]) {
  require named.has_only_successors(), named.declares_all(facts)
  require every fact in facts { named.has_successor(fact) and linked.has_part(fact) }
  require linked.has_same_names(named), linked.has_nothing_but(facts, named)
  require built.only_adds_to_groups(linked)

  claim built.agrees_with(facts)

  same_synonyms(built, named)
  same_synonyms(built, linked)
}
