// Builds a taxonomy from its table, and refuses one that has gaps or contradicts itself.
part of taxonomy

type Target = required | optional | forbidden

table Relation | target: Target {
  species      | :optional
  group        | :optional
  synonym      | :required
  merged       | :required
  split        | :required
  complete     | :forbidden
  absent       | :forbidden
}

// A name as it was written, and the key that it's found by.
data Name { text: Text, key: Text }

fn Name.new(text: Str) -> Name { Name { text, key: unicode.name_key(text) } }

// One row of the table. The target's text is empty if the row has none.
data Fact { line: Int, name: Name, relation: Relation, target: Name }

fn Fact.problem(self, take message: Text) -> Problem { Problem { line: @line, message } }

pub fn read_table(text: Str) -> Taxonomy {
  rows = sheet.read_rows(text, ["name", "relation", "target"])
  var facts = List<Fact>()
  sheet.check_each(rows, row => facts.push(read_fact(row)))
  build(facts)
}

// Each stage relies on the ones before it, so a stage that finds problems is the last.
fn build(facts: [Fact]) -> Taxonomy {
  claim if succeeds { result.agrees_with(facts) }

  var taxonomy = declare_modern_names(facts)
  taxonomy.declare_former_names(facts)
  taxonomy.link_successors(facts)
  taxonomy.refuse_loop(entry => entry.successors(), "is changed back into itself")
  spec named = taxonomy
  taxonomy.link_others(facts)
  spec linked = taxonomy
  taxonomy.refuse_loop(entry => entry.members, "is classified inside itself")
  taxonomy.mark_former_groups()
  sheet.check_each(facts, fact => taxonomy.check_split(fact))
  taxonomy.place_in_genera()
  taxonomy.refuse_loop(
    entry => entry.members,
    "is classified inside itself, since a group is in the one that its first word names",
  )
  proof ends_in_agreement(named, linked, taxonomy, facts)
  taxonomy
}

// In the proof of each stage, `passed` keeps up with `tried` until a row has a problem.
fn declare_modern_names(facts: [Fact]) -> Taxonomy {
  claim if succeeds {
    result.is_bare() and every fact in facts { result.declares_modern(fact) }
  }

  var taxonomy = Taxonomy { entries: Map() }
  spec var tried = 0, passed = 0
  sheet.check_each(facts, fact => {
    invariant 0 <= passed <= tried <= facts.size and taxonomy.is_bare()
    invariant if passed == tried {
      every done in facts[..tried] { taxonomy.declares_modern(done) }
    }

    prove tried < facts.size and fact == facts[tried]
    spec tried += 1
    taxonomy.declare_modern(fact)
    spec passed += 1
  })

  taxonomy
}

fn Taxonomy.declare_former_names(edit self, facts: [Fact]) {
  proved require @is_bare(), every fact in facts { @declares_modern(fact) }
  claim if succeeds { @is_bare() and @declares_all(facts) }

  spec var tried = 0, passed = 0
  sheet.check_each(facts, fact => {
    invariant every each in facts { @declares_modern(each) }
    invariant if passed == tried {
      every done in facts[..tried] { @declares_former(done) }
    }

    prove tried < facts.size and fact == facts[tried]
    spec tried += 1
    @declare_former(fact)
    spec passed += 1
  })
}

fn Taxonomy.link_successors(edit self, facts: [Fact]) {
  proved require @is_bare(), @declares_all(facts)
  claim if succeeds { @has_only_successors() and @declares_all(facts) }
  claim if succeeds {
    every fact in facts { @has_successor(fact) }
  }

  spec var tried = 0, passed = 0
  sheet.check_each(facts, fact => {
    invariant 0 <= passed <= tried <= facts.size
    invariant @has_only_successors() and @declares_all(facts)
    invariant if passed == tried {
      every done in facts[..tried] { @has_successor(done) }
    }

    prove tried < facts.size and fact == facts[tried]
    spec tried += 1
    @link_successor(fact)
    prove @has_successor(fact)
    spec passed += 1
  })
}

fn Taxonomy.link_others(edit self, facts: [Fact]) {
  proved require @has_only_successors()
  claim @has_same_names(old self) and @has_nothing_but(facts, old self)
  claim if succeeds {
    every fact in facts { @has_part(fact) }
  }

  spec var tried = 0, passed = 0
  sheet.check_each(facts, fact => {
    invariant 0 <= passed <= tried <= facts.size
    invariant @has_same_names(old self) and @has_nothing_but(facts, old self)
    invariant if passed == tried {
      every done in facts[..tried] { @has_part(done) }
    }

    prove tried < facts.size and fact == facts[tried]
    spec tried += 1
    proof same_synonyms(self, old self)
    @link(fact)
    prove @has_part(fact)
    spec passed += 1
  })
}

fn read_fact(row: Row) -> Fact {
  name = row.cell("name")
  word = row.cell("relation")
  target = row.cell("target")
  if name.is_empty() { fail row.problem("this row has no name") }
  relation = Relation.from_name(word.lower_ascii()) else {
    choices = Relation.all.map(choice => choice.name).join(", ")
    fail row.problem("the relation \"{word}\" isn't one of: {choices}")
  }

  if relation.target is :required and target.is_empty() {
    fail row.problem("the relation \"{relation.name}\" needs a target")
  }

  if relation.target is :forbidden and not target.is_empty() {
    fail row.problem("the relation \"{relation.name}\" takes no target")
  }

  // As a taxon of its own, "Carex sp." would be something other than any listed Carex.
  if relation is :species | :group and endings.group_in(name) is some(group) {
    fail row.problem(
      "\"{name}\" is a broad identification, so only \"{group}\" needs a row, as a group"
    )
  }

  Fact { line: row.line, name: Name(name), relation, target: Name(target) }
}

fn Taxonomy.declare(edit self, fact: Fact, status: Status) {
  fresh = Entry { name: fact.name.text, line: fact.line, status, is_broad: status is :group }
  entry = @entries.get_or_insert(fact.name.key, fresh)
  if entry.status == status { return }
  known = "\"{fact.name.text}\" is {entry.status.description} on line {entry.line}"
  fail fact.problem("{known}, so it can't be {status.description}")
}

fn Taxonomy.declare_modern(edit self, fact: Fact) {
  if fact.relation is :species { @declare(fact, :species) }
  if fact.relation is :group { @declare(fact, :group) }
}

// A modern name can be split, or be one of the names that were merged under it.
fn Taxonomy.declare_former(edit self, fact: Fact) {
  is_modern = @id_of(fact.name) is some(id) and @entry(id).status.is_modern
  is_own_target = fact.name.key == fact.target.key
  if is_modern and (is_own_target or fact.relation is :split) { return }
  match fact.relation {
    :synonym => @declare(fact, :synonym)
    :merged => @declare(fact, :merged)
    :split if is_own_target => fail fact.problem(
      "\"{fact.name.text}\" is one of its own parts, so it needs a species or group row"
    )
    :split => @declare(fact, :split)
    :species | :group | :complete | :absent => {}
  }
}

fn Taxonomy.link_successor(edit self, fact: Fact) {
  if fact.relation is not :synonym | :merged { return }
  id = @look_up(fact, fact.name)
  target = @look_up(fact, fact.target)
  if @entry(id).status.is_modern { return }
  if @entry(id).successor is some(other) and other != target {
    known = "\"{fact.name.text}\" already became \"{@entry(other).name}\""
    fail fact.problem("{known}: if it became both, write split rows")
  }

  @entry(id).successor = target
}

fn Taxonomy.link(edit self, fact: Fact) {
  match fact.relation {
    :species | :group => if not fact.target.text.is_empty() {
      member = @look_up(fact, fact.name)
      group = @look_up_as(:group, fact, fact.target)
      @entry(group).members.push(member)
    }
    :split => {
      whole = @look_up(fact, fact.name)
      piece = @look_up(fact, fact.target)
      @entry(whole).parts.push(piece)
    }
    :synonym | :merged => {}
    :complete => {
      group = @look_up_whole(:group, fact)
      @entry(group).is_complete = true
    }
    :absent => {
      species = @look_up_whole(:species, fact)
      @entry(species).is_absent = true
    }
  }
}

fn Taxonomy.id_of(self, name: Name) -> NameId? { @entries.position(name.key) }

fn Taxonomy.look_up(self, fact: Fact, name: Name) -> NameId {
  @id_of(name) else fail fact.problem("no row says what \"{name.text}\" is")
}

fn Taxonomy.look_up_as(self, status: Status, fact: Fact, name: Name) -> NameId {
  id = @current(@look_up(fact, name))
  if @entry(id).status != status {
    fail fact.problem("\"{name.text}\" isn't {status.description}")
  }

  id
}

// A merged name is only part of its target, so a row about it can't speak for the rest.
fn Taxonomy.look_up_whole(self, status: Status, fact: Fact) -> NameId {
  claim if succeeds {
    @id_of(fact.name) is some(written) and @is_synonym_of(written, result)
  }

  whole = @look_up_as(status, fact, fact.name)
  written = @look_up(fact, fact.name)
  var id = written
  spec var steps = Steps { count: 0 }
  while @entry(id).successor is some(next) {
    invariant steps.count >= 0 and @followed_synonyms(written, steps.count) == id

    if @entry(id).status is :merged {
      known = "\"{fact.name.text}\" is only part of \"{@entry(whole).name}\""
      fail fact.problem("{known}: if all of that is {fact.relation.name}, name it instead")
    }

    id = next
    spec steps = Steps { count: steps.count + 1 }
  }

  id
}

fn Taxonomy.refuse_loop(self, next: fn(Entry) -> List<NameId>, complaint: Str) {
  links = graph.Graph.of_lists(@entries.map((_, entry) => next(entry)))
  _ = links.reverse_toposort() catch cycle {
    entry = @entry(cycle.nodes[0])
    problem = Problem { line: entry.line, message: "\"{entry.name}\" {complaint}" }
    fail sheet.BadFile { problems: [problem] }
  }
}

// A former name that leads to a group was a group itself, and "Carex sp." is one wherever it leads.
fn Taxonomy.mark_former_groups(edit self) {
  claim @only_adds_to_groups(old self)

  splits = graph.Graph.of_lists(@entries.map((_, entry) => entry.parts + entry.successors()))
  is_group = @entries.map((_, entry) => entry.is_broad or endings.is_singular(entry.name))
  for id, is_broad in splits.ancestors(is_group) {
    if not @entry(id).status.is_modern { @entry(id).is_broad = is_broad }
  }
}

// A split with a row missing would look settled. A name that's still in use is one of its own
// parts.
fn Taxonomy.check_split(self, fact: Fact) {
  if fact.relation is not :split { return }
  id = @look_up(fact, fact.name)
  entry = @entry(id)
  first_part = if entry.status.is_modern { id } else { entry.parts[0] }
  if entry.parts.all(piece => piece == first_part) {
    fail fact.problem(
      "\"{fact.name.text}\" is split into only one part: add a row for each of the others"
    )
  }

  if entry.status is :species and @is_broad(@look_up(fact, fact.target)) {
    fail fact.problem("\"{fact.name.text}\" is a species, so it can't be split into a group")
  }
}

// The first word of a name is its genus, whether or not a row says so. That goes for every former
// name too, so an old record of a genus can mean a species or an aggregate that has since left it.
fn Taxonomy.place_in_genera(edit self) {
  proved require every _, entry in @entries { entry.status is not :species or not entry.is_broad }
  claim @only_adds_to_groups(old self)

  // This is settled before any is placed, so that it depends on the rows alone.
  held = List.filled_by(@entries.size, id => @own_genera_held_by(id))
  for id in 0..@entries.size {
    invariant @only_adds_to_groups(old self)

    is_modern = @entry(id).status.is_modern
    for genus in @genera_of(id) {
      if held[id].has(genus) { continue }
      edit entry = @entry(genus)
      if is_modern { entry.members.push(id) } else { entry.former_members.push(id) }
    }
  }
}

// Returns the group that the name's first word names, by its latest name. A hybrid can have
// several, if the table has its genus both with the sign and without.
fn Taxonomy.genera_of(self, id: NameId) -> List<NameId> {
  hybrids.genus_names(@entry(id).name)
    .filter_map(name => @find(name))
    .map(genus => @current(genus))
    .filter(genus => @is_broad(genus))
}

// A modern group such as "Festuca s.l." may be the same as its first word, or wider.
fn Taxonomy.own_genera_held_by(self, id: NameId) -> List<NameId> {
  if @entry(id).status is not :group { return [] }
  @genera_of(id).filter(genus => genus == id or @covered_by(id, is_modern: true).has(genus))
}
