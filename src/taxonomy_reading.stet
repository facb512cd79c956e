// Builds a taxonomy from its table, and refuses one that has gaps or contradicts itself.
part of taxonomy

type Target = required | optional | forbidden

table Relation | target: Target {
  species      | :optional
  group        | :optional
  synonym      | :required
  merged       | :required
  split        | :required
  complete     | :forbidden
  absent       | :forbidden
}

// A name as it was written, and the key that it's found by.
data Name { text: Text, key: Text }

fn Name.new(text: Str) -> Name { Name { text, key: unicode.name_key(text) } }

// One row of the table. The target's text is empty if the row has none.
data Fact { line: Int, name: Name, relation: Relation, target: Name }

fn Fact.problem(self, take message: Text) -> Problem { Problem { line: @line, message } }

pub fn read_table(text: Str) -> Taxonomy {
  rows = sheet.read_rows(text, ["name", "relation", "target"])
  var facts = List<Fact>()
  sheet.check_each(rows, row => facts.push(read_fact(row)))
  build(facts)
}

// Each stage relies on the ones before it, so a stage that finds problems is the last.
fn build(facts: [Fact]) -> Taxonomy {
  var taxonomy = Taxonomy { entries: Map() }
  sheet.check_each(facts, fact => taxonomy.declare_modern(fact))
  sheet.check_each(facts, fact => taxonomy.declare_former(fact))
  sheet.check_each(facts, fact => taxonomy.link_successor(fact))
  taxonomy.refuse_loop(entry => entry.successors(), "is changed back into itself")
  sheet.check_each(facts, fact => taxonomy.link(fact))
  taxonomy.refuse_loop(entry => entry.members, "is classified inside itself")
  taxonomy.mark_former_groups()
  sheet.check_each(facts, fact => taxonomy.check_split(fact))
  taxonomy.place_in_genera()
  taxonomy
}

fn read_fact(row: Row) -> Fact {
  name = row.cell("name")
  word = row.cell("relation")
  target = row.cell("target")
  if name.is_empty() { fail row.problem("this row has no name") }
  relation = Relation.from_name(word.lower_ascii()) else {
    choices = Relation.all.map(choice => choice.name).join(", ")
    fail row.problem("the relation \"{word}\" isn't one of: {choices}")
  }

  if relation.target is :required and target.is_empty() {
    fail row.problem("the relation \"{relation.name}\" needs a target")
  }

  if relation.target is :forbidden and not target.is_empty() {
    fail row.problem("the relation \"{relation.name}\" takes no target")
  }

  Fact { line: row.line, name: Name(name), relation, target: Name(target) }
}

fn Taxonomy.declare(edit self, fact: Fact, status: Status) {
  fresh = Entry { name: fact.name.text, line: fact.line, status, is_broad: status is :group }
  entry = @entries.get_or_insert(fact.name.key, fresh)
  if entry.status == status { return }
  known = "\"{fact.name.text}\" is {entry.status.description} on line {entry.line}"
  fail fact.problem("{known}, so it can't be {status.description}")
}

fn Taxonomy.declare_modern(edit self, fact: Fact) {
  if fact.relation is :species { @declare(fact, :species) }
  if fact.relation is :group { @declare(fact, :group) }
}

// A modern name can be split, or be one of the names that were merged under it.
fn Taxonomy.declare_former(edit self, fact: Fact) {
  is_modern = @id_of(fact.name) is some(id) and @entry(id).status.is_modern
  is_own_target = fact.name.key == fact.target.key
  if is_modern and (is_own_target or fact.relation is :split) { return }
  match fact.relation {
    :synonym => @declare(fact, :synonym)
    :merged => @declare(fact, :merged)
    :split if is_own_target => fail fact.problem(
      "\"{fact.name.text}\" is one of its own parts, so it needs a species or group row"
    )
    :split => @declare(fact, :split)
    :species | :group | :complete | :absent => {}
  }
}

fn Taxonomy.link_successor(edit self, fact: Fact) {
  if fact.relation is not :synonym | :merged { return }
  id = @look_up(fact, fact.name)
  target = @look_up(fact, fact.target)
  if @entry(id).status.is_modern { return }
  if @entry(id).successor is some(other) and other != target {
    known = "\"{fact.name.text}\" already became \"{@entry(other).name}\""
    fail fact.problem("{known}: if it became both, write split rows")
  }

  @entry(id).successor = target
}

fn Taxonomy.link(edit self, fact: Fact) {
  match fact.relation {
    :species | :group => if not fact.target.text.is_empty() {
      member = @look_up(fact, fact.name)
      group = @look_up_as(:group, fact, fact.target)
      @entry(group).members.push(member)
    }
    :split => {
      whole = @look_up(fact, fact.name)
      piece = @look_up(fact, fact.target)
      @entry(whole).parts.push(piece)
    }
    :synonym | :merged => {}
    :complete => {
      group = @look_up_whole(:group, fact)
      @entry(group).is_complete = true
    }
    :absent => {
      species = @look_up_whole(:species, fact)
      @entry(species).is_absent = true
    }
  }
}

fn Taxonomy.id_of(self, name: Name) -> NameId? { @entries.position(name.key) }

fn Taxonomy.look_up(self, fact: Fact, name: Name) -> NameId {
  @id_of(name) else fail fact.problem("no row says what \"{name.text}\" is")
}

fn Taxonomy.look_up_as(self, status: Status, fact: Fact, name: Name) -> NameId {
  id = @current(@look_up(fact, name))
  if @entry(id).status != status {
    fail fact.problem("\"{name.text}\" isn't {status.description}")
  }

  id
}

// A merged name is only part of its target, so a row about it can't speak for the rest.
fn Taxonomy.look_up_whole(self, status: Status, fact: Fact) -> NameId {
  whole = @look_up_as(status, fact, fact.name)
  var id = @look_up(fact, fact.name)
  while @entry(id).successor is some(next) {
    if @entry(id).status is :merged {
      known = "\"{fact.name.text}\" is only part of \"{@entry(whole).name}\""
      fail fact.problem("{known}: if all of that is {fact.relation.name}, name it instead")
    }

    id = next
  }

  whole
}

fn Taxonomy.refuse_loop(self, next: fn(Entry) -> List<NameId>, complaint: Str) {
  links = graph.Graph.of_lists(@entries.map((_, entry) => next(entry)))
  _ = links.reverse_toposort() catch cycle {
    entry = @entry(cycle.nodes[0])
    problem = Problem { line: entry.line, message: "\"{entry.name}\" {complaint}" }
    fail sheet.BadFile { problems: [problem] }
  }
}

// A former name that leads to a group was a group itself.
fn Taxonomy.mark_former_groups(edit self) {
  splits = graph.Graph.of_lists(@entries.map((_, entry) => entry.parts + entry.successors()))
  for id, is_broad in splits.ancestors(@entries.map((_, entry) => entry.is_broad)) {
    if not @entry(id).status.is_modern { @entry(id).is_broad = is_broad }
  }
}

// A split with a row missing would look settled. A name that's still in use is one of its own
// parts.
fn Taxonomy.check_split(self, fact: Fact) {
  if fact.relation is not :split { return }
  id = @look_up(fact, fact.name)
  entry = @entry(id)
  first_part = if entry.status.is_modern { id } else { entry.parts[0] }
  if entry.parts.all(piece => piece == first_part) {
    fail fact.problem(
      "\"{fact.name.text}\" is split into only one part: add a row for each of the others"
    )
  }

  if entry.status is :species and @is_broad(@look_up(fact, fact.target)) {
    fail fact.problem("\"{fact.name.text}\" is a species, so it can't be split into a group")
  }
}

// The first word of a species' name is its genus, whether or not a row says so. That goes for
// former names too, so an old record of a genus can mean a species that has since left it.
fn Taxonomy.place_in_genera(edit self) {
  for id in 0..@entries.size {
    if @is_broad(id) { continue }
    genus = @current(@find(@entry(id).name.cut(' ').0) else continue)
    if not @is_broad(genus) { continue }
    is_modern = @entry(id).status.is_modern
    edit entry = @entry(genus)
    if is_modern { entry.members.push(id) } else { entry.former_members.push(id) }
  }
}
