// Builds a taxonomy from its table, and refuses one that has gaps or contradicts itself.
part of taxonomy

type Target = required | optional | forbidden

table Relation | target: Target {
  species      | :optional
  group        | :optional
  complete     | :forbidden
  absent       | :forbidden
}

// One row of the table. `target` is empty if the row has none.
data Fact { line: Int, name: Text, relation: Relation, target: Text }

fn Fact.problem(self, take message: Text) -> Problem { Problem { line: @line, message } }

// Each stage relies on the ones before it, so a stage that finds problems is the last.
pub fn read_table(text: Str) -> Taxonomy {
  rows = sheet.read_rows(text, ["name", "relation", "target"])
  var facts = List<Fact>(), taxonomy = Taxonomy { entries: Map() }
  sheet.check_each(rows, row => facts.push(read_fact(row)))
  sheet.check_each(facts, fact => taxonomy.declare_modern(fact))
  sheet.check_each(facts, fact => taxonomy.link(fact))
  taxonomy.refuse_loop(entry => entry.members, "is classified inside itself")
  taxonomy.place_in_genera()
  taxonomy
}

fn read_fact(row: Row) -> Fact {
  name = row.cell("name")
  word = row.cell("relation")
  target = row.cell("target")
  if name.is_empty() { fail row.problem("this row has no name") }
  relation = Relation.from_name(word.lower_ascii()) else {
    choices = Relation.all.map(choice => choice.name).join(", ")
    fail row.problem("the relation \"{word}\" isn't one of: {choices}")
  }

  if relation.target is :required and target.is_empty() {
    fail row.problem("the relation \"{relation.name}\" needs a target")
  }

  if relation.target is :forbidden and not target.is_empty() {
    fail row.problem("the relation \"{relation.name}\" takes no target")
  }

  Fact { line: row.line, name, relation, target }
}

// Returns the name's entry, which is new unless an earlier row made one.
fn Taxonomy.declare(edit self, fact: Fact, status: Status) -> NameId {
  entry = Entry { name: fact.name, line: fact.line, status }
  @entries.position_or_insert(unicode.name_key(fact.name), entry)
}

fn Taxonomy.declare_modern(edit self, fact: Fact) {
  status: Status = match fact.relation {
    :species => :species
    :group => :group
    :complete | :absent => return
  }

  id = @declare(fact, status)
  entry = @entry(id)
  if entry.status != status {
    fail fact.problem("\"{fact.name}\" is already a {entry.status.name}, on line {entry.line}")
  }
}

fn Taxonomy.link(edit self, fact: Fact) {
  match fact.relation {
    :species | :group => if not fact.target.is_empty() {
      member = @look_up(fact, fact.name)
      group = @look_up_as(:group, fact, fact.target)
      @entry(group).members.push(member)
    }
    :complete => {
      group = @look_up_as(:group, fact, fact.name)
      @entry(group).is_complete = true
    }
    :absent => {
      species = @look_up_as(:species, fact, fact.name)
      @entry(species).is_absent = true
    }
  }
}

fn Taxonomy.look_up(self, fact: Fact, name: Str) -> NameId {
  @find(name) else fail fact.problem("no row says what \"{name}\" is")
}

fn Taxonomy.look_up_as(self, status: Status, fact: Fact, name: Str) -> NameId {
  id = @look_up(fact, name)
  if @entry(id).status != status { fail fact.problem("\"{name}\" isn't a modern {status.name}") }
  id
}

fn Taxonomy.refuse_loop(self, next: fn(Entry) -> List<NameId>, complaint: Str) {
  links = graph.Graph.of_lists(@entries.map((_, entry) => next(entry)))
  _ = links.reverse_toposort() catch cycle {
    entry = @entry(cycle.nodes[0])
    problem = Problem { line: entry.line, message: "\"{entry.name}\" {complaint}" }
    fail sheet.BadFile { problems: [problem] }
  }
}

// The first word of a species' name is its genus, whether or not a row says so.
fn Taxonomy.place_in_genera(edit self) {
  for id in 0..@entries.size {
    if @is_broad(id) { continue }
    genus = @find(@entry(id).name.cut(' ').0) else continue
    if @is_broad(genus) { @entry(genus).members.push(id) }
  }
}
