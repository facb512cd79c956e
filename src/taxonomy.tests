import random
import ./meadows { Table, draw_classification, draw_table }
import ./model { Model }

fn table_of(rows: [Str]) -> Taxonomy { read_table("name,relation,target\n" + rows.join("\n")) }

// Lists what the name could mean, with a ? for each species that the table doesn't list.
fn meant(rows: [Str], name: Str, era: Era = :old) -> Text {
  taxonomy = table_of(rows)
  id = taxonomy.find(name) else return "unknown"
  taxonomy.meaning(id, era)
    .map(species => taxonomy.species_name(species) else "?")
    .sorted()
    .join(",")
}

fn problems(rows: [Str]) -> List<Text> {
  _ = table_of(rows) catch e { return e.problems.map(it => "{it.line}: {it.message}") }
  []
}

test "a species means itself, in any case" {
  expect meant(["Poa annua,species"], "POA Annua") == "Poa annua"
  expect meant(["Poa annua,species"], "Poa") == "unknown"
}

test "a group means its members at any depth, or a species that isn't listed" {
  rows = ["Poa annua,species,Poa", "Poa,group,Poaceae", "Poaceae,group", "Bellis perennis,species"]
  expect meant(rows, "Poa") == "?,?,Poa annua"
  expect meant(rows, "Poaceae") == "?,?,?,?,Poa annua"
}

test "a species is in its genus without being told, and can be in other groups too" {
  rows = ["Poa annua,species,Weeds", "Poa,group", "Weeds,group"]
  expect meant(rows, each("Poa", "Weeds")) == "?,?,Poa annua"
}

test "a group is in its genus too, unless the rows make it the same or wider" {
  rows = ["A,group", "A,complete", "A x,group", "B,group", "B,complete"]
  expect meant(rows, "A", each(Era.all)) == "?,?"
  expect meant(rows + ["A,group,B", "B,group,A x"], "A") == ""
  expect meant(["A x,group", "A,synonym,A x"], "A") == "?,?"
  expect problems(rows + ["B y,group", "A,group,B y", "B,group,A x"])
    == [`2: "A" is classified inside itself, since a group is in the one that its first word names`]
}

test "a hybrid is in the group that its second word names, with or without the sign" {
  hybrid = "{each("×", "x", "X")} A a"
  group = each("A", "× A", "x A")
  rows = ["{hybrid},species", "{group},group", "{group},complete"]
  expect meant(rows, group, each(Era.all)) == hybrid
}

test "if the table has a genus both ways, its hybrids are in both" {
  rows = ["× A a,species", "A,group", "× A,group", "x A,group"]
  link = each("", "A,group,× A", "× A,group,A")
  expect meant(rows + [link], each("A", "× A", "x A")).ends_with("?,× A a")
}

test "the table can rule out unlisted members, and absent species" {
  rows = ["Poa,group", "Poa,complete", "Poa annua,species", "Poa alpina,species"]
  expect meant(rows, "Poa") == "Poa alpina,Poa annua"
  expect meant(rows + ["Poa alpina,absent"], "Poa") == "Poa annua"
}

test "every malformed row is reported" {
  expect problems([",species", "Poa,genus", "Poa,complete,yes", "Poa,split"]) == [
    "2: this row has no name",
    `3: the relation "genus" isn't one of: species, group, synonym, merged, split, complete, absent`,
    `4: the relation "complete" takes no target`,
    `5: the relation "split" needs a target`,
  ]
}

test "a classification with a gap or a contradiction is refused" {
  expect problems(["Poa,group,Poacae"]) == [`2: no row says what "Poacae" is`]
  expect problems(["Poa,group", "poa,species"])
    == [`3: "poa" is a modern group on line 2, so it can't be a modern species`]
  expect problems(["A a,species", "A b,species,A a", "A a,complete"])
    == [`3: "A a" isn't a modern group`, `4: "A a" isn't a modern group`]
  expect problems(["Poa,group", "Poa,absent"]) == [`3: "Poa" isn't a modern species`]
  expect problems(["A,group,B", "B,group,A"]) == [`2: "A" is classified inside itself`]
}

test "an sp. can't be declared as a species or a group of its own" {
  row = each("Carex sp.,group", "Carex sp.,group,Carex", "Carex sp.,species,Carex")
  expect problems(["Carex,group", "Carex nigra,species", row])
    == [`4: "Carex sp." is a broad identification, so only "Carex" needs a row, as a group`]
}

test "synonyms and mergers are followed to their end, in either survey" {
  rows = ["A a,synonym,B a", "B a,merged,C c", "C c,merged,C c", "C c,species"]
  expect meant(rows, each("A a", "B a", "C c"), each(Era.all)) == "C c"
}

test "a split name that's still in use is only narrow in the new survey" {
  rows = ["A a,species", "A b,species", "A a,split,A b", "Z z,synonym,A a"]
  name = each("A a", "Z z")
  expect meant(rows, name, :old) == "A a,A b" and meant(rows, name, :new) == "A a"
  expect meant(rows, "A b", :old) == "A b"
}

test "a split name that's out of use means every part, and every part of those" {
  rows = ["Z z,split,A a", "Z z,split,A b", "A a,species", "A b,species", "A c,species"]
  expect meant(rows + ["A b,split,A c"], "Z z", each(Era.all)) == "A a,A b,A c"
  expect meant(rows + ["A b,absent"], "Z z") == "A a"
}

test "two species whose boundary was redrawn could each have been the other" {
  rows = ["A a,species", "A b,species", "A a,split,A b", "A b,split,A a"]
  expect meant(rows, each("A a", "A b")) == "A a,A b"
}

test "parts that were merged again are one species" {
  rows = ["Z z,split,A a", "Z z,split,A b", "A a,species", "A b,merged,A a"]
  expect meant(rows, "Z z") == "A a"
}

test "an old record of a genus covers the species that have left it" {
  rows = ["A,group", "A,complete", "A a,species", "A b,synonym,B b", "B b,species"]
  expect meant(rows, "A", :old) == "A a,B b" and meant(rows, "A", :new) == "A a"
}

test "groups are renamed and split as species are, and stay broad" {
  rows = [
    "F,group", "G,group", "Old F,synonym,F", "Z,split,Old F", "Z,split,G", "A a,species,Old F",
  ]
  expect meant(rows, each("F", "Old F")) == "?,?,A a" and meant(rows, "Z") == "?,?,?,?,A a"
  taxonomy = table_of(rows)
  expect taxonomy.find(each("Old F", "Z")) is some(id) and taxonomy.is_broad(id)
}

test "changes that contradict each other are refused" {
  modern = ["A a,species", "A b,species", "G,group"]
  expect problems(modern + ["A a,synonym,A b"])
    == [`5: "A a" is a modern species on line 2, so it can't be a synonym`]
  expect problems(modern + ["Z,synonym,A a", "Z,split,A b"])
    == [`6: "Z" is a synonym on line 5, so it can't be a split name`]
  expect problems(modern + ["Z,synonym,A a", "Z,synonym,A b"])
    == [`6: "Z" already became "A a": if it became both, write split rows`]
  expect problems(modern + ["A a,split,G"])
    == [`5: "A a" is a species, so it can't be split into a group`]
  expect problems(["Y,synonym,Z", "Z,merged,Y"]) == [`2: "Y" is changed back into itself`]
}

test "a change with something missing is refused" {
  expect problems(["Z,synonym,A a"]) == [`2: no row says what "A a" is`]
  expect problems(["A a,species", "Z,split,A a", "Z,split,Z"])
    == [`4: "Z" is one of its own parts, so it needs a species or group row`]
  name = each("Z", "A a")
  expect problems(["A a,species", "{name},split,A a"])
    == [`3: "` + name + `" is split into only one part: add a row for each of the others`]
}

fn drawn_table(seed: u64) -> Table {
  var rng = random.new(seed)
  draw_table(edit rng)
}

fn Taxonomy.known(self, name: Str) -> NameId { @find(name) else panic("the table has the name") }

// Spells the species as the model does.
fn Taxonomy.spelled_meaning(self, name: Str, era: Era) -> Set<Text> {
  Set.of(@meaning(@known(name), era).map(species => {
    if @species_name(species) is some(listed) { return "{listed}" }
    stand_in = species - @entries.size
    "?{@entry(stand_in / 2).name} {stand_in % 2}"
  }))
}

test "each name in a drawn table means what it does in the model" (seed: u64) {
  model = Model { table: drawn_table(seed) }
  taxonomy = read_table(model.table.text())
  for name in model.table.names() {
    expect taxonomy.is_broad(taxonomy.known(name)) == model.is_broad(name)
    for era in Era.all {
      expect taxonomy.spelled_meaning(name, era) == model.meaning(name, era is :new)
    }
  }
}

test "an old record of a genus could mean all that any name in it could" (seed: u64) {
  drawn = drawn_table(seed)
  taxonomy = read_table(drawn.text())
  for name in drawn.names() {
    genus = name.cut(' ').0
    if not drawn.names().has(genus) { continue }
    if name == "B s.l." and (Model { table: drawn }).is_within_by_rows("B", name) { continue }

    expect taxonomy.spelled_meaning(genus, :old).has_all(taxonomy.spelled_meaning(name, :old))
  }
}

test "a group and its genus are never apart, and just the loops are refused" (seed: u64) {
  var rng = random.new(seed)
  model = Model { table: draw_classification(edit rng) }
  if model.has_loop() {
    expect read_table(model.table.text()) fails sheet.BadFile { .. }
    return
  }

  taxonomy = read_table(model.table.text())
  era = each(Era.all)
  for name in model.table.names() {
    group = taxonomy.spelled_meaning(name, era)
    genus = taxonomy.spelled_meaning(name.cut(' ').0, era)
    expect genus.has_all(group) or group.has_all(genus)
    expect group == model.meaning(name, era is :new)
  }
}

test "a split in a drawn table covers each of its parts, but for absent species" (seed: u64) {
  drawn = drawn_table(seed)
  taxonomy = read_table(drawn.text())
  for row in drawn.rows.filter(row => row.relation == "split") {
    whole = taxonomy.spelled_meaning(row.name, :old)
    expect whole.has_all(taxonomy.spelled_meaning(row.target, :old))
  }

  unsettled = read_table(Table { rows: drawn.rows.filter(row => row.relation != "absent") }.text())
  absent = drawn.rows
    .filter(row => row.relation == "absent")
    .flat_map(row => unsettled.spelled_meaning(row.name, :new).keys())
  for name in drawn.names() {
    expect taxonomy.spelled_meaning(name, :old)
      == unsettled.spelled_meaning(name, :old).difference(Set.of(absent))
  }
}

test "what's said of a merged name doesn't settle the rest of what it was merged into" {
  rows = [
    "A a,species", "A b,species", "A c,merged,A b", "A d,synonym,A c", "A e,synonym,A b",
    "Z z,split,A a", "Z z,split,A b", "A,group", "K,merged,A",
  ]
  name = each("A c", "A d")
  expect problems(rows + ["{name},absent"])
    == ["11: \"{name}\" is only part of \"A b\": if all of that is absent, name it instead"]
  expect problems(rows + ["K,complete"])
    == [`11: "K" is only part of "A": if all of that is complete, name it instead`]
  expect meant(rows + ["A e,absent"], "Z z") == "A a"
}
