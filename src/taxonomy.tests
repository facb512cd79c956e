fn table_of(rows: [Str]) -> Taxonomy { read_table("name,relation,target\n" + rows.join("\n")) }

// Lists what the name could mean, with a ? for each species that the table doesn't list.
fn meant(rows: [Str], name: Str) -> Text {
  taxonomy = table_of(rows)
  id = taxonomy.find(name) else return "unknown"
  taxonomy.meaning(id).map(species => taxonomy.species_name(species) else "?").sorted().join(",")
}

fn problems(rows: [Str]) -> List<Text> {
  _ = table_of(rows) catch e { return e.problems.map(it => "{it.line}: {it.message}") }
  []
}

test "a species means itself, in any case" {
  expect meant(["Poa annua,species"], "POA Annua") == "Poa annua"
  expect meant(["Poa annua,species"], "Poa") == "unknown"
}

test "a group means its members at any depth, or a species that isn't listed" {
  rows = ["Poa annua,species,Poa", "Poa,group,Poaceae", "Poaceae,group", "Bellis perennis,species"]
  expect meant(rows, "Poa") == "?,?,Poa annua"
  expect meant(rows, "Poaceae") == "?,?,?,?,Poa annua"
}

test "a species is in its genus without being told, and can be in other groups too" {
  rows = ["Poa annua,species,Weeds", "Poa,group", "Weeds,group"]
  expect meant(rows, each("Poa", "Weeds")) == "?,?,Poa annua"
}

test "the table can rule out unlisted members, and absent species" {
  rows = ["Poa,group", "Poa,complete", "Poa annua,species", "Poa alpina,species"]
  expect meant(rows, "Poa") == "Poa alpina,Poa annua"
  expect meant(rows + ["Poa alpina,absent"], "Poa") == "Poa annua"
}

test "every malformed row is reported" {
  expect problems([",species", "Poa,genus", "Poa,complete,yes"]) == [
    "2: this row has no name",
    `3: the relation "genus" isn't one of: species, group, complete, absent`,
    `4: the relation "complete" takes no target`,
  ]
}

test "a classification with a gap or a contradiction is refused" {
  expect problems(["Poa,group,Poacae"]) == [`2: no row says what "Poacae" is`]
  expect problems(["Poa,group", "poa,species"]) == [`3: "poa" is already a group, on line 2`]
  expect problems(["A a,species", "A b,species,A a", "A a,complete"])
    == [`3: "A a" isn't a modern group`, `4: "A a" isn't a modern group`]
  expect problems(["Poa,group", "Poa,absent"]) == [`3: "Poa" isn't a modern species`]
  expect problems(["A,group,B", "B,group,A"]) == [`2: "A" is classified inside itself`]
}
