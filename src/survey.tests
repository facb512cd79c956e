import ./meadows { ListRow, list_text }
import ./model { Model, draw_meadow }

const names_table = """
  name,relation,target
  Carex,group
  Carex nigra,species
  Carex flacca,species
  Carex glauca,synonym,Carex flacca
  Festuca ovina,species
  Festuca filiformis,species
  Festuca ovina,split,Festuca filiformis
  Festuca alpina,species
  Festuca alpina,absent
  """

// Lists what each record could mean, with a ? for each species that the table doesn't list.
fn meant(rows: [Str], era: Era = :old, extra_rows: Str = "") -> List<Text> {
  names = taxonomy.read_table("{names_table}\n{extra_rows}")
  read_survey("name,could be\n" + rows.join("\n"), era, names).records.map(record => {
    record.species.map(species => names.species_name(species) else "?").sorted().join(",")
  })
}

fn problems(rows: [Str], extra_rows: Str = "") -> List<Text> {
  _ = meant(rows, :old, extra_rows) catch e {
    return e.problems.map(it => "{it.line}: {it.message}")
  }

  []
}

test "a name is read in the sense of its survey's era" {
  expect meant(["Festuca ovina"], :old) == ["Festuca filiformis,Festuca ovina"]
  expect meant(["Festuca ovina"], :new) == ["Festuca ovina"]
}

test "a new genus covers just the former names that its list records, in their new sense" {
  rows = """
    Vignea,group
    Vignea,complete
    Vignea alba,species
    Vignea nigra,synonym,Carex nigra
    Vignea ovina,synonym,Festuca ovina
    Vignea vaga,split,Carex flacca
    Vignea vaga,split,Festuca ovina
    """
  expect meant(["Vignea sp.", "Carex nigra"], :new, rows)[0] == "Vignea alba"
  expect meant(["Vignea sp.", "Vignea ovina"], :new, rows)[0] == "Festuca ovina,Vignea alba"
  expect meant(["Vignea sp.", "Vignea vaga"], :new, rows)[0]
    == "Carex flacca,Festuca filiformis,Festuca ovina,Vignea alba"

  // A "could be" cell has the modern genus, so that the same list means the same in both surveys.
  expect meant(["Vignea sp.,Vignea", "Vignea nigra"], each(Era.all), rows)[0] == "Vignea alba"
}

const closed_genus = "Vignea,group\nVignea,complete\nVignea alba,species"

test "a synonym leaves its genus in a list that has another name for its species" {
  rows = "{closed_genus}\nVignea flacca,synonym,{each("Carex flacca", "Carex glauca")}"
  other = each("Carex flacca", "Carex glauca")
  expect meant(["Vignea sp.", other], :old, rows)[0] == "Vignea alba"
  expect meant(["Vignea sp.", other, "Vignea flacca"], :old, rows)[0] == "Carex flacca,Vignea alba"
  expect meant(["Vignea sp.", "Carex nigra"], :old, rows)[0] == "Carex flacca,Vignea alba"

  // A "could be" cell can't put it back, and doesn't name it either.
  narrowed_to = each("Carex flacca", "Vignea flacca")
  expect problems(["Vignea sp.,{narrowed_to}", other], rows)
    == ["2: \"Vignea sp.\" can't be \"{narrowed_to}\", according to the table"]
  expect meant(["Vignea sp.,{narrowed_to}"], :old, rows) == ["Carex flacca"]
}

test "only a species' synonyms leave their genus, and only by synonym rows" {
  (name, rows) = each(
    ("Carex flacca", "Carex flacca,species,Vignea"),
    ("Carex flacca", "Vignea a,merged,Carex flacca"),
    ("Carex flacca", "Vignea a,split,Carex flacca\nVignea a,split,Vignea alba"),
    ("Carex flacca", "Vignea a,synonym,Carex b\nCarex b,merged,Carex flacca"),
    ("Carex b", "Vignea a,synonym,Carex flacca\nCarex b,merged,Carex flacca"),
    ("Carex b", "Vignea a,merged,Carex flacca\nCarex b,synonym,Vignea a"),
    ("G", "Vignea a,synonym,G\nG,group\nG,complete\nCarex flacca,species,G"),
  )
  expect meant(["Vignea sp.", name], :old, "{closed_genus}\n{rows}")[0]
    == "Carex flacca,Vignea alba"
}

test "a group can be written in the usual ways" {
  expect meant([each("Carex", "Carex sp.", "carex SP", "Carex indet.")])
    == ["?,?,Carex flacca,Carex nigra"]
}

test "every ending makes a broad record, and both ways of writing spp. are plural" {
  ending = each("sp.", "sp", "spec.", "indet.", "indet", "spp.", "SPP")
  expect meant(["Carex nigra", "Carex {ending}"])[1] == "?,?,Carex flacca,Carex nigra"
  expect problems(["Carex {ending}"]).size == Int(ending == "spp." or ending == "SPP")
}

test "a repeated row is one record, unless it's narrowed differently" {
  expect meant(["Carex nigra", "carex  nigra"]).size == 1
  expect meant(["Festuca ovina,Festuca ovina", "Festuca ovina,Festuca filiformis"])
    == ["Festuca ovina", "Festuca filiformis"]
}

test "a record can be narrowed to several species, but never widened" {
  expect meant(["Carex sp.,Carex nigra; Carex glauca"]) == ["Carex flacca,Carex nigra"]
  expect meant(["Carex nigra,Carex"]) == ["Carex nigra"]
  expect problems(["Carex sp.,Carex nigra; Festuca ovina"])
    == [`2: "Carex sp." can't be "Festuca ovina", according to the table`]
}

test "narrowing a genus to another one doesn't pick the one species that they share" {
  vignea = "Vignea,group\nVignea nigra,synonym,Carex nigra"
  refusal = `2: "Vignea sp." is narrowed to "Carex", but the table doesn't say whether an unlisted `
    + "species could be in both: name the species that it could be, or rename the record"
  expect problems(["Vignea sp.,Carex"], vignea) == [refusal]

  // If either group has no unlisted members, that species is all that's left.
  closed = each("Vignea", "Carex")
  expect meant(["Vignea sp.,Carex"], :old, "{vignea}\n{closed},complete") == ["Carex nigra"]

  // And the table can say that they do share them.
  expect meant(["Vignea sp.,Carex"], :old, "{vignea}\nVignea,split,Carex")
    == ["?,?,Carex flacca,Carex nigra"]
}

test "every record that the table doesn't explain is reported" {
  expect problems(["Carex nigar", "Carex nigra sp.", ",Carex", "Carex,Poa", "Festuca alpina"]) == [
    `2: "Carex nigar" isn't in the table`,
    `3: "Carex nigra sp." isn't in the table`,
    "4: this row has no name",
    `5: "Carex" is narrowed to "Poa", which isn't in the table`,
    `6: "Festuca alpina" can't be any species that the table allows`,
  ]
}

test "spp. is never counted as one species" {
  refusal = `3: "Carex spp." could be any number of species: `
    + "write sp. to count it as one, or split it in the table"
  expect problems([each("Festuca ovina", "Carex sp."), "Carex spp."]) == [refusal]
  expect problems(["Carex nigra", "Carex spp."]).is_empty()
}

test "a row in the table only lets spp. through if it leads to species" {
  list = "name\nCarex spp.\n"
  rows = "{names_table}\nCarex spp.,split,Carex nigra\nCarex spp.,split,"
  expect read_survey(list, :old, taxonomy.read_table("{rows}Carex")) fails sheet.BadFile { .. }

  [record] = read_survey(list, :old, taxonomy.read_table("{rows}Carex flacca")).records
    else panic("the list has one row")
  expect record.species.size == 2 and not record.is_broad
}

const brambles = """
  Rubus a,species
  Rubus b,species
  Rubus sect. C,group
  Rubus f,split,Rubus a
  Rubus f,split,Rubus g
  Rubus g,split,Rubus b
  Rubus g,split,Rubus sect. C
  Rubus h,synonym,Rubus i
  Rubus i,merged,Rubus f
  Bramble,synonym,Rubus f
  Rubus j,synonym,Rubus sect. C
  """

test "a binomial whose parts lead to a group is refused in either list, even beside a part" {
  name = each("Rubus f", "Rubus g", "Rubus h", "Rubus i", "Rubus f,Rubus a; Rubus b")
  expect meant(["Rubus b", name], each(Era.all), brambles) fails sheet.BadFile {
    problems: [Problem { line: 3, .. }],
  }
}

test "a name split into a group is accepted with an ending, as one word, or as one species" {
  expect meant([each("Rubus f indet.", "Rubus h sp.", "Bramble")], :old, brambles)
    == ["?,?,Rubus a,Rubus b"]
  expect meant(["Rubus f,Rubus a"], :old, brambles) == ["Rubus a"]
  expect meant(["Rubus g"], :old, "{brambles}\nRubus sect. C,complete") == ["Rubus b"]

  // Neither of these is a name that was split and is out of use.
  expect meant(["Rubus j"], :old, brambles) == ["?,?"]
  expect meant(["Rubus sect. C"], :old, "{brambles}\nRubus sect. C,split,Rubus a")
    == ["?,?,Rubus a"]
}

// The proof that two stand-ins are enough starts from this.
test "only broad records could mean unlisted species, and those come in pairs" (seed: u64) {
  meadow = draw_meadow(seed, in_field: each(false, true))
  names = taxonomy.read_table(meadow.table.text())
  listed = meadow.table.names().size
  for era in Era.all {
    rows = if era is :old { meadow.before } else { meadow.after }
    for record in read_survey(list_text(rows), era, names, FieldRules(names)).records {
      for species in record.species.filter(species => species >= listed) {
        expect record.is_broad_for(species)
          and record.species.has(listed + ((species - listed) ^ 1))
      }
    }
  }
}

fn size_of_first(text: Str) -> Int {
  read_survey(text, :old, taxonomy.read_table(names_table)).records[0].species.size
}

test "the cell after could be is refused if it has a synonym or a group, under any title" {
  spill = each("carex  GLAUCA", "Carex", "Carex sp.")
  header = each("name;could be;notes", "name;could be;;notes")
  expect size_of_first("{header}\nCarex sp.;Carex nigra;{spill}\n") fails sheet.BadFile { .. }
}

test "the cell after could be is left alone if no name can have been lost to it" {
  note = each("", "near Carex flacca", "Carex nigra", "Festuca ovina", ";Carex flacca")
  expect size_of_first("name;could be;notes;more\nCarex sp.;Carex nigra;{note}\n") == 1
  expect size_of_first("name;could be;notes\nCarex sp.;;Carex flacca\n") == 4
  expect size_of_first("could be;name\nCarex nigra;Carex\n") == 1
  expect size_of_first("name,could be,notes\nCarex sp.,Carex nigra,Carex flacca\n") == 1
  expect size_of_first("name;could be;notes\nCarex sp.;\"Carex nigra; Carex flacca\";\n") == 2
}

test "two names without quotes are refused just if the second one matters" (
  seed: u64,
  which: u8,
  era: Era,
  is_repeat: Bool,
) {
  model = Model { table: draw_meadow(seed).table }
  names = taxonomy.read_table(model.table.text())
  all = model.table.names()
  name = all[Int(which) % all.size]
  row = ListRow { name, ending: if model.is_broad(name) { " indet." } else { "" } }
  for first in all {
    one = model.species_of(ListRow { ..row, could_be: [first] }, [row], era is :new) else continue
    start = "{row.written()};{first};"
    header = if is_repeat { "name;could be;notes\n{start}\n" } else { "name;could be;notes\n\n" }
    for second in all {
      both = model.species_of(ListRow { ..row, could_be: [first, second] }, [row], era is :new)
        else continue
      text = "{header}{start} {second}\n"
      if both == one {
        expect read_survey(text, era, names).records.map(record => record.species.size)
          == [both.size]
      } else {
        expect read_survey(text, era, names) fails sheet.BadFile {
          problems: [Problem { line: 3, .. }],
        }
      }
    }
  }
}

// ## Names as surveyors write them

// Lists each record's name and what it could mean, or else each problem.
fn in_field(rows: [Str], era: Era = :old, extra_rows: Str = "") -> List<Text> {
  names = taxonomy.read_table("{names_table}\n{extra_rows}")
  listed = read_survey("name,could be\n" + rows.join("\n"), era, names, FieldRules(names)) catch e {
    return e.problems.map(it => "{it.line}: {it.message}")
  }

  List.filled_by(listed.labels.size, at => {
    "{listed.labels[at].name} = {names.describe(listed.records[at].species).join(", ")}"
  })
}

fn is_refused(name: Str, extra_rows: Str = "") -> Bool {
  in_field([name], :old, extra_rows) is [only] and only.starts_with("2: ")
}

test "an authority is refused without the option, and in a could be cell" {
  expect problems(["Carex nigra L."]) == [`2: "Carex nigra L." isn't in the table`]
  expect is_refused("Carex sp.,Carex nigra L.")
}

test "a record is shown, and repeats are found, by its name without authorities" {
  expect in_field(["Carex glauca Scop.", "Carex glauca", "CAREX GLAUCA (L.) Murray"])
    == ["Carex glauca = Carex flacca"]
}

test "what's left of a name without its authorities is looked up as any other is" {
  expect is_refused(each("Carex L.", "Carex sp. A", "Carex sp. 1", "Carex nigra L. sp."))
  expect is_refused(each("Rubus f L.", "Rubus f L. spp."), brambles)
  expect in_field(["Rubus g L. indet."], :old, brambles)
    == ["Rubus g indet. = Rubus b, an unlisted species"]
}

test "a name whose marker or hybrid sign looks like an authority needs its own row" {
  name = each(
    "Carex nigra L.subsp.alba",
    "Carex nigra L.cf.flacca",
    "CAREX NIGRA SUBSP.ALBA",
    "CAREX NIGRA SSP.ALBA",
    "CAREX NIGRA VAR.ALBA",
    "CAREX NIGRA CF.FLACCA",
    "Carex nigra L.×flacca",
    "CAREX NIGRA X FLACCA",
    "Carex nigra var. alba×flacca",
  )
  expect is_refused(name)
  expect in_field([name], :old, "{name.lower_ascii()},synonym,Carex flacca")
    == ["{name} = Carex flacca"]
}

test "a reused name is refused with another authority, even as a repeat" {
  other = "Carex nigra {each("All.", "auct.", "auct. non L.")}"
  rows = "{other},synonym,Carex flacca"
  expect in_field(["Carex nigra", other], :old, rows)
    == ["Carex nigra = Carex nigra", "{other} = Carex flacca"]
  expect in_field(["Carex nigra", "Carex nigra L."], :old, rows) is [problem]
    and problem.starts_with(`3: "Carex nigra L." has a name that was reused`)
}

table Citation | text: Str {
  author       | "Reichard"
  authors      | "(Kovar.) Hook. f. & Sm."
  auct         | "auct"
  auctt        | "AUCTT."
  auct_non     | "auct.non Huds."
  sensu        | "sensu Reichard"
}

table Note | text: Str {
  illeg    | " nom. illeg."
  in_part  | " p.p."
  pro      | " pro parte"
  source   | " in Sm."
  emended  | " emend. Sm."
  first    | " sp. nov."
  work     | ", Sp. Pl. 1/2"
  unsure   | " (nom. nud.?)"
  denied   | ",non Huds."
}

fn is_reused_by(name: Str, row: Str) -> Bool {
  rows = "{name},merged,Carex nigra\n\"{row}\",synonym,Carex flacca"
  found = in_field(["{name} L."], :old, rows)
  if found == ["{name} = Carex nigra"] { return false }
  expect found is [problem] and problem.contains("has a name that was reused")
  true
}

test "a name was reused whatever notes follow its second use" (cited: Citation, notes: [Note?; 3]) {
  name = each("Carex alba", "Carex × Alba", "Carex alba subsp. minor", "Carex alba minor")
  note = notes.filter_map(note => note?.text).join("")
  expect is_reused_by(name, "{name} {cited.text}{note}")
}

test "a row that goes on to a marker or a hybrid sign isn't a second use" (
  cited: Citation?,
  note: Note?,
) {
  start = if cited is some(it) { "Carex alba {it.text}{note?.text else ""}" } else { "Carex alba" }
  rest = each(
    "sensu lato",
    "Sensu Lato Sm.",
    "agg.",
    "S.L.",
    "s.str.",
    "indet.",
    "subsp. minor Sm.",
    "VAR.MINOR",
    "cf. minor",
    "× minor",
    "x Minor L.",
    "X C. MINOR",
  )
  expect not is_reused_by("Carex alba", "{start} {rest}")
}

test "a former name keeps its genus in the new list, with an authority too" {
  rows = "Vignea,group\nVignea,complete\nVignea nigra,synonym,Carex nigra"
  expect in_field(["Vignea sp.", "Vignea nigra L."], :new, rows)[0] == "Vignea sp. = Carex nigra"
}

const fescues = "Festuca filiformis, Festuca ovina"

test "a wide sense is the old one in either list, and a strict one settles no split" {
  name = each("Festuca ovina", "Festuca vulgaris", "Festuca tenuis")
  rows = "Festuca vulgaris,synonym,Festuca ovina\nFestuca tenuis,merged,Festuca vulgaris"
  wide = "{name} {each("agg.", "S.L.")}"
  expect in_field([wide], each(Era.all), rows) == ["{wide} = {fescues}"]
  expect in_field(["{name} L. s.str."], :old, rows) == ["{name} s.str. = {fescues}"]
  expect in_field(["{name} S.STR."], :new, rows) == ["{name} S.STR. = Festuca ovina"]
}

test "a sense needs a species name, and a wide one needs a split" {
  expect is_refused(each("Carex s.str.", "Carex nigra agg.", "Festuca filiformis s.l."))
  expect is_refused("Rubus f {each("agg.", "s.str.")}", brambles)
  expect is_refused("Festuca ovina L. agg.", "Festuca ovina auct.,synonym,Festuca filiformis")
}

test "a former name keeps its genus in the sense that it's written in" {
  rows = "Vignea,group\nVignea,complete\nVignea ovina,synonym,Festuca ovina"
  expect in_field(["Vignea", "Vignea ovina agg."], :new, rows)[0] == "Vignea = {fescues}"
  expect in_field(["Vignea", "Vignea ovina s.str."], :new, rows)[0] == "Vignea = Festuca ovina"
}

test "a subspecies with no row means all that its species did" {
  name = "Festuca ovina {each("subsp.", "SSP.", "var.")} hirtula"
  expect in_field([name], each(Era.all)) == ["{name} = {fescues}"]
}

test "a subspecies' row is found under either spelling, but not as a variety" {
  rows = "Festuca ovina {each("subsp.", "ssp.")} tenuis,synonym,Festuca filiformis"
  name = "Festuca ovina {each("subsp.", "ssp.")} tenuis"
  expect in_field([name], each(Era.all), rows) == ["{name} = Festuca filiformis"]
  expect in_field(["Festuca ovina var. tenuis"], :old, rows)
    == ["Festuca ovina var. tenuis = {fescues}"]
}

test "a subspecies' row needs none for its species, and is refused as its own spelling is" {
  expect in_field(["Vignea a ssp. b"], :old, "Vignea a subsp. b,synonym,Carex nigra")
    == ["Vignea a ssp. b = Carex nigra"]
  expect is_refused("Rubus a ssp. b", "{brambles}\nRubus a subsp. b,synonym,Rubus f")
  expect is_refused("Carex nigra ssp. b L.", "Carex nigra subsp. b auct.,synonym,Carex flacca")
}

table Rank   | text: Str {
  subspecies | "subsp. "
  short      | "SSP. "
  variety    | "var. "
  unspaced   | "var."
  form       | "f. "
  unmarked   | ""
}

table Author | text: Str {
  unnamed    | ""
  plain      | " L."
  several    | " (L.) Hook.f. & X.C.Zhang"
}

// All these are one species, and the last only has a row with its authority.
const one_species: List<Text> = ["Festuca ovina", "Bromus × ovinus", "× Poa ovina", "Avena ovina"]
const its_synonyms = """
  Bromus × ovinus,synonym,Festuca ovina
  × Poa ovina,synonym,Bromus × ovinus
  Avena ovina Salisb.,synonym,Festuca ovina
  """

test "a subspecies that the table has in any spelling is never read as less than that row" (
  rank: Rank,
  authors: [Author; 2],
  note: Note?,
  era: Era,
) {
  row = "{each(one_species)}{authors[0].text} {rank.text}tenuis{authors[1].text}"
    + if note is some(it) { " Sm.{it.text}" } else { "" }
  name = "{each(one_species[..3])} {each("subsp.", "var.")} Tenuis"
  found = in_field([name], era, "{its_synonyms}\n\"{row}\",synonym,Carex nigra")
  expect found == ["{name} = Carex nigra"]
    or found is [problem] and problem.starts_with("2: \"{name}\" could be the table's \"{row}\"")
}

test "a row that's only like a subspecies' own leaves it as it was" {
  row = each(
    "Festuca ovina subsp. tenuis L.,merged,Festuca ovina",
    "Festuca ovina subsp. tenuis,synonym,Festuca filiformis",
    "Festuca ovina subsp. tenuis,synonym,Festuca alpina",
    "Festuca ovina subsp. tenuifolia,synonym,Carex nigra",
    "Festuca filiformis subsp. tenuis,synonym,Carex nigra",
    "Festuca a subsp. tenuis,synonym,Carex nigra\nFestuca a,merged,Festuca ovina",
    "Festuca ovina × tenuis,species",
    "Festuca ovina × rubra var. tenuis,species",
  )
  expect in_field(["Festuca ovina var. tenuis"], each(Era.all), row)
    == ["Festuca ovina var. tenuis = {fescues}"]
}

test "each row that a subspecies could be is named, unless it has its own" {
  rows = """
    Carex nigra subsp. a,merged,Carex nigra
    Carex nigra var. a,synonym,Carex flacca
    Carex nigra subsp. b,synonym,Carex flacca
    Carex nigra subsp. c var. b,species
    """
  expect in_field(["Carex nigra ssp. a"], :old, rows) == ["Carex nigra ssp. a = Carex nigra"]
  name = each("Carex nigra var. b", "Carex nigra L. var. b Sm.", "Carex nigra subsp. a var. b")
  expect in_field([name], :old, rows) is [problem]
    and problem.contains(`"Carex nigra subsp. b" or "Carex nigra subsp. c var. b"`)
}

test "a subspecies needs a species name and an epithet, and nothing more" {
  expect is_refused(each("Carex subsp. nigra", "Carex alba var. nigra", "Carex nigra subsp."))
  ending = each("L.", "1", "indet", "a?", "a/b", "a agg.", "a var. b", "cf. a")
  expect is_refused("Festuca ovina subsp. {ending}")
  expect is_refused("Festuca ovina agg. var. a")
}

test "a pair stands for one or more of all that its names mean in its list" {
  expect in_field(["Carex nigra L./glauca Scop."])
    == ["Carex nigra/glauca = Carex flacca, Carex nigra"]
  expect in_field(["Carex nigra / glauca,Carex nigra"]) == ["Carex nigra / glauca = Carex nigra"]

  three = "Festuca alpina/ovina/rubra"
  expect in_field([three], :old, "Festuca rubra,species") == ["{three} = {fescues}, Festuca rubra"]
  expect in_field([three], :new, "Festuca rubra,species")
    == ["{three} = Festuca ovina, Festuca rubra"]
}

test "a pair needs species names with one first word, and no marker" {
  rows = "Carex flacca var. a,merged,Carex flacca\nCarex muricata,group"
  second = each("", "alba", "muricata", "sp.", "Festuca ovina", "flacca?", "flacca s.str.")
  expect is_refused("Carex nigra/{second}", rows)
  expect is_refused(
    each("Carex flacca var. a/nigra", "Carex/Festuca", "Carex cf. nigra/flacca"),
    rows,
  )
}

test "each former name of a pair keeps its genus" {
  rows = "Vignea,group\nVignea,complete\nVignea a,synonym,Carex nigra\nVignea b,merged,Carex flacca"
  expect in_field(["Vignea", "Vignea a/b"], :new, rows)[0] == "Vignea = Carex flacca, Carex nigra"
}

test "a doubt could be the species or its genus, however it's written" {
  name = each("Carex cf. glauca", "CF. Carex glauca", "Carex glauca?", "Carex glauca ?")
  expect in_field([name]) == ["{name} = Carex flacca, Carex nigra, an unlisted species"]
}

test "the table has to explain both ways of reading a doubt" {
  expect in_field(["Festuca cf. ovina"])
    == [`2: "Festuca cf. ovina" could be "Festuca sp.", which isn't in the table`]
  expect in_field(["Festuca cf. alpina"], :old, "Festuca,group") == [
    `2: "Festuca cf. alpina" could be "Festuca alpina", which can't be any species that the table allows`,
  ]
  expect is_refused(each("Carex cf. alba", "cf. Carex", "Carex sp.?", "Carex cf.", "cf.", "?"))
}

test "a doubt has one marker, and no other rule" {
  rest = each("cf. ovina?", "ovina cf.", "cf. ovina agg.", "ovina s.str.?", "ovina var. a?")
  expect is_refused("Festuca {rest}", "Festuca,group")
}

test "a doubt only lets spp. through if it would both ways" {
  expect in_field(["Carex cf. nigra", "Carex spp."]) is [problem] and problem.starts_with("3: ")
  expect in_field(["Carex cf. nigra,Carex nigra; Carex flacca", "Carex spp."]).size == 2
}

test "a doubt uses the table's own rows for its genus, unless they'd hide a second species" {
  rows = "Carex hirta,species\nCarex sp.,split,Carex nigra\nCarex sp.,split,Carex hirta"
  expect in_field(["Carex cf. flacca", "Carex nigra", "Carex indet."], :old, rows)[0]
    == "Carex cf. flacca = Carex flacca, Carex hirta, Carex nigra"
  expect in_field(["Carex cf. flacca", "Carex glauca"], :old, rows) == [
    `2: "Carex cf. flacca" could be the same species as "Carex glauca", which "Carex sp." can't be `
      + "in the table: add that species to its rows, or rename the record",
  ]
}

test "a doubt is one species even if its genus was split into groups" {
  rows = "Vignea,split,Carex\nVignea,split,Festuca filiformis\nVignea nigra,synonym,Carex nigra"
  expect in_field(["Vignea cf. nigra"], each(Era.all), rows)
    == ["Vignea cf. nigra = Carex flacca, Carex nigra, Festuca filiformis, an unlisted species"]
}

const willows = "Salix,group\nSalix × smithiana,species\nSalix x rubens,species"

test "a hybrid's epithet can have a capital" {
  expect in_field(["Salix × Smithiana Willd.", "SALIX X RUBENS SCHRANK"], :old, willows)
    == ["Salix × Smithiana = Salix × smithiana", "SALIX X RUBENS = Salix x rubens"]
  expect in_field(["Salix × Smithiana var. alba"], :old, willows)
    == ["Salix × Smithiana var. alba = Salix × smithiana"]
  expect in_field(["Salix × Smithiana?"], :old, willows)
    == ["Salix × Smithiana? = Salix x rubens, Salix × smithiana, an unlisted species"]
}
