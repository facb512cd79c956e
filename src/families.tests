import ./comparing { compare_lists, list_of }

// Returns the words that the warning lists.
fn warned(before: [Str], after: [Str], rows: [Str]) -> Text? {
  names = taxonomy.read_table("name,relation,target\n" + rows.join("\n"))
  compared = compare_lists(names, list_of(before), list_of(after))
  line = try warning(compared.before.survey, compared.after.survey, names)
  "{(try line.cut_last(':').1).trim()}"
}

test "a family is known by its modern name, in any case" {
  rows = [
    "POACEAE,group",
    "Gramineae,synonym,Poaceae",
    "Apidae,group",
    "Poales,group",
    "Oldaceae,synonym,Poales",
    "Briza media,species",
    "Briza poaceae,species",
  ]
  expect warned([each("Gramineae", "Apidae indet.")], ["Briza media"], rows) == "Briza"
  expect warned([each("Oldaceae", "Briza poaceae")], ["Briza media"], rows) is none
}

test "a species that only an old name links to a family has none" {
  rows = [
    "Orchidaceae,group",
    "Orchis,group,Orchidaceae",
    "Orchis morio,synonym,A m",
    "A m,species",
  ]
  expect warned(["Orchidaceae"], ["Orchis morio"], rows) == "A"
  expect warned(["Orchidaceae"], ["Orchis morio"], rows + ["A,group,Orchidaceae"]) is none
}

test "each first word is given once, in alphabetical order" {
  species = ["Isolepis a", "briza b", "Isoëtes c", "Briza d", "Carex e", "acer f"]
  rows = ["Poaceae,group"] + species.map(name => "{name},species")
  expect warned(["Poaceae"], species, rows.map(row => row[..]))
    == "acer, Briza, Carex, Isoëtes, Isolepis"
}

test "a hybrid sign isn't given without its genus" {
  rows = ["Poaceae,group", "× Festulolium loliaceum,species"]
  expect warned(["Poaceae"], ["× Festulolium loliaceum"], rows) == "× Festulolium"
}
