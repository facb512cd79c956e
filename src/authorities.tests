import ./sheet

test "an authority is dropped after an epithet" {
  authority = each(
    "L.",
    "(L.) R.M.Bateman, Pridgeon & M.W.Chase",
    "(Hook. f.) Á.Löve ex van Steenis",
    "( L. ) Čelak.",
    "[ L. ]",
    "(Linnaeus, 1758)",
    "Smith et al., 1990",
    "A. de Vries & von Humboldt",
  )
  name = each("Briza media", "Carex Goodenowii", "Mentha × piperita", "× Festulolium loliaceum")
  expect dropped_from("{name} {authority}") == name
}

test "all that says something about the plant is kept" {
  kept = each("agg.", "AGG.", "S.L.", "S.Str.", "Indet.", "Sp", "Auct.", "(Non L.)", "Sensu Smith")
  expect dropped_from("Poa annua L. {kept}") == "Poa annua {kept}"
  expect dropped_from("Poa annua L.?") == "Poa annua?"
  expect dropped_from("Poa annua L. ?") == "Poa annua ?"
  expect dropped_from("Poa annua? L.") == "Poa annua?"
  expect dropped_from("Poa annua L./supina Schrad.") == "Poa annua/supina"
  expect dropped_from("Cf. Poa annua L.") == "Cf. Poa annua"
  expect dropped_from("Poa CF. Annua L.") == "Poa CF. Annua"
}

test "a marker isn't dropped with the authority that it touches" {
  name = "Festuca ovina {each("L.agg.", "(L.)s.l.", "L.,cf.", "(L.)non Smith", "Agg.;")}"
  expect dropped_from(name) == name
  expect dropped_from("Festuca ovina F.Bagg. & Cannon") == "Festuca ovina"
}

test "a subspecies' epithet can have an authority too" {
  expect dropped_from("Poa annua L. Var. Reptans Hausskn.") == "Poa annua Var. Reptans"
  expect dropped_from("Bombus terrestris audax (Harris, 1776)") == "Bombus terrestris audax"
}

test "nothing is dropped unless it follows an epithet and begins with a capital" {
  name = each(
    "Carex L.",
    "Carex L. Smith",
    "× Festulolium Asch.",
    "Carex sp. A",
    "Carex sp A",
    "Carex sp. 1",
    "Carex flacca 1976",
    "Carex flacca de Vries",
    "Carex flacca (wet)",
    "Rubus sect. Corylifolii Lindl.",
    "Festuca ovina agg. L.",
    "",
  )
  expect dropped_from(name) == name
}

test "a name is qualified by an authority or by auct." {
  qualifier = each("L.", "auct.", "AUCT. non L.", "L. non Rchb.", "(L.) Soó")
  expect qualified_in("Orchis latifolia {qualifier}") == "Orchis latifolia"
  expect qualified_in("Poa annua{each("", " agg.", " sensu lato", " var. reptans")}") is none
}

test "any text only ever loses characters, and never a ? or a /" (name: Text) {
  tidied = sheet.tidy(name)
  rest = dropped_from(tidied)
  expect rest.size <= tidied.size
  expect rest.count("?") == tidied.count("?") and rest.count("/") == tidied.count("/")
}
