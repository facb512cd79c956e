import ./sheet

test "an authority is dropped after an epithet" {
  authority = each(
    "L.",
    "(L.) R.M.Bateman, Pridgeon & M.W.Chase",
    "(Hook. f.) Á.Löve ex van Steenis",
    "( L. ) Čelak.",
    "[ L. ]",
    "(Linnaeus, 1758)",
    "Smith et al., 1990",
    "A. de Vries & von Humboldt",
    "S.L.Welsh",
    "X.C.Zhang & X. Y. Li",
    "Kasp.",
    "Kovar. ex Kovar.",
  )
  name = each("Briza media", "Carex Goodenowii", "Mentha × piperita", "× Festulolium loliaceum")
  expect dropped_from("{name} {authority}") == name
}

test "all that says something about the plant is kept" {
  kept = each("agg.", "AGG.", "S.L.", "S.Str.", "Indet.", "Sp", "Auct.", "(Non L.)", "Sensu Smith")
  expect dropped_from("Poa annua L. {kept}") == "Poa annua {kept}"
  expect dropped_from("Poa annua L. AUCTT.") == "Poa annua AUCTT."
  expect dropped_from("Poa annua L.?") == "Poa annua?"
  expect dropped_from("Poa annua L. ?") == "Poa annua ?"
  expect dropped_from("Poa annua? L.") == "Poa annua?"
  expect dropped_from("Poa annua L./supina Schrad.") == "Poa annua/supina"
  expect dropped_from("Cf. Poa annua L.") == "Cf. Poa annua"
  expect dropped_from("Poa CF. Annua L.") == "Poa CF. Annua"
}

test "a marker isn't dropped with the authority that it touches" {
  name = "Festuca ovina {each("L.agg.", "(L.)s.l.", "L.,cf.", "(L.)non Smith", "Agg.;")}"
  expect dropped_from(name) == name
  expect dropped_from("Festuca ovina F.Bagg. & Cannon") == "Festuca ovina"
}

test "each of a hybrid's parents can have an authority" {
  expect dropped_from("Salix caprea L. X Cinerea L.") == "Salix caprea X Cinerea"
  expect dropped_from("Salix caprea L. × S. cinerea L.") == "Salix caprea × cinerea"
  expect dropped_from("Festuca rubra L. × Vulpia myuros Gmel.") == "Festuca rubra × Vulpia myuros"
  name = "Salix caprea {each("L.X Cinerea", "(X) Cinerea", "L.,X,Cinerea", "× V. Myuros")}"
  expect dropped_from(name) == name
}

test "a subspecies' epithet can have an authority too" {
  expect dropped_from("Poa annua L. Var. Reptans Hausskn.") == "Poa annua Var. Reptans"
  expect dropped_from("Bombus terrestris audax (Harris, 1776)") == "Bombus terrestris audax"
}

test "nothing is dropped unless it follows an epithet and begins with a capital" {
  name = each(
    "Carex L.",
    "Carex L. Smith",
    "× Festulolium Asch.",
    "Carex sp. A",
    "Carex sp A",
    "Carex sp. 1",
    "Carex flacca 1976",
    "Carex flacca de Vries",
    "Carex flacca (wet)",
    "Rubus sect. Corylifolii Lindl.",
    "Festuca ovina agg. L.",
    "",
  )
  expect dropped_from(name) == name
}

test "any text only ever loses characters, and never a ?, a / or a ×" (name: Text) {
  tidied = sheet.tidy(name)
  rest = dropped_from(tidied)
  expect rest.size <= tidied.size
  expect ["?", "/", "×"].all(mark => rest.count(mark) == tidied.count(mark))
}

table Author | text: Str {
  unnamed    | ""
  short      | "L."
  whole      | "Gaudin"
  bracketed  | "(L.) Sm."
  closed     | "(Huds.)"
  dated      | "Linnaeus, 1758"
  several    | "Sm. & Á.Löve,"
}

// The marker is kept however it's spaced, but only as a word of its own is an x a hybrid sign.
test "a subspecies, a doubt or another parent is never dropped" (
  first: Author,
  last: Author,
  spaces: [Bool; 3],
  in_capitals: Bool,
) {
  marker = each("subsp.", "ssp.", "Var.", "cf.", "×", " x ", " X ")
  epithet = each("alba", "Alba")
  gaps = spaces.map(is_spaced => if is_spaced { " " } else { "" })
  name = sheet.tidy("Poa annua {first.text}{gaps[0]}{marker}{gaps[1]}{epithet}{gaps[2]}{last.text}")
  rest = dropped_from(if in_capitals { name.upper_ascii() } else { name }).lower_ascii()
  expect rest.contains(marker.lower_ascii())

  // After "cf.", a capital may begin an authority. The doubt is what has to stay.
  expect marker == "cf." or rest.contains("alba")
}

test "just the authorities are dropped, whatever the case of the epithets" (
  first: Author,
  last: Author,
  is_capital: [Bool; 2],
) {
  genus = each("Poa", "× Poa", "X Poa", "Poa ×", "Poa x", "cf. Poa X", "Poa cf. ×")
  link = each("var.", "/", "×", "x", "subsp. ×", "/ ×")
  [epithet, second] = is_capital.map(it => if it { "Alba" } else { "alba" }) else return
  name = sheet.tidy("{genus} {epithet} {first.text} {link} {second} {last.text}")
  expect dropped_from(name) == "{genus} {epithet} {link} {second}"
}
