test "a name is qualified by an authority or by auct." {
  qualifier = each("L.", "auct.", "AUCT. non L.", "L. non Rchb.", "(L.) Soó")
  expect qualified_in("Orchis latifolia {qualifier}") == ["Orchis latifolia"]
  expect qualified_in("Poa annua{each("", " agg.", " sensu lato", " var. reptans")}").is_empty()
}

test "a citation ends where the name goes on" {
  expect qualified_in("Poa annua sensu stricto").is_empty()
  expect qualified_in("Poa annua L./supina Schrad.") == ["Poa annua/supina"]
  expect qualified_in("Poa annua L.?") == ["Poa annua?"]
  expect qualified_in("Poa annua L. in Sm. var. reptans Sm.")[0] == "Poa annua var. reptans"
  expect qualified_in("Poa annua auct. non L. s.str.") == ["Poa annua"]
  expect qualified_in("Bombus terrestris L. audax").has("Bombus terrestris audax")
}

test "a marker is only about the other use if it follows auct. or non" {
  expect qualified_in("Poa annua {each("auct.", "Auct.", "non L.")} s.str.") == ["Poa annua"]
  expect qualified_in("Poa annua {each("auct", "auctt.", "sensu Sm.")} s.str.")
    == ["Poa annua s.str."]
}
