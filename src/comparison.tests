// The spec's three rules, tried on generated lists from the table's text through to the limits.
import ./limits { Span }
import ./taxonomy

const names_table = """
  name,relation,target
  Poaceae,group
  Gramineae,synonym,Poaceae
  Poa,group,Poaceae
  Poa annua,species
  Ochlopoa annua,synonym,Poa annua
  Poa humilis,species
  Poa subcaerulea,synonym,Poa humilis
  Poa pratensis,species
  Poa glabra,synonym,Poa pratensis
  Poa pratensis,split,Poa humilis
  Festuca,group,Poaceae
  Schedonorus,group,Poaceae
  Schedonorus pratensis,species
  Festuca pratensis,synonym,Schedonorus pratensis
  Bellis perennis,species
  Bellis hortensis,merged,Bellis perennis
  """

table Name  | text: Str               | synonym: Str        | is_exact: Bool | is_grass: Bool {
  grasses   | "Poaceae"               | "Gramineae"         | false          | true
  poa       | "Poa sp."               | "Poa"               | false          | true
  festuca   | "Festuca sp."           | "Festuca"           | false          | true
  annua     | "Poa annua"             | "Ochlopoa annua"    | true           | true
  humilis   | "Poa humilis"           | "Poa subcaerulea"   | true           | true
  pratensis | "Poa pratensis"         | "Poa glabra"        | false          | true
  fescue    | "Schedonorus pratensis" | "Festuca pratensis" | true           | true
  daisy     | "Bellis perennis"       | "Bellis hortensis"  | true           | false
}

fn limits_of(before: [Str], after: [Str], extra_row: Str = "") -> Limits {
  names = taxonomy.read_table("{names_table}\n{extra_row}")
  compare(
    survey.read_survey("name\n" + before.join("\n"), :old, names),
    survey.read_survey("name\n" + after.join("\n"), :new, names),
  ).limits
}

fn texts(names: [Name]) -> List<Str> { names.map(name => name.text) }
fn synonyms(names: [Name]) -> List<Str> { names.map(name => name.synonym) }
fn span(least: Int, most: Int) -> Span { Span { least, most } }

test "renaming every species loses and gains nothing" (names: List<Name>) {
  exact = names.filter(name => name.is_exact)
  found = limits_of(synonyms(exact), texts(exact))
  expect found.lost == span(0, 0) and found.gained == span(0, 0)
}

test "no limit depends on which synonym is written, or where" (
  before: List<Name>,
  after: List<Name>,
) {
  expected = limits_of(texts(before), texts(after))
  expect limits_of(synonyms(before).reversed(), texts(after)) == expected
  expect limits_of(texts(before), synonyms(after) + texts(after)) == expected
}

test "a broad record adds nothing to a list that has a member" (
  before: List<Name>,
  after: List<Name>,
) {
  expected = limits_of(texts(before), texts(after))
  if before.any(name => name.is_grass) {
    expect limits_of(texts(before) + ["Poaceae indet."], texts(after)) == expected
  }

  if after.any(name => name.is_grass) {
    expect limits_of(texts(before), texts(after) + ["Poaceae indet."]) == expected
  }
}

test "a member that has since left the genus accounts for it only in the old survey" {
  found = limits_of(["Festuca sp.", "Festuca pratensis"], ["Festuca sp.", "Schedonorus pratensis"])
  expect found.in_old == span(1, 1) and found.in_new == span(2, 2)
}

test "the same broad record in both lists needn't be the same species" {
  found = limits_of(["Schedonorus sp."], ["Schedonorus sp."])
  expect found.lost == span(0, 1) and found.gained == span(0, 1)
  expect limits_of(["Schedonorus sp."], ["Schedonorus sp."], "Schedonorus,complete").lost
    == span(0, 0)
}

test "a split stays ambiguous until the table settles it" {
  part = each("Poa pratensis", "Poa humilis")
  expect limits_of(["Poa pratensis"], [part]).survived == span(0, 1)
  expect limits_of(["Poa pratensis"], ["Poa humilis"], "Poa pratensis,absent").survived
    == span(1, 1)
}
