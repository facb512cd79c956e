// What no renaming, broad record, split, doubt or leaving out may do to the limits. Most of these
// run on generated lists, from the table's text on, and compare two runs that have to agree.
import random
import ./comparing { compare_lists, compare_meadow, list_of, names_of, species_within }
import ./limits { Span }
import ./meadows { ListRow, Table, TableRow, has_epithet, pick, write_in_field }
import ./model { Meadow, Model, draw_meadow }
import ./sheet
import ./taxonomy
import ./verdicts { Verdict }

const names_table = """
  name,relation,target
  Poaceae,group
  Gramineae,synonym,Poaceae
  Poa,group,Poaceae
  Poa annua,species
  Ochlopoa annua,synonym,Poa annua
  Poa humilis,species
  Poa subcaerulea,synonym,Poa humilis
  Poa pratensis,species
  Poa glabra,synonym,Poa pratensis
  Poa pratensis,split,Poa humilis
  Festuca,group,Poaceae
  Schedonorus,group,Poaceae
  Schedonorus pratensis,species
  Festuca pratensis,synonym,Schedonorus pratensis
  Bellis perennis,species
  Bellis hortensis,merged,Bellis perennis
  """

table Name  | text: Str               | synonym: Str        | is_exact: Bool | is_grass: Bool {
  grasses   | "Poaceae"               | "Gramineae"         | false          | true
  poa       | "Poa sp."               | "Poa"               | false          | true
  festuca   | "Festuca sp."           | "Festuca"           | false          | true
  annua     | "Poa annua"             | "Ochlopoa annua"    | true           | true
  humilis   | "Poa humilis"           | "Poa subcaerulea"   | true           | true
  pratensis | "Poa pratensis"         | "Poa glabra"        | false          | true
  fescue    | "Schedonorus pratensis" | "Festuca pratensis" | true           | true
  daisy     | "Bellis perennis"       | "Bellis hortensis"  | true           | false
}

fn limits_of(before: [Str], after: [Str], extra_rows: Str = "", in_field: Bool = false) -> Limits {
  names = taxonomy.read_table("{names_table}\n{extra_rows}")
  compare_lists(names, list_of(before), list_of(after), in_field).limits
}

fn texts(names: [Name]) -> List<Str> { names.map(name => name.text) }
fn synonyms(names: [Name]) -> List<Str> { names.map(name => name.synonym) }
fn span(least: Int, most: Int) -> Span { Span { least, most } }

test "renaming every species loses and gains nothing" (names: List<Name>) {
  exact = names.filter(name => name.is_exact)
  found = limits_of(synonyms(exact), texts(exact))
  expect found.lost == span(0, 0) and found.gained == span(0, 0)
}

test "no limit depends on which synonym is written, unless it keeps a genus wide" (
  before: List<Name>,
  after: List<Name>,
) {
  expect limits_of(synonyms(before).reversed(), texts(after))
    == limits_of(texts(without_needless_genus(before)), texts(after))
  expect limits_of(texts(before), synonyms(after) + texts(after))
    == limits_of(texts(before), texts(without_needless_genus(after)))
}

// Written as Festuca pratensis, the fescue accounts for Festuca sp.
fn without_needless_genus(list: [Name]) -> List<Name> {
  list.filter(name => name is not :festuca or not list.has(:fescue))
}

test "a broad record adds nothing to a list that has a member" (
  before: List<Name>,
  after: List<Name>,
) {
  expected = limits_of(texts(before), texts(after))
  if before.any(name => name.is_grass) {
    expect limits_of(texts(before) + ["Poaceae indet."], texts(after)) == expected
  }

  if after.any(name => name.is_grass) {
    expect limits_of(texts(before), texts(after) + ["Poaceae indet."]) == expected
  }
}

test "an sp. that the table leads to species is still a broad record" {
  rows = "Poa sp.,split,Poa annua\nPoa sp.,split,Poa humilis"
  found = limits_of(["Poa sp.", "Poa annua"], ["Poa annua"], rows)
  expect found.in_old == span(1, 1) and found.lost == span(0, 0)
}

test "a species that has left the genus doesn't account for it under its new name" {
  found = limits_of(["Festuca sp.", "Festuca pratensis"], ["Festuca sp.", "Schedonorus pratensis"])
  expect found.in_old == span(1, 1) and found.in_new == span(2, 2)
}

test "an old name that became an aggregate is still a member of its old genus" {
  rows = """
    Vulpia myuros agg.,group
    Vulpia bromoides,species,Vulpia myuros agg.
    Festuca myuros,synonym,Vulpia myuros agg.
    """
  expect limits_of(["Festuca sp.", "Festuca myuros"], [], rows).in_old == span(1, 1)
  expect limits_of(["Festuca sp."], ["Vulpia bromoides"], rows).lost == span(0, 1)
}

test "the same broad record in both lists needn't be the same species" {
  found = limits_of(["Schedonorus sp."], ["Schedonorus sp."])
  expect found.lost == span(0, 1) and found.gained == span(0, 1)
  expect limits_of(["Schedonorus sp."], ["Schedonorus sp."], "Schedonorus,complete").lost
    == span(0, 0)
}

test "a split stays ambiguous until the table settles it" {
  part = each("Poa pratensis", "Poa humilis")
  expect limits_of(["Poa pratensis"], [part]).survived == span(0, 1)
  expect limits_of(["Poa pratensis"], ["Poa humilis"], "Poa pratensis,absent").survived
    == span(1, 1)
}

// ## The same rules on drawn tables. These don't rely on the model's answers.

data Outcome { limits: Limits, old_verdicts: List<Verdict>, new_verdicts: List<Verdict> }

fn outcome_of(meadow: Meadow) -> Outcome {
  compared = compare_meadow(meadow)
  Outcome {
    limits: compared.limits,
    old_verdicts: compared.before.findings.map(finding => finding.verdict),
    new_verdicts: compared.after.findings.map(finding => finding.verdict),
  }
}

test "giving a species a new name between the surveys changes nothing" (seed: u64) {
  meadow = draw_meadow(seed)
  var renamed = copy meadow
  for edit row in renamed.table.rows {
    if row.name == "A a" { row.name = "Q q" }
  }

  renamed.table.rows.push(TableRow { name: "A a", relation: "synonym", target: "Q q" })
  renamed.table.rows.push(TableRow { name: "Q q", relation: "species", target: "A" })
  for edit row in renamed.after {
    if row.name == "A a" { row.name = "Q q" }
  }

  expect outcome_of(renamed) == outcome_of(meadow)
}

// A former name's synonym keeps its first word, which counts in the new list.
fn Table.synonym(self, name: Str) -> Text {
  if @says(name, "species") or @says(name, "group") { "Syn {name}" } else { "{name}-syn" }
}

test "writing synonyms for all the names in a list changes nothing" (seed: u64, is_new: Bool) {
  meadow = draw_meadow(seed)
  var renamed = copy meadow
  for name in meadow.table.names() {
    renamed.table.rows.push(TableRow {
      name: meadow.table.synonym(name),
      relation: "synonym",
      target: name,
    })
  }

  edit list = if is_new { renamed.after } else { renamed.before }
  for edit row in list { row.name = meadow.table.synonym(row.name) }
  expect outcome_of(renamed) == outcome_of(meadow)
}

test "the order of the table's rows changes nothing" (seed: u64) {
  meadow = draw_meadow(seed)
  var reversed = copy meadow
  reversed.table.rows.reverse()
  expect outcome_of(reversed) == outcome_of(meadow)
}

test "adding the genus of a listed species changes no limit" (seed: u64, is_new: Bool) {
  meadow = draw_meadow(seed)
  var longer = copy meadow
  edit list = if is_new { longer.after } else { longer.before }
  if list.any(row => row.name == "A a" or row.name == "A b") {
    list.push(ListRow { name: "A", ending: " sp." })
    expect outcome_of(longer).limits == outcome_of(meadow).limits
  }
}

test "a name accounts for the genus that it's written in" (seed: u64, is_new: Bool) {
  meadow = draw_meadow(seed)
  model = Model { table: meadow.table }
  names = meadow.table.names()
  for name in names {
    genus = name.cut(' ').0

    // "B s.l." may be wider than B, and an absent species can't be listed.
    if name == "B s.l." or not names.has(genus) or model.meaning(name, is_new).is_empty() {
      continue
    }

    member = ListRow { name, ending: if model.is_broad(name) { " indet." } else { "" } }
    both = [ListRow { name: genus, ending: " sp." }, member]
    expect outcome_of(meadow.with_list(both, is_new)).limits
      == outcome_of(meadow.with_list([member], is_new)).limits
  }
}

fn Meadow.with_list(self, rows: [ListRow], is_new: Bool) -> Meadow {
  if is_new { Meadow { ..self, after: rows } } else { Meadow { ..self, before: rows } }
}

// Once a test has added to its meaning, "A w" may be refused without an ending.
fn as_one(row: ListRow) -> ListRow {
  if row.written() == "A w" { ListRow { ..row, ending: " indet." } } else { row }
}

test "no row in the table can make an sp. add a species beside a member" (seed: u64, is_new: Bool) {
  name = "A {each("sp.", "SP", "spec.", "indet.", "indet")}"
  rows = each(
    ["species,"],
    ["species,A"],
    ["group,"],
    ["group,A"],
    ["synonym,A"],
    ["merged,A a"],
    ["split,A a", "split,B c"],
    ["split,A a", "split,B"],
  )
  var meadow = draw_meadow(seed)
  meadow.table.rows.retain(row => row.relation != "absent")
  for row in rows {
    (relation, target) = row.cut(',')
    meadow.table.rows.push(TableRow { name, relation, target: target else "" })
  }

  // A table that's refused misleads nobody, but only these rows may be.
  _ = names_of(meadow) catch _ {
    expect meadow.table.says(name, "species") or meadow.table.says(name, "group")
    return
  }

  // The new rows change what a drawn ending or a "could be" cell means, so those are left out.
  meadow.before =
    [ListRow { name: "A a" }] + meadow.before.map(row => as_one(ListRow { name: row.name }))
  meadow.after =
    [ListRow { name: "A a" }] + meadow.after.map(row => as_one(ListRow { name: row.name }))
  var longer = copy meadow
  edit list = if is_new { longer.after } else { longer.before }
  list.push(ListRow { name })
  expect outcome_of(longer).limits == outcome_of(meadow).limits
}

test "neither a broad record nor finding one part settles a split" (seed: u64) {
  var meadow = draw_meadow(seed)

  // The drawn broad records could mean either part, but never that species alone.
  for genus in ["A", "B"] {
    meadow.table.rows.push(TableRow { name: "{genus} p", relation: "species" })
    meadow.table.rows.push(TableRow { name: "{genus} other", relation: "species" })
    meadow.table.rows.push(TableRow { name: "S s", relation: "split", target: "{genus} p" })
  }

  // A larger group may leave an "spp." uncountable.
  meadow.before =
    [ListRow { name: "S s" }] + meadow.before.filter(row => row.ending != " spp.").map(as_one)
  meadow.after =
    [ListRow { name: "A p" }] + meadow.after.filter(row => row.ending != " spp.").map(as_one)
  found = outcome_of(meadow)
  expect found.old_verdicts[0] is :possible_match and found.new_verdicts[0] is :possible_match
  expect found.limits.lost.most > 0 and found.limits.gained.most > 0
  expect found.limits.survived.most > 0
}

test "a split binomial is refused, or could be all of its parts" (seed: u64, is_new: Bool) {
  drawn = draw_meadow(seed).table
  model = Model { table: drawn }
  for name in drawn.names().filter(name => model.is_split_binomial(ListRow { name })) {
    parts = model.meaning(name, is_new).keys().filter(species => not species.starts_with("?"))
    listed = parts.map(species => ListRow { name: species })
    meadow =
      Meadow { table: drawn, before: listed, after: listed }.with_list([ListRow { name }], is_new)
    found = outcome_of(meadow) catch sheet.BadFile(_) {
      expect model.species_of(ListRow { name }, [], is_new) is none
      continue
    }

    expect (if is_new { found.limits.lost } else { found.limits.gained }).least == 0
  }
}

// ## Names as surveyors write them

fn spans(found: Limits) -> List<Span> {
  [found.lost, found.gained, found.survived, found.in_old, found.in_new]
}

// Returns the list as it could be rewritten by hand, with each doubt settled one way or the other.
// A repeated row is one record, so it's only settled once.
fn rewritings(list: [Text]) -> List<List<Text>> {
  var found: List<List<Text>> = [[]]
  for name in Set.of(list) {
    ways: List<Text> = if name.strip_suffix("?") is some(species) {
      [species, "{species.cut(' ').0} sp."]
    } else {
      [name]
    }

    found = found.flat_map(start => ways.map(way => start + [way]))
  }

  found
}

// Whichever way a doubt is settled, its surveyor had that name for the species.
fn rewritten_surveys(list: [Text], era: taxonomy.Era, names: taxonomy.Taxonomy) -> List<Survey> {
  doubted = list.filter_map(name => names.find(try name.strip_suffix("?")))
  own = names.without_unused_synonyms(Set.of(doubted))
  rewritings(list).map(way => survey.read_survey(list_of(way), era, own))
}

// The doubted names are modern, since rewriting a former one would take it out of its genus.
test "a doubt is never hidden: the limits are the widest that rewriting it gives" (seed: u64) {
  var rng = random.new(seed), drawn = draw_meadow(seed).table
  drawn.rows.retain(row => row.relation != "absent")
  has_own_rows = each(false, true)
  if has_own_rows {
    for target in ["A b", "B c"] {
      drawn.rows.push(TableRow { name: "A sp.", relation: "split", target })
    }
  }

  names = taxonomy.read_table(drawn.text())
  choices: List<Text> = [
    "A a?", "A b?", "B c?", "B d?", "A a", "A b", "B c", "C e", "A", "B", "Faceae", "A agg.",
  ]
    .filter(name => names.find(name).map(id => names.meaning(id, :new).size) != 0)
    .map(name => "{name}")
  before = List.filled_by(rng.below(5), _ => choices[rng.below(choices.size)])
  after = List.filled_by(rng.below(4), _ => choices[rng.below(choices.size)])
  found = compare_lists(
    names,
    list_of(before),
    list_of(after),
    in_field: true,
  ) catch sheet.BadFile(bad) {
    expect has_own_rows
    expect bad.problems.all(problem => problem.message.contains(`which "A sp." can't be`))
    return
  }

  afters = rewritten_surveys(after, :new, names)
  ways = rewritten_surveys(before, :old, names).flat_map(old_way => {
    afters.map(new_way => spans(compare(old_way, new_way).limits))
  })

  for at, widest in spans(found.limits) {
    expect ways.map(way => way[at].least).min() == widest.least
    expect ways.map(way => way[at].most).max() == widest.most
  }
}

test "a pure renaming is no loss or gain, however its names are written" (list: List<Name>) {
  exact = list.filter(name => name.is_exact)
  forms = ["", " (L.) Smith", " s.str.", " L. var. alba Sm."]
  before = exact.flat_map(name => forms.map(form => name.synonym + form))
  form = each(forms)
  after = exact.map(name => name.text + form)
  found = limits_of(before, after, in_field: true)
  expect found.lost == span(0, 0) and found.gained == span(0, 0)
}

// Returns the limits and what each record could mean, or none if a list is refused.
fn Meadow.answer(self) -> (Limits, List<List<Text>>)? {
  names = names_of(self)
  compared = compare_meadow(self) catch sheet.BadFile(_) { return none }
  records = compared.before.survey.records + compared.after.survey.records
  (compared.limits, records.map(record => names.describe(record.species)))
}

test "if both lists name a species, a synonym of it that neither uses changes no limit" (
  seed: u64,
) {
  var rng = random.new(seed), meadow = draw_meadow(seed, in_field: true)
  model = Model { table: meadow.table }
  all = meadow.table.names()
  species = model.after_renamings(pick(edit rng, all.filter(name => not model.is_broad(name))))
  synonyms = all.filter(name => has_epithet(name) and model.after_renamings(name) == species)
  genus = pick(edit rng, all.filter(name => not name.has(' ')))
  for is_new in [false, true] {
    var added: List<ListRow> = [ListRow { name: pick(edit rng, synonyms) }]
    write_in_field(edit rng, edit added, synonyms)
    edit list = if is_new { meadow.after } else { meadow.before }
    list += added + [ListRow { name: genus, ending: " sp." }]
  }

  var fuller = copy meadow
  fuller.table.add("{genus} unused", "synonym", pick(edit rng, synonyms))
  fuller.table.add("{pick(edit rng, ["A", "B", "C"])} chained", "synonym", "{genus} unused")
  expect fuller.answer() == meadow.answer()
}

test "a hybrid sign before a genus changes nothing" (seed: u64, group_has_sign: Bool) {
  meadow = draw_meadow(seed, in_field: true)
  sign = each("× ", "x ")
  var signed = copy meadow
  for edit row in signed.table.rows {
    row.name = with_sign(row.name, sign, group_has_sign)
    row.target = with_sign(row.target, sign, group_has_sign)
  }

  for is_new in [false, true] {
    edit list = if is_new { signed.after } else { signed.before }
    for edit row in list {
      row.name = with_sign(row.name, sign, group_has_sign)
      row.could_be = row.could_be.map(name => with_sign(name, sign, group_has_sign))
    }
  }

  (limits, meanings) = meadow.answer() else panic("a drawn meadow is accepted")
  expected = meanings.map(names => {
    names.map(name => if name == "an unlisted species" { name } else { sign + name })
  })

  expect signed.answer() == (limits, expected)
}

fn with_sign(name: Str, sign: Str, group_has_sign: Bool) -> Text {
  if name.has(' ') or group_has_sign and name.size == 1 { sign + name } else { name }
}

// ## Leaving out

fn compared_without(excluded: Str, before: [Str], after: [Str]) -> Comparison {
  compare_lists(taxonomy.read_table(names_table), list_of(before), list_of(after), leave_out: [
    excluded,
  ])
}

test "leaving out a whole family is the same as deleting its rows" (
  before: List<Name>,
  after: List<Name>,
) {
  expect compared_without("Poaceae", texts(before), texts(after)).limits == limits_of(
    texts(before.filter(name => not name.is_grass)),
    texts(after.filter(name => not name.is_grass)),
  )
}

test "leaving out never makes a loss or a gain larger" (
  before: List<Name>,
  after: List<Name>,
  excluded: Name,
) {
  whole = spans(limits_of(texts(before), texts(after)))
  for at, less in spans(compared_without(excluded.synonym, texts(before), texts(after)).limits) {
    expect less.least <= whole[at].least and less.most <= whole[at].most
  }
}

test "a left-out member still accounts for a broad record, even an spp." {
  list = [each("Poaceae indet.", "Poaceae spp."), "Poa annua"]
  expect compared_without("Poa", list, []).limits.lost == span(0, 0)
  expect compared_without("Poa", [], list).limits.gained == span(0, 0)
}

test "a split name isn't a certain loss because its namesake is left out" {
  compared = compared_without("Poa pratensis", ["Poa pratensis"], ["Poa pratensis"])
  expect compared.limits.lost == span(0, 1) and compared.limits.survived == span(0, 0)
  expect compared.before.findings[0].verdict is :possible_match
  expect compared.after.findings[0].verdict is :left_out
}

test "a split name doesn't make a loss of a left-out record" {
  expect compared_without("Poa humilis", ["Poa pratensis", "Poa humilis"], []).limits.lost
    == span(0, 1)
}

test "a record that stays in is counted as usual if no left-out one could be the same" {
  expect compared_without("Poa annua", ["Poa sp."], []).limits.lost == span(1, 1)
}

fn Survey.without(self, excluded: Set<Species>) -> Survey {
  kept =
    List.filled_by(@records.size, at => at).filter(at => not excluded.has_all(@records[at].species))
  Survey { era: @era, labels: kept.map(at => @labels[at]), records: kept.map(at => @records[at]) }
}

// Returns each compared record's line and verdict, and the lines of the records that it names.
fn Side.lines(self, other: Side) -> List<(Int, Verdict, List<Int>, Int?)> {
  var lines = List<(Int, Verdict, List<Int>, Int?)>()
  for at, finding in @findings {
    if finding.verdict is :left_out { continue }
    counterparts = finding.counterparts.map(it => other.survey.labels[it].line)
    member = finding.accounted_by.map(it => @survey.labels[it].line)
    lines.push((@survey.labels[at].line, finding.verdict, counterparts, member))
  }

  lines
}

test "left-out records have no say unless one that stays in could be the same" (seed: u64) {
  meadow = draw_meadow(seed, in_field: true, leaves_out: true)
  found = compare_meadow(meadow)
  (before, after) = (found.before.survey, found.after.survey)
  excluded = species_within(meadow.leave_out, names_of(meadow))
  meanings = (before.records + after.records).map(record => record.species)
  left_out = meanings.filter(species => excluded.has_all(species))
  if meanings.any(it => not excluded.has_all(it) and left_out.any(other => it.has_any(other))) {
    return
  }

  expected = compare(before.without(excluded), after.without(excluded))
  expect found.limits == expected.limits
  expect found.before.lines(found.after) == expected.before.lines(expected.after)
  expect found.after.lines(found.before) == expected.after.lines(expected.before)
}
