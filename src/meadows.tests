// Draws tables of names, and species lists, for tests. They have so few names that the changes
// chain and overlap in every way. The program has to accept each table from `draw_table`.
import random { Rng }

pub data TableRow { name: Text, relation: Text, target: Text = "" }

pub data Table { rows: List<TableRow> }

pub fn Table.text(self) -> Text {
  "name,relation,target\n" + @rows.map(row => "{row.name},{row.relation},{row.target}\n").join("")
}

pub fn Table.names(self) -> List<Text> { Set.of(@rows.map(row => row.name)).keys() }

pub fn Table.says(self, name: Str, relation: Str) -> Bool {
  @rows.any(row => row.name == name and row.relation == relation)
}

// How a surveyor qualified a name. A pair has its second name.
pub type Form =
  | plain
  | wide(marker: Text)
  | strict
  | subspecies(marker: Text)
  | pair(Text)
  | doubt(Mark)

pub type Mark = before_genus | before_epithet | question

// `ending` is empty, or a word such as " sp." that follows a group's name.
pub data ListRow {
  name: Text,
  ending: Text = "",
  could_be: List<Text> = [],
  form: Form = :plain,
  authority: Text = "",
}

pub fn ListRow.written(self) -> Text { @written_with("") }

fn ListRow.written_with(self, authority: Str) -> Text {
  name = @name + authority
  match @form {
    :plain => name + @ending
    :wide(marker) => "{name} {marker}"
    :strict => "{name} s.str."
    :subspecies(marker) => "{name} {marker} alba{authority}"
    :pair(second) => "{name}/{second.cut_last(' ').1 else second}{authority}"
    :doubt(:before_genus) => "cf. {name}"
    :doubt(:before_epithet) => {
      (genus, epithet) = @name.cut_last(' ')
      "{genus} cf. {epithet else ""}{authority}"
    }
    :doubt(:question) => "{name}?"
  }
}

pub fn list_text(rows: [ListRow]) -> Text {
  "name,could be\n"
    + rows.map(row => "{row.written_with(row.authority)},{row.could_be.join("; ")}\n").join("")
}

// The genus C is a former name, or isn't in the table. "A w" is a binomial that now leads to a
// group. The rows may put B inside "B s.l.", and never put A inside "A agg.".
const modern_species: List<Text> = ["A a", "A b", "B c", "B d", "C e"]
const modern_groups: List<Text> = ["Faceae", "B s.l.", "Gidae", "A", "B", "A agg."]
const former_species: List<Text> = ["A v", "B y", "C z"]
const former_groups: List<Text> = ["C", "Z", "A w"]

fn one_in(edit rng: Rng, odds: Int) -> Bool { rng.below(odds) == 0 }

pub fn pick(edit rng: Rng, names: [Text]) -> Text { names[rng.below(names.size)] }

pub fn draw_table(edit rng: Rng) -> Table {
  var table = Table { rows: [] }, narrow = copy modern_species, broad = copy modern_groups
  for name in former_species {
    if one_in(edit rng, 4) { continue }
    table.add_former(edit rng, name, narrow, narrow)
    narrow.push(name)
  }

  // Its ending makes this name broad, though it leads only to species.
  if one_in(edit rng, 3) { table.add_former(edit rng, "B spec.", narrow, narrow) }

  for name in former_groups {
    if one_in(edit rng, 3) { continue }
    table.add_former(edit rng, name, broad, broad + narrow)
    broad.push(name)
  }

  for name in modern_species {
    table.add_modern(edit rng, name, "species", modern_groups, narrow)
    if one_in(edit rng, 8) {
      table.add(table.alias(edit rng, name, ["synonym"]), "absent")
    }
  }

  for at, name in modern_groups {
    table.add_modern(edit rng, name, "group", modern_groups[..at], broad + narrow)
    if one_in(edit rng, 3) {
      table.add(table.alias(edit rng, name, ["synonym"]), "complete")
    }
  }

  rng.shuffle(edit table.rows)
  table
}

// Draws groups that are nested in any order. The rows have no loop, but with the groups' first
// words they may.
pub fn draw_classification(edit rng: Rng) -> Table {
  var table = Table { rows: [] }, groups: List<Text> = ["A", "A x", "A y", "B", "B x", "C x"]
  rng.shuffle(edit groups)
  table.add_former(edit rng, "C", groups, groups)
  for at, name in groups {
    table.add_modern(edit rng, name, "group", groups[..at], groups)
  }

  rng.shuffle(edit table.rows)
  table
}

pub fn Table.add(edit self, name: Str, relation: Str, target: Str = "") {
  @rows.push(TableRow { name, relation, target })
}

// The name becomes one of `targets`, or is split into one of them and some of `other_parts`.
fn Table.add_former(edit self, edit rng: Rng, name: Str, targets: [Text], other_parts: [Text]) {
  relation = pick(edit rng, ["synonym", "merged", "split"])
  target = pick(edit rng, targets)
  @add(name, relation, target)
  if relation != "split" { return }
  for _ in 0..=rng.below(2) {
    @add(name, "split", pick(edit rng, other_parts.filter(other => other != target)))
  }
}

// The name is put in up to two of `groups`, and may have been split into one of `parts` and itself.
fn Table.add_modern(
  edit self,
  edit rng: Rng,
  name: Str,
  relation: Str,
  groups: [Text],
  parts: [Text],
) {
  for _ in 0..=rng.below(2) {
    if groups.is_empty() or one_in(edit rng, 2) {
      @add(name, relation)
    } else {
      group = pick(edit rng, groups)
      @add(name, relation, @alias(edit rng, group, ["synonym", "merged"]))
    }
  }

  if one_in(edit rng, 5) {
    @add(name, "split", pick(edit rng, parts.filter(other => other != name)))
    if one_in(edit rng, 2) { @add(name, "split", name) }
  }
}

// Returns the name, or one that became it by those relations.
pub fn Table.alias(self, edit rng: Rng, name: Str, relations: [Str]) -> Text {
  earlier = @rows.filter(row => relations.has(row.relation) and row.target == name)
  if earlier.is_empty() or one_in(edit rng, 2) { return name }
  former = pick(edit rng, earlier.map(row => row.name))
  @alias(edit rng, former, relations)
}

pub fn draw_names(edit rng: Rng, table: Table) -> List<Text> {
  List.filled_by(1 + rng.below(3), _ => pick(edit rng, table.names()))
}

// A row may repeat another, or be one that has to be refused.
pub fn draw_list(edit rng: Rng, table: Table, in_field: Bool = false) -> List<ListRow> {
  names = table.names()
  var rows = List<ListRow>()
  for _ in 0..rng.below(7) {
    var row = ListRow { name: pick(edit rng, names) }
    if one_in(edit rng, 20) { row.name = "A unknown" }
    if one_in(edit rng, if row.name.has(' ') and row.name != "A w" { 20 } else { 2 }) {
      row.ending = pick(edit rng, [" sp.", " indet.", " spp."])
    }

    while one_in(edit rng, 4) { row.could_be.push(pick(edit rng, names)) }
    rows.push(row)
  }

  if in_field {
    write_in_field(edit rng, edit rows, names.filter(name => has_epithet(name)))
  }

  rows
}

pub fn has_epithet(name: Str) -> Bool { name.has(' ') and not name.has('.') }

pub fn write_in_field(edit rng: Rng, edit rows: List<ListRow>, binomials: [Text]) {
  authority = pick(edit rng, ["", " L.", " (L.) Sm. & Á.Löve"])
  for edit row in rows {
    if one_in(edit rng, 3) {
      row = ListRow { ..row, name: pick(edit rng, binomials), ending: "" }
    }

    if not has_epithet(row.name) { continue }
    row.authority = authority
    if row.ending != "" { continue }
    row.form = match rng.below(9) {
      0 => :wide(pick(edit rng, ["agg.", "S.L."]))
      1 => :strict
      2 => :subspecies(pick(edit rng, ["subsp.", "ssp.", "var."]))
      3 => :pair(pick(edit rng, binomials.filter(name => name[0] == row.name[0])))
      4..=7 => :doubt(Mark.all[rng.below(3)])
      else => :plain
    }
  }
}
