// A slow model of the whole program, written from README.md and NOTES.md. It works on names and
// rows as they're written, and shares no code with the program.
import random { Rng }
import ./meadows { ListRow, Table, draw_list, draw_names, draw_table }

// The program has this many stand-ins for the unlisted members of each group.
const usual_stand_ins = 2

// The model can have any number of stand-ins. Their names begin with a question mark.
pub data Model { table: Table, stand_ins: Int = usual_stand_ins }

fn Model.is_modern(self, name: Str) -> Bool {
  @table.says(name, "species") or @table.says(name, "group")
}

fn Model.targets(self, name: Str, relations: [Str]) -> List<Text> {
  @table.rows.filter(row => row.name == name and relations.has(row.relation)).map(row => row.target)
}

fn Model.current(self, name: Str) -> Text {
  if @targets(name, ["synonym", "merged"]) is [next, ..] { @current(next) } else { name }
}

pub fn Model.is_broad(self, name: Str) -> Bool {
  if @is_modern(name) { return @table.says(name, "group") }
  name.ends_with(" spec.")
    or @targets(name, ["synonym", "merged", "split"]).any(target => @is_broad(target))
}

fn Model.is_marked(self, name: Str, relation: Str) -> Bool {
  @table.rows.any(row => row.relation == relation and @current(row.name) == name)
}

// Returns the names that a row or their first word puts directly in the group.
fn Model.members(self, group: Str) -> List<Text> {
  if not @is_broad(group) { return [] }
  @table.names().filter(name => {
    @targets(name, ["species", "group"]).any(target => @current(target) == group)
      or (@current(name.cut(' ').0) == group and not @is_within_by_rows(group, name))
  })
}

pub fn Model.is_within_by_rows(self, inner: Str, outer: Str) -> Bool {
  inner == outer
    or @targets(inner, ["group"])
      .any(target => target != "" and @is_within_by_rows(@current(target), outer))
}

pub fn Model.has_loop(self) -> Bool {
  @table.names().any(group => {
    var inside: Covered = Set()
    for member in @members(group).filter(name => @is_modern(name)) {
      @cover(member, true, [], edit inside)
    }

    inside.has((group, true))
  })
}

// The names that have been reached, each with whether that was in its modern sense.
type Covered = Set<(Text, Bool)>

// A name in the sense of the new list or of the old one.
pub data Usage { name: Text, is_new: Bool }

// What the name is another name for, or else itself.
pub fn Model.after_renamings(self, name: Str) -> Text {
  if @targets(name, ["synonym"]) is [next, ..] { @after_renamings(next) } else { name }
}

// Whether it's a synonym that the list doesn't use, of a species that it names.
fn Model.is_passed_over(self, name: Str, recorded: [Usage]) -> Bool {
  @table.says(name, "synonym")
    and not @is_broad(@after_renamings(name))
    and recorded.all(usage => usage.name != name)
    and recorded.any(usage => @after_renamings(usage.name) == @after_renamings(name))
}

// `recorded` has the list's names, which stay in their genus even in its modern sense.
fn Model.cover(self, name: Str, is_modern_sense: Bool, recorded: [Usage], edit covered: Covered) {
  if not covered.add((name, is_modern_sense)) { return }
  for member in @members(name) {
    if @is_passed_over(member, recorded) { continue }
    if @is_modern(member) or not is_modern_sense {
      @cover(member, is_modern_sense, recorded, edit covered)
    } else {
      for usage in recorded.filter(usage => usage.name == member) {
        @cover(member, usage.is_new and @is_modern(@current(member)), recorded, edit covered)
      }
    }
  }

  for target in @targets(name, ["synonym", "merged"]) {
    @cover(target, is_modern_sense, recorded, edit covered)
  }

  if is_modern_sense { return }
  for piece in @targets(name, ["split"]) { @cover(piece, false, recorded, edit covered) }
}

pub fn Model.meaning(self, name: Str, is_new: Bool, recorded: [Usage] = []) -> Set<Text> {
  var covered: Covered = Set(), species = Set<Text>()
  @cover(name, is_new and @is_modern(@current(name)), recorded, edit covered)
  for (one, _) in covered {
    if @table.says(one, "species") and not @is_marked(one, "absent") { species.add(one) }
    if @table.says(one, "group") and not @is_marked(one, "complete") {
      species.extend(List.filled_by(@stand_ins, at => "?{one} {at}"))
    }
  }

  species
}

fn Model.is_species_name(self, name: Str) -> Bool {
  @table.names().has(name) and not @is_broad(name)
}

// Whether the name can take its ending or its form.
fn Model.is_well_formed(self, row: ListRow) -> Bool {
  match row.form {
    :plain => row.ending == "" or @is_broad(row.name)
    :wide(_) => @is_species_name(row.name) and @table.says(@current(row.name), "split")
    :strict | :subspecies(_) => @is_species_name(row.name)
    :pair(second) => @is_species_name(row.name) and @is_species_name(second)
    :doubt(_) => @is_species_name(row.name) and @is_broad(row.name.cut(' ').0)
  }
}

// Returns the names that the row is made of. A doubt's are its two ways.
fn usages(row: ListRow, is_new: Bool) -> List<Usage> {
  own = Usage { name: row.name, is_new }
  match row.form {
    :plain | :strict => [own]
    :wide(_) | :subspecies(_) => [Usage { ..own, is_new: false }]
    :pair(second) => [own, Usage { name: second, is_new }]
    :doubt(_) => [own, Usage { name: row.name.cut(' ').0, is_new }]
  }
}

fn Model.meanings(self, row: ListRow, list: [ListRow], is_new: Bool) -> List<Set<Text>> {
  recorded = list.filter(other => @is_well_formed(other)).flat_map(other => usages(other, is_new))
  usages(row, is_new).map(usage => @meaning(usage.name, usage.is_new, recorded))
}

// Whether it's written as a species would be, and stands for a name that was split and is out of
// use.
pub fn Model.is_split_binomial(self, row: ListRow) -> Bool {
  current = @current(row.name)
  row.name.has(' ')
    and row.ending == ""
    and not row.name.ends_with(" spec.")
    and @table.says(current, "split")
    and not @is_modern(current)
}

// Returns what the row could mean in that list, or none if it has to be refused.
pub fn Model.species_of(self, row: ListRow, list: [ListRow], is_new: Bool) -> Set<Text>? {
  species = try @possible_species(row, list, is_new)
  has_group = @targets(@current(row.name), ["split"]).any(piece => @is_broad(piece))
  if @is_split_binomial(row) and has_group and species.size > 1 { none } else { species }
}

fn Model.possible_species(self, row: ListRow, list: [ListRow], is_new: Bool) -> Set<Text>? {
  meanings = @meanings(row, list, is_new)
  meaning = Set.of(meanings.flat_map(each => each.keys()))
  if meaning.is_empty() or not @is_well_formed(row) { return none }
  if row.form is :doubt(_) and meanings.any(way => way.is_empty()) { return none }
  if row.could_be.is_empty() { return meaning }
  choices = row.could_be.map(name => @meaning(name, true).intersection(meaning))
  if choices.any(choice => choice.is_empty()) { return none }
  for at, name in row.could_be {
    if is_open(meaning) and is_open(@meaning(name, true)) and not is_open(choices[at]) {
      return none
    }
  }

  Set.of(choices.flat_map(choice => choice.keys()))
}

fn is_open(species: Set<Text>) -> Bool { species.any(one => one.starts_with("?")) }

// One way of reading a record. Only a doubtful one has two.
pub data Way { species: Set<Text>, is_broad: Bool }

pub data ModelRecord {
  line: Int,
  row: ListRow,
  species: Set<Text>,
  is_broad: Bool,
  ways: List<Way>,
}

// Returns a record for each row that the table explains, unless it repeats an earlier one.
pub fn Model.records(self, rows: [ListRow], is_new: Bool) -> List<ModelRecord> {
  var records = List<ModelRecord>()
  for at, row in rows {
    if rows[..at].has(row) { continue }
    species = @species_of(row, rows, is_new) else continue
    var ways: List<Way> = [Way { species, is_broad: @is_broad(row.name) }]
    if row.form is :doubt(_) and @meanings(row, rows, is_new) is [named, genus] {
      ways = [
        Way { species: named.intersection(species), is_broad: false },
        Way { species: genus.intersection(species), is_broad: true },
      ]
      ways.retain(way => not way.species.is_empty())
    }

    records.push(ModelRecord {
      line: at + 2,
      row,
      species,
      is_broad: ways.any(way => way.is_broad),
      ways,
    })
  }

  records
}

// Whether it's an "spp." that could add any number of species.
pub fn ModelRecord.is_uncountable(self, records: [ModelRecord]) -> Bool {
  @row.ending == " spp." and @species.size > 1 and not records.any(other => {
    other.ways.all(
      way => @species.has_all(way.species) and (not way.is_broad or way.species != @species)
    )
  })
}

// Returns the readings of every way of reading each of the records.
pub fn readings(records: [ModelRecord]) -> List<Set<Text>> {
  var lists: List<List<Way>> = [[]]
  for record in records {
    lists = lists.flat_map(list => record.ways.map(way => list + [way]))
  }

  distinct = Set.of(lists.flat_map(list => readings_of(list)).map(seen => seen.keys().sorted()))
  distinct.map(seen => Set.of(seen))
}

// Each named record stands for some of its species. Then each broad record that has no member yet
// stands for one, which is only kept if some record would have no member without it.
fn readings_of(records: [Way]) -> List<Set<Text>> {
  var found: List<Set<Text>> = [Set()]
  named = Set.of(records.filter(it => not it.is_broad).flat_map(it => it.species.keys()))
  for species in named {
    found.append(found.map(seen => seen.union(Set.of([species]))))
  }

  for record in records.filter(it => it.is_broad) {
    found = found.flat_map(seen => {
      if seen.has_any(record.species) { return [seen] }
      record.species.difference(named).map(species => seen.union(Set.of([species])))
    })
  }

  found.filter(seen => {
    meets_all(records, seen) and seen.all(species => {
      named.has(species) or not meets_all(records, seen.filter(other => other != species))
    })
  })
}

fn meets_all(records: [Way], seen: Set<Text>) -> Bool {
  records.all(record => record.species.has_any(seen))
}

// Three files that the program has to accept, with --field-names if they're `in_field`, and with
// --leave-out for each name in `leave_out`.
pub data Meadow {
  table: Table,
  before: List<ListRow>,
  after: List<ListRow>,
  in_field: Bool = false,
  leave_out: List<Text> = [],
}

pub fn draw_meadow(seed: u64, in_field: Bool = false, leaves_out: Bool = false) -> Meadow {
  var rng = random.new(seed)
  model = Model { table: draw_table(edit rng) }
  before = model.draw_valid_list(edit rng, false, in_field)
  after = model.draw_valid_list(edit rng, true, in_field)
  leave_out = if leaves_out { draw_names(edit rng, model.table) } else { List<Text>() }
  Meadow { table: model.table, before, after, in_field, leave_out }
}

fn Model.is_left_out(self, record: ModelRecord, leave_out: [Text]) -> Bool {
  record.species.all(species => leave_out.any(name => @meaning(name, true).has(species)))
}

// Returns each reading of a list, with the part of it that's counted.
fn Meadow.counted_readings(self, model: Model, is_new: Bool) -> List<(Set<Text>, Set<Text>)> {
  records = model.records(if is_new { @after } else { @before }, is_new)
  left_out = records.filter(record => model.is_left_out(record, @leave_out))
  readings(records).map(seen => {
    (seen, seen.filter(species => not left_out.any(record => record.species.has(species))))
  })
}

fn Model.draw_valid_list(self, edit rng: Rng, is_new: Bool, in_field: Bool) -> List<ListRow> {
  var rows = draw_list(edit rng, @table, in_field)
  loop {
    // Leaving out one row can narrow another, or leave an "spp." with nothing to account for it.
    records = @records(rows, is_new)
    refused = rows.first_where(row => @species_of(row, rows, is_new) is none)
      else records.first_where(record => record.is_uncountable(records))?.row
      else return rows
    rows = rows.filter(row => row != refused)
  }
}

// Returns the limits as the report words them, from every pair of readings: lost, gained, survived,
// in the old survey and in the new one.
pub fn Meadow.limits(self, stand_ins: Int = usual_stand_ins) -> List<Text> {
  model = Model { table: @table, stand_ins }
  afters = @counted_readings(model, is_new: true)
  counts = @counted_readings(model, is_new: false).flat_map(((all_before, before)) => {
    afters.map(((all_after, after)) => {
      lost = before.count(species => not all_after.has(species))
      gained = after.count(species => not all_before.has(species))
      [lost, gained, before.count(species => after.has(species)), before.size, after.size]
    })
  })

  List.filled_by(5, at => {
    values = counts.map(five => five[at]).sorted()
    (least, most) = (values[0], values[values.size - 1])
    if least == most { "exactly {least}" } else { "{least} to {most}" }
  })
}

fn Model.is_family(self, name: Str) -> Bool {
  modern = @current(name)
  @table.says(modern, "group") and (modern.ends_with("aceae") or modern.ends_with("idae"))
}

// Returns all that a run which isn't refused prints on standard error.
pub fn Meadow.warning(self) -> Text {
  model = Model { table: @table }
  records = model.records(@before, false) + model.records(@after, true)
  if not records.any(record => model.is_family(record.row.name)) { return "" }
  in_families =
    @table.names().filter(name => model.is_family(name)).map(name => model.meaning(name, true))
  words = records
    .flat_map(record => record.species.keys())
    .filter(species => not in_families.any(family => family.has(species)))
    .map(species => "{species.trim_prefix("?").cut(' ').0}")
  if words.is_empty() { return "" }
  "warning: the table gives these no family, so they're taken to be outside every family: "
    + "{Set.of(words).keys().sorted().join(", ")}\n"
}

// A record, with what the output has to say about it.
pub data Judged {
  record: ModelRecord,
  verdict: Text,
  counterparts: List<ModelRecord>,
  accounted_by: ModelRecord?,
}

pub fn Meadow.judged(self, is_new: Bool) -> List<Judged> {
  model = Model { table: @table }
  records = model.records(if is_new { @after } else { @before }, is_new)
  others = model.records(if is_new { @before } else { @after }, not is_new)
  other_readings = readings(others)
  records.map(record => {
    if model.is_left_out(record, @leave_out) {
      return Judged { record, verdict: "left out", counterparts: [], accounted_by: none }
    }

    counterparts = others.filter(other => other.species.has_any(record.species))
    accounted_by = records
      .filter(member => member.accounts_for(record))
      .sorted_by(
        member => (model.is_left_out(member, @leave_out), member.is_broad, member.species.size)
      )
      .first()
    is_matched = other_readings.map(seen => seen.has_any(record.species))
    verdict = if counterparts.is_empty() {
      "no counterpart"
    } else if record.species.size == 1 and not is_matched.has(false) {
      "survivor"
    } else if record.row.form is :doubt(_) {
      "doubtful"
    } else if accounted_by is not none {
      "accounted for"
    } else if is_matched.has(true) {
      "possible match"
    } else {
      "outmatched"
    }

    // Left-out counterparts are only named if the verdict rests on them.
    staying = counterparts.filter(other => not model.is_left_out(other, @leave_out))
    could_match = staying.any(other => other.could_be_read_as(record.species, others))
    rests_on_left_out = staying.is_empty() or verdict == "possible match" and not could_match
    named = if rests_on_left_out { counterparts } else { staying }
    Judged { record, verdict, counterparts: named, accounted_by }
  })
}

// Whether some way of reading it could add one of these species to its list.
fn ModelRecord.could_be_read_as(self, species: Set<Text>, list: [ModelRecord]) -> Bool {
  as_broad = ModelRecord { ..self, row: ListRow { name: @row.name } }
  @ways.any(way => {
    way.species.has_any(species)
      and (not way.is_broad or not list.any(member => member.accounts_for(as_broad)))
  })
}

// Of two broad records that mean the same, the earlier one counts.
fn ModelRecord.accounts_for(self, other: ModelRecord) -> Bool {
  other.is_broad and other.row.form is :plain and @ways.all(way => {
    other.species.has_all(way.species)
      and (not way.is_broad or way.species != other.species or @line < other.line)
  })
}

pub fn ModelRecord.described(self) -> List<Text> {
  listed = @species.keys().filter(species => not species.starts_with("?")).sorted()
  if listed.size < @species.size { listed + ["an unlisted species"] } else { listed }
}

// The row as the report shows it, with what has happened to its name.
pub fn Meadow.label(self, row: ListRow, is_new: Bool) -> Text {
  model = Model { table: @table }
  current = model.current(row.name)
  var notes = List<Text>()
  if @table.says(current, "split") and not (is_new and model.is_modern(current)) {
    notes.push("split")
  } else if @table.says(row.name, "synonym") {
    notes.push("synonym")
  } else if @table.says(row.name, "merged") {
    notes.push("merged")
  }

  if row.form is not :plain { notes.clear() }
  if not row.could_be.is_empty() { notes.push("narrowed to {row.could_be.join("; ")}") }
  if notes.is_empty() { row.written() } else { "{row.written()} ({notes.join(", ")})" }
}

// A name with a form is a name of its own.
pub fn is_same_name(row: ListRow, other: ListRow) -> Bool {
  row.name == other.name and row.form == other.form
}

// A report's columns are at least two spaces apart.
pub fn cells_of(line: Str) -> List<Text> {
  line.split_text("  ").map(cell => "{cell.trim()}").filter(cell => cell != "")
}
