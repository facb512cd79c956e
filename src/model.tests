// A slow model of the whole program, written from README.md and NOTES.md. It works on names and
// rows as they're written, and shares no code with the program.
import ./meadows { Table }

// The program has two stand-ins for the unlisted members of each group. The model can have any
// number. Their names begin with a question mark.
pub data Model { table: Table, stand_ins: Int }

fn Model.is_modern(self, name: Str) -> Bool {
  @table.says(name, "species") or @table.says(name, "group")
}

fn Model.targets(self, name: Str, relations: [Str]) -> List<Text> {
  @table.rows.filter(row => row.name == name and relations.has(row.relation)).map(row => row.target)
}

fn Model.current(self, name: Str) -> Text {
  if @targets(name, ["synonym", "merged"]) is [next, ..] { @current(next) } else { name }
}

pub fn Model.is_broad(self, name: Str) -> Bool {
  if @is_modern(name) { return @table.says(name, "group") }
  @targets(name, ["synonym", "merged", "split"]).any(target => @is_broad(target))
}

fn Model.is_marked(self, name: Str, relation: Str) -> Bool {
  @table.rows.any(row => row.relation == relation and @current(row.name) == name)
}

// Returns the names that a row or their first word puts directly in the group.
fn Model.members(self, group: Str) -> List<Text> {
  if not @is_broad(group) { return [] }
  @table.names().filter(name => {
    @targets(name, ["species", "group"]).any(target => @current(target) == group)
      or (@current(name.cut(' ').0) == group and not @is_broad(name))
  })
}

fn Model.cover(self, name: Str, is_modern_sense: Bool, edit covered: Set<Text>) {
  if not covered.add(name) { return }
  for member in @members(name) {
    if @is_modern(member) or not is_modern_sense { @cover(member, is_modern_sense, edit covered) }
  }

  for target in @targets(name, ["synonym", "merged"]) {
    @cover(target, is_modern_sense, edit covered)
  }

  if is_modern_sense { return }
  for piece in @targets(name, ["split"]) { @cover(piece, false, edit covered) }
}

pub fn Model.meaning(self, name: Str, is_new: Bool) -> Set<Text> {
  var covered = Set<Text>(), species = Set<Text>()
  @cover(name, is_new and @is_modern(@current(name)), edit covered)
  for one in covered {
    if @table.says(one, "species") and not @is_marked(one, "absent") { species.add(one) }
    if @table.says(one, "group") and not @is_marked(one, "complete") {
      species.extend(List.filled_by(@stand_ins, at => "?{one} {at}"))
    }
  }

  species
}
