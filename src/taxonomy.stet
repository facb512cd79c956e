// The table of names, and the modern species that each name could mean.
part taxonomy_reading

import graph
import unicode
import ./readings { Species }
import ./sheet { Problem, Row }

// A position in a taxonomy's entries.
pub type NameId = Int

type Status = species | group

type Entry {
  name: Text,
  line: Int,
  status: Status,
  members: List<NameId> = [],
  is_complete: Bool = false,  // The group has no direct members but those in the table.
  is_absent: Bool = false,    // The species never grew at the site.
}

// The entries are found by `unicode.name_key`. A species has its entry's position as its number.
// The numbers past those stand for species that the table doesn't list.
pub type Taxonomy { entries: Map<Text, Entry> }

fn Taxonomy.entry(self, id: NameId) -> edit Entry { @entries.value_at(id) }

pub fn Taxonomy.find(self, name: Str) -> NameId? { @entries.position(unicode.name_key(name)) }

pub fn Taxonomy.is_broad(self, id: NameId) -> Bool { @entry(id).status is :group }

// Returns none for a species that the table doesn't list.
pub fn Taxonomy.species_name(self, species: Species) -> Str? {
  if species < @entries.size { @entry(species).name } else { none }
}

// Returns the modern species that the name could mean.
pub fn Taxonomy.meaning(self, id: NameId) -> Set<Species> {
  var species = Set<Species>()
  for reached in graph.reachable([id], next => @entry(next).members) {
    entry = @entry(reached)
    match entry.status {
      :species => if not entry.is_absent { species.add(reached) }
      :group => if not entry.is_complete { species.extend(@unlisted_members(reached)) }
    }
  }

  species
}

// A survey never needs more than one unlisted member of a group. So two are enough to let the
// surveys have seen either the same one or different ones.
fn Taxonomy.unlisted_members(self, group: NameId) -> [Species; 2] {
  first = @entries.size + 2 * group
  [first, first + 1]
}
