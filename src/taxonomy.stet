// The table of names, and the modern species that each name could mean.
part taxonomy_reading, taxonomy_facts, taxonomy_rules, taxonomy_proof

import graph
import unicode
import ./endings
import ./hybrids
import ./readings { Species }
import ./sheet { Problem, Row }

// A position in a taxonomy's entries.
pub type NameId = Int

pub type Era = old | new

// What a name is today. A modern name may have been split too, if one of the parts kept it.
table Status | description: Str   | is_modern: Bool {
  species    | "a modern species" | true
  group      | "a modern group"   | true
  synonym    | "a synonym"        | false
  merged     | "a merged name"    | false
  split      | "a split name"     | false
}

type Entry {
  name: Text,
  line: Int,
  status: Status,
  is_broad: Bool,
  successor: NameId? = none,  // What a synonym or a merged name became.
  members: List<NameId> = [],
  former_members: List<NameId> = [],  // Former names that begin with this genus.
  parts: List<NameId> = [],           // What the name was split into.
  is_complete: Bool = false,          // The group has no direct members but those in the table.
  is_absent: Bool = false,            // The species never grew at the site.
}

fn Entry.successors(self) -> List<NameId> {
  if @successor is some(next) { [next] } else { [] }
}

// The entries are found by `unicode.name_key`. A species has its entry's position as its number.
// The numbers past those stand for species that the table doesn't list.
pub type Taxonomy { entries: Map<Text, Entry> }

fn Taxonomy.entry(self, id: NameId) -> edit Entry { @entries.value_at(id) }

pub fn Taxonomy.find(self, name: Str) -> NameId? { @entries.position(unicode.name_key(name)) }

pub fn Taxonomy.name(self, id: NameId) -> Str { @entry(id).name }

pub fn Taxonomy.all_names(self) -> List<Text> { @entries.map((_, entry) => entry.name) }

pub fn Taxonomy.is_broad(self, id: NameId) -> Bool { @entry(id).is_broad }

pub fn Taxonomy.is_unlisted(self, species: Species) -> Bool { species >= @entries.size }

pub fn Taxonomy.has_unlisted(self, species: Set<Species>) -> Bool {
  claim result == any one in species { @is_unlisted(one) }

  species.any(one => @is_unlisted(one))
}

pub fn Taxonomy.species_name(self, species: Species) -> Str? {
  if @is_unlisted(species) { none } else { @entry(species).name }
}

// Returns the species' names in order, and then one item for any that the table doesn't list.
pub fn Taxonomy.describe(self, species: Set<Species>) -> List<Text> {
  var names: List<Text> = species.filter_map(one => @species_name(one)).map(name => "{name}")
  names.sort()
  if names.size < species.size { names.push("an unlisted species") }
  names
}

// Whether it is, or has become, a name that was split.
pub fn Taxonomy.was_split(self, id: NameId) -> Bool { not @entry(@current(id)).parts.is_empty() }

// Whether it is, or has become, a name that's out of use and has a group among its parts.
pub fn Taxonomy.is_split_into_group(self, id: NameId) -> Bool {
  entry = @entry(@current(id))
  entry.status is :split and entry.parts.any(piece => @is_broad(piece))
}

pub fn Taxonomy.is_family(self, id: NameId) -> Bool {
  entry = @entry(@current(id))
  entry.status is :group
    and ["aceae", "idae"].any(ending => entry.name.lower_ascii().ends_with(ending))
}

// Returns the names of those species that are in no family today. An unlisted one has its group's.
pub fn Taxonomy.without_family(self, species: Set<Species>) -> List<Text> {
  members = graph.Graph.of_lists(@entries.map((_, entry) => entry.members))
  is_in_family = members.descendants(List.filled_by(@entries.size, id => @is_family(id)))
  species
    .map(one => if @is_unlisted(one) { @group_of_unlisted(one) } else { one })
    .filter(id => not is_in_family[id])
    .map(id => @entry(id).name)
}

// Returns a word for what has happened to the name since a survey of that era, if anything has.
pub fn Taxonomy.change_name(self, id: NameId, era: Era) -> Str? {
  if not @has_modern_sense(id, era) and @was_split(id) { return "split" }
  status = @entry(id).status
  if status.is_modern { none } else { status.name }
}

// Follows synonyms and mergers to their end. Reading the table has ruled out a loop.
fn Taxonomy.current(self, id: NameId) -> NameId {
  claim @is_current(id, result)

  var latest = id
  spec var steps = 0
  while @entry(latest).successor is some(next) {
    // `steps` is the witness for the claim.
    invariant steps >= 0 and @followed(id, steps) == latest

    latest = next
    spec steps += 1
  }

  latest
}

// Follows synonyms forward to their end, but no merger. So all the names for one taxon give the
// same one.
pub fn Taxonomy.after_renamings(self, id: NameId) -> NameId {
  var latest = id
  while @entry(latest).status is :synonym and @entry(latest).successor is some(next) {
    latest = next
  }

  latest
}

// Only the new survey can use a name in its modern sense, which is narrower if the name was split.
fn Taxonomy.has_modern_sense(self, id: NameId, era: Era) -> Bool {
  era is :new and @entry(@current(id)).status.is_modern
}

// Returns the modern species that the name could mean in a survey of that era. The table has no
// dates, so the old sense follows every change that could have come after the one before it.
pub fn Taxonomy.meaning(self, id: NameId, era: Era) -> Set<Species> {
  claim every species: Species { result.has(species) == @could_mean(id, era, species) }

  latest = @current(id)
  is_modern = @has_modern_sense(id, era)
  covered = @covered_by(latest, is_modern)
  proof has_one_current(self, id, latest)
  @species_among(covered)
}

// Returns the table for a survey that uses these names. Its surveyor had a name for each of those
// species, and so wouldn't have put one in the genus of some other synonym.
pub fn Taxonomy.without_unused_synonyms(self, used: Set<NameId>) -> Taxonomy {
  claim result.only_drops_synonyms(self, used)

  named = Set.of(used.map(id => @after_renamings(id)).filter(id => not @is_broad(id)))
  var own = copy self
  for genus in 0..@entries.size {
    invariant own.only_drops_synonyms(self, used)

    own.entry(genus).former_members.retain(id => {
      @entry(id).status is not :synonym or used.has(id) or not named.has(@after_renamings(id))
    })
  }

  own
}

// Returns the table for a new survey that records these names, each in the sense of that era. Its
// surveyor still had each former one in its old genus, so that genus covers all that it means
// there.
pub fn Taxonomy.keeping_in_genera(self, recorded: Set<(NameId, Era)>) -> Taxonomy {
  claim result.only_adds_members(self)

  var widened = copy self
  for (id, era) in recorded {
    invariant widened.only_adds_members(self)

    if @entry(id).status.is_modern { continue }
    for genus in @genera_of(id) {
      covered = @covered_by(@current(id), @has_modern_sense(id, era))
      widened.entry(genus).members.extend(covered.keys())
    }
  }

  widened
}

fn Taxonomy.covered_by(self, id: NameId, is_modern: Bool) -> Set<NameId> {
  claim every name: NameId { result.has(name) == @covers(id, name, is_modern) }

  var covered = Set.of([id]), done = 0
  while done < covered.size {
    invariant every name in covered { @covers(id, name, is_modern) }
    invariant every at in 0..done { @is_closed_at(covered.key_at(at), covered, is_modern) }

    name = covered.key_at(done)
    @add_included(name, is_modern, edit covered)
    prove every next: NameId {
      if @includes(name, next, is_modern) { @covers(id, next, is_modern) }
    } by {
      covers_one_more(self, id, name, next, is_modern)
    }

    done += 1
  }

  proof closed_set_has_all_that_is_covered(self, id, is_modern, covered)
  covered
}

fn Taxonomy.add_included(self, id: NameId, is_modern: Bool, edit names: Set<NameId>) {
  claim every name: NameId {
    names.has(name) == ((old names).has(name) or @includes(id, name, is_modern))
  }

  claim (old names).keys().is_prefix_of(names.keys())

  entry = @entry(id)
  names.extend(entry.members)
  if is_modern { return }
  names.extend(entry.former_members)
  names.extend(entry.parts)
  if entry.successor is some(next) { names.add(next) }
}

fn Taxonomy.species_among(self, covered: Set<NameId>) -> Set<Species> {
  claim every species: Species {
    result.has(species) == any name in covered { @stands_for(name, species) }
  }

  var species = Set<Species>()
  for reached in covered {
    invariant every one: Species {
      species.has(one) == any name in covered { not _rest.has(name) and @stands_for(name, one) }
    }

    entry = @entry(reached)
    match entry.status {
      :species => if not entry.is_absent { species.add(reached) }
      :group => if not entry.is_complete { species.extend(@unlisted_members(reached)) }
      :synonym | :merged | :split => {}
    }
  }

  species
}

// A survey never needs more than one unlisted member of a group. So two are enough to let the
// surveys have seen either the same one or different ones, as comparison_stand_ins.stet proves.
fn Taxonomy.unlisted_members(self, group: NameId) -> [Species; 2] {
  first = @entries.size + 2 * group
  [first, first + 1]
}

fn Taxonomy.group_of_unlisted(self, species: Species) -> NameId { (species - @entries.size) / 2 }
