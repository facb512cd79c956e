// Takes apart the names below a species, and finds the table's rows for one.
//
// That's done in two ways, which err on opposite sides. A list's name is about to be given a
// meaning, so it has to be written exactly. A table's name can only get a record refused, so it's
// noticed however it's written.
import unicode
import ./authorities
import ./hybrids
import ./markers
import ./name_parts { Place, bare, is_epithet }
import ./reuse { ReusedNames }
import ./taxonomy { NameId, Taxonomy }

// ## As a list has to write one

// A name such as "Poa annua subsp. reptans", with its rank in lower case. What's `above` the rank
// may itself be a subspecies.
pub data RankedName { above: Str, rank: Text, epithet: Str }

// The name has lost its authorities, and has to end in a rank and an epithet.
pub fn ranked_name(name: Str) -> RankedName? {
  (start, some(epithet)) = name.cut_last(' ') else return none
  (above, some(marker)) = start.cut_last(' ') else return none
  rank = marker.lower_ascii()
  if not markers.ranks.has(rank) or not is_epithet(epithet) { return none }
  if hybrids.joins_parents(epithet) { return none }
  RankedName { above, rank, epithet }
}

// Finds a subspecies under either spelling of its rank. A variety has only the one.
pub fn RankedName.find_respelled(self, names: Taxonomy) -> NameId? {
  if not markers.subspecies_ranks.has(@rank) { return none }
  for spelling in markers.subspecies_ranks {
    if names.find("{@above} {spelling} {@epithet}") is some(id) { return id }
  }

  none
}

// ## As a table may write one

// The table's names below each species, by `Taxonomy.after_renamings` and the key of their epithet.
pub type SubspeciesRows { by_epithet: Map<(NameId, Text), List<NameId>> }

// `all_names` are the table's, in order.
pub fn SubspeciesRows.new(
  all_names: [Text],
  names: Taxonomy,
  reused: ReusedNames,
) -> SubspeciesRows {
  var by_epithet = Map<(NameId, Text), List<NameId>>()
  for id, name in all_names {
    below = loose_name(name) else continue

    // The table may only have the species with an authority.
    var uses = reused.other_uses(below.species)
    if names.find(below.species) is some(plain) { uses.push(plain) }
    for species in uses {
      for epithet in below.epithets {
        by_epithet.get_or_insert(key_of(species, epithet, names), []).push(id)
      }
    }
  }

  SubspeciesRows { by_epithet }
}

// Returns the names with that epithet, below the species or a synonym of it, that could mean a
// species which it can't.
pub fn SubspeciesRows.beyond(self, species: NameId, epithet: Str, names: Taxonomy) -> List<NameId> {
  // A variety may be written below a subspecies that has a row.
  var above: List<NameId> = [species]
  if loose_name(names.name(species)) is some(below) and names.find(below.species) is some(id) {
    above.push(id)
  }

  var rows = Set<NameId>()
  for id in above {
    if @by_epithet.get(key_of(id, epithet, names)) is some(found) { rows.extend(found) }
  }

  rows.keys().filter(row => not names.meaning(species, :old).has_all(names.meaning(row, :old)))
}

fn key_of(species: NameId, epithet: Str, names: Taxonomy) -> (NameId, Text) {
  (names.after_renamings(species), unicode.name_key(epithet))
}

// The name of the species, without authorities, and the one or more epithets below it.
data LooseName { species: Text, epithets: List<Text> }

// Takes a name apart whatever its ranks, authorities, notes and spacing.
fn loose_name(name: Str) -> LooseName? {
  if name_parts.is_short(name) { return none }
  rest = authorities.dropped_from(spaced_after_stops(name))
  words = rest.words().list()
  var place = Place.at_genus, size = 0
  for word in words {
    if place is :elsewhere or place is :after_epithet and not hybrids.is_sign(word) { break }
    place = place.after(word)
    size += 1
  }

  var epithets = List<Text>()
  for at in size..words.size {
    is_in_place = at == size or is_any_rank(bare(words[at - 1]).lower_ascii())
    if is_in_place and is_epithet(bare(words[at])) { epithets.push(bare(words[at])) }
  }

  if epithets.is_empty() { return none }
  LooseName { species: words[..size].join(" "), epithets }
}

// With just one space after each full stop, "L.subsp.alba" has its rank and its epithet as words.
fn spaced_after_stops(name: Str) -> Text { name.replace(". ", ".").replace(".", ". ") }

// A table may have ranks that a list can't, such as "subvar." and "f.".
fn is_any_rank(word: Str) -> Bool {
  markers.ranks.any(rank => word.ends_with(rank)) or word is "f." | "forma"
}
