// Notices a name that was reused, which is one that the table also has with an authority or
// "auct.".
import unicode
import ./authorities
import ./endings
import ./markers
import ./name_parts { Place, bare, second_word }
import ./taxonomy { NameId }

// The other uses of each such name, by its key.
pub type ReusedNames { uses: Map<Text, List<NameId>> }

// `all_names` are the table's, in order.
pub fn ReusedNames.new(all_names: [Text]) -> ReusedNames {
  var uses = Map<Text, List<NameId>>()
  for id, name in all_names {
    for plain in qualified_in(name) { uses.get_or_insert(key_of(plain), []).push(id) }
  }

  ReusedNames { uses }
}

pub fn ReusedNames.has(self, name: Str) -> Bool { @uses.has(key_of(name)) }

// Returns the table's names that are this one with a citation.
pub fn ReusedNames.other_uses(self, name: Str) -> List<NameId> { @uses.get(key_of(name)) else [] }

fn key_of(name: Str) -> Text { markers.with_rank_spelled_out(unicode.name_key(name)) }

// Returns the names that one in the table is a second use of. That's the "Orchis latifolia" of
// "Orchis latifolia L.", "Orchis latifolia L. nom. illeg." or "Orchis latifolia auct.".
fn qualified_in(name: Str) -> List<Text> {
  if name_parts.is_short(name) { return [] }
  uncited = name_parts.without(name, citation_size)
  if uncited == name { return [] }

  // What passed for a note may be a subspecies' epithet, as in "Bombus terrestris L. audax".
  rest = authorities.dropped_from(name)
  is_other =
    rest != name and rest != uncited and not rest.words().any(word => markers.has_misuse(word))
  if is_other { [uncited, rest] } else { [uncited] }
}

// Returns how many of the first pieces make up a citation. That's an authority or a word such as
// "auct.", and any notes after it, as far as where the name goes on.
fn citation_size(pieces: [Text], place: Place) -> Size {
  if place is :at_genus | :at_epithet { return 0 }
  size = authorities.size_at(pieces, place)
  is_misuse = markers.has_misuse(bare(pieces[0])) and not is_sense(pieces, ["lato", "stricto"])
  if size == 0 and not is_misuse { return 0 }
  if pieces[size..].first_where(piece => piece != " ") is some("?" | "/") { return size }
  for at in size..pieces.size {
    word = bare(pieces[at]).lower_ascii()
    if markers.speaks_of_other_use(word) { break }

    // An ending only counts at the end, and not in "sp. nov.".
    is_marked = markers.ends_in_marker(word) and (not endings.has(word) or at == pieces.size - 1)
    if is_marked
        or name_parts.introduces_epithet(pieces[at..])
        or is_sense(pieces[at..], ["lato"]) {
      return at
    }
  }

  pieces.size
}

// Whether the pieces begin with "sensu" and one of these words.
fn is_sense(pieces: [Text], senses: [Str]) -> Bool {
  pieces[0].lower_ascii().ends_with("sensu") and senses.has(second_word(pieces).lower_ascii())
}
