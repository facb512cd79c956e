// Finds the authorities in a name, such as the "L." of "Briza media L.".
import unicode
import ./endings
import ./hybrids
import ./markers
import ./name_parts { Place, bare, is_epithet, second_word }

// Returns the name without its authorities. The rest is left as it was written.
pub fn dropped_from(name: Str) -> Text {
  name_parts.without(name, (pieces, place) => if place is :after_epithet {
    authority_size(pieces)
  } else {
    0
  })
}

// Returns the names that one in the table is a second use of. That's the "Orchis latifolia" of
// "Orchis latifolia L.", "Orchis latifolia L. nom. illeg." or "Orchis latifolia auct.".
pub fn qualified_in(name: Str) -> List<Text> {
  if name_parts.is_short(name) { return [] }
  uncited = name_parts.without(name, citation_size)
  if uncited == name { return [] }

  // What passed for a note may be a subspecies' epithet, as in "Bombus terrestris L. audax".
  rest = dropped_from(name)
  is_other =
    rest != name and rest != uncited and not rest.words().any(word => markers.has_misuse(word))
  if is_other { [uncited, rest] } else { [uncited] }
}

// A name below a species has that species' name, without authorities, and one or more epithets.
pub data Subspecies { species: Text, epithets: List<Text> }

// Takes such a name apart, whatever its ranks, authorities, notes and spacing.
pub fn subspecies_in(name: Str) -> Subspecies? {
  if name_parts.is_short(name) { return none }
  rest = dropped_from(name.replace(". ", ".").replace(".", ". "))
  words = rest.words().list()
  var place = Place.at_genus, size = 0
  for word in words {
    if place is :elsewhere or place is :after_epithet and not hybrids.is_sign(word) { break }
    place = place.after(word)
    size += 1
  }

  var epithets = List<Text>()
  for at in size..words.size {
    is_in_place = at == size or is_any_rank(bare(words[at - 1]).lower_ascii())
    if is_in_place and is_epithet(bare(words[at])) { epithets.push(bare(words[at])) }
  }

  if epithets.is_empty() { return none }
  Subspecies { species: words[..size].join(" "), epithets }
}

// A table may have ranks that a list can't, such as "subvar." and "f.".
fn is_any_rank(word: Str) -> Bool {
  markers.ranks.any(rank => word.ends_with(rank)) or word is "f." | "forma"
}

// Returns how many of the first pieces make up an authority, which may be none.
fn authority_size(pieces: [Text]) -> Size {
  var size = 0
  for at, piece in pieces {
    word = bare(piece)
    if word.is_empty() { continue }
    if name_parts.introduces_epithet(pieces[at..])
        or not fits_authority(word, is_first: size == 0) {
      break
    }

    size = at + 1
  }

  // A closing bracket may stand by itself.
  if size > 0 and pieces.get(size) is some(next) and [" )", " ]"].has(next) {
    size + 1
  } else {
    size
  }
}

fn fits_authority(word: Str, is_first: Bool) -> Bool {
  if markers.ends_in_marker(word) or markers.has_misuse(word) { return false }
  word.first_chars(1).chars.any(first => unicode.is_upper(first))
    or not is_first and (word[0].is_digit() or name_parts.connectives.has(word))
}

// Returns how many of the first pieces make up a citation. That's an authority or a word such as
// "auct.", and any notes after it, as far as where the name goes on.
fn citation_size(pieces: [Text], place: Place) -> Size {
  if place is :at_genus | :at_epithet { return 0 }
  size = if place is :after_epithet { authority_size(pieces) } else { 0 }
  is_misuse = markers.has_misuse(bare(pieces[0])) and not is_sense(pieces, ["lato", "stricto"])
  if size == 0 and not is_misuse { return 0 }
  if pieces[size..].first_where(piece => piece != " ") is some("?" | "/") { return size }
  for at in size..pieces.size {
    word = bare(pieces[at]).lower_ascii()
    if markers.speaks_of_other_use(word) { break }

    // An ending only counts at the end, and not in "sp. nov.".
    is_marked = markers.ends_in_marker(word) and (not endings.has(word) or at == pieces.size - 1)
    if is_marked
        or name_parts.introduces_epithet(pieces[at..])
        or is_sense(pieces[at..], ["lato"]) {
      return at
    }
  }

  pieces.size
}

// Whether the pieces begin with "sensu" and one of these words.
fn is_sense(pieces: [Text], senses: [Str]) -> Bool {
  pieces[0].lower_ascii().ends_with("sensu") and senses.has(second_word(pieces).lower_ascii())
}
