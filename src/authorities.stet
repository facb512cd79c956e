// Finds the authorities in a name, such as the "L." of "Briza media L.".
import unicode
import ./hybrids
import ./markers
import ./name_parts { Place, bare, is_epithet }

// Returns the name without its authorities. The rest is left as it was written.
pub fn dropped_from(name: Str) -> Text { name_parts.without(name, size_at) }

// A name below a species has that species' name, without authorities, and one or more epithets.
pub data Subspecies { species: Text, epithets: List<Text> }

// Takes such a name apart, whatever its ranks, authorities, notes and spacing.
pub fn subspecies_in(name: Str) -> Subspecies? {
  if name_parts.is_short(name) { return none }
  rest = dropped_from(name.replace(". ", ".").replace(".", ". "))
  words = rest.words().list()
  var place = Place.at_genus, size = 0
  for word in words {
    if place is :elsewhere or place is :after_epithet and not hybrids.is_sign(word) { break }
    place = place.after(word)
    size += 1
  }

  var epithets = List<Text>()
  for at in size..words.size {
    is_in_place = at == size or is_any_rank(bare(words[at - 1]).lower_ascii())
    if is_in_place and is_epithet(bare(words[at])) { epithets.push(bare(words[at])) }
  }

  if epithets.is_empty() { return none }
  Subspecies { species: words[..size].join(" "), epithets }
}

// A table may have ranks that a list can't, such as "subvar." and "f.".
fn is_any_rank(word: Str) -> Bool {
  markers.ranks.any(rank => word.ends_with(rank)) or word is "f." | "forma"
}

// Returns how many of the first pieces make up an authority, which may be none.
pub fn size_at(pieces: [Text], place: Place) -> Size {
  if place is not :after_epithet { return 0 }
  var size = 0
  for at, piece in pieces {
    word = bare(piece)
    if word.is_empty() { continue }
    if name_parts.introduces_epithet(pieces[at..])
        or not fits_authority(word, is_first: size == 0) {
      break
    }

    size = at + 1
  }

  // A closing bracket may stand by itself.
  if size > 0 and pieces.get(size) is some(next) and [" )", " ]"].has(next) {
    size + 1
  } else {
    size
  }
}

fn fits_authority(word: Str, is_first: Bool) -> Bool {
  if markers.ends_in_marker(word) or markers.has_misuse(word) { return false }
  word.first_chars(1).chars.any(first => unicode.is_upper(first))
    or not is_first and (word[0].is_digit() or name_parts.connectives.has(word))
}
