// Finds the authorities in a name, such as the "L." of "Briza media L.".
import unicode
import ./markers
import ./name_parts { Place, bare }

// Returns the name without its authorities. The rest is left as it was written.
pub fn dropped_from(name: Str) -> Text { name_parts.without(name, size_at) }

// Returns how many of the first pieces make up an authority, which may be none.
pub fn size_at(pieces: [Text], place: Place) -> Size {
  if place is not :after_epithet { return 0 }
  var size = 0
  for at, piece in pieces {
    word = bare(piece)
    if word.is_empty() { continue }
    if name_parts.introduces_epithet(pieces[at..])
        or not fits_authority(word, is_first: size == 0) {
      break
    }

    size = at + 1
  }

  // A closing bracket may stand by itself.
  if size > 0 and pieces.get(size) is some(next) and [" )", " ]"].has(next) {
    size + 1
  } else {
    size
  }
}

fn fits_authority(word: Str, is_first: Bool) -> Bool {
  if markers.ends_in_marker(word) or markers.has_misuse(word) { return false }
  word.first_chars(1).chars.any(first => unicode.is_upper(first))
    or not is_first and (word[0].is_digit() or name_parts.connectives.has(word))
}
