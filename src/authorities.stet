// Finds the authorities in a name, such as the "L." of "Briza media L.".
import unicode
import ./endings
import ./hybrids

pub const ranks: List<Text> = ["subsp.", "ssp.", "var."]
const other_markers: List<Text> = ["s.l.", "agg.", "s.str.", "cf."]

// These say that the name was used for something other than its author meant.
const misuses: List<Text> = ["auct", "auctt", "non", "sensu"]

// An authority's later words can be these, though they have no capital.
const connectives: List<Text> = ["&", "et", "al.", "ex", "f.", "de", "van", "von"]

// Where a word stands in a name. Only after an epithet can it begin an authority.
type Place = at_genus | at_epithet | after_epithet | elsewhere

// Returns the name without its authorities. The rest is left as it was written.
pub fn dropped_from(name: Str) -> Text {
  without(name, (pieces, place) => if place is :after_epithet { authority_size(pieces) } else { 0 })
}

// Returns the names that one in the table is a second use of. That's the "Orchis latifolia" of
// "Orchis latifolia L.", "Orchis latifolia L. nom. illeg." or "Orchis latifolia auct.".
pub fn qualified_in(name: Str) -> List<Text> {
  if name.count(" ") < 2 { return [] }
  uncited = without(name, citation_size)
  if uncited == name { return [] }

  // What passed for a note may be a subspecies' epithet, as in "Bombus terrestris L. audax".
  rest = dropped_from(name)
  is_other = rest != name and rest != uncited and not rest.words().any(word => has_misuse(word))
  if is_other { [uncited, rest] } else { [uncited] }
}

// A name below a species has that species' name, without authorities, and one or more epithets.
pub data Subspecies { species: Text, epithets: List<Text> }

// Takes such a name apart, whatever its ranks, authorities, notes and spacing.
pub fn subspecies_in(name: Str) -> Subspecies? {
  if name.count(" ") < 2 { return none }
  rest = dropped_from(name.replace(". ", ".").replace(".", ". "))
  words = rest.words().list()
  var place = Place.at_genus, size = 0
  for word in words {
    if place is :elsewhere or place is :after_epithet and not hybrids.is_sign(word) { break }
    place = place.after(word)
    size += 1
  }

  var epithets = List<Text>()
  for at in size..words.size {
    is_in_place = at == size or is_any_rank(bare(words[at - 1]).lower_ascii())
    if is_in_place and is_epithet(bare(words[at])) { epithets.push(bare(words[at])) }
  }

  if epithets.is_empty() { return none }
  Subspecies { species: words[..size].join(" "), epithets }
}

// A table may have ranks that a list can't, such as "subvar." and "f.".
fn is_any_rank(word: Str) -> Bool {
  ranks.any(rank => word.ends_with(rank)) or word is "f." | "forma"
}

// `size_to_drop` is given the pieces from each place on.
fn without(name: Str, size_to_drop: fn([Text], Place) -> Size) -> Text {
  pieces = pieces_of(name)
  var kept = "", place = Place.at_genus, at = 0
  while at < pieces.size {
    at += size_to_drop(pieces[at..], place)
    piece = pieces.get(at) else break
    kept.add(piece)
    place = place.after(piece.trim())
    at += 1
    if hybrids.is_sign(piece.trim()) and repeats_genus(pieces[at..], name) { at += 1 }
  }

  kept
}

// The "S." of "Salix caprea × S. cinerea" is no part of the other parent's epithet.
fn repeats_genus(pieces: [Text], name: Str) -> Bool {
  pieces is [initial, epithet, ..]
    and initial == " {name.first_chars(1)}."
    and is_epithet(epithet.trim())
}

// Each word keeps the space before it, and "/" and "?" are pieces of their own.
fn pieces_of(name: Str) -> List<Text> {
  marked = name.replace(" ", "\n ").replace("/", "\n/\n").replace("?", "\n?\n")
  marked.split('\n').filter(piece => piece != "").map(piece => "{piece}")
}

fn Place.after(self, word: Str) -> Place {
  lower = word.lower_ascii()
  if ["", "?", "cf."].has(lower) { return self }
  if self is :at_genus {
    return if hybrids.is_sign(word) { :at_genus } else { :at_epithet }
  }

  if word == "/" or ranks.has(lower) { return :at_epithet }
  if self is :elsewhere { return :elsewhere }
  if hybrids.ends_with_sign(word) { return :at_epithet }
  if is_epithet(word) { :after_epithet } else { :elsewhere }
}

// Old lists give some epithets a capital, so case doesn't count.
pub fn is_epithet(word: Str) -> Bool {
  (starts_with_letter(word) or hybrids.starts_with_sign(word))
    and not word.chars.any(char => char is '.' | '?' | '/')
    and not is_marker(word)
    and not has_misuse(word)
    and not connectives.has(word)
}

fn starts_with_letter(word: Str) -> Bool { word.first_chars(1).chars.any(unicode.is_letter) }

// Returns how many of the first pieces make up an authority, which may be none.
fn authority_size(pieces: [Text]) -> Size {
  var size = 0
  for at, piece in pieces {
    word = bare(piece)
    if word.is_empty() { continue }
    if has_marker(pieces[at..]) or not fits_authority(word, is_first: size == 0) { break }
    size = at + 1
  }

  // A closing bracket may stand by itself.
  if size > 0 and pieces.get(size) is some(next) and [" )", " ]"].has(next) {
    size + 1
  } else {
    size
  }
}

fn fits_authority(word: Str, is_first: Bool) -> Bool {
  if ends_in_marker(word) or has_misuse(word) { return false }
  word.first_chars(1).chars.any(first => unicode.is_upper(first))
    or not is_first and (word[0].is_digit() or connectives.has(word))
}

// Returns how many of the first pieces make up a citation. That's an authority or a word such as
// "auct.", and any notes after it, as far as where the name goes on.
fn citation_size(pieces: [Text], place: Place) -> Size {
  if place is :at_genus | :at_epithet { return 0 }
  size = if place is :after_epithet { authority_size(pieces) } else { 0 }
  is_misuse = has_misuse(bare(pieces[0])) and not is_sense(pieces, ["lato", "stricto"])
  if size == 0 and not is_misuse { return 0 }
  if pieces[size..].first_where(piece => piece != " ") is some("?" | "/") { return size }
  for at in size..pieces.size {
    word = bare(pieces[at]).lower_ascii()

    // A marker after these is about the other use, as in "auct. non L. s.str.".
    if word is "auct." | "non" { break }

    // An ending only counts at the end, and not in "sp. nov.".
    is_marked = ends_in_marker(word) and (not endings.has(word) or at == pieces.size - 1)
    if is_marked or has_marker(pieces[at..]) or is_sense(pieces[at..], ["lato"]) { return at }
  }

  pieces.size
}

// Whether the pieces begin with "sensu" and one of these words.
fn is_sense(pieces: [Text], senses: [Str]) -> Bool {
  pieces[0].lower_ascii().ends_with("sensu") and senses.has(second_word(pieces).lower_ascii())
}

// Whether the first piece has a rank, "cf." or a hybrid sign in it, however that's spaced.
fn has_marker(pieces: [Text]) -> Bool {
  word = bare(pieces[0]).lower_ascii()
  next = second_word(pieces)

  // "Kovar." is an author, if no epithet can follow.
  is_followed = pieces[0].ends_with(".") and starts_with_letter(next) and not connectives.has(next)
  rest = if is_followed { word[..] } else { word.trim_suffix("var.") }
  ranks.any(rank => rest.contains(rank))
    or word.contains("cf.")
    or word.split_in(padding).any(part => hybrids.has_sign(part))
}

// Dropping one of these would change what the name means.
fn is_marker(word: Str) -> Bool {
  lower = word.lower_ascii()
  ranks.has(lower) or other_markers.has(lower) or endings.has(word)
}

const word_ends = ascii_set(".,;()[]")

// The space before it may have been left out, as in "L.agg.".
fn ends_in_marker(word: Str) -> Bool {
  var rest = word
  while not is_marker(rest) { rest = rest.cut_in(word_ends).1 else return false }
  true
}

fn has_misuse(word: Str) -> Bool {
  word.lower_ascii().split_in(word_ends).any(part => misuses.has(part))
}

const padding = ascii_set(" ,;()[]")

fn bare(word: Str) -> Str { word.trim_chars(padding) }

fn second_word(pieces: [Text]) -> Str {
  if pieces.size > 1 { bare(pieces[1]) } else { "" }
}
