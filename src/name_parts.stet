// Cuts a name into pieces, and tells what each one is from where it stands.
import unicode
import ./hybrids
import ./markers

// Each word keeps the space before it, and "/" and "?" are pieces of their own.
fn pieces_of(name: Str) -> List<Text> {
  marked = name.replace(" ", "\n ").replace("/", "\n/\n").replace("?", "\n?\n")
  marked.split('\n').filter(piece => piece != "").map(piece => "{piece}")
}

const padding = ascii_set(" ,;()[]")

// Returns the piece without the spaces, commas and brackets around it.
pub fn bare(piece: Str) -> Str { piece.trim_chars(padding) }

pub fn second_word(pieces: [Text]) -> Str {
  if pieces.size > 1 { bare(pieces[1]) } else { "" }
}

// A name of one or two words is taken to have no authority, note or subspecies. Most of a table's
// names are that short, so this saves taking them apart.
pub fn is_short(name: Str) -> Bool { name.count(" ") < 2 }

// Where a word stands in a name. Only after an epithet can it begin an authority.
pub type Place = at_genus | at_epithet | after_epithet | elsewhere

pub fn Place.after(self, word: Str) -> Place {
  lower = word.lower_ascii()
  if ["", "?", "cf."].has(lower) { return self }
  if self is :at_genus {
    return if hybrids.is_sign(word) { :at_genus } else { :at_epithet }
  }

  if word == "/" or markers.ranks.has(lower) { return :at_epithet }
  if self is :elsewhere { return :elsewhere }
  if hybrids.ends_with_sign(word) { return :at_epithet }
  if is_epithet(word) { :after_epithet } else { :elsewhere }
}

// An authority's later words can be these, though they have no capital.
pub const connectives: List<Text> = ["&", "et", "al.", "ex", "f.", "de", "van", "von"]

// Old lists give some epithets a capital, so case doesn't count.
pub fn is_epithet(word: Str) -> Bool {
  (starts_with_letter(word) or hybrids.starts_with_sign(word))
    and not word.chars.any(char => char is '.' | '?' | '/')
    and not markers.is_marker(word)
    and not markers.has_misuse(word)
    and not connectives.has(word)
}

fn starts_with_letter(word: Str) -> Bool { word.first_chars(1).chars.any(unicode.is_letter) }

// Whether the first piece has a rank, "cf." or a hybrid sign in it. An epithet follows those, and
// may touch them, so they're found however they're spaced.
pub fn introduces_epithet(pieces: [Text]) -> Bool {
  word = bare(pieces[0]).lower_ascii()
  next = second_word(pieces)

  // "Kovar." is an author, if no epithet can follow.
  is_followed = pieces[0].ends_with(".") and starts_with_letter(next) and not connectives.has(next)
  rest = if is_followed { word[..] } else { word.trim_suffix("var.") }
  markers.ranks.any(rank => rest.contains(rank))
    or word.contains("cf.")
    or word.split_in(padding).any(part => hybrids.has_sign(part))
}

// Returns the name without some of its pieces, and without any initial that repeats its genus.
// `size_to_drop` is given the pieces from each place on.
pub fn without(name: Str, size_to_drop: fn([Text], Place) -> Size) -> Text {
  pieces = pieces_of(name)
  var kept = "", place = Place.at_genus, at = 0
  while at < pieces.size {
    at += size_to_drop(pieces[at..], place)
    piece = pieces.get(at) else break
    kept.add(piece)
    place = place.after(piece.trim())
    at += 1
    if hybrids.is_sign(piece.trim()) and repeats_genus(pieces[at..], name) { at += 1 }
  }

  kept
}

// The "S." of "Salix caprea × S. cinerea" is no part of the other parent's epithet.
fn repeats_genus(pieces: [Text], name: Str) -> Bool {
  pieces is [initial, epithet, ..]
    and initial == " {name.first_chars(1)}."
    and is_epithet(epithet.trim())
}
