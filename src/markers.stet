// The words in a name that say something about the plant, and so mustn't go with an authority.
import ./endings

// These are two spellings of one rank.
const subspecies = "subsp."
const short_subspecies = "ssp."
pub const subspecies_ranks: List<Text> = [subspecies, short_subspecies]

// The ranks below a species that a list can use.
pub const ranks: List<Text> = subspecies_ranks + ["var."]

const other_markers: List<Text> = ["s.l.", "agg.", "s.str.", "cf."]

// Returns a name that's in lower case, with "subsp." for each "ssp.".
pub fn with_rank_spelled_out(name: Str) -> Text {
  if not name.contains(short_subspecies) { return name }
  name.replace(" {short_subspecies} ", " {subspecies} ")
}

// Whether it's a rank, a sense such as "agg.", "cf." or an ending such as "sp.".
pub fn is_marker(word: Str) -> Bool {
  lower = word.lower_ascii()
  ranks.has(lower) or other_markers.has(lower) or endings.has(word)
}

const word_ends = ascii_set(".,;()[]")

// Whether it's one of those same markers, perhaps with no space before it, as in "L.agg.".
pub fn ends_in_marker(word: Str) -> Bool {
  var rest = word
  while not is_marker(rest) { rest = rest.cut_in(word_ends).1 else return false }
  true
}

// These say that the name was used for something other than its author meant. Two of them go on to
// speak of that other use, as in "auct. non L. s.str.", where the marker isn't about this name.
table Misuse | written: Str | speaks_of_other_use: Bool {
  auct       | "auct."      | true
  auctt      | "auctt."     | false
  non        | "non"        | true
  sensu      | "sensu"      | false
}

// It's found whatever its case and punctuation, as in "(L.)Non".
pub fn has_misuse(word: Str) -> Bool {
  word.lower_ascii().split_in(word_ends).any(part => Misuse.from_name(part) is not none)
}

// This takes a word in lower case, and only finds one that's written just as it is above.
pub fn speaks_of_other_use(word: Str) -> Bool {
  Misuse.all.any(misuse => misuse.speaks_of_other_use and misuse.written == word)
}
