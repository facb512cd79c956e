// The endings that mark a name as a broad identification, as in "Carex sp.".

const singular: List<Text> = ["sp.", "sp", "spec.", "indet.", "indet"]
const plural: List<Text> = ["spp.", "spp"]

// Returns the "Carex" of "Carex sp." or "Carex spp.", or none if the name has no such ending.
pub fn group_in(name: Str) -> Str? { without(name, singular) else without(name, plural) }

pub fn has(word: Str) -> Bool {
  singular.has(word.lower_ascii()) or plural.has(word.lower_ascii())
}

pub fn is_singular(name: Str) -> Bool { without(name, singular) is not none }
pub fn is_plural(name: Str) -> Bool { without(name, plural) is not none }

fn without(name: Str, endings: [Text]) -> Str? {
  (rest, last_word) = name.cut_last(' ')
  if endings.has((try last_word).lower_ascii()) { rest } else { none }
}
