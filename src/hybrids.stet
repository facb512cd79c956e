// The sign that marks a hybrid, as in "Mentha × piperita" or "× Festulolium loliaceum".

pub fn is_sign(word: Str) -> Bool { ["×", "x", "X"].has(word) }

// Only "×" can touch a word, as in "×piperita". An "x" there is a letter.
pub fn starts_with_sign(word: Str) -> Bool { word.starts_with("×") }
pub fn ends_with_sign(word: Str) -> Bool { is_sign(word) or word.ends_with("×") }

// Whether the word goes on to a hybrid's other parent, as "alba×cinerea" does.
pub fn joins_parents(word: Str) -> Bool { word.trim_prefix("×").contains("×") }

// Whether there's a "×" anywhere in the word, or an "x" by itself or after a full stop, as in
// "L.x".
pub fn has_sign(word: Str) -> Bool {
  word.contains("×") or is_sign(word.cut_last('.').1 else word)
}

// Cuts a name at the space after its genus, which keeps any sign that's before it.
pub fn cut_genus(name: Str) -> (Str, Str?) {
  (first, rest) = name.cut(' ')
  if not is_sign(first) { return (first, rest) }
  (second, after) = (rest else return (first, none)).cut(' ')
  (name[..first.size + 1 + second.size], after)
}

// Returns the names that the table may have for the name's genus, beginning with the likeliest.
pub fn genus_names(name: Str) -> List<Text> {
  (genus, rest) = cut_genus(name)
  (sign, some(word)) = genus.cut(' ') else return [genus]

  // "× Festulolium" and "x Festulolium" can't each be in the other.
  if rest is none { return [word, sign] }
  [genus, if sign == "×" { "x {word}" } else { "× {word}" }, word, sign]
}
