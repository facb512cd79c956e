// The sign that marks a hybrid, as in "Mentha × piperita" or "× Festulolium loliaceum".

pub fn is_sign(word: Str) -> Bool { ["×", "x", "X"].has(word) }

// Cuts a name at the space after its genus, which keeps any sign that's before it.
pub fn cut_genus(name: Str) -> (Str, Str?) {
  (first, rest) = name.cut(' ')
  if not is_sign(first) { return (first, rest) }
  (second, after) = (rest else return (first, none)).cut(' ')
  (name[..first.size + 1 + second.size], after)
}

// Returns the names that the table may have for the name's genus, beginning with the likeliest.
pub fn genus_names(name: Str) -> List<Text> {
  (genus, rest) = cut_genus(name)
  (sign, some(word)) = genus.cut(' ') else return [genus]

  // "× Festulolium" and "x Festulolium" can't each be in the other.
  if rest is none { return [word, sign] }
  [genus, if sign == "×" { "x {word}" } else { "× {word}" }, word, sign]
}
