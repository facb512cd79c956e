// The sign that marks a hybrid, as in "Mentha × piperita" or "× Festulolium loliaceum".

pub fn is_sign(word: Str) -> Bool { ["×", "x", "X"].has(word) }
