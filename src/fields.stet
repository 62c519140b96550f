// The kinds of text that the office types in.

pub type Name = Text where not it.is_blank() and it.char_count() <= 100, "needs 1 to 100 characters"
