// The kinds of value that the office types in.

import smtp

pub type Name = Text where not it.is_blank() and it.char_count() <= 100, "needs 1 to 100 characters"

pub type Address = Text
  where not it.is_blank() and it.char_count() <= 300, "needs 1 to 300 characters"

// The office's name for a neighborhood, such as a village or a postcode. It may be empty.
pub type Area = Text where it.char_count() <= 100, "can have at most 100 characters"

// What the office tells the sweep about a booking. Postgres can't keep a NUL, and its own refusal
// wouldn't name the field.
pub type Note = Text
  where it.char_count() <= 200 and not it.contains("\u{0}"),
    "can have at most 200 characters, and no NUL"

pub type Email = Text
  where smtp.Address.parse_international(it) is not none, "isn't an email address"

pub type Hours = Decimal(2)

// The length of a visit, or of a working day.
pub type WorkHours = Hours where 0 < it <= 24, "has to be over 0, and at most 24"
