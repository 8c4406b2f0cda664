// The kinds of text that people give to things.

pub type Name = Text
  where not it.is_blank() and it.char_count() <= 80, "must have 1 to 80 characters"

// What a parent calls a person, an item, a template or a bag in paths and in other definitions.
pub type Key = Text
  where 1 <= it.size <= 40 and it.bytes.all(c => c is 'a'..='z' | '0'..='9' | '_' | '-'),
    "must be 1 to 40 of a-z, 0-9, _ and -"

// A formula would read a "-" as a minus.
pub type FieldName = Text
  where 1 <= it.size <= 40 and it.bytes.all(c => c is 'a'..='z' | '0'..='9' | '_'),
    "must be 1 to 40 of a-z, 0-9 and _"
