import unicode

// What a housemate or a chore is called.
pub type Name = Text where not it.is_blank()

// Returns none if nothing but spaces was typed.
pub fn read_name(typed: Str) -> Name? { Name.of(unicode.trim(typed)) }

pub fn is_same_name(a: Str, b: Str) -> Bool { unicode.name_key(a) == unicode.name_key(b) }

expect read_name("  Ada ") == "Ada"
expect read_name(" \u{a0}") is none
expect is_same_name("Zoë", "ZOË")
expect not is_same_name("Ada", "Adam")
