// The names that a player gives to places. They use only what the draftsman's alphabet can letter.

pub const longest_name = 12

pub type Name = Text where 1 <= it.size <= longest_name and it.bytes.all(is_allowed)

// `place` is the place's number.
pub data Naming { place: Size, name: Name }

// What the scales of one revision were surveyed with. Those that were near no name are left out.
pub type NamesByCell = Map<Size, List<Naming>>

pub type Refusal = wrong_characters | too_long

fn is_allowed(byte: u8) -> Bool { byte is 'A'..='Z' | 'a'..='z' | '0'..='9' | ' ' | '.' | '?' }

fn without_spare_spaces(typed: Str) -> Text {
  typed.split(' ').list().filter(word => not word.is_empty()).join(" ")
}

// This is none if there's nothing but spaces, which asks for the Survey's own names.
pub fn read_name(typed: Str) -> Name? {
  spec tidy = without_spare_spaces(typed)
  claim succeeds == (tidy.size <= 12 and tidy.bytes.all(is_allowed))
  claim if succeeds { (result else "") == tidy }

  name = without_spare_spaces(typed)
  if not name.bytes.all(is_allowed) { fail Refusal.wrong_characters }
  if name.size > longest_name { fail Refusal.too_long }
  if name.is_empty() { none } else { Name(name) }
}
