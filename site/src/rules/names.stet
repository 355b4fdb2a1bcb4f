// No two of a club's kickers have the same name.
import unicode
import ./club { Kicker, Name, longest_name }

pub type NameProblem = blank | too_long | taken

// Tidies a name that's been typed for the kicker with this id, who may be new.
pub fn check_name(kickers: [Kicker], typed: Str, kicker_id: Str) -> Name {
  trimmed = unicode.trim(typed)
  if trimmed.is_empty() { fail NameProblem.blank }
  name = Name.of(trimmed) else fail NameProblem.too_long
  if is_taken(kickers, name, kicker_id) { fail NameProblem.taken }
  name
}

fn is_taken(kickers: [Kicker], name: Str, kicker_id: Str) -> Bool {
  kickers.any(
    other => other.id != kicker_id and unicode.name_key(other.name) == unicode.name_key(name)
  )
}

// A backup from another device may have a different kicker of the same name. They get a number.
pub fn free_name(kickers: [Kicker], kicker: Kicker) -> Name {
  claim not is_taken(kickers, result, kicker.id)
  claim if not is_taken(kickers, kicker.name, kicker.id) { result == kicker.name }

  var name: Text = kicker.name, number = 1
  while is_taken(kickers, name, kicker.id) {
    number += 1
    name = "{kicker.name.first_bytes(longest_name - 8)} ({number})"
  }

  name
}
