// Tells when two families mean the same sponsor.
import codec
import email { Email }
import sha256
import unicode

// A number with its area code, but without its country's.
const national_digits = 10

// The key is the same however an email address or a phone number is spelled, and is none for
// anything else. It's a hash, since any query can read a table's keys.
pub fn sponsor_key(contact: Str) -> Text? {
  typed = unicode.trim(contact)
  spelling = if Email.read(typed) is some(address) { "{address}" } else { try phone_number(typed) }
  codec.hex(sha256.sha256(spelling))
}

fn phone_number(typed: Str) -> Text? {
  var digits = ""
  for character in typed.chars {
    match character {
      '0'..='9' => digits.push_char(character)
      ' ' | '-' | '.' | '(' | ')' | '+' => {}
      // A number that's pasted from a phone's contacts has spaces, dashes and marks of its own.
      '\u{a0}' | '\u{2000}'..='\u{202f}' => {}
      else => return none
    }
  }

  if national_digits <= digits.size <= 15 { digits[digits.size - national_digits..] } else { none }
}
