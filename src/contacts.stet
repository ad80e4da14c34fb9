// Tells when two families mean the same sponsor.
import codec
import email { Email }
import sha256
import unicode

// How many of a phone number's last digits are compared.
const key_digits = 10
const run_digits = 8

// The key is the same however an email address or a phone number is spelled, and is none for
// anything else. It's a hash, since any query can read a table's keys.
pub fn sponsor_key(contact: Str) -> Text? {
  typed = unicode.trim(contact)
  spelling = if Email.read(typed) is some(address) { "{address}" } else { try phone_number(typed) }
  codec.hex(sha256.sha256(spelling))
}

// Every eight digits in a row of a phone number, from its start to its end. Those may well be the
// same in two spellings that have different keys. An email address has none.
pub fn digit_runs(contact: Str) -> List<Text> {
  if contact.has('@') { return [] }
  digits = contact.bytes.filter(it => it.is_digit())
  var runs = List<Text>()
  for end in run_digits..=digits.size { runs.push(digits[end - run_digits..end].utf8_lossy()) }
  runs
}

// The last digits of the number, as it's dialed in its own country.
fn phone_number(typed: Str) -> Text? {
  digits = try digits_of(typed)
  if digits.size <= key_digits { return last_digits(digits) }
  if typed.has('+') { return from_abroad(digits) }
  for exit_code in ["0011", "00", "011"] {
    rest = digits.strip_prefix(exit_code) else continue
    if rest.size >= key_digits { return from_abroad(rest) }
  }

  // With any other start, the extra digits could as well be an extension as a country's code.
  has_trunk_code = digits.starts_with("0") or (digits.starts_with("1") and digits.size == 11)
  if has_trunk_code { last_digits(digits) } else { none }
}

// `digits` starts with a country's code.
fn from_abroad(digits: Str) -> Text? {
  size = country_code_size(digits[..2].to_int() else panic("they're digits"))
  (code, rest) = (digits[..size], digits[size..])
  national = rest.strip_prefix("0") else rest  // as in +61 (0)412 345 678
  if code == "1" and national.size != key_digits { return none }

  // At home, a number of nine digits is dialed after a 0.
  if national.size == 9 { return "0{national}" }
  last_digits("{code}{national}")
}

table country_code_size(first_two_digits: Int) -> Int {
  10..=19 or 70..=79 => 1
  20 or 27 or 30..=34 or 36 or 39..=41 or 43..=49 => 2
  51..=58 or 60..=66 or 81 or 82 or 84 or 86 or 90..=95 or 98 => 2
  else               => 3
}

fn last_digits(digits: Str) -> Text? {
  if key_digits <= digits.size <= 15 { digits[digits.size - key_digits..] } else { none }
}

fn digits_of(typed: Str) -> Text? {
  var digits = ""
  for character in typed.chars {
    match character {
      '0'..='9' => digits.push_char(character)
      ' ' | '-' | '.' | '(' | ')' => {}
      '+' if digits.is_empty() => {}
      // A number that's pasted from a phone's contacts has spaces, dashes and marks of its own.
      '\u{a0}' | '\u{2000}'..='\u{202f}' => {}
      else => return none
    }
  }

  digits
}
