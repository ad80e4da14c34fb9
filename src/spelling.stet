// Evens out the ways that different people type one name or code.
import unicode

// Leaves one plain space between words, and one way of writing each accented letter.
pub fn tidy(name: Str) -> Text { unicode.nfkc(name).words().list().join(" ") }

// A school code as it's saved. One that's pasted from a flyer may have any kind of space or dash.
pub fn plain_code(typed: Str) -> Text {
  var kept = ""
  for character in typed.chars {
    if unicode.category(character) is not :space_separator | :dash_punctuation | :control
        | :format {
      kept.push_char(character)
    }
  }

  kept.upper_ascii()
}

test plain_code {
  "ab2de-FGH9K"                               => "AB2DEFGH9K"
  " a b--2\t"                                 => "AB2"
  "A\u{a0}B\u{2011}C\u{2013}D\u{ad}E\u{200b}" => "ABCDE"
  "a_b.é"                                     => "A_B.é"
  " - "                                       => ""
}
