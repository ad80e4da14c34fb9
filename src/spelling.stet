// Evens out the ways that different people type one name.
import unicode

// Leaves one plain space between words, and one way of writing each accented letter.
pub fn tidy(name: Str) -> Text { unicode.nfkc(name).words().list().join(" ") }
