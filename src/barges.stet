// A barge is only a name that its skipper types. This says which names are one barge's.
import unicode

// Names aren't compared in SQL, since what the database takes for a capital depends on its locale.
pub fn is_same_barge(one: Str, other: Str) -> Bool { barge_key(one) == barge_key(other) }

// A name's letters and digits, with their accents, or all of the name if it has none.
fn barge_key(name: Str) -> Text {
  whole = unicode.name_key(name)
  var key = "", is_in_key = false
  for c in unicode.nfd(whole).chars {
    if unicode.is_default_ignorable(c) { continue }

    // An accent goes the way of the character that it's on.
    if unicode.category(c) is not :nonspacing_mark | :spacing_mark {
      is_in_key = is_letter_or_digit(c)
    }

    if is_in_key { key.push_char(c) }
  }

  if key.is_empty() { whole } else { key }
}

fn is_letter_or_digit(c: Char) -> Bool {
  // Unicode calls some of these letters, but they look like apostrophes and loose accents.
  if c is '\u{2b9}'..='\u{2ff}' { return false }
  unicode.is_letter(c) or unicode.category(c) is :decimal_number | :letter_number | :other_number
}
