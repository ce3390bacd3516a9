// Which names a market or a part may have, and when two count as the same.
import unicode
import ./refusals { Refusal }

// What every name in a plan has to meet, including one that an earlier version saved.
pub fn valid_name(typed: Str, others: [Text]) -> Text {
  name = unicode.trim(typed)
  if name.is_empty() or name.chars.any(char => char.is_unsafe_to_print()) {
    fail Refusal.invalid_name
  }

  key = unicode.name_key(name)
  if others.first_where(other => unicode.name_key(other) == key) is some(taken) {
    fail Refusal.name_taken(taken)
  }

  name
}

// Names that look alike have the same key. NFKC of the whole name would match too much, such as ②
// with 2.
fn likeness_key(name: Str) -> Text {
  var seen = ""
  for char in name.chars {
    match char {
      '\u{ad}' | '\u{200b}'..='\u{200f}' | '\u{2060}' | '\u{feff}' => {}        // invisible
      '\u{3000}' | '\u{ff01}'..='\u{ff60}' => seen.add(unicode.nfkc("{char}"))  // full-width
      else => seen.push_char(char)
    }
  }

  unicode.name_key(seen)
}

// A name that's given now also has to look different from a blank, and from the others.
pub fn distinct_name(typed: Str, others: [Text]) -> Text {
  key = likeness_key(typed)
  if key.is_empty() { fail Refusal.invalid_name }
  if others.first_where(other => likeness_key(other) == key) is some(taken) {
    fail Refusal.name_taken(taken)
  }

  valid_name(typed, others)
}
