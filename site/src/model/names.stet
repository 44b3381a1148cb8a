// Compares titles and names as a coach reads them, whichever keyboard they came from.
import unicode

// Two names have the same key if they differ only in case, in the width of their spaces, in
// invisible characters, or in the style of their punctuation.
pub fn reading_key(name: Str) -> Text { plainly_typed(unicode.name_key(name)) }

pub fn is_same_name(one: Str, other: Str) -> Bool { reading_key(one) == reading_key(other) }

// The forms never accept a pair that would get a backup refused.
pub proof fn same_names_read_the_same(one: Str, other: Str) {
  require unicode.name_key(one) == unicode.name_key(other)
  claim reading_key(one) == reading_key(other)
}

fn plainly_typed(name: Str) -> Text {
  var plain = ""
  for char in name.chars {
    match char {
      '‘' | '’' | 'ʼ' => plain.add("'")
      '“' | '”' => plain.add("\"")
      '‐' | '‑' | '–' | '—' => plain.add("-")
      '…' => plain.add("...")
      else => if not unicode.is_default_ignorable(char) { plain.push_char(char) }
    }
  }

  unicode.words(plain).join(" ")
}

// Returns the place of a key that repeats an earlier one.
pub fn find_repeat(keys: [Text]) -> Int? {
  claim (result is none) == keys.all_distinct(key => key)
  claim if result is some(at) { 0 <= at < keys.size and keys[..at].has(keys[at]) }

  for at, key in keys {
    if keys[..at].has(key) { return at }
  }

  none
}
