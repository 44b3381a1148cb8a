// Compares titles and names as a coach reads them, whichever keyboard they came from.
import unicode

// People type these as apostrophes, though Unicode has them as accents, letters or ornaments.
const apostrophes = "´`ʼʻʽʹʾʿˈˊ\u{02cb}\u{02ee}΄᾽᾿῾ꞌ\u{ff40}❛❜"

// Two names have the same key if they have the same words, apart from case and invisible
// characters. Punctuation counts as a space, unless there's nothing else to go by.
pub fn reading_key(name: Str) -> Text {
  visible = without_invisibles(unicode.name_key(name))
  words = unicode.split_where(visible, counts_as_space).filter(word => not word.is_empty())
  if words.is_empty() { with_plain_marks(visible) } else { words.join(" ") }
}

fn counts_as_space(char: Char) -> Bool {
  char == ' ' or unicode.category(char).label.starts_with("P") or apostrophes.contains("{char}")
}

pub fn is_same_name(one: Str, other: Str) -> Bool { reading_key(one) == reading_key(other) }

// The forms never accept a pair that would get a backup refused.
pub proof fn same_names_read_the_same(one: Str, other: Str) {
  require unicode.name_key(one) == unicode.name_key(other)
  claim reading_key(one) == reading_key(other)
}

// Drops invisible characters and extra spaces.
fn without_invisibles(name: Str) -> Text {
  var visible = ""
  for char in name.chars {
    if not unicode.is_default_ignorable(char) { visible.push_char(char) }
  }

  unicode.words(visible).join(" ")
}

// Drops the styling of quotes, dashes and ellipses. That matters only in a name that's all
// punctuation, since anywhere else these marks count as spaces.
fn with_plain_marks(name: Str) -> Text {
  var plain = ""
  for char in name.chars {
    match char {
      '‘' | '’' | 'ʼ' => plain.add("'")
      '“' | '”' => plain.add("\"")
      '‐' | '‑' | '–' | '—' => plain.add("-")
      '…' => plain.add("...")
      else => plain.push_char(char)
    }
  }

  plain
}

// Returns the place of a key that repeats an earlier one.
pub fn find_repeat(keys: [Text]) -> Int? {
  claim (result is none) == keys.all_distinct(key => key)
  claim if result is some(at) { 0 <= at < keys.size and keys[..at].has(keys[at]) }

  for at, key in keys {
    if keys[..at].has(key) { return at }
  }

  none
}
