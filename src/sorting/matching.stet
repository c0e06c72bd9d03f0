// Matches a house's words against the start of a simplified text.

import unicode
import ./characters { is_apostrophe, is_separator }

// Returns the size of the longest of `prefixes` that `text` starts with, leaving out empty ones.
pub fn longest_prefix(text: Str, prefixes: [Text]) -> Int? {
  prefixes.filter_map(prefix => prefix_size(text, prefix)).max()
}

// Returns how much of `text` a house's `prefix` matches, or none if it doesn't or is empty.
pub fn prefix_size(text: Str, prefix: Str) -> Int? {
  var size = 0
  for listed in prefix.chars {
    typed = try text[size..].chars.first()
    if not matches(listed, typed) { return none }
    size += typed.utf8_size()
  }

  if size > 0 { size } else { none }
}

// Whether a heading may have `typed` where a house's article or leading word has `listed`.
fn matches(listed: Char, typed: Char) -> Bool {
  unicode.fold_char(typed) == unicode.fold_char(listed)
    or (is_apostrophe(listed) and (is_apostrophe(typed) or typed is 'ʼ' | 'ʾ'))
}

// Whether `text` starts with `word`, in any case, and a word of `text` ends there.
pub fn starts_with_word(text: Str, word: Str) -> Bool {
  start = text.first_bytes(word.size)
  if not unicode.equals_no_case(start, word) { return false }
  next = text[start.size..].chars.first() else return true
  is_separator(next)
}
