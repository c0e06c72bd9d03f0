// Decides which index a spelling belongs in.

import unicode

// One of the book's two indexes. The English one takes whatever isn't Arabic, such as Greek.
pub type Script = arabic | english

pub table Script.other(self) -> Script {
  :arabic  => :english
  :english => :arabic
}

// The first letter decides, or the first digit if there are no letters.
pub fn script_of(spelling: Str) -> Script {
  first =
    spelling.chars.first_where(is_full_letter) else spelling.chars.first_where(unicode.is_digit)
  if first is some(c) and unicode.script(c) is :arabic { :arabic } else { :english }
}

// A tatweel and the ʿ of a transliteration are letters too, but of no script.
fn is_full_letter(c: Char) -> Bool { unicode.is_letter(c) and unicode.script(c) is not :common }
