// Puts Roman numerals in order.

import ./alphabet { Alphabet }
import ./characters { is_separator }

// Writes IX as VIIII, which makes the order of the letters that of the numbers from I to XXXIX. The
// first word stays as it is, so that "IX Corps" is under I.
pub fn lengthen_nines(take heading: Text, alphabet: Alphabet) -> Text {
  if not heading.contains("ix") { return heading }

  var lengthened = "", follows_word = false
  for run in heading.char_list().chunks_by(is_separator) {
    word = run.map(c => "{c}").join("")
    is_nine = follows_word and word is "ix" | "xix" | "xxix" | "xxxix"
    lengthened.add(if is_nine { word.replace("ix", "viiii") } else { word })

    // A house may sort a symbol as a word, such as "&" as "and".
    follows_word = follows_word or not alphabet.replace_letters(word).chars.all(is_separator)
  }

  lengthened
}
