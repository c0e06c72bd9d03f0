// Cleans up a heading's text, by a house's rules for single characters.

import unicode
import /src/blanks { is_invisible }
import ./characters {
  is_comma, is_dash, is_dash_or_slash, is_gap, is_hamza_mark, is_on_letter, is_separator,
}
import ./matching { longest_prefix }

// The characters that a house ignores, and those that it sorts as others, all in lower case.
pub type Alphabet { ignored_marks: Set<Char>, sorts_as: Map<Char, Text> }

pub fn Alphabet.new(ignored: Str, replaced: Map<Char, Text>) -> Alphabet {
  ignored_marks = Set.of(ignored.char_list().map(c => unicode.fold_char(c)))
  var sorts_as = Map.of_pairs(
    replaced.map((letter, others) => (unicode.fold_char(letter), unicode.fold_full(others)))
  )
  sorts_as.retain((letter, _) => not ignored_marks.has(letter))
  Alphabet { ignored_marks, sorts_as }
}

pub fn Alphabet.ignores(self, c: Char) -> Bool { @ignored_marks.has(c) }

// Whether `c` is ignored, and goes before articles are looked for. A gap has to wait.
pub fn Alphabet.drops_early(self, c: Char) -> Bool { @ignores(c) and not is_gap(c) }

const macron = '\u{304}'

// Simplified text is in lower case, except that this stands for an "a" whose macron is ignored. So
// "Āl-" can still be told from "al-", while matching without regard to case passes over the macron.
const long_a = 'A'

// "Āl-", once it's simplified.
pub const long_al = "{long_a}l-"

// Removes the differences of case, ligatures, spacing, dashes and vowels that would hide an
// article. Marks that stand between letters stay, since one may be part of an article.
pub fn Alphabet.simplify(self, text: Str) -> Text {
  var simple = ""
  for c in decompose(text, typed => @ignores(typed) or @sorts_as.has(typed)).chars {
    if is_invisible(c) { continue }

    if @drops_early(c) {
      if not is_on_letter(c) or is_hamza_mark(c) { simple.push_char(c) }
      if c == macron and simple.ends_with("a") {
        _ = simple.pop()
        simple.push(long_a)
      }
    } else if c.is_space() {
      if not simple.is_empty() and not simple.ends_with(" ") { simple.push(' ') }
    } else if is_dash(c) {
      simple.push('-')
    } else {
      simple.push_char(c)
    }
  }

  unicode.nfc(join_thousands(simple))
}

// Splits ligatures and accented letters into their parts, in lower case. One that the house has a
// rule for stays whole, or the rule would never find it. ASCII has no parts, so it's passed over.
fn decompose(text: Str, has_rule: fn(Char) -> Bool) -> Text {
  var decomposed = ""
  for c in unicode.fold_simple(unicode.nfc(text)).chars {
    if c < '\u{80}' or has_rule(c) {
      decomposed.push_char(c)
      continue
    }

    parts = unicode.fold_full(unicode.nfkd("{c}"))

    // Unicode sets a lone mark on a space, which would split its word. One that's a symbol, such
    // as "´", stays one.
    if not c.is_space() and parts.strip_prefix(" ") is some(marks) {
      if is_separator(c) { decomposed.push_char(c) } else { decomposed.add(marks) }
    } else {
      decomposed.add(parts)
    }
  }

  decomposed
}

// Takes the separator out of "1,001". This comes before ignored marks and spaces go, or "100, 101"
// would be one number too.
fn join_thousands(text: Str) -> Text {
  var joined = "", follows_digit = false
  for (at, c) in unicode.char_indices(text) {
    separates_thousands = follows_digit
      and (is_comma(c) or c == '\u{66c}')
      and count_leading_digits(text[at + c.utf8_size()..]) == 3
    if not separates_thousands { joined.push_char(c) }
    follows_digit = unicode.is_digit(c)
  }

  joined
}

fn count_leading_digits(text: Str) -> Int {
  (digits, _) = unicode.split_prefix_where(text, unicode.is_digit)
  digits.char_count()
}

// The result is decomposed, so that a letter whose accent isn't ignored stays near the plain one.
pub fn Alphabet.replace_letters(self, text: Str) -> Text {
  var replaced = ""
  for c in text.chars {
    if @sorts_as.get(c) is some(others) { replaced.add(others) } else { replaced.push_char(c) }
  }

  unicode.nfd(replaced)
}

// Ignored characters go in two passes. Most would hide an article or split a word, so `drop_marks`
// takes them out before words are read. But an ignored gap, such as a hyphen, still shows where a
// word begins, so it stays until `drop_gaps`. Either pass could make one number of "1914–18" or
// "1914-18", so each leaves what `number_ends` finds.

// Takes out the ignored marks that `simplify` left. Where a word begins with one of `elisions`,
// that's kept whole, which tells "l'Égypte" from "Luxor".
pub fn Alphabet.drop_marks(self, text: Str, elisions: [Text]) -> Text {
  ends = @number_ends(text, is_dash_or_slash)
  var kept = "", starts_word = true, elision_end = 0
  for (at, c) in unicode.char_indices(text) {
    if starts_word and longest_prefix(text[at..], elisions) is some(size) {
      elision_end = max(elision_end, at + size)
    }

    if at >= elision_end and @drops_early(c) and not ends.has(at) { continue }
    kept.push_char(c)
    starts_word = is_separator(c)
  }

  kept
}

// Takes out the ignored gaps, and any other ignored character that's left. One that `ends_number`
// accepts stays between digits.
pub fn Alphabet.drop_gaps(self, text: Str, ends_number: fn(Char) -> Bool) -> List<Char> {
  ends = @number_ends(text, ends_number)
  var kept = List<Char>()
  for (at, c) in unicode.char_indices(text) {
    if not @ignores(c) or ends.has(at) { kept.push(c) }
  }

  kept
}

// Returns the position of an ignored divider between each two digits that have one. Other ignored
// marks beside it make no difference.
fn Alphabet.number_ends(self, text: Str, is_divider: fn(Char) -> Bool) -> Set<Int> {
  var ends = Set<Int>(), follows_digit = false, divider: Int? = none
  for (at, c) in unicode.char_indices(text) {
    if not follows_digit and not unicode.is_digit(c) { continue }

    if not @ignores(c) {
      follows_digit = unicode.is_digit(c)
      if divider.take() is some(end) and follows_digit { ends.add(end) }
    } else if follows_digit and is_divider(c) {
      divider = at
    }
  }

  ends
}
