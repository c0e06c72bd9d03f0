// Works out where a heading sorts. A key is a list of numbers, so it can't be printed by mistake.

import unicode
import ./rules { HouseRules, Order }
import ./sorting/alphabet { Alphabet }
import ./sorting/characters { is_dash_or_slash, is_slash }
import ./sorting/numerals { lengthen_nines }
import ./sorting/prefixes { Prefixes }
import ./sorting/weights { weigh }

pub type SortKey = List<Int>

// A house's rules for sorting, ready to apply to a heading.
pub type Collator {
  alphabet: Alphabet,
  // The same, but it also ignores spaces and hyphens.
  unspaced: Alphabet,
  prefixes: Prefixes,
  order: Order,
}

pub fn Collator.new(rules: HouseRules) -> Collator {
  alphabet = Alphabet(rules.ignored_marks, rules.sorts_as)
  unspaced = Alphabet("{rules.ignored_marks} -", rules.sorts_as)
  prefixes = Prefixes(rules, alphabet)
  Collator { alphabet, unspaced, prefixes, order: rules.order }
}

// Whether `a` has the lower key, or the same key and the lower spelling.
pub spec fn Collator.puts_before(self, a: Text, b: Text) -> Bool {
  a != b and if @key(a) returns first and @key(b) returns second { (first, a) < (second, b) }
}

// Ties go by spelling, so that the order of the input makes no difference.
pub fn Collator.rank(self, heading: Str) -> (SortKey, Text) { (@key(heading), heading) }

pub fn Collator.key(self, heading: Str) -> SortKey {
  simple = @alphabet.drop_marks(@alphabet.simplify(heading), @prefixes.elisions)

  // Articles go before letters are replaced, or the "أل" of "ألف ليلة" would turn into one.
  words = @prefixes.drop_articles(@prefixes.drop_leading_words(simple))
  letters = @alphabet.replace_letters(lengthen_nines(words, @alphabet))
  weigh(@alphabet.drop_gaps(letters, is_dash_or_slash), @alphabet, @order)
}

// Gives two headings the same key if they differ only in spacing. No article or leading word is
// ignored, and no Roman numeral is read, since it takes a space to find one.
pub fn Collator.unspaced_key(self, heading: Str) -> SortKey {
  simple = @unspaced.drop_marks(@unspaced.simplify(heading), [])
  letters = @unspaced.replace_letters(unicode.fold_simple(simple))

  // A space or a dash is spacing even between digits, so only a slash still ends a number.
  weigh(@unspaced.drop_gaps(letters, is_slash), @unspaced, :letter_by_letter)
}
