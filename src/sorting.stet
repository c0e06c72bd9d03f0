// Works out where a heading sorts. A key is a list of numbers, so it can't be printed by mistake.

import unicode
import ./rules { HouseRules, Order }
import ./sorting/alphabet { Alphabet, long_al }
import ./sorting/characters { is_apostrophe, is_dash_or_slash, is_gap, is_separator, is_slash }
import ./sorting/matching { longest_prefix, prefix_size, starts_with_word }
import ./sorting/numerals { lengthen_nines }
import ./sorting/weights { weigh }

pub type SortKey = List<Int>

// House rules, in the simplified form that headings are matched in.
pub type Collator {
  articles: List<Text>,
  article_exceptions: List<Text>,
  // Each ends with a space.
  leading_words: List<Text>,
  // The articles and leading words that keep their ignored marks, such as "l'".
  elisions: List<Text>,
  alphabet: Alphabet,
  // The same, but it also ignores spaces and hyphens.
  unspaced: Alphabet,
  order: Order,
}

pub fn Collator.new(rules: HouseRules) -> Collator {
  alphabet = Alphabet(rules.ignored_marks, rules.sorts_as)
  articles = rules.articles.map(article => alphabet.simplify(article))
  exceptions = rules.article_exceptions.map(word => alphabet.simplify(word))
  leading_words = rules.leading_words.map(word => alphabet.simplify("{word} "))
  elisions = (articles + leading_words).filter_map(prefix => as_elision(prefix, alphabet))
  Collator {
    articles: articles.flat_map(article => forms_of(article, alphabet, elisions)),
    article_exceptions: exceptions.flat_map(word => forms_of(word, alphabet, elisions)),
    leading_words: leading_words.flat_map(word => forms_of(word, alphabet, elisions)),
    elisions,
    alphabet,
    unspaced: Alphabet("{rules.ignored_marks} -", rules.sorts_as),
    order: rules.order,
  }
}

// Whether `a` has the lower key, or the same key and the lower spelling.
pub spec fn Collator.puts_before(self, a: Text, b: Text) -> Bool {
  a != b and if @key(a) returns first and @key(b) returns second { (first, a) < (second, b) }
}

// Ties go by spelling, so that the order of the input makes no difference.
pub fn Collator.rank(self, heading: Str) -> (SortKey, Text) { (@key(heading), heading) }

pub fn Collator.key(self, heading: Str) -> SortKey {
  simple = @alphabet.drop_marks(@alphabet.simplify(heading), @elisions)

  // Articles go first, or the "أل" of "ألف ليلة" would turn into one.
  words = @drop_articles(@drop_leading_words(simple))
  letters = @alphabet.replace_letters(lengthen_nines(words, @alphabet))
  weigh(@alphabet.drop_gaps(letters, is_dash_or_slash), @alphabet, @order)
}

// Gives two headings the same key if they differ only in spacing. No article or leading word is
// ignored, and no Roman numeral is read, since it takes a space to find one.
pub fn Collator.unspaced_key(self, heading: Str) -> SortKey {
  simple = @unspaced.drop_marks(@unspaced.simplify(heading), [])
  letters = @unspaced.replace_letters(unicode.fold_simple(simple))

  // A space or a dash is spacing even between digits, so only a slash still ends a number.
  weigh(@unspaced.drop_gaps(letters, is_slash), @unspaced, :letter_by_letter)
}

// Returns an article or a leading word if it would match other words without its ignored marks.
// That's so if one is punctuation or ends it, but "ʿAbd" needs no ayn.
fn as_elision(prefix: Str, alphabet: Alphabet) -> Text? {
  if prefix.chars.any(c => is_separator(c) and alphabet.drops_early(c))
      or (prefix.chars.last() is some(last) and alphabet.drops_early(last)) {
    return prefix
  }

  // The house may ignore the apostrophe that a heading has, even though it doesn't ignore this one.
  if prefix.chars.any(is_apostrophe) { alphabet.drop_marks(prefix, []) } else { none }
}

// Returns what a house's word is matched as. Beside "'l-", the article "ʾl-" has two forms: a
// heading keeps that hamza, but still doesn't need one.
fn forms_of(word: Str, alphabet: Alphabet, elisions: [Text]) -> List<Text> {
  exact = elisions.filter(elision => word.contains(elision))
  var forms: List<Text> = [alphabet.drop_marks(word, exact)]
  forms.push_unique(alphabet.drop_marks(word, elisions))
  forms
}

// A heading's last word always stays. Punctuation is passed a character at a time, since a leading
// word may begin with some, as "'t" does.
fn Collator.drop_leading_words(self, heading: Str) -> Str {
  var kept = heading, rest = heading
  while rest.chars.first() is some(c) {
    if longest_prefix(rest, @leading_words) is some(size)
        and not rest[size..].chars.all(is_separator) {
      if @keeps_leading_word(rest, size) { break }
      rest = rest[size..]
      kept = rest
    } else if is_separator(c) {
      rest = rest[c.utf8_size()..]
    } else {
      break
    }
  }

  kept
}

// Whether an exception covers the leading word that's the first `size` bytes of `text`.
fn Collator.keeps_leading_word(self, text: Str, size: Int) -> Bool {
  @leading_words.any(word => {
    prefix_size(text, word) == size and @has_exception_for(text, word.trim_suffix(" "))
  })
}

// Drops at most one article from each word. It looks after every separator, since an article may
// begin with another, as "'l-" does. The result is all in lower case.
fn Collator.drop_articles(self, heading: Str) -> Text {
  var kept = "", starts_word = true, article_end = 0
  for (at, c) in unicode.char_indices(heading) {
    if starts_word { article_end = at + @article_size(heading[at..]) }
    if at >= article_end { kept.push_char(unicode.fold_char(c)) }
    starts_word = at >= article_end and is_separator(c)
  }

  kept
}

// Returns the size of the article that `text` starts with, or 0 if there's none or it stands alone.
// Quotation marks or brackets may come between an article and its word.
fn Collator.article_size(self, text: Str) -> Int {
  // "Āl" means "family", so it isn't "al-" unless the house lists it with its macron.
  longest = if text.starts_with(long_al) {
    longest_prefix(text, @articles.filter(article => not article.starts_with("al-")))
  } else {
    longest_prefix(text, @articles)
  }

  size = longest else return 0
  if @starts_with_exception(text) { return 0 }

  next = text[size..].chars.first_where(c => is_gap(c) or not is_separator(c)) else return 0
  if is_gap(next) { 0 } else { size }
}

fn Collator.starts_with_exception(self, text: Str) -> Bool {
  @article_exceptions.any(word => starts_with_word(text, word))
    or @articles.any(article => @has_exception_for(text, article))
}

// Whether `text` starts with an exception that begins with `prefix`, an article or a leading word.
// The two may type its apostrophe differently, as "L'Aquila" and "L’Aquila" do.
fn Collator.has_exception_for(self, text: Str, prefix: Str) -> Bool {
  size = prefix_size(text, prefix) else return false
  @article_exceptions.any(word => {
    prefix_size(word, prefix) is some(own) and starts_with_word(text[size..], word[own..])
  })
}
