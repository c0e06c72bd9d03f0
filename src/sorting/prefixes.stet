// Finds the articles and leading words that a house ignores.

import unicode
import /src/rules { HouseRules }
import ./alphabet { Alphabet, long_al }
import ./characters { is_apostrophe, is_gap, is_separator }
import ./matching { longest_prefix, prefix_size, starts_with_word }

// A house's articles and leading words, in the simplified form that headings are matched in.
pub type Prefixes {
  articles: List<Text>,
  article_exceptions: List<Exception>,
  leading_words: List<LeadingWord>,
  // The articles and leading words that keep their ignored marks, such as "l'".
  pub readonly elisions: List<Text>,
}

// Its spelling ends with a space.
type LeadingWord { spelling: Text, exceptions: List<Exception> }

// An exception, split after the house's article or leading word, if any. That part is matched as
// the house's word is, so the exception "L'Aquila" also covers "L’Aquila".
type Exception { prefix: Text?, rest: Text }

pub fn Prefixes.new(rules: HouseRules, alphabet: Alphabet) -> Prefixes {
  simple_articles = rules.articles.map(article => alphabet.simplify(article))
  simple_words = rules.leading_words.map(word => alphabet.simplify("{word} "))
  elisions = (simple_articles + simple_words).filter_map(prefix => as_elision(prefix, alphabet))

  articles = simple_articles.flat_map(article => forms_of(article, alphabet, elisions))
  words = simple_words.flat_map(word => forms_of(word, alphabet, elisions))
  exceptions =
    rules.article_exceptions.flat_map(word => forms_of(alphabet.simplify(word), alphabet, elisions))

  // An exception needn't have all of an article to keep it, as "Al" keeps "al-".
  unsplit = exceptions.map(rest => Exception { prefix: none, rest })
  Prefixes {
    articles,
    article_exceptions: unsplit + articles.flat_map(article => split_after(article, exceptions)),
    leading_words: words.map(spelling => LeadingWord {
      spelling,
      exceptions: split_after(spelling.trim_suffix(" "), exceptions),
    }),
    elisions,
  }
}

// Returns an article or a leading word if it would match other words without its ignored marks.
// That's so if one is punctuation or ends it, but "ʿAbd" needs no ayn.
fn as_elision(prefix: Str, alphabet: Alphabet) -> Text? {
  if prefix.chars.any(c => is_separator(c) and alphabet.drops_early(c))
      or (prefix.chars.last() is some(last) and alphabet.drops_early(last)) {
    return prefix
  }

  // The house may ignore the apostrophe that a heading has, even though it doesn't ignore this one.
  if prefix.chars.any(is_apostrophe) { alphabet.drop_marks(prefix, []) } else { none }
}

// Returns what a house's word is matched as. Beside "'l-", the article "ʾl-" has two forms: a
// heading keeps that hamza, but still doesn't need one.
fn forms_of(word: Str, alphabet: Alphabet, elisions: [Text]) -> List<Text> {
  exact = elisions.filter(elision => word.contains(elision))
  var forms: List<Text> = [alphabet.drop_marks(word, exact)]
  forms.push_unique(alphabet.drop_marks(word, elisions))
  forms
}

// Returns those of `exceptions` that begin with `prefix`.
fn split_after(prefix: Str, exceptions: [Text]) -> List<Exception> {
  exceptions.filter_map(word => {
    size = try prefix_size(word, prefix)
    Exception { prefix: copy prefix, rest: word[size..] }
  })
}

// Whether `text` starts with this exception, in whole words.
fn Exception.covers(self, text: Str) -> Bool {
  size = if @prefix is some(prefix) { prefix_size(text, prefix) else return false } else { 0 }
  starts_with_word(text[size..], @rest)
}

// A heading's last word always stays. Punctuation is passed a character at a time, since a leading
// word may begin with some, as "'t" does.
pub fn Prefixes.drop_leading_words(self, heading: Str) -> Str {
  var kept = heading, rest = heading
  while rest.chars.first() is some(c) {
    if @leading_word_of(rest) is some((size, is_excepted))
        and not rest[size..].chars.all(is_separator) {
      if is_excepted { break }
      rest = rest[size..]
      kept = rest
    } else if is_separator(c) {
      rest = rest[c.utf8_size()..]
    } else {
      break
    }
  }

  kept
}

// Returns the size of the longest leading word that `text` starts with, and whether an exception
// covers it there. If several are as long, an exception to any of them counts.
fn Prefixes.leading_word_of(self, text: Str) -> (Int, Bool)? {
  found = @leading_words.filter_map(word => {
    size = try prefix_size(text, word.spelling)
    (size, word.exceptions.any(exception => exception.covers(text)))
  })

  found.max()
}

// Drops at most one article from each word. It looks after every separator, since an article may
// begin with another, as "'l-" does. The result is all in lower case.
pub fn Prefixes.drop_articles(self, heading: Str) -> Text {
  var kept = "", starts_word = true, article_end = 0
  for (at, c) in unicode.char_indices(heading) {
    if starts_word { article_end = at + @article_size(heading[at..]) }
    if at >= article_end { kept.push_char(unicode.fold_char(c)) }
    starts_word = at >= article_end and is_separator(c)
  }

  kept
}

// Returns the size of the article that `text` starts with, or 0 if there's none or it stands alone.
// Quotation marks or brackets may come between an article and its word.
fn Prefixes.article_size(self, text: Str) -> Int {
  // "Āl" means "family", so it isn't "al-" unless the house lists it with its macron.
  longest = if text.starts_with(long_al) {
    longest_prefix(text, @articles.filter(article => not article.starts_with("al-")))
  } else {
    longest_prefix(text, @articles)
  }

  size = longest else return 0
  if @article_exceptions.any(exception => exception.covers(text)) { return 0 }

  next = text[size..].chars.first_where(c => is_gap(c) or not is_separator(c)) else return 0
  if is_gap(next) { 0 } else { size }
}
