// Works out where a heading sorts. A key is a list of numbers, so it can't be printed by mistake.

import unicode
import ./blanks { is_invisible }
import ./rules { HouseRules, Order }

pub type SortKey = List<Int>

// A letter's weight is its code point, which gives both alphabets their usual order. These weigh
// less, so that "Hasan, Zaki" comes before "Hasan Fathy", and numbers come before letters.
const comma_weight = -3
const space_weight = -2
const number_weight = -1

const macron = '\u{304}'

// House rules, in the simplified form that headings are matched in.
pub type Collator {
  articles: List<Text>,
  article_exceptions: List<Text>,
  // Each ends with a space.
  leading_words: List<Text>,
  // The articles and leading words that keep their ignored marks, such as "l'".
  elisions: List<Text>,
  ignored_marks: Set<Char>,
  sorts_as: Map<Char, Text>,
  order: Order,
  // Whether it's from `Collator.without_spacing`.
  is_unspaced: Bool = false,
}

pub fn Collator.new(rules: HouseRules) -> Collator {
  ignored_marks = Set.of(rules.ignored_marks.char_list().map(c => unicode.fold_char(c)))
  var sorts_as = Map.of_pairs(
    rules.sorts_as.map((letter, others) => (unicode.fold_char(letter), unicode.fold_full(others)))
  )
  sorts_as.retain((letter, _) => not ignored_marks.has(letter))

  articles = rules.articles.map(article => simplify(article, ignored_marks, sorts_as))
  exceptions = rules.article_exceptions.map(word => simplify(word, ignored_marks, sorts_as))
  leading_words = rules.leading_words.map(word => simplify("{word} ", ignored_marks, sorts_as))
  elisions = (articles + leading_words).filter_map(prefix => as_elision(prefix, ignored_marks))
  Collator {
    articles: articles.flat_map(article => forms_of(article, ignored_marks, elisions)),
    article_exceptions: exceptions.flat_map(word => forms_of(word, ignored_marks, elisions)),
    leading_words: leading_words.flat_map(word => forms_of(word, ignored_marks, elisions)),
    elisions,
    ignored_marks,
    sorts_as,
    order: rules.order,
  }
}

// Gives two headings the same key if they differ only in spacing. No article or leading word is
// ignored, and no Roman numeral is read, since it takes a space to find one.
pub fn Collator.without_spacing(rules: HouseRules) -> Collator {
  collator = Collator(HouseRules {
    ..rules,
    articles: [],
    leading_words: [],
    // The order alone would leave "10 000" as two numbers.
    ignored_marks: "{rules.ignored_marks} -",
    order: :letter_by_letter,
  })

  Collator { ..collator, is_unspaced: true }
}

// Whether `a` has the lower key, or the same key and the lower spelling.
pub spec fn Collator.puts_before(self, a: Text, b: Text) -> Bool {
  a != b and if @key(a) returns first and @key(b) returns second { (first, a) < (second, b) }
}

// Ties go by spelling, so that the order of the input makes no difference.
pub fn Collator.rank(self, heading: Str) -> (SortKey, Text) { (@key(heading), heading) }

pub fn Collator.key(self, heading: Str) -> SortKey {
  simple = drop_marks(simplify(heading, @ignored_marks, @sorts_as), @ignored_marks, @elisions)

  // Articles go first, or the "أل" of "ألف ليلة" would turn into one.
  words = @drop_articles(@drop_leading_words(simple))
  @weigh(@replace_letters(@lengthen_nines(words)))
}

// Removes the differences of case, ligatures, spacing, dashes and vowels that would hide an
// article. Marks that stand between letters stay, since one may be part of an article. The result
// is in lower case, except that an "a" whose macron is ignored becomes "A". That tells "Āl-" from
// "al-", while any other word can be matched without regard to case.
fn simplify(text: Str, ignored_marks: Set<Char>, sorts_as: Map<Char, Text>) -> Text {
  var simple = ""
  for c in decompose(text, typed => ignored_marks.has(typed) or sorts_as.has(typed)).chars {
    if is_invisible(c) { continue }

    if is_dropped(c, ignored_marks) {
      if not is_on_letter(c) or is_hamza_mark(c) { simple.push_char(c) }
      if c == macron and simple.ends_with("a") {
        _ = simple.pop()
        simple.push('A')
      }
    } else if c.is_space() {
      if not simple.is_empty() and not simple.ends_with(" ") { simple.push(' ') }
    } else if is_dash(c) {
      simple.push('-')
    } else {
      simple.push_char(c)
    }
  }

  unicode.nfc(join_thousands(simple))
}

// Takes the separator out of "1,001". This comes before ignored marks and spaces go, or "100, 101"
// would be one number too.
fn join_thousands(text: Str) -> Text {
  var joined = "", follows_digit = false
  for (at, c) in unicode.char_indices(text) {
    separates_thousands = follows_digit
      and (is_comma(c) or c == '\u{66c}')
      and count_leading_digits(text[at + c.utf8_size()..]) == 3
    if not separates_thousands { joined.push_char(c) }
    follows_digit = unicode.is_digit(c)
  }

  joined
}

fn count_leading_digits(text: Str) -> Int {
  (digits, _) = unicode.split_prefix_where(text, unicode.is_digit)
  digits.char_count()
}

// Splits ligatures and accented letters into their parts, in lower case. One that the house has a
// rule for stays whole, or the rule would never find it. ASCII has no parts, so it's passed over.
fn decompose(text: Str, has_rule: fn(Char) -> Bool) -> Text {
  var decomposed = ""
  for c in unicode.fold_simple(unicode.nfc(text)).chars {
    if c < '\u{80}' or has_rule(c) {
      decomposed.push_char(c)
      continue
    }

    parts = unicode.fold_full(unicode.nfkd("{c}"))

    // Unicode sets a lone mark on a space, which would split its word. One that's a symbol, such
    // as "´", stays one.
    if not c.is_space() and parts.strip_prefix(" ") is some(marks) {
      if is_separator(c) { decomposed.push_char(c) } else { decomposed.add(marks) }
    } else {
      decomposed.add(parts)
    }
  }

  decomposed
}

// A madda or a hamza shows that an alif isn't the article's, so even a house that ignores them has
// them kept until the articles have been found.
fn is_hamza_mark(c: Char) -> Bool { c is '\u{653}'..='\u{655}' }

fn is_separator(c: Char) -> Bool { c == ' ' or unicode.is_punctuation_or_symbol(c) }

// The separators that have a weight.
fn is_gap(c: Char) -> Bool { is_comma(c) or c is ' ' | '-' | '/' }

fn is_comma(c: Char) -> Bool { c is ',' | '،' }

// Any hyphen or dash.
fn is_dash(c: Char) -> Bool { unicode.category(c) is :dash_punctuation }

// The second is the full-width form.
fn is_slash(c: Char) -> Bool { c is '/' | '\u{ff0f}' }

fn is_apostrophe(c: Char) -> Bool { c is '\'' | '‘' | '’' | '`' }

// An accent, a vowel mark or a tatweel.
fn is_on_letter(c: Char) -> Bool { unicode.category(c) is :nonspacing_mark or c == '\u{640}' }

// Returns an article or a leading word if it would match other words without its ignored marks.
// That's so if one is punctuation or ends it, but "ʿAbd" needs no ayn.
fn as_elision(prefix: Str, ignored_marks: Set<Char>) -> Text? {
  if prefix.chars.any(c => is_separator(c) and is_dropped(c, ignored_marks))
      or (prefix.chars.last() is some(last) and is_dropped(last, ignored_marks)) {
    return prefix
  }

  // The house may ignore the apostrophe that a heading has, even though it doesn't ignore this one.
  if prefix.chars.any(is_apostrophe) { drop_marks(prefix, ignored_marks, []) } else { none }
}

// Returns what a house's word is matched as. Beside "'l-", the article "ʾl-" has two forms: a
// heading keeps that hamza, but still doesn't need one.
fn forms_of(word: Str, ignored_marks: Set<Char>, elisions: [Text]) -> List<Text> {
  exact = elisions.filter(elision => word.contains(elision))
  var forms: List<Text> = [drop_marks(word, ignored_marks, exact)]
  forms.push_unique(drop_marks(word, ignored_marks, elisions))
  forms
}

// An ignored hyphen or space still divides words, so it's only left out as they're weighed.
fn is_dropped(c: Char, ignored_marks: Set<Char>) -> Bool { ignored_marks.has(c) and not is_gap(c) }

// Returns the position of an ignored divider between each two digits that have one. It has to stay,
// or "1914–18" would be one number. Other ignored marks beside it make no difference.
fn number_ends(text: Str, ignored_marks: Set<Char>, is_divider: fn(Char) -> Bool) -> Set<Int> {
  var ends = Set<Int>(), follows_digit = false, divider: Int? = none
  for (at, c) in unicode.char_indices(text) {
    if not follows_digit and not unicode.is_digit(c) { continue }

    if not ignored_marks.has(c) {
      follows_digit = unicode.is_digit(c)
      if divider.take() is some(end) and follows_digit { ends.add(end) }
    } else if follows_digit and is_divider(c) {
      divider = at
    }
  }

  ends
}

// Takes out the ignored marks that `simplify` left, so that they don't split words. Where a word
// begins with one of `elisions`, that's kept whole, which tells "l'Égypte" from "Luxor".
fn drop_marks(text: Str, ignored_marks: Set<Char>, elisions: [Text]) -> Text {
  ends = number_ends(text, ignored_marks, c => is_dash(c) or is_slash(c))
  var kept = "", starts_word = true, elision_end = 0
  for (at, c) in unicode.char_indices(text) {
    if starts_word and longest_prefix(text[at..], elisions) is some(size) {
      elision_end = max(elision_end, at + size)
    }

    if at >= elision_end and is_dropped(c, ignored_marks) and not ends.has(at) { continue }
    kept.push_char(c)
    starts_word = is_separator(c)
  }

  kept
}

// A heading's last word always stays. Punctuation is passed a character at a time, since a leading
// word may begin with some, as "'t" does.
fn Collator.drop_leading_words(self, heading: Str) -> Str {
  var kept = heading, rest = heading
  while rest.chars.first() is some(c) {
    if longest_prefix(rest, @leading_words) is some(size)
        and not rest[size..].chars.all(is_separator) {
      if @keeps_leading_word(rest, size) { break }
      rest = rest[size..]
      kept = rest
    } else if is_separator(c) {
      rest = rest[c.utf8_size()..]
    } else {
      break
    }
  }

  kept
}

// Whether an exception covers the leading word that's the first `size` bytes of `text`.
fn Collator.keeps_leading_word(self, text: Str, size: Int) -> Bool {
  @leading_words.any(word => {
    prefix_size(text, word) == size and @has_exception_for(text, word.trim_suffix(" "))
  })
}

// Drops at most one article from each word. It looks after every separator, since an article may
// begin with another, as "'l-" does. The result is all in lower case.
fn Collator.drop_articles(self, heading: Str) -> Text {
  var kept = "", starts_word = true, article_end = 0
  for (at, c) in unicode.char_indices(heading) {
    if starts_word { article_end = at + @article_size(heading[at..]) }
    if at >= article_end { kept.push_char(unicode.fold_char(c)) }
    starts_word = at >= article_end and is_separator(c)
  }

  kept
}

// Returns the size of the article that `text` starts with, or 0 if there's none or it stands alone.
// Quotation marks or brackets may come between an article and its word.
fn Collator.article_size(self, text: Str) -> Int {
  // "Āl" means "family", so it isn't "al-" unless the house lists it with its macron.
  longest = if text.starts_with("Al-") {
    longest_prefix(text, @articles.filter(article => not article.starts_with("al-")))
  } else {
    longest_prefix(text, @articles)
  }

  size = longest else return 0
  if @starts_with_exception(text) { return 0 }

  next = text[size..].chars.first_where(c => is_gap(c) or not is_separator(c)) else return 0
  if is_gap(next) { 0 } else { size }
}

fn Collator.starts_with_exception(self, text: Str) -> Bool {
  @article_exceptions.any(word => starts_with_word(text, word))
    or @articles.any(article => @has_exception_for(text, article))
}

// Whether `text` starts with an exception that begins with `prefix`, an article or a leading word.
// The two may type its apostrophe differently, as "L'Aquila" and "L’Aquila" do.
fn Collator.has_exception_for(self, text: Str, prefix: Str) -> Bool {
  size = prefix_size(text, prefix) else return false
  @article_exceptions.any(word => {
    prefix_size(word, prefix) is some(own) and starts_with_word(text[size..], word[own..])
  })
}

fn starts_with_word(text: Str, word: Str) -> Bool {
  start = text.first_bytes(word.size)
  if not unicode.equals_no_case(start, word) { return false }
  next = text[start.size..].chars.first() else return true
  is_separator(next)
}

// Returns the size of the longest of `prefixes` that `text` starts with, leaving out empty ones.
fn longest_prefix(text: Str, prefixes: [Text]) -> Int? {
  prefixes.filter_map(prefix => prefix_size(text, prefix)).max()
}

// Returns how much of `text` a house's `prefix` matches, or none if it doesn't or is empty.
fn prefix_size(text: Str, prefix: Str) -> Int? {
  var size = 0
  for listed in prefix.chars {
    typed = try text[size..].chars.first()
    if not matches(listed, typed) { return none }
    size += typed.utf8_size()
  }

  if size > 0 { size } else { none }
}

// Whether a heading may have `typed` where a house's article or leading word has `listed`.
fn matches(listed: Char, typed: Char) -> Bool {
  unicode.fold_char(typed) == unicode.fold_char(listed)
    or (is_apostrophe(listed) and (is_apostrophe(typed) or typed is 'ʼ' | 'ʾ'))
}

// Writes IX as VIIII, which makes the order of the letters that of the numbers from I to XXXIX. The
// first word stays as it is, so that "IX Corps" is under I.
fn Collator.lengthen_nines(self, take heading: Text) -> Text {
  if @is_unspaced or not heading.contains("ix") { return heading }

  var lengthened = "", follows_word = false
  for run in heading.char_list().chunks_by(is_separator) {
    word = run.map(c => "{c}").join("")
    is_nine = follows_word and word is "ix" | "xix" | "xxix" | "xxxix"
    lengthened.add(if is_nine { word.replace("ix", "viiii") } else { word })

    // A house may sort a symbol as a word, such as "&" as "and".
    follows_word = follows_word or not @replace_letters(word).chars.all(is_separator)
  }

  lengthened
}

// The result is decomposed, so that a letter whose accent isn't ignored stays near the plain one.
fn Collator.replace_letters(self, heading: Str) -> Text {
  var replaced = ""
  for c in heading.chars {
    if @sorts_as.get(c) is some(others) { replaced.add(others) } else { replaced.push_char(c) }
  }

  unicode.nfd(replaced)
}

// Separators at either end have no weight.
fn Collator.weigh(self, heading: Str) -> SortKey {
  // A dash is spacing, even between digits.
  ends = number_ends(heading, @ignored_marks, c => is_slash(c) or (is_dash(c) and not @is_unspaced))
  var counted = List<Char>()
  for (at, c) in unicode.char_indices(heading) {
    if not @ignored_marks.has(c) or ends.has(at) { counted.push(c) }
  }

  first = counted.find_where(c => not is_separator(c)) else return []
  last = counted.find_last_where(c => not is_separator(c)) else panic("a first but no last")

  var key = List<Int>()
  for run in counted[first..last + 1].chunks_by(kind_of) {
    match kind_of(run[0]) {
      :letter => key.append(run.map(c => Int(c)))
      :digit => key.append(weigh_number(run))
      :separator => if @weigh_gap(run) is some(weight) { key.push(weight) }
    }
  }

  key
}

type CharKind = letter | digit | separator

fn kind_of(c: Char) -> CharKind {
  if is_separator(c) { :separator } else if unicode.is_digit(c) { :digit } else { :letter }
}

// The count of digits comes first, which puts 9 before 10 for numbers of any length.
fn weigh_number(digits: [Char]) -> SortKey {
  values = digits.filter_map(c => unicode.digit_value(c))
  start = values.find_where(value => value != 0) else values.size
  [number_weight, values.size - start] + values[start..]
}

// Other punctuation, such as the apostrophe in "Qur'an", has no weight. Nor has an ignored divider
// that was kept to end a number.
fn Collator.weigh_gap(self, gap: [Char]) -> Int? {
  if gap.all(c => @ignored_marks.has(c)) { return none }
  if gap.any(is_comma) { return comma_weight }
  if @order is :word_by_word and gap.any(is_gap) { space_weight } else { none }
}
