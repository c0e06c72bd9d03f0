// The choices that a press makes about its indexes.

// A press's rules. One set serves both indexes, since either may hold words of the other script.
// Case never matters in them, and none of them changes how a heading is spelled.
pub data HouseRules {
  // Prefixes that sorting ignores on any word, such as "al-" and "ال". An apostrophe here or in a
  // leading word matches any of ', ‘, ’, `, ʼ and ʾ in a heading.
  articles: List<Text> = [],
  // Words and names that only seem to begin with an article or a leading word, such as "الله" and
  // "An Lushan". Each matches in whole words.
  article_exceptions: List<Text> = [],
  // Whole words that sorting ignores at the start of a heading, such as "the" or "ابن".
  leading_words: List<Text> = [],
  // Each character here is ignored in sorting. Give an accent as a combining mark: U+0304 makes
  // "ā" sort as "a", however it was typed. Punctuation still counts in an article or a leading
  // word, such as "l'" or "al-".
  ignored_marks: Text = "",
  // Letters that sort as others do, such as 'أ' as "ا". A rule for 'ǧ' holds even if its accent is
  // ignored.
  sorts_as: Map<Char, Text> = Map(),
  order: Order = :word_by_word,
  // Whether each variant gets an entry that points to its heading, as in "Avicenna, see Ibn Sina".
  lists_variants: Bool = true,
  // Whether marks on neighbouring pages make a range. If not, mentions on 12 and 13 are "12, 13",
  // and only a passage gives "12–13". Notes on neighbouring pages never join.
  joins_neighbours: Bool = true,
  // The most levels that an index may print, or none for no limit. A main heading is level 1, and 0
  // counts as 1. A deeper term's pages and references go under the entry where it's cut short.
  max_levels: u32? = none,
}

pub type Order =
  // "Abu Zayd" comes before "Abulafia".
  | word_by_word
  // Spaces and hyphens are ignored, so "Abulafia" comes before "Abu Zayd".
  | letter_by_letter

// Returns common rules for Arabic and English, for a press to start from.
export fn HouseRules.standard() -> HouseRules {
  latin_accents = characters(0x300, 0x36f)
  arabic_vowels = characters(0x64b, 0x65f) + "\u{670}"
  quranic_marks = characters(0x610, 0x61a)
    + characters(0x6d6, 0x6ed)
    + characters(0x897, 0x89f)
    + characters(0x8c9, 0x8ff)
  transliterated_ayn_and_hamza = "ʿʾʻʼ"
  apostrophes = "'‘’`"  // Authors often type these for an ayn or a hamza.
  tatweel = "\u{640}"

  HouseRules {
    articles: ["al-", "el-", "ال", "ٱل"],
    article_exceptions: ["الله", "ٱلله"],
    leading_words: ["the", "a", "an"],
    ignored_marks: latin_accents
      + arabic_vowels
      + quranic_marks
      + transliterated_ayn_and_hamza
      + apostrophes
      + tatweel,
    sorts_as: Map.of_pairs([
      ('آ', "ا"),
      ('أ', "ا"),
      ('إ', "ا"),
      ('ٱ', "ا"),
      ('ؤ', "و"),
      ('ئ', "ي"),
      ('ى', "ي"),
      ('ة', "ه"),
      ('پ', "ب"),
      ('چ', "ج"),
      ('ژ', "ز"),
      ('ڤ', "ف"),
      ('ک', "ك"),
      ('گ', "ك"),
      ('ی', "ي"),
      ('æ', "ae"),
      ('œ', "oe"),
      ('ø', "o"),
      ('ł', "l"),
      ('ı', "i"),
    ]),
  }
}

fn characters(first: u32, last: u32) -> Text {
  var text = ""
  for code in first..=last { text.push_char(Char.of(code) else panic("not a character")) }
  text
}
