import ./sorting/weights { space_weight, weigh_number }

fn ties(a: Str, b: Str, rules: HouseRules = HouseRules.standard()) -> Bool {
  collator = Collator(rules)
  collator.key(a) == collator.key(b)
}

fn ascends(headings: [Str], rules: HouseRules = HouseRules.standard()) -> Bool {
  collator = Collator(rules)
  every at in 1..headings.size { collator.key(headings[at - 1]) < collator.key(headings[at]) }
}

test "an article is ignored on any word" {
  expect ascends(["Egypt", "al-Farabi", "Galen", "Ibn Battuta", "Ibn al-Haytham", "Ibn Rushd"])
  expect ascends(["ابن بطوطة", "ابن الجوزي", "ابن رشد", "بغداد", "الجاحظ", "دمشق"])
  expect ties("Abd-El‑Rahman", "Abd Rahman")
  expect ties("«الأيام»", "أيام")
}

test "what only looks like an article is kept" {
  expect ascends(["Aleppo", "Basra", "Elephantine", "Fayyum"])
  expect ascends(["ألف ليلة", "الله", "إلياس", "بغداد"])
  expect ties("الالتزام", "إلتزام")
  expect not ties("ال", "")
}

test "an exception is a whole word, which may have a hyphen" {
  rules = HouseRules { ..HouseRules.standard(), article_exceptions: ["الله", "El-Alamein"] }
  expect ties("اللهجات", "لهجات", rules)
  expect ascends(["Cairo", "El-Alamein, battle of"], rules)
}

test "an exception may end before its article does" {
  rules = HouseRules { articles: ["al-"], article_exceptions: ["Al"] }
  expect ascends(["Al-Jazeera", "Basra"], rules)
}

test "vowel marks are ignored, even inside an article" {
  expect ties("اَلْغَزَالِيّ", "غزالي")
  expect ties("ٱلرَّحْمٰن", "رحمن")
  expect ties("عبد اللّٰه", "عبد الله")
  expect ties("مـــصر", "مصر")
  expect ties("al-ʿAṭṭār", "Attar")
}

test "ligatures, direction marks and extra spaces are ignored" {
  expect ties("\u{200f}ﺍﻟﻘﺎﻫﺮﺓ", "قاهرة")
  expect ties(" The\u{a0} Days ", "days")
}

test "leading words are ignored only as whole words at the start" {
  expect ties("“The Days”", "Days")
  expect ascends(["A. J. Arberry", "Cairo", "The", "Thebes"])
  expect not ties("Alexander the Great", "Alexander Great")

  rules = HouseRules { ..HouseRules.standard(), leading_words: ["ابن", "أبي"] }
  expect ties("اِبْن أَبِي الدنيا", "دنيا", rules)
}

test "only what the house specifies is ignored" {
  rules = HouseRules {}
  expect ascends(["al-Farabi", "Egypt", "Taha", "The Days", "Ṭaha", "Umar"], rules)
  expect ascends(["الجاحظ", "بغداد", "عمر", "عُمر"], rules)
}

test "a house's rules match in any case, and its longest article wins" {
  rules = HouseRules { articles: ["", "DE ", "de la "], sorts_as: Map.of_pairs([('Ö', "OE")]) }
  expect ties("De la Croix", "Croix", rules)
  expect ties("No\u{308}ldeke", "Noeldeke", rules)
}

test "an apostrophe in an article or a leading word has to be in the heading too" {
  var rules = HouseRules.standard()
  rules.articles += ["l'", "wa’l-"]
  rules.leading_words.push("de'")

  expect ties("Description de ‘L'Égypte’", "Description de Egypte", rules)
  expect ties("l'‘Umari", "Umari", rules)
  expect ties("al-Milal wa’l-Nihal", "Milal Nihal", rules)
  expect ties("de' Medici", "Medici", rules)
  expect ties("Mal'ab", "Malab", rules)
  expect ascends(["de Gaulle", "l’Égypte", "Fayyum", "Luxor", "Tunis", "Wal-Mart"], rules)
}

test "an exception may have an apostrophe" {
  var rules = HouseRules.standard()
  rules.articles.push("l'")
  rules.article_exceptions += ["L'Aquila", "El-'Alamein"]

  expect ascends(["Cairo", "El-{each("'", "‘", "ʿ")}Alamein", "Fayyum", "L'Aquila"], rules)
}

test "an apostrophe that the house doesn't ignore is punctuation" {
  rules = HouseRules { articles: ["al-", "l'"] }
  expect ties("d'al-Andalus", "dAndalus", rules)
  expect ties("l'Orient", "Orient", rules)
}

test "a house sorts word by word or letter by letter" {
  expect ascends(["Abu Zayd", "Abulafia", "Hasan", "Hasan, Zaki", "Hasan Fathy"])
  expect ties("Qur'an", "Quran")
  expect ties("Syria/Palestine", "Syria Palestine")
  expect ascends(["حسن", "حسن، زكي", "حسن البنا"])

  rules = HouseRules { order: :letter_by_letter }
  expect ascends(["Abulafia", "Abu Zayd", "Hasan, Zaki", "Hasan Fathy"], rules)
}

test "numbers sort by value, in either script's digits" {
  expect ascends(["0", "9", "010", "1919", "99999999999999999999999", "Aswan"])
  expect ties("ثورة ١٩١٩", "ثورة 1919")
}

table Separator | typed: Str {
  comma         | ","
  arabic_comma  | "،"
  thousands     | "\u{66c}"
}

fn in_arabic_digits(text: Str) -> Text {
  var arabic: Text = text
  for value, digit in "٠١٢٣٤٥٦٧٨٩".char_list() { arabic = arabic.replace("{value}", "{digit}") }
  arabic
}

test "a number sorts the same with or without its thousands separators" (
  number: Size,
  separator: Separator,
  is_arabic: Bool,
  after: Gap,
  order: Order,
) {
  grouped = number.with_commas().replace(",", separator.typed)
  typed = if is_arabic { in_arabic_digits(grouped) } else { grouped }
  rules = HouseRules { ..HouseRules.standard(), order }
  expect ties("al-{typed}{gaps[after]}5", "{number}{gaps[after]}5", rules)
}

test "a separator joins two numbers only if it's between a digit and exactly three" {
  // What else a house ignores doesn't change which digits are next to it.
  rules = HouseRules { ignored_marks: each("", " ", ".", "’") }
  separator = each(",", "،", "\u{66c}", ";", "\u{66b}")
  for before in ["1", "1234", "1 ", "1’", "1x"] {
    for after in ["2", "23", "234", "2345", " 234", "’234", "23x", "234th", "234.5", "234 5"] {
      joins = separator is "," | "،" | "\u{66c}"
        and before is "1" | "1234"
        and after is "234" | "234th" | "234.5" | "234 5"

      // A comma has a weight of its own. The others only end the number.
      apart = if separator is "," | "،" { ",," } else { ";" }
      expect ties(
        "{before}{separator}{after}",
        before + (if joins { "" } else { apart }) + after,
        rules,
      )
    }
  }
}

test "the Arabic alphabet is in its usual order" {
  expect ascends("ا ب ت ث ج ح خ د ذ ر ز س ش ص ض ط ظ ع غ ف ق ك ل م ن ه و ي".words().list())
  expect ascends(["إبراهيم", "أحمد", "آدم", "فاس", "ڤيينا", "قنا"])
}

test "any heading has a key under any rules" (heading: Text, rules: HouseRules) {
  _ = Collator(rules).key(heading)
}

test "a vowel mark never moves a heading" (before: Text, after: Text) {
  expect ties("{before}\u{64e}{after}", before + after)
}

test "each Arabic vowel mark and each accent of a transliteration is ignored" {
  for mark in "\u{64b}\u{64c}\u{64d}\u{64e}\u{64f}\u{650}\u{651}\u{652}\u{670}".chars {
    expect ties("ا{mark}ل{mark}ع{mark}لم{mark}", "علم")
  }

  expect ties("āīūâîûáḍḥṣṭẓḏṯḫšǧġç", "aiuaiuadhstzdthsggc")
}

test "the standard rules file each form of a letter with the plain one" {
  expect ties("آ أ إ ٱ ؤ ئ ى ة", "ا ا ا ا و ي ي ه")
  expect ties("پ چ ژ ڤ ک گ ی", "ب ج ز ف ك ك ي")
  expect ties("æ œ ø ł ı", "ae oe o l i")
}

// Whatever sorting treats specially, whole and in parts, so that a mark can land inside it.
const fragments: List<Text> = [
  "al-",
  "El‑",
  "the ",
  "an ",
  "a",
  "l",
  "Umar",
  "ال",
  "ا",
  "ل",
  "له",
  "\u{654}",
  "\u{304}",
  "1",
  " ",
  "-",
  ",",
  "“",
]

type Fragment = Int where 0 <= it < fragments.size

table Apostrophe | typed: Char {
  straight       | '\u{27}'
  opening        | '\u{2018}'
  closing        | '\u{2019}'
  backtick       | '\u{60}'
}

test "a heading sorts the same with apostrophes as with ayns or hamzas" (
  parts: List<(Fragment?, Apostrophe?)>,
) {
  var typed = "", with_ayns = ""
  for (fragment, apostrophe) in parts {
    if fragment is some(at) {
      typed.add(fragments[at])
      with_ayns.add(fragments[at])
    }

    if apostrophe is some(kind) {
      typed.push_char(kind.typed)
      with_ayns.add("ʿ")
    }
  }

  expect ties(typed, with_ayns)
  expect ties(typed, with_ayns.replace("ʿ", "ʾ"))
}

test "one ayn or hamza never moves a heading, however it's typed" {
  collator = Collator(HouseRules.standard())
  for before in fragments {
    for after in fragments {
      expected = collator.key("{before}{after}x")
      for mark in "ʿʾ'‘’`".chars { expect collator.key("{before}{mark}{after}x") == expected }
    }
  }
}

// None of these is an exception, or begins with an article or a leading word.
const stems: List<Text> = [
  "Farabi", "ʿUmarī", "‘Arish", "Aleppo", "Égypte", "1919", "جاحظ", "أزهر", "لَيْل", "لهجات", "١٩",
]

const gaps: List<Text> = [" ", "\u{a0} ", ", ", "، ", "-", "–", "/", ".", " (", " «", " \u{200f}"]

// Each is an article as a house lists it, and as an author types it.
const articles: List<(Text, Text)> = [
  ("al-", "al-"),
  ("al-", "Al‑"),
  ("al-", "ál-"),
  ("el-", "EL-"),
  ("ال", "ال"),
  ("ال", "اَلْ"),
  ("ال", "الـ"),
  ("ال", "ﺍﻟ"),
  ("ٱل", "ٱل"),
  ("Ash-", "ash-"),
  ("l'", "L'"),
  ("de la ", "De  la "),
  ("وال", "وَال"),
]

type Stem = Int where 0 <= it < stems.size
type Gap = Int where 0 <= it < gaps.size
type Article = Int where 0 <= it < articles.size

test "an article never moves a heading, on any word and however it's typed" (
  words: List<(Gap, Article?, Stem)>,
  has_leading_word: Bool,
  order: Order,
) {
  var rules = HouseRules { ..HouseRules.standard(), order }
  var typed = if has_leading_word and not words.is_empty() { "The " } else { "" }, bare = ""
  for at, (gap, article, stem) in words {
    (listed, prefix) = article.map(pick => articles[pick]) else ("", "")
    rules.articles.push_unique(listed)

    before = if at == 0 { "" } else { gaps[gap] }
    typed.add("{before}{prefix}{stems[stem]}")
    bare.add("{before}{stems[stem]}")
  }

  expect ties(typed, bare, rules)
}

test "a standard article is ignored, whatever is around its word" (
  before: Text,
  stem: Stem,
  after: Text,
) {
  for article in ["al-", "el-", "ال", "ٱل"] {
    expect ties("{before} {article}{stems[stem]} {after}", "{before} {stems[stem]} {after}")
  }
}

test "only a word's first article is ignored, and only at its start" {
  stem = stems[each(0..stems.size)]
  article = each("al-", "el-", "ال", "ٱل")
  expect not ties("{article}{article}{stem}", stem)
  expect not ties("{stem}{article}{stem}", "{stem}{stem}")
}

test "the word after an article is never a leading word" {
  rules = HouseRules { ..HouseRules.standard(), leading_words: ["ابن"] }
  expect ascends(["الابن الضال", "بغداد", "ابن خلدون"], rules)
}

fn roman(number: Size) -> Text {
  units: List<Text> = ["", "I", "II", "III", "IV", "V", "VI", "VII", "VIII", "IX"]
  "X".repeat(number / 10) + units[number % 10]
}

test "Roman numerals up to 39 sort by value after any word, in any case" (
  stem: Stem,
  gap: Gap,
  is_lower: Bool,
  ignores_spacing: Bool,
  order: Order,
) {
  var rules = HouseRules { ..HouseRules.standard(), order }
  if ignores_spacing { rules.ignored_marks.add(" -") }
  collator = Collator(rules)

  // Letter by letter, only a comma keeps the next word from running on.
  has_spaces = order is :word_by_word and not ignores_spacing
  for after in ["", ")", ", tomb of", if has_spaces { " Soter" } else { "." }] {
    keys = List.filled_by(39, at => {
      numeral = if is_lower { roman(at + 1).lower_ascii() } else { roman(at + 1) }
      collator.key("The {stems[stem]}{gaps[gap]}{numeral}{after}")
    })

    expect every at in 1..keys.size { keys[at - 1] < keys[at] }
  }
}

test "a numeral sorts as its long form would, whatever a house says of its letters" {
  var rules = HouseRules.standard()
  rules.sorts_as[each('i', 'v', 'x')] = "w"
  rules.sorts_as['&'] = "and"
  tens = "X".repeat(each(0..=3))
  expect ties("Ramses {tens}IX and {tens}Ix", "Ramses {tens}VIIII and {tens}VIIII", rules)
  expect ties("& {tens}IX", "& {tens}VIIII", rules)
  expect ties("Ramses Ⅸ", "Ramses VIIII", rules)
}

test "a first word, and any word but those four numerals, sorts by its letters" {
  collator = Collator(HouseRules.standard())
  for numeral in ["IX", "XIX", "XXIX", "XXXIX"] {
    for before in ["", "The ", "al-", "“", "(The al-", "ʿ "] {
      expect collator.key("{before}{numeral} Corps") == letters_of("{numeral} Corps")
    }
  }

  for word in ["Felix", "Ixion", "XIXe", "XXXXIX", "LIX", "XLIX", "IXX", "IX2", "2IX"] {
    expect collator.key("Pope {word}") == letters_of("Pope {word}")
  }
}

// Returns the key of a heading of letters, spaces and the digit 2, taken a character at a time.
fn letters_of(heading: Str) -> SortKey {
  heading.lower_ascii().char_list().flat_map(c => match c {
    ' ' => [space_weight]
    '2' => weigh_number([c])
    else => [Int(c)]
  })
}

// Each is a leading word as a house lists it, and as an author types it.
const leading_words: List<(Text, Text)> = [
  ("an", "An"),
  ("an", "ʿAn"),
  ("Abū", "ABU"),
  ("mawlana", "Mawlānā"),
  ("أبو", "أَبُو"),
  ("de la", "De  la"),
  ("'t", "’t"),
  ("de'", "De’"),
  ("St.", "st."),
]

type LeadingWord = Int where 0 <= it < leading_words.size

test "a leading word stays just where an exception begins with it and matches in whole words" (
  word: LeadingWord,
  excepted: Stem,
  other: Stem,
  after: Gap,
  order: Order,
) {
  (listed, typed) = leading_words[word]
  plain = HouseRules { ..HouseRules.standard(), leading_words: [], order }
  name = "{typed} {stems[excepted]}"
  for exception in [name, "{listed} {stems[excepted]}"] {
    rules = HouseRules { ..plain, leading_words: ["the", listed], article_exceptions: [exception] }
    (house, keeping) = (Collator(rules), Collator(plain))
    for before in ["", "“", "The ", "{typed} "] {
      for kept in [name, "{name}{gaps[after]}{stems[other]}"] {
        expect house.key("{before}{kept}") == keeping.key(kept)
      }

      expect house.key("{before}{name}x") == keeping.key("{stems[excepted]}x")
      expect house.key("{before}{typed} x {stems[excepted]}") == keeping.key("x {stems[excepted]}")
    }
  }
}

test "an exception has to begin with the whole leading word, and may be just that" {
  rules = HouseRules {
    leading_words: ["a", "an", "de", "de la", "the"],
    article_exceptions: ["", "A", "de", "Lushan", "The The Band"],
  }

  expect ties("An Lushan", "Lushan", rules)
  expect ties("de la Mare", "Mare", rules)
  expect ascends(["A Lushan", "Cairo", "de Gaulle", "Egypt", "The The Band"], rules)
}

test "an exception keeps a leading word that the house lists in two ways" {
  words: List<Text> = ["de'", "deʼ"]
  listed = each(words, words.reversed())
  rules = HouseRules { leading_words: listed, article_exceptions: ["de' Medici"] }
  expect ascends(["deʼ Medici", "Egypt", "deʼ Rossi"], rules)
}

test "spans of years sort by their first year and then their second, whatever a house ignores" (
  a: (u16, u16),
  b: (u16, u16),
  order: Order,
) {
  for ignored_marks in ["", "-", "–", "/", " -–/"] {
    collator = Collator(HouseRules { ignored_marks, order })
    for c in "-–/".chars {
      expect (collator.key("{a.0}{c}{a.1} war") < collator.key("{b.0}{c}{b.1} war")) == (a < b)
    }
  }
}
