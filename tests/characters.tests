// Tries whole ranges of characters on the jobs whose answers the proofs take as given.

import unicode
import /src/blanks { is_blank }
import /src/rules { HouseRules, Order }
import /src/sorting { Collator }

// Each range includes both its ends.
fn characters(ranges: [(u32, u32)]) -> List<Char> {
  var all = List<Char>()
  for (first, last) in ranges {
    for code in first..=last { all.push(Char.of(code) else panic("not a character")) }
  }

  all
}

// Controls, spaces, soft hyphens, joiners, direction marks and variation selectors.
const inkless = characters([
  (0, 0x20),
  (0x7f, 0xa0),
  (0xad, 0xad),
  (0x34f, 0x34f),
  (0x61c, 0x61c),
  (0x2000, 0x200f),
  (0x2028, 0x202f),
  (0x205f, 0x206f),
  (0xfe00, 0xfe0f),
  (0xfeff, 0xfeff),
])

test "a character is blank just if it leaves no ink" {
  for c in inkless + characters([(0, 0x8ff)]) { expect is_blank("{c}") == inkless.has(c) }
}

test "a character that leaves no ink sorts as nothing, or as a space" {
  collator = Collator(HouseRules.standard())
  for c in inkless {
    expected = if c.is_space() { "Fa rabi" } else { "Farabi" }
    expect collator.key("{c}al-Fa{c}rabi{c}") == collator.key(expected)
  }
}

test "no mark that's written on an Arabic letter moves a heading, in any of its forms" {
  arabic = characters([(0x600, 0x6ff), (0x870, 0x8ff)])
  marks = arabic.filter(c => unicode.category(c) is :nonspacing_mark | :modifier_letter)
  presentation_forms = characters([
    (0xfc5e, 0xfc63),
    (0xfcf2, 0xfcf4),
    (0xfe70, 0xfe72),
    (0xfe74, 0xfe74),
    (0xfe76, 0xfe7f),
  ])

  collator = Collator(HouseRules.standard())
  for mark in marks + presentation_forms {
    expect collator.key("ال{mark}ع{mark}لم{mark}") == collator.key("علم")
  }
}

test "only a space, a dash or a slash splits a word" {
  by_word = Collator(HouseRules.standard())
  by_letter = Collator(HouseRules { ..HouseRules.standard(), order: :letter_by_letter })

  // U+FDFA and U+FDFB are left out, since each is a whole phrase.
  for c in characters([(0, 0x8ff), (0x1e00, 0x206f), (0xfb00, 0xfdf9), (0xfe70, 0xfeff)]) {
    splits = c.is_space() or c == '/' or unicode.category(c) is :dash_punctuation
    expect (by_word.key("x{c}y") != by_letter.key("x{c}y")) == splits
  }
}

test "an article is ignored whatever punctuation follows it, unless that ends the word" {
  collator = Collator(HouseRules.standard())
  punctuation = characters([
    (0x20, 0x7e),
    (0xab, 0xbb),
    (0x600, 0x6ff),
    (0x2010, 0x2027),
    (0xfd3e, 0xfd3f),
  ]).filter(c => c == ' ' or unicode.is_punctuation_or_symbol(c))

  article = each("al-", "El‑", "ال", "الـ", "ٱل")
  word = each("Hilal", "‘Umari", "يونسكو", "48")
  for c in punctuation {
    ends_word = c is ' ' | ',' | '،' | '/' or unicode.category(c) is :dash_punctuation
    for between in ["{c}", "({c}"] {
      is_ignored = collator.key("x {article}{between}{word}") == collator.key("x {between}{word}")
      expect is_ignored == not ends_word
    }
  }
}

test "a house's article or leading word is ignored, wherever it has punctuation" {
  rules = each(HouseRules.standard(), HouseRules {})
  shape = each("_zq", "z_q", "zq_")
  before = each("", "“", "(- ")
  for c in "'‘’`ʼʿʾ´.·^-/,".chars {
    prefix = shape.replace("_", "{c}")
    with_article = Collator(HouseRules { ..rules, articles: [prefix] })
    expect with_article.key("{before}{prefix}Fida {prefix}Din") == with_article.key("Fida Din")

    with_word = Collator(HouseRules { ..rules, leading_words: [prefix] })
    expect with_word.key("{before}{prefix} Fida") == with_word.key("Fida")
  }
}

// Houses that ignore all of the apostrophes, none, and just some.
fn any_ignored_marks() -> Text { each(HouseRules.standard().ignored_marks, "", "'", "’ʾ") }

test "a house's apostrophe matches each way of typing one, and no other mark is matched loosely" {
  rules = HouseRules { ignored_marks: any_ignored_marks() }
  shape = each("_zq", "z_q", "zq_")
  for listed in "'‘’`´\"′.".chars {
    prefix = shape.replace("_", "{listed}")
    with_article = Collator(HouseRules { ..rules, articles: [prefix] })
    with_word = Collator(HouseRules { ..rules, leading_words: [prefix] })
    for mark in ["'", "‘", "’", "`", "ʼ", "ʾ", "ʿ", "ʻ", "´", "\"", "′", ".", ""] {
      typed = shape.replace("_", mark)
      matches =
        typed == prefix or ("'‘’`".chars.has(listed) and mark is "'" | "‘" | "’" | "`" | "ʼ" | "ʾ")
      expect (with_article.key("Abu {typed}Fida") == with_article.key("Abu Fida")) == matches
      expect (with_word.key("{typed} Fida") == with_word.key("Fida")) == matches
    }
  }
}

test "an article that ends in a modifier apostrophe matches only that" {
  collator = Collator(HouseRules { articles: ["lʼ"], ignored_marks: any_ignored_marks() })
  for c in "'‘’`ʼʾ".chars {
    expect (collator.key("l{c}Orient") == collator.key("Orient")) == (c == 'ʼ')
  }
}

test "an exception holds however it or the heading types its article's apostrophe" {
  rules = HouseRules { ignored_marks: any_ignored_marks() }
  for listed in "'‘’`ʼʾ".chars {
    collator =
      Collator(HouseRules { ..rules, articles: ["l'"], article_exceptions: ["L{listed}Aquila"] })
    for c in "'‘’`ʼʾ".chars {
      expect collator.key("L{c}Aquila") == Collator(rules).key("L{c}Aquila")
      expect collator.key("L{c}Aquilante") == collator.key("Aquilante")
    }
  }
}

test "an article with a hamza needs none, even if the house also lists it with an apostrophe" {
  collator = Collator(HouseRules { ..HouseRules.standard(), articles: ["'l-", "ʾl-", "abu ʾl-"] })
  for mark in ["", "'", "’", "ʾ", "ʿ"] {
    expect collator.key("Dhu {mark}l-Nun") == collator.key("Dhu Nun")
  }

  expect collator.key("Abu {each("", "ʾ")}l-Fida") == collator.key("Fida")
}

test "whatever a house ignores, a word loses its first letters only to a whole article" {
  standard = HouseRules.standard()
  endings = characters([
    (0x20, 0x2f),
    (0x5b, 0x60),
    (0xa0, 0xac),
    (0xae, 0xbf),
    (0x2b0, 0x2ff),
    (0x2010, 0x2027),
  ])
  for c in endings {
    ignored_marks = "{standard.ignored_marks}{c}"
    house =
      Collator(HouseRules { ..standard, ignored_marks, articles: standard.articles + ["l{c}"] })
    no_articles = Collator(HouseRules { ignored_marks })
    for word in ["Aleppo", "Antioch", "Aswan", "Elephantine", "Luxor", "Thebes"] {
      expect house.key(word) == no_articles.key(word)
      expect house.key("The Ibn al-{word} l{c}{word}") == no_articles.key("Ibn {word} {word}")
    }
  }
}

test "an invisible character is no part of an article" {
  house = Collator(HouseRules { articles: ["l\u{ad}"], ignored_marks: each("", "\u{ad}") })
  expect house.key("Luxor") == Collator(HouseRules { articles: ["l"] }).key("Luxor")
}

test "a house's rule for a character holds, in either case and however it's composed" {
  standard = HouseRules.standard()
  for c in characters([
    (0xa1, 0xac),
    (0xae, 0x24f),
    (0x1d9c, 0x1d9c),
    (0x1e00, 0x1eff),
    (0xfb00, 0xfb06),
  ]) {
    var rules = copy standard
    rules.sorts_as[c] = "zq"
    replacing = Collator(rules)
    ignoring = Collator(HouseRules { ..standard, ignored_marks: "{standard.ignored_marks}{c}" })
    for typed in ["{c}", unicode.nfd("{c}"), unicode.fold_simple("{c}")] {
      expect replacing.key("al-{typed}x{typed}") == replacing.key("zqxzq")
      expect ignoring.key("al-{typed}x{typed}") == ignoring.key("x")
    }
  }
}

test "an ignored character has no place in the order, whatever it would sort as" {
  for c in characters([(0x20, 0x7e), (0xa0, 0x17f), (0x600, 0x66f), (0x2010, 0x2027)]) {
    collator = Collator(HouseRules { ignored_marks: "{c}", sorts_as: Map.of_pairs([(c, "þ")]) })
    expect collator.key("{c}ж{c}ж") == collator.key("жж")
  }
}

test "an A begins the article with any accent but a macron, in either case and form" {
  standard = HouseRules.standard()
  (collator, no_articles) = (Collator(standard), Collator(HouseRules { ..standard, articles: [] }))
  before = each("", "The ", "Jalāl ", "“", "ʿ")
  between = each("", "\u{200f}", "ʾ")
  for accent in characters([(0x300, 0x344), (0x346, 0x36f)]) {
    for letter in ["a{accent}", "A{accent}", unicode.nfc("a{accent}"), unicode.nfc("A{accent}")] {
      kept = if accent == '\u{304}' { "{before}al-i Ahmad" } else { "{before}i Ahmad" }
      expect collator.key("{before}{letter}{between}l-i Ahmad") == no_articles.key(kept)
    }
  }
}

test "a macron makes no difference to a house's other words" {
  word = each("a", "al", "al-i", "ash-", "mawlana", "wa'l-", "wa-al-")
  listed = each(word, word.replace("a", "ā"))
  typed = each(word, word.replace("a", "ā"))

  standard = HouseRules.standard()
  leading = Collator(HouseRules { ..standard, leading_words: [listed] })
  expect leading.key("{typed} Rumi") == leading.key("Rumi")

  excepting = Collator(HouseRules { ..standard, article_exceptions: ["el-{listed}"] })
  expect excepting.key("el-{typed} Rumi") < excepting.key("Fayyum")
  expect excepting.key("el-{typed} Rumi") > excepting.key("Delta")

  // Only a house that lists the macron has it begin "al-".
  with_article = Collator(HouseRules { ..standard, articles: [listed] })
  is_ignored = with_article.key("{typed}Rumi") == with_article.key("Rumi")
  expect is_ignored == not (listed == "al-i" and typed == "āl-i")
}

test "an ignored macron leaves no trace, even beside an accent that isn't ignored" {
  collator = Collator(HouseRules { ignored_marks: "\u{304}" })
  for accent in characters([(0x300, 0x36f)]) {
    expect collator.key("bā{accent}b") == collator.key("ba{accent}b")
  }
}

test "an ignored character ends a number just if it's a hyphen, a dash or a slash" {
  (first, second) = each(("1914", "18"), ("١٩١٤", "١٨"))
  order: Order = each(:word_by_word, :letter_by_letter)
  for c in characters([
    (0x20, 0x7e),
    (0xa0, 0xbf),
    (0x58a, 0x5be),
    (0x2010, 0x2027),
    (0xfe58, 0xfe63),
    (0xff0c, 0xff0f),
  ]) {
    if unicode.is_digit(c) { continue }
    divides = c is '/' | '\u{ff0f}' or unicode.category(c) is :dash_punctuation
    collator = Collator(HouseRules { ignored_marks: "{c}’", order })

    // A section sign has no weight, and only ends the number.
    expected = collator.key(if divides { "{first}§{second}" } else { first + second })
    for between in ["{c}", "{c}{c}", "{c}’", "’{c}"] {
      expect collator.key("{first}{between}{second}") == expected
    }

    expect collator.key("{first}{c}ж{c}{second}{c}") == collator.key("{first}ж{second}")
  }
}

test "a hyphen between digits is spacing and a slash isn't, whatever the house ignores" {
  rules = HouseRules { ignored_marks: each("", "-", "–", "/", " ", " -–/") }
  collator = Collator(rules)
  for between in ["-", "–", " ", " - "] {
    expect collator.unspaced_key("1{between}2") == collator.unspaced_key("12")
    expect collator.unspaced_key("1{between}/{between}2") == collator.unspaced_key("1/2")
  }

  expect collator.unspaced_key("1/2") != collator.unspaced_key("12")
}
