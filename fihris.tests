import ./src/names { Variants }
import ./tests/helpers { build, expect_order, lines, links, mark, messages, page }

const ibn_sina = Variants { spellings: ["Ibn Sina", "Avicenna", "ابن سينا"] }
const medicine = Variants { spellings: ["medicine", "الطب"] }

test "an empty book has empty indexes, whatever names are declared" {
  expect build(Book { marks: [], variants: [ibn_sina] }, lists_variants: false)
    == Indexes { arabic: [], english: [], problems: [] }
}

test "each index has its own script's terms, spelled as they were marked" {
  indexes = build(Book {
    marks: [mark("al-Fārābī", 1), mark("الجَاحِظ", 2), mark("Egypt", 3), mark("بغداد", 4)],
  })

  expect lines(indexes.english) == ["Egypt, 3", "al-Fārābī, 1"]
  expect lines(indexes.arabic) == ["بغداد, 4", "الجَاحِظ, 2"]
  expect indexes.problems.is_empty()
}

test "the pages of all a name's spellings are joined, in both indexes" {
  marks: List<Mark> = [
    mark("Avicenna", 11),
    mark("ابن سينا", 12),
    mark("Ibn Sina", 10),
    mark("Avicenna", 14),
  ]
  indexes = build(Book { marks, variants: [ibn_sina] }, lists_variants: false)
  expect lines(indexes.english) == ["Ibn Sina, 10–12, 14, counterpart ابن سينا"]
  expect lines(indexes.arabic) == ["ابن سينا, 10–12, 14, counterpart Ibn Sina"]
}

test "a subheading with no spelling in the other script leaves its page to its parent there" {
  marks: List<Mark> = [mark("Ibn Sina: medicine", 1), mark("Ibn Sina: logic: medicine", 5)]
  indexes = build(Book { marks, variants: [ibn_sina, medicine] }, lists_variants: false)
  expect lines(indexes.arabic) == ["ابن سينا, 5, counterpart Ibn Sina", "- الطب, 1"]
}

test "a subheading in the other script is translated if it can be, and otherwise kept" {
  marks: List<Mark> = [mark("Galen: الطب", 1), mark("Galen: التشريح", 2)]
  indexes = build(Book { marks, variants: [medicine] }, lists_variants: false)
  expect lines(indexes.english) == ["Galen", "- medicine, 1", "- التشريح, 2"]
  expect indexes.arabic.is_empty()
}

test "a blank heading is reported, and the rest of its term keeps the page" {
  indexes = build(Book {
    marks: [
      Mark { term: [], page: page(1) },
      mark("Cairo", 2),
      mark("Cairo:  \u{200f}", 3),
      mark("", 4),
    ],
  })

  expect lines(indexes.english) == ["Cairo, 2–3"]
  expect indexes.problems == [:blank_mark(0), :blank_mark(2), :blank_mark(3)]
}

test "a spelling that two people share is reported, and its pages go to neither" {
  book = Book {
    marks: [mark("Averroes", 1), mark("ابن رشد", 2), mark("Ibn Rushd al-Jadd", 3)],
    variants: [
      Variants { spellings: ["Averroes", "ابن رشد"] },
      Variants { spellings: ["Ibn Rushd al-Jadd", "ابن رشد"] },
    ],
  }

  indexes = build(book, lists_variants: false)
  expect lines(indexes.english) == ["Averroes, 1", "Ibn Rushd al-Jadd, 3"]
  expect lines(indexes.arabic) == ["ابن رشد, 2"]
  expect indexes.problems == [:ambiguous_spelling("ابن رشد")]
}

test "an apostrophe for an ayn or a hamza doesn't hide the article before it" {
  apostrophe = each("'", "‘", "’", "`")
  expect_order(["Aleppo", "Tunis", "al-{apostrophe}Umari", "Zamalek"])

  headings: List<Text> = [
    "Amarna", "el-’Arish", "Aswan", "Ibn ‘Abbas", "Ibn Anas", "Ibn al-'Arabi", "Ibn Battuta",
  ]
  expect_order(headings)
}

test "what follows an apostrophe inside a word isn't an article" {
  expect_order(["Ba‘al-Zephon", "Babylon", "Baghdad"])
}

test "a house's own article may have an apostrophe" {
  var rules = HouseRules.standard()
  rules.articles.push("l'")
  expect_order(["l'Égypte", "Fayyum", "Luxor", "Minya", "al-'Umari"], rules: rules)
}

test "a house's article matches however its apostrophe is typed" {
  var rules = HouseRules.standard()
  rules.articles += ["l'", "'l-"]
  expect_order(
    ["Abu Bakr", "Abu ʾl-Fida", "Abu Hanifa", "Delta", "l’Égypte", "Fayyum", "Luxor"],
    rules: rules,
  )
}

test "a blank spelling is neither a heading nor a variant, and is reported" {
  var spellings: List<Text> = ["Ibn Sina", "ابن سينا"]
  spellings.insert(each(0..=2), each("", " ", "\u{a0}\u{200f}"))
  book = Book {
    marks: [mark("Ibn Sina", 1), mark("ابن سينا", 2)],
    variants: [Variants { spellings }],
  }

  indexes = build(book)
  expect lines(indexes.english) == ["Ibn Sina, 1–2, counterpart ابن سينا"]
  expect lines(indexes.arabic) == ["ابن سينا, 1–2, counterpart Ibn Sina"]
  expect links(indexes.english) == ["Ibn Sina counterpart arabic:ابن سينا"]
  expect links(indexes.arabic) == ["ابن سينا counterpart english:Ibn Sina"]
  expect messages(indexes) == ["declaration 0 has a blank spelling"]
}

test "two names don't share a blank spelling, and each is reported once" {
  book = Book {
    marks: [mark("الجاحظ", 2), mark("الطبري", 3)],
    variants: [Variants { spellings: ["الجاحظ", ""] }, Variants { spellings: ["الطبري", "", " "] }],
  }

  indexes = build(book)
  expect indexes.english.is_empty()
  expect lines(indexes.arabic) == ["الجاحظ, 2", "الطبري, 3"]
  expect links(indexes.arabic).is_empty()
  expect messages(indexes)
    == ["declaration 0 has a blank spelling", "declaration 1 has a blank spelling"]
}

test "a declaration that differs from another only by a blank spelling is a repeat" {
  spellings: List<Text> = ["Ibn Sina", "ابن سينا"]
  book = Book {
    marks: [mark("Ibn Sina", 1)],
    variants: [Variants { spellings }, Variants { spellings: spellings + [""] }],
  }

  indexes = build(book)
  expect lines(indexes.english) == ["Ibn Sina, 1, counterpart ابن سينا"]
  expect lines(indexes.arabic) == ["ابن سينا, 1, counterpart Ibn Sina"]
  expect links(indexes.english) == ["Ibn Sina counterpart arabic:ابن سينا"]
  expect links(indexes.arabic) == ["ابن سينا counterpart english:Ibn Sina"]
  expect messages(indexes) == ["declaration 1 has a blank spelling"]
}

test "a spelling or a term of control characters is blank" {
  empty_cell = "\r\u{7}"  // This is how Word gives an empty cell of a table.
  book = Book {
    marks: [mark("Ibn Sina", 1), mark("\u{0}", 2)],
    variants: [Variants { spellings: [empty_cell, "Ibn Sina"] }],
  }

  indexes = build(book, lists_variants: false)
  expect lines(indexes.english) == ["Ibn Sina, 1"]
  expect indexes.problems == [:blank_mark(1), :blank_spelling(0)]
}

test "a control character doesn't send a heading to the top" {
  expect_order(["Basra", "\u{2}Cairo", "Damascus"])
}

test "a vowel mark that was copied from a PDF doesn't split its word" {
  shadda_with_fatha = '\u{fc60}'
  expect_order(["محمد البهي", "ﻣﺤﻤ{shadda_with_fatha}ﺪ عبده", "محمد علي"])
}

test "an accent that's typed for a hamza doesn't split its word" {
  expect_order(["Qurah", "Qur´an", "Quraysh"])
}

test "the Qur'an's own sukun doesn't move a heading" {
  expect_order(["آدم", "ٱل\u{6e1}بَقَرَة", "دمشق"])
}

test "an article is ignored before a quotation mark or a bracket" {
  expect_order(["Basra", "al-[Ḥ]asan", "al-“Hilal”", "Luxor", "بغداد", "الـ«يونسكو»"])
}

test "Āl, which means family, isn't the article" {
  expect_order(["Āl-i Aḥmad, Jalāl", "Āl Saʿūd", "Aleppo", "al-Āmidī", "Basra", "al-Fārābī"])
}

test "Āl without its macron needs an exception" {
  expect_order(["Basra", "Al-i Ahmad"])

  var rules = HouseRules.standard()
  rules.article_exceptions.push(each("Al-i", "Āl-i"))
  expect_order(["Āl-i Aḥmad", "Al-i Buya", "Basra"], rules: rules)
}

test "a house's own article or leading word may begin with an apostrophe" {
  var rules = HouseRules.standard()
  rules.articles.push("'l-")
  rules.leading_words.push("'t")
  expect_order(
    ["Abu 'l-Fida", "Abu Hanifa", "'t Hooft", "L-plan", "Minya", "T cells"],
    rules: rules,
  )
}

test "ignoring hyphens or spaces doesn't make an article of a word's first letters" {
  var rules = HouseRules.standard()
  rules.ignored_marks.add(each("-", " "))
  expect_order(["Aleppo", "Aswan", "Basra", "al-Farabi", "Luxor", "Thebes"], rules: rules)
}

test "an article that ends in a modifier apostrophe doesn't take the L off Luxor" {
  var rules = HouseRules.standard()
  rules.articles.push("l\u{2bc}")
  expect_order(["l\u{2bc}Égypte", "Fayyum", "Luxor", "Minya"], rules: rules)
}

test "a house may say how an accented letter or a symbol sorts" {
  var rules = HouseRules.standard()
  rules.sorts_as['ǧ'] = "j"
  rules.sorts_as['&'] = "and"
  expect_order(["Amin", "&c.", "Basra", "Hama", "al-Ǧāḥiẓ", "Luxor"], rules: rules)
}

test "an ignored hyphen has no place in the order, even if it would sort as a space" {
  var rules = HouseRules.standard()
  rules.ignored_marks.add("-")
  rules.sorts_as['-'] = " "
  expect_order(["Abulafia", "Abu-Zayd"], rules: rules)
}

test "a number with thousands separators sorts by its value" {
  expect_order([
    "1,2-dioxin", "2 Kings", "500", "1,001 Nights", "1919 Revolution", "10,000 Martyrs",
  ])
  expect_order(["٢ ملوك", "٥٠٠", "١٬٠٠١ ليلة"])
}

test "a list of three-digit numbers needs a space after its comma" {
  expect_order(["100, 101", "500", "100,101"])
}

test "rulers and dynasties are in the order of their numbers" {
  rules = HouseRules { ..HouseRules.standard(), order: each(:word_by_word, :letter_by_letter) }
  expect_order(
    [
      "Dynasty XVIII", "Dynasty XIX", "Dynasty XX", "IX Corps", "Luxor", "Ramses IV", "Ramses V",
      "Ramses VIII", "Ramses IX", "Ramses X",
    ],
    rules: rules,
  )
}

test "an epithet doesn't move a ruler, word by word" {
  expect_order(["Ptolemy VIII Physcon", "Ptolemy IX Soter", "Ptolemy X Alexander"])
}

test "rulers are out of order just where README.md says so" {
  expect_order(["XIX", "XVIII"])
  expect_order(["Psalm L", "Psalm V", "Psalm XIV", "Psalm XL", "Psalm XV"])
  expect_order(["رمسيس ٢", "رمسيس ٩", "رمسيس التاسع", "رمسيس الثاني"])
  expect_order(["Ramses IX's tomb", "Ramses V"])

  rules = HouseRules { ..HouseRules.standard(), order: :letter_by_letter }
  expect_order(["Ptolemy IX Soter", "Ptolemy VIII Physcon"], rules: rules)
  expect_order(["Ptolemy VIII, Physcon", "Ptolemy IX, Soter"], rules: rules)
}

test "an exception keeps its leading word" {
  var rules = HouseRules.standard()
  rules.article_exceptions.push("An Lushan")
  expect_order(
    ["Aleppo", "An Lushan", "The An Lushan rebellion", "Cairo", "An Essay", "Luxor"],
    rules: rules,
  )
}

test "an exception keeps a house's own leading word, in either script" {
  var rules = HouseRules.standard()
  rules.leading_words += ["Abu", "أبو"]
  rules.article_exceptions += ["Abu Simbel", "أبو سمبل"]
  expect_order(["Abu Simbel", "Cairo", "Abu Zayd", "أبو سمبل", "بغداد", "أبو زيد"], rules: rules)
}

test "dates are in order for a house that ignores hyphens and slashes" {
  var rules = HouseRules.standard()
  rules.ignored_marks.add("-/")
  expect_order(
    ["632–661", "1914–18 war", "1919/20 strikes", "1952 revolution", "Abu Zayd", "Abu-Lughod"],
    rules: rules,
  )
}

test "the possessive of an exception is listed on its own" {
  var rules = HouseRules.standard()
  rules.article_exceptions += ["El-Alamein", "An Lushan"]
  expect_order(["El-Alamein's defences", "Cairo", "An Lushan’s army"], rules: rules)

  rules.article_exceptions += ["El-Alamein's", "An Lushan's"]
  expect_order(["An Lushan’s army", "Cairo", "El-Alamein's defences"], rules: rules)
}

test "a leading word before a hyphen is ignored only as an article" {
  var rules = HouseRules.standard()
  rules.leading_words.push("Abu")
  expect_order(["Abu-Lughod", "Cairo", "Abu Zayd"], rules: rules)

  rules.articles.push("Abu-")
  expect_order(["Cairo", "Abu-Lughod", "Abu Zayd"], rules: rules)
}

test "a letter that the standard rules don't know comes after Z, until the house places it" {
  expect_order(["Zagazig", "ʽUmar", "ꜣbḏw", "ꜥnḫ"])

  var rules = HouseRules.standard()
  rules.ignored_marks.add("ʽꜥ")
  rules.sorts_as['ꜣ'] = "a"
  expect_order(["ꜣbḏw", "Cairo", "ꜥnḫ", "ʽUmar", "Zagazig"], rules: rules)
}
