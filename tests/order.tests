// Examples of the order of an index's entries.

import /src/rules { HouseRules }
import ./helpers { expect_order }

// Letters and marks.

test "a control character doesn't send a heading to the top" {
  expect_order(["Basra", "\u{2}Cairo", "Damascus"])
}

test "a vowel mark that was copied from a PDF doesn't split its word" {
  shadda_with_fatha = '\u{fc60}'
  expect_order(["محمد البهي", "ﻣﺤﻤ{shadda_with_fatha}ﺪ عبده", "محمد علي"])
}

test "an accent that's typed for a hamza doesn't split its word" {
  expect_order(["Qurah", "Qur´an", "Quraysh"])
}

test "the Qur'an's own sukun doesn't move a heading" {
  expect_order(["آدم", "ٱل\u{6e1}بَقَرَة", "دمشق"])
}

test "a house may say how an accented letter or a symbol sorts" {
  var rules = HouseRules.standard()
  rules.sorts_as['ǧ'] = "j"
  rules.sorts_as['&'] = "and"
  expect_order(["Amin", "&c.", "Basra", "Hama", "al-Ǧāḥiẓ", "Luxor"], rules: rules)
}

test "an ignored hyphen has no place in the order, even if it would sort as a space" {
  var rules = HouseRules.standard()
  rules.ignored_marks.add("-")
  rules.sorts_as['-'] = " "
  expect_order(["Abulafia", "Abu-Zayd"], rules: rules)
}

test "a letter that the standard rules don't know comes after Z, until the house places it" {
  expect_order(["Zagazig", "ʽUmar", "ꜣbḏw", "ꜥnḫ"])

  var rules = HouseRules.standard()
  rules.ignored_marks.add("ʽꜥ")
  rules.sorts_as['ꜣ'] = "a"
  expect_order(["ꜣbḏw", "Cairo", "ꜥnḫ", "ʽUmar", "Zagazig"], rules: rules)
}

test "a qualifier in brackets is one more word, and a decimal is two whole numbers" {
  expect_order([
    "7.7 mm",
    "7.62 mm",
    "Cairo",
    "Cairo Geniza",
    "Cairo (governorate)",
    "Cairo University",
  ])
}

// Articles and leading words.

test "an apostrophe for an ayn or a hamza doesn't hide the article before it" {
  apostrophe = each("'", "‘", "’", "`")
  expect_order(["Aleppo", "Tunis", "al-{apostrophe}Umari", "Zamalek"])

  headings: List<Text> = [
    "Amarna", "el-’Arish", "Aswan", "Ibn ‘Abbas", "Ibn Anas", "Ibn al-'Arabi", "Ibn Battuta",
  ]
  expect_order(headings)
}

test "what follows an apostrophe inside a word isn't an article" {
  expect_order(["Ba‘al-Zephon", "Babylon", "Baghdad"])
}

test "an article is ignored before a quotation mark or a bracket" {
  expect_order(["Basra", "al-[Ḥ]asan", "al-“Hilal”", "Luxor", "بغداد", "الـ«يونسكو»"])
}

test "Āl, which means family, isn't the article" {
  expect_order(["Āl-i Aḥmad, Jalāl", "Āl Saʿūd", "Aleppo", "al-Āmidī", "Basra", "al-Fārābī"])
}

test "a house's own article may have an apostrophe" {
  var rules = HouseRules.standard()
  rules.articles.push("l'")
  expect_order(["l'Égypte", "Fayyum", "Luxor", "Minya", "al-'Umari"], rules: rules)
}

test "a house's article matches however its apostrophe is typed" {
  var rules = HouseRules.standard()
  rules.articles += ["l'", "'l-"]
  expect_order(
    ["Abu Bakr", "Abu ʾl-Fida", "Abu Hanifa", "Delta", "l’Égypte", "Fayyum", "Luxor"],
    rules: rules,
  )
}

test "a house's own article or leading word may begin with an apostrophe" {
  var rules = HouseRules.standard()
  rules.articles.push("'l-")
  rules.leading_words.push("'t")
  expect_order(
    ["Abu 'l-Fida", "Abu Hanifa", "'t Hooft", "L-plan", "Minya", "T cells"],
    rules: rules,
  )
}

test "an article that ends in a modifier apostrophe doesn't take the L off Luxor" {
  var rules = HouseRules.standard()
  rules.articles.push("l\u{2bc}")
  expect_order(["l\u{2bc}Égypte", "Fayyum", "Luxor", "Minya"], rules: rules)
}

test "ignoring hyphens or spaces doesn't make an article of a word's first letters" {
  var rules = HouseRules.standard()
  rules.ignored_marks.add(each("-", " "))
  expect_order(["Aleppo", "Aswan", "Basra", "al-Farabi", "Luxor", "Thebes"], rules: rules)
}

test "a leading word before a hyphen is ignored only as an article" {
  var rules = HouseRules.standard()
  rules.leading_words.push("Abu")
  expect_order(["Abu-Lughod", "Cairo", "Abu Zayd"], rules: rules)

  rules.articles.push("Abu-")
  expect_order(["Cairo", "Abu-Lughod", "Abu Zayd"], rules: rules)
}

test "a leading word is found after marks are ignored" {
  var rules = HouseRules.standard()
  rules.ignored_marks.add(".")
  expect_order(["Cairo", "A. J. Arberry", "Luxor"], rules: rules)
}

test "an article only begins a word" {
  var rules = HouseRules.standard()
  rules.articles.push("'l-")
  spacing = `"Abu 'l-Fida" and "Abu'l-Fida" differ only in spacing, but aren't declared as variants`
  expect_order(["Abu Bakr", "Abu 'l-Fida", "Abu Hanifa", "Abu'l-Fida"], [spacing], rules)
}

// Exceptions.

test "Āl without its macron needs an exception" {
  expect_order(["Basra", "Al-i Ahmad"])

  var rules = HouseRules.standard()
  rules.article_exceptions.push(each("Al-i", "Āl-i"))
  expect_order(["Āl-i Aḥmad", "Al-i Buya", "Basra"], rules: rules)
}

test "Āl needs an exception if a house's article is al with a space" {
  var rules = HouseRules.standard()
  rules.articles.push("al ")
  expect_order(["Cairo", "Āl Saʿūd", "Tunis"], rules: rules)

  rules.article_exceptions.push("Āl Saʿūd")
  expect_order(["Āl Saʿūd", "Cairo", "Tunis"], rules: rules)
}

test "an exception keeps its leading word" {
  var rules = HouseRules.standard()
  rules.article_exceptions.push("An Lushan")
  expect_order(
    ["Aleppo", "An Lushan", "The An Lushan rebellion", "Cairo", "An Essay", "Luxor"],
    rules: rules,
  )
}

test "an exception keeps a house's own leading word, in either script" {
  var rules = HouseRules.standard()
  rules.leading_words += ["Abu", "أبو"]
  rules.article_exceptions += ["Abu Simbel", "أبو سمبل"]
  expect_order(["Abu Simbel", "Cairo", "Abu Zayd", "أبو سمبل", "بغداد", "أبو زيد"], rules: rules)
}

test "the possessive of an exception is listed on its own" {
  var rules = HouseRules.standard()
  rules.article_exceptions += ["El-Alamein", "An Lushan"]
  expect_order(["El-Alamein's defences", "Cairo", "An Lushan’s army"], rules: rules)

  rules.article_exceptions += ["El-Alamein's", "An Lushan's"]
  expect_order(["An Lushan’s army", "Cairo", "El-Alamein's defences"], rules: rules)
}

// Numbers.

test "a number with thousands separators sorts by its value" {
  expect_order([
    "1,2-dioxin", "2 Kings", "500", "1,001 Nights", "1919 Revolution", "10,000 Martyrs",
  ])
  expect_order(["٢ ملوك", "٥٠٠", "١٬٠٠١ ليلة"])
}

test "a list of three-digit numbers needs a space after its comma" {
  expect_order(["100, 101", "500", "100,101"])
}

test "dates are in order for a house that ignores hyphens and slashes" {
  var rules = HouseRules.standard()
  rules.ignored_marks.add("-/")
  expect_order(
    ["632–661", "1914–18 war", "1919/20 strikes", "1952 revolution", "Abu Zayd", "Abu-Lughod"],
    rules: rules,
  )
}

test "rulers and dynasties are in the order of their numbers" {
  rules = HouseRules { ..HouseRules.standard(), order: each(:word_by_word, :letter_by_letter) }
  expect_order(
    [
      "Dynasty XVIII", "Dynasty XIX", "Dynasty XX", "IX Corps", "Luxor", "Ramses IV", "Ramses V",
      "Ramses VIII", "Ramses IX", "Ramses X",
    ],
    rules: rules,
  )
}

test "an epithet doesn't move a ruler, word by word" {
  expect_order(["Ptolemy VIII Physcon", "Ptolemy IX Soter", "Ptolemy X Alexander"])
}

test "rulers are out of order just where README.md says so" {
  expect_order(["XIX", "XVIII"])
  expect_order(["Psalm L", "Psalm V", "Psalm XIV", "Psalm XL", "Psalm XV"])
  expect_order(["رمسيس ٢", "رمسيس ٩", "رمسيس التاسع", "رمسيس الثاني"])
  expect_order(["Ramses IX's tomb", "Ramses V"])

  rules = HouseRules { ..HouseRules.standard(), order: :letter_by_letter }
  expect_order(["Ptolemy IX Soter", "Ptolemy VIII Physcon"], rules: rules)
  expect_order(["Ptolemy VIII, Physcon", "Ptolemy IX, Soter"], rules: rules)
}
