// Examples of spellings that are reported for being alike.

import /fihris { Indexes, build_indexes }
import /src/book { Book, Mark }
import /src/names { Variants }
import /src/rules { HouseRules }
import ./helpers { build, expect_order, lines, mark, messages, refer }

// Entries that sort the same.

test "undeclared spellings that sort the same are reported, and not merged" {
  indexes = build(Book {
    marks: [
      mark("عمر", 1),
      mark("عُمَر", 2),
      mark("Cairo: al-Azhar", 3),
      mark("Cairo: Azhar", 4),
      mark("Azhar", 5),
    ],
  })

  expect lines(indexes.arabic) == ["عمر, 1", "عُمَر, 2"]
  expect messages(indexes) == [
    `"عمر" and "عُمَر" sort the same, but aren't declared as variants`,
    `"Cairo: Azhar" and "Cairo: al-Azhar" sort the same, but aren't declared as variants`,
  ]
}

test "an ayn and an apostrophe make look-alikes, unless they're declared as variants" {
  expect_order(["Amin", "al-ʿAqqād", "al-‘Aqqad", "Aswan"], problems: [
    `"al-ʿAqqād" and "al-‘Aqqad" sort the same, but aren't declared as variants`,
  ])

  book = Book {
    marks: [mark("al-ʿAqqād", 1), mark("al-‘Aqqad", 2)],
    variants: [Variants { spellings: ["al-‘Aqqad", "al-ʿAqqād"] }],
  }

  indexes = build(book)
  expect lines(indexes.english) == ["al-‘Aqqad, 1–2"]
  expect indexes.problems.is_empty()
}

test "declared variants that sort the same aren't reported" {
  variants: List<Variants> = [Variants { spellings: ["al-Razi", "Rhazes", "Rhazès"] }]
  indexes = build(Book { marks: [mark("Rhazes", 1)], variants })
  expect lines(indexes.english) == ["al-Razi, 1", "Rhazes, see al-Razi", "Rhazès, see al-Razi"]
  expect indexes.problems.is_empty()
}

test "declared variants in two scripts aren't look-alikes under one heading" {
  book = Book {
    marks: [mark("revolution: 1919", 1)],
    variants: [Variants { spellings: ["1919", "١٩١٩"] }],
    cross_references: [refer("revolution: ١٩١٩", "revolution: 1919")],
  }

  indexes = build(book, lists_variants: false)
  expect lines(indexes.english) == ["revolution", "- 1919, 1", "- ١٩١٩, see revolution: 1919"]
  expect messages(indexes) == []
}

// Entries that differ in spacing.

test "names that differ by a space are reported, unless they're declared as variants" {
  rules = HouseRules { ..HouseRules.standard(), order: each(:word_by_word, :letter_by_letter) }
  marks: List<Mark> = [mark("عبد الرحمن", 1), mark("عبدالرحمن", 2), mark("عبد الناصر", 3)]
  indexes = build_indexes(Book { marks }, rules)
  expect lines(indexes.arabic)
    == if rules.order is :word_by_word {
      ["عبد الرحمن, 1", "عبد الناصر, 3", "عبدالرحمن, 2"]
    } else {
      ["عبدالرحمن, 2", "عبد الرحمن, 1", "عبد الناصر, 3"]
    }

  both = indexes.arabic.map(entry => "\"{entry.heading}\"").filter(name => name.contains("رحمن"))
  expect messages(indexes)
    == ["{both[0]} and {both[1]} differ only in spacing, but aren't declared as variants"]

  variants: List<Variants> = [Variants { spellings: ["عبد الرحمن", "عبدالرحمن"] }]
  expect build_indexes(Book { marks, variants }, rules).problems.is_empty()
}

test "entries that differ in spacing aren't reported twice if they sort the same" {
  expect_order(["Abu Zayd", "Abuzayd"], problems: [
    `"Abu Zayd" and "Abuzayd" differ only in spacing, but aren't declared as variants`,
  ])

  rules = HouseRules { ..HouseRules.standard(), order: :letter_by_letter }
  expect_order(
    ["Abu Zayd", "Abuzayd"],
    problems: [`"Abu Zayd" and "Abuzayd" sort the same, but aren't declared as variants`],
    rules: rules,
  )
}

test "a group that differs in spacing is one problem, and has one parent" {
  indexes = build(Book {
    marks: [
      mark("Cairo: Abuzayd", 1),
      mark("Cairo: Abu-Zayd", 2),
      mark("Cairo: Abu Zayd", 3),
      mark("Cairo: Abu, Zayd", 4),
      mark("Giza: Abuzayd", 5),
      mark("Abu Zayd", 6),
    ],
  })

  pair = `"Cairo: Abu Zayd" and "Cairo: Abu-Zayd"`
  expect messages(indexes) == [
    "{pair} sort the same, but aren't declared as variants",
    "{pair} and \"Cairo: Abuzayd\" differ only in spacing, but aren't declared as variants",
  ]
}

test "a slash is spacing, unless it's between digits" {
  expect_order(["1/2", "12", "Syria/Palestine", "SyriaPalestine"], problems: [
    `"Syria/Palestine" and "SyriaPalestine" differ only in spacing, but aren't declared as variants`,
  ])
}

test "a space between digits is spacing, and ends a number unless the house ignores it" {
  both = `"10 000 Martyrs" and "10000 Martyrs"`
  expect_order(["10 000 Martyrs", "500", "10000 Martyrs"], problems: [
    "{both} differ only in spacing, but aren't declared as variants",
  ])

  var rules = HouseRules.standard()
  rules.ignored_marks.add(" ")
  expect_order(
    ["500", "10 000 Martyrs", "10000 Martyrs"],
    problems: ["{both} sort the same, but aren't declared as variants"],
    rules: rules,
  )
}

test "a slip in the spacing or the case of a ruler's number is reported" {
  rules = HouseRules { ..HouseRules.standard(), order: each(:word_by_word, :letter_by_letter) }
  marks: List<Mark> = [mark("Ramses IX", 1), mark("RamsesIX", 2)]
  indexes = build_indexes(Book { marks }, rules)
  expect indexes.english.size == 2
  expect indexes.problems is [:spaced_differently(both)] and both.size == 2

  same = `"Ramses IX" and "Ramses ix" sort the same, but aren't declared as variants`
  expect_order(["Ramses IX", "Ramses ix"], problems: [same], rules: rules)
}

// Slips in declared names.

test "a slip in a declared name is reported once, until it's declared on its own" {
  var book = Book {
    marks: [mark("احمد شوقي", 1), mark("احمد شوقي", 2)],
    variants: [Variants { spellings: ["Shawqi, Ahmad", "أحمد شوقي"] }],
  }

  indexes = build(book)
  expect lines(indexes.arabic) == ["احمد شوقي, 1–2"] and indexes.english.is_empty()
  expect messages(indexes) == [`"احمد شوقي" is marked but not declared, and resembles "أحمد شوقي"`]

  book.variants.push(Variants { spellings: ["احمد شوقي"] })
  expect build(book) == Indexes { ..indexes, problems: [] }
}

test "a slip isn't reported again if its entry is reported beside the declared spelling's" {
  var book = Book {
    marks: [mark("avicenna", 1)],
    variants: [Variants { spellings: ["Ibn Sīnā", "Avicenna", "ابن سينا"] }],
  }

  expect messages(build(book))
    == [`"avicenna" is marked but not declared, and resembles "Avicenna"`]

  book.marks.push(mark("Ibn Sīnā", 2))
  expect messages(build(book))
    == [`"Avicenna" and "avicenna" sort the same, but aren't declared as variants`]
}

test "a slip in a subheading's spacing is reported, and printed as it was marked" {
  book = Book {
    marks: [mark("Umayyads: Abdalrahman", 7)],
    variants: [Variants { spellings: ["ʿAbd al-Raḥmān", "عبد الرحمن"] }],
  }

  indexes = build(book)
  expect lines(indexes.english) == ["Umayyads", "- Abdalrahman, 7"] and indexes.arabic.is_empty()
  expect messages(indexes)
    == [`"Abdalrahman" is marked but not declared, and resembles "ʿAbd al-Raḥmān"`]
}

test "a slip's problem names each spelling that it resembles, apart from those beside it" {
  decomposed = "Ibn Si\u{304}na\u{304}"
  book = Book {
    marks: [mark(decomposed, 1), mark("IbnSina", 2), mark("logic: Ibn Sīnā", 3)],
    variants: [
      Variants { spellings: ["Ibn Sīnā", "Ibn Sina"] },
      Variants { spellings: ["IbnSina"] },
    ],
  }

  indexes = build(book, lists_variants: false)
  expect messages(indexes) == [
    "\"{decomposed}\" and \"IbnSina\" differ only in spacing, but aren't declared as variants",
    "\"{decomposed}\" is marked but not declared, and resembles \"Ibn Sīnā\" and \"Ibn Sina\"",
  ]
}

test "a slip that's only in a reference's source isn't reported" {
  indexes = build(Book {
    marks: [mark("Galen", 1)],
    variants: [Variants { spellings: ["Ibn Sina", "Avicenna"] }],
    cross_references: [refer("avicenna", "Galen")],
  })

  expect lines(indexes.english) == ["avicenna, see Galen", "Galen, 1"] and indexes.arabic.is_empty()
  expect indexes.problems.is_empty()
}
