// Examples of the headings that marks go under. Each other subject has a file in tests/.

import ./src/book { Mark }
import ./src/names { Variants }
import ./tests/helpers { build, lines, links, mark, messages, page }

const ibn_sina = Variants { spellings: ["Ibn Sina", "Avicenna", "ابن سينا"] }
const medicine = Variants { spellings: ["medicine", "الطب"] }

test "an empty book has empty indexes, whatever names are declared" {
  expect build(Book { marks: [], variants: [ibn_sina] }, lists_variants: false)
    == Indexes { arabic: [], english: [], problems: [] }
}

test "each index has its own script's terms, spelled as they were marked" {
  indexes = build(Book {
    marks: [mark("al-Fārābī", 1), mark("الجَاحِظ", 2), mark("Egypt", 3), mark("بغداد", 4)],
  })

  expect lines(indexes.english) == ["Egypt, 3", "al-Fārābī, 1"]
  expect lines(indexes.arabic) == ["بغداد, 4", "الجَاحِظ, 2"]
  expect indexes.problems.is_empty()
}

// Variants.

test "the pages of all a name's spellings are joined, in both indexes" {
  marks: List<Mark> = [
    mark("Avicenna", 11),
    mark("ابن سينا", 12),
    mark("Ibn Sina", 10),
    mark("Avicenna", 14),
  ]
  indexes = build(Book { marks, variants: [ibn_sina] }, lists_variants: false)
  expect lines(indexes.english) == ["Ibn Sina, 10–12, 14, counterpart ابن سينا"]
  expect lines(indexes.arabic) == ["ابن سينا, 10–12, 14, counterpart Ibn Sina"]
}

test "a subheading with no spelling in the other script leaves its page to its parent there" {
  marks: List<Mark> = [mark("Ibn Sina: medicine", 1), mark("Ibn Sina: logic: medicine", 5)]
  indexes = build(Book { marks, variants: [ibn_sina, medicine] }, lists_variants: false)
  expect lines(indexes.arabic) == ["ابن سينا, 5, counterpart Ibn Sina", "- الطب, 1"]
}

test "a subentry in the other index has only the pages that were marked in its script" {
  indexes = build(Book {
    marks: [mark("Ibn Sina: logic", 1), mark("ابن سينا: logic", 5)],
    variants: [Variants { spellings: ["Ibn Sina", "ابن سينا"] }],
  })

  expect lines(indexes.english) == ["Ibn Sina, counterpart ابن سينا", "- logic, 1, 5"]
  expect lines(indexes.arabic) == ["ابن سينا, 1, counterpart Ibn Sina", "- logic, 5"]
  expect indexes.problems.is_empty()
}

test "a subheading in the other script is translated if it can be, and otherwise kept" {
  marks: List<Mark> = [mark("Galen: الطب", 1), mark("Galen: التشريح", 2)]
  indexes = build(Book { marks, variants: [medicine] }, lists_variants: false)
  expect lines(indexes.english) == ["Galen", "- medicine, 1", "- التشريح, 2"]
  expect indexes.arabic.is_empty()
}

test "a spelling that two people share is reported, and its pages go to neither" {
  book = Book {
    marks: [mark("Averroes", 1), mark("ابن رشد", 2), mark("Ibn Rushd al-Jadd", 3)],
    variants: [
      Variants { spellings: ["Averroes", "ابن رشد"] },
      Variants { spellings: ["Ibn Rushd al-Jadd", "ابن رشد"] },
    ],
  }

  indexes = build(book, lists_variants: false)
  expect lines(indexes.english) == ["Averroes, 1", "Ibn Rushd al-Jadd, 3"]
  expect lines(indexes.arabic) == ["ابن رشد, 2"]
  expect indexes.problems == [:ambiguous_spelling("ابن رشد")]
}

test "the same spellings in another order are a second name" {
  indexes = build(Book {
    marks: [mark("Ibn Sina", 1), mark("Avicenna", 2)],
    variants: [
      Variants { spellings: ["Ibn Sina", "Avicenna"] },
      Variants { spellings: ["Avicenna", "Ibn Sina"] },
    ],
  })

  expect lines(indexes.english) == ["Avicenna, 2", "Ibn Sina, 1"] and indexes.arabic.is_empty()
  expect messages(indexes) == [
    `"Avicenna" is declared for more than one name`,
    `"Ibn Sina" is declared for more than one name`,
  ]
}

// Blanks.

test "a blank heading is reported, and the rest of its term keeps the page" {
  indexes = build(Book {
    marks: [
      Mark { term: [], page: page(1) },
      mark("Cairo", 2),
      mark("Cairo:  \u{200f}", 3),
      mark("", 4),
    ],
  })

  expect lines(indexes.english) == ["Cairo, 2–3"]
  expect indexes.problems == [:blank_mark(0), :blank_mark(2), :blank_mark(3)]
}

test "a blank spelling is neither a heading nor a variant, and is reported" {
  var spellings: List<Text> = ["Ibn Sina", "ابن سينا"]
  spellings.insert(each(0..=2), each("", " ", "\u{a0}\u{200f}"))
  book = Book {
    marks: [mark("Ibn Sina", 1), mark("ابن سينا", 2)],
    variants: [Variants { spellings }],
  }

  indexes = build(book)
  expect lines(indexes.english) == ["Ibn Sina, 1–2, counterpart ابن سينا"]
  expect lines(indexes.arabic) == ["ابن سينا, 1–2, counterpart Ibn Sina"]
  expect links(indexes.english) == ["Ibn Sina counterpart arabic:ابن سينا"]
  expect links(indexes.arabic) == ["ابن سينا counterpart english:Ibn Sina"]
  expect messages(indexes) == ["declaration 0 has a blank spelling"]
}

test "two names don't share a blank spelling, and each is reported once" {
  book = Book {
    marks: [mark("الجاحظ", 2), mark("الطبري", 3)],
    variants: [Variants { spellings: ["الجاحظ", ""] }, Variants { spellings: ["الطبري", "", " "] }],
  }

  indexes = build(book)
  expect indexes.english.is_empty()
  expect lines(indexes.arabic) == ["الجاحظ, 2", "الطبري, 3"]
  expect links(indexes.arabic).is_empty()
  expect messages(indexes)
    == ["declaration 0 has a blank spelling", "declaration 1 has a blank spelling"]
}

test "a declaration that differs from another only by a blank spelling is a repeat" {
  spellings: List<Text> = ["Ibn Sina", "ابن سينا"]
  book = Book {
    marks: [mark("Ibn Sina", 1)],
    variants: [Variants { spellings }, Variants { spellings: spellings + [""] }],
  }

  indexes = build(book)
  expect lines(indexes.english) == ["Ibn Sina, 1, counterpart ابن سينا"]
  expect lines(indexes.arabic) == ["ابن سينا, 1, counterpart Ibn Sina"]
  expect links(indexes.english) == ["Ibn Sina counterpart arabic:ابن سينا"]
  expect links(indexes.arabic) == ["ابن سينا counterpart english:Ibn Sina"]
  expect messages(indexes) == ["declaration 1 has a blank spelling"]
}

test "a spelling or a term of control characters is blank" {
  empty_cell = "\r\u{7}"  // This is how Word gives an empty cell of a table.
  book = Book {
    marks: [mark("Ibn Sina", 1), mark("\u{0}", 2)],
    variants: [Variants { spellings: [empty_cell, "Ibn Sina"] }],
  }

  indexes = build(book, lists_variants: false)
  expect lines(indexes.english) == ["Ibn Sina, 1"]
  expect indexes.problems == [:blank_mark(1), :blank_spelling(0)]
}
