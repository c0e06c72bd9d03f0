// Examples of a house that limits an index's levels.

import /fihris { Indexes }
import /src/book { Book, Mark }
import /src/entries { Location }
import /src/names { Variants }
import /src/rules { HouseRules }
import ./helpers { build, line, lines, mark, messages, page, refer }

// The lines of the English index. The book must have no problems.
fn english(book: Book, max_levels: u32?) -> List<Text> {
  indexes = build(book, max_levels: max_levels)
  expect indexes.problems.is_empty()
  lines(indexes.english)
}

const ibn_sina = Variants { spellings: ["Ibn Sīnā", "Avicenna", "ابن سينا"] }
const works = Variants { spellings: ["works", "مؤلفاته"] }

test "there's no limit by default, or in the standard rules" {
  expect HouseRules {}.max_levels is none and HouseRules.standard().max_levels is none
}

test "a deep term's pages join those of the entry where it's cut short" {
  book = Book {
    marks: [
      mark("Cairo: gates", 10),
      mark("Cairo: gates: Bab Zuwayla", 11),
      mark("Cairo: gates: Bab al-Nasr", 12),
      mark("Cairo: gates: Bab al-Nasr", 20),
      mark("Cairo: mosques: al-Azhar: library", 30),
    ],
  }

  expect english(book, max_levels: 2) == ["Cairo", "- gates, 10–12, 20", "- mosques, 30"]

  expect lines(build(book, joins_neighbours: false, max_levels: 2).english)
    == ["Cairo", "- gates, 10, 11, 12, 20", "- mosques, 30"]
  expect build(book, max_levels: each(4, u32.max_value())) == build(book, max_levels: none)
}

test "pages keep their kinds when they move up, and a limit of 0 counts as 1" {
  book = Book {
    marks: [
      Mark { ..mark("Cairo", 10), last_page: page(14) },
      Mark { ..mark("Cairo: gates", 12, :main), last_page: page(13) },
      mark("Cairo: gates", 40, :note(1)),
      mark("Cairo: walls", 40, :note(2)),
    ],
  }

  expect english(book, max_levels: each(1, 0)) == ["Cairo, 10–11, *12–13*, 14, 40nn1–2"]
}

test "a term is cut short in each index" {
  book = Book {
    marks: [
      mark("Avicenna: works: Canon", 5),
      mark("ابن سينا: مؤلفاته: الشفاء", 6),
      mark("Ibn Sīnā: logic: syllogism", 9),
    ],
    variants: [ibn_sina, works],
  }

  expect english(book, max_levels: 2)
    == ["Avicenna, see Ibn Sīnā", "Ibn Sīnā, counterpart ابن سينا", "- logic, 9", "- works, 5–6"]
  expect lines(build(book, max_levels: 2).arabic)
    == ["ابن سينا, 9, counterpart Ibn Sīnā", "- مؤلفاته, 5–6"]
}

test "a blank level doesn't count toward the limit" {
  indexes = build(Book { marks: [mark("Cairo:  : gates: Bab Zuwayla", 7)] }, max_levels: 2)
  expect lines(indexes.english) == ["Cairo", "- gates, 7"]
  expect indexes.problems == [:blank_mark(0)]
}

test "a slip in a declared name is reported even if its level is cut off" {
  book = Book {
    marks: [mark("Cairo: gates: Bab Zuwayla", 11), mark("Cairo: gates: bab zuwayla", 12)],
    variants: [Variants { spellings: ["Bab Zuwayla"] }],
  }

  expect messages(build(book, max_levels: 2))
    == [`"bab zuwayla" is marked but not declared, and resembles "Bab Zuwayla"`]
}

test "a deep reference stands once under the entry where it's cut, unless it leads there" {
  book = Book {
    marks: [mark("Cairo: gates: Bab Zuwayla", 11), mark("Fatimids", 3)],
    cross_references: [
      refer("Cairo: gates: Bab Zuwayla", "Fatimids"),
      refer("Cairo: gates: Bab al-Futuh", "Fatimids"),
      refer("Egypt: dynasties: Ubaydids", "Fatimids"),
      refer("Cairo: gates: Bab al-Nasr", "Cairo: gates"),
    ],
  }

  expect english(book, max_levels: 2) == [
    "Cairo",
    "- gates, 11, see_also Fatimids",
    "Egypt",
    "- dynasties, see Fatimids",
    "Fatimids, 3",
  ]
}

test "a deep reference that's broken is reported, but look-alikes only are if they're printed" {
  book = Book {
    marks: [mark("Cairo: gates: Bab Zuwayla", 11), mark("Cairo: gates: bab zuwayla", 12)],
    cross_references: [refer("Cairo: gates: Bab al-Nasr", "Mamluks")],
  }

  broken =
    `the reference from "Cairo: gates: Bab al-Nasr" to "Mamluks" leads to no entry that has pages`
  expect lines(build(book, max_levels: 2).english) == ["Cairo", "- gates, 11–12"]
  expect messages(build(book, max_levels: 2)) == [broken]

  deeper = build(book, max_levels: 3)
  pair = `"Cairo: gates: Bab Zuwayla" and "Cairo: gates: bab zuwayla"`
  expect lines(deeper.english) == ["Cairo", "- gates", "- - Bab Zuwayla, 11", "- - bab zuwayla, 12"]
  expect messages(deeper) == [broken, "{pair} sort the same, but aren't declared as variants"]
}

test "a reference to a deep entry leads to where that's cut, so it doesn't dangle" {
  book = Book {
    marks: [mark("Cairo: gates: Bab Zuwayla", 11), mark("Cairo: gates: Bab al-Nasr", 12)],
    cross_references: [
      refer("walls", "Cairo: gates: Bab Zuwayla"),
      refer("walls", "Cairo: gates: Bab al-Nasr"),
      refer("Cairo", "Cairo: gates: Bab Zuwayla"),
      refer("Cairo: gates", "Cairo: gates: Bab Zuwayla"),
      refer("Cairo: gates: Bab al-Nasr", "Cairo: gates: Bab Zuwayla"),
    ],
  }

  expect english(book, max_levels: 2)
    == ["Cairo, see_also Cairo: gates", "- gates, 11–12", "walls, see Cairo: gates"]
  expect english(book, max_levels: each(1, 0)) == ["Cairo, 11–12", "walls, see Cairo"]
}

test "references are followed on their whole terms, before they're cut" {
  book = Book {
    marks: [mark("Cairo: gates: Bab Zuwayla", 11), mark("Fatimids", 3)],
    cross_references: [
      refer("conquest", "Cairo: gates: Bab al-Futuh"),
      refer("Cairo: gates: Bab al-Futuh", "Fatimids"),
      refer("victory", "Cairo: gates: Bab al-Nasr"),
    ],
  }

  indexes = build(book, max_levels: 2)
  expect lines(indexes.english)
    == ["Cairo", "- gates, 11, see_also Fatimids", "conquest, see Fatimids", "Fatimids, 3"]
  expect indexes.problems == [:broken_reference(2, book.cross_references[2], :missing_target)]
}

test "a reference is a circle only if its whole source is all that it leads to" {
  var book = Book {
    marks: [mark("Cairo: gates", 1), mark("Cairo: walls", 2)],
    cross_references: [refer("Cairo: gates", "defences"), refer("defences", "Cairo: gates")],
  }

  indexes = build(book, max_levels: 1)
  expect lines(indexes.english) == ["Cairo, 1–2", "defences, see Cairo"]
  expect messages(indexes) == [`the reference from "Cairo: gates" to "defences" goes in a circle`]

  book.cross_references.push(refer("defences", "Cairo: walls"))
  expect build(book, max_levels: 1) == Indexes { ..indexes, problems: [] }
}

test "a reference isn't printed in more indexes, even if both could spell what's left of it" {
  book = Book {
    marks: [mark("Ibn Sīnā: logic", 9), mark("Galen", 3)],
    variants: [ibn_sina],
    cross_references: [refer("Ibn Sīnā: logic", "Galen"), refer("المنطق", "Ibn Sīnā: logic")],
  }

  indexes = build(book, max_levels: 1)
  expect lines(indexes.english)[2] == "Ibn Sīnā, 9, see_also Galen, counterpart ابن سينا"
  expect lines(indexes.arabic) == ["ابن سينا, 9, counterpart Ibn Sīnā", "المنطق, see ابن سينا"]
  expect indexes.arabic[1].references[0].target == Location { script: :arabic, path: ["ابن سينا"] }
}

test "a cut reference points into its own index if that has the entry, and is printed once" {
  book = Book {
    marks: [mark("Ibn Sīnā: logic", 1), mark("al-Fārābī", 4), mark("Galen: anatomy", 7)],
    variants: [
      Variants { spellings: ["Ibn Sīnā", "ابن سينا"] },
      Variants { spellings: ["al-Fārābī", "الفارابي"] },
    ],
    cross_references: [
      refer("al-Fārābī", "Ibn Sīnā: logic"),
      refer("al-Fārābī", "Ibn Sīnā"),
      refer("al-Fārābī", "Galen: anatomy"),
    ],
  }

  farabi = build(book, max_levels: 1).arabic[1]
  expect line(farabi) == "الفارابي, 4, see_also Galen, see_also ابن سينا, counterpart al-Fārābī"
  expect farabi.references.map(to => to.target.script) == [:english, :arabic, :english]
  expect english(book, max_levels: 1)[0]
    == "al-Fārābī, 4, see_also Galen, see_also Ibn Sīnā, counterpart الفارابي"

  whole = build(book, max_levels: none)
  in_english = "see_also Galen: anatomy, see_also Ibn Sīnā: logic"
  expect line(whole.arabic[1])
    == "الفارابي, 4, {in_english}, see_also ابن سينا, counterpart al-Fārābī"
  expect whole.problems.is_empty()
}

test "a cut reference isn't printed beside a counterpart that leads to the same entry" {
  book = Book {
    marks: [mark("Ibn Sīnā: logic", 1), mark("ابن سينا: الشفاء", 3)],
    variants: [Variants { spellings: ["Ibn Sīnā", "ابن سينا"] }],
    cross_references: [refer("Ibn Sīnā: logic", "ابن سينا: الشفاء")],
  }

  expect english(book, max_levels: 1) == ["Ibn Sīnā, 1, 3, counterpart ابن سينا"]
  expect lines(build(book, max_levels: 1).arabic) == ["ابن سينا, 1, 3, counterpart Ibn Sīnā"]
}

test "a cut reference still crosses over if its own index has the entry without pages" {
  book = Book {
    marks: [mark("Ibn Sīnā: logic: syllogism", 1)],
    variants: [Variants { spellings: ["Ibn Sīnā", "ابن سينا"] }],
    cross_references: [refer("ابن سينا: logic: proof", "Ibn Sīnā: logic: syllogism")],
  }

  expect lines(build(book, max_levels: 2).arabic)
    == ["ابن سينا, 1, counterpart Ibn Sīnā", "- logic, see Ibn Sīnā: logic"]
}

test "a reference from a subheading's variant is left out with its level" {
  book = Book {
    marks: [mark("logic: Ibn Sīnā", 9)],
    variants: [ibn_sina],
    cross_references: [refer("logic: Avicenna", "logic: Ibn Sīnā")],
  }

  expect english(book, max_levels: 2)
    == ["logic", "- Avicenna, see logic: Ibn Sīnā", "- Ibn Sīnā, 9"]
  expect english(book, max_levels: 1) == ["logic, 9"]
}
