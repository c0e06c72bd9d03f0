// Examples of cross-references, counterparts and the entries for variants.

import /fihris { Indexes }
import /src/book { Book, CrossReference }
import /src/names { Variants }
import /src/problems { Fault }
import ./helpers { build, lines, links, mark, refer }

fn faults(indexes: Indexes) -> List<(Size, Fault)> {
  indexes.problems.filter_map(problem => if problem is :broken_reference(position, _, fault) {
    (position, fault)
  } else {
    none
  })
}

const ibn_sina = Variants { spellings: ["Ibn Sina", "Avicenna", "ابن سينا"] }
const medicine = Variants { spellings: ["medicine", "الطب"] }

test "an entry with pages says see also, one without says see, and neither repeats itself" {
  indexes = build(Book {
    marks: [mark("Cairo: gates", 1), mark("al-Fustat", 2), mark("Giza", 3)],
    cross_references: [
      refer("Cairo", "Giza"),
      refer("Cairo", "al-Fustat"),
      refer("Cairo", "Giza"),
      refer("walls: Fatimid", "Cairo: gates"),
    ],
  })

  expect links(indexes.english) == [
    "Cairo see_also english:al-Fustat",
    "Cairo see_also english:Giza",
    "walls/Fatimid see english:Cairo/gates",
  ]
  expect indexes.problems.is_empty()
}

test "a reference stays in its own index if it can, and otherwise crosses to the other" {
  book = Book {
    marks: [mark("الطب", 1), mark("التشريح", 2)],
    variants: [medicine, Variants { spellings: ["healing", "العلاج"] }],
    cross_references: [refer("healing", "الطب"), refer("healing", "التشريح")],
  }

  indexes = build(book, lists_variants: false)
  expect links(indexes.english) == [
    "healing see english:medicine",
    "healing see arabic:التشريح",
    "medicine counterpart arabic:الطب",
  ]
  expect links(indexes.arabic)
    == ["الطب counterpart english:medicine", "العلاج see arabic:التشريح", "العلاج see arabic:الطب"]
}

test "a subentry that's only in the other index is found there" {
  book = Book {
    marks: [mark("medicine: Greek", 1)],
    variants: [medicine],
    cross_references: [refer("جالينوس", "الطب: Greek")],
  }

  indexes = build(book, lists_variants: false)
  expect links(indexes.arabic)[0] == "جالينوس see english:medicine/Greek"
}

test "a reference may be passed again for every page that it's on" {
  once: List<CrossReference> = [refer("Misr", "al-Qahira"), refer("al-Qahira", "Cairo")]
  cross_references = List.filled_by(40_000, at => once[at % 2])
  indexes = build(Book { marks: [mark("Cairo", 1)], cross_references })
  expect links(indexes.english) == ["Misr see english:Cairo", "al-Qahira see english:Cairo"]
}

// Chains and broken references.

test "a chain of references is followed to the first entry that has pages, even past a circle" {
  indexes = build(Book {
    marks: [mark("c", 1), mark("d", 2)],
    cross_references: [refer("a", "b"), refer("b", "a"), refer("b", "c"), refer("c", "d")],
  })

  expect links(indexes.english) == ["a see english:c", "b see english:c", "c see_also english:d"]
}

test "an entry isn't sent back to itself by way of another" {
  indexes = build(Book {
    marks: [mark("Cairo", 1)],
    cross_references: [refer("Cairo", "Misr"), refer("Misr", "Cairo")],
  })

  expect links(indexes.english) == ["Misr see english:Cairo"]
  expect faults(indexes) == [(0, :circular)]
}

test "a reference that leads nowhere is reported, and leaves nothing in the index" {
  indexes = build(Book {
    marks: [mark("Cairo", 1)],
    cross_references: [
      refer("Misr", "cairo"),
      refer("Misr", "Cairo: gates"),
      refer("a", "ب"),
      refer("ب", "a"),
      refer("Cairo", "Cairo"),
      CrossReference { source: [], target: ["Cairo"] },
      refer("Misr", "Cairo: "),
    ],
  })

  expect lines(indexes.english) == ["Cairo, 1"]
  expect links(indexes.english).is_empty() and indexes.arabic.is_empty()
  expect faults(indexes) == [
    (0, :missing_target),
    (1, :missing_target),
    (2, :circular),
    (3, :circular),
    (4, :circular),
    (5, :blank),
    (6, :blank),
  ]
  expect indexes.problems[6].text() == `the reference from "Misr" to "Cairo: " has a blank heading`
  expect indexes.problems[1].text()
    == `the reference from "Misr" to "Cairo: gates" leads to no entry that has pages`
}

// Counterparts and variants.

test "a name's two main entries point to each other, even if only a subentry has pages" {
  book = Book {
    marks: [mark("Avicenna: medicine", 1), mark("Galen", 2)],
    variants: [ibn_sina, medicine],
  }

  indexes = build(book, lists_variants: false)
  expect links(indexes.english) == ["Ibn Sina counterpart arabic:ابن سينا"]
  expect links(indexes.arabic) == ["ابن سينا counterpart english:Ibn Sina"]
}

test "a variant points to its heading, unless it sorts the same or the name isn't in the book" {
  spellings: List<Text> = ["Ibn Sīnā", "Ibn Sina", "Avicenna", "ابن سينا", "الشيخ الرئيس"]
  book = Book {
    marks: [mark("Ibn Sina", 1)],
    variants: [Variants { spellings }, Variants { spellings: ["Ibn Rushd", "Averroes"] }],
  }

  indexes = build(book)
  expect lines(indexes.english) == ["Avicenna, see Ibn Sīnā", "Ibn Sīnā, 1, counterpart ابن سينا"]
  expect links(indexes.english)[0] == "Avicenna see english:Ibn Sīnā"
  expect links(indexes.arabic)[1] == "الشيخ الرئيس see arabic:ابن سينا"
  expect indexes.problems.is_empty()
}

test "an author's own reference from a variant is printed once, whatever the house lists" {
  book = Book {
    marks: [mark("Ibn Sina", 1)],
    variants: [ibn_sina],
    cross_references: [refer("Avicenna", "Ibn Sina"), refer("Ibn Sina", "ابن سينا")],
  }

  indexes = build(book, lists_variants: each(true, false))
  expect links(indexes.english)
    == ["Avicenna see english:Ibn Sina", "Ibn Sina counterpart arabic:ابن سينا"]
  expect indexes.problems.is_empty()
}

test "an author's reference from a variant of a subheading is printed beside it" {
  book = Book {
    marks: [mark("logic: Ibn Sina", 1)],
    variants: [ibn_sina],
    cross_references: [refer("logic: Avicenna", "logic: Ibn Sina")],
  }

  indexes = build(book, lists_variants: false)
  expect links(indexes.english) == ["logic/Avicenna see english:logic/Ibn Sina"]
  expect indexes.problems.is_empty()
}

test "a reference from a subheading's variant is printed, however the target spells its parent" {
  book = Book {
    marks: [mark("medicine: Ibn Sina", 1)],
    variants: [ibn_sina, medicine],
    cross_references: [refer("medicine: Avicenna", "الطب: ابن سينا")],
  }

  indexes = build(book, lists_variants: false)
  expect links(indexes.english)
    == ["medicine counterpart arabic:الطب", "medicine/Avicenna see english:medicine/Ibn Sina"]
  expect indexes.problems.is_empty()
}

test "a reference from a variant keeps its subheadings if the name has no pages to point to" {
  book = Book {
    marks: [mark("Canon", 1)],
    variants: [ibn_sina],
    cross_references: [
      refer("Avicenna: works", "Ibn Sina: works"),
      refer("Ibn Sina: works", "Canon"),
    ],
  }

  indexes = build(book, lists_variants: false)
  expect links(indexes.english)
    == ["Avicenna/works see english:Canon", "Ibn Sina/works see english:Canon"]
  expect indexes.problems.is_empty()
}
