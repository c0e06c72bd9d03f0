// Examples of how marks become an entry's ranges.

import /src/book { Book, Mark }
import /src/names { Variants }
import /src/pages { Kind, Page }
import /src/rules { HouseRules }
import ./helpers { build, line, mark, page, pages_of, refer }

fn on(number: u32, kind: Kind = :ordinary) -> Mark { mark("Cairo", number, kind) }

fn over(first: u32, last: u32, kind: Kind = :ordinary) -> Mark {
  Mark { ..on(first, kind), last_page: page(last) }
}

// The ranges of a book's only entry. The book must have no problems.
fn ranges(marks: [Mark], joins_neighbours: Bool = true) -> Text {
  indexes = build(Book { marks }, joins_neighbours: joins_neighbours)
  expect indexes.english.size == 1 and indexes.problems.is_empty()
  pages_of(indexes.english[0])
}

test "a passage joins the marks that it overlaps, holds or is next to" {
  expect ranges([over(10, 20), on(21), over(12, 13), over(5, 10), on(23)]) == "5–21, 23"
}

test "a passage that runs backward or leaves its section marks its two ends, and is reported" {
  indexes = build(Book {
    marks: [
      over(20, 18, :main),
      Mark { ..over(9, 2), page: Page { section: 0, number: 9 } },
      over(7, 7),
    ],
  })

  expect pages_of(indexes.english[0]) == "0:9, 2, 7, *18*, *20*"
  expect indexes.problems == [:broken_passage(0), :broken_passage(1)]
  expect indexes.problems[1].text() == "mark 1 ends before it begins, or in another section"
}

test "a passage into another section is broken even if its numbers rise" {
  indexes = build(Book { marks: [Mark { ..on(3), last_page: Page { section: 2, number: 8 } }] })
  expect pages_of(indexes.english[0]) == "3, 2:8"
  expect indexes.problems == [:broken_passage(0)]
}

test "a broken passage is reported even if its term is blank" {
  indexes = build(Book { marks: [Mark { ..over(20, 18), term: each([], [" "]) }] })
  expect indexes.english.is_empty()
  expect indexes.problems == [:blank_mark(0), :broken_passage(0)]
}

test "the longest passage is never taken a page at a time" {
  expect ranges([over(0, 4294967295), on(4294967295), on(0)]) == "0–4294967295"
}

test "a house may keep neighbouring pages apart, but marks that share a page always join" {
  expect HouseRules.standard().joins_neighbours

  marks: List<Mark> = [
    on(12),
    on(13),
    on(31),
    over(30, 32),
    over(32, 34),
    over(35, 36),
    on(88, :figure),
    on(89, :figure),
  ]
  expect ranges(marks) == "12–13, 30–36, 88–89f"
  expect ranges(marks, joins_neighbours: false) == "12, 13, 30–34, 35–36, 88f, 89f"
}

test "the two ends of a broken passage join as any two marks do" {
  book = Book { marks: [over(20, 19)] }
  expect pages_of(build(book).english[0]) == "19–20"
  expect pages_of(build(book, joins_neighbours: false).english[0]) == "19, 20"
}

test "only marks of one kind join, even with another kind between them" {
  marks: List<Mark> = [
    on(5, :table),
    on(5, :figure),
    on(4),
    on(5),
    on(6),
    on(7, :figure),
    on(6, :table),
  ]
  expect ranges(marks) == "4–6, 5f, 5–6t, 7f"
}

test "ranges that begin on one page are ordered by kind, and not by their last pages" {
  expect ranges([on(3, :table), over(3, 5, :figure), over(3, 9)]) == "3–9, 3–5f, 3t"
}

test "a main discussion splits an ordinary range, but not a subentry's" {
  marks: List<Mark> = [over(10, 20), on(21), over(14, 15, :main), on(16, :main)]
  expect ranges(marks) == "10–13, *14–16*, 17–21"

  cairo = build(Book { marks: marks + [mark("Cairo: gates", 15)] }).english[0]
  expect pages_of(cairo) == "10–13, *14–16*, 17–21"
  expect cairo.subentries.map(pages_of) == ["15"]
}

test "a subentry's main discussion doesn't hide its parent's page" {
  cairo = build(Book { marks: [on(15), mark("Cairo: gates", 15, :main)] }).english[0]
  expect pages_of(cairo) == "15" and cairo.subentries.map(pages_of) == ["*15*"]
}

test "a main discussion may hide several ordinary ranges, or their ends" {
  expect ranges([over(1, 4), on(6), over(8, 12), over(3, 9, :main)]) == "1–2, *3–9*, 10–12"
  expect ranges([over(1, 4), over(1, 4, :main)]) == "*1–4*"
  expect ranges([over(1, 4), on(2, :main), on(3, :main)], joins_neighbours: false)
    == "1, *2*, *3*, 4"
}

test "a main discussion hides no other kind, and nothing in another section" {
  front = Mark { ..on(5), page: Page { section: 0, number: 5 } }
  expect ranges([on(5, :table), on(5, :figure), on(5, :main), front]) == "0:5, *5*, 5f, 5t"
}

test "one page may have every kind, and its consecutive notes make one range" {
  marks = [5, 3, 4, 7, 3].map(number => on(45, :note(u32(number))))
    + [on(45, :note(none)), on(45, :table), on(45, :figure), on(45), on(44)]
  expect ranges(marks) == "44–45, 45f, 45t, 45n, 45nn3–5, 45n7"
  expect ranges(marks, joins_neighbours: false) == "44, 45, 45f, 45t, 45n, 45nn3–5, 45n7"
}

test "notes on neighbouring pages don't join, and one that runs over joins no other number" {
  marks: List<Mark> = [
    on(50, :note(1)),
    on(51, :note(1)),
    over(60, 61, :note(3)),
    on(61, :note(3)),
    on(60, :note(2)),
    on(61, :note(4)),
  ]
  expect ranges(marks) == "50n1, 51n1, 60n2, 60–61n3, 61n4"
  expect ranges([on(50, :note(none)), on(51, :note(none))]) == "50n, 51n"
  expect ranges([over(60, 61, :note(3)), over(60, 61, :note(4))]) == "60–61n3, 60–61n4"
}

test "notes are joined by their pages before they're joined by their numbers" {
  marks: List<Mark> = [on(61, :note(2)), on(61, :note(3)), on(61, :note(4)), over(60, 61, :note(3))]
  expect ranges(marks) == "60–61n3, 61n2, 61n4"
}

test "an unnumbered note isn't note 0, and a main discussion doesn't hide a note" {
  expect ranges([on(5, :note(1)), on(5, :note(0)), on(5, :note(none)), on(5, :main)])
    == "*5*, 5n, 5nn0–1"
}

test "a mark keeps its kind when variants merge, and when its term stops early in the other index" {
  book = Book {
    marks: [
      Mark { ..over(10, 14), term: ["Avicenna"] },
      Mark { ..over(12, 13, :main), term: ["Ibn Sīnā", "logic"] },
      mark("Ibn Sīnā", 40, :note(1)),
      mark("ابن سينا", 40, :note(2)),
    ],
    variants: [Variants { spellings: ["Ibn Sīnā", "Avicenna", "ابن سينا"] }],
  }

  indexes = build(book)
  expect indexes.english.map(line)
    == ["Avicenna, see Ibn Sīnā", "Ibn Sīnā, 10–14, 40nn1–2, counterpart ابن سينا"]
  expect indexes.english[1].subentries.map(line) == ["logic, *12–13*"]
  expect indexes.arabic.map(line) == ["ابن سينا, 10–11, *12–13*, 14, 40nn1–2, counterpart Ibn Sīnā"]
  expect indexes.arabic[0].subentries.is_empty() and indexes.problems.is_empty()
}

test "pages of any kind count as pages for cross-references" {
  book = Book {
    marks: [mark("Fustat", 5, :note(2)), on(6, :figure)],
    cross_references: [refer("Cairo", "Fustat"), refer("Misr", "Cairo")],
  }

  indexes = build(book)
  expect indexes.english.map(line)
    == ["Cairo, 6f, see_also Fustat", "Fustat, 5n2", "Misr, see Cairo"]
  expect indexes.problems.is_empty()
}

test "the lowest and highest page and note numbers are like any others" {
  top = u32.max_value()
  marks: List<Mark> = [
    over(0, top),
    on(0, :main),
    on(top, :main),
    on(1, :note(top - 1)),
    on(1, :note(top)),
  ]
  expect ranges(marks) == "*0*, 1–4294967294, 1nn4294967294–4294967295, *4294967295*"
}
