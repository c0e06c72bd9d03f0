// Tries the rules of NOTES.md on generated books, against a model that calls none of the library.

import random
import /fihris { Indexes, build_indexes }
import /src/book { Book, CrossReference, Mark }
import /src/entries { Entry, Location, Reference }
import /src/names { Variants }
import /src/pages { Page, PageRange }
import /src/rules { HouseRules }
import /src/script { Script }
import ./books {
  Draft, House, Small, any_house, blank_words, crowded_marks, rules_of, small_draft, tangled_book,
}
import ./model {
  destinations, expected_links, expected_path, expected_problems, expected_ranges, filed_as,
  is_blank, is_discussed, meaning, within_limit, without_blanks,
}

// Reading the result.

data Row { location: Location, pages: List<PageRange>, references: List<Reference> }

fn rows_below(entries: [Entry], script: Script, parent: [Text]) -> List<Row> {
  var rows = List<Row>()
  for entry in entries {
    pages = entry.pages
    expect not (pages.is_empty() and entry.references.is_empty() and entry.subentries.is_empty())
    path = parent + [entry.heading]
    rows.push(Row { location: Location { script, path }, pages, references: entry.references })
    rows += rows_below(entry.subentries, script, path)
  }

  rows
}

fn rows_of(indexes: Indexes) -> List<Row> {
  rows_below(indexes.arabic, :arabic, []) + rows_below(indexes.english, :english, [])
}

test "each heading is printed once, with exactly its marked pages" (draft: Draft, house: House?) {
  expect_pages(draft.book(), rules_of(house))
}

fn expect_pages(book: Book, rules: HouseRules) {
  var reaching = Map<Location, List<Mark>>()
  for mark in book.marks {
    for script in Script.all {
      path = within_limit(expected_path(book, mark.term, script), rules)
      if not path.is_empty() {
        reaching.get_or_insert(Location { script, path }, []).push(mark)
      }
    }
  }

  rows = rows_of(build_indexes(book, rules))
  locations = Set.of(rows.map(row => row.location))
  expect locations.size == rows.size and locations.has_all(Set.of(reaching.keys()))
  for row in rows {
    expect row.pages == expected_ranges(reaching.get(row.location) else [], rules)
  }
}

test "the ranges of a crowded entry agree with the model, up to the highest page" {
  var rng = random.new(each(0..10))
  rules = HouseRules { joins_neighbours: each(true, false) }
  lowest = each(0, u32.max_value() - 11)
  for _ in 0..200 {
    expect_pages(Book { marks: crowded_marks(edit rng, lowest) }, rules)
  }
}

test "entries and their references are in the house's order" (draft: Draft, house: House?) {
  expect_sorted(draft.book(), rules_of(house))
}

fn expect_sorted(book: Book, rules: HouseRules) {
  rows = rows_of(build_indexes(book, rules))
  expect rows.map(row => (Int(row.location.script), place(row.location, rules))).is_sorted()
  for row in rows {
    expect row.references.map(to => (Int(to.kind), place(to.target, rules))).is_sorted()
  }
}

fn place(location: Location, rules: HouseRules) -> List<(Text, Text)> {
  location.path.map(heading => (filed_as(heading, rules), heading))
}

test "every reference leads to another entry, which has pages" (draft: Draft, house: House?) {
  book = draft.book()
  rows = rows_of(build_indexes(book, rules_of(house)))
  for row in rows {
    for reference in row.references {
      expect reference.target != row.location
      expect rows.any(other => other.location == reference.target)
      expect is_discussed(book, reference.target.path)
      expect (reference.kind is :see) == not has_pages(rows, row.location)
    }
  }
}

test "only a counterpart leads to the other index for an entry that has pages in its own" (
  draft: Draft,
  house: House?,
) {
  expect_no_detours(draft.book(), rules_of(house))
}

fn expect_no_detours(book: Book, rules: HouseRules) {
  rows = rows_of(build_indexes(book, rules))
  for row in rows {
    for to in row.references {
      if to.kind is :counterpart or to.target.script == row.location.script { continue }
      meant = meaning(book, to.target.path)
      expect not rows.any(own => {
        own.location.script == row.location.script
          and has_pages(rows, own.location)
          and meaning(book, own.location.path) == meant
      })
    }
  }
}

fn has_pages(rows: [Row], at: Location) -> Bool {
  rows.any(row => {
    row.location.script == at.script
      and row.location.path.first_items(at.path.size) == at.path
      and not row.pages.is_empty()
  })
}

test "the author's references are printed or reported, and no others are made up" (
  draft: Draft,
  house: House?,
) {
  set_time_limit(120s)
  (book, rules) = (draft.book(), rules_of(house))
  indexes = build_indexes(book, rules)
  var expected = Set<(List<Text>, List<Text>)>()
  for at, reference in book.cross_references {
    source = meaning(book, reference.source)
    ends: List<List<Text>> = if is_blank(reference) {
      []
    } else {
      destinations(book, reference.target)
    }

    others = ends.filter(end => end != source)
    for end in others {
      (from, to) = (within_limit(source, rules), within_limit(end, rules))
      if from != to { expected.add((from, to)) }
    }

    restates_variant =
      reference.source != reference.target and source == meaning(book, reference.target)
    is_reported = indexes.problems.any(
      problem => problem is :broken_reference(position, _, _) and position == at
    )
    expect is_reported == if restates_variant { ends.is_empty() } else { others.is_empty() }
  }

  printed = rows_of(indexes).flat_map(row => {
    row.references.map(to => (meaning(book, row.location.path), meaning(book, to.target.path)))
  })

  // The rest are between spellings of one name.
  expect Set.of(printed.filter(((source, target)) => source != target)) == expected
}

fn expect_links(book: Book, rules: HouseRules) {
  rows = rows_of(build_indexes(book, rules))
  printed = rows.flat_map(row => row.references.map(reference => (row.location, reference)))
  expected = expected_links(book, rules)
  expect Set.of(printed) == expected
  expect printed.size == expected.size
}

test "each index has exactly its references, counterparts and variants" (
  draft: Draft,
  house: House?,
) {
  expect_links(draft.shortened().book(), rules_of(house))
}

// In generated books, a reference seldom joins two spellings of a term that has subheadings.
test "every reference between a few terms is printed as the model has it" {
  mains: List<Text> = ["Razi", "Rhazes", "الرازي", "Umari"]
  subheadings: List<Text> = ["optics", "The Optics", "بصريات", "الله"]
  var terms = List<List<Text>>()
  for main in mains {
    terms.push([main])
    for subheading in subheadings { terms.push([main, subheading]) }
  }

  page = Page { section: 1, number: 1 }
  marked: List<Text> = each(["Umari"], ["Razi", "optics"], ["Umari", "بصريات"], ["الرازي", "الله"])
  onward = CrossReference { source: each(["Razi"], ["Razi", "optics"]), target: ["Abulafia"] }
  rules = HouseRules { lists_variants: false, max_levels: each(none, 1) }
  for source in terms {
    for target in terms {
      book = Book {
        marks: [Mark { term: marked, page }, Mark { term: ["Abulafia"], page }],
        variants: [Variants { spellings: mains[..3] }, Variants { spellings: subheadings[..3] }],
        cross_references: [CrossReference { source, target }, onward],
      }

      expect_links(book, rules)
    }
  }
}

// Generated books seldom have long chains, or several ends that are cut to one entry.
test "tangled references among few marks agree with the model" {
  var rng = random.new(each(0..10))
  rules = HouseRules { max_levels: each(none, 1, 2) }
  for _ in 0..40 {
    book = tangled_book(edit rng)
    expect_links(book, rules)
    expect_no_detours(book, rules)
    expect_problems(book, rules)
  }
}

test "each problem is reported once, and no others are" (draft: Draft, house: House?) {
  expect_problems(draft.shortened().book(), rules_of(house))
}

fn expect_problems(book: Book, rules: HouseRules) {
  indexes = build_indexes(book, rules)
  expected = expected_problems(book, rules, rows_of(indexes).map(row => row.location))
  expect Set.of(indexes.problems) == Set.of(expected)
  expect indexes.problems.size == expected.size
}

// Spacing decides whether most of these are an article, a leading word, a numeral or a whole
// number.
const syllables: List<Text> = [
  "al", "The", "a", "ibn", "Rāzī", "‘Abd", "ال", "له", "ابن", "19", "IX", "X", ".",
]

const spacings: List<Text> = ["", " ", "-", "\u{a0}", "–", " - "]

type Syllable = Int where 0 <= it < syllables.size
type Spacing = Int where 0 <= it < spacings.size

test "however a name is spaced, it's never split without a problem that says so" (
  parts: List<(Spacing, Spacing, Syllable)>,
  last: Syllable,
  house: House?,
) {
  var a = "", b = ""
  for (in_a, in_b, syllable) in parts.first_items(4) {
    a.add("{syllables[syllable]}{spacings[in_a]}")
    b.add("{syllables[syllable]}{spacings[in_b]}")
  }

  terms = Set.of([a, b].map(start => "{start}{syllables[last]}")).keys()
  marks = terms.map(term => Mark { term: [term], page: Page { section: 1, number: 1 } })
  problems = build_indexes(Book { marks }, rules_of(house)).problems
  expect problems.size == terms.size - 1
  expect problems.all(problem => terms.all(term => problem.text().contains("\"{term}\"")))
}

test "thousands of small books agree with the model" {
  var rng = random.new(each(0..40))
  max_levels: u32? = each(none, 1, 2)
  for _ in 0..100 {
    (book, house) = (small_draft(edit rng).book(), any_house(edit rng))
    rules = HouseRules { ..rules_of(house), max_levels }
    expect_pages(book, rules)
    expect_sorted(book, rules)
    expect_links(book, rules)
    expect_no_detours(book, rules)
    expect_problems(book, rules)
  }
}

test "no entry is deeper than the limit, and one that no term passes changes nothing" (
  draft: Draft,
  limit: Small,
) {
  book = draft.book()
  indexes = build_indexes(book, HouseRules { ..HouseRules.standard(), max_levels: limit })
  expect rows_of(indexes).all(row => row.location.path.size <= max(limit, 1))
  if limit >= draft.depth { expect indexes == build_indexes(book, HouseRules.standard()) }
}

test "the order of the input makes no difference" (draft: Draft, house: House?) {
  book = draft.book()
  backward = Book {
    marks: book.marks.reversed(),
    variants: book.variants.reversed(),
    cross_references: book.cross_references.reversed(),
  }

  (a, b) = (build_indexes(book, rules_of(house)), build_indexes(backward, rules_of(house)))
  expect a.arabic == b.arabic and a.english == b.english
}

type BlankWord = Int where 0 <= it < blank_words.size

test "blank spellings change nothing, but each declaration that has any is reported" (
  draft: Draft,
  house: House?,
  blanks: List<(Small, Small, BlankWord)>,
) {
  var book = draft.book(), positions = List<Int>()
  for edit name in book.variants { name.spellings = without_blanks(name.spellings) }
  book.variants.push(Variants { spellings: [] })
  without = build_indexes(book, rules_of(house))

  for (name, place, blank) in blanks {
    at = Int(name) % book.variants.size
    edit spellings = book.variants[at].spellings
    spellings.insert(Int(place) % (spellings.size + 1), blank_words[blank])
    positions.push_unique(at)
  }

  indexes = build_indexes(book, rules_of(house))
  expect indexes.arabic == without.arabic and indexes.english == without.english

  reports = positions.sorted().map(at => "declaration {at} has a blank spelling")
  others = without.problems.map(problem => problem.text())
  about_marks = without.problems.count(problem => problem is :blank_mark(_) | :broken_passage(_))
  expect indexes.problems.map(problem => problem.text())
    == others[..about_marks] + reports + others[about_marks..]
}

test "any book can be indexed under any rules" (book: Book, rules: HouseRules) {
  _ = build_indexes(book, rules)
}
