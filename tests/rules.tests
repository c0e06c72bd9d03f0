// Tries the rules of NOTES.md on generated books, against a model that calls none of the library.

import /fihris { Indexes, build_indexes }
import /src/book { Book, CrossReference, Mark }
import /src/entries { Entry, Location, Reference }
import /src/names { Variants }
import /src/pages { Page }
import /src/rules { HouseRules }
import /src/script { Script }

// With so few spellings and pages, terms often meet, and pages often form runs.
const words: List<Text> = ["Razi", "al-Razi", "Rhazes", "optics", "الرازي", "الرَّازِي", "بصريات"]

type Word = Int where 0 <= it < 7
data Term { main: Word, second: Word?, third: Word? }
type Small = u32 where it < 6

data Draft {
  marks: List<(Term, Bool, Small)>,
  names: List<(Word, Word, Word?)>,
  references: List<(Term, Term)>,
}

fn spelled(picks: [Word?]) -> List<Text> { picks.filter_map(pick => pick.map(at => words[at])) }

fn Term.levels(self) -> List<Text> { spelled([@main, @second, @third]) }

fn Draft.book(self) -> Book {
  Book {
    marks: @marks.map(((term, is_text, number)) => {
      Mark { term: term.levels(), page: Page { section: if is_text { 1 } else { 0 }, number } }
    }),
    variants: @names.map(((a, b, c)) => Variants { spellings: spelled([a, b, c]) }),
    cross_references: @references.map(((a, b)) => CrossReference {
      source: a.levels(),
      target: b.levels(),
    }),
  }
}

// The model.

fn written_in(word: Str) -> Script {
  if word.bytes.is_ascii() { :english } else { :arabic }
}

fn has_one_name(book: Book, word: Text) -> Bool {
  listing = book.variants.filter(name => name.spellings.has(word))
  not listing.is_empty() and listing.all(name => name == listing[0])
}

fn same_name(book: Book, word: Text) -> List<Text> {
  if not has_one_name(book, word) { return [word] }
  book.variants
    .filter(name => name.spellings.has(word))[0].spellings
    .filter(other => has_one_name(book, other))
}

fn meaning(book: Book, term: [Text]) -> List<Text> { term.map(word => same_name(book, word)[0]) }

fn expected_path(book: Book, term: [Text], script: Script) -> List<Text> {
  var path = List<Text>()
  for word in term {
    spellings = same_name(book, word)
    var choices = spellings.filter(other => written_in(other) == script)
    if written_in(term[0]) == script { choices += spellings }
    path.push(choices.first() else break)
  }

  path
}

fn is_discussed(book: Book, term: [Text]) -> Bool {
  book.marks.any(mark => meaning(book, mark.term.first_items(term.size)) == meaning(book, term))
}

// The meanings of the entries that a reader who follows `reference` ends up at.
fn destinations(book: Book, reference: CrossReference) -> List<List<Text>> {
  var visited: List<List<Text>> = [meaning(book, reference.target)], at = 0
  while at < visited.size {
    if not is_discussed(book, visited[at]) {
      for next in book.cross_references {
        if meaning(book, next.source) == visited[at] {
          visited.push_unique(meaning(book, next.target))
        }
      }
    }

    at += 1
  }

  visited.filter(term => is_discussed(book, term))
}

// Reading the result.

data Row { location: Location, pages: List<Page>, references: List<Reference> }

fn rows_below(entries: [Entry], script: Script, parent: [Text]) -> List<Row> {
  var rows = List<Row>()
  for entry in entries {
    var pages = List<Page>()
    for run in entry.pages {
      for number in run.first..=run.last { pages.push(Page { section: run.section, number }) }
    }

    expect not (pages.is_empty() and entry.references.is_empty() and entry.subentries.is_empty())
    path = parent + [entry.heading]
    rows.push(Row { location: Location { script, path }, pages, references: entry.references })
    rows += rows_below(entry.subentries, script, path)
  }

  rows
}

fn rows_of(indexes: Indexes) -> List<Row> {
  rows_below(indexes.arabic, :arabic, []) + rows_below(indexes.english, :english, [])
}

test "each heading is printed once, with exactly its marked pages" (draft: Draft) {
  book = draft.book()
  var expected = Set<(Location, Page)>()
  for mark in book.marks {
    for script in Script.all {
      path = expected_path(book, mark.term, script)
      if not path.is_empty() { expected.add((Location { script, path }, mark.page)) }
    }
  }

  rows = rows_of(build_indexes(book, HouseRules.standard()))
  printed = rows.flat_map(row => row.pages.map(page => (row.location, page)))
  expect Set.of(printed) == expected and printed.size == expected.size
  expect Set.of(rows.map(row => row.location)).size == rows.size
}

test "every reference leads to another entry, which has pages" (draft: Draft) {
  book = draft.book()
  rows = rows_of(build_indexes(book, HouseRules.standard()))
  for row in rows {
    for reference in row.references {
      expect reference.target != row.location
      expect rows.any(other => other.location == reference.target)
      expect is_discussed(book, reference.target.path)
      expect (reference.kind is :see) == not has_pages(rows, row.location)
    }
  }
}

fn has_pages(rows: [Row], at: Location) -> Bool {
  rows.any(row => {
    row.location.script == at.script
      and row.location.path.first_items(at.path.size) == at.path
      and not row.pages.is_empty()
  })
}

test "the author's references are printed or reported, and no others are made up" (draft: Draft) {
  book = draft.book()
  indexes = build_indexes(book, HouseRules.standard())
  var expected = Set<(List<Text>, List<Text>)>()
  for at, reference in book.cross_references {
    source = meaning(book, reference.source)
    ends = destinations(book, reference)
    others = ends.filter(end => end != source)
    expected.extend(others.map(end => (source, end)))

    restates_variant =
      reference.source != reference.target and source == meaning(book, reference.target)
    is_reported = indexes.problems.any(
      problem => problem is :broken_reference(position, _, _) and position == at
    )
    expect is_reported == if restates_variant { ends.is_empty() } else { others.is_empty() }
  }

  printed = rows_of(indexes).flat_map(row => {
    row.references.map(to => (meaning(book, row.location.path), meaning(book, to.target.path)))
  })

  // The rest are between spellings of one name.
  expect Set.of(printed.filter(((source, target)) => source != target)) == expected
}

test "the order of the input makes no difference" (draft: Draft) {
  backward = Draft {
    marks: draft.marks.reversed(),
    names: draft.names.reversed(),
    references: draft.references.reversed(),
  }

  (a, b) = (
    build_indexes(draft.book(), HouseRules.standard()),
    build_indexes(backward.book(), HouseRules.standard()),
  )
  expect a.arabic == b.arabic and a.english == b.english
}

table Blank | typed: Str {
  empty     | ""
  spaces    | " \t\u{a0}"
  invisible | "\u{200f}"
}

test "blank spellings change nothing, but each declaration that has any is reported" (
  draft: Draft,
  blanks: List<(Small, Small, Blank)>,
) {
  var book = draft.book(), positions = List<Int>()
  book.variants.push(Variants { spellings: [] })
  without = build_indexes(book, HouseRules.standard())

  for (name, place, blank) in blanks {
    at = Int(name) % book.variants.size
    edit spellings = book.variants[at].spellings
    spellings.insert(Int(place) % (spellings.size + 1), blank.typed)
    positions.push_unique(at)
  }

  indexes = build_indexes(book, HouseRules.standard())
  expect indexes.arabic == without.arabic and indexes.english == without.english

  reports = positions.sorted().map(at => "declaration {at} has a blank spelling")
  expect indexes.problems.map(problem => problem.text())
    == reports + without.problems.map(problem => problem.text())
}

test "any book can be indexed under any rules" (book: Book, rules: HouseRules) {
  _ = build_indexes(book, rules)
}
