// Writes books and prints their indexes, for the examples.

import /fihris { Indexes, build_indexes }
import /src/book { Book, CrossReference, Mark }
import /src/entries { Entry }
import /src/pages { Kind, Page, PageRange }
import /src/rules { HouseRules }

// Reads a term such as "Cairo: gates".
fn term(levels: Str) -> List<Text> { levels.split_text(": ").map(level => "{level}") }

pub fn page(number: u32) -> Page { Page { section: 1, number } }

pub fn mark(levels: Str, number: u32, kind: Kind = :ordinary) -> Mark {
  Mark { term: term(levels), page: page(number), kind }
}

pub fn refer(source: Str, target: Str) -> CrossReference {
  CrossReference { source: term(source), target: term(target) }
}

// The rules are the standard ones, apart from any that are passed.
pub fn build(
  book: Book,
  lists_variants: Bool = true,
  joins_neighbours: Bool = true,
  max_levels: u32? = none,
) -> Indexes {
  rules = HouseRules { ..HouseRules.standard(), lists_variants, joins_neighbours, max_levels }
  build_indexes(book, rules)
}

pub fn messages(indexes: Indexes) -> List<Text> { indexes.problems.map(problem => problem.text()) }

// One line for each entry, with a dash for each level of nesting.
pub fn lines(entries: [Entry]) -> List<Text> {
  entries.flat_map(entry => [line(entry)] + lines(entry.subentries).map(below => "- {below}"))
}

pub fn line(entry: Entry) -> Text {
  references = entry.references.map(to => "{to.kind} {to.target.path.join(": ")}")
  ([entry.heading] + entry.pages.map(range_text) + references).join(", ")
}

// One line for each reference, which also says what index it points into.
pub fn links(entries: [Entry]) -> List<Text> {
  entries.flat_map(entry => {
    own = entry.references.map(
      to => "{entry.heading} {to.kind} {to.target.script}:{to.target.path.join("/")}"
    )
    own + links(entry.subentries).map(below => "{entry.heading}/{below}")
  })
}

pub fn pages_of(entry: Entry) -> Text { entry.pages.map(range_text).join(", ") }

// The section is left out if it's 1.
fn range_text(range: PageRange) -> Text {
  pages = if range.first == range.last { "{range.first}" } else { "{range.first}–{range.last}" }
  text = match range.kind {
    :ordinary => pages
    :main => "*{pages}*"
    :figure => "{pages}f"
    :table => "{pages}t"
    :unnumbered_note => "{pages}n"
    :notes(first, last) => if first == last { "{pages}n{first}" } else { "{pages}nn{first}–{last}" }
  }

  if range.section == 1 { text } else { "{range.section}:{text}" }
}

// Marks each heading on a page of its own, and expects them in this order, as they were typed. The
// English index comes first.
pub fn expect_order(
  headings: [Text],
  problems: [Text] = [],
  rules: HouseRules = HouseRules.standard(),
) {
  marks = List.filled_by(headings.size, at => mark(headings[at], u32(at + 1)))
  indexes = build_indexes(Book { marks: marks.reversed() }, rules)
  expect lines(indexes.english + indexes.arabic)
    == List.filled_by(headings.size, at => "{headings[at]}, {at + 1}")
  expect messages(indexes) == problems
}
