// Builds a book's Arabic and English indexes from its marked terms.

import ./src/book { Book, Mark }
import ./src/entries { Entry, Location, Posting, Reference, is_posted, nest, shows }
import ./src/names { Names, Variants }
import ./src/pages { Page }
import ./src/placing { has_blank, path_of }
import ./src/problems { Problem }
import ./src/references { Link, counterparts, is_within, real_entries }
import ./src/resolver { Resolver }
import ./src/rules { HouseRules }
import ./src/script { Script }
import ./src/sorting { Collator }

// The main entries of each index, in the house's order.
pub data Indexes { arabic: List<Entry>, english: List<Entry>, problems: List<Problem> }

spec fn Indexes.entries(self, script: Script) -> [Entry] {
  match script {
    :arabic => @arabic
    :english => @english
  }
}

// Whether there's an entry at `location`, with a page of its own or below it.
spec fn Indexes.has_pages_at(self, location: Location) -> Bool {
  any path: List<Text>, page: Page {
    is_within(path, location.path) and shows(@entries(location.script), path, :page(page))
  }
}

// Builds both indexes. Whatever is wrong with the book is listed in the result's `problems`.
export fn build_indexes(book: Book, rules: HouseRules) -> Indexes {
  // **No page is lost. No page is invented.** The rules have no say in either.
  claim every script: Script, path: List<Text>, page: Page {
    shows(result.entries(script), path, :page(page))
      == (path.size > 0 and any mark in book.marks {
        mark.page == page and path_of(mark.term, script, Names(book.variants)) == path
      })
  }

  // **No reference dangles.**
  claim every script: Script, path: List<Text>, reference: Reference {
    if shows(result.entries(script), path, :reference(reference)) {
      result.has_pages_at(reference.target)
    }
  }

  names = Names(book.variants)
  collator = Collator(rules)
  real = real_entries(book.marks, names)
  resolver = Resolver(book.cross_references, real, names)
  (requested, broken) = resolver.resolve_all(book.cross_references)
  from_variants: List<Link> = if rules.lists_variants {
    resolver.variant_links(collator)
  } else {
    []
  }

  links = requested + from_variants + counterparts(real, names)
  indexes = Indexes {
    arabic: build_index(:arabic, book.marks, links, names, collator),
    english: build_index(:english, book.marks, links, names, collator),
    problems: blank_marks(book.marks)
      + names.ambiguous.map(spelling => Problem.ambiguous_spelling(spelling))
      + broken,
  }

  prove every location in real { indexes.has_pages_at(location) } by {
    if book.marks.first_where(
      mark => is_within(path_of(mark.term, location.script, names), location.path)
    ) is some(mark) {
      prove shows(
        indexes.entries(location.script),
        path_of(mark.term, location.script, names),
        :page(mark.page),
      )
    }
  }

  indexes
}

fn build_index(
  script: Script,
  marks: [Mark],
  links: [Link],
  names: Names,
  collator: Collator,
) -> List<Entry> {
  claim every path: List<Text>, page: Page {
    shows(result, path, :page(page))
      == (path.size > 0 and any mark in marks {
        mark.page == page and path_of(mark.term, script, names) == path
      })
  }

  claim every path: List<Text>, reference: Reference {
    if shows(result, path, :reference(reference)) {
      any link in links { link.reference == reference }
    }
  }

  pages =
    marks.map(mark => Posting { path: path_of(mark.term, script, names), item: :page(mark.page) })
  references = links
    .filter(link => link.source.script == script)
    .map(link => Posting { path: link.source.path, item: :reference(link.reference) })
  nest(pages + references, collator)
}

fn blank_marks(marks: [Mark]) -> List<Problem> {
  var problems = List<Problem>()
  for at, mark in marks {
    if has_blank(mark.term) { problems.push(:blank_mark(at)) }
  }

  problems
}
