// Builds a book's Arabic and English indexes from its marked terms.

import ./src/entries { Entry, Posting, is_posted, nest, shows }
import ./src/names { Names, Variants }
import ./src/pages { Page }
import ./src/placing { is_blank, path_of }
import ./src/problems { Problem }
import ./src/rules { HouseRules }
import ./src/script { Script }
import ./src/sorting { Collator }

// A term that's marked on one page. For a passage of several pages, mark each.
pub data Mark {
  // The main heading, followed by any subheadings.
  term: List<Text>,
  page: Page,
}

// All that the indexes are built from.
pub data Book { marks: List<Mark>, variants: List<Variants> = [] }

// The main entries of each index, in the house's order.
pub data Indexes { arabic: List<Entry>, english: List<Entry>, problems: List<Problem> }

spec fn Indexes.entries(self, script: Script) -> [Entry] {
  match script {
    :arabic => @arabic
    :english => @english
  }
}

// Builds both indexes. Whatever is wrong with the book is listed in the result's `problems`.
export fn build_indexes(book: Book, rules: HouseRules) -> Indexes {
  // **No page is lost. No page is invented.** The rules have no say in either.
  claim every script: Script, path: List<Text>, page: Page {
    shows(result.entries(script), path, page)
      == (path.size > 0 and any mark in book.marks {
        mark.page == page and path_of(mark.term, script, Names(book.variants)) == path
      })
  }

  names = Names(book.variants)
  collator = Collator(rules)
  Indexes {
    arabic: nest(post_marks(book.marks, :arabic, names), collator),
    english: nest(post_marks(book.marks, :english, names), collator),
    problems: blank_marks(book.marks)
      + names.ambiguous.map(spelling => Problem.ambiguous_spelling(spelling)),
  }
}

fn post_marks(marks: [Mark], script: Script, names: Names) -> List<Posting> {
  claim every path: List<Text>, page: Page {
    is_posted(result, path, page) == any mark in marks {
      mark.page == page and path_of(mark.term, script, names) == path
    }
  }

  marks.map(mark => Posting { path: path_of(mark.term, script, names), page: mark.page })
}

fn blank_marks(marks: [Mark]) -> List<Problem> {
  var problems = List<Problem>()
  for at, mark in marks {
    if mark.term.is_empty() or mark.term.any(is_blank) { problems.push(:blank_mark(at)) }
  }

  problems
}
