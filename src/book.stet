// What the caller says about a book.

import ./blanks { is_blank }
import ./names { Variants }
import ./pages { Kind, Page, Passage, are_neighbours, spans }

// All that the indexes are built from.
pub data Book {
  marks: List<Mark>,
  variants: List<Variants> = [],
  cross_references: List<CrossReference> = [],
}

// A term that's marked on one page, or on a passage of several.
pub data Mark {
  // The main heading, followed by any subheadings.
  term: List<Text>,
  page: Page,
  // For a passage, which marks every page from `page` to this one. If this comes before `page`, or
  // is in another section, just those two are marked, and that's reported.
  last_page: Page? = none,
  kind: Kind = :ordinary,
}

// Whether `mark` marks `page`.
pub spec fn is_on(mark: Mark, page: Page) -> Bool {
  page == mark.page or page == mark.last_page or is_in_passage(mark, page)
}

pub spec fn is_in_passage(mark: Mark, page: Page) -> Bool {
  mark.last_page is some(last)
    and mark.page.section == page.section
    and page.section == last.section
    and mark.page.number <= page.number <= last.number
}

pub fn has_broken_passage(mark: Mark) -> Bool {
  mark.last_page is some(last)
    and (last.section != mark.page.section or last.number < mark.page.number)
}

// Returns one passage, or a lone page for each end of one that's broken.
pub fn passages_of(mark: Mark) -> List<Passage> {
  claim every page: Page, kind: Kind {
    (any passage in result { spans(passage, page, kind) })
      == (mark.kind == kind and is_on(mark, page))
  }

  claim every a: Page, b: Page, kind: Kind {
    if are_neighbours(a, b) {
      (any passage in result { spans(passage, a, kind) and spans(passage, b, kind) })
        == (mark.kind == kind and is_in_passage(mark, a) and is_in_passage(mark, b))
    }
  }

  (first, last) = (mark.page, mark.last_page else mark.page)
  if has_broken_passage(mark) {
    [between(first, first, mark.kind), between(last, last, mark.kind)]
  } else {
    [between(first, last, mark.kind)]
  }
}

fn between(first: Page, last: Page, kind: Kind) -> Passage {
  Passage { section: first.section, first: first.number, last: last.number, kind }
}

// Whether `spelling` is a level of a marked term, and isn't blank.
pub spec fn is_marked(marks: [Mark], spelling: Text) -> Bool {
  not is_blank(spelling) and any mark in marks { mark.term.has(spelling) }
}

// A request to send the reader from one term to another. Each is a main heading followed by any
// subheadings, in either script and in any declared spelling.
pub data CrossReference { source: List<Text>, target: List<Text> }
