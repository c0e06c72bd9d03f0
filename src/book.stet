// What the caller says about a book.

import ./blanks { is_blank }
import ./names { Variants }
import ./pages { Page }

// All that the indexes are built from.
pub data Book {
  marks: List<Mark>,
  variants: List<Variants> = [],
  cross_references: List<CrossReference> = [],
}

// A term that's marked on one page. For a passage of several pages, mark each.
pub data Mark {
  // The main heading, followed by any subheadings.
  term: List<Text>,
  page: Page,
}

// Whether `spelling` is a level of a marked term, and isn't blank.
pub spec fn is_marked(marks: [Mark], spelling: Text) -> Bool {
  not is_blank(spelling) and any mark in marks { mark.term.has(spelling) }
}

// A request to send the reader from one term to another. Each is a main heading followed by any
// subheadings, in either script and in any declared spelling.
pub data CrossReference { source: List<Text>, target: List<Text> }
