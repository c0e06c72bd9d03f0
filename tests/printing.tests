// Prints entries for the examples to compare.

import /src/entries { Entry }
import /src/pages { PageRange }

pub fn printed(entry: Entry) -> Text { entry.pages.map(range_text).join(", ") }

pub fn line(entry: Entry) -> Text {
  references = entry.references.map(to => "{to.kind} {to.target.path.join(": ")}")
  ([entry.heading] + entry.pages.map(range_text) + references).join(", ")
}

// The section is left out if it's 1.
fn range_text(range: PageRange) -> Text {
  pages = if range.first == range.last { "{range.first}" } else { "{range.first}–{range.last}" }
  text = match range.kind {
    :ordinary => pages
    :main => "*{pages}*"
    :figure => "{pages}f"
    :table => "{pages}t"
    :unnumbered_note => "{pages}n"
    :notes(first, last) => if first == last { "{pages}n{first}" } else { "{pages}nn{first}–{last}" }
  }

  if range.section == 1 { text } else { "{range.section}:{text}" }
}
