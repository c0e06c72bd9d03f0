// Recognizes headings that would print as nothing.

import unicode

pub fn is_blank(heading: Str) -> Bool { heading.chars.all(c => c.is_space() or is_invisible(c)) }

// Whether `c` leaves neither ink nor a gap.
pub fn is_invisible(c: Char) -> Bool {
  unicode.is_default_ignorable(c) or (unicode.category(c) is :control and not c.is_space())
}

pub spec fn none_blank(headings: [Text]) -> Bool {
  every heading in headings { not is_blank(heading) }
}
