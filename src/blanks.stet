// Recognizes headings that would print as nothing.

import unicode

pub fn is_blank(heading: Str) -> Bool {
  heading.chars.all(c => c.is_space() or unicode.is_default_ignorable(c))
}

pub spec fn none_blank(headings: [Text]) -> Bool {
  every heading in headings { not is_blank(heading) }
}
