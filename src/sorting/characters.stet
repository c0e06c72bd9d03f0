// The kinds of character that sorting treats specially.

import unicode

// Whatever ends a word.
pub fn is_separator(c: Char) -> Bool { c == ' ' or unicode.is_punctuation_or_symbol(c) }

// The separators that have a weight.
pub fn is_gap(c: Char) -> Bool { is_comma(c) or c is ' ' | '-' | '/' }

pub fn is_comma(c: Char) -> Bool { c is ',' | '،' }

// Any hyphen or dash.
pub fn is_dash(c: Char) -> Bool { unicode.category(c) is :dash_punctuation }

// The second is the full-width form.
pub fn is_slash(c: Char) -> Bool { c is '/' | '\u{ff0f}' }

pub fn is_dash_or_slash(c: Char) -> Bool { is_dash(c) or is_slash(c) }

pub fn is_apostrophe(c: Char) -> Bool { c is '\'' | '‘' | '’' | '`' }

// An accent, a vowel mark or a tatweel.
pub fn is_on_letter(c: Char) -> Bool { unicode.category(c) is :nonspacing_mark or c == '\u{640}' }

// A madda or a hamza shows that an alif isn't the article's, so even a house that ignores them has
// them kept until the articles have been found.
pub fn is_hamza_mark(c: Char) -> Bool { c is '\u{653}'..='\u{655}' }
