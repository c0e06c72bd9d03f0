// A slow, plain version of the rules in NOTES.md, which calls none of the library. It only knows
// the words in books.tests.

import /src/book { Book, CrossReference }
import /src/rules { HouseRules }
import /src/script { Script }
import ./books { arabic_words, blank_words }

// Headings.

fn written_in(word: Text) -> Script {
  if arabic_words.has(word) { :arabic } else { :english }
}

pub fn without_blanks(words: [Text]) -> List<Text> {
  words.filter(word => not blank_words.has(word))
}

fn has_blank(words: [Text]) -> Bool { words.any(word => blank_words.has(word)) }

fn names_with(book: Book, word: Text) -> List<List<Text>> {
  names = book.variants.map(name => without_blanks(name.spellings))
  Set.of(names.filter(name => name.has(word))).keys()
}

fn same_name(book: Book, word: Text) -> List<Text> {
  [name] = names_with(book, word) else return [word]
  name.filter(other => names_with(book, other).size == 1)
}

pub fn meaning(book: Book, term: [Text]) -> List<Text> {
  term.map(word => same_name(book, word)[0])
}

pub fn expected_path(book: Book, term: [Text], script: Script) -> List<Text> {
  levels = without_blanks(term)
  var path = List<Text>()
  for word in levels {
    spellings = same_name(book, word)
    var choices = spellings.filter(other => written_in(other) == script)
    if written_in(levels[0]) == script { choices += spellings }
    path.push(choices.first() else break)
  }

  path
}

// Sorting.

// Rewrites a heading so that comparing code points gives the house's order.
pub fn filed_as(heading: Text, rules: HouseRules) -> Text {
  var plain = heading.lower_ascii().replace("ā", "a\u{304}").replace("ī", "i\u{304}")
  for mark in rules.ignored_marks.chars { plain = plain.replace("{mark}", "") }

  var words = plain.words().list()
  while words.size > 1 and rules.leading_words.has(words[0]) { words.remove(0) }

  var filed = words.map(word => word_filed_as(word, rules)).join(" ").replace("-", " ")
  for letter, others in rules.sorts_as { filed = filed.replace("{letter}", others) }

  filed = filed.replace(", ", "\u{1}")  // This comes before a space.
  if rules.order is :letter_by_letter { filed.replace(" ", "") } else { filed }
}

fn word_filed_as(word: Str, rules: HouseRules) -> Text {
  if word.replace("١٠", "10").to_int() is some(number) { return number.zero_pad(2) }
  if rules.article_exceptions.has(word) { return word }
  rules.articles.filter_map(article => word.strip_prefix(article)).first() else word
}

// Cross-references.

pub fn is_blank(reference: CrossReference) -> Bool {
  has_blank(reference.source + reference.target)
}

pub fn is_discussed(book: Book, term: [Text]) -> Bool {
  book.marks.any(mark => {
    meaning(book, without_blanks(mark.term).first_items(term.size)) == meaning(book, term)
  })
}

// The meanings of the entries that a reader who is sent to `term` ends up at.
pub fn destinations(book: Book, term: [Text]) -> List<List<Text>> {
  var visited: List<List<Text>> = [meaning(book, term)], at = 0
  while at < visited.size {
    if not is_discussed(book, visited[at]) {
      for next in book.cross_references {
        if not is_blank(next) and meaning(book, next.source) == visited[at] {
          visited.push_unique(meaning(book, next.target))
        }
      }
    }

    at += 1
  }

  visited.filter(end => is_discussed(book, end))
}
