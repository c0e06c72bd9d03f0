// Makes books and house rules from generated values.

import /src/book { Book, CrossReference, Mark }
import /src/names { Variants }
import /src/pages { Page }
import /src/rules { HouseRules, Order }

// Each house rule changes the order of some of these, or makes two of them sort the same.
const english_words: List<Text> = [
  "Razi",
  "al-Razi",
  "Rhazes",
  "optics",
  "Optics",
  "Rāzī",
  "Ra\u{304}zi",
  "The Optics",
  "The",
  "Ibn Razi",
  "Ibn al-Razi",
  "Abu Zayd",
  "Abu-Zayd",
  "Abu, Zayd",
  "Abulafia",
  "al-‘Umari",
  "Umari",
  "9",
  "10",
  "γαλην",
]

pub const arabic_words: List<Text> = [
  "الرازي", "الرَّازِي", "بصريات", "رازى", "ابن الرازي", "الله", "له", "١٠",
]

pub const blank_words: List<Text> = ["", " \t\u{a0}", "\u{200f}"]
const words: List<Text> = [arabic_words, blank_words, english_words].flat_map(list => list)

type Word = Int where 0 <= it < words.size

// One book uses so few words and pages that terms often meet, and pages often form runs.
type Vocabulary = [Word; 7]
type Pick = Int where 0 <= it < 7
pub type Small = u32 where it < 6

pub data Term { main: Pick, second: Pick?, third: Pick? }

pub data Draft {
  vocabulary: Vocabulary,
  marks: List<(Term, Bool, Small)>,
  names: List<(Pick, Pick, Pick?)>,
  references: List<(Term, Term)>,
}

pub fn Draft.book(self) -> Book {
  Book {
    marks: @marks.map(((term, is_text, number)) => {
      Mark { term: @levels(term), page: Page { section: if is_text { 1 } else { 0 }, number } }
    }),
    variants: @names.map(((a, b, c)) => Variants { spellings: @spelled([a, b, c]) }),
    cross_references: @references.map(((a, b)) => CrossReference {
      source: @levels(a),
      target: @levels(b),
    }),
  }
}

fn Draft.levels(self, term: Term) -> List<Text> { @spelled([term.main, term.second, term.third]) }

fn Draft.spelled(self, picks: [Pick?]) -> List<Text> {
  picks.filter_map(pick => pick.map(at => words[@vocabulary[at]]))
}

// Which of the standard rules a house keeps, and what it adds.
pub data House {
  has_articles: Bool,
  has_exceptions: Bool,
  has_leading_words: Bool,
  ignores_ibn: Bool,
  ignores_marks: Bool,
  merges_letters: Bool,
  order: Order,
  lists_variants: Bool,
}

// With no house, these are the standard rules.
pub fn rules_of(choices: House?) -> HouseRules {
  var rules = HouseRules.standard()
  house = choices else return rules
  if not house.has_articles { rules.articles = [] }
  if not house.has_exceptions { rules.article_exceptions = [] }
  if not house.has_leading_words { rules.leading_words = [] }
  if house.ignores_ibn { rules.leading_words += ["ibn", "ابن"] }
  if not house.ignores_marks { rules.ignored_marks = "‘" }
  if not house.merges_letters { rules.sorts_as = Map() }
  HouseRules { ..rules, order: house.order, lists_variants: house.lists_variants }
}
