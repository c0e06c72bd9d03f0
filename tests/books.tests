// Makes books and house rules from generated values.

import random
import /src/book { Book, CrossReference, Mark }
import /src/names { Variants }
import /src/pages { Kind, Page }
import /src/rules { HouseRules, Order }

// Each house rule changes the order of some of these, or makes two of them sort the same.
const english_words: List<Text> = [
  "Razi",
  "al-Razi",
  "āl-Razi",
  "Rhazes",
  "optics",
  "Optics",
  "Rāzī",
  "Ra\u{304}zi",
  "The Optics",
  "The",
  "The Ibn Razi",
  "Ibn Razi",
  "Ibn al-Razi",
  "Ibn Alrazi",
  "Abu Zayd",
  "Abu-Zayd",
  "Abuzayd",
  "Abu, Zayd",
  "Abulafia",
  "al-‘Umari",
  "Umari",
  "Ramses V",
  "Ramses IX",
  "Ramses ix",
  "RamsesIX",
  "The IX",
  "9",
  "10",
  "1,001",
  "1001",
  "γαλην",
]

pub const arabic_words: List<Text> = [
  "الرازي", "الرَّازِي", "بصريات", "رازى", "ابن الرازي", "ابنالرازي", "الله", "له", "١٠",
]

pub const blank_words: List<Text> = ["", " \t\u{a0}", "\u{200f}"]
const words: List<Text> = [arabic_words, blank_words, english_words].flat_map(list => list)

type Word = Int where 0 <= it < words.size

// One book uses so few words and pages that terms often meet, and pages often form runs.
type Vocabulary = [Word; 7]
type Pick = Int where 0 <= it < 7
type Depth = Int where 1 <= it <= 3
pub type Small = u32 where it < 6

pub data Term { main: Pick, second: Pick?, third: Pick? }

// The notes' numbers are so few that they often follow each other.
const kinds: List<Kind> = [
  :ordinary,
  :ordinary,
  :main,
  :figure,
  :table,
  :note(none),
  :note(0),
  :note(1),
  :note(2),
  :note(3),
]

type KindPick = Int where 0 <= it < kinds.size

// What a mark may say beyond its page. Its last page may be in either section.
pub data Extra { kind: KindPick, last_page: (Bool, Small)? }

pub data Draft {
  vocabulary: Vocabulary,
  marks: List<(Term, Bool, Small, Extra?)>,
  names: List<(Pick, Pick, Pick?)>,
  references: List<(Term, Term)>,
  // Without this, most spellings would be shared, and few would merge.
  keeps_names_apart: Bool,
  // Shallow terms meet more often, which makes chains of references.
  depth: Depth,
}

// For the parts of the model that are slow on a long book.
pub fn Draft.shortened(self) -> Draft {
  Draft {
    ..self,
    marks: @marks.first_items(20),
    names: @names.first_items(20),
    references: @references.first_items(20),
  }
}

pub fn Draft.book(self) -> Book {
  Book {
    marks: @marks.map(((term, is_text, number, extra)) => Mark {
      term: @levels(term),
      page: page_in(is_text, number),
      last_page: extra?.last_page.map(((ends_in_text, last)) => page_in(ends_in_text, last)),
      kind: extra.map(given => kinds[given.kind]) else :ordinary,
    }),
    variants: @variants(),
    cross_references: @references.map(((a, b)) => CrossReference {
      source: @levels(a),
      target: @levels(b),
    }),
  }
}

fn page_in(is_text: Bool, number: u32) -> Page {
  Page { section: if is_text { 1 } else { 0 }, number }
}

fn Draft.variants(self) -> List<Variants> {
  var variants = List<Variants>()
  for (a, b, c) in @names {
    var spellings = @spelled([a, b, c])
    if @keeps_names_apart {
      spellings.retain(word => not variants.any(name => name.spellings.has(word)))
    }

    variants.push(Variants { spellings })
  }

  variants
}

fn Draft.levels(self, term: Term) -> List<Text> {
  @spelled([term.main, term.second, term.third]).first_items(@depth)
}

fn Draft.spelled(self, picks: [Pick?]) -> List<Text> {
  picks.filter_map(pick => pick.map(at => words[@vocabulary[at]]))
}

// No generated term has more than three levels.
type Limit = u32 where it <= 3

// Which of the standard rules a house keeps, and what it adds.
pub data House {
  has_articles: Bool,
  has_exceptions: Bool,
  has_leading_words: Bool,
  ignores_ibn: Bool,
  ignores_marks: Bool,
  merges_letters: Bool,
  order: Order,
  lists_variants: Bool,
  joins_neighbours: Bool,
  max_levels: Limit?,
}

// With no house, these are the standard rules.
pub fn rules_of(choices: House?) -> HouseRules {
  var rules = HouseRules.standard()
  house = choices else return rules
  if not house.has_articles { rules.articles = [] }
  if house.has_exceptions {
    rules.article_exceptions += ["ibn razi", "ابن الرازي"]
  } else {
    rules.article_exceptions = []
  }

  if not house.has_leading_words { rules.leading_words = [] }
  if house.ignores_ibn { rules.leading_words += ["ibn", "ابن"] }
  if not house.ignores_marks { rules.ignored_marks = "‘" }
  if not house.merges_letters { rules.sorts_as = Map() }
  HouseRules {
    ..rules,
    order: house.order,
    lists_variants: house.lists_variants,
    joins_neighbours: house.joins_neighbours,
    max_levels: house.max_levels,
  }
}

// A test's parameters make a few hundred books, mostly so full that every term has pages. These
// are small enough to try thousands, and their words are neighbors, which often sort the same.
pub fn small_draft(edit rng: random.Rng) -> Draft {
  start = rng.below(words.size)
  var vocabulary: Vocabulary = [0; 7]
  for at in 0..7 { vocabulary[at] = (start + rng.below(14)) % words.size }

  Draft {
    vocabulary,
    marks: List.filled_by(
      1 + rng.below(5),
      _ => (any_term(edit rng), true, u32(rng.below(6)), any_extra(edit rng)),
    ),
    names: List.filled_by(rng.below(3), _ => (rng.below(7), rng.below(7), rng.below(7))),
    references: List.filled_by(rng.below(6), _ => (any_term(edit rng), any_term(edit rng))),
    keeps_names_apart: toss(edit rng),
    depth: 1 + rng.below(3),
  }
}

fn any_term(edit rng: random.Rng) -> Term {
  Term { main: rng.below(7), second: Pick.of(rng.below(14)), third: Pick.of(rng.below(21)) }
}

fn any_extra(edit rng: random.Rng) -> Extra? {
  if toss(edit rng) { return none }
  last_page = (rng.below(4) > 0, u32(rng.below(6)))
  Extra { kind: rng.below(kinds.size), last_page: if toss(edit rng) { last_page } else { none } }
}

// Marks of one term, in just a few kinds, so that they often meet. Their pages begin at `lowest`,
// and there are twelve.
pub fn crowded_marks(edit rng: random.Rng, lowest: u32) -> List<Mark> {
  start = rng.below(kinds.size)
  List.filled_by(1 + rng.below(16), _ => {
    page = page_in(rng.below(8) > 0, lowest + u32(rng.below(12)))
    last_page = page_in(rng.below(8) > 0, lowest + u32(rng.below(12)))
    Mark {
      term: ["Razi"],
      page,
      last_page: if rng.below(3) == 0 { last_page } else { none },
      kind: kinds[(start + rng.below(4)) % kinds.size],
    }
  })
}

// Many references among ten terms, which often share their upper levels, and of which few are
// marked.
pub fn tangled_book(edit rng: random.Rng) -> Book {
  mains: List<Text> = ["Razi", "Rhazes", "الرازي", "Umari"]
  subheadings: List<Text> = ["optics", "بصريات"]
  terms = List.filled_by(10, _ => {
    levels: List<Text> = [mains[rng.below(4)], subheadings[rng.below(2)], words[rng.below(3)]]
    copy levels.first_items(1 + rng.below(5))
  })

  Book {
    marks: List.filled_by(rng.below(6), at => Mark { term: terms[at], page: page_in(true, 1) }),
    variants: [Variants { spellings: mains[..3] }],
    cross_references: List.filled_by(rng.below(20), _ => CrossReference {
      source: terms[rng.below(10)],
      target: terms[rng.below(10)],
    }),
  }
}

// It doesn't limit levels.
pub fn any_house(edit rng: random.Rng) -> House {
  House {
    has_articles: toss(edit rng),
    has_exceptions: toss(edit rng),
    has_leading_words: toss(edit rng),
    ignores_ibn: toss(edit rng),
    ignores_marks: toss(edit rng),
    merges_letters: toss(edit rng),
    order: if toss(edit rng) { :word_by_word } else { :letter_by_letter },
    lists_variants: toss(edit rng),
    joins_neighbours: toss(edit rng),
    max_levels: none,
  }
}

fn toss(edit rng: random.Rng) -> Bool { rng.below(2) == 0 }
