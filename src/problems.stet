// What an editor should look at before the indexes are printed.

import ./blanks { is_blank }
import ./book { Book, CrossReference, Mark, has_broken_passage, is_marked }
import ./entries { Entry, Location }
import ./names { Names, Variants, is_declared }
import ./terms as placing { has_blank }
import ./script { Script }
import ./sorting { Collator }

// None of these stops the indexes from being built. A number is a position in one of the book's
// lists, counting from 0.
pub type Problem =
  // This mark's term is empty or has a blank level. Its page is listed under any other levels.
  | blank_mark(Size)
  // This mark's last page comes before its first, or is in another section. Just those two pages
  // are marked.
  | broken_passage(Size)
  // This declaration of variants has one or more blank spellings, which are left out.
  | blank_spelling(Size)
  // Two different names were declared with this spelling, so it's merged with neither.
  | ambiguous_spelling(Text)
  // This cross-reference isn't printed.
  | broken_reference(position: Size, reference: CrossReference, fault: Fault)
  // These entries sort the same, but weren't declared to be variants, so they're printed apart.
  | look_alikes(List<Location>)
  // These entries differ only in spacing, but weren't declared to be variants either.
  | spaced_differently(List<Location>)
  // No declaration lists this marked spelling, but it sorts the same as these, or differs from them
  // only in spacing. Any that a problem about entries names beside it is left out.
  | near_miss(marked: Text, declared: List<Text>)

// What's wrong with a cross-reference.
pub type Fault =
  // One of its terms is empty or has a blank level.
  | blank
  // Its target has no pages in either index, and doesn't refer on to an entry that has.
  | missing_target
  // It only leads back to its source, or around a circle of references.
  | circular

table describe(fault: Fault) -> Str {
  :blank          => "has a blank heading"
  :missing_target => "leads to no entry that has pages"
  :circular       => "goes in a circle"
}

pub Problem is Shown {
  fn text(self) -> Text {
    match self {
      :blank_mark(at) => "mark {at} has a blank heading"
      :broken_passage(at) => "mark {at} ends before it begins, or in another section"
      :blank_spelling(at) => "declaration {at} has a blank spelling"
      :ambiguous_spelling(spelling) => "\"{spelling}\" is declared for more than one name"
      :broken_reference(_, reference, fault) => {
        (source, target) = (reference.source.join(": "), reference.target.join(": "))
        "the reference from \"{source}\" to \"{target}\" {describe(fault)}"
      }
      :look_alikes(locations) =>
        "{listed(locations)} sort the same, but aren't declared as variants"
      :spaced_differently(locations) =>
        "{listed(locations)} differ only in spacing, but aren't declared as variants"
      :near_miss(marked, declared) =>
        "\"{marked}\" is marked but not declared, and resembles {quoted(declared)}"
    }
  }
}

fn listed(locations: [Location]) -> Text {
  quoted(locations.map(location => location.path.join(": ")))
}

fn quoted(terms: [Text]) -> Text { terms.map(term => "\"{term}\"").join(" and ") }

// Whether one of `problems` shows the editor that `a` is like `b`.
pub spec fn are_compared(problems: [Problem], a: Text, b: Text) -> Bool {
  any problem in problems { compares(problem, a, b) }
}

spec fn compares(problem: Problem, a: Text, b: Text) -> Bool {
  (names_entry(problem, a) and names_entry(problem, b))
    or (problem is :near_miss(marked, declared) and marked == a and declared.has(b))
}

spec fn names_entry(problem: Problem, heading: Text) -> Bool {
  problem is :look_alikes(entries) | :spaced_differently(entries)
    and any entry in entries { entry.path.last() == heading }
}

// Returns all of a book's problems, in the order that the caller gets them.
pub fn problems_of(
  book: Book,
  names: Names,
  collator: Collator,
  broken_references: [Problem],
  arabic: [Entry],
  english: [Entry],
) -> List<Problem> {
  claim every marked: Text, declared: Text {
    if is_marked(book.marks, marked)
        and not is_declared(names.declared, marked)
        and is_declared(names.declared, declared)
        and (collator.key(marked) == collator.key(declared)
          or collator.unspaced_key(marked) == collator.unspaced_key(declared)) {
      are_compared(result, marked, declared)
    }
  }

  similar = similar_entries(arabic, :arabic, names, collator)
    + similar_entries(english, :english, names, collator)
  blank_marks(book.marks)
    + broken_passages(book.marks)
    + blank_spellings(book.variants)
    + ambiguous_spellings(names)
    + broken_references
    + similar
    + near_misses(book.marks, names, collator, similar)
}

fn blank_marks(marks: [Mark]) -> List<Problem> {
  var problems = List<Problem>()
  for at, mark in marks {
    if has_blank(mark.term) { problems.push(:blank_mark(at)) }
  }

  problems
}

fn broken_passages(marks: [Mark]) -> List<Problem> {
  var problems = List<Problem>()
  for at, mark in marks {
    if has_broken_passage(mark) { problems.push(:broken_passage(at)) }
  }

  problems
}

fn blank_spellings(variants: [Variants]) -> List<Problem> {
  var problems = List<Problem>()
  for at, name in variants {
    if name.spellings.any(is_blank) { problems.push(:blank_spelling(at)) }
  }

  problems
}

fn ambiguous_spellings(names: Names) -> List<Problem> {
  names.ambiguous.map(spelling => Problem.ambiguous_spelling(spelling))
}

// `entries` are the sorted subentries of `parent`, or an index's main entries.
fn similar_entries(
  entries: [Entry],
  script: Script,
  names: Names,
  collator: Collator,
  parent: [Text] = [],
) -> List<Problem> {
  headings = entries.map(entry => entry.heading)
  var problems = List<Problem>()
  for run in headings.chunks_by(heading => collator.key(heading)) {
    if not is_one_name(run, script, names) {
      problems.push(:look_alikes(locate(run, script, parent)))
    }
  }

  for _, group in headings.group_by(heading => collator.unspaced_key(heading)) {
    if not is_one_name(group, script, names) and not sort_the_same(group, collator) {
      problems.push(:spaced_differently(locate(group, script, parent)))
    }
  }

  for entry in entries {
    path = parent + [entry.heading]
    problems.append(similar_entries(entry.subentries, script, names, collator, path))
  }

  problems
}

fn is_one_name(headings: [Text], script: Script, names: Names) -> Bool {
  headings.size == 1
    or Set.of(headings.map(heading => names.nearest_heading(heading, script))).size == 1
}

fn sort_the_same(headings: [Text], collator: Collator) -> Bool {
  Set.of(headings.map(heading => collator.key(heading))).size == 1
}

fn locate(headings: [Text], script: Script, parent: [Text]) -> List<Location> {
  headings.map(heading => Location { script, path: parent + [heading] })
}

// Compares each undeclared spelling in `marks` with the declared ones, whether or not those are
// printed. `reported` has the problems about entries.
fn near_misses(
  marks: [Mark],
  names: Names,
  collator: Collator,
  reported: [Problem],
) -> List<Problem> {
  claim every marked: Text, declared: Text {
    if is_marked(marks, marked)
        and not is_declared(names.declared, marked)
        and is_declared(names.declared, declared)
        and (collator.key(marked) == collator.key(declared)
          or collator.unspaced_key(marked) == collator.unspaced_key(declared)) {
      are_compared(reported, marked, declared) or are_compared(result, marked, declared)
    }
  }

  undeclared = undeclared_spellings(marks, names)
  if undeclared.is_empty() { return [] }

  by_key = undeclared.group_by(marked => collator.key(marked))
  by_letters = undeclared.group_by(marked => collator.unspaced_key(marked))
  mentions = mentions_in(reported)

  var resembled = Map<Text, Set<Text>>()
  spellings = Set.of(names.declared.flat_map(name => name.spellings)).keys()
  for at, declared in spellings {
    invariant every done in 0..at {
      every marked in undeclared {
        if collator.key(marked) == collator.key(spellings[done])
            or collator.unspaced_key(marked) == collator.unspaced_key(spellings[done]) {
          are_compared(reported, marked, spellings[done])
            or is_paired(resembled, marked, spellings[done])
        }
      }
    }

    alike = (by_key.get(collator.key(declared)) else [])
      + (by_letters.get(collator.unspaced_key(declared)) else [])
    prove every marked in undeclared {
      if collator.key(marked) == collator.key(declared)
          or collator.unspaced_key(marked) == collator.unspaced_key(declared) {
        alike.has(marked)
      }
    }

    spec before = resembled
    for next, marked in alike {
      invariant every a: Text, b: Text {
        if is_paired(before, a, b) { is_paired(resembled, a, b) }
      }

      invariant every done in 0..next {
        are_compared(reported, alike[done], declared) or is_paired(resembled, alike[done], declared)
      }

      if not share_a_problem(mentions, marked, declared) {
        resembled.get_or_insert(marked, Set()).add(declared)
      }
    }
  }

  prove every declared: Text {
    if is_declared(names.declared, declared) { spellings.has(declared) }
  }

  as_problems(resembled)
}

fn as_problems(resembled: Map<Text, Set<Text>>) -> List<Problem> {
  claim every a: Text, b: Text {
    if is_paired(resembled, a, b) { are_compared(result, a, b) }
  }

  resembled.map((marked, declared) => Problem.near_miss(marked, declared.keys()))
}

spec fn is_paired(resembled: Map<Text, Set<Text>>, marked: Text, declared: Text) -> Bool {
  resembled.get(marked) is some(spellings) and spellings.has(declared)
}

fn undeclared_spellings(marks: [Mark], names: Names) -> List<Text> {
  claim every spelling: Text {
    result.has(spelling)
      == (is_marked(marks, spelling) and not is_declared(names.declared, spelling))
  }

  var spellings = Set<Text>()
  for at, mark in marks {
    invariant every spelling in spellings {
      is_marked(marks, spelling) and not is_declared(names.declared, spelling)
    }

    invariant every done in 0..at {
      every level in marks[done].term {
        is_blank(level) or is_declared(names.declared, level) or spellings.has(level)
      }
    }

    for level in mark.term {
      if not is_blank(level) and not names.declares(level) { spellings.add(level) }
    }
  }

  spellings.keys()
}

// For each heading, the positions of the problems that name an entry with that heading.
fn mentions_in(problems: [Problem]) -> Map<Text, Set<Size>> {
  claim every heading, positions in result {
    every at in positions { at < problems.size and names_entry(problems[at], heading) }
  }

  var mentions = Map<Text, Set<Size>>()
  for at, problem in problems {
    if problem is :look_alikes(entries) | :spaced_differently(entries) {
      for entry in entries {
        heading = entry.path.last() else panic("an entry has no heading")
        mentions.get_or_insert(heading, Set()).add(at)
      }
    }
  }

  mentions
}

fn share_a_problem(mentions: Map<Text, Set<Size>>, a: Text, b: Text) -> Bool {
  mentions.get(a) is some(first) and mentions.get(b) is some(second) and first.has_any(second)
}
