// A slow, plain version of the rules in NOTES.md, which calls none of the library. It only knows
// the words in books.tests.

import /src/book { Book, CrossReference, Mark }
import /src/entries { Location, Reference }
import /src/pages { Kind, PageRange, RangeKind }
import /src/problems { Fault, Problem }
import /src/rules { HouseRules }
import /src/script { Script }
import ./books { arabic_words, blank_words }

// Headings.

fn written_in(word: Text) -> Script {
  if arabic_words.has(word) { :arabic } else { :english }
}

pub fn without_blanks(words: [Text]) -> List<Text> {
  words.filter(word => not blank_words.has(word))
}

fn has_blank(words: [Text]) -> Bool { words.any(word => blank_words.has(word)) }

fn names_with(book: Book, word: Text) -> List<List<Text>> {
  names = book.variants.map(name => without_blanks(name.spellings))
  Set.of(names.filter(name => name.has(word))).keys()
}

fn same_name(book: Book, word: Text) -> List<Text> {
  [name] = names_with(book, word) else return [word]
  name.filter(other => names_with(book, other).size == 1)
}

pub fn meaning(book: Book, term: [Text]) -> List<Text> {
  term.map(word => same_name(book, word)[0])
}

pub fn expected_path(book: Book, term: [Text], script: Script) -> List<Text> {
  levels = without_blanks(term)
  var path = List<Text>()
  for word in levels {
    spellings = same_name(book, word)
    var choices = spellings.filter(other => written_in(other) == script)
    if written_in(levels[0]) == script { choices += spellings }
    path.push(choices.first() else break)
  }

  path
}

pub fn within_limit(levels: [Text], rules: HouseRules) -> List<Text> {
  var kept = copy levels
  while rules.max_levels is some(limit) and kept.size > limit and kept.size > 1 { _ = kept.pop() }
  kept
}

// Pages.

fn is_broken(mark: Mark) -> Bool {
  last = mark.last_page else return false
  last.number < mark.page.number or last.section != mark.page.section
}

// Every page of a mark, or of marks that have joined.
data Run { kind: Kind, section: u32, numbers: Set<Int> }

fn runs_of(mark: Mark) -> List<Run> {
  last = mark.last_page else mark.page
  if is_broken(mark) {
    return [mark.page, last].flat_map(page => runs_of(Mark { ..mark, page, last_page: none }))
  }

  var numbers = Set<Int>()
  for number in mark.page.number..=last.number { numbers.add(number) }
  [Run { kind: mark.kind, section: last.section, numbers }]
}

fn do_join(a: Run, b: Run, rules: HouseRules) -> Bool {
  if a.kind != b.kind or a.section != b.section { return false }
  if a.numbers.has_any(b.numbers) { return true }
  if a.kind is :note(_) or not rules.joins_neighbours { return false }
  a.numbers.any(number => b.numbers.has(number - 1) or b.numbers.has(number + 1))
}

fn joined_runs(marks: [Mark], rules: HouseRules) -> List<Run> {
  var runs = List<Run>()
  for next in marks.flat_map(runs_of) {
    var numbers = next.numbers
    for run in runs {
      if do_join(run, next, rules) { numbers.add_all(run.numbers) }
    }

    runs.retain(run => not do_join(run, next, rules))
    runs.push(Run { ..next, numbers })
  }

  runs
}

// `marks` are all those that reach one entry.
pub fn expected_ranges(marks: [Mark], rules: HouseRules) -> List<PageRange> {
  runs = joined_runs(marks, rules)
  var placed = List<((u32, Int, Int, Int), PageRange)>()
  for run in runs {
    mains = runs.filter(
      other => run.kind is :ordinary and other.kind is :main and other.section == run.section
    )
    shown = run.numbers.filter(number => not mains.any(main => main.numbers.has(number)))
    for first in shown.filter(number => not shown.has(number - 1)) {
      var last = first
      while shown.has(last + 1) { last += 1 }
      (position, note, kind) = listed_as(run, runs) else continue
      range = PageRange { section: run.section, first: u32(first), last: u32(last), kind }
      placed.push(((run.section, first, position, note), range))
    }
  }

  placed.sorted_by(pair => pair.0).map(pair => pair.1)
}

// Returns the position of a run's kind, its first note number or else -1, and its range's kind. A
// note that's in an earlier one's range has none.
fn listed_as(run: Run, runs: [Run]) -> (Int, Int, RangeKind)? {
  match run.kind {
    :ordinary => (0, -1, :ordinary)
    :main => (1, -1, :main)
    :figure => (2, -1, :figure)
    :table => (3, -1, :table)
    :note(none) => (4, -1, :unnumbered_note)
    :note(some(first)) => {
      if has_note_beside(run, Int(first) - 1, runs) { return none }
      var last = first
      while has_note_beside(run, Int(last) + 1, runs) { last += 1 }
      (4, Int(first), :notes(first, last))
    }
  }
}

// Whether `run` and the note with this number each lie on just the same one page.
fn has_note_beside(run: Run, number: Int, runs: [Run]) -> Bool {
  note = u32.of(number) else return false
  run.numbers.size == 1 and runs.has(Run { ..run, kind: :note(note) })
}

// Sorting.

// Rewrites a heading so that comparing code points gives the house's order.
pub fn filed_as(heading: Text, rules: HouseRules, reads_numerals: Bool = true) -> Text {
  var plain = heading.lower_ascii().replace("ā", "a\u{304}").replace("ī", "i\u{304}")
  plain = plain.replace("a\u{304}l-", "a\u{304}l ")  // It's a word of its own, and no article.
  for mark in rules.ignored_marks.chars { plain = plain.replace("{mark}", "") }

  var words = plain.words().list()
  while words.size > 1 and rules.leading_words.has(words[0]) {
    if rules.article_exceptions.any(exception => "{words.join(" ")} ".starts_with("{exception} ")) {
      break
    }

    words.remove(0)
  }

  for at in 1..words.size {
    if reads_numerals and words[at] == "ix" { words[at] = "viiii" }
  }

  var filed = words.map(word => word_filed_as(word, rules)).join(" ").replace("-", " ")
  for letter, others in rules.sorts_as { filed = filed.replace("{letter}", others) }

  filed = filed.replace(", ", "\u{1}")  // This comes before a space.
  if rules.order is :letter_by_letter { filed.replace(" ", "") } else { filed }
}

// What a heading is filed as if its spaces and hyphens don't count, and all its words do.
fn unspaced(heading: Text, rules: HouseRules) -> Text {
  whole = HouseRules { ..rules, articles: [], leading_words: [] }
  filed_as(heading, whole, reads_numerals: false).replace(" ", "")
}

fn word_filed_as(word: Str, rules: HouseRules) -> Text {
  digits = word.replace("١٠", "10").replace("1,001", "1001")
  if digits.to_int() is some(number) { return number.zero_pad(4) }
  if rules.article_exceptions.has(word) { return word }
  rules.articles.filter_map(article => word.strip_prefix(article)).first() else word
}

// Cross-references.

pub fn is_blank(reference: CrossReference) -> Bool {
  has_blank(reference.source + reference.target)
}

pub fn is_discussed(book: Book, term: [Text]) -> Bool {
  book.marks.any(mark => {
    meaning(book, without_blanks(mark.term).first_items(term.size)) == meaning(book, term)
  })
}

// The other meanings that the author refers on to from `meant`.
fn next_from(book: Book, meant: [Text]) -> List<List<Text>> {
  book.cross_references
    .filter(next => not is_blank(next) and meaning(book, next.source) == meant)
    .map(next => meaning(book, next.target))
    .filter(target => target != meant)
}

// The meanings of the entries that a reader who is sent to `term` looks at.
fn visits(book: Book, term: [Text]) -> List<List<Text>> {
  var visited: List<List<Text>> = [meaning(book, term)], at = 0
  while at < visited.size {
    if not is_discussed(book, visited[at]) {
      for next in next_from(book, visited[at]) { visited.push_unique(next) }
    }

    at += 1
  }

  visited
}

pub fn destinations(book: Book, term: [Text]) -> List<List<Text>> {
  visits(book, term).filter(end => is_discussed(book, end))
}

fn is_respelling(book: Book, reference: CrossReference) -> Bool {
  reference.source != reference.target
    and meaning(book, reference.source) == meaning(book, reference.target)
}

fn has_pages_at(book: Book, location: Location) -> Bool {
  book.marks.any(mark => {
    expected_path(book, mark.term, location.script).first_items(location.path.size) == location.path
  })
}

// The entries that have pages, and mean the same as `term`.
fn entries_about(book: Book, term: [Text]) -> List<Location> {
  var found = List<Location>()
  for mark in book.marks {
    for script in Script.all {
      path = copy expected_path(book, mark.term, script).first_items(term.size)
      if meaning(book, path) == meaning(book, term) { found.push_unique(Location { script, path }) }
    }
  }

  found
}

// A reference, and the entry that it's printed under.
pub type Link = (Location, Reference)

pub fn expected_links(book: Book, rules: HouseRules) -> Set<Link> {
  var links = counterparts(book)
  for reference in book.cross_references {
    if not is_blank(reference) { links += requested_links(book, reference) }
  }

  if rules.lists_variants { links += variant_links(book, rules) }
  Set.of(links.filter_map(link => moved_up(book, link, rules)))
}

fn moved_up(book: Book, link: Link, rules: HouseRules) -> Link? {
  (from, reference) = link
  source = Location { script: from.script, path: within_limit(from.path, rules) }
  var target = Location { ..reference.target, path: within_limit(reference.target.path, rules) }
  if target != reference.target {
    for choice in entries_about(book, target.path) {
      if choice.script == source.script { target = choice }
    }
  }

  if source == target { return none }
  if source == from { return (source, Reference { ..reference, target }) }
  (source, Reference { kind: if has_pages_at(book, source) { :see_also } else { :see }, target })
}

fn counterparts(book: Book) -> List<Link> {
  var links = List<Link>()
  for mark in book.marks {
    main = without_blanks(mark.term).first() else continue
    [a, b] = entries_about(book, [main]) else continue
    links.push((a, Reference { kind: :counterpart, target: b }))
    links.push((b, Reference { kind: :counterpart, target: a }))
  }

  links
}

fn variant_links(book: Book, rules: HouseRules) -> List<Link> {
  var links = List<Link>()
  for word in book.variants.flat_map(name => without_blanks(name.spellings)) {
    source = Location { script: written_in(word), path: [word] }
    heading = expected_path(book, [word], source.script)[0]
    if filed_as(word, rules) != filed_as(heading, rules) {
      links += point(book, source, destinations(book, [word]))
    }
  }

  links
}

fn requested_links(book: Book, reference: CrossReference) -> List<Link> {
  CrossReference { source, target } = reference
  if is_respelling(book, reference) { return respelling_links(book, source, target) }

  ends = destinations(book, target).filter(end => end != meaning(book, source))
  Script.all
    .map(script => Location { script, path: expected_path(book, source, script) })
    .filter(place => place.path.size == source.size)
    .flat_map(place => point(book, place, ends))
}

fn respelling_links(book: Book, source: [Text], target: [Text]) -> List<Link> {
  if destinations(book, target).is_empty() { return [] }

  script = written_in(source[0])
  headings = expected_path(book, source, script)
  for at, word in source {
    if word == target[at] or word == headings[at] { continue }
    depth = if is_discussed(book, source[..at + 1]) { at + 1 } else { source.size }
    path = headings[..at] + [word] + headings[at + 1..depth]
    return point(book, Location { script, path }, destinations(book, source[..depth]))
  }

  []
}

fn point(book: Book, source: Location, ends: [List<Text>]) -> List<Link> {
  ends.map(end => {
    choices = entries_about(book, end)
    target = choices.first_where(choice => choice.script == source.script) else choices[0]
    (source, Reference { kind: if has_pages_at(book, source) { :see_also } else { :see }, target })
  })
}

// Problems.

// `printed` is every entry of both indexes, in order.
pub fn expected_problems(book: Book, rules: HouseRules, printed: [Location]) -> List<Problem> {
  var problems = List<Problem>()
  for at, mark in book.marks {
    if has_blank(mark.term) { problems.push(:blank_mark(at)) }
    if is_broken(mark) { problems.push(:broken_passage(at)) }
  }

  for at, name in book.variants {
    if has_blank(name.spellings) { problems.push(:blank_spelling(at)) }
    for word in name.spellings {
      if names_with(book, word).size > 1 { problems.push_unique(:ambiguous_spelling(word)) }
    }
  }

  for at, reference in book.cross_references {
    if fault_of(book, reference) is some(fault) {
      problems.push(:broken_reference(at, reference, fault))
    }
  }

  for entry in printed {
    siblings = printed.filter(other => are_siblings(entry, other))
    filed = filed_as(heading_of(entry), rules)
    alike = siblings.filter(other => filed_as(heading_of(other), rules) == filed)
    if not is_one_name(book, alike) { problems.push_unique(:look_alikes(alike)) }

    letters = unspaced(heading_of(entry), rules)
    spaced = siblings.filter(other => unspaced(heading_of(other), rules) == letters)
    if not is_one_name(book, spaced) and not spaced.all(other => alike.has(other)) {
      problems.push_unique(:spaced_differently(spaced))
    }
  }

  problems + near_misses(book, rules, problems)
}

fn near_misses(book: Book, rules: HouseRules, reported: [Problem]) -> List<Problem> {
  declared = Set.of(book.variants.flat_map(name => without_blanks(name.spellings))).keys()
  var problems = List<Problem>()
  for word in Set.of(book.marks.flat_map(mark => without_blanks(mark.term))) {
    if declared.has(word) { continue }
    resembled = declared
      .filter(other => {
        filed_as(word, rules) == filed_as(other, rules)
          or unspaced(word, rules) == unspaced(other, rules)
      })
      .filter(other => not reported.any(problem => names_both(problem, word, other)))
    if not resembled.is_empty() { problems.push(:near_miss(word, resembled)) }
  }

  problems
}

fn names_both(problem: Problem, a: Text, b: Text) -> Bool {
  match problem {
    :look_alikes(entries) | :spaced_differently(entries) =>
      entries.map(heading_of).has(a) and entries.map(heading_of).has(b)
    else => false
  }
}

fn fault_of(book: Book, reference: CrossReference) -> Fault? {
  if is_blank(reference) { return :blank }

  ends = destinations(book, reference.target)
  if ends.is_empty() {
    has_dead_end = visits(book, reference.target).any(meant => next_from(book, meant).is_empty())
    return if has_dead_end { :missing_target } else { :circular }
  }

  only_leads_back = ends.all(end => end == meaning(book, reference.source))
  if only_leads_back and not is_respelling(book, reference) { :circular } else { none }
}

fn heading_of(entry: Location) -> Text { entry.path[entry.path.size - 1] }

fn are_siblings(a: Location, b: Location) -> Bool {
  a.script == b.script and a.path[..a.path.size - 1] == b.path[..b.path.size - 1]
}

fn is_one_name(book: Book, entries: [Location]) -> Bool {
  entries.all(entry => meaning(book, entry.path) == meaning(book, entries[0].path))
}
