// Follows the author's cross-references to the entries that have the pages.

import graph
import ./blanks { none_blank }
import ./book { CrossReference }
import ./entries { Location, Reference }
import ./names { Names, is_declared }
import ./placing { has_blank, levels_of, path_of, spells }
import ./problems { Fault, Problem }
import ./references { Link, all_lead_into, kind_from, nearest_entry, no_blank_source }
import ./script { Script, script_of }
import ./sorting { Collator }

// What a term means, however it's spelled: the place that it would have in each index where its
// main heading has a spelling.
type Topic = List<Location>

fn topic_of(term: [Text], names: Names) -> Topic {
  require not term.is_empty()

  Script.all.filter(script => names.heading(term[0], script) is not none).map(script => {
    Location { script, path: term.map(level => names.nearest_heading(level, script)) }
  })
}

pub type Resolver {
  pub readonly names: read Names,
  pub readonly real: read Set<Location>,
  // The other topics that each one refers to.
  targets: Map<Topic, Set<Topic>>,
}

pub fn Resolver.new(references: [CrossReference], real: Set<Location>, names: Names) -> Resolver {
  claim identical(result.real, real) and identical(result.names, names)

  var targets = Map<Topic, Set<Topic>>()
  for reference in references {
    if has_blank(reference.source) or has_blank(reference.target) { continue }
    (source, target) = (topic_of(reference.source, names), topic_of(reference.target, names))
    if source != target { targets.get_or_insert(source, Set()).add(target) }
  }

  Resolver { names, real, targets }
}

// Returns what to print, and a problem for each reference that can't be printed.
pub fn Resolver.resolve_all(self, references: [CrossReference]) -> (List<Link>, List<Problem>) {
  claim all_lead_into(result.0, @real)
  claim no_blank_source(result.0)
  claim every link in result.0 {
    any reference in references { spells(@names.declared, reference.source, link.source.path) }
  }

  var links = List<Link>(), problems = List<Problem>()
  for position, reference in references {
    links.append(@resolve(reference)) catch fault {
      problems.push(:broken_reference(position, reference, fault))
    }
  }

  (links, problems)
}

fn Resolver.resolve(self, reference: CrossReference) -> List<Link> {
  claim if succeeds { all_lead_into(result, @real) and no_blank_source(result) }
  claim if succeeds {
    every link in result { spells(@names.declared, reference.source, link.source.path) }
  }

  if has_blank(reference.source) or has_blank(reference.target) { fail Fault.blank }

  (source, target) = (topic_of(reference.source, @names), topic_of(reference.target, @names))
  visited = @follow(target)
  if not visited.any(topic => @has_pages(topic)) {
    fail if visited.all(topic => @targets.has(topic)) {
      Fault.circular
    } else {
      Fault.missing_target
    }
  }

  if source == target and reference.source != reference.target {
    return @between_spellings(reference)
  }

  ends = visited.filter(topic => topic != source and @has_pages(topic))
  if ends.is_empty() { fail Fault.circular }

  // It's printed wherever a mark of the same term would keep all its levels.
  source
    .filter(place => path_of(reference.source, place.script, @names) == place.path)
    .flat_map(place => @links(place, ends))
}

// For a reference between two spellings of one term, gives the source's spelling an entry of its
// own, at the first level where they differ and it isn't the heading already.
fn Resolver.between_spellings(self, reference: CrossReference) -> List<Link> {
  claim all_lead_into(result, @real)
  claim if none_blank(reference.source) { no_blank_source(result) }
  claim if none_blank(reference.source) {
    every link in result { spells(@names.declared, reference.source, link.source.path) }
  }

  CrossReference { source, target } = reference
  script = script_of(source[0])
  var path = path_of(source, script, @names)
  prove if none_blank(source) {
    levels_of(source) == source and spells(@names.declared, source, path)
  }

  var level = 0
  while source[level] == target[level] or source[level] == path[level] {
    level += 1
    if level == source.size { return [] }
  }

  // If the name has pages, the reader is sent there, and finds any deeper levels below it.
  if @has_pages(topic_of(source[..level + 1], @names)) { path.truncate(level + 1) }
  ends = @follow(topic_of(source[..path.size], @names))

  path[level] = source[level]
  @links(Location { script, path }, ends)
}

// Sends the reader from each declared variant to its name's entry. A name that isn't in the book
// gets nothing, so a press can pass one list of names for all its books.
pub fn Resolver.variant_links(self, collator: Collator) -> List<Link> {
  claim all_lead_into(result, @real)
  claim no_blank_source(result)
  claim every link in result { is_declared(@names.declared, link.source.path) }

  var links = List<Link>()
  for spelling in @names.declared.flat_map(name => name.spellings) {
    // A reader who looks for this spelling is at its heading already.
    heading = @names.own_heading(spelling)
    if spelling == heading or collator.key(spelling) == collator.key(heading) { continue }

    source = Location { script: script_of(spelling), path: [spelling] }
    links.append(@links(source, @follow(topic_of(source.path, @names))))
  }

  links
}

// Returns every topic that a reader sent to `start` would visit, stopping at those that have pages.
fn Resolver.follow(self, start: Topic) -> List<Topic> {
  graph
    .reachable([start], topic => if @has_pages(topic) {
      []
    } else {
      @targets.get(topic)?.keys() else []
    })
    .keys()
}

fn Resolver.has_pages(self, topic: Topic) -> Bool { topic.any(place => @real.has(place)) }

// Links `source` to each of `topics` that has pages.
fn Resolver.links(self, source: Location, topics: [Topic]) -> List<Link> {
  claim all_lead_into(result, @real)
  claim every link in result { link.source == source }

  kind = kind_from(source, @real)
  topics.filter_map(topic => {
    entry = try topic.first_where(place => @real.has(place))
    target = nearest_entry(entry, source.script, @real, @names)
    some(Link { source, reference: Reference { kind, target } })
  })
}
