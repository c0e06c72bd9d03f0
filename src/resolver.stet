// Follows the author's cross-references to the entries that have the pages.

import ./blanks { none_blank }
import ./book { CrossReference }
import ./chains { Chains, End, Topic, as_end }
import ./entries { Location, Reference }
import ./names { Names, is_declared }
import ./placing { has_blank, levels_of, path_of, spells }
import ./problems { Fault, Problem }
import ./references {
  Link, all_lead_into, cut_location, kind_from, nearest_entry, no_blank_source, no_detours,
}
import ./script { Script, script_of }
import ./sorting { Collator }

fn topic_of(term: [Text], names: Names) -> Topic {
  require not term.is_empty()

  Script.all.filter(script => names.heading(term[0], script) is not none).map(script => {
    Location { script, path: term.map(level => names.nearest_heading(level, script)) }
  })
}

pub type Resolver {
  pub readonly names: read Names,
  pub readonly with_pages: read Set<Location>,
  max_levels: u32?,
  chains: Chains,
  // The links that it has made, with both their ends cut short. Millions of others could be cut to
  // the same few, so those aren't made.
  linked: Map<Location, Set<End>> = Map(),
}

pub fn Resolver.new(
  references: [CrossReference],
  with_pages: Set<Location>,
  names: Names,
  max_levels: u32?,
) -> Resolver {
  claim identical(result.with_pages, with_pages) and identical(result.names, names)

  steps = references
    .filter(reference => not has_blank(reference.source) and not has_blank(reference.target))
    .map(reference => (topic_of(reference.source, names), topic_of(reference.target, names)))
  Resolver { names, with_pages, max_levels, chains: Chains(steps, with_pages, max_levels) }
}

// Returns what to print, and a problem for each reference that can't be printed.
pub fn Resolver.resolve_all(
  edit self,
  references: [CrossReference],
) -> (List<Link>, List<Problem>) {
  claim all_lead_into(result.0, @with_pages) and no_detours(result.0, @with_pages, @names)
  claim no_blank_source(result.0)
  claim every link in result.0 {
    any reference in references { spells(@names.declared, reference.source, link.source.path) }
  }

  var links = List<Link>(), problems = List<Problem>()
  for position, reference in references {
    links.append(@resolve(reference)) catch fault {
      problems.push(:broken_reference(position, reference, fault))
    }
  }

  (links, problems)
}

fn Resolver.resolve(edit self, reference: CrossReference) -> List<Link> {
  claim if succeeds {
    all_lead_into(result, @with_pages) and no_blank_source(result)
  }

  claim if succeeds { no_detours(result, @with_pages, @names) }
  claim if succeeds {
    every link in result { spells(@names.declared, reference.source, link.source.path) }
  }

  if has_blank(reference.source) or has_blank(reference.target) { fail Fault.blank }

  (source, target) = (topic_of(reference.source, @names), topic_of(reference.target, @names))
  var ends = @follow(target)
  if ends.is_empty() {
    fail if @chains.has_dead_end(target) { Fault.missing_target } else { Fault.circular }
  }

  if source == target and reference.source != reference.target {
    return @between_spellings(reference)
  }

  if as_end(source, @with_pages) is some(own) { ends.retain(end => end != own) }
  if ends.is_empty() { fail Fault.circular }

  // It's printed wherever a mark of the same term would keep all its levels.
  source
    .filter(place => path_of(reference.source, place.script, @names) == place.path)
    .flat_map(place => @links(place, ends))
}

// For a reference between two spellings of one term, gives the source's spelling an entry of its
// own, at the first level where they differ and it isn't the heading already.
fn Resolver.between_spellings(edit self, reference: CrossReference) -> List<Link> {
  claim all_lead_into(result, @with_pages) and no_detours(result, @with_pages, @names)
  claim if none_blank(reference.source) { no_blank_source(result) }
  claim if none_blank(reference.source) {
    every link in result { spells(@names.declared, reference.source, link.source.path) }
  }

  CrossReference { source, target } = reference
  script = script_of(source[0])
  var path = path_of(source, script, @names)
  prove if none_blank(source) {
    levels_of(source) == source and spells(@names.declared, source, path)
  }

  var level = 0
  while source[level] == target[level] or source[level] == path[level] {
    level += 1
    if level == source.size { return [] }
  }

  // If the name has pages, the reader is sent there, and finds any deeper levels below it.
  if as_end(topic_of(source[..level + 1], @names), @with_pages) is not none {
    path.truncate(level + 1)
  }

  ends = @follow(topic_of(source[..path.size], @names))

  path[level] = source[level]
  @links(Location { script, path }, ends)
}

// Sends the reader from each declared variant to its name's entry. A name that isn't in the book
// gets nothing, so a press can pass one list of names for all its books.
pub fn Resolver.variant_links(edit self, collator: Collator) -> List<Link> {
  claim all_lead_into(result, @with_pages) and no_detours(result, @with_pages, @names)
  claim no_blank_source(result)
  claim every link in result {
    link.source.path is [spelling] and is_declared(@names.declared, spelling)
  }

  var links = List<Link>()
  for spelling in @names.declared.flat_map(name => name.spellings) {
    // A reader who looks for this spelling is at its heading already.
    heading = @names.own_heading(spelling)
    if spelling == heading or collator.key(spelling) == collator.key(heading) { continue }

    source = Location { script: script_of(spelling), path: [spelling] }
    links.append(@links(source, @follow(topic_of(source.path, @names))))
  }

  links
}

fn Resolver.follow(self, start: Topic) -> List<End> { @chains.ends_of(start, @with_pages) }

// Links `source` to each of `ends`, unless an earlier link would be printed the same.
fn Resolver.links(edit self, source: Location, ends: [End]) -> List<Link> {
  claim all_lead_into(result, @with_pages) and no_detours(result, @with_pages, @names)
  claim every link in result { link.source == source }

  kind = kind_from(source, @with_pages)
  edit linked = @linked.get_or_insert(cut_location(source, @max_levels), Set())
  var links = List<Link>()
  for end in ends {
    if not linked.add(@chains.cut(end)) { continue }
    target = nearest_entry(@with_pages.key_at(end), source.script, @with_pages, @names)
    links.push(Link { source, reference: Reference { kind, target } })
  }

  links
}
