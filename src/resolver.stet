// Follows the author's cross-references to the entries that have the pages.

import ./blanks { none_blank }
import ./book { Book, CrossReference }
import ./chains { Chains, Topic, as_end }
import ./cutting { Repeats, cut_links }
import ./entries { Location }
import ./names { Names, is_declared }
import ./placement { Placement }
import ./terms { has_blank, levels_of, path_of, spells }
import ./problems { Fault, Problem }
import ./references { Link, all_sound, counterparts, no_blank_source }
import ./script { Script, script_of }
import ./sorting { Collator }

// Returns the links to print in both indexes, and a problem for each reference that's broken.
pub fn links_of(
  book: Book,
  placement: Placement,
  collator: Collator,
  lists_variants: Bool,
) -> (List<Link>, List<Problem>) {
  claim all_sound(result.0, placement) and no_blank_source(result.0)
  claim every link in result.0 { has_source_in(link, book.cross_references, placement) }

  var resolver = Resolver(book.cross_references, placement)
  (requested, problems) = resolver.resolve_all(book.cross_references)
  var links = requested + counterparts(placement)
  if lists_variants { links += resolver.variant_links(collator) }
  (links, problems)
}

// Whether `link` stands under a reference's source, a marked term or a declared spelling.
pub spec fn has_source_in(link: Link, references: [CrossReference], placement: Placement) -> Bool {
  (declared, path) = (placement.names.declared, link.source.path)
  (any reference in references { spells(declared, reference.source, path) })
    or placement.with_pages.has(link.source)
    or (path is [spelling] and is_declared(declared, spelling))
}

type Resolver { placement: read Placement, chains: Chains, repeats: Repeats }

fn Resolver.new(references: [CrossReference], placement: Placement) -> Resolver {
  claim identical(result.placement, placement)

  names = placement.names
  steps = references
    .filter(reference => not has_blank(reference.source) and not has_blank(reference.target))
    .map(reference => (topic_of(reference.source, names), topic_of(reference.target, names)))
  repeats = Repeats(placement)
  chains = Chains(steps, placement.with_pages, repeats.cut_to)
  Resolver { placement, chains, repeats }
}

// Returns what to print, and a problem for each reference that can't be printed.
fn Resolver.resolve_all(edit self, references: [CrossReference]) -> (List<Link>, List<Problem>) {
  claim all_sound(result.0, @placement) and no_blank_source(result.0)
  claim every link in result.0 {
    any reference in references {
      spells(@placement.names.declared, reference.source, link.source.path)
    }
  }

  var links = List<Link>(), problems = List<Problem>()
  for position, reference in references {
    links.append(@resolve(reference)) catch fault {
      problems.push(:broken_reference(position, reference, fault))
    }
  }

  (links, problems)
}

fn Resolver.resolve(edit self, reference: CrossReference) -> List<Link> {
  claim if succeeds { all_sound(result, @placement) and no_blank_source(result) }
  claim if succeeds {
    every link in result {
      spells(@placement.names.declared, reference.source, link.source.path)
    }
  }

  if has_blank(reference.source) or has_blank(reference.target) { fail Fault.blank }

  source = topic_of(reference.source, @placement.names)
  target = topic_of(reference.target, @placement.names)
  var ends = @chains.ends_of(target)
  if ends.is_empty() {
    fail if @chains.has_dead_end(target) { Fault.missing_target } else { Fault.circular }
  }

  if source == target and reference.source != reference.target {
    return @between_spellings(reference)
  }

  if as_end(source, @placement.with_pages) is some(own) { ends.retain(end => end != own) }
  if ends.is_empty() { fail Fault.circular }

  // It's printed wherever a mark of the same term would keep all its levels.
  source
    .filter(place => path_of(reference.source, place.script, @placement.names) == place.path)
    .flat_map(place => cut_links(place, ends, @placement, edit @repeats))
}

// For a reference between two spellings of one term, gives the source's spelling an entry of its
// own, at the first level where they differ and it isn't the heading already.
fn Resolver.between_spellings(edit self, reference: CrossReference) -> List<Link> {
  claim all_sound(result, @placement)
  claim if none_blank(reference.source) { no_blank_source(result) }
  claim if none_blank(reference.source) {
    every link in result {
      spells(@placement.names.declared, reference.source, link.source.path)
    }
  }

  CrossReference { source, target } = reference
  script = script_of(source[0])
  var path = path_of(source, script, @placement.names)
  prove if none_blank(source) {
    levels_of(source) == source and spells(@placement.names.declared, source, path)
  }

  var level = 0
  while source[level] == target[level] or source[level] == path[level] {
    level += 1
    if level == source.size { return [] }
  }

  // If the name has pages, the reader is sent there, and finds any deeper levels below it.
  if as_end(topic_of(source[..level + 1], @placement.names), @placement.with_pages) is not none {
    path.truncate(level + 1)
  }

  ends = @chains.ends_of(topic_of(source[..path.size], @placement.names))

  path[level] = source[level]
  cut_links(Location { script, path }, ends, @placement, edit @repeats)
}

// Sends the reader from each declared variant to its name's entry. A name that isn't in the book
// gets nothing, so a press can pass one list of names for all its books.
fn Resolver.variant_links(edit self, collator: Collator) -> List<Link> {
  claim all_sound(result, @placement) and no_blank_source(result)
  claim every link in result {
    link.source.path is [spelling] and is_declared(@placement.names.declared, spelling)
  }

  var links = List<Link>()
  for spelling in @placement.names.declared.flat_map(name => name.spellings) {
    // A reader who looks for this spelling is at its heading already.
    heading = @placement.names.own_heading(spelling)
    if spelling == heading or collator.key(spelling) == collator.key(heading) { continue }

    source = Location { script: script_of(spelling), path: [spelling] }
    ends = @chains.ends_of(topic_of(source.path, @placement.names))
    links.append(cut_links(source, ends, @placement, edit @repeats))
  }

  links
}

fn topic_of(term: [Text], names: Names) -> Topic {
  require not term.is_empty()

  Script.all.filter(script => names.heading(term[0], script) is not none).map(script => {
    Location { script, path: term.map(level => names.nearest_heading(level, script)) }
  })
}
