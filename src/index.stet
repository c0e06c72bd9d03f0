// Builds the index for one script.

import ./book { passages_of }
import ./entries {
  Entry, Location, Posting, Reference, has_entry, is_posted, is_within, nest, precedes,
  ranges_are_ordered_and_apart, shows,
}
import ./pages { Kind, Page, are_neighbours }
import ./placement { Placement }
import ./terms { cut_short, path_of }
import ./references { Link }
import ./script { Script }
import ./sorting { Collator }

// Returns its main entries. `links` are those of both indexes.
pub fn build_index(
  script: Script,
  placement: Placement,
  links: [Link],
  collator: Collator,
  joins_neighbours: Bool,
) -> List<Entry> {
  claim every path: List<Text>, page: Page, kind: Kind {
    shows(result, path, :page(page, kind))
      == (placement.has_mark(Location { script, path }, page, kind)
        and not (kind is :ordinary and placement.has_mark(Location { script, path }, page, :main)))
  }

  claim every path: List<Text>, a: Page, b: Page, kind: Kind {
    shows(result, path, :neighbours(a, b, kind))
      == (are_neighbours(a, b)
        and shows(result, path, :page(a, kind))
        and shows(result, path, :page(b, kind))
        and ((joins_neighbours and kind is not :note(_))
          or placement.has_passage(Location { script, path }, a, b, kind)))
  }

  claim every path: List<Text>, reference: Reference {
    if shows(result, path, :reference(reference)) {
      any link in links {
        link.source.script == script and link.source.path == path and link.reference == reference
      }
    }
  }

  claim every path: List<Text> {
    if has_entry(result, path) {
      (any mark in placement.marks { is_within(placement.path(mark, script), path) })
        or any link in links { is_within(link.source.path, path) }
    }
  }

  claim every parent: List<Text>, a: Text, b: Text {
    if precedes(result, parent, a, b) { collator.puts_before(a, b) }
  }

  claim ranges_are_ordered_and_apart(result)

  pages = page_postings(script, placement)
  references = links
    .filter(link => link.source.script == script)
    .map(link => Posting { path: link.source.path, item: :reference(link.reference) })
  nest(pages + references, collator, joins_neighbours)
}

fn page_postings(script: Script, placement: Placement) -> List<Posting> {
  claim every path: List<Text>, page: Page, kind: Kind {
    if path.size > 0 {
      is_posted(result, path, :page(page, kind))
        == placement.has_mark(Location { script, path }, page, kind)
    }
  }

  claim every path: List<Text>, a: Page, b: Page, kind: Kind {
    if are_neighbours(a, b) {
      is_posted(result, path, :neighbours(a, b, kind))
        == placement.has_passage(Location { script, path }, a, b, kind)
    }
  }

  claim every posting in result {
    posting.item is :passage(_)
      and any mark in placement.marks { placement.path(mark, script) == posting.path }
  }

  placement.marks.flat_map(mark => {
    whole = path_of(mark.term, script, placement.names)
    path = cut_short(whole, placement.max_levels)
    passages_of(mark).map(passage => Posting { path, item: :passage(passage) })
  })
}
