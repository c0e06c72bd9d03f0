// Works out which cross-references to print.

import ./blanks { none_blank }
import ./entries { Location, Reference, ReferenceKind }
import ./names { Names }
import ./placing { cut_short }
import ./script { Script }

// A reference, and the entry that it's printed under.
pub data Link { source: Location, reference: Reference }

pub spec fn all_lead_into(links: [Link], with_pages: Set<Location>) -> Bool {
  every link in links { with_pages.has(link.reference.target) }
}

pub spec fn no_blank_source(links: [Link]) -> Bool {
  every link in links { none_blank(link.source.path) }
}

// Whether `path` has the headings that the index for `script` gives the entry at `other`.
pub spec fn is_same_entry(names: Names, script: Script, path: [Text], other: [Text]) -> Bool {
  path.size == other.size
    and every at in 0..path.size { path[at] == names.nearest_heading(other[at], script) }
}

// Whether `target` is in the index for `script`, or else that index has no pages for it.
spec fn is_nearest(
  target: Location,
  script: Script,
  with_pages: Set<Location>,
  names: Names,
) -> Bool {
  target.script == script or every path: List<Text> {
    if is_same_entry(names, script, path, target.path) {
      not with_pages.has(Location { script, path })
    }
  }
}

pub spec fn no_detours(links: [Link], with_pages: Set<Location>, names: Names) -> Bool {
  every link in links {
    link.reference.kind is :counterpart
      or is_nearest(link.reference.target, link.source.script, with_pages, names)
  }
}

// Returns where to send a reader of the index for `script`, for `entry`, which has pages. That's
// the other index only if their own has no pages for it.
pub fn nearest_entry(
  entry: Location,
  script: Script,
  with_pages: Set<Location>,
  names: Names,
) -> Location {
  claim result == entry or (with_pages.has(result) and result.path.size == entry.path.size)
  claim is_nearest(result, script, with_pages, names)

  if entry.script == script { return entry }

  own = Location { script, path: entry.path.map(heading => names.nearest_heading(heading, script)) }
  if with_pages.has(own) { own } else { entry }
}

// Returns what the entry at `source` says before an entry that it refers to.
pub fn kind_from(source: Location, with_pages: Set<Location>) -> ReferenceKind {
  if with_pages.has(source) { :see_also } else { :see }
}

// Links each main entry to the same name in the other index.
pub fn counterparts(with_pages: Set<Location>, names: Names) -> List<Link> {
  claim all_lead_into(result, with_pages)
  claim every link in result {
    with_pages.has(link.source) and link.reference.kind is :counterpart
  }

  with_pages.keys().filter_map(source => counterpart(source, with_pages, names))
}

fn counterpart(source: Location, with_pages: Set<Location>, names: Names) -> Link? {
  [heading] = source.path else return none
  script = source.script.other()
  target = Location { script, path: [try names.heading(heading, script)] }
  if with_pages.has(target) {
    Link { source, reference: Reference { kind: :counterpart, target } }
  } else {
    none
  }
}

// Moves both ends of each link up to where they're cut short, and leaves out any whose ends meet.
pub fn cut_links(
  take links: List<Link>,
  with_pages: Set<Location>,
  names: Names,
  max_levels: u32?,
) -> List<Link> {
  claim every link in result {
    any whole in old links { link.source == cut_location(whole.source, max_levels) }
  }

  claim if all_lead_into(old links, with_pages) {
    every link in result {
      any location in with_pages { link.reference.target == cut_location(location, max_levels) }
    }
  }

  claim if no_detours(old links, with_pages, names) { no_detours(result, with_pages, names) }
  claim if max_levels is not none {
    every link in result { link.source != link.reference.target }
  }

  if max_levels is none { return links }
  links.filter_map(link => cut_link(link, with_pages, names, max_levels))
}

fn cut_link(link: Link, with_pages: Set<Location>, names: Names, max_levels: u32?) -> Link? {
  source = cut_location(link.source, max_levels)
  cut = cut_location(link.reference.target, max_levels)
  is_counterpart = link.reference.kind is :counterpart
  target = if is_counterpart { cut } else { nearest_entry(cut, source.script, with_pages, names) }
  if source == target { return none }

  // The entry where the source is cut may have pages, even if the source had none.
  kind = if link.reference.kind is :see {
    kind_from(source, with_pages)
  } else {
    link.reference.kind
  }

  Link { source, reference: Reference { kind, target } }
}

pub fn cut_location(location: Location, max_levels: u32?) -> Location {
  Location { script: location.script, path: cut_short(location.path, max_levels) }
}
