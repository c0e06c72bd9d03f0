// Works out which cross-references to print.

import ./blanks { none_blank }
import ./book { Mark }
import ./entries { Location, Reference, ReferenceKind, is_within }
import ./names { Names }
import ./placing { cut_short, path_of }
import ./script { Script }

// A reference, and the entry that it's printed under.
pub data Link { source: Location, reference: Reference }

pub spec fn all_lead_into(links: [Link], real: Set<Location>) -> Bool {
  every link in links { real.has(link.reference.target) }
}

pub spec fn no_blank_source(links: [Link]) -> Bool {
  every link in links { none_blank(link.source.path) }
}

// Returns the entries that a reference may lead to, which have pages of their own or below them.
pub fn real_entries(marks: [Mark], names: Names) -> Set<Location> {
  claim every location in result {
    any mark in marks {
      is_within(path_of(mark.term, location.script, names), location.path)
    }
  }

  claim every location in result { none_blank(location.path) }

  var real = Set<Location>()
  for mark in marks {
    for script in Script.all {
      path = path_of(mark.term, script, names)
      for depth in 1..=path.size { real.add(Location { script, path: copy path[..depth] }) }
    }
  }

  real
}

// Returns where to send a reader of the index for `script`, for the real entry at `entry`. That's
// the other index only if their own has no pages for it.
pub fn nearest_entry(
  entry: Location,
  script: Script,
  real: Set<Location>,
  names: Names,
) -> Location {
  if entry.script == script { return entry }

  own = Location { script, path: entry.path.map(heading => names.nearest_heading(heading, script)) }
  if real.has(own) { own } else { entry }
}

// Returns what the entry at `source` says before an entry that it refers to.
pub fn kind_from(source: Location, real: Set<Location>) -> ReferenceKind {
  if real.has(source) { :see_also } else { :see }
}

// Links each main entry to the same name in the other index.
pub fn counterparts(real: Set<Location>, names: Names) -> List<Link> {
  claim all_lead_into(result, real)
  claim every link in result { real.has(link.source) }

  real.keys().filter_map(source => counterpart(source, real, names))
}

fn counterpart(source: Location, real: Set<Location>, names: Names) -> Link? {
  [heading] = source.path else return none
  script = source.script.other()
  target = Location { script, path: [try names.heading(heading, script)] }
  if real.has(target) {
    Link { source, reference: Reference { kind: :counterpart, target } }
  } else {
    none
  }
}

// Moves both ends of each link up to where they're cut short, and leaves out any whose ends meet.
pub fn cut_links(
  take links: List<Link>,
  real: Set<Location>,
  names: Names,
  max_levels: u32?,
) -> List<Link> {
  claim every link in result {
    any whole in old links { link.source == cut_location(whole.source, max_levels) }
  }

  claim if all_lead_into(old links, real) {
    every link in result {
      any location in real { link.reference.target == cut_location(location, max_levels) }
    }
  }

  claim if max_levels is not none {
    every link in result { link.source != link.reference.target }
  }

  if max_levels is none { return links }
  links.filter_map(link => cut_link(link, real, names, max_levels))
}

fn cut_link(link: Link, real: Set<Location>, names: Names, max_levels: u32?) -> Link? {
  source = cut_location(link.source, max_levels)
  cut = cut_location(link.reference.target, max_levels)
  is_counterpart = link.reference.kind is :counterpart
  target = if is_counterpart { cut } else { nearest_entry(cut, source.script, real, names) }
  if source == target { return none }

  // The entry where the source is cut may have pages, even if the source had none.
  kind = if link.reference.kind is :see { kind_from(source, real) } else { link.reference.kind }
  Link { source, reference: Reference { kind, target } }
}

pub fn cut_location(location: Location, max_levels: u32?) -> Location {
  Location { script: location.script, path: cut_short(location.path, max_levels) }
}
