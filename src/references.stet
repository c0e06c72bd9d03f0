// Works out which cross-references to print.

import ./blanks { none_blank }
import ./book { Mark }
import ./entries { Location, Reference, ReferenceKind, is_within }
import ./names { Names }
import ./placing { cut_short, path_of }
import ./script { Script }

// A reference, and the entry that it's printed under.
pub data Link { source: Location, reference: Reference }

pub spec fn all_lead_into(links: [Link], real: Set<Location>) -> Bool {
  every link in links { real.has(link.reference.target) }
}

pub spec fn no_blank_source(links: [Link]) -> Bool {
  every link in links { none_blank(link.source.path) }
}

// Whether `path` has the headings that the index for `script` gives the entry at `other`.
pub spec fn is_same_entry(names: Names, script: Script, path: [Text], other: [Text]) -> Bool {
  path.size == other.size
    and every at in 0..path.size { path[at] == names.nearest_heading(other[at], script) }
}

// Whether `target` is in the index for `script`, or else that index has no pages for it.
spec fn is_nearest(target: Location, script: Script, real: Set<Location>, names: Names) -> Bool {
  target.script == script or every path: List<Text> {
    if is_same_entry(names, script, path, target.path) { not real.has(Location { script, path }) }
  }
}

pub spec fn no_detours(links: [Link], real: Set<Location>, names: Names) -> Bool {
  every link in links {
    link.reference.kind is :counterpart
      or is_nearest(link.reference.target, link.source.script, real, names)
  }
}

// Returns the entries that a reference may lead to, which have pages of their own or below them.
pub fn real_entries(marks: [Mark], names: Names) -> Set<Location> {
  claim every location in result {
    any mark in marks {
      is_within(path_of(mark.term, location.script, names), location.path)
    }
  }

  claim every mark in marks {
    every script: Script {
      has_each_level(result, script, path_of(mark.term, script, names))
    }
  }

  claim every location in result { none_blank(location.path) }

  var real = Set<Location>()
  for mark in marks {
    add_levels(edit real, :arabic, path_of(mark.term, :arabic, names))
    add_levels(edit real, :english, path_of(mark.term, :english, names))
  }

  real
}

spec fn has_each_level(real: Set<Location>, script: Script, path: [Text]) -> Bool {
  every parent: List<Text> {
    if is_within(path, parent) { real.has(Location { script, path: parent }) }
  }
}

fn add_levels(edit real: Set<Location>, script: Script, path: [Text]) {
  claim every location: Location {
    real.has(location)
      == ((old real).has(location)
        or (location.script == script and is_within(path, location.path)))
  }

  for at in 0..path.size { real.add(Location { script, path: copy path[..at + 1] }) }
}

// Returns where to send a reader of the index for `script`, for the real entry at `entry`. That's
// the other index only if their own has no pages for it.
pub fn nearest_entry(
  entry: Location,
  script: Script,
  real: Set<Location>,
  names: Names,
) -> Location {
  claim result == entry or (real.has(result) and result.path.size == entry.path.size)
  claim is_nearest(result, script, real, names)

  if entry.script == script { return entry }

  own = Location { script, path: entry.path.map(heading => names.nearest_heading(heading, script)) }
  if real.has(own) { own } else { entry }
}

// Returns what the entry at `source` says before an entry that it refers to.
pub fn kind_from(source: Location, real: Set<Location>) -> ReferenceKind {
  if real.has(source) { :see_also } else { :see }
}

// Links each main entry to the same name in the other index.
pub fn counterparts(real: Set<Location>, names: Names) -> List<Link> {
  claim all_lead_into(result, real)
  claim every link in result {
    real.has(link.source) and link.reference.kind is :counterpart
  }

  real.keys().filter_map(source => counterpart(source, real, names))
}

fn counterpart(source: Location, real: Set<Location>, names: Names) -> Link? {
  [heading] = source.path else return none
  script = source.script.other()
  target = Location { script, path: [try names.heading(heading, script)] }
  if real.has(target) {
    Link { source, reference: Reference { kind: :counterpart, target } }
  } else {
    none
  }
}

// Moves both ends of each link up to where they're cut short, and leaves out any whose ends meet.
pub fn cut_links(
  take links: List<Link>,
  real: Set<Location>,
  names: Names,
  max_levels: u32?,
) -> List<Link> {
  claim every link in result {
    any whole in old links { link.source == cut_location(whole.source, max_levels) }
  }

  claim if all_lead_into(old links, real) {
    every link in result {
      any location in real { link.reference.target == cut_location(location, max_levels) }
    }
  }

  claim if no_detours(old links, real, names) { no_detours(result, real, names) }
  claim if max_levels is not none {
    every link in result { link.source != link.reference.target }
  }

  if max_levels is none { return links }
  links.filter_map(link => cut_link(link, real, names, max_levels))
}

fn cut_link(link: Link, real: Set<Location>, names: Names, max_levels: u32?) -> Link? {
  source = cut_location(link.source, max_levels)
  cut = cut_location(link.reference.target, max_levels)
  is_counterpart = link.reference.kind is :counterpart
  target = if is_counterpart { cut } else { nearest_entry(cut, source.script, real, names) }
  if source == target { return none }

  // The entry where the source is cut may have pages, even if the source had none.
  kind = if link.reference.kind is :see { kind_from(source, real) } else { link.reference.kind }
  Link { source, reference: Reference { kind, target } }
}

pub fn cut_location(location: Location, max_levels: u32?) -> Location {
  Location { script: location.script, path: cut_short(location.path, max_levels) }
}
