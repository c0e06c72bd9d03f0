// What must hold of a printed cross-reference, and the links between the two indexes.

import ./blanks { none_blank }
import ./entries { Location, Reference }
import ./names { Names }
import ./placement { Placement }
import ./script { Script }

// A reference, and the entry that it's printed under.
pub data Link { source: Location, reference: Reference }

pub spec fn all_sound(links: [Link], placement: Placement) -> Bool {
  every link in links { is_sound(link, placement) }
}

// Whether `link` is within the limit, and leads to another entry that has pages, without a needless
// detour to the other index.
spec fn is_sound(link: Link, placement: Placement) -> Bool {
  Reference { kind, target } = link.reference
  placement.fits(link.source)
    and placement.fits(target)
    and target != link.source
    and placement.with_pages.has(target)
    and (kind is :counterpart or is_nearest(target, link.source.script, placement))
}

pub spec fn no_blank_source(links: [Link]) -> Bool {
  every link in links { none_blank(link.source.path) }
}

// Whether `path` has the headings that the index for `script` gives the entry at `other`.
pub spec fn is_same_entry(names: Names, script: Script, path: [Text], other: [Text]) -> Bool {
  path.size == other.size
    and every at in 0..path.size { path[at] == names.nearest_heading(other[at], script) }
}

// Whether `target` is in the index for `script`, or else that index has no pages for it.
pub spec fn is_nearest(target: Location, script: Script, placement: Placement) -> Bool {
  target.script == script or every path: List<Text> {
    if is_same_entry(placement.names, script, path, target.path) {
      not placement.with_pages.has(Location { script, path })
    }
  }
}

// Links each main entry to the same name in the other index. No limit cuts a main entry short.
pub fn counterparts(placement: Placement) -> List<Link> {
  claim all_sound(result, placement)
  claim every link in result {
    placement.with_pages.has(link.source) and link.reference.kind is :counterpart
  }

  placement.with_pages.keys().filter_map(source => counterpart(source, placement))
}

fn counterpart(source: Location, placement: Placement) -> Link? {
  [heading] = source.path else return none
  script = source.script.other()
  target = Location { script, path: [try placement.names.heading(heading, script)] }
  if placement.with_pages.has(target) {
    Link { source, reference: Reference { kind: :counterpart, target } }
  } else {
    none
  }
}
