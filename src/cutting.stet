// Turns references into the links that are printed, under a house's limit on levels.
//
// References are followed on their whole terms. `cut_links` then cuts them short, and that step
// alone makes the answer right. `Repeats` only saves time.

import ./chains { End }
import ./entries { Location, Reference, ReferenceKind }
import ./placement { Placement }
import ./references { Link, all_sound, is_nearest, is_same_entry }
import ./script { Script }
import ./terms { cut_short }

// Links `source` to each of `ends`, once both are cut short. That's the one time that a link's kind
// and index are chosen. One that would lead to its own entry is left out.
pub fn cut_links(
  source: Location,
  ends: [End],
  placement: Placement,
  edit repeats: Repeats,
) -> List<Link> {
  claim all_sound(result, placement)
  claim every link in result { link.source == placement.cut(source) }

  // Each target is the link's own, cut short, or that same entry in the source's index.
  claim every link in result {
    any end in ends {
      end < placement.with_pages.size
        and leads_to(link, placement.cut(placement.with_pages.key_at(end)), placement)
    }
  }

  under = placement.cut(source)
  kind: ReferenceKind = if placement.with_pages.has(under) { :see_also } else { :see }
  var links = List<Link>()
  for end in repeats.unlinked(under, ends) {
    target = cut_target(placement.with_pages.key_at(end), under.script, placement)
    if target != under {
      links.push(Link { source: under, reference: Reference { kind, target } })
    }
  }

  links
}

// Returns where to send a reader of the index for `script`, for the entry at `whole`. That's the
// other index only if their own has no pages for it once it's cut short.
fn cut_target(whole: Location, script: Script, placement: Placement) -> Location {
  claim is_nearest(result, script, placement)
  claim result == placement.cut(whole)
    or (placement.with_pages.has(result)
      and result.script == script
      and is_same_entry(placement.names, script, result.path, placement.cut(whole).path))

  if whole.script == script { return placement.cut(whole) }

  path = cut_short(whole.path, placement.max_levels)
    .map(heading => placement.names.nearest_heading(heading, script))
  own = Location { script, path }
  if placement.with_pages.has(own) { own } else { placement.cut(whole) }
}

// Whether `link` leads to `entry`, or to the same entry in its source's index.
spec fn leads_to(link: Link, entry: Location, placement: Placement) -> Bool {
  target = link.reference.target
  target == entry
    or (target.script == link.source.script
      and is_same_entry(placement.names, target.script, target.path, entry.path))
}

// Spots links that would be printed the same, so that they're never made. An entry prints each of
// its references once anyway, but a limit may cut a hundred million of them to a few.
pub type Repeats {
  // For each end, the one that it's cut short to. Ends that share that are printed alike.
  pub readonly cut_to: List<End>,
  // For each printed source, the cut ends that it's linked to so far.
  linked: Map<Location, Set<End>> = Map(),
}

pub fn Repeats.new(placement: Placement) -> Repeats {
  with_pages = placement.with_pages
  cut_to = with_pages.map(entry => {
    End(with_pages.position(placement.cut(entry)) else panic("an entry has no parent"))
  })

  Repeats { cut_to }
}

// Returns those of `ends` that would print something new under `source`, and remembers them.
fn Repeats.unlinked(edit self, source: Location, ends: [End]) -> List<End> {
  claim every end in result { ends.has(end) }

  edit linked = @linked.get_or_insert(source, Set())
  var unlinked = List<End>()
  for end in ends {
    if linked.add(@cut_to[end]) { unlinked.push(end) }
  }

  unlinked
}
