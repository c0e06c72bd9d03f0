// Finds where each chain of references ends, once for the whole book.

import graph { Graph }
import ./entries { Location }
import ./references { cut_location }

// What a term means, however it's spelled: the place that it would have in each index where its
// main heading has a spelling.
pub type Topic = List<Location>

// A topic that has pages, as the position of its first entry among those that do.
pub type End = u32

pub fn as_end(topic: Topic, with_pages: Set<Location>) -> End? {
  place = try topic.first_where(place => with_pages.has(place))
  End(try with_pages.position(place))
}

pub type Chains {
  // The topics without pages that are on a chain, and whether each refers on. The next two lists
  // are in the same order.
  topics: Map<Topic, Bool>,
  ends: List<List<End>>,
  reaches_dead_end: List<Bool>,
  // For each entry with pages, the one where it's cut short.
  cut_to: List<End>,
}

// Each of `steps` is the source and the target of a reference.
pub fn Chains.new(steps: [(Topic, Topic)], with_pages: Set<Location>, max_levels: u32?) -> Chains {
  var topics = Map<Topic, Bool>(), backward = List<(Int, Int)>(), last_steps = List<(End, Int)>()
  for (source, target) in steps {
    if source == target or as_end(source, with_pages) is not none { continue }

    from = topics.position_or_insert(source, true)
    topics.value_at(from) = true
    if as_end(target, with_pages) is some(end) {
      last_steps.push((end, from))
    } else {
      backward.push((topics.position_or_insert(target, false), from))
    }
  }

  referrers = Graph.from_edges(topics.size, backward) else panic("too many references")
  reaches_dead_end = referrers.descendants(topics.map((_, refers_on) => not refers_on))
  cut_to = with_pages.map(entry => {
    End(with_pages.position(cut_location(entry, max_levels)) else panic("an entry has no parent"))
  })

  Chains { topics, ends: spread_ends(last_steps, referrers, cut_to), reaches_dead_end, cut_to }
}

// Passes each end back to the topics that lead to it. The time goes with the ends that are found,
// where a search forward from each topic would cross the same chains again and again.
fn spread_ends(last_steps: [(End, Int)], referrers: Graph, cut_to: [End]) -> List<List<End>> {
  var ends = List.filled(referrers.node_count, List<End>())

  // In this order, the ends that are cut to one entry are together in each topic's list.
  for (end, start) in last_steps.sorted_by(((end, _)) => (cut_to[end], end)) {
    var due: List<u32> = [u32(start)]
    while due.pop() is some(topic) {
      edit found = ends[topic]
      has_two = found.size >= 2 and cut_to[found[found.size - 2]] == cut_to[end]
      if has_two or found.last() == end { continue }

      found.push(end)
      due.extend(referrers.successors(topic))
    }
  }

  ends
}

// Returns where a reader who is sent to `topic` first finds pages. Of the ends that are cut short
// to one entry it has only two, which leaves one if the other is the reference's own source.
pub fn Chains.ends_of(self, topic: Topic, with_pages: Set<Location>) -> List<End> {
  if as_end(topic, with_pages) is some(end) { return [end] }
  if @topics.position(topic) is some(at) { @ends[at] } else { [] }
}

// Whether `topic`, which has no pages, is or leads to one that has none and doesn't refer on.
pub fn Chains.has_dead_end(self, topic: Topic) -> Bool {
  at = @topics.position(topic) else return true
  @reaches_dead_end[at]
}

pub fn Chains.cut(self, end: End) -> End { @cut_to[end] }
