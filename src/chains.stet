// Finds where each chain of references ends, once for the whole book.

import graph { Graph }
import ./entries { Location }

// What a term means, however it's spelled: the place that it would have in each index where its
// main heading has a spelling.
pub type Topic = List<Location>

// A topic that has pages, as the position of its first entry among those that do.
pub type End = u32

pub fn as_end(topic: Topic, with_pages: Set<Location>) -> End? {
  place = try topic.first_where(place => with_pages.has(place))
  End(try with_pages.position(place))
}

pub type Chains {
  with_pages: read Set<Location>,
  // The topics without pages that are on a chain, and whether each refers on. The next two lists
  // are in the same order.
  topics: Map<Topic, Bool>,
  ends: List<List<End>>,
  reaches_dead_end: List<Bool>,
}

// Each of `steps` is the source and the target of a reference. Ends with the same `groups[end]` are
// printed alike.
pub fn Chains.new(steps: [(Topic, Topic)], with_pages: Set<Location>, groups: [End]) -> Chains {
  from with_pages

  var topics = Map<Topic, Bool>(), backward = List<(Int, Int)>(), last_steps = List<(End, Int)>()
  for (source, target) in steps {
    if source == target or as_end(source, with_pages) is not none { continue }

    at = topics.position_or_insert(source, true)
    topics.value_at(at) = true
    if as_end(target, with_pages) is some(end) {
      last_steps.push((end, at))
    } else {
      backward.push((topics.position_or_insert(target, false), at))
    }
  }

  referrers = Graph.from_edges(topics.size, backward) else panic("too many references")
  reaches_dead_end = referrers.descendants(topics.map((_, refers_on) => not refers_on))
  Chains { with_pages, topics, ends: spread_ends(last_steps, referrers, groups), reaches_dead_end }
}

// Passes each end back to the topics that lead to it. The time goes with the ends that are found,
// where a search forward from each topic would cross the same chains again and again.
//
// To save time, a topic keeps just two ends of each group, since the rest would print the same. One
// isn't enough: it may be a reference's own source, and the reference would then seem to be a
// circle.
fn spread_ends(last_steps: [(End, Int)], referrers: Graph, groups: [End]) -> List<List<End>> {
  var ends = List.filled(referrers.node_count, List<End>())

  // In this order, the ends of one group are together in each topic's list.
  for (end, start) in last_steps.sorted_by(((end, _)) => (groups[end], end)) {
    var due: List<u32> = [u32(start)]
    while due.pop() is some(topic) {
      edit found = ends[topic]
      has_two = found.size >= 2 and groups[found[found.size - 2]] == groups[end]
      if has_two or found.last() == end { continue }

      found.push(end)
      due.extend(referrers.successors(topic))
    }
  }

  ends
}

// Returns where a reader who is sent to `topic` first finds pages. That may leave out ends that are
// printed like others.
pub fn Chains.ends_of(self, topic: Topic) -> List<End> {
  if as_end(topic, @with_pages) is some(end) { return [end] }
  if @topics.position(topic) is some(at) { @ends[at] } else { [] }
}

// Whether `topic`, which has no pages, is or leads to one that has none and doesn't refer on.
pub fn Chains.has_dead_end(self, topic: Topic) -> Bool {
  at = @topics.position(topic) else return true
  @reaches_dead_end[at]
}
