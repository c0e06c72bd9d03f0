// Joins an entry's marked pages into ranges.

import ./pages {
  Kind, Page, PageRange, Passage, RangeKind, all_apart, are_neighbours, covers, covers_both,
  notes_are_sound, place_of, spans,
}

spec fn any_spans(passages: [Passage], page: Page, kind: Kind) -> Bool {
  any passage in passages { spans(passage, page, kind) }
}

spec fn any_spans_both(passages: [Passage], a: Page, b: Page, kind: Kind) -> Bool {
  any passage in passages { spans(passage, a, kind) and spans(passage, b, kind) }
}

// Whether `page` is to be listed as `kind`.
spec fn is_printed_as(passages: [Passage], page: Page, kind: Kind) -> Bool {
  any_spans(passages, page, kind) and not (kind is :ordinary and any_spans(passages, page, :main))
}

// Returns the ranges to print for one entry's `passages`, which may be in any order and may
// overlap.
pub fn ranges_of(passages: [Passage], joins_neighbours: Bool) -> List<PageRange> {
  claim every page: Page, kind: Kind {
    covers(result, page, kind) == is_printed_as(passages, page, kind)
  }

  claim every a: Page, b: Page, kind: Kind {
    if are_neighbours(a, b) {
      covers_both(result, a, b, kind)
        == (is_printed_as(passages, a, kind)
          and is_printed_as(passages, b, kind)
          and ((joins_neighbours and kind is not :note(_)) or any_spans_both(passages, a, b, kind)))
    }
  }

  claim all_apart(result) and notes_are_sound(result)

  runs = without_outranked(join_runs(passages, joins_neighbours))
  join_notes(runs.sorted_by(run => (run.section, run.first, rank(run.kind))))
}

// Orders the ranges that begin on one page.
fn rank(kind: Kind) -> Int {
  match kind {
    :ordinary => 0
    :main => 1
    :figure => 2
    :table => 3
    :note(none) => 4
    :note(some(number)) => 5 + Int(number)
  }
}

// Whether `a` ends more than `reach` pages before `b` begins, or is in an earlier section.
spec fn ends_before(a: Passage, b: Passage, reach: Int) -> Bool {
  a.section < b.section or (a.section == b.section and a.last + reach < b.first)
}

// Whether the runs of each kind are in order, and share no page.
spec fn are_in_sequence(runs: [Passage]) -> Bool {
  every later in 0..runs.size {
    every earlier in 0..later {
      if runs[earlier].kind == runs[later].kind { ends_before(runs[earlier], runs[later], 0) }
    }
  }
}

// Returns the longest runs of each kind, in order of their kinds and then of their pages.
fn join_runs(passages: [Passage], joins_neighbours: Bool) -> List<Passage> {
  claim are_in_sequence(result)
  claim every page: Page, kind: Kind {
    any_spans(result, page, kind) == any_spans(passages, page, kind)
  }

  claim every a: Page, b: Page, kind: Kind {
    if are_neighbours(a, b) {
      any_spans_both(result, a, b, kind)
        == (any_spans(passages, a, kind)
          and any_spans(passages, b, kind)
          and ((joins_neighbours and kind is not :note(_)) or any_spans_both(passages, a, b, kind)))
    }
  }

  in_order = passages.sorted_by(passage => (rank(passage.kind), passage.section, passage.first))
  var runs = List<Passage>()
  for at, next in in_order {
    // No passage that's still to come begins before a run, so only the last run can grow.
    invariant every run in runs {
      every later in at..in_order.size {
        (rank(run.kind), run.section, run.first)
          <= (rank(in_order[later].kind), in_order[later].section, in_order[later].first)
      }
    }

    invariant every later in 0..runs.size {
      every earlier in 0..later {
        rank(runs[earlier].kind) < rank(runs[later].kind)
          or (runs[earlier].kind == runs[later].kind
            and ends_before(
              runs[earlier],
              runs[later],
              if joins_neighbours and runs[later].kind is not :note(_) { 1 } else { 0 },
            ))
      }
    }

    invariant every page: Page, kind: Kind {
      any_spans(runs, page, kind) == any_spans(in_order[..at], page, kind)
    }

    invariant every a: Page, b: Page, kind: Kind {
      if are_neighbours(a, b) and (not joins_neighbours or kind is :note(_)) {
        any_spans_both(runs, a, b, kind) == any_spans_both(in_order[..at], a, b, kind)
      }
    }

    // Many books number their notes afresh on each page.
    reach = if joins_neighbours and next.kind is not :note(_) { 1 } else { 0 }
    if edit runs.last() is some(run)
        and run.kind == next.kind
        and run.section == next.section
        and next.first <= Int(run.last) + reach {
      run.last = max(run.last, next.last)
    } else {
      runs.push(next)
    }
  }

  runs
}

// Takes the main discussions' pages out of the ordinary runs.
fn without_outranked(runs: [Passage]) -> List<Passage> {
  proved require are_in_sequence(runs)
  claim are_in_sequence(result)
  claim every page: Page, kind: Kind {
    any_spans(result, page, kind) == is_printed_as(runs, page, kind)
  }

  claim every a: Page, b: Page, kind: Kind {
    if are_neighbours(a, b) {
      any_spans_both(result, a, b, kind)
        == (any_spans_both(runs, a, b, kind)
          and is_printed_as(runs, a, kind)
          and is_printed_as(runs, b, kind))
    }
  }

  mains = runs.filter(run => run.kind is :main)
  var kept = List<Passage>()
  for at, run in runs {
    invariant every part in kept {
      every later in at..runs.size {
        if part.kind == runs[later].kind { ends_before(part, runs[later], 0) }
      }
    }

    invariant every page: Page, kind: Kind {
      any_spans(kept, page, kind)
        == (any_spans(runs[..at], page, kind)
          and not (kind is :ordinary and any_spans(mains, page, :main)))
    }

    invariant every a: Page, b: Page, kind: Kind {
      if are_neighbours(a, b) {
        any_spans_both(kept, a, b, kind)
          == (any_spans_both(runs[..at], a, b, kind)
            and not (kind is :ordinary
              and (any_spans(mains, a, :main) or any_spans(mains, b, :main))))
      }
    }

    if run.kind is :ordinary { kept.append(parts_outside(run, mains)) } else { kept.push(run) }
  }

  kept
}

// Returns what's left of `run` without the pages of `mains`.
fn parts_outside(run: Passage, mains: [Passage]) -> List<Passage> {
  proved require are_in_sequence(mains) and every main in mains { main.kind is :main }
  claim are_in_sequence(result)
  claim every part in result {
    part.kind == run.kind
      and part.section == run.section
      and run.first <= part.first
      and part.last <= run.last
  }

  claim every page: Page, kind: Kind {
    any_spans(result, page, kind) == (spans(run, page, kind) and not any_spans(mains, page, :main))
  }

  // The run is split only where a page is taken out.
  claim every earlier in result {
    every later in result { earlier.last + 1 != later.first }
  }

  start = mains.partition_point(main => (main.section, main.last) < (run.section, run.first))
  var parts = List<Passage>(), first = run.first
  for at in start..mains.size {
    invariant run.first <= first <= run.last
    invariant every done in 0..at {
      (mains[done].section, mains[done].last) < (run.section, first)
    }

    invariant every later in at..mains.size {
      (run.section, first) <= (mains[later].section, mains[later].last)
    }

    invariant every part in parts {
      part.kind == run.kind
        and part.section == run.section
        and run.first <= part.first
        and part.last + 1 < first
    }

    invariant every page: Page, kind: Kind {
      any_spans(parts, page, kind)
        == (spans(run, page, kind) and page.number < first and not any_spans(mains, page, :main))
    }

    main = mains[at]
    if main.section != run.section or main.first > run.last { break }
    if first < main.first { parts.push(Passage { ..run, first, last: main.first - 1 }) }
    if main.last >= run.last { return parts }
    first = main.last + 1
  }

  parts.push(Passage { ..run, first })
  parts
}

// Makes a range of each run, except that consecutive notes on just one page share a range. `runs`
// are in the order that they're printed, which puts such notes side by side.
fn join_notes(runs: [Passage]) -> List<PageRange> {
  proved require every later in 0..runs.size {
    every earlier in 0..later {
      (runs[earlier].section, runs[earlier].first, rank(runs[earlier].kind))
          < (runs[later].section, runs[later].first, rank(runs[later].kind))
        and if runs[earlier].kind == runs[later].kind { ends_before(runs[earlier], runs[later], 0) }
    }
  }

  claim every page: Page, kind: Kind { covers(result, page, kind) == any_spans(runs, page, kind) }

  claim every a: Page, b: Page, kind: Kind {
    if are_neighbours(a, b) {
      covers_both(result, a, b, kind) == any_spans_both(runs, a, b, kind)
    }
  }

  claim all_apart(result) and notes_are_sound(result)

  var ranges = List<PageRange>()
  for at, run in runs {
    invariant every range in ranges {
      every later in at..runs.size {
        (range.section, range.first, last_rank(range.kind))
          < (runs[later].section, runs[later].first, rank(runs[later].kind))
      }
    }

    invariant every later in 0..ranges.size {
      every earlier in 0..later {
        (ranges[earlier].section, ranges[earlier].first, last_rank(ranges[earlier].kind))
          < (ranges[later].section, ranges[later].first, last_rank(ranges[later].kind))
      }
    }

    if edit ranges.last() is some(range) and with_note(range, run) is some(kind) {
      range.kind = kind
    } else {
      Passage { section, first, last, kind } = run
      ranges.push(PageRange { section, first, last, kind: range_kind(kind) })
    }
  }

  ranges
}

// The rank of the last run that went into a range.
spec fn last_rank(kind: RangeKind) -> Int {
  if kind is :notes(_, last) { 5 + last } else { place_of(kind).0 }
}

// Returns the notes of `range` with `next` added, or none if `next` can't join them.
fn with_note(range: PageRange, next: Passage) -> RangeKind? {
  :notes(first, last) = range.kind else return none
  :note(some(number)) = next.kind else return none
  is_one_page = range.section == next.section
    and range.first == range.last
    and next.first == range.first
    and next.last == range.last
  if is_one_page and number == Int(last) + 1 { :notes(first, number) } else { none }
}

fn range_kind(kind: Kind) -> RangeKind {
  match kind {
    :ordinary => :ordinary
    :main => :main
    :figure => :figure
    :table => :table
    :note(none) => :unnumbered_note
    :note(some(number)) => :notes(number, number)
  }
}
