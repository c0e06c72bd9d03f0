fn lone_page(section: u32, number: u32) -> Passage {
  Passage { section, first: number, last: number, kind: :ordinary }
}

fn runs(numbers: [u32]) -> List<(u32, u32)> {
  ranges_of(numbers.map(number => lone_page(1, number)), true).map(run => (run.first, run.last))
}

test "consecutive pages are joined, and a gap of one page is kept" {
  expect runs([3, 4, 5, 7, 9, 10]) == [(3, 5), (7, 7), (9, 10)]
}

test "pages may be unsorted, repeated or absent" {
  expect runs([5, 3, 4, 4, 3]) == [(3, 5)]
  expect runs([]).is_empty()
}

test "the highest page number doesn't run on to the lowest" {
  top = u32.max_value()
  expect runs([top, 0, top - 1, top]) == [(0, 0), (top - 1, top)]
}

test "a range doesn't run from the front matter into the text" {
  expect ranges_of([lone_page(1, 5), lone_page(0, 4)], true) == [
    PageRange { section: 0, first: 4, last: 4, kind: :ordinary },
    PageRange { section: 1, first: 5, last: 5, kind: :ordinary },
  ]
}
