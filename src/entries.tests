import ./rules { HouseRules }

fn nested(paths: [List<Text>]) -> List<Entry> {
  passage = Passage { section: 1, first: 7, last: 7, kind: :ordinary }
  postings = paths.map(path => Posting { path, item: :passage(passage) })
  nest(postings, Collator(HouseRules.standard()), joins_neighbours: true)
}

// A star stands for each range of pages.
fn outline(entries: [Entry]) -> Text {
  entries
    .map(entry => "{entry.heading}{"*".repeat(entry.pages.size)}({outline(entry.subentries)})")
    .join(" ")
}

test "every level is sorted, and a parent is made for a subheading that has none" {
  entries = nested([
    ["Giza"],
    ["Cairo", "mosques", "al-Hakim"],
    ["Cairo", "mosques", "Baybars"],
    ["Cairo", "gates"],
    ["Cairo", "mosques"],
  ])
  expect outline(entries) == "Cairo(gates*() mosques*(Baybars*() al-Hakim*())) Giza*()"
}

test "headings that sort alike stay apart, in a fixed order" {
  expect outline(nested([["عُمَر"], ["عمر"], ["عُمَر"]])) == "عمر*() عُمَر*()"
  expect outline(nested([["عمر"], ["عُمَر"]])) == "عمر*() عُمَر*()"
}
