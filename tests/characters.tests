// Tries whole ranges of characters on the jobs whose answers the proofs take as given.

import /src/blanks { is_blank }
import /src/rules { HouseRules }
import /src/sorting { Collator }

// Each range includes both its ends.
fn characters(ranges: [(u32, u32)]) -> List<Char> {
  var all = List<Char>()
  for (first, last) in ranges {
    for code in first..=last { all.push(Char.of(code) else panic("not a character")) }
  }

  all
}

// Controls, spaces, soft hyphens, joiners, direction marks and variation selectors.
const inkless = characters([
  (0, 0x20),
  (0x7f, 0xa0),
  (0xad, 0xad),
  (0x34f, 0x34f),
  (0x61c, 0x61c),
  (0x2000, 0x200f),
  (0x2028, 0x202f),
  (0x205f, 0x206f),
  (0xfe00, 0xfe0f),
  (0xfeff, 0xfeff),
])

test "a character is blank just if it leaves no ink" {
  for c in inkless + characters([(0, 0x8ff)]) { expect is_blank("{c}") == inkless.has(c) }
}

test "a character that leaves no ink sorts as nothing, or as a space" {
  collator = Collator(HouseRules.standard())
  for c in inkless {
    expected = if c.is_space() { "Fa rabi" } else { "Farabi" }
    expect collator.key("{c}al-Fa{c}rabi{c}") == collator.key(expected)
  }
}
