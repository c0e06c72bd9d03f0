// Turns the characters that count into a key.

import unicode
import /src/rules { Order }
import ./alphabet { Alphabet }
import ./characters { is_comma, is_gap, is_separator }

// A letter's weight is its code point, which gives both alphabets their usual order. These weigh
// less, so that "Hasan, Zaki" comes before "Hasan Fathy", and numbers come before letters.
const comma_weight = -3
pub const space_weight = -2
const number_weight = -1

// Separators at either end have no weight.
pub fn weigh(counted: [Char], alphabet: Alphabet, order: Order) -> List<Int> {
  first = counted.find_where(c => not is_separator(c)) else return []
  last = counted.find_last_where(c => not is_separator(c)) else panic("a first but no last")

  var key = List<Int>()
  for run in counted[first..last + 1].chunks_by(kind_of) {
    match kind_of(run[0]) {
      :letter => key.append(run.map(c => Int(c)))
      :digit => key.append(weigh_number(run))
      :separator => if weigh_gap(run, alphabet, order) is some(weight) { key.push(weight) }
    }
  }

  key
}

type CharKind = letter | digit | separator

fn kind_of(c: Char) -> CharKind {
  if is_separator(c) { :separator } else if unicode.is_digit(c) { :digit } else { :letter }
}

// The count of digits comes first, which puts 9 before 10 for numbers of any length.
pub fn weigh_number(digits: [Char]) -> List<Int> {
  values = digits.filter_map(c => unicode.digit_value(c))
  start = values.find_where(value => value != 0) else values.size
  [number_weight, values.size - start] + values[start..]
}

// Other punctuation, such as the apostrophe in "Qur'an", has no weight. Nor has an ignored divider
// that was kept to end a number.
fn weigh_gap(gap: [Char], alphabet: Alphabet, order: Order) -> Int? {
  if gap.all(c => alphabet.ignores(c)) { return none }
  if gap.any(is_comma) { return comma_weight }
  if order is :word_by_word and gap.any(is_gap) { space_weight } else { none }
}
