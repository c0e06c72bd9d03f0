// What an editor should look at before the indexes are printed.

// None of these stops the indexes from being built. A number is a position in one of the book's
// lists, counting from 0.
pub type Problem =
  // This mark's term is empty or has a blank level. Its page is listed under any other levels.
  | blank_mark(Size)
  // Two different names were declared with this spelling, so it's merged with neither.
  | ambiguous_spelling(Text)

pub Problem is Shown {
  fn text(self) -> Text {
    match self {
      :blank_mark(at) => "mark {at} has a blank heading"
      :ambiguous_spelling(spelling) => "\"{spelling}\" is declared for more than one name"
    }
  }
}
