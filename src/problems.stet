// What an editor should look at before the indexes are printed.

import ./book { CrossReference }

// None of these stops the indexes from being built. A number is a position in one of the book's
// lists, counting from 0.
pub type Problem =
  // This mark's term is empty or has a blank level. Its page is listed under any other levels.
  | blank_mark(Size)
  // Two different names were declared with this spelling, so it's merged with neither.
  | ambiguous_spelling(Text)
  // This cross-reference isn't printed.
  | broken_reference(position: Size, reference: CrossReference, fault: Fault)

// What's wrong with a cross-reference.
pub type Fault =
  // One of its terms is empty or has a blank level.
  | blank
  // Its target has no pages in either index, and doesn't refer on to an entry that has.
  | missing_target
  // It only leads back to its source, or around a circle of references.
  | circular

table describe(fault: Fault) -> Str {
  :blank          => "has a blank heading"
  :missing_target => "leads to no entry that has pages"
  :circular       => "goes in a circle"
}

pub Problem is Shown {
  fn text(self) -> Text {
    match self {
      :blank_mark(at) => "mark {at} has a blank heading"
      :ambiguous_spelling(spelling) => "\"{spelling}\" is declared for more than one name"
      :broken_reference(_, reference, fault) => {
        (source, target) = (reference.source.join(": "), reference.target.join(": "))
        "the reference from \"{source}\" to \"{target}\" {describe(fault)}"
      }
    }
  }
}
