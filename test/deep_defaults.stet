// Fills in a million levels of defaults. This is a script because a test has a larger stack than a
// built program does, and so wouldn't notice a recursion.
import snippet { Edit, Part, Range, Session, Template }

fn main() {
  var parts: List<Part> = [:text("a")]
  for number in reverse 1..=1_000_000 { parts = [:blank(number, parts)] }

  var session = Session()
  inserted = session.insert(Template(parts), Range.at(0))
  if inserted.highlights.size != 1_000_000 { panic("some blanks are missing") }

  typed = session.edited(Edit { range: Range { start: 0, end: 1 }, text: "x" })
  if session.text() != "x" or typed.highlights.size != 1 { panic("the default wasn't overwritten") }
}
