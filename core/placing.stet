// Decides which blank an edit or a caret belongs to.
import ./edits { Range }
import ./ruler { Ruler }
import ./template { Blank }

// A range in a blank or, if there's no blank, in the template's literal text.
pub data Place { blank: Blank?, range: Range }

// Returns none for a range that's outside the template, even partly.
pub fn place_of(range: Range, blanks: [Blank], active: Int, ruler: Ruler) -> Place? {
  whole = ruler.whole()
  if not whole.holds(range) { return none }

  if blanks.first_where(blank => blank.number == active) is some(blank) {
    if ruler.span(blank.cells).holds(range) {
      return Place { blank: narrowed(blank, range, blanks, ruler), range }
    }
  }

  if innermost(range, blanks, ruler) is some(blank) { return Place { blank, range } }

  // Typing just before or after the template's literal text is outside it.
  if whole.overlaps(range) { Place { blank: none, range } } else { none }
}

// A blank that holds a range only gives it up to a nested one that the range is really inside. It
// keeps a caret at that one's edge, and a range that covers the whole of its own text.
fn narrowed(outer: Blank, range: Range, blanks: [Blank], ruler: Ruler) -> Blank {
  var found = outer
  for blank in blanks {
    if not found.cells.surrounds(blank.cells) or range == ruler.span(found.cells) { continue }
    inner = ruler.span(blank.cells)
    if inner.holds(range) and inner.overlaps(range) { found = blank }
  }

  found
}

// Where two blanks touch, this picks the one on the left.
fn innermost(range: Range, blanks: [Blank], ruler: Ruler) -> Blank? {
  var found: Blank? = none
  for blank in blanks {
    if found is some(outer) and not outer.cells.surrounds(blank.cells) { break }
    if ruler.span(blank.cells).holds(range) { found = blank }
  }

  found
}
