// Decides which blank an edit or a caret belongs to.
import ./edits { Range }
import ./ruler { Ruler }
import ./sheet { Mirror }
import ./template { Blank }

// A range in a blank or, if there's no blank, in the template's literal text. If the user is
// really in a mirror, this is the matching range of its source.
pub data Place { blank: Blank?, range: Range, mirror: Mirror? = none }

// Returns none for a range that's outside the template, even partly.
pub fn place_of(
  range: Range,
  blanks: [Blank],
  mirrors: [Mirror],
  active_number: Int,
  ruler: Ruler,
) -> Place? {
  claim if not ruler.whole().holds(range) { result is none }

  // The active blank gets what's typed at its edges or over all of it, whatever else is there.
  claim if blanks.first_where(blank => blank.number == active_number) is some(active) {
    if ruler.whole().holds(range) and is_edge_or_all(range, ruler.span(active.cells)) {
      result == Place { blank: active, range }
    }
  }

  whole = ruler.whole()
  if not whole.holds(range) { return none }

  // A mirror in a default is just part of that blank's text, so it passes nothing on.
  var touched = mirrors.filter(mirror => {
    ruler.cell(mirror.cell).holds(range) and not blanks.any(blank => blank.cells.has(mirror.cell))
  })

  touched.sort_by(mirror => mirror.cell)

  if blanks.first_where(blank => blank.number == active_number) is some(active) {
    if ruler.span(active.cells).holds(range) {
      return Place { blank: narrowed(active, range, blanks, ruler), range }
    }

    for mirror in touched {
      original = in_source(range, mirror, ruler)
      if mirror.source.has(active.cells.first) and ruler.span(active.cells).holds(original) {
        return Place { blank: narrowed(active, original, blanks, ruler), range: original, mirror }
      }
    }
  }

  if innermost(range, blanks, ruler) is some(blank) { return Place { blank, range } }

  if touched.first() is some(mirror) {
    original = in_source(range, mirror, ruler)
    source = blanks.first_where(blank => blank.number == mirror.number)
      else panic("a mirror is unlinked when its blank is removed")
    return Place { blank: narrowed(source, original, blanks, ruler), range: original, mirror }
  }

  // Typing just before or after the template's literal text is outside it.
  if whole.overlaps(range) { Place { blank: none, range } } else { none }
}

fn in_source(range: Range, mirror: Mirror, ruler: Ruler) -> Range {
  range.shifted(ruler.distance_to_source(mirror))
}

// A blank that holds a range only gives it up to a nested one that the range is really inside. It
// keeps a caret at that one's edge, and a range that covers the whole of its own text.
fn narrowed(outer: Blank, range: Range, blanks: [Blank], ruler: Ruler) -> Blank {
  claim if is_edge_or_all(range, ruler.span(outer.cells)) { result == outer }

  var found = outer
  for blank in blanks {
    if not found.cells.surrounds(blank.cells) or range == ruler.span(found.cells) { continue }
    inner = ruler.span(blank.cells)
    if inner.holds(range) and inner.overlaps(range) { found = blank }
  }

  found
}

// Where two blanks touch, this picks the one on the left.
fn innermost(range: Range, blanks: [Blank], ruler: Ruler) -> Blank? {
  var found: Blank? = none
  for blank in blanks {
    if found is some(outer) and not outer.cells.surrounds(blank.cells) { break }
    if ruler.span(blank.cells).holds(range) { found = blank }
  }

  found
}

spec fn is_edge_or_all(range: Range, blank: Range) -> Bool {
  blank.start <= blank.end
    and (range == blank
      or range.start == range.end and (range.start == blank.start or range.start == blank.end))
}
