// Decides which blank an edit or a caret belongs to.
import ./edits { Range }
import ./layout { are_nested, is_laid_out }
import ./ruler { Ruler, Scale }
import ./sheet { Mirror, Span, fits }
import ./template { Blank }

// A range in a blank or, if there's no blank, in the template's literal text. If the user is
// really in a mirror, the range is the matching one of its source, and so isn't where they typed.
pub data Place {
  blank: Blank?,
  range: Range,
  typed: Range,
  mirror: Mirror? = none,
  // If this carries a rewording on, the cell of literal text that it's in. The range alone can't
  // say that, since empty blanks, mirrors and the exit may share its offset.
  reworded: Size? = none,
}

pub fn Place.in_rewording(cell: Size, caret: Range) -> Place {
  Place { blank: none, range: caret, typed: caret, reworded: cell }
}

// Returns none for a range that's outside the template, even partly.
pub fn place_of(
  range: Range,
  blanks: [Blank],
  mirrors: [Mirror],
  active_number: Int,
  ruler: Ruler,
) -> Place? {
  spec scale = ruler.scale()

  proved require range.start <= range.end
  proved require is_laid_out(blanks, mirrors, scale.cell_count()) and are_as_long(mirrors, scale)
  claim (result is not none) == has_place(range, blanks, mirrors, scale)
  claim if result is some(place) {
    place.typed == range and place.is_among(blanks, mirrors, scale) and place.reworded is none
  }

  // The active blank gets what's typed at its edges or over all of it, whatever else is there.
  claim if blanks.first_where(blank => blank.number == active_number) is some(active) {
    if is_edge_or_all(range, scale.span(active.cells)) {
      result == Place { blank: active, range, typed: range }
    }
  }

  claim if result is some(place) { place.favors_empty(blanks, active_number, scale) }

  whole = ruler.whole()
  if not whole.holds(range) { return none }

  active = blanks.first_where(blank => blank.number == active_number)
  if active is some(blank) and ruler.span(blank.cells).holds(range) {
    return Place { blank: narrowed(blank, range, blanks, ruler), range, typed: range }
  }

  // An empty blank is only this one spot, while its neighbors can be reached elsewhere.
  if empty_blank_at(range, blanks, ruler) is some(blank) {
    return Place { blank, range, typed: range }
  }

  if active is some(shown) and in_mirror_of(shown, range, blanks, mirrors, ruler) is some(place) {
    return place
  }

  if innermost(range, blanks, ruler) is some(blank) { return Place { blank, range, typed: range } }

  if mirrors_at(range, blanks, mirrors, ruler).first() is some(mirror) {
    original = in_source(range, mirror, ruler)

    // A mirror is unlinked when its blank is removed.
    source = blanks.first_where(blank => blank.number == mirror.number) else never
    blank = narrowed(source, original, blanks, ruler)
    return Place { blank, range: original, typed: range, mirror }
  }

  // Typing just before or after the template's literal text is outside it.
  if whole.overlaps(range) { Place { blank: none, range, typed: range } } else { none }
}

// A caret that has just arrived at an empty blank is meant for it, even if the active one touches
// it. That one only keeps the caret from a blank that's nested in it, or if the caret hasn't left
// it, since an arrow key can't be told from a click.
pub fn on_arrival(
  place: Place,
  from: Range?,
  blanks: [Blank],
  active_number: Int,
  ruler: Ruler,
) -> Place {
  proved require are_nested(blanks, ruler.scale().cell_count())

  caret = place.typed
  blank = empty_blank_at(caret, blanks, ruler) else return place
  if blanks.first_where(each => each.number == active_number) is some(active) {
    span = ruler.span(active.cells)
    has_stayed = from is some(range) and span.holds(range) and span.holds(caret)
    if has_stayed or active.cells.surrounds(blank.cells) { return place }
  }

  Place { blank, range: caret, typed: caret }
}

// Places a range by the leftmost mirror that shows this blank there.
pub fn in_mirror_of(
  shown: Blank,
  range: Range,
  blanks: [Blank],
  mirrors: [Mirror],
  ruler: Ruler,
) -> Place? {
  spec scale = ruler.scale()

  proved require range.start <= range.end and blanks.has(shown)
  proved require is_laid_out(blanks, mirrors, scale.cell_count()) and are_as_long(mirrors, scale)
  claim if result is some(place) {
    place.typed == range
      and place.is_among(blanks, mirrors, scale)
      and place.blank is not none
      and place.mirror is not none
      and place.reworded is none
  }

  for mirror in mirrors_at(range, blanks, mirrors, ruler) {
    original = in_source(range, mirror, ruler)
    if mirror.source.has(shown.cells.first) and ruler.span(shown.cells).holds(original) {
      blank = narrowed(shown, original, blanks, ruler)
      return Place { blank, range: original, typed: range, mirror }
    }
  }

  none
}

// The mirrors that would pass on an edit of a range, from left to right. One in a default is just
// part of that blank's text, so it passes nothing on. Nor does a styled copy, since a style can't
// be undone.
fn mirrors_at(range: Range, blanks: [Blank], mirrors: [Mirror], ruler: Ruler) -> List<Mirror> {
  proved require is_laid_out(blanks, mirrors, ruler.scale().cell_count())

  var touched = mirrors.filter(mirror => {
    ruler.cell(mirror.cell).holds(range)
      and mirror.is_exact()
      and not blanks.any(blank => blank.cells.has(mirror.cell))
  })

  touched.sort_by(mirror => mirror.cell)
  touched
}

// Of the empty blanks at a caret, this picks the leftmost, and then the innermost one in that.
// That's the first of them to end.
fn empty_blank_at(range: Range, blanks: [Blank], ruler: Ruler) -> Blank? {
  proved require are_nested(blanks, ruler.scale().cell_count())
  claim (result is not none) == has_empty_blank(range, blanks, ruler.scale())
  claim if result is some(blank) { is_preferred(blank, range, blanks, ruler.scale()) }

  if not range.is_empty() { return none }
  blanks.filter(blank => ruler.span(blank.cells) == range).min_by(blank => blank.cells.end)
}

// Whether two blanks that are side by side meet at a caret.
pub fn blanks_touch(caret: Range, blanks: [Blank], ruler: Ruler) -> Bool {
  proved require are_nested(blanks, ruler.scale().cell_count())
  claim result == any left in blanks {
    any right in blanks {
      left.cells.end < right.cells.first
        and ruler.scale().span(left.cells).holds(caret)
        and ruler.scale().span(right.cells).holds(caret)
    }
  }

  there = blanks.filter(blank => ruler.span(blank.cells).holds(caret))
  left = there.min_by(blank => blank.cells.end) else return false
  there.any(right => left.cells.end <= right.cells.first)
}

fn in_source(range: Range, mirror: Mirror, ruler: Ruler) -> Range {
  proved require fits(mirror, ruler.scale().cell_count())
  proved require range.start <= range.end and ruler.scale().whole().holds(range)

  range.shifted(ruler.distance_to_source(mirror))
}

// A blank that holds a range only gives it up to a nested one that the range is really inside. It
// keeps a caret at that one's edge, and a range that covers the whole of its own text.
fn narrowed(outer: Blank, range: Range, blanks: [Blank], ruler: Ruler) -> Blank {
  spec scale = ruler.scale()

  proved require are_nested(blanks, scale.cell_count()) and blanks.has(outer)
  proved require scale.span(outer.cells).holds(range)
  claim if is_edge_or_all(range, scale.span(outer.cells)) { result == outer }
  claim blanks.has(result) and (result == outer or outer.cells.surrounds(result.cells))
  claim owns(result.cells, range, blanks, scale)

  var found = outer
  for blank in blanks {
    if not found.cells.surrounds(blank.cells) or range == ruler.span(found.cells) { continue }
    inner = ruler.span(blank.cells)
    if inner.holds(range) and inner.overlaps(range) { found = blank }
  }

  found
}

// Where two blanks touch, this picks the one on the left.
fn innermost(range: Range, blanks: [Blank], ruler: Ruler) -> Blank? {
  spec scale = ruler.scale()

  proved require are_nested(blanks, scale.cell_count())
  claim (result is not none) == any blank in blanks { scale.span(blank.cells).holds(range) }
  claim if result is some(blank) {
    blanks.has(blank) and owns(blank.cells, range, blanks, scale)
  }

  var found: Blank? = none
  for blank in blanks {
    if found is some(outer) and not outer.cells.surrounds(blank.cells) { break }
    if ruler.span(blank.cells).holds(range) { found = blank }
  }

  found
}

pub spec fn is_edge_or_all(range: Range, blank: Range) -> Bool {
  blank.start <= blank.end
    and (range == blank
      or range.start == range.end and (range.start == blank.start or range.start == blank.end))
}

pub spec fn has_empty_blank(range: Range, blanks: [Blank], scale: Scale) -> Bool {
  range.is_empty() and any blank in blanks { scale.span(blank.cells) == range }
}

// Whether a blank is empty and at this caret, and any other that is lies around it or to its right.
pub spec fn is_preferred(blank: Blank, caret: Range, blanks: [Blank], scale: Scale) -> Bool {
  caret.is_empty()
    and blanks.has(blank)
    and scale.span(blank.cells) == caret
    and every other in blanks {
      if scale.span(other.cells) == caret {
        other == blank or other.cells.surrounds(blank.cells) or blank.cells.end < other.cells.first
      }
    }
}

// Whether there's an empty blank at a range, and the active blank isn't there to keep it.
pub spec fn is_left_to_empty(range: Range, blanks: [Blank], active: Int, scale: Scale) -> Bool {
  has_empty_blank(range, blanks, scale) and not any blank in blanks {
    blank.number == active and scale.span(blank.cells).holds(range)
  }
}

// Whether this place is then the preferred blank's own. At an empty blank, it's never literal text.
pub spec fn Place.favors_empty(self, blanks: [Blank], active: Int, scale: Scale) -> Bool {
  if is_left_to_empty(@typed, blanks, active, scale) {
    @blank is some(blank)
      and is_preferred(blank, @typed, blanks, scale)
      and self == Place { blank, range: @typed, typed: @typed }
  } else {
    @blank is not none or not has_empty_blank(@typed, blanks, scale)
  }
}

// Whether a range is inside a template, or at one of its edges where there's a blank or an exact
// mirror.
pub spec fn has_place(range: Range, blanks: [Blank], mirrors: [Mirror], scale: Scale) -> Bool {
  scale.whole().holds(range)
    and (scale.whole().overlaps(range)
      or (any blank in blanks { scale.span(blank.cells).holds(range) })
      or any mirror in mirrors { mirror.is_exact() and scale.cell(mirror.cell).holds(range) })
}

// The cells of the place's blank, or else all of them.
pub spec fn Place.owner(self, scale: Scale) -> Span {
  @blank?.cells else Span { first: 0, end: Size.of(scale.cell_count()) else 0 }
}

// Whether this place can take what's typed in a template with these blanks and mirrors.
pub spec fn Place.is_among(self, blanks: [Blank], mirrors: [Mirror], scale: Scale) -> Bool {
  owner = @owner(scale)
  @range.start <= @range.end
    and owns(owner, @range, blanks, scale)
    and (if @blank is some(blank) { blanks.has(blank) })
    and if @mirror is some(mirror) {
      distance = scale.edge(mirror.source.first) - scale.edge(mirror.cell)
      mirrors.has(mirror)
        and mirror.is_exact()
        and scale.cell(mirror.cell).holds(@typed)
        and mirror.source.first <= owner.first
        and owner.end <= mirror.source.end
        and @range.start == @typed.start + distance
        and @range.end == @typed.end + distance
    } else {
      @range == @typed
    }
}

// Whether a range is in these cells, and isn't really inside a blank that's nested in them.
pub spec fn owns(owner: Span, range: Range, blanks: [Blank], scale: Scale) -> Bool {
  scale.span(owner).holds(range)
    and (range == scale.span(owner) or every blank in blanks {
      nested = scale.span(blank.cells)
      not (owner.surrounds(blank.cells) and nested.holds(range) and nested.overlaps(range))
    })
}

// Whether each exact mirror has as many bytes as its source.
pub spec fn are_as_long(mirrors: [Mirror], scale: Scale) -> Bool {
  every mirror in mirrors {
    if mirror.is_exact() {
      scale.edge(mirror.cell + 1) - scale.edge(mirror.cell)
        == scale.edge(mirror.source.end) - scale.edge(mirror.source.first)
    }
  }
}
