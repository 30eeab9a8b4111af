// The terms that the claims about a form use.
part of form

pub spec fn Form.scale(self) -> Scale { scale_of(@sheet, @start) }

// Whether this form has just those of an earlier one's blanks and mirrors that survive an edit.
pub spec fn Form.keeps_survivors(
  self,
  before: Form,
  range: Range,
  text: [u8],
  owner: Span,
) -> Bool {
  @blanks == before.surviving_blanks(range, owner)
    and @sheet.mirrors == before.sheet.mirrors.filter(mirror => {
      not is_unlinked(mirror, range, text, owner, before.blanks, before.scale())
    })
}

pub spec fn Form.surviving_blanks(self, range: Range, owner: Span) -> [Blank] {
  @blanks.filter(blank => not is_overwritten(blank.cells.first, range, owner, @blanks, @scale()))
}

// Whether this form still has each blank that an edit didn't reach, and each mirror of a remaining
// blank that it didn't reach either.
pub spec fn Form.spares_the_rest(self, before: Form, range: Range) -> Bool {
  scale = before.scale()
  (every blank in before.blanks { meet(range, scale.span(blank.cells)) or @blanks.has(blank) })
    and every mirror in before.sheet.mirrors {
      meet(range, scale.cell(mirror.cell))
        or not has_its_blank(mirror, @blanks)
        or @sheet.mirrors.has(mirror)
    }
}

spec fn meet(a: Range, b: Range) -> Bool { a.start <= b.end and b.start <= a.end }

// Whether a cell is in a default that an edit replaces, or in a nested blank that it swallows.
pub spec fn is_overwritten(
  cell: Int,
  range: Range,
  owner: Span,
  blanks: [Blank],
  scale: Scale,
) -> Bool {
  if range == scale.span(owner) { return owner.first < cell < owner.end - 1 }
  any blank in blanks {
    nested = scale.span(blank.cells)
    owner.surrounds(blank.cells)
      and blank.cells.first <= cell < blank.cells.end
      and range.holds(nested)
      and range.overlaps(nested)
  }
}

// A mirror is only unlinked if it or its blank is overwritten, or the edit cuts into it.
pub spec fn is_unlinked(
  mirror: Mirror,
  range: Range,
  text: [u8],
  owner: Span,
  blanks: [Blank],
  scale: Scale,
) -> Bool {
  is_overwritten(mirror.cell, range, owner, blanks, scale)
    or is_overwritten(mirror.source.first, range, owner, blanks, scale)
    or range.overlaps(scale.cell(mirror.cell)) and not stays_linked_around(mirror, range, text)
}

// A styled copy is only cut by an edit that adds or removes some text.
spec fn stays_linked_around(mirror: Mirror, range: Range, text: [u8]) -> Bool {
  not mirror.is_exact() and replaces_nothing_with_nothing(range, text)
}

// Whether an edit of this range is inside the template.
pub spec fn Form.takes(self, range: Range) -> Bool {
  has_place(range, @blanks, @sheet.mirrors, @scale())
}

// Whether this form can take an edit at a place.
pub spec fn Form.has(self, place: Place) -> Bool {
  place.is_among(@blanks, @sheet.mirrors, @scale())
    and place.typed.fits(@start, @sheet.text.bytes)
    and if place.reworded is some(cell) {
      @has_literal_text_at(cell, place.typed) and place == Place.in_rewording(cell, place.typed)
    }
}

pub spec fn Form.has_empty_blank_at(self, range: Range) -> Bool {
  opaque

  has_empty_blank(range, @blanks, @scale())
}

pub spec fn Form.has_mirror_at(self, range: Range) -> Bool {
  any mirror in @sheet.mirrors {
    mirror.is_exact() and @scale().cell(mirror.cell).holds(range)
  }
}

pub spec fn Form.prefers(self, blank: Blank, caret: Range) -> Bool {
  opaque

  is_preferred(blank, caret, @blanks, @scale())
}

pub spec fn Form.is_nested_in_active(self, blank: Blank) -> Bool {
  any outer in @blanks {
    outer.number == @active and outer.cells.surrounds(blank.cells)
  }
}

// Whether there's a selection, and it's inside the active blank, edges included.
pub spec fn Form.active_holds(self, selection: Range?) -> Bool {
  selection is some(range) and any blank in @blanks {
    blank.number == @active and @scale().span(blank.cells).holds(range)
  }
}

pub spec fn Form.leaves_to_empty(self, range: Range) -> Bool {
  opaque

  is_left_to_empty(range, @blanks, @active, @scale())
}

pub spec fn Form.favors_empty(self, place: Place) -> Bool {
  opaque

  place.favors_empty(@blanks, @active, @scale())
}

// Whether a cell is literal text, and so is in no blank or mirror.
spec fn Form.is_literal_text(self, cell: Int) -> Bool {
  0 <= cell < @sheet.cells.size
    and not fills(@sheet.mirrors, cell)
    and every blank in @blanks { not blank.cells.has(cell) }
}

pub spec fn Form.has_literal_text_at(self, cell: Int, caret: Range) -> Bool {
  @is_literal_text(cell) and caret.is_empty() and @scale().cell(cell).holds(caret)
}

pub spec fn Form.wrote_literal_text(self) -> Bool { @is_literal_text(@written.cell) }

pub spec fn Form.after_written(self) -> Range { Range.at(@written_span().end) }

// Whether a caret is at the edges of two blanks, neither of which is inside the other.
pub spec fn Form.has_two_blanks_at(self, caret: Range) -> Bool {
  any one in @blanks {
    any other in @blanks {
      are_neighbors(one, other)
        and @scale().span(one.cells).holds(caret)
        and @scale().span(other.cells).holds(caret)
    }
  }
}

// Whether this form has gained some literal text, at a caret in one of an earlier form's cells. No
// other cell has changed, so nor has any blank or mirror, and each is on the same side.
pub spec fn Form.has_reworded(self, before: Form, cell: Int, caret: Range, text: [u8]) -> Bool {
  offset = caret.start - before.scale().edge(cell)
  before.has_literal_text_at(cell, caret)
    and @has_fields_of(before)
    and @active == before.active
    and @written.cell == cell
    and @written.offset == offset
    and @written_text() == text
    and @sheet.cells.size == before.sheet.cells.size
    and (every at, each in @sheet.cells {
      was = before.sheet.cells[at].bytes
      each.bytes == if at == cell { was[..offset] + text + was[offset..] } else { was }
    })
    and every blank in @blanks { @text_in(blank) == before.text_in(blank) }
}

// Whether this form has the same blanks, links and exit as an earlier one.
spec fn Form.has_fields_of(self, before: Form) -> Bool {
  @blanks == before.blanks and @sheet.mirrors == before.sheet.mirrors and @exit == before.exit
}

// Whether this form is an earlier one after an edit. The text is in a cell of the place's own,
// where the range was, and apart from linked mirrors, the cells have lost just what was in it.
pub spec fn Form.is_written(self, before: Form, place: Place, text: [u8]) -> Bool {
  owner = place.owner(before.scale())
  from = place.range.start - before.start
  to = place.range.end - before.start
  (if place.reworded is some(cell) {
    @has_fields_of(before)
      and @written.cell == cell
      and @written.offset == place.range.start - before.scale().edge(cell)
  } else {
    @keeps_survivors(before, place.range, text, owner)
  })
    and @active == (place.blank?.number else before.active)
    and @is_own_cell(@written.cell, owner, place.range, text)
    and touches(before.sheet.cells, @written.cell, from, to)
    and keeps_sides(before.scale(), place.range, @written.cell)
    and @written_text() == text
    and @sheet.cells.size == before.sheet.cells.size
    and every at, cell in @sheet.cells {
      added = if at == @written.cell { text } else { [] }
      fills(@sheet.mirrors, at) or cell.bytes == with_cut(before.sheet.cells, at, from, to, added)
    }
}

// Whether all that was before some replaced text is before the cell that gets the new text, and all
// that was after it is after that cell. This includes the blanks and mirrors that are empty.
pub spec fn keeps_sides(scale: Scale, range: Range, written: Size) -> Bool {
  range.is_empty() or every at in 0..scale.cell_count() {
    (if scale.cell(at).end <= range.start { at < written })
      and if range.end <= scale.cell(at).start { written < at }
  }
}

// Whether this form only differs from an earlier one in its start, in the text that the latest edit
// put in, and in what its linked mirrors show. If that text is inside a styled copy, and is no
// longer empty, that one copy is unlinked.
pub spec fn Form.is_rewritten(self, before: Form) -> Bool {
  @blanks == before.blanks
    and @sheet.mirrors
      == (if @written.size > 0 and fills(before.sheet.mirrors, @written.cell) {
        before.sheet.mirrors.filter(mirror => mirror.cell != @written.cell)
      } else {
        before.sheet.mirrors
      })
    and @active == before.active
    and @exit == before.exit
    and @written.cell == before.written.cell
    and @written.offset == before.written.offset
    and @sheet.cells.size == before.sheet.cells.size
    and every at, cell in @sheet.cells {
      was = before.sheet.cells[at].bytes
      if at == @written.cell {
        cell.bytes == was[..@written.offset] + @written_text() + was[before.written.end()..]
      } else {
        fills(@sheet.mirrors, at) or cell.bytes == was
      }
    }
}

// Whether a cell is one of these, and is neither in a blank that's nested in them nor a linked
// mirror, unless that's a styled copy which the edit leaves as it is.
pub spec fn Form.is_own_cell(self, cell: Size, owner: Span, range: Range, text: [u8]) -> Bool {
  owner.has(cell)
    and (every mirror in @sheet.mirrors {
      mirror.cell != cell or stays_linked_around(mirror, range, text)
    })
    and every blank in @blanks { not (owner.surrounds(blank.cells) and blank.cells.has(cell)) }
}

pub spec fn Form.written_text(self) -> [u8] {
  @sheet.cells[@written.cell].bytes[@written.offset..@written.end()]
}

pub spec fn Form.written_span(self) -> Range {
  start = @scale().edge(@written.cell)
  Range { start: start + @written.offset, end: start + @written.end() }
}

// Whether the text that the latest edit put in is that of another form, and is where that one is.
pub spec fn Form.surrounds(self, inner: Form) -> Bool {
  @written_span() == inner.range() and @written_text() == inner.sheet.text.bytes
}

// Whether a text that begins at this offset has the form's text at the form's range.
pub spec fn Form.is_in(self, start: Int, text: [u8]) -> Bool {
  @range().fits(start, text) and text[@start - start..@range().end - start] == @sheet.text.bytes
}

pub spec fn Form.is_moved(self, before: Form) -> Bool { self == Form { ..before, start: @start } }

spec fn Excerpt.end(self) -> Int { @offset + @size }

spec fn Excerpt.is_in(self, cells: [Text]) -> Bool {
  @cell < cells.size
    and 0 <= @offset
    and @end() <= cells[@cell].size
    and not splits(cells[@cell].bytes, @offset)
    and not splits(cells[@cell].bytes, @end())
}

pub spec fn Form.text_in(self, blank: Blank) -> [u8] {
  text_of(@sheet.cells, blank.cells.first, blank.cells.end)
}

// Whether an edit went to a blank, which is still active, and left its neighbors alone. The only
// text outside it that has changed is in linked mirrors. If the edit was over all of it, the blanks
// in it are gone, unless it replaced nothing with nothing. No other blank is.
pub spec fn Form.is_typed_in(self, before: Form, blank: Blank, range: Range, text: [u8]) -> Bool {
  span = before.scale().span(blank.cells)
  @active == blank.number
    and @text_in(blank) == replaced(before.text_in(blank), span.start, range, text)
    and @sheet.cells.size == before.sheet.cells.size
    and (every at, cell in @sheet.cells {
      blank.cells.has(at) or fills(@sheet.mirrors, at) or cell == before.sheet.cells[at]
    })
    and every other in before.blanks {
      is_replaced = range == span and blank.cells.surrounds(other.cells)
      (@blanks.has(other) == not is_replaced
          or is_replaced and replaces_nothing_with_nothing(range, text))
        and if are_neighbors(blank, other) and not @has_mirror_in(other) {
          @text_in(other) == before.text_in(other)
        }
    }
}

pub spec fn Form.keeps_edit_in_copies(self, before: Form, range: Range, text: [u8]) -> Bool {
  every styled in before.sheet.mirrors {
    if before.is_edit_inside(styled, range, text) { @keeps_edit_in(before, styled, range, text) }
  }
}

// Whether an edit inside a styled copy has made it ordinary text, with just that change, and has
// left the blank that it copied as it was.
spec fn Form.keeps_edit_in(self, before: Form, styled: Mirror, range: Range, text: [u8]) -> Bool {
  Mirror { cell, source, .. } = styled
  start = before.scale().edge(cell)
  not fills(@sheet.mirrors, cell)
    and text_of(@sheet.cells, cell, cell + 1)
      == replaced(text_of(before.sheet.cells, cell, cell + 1), start, range, text)
    and text_of(@sheet.cells, source.first, source.end)
      == text_of(before.sheet.cells, source.first, source.end)
}

// Whether an edit is within a linked styled copy, and adds text inside it or removes any of it.
spec fn Form.is_edit_inside(self, styled: Mirror, range: Range, text: [u8]) -> Bool {
  span = @scale().cell(styled.cell)
  @sheet.mirrors.has(styled)
    and styled.style is not none
    and span.holds(range)
    and span.overlaps(range)
    and not replaces_nothing_with_nothing(range, text)
}

pub spec fn Form.has_mirror_in(self, blank: Blank) -> Bool {
  any mirror in @sheet.mirrors { blank.cells.has(mirror.cell) }
}

spec fn are_neighbors(a: Blank, b: Blank) -> Bool {
  a.cells.end <= b.cells.first or b.cells.end <= a.cells.first
}

// Whether this form only differs from an earlier one in which blank is active.
pub spec fn Form.is_entered(self, before: Form) -> Bool {
  self == Form { ..before, active: @active } and any blank in @blanks { blank.number == @active }
}

// Whether this form has this position in the tab order, and is otherwise an earlier one.
pub spec fn Form.has_returned(self, before: Form, active: Int) -> Bool {
  self == Form { ..before, active }
}

// Whether the active blank has changed with none skipped, and this is the new one's range.
pub spec fn Form.has_stepped(self, before: Form, selection: Range) -> Bool {
  @is_entered(before) and every blank in @blanks {
    not (min(before.active, @active) < blank.number < max(before.active, @active))
      and if blank.number == @active { selection == @scale().span(blank.cells) }
  }
}

pub spec fn Form.exit_span(self) -> Range {
  if @exit is some(cell) { @scale().cell(cell) } else { Range.at(@range().end) }
}

// Whether this form is a template as it was built, and this is the range of its lowest blank, which
// is active.
pub spec fn Form.has_begun(self, template: Template, selection: Range) -> Bool {
  @has_stepped(Form(template, @start), selection) and @active > 0
}

pub spec fn has_blanks(template: Template) -> Bool { not template.blanks.is_empty() }

// Whether the highlights at this depth are just those of the form's blanks and linked mirrors.
pub spec fn Form.is_marked_by(
  self,
  highlights: [Highlight],
  depth: Int,
  is_suspended: Bool,
) -> Bool {
  (every blank in @blanks {
    any each in highlights { each.depth == depth and @marks_blank(each, blank) }
  })
    and (every mirror in @sheet.mirrors {
      any each in highlights { each.depth == depth and @marks_mirror(each, mirror) }
    })
    and every each in highlights {
      if each.depth == depth { @is_mark(each, is_suspended) }
    }
}

pub spec fn Form.is_mark(self, highlight: Highlight, is_suspended: Bool) -> Bool {
  (highlight.state == :suspended) == is_suspended
    and (is_suspended or (highlight.state == :active) == (highlight.number == @active))
    and ((any blank in @blanks { @marks_blank(highlight, blank) })
      or any mirror in @sheet.mirrors { @marks_mirror(highlight, mirror) })
}

pub spec fn Form.marks_blank(self, highlight: Highlight, blank: Blank) -> Bool {
  not highlight.is_mirror
    and highlight.style is none
    and highlight.number == blank.number
    and highlight.range == @scale().span(blank.cells)
}

pub spec fn Form.marks_mirror(self, highlight: Highlight, mirror: Mirror) -> Bool {
  highlight.is_mirror
    and highlight.style == mirror.style
    and highlight.number == mirror.number
    and highlight.range == @scale().cell(mirror.cell)
}
