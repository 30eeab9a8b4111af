// The terms that the claims about a form use.
part of form

pub spec fn Form.scale(self) -> Scale { scale_of(@sheet, @start) }

// Whether this form has just those of an earlier one's blanks and mirrors that survive an edit.
pub spec fn Form.keeps_survivors(self, before: Form, range: Range, owner: Span) -> Bool {
  scale = before.scale()
  @blanks == before.blanks.filter(blank => {
    not is_overwritten(blank.cells.first, range, owner, before.blanks, scale)
  })
    and @sheet.mirrors == before.sheet.mirrors.filter(mirror => {
      not is_unlinked(mirror, range, owner, before.blanks, scale)
    })
}

// Whether a cell is in a default that an edit replaces, or in a nested blank that it swallows.
pub spec fn is_overwritten(
  cell: Int,
  range: Range,
  owner: Span,
  blanks: [Blank],
  scale: Scale,
) -> Bool {
  if range == scale.span(owner) { return owner.first < cell < owner.end - 1 }
  any blank in blanks {
    nested = scale.span(blank.cells)
    owner.surrounds(blank.cells)
      and blank.cells.first <= cell < blank.cells.end
      and range.holds(nested)
      and range.overlaps(nested)
  }
}

// A mirror is only unlinked if it or its blank is overwritten, or the edit cuts into it.
pub spec fn is_unlinked(
  mirror: Mirror,
  range: Range,
  owner: Span,
  blanks: [Blank],
  scale: Scale,
) -> Bool {
  is_overwritten(mirror.cell, range, owner, blanks, scale)
    or is_overwritten(mirror.source.first, range, owner, blanks, scale)
    or range.overlaps(scale.cell(mirror.cell))
}

// Whether an edit of this range is inside the template.
pub spec fn Form.takes(self, range: Range) -> Bool {
  has_place(range, @blanks, @sheet.mirrors, @scale())
}

pub spec fn Form.has(self, place: Place) -> Bool {
  place.is_among(@blanks, @sheet.mirrors, @scale())
}

proof fn mirrors_are_as_long(form: Form) {
  claim are_as_long(form.sheet.mirrors, form.scale())

  cells = form.sheet.cells
  prove every mirror in form.sheet.mirrors { are_as_long([mirror], form.scale()) } by {
    run_in_whole(cells, mirror.cell, mirror.cell + 1)
    run_in_whole(cells, mirror.source.first, mirror.source.end)
  }
}
