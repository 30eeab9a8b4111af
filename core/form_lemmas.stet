// The lemmas that the proofs about a form use.
part of form

pub proof fn written_is_in_text(form: Form) {
  spec span = form.written_span()
  claim span.fits(form.start, form.sheet.text.bytes)
  claim form.sheet.text.bytes[span.start - form.start..span.end - form.start] == form.written_text()

  run_in_whole(form.sheet.cells, form.written.cell, form.written.cell + 1)
  edge_is_between_characters(form.sheet.cells, form.written.cell + 1)
}

proof fn only_one_cell_is_cut(form: Form) {
  spec from = form.written_span().start - form.start
  spec to = form.written_span().end - form.start
  claim every at, cell in form.sheet.cells {
    at == form.written.cell or with_cut(form.sheet.cells, at, from, to, []) == cell.bytes
  } by {
    run_in_whole(form.sheet.cells, at, at + 1)
    run_in_whole(form.sheet.cells, form.written.cell, form.written.cell + 1)
  }
}

// A mirror has its source's characters, so a range that splits none there splits none in the
// source.
proof fn place_fits(form: Form, place: Place) {
  require form.has(place)
  claim place.range.fits(form.start, form.sheet.text.bytes)
  claim if place.mirror is some(mirror) {
    touches(
      form.sheet.cells,
      mirror.cell,
      place.typed.start - form.start,
      place.typed.end - form.start,
    )
  }

  if place.mirror is some(mirror) {
    run_in_whole(form.sheet.cells, mirror.cell, mirror.cell + 1)
    run_in_whole(form.sheet.cells, mirror.source.first, mirror.source.end)
    edge_is_between_characters(form.sheet.cells, mirror.source.end)
  }
}

proof fn mirrors_need_blanks(form: Form) {
  claim if form.blanks.is_empty() { form.sheet.mirrors.is_empty() }
}

proof fn mirrors_are_as_long(form: Form) {
  claim are_as_long(form.sheet.mirrors, form.scale())

  cells = form.sheet.cells
  prove every mirror in form.sheet.mirrors { are_as_long([mirror], form.scale()) } by {
    run_in_whole(cells, mirror.cell, mirror.cell + 1)
    run_in_whole(cells, mirror.source.first, mirror.source.end)
  }
}

pub proof fn typed_text_is_in_blank(
  form: Form,
  before: Form,
  blank: Blank,
  range: Range,
  text: [u8],
) {
  require before.blanks.has(blank) and is_edge_or_all(range, before.scale().span(blank.cells))
  require form.is_written(before, Place { blank, range, typed: range }, text)
  claim form.is_typed_in(before, blank, range, text)

  cells = before.sheet.cells
  from = range.start - before.start
  to = range.end - before.start
  prove every at, cell in form.sheet.cells {
    blank.cells.has(at) or fills(form.sheet.mirrors, at) or cell == cells[at]
  } by {
    misses_cell(before, at, range)
  }

  prove every other in before.blanks {
    if are_neighbors(blank, other) and not form.has_mirror_in(other) {
      form.text_in(other) == before.text_in(other)
    }
  }

  if range == before.scale().span(blank.cells) {
    overwritten_blank_has_text(form, before, blank, text)
  } else {
    blank_gains_text(form, before, blank, range, text)
  }
}

pub proof fn edit_stays_in_copies(form: Form, before: Form, place: Place, text: [u8]) {
  require before.has(place) and place.reworded is none and form.is_written(before, place, text)
  claim form.keeps_edit_in_copies(before, place.typed, text)

  prove every styled in before.sheet.mirrors {
    if before.is_edit_inside(styled, place.typed, text) {
      form.keeps_edit_in(before, styled, place.typed, text)
    }
  } by {
    edit_stays_in_copy(form, before, styled, place, text)
  }
}

proof fn edit_stays_in_copy(form: Form, before: Form, styled: Mirror, place: Place, text: [u8]) {
  spec range = place.typed

  require before.is_edit_inside(styled, range, text)
  require before.has(place) and place.reworded is none and form.is_written(before, place, text)

  claim form.keeps_edit_in(before, styled, range, text)

  prove place.mirror is none and place.range == range
  prove form.written.cell == styled.cell
  prove not fills(form.sheet.mirrors, styled.cell)
  prove every at, cell in form.sheet.cells {
    at == styled.cell or fills(form.sheet.mirrors, at) or cell == before.sheet.cells[at]
  } by {
    misses_cell(before, at, range)
  }

  if before.sheet.mirrors.find(styled) is some(index) {
    source_stays(form.sheet, before.sheet, index)
  }

  equal_runs(form.sheet.cells, before.sheet.cells, styled.source.first, styled.source.end)
  run_in_whole(before.sheet.cells, styled.cell, styled.cell + 1)
}

// No mirror repeats the literal text, so none changes with it.
pub proof fn only_literal_text_grows(
  form: Form,
  before: Form,
  cell: Size,
  caret: Range,
  text: [u8],
) {
  require before.has_literal_text_at(cell, caret)
  require form.is_written(before, Place.in_rewording(cell, caret), text)
  claim form.has_reworded(before, cell, caret, text)

  is_unaffected(form.sheet, before.sheet.cells, cell, form.sheet.mirrors.size)
}

// A cell loses nothing to a range that doesn't overlap it.
proof fn misses_cell(form: Form, at: Int, range: Range) {
  require 0 <= at < form.sheet.cells.size and range.start <= range.end
  claim if range.is_empty() or not range.overlaps(form.scale().cell(at)) {
    with_cut(form.sheet.cells, at, range.start - form.start, range.end - form.start, [])
      == form.sheet.cells[at].bytes
  }
}

proof fn overwritten_blank_has_text(form: Form, before: Form, blank: Blank, text: [u8]) {
  spec range = before.scale().span(blank.cells)

  require before.blanks.has(blank)
  require form.is_written(before, Place { blank, range, typed: range }, text)

  claim form.text_in(blank) == replaced(before.text_in(blank), range.start, range, text)

  Span { first, end } = blank.cells
  target = form.written.cell
  prove not form.has_mirror_in(blank)
  prove every at in first..end {
    form.sheet.cells[at].bytes == if at == target { text } else { [] }
  } by {
    run_in_whole(before.sheet.cells, at, at + 1)
  }

  run_of_empty_cells(form.sheet.cells, first, target)
  run_of_empty_cells(form.sheet.cells, target + 1, end)
  runs_around(form.sheet.cells, first, target, end)
  run_in_whole(before.sheet.cells, first, end)
}

proof fn blank_gains_text(form: Form, before: Form, blank: Blank, range: Range, text: [u8]) {
  spec span = before.scale().span(blank.cells)

  require before.blanks.has(blank) and range.is_empty() and span.holds(range)
  require form.is_written(before, Place { blank, range, typed: range }, text)

  claim form.text_in(blank) == replaced(before.text_in(blank), span.start, range, text)

  Span { first, end } = blank.cells
  target = form.written.cell
  cells = before.sheet.cells
  prove every at, cell in form.sheet.cells {
    at == target or fills(form.sheet.mirrors, at) or cell == cells[at]
  } by {
    misses_cell(before, at, range)
  }

  // A mirror in the blank can't depend on the blank's own text, since it would then repeat itself.
  prove every i, mirror in form.sheet.mirrors {
    if blank.cells.has(mirror.cell) { form.sheet.cells[mirror.cell] == cells[mirror.cell] }
  } by {
    is_unaffected(form.sheet, cells, target, i + 1)
  }

  equal_runs(form.sheet.cells, cells, first, target)
  equal_runs(form.sheet.cells, cells, target + 1, end)
  runs_around(form.sheet.cells, first, target, end)
  runs_around(cells, first, target, end)
  run_in_whole(cells, first, target)
  run_in_whole(cells, target, target + 1)
}

// The text that a cell gains is where the range began, and splits none of the cell's characters.
proof fn cut_has_text(form: Form, at: Int, range: Range, text: Str) {
  spec from = range.start - form.start
  spec to = range.end - form.start

  require range.fits(form.start, form.sheet.text.bytes) and touches(form.sheet.cells, at, from, to)

  spec cell = with_cut(form.sheet.cells, at, from, to, text.bytes)
  spec offset = max(range.start - form.scale().edge(at), 0)
  claim offset + text.size <= cell.size and cell[offset..offset + text.size] == text.bytes
  claim not splits(cell, offset) and not splits(cell, offset + text.size)

  run_in_whole(form.sheet.cells, at, at + 1)
  was = form.sheet.cells[at].bytes
  end = min(to - size_before(form.sheet.cells, at), was.size)
  prove not splits(was, end) and not splits(text.bytes, 0)
}

proof fn edit_spares_the_rest(form: Form, before: Form, place: Place, text: [u8]) {
  spec scale = before.scale()
  spec owner = place.owner(scale)

  require before.has(place) and form.keeps_survivors(before, place.range, text, owner)

  claim form.spares_the_rest(before, place.range)
  claim if place.mirror is some(mirror) { form.sheet.mirrors.has(mirror) }

  prove every blank in before.blanks {
    meet(place.range, scale.span(blank.cells))
      or not is_overwritten(blank.cells.first, place.range, owner, before.blanks, scale)
  }
}

pub proof fn span_in_document(form: Form, first: Size, end: Size, document: [u8]) {
  require form.is_in(0, document) and first <= end <= form.sheet.cells.size

  spec range = form.scale().span(Span { first, end })
  claim range.fits(0, document) and range.text_in(document) == text_of(form.sheet.cells, first, end)

  run_in_whole(form.sheet.cells, first, end)
  edge_is_between_characters(form.sheet.cells, end)
}
