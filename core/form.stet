// One template that's being filled in. Every range here is in the document's offsets.
part form_terms, form_lemmas

import ./cells {
  edge_is_between_characters, equal_runs, run_in_whole, run_of_empty_cells, runs_around,
  size_before, text_of,
}
import ./edits {
  Edit, Range, is_empty_edit, replaced, replaces_nothing_with_nothing, splits, turns,
}
import ./layout { are_nested, has_its_blank, is_laid_out }
import ./placing {
  Place, are_as_long, has_empty_blank, has_place, is_edge_or_all, is_left_to_empty, is_preferred,
}
import ./ruler { Ruler, Scale, Start, scale_of }
import ./sheet { Mirror, Sheet, Span, fills, is_unaffected, source_stays }
import ./splicing { edits_between, spliced, touches, with_cut }
import ./style { Style }
import ./template { Blank, Template }

// Typing goes to the active blank, and Tab can reach those that are waiting. The blanks of a
// template are suspended while another is nested in it.
pub type State = active | waiting | suspended

// A range for the editor to mark. A mirror has the number and the state of its blank. The depth
// counts the templates around the one that it belongs to. A styled copy is marked as a mirror, and
// is the only one to have a style.
pub data Highlight {
  range: Range,
  depth: Int,
  number: Int,
  is_mirror: Bool,
  state: State,
  style: Style? = none,
}

pub type Form {
  pub readonly start: Start,
  pub readonly sheet: Sheet,
  pub readonly blanks: List<Blank>,
  exit: Size?,
  // The position in the tab order, which is 0 before the first blank. If the blank with this number
  // has been removed, no blank is active, and Tab goes on from where it was.
  pub readonly active: Int = 0,
  // The text that the latest edit put in. While the form is suspended, that's the nested template,
  // which may be inside a linked styled copy for as long as it has no text.
  written: Excerpt = Excerpt { cell: 0, offset: 0, size: 0 },
}
  claim is_laid_out(@blanks, @sheet.mirrors, @sheet.cells.size)
  claim if @exit is some(cell) { cell < @sheet.cells.size }
  claim @written.is_in(@sheet.cells) and every mirror in @sheet.mirrors {
    mirror.cell != @written.cell or not mirror.is_exact() and @written.size == 0
  }

// Some of a cell's text. Unlike a Range, it stays right when the mirrors before it change.
data Excerpt { cell: Size, offset: Int, size: Size }

pub fn Form.new(template: Template, start: Start) -> Form {
  claim result.start == start and result.active == 0 and result.sheet == template.sheet
  claim result.blanks == template.blanks and result.exit == template.exit

  Form { start, sheet: template.sheet, blanks: template.blanks, exit: template.exit }
}

pub fn Form.text(self) -> Str { @sheet.text }

pub fn Form.range(self) -> Range { Range { start: @start, end: @start + @sheet.text.size } }

pub fn Form.has_blanks(self) -> Bool { not @blanks.is_empty() }

pub fn Form.has_blank(self, number: Int) -> Bool { @blanks.any(blank => blank.number == number) }

pub fn Form.active_blank(self) -> read Blank? {
  @blanks.first_where(blank => blank.number == @active)
}

pub fn Form.range_of(self, blank: Blank) -> Range {
  proved require @blanks.has(blank)
  claim result == @scale().span(blank.cells)

  @ruler().span(blank.cells)
}

// Activates the blank with the next higher number, and returns its range.
pub fn Form.next(edit self) -> Range? {
  claim (result is none) == every blank in @blanks { blank.number <= old @active }
  claim if result is not none { @active > old @active }
  claim if result is some(range) { @has_stepped(old self, range) } else { self == old self }

  blank = try @blanks.filter(blank => blank.number > @active).min_by(blank => blank.number)
  @active = blank.number
  @range_of(blank)
}

// Activates the blank with the next lower number, and returns its range.
pub fn Form.previous(edit self) -> Range? {
  claim (result is none) == every blank in @blanks { blank.number >= old @active }
  claim if result is not none { @active < old @active }
  claim if result is some(range) { @has_stepped(old self, range) } else { self == old self }

  blank = try @blanks.filter(blank => blank.number < @active).max_by(blank => blank.number)
  @active = blank.number
  @range_of(blank)
}

pub fn Form.exit_range(self) -> Range {
  claim result == @exit_span()

  if @exit is some(cell) { @ruler().cell(cell) } else { Range.at(@range().end) }
}

// Decides where an edit of this range belongs. Returns none if it's outside the template.
pub fn Form.place_of(self, range: Range) -> Place? {
  proved require range.start <= range.end
  claim (result is not none) == @takes(range)
  claim if result is some(place) {
    place.typed == range
      and place.reworded is none
      and @favors_empty(place)
      and @range().holds(range)
      and if range.fits(@start, @sheet.text.bytes) { @has(place) }
  }

  proof mirrors_are_as_long(self)
  placing.place_of(range, @blanks, @sheet.mirrors, @active, @ruler())
}

// Decides where a caret belongs that has moved from a selection to what would be a key's place.
pub fn Form.place_on_arrival(self, place: Place, from: Range?) -> Place {
  spec caret = place.typed

  claim if @has_empty_blank_at(caret) and not (@active_holds(from) and @active_holds(caret)) {
    any blank in @blanks {
      @prefers(blank, caret)
        and if @is_nested_in_active(blank) { result == place } else { result.blank == blank }
    }
  } else {
    result == place
  }

  placing.on_arrival(place, from, @blanks, @active, @ruler())
}

// Where a key goes while typing carries on in a mirror of the active blank, even if an empty blank
// touches it. Returns none if there's no such mirror at the caret, or that blank is there itself.
pub fn Form.place_in_mirror(self, caret: Range) -> Place? {
  proved require caret.start <= caret.end
  claim if result is some(place) {
    place.typed == caret
      and place.mirror is not none
      and place.reworded is none
      and not @active_holds(caret)
      and @takes(caret)
      and if caret.fits(@start, @sheet.text.bytes) { @has(place) }
  }

  active = try @active_blank()
  ruler = @ruler()
  if ruler.span(active.cells).holds(caret) { return none }
  proof mirrors_are_as_long(self)
  placing.in_mirror_of(active, caret, @blanks, @sheet.mirrors, ruler)
}

pub fn Form.blanks_touch(self, caret: Range) -> Bool {
  claim result == @has_two_blanks_at(caret)

  placing.blanks_touch(caret, @blanks, @ruler())
}

// Makes the place's blank the active one. Literal text leaves that as it is.
pub fn Form.enter(edit self, place: Place) {
  if place.blank is some(blank) { @active = blank.number }
}

// The cell that the latest edit's text went in.
pub fn Form.written_cell(self) -> Size { @written.cell }

// Goes back to an earlier position in the tab order, whether or not it has a blank.
pub fn Form.return_to(edit self, active: Int) {
  claim @has_returned(old self, active)

  @active = active
}

// Takes in an edit that the document already has, and returns the edits that update the mirrors.
pub fn Form.write(edit self, place: Place, text: Str) -> List<Edit> {
  proved require @has(place)
  claim @start == old @start and @is_written(old self, place, text.bytes)
  claim turns(
    result,
    @start,
    replaced(old @sheet.text.bytes, @start, place.typed, text.bytes),
    @sheet.text.bytes,
  )
  claim if @blanks.is_empty() { result.is_empty() }

  // An edit costs the user no blank or link elsewhere, nor the mirror that they're typing in.
  claim @spares_the_rest(old self, place.range)
  claim if place.mirror is some(mirror) { @sheet.mirrors.has(mirror) }

  // Overwriting a blank removes every blank that's nested in it, and no other.
  claim if place.blank is some(owner) and place.range == (old self).scale().span(owner.cells) {
    @blanks == (old @blanks).filter(
      blank => not (owner.cells.first < blank.cells.first < owner.cells.end - 1)
    )
  }

  proof place_fits(self, place)
  ruler = @ruler()
  owner = place.blank?.cells else @all_cells()
  @enter(place)
  if place.reworded is none { @remove_overwritten(place.range, text, owner, ruler) }
  proof mirrors_need_blanks(self)
  proof if place.reworded is none { edit_spares_the_rest(self, old self, place, text.bytes) }
  prove if place.blank is some(blank) { @blanks.has(blank) }

  cell = place.reworded else @cell_for(place.range, owner, ruler)
  proof cut_has_text(self, cell, place.range, text)
  offset = max(place.range.start - ruler.cell(cell).start, 0)
  @written = Excerpt { cell, offset, size: text.size }
  cells = spliced(@sheet.cells, @start, place.range, cell, text)

  // If the user typed in a mirror, then so far the document has the edit there, and not in the
  // blank.
  shown = if place.mirror is some(mirror) {
    spliced(@sheet.cells, @start, place.typed, mirror.cell, text)
  } else {
    cells
  }

  @sheet.write(cells)
  edits_between(shown, @sheet.cells, @start)
}

// Takes in a change to the text that the latest edit put in, and returns the edits that update the
// mirrors.
pub fn Form.rewrite(edit self, text: Str) -> List<Edit> {
  spec before = old self

  claim @start == before.start and @is_rewritten(before) and @written_text() == text.bytes
  claim turns(
    result,
    @start,
    replaced(before.sheet.text.bytes, @start, before.written_span(), text.bytes),
    @sheet.text.bytes,
  )
  claim if @blanks.is_empty() { result.is_empty() }

  proof written_is_in_text(self)
  proof only_one_cell_is_cut(self)
  proof mirrors_need_blanks(self)
  if not text.is_empty() and @is_linked(@written.cell) {
    @sheet.unlink(List.filled_by(@sheet.cells.size, cell => cell == @written.cell))
  }

  shown = spliced(@sheet.cells, @start, @written_range(), @written.cell, text)
  @written.size = text.size
  @sheet.write(shown)
  edits_between(shown, @sheet.cells, @start)
}

pub fn Form.move_to(edit self, start: Start) { @start = start }

// Where the text that the latest edit put in is now.
pub fn Form.written_range(self) -> Range {
  claim result == @written_span()

  start = @ruler().cell(@written.cell).start + @written.offset
  Range { start, end: start + @written.size }
}

// Whether a caret is in this cell, edges included, and that's a cell of literal text.
pub fn Form.can_reword(self, cell: Size, caret: Range) -> Bool {
  claim result == @has_literal_text_at(cell, caret)

  cell < @sheet.cells.size
    and @is_literal(cell)
    and caret.is_empty()
    and @ruler().cell(cell).holds(caret)
}

// Whether a caret is right after the text that the latest edit put in, and that's literal text.
pub fn Form.ends_literal_text(self, caret: Range) -> Bool {
  claim result == (@wrote_literal_text() and caret == @after_written())
  claim if result { @has_literal_text_at(@written_cell(), caret) }

  @is_literal(@written.cell) and caret == Range.at(@written_range().end)
}

// Where the caret belongs after the latest edit, which was made at this place, and its follow-ups.
pub fn Form.caret(self, place: Place) -> Range {
  proved require if place.mirror is some(mirror) { @sheet.mirrors.has(mirror) }
  claim if place.mirror is none { result == @after_written() }

  caret = Range.at(@written_range().end)
  mirror = place.mirror else return caret
  in_mirror = caret.shifted(-@ruler().distance_to_source(mirror))

  // Where the mirror touches its blank or another copy, a key may go to that one's other end.
  if @place_in_mirror(in_mirror)?.range == caret { in_mirror } else { caret }
}

// Removes what an edit destroys: the blanks that it swallows, their links, and the mirrors that it
// cuts into. A blank that only loses one end survives.
fn Form.remove_overwritten(edit self, range: Range, text: Str, owner: Span, ruler: Ruler) {
  proved require ruler.scale() == @scale() and owner.first <= owner.end <= @sheet.cells.size
  claim @keeps_survivors(old self, range, text.bytes, owner) and @sheet.cells == old @sheet.cells

  spec blanks = @blanks
  is_gone = overwritten_cells(range, owner, @blanks, ruler)
  @blanks.retain(blank => not is_gone[blank.cells.first])
  if @exit is some(cell) and (is_gone[cell] or range.overlaps(ruler.cell(cell))) { @exit = none }

  var to_unlink = List.filled(@sheet.cells.size, false)
  for done, mirror in @sheet.mirrors {
    invariant to_unlink.size == @sheet.cells.size and every cell, is_marked in to_unlink {
      is_marked == any each in @sheet.mirrors[..done] {
        each.cell == cell and is_unlinked(each, range, text.bytes, owner, blanks, ruler.scale())
      }
    }

    // A template with no text neither adds to a styled copy nor takes from it.
    is_cut = range.overlaps(ruler.cell(mirror.cell))
      and (mirror.is_exact() or not is_empty_edit(range, text))
    if is_cut or is_gone[mirror.cell] or is_gone[mirror.source.first] {
      to_unlink[mirror.cell] = true
    }
  }

  @sheet.unlink(to_unlink)
}

// Marks the cells of the nested blanks that a range swallows. If it's all of the owner's text, that
// is everything nested there, even what's empty and at an edge.
fn overwritten_cells(range: Range, owner: Span, blanks: [Blank], ruler: Ruler) -> List<Bool> {
  proved require are_nested(blanks, ruler.scale().cell_count())
  proved require owner.first <= owner.end <= ruler.scale().cell_count()
  claim result.size == ruler.scale().cell_count()
  claim every cell, is_marked in result {
    is_marked == is_overwritten(cell, range, owner, blanks, ruler.scale())
  }

  if range == ruler.span(owner) {
    return List.filled_by(ruler.cell_count(), cell => owner.first < cell < owner.end - 1)
  }

  var is_gone = List.filled(ruler.cell_count(), false)
  for blank in blanks {
    if not owner.surrounds(blank.cells) or is_gone[blank.cells.first] { continue }
    nested = ruler.span(blank.cells)
    if range.holds(nested) and range.overlaps(nested) {
      for cell in blank.cells.first..blank.cells.end { is_gone[cell] = true }
    }
  }

  is_gone
}

// Finds the first cell that overlaps the range, or touches it if it's a caret, and is the owner's
// own, rather than part of something nested in it.
fn Form.cell_for(self, range: Range, owner: Span, ruler: Ruler) -> Size {
  spec scale = @scale()

  proved require ruler.scale() == scale and range.start <= range.end
  proved require owner == @all_cells() or any blank in @blanks { blank.cells == owner }
  proved require scale.span(owner).holds(range)
  proved require every blank in @blanks {
    nested = scale.span(blank.cells)
    not (owner.surrounds(blank.cells) and nested.holds(range) and nested.overlaps(range))
  }

  proved require every mirror in @sheet.mirrors {
    range.is_empty() or not range.overlaps(scale.cell(mirror.cell))
  }

  claim owner.has(result)
  claim every blank in @blanks {
    not (owner.surrounds(blank.cells) and blank.cells.has(result))
  }

  claim not fills(@sheet.mirrors, result) or range.overlaps(scale.cell(result))
  claim scale.edge(result) <= range.end and range.start <= scale.edge(result + 1)
  claim keeps_sides(scale, range, result)

  // A cell that only touches replaced text won't do, as an empty blank may lie between the two.
  least_end = if range.is_empty() { range.start } else { range.start + 1 }
  var cell = owner.first
  while ruler.cell(cell).end < least_end {
    invariant owner.has(cell) and (cell == owner.first or scale.edge(cell) < least_end)
    decreases owner.end - cell

    cell += 1
  }

  for done, blank in @blanks {
    invariant owner.has(cell)
      and scale.edge(cell) <= range.end
      and least_end <= scale.edge(cell + 1)
    invariant range.is_empty() or scale.edge(cell) < range.end
    invariant cell == owner.first
      or scale.edge(cell) < least_end
      or any each in @blanks[..done] { each.cells.end == cell }
    invariant every each in @blanks[..done] {
      not (owner.surrounds(each.cells) and each.cells.has(cell))
    }

    if owner.surrounds(blank.cells) and blank.cells.has(cell) { cell = blank.cells.end }
  }

  // A caret at a mirror's end finds that mirror first, but a key there isn't part of the copy. It
  // goes in the next cell, which is always a plain one.
  if @is_linked(cell) and not range.overlaps(ruler.cell(cell)) { cell + 1 } else { cell }
}

fn Form.is_literal(self, cell: Size) -> Bool {
  not @blanks.any(blank => blank.cells.has(cell)) and not @is_linked(cell)
}

fn Form.is_linked(self, cell: Size) -> Bool { @sheet.mirrors.any(mirror => mirror.cell == cell) }

// A blank or a mirror to highlight. Its cells give the order, which its range can't if it's empty.
data Mark { cells: Span, number: Int, is_mirror: Bool, style: Style? }

// Lists the blanks and mirrors in the order that they start.
pub fn Form.highlights(self, depth: Int, is_suspended: Bool) -> List<Highlight> {
  claim every each in result { each.depth == depth }
  claim result.size == @blanks.size + @sheet.mirrors.size
  claim @is_marked_by(result, depth, is_suspended)

  var marks = @blanks.map(blank => {
    Mark { cells: blank.cells, number: blank.number, is_mirror: false, style: none }
  })

  for mirror in @sheet.mirrors {
    cells = Span { first: mirror.cell, end: mirror.cell + 1 }
    marks.push(Mark { cells, number: mirror.number, is_mirror: true, style: mirror.style })
  }

  marks.sort_by(mark => mark.cells.first)
  ruler = @ruler()
  marks.map(mark => {
    Mark { cells, number, is_mirror, style } = mark
    state: State = if is_suspended {
      :suspended
    } else if number == @active {
      :active
    } else {
      :waiting
    }

    Highlight { range: ruler.span(cells), depth, number, is_mirror, state, style }
  })
}

fn Form.ruler(self) -> Ruler { Ruler(@sheet, @start) }

fn Form.all_cells(self) -> Span { Span { first: 0, end: @sheet.cells.size } }
