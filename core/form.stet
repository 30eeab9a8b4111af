// One template that's being filled in. Every range here is in the document's offsets.
import ./edits { Range }
import ./ruler { Ruler }
import ./sheet { Sheet, Span }
import ./template { Blank, Template }

// Typing goes to the active blank, and Tab can reach those that are waiting.
pub type State = active | waiting

// A range for the editor to mark. A mirror has the number and the state of its blank.
pub data Highlight { range: Range, number: Int, is_mirror: Bool, state: State }

pub type Form {
  start: Int,
  sheet: Sheet,
  blanks: List<Blank>,
  exit: Size?,
  // The position in the tab order, which is 0 before the first blank.
  active: Int = 0,
}

pub fn Form.new(template: Template, start: Int) -> Form {
  Form { start, sheet: template.sheet, blanks: template.blanks, exit: template.exit }
}

pub fn Form.text(self) -> Text { @sheet.text() }

pub fn Form.range(self) -> Range { @ruler().span(@all_cells()) }

// Activates the blank with the next higher number, and returns its range.
pub fn Form.next(edit self) -> Range? {
  blank = try @blanks.filter(blank => blank.number > @active).min_by(blank => blank.number)
  @active = blank.number
  @ruler().span(blank.cells)
}

// Activates the blank with the next lower number, and returns its range.
pub fn Form.previous(edit self) -> Range? {
  blank = try @blanks.filter(blank => blank.number < @active).max_by(blank => blank.number)
  @active = blank.number
  @ruler().span(blank.cells)
}

pub fn Form.exit_range(self) -> Range {
  if @exit is some(cell) { @ruler().cell(cell) } else { Range.at(@range().end) }
}

// Lists the blanks and mirrors in the order that they start.
pub fn Form.highlights(self) -> List<Highlight> {
  ruler = @ruler()
  var found = List<(Size, Highlight)>()
  for Blank { number, cells, .. } in @blanks {
    range = ruler.span(cells)
    found.push((cells.first, Highlight { range, number, is_mirror: false, state: @state(number) }))
  }

  for mirror in @sheet.mirrors {
    range = ruler.cell(mirror.cell)
    number = mirror.number
    found.push((mirror.cell, Highlight { range, number, is_mirror: true, state: @state(number) }))
  }

  found.sort_by(((cell, _)) => cell)
  found.map(((_, highlight)) => highlight)
}

fn Form.state(self, number: Int) -> State {
  if number == @active { :active } else { :waiting }
}

fn Form.ruler(self) -> Ruler { Ruler(@sheet.cells, @start) }

fn Form.all_cells(self) -> Span { Span { first: 0, end: @sheet.cells.size } }
