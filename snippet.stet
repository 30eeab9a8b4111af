// Runs the editing session after a template is inserted: ordered blanks, linked copies, choices,
// and further templates nested inside a blank.
//
// Keep a Session beside each document. Tell it about the user's edits and caret moves, and carry
// out the Update that each call returns. Offsets count UTF-8 bytes from the document's start.

pub module

import ./core/edits
import ./core/form { Form }
import ./core/template

pub type Part = template.Part
pub type Template = template.Template
pub type TemplateError = template.TemplateError
pub type Range = edits.Range
pub type Edit = edits.Edit
pub type Highlight = form.Highlight
pub type State = form.State

// What the editor should do after a call.
pub data Update {
  // Make these one after another, since each one's range allows for those before it. The session
  // already knows about them, so don't report them back.
  edits: List<Edit>,
  // What to select once they're made, or none to leave the selection alone.
  selection: Range?,
  // These replace all earlier highlights. There are none once the session has ended.
  highlights: List<Highlight>,
  // The options to offer if the active blank is a choice. Pass the index of one to choose.
  options: List<Text>,
}

// A call that's refused changes nothing.
pub type Refusal = impossible_range(Range) | splits_character(Int) | no_such_option(Int)

Refusal is Shown {
  fn text(self) -> Text {
    match self {
      :impossible_range(range) => "no document has a range from {range.start} to {range.end}"
      :splits_character(offset) => "offset {offset} is inside a character: count UTF-8 bytes"
      :no_such_option(index) => "there's no option at index {index} to choose"
    }
  }
}

pub type Session { form: Form? }

// The session is idle until a template is inserted, and again once that's finished.
pub fn Session.new() -> Session { Session { form: none } }

pub fn Session.is_active(self) -> Bool { @form is not none }

// Where the snippet is, or none if the session is idle.
pub fn Session.range(self) -> Range? { @form?.range() }

// What the document should have in that range.
pub fn Session.text(self) -> Text? { @form?.text() }

// Replaces a range with a template, and selects its first blank. The insertion itself is the first
// of the edits that are returned.
pub fn Session.insert(edit self, template: Template, range: Range) -> Update fails Refusal {
  @check(range)
  @form = Form(template, range.start)
  selection = @advance()
  @update([Edit { range, text: template.text() }], selection)
}

// Reports an edit that the user has just made, whose range is in the document as it was before.
// An edit outside the snippet ends the session.
pub fn Session.edited(edit self, change: Edit) -> Update fails Refusal {
  @check(change.range)
  if change.range.is_empty() and change.text.is_empty() { return @update([], none) }
  edit current = @form else return @update([], none)
  place = current.place_of(change.range) else return @cancel()
  follow_ups = current.write(place, change.text)
  caret = current.caret(place)
  if not current.has_blanks() { @form = none }
  @update(follow_ups, caret)
}

// Reports that the caret or the selection has moved. If it's now in a blank or a mirror, that blank
// becomes the active one. Only an edit ends the session, so the user can look elsewhere and return.
pub fn Session.moved(edit self, selection: Range) -> Update fails Refusal {
  @check(selection)
  if edit @form is some(current) and current.place_of(selection) is some(place) {
    current.enter(place)
  }

  @update([], none)
}

// Selects the next blank, as Tab does. After the last one, it finishes the template and puts the
// caret at its exit.
pub fn Session.next(edit self) -> Update {
  selection = @advance()
  @update([], selection)
}

// Selects the previous blank, as Shift-Tab does. At the first one, it does nothing.
pub fn Session.previous(edit self) -> Update {
  selection = if edit @form is some(current) { current.previous() } else { none }
  @update([], selection)
}

// Replaces the active choice's text with one of its options. The choice stays active, and the
// replacement is the first of the edits that are returned.
pub fn Session.choose(edit self, index: Int) -> Update fails Refusal {
  current = @form else fail :no_such_option(index)
  blank = current.active_blank() else fail :no_such_option(index)
  text = blank.options.get(index) else fail :no_such_option(index)
  change = Edit { range: current.range_of(blank), text }
  var update = @edited(change)
  update.edits.insert(0, change)
  update
}

// Ends the session and leaves the text as it is, as Escape does.
pub fn Session.cancel(edit self) -> Update {
  @form = none
  @update([], none)
}

fn Session.advance(edit self) -> Range? {
  edit current = try @form
  if current.next() is some(blank) { return blank }
  exit = current.exit_range()
  @form = none
  exit
}

fn Session.check(self, range: Range) fails Refusal {
  if range.start < 0 or range.end < range.start or Size.of(range.end) is none {
    fail :impossible_range(range)
  }

  current = @form else return
  text = current.text()
  start = current.range().start
  for offset in [range.start, range.end] {
    if 0 < offset - start < text.size and not text.is_boundary(offset - start) {
      fail :splits_character(offset)
    }
  }
}

fn Session.update(self, take edits: List<Edit>, selection: Range?) -> Update {
  options = @form?.active_blank()?.options else []
  Update { edits, selection, highlights: @form?.highlights() else [], options }
}
