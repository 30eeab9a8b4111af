// An editor for the tests to drive. It has its own copy of the document, which only the user's
// edits and the session's updates change.
import snippet { Edit, Highlight, Part, Range, Session, Style, Template, Update }

pub data Editor {
  document: Text,
  selection: Range,
  session: Session = Session.new(),
  highlights: List<Highlight> = [],
  options: List<Text> = [],
  // What the latest call to `replace` changed, with its follow-ups.
  changes: List<Edit> = [],
  // Whether it reports the caret after every key.
  reports_keys: Bool = false,
}

// Inserts the template in an empty document, so that offsets count from its start.
pub fn snippet_at_0(notation: Str) -> Editor {
  var editor = Editor { document: "", selection: Range.at(0) }
  editor.insert(notation)
  editor
}

// Inserts it between two angle brackets, which stand for the rest of the document. The first of
// them makes every offset one higher.
pub fn snippet_at_1(notation: Str) -> Editor {
  var editor = Editor { document: "<>", selection: Range.at(1) }
  editor.insert(notation)
  editor
}

pub fn Editor.insert(edit self, notation: Str) {
  @carry_out(@session.insert(template_of(notation), @selection))
}

// Makes an edit wherever the caret is, as a paste, a spelling fix or a collaborator might.
pub fn Editor.replace(edit self, start: Int, end: Int, text: Str) {
  change = Edit { range: Range { start, end }, text }
  change.apply(edit @document)
  @selection = Range.at(start + text.size)
  update = @session.edited(change)
  @changes = [change] + update.edits
  @carry_out(update)
}

// Where an editor's own markers would have a selection after some edits. Inside text that's
// replaced, some editors keep their distance from its start, and others from its end.
pub fn marked(selection: Range, changes: [Edit], from_end: Bool) -> Range {
  var offsets = [selection.start, selection.end]
  for Edit { range, text } in changes {
    growth = text.size - (range.end - range.start)
    for edit offset in offsets {
      if offset > range.end or offset == range.end and (from_end or not range.is_empty()) {
        offset += growth
      } else if offset > range.start {
        wanted = if from_end { offset + growth } else { offset }
        offset = wanted.clamp(range.start, range.start + text.size)
      }
    }
  }

  Range { start: offsets[0], end: offsets[1] }
}

// Presses a key for each character.
pub fn Editor.type_in(edit self, text: Str) {
  for char in text.chars { @press(@selection.start, "{char}") }
}

pub fn Editor.backspace(edit self) { @press(@selection.end - 1, "") }

fn Editor.press(edit self, start: Int, text: Str) {
  @replace(start, @selection.end, text)
  if @reports_keys { @click(@selection.end) }
}

pub fn Editor.select(edit self, start: Int, end: Int) {
  @selection = Range { start, end }
  @carry_out(@session.moved(@selection))
}

pub fn Editor.click(edit self, offset: Int) { @select(offset, offset) }

pub fn Editor.choose(edit self, index: Int) { @carry_out(@session.choose(index)) }

pub fn Editor.tab(edit self) { @carry_out(@session.next()) }

pub fn Editor.shift_tab(edit self) { @carry_out(@session.previous()) }

// After every update, the document has to agree with the session, and each copy with its blank.
pub fn Editor.carry_out(edit self, update: Update) {
  for change in update.edits { change.apply(edit @document) }
  @selection = update.selection else @selection
  @highlights = update.highlights
  @options = update.options
  if @session.range() is some(range) { expect @session.text() == @text_in(range) }

  for mirror in @highlights.filter(each => each.is_mirror) {
    blanks = @highlights.filter(each => not each.is_mirror and each.depth == mirror.depth)
    blank = blanks.first_where(each => each.number == mirror.number) else panic("it has no blank")
    source = @text_in(blank.range)
    expect @text_in(mirror.range) == (mirror.style?.apply(source) else source)
  }
}

pub fn Editor.text_in(self, range: Range) -> Str { @document[range.start..range.end] }

pub fn Editor.active_number(self) -> Int? {
  @highlights.first_where(each => each.state == :active)?.number
}

// The document, with a bar at the caret or brackets around the selection.
pub fn Editor.screen(self) -> Text {
  selected = @text_in(@selection)
  shown = if selected.is_empty() { "|" } else { "[{selected}]" }
  "{@document[..@selection.start]}{shown}{@document[@selection.end..]}"
}

// The highlights and their texts, such as "*1=Ann *$1=Ann 2=". A star marks those that are active,
// and a tilde those that are suspended. A styled copy is shown as "$1:upper=ANN".
pub fn Editor.marks(self) -> Text {
  @highlights
    .map(each => {
      state = match each.state {
        :active => "*"
        :waiting => ""
        :suspended => "~"
      }

      kind = if each.is_mirror { "$" } else { "" }
      style = if each.style is some(its) { ":{its.name}" } else { "" }
      "{state}{kind}{each.number}{style}={@text_in(each.range)}"
    })
    .join(" ")
}

// Tabs to the end, so as to compare the exits too.
pub fn expect_alike(take left: Editor, take right: Editor) {
  loop {
    expect left.screen() == right.screen() and left.highlights == right.highlights
    if not left.session.is_active() { return }
    left.tab()
    right.tab()
  }
}

pub fn depth_of(editor: Editor) -> Int? { editor.highlights.last()?.depth }

// The innermost template's blanks and mirrors that hold a range.
pub fn innermost_at(editor: Editor, range: Range) -> List<Highlight> {
  editor.highlights.filter(each => takes_keys(each) and each.range.holds(range))
}

// A styled copy counts as the text around it.
pub fn takes_keys(highlight: Highlight) -> Bool {
  highlight.state != :suspended and highlight.style is none
}

// Reads a short notation, in which [1:text] is a blank, (1?a,b) is a choice, $1 is a mirror,
// <1 upper> is a styled copy and $0 is the exit.
pub fn template_of(notation: Str) -> Template {
  var at = 0
  Template(parts_of(notation.char_list(), edit at))
}

fn parts_of(chars: [Char], edit at: Int) -> List<Part> {
  var parts = List<Part>()
  while chars.get(at) is some(char) {
    at += 1
    match char {
      ']' => break
      '[' => {
        number = Int(chars[at]) - '0'
        at += 2
        parts.push(:blank(number, parts_of(chars, edit at)))
      }
      '(' if chars.get(at + 1) == '?' => {
        end = at + (chars[at..].find(')') else panic("a choice has no end"))
        options = Text.from_chars(chars[at + 2..end]).split(',').map(option => copy option)
        parts.push(:choice(Int(chars[at]) - '0', options))
        at = end + 1
      }
      '<' if chars.get(at + 1) == ' ' => {
        end = at + (chars[at..].find('>') else panic("a styled copy has no end"))
        style = Style.from_name(Text.from_chars(chars[at + 2..end])) else panic("no such style")
        parts.push(:styled(Int(chars[at]) - '0', style))
        at = end + 1
      }
      '$' => {
        number = Int(chars[at]) - '0'
        at += 1
        parts.push(if number == 0 { :exit } else { :mirror(number) })
      }
      else => parts.push(:text("{char}"))
    }
  }

  parts
}
