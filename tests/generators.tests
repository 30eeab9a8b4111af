// Makes random sessions. The templates are small and full of empty and touching blanks, since
// that's where the rules meet.
import random { Rng }
import snippet { Part, Range, Style, Template }
import ./editor { Editor }
import ./model { Model }

// Some styles drop the hyphen, and the dotless i is shorter in upper case.
const texts: List<Text> = ["", "", "a", "b", "é", "xy", "🙂z", "-", "ıB"]

// Nested mirrors multiply the text, and the model is slow.
pub const largest_document = 150

// The editor after each step of a random session, whenever a template is running.
pub fn some_editors(step_count: Int, edit rng: Rng) -> List<Editor> {
  var editor = Editor { document: "<>", selection: Range.at(0) }, model = Model("<>")
  var editors = List<Editor>()
  for _ in 0..step_count {
    take_step(edit editor, edit model, edit rng)
    if editor.document.size > largest_document { break }
    if editor.session.is_active() { editors.push(editor) }
  }

  editors
}

// Makes one random call of both the editor and the model.
pub fn take_step(edit editor: Editor, edit model: Model, edit rng: Rng) {
  // After an edit elsewhere, an editor often reports its own selection.
  if rng.choice(model.before_fix?.selections else []) is some(own) and rng.below(2) == 0 {
    if own.start <= own.end and [own.start, own.end].all(at => editor.document.is_boundary(at)) {
      editor.select(own.start, own.end)
      model.select(own)
    }
  }

  range = some_range(editor, edit rng)
  match if editor.session.is_active() { rng.below(40) } else { 0 } {
    0..=4 => {
      parts = some_parts(edit rng)
      editor.carry_out(editor.session.insert(Template(parts), range))
      model.insert(parts, range)
    }
    5..=9 => {
      editor.select(range.start, range.end)
      model.select(range)
    }
    10..=13 => {
      editor.tab()
      model.next()
    }
    14..=15 => {
      editor.shift_tab()
      model.previous()
    }
    16 => {
      editor.carry_out(editor.session.cancel())
      model.cancel()
    }
    17..=24 if not editor.options.is_empty() => {
      index = rng.below(editor.options.size)
      editor.choose(index)
      model.choose(index)
    }
    else => {
      text = some_text(edit rng)
      editor.replace(range.start, range.end, text)
      model.replace(range, text, editor.changes)
    }
  }
}

// The selection, a highlight, a caret, or any other range, mostly within the snippet.
pub fn some_range(editor: Editor, edit rng: Rng) -> Range {
  kind = rng.below(10)
  if kind < 2 { return editor.selection }
  if kind < 4 and rng.choice(editor.highlights) is some(highlight) { return highlight.range }

  var area = Range { start: 0, end: editor.document.size }
  if rng.below(10) > 0 { area = editor.session.range() else area }
  some_range_in(area, editor.document, if kind < 7 { 0 } else { 6 }, edit rng)
}

pub fn some_range_in(area: Range, document: Str, most_chars: Int, edit rng: Rng) -> Range {
  var offsets = List<Int>()
  for offset in area.start..=area.end {
    if document.is_boundary(offset) { offsets.push(offset) }
  }

  first = rng.below(offsets.size)
  length = rng.below(min(offsets.size - first, most_chars + 1))
  Range { start: offsets[first], end: offsets[first + length] }
}

pub fn some_parts(edit rng: Rng) -> List<Part> {
  loop {
    var numbers: List<Int> = [1, 2, 3, 5]
    rng.shuffle(edit numbers)
    parts = parts_from(edit numbers, 7, edit rng)
    _ = Template(parts) catch _ { continue }
    if parts.size > 1 or rng.below(10) == 0 { return parts }
  }
}

fn parts_from(edit numbers: List<Int>, most: Int, edit rng: Rng) -> List<Part> {
  var parts = List<Part>()
  for _ in 0..rng.below(most + 1) {
    kind = rng.below(19)
    if kind < 6 and numbers.pop() is some(number) {
      if kind == 0 {
        parts.push(:choice(number, [some_text(edit rng), some_text(edit rng)]))
      } else {
        parts.push(:blank(number, parts_from(edit numbers, 3, edit rng)))
      }
    } else if 6 <= kind < 11 {
      parts.push(:mirror(1 + rng.below(3)))
    } else if kind >= 16 {
      parts.push(:styled(1 + rng.below(3), Style.all[rng.below(Style.all.size)]))
    } else {
      parts.push(if kind == 11 { :exit } else { :text(some_text(edit rng)) })
    }
  }

  parts
}

pub fn some_text(edit rng: Rng) -> Text { texts[rng.below(texts.size)] }
