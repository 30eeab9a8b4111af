// Drives the package and the model through the same random sessions.
import random
import snippet { Highlight, Range, Template }
import ./editor { Editor, marked }
import ./generators {
  largest_document, some_editors, some_parts, some_range, some_range_in, some_text, take_step,
}
import ./model { Model }

test "a session agrees with the model" (seed: u64) { run_session(seed) }

fn run_session(seed: u64) {
  var rng = random.new(seed)
  var editor = Editor { document: "<>", selection: Range.at(0) }, model = Model("<>")
  for _ in 0..25 {
    take_step(edit editor, edit model, edit rng)
    expect editor.document == model.document().utf8_lossy()
    expect editor.selection == model.selection
    expect editor.highlights == model.highlights()
    expect editor.options == model.options()
    expect editor.session.is_active() == not editor.highlights.is_empty()
    if editor.document.size > largest_document { return }
  }
}

test "in a blank or a mirror, the next key carries on from the last edit" (seed: u64) {
  var rng = random.new(seed)
  for editor in some_editors(10, edit rng) {
    for highlight in editor.highlights.filter(takes_keys) {
      range = some_range_in(highlight.range, editor.document, 6, edit rng)
      text = some_text(edit rng)
      if range.is_empty() and text.is_empty() { continue }

      var one_by_one = copy editor, together = copy editor
      one_by_one.replace(range.start, range.end, text)
      var reported = copy one_by_one
      reported.click(reported.selection.end)
      reported.type_in("!")
      one_by_one.type_in("!")
      together.replace(range.start, range.end, "{text}!")
      expect one_by_one.document == together.document
      expect reported.document == together.document
    }
  }
}

test "in the literal text, a key carries on from the last edit, whether or not it's reported" (
  seed: u64,
) {
  var rng = random.new(seed)
  for editor in some_editors(10, edit rng) {
    whole = editor.session.range() else never
    for _ in 0..5 {
      range = some_range_in(whole, editor.document, 3, edit rng)
      text = some_text(edit rng)
      if range.is_empty() and text.is_empty() { continue }
      if not innermost_at(editor, range).is_empty() { continue }

      var one_by_one = copy editor, together = copy editor
      one_by_one.replace(range.start, range.end, text)
      if depth_of(one_by_one) != depth_of(editor) { continue }

      // Two blanks that touch get the key instead. The model tells those from nested ones.
      if innermost_at(one_by_one, one_by_one.selection).count(each => not each.is_mirror) > 1 {
        continue
      }

      for key in ["!", "é"] {
        if rng.below(2) == 0 { one_by_one.click(one_by_one.selection.end) }
        one_by_one.type_in(key)
      }

      together.replace(range.start, range.end, "{text}!é")
      expect_alike(one_by_one, together)
    }
  }
}

test "in the literal text, a template and the keys around it go where a paste would" (seed: u64) {
  var rng = random.new(seed)
  for editor in some_editors(15, edit rng) {
    range = some_range_in(editor.session.range() else never, editor.document, 3, edit rng)
    if range.is_empty() or not innermost_at(editor, range).is_empty() { continue }

    var pasted = copy editor, inserted = copy editor
    text = some_text(edit rng)
    inserted.replace(range.start, range.end, text)
    if depth_of(inserted) != depth_of(editor) { continue }
    if innermost_at(inserted, inserted.selection).count(each => not each.is_mirror) > 1 { continue }

    // The template finishes at once, by Tab, or by losing its blank.
    way = rng.below(3)
    inserted.insert(["a.", "[1:a].", "([1:])"][way])
    if way == 1 { inserted.tab() }
    if way == 2 {
      inserted.replace(inserted.selection.end - 1, inserted.selection.end + 1, "a.")
    }

    inserted.type_in("!é")
    pasted.replace(range.start, range.end, "{text}a.!é")
    expect_alike(inserted, pasted)
  }
}

test "what's typed inside a styled copy stays as typed, and its blank as it was" (seed: u64) {
  var rng = random.new(seed)
  for editor in some_editors(25, edit rng) {
    for styled in editor.highlights.filter(each => each.style is not none) {
      range = some_range_in(styled.range, editor.document, 2, edit rng)
      if not range.overlaps(styled.range) { continue }

      var typed = copy editor
      typed.replace(range.start, range.end, "q_Ü")
      var added = Range { start: typed.selection.end - "q_Ü".size, end: typed.selection.end }
      expect typed.text_in(added) == "q_Ü"

      // If an empty template was waiting there, its own copies have gained the text too.
      for nested in typed.highlights.filter(each => each.depth > styled.depth) {
        added.start = min(added.start, nested.range.start)
        added.end = max(added.end, nested.range.end)
      }

      expect typed.document[..added.start].ends_with(
        editor.document[styled.range.start..range.start]
      )
      expect typed.document[added.end..].starts_with(editor.document[range.end..styled.range.end])
      expect typed.source_of(styled) == editor.source_of(styled)
    }
  }
}

test "reporting the selection that a call gave, or reporting it twice, changes nothing" (
  seed: u64,
) {
  var rng = random.new(seed)
  for editor in some_editors(15, edit rng) {
    range = some_range(editor, edit rng)
    for call in 0..4 {
      var plain = copy editor
      match call {
        0 => plain.tab()
        1 => plain.carry_out(plain.session.insert(Template(some_parts(edit rng)), range))
        2 => plain.replace(range.start, range.end, "x")
        else => plain.select(range.start, range.end)
      }

      var reported = copy plain
      reported.select(plain.selection.start, plain.selection.end)
      expect reported.highlights == plain.highlights
      reported.type_in("!")
      plain.type_in("!")
      expect_alike(reported, plain)
    }
  }
}

test "an edit in a mirror leaves the caret there, and what's added at it carries on" (seed: u64) {
  var rng = random.new(seed)
  for editor in some_editors(15, edit rng) {
    for mirror in editor.highlights.filter(each => each.is_mirror and takes_keys(each)) {
      range = some_range_in(mirror.range, editor.document, 3, edit rng)
      text = some_text(edit rng)
      if not range.overlaps(mirror.range) or range.is_empty() and text.is_empty() { continue }
      if innermost_at(editor, range).any(each => not each.is_mirror) { continue }

      var edited = copy editor, together = copy editor
      edited.replace(range.start, range.end, text)
      copies = edited.highlights.filter(each => takes_keys(each) and each.number == mirror.number)
      if not copies.any(each => each.is_mirror and edited.touches_a_copy(each)) {
        expect copies.any(each => each.is_mirror and each.range.holds(edited.selection))
      }

      if rng.below(2) == 0 { edited.type_in("!é") } else { edited.insert("![1:é]") }
      together.replace(range.start, range.end, "{text}!é")
      expect edited.document == together.document
    }
  }
}

test "a fix elsewhere and its reversal leave the user's place as it was" (seed: u64) {
  var rng = random.new(seed)
  for editor in some_editors(15, edit rng) {
    var plain = copy editor
    if rng.below(2) == 0 { plain.type_in("x") } else { plain.tab() }
    whole = plain.session.range() else continue
    var fixed = copy plain
    added_at = some_range_in(whole, plain.document, 0, edit rng)
    from_end = rng.below(2) == 0
    end = fixed.try_edit_elsewhere(added_at, "é", from_end) else continue
    var is_ambiguous = false
    for done, change in fixed.changes {
      own = marked(plain.selection, fixed.changes[..done], from_end)
      if own.is_empty() and change.range == own { is_ambiguous = true }
    }

    _ = fixed.try_edit_elsewhere(Range { start: end - "é".size, end }, "", from_end) else continue
    if fixed.screen() != plain.screen() { continue }

    expect fixed.highlights == plain.highlights

    // If a follow-up added text right at the caret, the editor may have carried it past that.
    if is_ambiguous { continue }
    fixed.type_in("!")
    plain.type_in("!")
    expect fixed.screen() == plain.screen() and fixed.highlights == plain.highlights
  }
}

// Makes an edit, reports the editor's own selection, and returns where the new text ends. Returns
// none unless the edit was away from that selection, and cost no blank, link or template.
fn Editor.try_edit_elsewhere(edit self, range: Range, text: Str, from_end: Bool) -> Int? {
  before = copy self
  if range.start <= @selection.end and @selection.start <= range.end { return none }
  @replace(range.start, range.end, text)
  end = @selection.end
  own = marked(before.selection, @changes, from_end)
  if @highlights.size != before.highlights.size or own == @selection { return none }
  if not (@document.is_boundary(own.start) and @document.is_boundary(own.end)) { return none }
  @select(own.start, own.end)
  end
}

// Whether a mirror touches its own blank, or another mirror.
fn Editor.touches_a_copy(self, mirror: Highlight) -> Bool {
  [mirror.range.start, mirror.range.end].any(edge => {
    there = innermost_at(self, Range.at(edge))
    there.count(each => each.is_mirror or each.number == mirror.number) > 1
  })
}

fn Editor.source_of(self, styled: Highlight) -> Text? {
  blank = try @highlights.first_where(each => {
    not each.is_mirror and (each.depth, each.number) == (styled.depth, styled.number)
  })

  @text_in(blank.range)
}

// Tabs to the end, so as to compare the exits too.
fn expect_alike(take left: Editor, take right: Editor) {
  loop {
    expect left.screen() == right.screen() and left.highlights == right.highlights
    if not left.session.is_active() { return }
    left.tab()
    right.tab()
  }
}

fn depth_of(editor: Editor) -> Int? { editor.highlights.last()?.depth }

// The innermost template's blanks and mirrors that hold a range.
fn innermost_at(editor: Editor, range: Range) -> List<Highlight> {
  editor.highlights.filter(each => takes_keys(each) and each.range.holds(range))
}

// A styled copy counts as the text around it.
fn takes_keys(highlight: Highlight) -> Bool {
  highlight.state != :suspended and highlight.style is none
}
