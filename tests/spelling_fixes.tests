// After an edit elsewhere, an editor may report its own selection, and the user keeps their place.
import random
import snippet { Range }
import ./editor { Editor, marked, snippet_at_0, snippet_at_1 }
import ./generators { some_editors, some_range_in }

// Corrects some text, and then reports the editor's own caret.
fn Editor.fix_and_report(edit self, start: Int, end: Int, text: Str, caret: Int) {
  @replace(start, end, text)
  for _ in 0..each(1, 2) { @click(caret) }
}

fn typed_in(notation: Str, keys: Str) -> Editor {
  var editor = snippet_at_0(notation)
  editor.reports_keys = each(false, true)
  editor.type_in(keys)
  editor
}

test "after a spelling fix in a blank, the rest of the word goes there too" {
  var editor = typed_in("[1:Ann][2:]. Bye $1", "bo")
  editor.fix_and_report(0, 1, "B", caret: 2)
  editor.type_in("b")
  expect editor.document == "Bob. Bye Bob"
}

test "after a fix in the literal text, the rest of the word goes in the active blank" {
  var editor = typed_in("Helo [1:Ann][2:]. Bye $1", "Bo")
  editor.fix_and_report(0, 4, "Hello", caret: 8)
  editor.type_in("b")
  expect editor.document == "Hello Bob. Bye Bob"
}

test "the blank that was active before a fix is active again" {
  var editor = typed_in("[1:Ann][2:]. Bye $1", "bo")
  editor.tab()
  editor.fix_and_report(0, 1, "B", caret: 2)
  expect editor.marks() == "1=Bo *2= $1=Bo"
  editor.type_in(" Lee")
  expect editor.document == "Bo Lee. Bye Bo"
}

test "a rewording carries on after a fix" {
  var editor = typed_in("Hi [1:Ann]. Bye $1", "")
  editor.select(8, 12)
  editor.type_in("ci")
  editor.fix_and_report(8, 9, "C", caret: 10)
  editor.type_in("ao ")
  expect editor.document == "Hi Ann. Ciao Ann"
}

test "typing in a mirror carries on after a fix, whether that's there or in its blank" {
  var editor = typed_in("[1:Ann], bye $1[2:].", "")
  editor.select(9, 12)
  editor.type_in("oe")
  (start, text, caret) = each((0, "Zo", 12), (8, "Zo", 12), (0, "O", 10), (8, "O", 10))
  editor.fix_and_report(start, start + 1, text, caret)
  editor.type_in("y")
  expect editor.screen() == "{text}ey, bye {text}ey|."
}

test "a caret inside a copy that a fix rewrites keeps its place, on either side of the change" {
  (start, caret) = each((0, 10), (3, 9))
  var editor = snippet_at_0("[1:a[2:bc]d] $1")
  editor.tab()
  editor.click(8)
  editor.fix_and_report(start, start + 1, "xy", caret)
  expect editor.marks().contains("*2=bc")
}

test "after a fix, a selection keeps its place, and so does a caret outside the snippet" {
  var editor = snippet_at_1("[1:a] $1 [2:bc][3:]")
  editor.tab()
  (start, end) = each((5, 7), (8, 8))
  editor.select(start, end)
  editor.replace(1, 2, "xy")
  editor.select(start + 2, end + 2)
  expect editor.marks() == "1=xy $1=xy *2=bc 3="
}

// Blank 2 was active at 2, and then the editor corrected blank 1.
fn after_fix() -> Editor {
  var editor = snippet_at_0("(1?bo,Bo)[2:], [3:x]")
  editor.tab()
  editor.replace(0, 1, "B")
  editor
}

test "a call that changes nothing may come between the fix and the report" {
  var editor = after_fix()
  editor.click(1)
  editor.replace(0, 0, "")
  expect editor.session.choose(2) fails :no_such_option(2)
  editor.click(2)
  expect editor.marks() == "1=Bo *2= 3=x"
}

test "a report is an ordinary move if another call has changed something since the fix" {
  var editor = after_fix()
  match each(0..4) {
    0 => editor.click(0)
    1 => editor.shift_tab()
    2 => editor.choose(1)
    else => editor.replace(0, 1, "B")
  }

  editor.click(2)
  expect editor.marks() == "*1=Bo 2= 3=x"
}

test "a report is an ordinary move if the fix touched the selection" {
  var editor = snippet_at_0("[2:a][1:b] c")
  editor.select(1, 4)
  editor.replace(0, 1, "A")
  editor.select(1, 4)
  expect editor.marks() == "*2=A 1=b"
}

test "a report is an ordinary move if the fix removed the active blank" {
  var editor = snippet_at_0("[1:a] - x[2:b]")
  editor.replace(4, 5, "y")
  editor.fix_and_report(0, 2, "", caret: 3)
  editor.type_in("z")
  expect editor.marks() == "*2=zb"
}

test "a report is an ordinary move if the fix finished the active blank's template" {
  var editor = snippet_at_0("[2:a] [1:][3:]")
  editor.insert("[1:b]")
  editor.click(3)
  editor.fix_and_report(0, 1, "A", caret: 3)
  expect editor.marks() == "2=A 1=b *3="
}

test "a fix in a nested template allows for the outer one's mirrors" {
  var editor = snippet_at_0("$1 [1:]")
  editor.insert("[1:ab][2:]")
  editor.tab()
  editor.fix_and_report(3, 4, "xy", caret: 7)
  expect editor.marks() == "~$1=xyb ~1=xyb 1=xyb *2="
}

test "where a fix fills an empty copy at the caret, a rewording carries on from its own side" {
  (caret, document) = each((5, "A Hi !A."), (6, "A! Hi A!."))
  var editor = snippet_at_0("[1:] Bye $1.")
  editor.replace(1, 5, "Hi ")
  editor.fix_and_report(0, 0, "A", caret)
  editor.type_in("!")
  expect editor.document == document
}

test "where a fix in a mirror adds text at the caret, a rewording carries on from its own side" {
  (caret, document) = each((3, "xa !xa"), (4, "x!a x!a"))
  var editor = snippet_at_0("$1 -[1:[2:a]]")
  editor.replace(2, 3, "")
  editor.fix_and_report(0, 0, "x", caret)
  editor.type_in("!")
  expect editor.document == document
}

test "if no blank was active before a fix, none is after it, and Tab goes on from where it was" {
  var editor = snippet_at_0("[1:a], [2:b], [3:c]")
  editor.tab()
  editor.replace(2, 5, "")
  editor.fix_and_report(0, 1, "A", caret: 2)
  expect editor.document == "A, c" and editor.marks() == "1=A 3=c"
  editor.tab()
  expect editor.screen() == "A, [c]"
}

test "a choice isn't a spelling fix, so a move back doesn't resume the rewording" {
  var editor = snippet_at_0("(1?Hi,Hello) [2:Ann]. Bye $2")
  editor.select(8, 12)
  editor.type_in("ci")
  editor.choose(1)
  editor.click(13)
  editor.type_in("a")
  expect editor.document == "Hello aAnn. ciaAnn"
}

test "a fix elsewhere and its reversal leave the user's place as it was" (seed: u64) {
  var rng = random.new(seed)
  for editor in some_editors(15, edit rng) {
    var plain = copy editor
    if rng.below(2) == 0 { plain.type_in("x") } else { plain.tab() }
    whole = plain.session.range() else continue
    var fixed = copy plain
    added_at = some_range_in(whole, plain.document, 0, edit rng)
    from_end = rng.below(2) == 0
    end = fixed.try_edit_elsewhere(added_at, "é", from_end) else continue
    var is_ambiguous = false
    for done, change in fixed.changes {
      own = marked(plain.selection, fixed.changes[..done], from_end)
      if own.is_empty() and change.range == own { is_ambiguous = true }
    }

    _ = fixed.try_edit_elsewhere(Range { start: end - "é".size, end }, "", from_end) else continue
    if fixed.screen() != plain.screen() { continue }

    expect fixed.highlights == plain.highlights

    // If a follow-up added text right at the caret, the editor may have carried it past that.
    if is_ambiguous { continue }
    fixed.type_in("!")
    plain.type_in("!")
    expect fixed.screen() == plain.screen() and fixed.highlights == plain.highlights
  }
}

// Makes an edit, reports the editor's own selection, and returns where the new text ends. Returns
// none unless the edit was away from that selection, and cost no blank, link or template.
fn Editor.try_edit_elsewhere(edit self, range: Range, text: Str, from_end: Bool) -> Int? {
  before = copy self
  if range.start <= @selection.end and @selection.start <= range.end { return none }
  @replace(range.start, range.end, text)
  end = @selection.end
  own = marked(before.selection, @changes, from_end)
  if @highlights.size != before.highlights.size or own == @selection { return none }
  if not (@document.is_boundary(own.start) and @document.is_boundary(own.end)) { return none }
  @select(own.start, own.end)
  end
}
