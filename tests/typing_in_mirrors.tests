// An edit in a mirror goes to its blank, and typing carries on in that mirror.
import random
import snippet { Highlight, Range }
import ./editor { Editor, innermost_at, snippet_at_0, snippet_at_1, takes_keys }
import ./generators { some_editors, some_range_in, some_text }

test "typing in a mirror changes its blank and the other copies, and the caret stays there" {
  var editor = snippet_at_1("[1:a] [2:div] $2 $2")
  editor.replace(8, 8, "x")
  editor.type_in("y")
  expect editor.screen() == "<a dxyiv dxy|iv dxyiv>"
  expect editor.marks() == "1=a *2=dxyiv *$2=dxyiv *$2=dxyiv"
}

test "where a mirror and a blank touch, the active one gets the text" {
  var editor = snippet_at_1("[1:a] $1[2:b]")
  editor.replace(4, 4, "x")
  expect editor.marks() == "*1=ax *$1=ax 2=b"
  editor.tab()
  editor.replace(6, 6, "y")
  expect editor.marks() == "1=ax $1=ax *2=yb"
}

test "where a mirror and a blank touch and neither is active, the blank gets the text" {
  var editor = snippet_at_1("[1:] [2:a] $2[3:b]")
  editor.replace(5, 5, "x")
  expect editor.marks() == "1= 2=a $2=a *3=xb"
}

test "overwriting a mirror overwrites its blank's default" {
  var editor = snippet_at_1("[1:a[2:b]] $1")
  editor.replace(4, 6, "x")
  expect editor.screen() == "<x x|>" and editor.marks() == "*1=x *$1=x"
}

test "typing in a mirror can reach a blank nested in its source" {
  var editor = snippet_at_1("[1:$2-[2:ab]] $1")
  editor.replace(11, 12, "")
  editor.type_in("xy")
  expect editor.screen() == "<axy-axy axy-axy|>"
}

test "where two mirrors touch and neither is active, the left one gets the text" {
  var editor = snippet_at_1("[1:] [2:a] [3:b] $3$2")
  editor.replace(7, 7, "x")
  expect editor.marks() == "1= 2=a *3=bx *$3=bx $2=a"
}

test "keys stay in order in a mirror that touches its own blank" {
  var editor = snippet_at_1("$1[1:ab]")
  editor.select(1, 3)
  editor.type_in("hello")
  expect editor.document == "<hellohello>"
}

test "a key takes the place of the one just deleted, in a mirror that touches another copy" {
  (notation, caret, document) = each(("[1:ab]$1", 4, "<xbxb>"), ("[1:ab] $1$1", 7, "<xb xbxb>"))
  var editor = snippet_at_1(notation)
  editor.click(caret)
  editor.backspace()
  editor.type_in("x")
  expect editor.document == document
}

test "a word that's begun in a mirror stays there, though an empty blank touches it" {
  var editor = snippet_at_0("[1:Ann], bye $1[2:].")
  editor.select(9, 12)
  editor.type_in("Bo")
  expect editor.screen() == "Bo, bye Bo|." and editor.marks() == "*1=Bo *$1=Bo 2="
}

test "typing carries on in a mirror after a deletion at either end, or further in" {
  (start, screen) = each((4, "xbc x|bc"), (5, "axc ax|c"), (6, "abx abx|"))
  var editor = snippet_at_0("[1:abc] [2:]$1[3:]")
  editor.replace(start, start + 1, "")
  editor.type_in("x")
  expect editor.screen() == screen
}

test "Backspace stays in a mirror that an empty blank touches" {
  var editor = snippet_at_0("Dear [1:Ann], bye $1[2:].")
  editor.reports_keys = each(false, true)
  editor.click(17)
  for _ in 0..7 { editor.backspace() }
  expect editor.screen() == "Dear , |."
}

test "typing carries on in a mirror that an empty blank touches, until the caret moves" {
  var editor = snippet_at_0("Dear [1:Ann], bye $1[2:].")
  editor.reports_keys = each(false, true)
  editor.click(17)
  for _ in 0..3 { editor.backspace() }
  editor.type_in("Bo")
  expect editor.screen() == "Dear Bo, bye Bo|." and editor.marks() == "*1=Bo *$1=Bo 2="
  editor.click(0)
  editor.click(15)
  editor.type_in(" Lee")
  expect editor.document == "Dear Bo, bye Bo Lee."
}

test "typing just after a mirror that ends the snippet edits its blank" {
  var editor = snippet_at_0("Hi [1:Ann]. Bye $1")
  editor.click(15)
  editor.type_in("!")
  expect editor.document == "Hi Ann!. Bye Ann!" and editor.selection == Range.at(17)
}

// The user has just deleted the end of a mirror, and an empty blank is at the caret.
fn after_deletion() -> Editor {
  var editor = snippet_at_0("(1?ab,a) $1[2:].")
  editor.replace(4, 5, "")
  editor
}

test "a paste or a template carries on in a mirror, as a key does" {
  var editor = after_deletion()
  if each(false, true) { editor.replace(3, 3, "xy") } else { editor.insert(each("xy", "x[1:y]")) }
  expect editor.document == "axy axy."
}

test "whatever ends a rewording ends typing in a mirror" {
  var editor = after_deletion()
  match each(0..5) {
    0 => editor.shift_tab()
    1 => editor.choose(1)
    2 => editor.insert("")
    3 => editor.click(2)
    else => editor.replace(0, 1, "a")
  }

  editor.replace(3, 3, "x")
  expect editor.marks() == "1=a $1=a *2=x"
}

test "an empty blank between two copies makes no difference to the caret" {
  (start, screen) = each((4, "ax ax|ax"), (5, "x|b xbxb"))
  var editor = snippet_at_0(each("[1:ab] $1$1", "[1:ab] $1[2:]$1"))
  editor.replace(start, start + 1, "")
  editor.type_in("x")
  expect editor.screen() == screen
}

test "an edit in a mirror leaves the caret there, and what's added at it carries on" (seed: u64) {
  var rng = random.new(seed)
  for editor in some_editors(15, edit rng) {
    for mirror in editor.highlights.filter(each => each.is_mirror and takes_keys(each)) {
      range = some_range_in(mirror.range, editor.document, 3, edit rng)
      text = some_text(edit rng)
      if not range.overlaps(mirror.range) or range.is_empty() and text.is_empty() { continue }
      if innermost_at(editor, range).any(each => not each.is_mirror) { continue }

      var edited = copy editor, together = copy editor
      edited.replace(range.start, range.end, text)
      copies = edited.highlights.filter(each => takes_keys(each) and each.number == mirror.number)
      if not copies.any(each => each.is_mirror and edited.touches_a_copy(each)) {
        expect copies.any(each => each.is_mirror and each.range.holds(edited.selection))
      }

      if rng.below(2) == 0 { edited.type_in("!é") } else { edited.insert("![1:é]") }
      together.replace(range.start, range.end, "{text}!é")
      expect edited.document == together.document
    }
  }
}

// Whether a mirror touches its own blank, or another mirror.
fn Editor.touches_a_copy(self, mirror: Highlight) -> Bool {
  [mirror.range.start, mirror.range.end].any(edge => {
    there = innermost_at(self, Range.at(edge))
    there.count(each => each.is_mirror or each.number == mirror.number) > 1
  })
}
